import test_tabs { css, wait }
import ./output { Output }
import ./testing/handling { raise_the_back, set_weather }
import ./testing/hearing { SilentOutput, heard_rain, is_raindrop }
import ./testing/opening { open }
import ./testing/reading { is_all_off, ledger, rain_word, time_left }

with test_tabs, Output = SilentOutput {}, WallClock = StoppedClock {}

// It moves only when a test moves it.
shared type StoppedClock { time: Moment = Moment.epoch() }

StoppedClock is WallClock {
  fn now(self) -> Moment { @time }
}

// The page gets no time at all, and then one frame.
fn sleep_for(time: Duration) {
  WallClock.time += time
  wait(200ms)
}

test "the rain dies away while its handle stays put, and can be brought back" {
  set_time_limit(120s)
  tab = open()
  set_weather(tab, rain: 80, wind: 0)
  tab.click("Listen")
  tab.type("Rain ends in", "15 minutes")
  for (time, left, rain, word) in [
    (10m, "5:00", 80, "Pouring"),
    (150s, "2:30", 40, "Shower"),
    (2m, "0:30", 8, "Drizzle"),
    (29s, "0:01", 1, "Drizzle"),
  ] {
    sleep_for(time)
    expect time_left(tab) == [left] and heard_rain() == rain and rain_word(tab) == word
    expect tab.value("Rain") == "80"
  }

  sleep_for(1s)
  expect is_all_off(tab) and tab.value("Rain") == "0" and rain_word(tab) == "Stopped"
  fallen = ledger(tab).fallen
  wait(3s)
  expect ledger(tab).fallen == fallen
  tab.type("Rain", "40")
  wait(3s)
  expect heard_rain() == 40 and ledger(tab).fallen > fallen
}

test "the countdown goes on while the device sleeps, and no rain is made up" {
  set_time_limit(120s)
  tab = open()
  for control in ["Listen", "Passing showers", "Buckets tip when full"] { tab.click(control) }
  raise_the_back(tab)
  tab.type("Rain ends in", "15 minutes")

  // This puts the frames out of step with the times when the figures are usually copied.
  tab.set_frame_rate(20)
  wait(each(300ms, 350ms))
  tab.set_frame_rate(5)
  sleep_for(1m)
  before_nap = ledger(tab).fallen
  sleep_for(4m)
  (fallen, cues) = (ledger(tab).fallen, Output.play.calls.size)

  // A second of this shower is over half a liter.
  expect time_left(tab) == ["10:00"] and fallen - before_nap < 250
  sleep_for(20m)
  expect is_all_off(tab) and tab.texts(css(".slider span")) == ["Stopped", "Breezy", "85%"]

  // The ledger catches up with what fell just before the sleep, which is under a fifth of a
  // second's.
  on_waking = ledger(tab).fallen
  expect 0 <= on_waking - fallen < 150
  wait(3s)
  expect ledger(tab).fallen == on_waking

  // The awning is still heard to drip.
  sounds = Output.play.calls[cues..].flat_map(call => call.args.cue.sounds)
  expect sounds.size > 10 and not sounds.any(is_raindrop)
}

test "the rain ends in a background tab that has no sound" {
  tab = open()
  tab.type("Rain ends in", "30 minutes")
  tab.hide()
  sleep_for(30m)
  expect is_all_off(tab) and tab.value("Rain") == "0"
}

test "a choice that's made on waking, before any frame, isn't charged for the sleep" {
  tab = open()
  WallClock.time += 1h
  tab.type("Rain ends in", "15 minutes")
  sleep_for(1s)
  expect time_left(tab) == ["14:59"]
}
