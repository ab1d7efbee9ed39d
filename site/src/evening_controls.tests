import test_tabs { BrowserTab, becomes_true, wait }
import ./audio/listening { peak_of, rate, record }
import ./audio/synth { Synth }
import ./output { Output }
import ./rules/water { Tally }
import ./testing/handling { button_of, press_and_move, set_weather }
import ./testing/hearing { SilentOutput, heard_rain, is_glug, sloshes }
import ./testing/opening { open, with_all_full, with_two_full }
import ./testing/reading { drop_counts, is_all_off, label_of, labels, ledger, rain_word, time_left }

with test_tabs, Output = SilentOutput {}

test "the word, the drops and the hiss follow a passing shower, and the handle stays put" {
  set_time_limit(480s)
  tab = open()
  tab.set_frame_rate(1)
  set_weather(tab, rain: 80, wind: 0)
  tab.click("Passing showers")
  expect becomes_true(3m, () => rain_word(tab) == "Drizzle")
  expect Output.start.calls.is_empty()
  tab.click("Listen")
  expect becomes_true(10s, () => not Output.play.calls.is_empty() and heard_rain() == 20)
  tab.set_frame_rate(5)
  wait(5s)
  expect 35 < drop_counts(tab).sum() < 85 and tab.value("Rain") == "80"
  tab.press_in("Passing showers", "space")
  expect rain_word(tab) == "Pouring" and not tab.is_checked("Passing showers")
}

test "35 seconds into passing showers, a downpour has eased to Pouring" {
  set_time_limit(120s)
  tab = open()
  tab.type("Rain", "100")
  tab.click("Passing showers")
  expect rain_word(tab) == "Downpour"
  wait(35s)
  expect rain_word(tab) == "Pouring"
}

test "showers pass in a background tab that has no sound" {
  tab = open()
  tab.type("Rain", "25")
  tab.tap("Passing showers")
  tab.hide()
  expect rain_word(tab) == "Shower"
  wait(2s)
  expect rain_word(tab) == "Drizzle"
}

fn yellow_and_green(tab: BrowserTab) -> List<Text> {
  [label_of(tab, :yellow), label_of(tab, :green)]
}

test "full buckets tip after three seconds, and slosh only if the sound is on" {
  set_time_limit(480s)
  (is_heard, is_hidden) = each((true, false), (false, true))
  tab = with_two_full()
  (before, shown) = (ledger(tab), labels(tab))
  tab.set_frame_rate(20)
  if is_heard { tab.click("Listen") }
  tab.click("Buckets tip when full")
  if is_hidden { tab.hide() }
  wait(2.9s)
  expect labels(tab) == shown
  wait(0.2s)
  expect labels(tab) == [shown[0], "E3 0.0 L", "A3 0.0 L", shown[3]]
  expect ledger(tab) == Tally {
    ..before,
    in_buckets: before.in_buckets - 22_000,
    on_ground: before.on_ground + 22_000,
  }

  expect (sloshes(), Output.start.calls.size) == if is_heard { (2, 1) } else { (0, 0) }
}

test "a click cancels a bucket's wait, and a drag puts it off until it's let go" {
  set_time_limit(480s)
  tab = with_two_full()
  on_ground = ledger(tab).on_ground
  tab.click("Listen")
  tab.click("Buckets tip when full")
  wait(1s)
  tab.click(button_of(:green))
  wait(1s)
  press_and_move(tab, button_of(:yellow), [(40.0, 0.0)])
  wait(4s)
  expect label_of(tab, :yellow) == "A4 Full"
  expect ledger(tab).on_ground == on_ground + 10_000 and sloshes() == 1
  tab.pointer_up()
  wait(200ms)
  expect ledger(tab).on_ground == on_ground + 22_000 and sloshes() == 2
}

test "Space and each finger hold a bucket, until they let go or the window is left" {
  set_time_limit(480s)
  tab = with_two_full()
  tab.click("Buckets tip when full")
  for finger in [1, 2] {
    tab.finger_down(button_of(:yellow), 30.0 * F64(finger), 30.0, finger: finger)
  }

  tab.finger_up(finger: 2)
  tab.focus(button_of(:green))
  tab.key_down("space")
  wait(4s)
  expect yellow_and_green(tab) == ["A4 Full", "D5 Full"]
  if each(true, false) {
    tab.hide()
  } else {
    tab.cancel_touch()
    tab.focus("Broom")
  }

  wait(200ms)
  expect yellow_and_green(tab) == ["E3 0.0 L", "A3 0.0 L"]
}

test "four buckets tip together in a downpour, at a safe level, or in silence after Mute" {
  set_time_limit(480s)
  is_muted = each(false, true)
  tab = with_all_full()
  tab.type("Volume", "100")
  tab.click("Listen")
  if is_muted { tab.click("Mute") }
  tab.click("Buckets tip when full")
  tab.set_frame_rate(60)
  wait(2.9s)
  before = ledger(tab)
  expect before.in_buckets == 46_000
  wait(0.12s)
  after = ledger(tab)

  // The awning goes on pouring, too.
  poured = (after.fallen - after.on_awning) - (before.fallen - before.on_awning)
  expect after.in_buckets < 300
    and after.on_ground - before.on_ground == 46_000 + poured - after.in_buckets
  expect if is_muted {
    Output.play.calls.is_empty()
  } else {
    sloshes() == 4 and 0.3 < loudest_sample() <= 0.451
  }
}

// Plays all that the page has sent. A slosh has a cue of its own, and each other cue is a frame's.
fn loudest_sample() -> F64 {
  var peak = 0.0
  for ear in 0..2 {
    var synth = Synth(rate)
    for call in Output.play.calls {
      _ = synth.play(call.args.cue)
      if call.args.cue.sounds.any(is_glug) { continue }
      peak = max(peak, peak_of(record(edit synth, 800, ear)))
    }
  }

  peak
}

test "each length starts afresh, Never cancels, and none starts the sound" {
  tab = open()
  expect is_all_off(tab) and tab.value("Rain") == "40"
  for minutes in [15, 60, 30] {
    tab.type("Rain ends in", "{minutes} minutes")
    expect time_left(tab) == ["{minutes}:00"]
    wait(1.5s)
    expect time_left(tab) == ["{minutes - 1}:59"]
  }

  tab.type("Rain ends in", "Never")
  expect is_all_off(tab) and Output.start.calls.is_empty()
}
