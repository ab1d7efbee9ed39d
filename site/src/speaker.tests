import test_tabs { css, wait }
import ./testing/handling { haul_all, set_weather }
import ./testing/hearing { SilentOutput, cues_during, is_raindrop, sounds_during }
import ./testing/opening { open }

with test_tabs, Output = SilentOutput {}

fn sounds_in(time: Duration) -> List<Sound> { sounds_during(() => wait(time)) }

test "the page is silent until Listen is pressed, and again after Mute" {
  tab = open()
  expect sounds_in(1s).is_empty() and Output.start.calls.is_empty()
  for round in 1..=2 {
    tab.click("Listen")
    expect sounds_in(1s).size > 40 and Output.start.calls.size == round
    tab.click("Mute")
    expect sounds_in(1s).is_empty() and Output.stop.calls.size == round
  }
}

test "the first poke starts the sound, but a poke doesn't undo Mute" {
  tab = open()
  tab.press_in("Broom", "space")
  expect Output.play.calls[0].args.cue.sounds[0].ring.hertz < 170.0
  tab.click("Mute")
  expect cues_during(() => tab.press_in("Broom", "space")).is_empty()
  expect tab.is_visible("Listen")
}

test "letting out the ropes takes the brightness out of the drumming" {
  (tightness, is_bright) = each((100, true), (0, false))
  tab = open()
  tab.click("Listen")
  haul_all(tab, tightness)
  wait(1s)

  // Only a drop on cloth falls in pitch.
  drumming = sounds_in(1s).filter(sound => sound.glide < 1.0)
  expect drumming.size > 30 and drumming.all(sound => (sound.splash.hertz > 2000.0) == is_bright)
}

test "the volume and the rain reach the synthesizer" {
  tab = open()
  tab.click("Listen")
  tab.type("Volume", "50")
  expect cues_during(() => wait(1s)).all(cue => cue.volume == 0.25 and cue.hiss > 0.01)
  tab.type("Rain", "0")
  expect cues_during(() => wait(1s))[0].hiss == 0.0 and tab.is_visible("Stopped")
}

test "the rain can still be heard from a hidden tab, at the same pace" {
  tab = open()
  tab.type("Wind", "0")
  tab.click("Listen")
  if each(true, false) { tab.hide() }

  // A shower has 68 drops a second.
  expect 170 < sounds_in(3s).count(is_raindrop) < 240
}

test "coming back to the tab doesn't replay time that it played while hidden" {
  tab = open()
  set_weather(tab, rain: 100, wind: 0)
  tab.click("Listen")
  tab.hide()
  wait(1s)
  tab.set_frame_rate(60)
  sounds = sounds_during(() => {
    tab.show()
    wait(250ms)
  })

  // A downpour has 404 drops a second.
  expect 50 < sounds.count(is_raindrop) < 150
}

test "the rain keeps its pace at any frame rate, however the tab is hidden and shown" {
  set_time_limit(120s)
  tab = open()
  tab.set_frame_rate(each(5, 20))
  set_weather(tab, rain: 100, wind: 0)
  tab.click("Listen")
  (hidden, shown) = each((400ms, 200ms), (30ms, 570ms))
  sounds = sounds_during(() => {
    for _ in 0..5 {
      tab.hide()
      wait(hidden)
      tab.show()
      wait(shown)
    }
  })

  // Three seconds have 1,212 drops, give or take a frame's.
  expect 1_080 < sounds.count(is_raindrop) < 1_340
}

test "each drop that the page counts is sent to the synthesizer once, with its own timbre" {
  tab = open()
  tab.type("Rain", "0")
  tab.click("Listen")
  wait(4s)
  sounds = sounds_during(() => {
    tab.type("Rain", "100")
    wait(1s)
    tab.type("Rain", "0")
    wait(1s)
  })

  drops = sounds.filter(is_raindrop)
  bright = drops.count(drop => drop.splash.hertz > 2000.0)
  soft = drops.count(drop => drop.glide > 1.0)
  counts = [bright, drops.size - bright - soft, soft]
  expect counts.all(count => count > 10)
  expect tab.texts(css(".drumming dd")) == counts.map(count => "{count}")
}

test "the drops of a slow frame are spread over its fifth of a second" {
  tab = open()
  tab.type("Rain", "100")
  tab.click("Listen")
  delays = sounds_in(1s).filter(is_raindrop).map(drop => drop.delay_seconds)
  expect delays.all(delay => 0.0 <= delay < 0.22)
  expect delays.size / 3 < delays.count(delay => delay > 0.1) < 2 * delays.size / 3
}
