import test_tabs { BrowserTab, becomes_true, css, wait }
import ./output { Output }
import ./testing { SilentOutput, open }

with test_tabs, Output = SilentOutput {}

fn rain_word(tab: BrowserTab) -> Text { tab.texts(css(".slider span"))[0] }

// The strength of the rain that's heard, worked back from its hiss in still air.
fn heard_rain() -> Int {
  hiss = Output.play.calls[Output.play.calls.size - 1].args.cue.hiss
  (((hiss / 0.0022).powi(2) - 4.0) / 0.04).sqrt().round().to_int_clamped(0, 100)
}

test "the word, the drops and the hiss follow a passing shower, and the handle stays put" {
  set_time_limit(120s)
  tab = open()
  tab.set_frame_rate(1)
  for (slider, value) in [("Rain", "80"), ("Wind", "0")] { tab.type(slider, value) }
  tab.click("Passing showers")
  expect becomes_true(3m, () => rain_word(tab) == "Drizzle")
  expect Output.start.calls.is_empty()
  tab.click("Listen")
  expect becomes_true(10s, () => not Output.play.calls.is_empty() and heard_rain() == 20)
  tab.set_frame_rate(5)
  wait(5s)
  drops = tab.texts(css(".drumming dd")).sum(text => text.to_int() else panic("that's no number"))
  expect 35 < drops < 85 and tab.value("Rain") == "80"
  tab.press_in("Passing showers", "space")
  expect rain_word(tab) == "Pouring" and not tab.is_checked("Passing showers")
}

test "showers pass in a background tab that has no sound" {
  tab = open()
  tab.type("Rain", "25")
  tab.tap("Passing showers")
  tab.hide()
  expect rain_word(tab) == "Shower"
  wait(2s)
  expect rain_word(tab) == "Drizzle"
}
