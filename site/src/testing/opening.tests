// The states that a page test begins from.
import test_tabs { BrowserTab, becomes_true, css, open_tab, wait }
import ../rules/buckets { Bucket }
import ./handling { button_of, carry, haul_all, raise_the_back, set_weather }
import ./looking { middle_of }
import ./reading { label_of, ledger }

// With few frames the tests are quicker, and the water moves just the same.
pub fn open() -> BrowserTab {
  tab = open_tab("/")
  tab.set_frame_rate(5)
  tab
}

// The green bucket is partly full, and it's still raining.
pub fn with_water() -> BrowserTab {
  tab = open()
  raise_the_back(tab)
  wait(6s)
  tab
}

// Stops the rain and the wind, and lets out the ropes. Taut cloth would drip for minutes, but slack
// cloth keeps what's left after five seconds.
pub fn stop_the_drips(tab: BrowserTab) {
  set_weather(tab, rain: 0, wind: 0)
  haul_all(tab, 0)
  wait(6s)
  before = ledger(tab)
  wait(2s)
  expect ledger(tab) == before
}

// A small picture is quicker to paint, so the window is small until `end_the_downpour`.
fn in_a_downpour() -> BrowserTab {
  tab = open()
  tab.resize(280, 200)
  set_weather(tab, rain: 100, wind: 0)
  tab
}

fn end_the_downpour(tab: BrowserTab) {
  stop_the_drips(tab)
  tab.resize(1280, 800)
}

// The rain has stopped, nothing is dripping, the buckets are empty and the ground has over 50 L.
pub fn after_a_storm() -> BrowserTab {
  tab = in_a_downpour()
  haul_all(tab, 100)
  expect becomes_true(1m, () => ledger(tab).in_buckets + ledger(tab).on_ground > 50_000)
  end_the_downpour(tab)
  for bucket in Bucket.all { tab.click(button_of(bucket)) }

  tab
}

// The rain has stopped, nothing is dripping, and only the yellow and green buckets are full.
pub fn with_two_full() -> BrowserTab {
  tab = in_a_downpour()
  expect becomes_true(
    1m,
    () => label_of(tab, :yellow) == "A4 Full" and label_of(tab, :green) == "D5 Full",
  )
  end_the_downpour(tab)
  tab
}

// Red and white take their turn under the two streams of a downpour, which goes on.
pub fn with_all_full() -> BrowserTab {
  tab = open()
  tab.type("Rain", "100")
  expect becomes_true(1m, () => tab.count(css("small", text: "Full")) == 2)
  for (full, aside, empty) in [(Bucket.yellow, 650.0, Bucket.red), (:green, 1020.0, :white)] {
    under_stream = middle_of(tab, full)
    carry(tab, full, aside)
    carry(tab, empty, under_stream)
  }

  expect becomes_true(2m, () => tab.count(css("small", text: "Full")) == 4)
  tab
}
