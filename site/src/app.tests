import test_tabs { BrowserTab, becomes_true, css, open_tab, wait }
import ./output { Output }
import ./testing/handling { button_of, raise_the_back, stroke }
import ./testing/hearing { SilentOutput, notes_during, sloshes }
import ./testing/opening { open, stop_the_drips }
import ./testing/reading { drop_counts, label_of, ledger }

with test_tabs, Output = SilentOutput {}

test "the page opens on an awning with puddles in its pockets" {
  tab = open_tab("/")
  wait(500ms)
  box = tab.bounding_box(css("#picture"))
  puddle = tab.color_at(css("#picture"), 0.62 * box.width, 0.41 * box.height)
  cloth = tab.color_at(css("#picture"), 0.3 * box.width, 0.16 * box.height)
  expect puddle.b > puddle.r and cloth.r > cloth.b
}

// How many of 19 points across the pavement are under water.
fn pool_width(tab: BrowserTab) -> Int {
  box = tab.bounding_box(css("#picture"))
  colors = List.filled_by(19, i => {
    tab.color_at(css("#picture"), box.width * F64(i + 1) / 20.0, 0.935 * box.height)
  })

  colors.count(color => color.a > 100 and color.b > color.r)
}

test "a pool spreads as the ground gets wetter" {
  set_time_limit(240s)
  tab = open()
  wait(200ms)
  expect pool_width(tab) <= 1
  tab.type("Rain", "100")
  for (liters, least, most) in [(10, 3, 5), (58, 8, 10)] {
    expect becomes_true(1m, () => ledger(tab).on_ground >= 1_000 * liters)
    expect least <= pool_width(tab) <= most
  }
}

// How many of 400 points in the sky and the street have rain on them. They're between the back left
// post and the awning, where no drip from the hem can be.
fn street_rain(tab: BrowserTab) -> Int {
  box = tab.bounding_box(css("#picture"))
  colors = List.filled_by(400, i => {
    (across, down) = (0.026 + 0.001 * F64(i % 25), 0.2 + 0.04 * F64(i / 25))
    tab.color_at(css("#picture"), across * box.width, down * box.height)
  })

  colors.count(color => color.a > 0)
}

test "with reduced motion, no rain is painted in the street, but the awning's is still counted" {
  set_time_limit(120s)
  tab = open()
  tab.set_reduced_motion(true)
  tab.type("Rain", "100")
  fallen = ledger(tab).fallen
  wait(1s)
  expect street_rain(tab) == 0
  expect drop_counts(tab).sum() > 200 and ledger(tab).fallen > fallen + 1_000
  tab.set_reduced_motion(false)
  wait(200ms)
  expect street_rain(tab) > 5
}

test "the street and the awning are painted again to fit a new window" {
  tab = open_tab("/")
  tab.resize(600, 900)
  wait(100ms)
  box = tab.bounding_box(css("#picture"))
  expect tab.color_at(css("#street"), 595.0, box.height - 5.0).a == 255
  expect tab.color_at(css("#picture"), 300.0, 0.3 * box.height).a == 255
  expect tab.color_at(css("#picture"), 545.0, 0.95 * box.height).a == 0
}

test "the page fits a laptop without scrolling, and a phone has Listen on its first screen" {
  tab = open()
  tab.resize(1280, 720)
  expect tab.bounding_box(css("main")).height == 720.0
  expect tab.bounding_box(css("#picture")).height > 520.0
  tab.resize(360, 700)
  expect not tab.overflows_horizontally(css("html")) and tab.bounding_box("Listen").y < 650.0
}

test "a phone that's held sideways can scroll down to the controls" {
  tab = open()
  tab.resize(740, 300)
  tab.finger_down(css("main"), 370.0, 290.0)
  tab.finger_move(css("main"), 370.0, 40.0)
  tab.finger_up()
  expect tab.bounding_box("Listen").y < 260.0
}

test "with a countdown showing, the page still fits a laptop, and the width of a phone" {
  tab = open()
  tab.type("Rain ends in", "60 minutes")
  expect tab.bounding_box(css("main")).height == 800.0
  for width in [1280, 844, 280] {
    tab.resize(width, 800)
    expect not tab.overflows_horizontally(css("html"))
  }
}

// A finger on the picture works the broom, so only the panel can scroll the page.
test "a window of any shape shows enough of the panel for a finger" {
  set_time_limit(120s)
  tab = open()
  for width in [280, 600, 900, 1900] {
    for height in [200, 280, 330, 370, 500, 1000] {
      tab.resize(width, height)
      expect F64(height) / 4.0 < tab.bounding_box(css(".panel")).y <= F64(height) - 44.0
    }
  }
}

test "each slider keeps its own value, and names it" {
  tab = open()
  expect tab.texts(css(".slider span")) == ["Shower", "Breezy", "85%"]
  for (slider, value) in [("Rain", "90"), ("Wind", "60"), ("Volume", "30")] {
    tab.type(slider, value)
  }

  expect tab.texts(css(".slider span")) == ["Downpour", "Gusty", "30%"]
}

test "the words for the rain and the wind change at their own strengths" {
  tab = open()
  for (slider, strengths, word) in [
    ("Rain", (0, 0), "Stopped"),
    ("Rain", (1, 24), "Drizzle"),
    ("Rain", (25, 54), "Shower"),
    ("Rain", (55, 84), "Pouring"),
    ("Rain", (85, 100), "Downpour"),
    ("Wind", (0, 0), "Still"),
    ("Wind", (1, 49), "Breezy"),
    ("Wind", (50, 100), "Gusty"),
  ] {
    for strength in [strengths.0, strengths.1] {
      tab.type(slider, "{strength}")
      expect tab.texts(css(".slider:has([aria-label={slider}]) span")) == [word]
    }
  }
}

test "the example in README.md plays as it says" {
  set_time_limit(240s)
  tab = open()
  tab.click("Listen")
  tab.type("Rain", "100")
  raise_the_back(tab)
  expect becomes_true(1m, () => ledger(tab).on_ground > 10_000)
  stop_the_drips(tab)
  tab.click(button_of(:green))
  expect label_of(tab, :green) == "A3 0.0 L" and sloshes() == 1
  pooled = ledger(tab).on_ground
  expect notes_during(() => stroke(tab, button_of(:green), [(0.0, -40.0)])) == [262]
  expect label_of(tab, :green) == "C4 1.4 L" and ledger(tab).on_ground == pooled - 1_429
}

test "random use doesn't break the page" {
  set_time_limit(300s)
  open().run_random_steps(25)
}
