// How a page test works the page's controls.
import test_tabs { BrowserTab, css }
import ../rules/buckets { Bucket }
import ../rules/ropes { Corner }

pub fn set_weather(tab: BrowserTab, rain: Int, wind: Int) {
  tab.type("Rain", "{rain}")
  tab.type("Wind", "{wind}")
}

pub fn haul_all(tab: BrowserTab, tightness: Int) {
  for corner in Corner.all { tab.type("{corner.label} rope", "{tightness}") }
}

// This sends the awning's puddles over the front.
pub fn raise_the_back(tab: BrowserTab) {
  for rope in ["Back left rope", "Back right rope"] { tab.type(rope, "100") }
}

pub fn button_of(bucket: Bucket) -> Text { "Tip out the {bucket.name} bucket" }

pub fn press_key(tab: BrowserTab, bucket: Bucket, key: Str, times: Int = 1) {
  for _ in 0..times { tab.press_in(button_of(bucket), key) }
}

// In pixels, rightward and downward.
pub type Offset = (F64, F64)

// This is on the side of any bucket that stands in front, from the top left corner of its button.
const on_the_side = (50.0, 30.0)

// Presses the mouse at a point of the target, and moves to each offset from there. It doesn't let
// go.
pub fn press_and_move(tab: BrowserTab, target: Str, offsets: [Offset], from: Offset = on_the_side) {
  box = tab.bounding_box(target)
  tab.point_at(target, from.0, from.1)
  tab.pointer_down()
  for (x, y) in offsets {
    tab.point_at(css(".scene"), box.x + from.0 + x, box.y + from.1 + y)
  }
}

// The same, and then it lets go. With no offsets, that's a click.
pub fn stroke(tab: BrowserTab, target: Str, offsets: [Offset], from: Offset = on_the_side) {
  press_and_move(tab, target, offsets, from: from)
  tab.pointer_up()
}

// Drags a bucket by its middle, to this many pixels across the window.
pub fn carry(tab: BrowserTab, bucket: Bucket, x: F64) {
  tab.hover(button_of(bucket))
  tab.pointer_down()
  tab.point_at(css(".scene"), x, 500.0)
  tab.pointer_up()
}
