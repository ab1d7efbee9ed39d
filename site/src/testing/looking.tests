// How a page test looks at the buckets in the picture.
import test_tabs { BoundingBox, BrowserTab, css }
import ../rules/buckets { Bucket }
import ./handling { button_of }

// How many pixels across the window a bucket's middle is.
pub fn middle_of(tab: BrowserTab, bucket: Bucket) -> F64 {
  box = tab.bounding_box(button_of(bucket))
  box.x + box.width / 2.0
}

// How many pixels down the window the middle of a bucket's mouth is, given its button's box. The
// 0.06 is bucket_control.stet's `sink`, written out so that a change there is noticed.
pub fn mouth_level(button: BoundingBox) -> F64 { button.y - 0.06 * button.height }

// Which of the red and the green bucket is painted at a point, if they're empty.
pub fn painted_at(tab: BrowserTab, x: F64, y: F64) -> Bucket? {
  color = tab.color_at(css("#picture"), x, y)
  if color.a < 255 { return none }
  if Int(color.r) > 2 * Int(color.g) { return :red }
  if color.g > color.r and color.g > color.b { :green } else { none }
}

// Whether the green bucket is painted in its deeper, wet green at this share of its height.
pub fn is_wet_at(tab: BrowserTab, share: F64) -> Bool {
  box = tab.bounding_box(button_of(:green))
  color = tab.color_at(css("#picture"), box.x + 0.4 * box.width, box.y + (1.0 - share) * box.height)
  Int(color.g) > 4 * Int(color.r)
}
