import test_tabs { BrowserTab, TestColor, css, wait }
import ../testing/handling { button_of, carry, press_key }
import ../testing/looking { mouth_level, painted_at }
import ../testing/opening { open, with_all_full }

with test_tabs

test "the red bucket shows whole at both back spots, and the page still fits" {
  set_time_limit(120s)
  (x, edge) = each((0.0, 1.0), (1279.0, 1278.0))
  tab = open()
  tab.type("Rain", "0")
  carry(tab, :red, x)
  wait(400ms)
  (box, bottom) =
    (tab.bounding_box(button_of(:red)), tab.bounding_box(css("#picture")).height - 2.0)
  expect (box.x + box.width / 2.0 - edge).abs() < 100.0
  expect painted_at(tab, box.x + box.width / 2.0, box.y + box.height) == :red
  expect painted_at(tab, box.x + box.width / 2.0, bottom) is none
  for down in 0..20 by 2 {
    expect painted_at(tab, edge, box.y - 16.0 + F64(down)) is none
  }

  expect tab.bounding_box(css("main")).height == 800.0
    and not tab.overflows_horizontally(css("html"))
}

fn mouth_of(tab: BrowserTab, bucket: Bucket) -> List<TestColor> {
  wait(1s)
  box = tab.bounding_box(button_of(bucket))
  [0.2, 0.35, 0.5, 0.65, 0.8].map(share => {
    tab.color_at(css("#picture"), box.x + share * box.width, mouth_level(box))
  })
}

test "a bucket's mouth looks the same whichever bucket stands behind it" {
  set_time_limit(120s)
  (near, x) = each((Bucket.green, 0.0), (:white, 1279.0))
  tab = open()
  tab.type("Rain", "0")
  carry(tab, near, x)
  alone = mouth_of(tab, near)
  for far in [Bucket.red, :yellow] {
    carry(tab, far, x)
    expect mouth_of(tab, near) == alone

    // The next one stands where this one did.
    press_key(tab, far, if x == 0.0 { "right" } else { "left" }, times: 7)
  }
}

test "a tall bucket behind a short one isn't painted in its mouth" {
  tab = open()
  for bucket in [Bucket.green, :red] { carry(tab, bucket, 0.0) }
  wait(400ms)
  box = tab.bounding_box(button_of(:green))
  expect painted_at(tab, box.x + 0.7 * box.width, mouth_level(box)) == :green
}

test "a full bucket keeps its color" {
  set_time_limit(240s)
  tab = with_all_full()
  for bucket in Bucket.all {
    box = tab.bounding_box(button_of(bucket))
    color = tab.color_at(css("#picture"), box.x + 0.4 * box.width, box.y + 0.7 * box.height)
    (r, g, b) = (Int(color.r), Int(color.g), Int(color.b))
    expect match bucket {
      :red => r > 3 * max(g, b)
      :yellow => r > g > max(2 * r / 3, 4 * b)
      :green => 2 * g > 3 * max(r, b)
      :white => r > 140 and (g - r).abs() < 20 and (b - r).abs() < 20
    }
  }
}
