import test_tabs { BrowserTab, TestColor, css, wait }
import ./testing/handling { button_of, carry, press_key, stroke }
import ./testing/looking { is_wet_at, middle_of, mouth_level, painted_at }
import ./testing/opening { open, with_all_full, with_water }
import ./testing/reading { label_of }

with test_tabs

test "a bucket shows its note and its level, and a click tips it out" {
  tab = with_water()
  words = label_of(tab, :green).split(' ').list().map(word => "{word}")
  liters = words[1].to_float() else panic("the bucket's label has no amount")
  expect 2.0 < liters < 9.0
  expect words[0] == ["A3", "C4", "D4", "E4", "G4", "A4", "C5"][(0.7 * liters).to_int_clamped(0, 6)]
  expect is_wet_at(tab, liters / 10.0 - 0.15) and not is_wet_at(tab, liters / 10.0 + 0.05)
  tab.click(button_of(:green))
  expect label_of(tab, :green) == "A3 0.0 L"
}

test "dragging a bucket carries its water along, and Enter still tips it out afterward" {
  set_time_limit(120s)
  tab = with_water()
  before = middle_of(tab, :green)
  stroke(tab, button_of(:green), [(300.0, 0.0)])
  expect middle_of(tab, :green).is_near(before + 300.0, 12.0)
  expect not label_of(tab, :green).starts_with("A3")
  press_key(tab, :green, "enter")
  expect label_of(tab, :green) == "A3 0.0 L"
}

test "a press tips a bucket out only if it stays put, whichever way it goes and comes back" {
  set_time_limit(120s)
  tab = with_water()
  for degrees in 0..360 by 45 {
    angle = F64(degrees).to_radians()
    for pixels in [8.0, 25.0] {
      stroke(tab, button_of(:green), [(pixels * angle.cos(), pixels * angle.sin()), (0.0, 0.0)])
      expect not label_of(tab, :green).starts_with("A3")
    }
  }

  // That's four pixels away.
  stroke(tab, button_of(:green), [(2.83, 2.83), (0.0, 0.0)])
  expect label_of(tab, :green) == "A3 0.0 L"
}

test "a bucket that's dropped on another stands beside it" {
  tab = open()
  before = middle_of(tab, :green)
  stroke(tab, button_of(:green), [(middle_of(tab, :yellow) - before, 0.0)])
  expect middle_of(tab, :green) < before
  expect not tab.bounding_box(button_of(:green)).overlaps(tab.bounding_box(button_of(:yellow)))
}

test "the arrow keys move a bucket by a cell" {
  tab = open()
  before = middle_of(tab, :green)
  press_key(tab, :green, "left")
  expect middle_of(tab, :green).is_near(before - 17.4, 0.5)
  press_key(tab, :green, "right")
  expect middle_of(tab, :green).is_near(before, 0.5)
}

test "resting on a bucket explains it" {
  tab = open()
  tab.hover(button_of(:green))
  wait(1s)
  expect tab.is_visible(
    "Swipe up or down, or press ↑ or ↓, to tune it with water from the ground. Drag sideways to move it, or click to tip it out."
  )
}

test "after a drag that's interrupted, a tap still tips the bucket out" {
  set_time_limit(120s)
  tab = with_water()
  tab.finger_down(button_of(:green), 30.0, 30.0)
  tab.finger_move(button_of(:green), 330.0, 30.0)
  tab.cancel_touch()
  expect not label_of(tab, :green).starts_with("A3")
  tab.tap(button_of(:green))
  expect label_of(tab, :green) == "A3 0.0 L"
}

test "dragging a bucket straight up doesn't tip it out" {
  set_time_limit(120s)
  tab = with_water()
  stroke(tab, button_of(:green), [(2.0, -120.0)])
  expect not label_of(tab, :green).starts_with("A3")
}

test "a click on a bucket doesn't tip out the one that's behind it" {
  set_time_limit(120s)
  tab = with_water()
  for bucket in [Bucket.red, :green] { carry(tab, bucket, 0.0) }
  stroke(tab, button_of(:red), [], from: (90.0, 60.0))
  expect label_of(tab, :red) == "C3 0.0 L" and not label_of(tab, :green).starts_with("A3")
}

test "wherever a bucket shows, it takes the pointer, and its label is on it or flies from it" {
  set_time_limit(120s)
  (near, far) = each((Bucket.red, Bucket.green), (Bucket.green, Bucket.red))
  (near_x, far_x) = each((0.0, 0.0), (1279.0, 1120.0), (180.0, 230.0))
  tab = open()
  tab.type("Rain", "0")
  carry(tab, near, near_x)
  carry(tab, far, far_x)
  wait(400ms)
  for bucket in [Bucket.red, Bucket.green] {
    (button, note) = (button_of(bucket), css("#bucket-{bucket.name} b"))
    (box, words) = (tab.bounding_box(button), tab.bounding_box(note))
    if bucket == far and tab.count(css(".flag")) == 1 {
      flag = tab.bounding_box(css("#bucket-{bucket.name}.flag"))
      pole = if flag.x < 640.0 { flag.x + 1.0 } else { flag.x + flag.width - 1.0 }
      expect painted_at(tab, pole, mouth_level(box)) == bucket
    } else {
      expect painted_at(tab, words.x + words.width / 2.0, words.y + words.height / 2.0) == bucket
    }

    for step in 1..12 {
      (x, y) = (box.width * F64(step) / 12.0, 0.85 * box.height)

      // An edge could be either's. The step fails if the pointer finds anything else there.
      if [-3.0, 3.0].all(aside => painted_at(tab, box.x + x + aside, box.y + y) == bucket) {
        tab.point_at(button, x, y)
      }
    }
  }
}

test "the red bucket shows whole at both back spots, and the page still fits" {
  set_time_limit(120s)
  (x, edge) = each((0.0, 1.0), (1279.0, 1278.0))
  tab = open()
  tab.type("Rain", "0")
  carry(tab, :red, x)
  wait(400ms)
  (box, bottom) =
    (tab.bounding_box(button_of(:red)), tab.bounding_box(css("#picture")).height - 2.0)
  expect (box.x + box.width / 2.0 - edge).abs() < 100.0
  expect painted_at(tab, box.x + box.width / 2.0, box.y + box.height) == :red
  expect painted_at(tab, box.x + box.width / 2.0, bottom) is none
  for down in 0..20 by 2 {
    expect painted_at(tab, edge, box.y - 16.0 + F64(down)) is none
  }

  expect tab.bounding_box(css("main")).height == 800.0
    and not tab.overflows_horizontally(css("html"))
}

test "a bucket's mouth looks the same whichever bucket stands behind it" {
  set_time_limit(120s)
  (near, x) = each((Bucket.green, 0.0), (:white, 1279.0))
  tab = open()
  tab.type("Rain", "0")
  carry(tab, near, x)
  alone = mouth_of(tab, near)
  for far in [Bucket.red, :yellow] {
    carry(tab, far, x)
    expect mouth_of(tab, near) == alone

    // The next one stands where this one did.
    press_key(tab, far, if x == 0.0 { "right" } else { "left" }, times: 7)
  }
}

fn mouth_of(tab: BrowserTab, bucket: Bucket) -> List<TestColor> {
  wait(1s)
  box = tab.bounding_box(button_of(bucket))
  [0.2, 0.35, 0.5, 0.65, 0.8].map(share => {
    tab.color_at(css("#picture"), box.x + share * box.width, mouth_level(box))
  })
}

test "a tall bucket behind a short one isn't painted in its mouth" {
  tab = open()
  for bucket in [Bucket.green, :red] { carry(tab, bucket, 0.0) }
  wait(400ms)
  box = tab.bounding_box(button_of(:green))
  expect painted_at(tab, box.x + 0.7 * box.width, mouth_level(box)) == :green
}

test "a full bucket keeps its color" {
  set_time_limit(240s)
  tab = with_all_full()
  for bucket in Bucket.all {
    box = tab.bounding_box(button_of(bucket))
    color = tab.color_at(css("#picture"), box.x + 0.4 * box.width, box.y + 0.7 * box.height)
    (r, g, b) = (Int(color.r), Int(color.g), Int(color.b))
    expect match bucket {
      :red => r > 3 * max(g, b)
      :yellow => r > g > max(2 * r / 3, 4 * b)
      :green => 2 * g > 3 * max(r, b)
      :white => r > 140 and (g - r).abs() < 20 and (b - r).abs() < 20
    }
  }
}
