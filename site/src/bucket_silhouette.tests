import test_tabs { css, wait }
import ./rules/buckets { Bucket }
import ./testing/handling { button_of, carry, press_key, stroke }
import ./testing/looking { mouth_level, painted_at }
import ./testing/opening { after_a_storm, open, with_water }
import ./testing/reading { label_of, ledger }

with test_tabs

test "a click on a bucket doesn't tip out the one that's behind it" {
  set_time_limit(120s)
  tab = with_water()
  for bucket in [Bucket.red, :green] { carry(tab, bucket, 0.0) }
  stroke(tab, button_of(:red), [], from: (90.0, 60.0))
  expect label_of(tab, :red) == "C3 0.0 L" and not label_of(tab, :green).starts_with("A3")
}

test "wherever a bucket shows, it takes the pointer, and its label is on it or flies from it" {
  set_time_limit(120s)
  (near, far) = each((Bucket.red, Bucket.green), (Bucket.green, Bucket.red))
  (near_x, far_x) = each((0.0, 0.0), (1279.0, 1120.0), (180.0, 230.0))
  tab = open()
  tab.type("Rain", "0")
  carry(tab, near, near_x)
  carry(tab, far, far_x)
  wait(400ms)
  for bucket in [Bucket.red, Bucket.green] {
    (button, note) = (button_of(bucket), css("#bucket-{bucket.name} b"))
    (box, words) = (tab.bounding_box(button), tab.bounding_box(note))
    if bucket == far and tab.count(css(".flag")) == 1 {
      flag = tab.bounding_box(css("#bucket-{bucket.name}.flag"))
      pole = if flag.x < 640.0 { flag.x + 1.0 } else { flag.x + flag.width - 1.0 }
      expect painted_at(tab, pole, mouth_level(box)) == bucket
    } else {
      expect painted_at(tab, words.x + words.width / 2.0, words.y + words.height / 2.0) == bucket
    }

    for step in 1..12 {
      (x, y) = (box.width * F64(step) / 12.0, 0.85 * box.height)

      // An edge could be either's. The step fails if the pointer finds anything else there.
      if [-3.0, 3.0].all(aside => painted_at(tab, box.x + x + aside, box.y + y) == bucket) {
        tab.point_at(button, x, y)
      }
    }
  }
}

test "a swipe, a click and a drag in a bucket's mouth leave the one behind it alone" {
  set_time_limit(240s)
  tab = after_a_storm()
  for bucket in [Bucket.white, :red] { carry(tab, bucket, 0.0) }
  press_key(tab, :white, "up", times: 2)
  press_key(tab, :red, "up", times: 5)
  wait(1s)
  (stood, behind, pooled) =
    (tab.bounding_box(button_of(:white)), tab.bounding_box(button_of(:red)), ledger(tab).on_ground)
  mouth = (91.0, 506.0)
  stroke(tab, css(".scene"), [(0.0, -40.0)], from: mouth)
  expect label_of(tab, :white) == "A4 3.4 L" and ledger(tab).on_ground == pooled - 1_143
  stroke(tab, css(".scene"), [], from: mouth)
  expect label_of(tab, :white) == "D4 0.0 L"

  // It's in the middle of its tip.
  wait(400ms)
  stroke(tab, css(".scene"), [(300.0, 0.0)], from: mouth)
  expect tab.bounding_box(button_of(:white)).x.is_near(stood.x + 300.0, 30.0)
  expect tab.bounding_box(button_of(:red)) == behind and ledger(tab).in_buckets == 11_429
}

test "a swipe from a bucket's mouth tunes it, by mouse or by finger, and doesn't scroll" {
  set_time_limit(240s)
  tab = after_a_storm()
  wait(1s)
  stroke(tab, css(".scene"), [(0.0, -40.0)], from: (762.0, 475.0))
  expect label_of(tab, :green) == "C4 1.4 L" and ledger(tab).in_buckets == 1_429
  for (width, height) in [(390, 800), (844, 390)] {
    press_key(tab, :green, "down")
    tab.resize(width, height)
    wait(200ms)
    box = tab.bounding_box(button_of(:green))
    (x, y) = (box.x + box.width / 2.0, mouth_level(box))
    tab.finger_down(css(".scene"), x, y)
    tab.finger_move(css(".scene"), x, y - 40.0)
    tab.finger_up()
    expect label_of(tab, :green) == "C4 1.4 L" and tab.bounding_box(css("main")).y == 0.0
  }
}
