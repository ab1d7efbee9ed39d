import test_tabs { BoundingBox, BrowserTab, becomes_true, css, wait }
import ./rules/water { Tally }
import ./testing/handling { Offset, button_of, carry, press_key, raise_the_back, stroke }
import ./testing/opening { after_a_storm, open, stop_the_drips }
import ./testing/reading { label_of, labels, ledger }

with test_tabs

fn expect_labels_apart(tab: BrowserTab, wanted: List<Text>) {
  for (width, height) in [(390, 800), (844, 390), (1280, 800)] {
    tab.resize(width, height)
    wait(200ms)
    expect labels(tab) == wanted
    picture = tab.bounding_box(css("#picture"))
    lines = tab.bounding_boxes(css(".buckets span > *"))
    for i, line in lines {
      expect 0.0 < line.x and line.x + line.width < picture.width
      expect 0.0 < line.y and line.y + line.height < picture.height and line.height > 10.0

      // Each label has two lines, which may touch.
      expect not lines[..i / 2 * 2].any(other => other.overlaps(line))
    }
  }
}

test "the labels of four buckets along one side can all be read, on a phone too" {
  set_time_limit(240s)
  tab = after_a_storm()
  wait(1s)
  x = each(0.0, 1279.0)
  for bucket in [Bucket.white, :red, :yellow, :green] {
    carry(tab, bucket, x)
    press_key(tab, bucket, "up", times: 3)
  }

  expect_labels_apart(tab, ["G3 6.8 L", "C4 5.1 L", "E4 4.2 L", "A4 3.4 L"])
  for bucket in [Bucket.white, :red, :yellow, :green] { press_key(tab, bucket, "up", times: 4) }
  expect_labels_apart(tab, ["E4 Full", "A4 Full", "D5 Full", "G5 Full"])
}

test "a phone that's held sideways shows Listen, and each label is on its bucket" {
  tab = open()
  tab.resize(844, 390)
  listen = tab.bounding_box("Listen")
  expect listen.y + listen.height <= 390.0
  for bucket in Bucket.all {
    box = tab.bounding_box(button_of(bucket))
    for line in tab.bounding_boxes(css("#bucket-{bucket.name} > *")) {
      expect box.y < line.y and line.y + line.height <= box.y + box.height
      expect line.height > 10.0
    }
  }
}

// From the top left corner of the flag to its middle.
fn middle_of_flag(tab: BrowserTab, flag: Str) -> Offset {
  box = tab.bounding_box(flag)
  (box.width / 2.0, box.height / 2.0)
}

test "a swipe, a click and a drag on a flag work its own bucket, and no other" {
  set_time_limit(240s)
  tab = after_a_storm()
  wait(1s)
  in_front = tab.bounding_box(button_of(:yellow))
  for bucket in [Bucket.white, :red, :yellow, :green] {
    carry(tab, bucket, 0.0)
    press_key(tab, bucket, "up", times: 3)
  }

  (flag, others) = (css("#bucket-yellow.flag"), [Bucket.red, :green, :white])
  places = others.map(it => tab.bounding_box(button_of(it)))
  before = ledger(tab)
  expect tab.texts(flag) == ["C4 5.1 L"]
  for (offsets, label, held) in [
    ([(0.0, -40.0)], "D4 6.8 L", 6_858),
    ([], "E3 0.0 L", 0),
    ([(400.0, 0.0)], "E3 0.0 L", 0),
  ] {
    stroke(tab, flag, offsets, from: middle_of_flag(tab, flag))

    // It held 5,143 mL, so the ground loses 1,715 mL and then gains 6,858.
    moved = held - 5_143
    expect ledger(tab) == Tally {
      ..before,
      in_buckets: before.in_buckets + moved,
      on_ground: before.on_ground - moved,
    }

    expect labels(tab) == ["G3 6.8 L", label, "E4 4.2 L", "A4 3.4 L"]
    expect others.map(it => tab.bounding_box(button_of(it))) == places
  }

  // Every bucket along the front stands as far down the picture as yellow did at first.
  wait(1s)
  (box, note) = (tab.bounding_box(button_of(:yellow)), tab.bounding_box(css("#bucket-yellow b")))
  expect box.y == in_front.y and box.x > 400.0
  expect tab.count(flag) == 0 and box.overlaps(note)
}

// Whether the red bucket's pale water line is anywhere down one column of the picture.
fn has_line(tab: BrowserTab, x: F64, box: BoundingBox) -> Bool {
  for down in 0..box.height.to_int_clamped(0, 800) by 2 {
    color = tab.color_at(css("#picture"), x, box.y + F64(down) + 1.0)
    if color.a == 255 and color.b > color.r { return true }
  }

  false
}

fn expect_line_beside_label(tab: BrowserTab) {
  wait(1s)
  for words in tab.bounding_boxes(css("#bucket-red > *")) {
    expect not has_line(tab, words.x + words.width / 2.0, words)
  }

  pail = tab.bounding_box(button_of(:red))
  expect has_line(tab, pail.x + 0.22 * pail.width, pail)
}

test "at any level, the water line shows beside a bucket's note and amount, and not through them" {
  set_time_limit(240s)
  tab = after_a_storm()
  if each(false, true) { carry(tab, :red, 0.0) }
  for _ in 0..6 {
    press_key(tab, :red, "up")
    expect_line_beside_label(tab)
  }
}

test "no line crosses the label of a red bucket that the rain has filled to 4.2 L" {
  set_time_limit(240s)
  tab = open()
  carry(tab, :green, 1020.0)
  carry(tab, :red, 760.0)
  raise_the_back(tab)
  tab.set_frame_rate(20)
  expect becomes_true(20s, () => label_of(tab, :red) == "D3 4.2 L")

  // It waits in a dry corner until the awning has stopped dripping.
  carry(tab, :red, 0.0)
  tab.set_frame_rate(5)
  stop_the_drips(tab)
  for x in [0.0, 1279.0, 400.0] {
    carry(tab, :red, x)
    expect_line_beside_label(tab)
    expect label_of(tab, :red) == "D3 4.2 L"
  }
}
