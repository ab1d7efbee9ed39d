// Tuning a bucket, from the key or the swipe to its water, its label and its ring.
import test_tabs { css, role, wait }
import ./output { Output }
import ./rules/buckets { Bucket }
import ./rules/water { Tally }
import ./testing/handling { button_of, carry, press_and_move, press_key, stroke }
import ./testing/hearing { SilentOutput, notes_during, sloshes }
import ./testing/looking { is_wet_at }
import ./testing/opening { after_a_storm, open }
import ./testing/reading { label_of, labels, ledger }

with test_tabs, Output = SilentOutput {}

test "the arrow keys take a bucket up and down its scale, and each press rings it once" {
  set_time_limit(240s)
  tab = after_a_storm()
  tab.click("Listen")
  before = ledger(tab)
  for (label, hertz, held) in [
    ("C4 1.4 L", 262, 1_429),
    ("D4 2.8 L", 294, 2_858),
    ("E4 4.2 L", 330, 4_286),
    ("G4 5.7 L", 392, 5_715),
    ("A4 7.1 L", 440, 7_143),
    ("C5 8.5 L", 523, 8_572),
    ("D5 Full", 587, 10_000),
    ("D5 Full", 587, 10_000),
  ] {
    expect notes_during(() => press_key(tab, :green, "up")) == [hertz]
      and label_of(tab, :green) == label
    expect ledger(tab) == Tally { ..before, in_buckets: held, on_ground: before.on_ground - held }
    expect not tab.is_visible(too_little)
  }

  wait(200ms)
  expect is_wet_at(tab, 0.6)
  press_key(tab, :yellow, "up", times: 7)
  (full, places) = (ledger(tab).on_ground, tab.bounding_boxes(css(".buckets button")))
  expect notes_during(() => press_key(tab, :yellow, "down")) == [392]
    and ledger(tab).on_ground == full + 1_714
  expect notes_during(() => press_key(tab, :yellow, "down")) == [330]
    and ledger(tab).on_ground == full + 3_428
  expect labels(tab) == ["C3 0.0 L", "E4 8.5 L", "D5 Full", "D4 0.0 L"]
  expect tab.bounding_boxes(css(".buckets button")) == places

  press_key(tab, :red, "up")
  expect notes_during(() => press_key(tab, :red, "down", times: 2)) == [131, 131]
  expect label_of(tab, :red) == "C3 0.0 L" and sloshes() == 0
}

test "tuning never starts the sound, and a key that's held neither repeats nor scrolls" {
  set_time_limit(240s)
  tab = after_a_storm()
  press_key(tab, :green, "up")
  expect label_of(tab, :green) == "C4 1.4 L" and Output.start.calls.is_empty()
  press_key(tab, :green, "down")
  for button in ["Listen", "Mute"] { tab.click(button) }
  press_key(tab, :green, "up")
  expect label_of(tab, :green) == "C4 1.4 L" and Output.start.calls.size == 1
  expect Output.play.calls.is_empty()

  // This page could scroll either way.
  tab.resize(740, 300)
  tab.focus(button_of(:green))
  tab.scroll_by(css("main"), 0.0, 40.0)
  for (key, label) in [("up", "D4 2.8 L"), ("down", "C4 1.4 L")] {
    tab.key_down(key)
    for _ in 0..3 { tab.key_repeat(key) }
    tab.key_up(key)
    wait(400ms)
    expect label_of(tab, :green) == label and tab.bounding_box(css("main")).y == -40.0
  }
}

test "with too little on the ground, Up rings the note that the bucket stays on" {
  tab = open()
  tab.click("Listen")
  expect ledger(tab).on_ground < 1_000
  expect notes_during(() => press_key(tab, :red, "up")) == [131]
    and label_of(tab, :red) == "C3 0.0 L"
}

const too_little = "Too little water on the ground"

test "with too little on the ground, Up or a swipe up says so for three seconds, and no more" {
  set_time_limit(120s)
  tab = open()
  controls = tab.bounding_boxes(css("button, input, select"))
  before = ledger(tab)
  expect not tab.is_visible(too_little)
  if each(true, false) {
    press_key(tab, :white, "up")
  } else {
    stroke(tab, button_of(:white), [(0.0, -40.0)])
  }

  expect tab.texts(role(:status)) == [too_little] and label_of(tab, :white) == "D4 0.0 L"
  expect ledger(tab).in_buckets == before.in_buckets and ledger(tab).on_ground == before.on_ground
  expect Output.start.calls.is_empty()
  expect tab.bounding_boxes(css("button, input, select")) == controls

  // The step fails if the pointer finds the words, and not the broom.
  words = tab.bounding_box(css(".notice p"))
  tab.point_at("Broom", words.x + words.width / 2.0, words.y + words.height / 2.0)
  wait(2s)
  press_key(tab, :red, "up")
  wait(2.9s)
  expect tab.is_visible(too_little)
  wait(0.2s)
  expect not tab.is_visible(too_little)

  // It answers only the last step.
  press_key(tab, :red, "up")
  press_key(tab, :red, "down")
  expect not tab.is_visible(too_little)
}

test "on a phone, the words about the ground cover no rope and no label" {
  set_time_limit(120s)
  tab = open()
  for bucket in [Bucket.white, :red, :yellow, :green] { carry(tab, bucket, 0.0) }
  press_key(tab, :white, "up")
  for (width, height) in [(390, 800), (844, 390)] {
    tab.resize(width, height)
    wait(200ms)
    words = tab.bounding_box(css(".notice p"))
    expect not tab.bounding_boxes(css(".scene :is(input, button, span)"))
      .any(it => it.overlaps(words))
  }
}

test "a bucket that's tuned up to Full tips three seconds later, unless it's tuned down" {
  set_time_limit(240s)
  tab = after_a_storm()
  tab.click("Buckets tip when full")
  press_key(tab, :green, "up", times: 6)

  // The time since the last frame isn't part of the wait.
  wait(190ms)
  press_key(tab, :green, "up")
  tab.set_frame_rate(20)
  wait(2.9s)
  expect label_of(tab, :green) == "D5 Full"
  wait(0.2s)
  expect label_of(tab, :green) == "A3 0.0 L"

  // The wait starts again even if no frame sees the bucket at C5.
  press_key(tab, :green, "up", times: 7)
  wait(2s)
  for key in ["down", "up"] { press_key(tab, :green, key) }
  wait(2s)
  expect label_of(tab, :green) == "D5 Full"

  press_key(tab, :green, "down")
  tab.set_frame_rate(1)
  wait(1m)
  expect label_of(tab, :green) == "C5 8.5 L" and ledger(tab).in_buckets == 8_572
}

test "a swipe makes one step when it's let go, the way that it set off" {
  set_time_limit(240s)
  tab = after_a_storm()
  tab.click("Listen")
  (stood, pooled) = (tab.bounding_box(button_of(:white)), ledger(tab).on_ground)
  for (offsets, label, hertz, held) in [
    ([(5.0, -40.0), (5.0, -40.0)], "E4 1.1 L", 330, 1_143),
    ([(0.0, -8.0), (200.0, 60.0)], "G4 2.2 L", 392, 2_286),
    ([(4.0, 0.0), (4.0, -300.0)], "A4 3.4 L", 440, 3_429),
    ([(-7.0, 8.0), (0.0, 0.0)], "G4 2.2 L", 392, 2_286),
  ] {
    before = labels(tab)
    expect notes_during(() => press_and_move(tab, button_of(:white), offsets)).is_empty()
    expect labels(tab) == before
    expect notes_during(() => tab.pointer_up()) == [hertz] and label_of(tab, :white) == label
    expect tab.bounding_box(button_of(:white)) == stood and ledger(tab).on_ground == pooled - held
  }

  // A drag that sets off sideways stays a drag.
  press_and_move(tab, button_of(:white), [(100.0, -5.0), (100.0, -200.0)])
  expect notes_during(() => tab.pointer_up()).is_empty() and ledger(tab).on_ground == pooled - 2_286
  expect tab.bounding_box(button_of(:white)).x.is_near(stood.x + 100.0, 12.0) and sloshes() == 0
  tab.click(button_of(:white))
  expect label_of(tab, :white) == "D4 0.0 L" and ledger(tab).on_ground == pooled and sloshes() == 1
}

test "fingers swipe without scrolling, side by side, and not if they're interrupted" {
  set_time_limit(240s)
  tab = after_a_storm()
  tab.resize(844, 390)
  stood = tab.bounding_box(button_of(:white))
  press_key(tab, :white, "up")
  tab.finger_down(button_of(:white), 30.0, 20.0)
  tab.finger_move(button_of(:white), 35.0, -20.0)
  tab.finger_up()
  expect label_of(tab, :white) == "G4 2.2 L" and tab.bounding_box(button_of(:white)) == stood

  // One finger swipes white down and one swipes green up, while a third brushes white.
  tab.finger_down(button_of(:white), 30.0, 20.0)
  tab.finger_down(button_of(:green), 30.0, 20.0, finger: 2)
  tab.finger_move(button_of(:white), 30.0, 60.0)
  tab.finger_move(button_of(:green), 30.0, -20.0, finger: 2)
  tab.finger_down(button_of(:white), 50.0, 20.0, finger: 3)
  for finger in [3, 1, 2] { tab.finger_up(finger: finger) }
  expect labels(tab) == ["C3 0.0 L", "E3 0.0 L", "C4 1.4 L", "E4 1.1 L"]

  tab.finger_down(button_of(:white), 30.0, 20.0)
  tab.finger_move(button_of(:white), 30.0, -20.0)
  tab.cancel_touch()
  expect label_of(tab, :white) == "E4 1.1 L" and Output.start.calls.is_empty()
  tab.tap(button_of(:white))
  expect label_of(tab, :white) == "D4 0.0 L"
}

test "a slow swipe down saves a full bucket whose wait ran out in the hand" {
  set_time_limit(240s)
  tab = after_a_storm()
  tab.click("Buckets tip when full")
  press_key(tab, :green, "up", times: 7)
  press_and_move(tab, button_of(:green), [(0.0, 40.0)])
  wait(4s)
  tab.pointer_up()
  wait(4s)
  expect label_of(tab, :green) == "C5 8.5 L"
}

test "the hint says how to tune a bucket" {
  expect open().has_text(css("header"), "Swipe it up or down, or press ↑ or ↓, to tune it.")
}
