import test_tabs { wait }
import ./output { Output }
import ./testing/handling { button_of, press_key, stroke }
import ./testing/hearing { SilentOutput, sloshes }
import ./testing/looking { is_wet_at, middle_of, painted_at }
import ./testing/opening { after_a_storm, open, with_water }
import ./testing/reading { label_of, ledger }

with test_tabs, Output = SilentOutput {}

test "a bucket shows its note and its level, and a click tips it out" {
  tab = with_water()
  words = label_of(tab, :green).split(' ').list().map(word => "{word}")
  liters = words[1].to_float() else panic("the bucket's label has no amount")
  expect 2.0 < liters < 9.0
  expect words[0] == ["A3", "C4", "D4", "E4", "G4", "A4", "C5"][(0.7 * liters).to_int_clamped(0, 6)]
  expect is_wet_at(tab, liters / 10.0 - 0.15) and not is_wet_at(tab, liters / 10.0 + 0.05)
  tab.click(button_of(:green))
  expect label_of(tab, :green) == "A3 0.0 L"
}

test "a click on an empty bucket doesn't swing it or slosh, and moves no water" {
  set_time_limit(240s)
  tab = after_a_storm()
  wait(1s)
  tab.click("Listen")
  (before, box) = (ledger(tab), tab.bounding_box(button_of(:red)))
  for is_empty in [true, false] {
    if not is_empty { press_key(tab, :red, "up") }
    tab.click(button_of(:red))

    // A swing takes it away from its left side, and is at its furthest about now.
    wait(400ms)
    expect (painted_at(tab, box.x + 0.15 * box.width, box.y + 0.2 * box.height) == :red) == is_empty
    expect sloshes() == (if is_empty { 0 } else { 1 }) and ledger(tab) == before
  }
}

test "dragging a bucket carries its water along, and Enter still tips it out afterward" {
  set_time_limit(120s)
  tab = with_water()
  before = middle_of(tab, :green)
  stroke(tab, button_of(:green), [(300.0, 0.0)])
  expect middle_of(tab, :green).is_near(before + 300.0, 12.0)
  expect not label_of(tab, :green).starts_with("A3")
  press_key(tab, :green, "enter")
  expect label_of(tab, :green) == "A3 0.0 L"
}

test "a press tips a bucket out only if it stays put, whichever way it goes and comes back" {
  set_time_limit(120s)
  tab = with_water()
  for degrees in 0..360 by 45 {
    angle = F64(degrees).to_radians()
    for pixels in [8.0, 25.0] {
      stroke(tab, button_of(:green), [(pixels * angle.cos(), pixels * angle.sin()), (0.0, 0.0)])
      expect not label_of(tab, :green).starts_with("A3")
    }
  }

  // That's four pixels away.
  stroke(tab, button_of(:green), [(2.83, 2.83), (0.0, 0.0)])
  expect label_of(tab, :green) == "A3 0.0 L"
}

test "a bucket that's dropped on another stands beside it" {
  tab = open()
  before = middle_of(tab, :green)
  stroke(tab, button_of(:green), [(middle_of(tab, :yellow) - before, 0.0)])
  expect middle_of(tab, :green) < before
  expect not tab.bounding_box(button_of(:green)).overlaps(tab.bounding_box(button_of(:yellow)))
}

test "the arrow keys move a bucket by a cell" {
  tab = open()
  before = middle_of(tab, :green)
  press_key(tab, :green, "left")
  expect middle_of(tab, :green).is_near(before - 17.4, 0.5)
  press_key(tab, :green, "right")
  expect middle_of(tab, :green).is_near(before, 0.5)
}

test "resting on a bucket explains it" {
  tab = open()
  tab.hover(button_of(:green))
  wait(1s)
  expect tab.is_visible(
    "Swipe up or down, or press ↑ or ↓, to tune it with water from the ground. Drag sideways to move it, or click to tip it out."
  )
}

test "after a drag that's interrupted, a tap still tips the bucket out" {
  set_time_limit(120s)
  tab = with_water()
  tab.finger_down(button_of(:green), 30.0, 30.0)
  tab.finger_move(button_of(:green), 330.0, 30.0)
  tab.cancel_touch()
  expect not label_of(tab, :green).starts_with("A3")
  tab.tap(button_of(:green))
  expect label_of(tab, :green) == "A3 0.0 L"
}

test "dragging a bucket straight up doesn't tip it out" {
  set_time_limit(120s)
  tab = with_water()
  stroke(tab, button_of(:green), [(2.0, -120.0)])
  expect not label_of(tab, :green).starts_with("A3")
}
