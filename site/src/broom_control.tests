import test_tabs { BrowserTab, css, wait }
import ./output { Output }
import ./rules/shelter { Shelter }
import ./testing/handling { button_of }
import ./testing/hearing { SilentOutput }
import ./testing/opening { after_a_storm, open }
import ./testing/reading { label_of, ledger }

with test_tabs, Output = SilentOutput {}

// Where the puddle at the back left is drawn.
fn puddle(tab: BrowserTab) -> (F64, F64) {
  box = tab.bounding_box("Broom")
  stage = Stage { width: box.width, height: box.height }
  point = stage.on_cloth(Shelter.after_rain(1).cloth, grid.cell_at(9, 8))
  (point.x, point.y)
}

fn caption(tab: BrowserTab) -> Text { tab.texts(css(".caption"))[0] }

// In that pocket the ropes give 35% of tension, and a lift of 0.2 m adds 50%.
const pushed_up = "At the broom: 85% taut, 0 mm deep, bright"

test "pressing under a puddle drives it off, and letting go lowers the cloth" {
  tab = open()
  expect caption(tab) == "Press and drag on the cloth to push it up"
  (x, y) = puddle(tab)
  tab.point_at("Broom", x, y)
  tab.pointer_down()
  expect caption(tab).ends_with("soft")
  wait(2s)
  expect caption(tab) == pushed_up
  tab.pointer_up()
  wait(3s)
  expect not caption(tab).ends_with("bright")
}

test "a touch that's interrupted lets the broom down" {
  tab = open()
  (x, y) = puddle(tab)
  tab.finger_down("Broom", x, y)
  wait(2s)
  expect caption(tab) == pushed_up
  tab.cancel_touch()
  wait(3s)
  expect not caption(tab).ends_with("bright")
}

test "a second finger neither moves the broom nor lets it down" {
  set_time_limit(120s)
  tab = open()
  (x, y) = puddle(tab)
  tab.finger_down("Broom", x, y)
  tab.finger_down("Broom", 1100.0, 60.0, finger: 2)
  tab.finger_up(finger: 2)
  wait(2s)
  expect caption(tab) == pushed_up
  tab.finger_up()
  wait(3s)
  expect not caption(tab).ends_with("bright")
}

test "pressing on the street doesn't poke the awning" {
  tab = open()
  tab.point_at("Broom", 640.0, 0.72 * tab.bounding_box("Broom").height)
  tab.pointer_down()
  expect caption(tab) == "Press and drag on the cloth to push it up"
}

test "a right click, or Space with Alt, Ctrl or Meta, moves no water and starts no sound" {
  set_time_limit(240s)
  tab = after_a_storm()
  tab.press_in(button_of(:green), "up")
  before = ledger(tab)
  for target in ["Broom", button_of(:green)] { tab.right_click(target) }
  for key in ["alt+space", "ctrl+space", "meta+space"] { tab.press_in("Broom", key) }
  wait(1s)
  expect ledger(tab) == before and label_of(tab, :green) == "C4 1.4 L"
  expect caption(tab) == "Press and drag on the cloth to push it up"
  expect tab.is_visible("Listen") and Output.start.calls.is_empty()
  tab.press("space")
  expect caption(tab).starts_with("At the broom")
  expect tab.is_visible("Mute") and Output.start.calls.size == 1
}

test "the keys work the broom, and leaving with Space held lets it down" {
  set_time_limit(120s)
  tab = open()
  tab.focus("Broom")
  for _ in 0..26 { tab.press("left") }
  for _ in 0..2 { tab.press("down") }
  tab.key_down("space")
  expect caption(tab).ends_with("soft")
  wait(2s)
  expect caption(tab) == pushed_up
  tab.press("tab")
  wait(3s)
  expect not caption(tab).ends_with("bright")
}

// That pocket begins with up to 80 ml in a cell of 39 square centimeters, which is 20 mm.
test "the caption gives a puddle's depth in millimeters" {
  tab = open()
  (x, y) = puddle(tab)
  tab.finger_down("Broom", x, y)
  expect [18, 19, 20, 21, 22].any(depth => caption(tab).contains(", {depth} mm deep"))
}

test "leaving the tab lets the broom down, whatever was holding it" {
  tab = open()
  (x, y) = puddle(tab)
  tab.point_at("Broom", x, y)
  tab.pointer_down()
  tab.key_down("space")
  wait(2s)
  expect caption(tab) == pushed_up
  tab.hide()
  tab.show()
  wait(3s)
  expect not caption(tab).ends_with("bright")
}

test "a tap on Space doesn't drop the broom that the mouse is holding up" {
  tab = open()
  (x, y) = puddle(tab)
  tab.point_at("Broom", x, y)
  tab.pointer_down()
  tab.press("space")
  wait(2s)
  expect caption(tab) == pushed_up
}

test "the broom is up for just as long as anything holds it, in any order" {
  set_time_limit(120s)
  (is_key_first, is_key_let_go_first) = (each(true, false), each(true, false))
  tab = open()
  (x, y) = puddle(tab)
  tab.focus("Broom")
  tab.point_at("Broom", x, y)
  for is_key in [is_key_first, not is_key_first] {
    if is_key { tab.key_down("space") } else { tab.pointer_down() }
  }

  for i, is_key in [is_key_let_go_first, not is_key_let_go_first] {
    if is_key { tab.key_up("space") } else { tab.pointer_up() }
    wait(2s)
    expect caption(tab).ends_with("bright") == (i == 0)
  }
}
