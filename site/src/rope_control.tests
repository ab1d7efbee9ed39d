import test_tabs { BrowserTab, css, wait }
import ./testing/opening { open }

with test_tabs

fn is_cloth_at(tab: BrowserTab, x: F64, y: F64) -> Bool {
  box = tab.bounding_box(css("#picture"))
  tab.color_at(css("#picture"), x * box.width, y * box.height).a == 255
}

test "letting out a rope drops its own corner in the picture" {
  (rope, x) = each(("Front left rope", 0.19), ("Front right rope", 0.81))
  tab = open()
  tab.point_at("Broom", 640.0, 150.0)
  wait(400ms)
  expect not is_cloth_at(tab, x, 0.53)
  tab.type(rope, "0")
  wait(1s)
  expect tab.attribute(rope, "aria-valuetext") == "0% tight"
  expect is_cloth_at(tab, x, 0.53) and not is_cloth_at(tab, 1.0 - x, 0.53)
}

test "pulling a rope down tightens it, and doesn't work the broom" {
  tab = open()
  box = tab.bounding_box("Back left rope")
  tab.point_at("Back left rope", box.width / 2.0, 0.55 * box.height)
  tab.pointer_down()
  tab.point_at("Back left rope", box.width / 2.0, box.height + 40.0)
  tab.pointer_up()
  expect tab.attribute("Back left rope", "aria-valuetext") == "100% tight"
  expect tab.attribute("Back right rope", "aria-valuetext") == "55% tight"
  expect tab.is_visible("Press and drag on the cloth to push it up")
}
