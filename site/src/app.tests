import test_tabs { css, open_tab, wait }

with test_tabs

test "the page opens on an awning with puddles in its pockets" {
  tab = open_tab("/")
  wait(500ms)
  box = tab.bounding_box(css("#picture"))
  puddle = tab.color_at(css("#picture"), 0.62 * box.width, 0.41 * box.height)
  cloth = tab.color_at(css("#picture"), 0.3 * box.width, 0.16 * box.height)
  expect puddle.b > puddle.r and cloth.r > cloth.b
}
