import test_tabs { css, open_tab, wait }

with test_tabs

test "the page opens on an awning with puddles in its pockets" {
  tab = open_tab("/")
  wait(500ms)
  box = tab.bounding_box(css("#picture"))
  puddle = tab.color_at(css("#picture"), 0.62 * box.width, 0.41 * box.height)
  cloth = tab.color_at(css("#picture"), 0.3 * box.width, 0.16 * box.height)
  expect puddle.b > puddle.r and cloth.r > cloth.b
}

test "the street and the awning are painted again to fit a new window" {
  tab = open_tab("/")
  tab.resize(600, 900)
  wait(100ms)
  box = tab.bounding_box(css("#picture"))
  expect tab.color_at(css("#street"), 595.0, box.height - 5.0).a == 255
  expect tab.color_at(css("#picture"), 300.0, 0.3 * box.height).a == 255
  expect tab.color_at(css("#picture"), 545.0, 0.95 * box.height).a == 0
}
