import test_tabs { css, open_tab, wait }

test "wool is painted red, and nylon blue" with test_tabs {
  tab = open_tab("/")
  wait(50ms)
  scale = tab.bounding_box(css("#backdrop")).width / 1004.0
  wool = tab.color_at(css("#backdrop"), 322.0 * scale, 350.0 * scale)
  nylon = tab.color_at(css("#backdrop"), 582.0 * scale, 350.0 * scale)
  expect wool.r > wool.b + 50 and nylon.b > nylon.r + 50
}
