import test_tabs { css, open_tab, wait }

with test_tabs

test "the bay at home is dyed cobalt" {
  tab = open_tab("/")
  wait(100ms)
  color = tab.color_at(css("#stage"), 645, 560)
  expect (color.r, color.g, color.b) == (0x1f, 0x62, 0xb4)
}
