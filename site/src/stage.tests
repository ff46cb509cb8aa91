import test_tabs { css }
import ./helpers { open_game }

with test_tabs

test "the bay at home is dyed cobalt" {
  set_time_limit(120s)
  color = open_game().color_at(css("#stage"), 320, 352)
  expect (color.r, color.g, color.b) == (0x1f, 0x62, 0xb4)
}
