import test_tabs { css, wait }
import ./helpers { start_game }

with test_tabs

test "the border announces all that the first rope will change, beginning with the boat" {
  set_time_limit(120s)
  lines = start_game().texts(css(".hem li"))
  expect lines[0] == "boat to goat"
  expect lines.sorted() == [
    "bay to tray", "boat to goat", "dune to moon", "lake to snake", "mountain to fountain",
    "tray to spray", "trees to bees",
  ]
}

test "the second rope's chant goes backward" {
  set_time_limit(120s)
  tab = start_game()
  wait(4600ms)
  lines = tab.texts(css(".hem.back li"))
  expect lines[0] == "goat to boat" and lines.has("snake to lake") and lines.has("flower to shower")
}
