import test_tabs { css, wait }
import ./helpers { open_game, start_game }

with test_tabs

test "the border announces all that the first rope will change, beginning with the boat" {
  set_time_limit(120s)
  lines = start_game().texts(css(".hem li"))
  expect lines[0] == "boat to goat"
  expect lines.sorted() == [
    "bay to tray", "boat to goat", "dune to moon", "lake to snake", "mountain to fountain",
    "tray to spray", "trees to bees",
  ]
}

test "the second rope's chant goes backward" {
  set_time_limit(120s)
  tab = start_game()
  wait(4600ms)
  lines = tab.texts(css(".hem.back li"))
  expect lines[0] == "goat to boat" and lines.has("snake to lake") and lines.has("flower to shower")
}

test "a long verse fits the border, and the labels keep clear of each other" {
  set_time_limit(120s)
  tab = open_game()

  // These digits scramble the four squares round home, so the verse has five whole families.
  for key in ["0,0", "-8,0", "0,-8", "-8,-8"] {
    tab.store_file("country/{key}", "\"{"01230".repeat(13)}\"".bytes)
  }

  tab.reload()
  tab.click("Jump in")

  for (width, height) in [(360, 700), (800, 360), (1280, 800)] {
    tab.resize(width, height)
    wait(100ms)
    lines = tab.bounding_boxes(css(".hem li"))
    expect lines.size == 19
    boxes = lines + tab.bounding_boxes(css(".tally, .situation, .tools, .hop"))
    for i, box in boxes {
      expect box.x >= 0.0 and box.x + box.width <= F64(width)
      expect box.y >= 0.0 and box.y + box.height <= F64(height)
      expect not boxes[..i].any(other => other.overlaps(box))
    }
  }
}
