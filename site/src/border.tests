import test_tabs { css, wait }
import ./helpers { open_game, start_game }
import ./rules/spot { Spot, Way }
import ./rules/words { Word }
import ./rules/world { World }
import ./twin { Twin }

with test_tabs

test "the border announces all that the first rope will change, beginning with the boat" {
  set_time_limit(120s)
  lines = start_game().texts(css(".hem li"))
  expect lines[0] == "boat to goat"
  expect lines.sorted() == [
    "bay to tray", "boat to goat", "dune to moon", "lake to snake", "mountain to fountain",
    "tray to spray", "trees to bees",
  ]
}

test "the second rope's chant goes backward" {
  set_time_limit(120s)
  tab = start_game()
  wait(4600ms)
  lines = tab.texts(css(".hem.back li"))
  expect lines[0] == "goat to boat" and lines.has("snake to lake") and lines.has("flower to shower")
}

test "through a whole figure of wandering, each change is on the border a frame before it lands" {
  set_time_limit(400s)
  var twin = Twin(), changes = Set<Text>(), frames = 0
  while twin.game.world.swing != :wide_west or twin.game.world.tick < 28 {
    lines = twin.tab.texts(css(".hem li"))
    before = copy twin.game.world
    twin.play_frame([Way.south, :east, :east, :north, :east][frames / 9 % 5])
    frames += 1
    for change in changes_between(before, twin.game.world) {
      expect lines.has(change)
      changes.add(change)
    }
  }

  expect changes.size >= 30
  twin.expect_same_world()
}

// This compares the two worlds, and takes nothing from the chant.
fn changes_between(before: World, after: World) -> Set<Text> {
  var pairs: List<(Word, Word)> = [(before.companion, after.companion)]
  for dy in -8..=8 {
    for dx in -16..=16 {
      spot = Spot { x: before.walker.x + dx, y: before.walker.y + dy }
      pairs.push((before.country.word_at(spot), after.country.word_at(spot)))
    }
  }

  Set.of(pairs.filter(((was, now)) => was != now).map(((was, now)) => "{was.name} to {now.name}"))
}

test "a long verse fits the border, and the labels keep clear of each other" {
  set_time_limit(120s)
  tab = open_game()

  // These digits scramble the four squares round home, so the verse has five whole families.
  for key in ["0,0", "-8,0", "0,-8", "-8,-8"] {
    tab.store_file("country/{key}", "\"{"01230".repeat(13)}\"".bytes)
  }

  tab.reload()
  tab.click("Jump in")

  for (width, height) in [(360, 700), (800, 360), (1280, 800)] {
    tab.resize(width, height)
    wait(100ms)
    lines = tab.bounding_boxes(css(".hem li"))
    expect lines.size == 19
    boxes = lines + tab.bounding_boxes(css(".tally, .situation, .tools, .hop"))
    for i, box in boxes {
      expect box.x >= 0.0 and box.x + box.width <= F64(width)
      expect box.y >= 0.0 and box.y + box.height <= F64(height)
      expect not boxes[..i].any(other => other.overlaps(box))
    }
  }
}
