import test_tabs { BrowserTab, css, wait }
import ./boxes { expect_nothing_hidden }
import ./helpers { Land, screen_sizes, scrambled_land, show_at_size, start_game, start_saved }
import ./rules/country { Country }
import ./rules/keepsake { Journey, square_digits, square_key, square_of }
import ./rules/spot { Spot, Way }
import ./rules/swath { Swing }
import ./rules/words { Word }
import ./rules/world { World }
import ./twin { Twin }

with test_tabs

test "the border announces all that the first rope will change, beginning with the boat" {
  set_time_limit(120s)
  lines = start_game().texts(css(".hem li"))
  expect lines[0] == "boat to goat"
  expect lines.sorted() == [
    "bay to tray", "boat to goat", "dune to moon", "lake to snake", "mountain to fountain",
    "tray to spray", "trees to bees",
  ]
}

test "the second rope's chant goes backward" {
  set_time_limit(120s)
  tab = start_game()
  wait(4600ms)
  lines = tab.texts(css(".hem.back li"))
  expect lines[0] == "goat to boat" and lines.has("snake to lake") and lines.has("flower to shower")
}

test "through a whole figure of wandering, each change is on the border a frame before it lands" {
  set_time_limit(500s)
  var twin = Twin(), changes = Set<Text>(), frames = 0
  while twin.game.world.swing != :wide_west or twin.game.world.tick < 28 {
    lines = twin.tab.texts(css(".hem li"))
    before = copy twin.game.world
    twin.play_frame([Way.south, :east, :east, :north, :east][frames / 9 % 5])
    frames += 1
    for change in changes_between(before, twin.game.world) {
      expect lines.has(change)
      changes.add(change)
    }
  }

  expect changes.size >= 30
  twin.expect_same_world()
}

// This compares the two worlds, and takes nothing from the chant.
fn changes_between(before: World, after: World) -> Set<Text> {
  var pairs: List<(Word, Word)> = [(before.companion, after.companion)]
  for dy in -8..=8 {
    for dx in -16..=16 {
      spot = Spot { x: before.walker.x + dx, y: before.walker.y + dy }
      pairs.push((before.country.word_at(spot), after.country.word_at(spot)))
    }
  }

  Set.of(pairs.filter(((was, now)) => was != now).map(((was, now)) => "{was.name} to {now.name}"))
}

test "a long verse fits the border, and the labels keep clear of each other" {
  set_time_limit(120s)

  // With the four squares round home scrambled, the verse has five whole families.
  tab = start_saved(Journey {}, land: scrambled_land([-8, 0], [-8, 0]))
  expect_legible(tab, 19)
}

// The second place has the longest verse within 20,000 paces south and east of home.
test "the longest verses can still be read" {
  set_time_limit(120s)
  (walker, line_count) = each((Spot { x: -52, y: 46 }, 33), (Spot { x: 19_614, y: 19_884 }, 38))
  tab = start_saved(Journey { x: walker.x, y: walker.y }, land: most_varied_land(walker))
  expect_legible(tab, line_count)
}

// Many families meet at this place, so its verses are long.
fn start_on_scrambled_land(
  digits: Str,
  companion: Str = "boat",
  is_touch: Bool = false,
) -> BrowserTab {
  land = scrambled_land([-64, -56, -48], [40, 48], digits: digits)
  start_saved(Journey { x: -52, y: 46, companion }, land: land, is_touch: is_touch)
}

test "a verse of 31 lines, with the longest fourth along the top, covers no label" {
  set_time_limit(120s)
  tab = start_on_scrambled_land("01230")
  wait(600ms)
  expect tab.texts(css(".hem li"))[3] == "fountain to mountain"
  expect_legible(tab, 31)
}

// Each step changes the verse, so these walks put many mixes of long and short lines on each hem.
test "no verse on a walk over scrambled land reaches a label, a button or the walker" {
  set_time_limit(300s)
  (digits, is_touch) = each(("01230", true), ("3102213", false))
  tab = start_on_scrambled_land(digits, companion: "goat", is_touch: is_touch)
  for key in ["left", "up", "right"] {
    line_count = tab.count(css(".hem li"))
    expect line_count >= 24
    expect_legible(tab, line_count)
    tab.press(key)
    wait(100ms)
  }
}

// Puts as many different words under the first rope as will go.
fn most_varied_land(walker: Spot) -> Land {
  var country = Country(), used = Set.of([Word.boat])
  spots = Swing.first.aim_at(walker).spots()
  for spot in spots {
    for _ in 0..3 {
      if used.has(country.word_at(spot)) { country.brush(spot, :onward) }
    }

    used.add(country.word_at(spot))
  }

  Map.of(spots.map(square_of), corner => (square_key(corner), square_digits(country, corner)))
}

// Each line's letters are at least 10 pixels high, and are on the screen with nothing over them.
fn expect_legible(tab: BrowserTab, line_count: Int) {
  for (width, height) in reverse screen_sizes {
    show_at_size(tab, (width, height))
    letters = tab.bounding_boxes(css(".hem li span"))
    expect letters.size == line_count
    for box in letters { expect min(box.width, box.height) >= 10.0 }

    expect_nothing_hidden(tab)
    boxes = tab.bounding_boxes(css(".hem li, .tally, .dare, .situation, .tools, .call, .hop"))
    for i, box in boxes {
      expect box.x >= 0.0 and box.x + box.width <= F64(width)
      expect box.y >= 0.0 and box.y + box.height <= F64(height)
      expect not boxes[..i].any(other => other.overlaps(box))
    }
  }
}
