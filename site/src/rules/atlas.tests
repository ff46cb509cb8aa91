import ./spot { home }
import ./words { families }

fn words_within(paces: Int, middle: Spot) -> Set<Word> {
  var found = Set<Word>()
  for dy in -paces..=paces {
    for dx in -paces..=paces {
      found.add(first_word(Spot { x: middle.x + dx, y: middle.y + dy }))
    }
  }

  found
}

test "home is in a bay, in sight of trees and a lake" {
  expect first_word(home) == :bay
  expect words_within(4, home).has(:trees) and words_within(4, home).has(:lake)
}

test "every family can be found, near home and very far from it" {
  found = words_within(45, each(home, Spot { x: -5_000_000_000, y: 7_000_000_000 }))
  for family in families { expect family.any(word => found.has(word)) }
}
