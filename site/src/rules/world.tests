import ./spot { home }

fn World.turn_by(edit self, ticks: Int) -> ignorable Int {
  var meetings = 0
  for _ in 0..ticks {
    if @turn_ropes() { meetings += 1 }
  }

  meetings
}

test "the first rope turns the boat into a goat, as it reaches the walker" {
  var world = World(Country(), home, :boat)
  expect world.verse[0] == :boat
  expect world.turn_by(26) == 0
  expect world.companion == :boat and world.country.word_at(home) == :bay
  expect world.turn_by(1) == 1
  expect world.companion == :goat and world.country.word_at(home) == :tray
}

test "only a boat crosses water, and only a goat climbs" {
  companion = each(Word.boat, Word.goat, Word.coat)
  expect World(Country(), home, companion).is_clear(:east) == (companion == :boat)
  in_foothills = World(Country(), Spot { x: -1, y: -4 }, companion)
  expect in_foothills.country.word_at(Spot { x: -2, y: -4 }) == :mountain
  expect in_foothills.is_clear(:west) == (companion == :goat)
  expect in_foothills.is_clear(:east)
}

test "a rope follows the walker until its aim is fixed" {
  var world = World(Country(), home, :boat)
  world.turn_by(17)
  expect world.step(:south) and world.swath.middle == Spot { x: -1, y: 1 }
  world.turn_by(1)
  expect world.step(:south) and world.swath.middle == Spot { x: -1, y: 1 }
}

test "stepping through a rope meets it, and overtaking it doesn't meet it again" {
  var world = World(Country(), home, :boat)
  world.turn_by(26)
  expect world.step(:north)
  expect world.turn_by(1) == 1
  expect world.step(:south)
  expect world.turn_by(4) == 0
}

test "a rope that goes wide leaves the companion out, unless the walker runs into it" {
  var world = World(Country(), Spot { x: -1, y: -4 }, :boat)
  world.turn_by(3 * 32 + 20)
  expect world.swing == :wide_east and not world.verse.has(:goat)
  expect world.step(:east) and world.verse.has(:goat)
  expect world.step(:east)
  expect world.turn_by(11) == 1 and world.companion == :boat
}

test "the first step toward a wide rope adds the companion's line, and no other step does" {
  var world = World(Country(), Spot { x: 0, y: -5 }, :boat)
  world.turn_by(3 * 32 + each(0, 17, 18, 22))
  expect world.swing == :wide_east and world.companion == :goat
  for way in [Way.west, :north, :south] { expect world.step(way) and not world.verse.has(:goat) }
  expect world.step(:east) and world.verse.has(:goat)

  // The line stays, so that it doesn't flicker as the walker weaves about.
  expect world.step(:north) and world.verse.has(:goat)
}

test "every line that's chanted comes true, and is chanted once" (x: i16, y: i16) {
  var world = World(Country(), Spot { x, y }, :boat)
  for _ in 0..4 {
    before = copy world
    var changed = Set<Word>()
    if world.turn_by(32) == 1 { changed.add(before.companion) }
    for spot in before.swath.spots() {
      was = before.country.word_at(spot)
      if world.country.word_at(spot) != was { changed.add(was) }
    }

    expect Set.of(before.verse) == changed and before.verse.size == changed.size
  }
}
