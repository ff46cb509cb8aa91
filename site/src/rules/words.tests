test "the changes that the brief names" {
  expect Word.trees.rhyme(:onward) == :bees
  expect Word.lake.rhyme(:onward) == :snake
  expect Word.boat.rhyme(:onward) == :goat
}

test "a family goes round in a ring, either way" {
  expect Word.coat.rhyme(:onward) == :boat
  expect Word.boat.rhyme(:back) == :coat
}

test "every word is in just one family" {
  for word in Word.all {
    expect families.sum(family => family.count(other => other == word)) == 1
  }
}

test "two words are in one family just when one ring has both" {
  for word in Word.all {
    for other in Word.all {
      expect word.is_in_family_of(other) == families.any(ring => ring.has(word) and ring.has(other))
    }
  }
}
