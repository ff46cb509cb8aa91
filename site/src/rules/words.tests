test "the changes that the brief names" {
  expect Word.trees.rhyme(:onward) == :bees
  expect Word.lake.rhyme(:onward) == :snake
  expect Word.boat.rhyme(:onward) == :goat
}

test "a family goes round in a ring, either way" {
  expect Word.coat.rhyme(:onward) == :boat
  expect Word.boat.rhyme(:back) == :coat
}

test "every word is in just one family" {
  for word in Word.all {
    expect families.sum(family => family.count(other => other == word)) == 1
  }
}
