import ./spot { home }

test "a place remembers each rope that has brushed it" {
  var country = Country()
  country.brush(home, :onward)
  country.brush(home, :onward)
  expect country.word_at(home) == :spray
  country.brush(home, :back)
  expect country.word_at(home) == :tray
}
