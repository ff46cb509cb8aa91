// What every place has become.
import ./atlas
import ./spot { Spot }
import ./words { Rope, Word }

pub type Country { changed: Map<Spot, Word> }

pub fn Country.new() -> Country { Country { changed: Map() } }

pub fn Country.word_at(self, spot: Spot) -> Word { @changed.get(spot) else atlas.first_word(spot) }

// This is the only way to change a place.
pub fn Country.brush(edit self, spot: Spot, rope: Rope) {
  claim @word_at(spot) == (old self).word_at(spot).rhyme(rope)
  claim every other: Spot {
    other == spot or @word_at(other) == (old self).word_at(other)
  }

  @changed[spot] = @word_at(spot).rhyme(rope)
}
