// What every place has become.
import ./atlas
import ./spot { Spot }
import ./words { Rope, Word }

// A page copies a map that's in a var whenever it changes it. So the changes are filed by district,
// and a sweep only has to copy those that it touches.
pub type Country { changed: Map<(Int, Int), Map<Spot, Word>> }

fn district_of(spot: Spot) -> (Int, Int) { (spot.x.floor_div(24), spot.y.floor_div(24)) }

pub fn Country.new() -> Country { Country { changed: Map() } }

pub fn Country.word_at(self, spot: Spot) -> Word {
  @changed.get(district_of(spot))?.get(spot) else atlas.first_word(spot)
}

// This is the only way to change a place.
pub fn Country.brush(edit self, spot: Spot, rope: Rope) {
  claim @word_at(spot) == (old self).word_at(spot).rhyme(rope)
  claim every other: Spot {
    other == spot or @word_at(other) == (old self).word_at(other)
  }

  rhyme = @word_at(spot).rhyme(rope)
  edit district = @changed.get_or_insert(district_of(spot), Map())
  district[spot] = rhyme
}
