// The things that the country is made of, and what each rope turns them into.

// One rope moves a thing on to its next rhyme, and the other moves it back.
pub type Rope = onward | back

// Anyone can stand on what's open. It takes a boat to cross water, and a goat to climb what's
// steep.
pub type Footing = open | water | steep

// A word's `onset` is the run of consonants before its stressed vowel, and its `rime` is all the
// rest from that vowel on. Both are in ARPAbet, as a pronouncing dictionary gives them.
pub table Word | onset: Str | rime: Str     | footing: Footing {
  boat         | "B"        | "OW T"        | :open
  goat         | "G"        | "OW T"        | :open
  coat         | "K"        | "OW T"        | :open
  trees        | "T R"      | "IY Z"        | :steep
  bees         | "B"        | "IY Z"        | :open
  seas         | "S"        | "IY Z"        | :water
  keys         | "K"        | "IY Z"        | :open
  lake         | "L"        | "EY K"        | :water
  snake        | "S N"      | "EY K"        | :open
  cake         | "K"        | "EY K"        | :open
  rake         | "R"        | "EY K"        | :open
  bay          | "B"        | "EY"          | :water
  tray         | "T R"      | "EY"          | :open
  spray        | "S P R"    | "EY"          | :water
  hay          | "HH"       | "EY"          | :open
  flower       | "F L"      | "AW ER"       | :open
  tower        | "T"        | "AW ER"       | :steep
  shower       | "SH"       | "AW ER"       | :open
  dune         | "D"        | "UW N"        | :open
  moon         | "M"        | "UW N"        | :open
  spoon        | "S P"      | "UW N"        | :open
  balloon      | "L"        | "UW N"        | :open
  rocks        | "R"        | "AA K S"      | :steep
  fox          | "F"        | "AA K S"      | :open
  clocks       | "K L"      | "AA K S"      | :open
  socks        | "S"        | "AA K S"      | :open
  mat          | "M"        | "AE T"        | :open
  cat          | "K"        | "AE T"        | :open
  hat          | "HH"       | "AE T"        | :open
  bat          | "B"        | "AE T"        | :open
  shell        | "SH"       | "EH L"        | :open
  bell         | "B"        | "EH L"        | :open
  well         | "W"        | "EH L"        | :open
  jar          | "JH"       | "AA R"        | :open
  star         | "S T"      | "AA R"        | :open
  car          | "K"        | "AA R"        | :open
  guitar       | "T"        | "AA R"        | :open
  whale        | "W"        | "EY L"        | :open
  snail        | "S N"      | "EY L"        | :open
  pail         | "P"        | "EY L"        | :open
  mountain     | "M"        | "AW N T AH N" | :steep
  fountain     | "F"        | "AW N T AH N" | :open
}

// Each family is a ring, which the onward rope goes round from left to right.
pub const families: List<List<Word>> = [
  [:boat, :goat, :coat],
  [:trees, :bees, :seas, :keys],
  [:lake, :snake, :cake, :rake],
  [:bay, :tray, :spray, :hay],
  [:flower, :tower, :shower],
  [:dune, :moon, :spoon, :balloon],
  [:rocks, :fox, :clocks, :socks],
  [:mat, :cat, :hat, :bat],
  [:shell, :bell, :well],
  [:jar, :star, :car, :guitar],
  [:whale, :snail, :pail],
  [:mountain, :fountain],
]

const next_rhymes: List<Word> = Word.all.map(word => along_ring(word, 1))
const last_rhymes: List<Word> = Word.all.map(word => along_ring(word, -1))

fn along_ring(word: Word, steps: Int) -> Word {
  for family in families {
    if family.find(word) is some(at) { return family[(at + steps).floor_mod(family.size)] }
  }

  panic("every word has a family")
}

// What this becomes when a rope brushes it.
pub fn Word.rhyme(self, rope: Rope) -> Word {
  claim result != self and result.rime == @rime

  match rope {
    :onward => next_rhymes[Int(self)]
    :back => last_rhymes[Int(self)]
  }
}

pub fn Word.is_in_family_of(self, other: Word) -> Bool { @rime == other.rime }

// A true rhyme sounds the same from the stressed vowel on, and has a different onset.
pub proof fn every_rhyme_is_true(word: Word, rope: Rope) {
  claim word.rhyme(rope).rime == word.rime
  claim word.rhyme(rope).onset != word.onset
}

pub proof fn each_rope_undoes_the_other(word: Word) {
  claim word.rhyme(:onward).rhyme(:back) == word
  claim word.rhyme(:back).rhyme(:onward) == word
}

pub proof fn either_rope_clears_an_obstacle(word: Word, rope: Rope) {
  claim word.footing == :open or word.rhyme(rope).footing == :open
}
