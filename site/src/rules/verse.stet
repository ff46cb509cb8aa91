// What the girls chant while a rope comes round. A verse is the list of the words that will change.
import ./country { Country }
import ./spot { Spot }
import ./swath { Swath }
import ./words { Rope, Word }

pub spec fn is_under(word: Word, swath: Swath, country: Country) -> Bool {
  any spot: Spot { swath.covers(spot) and country.word_at(spot) == word }
}

pub spec fn has_no_repeats(verse: [Word]) -> Bool {
  every word: Word { verse.count(other => other == word) <= 1 }
}

// Names each word in the swath once, beginning with the commonest.
pub fn words_under(swath: Swath, country: Country) -> List<Word> {
  claim every spot: Spot {
    if swath.covers(spot) { result.has(country.word_at(spot)) }
  }

  claim every word in result { is_under(word, swath, country) }
  claim has_no_repeats(result)

  var found = List<Word>()
  for spot in swath.spots() { found.push(country.word_at(spot)) }
  commonest_first(found)
}

fn commonest_first(found: [Word]) -> List<Word> {
  claim every word: Word { result.has(word) == found.has(word) }
  claim has_no_repeats(result)

  prove has_no_repeats(Word.all)
  prove has_no_repeats(Word.all.filter(word => found.has(word)))
  Word.all.filter(word => found.has(word)).sorted_by(word => -found.count(other => other == word))
}

// Puts a verse in the order of the one before, so that the lines don't jump about as the walker
// moves.
pub fn in_order_of(earlier: [Word], verse: [Word]) -> List<Word> {
  claim every word: Word { result.has(word) == verse.has(word) }
  claim is_permutation(result, verse)

  verse.sorted_by(word => earlier.find(word) else earlier.size)
}

pub type Line { pub readonly was: Word, pub readonly now: Word, pub readonly text: Text }
  claim @text == "{@was.name} to {@now.name}"

pub fn line_for(word: Word, rope: Rope) -> Line {
  claim result.was == word and result.now == word.rhyme(rope)

  now = word.rhyme(rope)
  Line { was: word, now, text: "{word.name} to {now.name}" }
}

expect line_for(:boat, :onward).text == "boat to goat"
expect line_for(:boat, :back).text == "boat to coat"
expect in_order_of([:cat, :hat, :mat], [:bat, :mat, :cat]) == [:cat, :mat, :bat]
