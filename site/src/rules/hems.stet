// Shares a verse out among the four sides of the border.
import ./words { Word }

pub type Hem = top | bottom | left | right

// The first three lines go along the top, and the longest sides take most of the rest.
table hem_for(line: Int, is_wide: Bool) -> Hem {
  0..=2 | _     => :top
  3..=5 | _     => :bottom
  _     | true  => [Hem.left, Hem.right, Hem.bottom, Hem.bottom][(line + 1) % 4]
  _     | false => [Hem.left, Hem.right][line % 2]
}

pub fn lines_on(hem: Hem, verse: [Word], is_wide: Bool) -> List<Word> {
  var lines = List<Word>()
  for i, word in verse {
    if hem_for(i, is_wide) == hem { lines.push(word) }
  }

  lines
}

test "however long a verse is, each line is on the border once" (verse: List<Word>, is_wide: Bool) {
  shown = Hem.all.flat_map(hem => lines_on(hem, verse, is_wide))
  expect shown.sorted_by(word => Int(word)) == verse.sorted_by(word => Int(word))
}
