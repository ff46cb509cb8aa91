// Shares a verse out among the four sides of the border.
import ./verse { Line, line_for }
import ./words { Rope, Word }

pub type Hem = top | bottom | left | right

// The first three lines go along the top, and the longest sides take most of the rest. In a
// very long verse, the top and bottom take some more.
table hem_for(line: Int, is_wide: Bool) -> Hem {
  0..=2   | _     => :top
  3..=5   | _     => :bottom
  30..=35 | _     => :top
  36..=39 | _     => :bottom
  _       | true  => [Hem.left, Hem.right, Hem.bottom, Hem.bottom][(line + 1) % 4]
  _       | false => [Hem.left, Hem.right][line % 2]
}

pub fn lines_on(hem: Hem, verse: [Word], rope: Rope, is_wide: Bool) -> List<Line> {
  claim every line in result { verse.has(line.was) and line.now == line.was.rhyme(rope) }
  claim every i in 0..verse.size {
    if hem_for(i, is_wide) == hem {
      any line in result { line.was == verse[i] }
    }
  }

  var lines = List<Line>()
  for i, word in verse {
    if hem_for(i, is_wide) == hem { lines.push(line_for(word, rope)) }
  }

  lines
}

test "however long a verse is, each line is on the border once" (verse: List<Word>, is_wide: Bool) {
  shown = Hem.all.flat_map(hem => lines_on(hem, verse, :onward, is_wide)).map(line => line.was)
  expect shown.sorted_by(word => Int(word)) == verse.sorted_by(word => Int(word))
}
