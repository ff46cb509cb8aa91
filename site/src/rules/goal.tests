import ./samples { east_flag, west_flag }
import ./spot { home }
import ./words { families }

fn first_book() -> Set<Word> { Set.of([Word.boat, :bay]) }

fn book_without(lacking: [Word]) -> Set<Word> {
  Set.of(Word.all.filter(word => not lacking.has(word)))
}

test "the first dare names a new rhyme of a place that's 20 to 40 paces from home" (salt: u8) {
  goal = choose_goal(1, home, Country(), first_book(), none, salt)
  :stand(flag, word) = goal else panic("dare 1 is a standing dare")
  now = Country().word_at(flag)
  expect 20 <= flag.x.abs() + flag.y.abs() <= 40
  expect word != now and families.any(family => family.has(word) and family.has(now))
  expect word is not :boat | :bay
}

test "a dare names the last word that the book lacks, and there's still one when it's full" {
  for word in families.flat_map(family => family[1..]) {
    expect choose_goal(1, home, Country(), book_without([word]), none, 0).emblem() == word
  }

  expect choose_goal(1, home, Country(), book_without([]), none, 0) is :stand(_, _)
}

// On fresh land, every place of this family is trees already.
test "a word that the book lacks is named if just one place could become it" {
  var country = Country()
  expect choose_goal(1, home, country, book_without([:trees]), none, 0).emblem() != :trees
  flag = choose_goal(1, home, country, book_without([:bees]), none, 0).nearer_flag(home)
  country.brush(flag, :onward)
  only = choose_goal(1, home, country, book_without([:trees]), none, 0)
  expect only == :stand(flag, :trees)
  expect choose_goal(1, home, country, book_without([:trees]), only, 0) != only
}

test "a dare goes by what a place has become" {
  var country = Country()
  flag = choose_goal(1, home, country, book_without([:fountain]), none, 0).nearer_flag(home)
  country.brush(flag, :onward)
  expect stands_round(home, country).filter(goal => goal.nearer_flag(home) == flag)
    == [:stand(flag, :mountain)]
}

test "flags are set in every direction" {
  flags = List.filled_by(
    16,
    salt => choose_goal(1, home, Country(), first_book(), none, salt).nearer_flag(home),
  )
  expect Set.of(flags.map(flag => (flag.x > 0, flag.y > 0))).size == 4
}

test "every third dare is a crossing, unless no stretch is in range" {
  expect crossings_round(home, Country()).has(:cross(west_flag, east_flag))
  for number in 1..=7 {
    goal = choose_goal(number, home, Country(), first_book(), none, 0)
    expect (goal is :cross(_, _)) == (number is 3 | 6)
  }

  expect choose_goal(3, Spot { x: -100, y: 0 }, Country(), first_book(), none, 0) is :stand(_, _)
}

// This looks at every place, and skips nothing.
fn crossings_by_hand(walker: Spot) -> List<Goal> {
  var goals = List<Goal>()
  for y in (walker.y - 110)..=(walker.y + 110) {
    var in_a_row = 0
    for x in (walker.x - 110)..=(walker.x + 110) {
      (west, east) = (Spot { x: x - 20, y }, Spot { x, y })
      in_a_row = if Country().word_at(east) is :bay | :tray | :spray | :hay {
        in_a_row + 1
      } else {
        0
      }

      if in_a_row >= 21 and 20 <= min(walker.paces_to(west), walker.paces_to(east)) <= 80 {
        goals.push(:cross(west, east))
      }
    }
  }

  goals
}

test "the search for crossings finds just those that a plain one does" (x: i16, y: i16) {
  expect crossings_round(Spot { x, y }, Country()) == crossings_by_hand(Spot { x, y })
}

test "a goal that's refused isn't chosen again" (x: i16, y: i16) {
  (number, walker) = (each(1, 3), Spot { x, y })
  refused = choose_goal(number, walker, Country(), first_book(), none, 0)
  expect choose_goal(number, walker, Country(), first_book(), refused, 0) != refused
}

test "refusing the only stretch in range gives a standing dare" {
  walker = Spot { x: -54, y: 0 }
  only = choose_goal(3, walker, Country(), first_book(), none, 0)
  expect crossings_by_hand(walker) == [only]
  expect choose_goal(3, walker, Country(), first_book(), only, 0) is :stand(_, _)
}
