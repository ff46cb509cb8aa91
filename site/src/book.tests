import test_tabs { BrowserTab, css, wait }
import ./helpers {
  clear_three_ropes, every_swatch, open_book, start_dare, start_game, start_saved, text_of,
}
import ./rules/keepsake { Journey }
import ./rules/samples { bay_crossing }
import ./rules/spot { home }

with test_tabs

test "the book has what the walker has stood on, and the game waits while it's open" {
  set_time_limit(120s)
  tab = start_game()
  wait(200ms)
  tab.press("up")
  wait(300ms)
  expect tab.is_visible("New swatch: tray")
  tab.click("Sample book, 3 of 42")
  expect tab.texts(css(".book .found")) == ["boat", "bay", "tray"]
  expect tab.count(css(".book .blank")) == 39
  tab.press("up")
  wait(300ms)
  tab.press("escape")
  wait(300ms)
  expect text_of(tab, ".situation") == "Your boat can cross water. 1 north of home"
  tab.press("up")
  wait(300ms)
  expect tab.is_visible("2 north of home")
}

test "starting afresh asks first, and then forgets everything" {
  set_time_limit(120s)
  tab = start_game()
  wait(2500ms)
  tab.press("space")
  wait(300ms)
  tab.click("Sample book, 4 of 42")
  tab.click("Start afresh")
  tab.click("Cancel")
  expect tab.count(css(".book .found")) == 4
  tab.click("Start afresh")
  tab.click("Forget it all")
  expect tab.is_visible("Jump in") and tab.is_visible("boat to goat")
  wait(200ms)
  tab.reload()
  expect tab.texts(css(".hem li")).has("mountain to fountain")
  tab.click("Jump in")
  expect tab.is_visible("Sample book, 2 of 42") and tab.is_visible("slowly · best 0")
}

test "a book that has every swatch says so, and has no blank" {
  set_time_limit(120s)
  tab = start_saved(Journey { found: every_swatch() })
  open_book(tab)
  expect text_of(tab, ".book header p") == "You've found every rhyme in the country!"
  expect tab.count(css(".book .found")) == 42 and tab.count(css(".book .blank")) == 0
}

test "a win adds a ribbon, and starting afresh says that it forgets it, and does" {
  set_time_limit(200s)
  tab = start_dare(1, :stand(home, :tray), home)
  clear_three_ropes(tab)
  expect text_of(tab, ".tally strong, .dare .number, .run")
    == "3 clean jumps|Dare 2|Needs a run of 4"
  open_book(tab)
  expect text_of(tab, ".book h3, .ribbon") == "1 ribbon|1"
  expect tab.name_of(css(".ribbon .motif")) == "tray"
  tab.click("Start afresh")
  expect tab.has_text(css("dialog.confirm"), "ribbons")
  tab.click("Forget it all")
  for is_reloaded in [false, true] {
    wait(200ms)
    if is_reloaded { tab.reload() }
    tab.click("Jump in")
    open_book(tab)
    expect text_of(tab, ".dare .number, .way, .book h3, .ribbon")
      == "Dare 1|9 east, 13 south|0 ribbons"
  }
}

test "another dare has the same number, wins nothing, and is what a second tab shows" {
  set_time_limit(120s)
  first = start_dare(3, bay_crossing, home)
  open_book(first)
  refused = text_of(first, ".dare")
  first.click("Another dare")
  card = text_of(first, ".dare")
  expect card != refused and card.starts_with("Dare 3 “We dare you to cross the bay!”")
  expect text_of(first, ".book h3, .ribbon") == "2 ribbons|2|1"
  wait(100ms)
  expect text_of(start_game(), ".dare") == card
}

test "a dare that's won in a second tab is won in the first, however the player goes back to it" {
  set_time_limit(200s)
  first = start_dare(1, :stand(home, :tray), home)
  open_book(first)
  second = start_game()
  clear_three_ropes(second)
  card = text_of(second, ".dare")
  second.close()
  way_back = each("Another dare", "Close", "a look")
  if way_back == "a look" {
    first.hide()
    first.show()
  } else {
    first.click(way_back)
  }

  if way_back == "Close" { open_book(first) }
  expect text_of(first, ".dare .number, .book h3, .ribbon") == "Dare 2|1 ribbon|1"
  expect (text_of(first, ".dare") == card) == (way_back != "Another dare")
}

test "a book of 500 ribbons fits each screen, and scrolls to the first of them" {
  set_time_limit(120s)
  (width, height) = each((360, 700), (800, 360), (1280, 800))
  tab = start_dare(501, :stand(home, :tray), home)
  tab.resize(width, height)
  open_book(tab)
  expect text_of(tab, ".book h3") == "500 ribbons"
    and tab.texts(css(".ribbon"))[..2] == ["500", "499"]
  expect not tab.overflows_horizontally(css(".book"))
    and not tab.overflows_horizontally(css(".ribbons"))
  for button in ["Close", "Another dare"] {
    box = tab.bounding_box(button)
    expect box.y >= 0.0 and box.y + box.height <= F64(height)
  }

  tab.scroll_by(css(".ribbons"), 0, 100_000)
  wait(200ms)
  expect tab.texts(css(".ribbon")).last() == "1"
}

test "a book of thousands of ribbons draws only a few rows of them" {
  set_time_limit(120s)
  tab = start_dare(5001, :stand(home, :tray), home)
  open_book(tab)
  tab.scroll_by(css(".ribbons"), 0, 1_000_000)
  wait(200ms)
  expect tab.texts(css(".ribbon")).last() == "1" and tab.count(css(".ribbon")) < 250
}
