import test_tabs { css, wait }
import ./helpers { start_game, text_of }

with test_tabs

test "the book has what the walker has stood on, and the game waits while it's open" {
  set_time_limit(120s)
  tab = start_game()
  wait(200ms)
  tab.press("up")
  wait(300ms)
  expect tab.is_visible("New swatch: tray")
  tab.click("Sample book, 3 of 42")
  expect tab.texts(css(".book .found")) == ["boat", "bay", "tray"]
  expect tab.count(css(".book .blank")) == 39
  tab.press("up")
  wait(300ms)
  tab.press("escape")
  wait(300ms)
  expect text_of(tab, ".situation") == "Your boat can cross water. 1 north of home"
  tab.press("up")
  wait(300ms)
  expect tab.is_visible("2 north of home")
}

test "starting afresh asks first, and then forgets everything" {
  set_time_limit(120s)
  tab = start_game()
  wait(2500ms)
  tab.press("space")
  wait(300ms)
  tab.click("Sample book, 4 of 42")
  tab.click("Start afresh")
  tab.click("Cancel")
  expect tab.count(css(".book .found")) == 4
  tab.click("Start afresh")
  tab.click("Forget it all")
  expect tab.is_visible("Jump in") and tab.is_visible("boat to goat")
  wait(200ms)
  tab.reload()
  expect tab.texts(css(".hem li")).has("mountain to fountain")
  tab.click("Jump in")
  expect tab.is_visible("Sample book, 2 of 42") and tab.is_visible("slowly · best 0")
}
