import test_tabs { BrowserTab, css, wait }
import ./helpers {
  ask_to_forget, book_button, open_book, reload_and_jump_in, start_dare, start_game, text_of,
}
import ./rules/spot { Spot, home }

with test_tabs

const old_game = "0 clean jumps slowly · best 1|Dare 2|Your goat can climb anything. 1 west of home|Sample book, 4 of 42|bees"
const fresh_game = "0 clean jumps slowly · best 0|Dare 1|Your boat can cross water. At home|Sample book, 2 of 42|trees"

// The run, the dare, the place, the swatches and the wood to the west, as a new visit finds them.
fn next_visit(tab: BrowserTab) -> Text {
  wait(200ms)
  reload_and_jump_in(tab)
  wood = if tab.is_visible("trees to bees") { "trees" } else { "bees" }
  book = tab.name_of(book_button())
  "{text_of(tab, ".tally, .dare .number, .situation")}|{book}|{wood}"
}

fn clear_a_called_rope(tab: BrowserTab) {
  tab.press("e")
  wait(300ms)
  tab.press("space")
  wait(800ms)
}

fn start_old_game() -> BrowserTab {
  tab = start_dare(2, :stand(home, :hay), Spot { x: -1, y: 0 })
  clear_a_called_rope(tab)
  tab
}

// A killed browser sets the slots back, and a tab that's behind may write anything that it had.
test "whichever part of the old save is put back after a fresh start, none of it is loaded" {
  set_time_limit(300s)
  tab = start_old_game()
  expect next_visit(tab) == old_game
  slots = ["journey", "dares"].map(key => (key, tab.stored(:local, key)))
  records = ["-8,0", "-8,-8", "swatch:goat", "run:1", "ribbon:1", "dare"].map(
    key => ("country/{key}", (tab.stored_file("country/{key}") else panic("it's saved")).body)
  )

  ask_to_forget(tab)
  expect tab.is_visible("Jump in")
  for (key, _) in records { expect tab.stored_file(key) is none }
  for (key, text) in slots {
    tab.store(:local, key, text)
    expect next_visit(tab) == fresh_game
  }

  // This time it's all put back, and the page has no room to write over it.
  for (key, text) in slots { tab.store(:local, key, text) }
  for (key, bytes) in records { tab.store_file(key, bytes) }
  tab.set_storage_full(true)
  expect next_visit(tab) == fresh_game
}

test "what's won after a fresh start is kept, though the slots are set back, until the next one" {
  set_time_limit(300s)
  tab = start_old_game()
  slots = ["journey", "dares"].map(key => (key, tab.stored(:local, key)))
  ask_to_forget(tab)
  tab.click("Jump in")
  clear_a_called_rope(tab)
  won = "0 clean jumps slowly · best 1|Dare 1|Your goat can climb anything. At home|Sample book, 4 of 42|bees"
  expect next_visit(tab) == won
  for (key, text) in slots { tab.store(:local, key, text) }
  expect next_visit(tab) == won.replace("goat can climb anything", "boat can cross water")
  ask_to_forget(tab)
  expect next_visit(tab) == fresh_game
}

test "a fresh start that can't be saved is refused, and doesn't happen once there's room" {
  set_time_limit(200s)
  tab = start_old_game()
  tab.set_storage_full(true)
  ask_to_forget(tab)
  expect tab.has_text(css(".book [role=alert]"), "couldn't start afresh")
  expect text_of(tab, ".book h3") == "1 ribbon" and tab.count(css(".book .found")) == 4
  tab.set_storage_full(false)
  wait(1100ms)
  expect next_visit(tab) == old_game
}

test "the warning of a refused fresh start has gone when the book is next opened" {
  set_time_limit(120s)
  tab = start_game()
  tab.set_storage_full(true)
  ask_to_forget(tab)
  expect tab.has_text(css(".book footer [role=alert]"), "the game couldn't start afresh")
  tab.click("Close")
  open_book(tab)
  expect tab.count(css(".book [role=alert]")) == 0
  expect text_of(tab, ".book footer p")
    == "The gold rope moves along each row and round again. The white rope goes back."
}

test "a tab that couldn't save brings nothing back after another has started afresh" {
  set_time_limit(300s)
  first = start_dare(2, :stand(home, :hay), Spot { x: -1, y: 0 })
  first.set_storage_full(true)
  clear_a_called_rope(first)
  first.press("escape")
  second = start_game()
  first.set_storage_full(false)

  // Once this step is saved, the first tab stops trying, and holds its records for its next save.
  second.press("down")
  wait(100ms)
  ask_to_forget(second)
  expect second.is_visible("Jump in")
  first.click("Carry on")
  first.press("right")
  wait(100ms)
  expect text_of(first, ".tally small, .dare .number") == "slowly · best 0|Dare 1"
  first.press("escape")
  wait(1100ms)
  expect next_visit(second) == fresh_game.replace("At home", "1 east of home")
}
