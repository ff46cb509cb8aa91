import test_tabs { BrowserTab, css, wait }
import ./helpers {
  clear_three_ropes, open_book, open_game, reload_and_jump_in, start_dare, start_game, text_of,
}
import ./rules/atlas { first_word }
import ./rules/spot { Spot, home }
import ./twin { Twin }

with test_tabs

test "a reload finds the walker, the goat and the changed land as they were left" {
  set_time_limit(120s)
  tab = start_game()
  tab.press("left")
  wait(2500ms)
  tab.press("space")
  wait(800ms)
  reload_and_jump_in(tab)
  expect text_of(tab, ".situation") == "Your goat can climb anything. 1 west of home"
  expect text_of(tab, ".tally") == "0 clean jumps slowly · best 1"
  lines = tab.texts(css(".hem li"))
  expect lines.has("bees to seas") and lines.has("snake to cake") and not lines.has("trees to bees")
}

test "a walker who goes far away and reloads finds each place on the way back as it was left" {
  set_time_limit(500s)
  var twin = Twin()
  twin.walk(:east, 2)
  for _ in 0..32 { twin.play_frame() }
  twin.walk(:west, 28)
  twin.reload()
  twin.expect_same_world()
  for paces in [14, 14] {
    twin.walk(:east, paces)
    twin.expect_same_world()
  }
}

// The first rope comes from the north. It brushes the walker's row at 2.7 s.
test "a reload in the middle of a sweep keeps the rows that were brushed, and only those" {
  set_time_limit(120s)
  (frames, last_row, companion) = each((26, -1, "boat"), (27, 0, "goat"))
  var twin = Twin()
  for _ in 0..frames { twin.play_frame() }
  twin.reload()
  for y in -4..=4 {
    spot = Spot { x: 2, y }
    expect (twin.game.world.country.word_at(spot) != first_word(spot)) == (y <= last_row)
  }

  expect twin.game.world.companion.name == companion
  twin.expect_same_world()

  // The next rope starts again from the top.
  for _ in 0..32 { twin.play_frame() }
  twin.expect_same_world()
}

test "two tabs take turns at one journey, and neither undoes the other" {
  set_time_limit(120s)
  first = start_game()
  second = open_game()
  first.press("left")
  wait(300ms)
  second.click("Jump in")
  second.press("down")
  wait(300ms)
  expect second.is_visible("1 south, 1 west of home")
  first.click("Carry on")
  expect first.is_visible("1 south, 1 west of home")
}

test "the game goes on when nothing can be saved" {
  set_time_limit(120s)
  tab = start_game()
  tab.set_storage_full(true)
  tab.press("left")
  wait(2500ms)
  tab.press("space")
  wait(400ms)
  expect text_of(tab, ".situation") == "Your goat can climb anything. 1 west of home"
  expect text_of(tab, ".tally") == "1 clean jump strolling · best 1"
}

const failure_warning = "Your changes couldn't be saved on this device."

fn clear_first_rope_with_storage_full() -> BrowserTab {
  tab = start_game()
  tab.set_storage_full(true)
  wait(2500ms)
  tab.press("space")
  wait(800ms)
  expect text_of(tab, ".field [role=alert]") == failure_warning
  tab
}

test "what a rope changed while storage was full is saved with the next step" {
  set_time_limit(120s)
  tab = clear_first_rope_with_storage_full()
  tab.set_storage_full(false)
  tab.press("right")
  wait(100ms)
  tab.press("escape")
  reload_and_jump_in(tab)
  expect text_of(tab, ".situation") == "Your goat can climb anything. 1 east of home"
  lines = tab.texts(css(".hem li"))
  expect lines.has("bees to seas") and lines.has("snake to cake") and not lines.has("trees to bees")
}

test "a paused game is saved once there's room, and its warning stays just until then" {
  set_time_limit(120s)
  tab = clear_first_rope_with_storage_full()
  tab.press("escape")
  always(() => tab.has_text(css("body"), failure_warning), () => wait(1100ms))
  tab.set_storage_full(false)
  wait(1100ms)
  expect not tab.has_text(css("body"), failure_warning)
  reload_and_jump_in(tab)
  expect text_of(tab, ".situation") == "Your goat can climb anything. At home"
  expect text_of(tab, ".tally") == "0 clean jumps slowly · best 1"
  lines = tab.texts(css(".hem li"))
  expect lines.has("bees to seas") and lines.has("snake to cake") and not lines.has("trees to bees")
}

test "a tab that couldn't save doesn't undo what another has saved since" {
  set_time_limit(120s)
  first = start_game()
  first.set_storage_full(true)
  first.press("left")
  wait(100ms)
  first.press("escape")
  second = start_game()
  first.set_storage_full(false)
  second.press("down")
  wait(1500ms)
  reload_and_jump_in(second)
  expect second.is_visible("1 south of home")
}

test "a phone can still hop while storage is full" {
  set_time_limit(120s)
  tab = start_game()
  tab.resize(360, 700)
  tab.set_storage_full(true)
  wait(2500ms)
  expect tab.has_text(css("body"), failure_warning)
  tab.finger_down("Hop", 43, 60)
  wait(400ms)
  expect text_of(tab, ".tally") == "1 clean jump strolling · best 1"
}

test "going back to a tab that couldn't save keeps the swatches and the run won in another" {
  set_time_limit(120s)
  first = start_game()
  first.set_storage_full(true)
  first.press("left")
  wait(100ms)
  first.press("escape")
  second = start_game()
  first.set_storage_full(false)

  // This step is saved before the first tab tries again, which would otherwise pause the second.
  second.press("down")
  wait(2500ms)
  second.press("space")
  wait(400ms)
  expect text_of(second, ".tally") == "1 clean jump strolling · best 1"
  second.press("escape")
  first.click("Carry on")
  first.press("right")
  wait(400ms)
  reload_and_jump_in(first)
  expect text_of(first, ".tally") == "0 clean jumps slowly · best 1"
  expect first.is_visible("Sample book, 4 of 42")
}

// A tab that's behind saves an older journey, and a browser that's killed goes back to one.
test "the swatches and the best run are kept, whatever becomes of the saved journey" {
  set_time_limit(120s)
  tab = start_game()
  wait(2500ms)
  older = tab.stored(:local, "journey")
  tab.press("space")
  wait(400ms)
  for journey in [older, none, "\{\"x\":"] {
    tab.store(:local, "journey", journey)
    reload_and_jump_in(tab)
    expect text_of(tab, ".tally") == "0 clean jumps slowly · best 1"
    expect tab.is_visible("Sample book, 4 of 42")
  }
}

test "a ribbon and the next dare are kept, whatever becomes of their second copy" {
  set_time_limit(200s)
  tab = start_dare(1, :stand(home, :tray), home)
  older = tab.stored(:local, "dares")
  clear_three_ropes(tab)
  card = text_of(tab, ".dare")
  expect card.starts_with("Dare 2 ")
  for spare in [older, none, "\{\"records\":"] {
    tab.store(:local, "dares", spare)
    reload_and_jump_in(tab)
    expect text_of(tab, ".dare") == card
  }
}

test "a ribbon that's won while storage is full is saved once there's room" {
  set_time_limit(200s)
  tab = start_dare(1, :stand(home, :tray), home)
  tab.set_storage_full(true)
  clear_three_ropes(tab)
  card = text_of(tab, ".dare")
  tab.press("escape")
  tab.set_storage_full(false)
  wait(1100ms)
  expect not tab.has_text(css("body"), failure_warning)
  expect (tab.stored(:local, "dares") else "").contains(`"ribbon:1":"tray"`)
  reload_and_jump_in(tab)
  expect card.starts_with("Dare 2 ") and text_of(tab, ".dare") == card
}

test "two tabs that can't save both win dare 1 at once, and it has one ribbon" {
  set_time_limit(300s)
  tabs = [start_dare(1, :stand(home, :tray), home), open_game()]
  tabs[0].reload()
  for tab in tabs { tab.set_storage_full(true) }
  for tab in tabs { tab.click("Jump in") }
  for gap in [2500ms, 2900ms, 2600ms] {
    wait(gap)
    for tab in tabs { tab.press("space") }
  }

  wait(300ms)
  for tab in tabs { expect text_of(tab, ".dare .number") == "Dare 2" }
  for tab in tabs { tab.set_storage_full(false) }
  wait(1100ms)
  for tab in tabs {
    reload_and_jump_in(tab)
    open_book(tab)
    expect text_of(tab, ".dare .number, .book h3, .ribbon") == "Dare 2|1 ribbon|1"
  }
}
