import test_tabs { css, wait }
import ./helpers { ask_to_forget, open_game, reload_and_jump_in, start_game, start_saved, text_of }
import ./rules/keepsake { Journey }
import ./twin { Twin }

with test_tabs

test "the welcome mentions dares" {
  set_time_limit(120s)
  expect open_game().has_text(css(".welcome"), "dares")
}

test "nothing moves until the player jumps in" {
  set_time_limit(120s)
  tab = open_game()
  tab.press("up")
  wait(300ms)
  tab.click("Jump in")
  wait(300ms)
  expect tab.is_visible("At home")
}

test "a tapped key takes one step, and a held one keeps going" {
  set_time_limit(120s)
  tab = start_game()
  tab.press("d")
  wait(500ms)
  expect tab.is_visible("1 east of home")
  tab.key_down("up")
  wait(600ms)
  tab.key_up("up")
  wait(500ms)
  expect tab.is_visible("3 north, 1 east of home")
}

test "the walker follows a finger, until the touch is interrupted" {
  set_time_limit(120s)
  tab = start_game()
  tab.finger_down(css("#stage"), 100, 285)
  wait(400ms)
  tab.cancel_touch()
  wait(500ms)
  expect tab.is_visible("2 west of home")
}

test "letting go of one key doesn't let go of another for the same way" {
  set_time_limit(120s)
  tab = start_game()
  tab.key_down("down")
  tab.press("s")
  wait(600ms)
  expect text_of(tab, ".situation small") == "3 south of home"
}

test "a finger still leads after another has brushed the cloth" {
  set_time_limit(120s)
  tab = start_game()
  tab.finger_down(css("#stage"), 100, 285)
  tab.finger_down(css("#stage"), 200, 285, finger: 2)
  tab.finger_up(finger: 2)
  wait(400ms)
  expect text_of(tab, ".situation small") == "2 west of home"
}

test "a key that's already down when play starts or resumes is obeyed" {
  set_time_limit(120s)
  tab = open_game()
  tab.key_down("down")
  tab.click("Jump in")
  wait(400ms)
  expect text_of(tab, ".situation small") == "2 south of home"
  tab.press("escape")
  tab.click("Carry on")
  wait(200ms)
  expect text_of(tab, ".situation small") == "3 south of home"

  // After the page has stopped listening, it takes a repeat to show that the key is still down.
  tab.hide()
  tab.show()
  tab.click("Carry on")
  tab.key_repeat("down")
  wait(400ms)
  expect text_of(tab, ".situation small") == "5 south of home"
}

test "leaving the tab pauses the game, and lets go of the keys" {
  set_time_limit(120s)
  tab = start_game()
  tab.key_down("down")
  wait(100ms)
  tab.hide()
  tab.show()
  tab.click("Carry on")
  wait(600ms)
  expect tab.is_visible("1 south of home")
}

// The first rope comes at 2.7 s. After a clean jump the second comes 32 ticks of 90 ms later.
test "Space and the Hop button both clear a rope, and a trip starts the count again" {
  set_time_limit(120s)
  tab = start_game()
  wait(2500ms)
  tab.press("space")
  wait(2900ms)
  expect text_of(tab, ".tally") == "1 clean jump strolling · best 1"
  expect tab.is_visible("Your goat can climb anything.")
  tab.tap("Hop")
  wait(400ms)
  expect text_of(tab, ".tally") == "2 clean jumps strolling · best 2"
  expect tab.count(css(".beads .lit")) == 2 and tab.is_visible("Your boat can cross water.")
  wait(2700ms)
  expect text_of(tab, ".tally") == "0 clean jumps slowly · best 2"
}

test "a goat that comes to a lake is told to wait" {
  set_time_limit(120s)
  tab = start_game()
  tab.press("right")
  wait(2500ms)
  tab.press("space")
  wait(800ms)
  tab.key_down("right")
  wait(1200ms)
  expect text_of(tab, ".situation")
    == "Wait for a rope to change the lake, or call one. 5 east of home"
  tab.key_up("right")
  tab.press("left")
  wait(100ms)
  expect text_of(tab, ".situation") == "Your goat can climb anything. 4 east of home"
}

test "the sound stays off, though Space is pressed while its button has the focus" {
  set_time_limit(120s)
  tab = start_game()
  expect tab.attribute("Sound", "aria-pressed") == "true"
  tab.click("Sound")
  tab.press("space")
  reload_and_jump_in(tab)
  expect tab.attribute("Sound", "aria-pressed") == "false"
}

test "the sound stays off after a fresh start" {
  set_time_limit(120s)
  tab = start_game()
  tab.click("Sound")
  ask_to_forget(tab)
  expect tab.is_visible("Jump in")
  reload_and_jump_in(tab)
  expect tab.attribute("Sound", "aria-pressed") == "false"
}

// Both hops come before "Hop!", so only the coat keeps the walker up. The rope makes it a boat.
test "a coat's longer hop clears the first rope from 2.1 s, but not from 2 s" {
  set_time_limit(120s)
  (hop_at, run) = each((2100ms, "1 clean jump"), (2000ms, "0 clean jumps"))
  tab = start_saved(Journey { companion: "coat" })
  wait(hop_at)
  tab.press("space")
  wait(3s - hop_at)
  expect text_of(tab, ".tally strong, .situation") == "{run}|Your boat can cross water. At home"
}

test "the tally names each pace as the run grows, and has no more beads after 14" {
  set_time_limit(400s)
  var twin = Twin()
  for (run, pace) in [
    (4, "strolling"), (5, "skipping"), (9, "skipping"), (10, "flying"), (13, "flying"),
    (14, "red hot pepper!"), (15, "red hot pepper!"),
  ] {
    while twin.game.streak < run { twin.play_frame() }
    expect text_of(twin.tab, ".tally") == "{run} clean jumps {pace} · best {run}"
  }

  expect twin.tab.count(css(".beads i")) == 14 and twin.tab.count(css(".beads .lit")) == 14
}

test "a key that's pressed with Ctrl, Alt or Meta neither calls nor walks" {
  set_time_limit(120s)
  held = each("ctrl", "alt", "meta")
  tab = start_game()
  wait(500ms)
  tab.press("{held}+e")
  tab.press("{held}+right")
  wait(2100ms)
  expect text_of(tab, ".situation") == "Your boat can cross water. At home"
  wait(100ms)
  expect text_of(tab, ".situation") == "Your goat can climb anything. At home"
}
