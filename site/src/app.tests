import test_tabs { css, wait }
import ./helpers { open_game, start_game, text_of }

with test_tabs

test "nothing moves until the player jumps in" {
  tab = open_game()
  tab.press("up")
  wait(300ms)
  tab.click("Jump in")
  wait(300ms)
  expect tab.is_visible("At home")
}

test "a tapped key takes one step, and a held one keeps going" {
  tab = start_game()
  tab.press("d")
  wait(500ms)
  expect tab.is_visible("1 east of home")
  tab.key_down("up")
  wait(600ms)
  tab.key_up("up")
  wait(500ms)
  expect tab.is_visible("3 north, 1 east of home")
}

test "the walker follows a finger, until the touch is interrupted" {
  tab = start_game()
  tab.finger_down(css("#stage"), 100, 285)
  wait(400ms)
  tab.cancel_touch()
  wait(500ms)
  expect tab.is_visible("2 west of home")
}

test "leaving the tab pauses the game, and lets go of the keys" {
  tab = start_game()
  tab.key_down("down")
  wait(100ms)
  tab.hide()
  tab.show()
  tab.click("Carry on")
  wait(600ms)
  expect tab.is_visible("1 south of home")
}
