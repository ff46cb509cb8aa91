import test_tabs { BrowserTab, css, open_blank_tab, wait }
import ./helpers { open_book, open_game, start_dare, start_game, start_saved, text_of }
import ./rules/keepsake { Journey }
import ./rules/spot { home }

with test_tabs

// A rope changes the companion at the very moment that it comes underfoot.
fn expect_rope_after(tab: BrowserTab, time: Duration, was: Str, now: Str) {
  wait(time - 100ms)
  expect tab.has_text(css(".situation"), "Your {was} ")
  wait(100ms)
  expect tab.has_text(css(".situation"), "Your {now} ")
}

test "the welcome mentions calling, for keys and for fingers" {
  set_time_limit(120s)
  expect open_game().has_text(css(".for-keys"), "Call a rope down early with E.")
  phone = open_blank_tab(browser: "phone")
  phone.add_touch_screen()
  phone.visit("/")
  wait(200ms)
  expect phone.has_text(css(".for-touch"), "“Now!” to call a rope down early.")
}

// The first rope is called at 1 s and comes at 1.6 s, and the second comes 2.88 s after it.
test "holding E or the button is one call" {
  set_time_limit(200s)
  held = each("e", "enter", "finger")
  tab = start_game()
  wait(1s)
  if held == "enter" { tab.focus("Now!") }
  if held == "finger" { tab.finger_down("Now!", 30, 20) } else { tab.key_down(held) }
  wait(400ms)
  tab.press("space")
  expect_rope_after(tab, 200ms, "boat", "goat")
  expect text_of(tab, ".tally strong") == "1 clean jump"
  for _ in 0..4 {
    wait(400ms)
    if held != "finger" { tab.key_repeat(held) }
  }

  // Nor does letting go call another.
  if held == "finger" { tab.finger_up() } else { tab.key_up(held) }
  expect_rope_after(tab, 1300ms, "goat", "boat")
}

test "a call in a pause or with the book open does nothing, and isn't kept" {
  set_time_limit(200s)
  tab = start_game()
  wait(1s)
  if each(true, false) {
    tab.press("escape")
    tab.press("e")
  } else {
    open_book(tab)
    tab.press("e")
    tab.press("escape")
  }

  if tab.is_visible("Carry on") { tab.click("Carry on") }
  expect_rope_after(tab, 1700ms, "boat", "goat")
}

test "the button opens a blocked way while another finger steers" {
  set_time_limit(120s)
  tab = start_saved(Journey { companion: "coat" })
  tab.finger_down(css("#stage"), 480, 285)
  wait(1s)
  expect text_of(tab, ".situation") == "Wait for a rope to change the bay, or call one. At home"
  tab.finger_down("Now!", 30, 20, finger: 2)
  tab.finger_up(finger: 2)
  wait(400ms)
  tab.press("space")
  wait(300ms)
  expect text_of(tab, ".situation small, .tally strong") == "1 clean jump|1 east of home"
}

// The turns begin at 0, 2.05 and 4.015 s.
test "three called ropes win a ribbon within six seconds" {
  set_time_limit(200s)
  tab = start_dare(1, :stand(home, :tray), home)
  for gap in [1000ms, 1700ms, 1600ms] {
    expect text_of(tab, ".dare .number") == "Dare 1"
    wait(gap)
    tab.click("Now!")
    wait(300ms)
    tab.press("space")
  }

  wait(400ms)
  expect text_of(tab, ".tally strong, .dare .number") == "3 clean jumps|Dare 2"
}
