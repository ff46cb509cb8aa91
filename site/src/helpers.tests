import json
import test_tabs { BrowserTab, css, open_blank_tab, wait }
import ./rules/country { Country }
import ./rules/dare { Dare }
import ./rules/goal { Goal }
import ./rules/keepsake { Journey, dare_records }
import ./rules/samples { ribbons_before }
import ./rules/spot { Spot }

pub const screen_sizes = [(360, 560), (375, 553), (360, 700), (800, 360), (1280, 800)]

// Every frame is really drawn, so the tests use a small window and few frames.
pub fn open_game(is_touch: Bool = false) -> BrowserTab {
  tab = open_blank_tab()
  if is_touch { tab.add_touch_screen() }
  tab.resize(720, 480)
  tab.set_frame_rate(10)
  tab.visit("/")
  wait(200ms)
  tab
}

pub fn start_game(is_touch: Bool = false) -> BrowserTab {
  tab = open_game(is_touch: is_touch)
  tab.click("Jump in")
  tab
}

pub fn text_of(tab: BrowserTab, selector: Str) -> Text { tab.texts(css(selector)).join("|") }

// Starts from a save in which this dare is open.
pub fn start_dare(number: Int, goal: Goal, walker: Spot, is_touch: Bool = false) -> BrowserTab {
  expect goal.suits(Country())
  tab = open_game(is_touch: is_touch)
  records = dare_records(Dare { number, swaps: 0, goal }, ribbons_before(number))
  tab.store(:local, "dares", "\{\"records\":{json.encode(records)}\}")
  tab.store(:local, "journey", json.encode(Journey { x: walker.x, y: walker.y }))
  tab.reload()
  wait(200ms)
  tab.click("Jump in")
  tab
}

// At home, the first three ropes come at 2.7, 5.6 and 8.2 s, and the third makes a tray.
pub fn clear_three_ropes(tab: BrowserTab) {
  for gap in [2500ms, 2900ms, 2600ms] {
    wait(gap)
    tab.press("space")
  }

  wait(300ms)
}
