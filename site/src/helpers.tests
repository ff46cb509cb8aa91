// The steps that the page's tests share.
import json
import test_tabs { BrowserTab, css, open_blank_tab, wait }
import ./rules/country { Country }
import ./rules/dare { Dare }
import ./rules/goal { Goal }
import ./rules/keepsake { Journey, dare_records }
import ./rules/samples { ribbons_before }
import ./rules/spot { Spot }
import ./rules/words { Word }

pub const screen_sizes = [(360, 560), (375, 553), (360, 700), (800, 360), (1280, 800)]

// Every frame is really drawn, so the tests use a small window and few frames.
pub fn open_game(is_touch: Bool = false) -> BrowserTab {
  tab = open_blank_tab()
  if is_touch { tab.add_touch_screen() }
  tab.resize(720, 480)
  tab.set_frame_rate(10)
  tab.visit("/")
  wait(200ms)
  tab
}

pub fn start_game(is_touch: Bool = false) -> BrowserTab {
  tab = open_game(is_touch: is_touch)
  tab.click("Jump in")
  tab
}

// The wait lets the first frame go by, so that the game's clock starts at the click.
pub fn reload_and_jump_in(tab: BrowserTab) {
  tab.reload()
  wait(200ms)
  tab.click("Jump in")
}

// The digits of each saved square, by its key.
pub type Land = Map<Text, Text>

// Gives the squares at these corners a mix of rhymes.
pub fn scrambled_land(xs: [Int], ys: [Int], digits: Str = "01230") -> Land {
  Map.of(xs.flat_map(x => ys.map(y => "{x},{y}")), key => (key, digits.repeat(13)))
}

pub fn every_swatch() -> List<Text> { Word.all.map(word => "{word.name}") }

pub fn plant_journey(tab: BrowserTab, journey: Journey) {
  tab.store(:local, "journey", json.encode(journey))
}

pub fn plant_land(tab: BrowserTab, land: Land) {
  for key, digits in land { tab.store_file("country/{key}", json.encode(digits).bytes) }
}

pub fn start_saved(journey: Journey, land: Land = Map(), is_touch: Bool = false) -> BrowserTab {
  tab = open_game(is_touch: is_touch)
  plant_land(tab, land)
  plant_journey(tab, journey)
  reload_and_jump_in(tab)
  tab
}

// Starts from a save in which this dare is open. Its slot is from before there were eras.
pub fn start_dare(number: Int, goal: Goal, walker: Spot, is_touch: Bool = false) -> BrowserTab {
  expect goal.suits(Country())
  tab = open_game(is_touch: is_touch)
  records = dare_records(Dare { number, swaps: 0, goal }, ribbons_before(number))
  tab.store(:local, "dares", "\{\"records\":{json.encode(records)}\}")
  plant_journey(tab, Journey { x: walker.x, y: walker.y })
  reload_and_jump_in(tab)
  tab
}

pub fn text_of(tab: BrowserTab, selector: Str) -> Text { tab.texts(css(selector)).join("|") }

// The picture takes a frame to follow.
pub fn show_at_size(tab: BrowserTab, size: (Int, Int)) {
  tab.resize(size.0, size.1)
  wait(100ms)
}

// Its label changes with each swatch.
pub fn book_button() -> Text { css(".tools button:first-child") }

pub fn open_book(tab: BrowserTab) { tab.click(book_button()) }

pub fn ask_to_forget(tab: BrowserTab) {
  open_book(tab)
  tab.click("Start afresh")
  tab.click("Forget it all")
  wait(200ms)
}

// At home, the first three ropes come at 2.7, 5.6 and 8.2 s, and the third makes a tray.
pub fn clear_three_ropes(tab: BrowserTab) {
  for gap in [2500ms, 2900ms, 2600ms] {
    wait(gap)
    tab.press("space")
  }

  wait(300ms)
}
