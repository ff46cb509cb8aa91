import test_tabs { BrowserTab, css, open_blank_tab, wait }

// Every frame is really drawn, so the tests use a small window and few frames.
pub fn open_game() -> BrowserTab {
  tab = open_blank_tab()
  tab.resize(720, 480)
  tab.set_frame_rate(10)
  tab.visit("/")
  wait(200ms)
  tab
}

pub fn start_game() -> BrowserTab {
  tab = open_game()
  tab.click("Jump in")
  tab
}

pub fn text_of(tab: BrowserTab, selector: Str) -> Text { tab.texts(css(selector)).join("|") }
