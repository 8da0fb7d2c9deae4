// How tests open the page and read its answer. The grids' helpers are in cells.tests.
import test_tabs { BrowserTab, css, open_blank_tab }

pub fn open_phone() -> BrowserTab {
  tab = open_blank_tab()
  tab.add_touch_screen()
  tab.resize(390, 800)
  tab.visit("/")
  tab
}

// Presses each key in turn, as in "6 right 8 enter". Unlike `type`, it doesn't clear a field first.
pub fn press_keys(tab: BrowserTab, keys: Str) {
  for key in keys.words() { tab.press(key) }
}

pub fn rate(tab: BrowserTab) -> Text { tab.texts(css("#lowest-rate")).join("") }
