// How tests open the page and read its answer. The grids' helpers are in cells.tests.
//
// The tests' clock starts on Monday, March 1, 2027. The page then opens on the city hotel, with 30
// rooms for 2 nights from Tuesday, April 6, an offer of $149, and a rate of $211.07.
import test_tabs { BrowserTab, css, open_blank_tab, wait }

pub fn open_phone(width: Int = 390) -> BrowserTab {
  tab = open_blank_tab()
  tab.add_touch_screen()
  tab.resize(width, 800)
  tab.visit("/")
  tab
}

// Presses each key in turn, as in "6 right 8 enter". Unlike `type`, it doesn't clear a field first.
pub fn press_keys(tab: BrowserTab, keys: Str) {
  for key in keys.words() { tab.press(key) }
}

// Whether the target is still under the pointer a moment after a press. The pointer is left down.
pub fn stays_still_when_pressed(tab: BrowserTab, target: Str) -> Bool {
  tab.hover(target)
  top = tab.bounding_box(target).y
  tab.pointer_down()
  wait(100ms)
  (tab.bounding_box(target).y - top).abs() < 1.0
}

// The lowest rate, or the words that stand in its place.
pub fn rate(tab: BrowserTab) -> Text {
  [shown] = tab.texts(css("#lowest-rate")) else panic("the page should show just one rate")
  copy shown
}

pub fn overbooked_nights(tab: BrowserTab) -> List<Text> { tab.texts(css("#overbooked li")) }

pub fn nearby_rates(tab: BrowserTab) -> List<Text> { tab.texts(css("#dates strong")) }

pub fn counteroffers(tab: BrowserTab) -> List<Text> { tab.texts(css("#counteroffers button")) }

// The rows under "Who makes way", such as "Tue, Apr 6 | Tue | 6 lost | −$1,218.00".
pub fn changed_stays(tab: BrowserTab) -> List<Text> {
  tab.texts(css("#changes tbody td")).chunks(4).map(it => it.join(" | "))
}

// The lines of the sum, such as "Cleaning saved: −$1,842.00".
pub fn sum_lines(tab: BrowserTab) -> List<Text> {
  tab.texts(css("#workings dt, #workings dd")).chunks(2).map(it => it.join(": "))
}

// What's saved in the browser, which is none until something is changed.
pub fn saved(tab: BrowserTab) -> Text? { tab.stored(:local, "enquiry") }
