// How tests read and fill in the forecast's grid and the bookings'.
import test_tabs { BrowserTab, css, open_blank_tab }

// The grid gives each cell an id that ends in its row and its column.
pub fn cell(row: Int, column: Int) -> Text { css(`#forecast td[id$="-` + "{row}-{column}" + `"]`) }

pub fn column_texts(tab: BrowserTab, column: Int) -> List<Text> {
  tab.texts(css("#forecast td[id]:nth-child({column + 1})"))
}

// Every figure that can be entered, a day at a time: its capacity, its rate and its arrivals.
pub fn figures(tab: BrowserTab) -> List<List<Text>> {
  tab.texts(css("#forecast td[id]")).chunks(11).map(row => copy row[1..10])
}

// This leaves the cell open, as it is just before Enter is pressed.
pub fn type_in(tab: BrowserTab, row: Int, column: Int, text: Str) {
  tab.double_click(cell(row, column))
  tab.type(css("#forecast td input"), text)
}

pub fn enter(tab: BrowserTab, row: Int, column: Int, text: Str) {
  type_in(tab, row, column, text)
  tab.press("enter")
}

pub fn paste(tab: BrowserTab, row: Int, column: Int, text: Str) {
  tab.click(cell(row, column))
  tab.paste(css("#forecast [role=grid]"), text)
}

// In the bookings' grid, a stay's column is its number of nights.
pub fn booked_cell(row: Int, column: Int) -> Text {
  css(`#booked td[id$="-` + "{row}-{column}" + `"]`)
}

pub fn booked_column(tab: BrowserTab, column: Int) -> List<Text> {
  tab.texts(css("#booked td[id]:nth-child({column + 1})"))
}

pub fn type_booked(tab: BrowserTab, weekday: Int, nights: Int, text: Str) {
  tab.double_click(booked_cell(weekday, nights))
  tab.type(css("#booked td input"), text)
}

pub fn book(tab: BrowserTab, weekday: Int, nights: Int, text: Str) {
  type_booked(tab, weekday, nights, text)
  tab.press("enter")
}

pub fn paste_booked(tab: BrowserTab, weekday: Int, nights: Int, text: Str) {
  tab.click(booked_cell(weekday, nights))
  tab.paste(css("#booked [role=grid]"), text)
}

// In the city hotel, these are the cheapest stays to give up, and raise the rate to $253.30.
pub fn book_tuesday_and_wednesday(tab: BrowserTab) { paste_booked(tab, 2, 1, "6\t8\t7\n4\t\t\n") }

pub fn open_phone() -> BrowserTab {
  tab = open_blank_tab()
  tab.add_touch_screen()
  tab.resize(390, 800)
  tab.visit("/")
  tab
}

// Presses each key in turn, as in "6 right 8 enter". Unlike `type`, it doesn't clear a field first.
pub fn press_keys(tab: BrowserTab, keys: Str) {
  for key in keys.words() { tab.press(key) }
}

pub fn rate(tab: BrowserTab) -> Text { tab.texts(css("#lowest-rate")).join("") }
