// How tests read and fill in the forecast's grid.
import test_tabs { BrowserTab, css }

// The grid gives each cell an id that ends in its row and its column.
pub fn cell(row: Int, column: Int) -> Text { css(`#forecast td[id$="-` + "{row}-{column}" + `"]`) }

pub fn column_texts(tab: BrowserTab, column: Int) -> List<Text> {
  tab.texts(css("#forecast td[id]:nth-child({column + 1})"))
}

// Every figure that can be entered, a day at a time: its capacity, its rate and its arrivals.
pub fn figures(tab: BrowserTab) -> List<List<Text>> {
  tab.texts(css("#forecast td[id]")).chunks(11).map(row => copy row[1..10])
}

// This leaves the cell open, as it is just before Enter is pressed.
pub fn type_in(tab: BrowserTab, row: Int, column: Int, text: Str) {
  tab.double_click(cell(row, column))
  tab.type(css("#forecast td input"), text)
}

pub fn enter(tab: BrowserTab, row: Int, column: Int, text: Str) {
  type_in(tab, row, column, text)
  tab.press("enter")
}

pub fn paste(tab: BrowserTab, row: Int, column: Int, text: Str) {
  tab.click(cell(row, column))
  tab.paste(css("#forecast [role=grid]"), text)
}
