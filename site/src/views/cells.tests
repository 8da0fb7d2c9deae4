// How tests read and fill in the two grids. A row is a weekday, from Sunday's 0.
//
// The forecast's columns are Day, Capacity, Rate, the seven lengths of stay and Demand. The
// bookings' are Day, the seven lengths, Booked and Left, so there a stay's column is its nights.
import test_tabs { BrowserTab, css }

// `first` and `last` are the columns that can be edited.
pub table Grid | panel: Str  | first: Int | last: Int {
  forecast     | "#forecast" | 1          | 9
  booked       | "#booked"   | 1          | 7
}

pub fn Grid.other(self) -> Grid {
  if self == :forecast { :booked } else { :forecast }
}

// The grid gives each cell an id that ends in its row and its column.
pub fn cell(grid: Grid, row: Int, column: Int) -> Text {
  css(grid.panel + ` td[id$="-` + "{row}-{column}" + `"]`)
}

pub fn cell_text(tab: BrowserTab, grid: Grid, row: Int, column: Int) -> Text {
  tab.texts(cell(grid, row, column)).join("")
}

pub fn column_texts(tab: BrowserTab, grid: Grid, column: Int) -> List<Text> {
  tab.texts(css("{grid.panel} td[id]:nth-child({column + 1})"))
}

// The rooms under each length of stay, with one day's seven after another's.
pub fn arrivals(tab: BrowserTab, grid: Grid) -> List<Text> {
  tab.texts(css("{grid.panel} .arrivals"))
}

// Every figure that the forecast takes, a day at a time: its capacity, its rate and its arrivals.
pub fn figures(tab: BrowserTab) -> List<List<Text>> {
  tab.texts(css("#forecast td[id]")).chunks(11).map(row => copy row[1..10])
}

// What the grid says of the last thing that it was asked to do.
pub fn news(tab: BrowserTab, grid: Grid) -> Text {
  tab.texts(css("{grid.panel} .grid-news")).join("")
}

// This leaves the cell open, as it is just before Enter is pressed.
pub fn type_in(tab: BrowserTab, grid: Grid, row: Int, column: Int, text: Str) {
  tab.double_click(cell(grid, row, column))
  tab.type(css("{grid.panel} td input"), text)
}

pub fn enter(tab: BrowserTab, grid: Grid, row: Int, column: Int, text: Str) {
  type_in(tab, grid, row, column, text)
  tab.press("enter")
}

pub fn paste(tab: BrowserTab, grid: Grid, row: Int, column: Int, text: Str) {
  tab.click(cell(grid, row, column))
  tab.paste(css("{grid.panel} [role=grid]"), text)
}

// In the city hotel, these are the cheapest stays to give up, and raise the rate to $253.30.
pub fn book_tuesday_and_wednesday(tab: BrowserTab) { paste(tab, :booked, 2, 1, "6\t8\t7\n4\t\t\n") }
