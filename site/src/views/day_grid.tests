// How both grids take what's typed. Each test starts from the city hotel, on March 1, 2027.
import test_tabs { BrowserTab, css, open_tab }
import ./cells {
  booked_cell, booked_column, cell, column_texts, enter, open_phone, press_keys, rate, type_booked,
  type_in,
}

with test_tabs

// A tap or a double click.
fn open_cell(tab: BrowserTab, is_phone: Bool, target: Str) {
  if is_phone { tab.tap(target) } else { tab.double_click(target) }
}

fn sentences(tab: BrowserTab, panel: Str = "") -> List<Text> { tab.texts(css("{panel} .unkept")) }

test "after a tap or a double click, typing replaces the figure" {
  is_phone = each(true, false)
  tab = if is_phone { open_phone() } else { open_tab("/") }
  for weekday in [2, 3] {
    open_cell(tab, is_phone, cell(weekday, 2))
    press_keys(tab, "3 0 0")
  }

  open_cell(tab, is_phone, cell(4, 2))
  expect column_texts(tab, 2)[2..4] == ["$300", "$300"]
  expect rate(tab) == "$270.92"
  expect tab.texts(css(".day-grid :is([role=status], [role=alert])")).all(it => it.is_empty())
}

test "a tap and a 7 make a 6 into 7, and not 67" {
  tab = open_phone()
  tab.tap(cell(2, 3))
  press_keys(tab, "7 enter")
  expect column_texts(tab, 3)[2] == "7" and rate(tab) == "$214.45"
}

test "a refused entry that's left has a sentence, which stays while other cells are entered" {
  set_time_limit(120s)
  is_phone = each(true, false)
  tab = if is_phone { open_phone() } else { open_tab("/") }
  said: List<Text> = [
    "Tuesday, Rate: what you typed wasn't kept. Enter an amount from 0 to 50,000.",
  ]

  type_in(tab, 2, 2, "289,50")
  open_cell(tab, is_phone, cell(3, 2))
  expect column_texts(tab, 2)[2] == "$239" and sentences(tab, "#forecast") == said
  press_keys(tab, "3 0 0 enter")
  expect rate(tab) == "$243.47" and sentences(tab) == said
  enter(tab, 2, 2, "289.50")
  expect rate(tab) == "$266.20" and sentences(tab).is_empty()

  type_booked(tab, 2, 1, "2.5")
  open_cell(tab, is_phone, booked_cell(2, 2))
  expect booked_column(tab, 8).all(it => it == "0")
  expect sentences(tab, "#booked")
    == ["Tuesday, 1 night: what you typed wasn't kept. Enter a whole number from 0 to 9,999."]
  expect sentences(tab, "#forecast").is_empty()
}
