// How both grids take what's typed.
import test_tabs { BrowserTab, css, open_tab, wait }
import ./cells {
  Grid, arrivals, cell, cell_text, column_texts, enter, figures, news, paste, type_in,
}
import ./helpers { open_phone, press_keys, rate, stays_still_when_pressed }

with test_tabs

// A tap or a double click.
fn open_cell(tab: BrowserTab, is_phone: Bool, target: Str) {
  if is_phone { tab.tap(target) } else { tab.double_click(target) }
}

// The sentences about typing that wasn't kept, under one grid or both.
fn sentences(tab: BrowserTab, grid: Grid? = none) -> List<Text> {
  tab.texts(css("{grid?.panel else ""} .unkept"))
}

fn days_named(tab: BrowserTab) -> Text { sentences(tab).map(it => copy it.cut(',').0).join(" ") }

test "after a tap or a double click, typing replaces the figure" {
  is_phone = each(true, false)
  tab = if is_phone { open_phone() } else { open_tab("/") }
  for weekday in [2, 3] {
    open_cell(tab, is_phone, cell(:forecast, weekday, 2))
    press_keys(tab, "3 0 0")
  }

  open_cell(tab, is_phone, cell(:forecast, 4, 2))
  expect column_texts(tab, :forecast, 2)[2..4] == ["$300", "$300"]
  expect rate(tab) == "$270.92"
  expect tab.texts(css(".day-grid :is([role=status], [role=alert])")).all(it => it.is_empty())
}

test "a tap and a 7 make a 6 into 7, and not 67" {
  tab = open_phone()
  tab.tap(cell(:forecast, 2, 3))
  press_keys(tab, "7 enter")
  expect column_texts(tab, :forecast, 3)[2] == "7" and rate(tab) == "$214.45"
}

test "a refused entry that's left has a sentence, which stays while other cells are entered" {
  set_time_limit(120s)
  is_phone = each(true, false)
  tab = if is_phone { open_phone() } else { open_tab("/") }
  said: List<Text> = [
    "Tuesday, Rate: what you typed wasn't kept. Enter an amount from 0 to 50,000.",
  ]

  type_in(tab, :forecast, 2, 2, "289,50")
  open_cell(tab, is_phone, cell(:forecast, 3, 2))
  expect column_texts(tab, :forecast, 2)[2] == "$239" and sentences(tab, :forecast) == said
  press_keys(tab, "3 0 0 enter")
  expect rate(tab) == "$243.47" and sentences(tab) == said
  enter(tab, :forecast, 2, 2, "289.50")
  expect rate(tab) == "$266.20" and sentences(tab).is_empty()

  type_in(tab, :booked, 2, 1, "2.5")
  open_cell(tab, is_phone, cell(:booked, 2, 2))
  expect column_texts(tab, :booked, 8).all(it => it == "0")
  expect sentences(tab, :booked)
    == ["Tuesday, 1 night: what you typed wasn't kept. Enter a whole number from 0 to 9,999."]
  expect sentences(tab, :forecast).is_empty()
}

type Leaving = click | double_click | tap | day_cell | heading | other_grid | field | elsewhere

fn leave(tab: BrowserTab, grid: Grid, leaving: Leaving) {
  match leaving {
    :click => tab.click(cell(grid, 5, 5))
    :double_click => tab.double_click(cell(grid, 5, 5))
    :tap => tab.tap(cell(grid, 5, 5))
    :day_cell => tab.click(cell(grid, 2, 0))
    :heading => tab.click(css("{grid.panel} th", text: "2 nights"))
    :other_grid => tab.double_click(cell(grid.other(), 5, 5))
    :field => tab.focus("Rooms")
    :elsewhere => tab.click(css("{grid.panel} h2"))
  }
}

test "however a cell is opened and left, what's typed is kept there, or a sentence says it wasn't" {
  set_time_limit(120s)
  grid = each(Grid.all)
  is_typed_into = each(false, true)
  tab = open_tab("/")
  said = "Tuesday, 7 nights: what you typed wasn't kept. Enter a whole number from 0 to 9,999."
  for i, leaving in Leaving.all {
    // The first is the figure that's already there, so only typing can be what ends the sentence.
    for (keys, figure, is_refused) in [
      ("{i}", i, false),
      ("{i + 1}", i + 1, false),
      ("9 x", i + 1, true),
    ] {
      if is_typed_into {
        tab.click(cell(grid, 2, grid.last))
      } else {
        tab.double_click(cell(grid, 2, grid.last))
      }

      press_keys(tab, keys)
      leave(tab, grid, leaving)
      expect cell_text(tab, grid, 2, grid.last) == "{figure}"
      expect sentences(tab, grid).join("") == if is_refused { said } else { "" }
      expect sentences(tab, grid.other()).is_empty()
      expect tab.is_focused("Rooms") == (leaving == :field)
    }
  }
}

test "an entry that another tab's change closes has a sentence, unless it was escaped" {
  set_time_limit(120s)
  grid = each(Grid.all)
  (tab, other) = (open_tab("/"), open_tab("/"))
  for (weekday, keys) in [(1, "5"), (2, "x"), (3, "x escape"), (4, "5 escape")] {
    tab.click(cell(grid, weekday, 3))
    press_keys(tab, keys)
    other.type("Rooms", "{weekday}")
    wait(1s)
  }

  expect days_named(tab) == "Monday Tuesday"
}

test "each cell's sentence stays until that cell changes or is typed in, or the page is reloaded" {
  set_time_limit(120s)
  tab = open_tab("/")
  for weekday in 0..6 { type_in(tab, :forecast, weekday, 1, "") }
  tab.type("Arriving", "2027-05-04")
  expect days_named(tab) == "Sunday Monday Tuesday Wednesday Thursday Friday"

  // Opening a cell isn't typing in it, and nor is a change to the rest of its day.
  for keys in ["escape", "enter"] {
    tab.double_click(cell(:forecast, 0, 1))
    expect sentences(tab).size == 6
    press_keys(tab, keys)
  }

  enter(tab, :forecast, 0, 2, "130")
  expect sentences(tab).size == 6

  type_in(tab, :forecast, 0, 1, "1")
  expect days_named(tab) == "Monday Tuesday Wednesday Thursday Friday"
  tab.press("escape")
  enter(tab, :forecast, 1, 1, "120")
  paste(tab, :forecast, 2, 1, "125")
  tab.click("Undo")
  expect days_named(tab) == "Wednesday Thursday Friday"

  enter(open_tab("/"), :forecast, 3, 1, "125")
  wait(1s)
  expect days_named(tab) == "Thursday Friday"
  tab.reload()
  expect sentences(tab).is_empty()
}

test "a sentence outlasts an overbooking and its Undo, and goes when a field changes its cell" {
  tab = open_tab("/")
  said: List<Text> = [
    "Sunday, Capacity: what you typed wasn't kept. Enter a whole number from 0 to 9,999.",
  ]

  tab.click(cell(:forecast, 0, 1))
  press_keys(tab, "1 2 x")
  tab.click(cell(:booked, 2, 1))
  press_keys(tab, "1 2 1 enter")
  expect rate(tab) == "Overbooked" and sentences(tab, :forecast) == said
  tab.click("Undo")
  expect rate(tab) == "$211.07" and sentences(tab, :forecast) == said

  tab.type("Capacity every night", "130")
  tab.press("enter")
  expect rate(tab) == "$118.14" and sentences(tab).is_empty()
}

test "a block that's pasted into a cell that a tap has opened isn't kept, and a sentence says so" {
  tab = open_phone()
  tab.tap(cell(:booked, 2, 1))
  tab.paste(css("#booked td input"), "6\t8")
  tab.tap(cell(:booked, 3, 1))
  expect column_texts(tab, :booked, 8).all(it => it == "0") and rate(tab) == "$211.07"
  expect sentences(tab, :booked)
    == ["Tuesday, 1 night: what you typed wasn't kept. Enter a whole number from 0 to 9,999."]
}

test "a sentence that comes doesn't move either grid from under the pointer" {
  set_time_limit(120s)
  (from, to) = (each(Grid.all), each(Grid.all))
  tab = open_tab("/")
  tab.resize(1280, 1000)
  tab.hover(css("#booked small"))
  tab.click(cell(from, 6, 3))
  tab.press("x")
  expect stays_still_when_pressed(tab, cell(to, 5, 4))
  expect sentences(tab).size == 1
}

const short_days = ["Sun", "Mon", "Tue", "Wed", "Thu", "Fri", "Sat"]

test "a week from Monday is refused at Sunday's Day cell, and lands in two pastes" {
  tab = open_tab("/")
  example = figures(tab)
  rows = List.filled_by(7, weekday => "{short_days[weekday]}\t{example[weekday].join("\t")}\n")
  paste(tab, :forecast, 0, 0, rows[1..].join("") + rows[0])
  expect figures(tab) == example and rate(tab) == "$211.07" and tab.is_disabled("Undo")
  expect news(tab, :forecast) == "Nothing was pasted, since Monday's row would land on Sunday."

  tab.click("Clear demand")
  paste(tab, :forecast, 1, 0, rows[1..].join(""))
  paste(tab, :forecast, 0, 0, rows[0])
  expect figures(tab) == example and rate(tab) == "$211.07"
  expect news(tab, :forecast) == "Changed 6 cells. 1 cell can't be edited."
}

test "a row of bookings lands only on the day that it names" {
  tab = open_tab("/")
  paste(tab, :booked, 2, 0, "WEDNESDAY\t6\t8")
  expect column_texts(tab, :booked, 8).all(it => it == "0")
  expect news(tab, :booked) == "Nothing was pasted, since Wednesday's row would land on Tuesday."

  paste(tab, :booked, 2, 0, "Tue, Apr 6\t6\t8")
  expect arrivals(tab, :booked)[14..16] == ["6", "8"] and rate(tab) == "$250.50"
}

const long_days = ["Sunday", "Monday", "Tuesday", "Wednesday", "Thursday", "Friday", "Saturday"]

test "a row that names a day lands on that day or not at all, however the name is written" {
  set_time_limit(120s)
  grid = each(Grid.all)
  tab = open_tab("/")
  for weekday in 0..7 {
    for named in 0..7 {
      (short, long) = (short_days[named], long_days[named])
      names: List<Text> = [
        short,
        long,
        short.upper_ascii(),
        long.lower_ascii(),
        "{short}, May 4",
        " {short}.",
        "{long} 4/6",
      ]
      before = cell_text(tab, grid, weekday, 1)
      paste(tab, grid, weekday, 0, "{names[(weekday + named) % 7]}\t{named + 1}")
      if named == weekday {
        expect cell_text(tab, grid, weekday, 1) == "{named + 1}"
        expect news(tab, grid) == "Changed 1 cell. 1 cell can't be edited."
      } else {
        expect cell_text(tab, grid, weekday, 1) == before
        expect news(tab, grid)
          == "Nothing was pasted, since {long}'s row would land on {long_days[weekday]}."
      }
    }
  }
}

test "one misplaced row stops a whole paste, and rows that name no day land where they're put" {
  grid = each(Grid.all)
  tab = open_tab("/")
  paste(tab, grid, 1, 0, "Mon\t1\n\nTotal\t2\nSat\t3\nSun\t4\n")
  expect news(tab, grid) == "Nothing was pasted, since Saturday's row would land on Thursday."
  expect tab.is_disabled("Undo")

  labels = ["Month", "Tues", "Lundi", "", "4/5 Mon", "Sunny", "Satō"]
  paste(tab, grid, 0, 0, List.filled_by(7, i => "{labels[i]}\t{i + 1}\n").join(""))
  expect List.filled_by(7, weekday => cell_text(tab, grid, weekday, 1)).join(" ") == "1 2 3 4 5 6 7"

  // One value fills all that's selected.
  tab.click(cell(grid, 2, 0))
  tab.press("shift+down")
  tab.paste(css("{grid.panel} [role=grid]"), "Tue")
  expect news(tab, grid) == "Nothing was pasted, since Tuesday's row would land on Wednesday."
}

test "a rate can't be deleted, and rows can't be pasted past Saturday" {
  tab = open_tab("/")
  tab.click(cell(:forecast, 2, 2))
  tab.press("delete")
  expect news(tab, :forecast) == "Nothing was changed. In Tue, Apr 6, Rate: This can't be blank."

  paste(tab, :booked, 5, 0, "Fri\t1\nSat\t2\nSun\t3\n")
  expect news(tab, :booked) == "Nothing was pasted, since it doesn't fit here."
  expect rate(tab) == "$211.07" and tab.is_disabled("Undo")
}

test "an arrow keeps an entry and moves on" {
  tab = open_tab("/")
  tab.click(cell(:booked, 2, 1))
  press_keys(tab, "6 right 8 down 5 enter")
  expect column_texts(tab, :booked, 1) == ["0", "0", "6", "0", "0", "0", "0"]
  expect column_texts(tab, :booked, 2) == ["0", "0", "8", "5", "0", "0", "0"]
  expect rate(tab) == "$250.50"
}

test "with no row below, an arrow keeps an entry and stays, so the next is a step of its own" {
  tab = open_tab("/")
  tab.click(cell(:booked, 6, 7))
  press_keys(tab, "2 down 3 enter")
  expect cell_text(tab, :booked, 6, 7) == "3" and rate(tab) == "$239.42"
  tab.click("Undo")
  expect cell_text(tab, :booked, 6, 7) == "2"
  tab.click("Undo")
  expect rate(tab) == "$211.07" and tab.is_disabled("Undo")
}

test "after a double click, the left arrow moves within the text" {
  tab = open_tab("/")
  tab.double_click(cell(:forecast, 2, 2))
  press_keys(tab, "3 0 left 1 enter")
  expect column_texts(tab, :forecast, 2)[2] == "$310" and rate(tab) == "$243.02"
}

type Opening = typing | double_click | enter | f2

test "an arrow moves one cell, but left and right stay in the text of one that was opened" {
  set_time_limit(120s)
  (grid, opening) = (each(Grid.all), each(Opening.all))
  tab = open_tab("/")
  for (arrow, down, across) in [("up", -1, 0), ("down", 1, 0), ("left", 0, -1), ("right", 0, 1)] {
    // The nine cells round Wednesday's fourth start empty.
    paste(tab, grid, 2, 3, "0\t0\t0\n".repeat(3))
    match opening {
      :typing => tab.click(cell(grid, 3, 4))
      :double_click => tab.double_click(cell(grid, 3, 4))
      :enter | :f2 => press_keys(tab, "down right {opening.name}")
    }

    press_keys(tab, "1 {arrow} 2 enter")
    var expected = List.filled(9, 0)
    if opening == :typing or across == 0 {
      (expected[4], expected[4 + 3 * down + across]) = (1, 2)
    } else {
      expected[4] = if across < 0 { 21 } else { 12 }
    }

    expect List.filled_by(9, i => cell_text(tab, grid, 2 + i / 3, 3 + i % 3))
      == expected.map(it => "{it}")
    expect sentences(tab).is_empty()
  }
}

test "a refused entry stays open at an arrow, as it does at Enter or Tab" {
  grid = each(Grid.all)
  tab = open_tab("/")
  tab.click(cell(grid, 3, 4))
  tab.press("x")
  for key in ["up", "down", "left", "right", "enter", "tab", "shift+tab"] {
    tab.press(key)
    expect tab.count(css("{grid.panel} td input:focus")) == 1
    expect news(tab, grid).ends_with("Enter a whole number from 0 to 9,999.")
  }

  press_keys(tab, "backspace 9 right")
  expect cell_text(tab, grid, 3, 4) == "9" and sentences(tab).is_empty()
}

test "typing that an arrow has carried onto a cell that can't be edited is said not to be kept" {
  (grid, total) = each((Grid.forecast, "Demand"), (Grid.booked, "Booked"))
  tab = open_tab("/")
  for (column, arrow, label) in [(grid.first, "left", "Day"), (grid.last, "right", total)] {
    tab.click(cell(grid, 3, column))
    press_keys(tab, "5 {arrow}")
    expect cell_text(tab, grid, 3, column) == "5" and news(tab, grid) == ""
    tab.press("8")
    expect news(tab, grid) == "What you typed wasn't kept, since {label} can't be edited."
  }
}

test "Tab stays in the forecast, and leaves the bookings alone" {
  tab = open_tab("/")
  enter(tab, :booked, 2, 2, "20")
  tab.click(cell(:forecast, 0, 3))
  press_keys(tab, "1 5 tab tab tab 4 0 tab")
  expect figures(tab)[0][2..] == ["15", "6", "9", "40", "8", "0", "2"]
  expect column_texts(tab, :booked, 8) == ["0", "0", "20", "20", "0", "0", "0"]
  expect rate(tab) == "$327.17"
}

test "Tab goes on from a day's last figure to the next day's first" {
  tab = open_tab("/")
  tab.click(cell(:forecast, 0, 9))
  press_keys(tab, "3 tab 1 3 0 enter")
  expect (figures(tab)[0][8], figures(tab)[1][0], rate(tab)) == ("3", "130", "$220.52")
}

fn has_focus(tab: BrowserTab, grid: Grid) -> Bool {
  tab.count(css("{grid.panel} .day-grid:focus-within")) == 1
}

fn is_at(tab: BrowserTab, grid: Grid, row: Int, column: Int) -> Bool {
  current = tab.attribute(css("{grid.panel} [role=grid]"), "aria-activedescendant")
  has_focus(tab, grid) and current == tab.attribute(cell(grid, row, column), "id")
}

test "Tab and Shift+Tab visit each cell that can be edited, and only then leave the grid" {
  set_time_limit(120s)
  (grid, key) = (each(Grid.all), each("tab", "shift+tab"))
  width = grid.last - grid.first + 1
  var cells = List.filled_by(7 * width, i => (i / width, grid.first + i % width))
  if key == "shift+tab" { cells.reverse() }

  tab = open_tab("/")
  others = arrivals(tab, grid.other())
  tab.click(cell(grid, cells[0].0, cells[0].1))
  for i, (row, column) in cells {
    expect is_at(tab, grid, row, column)

    // Some are typed in, among them the first and the last, and the rest are passed over.
    is_typed = i % 4 == 0 or i == cells.size - 1
    figure = if is_typed { "1" } else { cell_text(tab, grid, row, column).replace("$", "") }
    press_keys(tab, if is_typed { "1 {key}" } else { key })
    expect cell_text(tab, grid, row, column).replace("$", "") == figure
  }

  expect not has_focus(tab, grid)
  expect arrivals(tab, grid.other()) == others and sentences(tab).is_empty()
}

test "Tab goes from Day or a total to the nearest cell that can be edited, or else leaves" {
  grid = each(Grid.all)
  tab = open_tab("/")
  for (column, key, next) in [
    (0, "tab", (3, grid.first)),
    (0, "shift+tab", (2, grid.last)),
    (grid.last + 1, "tab", (4, grid.first)),
    (grid.last + 1, "shift+tab", (3, grid.last)),
  ] {
    tab.click(cell(grid, 3, column))
    tab.press(key)
    expect is_at(tab, grid, next.0, next.1)
  }

  for (row, column, key) in [(0, 0, "shift+tab"), (6, grid.last + 1, "tab")] {
    tab.click(cell(grid, row, column))
    tab.press(key)
    expect not has_focus(tab, grid)
  }
}

test "Tab passes through a grid that's only been tabbed into, even if it was used before" {
  (grid, before) = each((Grid.forecast, "Conference"), (Grid.booked, "Clear bookings"))
  tab = open_tab("/")
  for _ in 0..2 {
    for key in ["tab", "shift+tab"] {
      tab.press_in(before, "tab")
      expect has_focus(tab, grid)
      tab.press(key)
      expect not has_focus(tab, grid)
    }

    tab.click(cell(grid, 3, 3))
  }

  // Once it's typed in, it keeps the Tabs.
  tab.press_in(before, "tab")
  press_keys(tab, "5 tab tab")
  expect is_at(tab, grid, 3, 5)
}
