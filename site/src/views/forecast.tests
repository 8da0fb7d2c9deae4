// The forecast's grid. What both grids have in common is in day_grid.tests.
import random
import test_tabs { BrowserTab, css, open_tab, wait }
import extra/data_table/clipboard_text
import ./cells { arrivals, cell, column_texts, enter, figures, news, paste, type_in }
import ./helpers { nearby_rates, open_phone, rate, stays_still_when_pressed }

with test_tabs

test "the grid shows the week, and each night's demand" {
  tab = open_tab("/")
  expect column_texts(tab, :forecast, 2) == ["$129", "$189", "$239", "$219", "$169", "$149", "$179"]
  expect column_texts(tab, :forecast, 5) == ["9", "33", "7", "3", "10", "6", "2"]
  expect column_texts(tab, :forecast, 10) == ["67", "110", "117", "114", "83", "88", "104"]
}

test "a change to a night's capacity or rate changes the answer" {
  tab = open_tab("/")
  tab.type("Nights", "1")
  tab.type("Rooms", "5")

  // Two one-night stays of 203 are lost, and each room costs 36 and brings in 21 from meals.
  expect rate(tab) == "$96.20"
  enter(tab, :forecast, 2, 2, "249.50")
  expect rate(tab) == "$100.40"
  enter(tab, :forecast, 2, 1, "122")
  expect rate(tab) == "$15.00"
  enter(tab, :forecast, 2, 1, "116")
  expect tab.texts(css("#forecast .over")) == ["117"]
}

test "a block from a spreadsheet is pasted in, and its blank cells mean no guests" {
  tab = open_tab("/")
  paste(tab, :forecast, 0, 3, "1\t2\t3\t4\t5\t6\t7\n\t\t\t\t\t\t20\n")
  expect arrivals(tab, :forecast)[..14].join(" ") == "1 2 3 4 5 6 7 0 0 0 0 0 0 20"

  // Sunday has its own 28, last Monday's 20, and 18 from Thursday, Friday and Saturday.
  expect column_texts(tab, :forecast, 10)[0] == "66"
}

test "Delete clears a cell's guests" {
  tab = open_tab("/")
  tab.click(cell(:forecast, 2, 3))
  tab.press("delete")
  expect column_texts(tab, :forecast, 10)[2] == "111"
}

test "a figure that makes no sense is refused, with a reason" {
  tab = open_tab("/")
  enter(tab, :forecast, 2, 3, "-4")
  expect tab.has_text(css("#forecast"), "Enter a whole number from 0 to 9,999.")
  tab.press("escape")
  expect column_texts(tab, :forecast, 3)[2] == "6"
  expect rate(tab) == "$211.07"
}

test "typing goes into the cell that was clicked, when the grid is half off the screen" {
  tab = open_tab("/")
  tab.resize(1360, 900)
  tab.click(cell(:forecast, 2, 3))
  tab.press("5")
  tab.press("enter")
  expect column_texts(tab, :forecast, 3) == ["12", "10", "5", "4", "8", "12", "34"]
}

test "one field sets every night's capacity" {
  tab = open_tab("/")
  enter(tab, :forecast, 2, 1, "100")
  expect tab.value("Capacity every night") == ""

  tab.type("Capacity every night", "147")
  tab.press("enter")
  expect column_texts(tab, :forecast, 1).all(it => it == "147")
  expect rate(tab) == "$8.00"

  tab.type("Capacity every night", "0")
  tab.press("enter")
  expect nearby_rates(tab).all(it => it == "No room")
}

test "on a phone, the page fits and a tap edits a cell" {
  tab = open_phone()
  expect not tab.overflows_horizontally(css("html"))
  expect not tab.overflows_horizontally(css("#forecast"))

  tab.tap(cell(:forecast, 2, 1))
  tab.type(css("#forecast td input"), "125")
  tab.tap(cell(:forecast, 1, 1))
  expect column_texts(tab, :forecast, 1)[2] == "125"
  expect tab.value(css("#forecast td input")) == "120"
}

test "correcting a cell doesn't bring back a week that has since been replaced" {
  tab = open_tab("/")
  type_in(tab, :forecast, 2, 3, "5o")
  tab.click("Resort")
  enter(tab, :forecast, 2, 3, "50")
  expect figures(tab)[2] == ["80", "$149", "50", "3", "2", "0", "0", "0", "0"]
}

type Interruption = nothing | example | clearing | capacity | undo | other_tab

fn interrupt(tab: BrowserTab, interruption: Interruption) {
  match interruption {
    :nothing => {}
    :example => tab.click("Conference")
    :clearing => tab.click("Clear demand")
    :capacity => {
      tab.type("Capacity every night", "90")
      tab.press("enter")
    }
    :undo => tab.click("Undo")
    :other_tab => open_tab("/").click("Conference")
  }

  wait(1s)
}

test "an entry sets its own cell and no other, whatever happened while the cell was open" {
  set_time_limit(120s)

  // These are the figures that the cells had when they were opened, so they may look unchanged.
  (column, text, shown) = each((1, "80", "80"), (2, "149", "$149"), (4, "3", "3"))
  tab = open_tab("/")
  tab.click("Resort")
  wait(1s)
  type_in(tab, :forecast, 2, column, "oops")
  interrupt(tab, each(Interruption.all))

  var expected = figures(tab)
  expected[2][column - 1] = shown
  enter(tab, :forecast, 2, column, text)
  expect figures(tab) == expected
}

test "rates are pasted as a spreadsheet shows them, with a dollar sign and commas" {
  tab = open_tab("/")
  paste(tab, :forecast, 0, 2, "$135.00\n$1,189.50\n")
  expect column_texts(tab, :forecast, 2)[..3] == ["$135", "$1,189.50", "$239"]
}

test "a paste that's refused names the day that's at fault, and changes nothing" {
  tab = open_tab("/")
  tab.type("Arriving", "2027-02-09")
  paste(tab, :forecast, 0, 2, "135\nclosed\n")
  expect tab.has_text(css("#forecast"), "Nothing was changed. In Mon, Feb 8, Rate:")
  expect column_texts(tab, :forecast, 2)[..2] == ["$129", "$189"]
}

test "of several figures that are refused in one pasted row, the first is named" {
  tab = open_tab("/")
  for (row, label) in [
    ("x\tx\tx\tx", "Capacity"), ("1\tx\tx\tx", "Rate"), ("1\t1\tx\tx", "1 night"),
  ] {
    paste(tab, :forecast, 1, 1, row)
    expect news(tab, :forecast).starts_with("Nothing was changed. In Mon, Apr 5, {label}:")
  }
}

fn as_spreadsheet(rows: [List<Text>]) -> Text { rows.map(row => row.join("\t") + "\n").join("") }

test "the grid takes back any figures that it shows or copies" {
  var rng = random.new(each(1..=3))

  // Each number has up to four digits, and a rate may have cents.
  var days = List<List<Text>>()
  for _ in 0..7 {
    var day = List.filled_by(9, _ => "{rng.below(10.pow(1 + rng.below(4)))}")
    day[1].add(["", ".5", ".05"][rng.below(3)])
    days.push(day)
  }

  tab = open_tab("/")
  paste(tab, :forecast, 0, 1, as_spreadsheet(days))
  shown = figures(tab)
  expect shown.map(day => day[0].replace(",", "")) == days.map(day => day[0])

  tab.click(cell(:forecast, 0, 0))
  tab.press("ctrl+shift+end")
  tab.press("ctrl+c")
  copied = tab.copied() else panic("nothing was copied")

  for (column, text) in [(1, as_spreadsheet(shown)), (0, copied)] {
    tab.click("Resort")
    tab.click("Replace it")
    paste(tab, :forecast, 0, column, text)
    expect figures(tab) == shown
  }

  expect clipboard_text.read(copied).map(row => row[0]) == column_texts(tab, :forecast, 0)
}

// These figures make the panels above the forecast shorter, longer, or take two of them away.
test "the forecast stays still under the pointer when a press enters a figure" {
  set_time_limit(120s)
  (width, height) = each((1280, 800), (800, 1000))
  is_in_cell = each(false, true)
  tab = open_tab("/")
  tab.resize(width, height)
  for figure in ["130", "55", "10", "120"] {
    if is_in_cell {
      type_in(tab, :forecast, 2, 1, figure)
    } else {
      tab.type("Capacity every night", figure)
    }

    expect stays_still_when_pressed(tab, css("#forecast-title"))
    tab.pointer_up()
    expect column_texts(tab, :forecast, 1)[2] == figure
  }
}
