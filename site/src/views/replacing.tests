// An example or a "Clear" button asks before it replaces the manager's own figures.
import test_tabs { BrowserTab, css, open_tab, wait }
import ./cells { book_tuesday_and_wednesday, column_texts, enter, figures, type_in }
import ./helpers { rate, saved }

with test_tabs

fn is_asking(tab: BrowserTab) -> Bool { tab.count(css("dialog[open]")) == 1 }

fn set_capacity(tab: BrowserTab) {
  tab.type("Capacity every night", "130")
  tab.press("enter")
}

fn capacity_and_rate(tab: BrowserTab) -> (Text, Text) {
  (tab.value("Capacity every night"), rate(tab))
}

test "an example replaces the week, and leaves the group as it was" {
  tab = open_tab("/")
  tab.type("Rooms", "12")
  tab.click("Resort")
  expect tab.texts(css("#forecast [aria-pressed=true]")) == ["Resort"]
  expect column_texts(tab, :forecast, 2)[6] == "$329"
  expect tab.has_text(css("#summary"), "Holding 12 rooms for Tue–Wed displaces nobody.")
}

test "clearing the demand leaves the rates, and an empty hotel" {
  tab = open_tab("/")
  tab.click("Clear demand")
  expect tab.texts(css("#without .counts b")) == ["0", "0", "0", "0", "0", "0", "0"]
  expect tab.texts(css("#with .counts b")) == ["0", "0", "30", "30", "0", "0", "0"]
  expect column_texts(tab, :forecast, 2)[0] == "$129"
}

type Refusal = keep | escape | enter | reload

test "the week is kept unless the answer is to replace it, and keeping adds no step" {
  set_time_limit(120s)
  tab = open_tab("/")
  set_capacity(tab)
  before = saved(tab)
  tab.click("Resort")
  expect tab.has_text(css("dialog"), "Replace your week with the Resort example?")
  expect tab.is_focused("Keep my week")
  wait(1m)
  expect is_asking(tab) and saved(tab) == before

  refusal = each(Refusal.all)
  match refusal {
    :keep => tab.click("Keep my week")
    :escape => tab.press("escape")
    :enter => tab.press("enter")
    :reload => tab.reload()
  }

  expect not is_asking(tab) and saved(tab) == before
  expect capacity_and_rate(tab) == ("130", "$118.14")
  if refusal != :reload { tab.click("Undo") }
  expect tab.is_disabled("Undo")
}

test "replacing the week is one step" {
  tab = open_tab("/")
  set_capacity(tab)
  tab.click("Resort")
  tab.click("Keep my week")
  tab.click("Resort")
  tab.click("Replace it")
  expect capacity_and_rate(tab) == ("80", "$8.00")
  tab.click("Undo")
  expect capacity_and_rate(tab) == ("130", "$118.14")
}

test "nothing is asked about an example's figures, or if nothing would change" {
  tab = open_tab("/")
  for button in ["Resort", "Clear demand", "Conference"] {
    tab.click(button)
    expect not is_asking(tab)
  }

  expect rate(tab) == "$312.50"

  set_capacity(tab)
  tab.click("Clear demand")
  expect tab.has_text(css("dialog"), "Clear your week's demand?")
  tab.click("Replace it")
  expect column_texts(tab, :forecast, 10).all(it => it == "0")
    and tab.value("Capacity every night") == "130"
  tab.click("Clear demand")
  expect not is_asking(tab)
  tab.click("City hotel")
  expect is_asking(tab)
}

test "a figure in a cell that's still open is asked about too" {
  tab = open_tab("/")
  type_in(tab, :forecast, 2, 3, "55")
  tab.click(each("City hotel", "Clear demand"))
  tab.click("Keep my week")
  expect figures(tab)[2][2] == "55"
}

test "a question goes if another tab changes the week, so that a yes can't erase that" {
  (first, second) = (open_tab("/"), open_tab("/"))
  set_capacity(first)
  wait(1s)
  first.click("Clear demand")
  expect is_asking(first)
  enter(second, :forecast, 2, 2, "300")
  wait(1s)
  expect not is_asking(first)
  expect figures(first)[2][..3] == ["130", "$300", "6"]
}

test "a click on an example straight after typing a capacity asks about that capacity" {
  tab = open_tab("/")
  tab.type("Capacity every night", "130")
  tab.click("Resort")
  tab.click("Keep my week")
  expect capacity_and_rate(tab) == ("130", "$118.14")
}

fn has_bookings(tab: BrowserTab) -> Bool { column_texts(tab, :booked, 8).any(it => it != "0") }

test "any booking makes the week the manager's own, and each question says what becomes of it" {
  set_time_limit(120s)
  tab = open_tab("/")
  city = figures(tab)
  book_tuesday_and_wednesday(tab)
  tab.click("Clear demand")
  expect tab.has_text(css("dialog"), "bookings stay.")
  tab.click("Replace it")
  expect column_texts(tab, :booked, 8) == ["0", "0", "21", "19", "7", "0", "0"]
  expect column_texts(tab, :forecast, 10) == column_texts(tab, :booked, 8) and rate(tab) == "$8.00"
  tab.click("Clear demand")
  expect not is_asking(tab)

  tab.click("Undo")
  tab.click("City hotel")
  expect tab.has_text(css("dialog"), "It has no bookings, so any of yours will go.")
  tab.click("Keep my week")
  expect rate(tab) == "$253.30"

  tab.click("Clear bookings")
  expect tab.has_text(css("dialog"), "All of your bookings will go")
  tab.click("Replace it")
  expect rate(tab) == "$211.07" and not has_bookings(tab) and figures(tab) == city
  tab.click("Clear bookings")
  expect not is_asking(tab)

  tab.click("Undo")
  expect has_bookings(tab)
  tab.click("Resort")
  tab.click("Replace it")
  expect rate(tab) == "$8.00" and not has_bookings(tab)
}

test "clearing the bookings asks about one that's still being typed, and leaves the other figures" {
  tab = open_tab("/")
  set_capacity(tab)
  tab.click("Clear bookings")
  expect not is_asking(tab)

  type_in(tab, :booked, 2, 1, "131")
  tab.click("Clear bookings")
  tab.click("Keep my week")
  expect rate(tab) == "Overbooked"
  tab.click("Clear bookings")
  tab.click("Replace it")
  expect capacity_and_rate(tab) == ("130", "$118.14")
}

test "the question about bookings goes if another tab changes them" {
  (first, second) = (open_tab("/"), open_tab("/"))
  enter(first, :booked, 2, 1, "6")
  wait(1s)
  first.click("Clear bookings")
  expect is_asking(first)
  enter(second, :booked, 3, 1, "4")
  wait(1s)
  expect not is_asking(first)
  expect column_texts(first, :booked, 1)[2..4] == ["6", "4"]
}
