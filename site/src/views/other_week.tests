import test_tabs { BrowserTab, css, open_tab }
import ./cells { book_tuesday_and_wednesday, cell, column_texts, enter, type_in }
import ./helpers { rate, stays_still_when_pressed }

with test_tabs

// The sentence is by the answer and by the bookings' grid.
fn says_week_of(tab: BrowserTab, date: Str) -> Bool {
  sentence = "These bookings were entered for the week of {date}."
  [".verdict", "#booked"].all(it => tab.texts(css("{it} .other-week")) == [sentence])
}

fn says_nothing(tab: BrowserTab) -> Bool { tab.count(css(".other-week")) == 0 }

test "bookings move with the group, and say which week they were last changed in" {
  set_time_limit(120s)
  tab = open_tab("/")
  book_tuesday_and_wednesday(tab)
  expect says_nothing(tab)

  tab.click("Sat, Apr 3: $41.37")
  for _ in 0..2 {
    expect rate(tab) == "$41.37" and says_week_of(tab, "Apr 4")
    days = column_texts(tab, :booked, 0)
    expect (days[0], days[6]) == ("Sun, Mar 28", "Sat, Apr 3")
      and column_texts(tab, :forecast, 0) == days
    tab.reload()
  }

  tab.type("Arriving", "2027-04-06")
  expect says_nothing(tab)
  tab.type("Arriving", "2027-04-13")
  expect rate(tab) == "$253.30" and says_week_of(tab, "Apr 4")
  enter(tab, :booked, 4, 1, "1")
  expect says_nothing(tab)
  tab.click("Undo")
  expect rate(tab) == "$253.30" and says_week_of(tab, "Apr 4")
}

test "only a change to the bookings ends the sentence, with or without a rate" {
  set_time_limit(120s)
  tab = open_tab("/")
  book_tuesday_and_wednesday(tab)
  tab.type("Arriving", "2027-04-13")
  enter(tab, :booked, 2, 1, "06")
  enter(tab, :booked, 0, 1, "")
  tab.click("Clear demand")
  tab.click("Replace it")
  expect says_week_of(tab, "Apr 4")

  enter(tab, :forecast, 2, 1, "21")
  expect rate(tab) == "No room" and says_week_of(tab, "Apr 4")
  enter(tab, :forecast, 2, 1, "20")
  expect rate(tab) == "Overbooked" and says_week_of(tab, "Apr 4")

  tab.type("Arriving", "2028-04-04")
  expect says_week_of(tab, "Apr 4, 2027")
}

test "there's no sentence once nothing is booked" {
  tab = open_tab("/")
  enter(tab, :booked, 2, 1, "6")
  if each(true, false) {
    enter(tab, :booked, 2, 1, "0")
  } else {
    tab.click("City hotel")
    tab.click("Replace it")
  }

  tab.type("Arriving", "2027-04-13")
  expect says_nothing(tab)
}

test "at the page's end, the grid stays still when the press that enters a figure ends the sentence" {
  set_time_limit(120s)
  tab = open_tab("/")
  tab.resize(1280, 800)
  enter(tab, :booked, 2, 1, "6")
  tab.type("Arriving", "2027-04-13")
  type_in(tab, :booked, 2, 1, "5")
  tab.scroll_by(css("#booked-title"), 0, 5000)
  expect stays_still_when_pressed(tab, cell(:booked, 4, 1))
  expect says_nothing(tab)
}
