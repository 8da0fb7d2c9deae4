import test_tabs { BrowserTab, css, open_tab, wait }
import ./cells { column_texts, figures }
import ./helpers { counteroffers, nearby_rates, rate }

with test_tabs

fn dates(tab: BrowserTab) -> List<Text> { tab.texts(css("#dates .when small")) }

fn marked(tab: BrowserTab) -> List<Text> {
  tab.texts(css("#dates .when:has(.week) :is(small, .week)")).chunks(2).map(it => it.join(": "))
}

fn suggestion(tab: BrowserTab) -> Text { counteroffers(tab)[0] }

fn week_from(month: Str, first: Int) -> List<Text> { List.filled_by(7, i => "{month} {first + i}") }

test "each date has its own lowest rate, and choosing one moves the group" {
  tab = open_tab("/")
  tab.type("Arriving", "2027-02-09")
  expect tab.texts(css("#dates .price > *")).chunks(2).map(it => it.join(", ")) == [
    "$41.37, 14 stays lost",   // Last Saturday is like this one.
    "$84.17, 20 stays lost",   // 10 × 153 + 6 × 260 + 4 × 370 is displaced.
    "$192.65, 33 stays lost",  // 6 × 153 + 6 × 203 + 5 × 370 + 7 × 400 + 9 × 477
    "$211.07, 31 stays lost",
    "$149.50, 24 stays lost",  // 4 × 183 + 8 × 330 + 8 × 400 + 3 × 457 + 547
    "$8.00, nobody lost",
    "$41.37, 14 stays lost",  // 14 × 143, on Saturday
  ]
  expect tab.texts(css("#dates .meets-offer b")) == ["Sat–Sun", "Sun–Mon", "Thu–Fri", "Fri–Sat"]
  expect tab.attribute(css("#dates button:nth-child(2) .bar"), "style") == "--share: 39;"
  expect tab.attribute(css("#dates button:nth-child(2) .offer"), "style") == "--share: 70;"

  tab.click("Sat, Feb 6: $41.37")
  expect tab.value("Arriving") == "2027-02-06"
  expect rate(tab) == "$41.37"
  expect tab.texts(css("#with .days .outside small")) == ["Feb 7"]
}

test "the resort's nearby dates have their own rates" {
  tab = open_tab("/")
  tab.click("Resort")
  expect nearby_rates(tab) == ["$257.75", "$8.00", "$8.00", "$8.00", "$50.67", "$241.02", "$276.64"]
}

test "the nearby dates begin three days before the group's, even in the week before" {
  tab = open_tab("/")
  expect dates(tab) == week_from("Apr", 3)
  expect nearby_rates(tab)
    == ["$41.37", "$84.17", "$192.65", "$211.07", "$149.50", "$8.00", "$41.37"]
  expect marked(tab) == ["Apr 3: Week before"]
  expect tab.attribute("Sat, Apr 3: $41.37", "aria-description") == "Week before"
  expect tab.has_text(css("#dates"), "are taken to be like this one")
  expect suggestion(tab) == "Accept $149 if they arrive Thu, Apr 8"
}

test "a Saturday group hears about Sunday, and moves there with its week in one step" {
  tab = open_tab("/")
  tab.click("Resort")
  tab.type("Arriving", "2027-04-10")
  tab.type("Their offer", "100")
  resort = figures(tab)
  expect rate(tab) == "$257.75"
  expect dates(tab) == week_from("Apr", 7)
  expect nearby_rates(tab) == ["$50.67", "$241.02", "$276.64", "$257.75", "$8.00", "$8.00", "$8.00"]
  expect marked(tab) == ["Apr 11: Week after", "Apr 12: Week after", "Apr 13: Week after"]

  tab.click("Accept $100 if they arrive Sun, Apr 11")
  expect rate(tab) == "$8.00"
  expect figures(tab) == resort
  expect column_texts(tab, :forecast, 0).map(day => copy day[5..]) == week_from("Apr", 11)
  expect dates(tab) == week_from("Apr", 8)

  tab.click("Undo")
  expect (tab.value("Arriving"), tab.value("Their offer")) == ("2027-04-10", "100")
  expect rate(tab) == "$257.75"
}

test "the dates and the suggestion follow today, until the group's own date has gone" {
  set_time_limit(120s)
  tab = open_tab("/")
  tab.click("Conference")
  tab.type("Arriving", "2027-03-07")
  expect rate(tab) == "$255.12"

  // These are March 1, 5, 7 and 8.
  for (days_on, first, suggested) in [
    (0, 4, "Sat, Mar 6"), (4, 5, "Sat, Mar 6"), (2, 7, "Thu, Mar 11"), (1, 4, "Sat, Mar 6"),
  ] {
    wait(24h * days_on)
    expect dates(tab) == week_from("Mar", first)
    expect suggestion(tab) == "Accept $149 if they arrive {suggested}"
  }
}

test "choosing any nearby date gives the rate that it showed, and keeps the focus on it" {
  set_time_limit(120s)
  tab = open_tab("/")
  tab.click("Conference")
  tab.type("Arriving", each("2027-12-25", "2028-01-02"))
  for i, date in dates(tab) {
    shown = nearby_rates(tab)[i]
    tab.press_in(css("#dates button:nth-child({i + 1})"), "enter")
    expect rate(tab) == shown
    expect tab.texts(css("#dates [aria-pressed=true]:focus .when small")) == [date]
    if i != 3 { tab.click("Undo") }
  }
}

test "at the end of the calendar, there are no later dates" {
  tab = open_tab("/")
  tab.type("Arriving", "9998-12-31")
  tab.click(css("#dates button:last-child"))
  expect tab.value("Arriving") == "9999-01-02"
  expect dates(tab) == ["Dec 30", "Dec 31", "Jan 1", "Jan 2"]
}
