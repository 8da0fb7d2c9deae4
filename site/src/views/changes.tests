// The figures here were worked out by hand from the first example, a city hotel of 120 rooms.
//
// It expects 117 guests on Tuesday and 114 on Wednesday, so thirty more rooms mean 27 fewer guests
// on one night and 24 on the other. After cleaning, the cheapest stays to give up are these.
//
//     1 × Mon–Tue  370     6 × Tue      203     7 × Tue–Thu  547
//     5 × Mon–Wed  567     8 × Tue–Wed  400     4 × Wed      183     In all, $12,184.
import test_tabs { css, open_tab }
import ./cells { enter, paste }
import ./helpers { changed_stays }

with test_tabs

test "each displaced stay is listed once, with all of its nights" {
  tab = open_tab("/")
  tab.type("Arriving", "2027-02-09")
  expect changed_stays(tab) == [
    "Mon, Feb 8 | Mon Tue | 1 lost | −$370.00",
    "Mon, Feb 8 | Mon Tue Wed | 5 lost | −$2,835.00",
    "Tue, Feb 9 | Tue | 6 lost | −$1,218.00",
    "Tue, Feb 9 | Tue Wed | 8 lost | −$3,200.00",
    "Tue, Feb 9 | Tue Wed Thu | 7 lost | −$3,829.00",
    "Wed, Feb 10 | Wed | 4 lost | −$732.00",
  ]
  expect tab.texts(css("#changes .outside")) == ["Mon", "Mon", "Thu"]

  tab.type("Rooms", "3")
  expect tab.has_text(css("#changes"), "Nobody.")
}

test "guests who were being turned away are shown taking a freed night" {
  tab = open_tab("/")
  tab.type("Arriving", "2027-02-09")
  tab.click("Clear demand")
  enter(tab, :forecast, 1, 3, "10")
  enter(tab, :forecast, 1, 5, "120")

  // Thirty stays of 567 go, and ten one-night stays of 153 take some of their Mondays.
  expect changed_stays(tab) == [
    "Mon, Feb 8 | Mon Tue Wed | 30 lost | −$17,010.00",
    "Mon, Feb 8 | Mon | 10 gained | $1,530.00",
  ]
  expect tab.texts(css("#workings dd"))[..5]
    == ["$13,740.00", "$5,670.00", "−$1,890.00", "−$2,040.00", "$15,480.00"]
  expect tab.attribute(css("#with .gained"), "data-tip") == "Now fit: 10 rooms for 1 night, Mon"
  expect tab.texts(css("#with .counts b"))[1] == "100"
  expect tab.has_text(css("#summary"), "The nights that they free let 10 other stays in.")
}

test "a stay that's lost without meeting the group is explained" {
  tab = open_tab("/")
  expect not tab.has_text(css("#changes"), "never meet the group")

  tab.click("Clear demand")
  paste(tab, :forecast, 0, 3, "120\t120\n0\t120\n")
  expect tab.texts(css("#changes .nights")) == ["Sun", "Mon Tue", "Sun Mon"]
  expect tab.has_text(css("#changes"), "never meet the group")
}

test "the same stay is listed for each week in which it's lost" {
  tab = open_tab("/")
  tab.type("Arriving", "2027-02-07")
  tab.type("Nights", "7")
  tab.click("Clear demand")
  enter(tab, :forecast, 6, 4, "100")

  // Each pays 179 + 129, less 58 for cleaning.
  expect changed_stays(tab) == [
    "Sat, Feb 6 | Sat Sun | 10 lost | −$2,500.00",
    "Sat, Feb 13 | Sat Sun | 10 lost | −$2,500.00",
  ]
  expect tab.attribute(css("#with .counts li:first-child"), "data-tip")
    == "Sat, Feb 6: 90 of 120 rooms occupied"
  expect tab.texts(css("#with .counts b"))
    == ["90", "120", "30", "30", "30", "30", "30", "120", "90"]
}

test "a long list of lost stays goes on to other pages, and has each of them once" {
  tab = open_tab("/")
  tab.type("Arriving", "2027-02-07")
  tab.type("Nights", "7")
  tab.type("Rooms", "120")
  paste(tab, :forecast, 0, 3, "1\t1\t1\t1\t1\t1\t1\n".repeat(7))

  // The group has the whole hotel, so this week's 49 stays go, and the 21 that run on from last
  // week.
  expect tab.has_text(
    css("#summary"),
    "70 stays. That's 308 room nights lost, with 112 on either side",
  )
  var rows = tab.texts(css("#changes tbody tr"))
  while not tab.is_disabled("Next page") {
    tab.click("Next page")
    rows += tab.texts(css("#changes tbody tr"))
  }

  expect (rows.size, Set.of(rows).size) == (70, 70)
}
