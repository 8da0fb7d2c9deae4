// The opening example's lost stays are worked out in changes.tests.
import test_tabs { BrowserTab, css, open_tab }
import ./cells { column_texts, enter, paste }
import ./helpers { counteroffers, nearby_rates, overbooked_nights, rate }

with test_tabs

// The heading, the rate and the words under it.
fn rate_lines(tab: BrowserTab) -> List<Text> { tab.texts(css(".verdict .rate > *")) }

test "the first screen answers the tour operator's request" {
  tab = open_tab("/")

  // That's 12,184 displaced and 1,740 of cleaning, less 1,260 from meals, over 60 room nights.
  expect rate_lines(tab) == ["Lowest rate worth quoting", "$211.07", "per room, per night"]
  expect tab.texts(css("#offer")) == ["Not worth it at $149. You'd be $3,724 worse off."]
  expect tab.texts(css("#summary")) == [
    "Holding 30 rooms for Tue–Wed displaces 31 stays. That's 64 room nights lost, with 13 on either side of the group's dates.",
  ]
}

test "the lowest rate is worth taking, and a cent less isn't" {
  tab = open_tab("/")
  tab.type("Their offer", "211.07")
  expect tab.texts(css("#offer")) == ["Worth it at $211.07. You'd be $0.20 better off."]
  tab.type("Their offer", "211.06")
  expect tab.texts(css("#offer")) == ["Not worth it at $211.06. You'd be $0.40 worse off."]
  tab.type("Their offer", "")
  expect tab.count(css("#offer")) == 0
  expect rate(tab) == "$211.07"
}

test "a group that fits into empty rooms pays only for its own costs" {
  tab = open_tab("/")
  tab.type("Rooms", "3")
  tab.type("Their offer", "8")

  // Cleaning is 22 + 14 / 2 a night, and meals leave 21.
  expect rate(tab) == "$8.00"
  expect tab.texts(css("#offer")) == ["At $8, you'd just break even."]
  expect tab.has_text(css("#summary"), "displaces nobody")

  tab.type("Rooms", "4")
  expect tab.texts(css("#summary")) == [
    "Holding 4 rooms for Tue–Wed displaces 1 stay. That's 1 room night lost, on the group's own dates.",
  ]
}

test "a hotel that's sold out from Saturday to Saturday keeps its rate when more want Sunday" {
  tab = open_tab("/")
  tab.click("Clear demand")
  enter(tab, :forecast, 6, 9, "120")
  expect rate(tab) == "$560.50"

  // Thirty stays of 1,273 go, less 168 for cleaning each.
  enter(tab, :forecast, 0, 9, "30")
  expect rate(tab) == "$560.50"
  expect nearby_rates(tab) == List.filled(7, "$560.50")
  expect tab.texts(css("#offer")) == ["Not worth it at $149. You'd be $24,690 worse off."]
  expect tab.texts(css("#summary")) == [
    "Holding 30 rooms for Tue–Wed displaces 30 stays. That's 210 room nights lost, with 150 on either side of the group's dates.",
  ]
  expect tab.count(css("#counteroffers")) == 0
}

test "a group that's larger than the hotel gets no rate" {
  tab = open_tab("/")
  tab.type("Arriving", "2027-12-31")
  tab.type("Rooms", "121")
  expect rate(tab) == "No room"
  expect tab.texts(css("#summary"))
    == ["The group wants 121 rooms, but the hotel has 120 to sell on Fri, Dec 31."]
}

test "a group that's larger than the rooms left gets no rate, and is told how many there are" {
  tab = open_tab("/")
  paste(tab, :booked, 0, 2, "\t9\t12\t8\n\t33\t20\t\n8\t7\t\t\n")
  expect rate(tab) == "No room"
  expect tab.texts(css("#summary")) == [
    "The group wants 30 rooms, but the hotel has 23 left to sell on Tue, Apr 6. 97 of its 120 are booked.",
  ]
  expect nearby_rates(tab)[2..5] == ["No room", "No room", "$194.50"]
  expect counteroffers(tab)
    == ["Accept $149 if they arrive Thu, Apr 8", "Accept $149 for up to 11 rooms"]

  tab.type("Rooms", "24")
  expect rate(tab) == "No room"
  tab.type("Rooms", "23")
  expect rate(tab) == "$280.81"
}

test "the refusal names the first night that's short, and its bookings only if it has any" {
  tab = open_tab("/")
  enter(tab, :booked, 3, 1, "120")
  enter(tab, :forecast, 2, 1, "29")
  expect tab.texts(css("#summary"))
    == ["The group wants 30 rooms, but the hotel has 29 to sell on Tue, Apr 6."]

  enter(tab, :booked, 2, 1, "1")
  expect tab.texts(css("#summary")) == [
    "The group wants 30 rooms, but the hotel has 28 left to sell on Tue, Apr 6. 1 of its 29 is booked.",
  ]
}

test "a group with no room is told why, and is offered the sizes that fit and pay" {
  set_time_limit(120s)
  tab = open_tab("/")
  tab.click("Clear demand")
  enter(tab, :forecast, 6, 9, "120")
  enter(tab, :forecast, 0, 9, "30")
  enter(tab, :booked, 6, 7, "90")
  tab.type("Free rooms", "2")
  tab.type("Their offer", "620")
  expect rate_lines(tab) == ["Lowest rate worth quoting", "No room", "at any price"]
  expect tab.texts(css(".reasons > *")) == [
    "The group wants 32 rooms, 2 of them free, but the hotel has 30 left to sell on Tue, Apr 6. 90 of its 120 are booked.",
    "Accept $620 for 20 to 28 rooms",
  ]

  tab.click("Accept $620 for 20 to 28 rooms")
  expect tab.value("Rooms") == "28" and rate(tab) == "$602.04"
  expect tab.texts(css("#offer")) == ["Worth it at $620. You'd be $1,006 better off."]
  expect tab.is_visible("Sat, Apr 3: $1,194.00")
  expect nearby_rates(tab)[1..] == List.filled(6, "$602.04")
}

test "an overbooked week says so, and has links to the two ways of mending it" {
  tab = open_tab("/")
  enter(tab, :booked, 2, 1, "121")
  expect rate_lines(tab) == ["Lowest rate worth quoting", "Overbooked", "before the group"]
  expect overbooked_nights(tab) == ["Tue, Apr 6: by 1 room"]
  expect tab.texts(css(".verdict + .no-answer p"))
    == ["The rest of the answer will be back once the bookings fit."]

  for (link, title) in [
    ("Raise the capacity", "Your week, before the group"),
    ("Correct the bookings", "Already booked"),
  ] {
    expect tab.texts(css("{tab.attribute(link, "href") else panic("no link")} h2")) == [title]
  }
}

const parts_of_an_answer = ["#offer", "#counteroffers", "figure", "#dates", "#changes", "#workings"]

test "bookings beyond the capacity are kept, and each such night is named in place of an answer" {
  set_time_limit(120s)
  tab = open_tab("/")
  expect parts_of_an_answer.all(part => tab.count(css(part)) > 0)
  nights: List<Text> = ["Sun, Apr 4: by 1 room", "Mon, Apr 5: by 1 room", "Sat, Apr 10: by 1 room"]
  enter(tab, :booked, 6, 3, "121")
  for _ in 0..2 {
    expect rate(tab) == "Overbooked" and tab.texts(css(".dock strong")) == ["Overbooked"]
    expect overbooked_nights(tab) == nights
    expect tab.has_text(css("#summary"), "Raise the capacity or correct the bookings.")
    expect tab.texts(css("#booked .over")) == ["-1", "-1", "-1"]
    expect column_texts(tab, :booked, 3)[6] == "121"
    expect parts_of_an_answer.all(part => tab.count(css(part)) == 0)
    tab.reload()
  }

  enter(tab, :booked, 6, 3, "120")
  expect rate(tab) == "$8.00" and tab.has_text(css("#summary"), "displaces nobody")
  expect tab.count(css("#booked .over")) == 0
  expect nearby_rates(tab).map(it => it == "No room")
    == [true, true, true, false, false, false, true]

  tab.type("Capacity every night", "119")
  tab.press("enter")
  expect overbooked_nights(tab) == nights
  tab.click("Undo")
  expect rate(tab) == "$8.00"
}
