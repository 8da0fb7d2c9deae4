// What a group's free rooms do to each part of the page.
import test_tabs { BrowserTab, css, open_tab }
import ./cells { enter, paste }
import ./helpers { rate, sum_lines }

with test_tabs

fn giving(free_rooms: Str) -> BrowserTab {
  tab = open_tab("/")
  tab.type("Free rooms", free_rooms)
  tab
}

fn text_of(tab: BrowserTab, selector: Str) -> Text { tab.texts(css(selector)).join(" | ") }

test "the paying rooms carry the free ones, and a reload changes nothing" {
  tab = giving("2")
  if each(false, true) { tab.reload() }
  expect tab.value("Rooms") == "30" and tab.value("Free rooms") == "2"
  expect rate(tab) == "$231.90" and text_of(tab, ".rate span") == "per paying room, per night"
  expect text_of(tab, "#offer") == "Not worth it at $149. You'd be $4,974 worse off."
  expect text_of(tab, "#summary")
    == "Holding 32 rooms, 2 of them free, for Tue–Wed displaces 33 stays. That's 70 room nights lost, with 15 on either side of the group's dates."
  expect sum_lines(tab)[3..] == [
    "Displaced profit: $13,318.00",
    "Cleaning the group's rooms: $1,856.00",
    "Profit on their meals: −$1,260.00",
    "Their rooms must bring in: $13,914.00",
    "Spread over 60 paid room nights: $231.90",
  ]
}

test "the nearby dates and the counteroffers keep the free rooms" {
  tab = giving("2")
  expect text_of(tab, "#dates .price strong")
    == "$48.07 | $99.22 | $213.25 | $231.90 | $169.67 | $9.94 | $48.07"
  expect text_of(tab, "#counteroffers button")
    == "Accept $149 if they arrive Thu, Apr 8 | Accept $149 for up to 7 rooms"

  tab.click("Accept $149 for up to 7 rooms")
  expect (tab.value("Rooms"), tab.value("Free rooms"), rate(tab)) == ("7", "2", "$142.50")
  expect text_of(tab, "#offer") == "Worth it at $149. You'd be $91 better off."
  tab.type("Rooms", "8")
  expect rate(tab) == "$150.69"
}

test "free rooms are drawn with the group, and one more of them can displace a stay" {
  tab = giving("2")
  tab.type("Arriving", "2027-04-08")
  expect rate(tab) == "$9.94" and tab.has_text(css("#summary"), "displaces nobody")
  expect tab.texts(css("#with .counts b"))[4..6] == ["115", "120"]

  tab.type("Free rooms", "3")
  expect text_of(tab, "#changes tbody td") == "Fri, Apr 9 | Fri | 1 lost | −$113.00"
  expect sum_lines(tab).has("Displaced profit: $113.00") and rate(tab) == "$12.79"
}

test "one paying room can carry several free ones" {
  tab = giving("1")
  tab.type("Arriving", "2027-04-08")
  tab.type("Rooms", "1")
  expect rate(tab) == "$37.00"
  expect tab.has_text(
    css("#summary"),
    "Holding 2 rooms, 1 of them free, for Thu–Fri displaces nobody.",
  )

  tab.type("Free rooms", "3")
  expect rate(tab) == "$95.00"
  tab.type("Nights", "1")
  expect sum_lines(tab).last() == "Spread over 1 paid room night: $123.00"  // 4 × 36 − 21
}

test "there's no room if the free rooms don't fit beside the paying ones and the bookings" {
  set_time_limit(120s)
  tab = giving("2")
  for (weekday, nights, rooms) in [
    (0, 3, "9"), (0, 4, "12"), (0, 5, "8"), (1, 3, "33"), (1, 4, "20"), (2, 2, "8"), (2, 3, "7"),
  ] {
    enter(tab, :booked, weekday, nights, rooms)
  }

  tab.type("Rooms", "22")
  expect rate(tab) == "No room"
  expect text_of(tab, "#summary")
    == "The group wants 24 rooms, 2 of them free, but the hotel has 23 left to sell on Tue, Apr 6. 97 of its 120 are booked."
  tab.type("Rooms", "21")
  expect rate(tab) == "$309.55"
}

test "the free rooms outlast a refused figure, an example and each kind of clearing" {
  set_time_limit(120s)
  tab = giving("2")
  tab.focus("Nights")
  for text in ["-1", "2.5", "100", ""] {
    tab.type("Free rooms", text)
    tab.focus("Nights")
    expect text_of(tab, ".field-error") == "Enter a whole number from 0 to 99."
    expect tab.value("Free rooms") == "2" and rate(tab) == "$231.90"
  }

  tab.click("Resort")
  expect tab.value("Free rooms") == "2" and rate(tab) == "$9.94"

  tab.click("Clear demand")
  enter(tab, :booked, 2, 1, "5")
  tab.click("Clear bookings")
  tab.click("Replace it")
  expect tab.value("Free rooms") == "2" and rate(tab) == "$9.94"
}

test "the largest figures still give an exact answer, with the most free rooms" {
  set_time_limit(120s)
  tab = giving("99")
  paste(tab, :forecast, 0, 1, "9999\t50000{"\t9999".repeat(7)}\n".repeat(7))
  tab.type("Cleaning checkout extra", "0")
  tab.type("Nights", "7")

  // Each paying room makes up for 1.01 rooms at 50,000, less 21 from its meals.
  tab.type("Rooms", "9900")
  expect rate(tab) == "$50,479.00"

  // At the full rate, only their meals can pay for the free rooms.
  tab.type("Rooms", "9999")
  tab.type("Meal spend", "2000")
  tab.type("Their offer", "50000")
  expect text_of(tab, "#summary")
    == "The group wants 10,098 rooms, 99 of them free, but the hotel has 9,999 to sell on Tue, Apr 6."
  expect text_of(tab, "#counteroffers button") == "Accept $50,000 for 7,072 to 9,900 rooms"
}
