// The bookings' grid, and what a booking does to the answer.
import test_tabs { css, open_tab, wait }
import ./cells {
  arrivals, book_tuesday_and_wednesday, cell, column_texts, enter, figures, paste, type_in,
}
import ./helpers {
  changed_stays, counteroffers, nearby_rates, open_phone, overbooked_nights, rate,
  stays_still_when_pressed,
}

with test_tabs

test "booked guests stay, so the group displaces dearer ones, and a reload changes nothing" {
  set_time_limit(120s)
  tab = open_tab("/")
  expect arrivals(tab, :booked) == List.filled(49, "0")
  for (weekday, nights, rooms) in [(2, 1, "6"), (2, 2, "8"), (2, 3, "7"), (3, 1, "4")] {
    enter(tab, :booked, weekday, nights, rooms)
  }

  for _ in 0..2 {
    expect column_texts(tab, :booked, 8) == ["0", "0", "21", "19", "7", "0", "0"]
    expect column_texts(tab, :booked, 9) == ["120", "120", "99", "101", "113", "120", "120"]
    expect column_texts(tab, :forecast, 10) == ["67", "110", "117", "114", "83", "88", "104"]
    expect rate(tab) == "$253.30"
    expect tab.texts(css("#offer")) == ["Not worth it at $149. You'd be $6,258 worse off."]
    expect changed_stays(tab) == [
      "Mon, Apr 5 | Mon Tue | 3 lost | −$1,110.00",
      "Mon, Apr 5 | Mon Tue Wed | 24 lost | −$13,608.00",
    ]
    expect tab.texts(css("#workings .total dd"))[0] == "$14,718.00"
    expect nearby_rates(tab)
      == ["$41.37", "$84.17", "$233.24", "$253.30", "$197.70", "$8.00", "$41.37"]
    expect counteroffers(tab)
      == ["Accept $149 if they arrive Thu, Apr 8", "Accept $149 for up to 8 rooms"]
    tab.reload()
  }
}

test "where more are booked than forecast, they're the demand, and the forecast stays as typed" {
  tab = open_tab("/")
  tab.type("Arriving", "2027-04-08")
  forecast = figures(tab)
  enter(tab, :booked, 4, 2, "40")
  expect figures(tab) == forecast and forecast[4][3] == "6"
  expect column_texts(tab, :forecast, 10)[4..6] == ["117", "122"]
  expect tab.texts(css("#forecast .over")) == ["122"]
  expect rate(tab) == "$198.89"

  enter(tab, :booked, 4, 2, "")
  expect column_texts(tab, :forecast, 10)[4..6] == ["83", "88"]
  expect rate(tab) == "$8.00"
}

test "a change to the forecast, the capacity or a rate leaves the bookings" {
  tab = open_tab("/")
  book_tuesday_and_wednesday(tab)
  booked = arrivals(tab, :booked)
  paste(tab, :forecast, 2, 1, "125\t200\t\t\t\t\t\t\t\n")
  expect figures(tab)[2] == ["125", "$200", "0", "0", "0", "0", "0", "0", "0"]
  expect arrivals(tab, :booked) == booked and column_texts(tab, :booked, 9)[2] == "104"
}

// README.md gives this limit.
test "copied bookings can leave no room on a date that they aren't for" {
  tab = open_tab("/")
  enter(tab, :booked, 6, 3, "100")
  tab.type("Arriving", "2027-04-05")
  expect rate(tab) == "No room"
}

test "a booked cell refuses what isn't a count of rooms, and keeps its figure" {
  tab = open_tab("/")
  book_tuesday_and_wednesday(tab)
  enter(tab, :booked, 2, 1, each("-1", "2.5", "10,000"))
  expect tab.has_text(css("#booked"), "Enter a whole number from 0 to 9,999.")
  tab.press("escape")
  expect column_texts(tab, :booked, 1)[2] == "6" and rate(tab) == "$253.30"
}

test "correcting a booked cell doesn't bring back bookings that have since been undone" {
  tab = open_tab("/")
  book_tuesday_and_wednesday(tab)
  type_in(tab, :booked, 2, 1, "5o")
  tab.click("Undo")
  enter(tab, :booked, 2, 1, "5")
  expect arrivals(tab, :booked)[14..17] == ["5", "0", "0"]
}

test "two tabs keep each other's bookings and forecast" {
  (first, second) = (open_tab("/"), open_tab("/"))
  type_in(first, :booked, 2, 1, "5o")
  enter(second, :booked, 2, 2, "8")
  wait(1s)
  enter(first, :forecast, 2, 2, "300")
  enter(first, :booked, 2, 1, "5")
  wait(1s)
  expect arrivals(second, :booked)[14..16] == ["5", "8"] and figures(second)[2][1] == "$300"
}

test "the largest bookings are counted exactly" {
  tab = open_tab("/")
  paste(tab, :booked, 0, 1, "{"9999\t".repeat(6)}9999\n".repeat(7))

  // Each night has guests from 7 + 6 + … + 1 cells.
  expect column_texts(tab, :booked, 9) == List.filled(7, "-279,852")
  expect overbooked_nights(tab).size == 7
    and overbooked_nights(tab)[6] == "Sat, Apr 10: by 279,852 rooms"
}

test "the largest figures still give an exact answer, with nearly half of the hotel booked" {
  set_time_limit(120s)
  tab = open_tab("/")
  paste(tab, :forecast, 0, 1, "9999\t50000{"\t9999".repeat(7)}\n".repeat(7))
  paste(tab, :booked, 0, 1, "{"178\t".repeat(6)}178\n".repeat(7))
  tab.type("Cleaning checkout extra", "0")
  tab.type("Nights", "7")

  // That's 28 × 178 booked. The group has to match the rate, less 21 from its meals.
  tab.type("Rooms", "5015")
  expect rate(tab) == "$49,979.00"
  tab.type("Rooms", "5016")
  expect tab.has_text(css("#summary"), "5,015 left to sell on Tue, Apr 6. 4,984 of its 9,999 are")
}

test "on a phone, a tap edits a booked cell, and the page fits when it's overbooked" {
  tab = open_phone(width: 320)
  tab.tap(cell(:booked, 2, 1))
  tab.type(css("#booked td input"), "125")
  tab.tap(cell(:booked, 1, 1))
  expect overbooked_nights(tab) == ["Tue, Apr 6: by 5 rooms"]
  expect ["html", ".verdict", "#booked"].all(it => not tab.overflows_horizontally(css(it)))
}

// These figures change the height of the panels above, and the last takes most of them away.
test "the bookings stay still under the pointer when a press enters a figure" {
  set_time_limit(120s)
  (width, height) = each((1280, 800), (800, 1000))
  tab = open_tab("/")
  tab.resize(width, height)
  for figure in ["60", "100", "0", "121", "0"] {
    type_in(tab, :booked, 2, 1, figure)
    expect stays_still_when_pressed(tab, css("#booked-title"))
    tab.pointer_up()
    expect column_texts(tab, :booked, 1)[2] == figure
  }
}

// Without the panels above it, the forecast would be too near the page's top to be held still.
test "the forecast stays still when a press enters a capacity that overbooks it, or mends that" {
  set_time_limit(120s)
  (width, height) = each((1280, 800), (1920, 1200), (800, 1000))
  tab = open_tab("/")
  tab.resize(width, height)
  enter(tab, :booked, 2, 1, "100")
  for (capacity, is_overbooked) in [("99", true), ("130", false)] {
    // This leaves the forecast as low in the window as it can be used.
    tab.hover(css("h1"))
    tab.scroll_by(css("html"), 0, max(0.0, tab.bounding_box("Resort").y - F64(height - 100)))
    tab.type("Capacity every night", capacity)
    expect stays_still_when_pressed(tab, css("#forecast-title"))
    tab.pointer_up()
    expect (rate(tab) == "Overbooked") == is_overbooked
  }
}
