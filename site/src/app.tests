// The figures here were worked out by hand from the first example, a city hotel of 120 rooms.
//
// It expects 117 guests on Tuesday and 114 on Wednesday, so thirty more rooms mean 27 fewer guests
// on one night and 24 on the other. After cleaning, the cheapest stays to give up are these.
//
//     1 × Mon–Tue  370     6 × Tue      203     7 × Tue–Thu  547
//     5 × Mon–Wed  567     8 × Tue–Wed  400     4 × Wed      183     In all, $12,184.
import test_tabs { BrowserTab, css, open_tab, wait }
import ./views/helpers { changed_stays, counteroffers, rate, saved, sum_lines }

with test_tabs

test "the first screen answers the tour operator's request" {
  tab = open_tab("/")

  // That's 12,184 displaced and 1,740 of cleaning, less 1,260 from meals, over 60 room nights.
  expect rate(tab) == "$211.07"
  expect tab.texts(css("#offer")) == ["Not worth it at $149. You'd be $3,724 worse off."]
  expect tab.texts(css("#summary")) == [
    "Holding 30 rooms for Tue–Wed displaces 31 stays. That's 64 room nights lost, with 13 on either side of the group's dates.",
  ]
}

test "the lowest rate is worth taking, and a cent less isn't" {
  tab = open_tab("/")
  tab.type("Their offer", "211.07")
  expect tab.texts(css("#offer")) == ["Worth it at $211.07. You'd be $0.20 better off."]
  tab.type("Their offer", "211.06")
  expect tab.texts(css("#offer")) == ["Not worth it at $211.06. You'd be $0.40 worse off."]
  tab.type("Their offer", "")
  expect tab.count(css("#offer")) == 0
  expect rate(tab) == "$211.07"
}

test "a group that fits into empty rooms pays only for its own costs" {
  tab = open_tab("/")
  tab.type("Rooms", "3")
  tab.type("Their offer", "8")

  // Cleaning is 22 + 14 / 2 a night, and meals leave 21.
  expect rate(tab) == "$8.00"
  expect tab.texts(css("#offer")) == ["At $8, you'd just break even."]
  expect tab.has_text(css("#summary"), "displaces nobody")

  tab.type("Rooms", "4")
  expect tab.texts(css("#summary")) == [
    "Holding 4 rooms for Tue–Wed displaces 1 stay. That's 1 room night lost, on the group's own dates.",
  ]
}

test "each meal and cleaning figure moves the rate" {
  tab = open_tab("/")
  tab.type("Meal spend", "100")
  expect rate(tab) == "$197.07"
  tab.type("Meal margin", "10")
  expect rate(tab) == "$222.07"

  tab.type("Rooms", "1")
  tab.type("Cleaning each night", "30")
  tab.type("Cleaning checkout extra", "9")
  expect rate(tab) == "$24.50"
  tab.type("Nights", "1")
  expect rate(tab) == "$29.00"
}

test "a group that's larger than the hotel gets no rate" {
  tab = open_tab("/")
  tab.type("Arriving", "2027-12-31")
  tab.type("Rooms", "121")
  expect rate(tab) == "No room"
  expect tab.texts(css("#summary"))
    == ["The group wants 121 rooms, but the hotel has 120 to sell on Fri, Dec 31."]
}

test "a mistyped figure is marked, and then put back" {
  tab = open_tab("/")
  for typed in ["", "0", "-3", "2.5", "ten", "10000"] {
    tab.type("Rooms", typed)
    expect tab.count(css("input:invalid")) == 1
    tab.focus("Their offer")
    expect tab.value("Rooms") == "30"
    expect rate(tab) == "$211.07"
  }
}

test "the charts show each night's guests, without the group and with it" {
  tab = open_tab("/")
  tab.type("Arriving", "2027-02-09")
  expect tab.texts(css("#with .days b")) == ["Sun", "Mon", "Tue", "Wed", "Thu", "Fri", "Sat"]
  expect tab.texts(css("#with .days li:first-child small")) == ["Feb 7"]
  expect tab.texts(css("#without .counts b")) == ["67", "110", "117", "114", "83", "88", "104"]
  expect tab.texts(css("#with .counts b")) == ["67", "104", "120", "120", "76", "88", "104"]
  expect tab.texts(css("#with .full b")) == ["120", "120"]
  expect (tab.count(css("#without .lost")), tab.count(css("#with .lost"))) == (6, 0)
}

test "ribbons are drawn on the right nights, and at the right height" {
  tab = open_tab("/")

  // Tuesday and Wednesday span 1600 to 1800, and the group has rooms 90 to 120 on both.
  expect tab.attribute(css("#with svg"), "viewBox") == "1400 -120 700 120"
  expect tab.attribute(css("#with .group"), "d")
    == "M1613 -90 H1687 C1700 -90 1700 -90 1713 -90 H1787 V-120 H1713 C1700 -120 1700 -120 1687 -120 H1613 Z"

  // The five lost stays from Monday to Wednesday lie on the 104, 90 and 90 rooms that are kept.
  expect tab.attribute(css(`[data-tip="Displaced: 5 rooms for 3 nights, Mon–Wed"]`), "d")
    == "M1513 -104 H1587 C1600 -104 1600 -90 1613 -90 H1687 C1700 -90 1700 -90 1713 -90 H1787 V-95 H1713 C1700 -95 1700 -95 1687 -95 H1613 C1600 -95 1600 -109 1587 -109 H1513 Z"

  thursday = css(`#with .emptied[x="1813"]`)
  expect (tab.attribute(thursday, "y"), tab.attribute(thursday, "height")) == ("-83", "7")
}

test "the week is still drawn when the group doesn't fit" {
  tab = open_tab("/")
  tab.type("Rooms", "500")
  expect tab.texts(css("#without .counts b")) == ["67", "110", "117", "114", "83", "88", "104"]
  expect tab.is_visible("The group doesn't fit. Try fewer rooms, or other dates.")
}

test "each displaced stay is listed once, with all of its nights" {
  tab = open_tab("/")
  tab.type("Arriving", "2027-02-09")
  expect changed_stays(tab) == [
    "Mon, Feb 8 | Mon Tue | 1 lost | −$370.00",
    "Mon, Feb 8 | Mon Tue Wed | 5 lost | −$2,835.00",
    "Tue, Feb 9 | Tue | 6 lost | −$1,218.00",
    "Tue, Feb 9 | Tue Wed | 8 lost | −$3,200.00",
    "Tue, Feb 9 | Tue Wed Thu | 7 lost | −$3,829.00",
    "Wed, Feb 10 | Wed | 4 lost | −$732.00",
  ]
  expect tab.texts(css("#changes .outside")) == ["Mon", "Mon", "Thu"]

  tab.type("Rooms", "3")
  expect tab.has_text(css("#changes"), "Nobody.")
}

test "the workings add up to the rate" {
  tab = open_tab("/")
  expect sum_lines(tab) == [
    "Lost on the group's nights: $11,709.00",  // 27 × 239 + 24 × 219
    "Lost on either side: $2,317.00",          // 6 × 189 + 7 × 169
    "Cleaning saved: −$1,842.00",              // 64 × 22 + 31 × 14
    "Displaced profit: $12,184.00",
    "Cleaning the group's rooms: $1,740.00",
    "Profit on their meals: −$1,260.00",
    "Their rooms must bring in: $12,664.00",
    "Spread over 60 room nights: $211.07",
  ]

  tab.type("Rooms", "1")
  expect tab.texts(css("#workings .answer *")) == ["Spread over 2 room nights", "$8.00"]

  tab.type("Rooms", "30")
  tab.type("Meal spend", "1000")
  expect tab.texts(css("#workings .answer *")) == ["Their meals cover it all", "$0.00"]
}

test "each date has its own lowest rate, and choosing one moves the group" {
  tab = open_tab("/")
  tab.type("Arriving", "2027-02-09")
  expect tab.texts(css("#dates .price > *")).chunks(2).map(it => it.join(", ")) == [
    "$41.37, 14 stays lost",   // Last Saturday is like this one.
    "$84.17, 20 stays lost",   // 10 × 153 + 6 × 260 + 4 × 370 is displaced.
    "$192.65, 33 stays lost",  // 6 × 153 + 6 × 203 + 5 × 370 + 7 × 400 + 9 × 477
    "$211.07, 31 stays lost",
    "$149.50, 24 stays lost",  // 4 × 183 + 8 × 330 + 8 × 400 + 3 × 457 + 547
    "$8.00, nobody lost",
    "$41.37, 14 stays lost",  // 14 × 143, on Saturday
  ]
  expect tab.texts(css("#dates .meets-offer b")) == ["Sat–Sun", "Sun–Mon", "Thu–Fri", "Fri–Sat"]
  expect tab.attribute(css("#dates button:nth-child(2) .bar"), "style") == "--share: 39;"
  expect tab.attribute(css("#dates button:nth-child(2) .offer"), "style") == "--share: 70;"

  tab.click("Sat, Feb 6: $41.37")
  expect tab.value("Arriving") == "2027-02-06"
  expect rate(tab) == "$41.37"
  expect tab.texts(css("#with .days .outside small")) == ["Feb 7"]
}

test "each counteroffer does what it says" {
  tab = open_tab("/")
  tab.type("Arriving", "2027-02-09")
  tab.click("Accept $149 for up to 15 rooms")
  expect rate(tab) == "$146.90"
  expect tab.count(css("#counteroffers")) == 0

  tab.type("Rooms", "16")
  expect rate(tab) == "$150.72"

  tab.type("Rooms", "30")
  tab.click("Accept $149 if they arrive Thu, Feb 11")
  expect tab.texts(css("#offer")) == ["Worth it at $149. You'd be $8,460 better off."]
}

test "with no offer, the cheapest date is suggested" {
  tab = open_tab("/")
  tab.type("Arriving", "2027-02-09")
  tab.type("Their offer", "")
  expect counteroffers(tab) == ["Quote $8 or more if they arrive Thu, Feb 11"]
}

test "what was entered is still there after a reload" {
  tab = open_tab("/")
  tab.type("Arriving", "2027-02-11")
  tab.type("Their offer", "")
  tab.click("Resort")
  before = rate(tab)

  tab.reload()
  expect (tab.value("Arriving"), tab.value("Their offer")) == ("2027-02-11", "")
  expect tab.texts(css("#forecast [aria-pressed=true]")) == ["Resort"]
  expect rate(tab) == before
}

test "two tabs keep each other's changes, and neither can undo the other's" {
  (first, second) = (open_tab("/"), open_tab("/"))
  first.type("Rooms", "15")
  wait(1s)
  second.type("Meal spend", "100")
  wait(1s)
  expect (first.value("Rooms"), first.value("Meal spend")) == ("15", "100.00")
  expect rate(second) == "$132.90"
  expect first.is_disabled("Undo")
}

test "a saved enquiry that breaks a rule is set aside, with a warning" {
  tab = open_tab("/")
  tab.type("Rooms", "15")
  enquiry = saved(tab) else panic("nothing was saved")
  tab.store(:local, "enquiry", enquiry.replace(`"nights":2`, `"nights":99`))
  tab.reload()
  expect tab.has_text(css(".alert"), "couldn't be read")
  expect rate(tab) == "$211.07"
}

test "random use never breaks the page" {
  set_time_limit(120s)
  open_tab("/").run_random_steps(60)
}

test "an offer of exactly a date's lowest rate is enough for that date" {
  tab = open_tab("/")
  tab.type("Arriving", "2027-02-09")
  tab.type("Their offer", "149.50")
  expect tab.is_visible("Accept $149.50 if they arrive Wed, Feb 10")
}

fn is_in_window(tab: BrowserTab, target: Str, width: Int, height: Int) -> Bool {
  box = tab.bounding_box(target)
  box.x >= 0
    and box.y >= 0
    and box.x + box.width <= F64(width)
    and box.y + box.height <= F64(height)
}

test "on a small laptop, the rate is in sight while the forecast is changed" {
  tab = open_tab("/")
  tab.resize(1366, 625)
  tab.click("Clear demand")
  expect is_in_window(tab, css(".dock strong"), 1366, 625)
}

// The sizes are on both sides of where the layout changes.
test "the rate and Undo are in sight at each end of the page, in a window of any size" {
  set_time_limit(120s)
  tab = open_tab("/")
  for width in [320, 960, 961, 1920] {
    for height in [360, 650, 704, 705, 1080] {
      tab.resize(width, height)
      for place in [css("h1"), css("main > footer")] {
        tab.hover(place)
        expect is_in_window(tab, css(".dock strong"), width, height)
        expect is_in_window(tab, "Undo", width, height)
      }
    }
  }
}

test "the rate and Undo stay in sight when every field has a sentence under it" {
  set_time_limit(120s)
  tab = open_tab("/")
  tab.resize(961, 705)
  for field in ["Rooms", "Free rooms", "Their offer", "Meal spend", "Cleaning each night"] {
    tab.type(field, "x")
  }

  for place in [css("h1"), css("#dates h2"), css("main > footer")] {
    tab.hover(place)
    expect is_in_window(tab, css(".dock strong"), 961, 705) and is_in_window(tab, "Undo", 961, 705)
  }
}
