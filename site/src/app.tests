// The page as a whole: what it saves, the largest figures, and what stays in sight.
import test_tabs { BrowserTab, css, open_tab, wait }
import ./views/helpers { counteroffers, rate, saved }

with test_tabs

test "each meal and cleaning figure moves the rate" {
  tab = open_tab("/")
  tab.type("Meal spend", "100")
  expect rate(tab) == "$197.07"
  tab.type("Meal margin", "10")
  expect rate(tab) == "$222.07"

  tab.type("Rooms", "1")
  tab.type("Cleaning each night", "30")
  tab.type("Cleaning checkout extra", "9")
  expect rate(tab) == "$24.50"
  tab.type("Nights", "1")
  expect rate(tab) == "$29.00"
}

test "a mistyped figure is marked, and then put back" {
  tab = open_tab("/")
  for typed in ["", "0", "-3", "2.5", "ten", "10000"] {
    tab.type("Rooms", typed)
    expect tab.count(css("input:invalid")) == 1
    tab.focus("Their offer")
    expect tab.value("Rooms") == "30"
    expect rate(tab) == "$211.07"
  }
}

test "each date has its own lowest rate, and choosing one moves the group" {
  tab = open_tab("/")
  tab.type("Arriving", "2027-02-09")
  expect tab.texts(css("#dates .price > *")).chunks(2).map(it => it.join(", ")) == [
    "$41.37, 14 stays lost",   // Last Saturday is like this one.
    "$84.17, 20 stays lost",   // 10 × 153 + 6 × 260 + 4 × 370 is displaced.
    "$192.65, 33 stays lost",  // 6 × 153 + 6 × 203 + 5 × 370 + 7 × 400 + 9 × 477
    "$211.07, 31 stays lost",
    "$149.50, 24 stays lost",  // 4 × 183 + 8 × 330 + 8 × 400 + 3 × 457 + 547
    "$8.00, nobody lost",
    "$41.37, 14 stays lost",  // 14 × 143, on Saturday
  ]
  expect tab.texts(css("#dates .meets-offer b")) == ["Sat–Sun", "Sun–Mon", "Thu–Fri", "Fri–Sat"]
  expect tab.attribute(css("#dates button:nth-child(2) .bar"), "style") == "--share: 39;"
  expect tab.attribute(css("#dates button:nth-child(2) .offer"), "style") == "--share: 70;"

  tab.click("Sat, Feb 6: $41.37")
  expect tab.value("Arriving") == "2027-02-06"
  expect rate(tab) == "$41.37"
  expect tab.texts(css("#with .days .outside small")) == ["Feb 7"]
}

test "each counteroffer does what it says" {
  tab = open_tab("/")
  tab.type("Arriving", "2027-02-09")
  tab.click("Accept $149 for up to 15 rooms")
  expect rate(tab) == "$146.90"
  expect tab.count(css("#counteroffers")) == 0

  tab.type("Rooms", "16")
  expect rate(tab) == "$150.72"

  tab.type("Rooms", "30")
  tab.click("Accept $149 if they arrive Thu, Feb 11")
  expect tab.texts(css("#offer")) == ["Worth it at $149. You'd be $8,460 better off."]
}

test "with no offer, the cheapest date is suggested" {
  tab = open_tab("/")
  tab.type("Arriving", "2027-02-09")
  tab.type("Their offer", "")
  expect counteroffers(tab) == ["Quote $8 or more if they arrive Thu, Feb 11"]
}

test "what was entered is still there after a reload" {
  tab = open_tab("/")
  tab.type("Arriving", "2027-02-11")
  tab.type("Their offer", "")
  tab.click("Resort")
  before = rate(tab)

  tab.reload()
  expect (tab.value("Arriving"), tab.value("Their offer")) == ("2027-02-11", "")
  expect tab.texts(css("#forecast [aria-pressed=true]")) == ["Resort"]
  expect rate(tab) == before
}

test "two tabs keep each other's changes, and neither can undo the other's" {
  (first, second) = (open_tab("/"), open_tab("/"))
  first.type("Rooms", "15")
  wait(1s)
  second.type("Meal spend", "100")
  wait(1s)
  expect (first.value("Rooms"), first.value("Meal spend")) == ("15", "100.00")
  expect rate(second) == "$132.90"
  expect first.is_disabled("Undo")
}

test "a saved enquiry that breaks a rule is set aside, with a warning" {
  tab = open_tab("/")
  tab.type("Rooms", "15")
  enquiry = saved(tab) else panic("nothing was saved")
  tab.store(:local, "enquiry", enquiry.replace(`"nights":2`, `"nights":99`))
  tab.reload()
  expect tab.has_text(css(".alert"), "couldn't be read")
  expect rate(tab) == "$211.07"
}

test "random use never breaks the page" {
  set_time_limit(120s)
  open_tab("/").run_random_steps(60)
}

test "an offer of exactly a date's lowest rate is enough for that date" {
  tab = open_tab("/")
  tab.type("Arriving", "2027-02-09")
  tab.type("Their offer", "149.50")
  expect tab.is_visible("Accept $149.50 if they arrive Wed, Feb 10")
}

fn is_in_window(tab: BrowserTab, target: Str, width: Int, height: Int) -> Bool {
  box = tab.bounding_box(target)
  box.x >= 0
    and box.y >= 0
    and box.x + box.width <= F64(width)
    and box.y + box.height <= F64(height)
}

test "on a small laptop, the rate is in sight while the forecast is changed" {
  tab = open_tab("/")
  tab.resize(1366, 625)
  tab.click("Clear demand")
  expect is_in_window(tab, css(".dock strong"), 1366, 625)
}

// The sizes are on both sides of where the layout changes.
test "the rate and Undo are in sight at each end of the page, in a window of any size" {
  set_time_limit(120s)
  tab = open_tab("/")
  for width in [320, 960, 961, 1920] {
    for height in [360, 650, 704, 705, 1080] {
      tab.resize(width, height)
      for place in [css("h1"), css("main > footer")] {
        tab.hover(place)
        expect is_in_window(tab, css(".dock strong"), width, height)
        expect is_in_window(tab, "Undo", width, height)
      }
    }
  }
}

test "the rate and Undo stay in sight when every field has a sentence under it" {
  set_time_limit(120s)
  tab = open_tab("/")
  tab.resize(961, 705)
  for field in ["Rooms", "Free rooms", "Their offer", "Meal spend", "Cleaning each night"] {
    tab.type(field, "x")
  }

  for place in [css("h1"), css("#dates h2"), css("main > footer")] {
    tab.hover(place)
    expect is_in_window(tab, css(".dock strong"), 961, 705) and is_in_window(tab, "Undo", 961, 705)
  }
}
