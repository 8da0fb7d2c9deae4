// The page as a whole: README.md's example, what's saved, hard use, and what stays in sight.
import test_tabs { BrowserTab, css, open_tab, wait }
import ./views/cells { arrivals, cell, paste }
import ./views/helpers { counteroffers, press_keys, rate, saved, sum_lines }

with test_tabs

// These are each day of a week, and days whose example falls at a year's end and on a leap day.
test "README.md's example runs as shown, whatever the date" {
  wait(24h * each(0, 1, 2, 3, 4, 5, 6, 268, 330))
  tab = open_tab("/")
  tab.click("Clear demand")
  tab.click(cell(:forecast, 1, 5))
  press_keys(tab, "1 1 0 enter")
  expect rate(tab) == "$197.00"
  expect tab.texts(css("#offer")) == ["Not worth it at $149. You'd be $2,880 worse off."]
  expect tab.has_text(css("#summary"), "displaces 20 stays")
  expect sum_lines(tab)[3..] == [
    "Displaced profit: $11,340.00",
    "Cleaning the group's rooms: $1,740.00",
    "Profit on their meals: −$1,260.00",
    "Their rooms must bring in: $11,820.00",
    "Spread over 60 room nights: $197.00",
  ]

  [date, size] = counteroffers(tab) else panic("there should be two buttons")
  expect date.starts_with("Accept $149 if they arrive Thu")
  expect size == "Accept $149 for up to 19 rooms"
  tab.click(date)
  expect rate(tab) == "$8.00" and tab.has_text(css("#summary"), "displaces nobody")
}

test "what was entered is still there after a reload" {
  tab = open_tab("/")
  tab.type("Arriving", "2027-02-11")
  tab.type("Their offer", "")
  tab.click("Resort")
  before = rate(tab)

  tab.reload()
  expect (tab.value("Arriving"), tab.value("Their offer")) == ("2027-02-11", "")
  expect tab.texts(css("#forecast [aria-pressed=true]")) == ["Resort"]
  expect rate(tab) == before
}

test "two tabs keep each other's changes, and neither can undo the other's" {
  (first, second) = (open_tab("/"), open_tab("/"))
  first.type("Rooms", "15")
  wait(1s)
  second.type("Meal spend", "100")
  wait(1s)
  expect (first.value("Rooms"), first.value("Meal spend")) == ("15", "100.00")
  expect rate(second) == "$132.90"
  expect first.is_disabled("Undo")
}

test "a saved enquiry that breaks a rule is set aside, with a warning" {
  tab = open_tab("/")
  tab.type("Rooms", "15")
  enquiry = saved(tab) else panic("nothing was saved")
  tab.store(:local, "enquiry", enquiry.replace(`"nights":2`, `"nights":99`))
  tab.reload()
  expect tab.has_text(css(".alert"), "couldn't be read")
  expect rate(tab) == "$211.07"
}

// This is what the page saved before it had bookings.
const saved_before_bookings = `{"sunday":"2027-04-04","week":{"days":[`
  + `{"rooms":130,"rate":129.00,"arrivals":[12,6,9,12,8,0,2]},`
  + `{"rooms":130,"rate":189.00,"arrivals":[10,5,33,20,3,0,0]},`
  + `{"rooms":130,"rate":239.00,"arrivals":[6,8,7,4,0,0,0]},`
  + `{"rooms":130,"rate":219.00,"arrivals":[4,8,3,2,0,0,0]},`
  + `{"rooms":130,"rate":169.00,"arrivals":[8,6,10,2,0,0,0]},`
  + `{"rooms":130,"rate":149.00,"arrivals":[12,38,6,0,0,0,0]},`
  + `{"rooms":130,"rate":179.00,"arrivals":[34,8,2,0,0,0,0]}],`
  + `"cleaning":{"nightly":22.00,"checkout":14.00}},`
  + `"group":{"arrival":2,"nights":2,"rooms":30,"meals":60.00,"meal_margin":35},"offer":149.00}`

test "a week that was saved before there were bookings opens with none" {
  no_rooms = List<Text>.filled(49, "0")
  tab = open_tab("/")
  tab.store(:local, "enquiry", saved_before_bookings)
  tab.reload()
  expect tab.count(css(".alert")) == 0
  expect arrivals(tab, :booked) == no_rooms and rate(tab) == "$118.14"

  paste(tab, :booked, 2, 1, "6\t8\t7\n4\t\t\n")
  expect arrivals(tab, :booked)[14..28].join(" ") == "6 8 7 0 0 0 0 4 0 0 0 0 0 0"
  tab.click("Undo")
  expect arrivals(tab, :booked) == no_rooms and rate(tab) == "$118.14" and tab.is_disabled("Undo")
}

// This is what the page saved before it had free rooms.
const saved_before_free_rooms = `{"sunday":"2027-04-04","week":{"days":[`
  + `{"rooms":130,"rate":129.00,"arrivals":[12,6,9,12,8,0,2],"booked":[0,0,0,0,0,0,0]},`
  + `{"rooms":130,"rate":189.00,"arrivals":[10,5,33,20,3,0,0],"booked":[0,0,0,0,0,0,0]},`
  + `{"rooms":130,"rate":239.00,"arrivals":[6,8,7,4,0,0,0],"booked":[0,0,0,0,0,0,0]},`
  + `{"rooms":130,"rate":219.00,"arrivals":[4,8,3,2,0,0,0],"booked":[0,0,0,0,0,0,0]},`
  + `{"rooms":130,"rate":169.00,"arrivals":[8,6,10,2,0,0,0],"booked":[0,0,0,0,0,0,0]},`
  + `{"rooms":130,"rate":149.00,"arrivals":[12,38,6,0,0,0,0],"booked":[0,0,0,0,0,0,0]},`
  + `{"rooms":130,"rate":179.00,"arrivals":[34,8,2,0,0,0,0],"booked":[0,0,0,0,0,0,0]}],`
  + `"cleaning":{"nightly":22.00,"checkout":14.00}},`
  + `"group":{"arrival":2,"nights":2,"rooms":30,"meals":60.00,"meal_margin":35},`
  + `"offer":149.00,"booked_in":null}`

test "a week that was saved before there were free rooms opens with none, and Undo goes back to it" {
  tab = open_tab("/")
  tab.store(:local, "enquiry", saved_before_free_rooms)
  tab.reload()
  expect tab.count(css(".alert")) == 0
  expect tab.value("Free rooms") == "0" and rate(tab) == "$118.14"

  tab.type("Free rooms", "2")
  expect rate(tab) == "$138.30"
  expect tab.texts(css("#offer")) == ["Worth it at $149. You'd be $642 better off."]

  tab.click("Undo")
  expect tab.value("Free rooms") == "0" and tab.is_disabled("Undo")
  expect rate(tab) == "$118.14" and tab.texts(css(".rate span")) == ["per room, per night"]
}

test "the largest figures still give an exact answer" {
  tab = open_tab("/")
  paste(tab, :forecast, 0, 1, "9999\t50000{"\t9999".repeat(7)}\n".repeat(7))
  tab.type("Cleaning checkout extra", "0")
  tab.type("Nights", "7")
  tab.type("Rooms", "9999")

  // Every room night is displaced, so the group has to match the rate, less 21 from its meals.
  expect rate(tab) == "$49,979.00"
}

test "random use never breaks the page" {
  set_time_limit(120s)
  open_tab("/").run_random_steps(60)
}

fn is_in_window(tab: BrowserTab, target: Str, width: Int, height: Int) -> Bool {
  box = tab.bounding_box(target)
  box.x >= 0
    and box.y >= 0
    and box.x + box.width <= F64(width)
    and box.y + box.height <= F64(height)
}

test "on a small laptop, the rate is in sight while the forecast is changed" {
  tab = open_tab("/")
  tab.resize(1366, 625)
  tab.click("Clear demand")
  expect is_in_window(tab, css(".dock strong"), 1366, 625)
}

// The sizes are on both sides of where the layout changes.
test "the rate and Undo are in sight at each end of the page, in a window of any size" {
  set_time_limit(120s)
  tab = open_tab("/")
  for width in [320, 960, 961, 1920] {
    for height in [360, 650, 704, 705, 1080] {
      tab.resize(width, height)
      for place in [css("h1"), css("main > footer")] {
        tab.hover(place)
        expect is_in_window(tab, css(".dock strong"), width, height)
        expect is_in_window(tab, "Undo", width, height)
      }
    }
  }
}

test "the rate and Undo stay in sight when every field has a sentence under it" {
  set_time_limit(120s)
  tab = open_tab("/")
  tab.resize(961, 705)
  for field in ["Rooms", "Free rooms", "Their offer", "Meal spend", "Cleaning each night"] {
    tab.type(field, "x")
  }

  for place in [css("h1"), css("#dates h2"), css("main > footer")] {
    tab.hover(place)
    expect is_in_window(tab, css(".dock strong"), 961, 705) and is_in_window(tab, "Undo", 961, 705)
  }
}
