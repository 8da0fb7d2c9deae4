import test_tabs { BrowserTab, css, open_tab }
import ./cells { enter, paste }
import ./helpers { rate }

with test_tabs

test "the charts show each night's guests, without the group and with it" {
  tab = open_tab("/")
  tab.type("Arriving", "2027-02-09")
  expect tab.texts(css("#with .days b")) == ["Sun", "Mon", "Tue", "Wed", "Thu", "Fri", "Sat"]
  expect tab.texts(css("#with .days li:first-child small")) == ["Feb 7"]
  expect tab.texts(css("#without .counts b")) == ["67", "110", "117", "114", "83", "88", "104"]
  expect tab.texts(css("#with .counts b")) == ["67", "104", "120", "120", "76", "88", "104"]
  expect tab.texts(css("#with .full b")) == ["120", "120"]
  expect (tab.count(css("#without .lost")), tab.count(css("#with .lost"))) == (6, 0)
}

test "ribbons are drawn on the right nights, and at the right height" {
  tab = open_tab("/")

  // Tuesday and Wednesday span 1600 to 1800, and the group has rooms 90 to 120 on both.
  expect tab.attribute(css("#with svg"), "viewBox") == "1400 -120 700 120"
  expect tab.attribute(css("#with .group"), "d")
    == "M1613 -90 H1687 C1700 -90 1700 -90 1713 -90 H1787 V-120 H1713 C1700 -120 1700 -120 1687 -120 H1613 Z"

  // The five lost stays from Monday to Wednesday lie on the 104, 90 and 90 rooms that are kept.
  expect tab.attribute(css(`[data-tip="Displaced: 5 rooms for 3 nights, Mon–Wed"]`), "d")
    == "M1513 -104 H1587 C1600 -104 1600 -90 1613 -90 H1687 C1700 -90 1700 -90 1713 -90 H1787 V-95 H1713 C1700 -95 1700 -95 1687 -95 H1613 C1600 -95 1600 -109 1587 -109 H1513 Z"

  thursday = css(`#with .emptied[x="1813"]`)
  expect (tab.attribute(thursday, "y"), tab.attribute(thursday, "height")) == ("-83", "7")
}

test "the week is still drawn when the group doesn't fit" {
  tab = open_tab("/")
  tab.type("Rooms", "500")
  expect tab.texts(css("#without .counts b")) == ["67", "110", "117", "114", "83", "88", "104"]
  expect tab.is_visible("The group doesn't fit. Try fewer rooms, or other dates.")
}

test "a week that's sold out on every night keeps within its rooms" {
  tab = open_tab("/")
  paste(tab, :forecast, 0, 3, "9\t12\t17\t14\t9\t4\t3\n".repeat(7))
  for rooms in ["45", "90", "120"] {
    tab.type("Rooms", rooms)
    expect tab.texts(css(".counts b")).all(it => (it.to_int() else 999) <= 120)
  }

  expect tab.texts(css("#forecast .over")) == List.filled(7, "230")
}

test "a night with fewer rooms is drawn shorter, and exactly full isn't too full" {
  tab = open_tab("/")
  enter(tab, :forecast, 0, 1, "100")
  enter(tab, :forecast, 2, 1, "117")
  expect tab.attribute(css(`#without .capacity[x="1413"]`), "height") == "100"
  expect tab.texts(css("#without .full b")) == ["117"]
  expect tab.count(css("#forecast .over")) == 0
}

// The group takes the whole of a hotel where this many guests come each day, to stay for a week.
fn week_long_stays(rooms: Int, each_day: Int, group_nights: Int) -> BrowserTab {
  tab = open_tab("/")
  paste(tab, :forecast, 0, 1, "{rooms}\t100\t0\t0\t0\t0\t0\t0\t{each_day}\n".repeat(7))
  tab.type("Nights", "{group_nights}")
  tab.type("Rooms", "{rooms}")
  tab
}

fn are_side_by_side(tab: BrowserTab, labels: Str) -> Bool {
  boxes = tab.bounding_boxes(css(labels))
  for i in 1..boxes.size {
    if boxes[i - 1].x + boxes[i - 1].width > boxes[i].x + 0.1 { return false }
  }

  true
}

test "on a phone, a long chart's numbers don't run into each other" {
  tab = week_long_stays(120, 17, 7)
  tab.resize(360, 800)
  expect tab.count(css("#without .counts b")) == 19
  expect are_side_by_side(tab, "#without .counts b")
}

test "no labels overlap, and the page isn't widened, whatever the chart's length and the window's" {
  set_time_limit(120s)

  // Counts of four digits are the widest. These charts have 7, 13 and 19 nights.
  (each_day, nights) = each((0, 1), (1400, 1), (1400, 7))
  tab = week_long_stays(9800, each_day, nights)
  for width in [320, 420, 700, 961, 1100, 1400] {
    tab.resize(width, 800)
    expect not tab.overflows_horizontally(css("html"))
    for labels in [".counts small", ".counts b", ".days b"] {
      expect are_side_by_side(tab, "#with {labels}")
    }

    // A long chart leaves its dates out when it's narrow.
    if tab.is_visible(css("#with .days small")) {
      expect are_side_by_side(tab, "#with .days small")
    }
  }
}

test "a hotel that's equally full every night is drawn so, on each night of the stays that it loses" {
  tab = week_long_stays(120, 17, 7)
  expect tab.texts(css("#without .counts b")) == List.filled(19, "119")
}

fn tip_after(tab: BrowserTab, key: Str) -> Text {
  tab.press(key)
  tab.texts(css("#reading.active")).join("")
}

test "the keyboard can find out how many of a stay's guests are taken" {
  tab = open_tab("/")
  tab.focus("Accept $149 for up to 15 rooms")
  expect tip_after(tab, "tab") == "Either way: 2 rooms for 7 nights, Sun–Sat"
}

// Tips can't be read as a list, so this takes each in turn.
fn tips_on_ribbons(tab: BrowserTab, chart: Str) -> List<Text> {
  List.filled_by(tab.count(css("{chart} .ribbon")), i => {
    tab.attribute(css("{chart} .ribbon:nth-of-type({i + 1})"), "data-tip") else panic("no tip")
  })
}

test "Tab stops once at each chart, and the arrows show each tip that the pointer could" {
  set_time_limit(120s)
  tab = open_tab("/")

  // In so low a window, the keys scroll the page.
  tab.resize(700, 400)
  tab.click(each("City hotel", "Conference"))
  tab.focus(css("#counteroffers button:last-child"))

  for chart in ["#without", "#with"] {
    tips = tips_on_ribbons(tab, chart)
    var seen: List<Text> = [tip_after(tab, "tab")]
    while seen.size < tips.size { seen.push(tip_after(tab, "right")) }
    expect seen == tips
    expect 0 <= tab.bounding_box(css("#reading")).y < 300
    expect tip_after(tab, "left") == tips[tips.size - 2]
  }

  tab.press("tab")
  expect tab.is_focused(css("#dates button:first-child"))

  // With fewer ribbons than the one that was reached, the charts can still be reached.
  tab.click("Clear demand")
  tab.focus(css("#dates button:first-child"))
  expect tip_after(tab, "shift+tab") == "The group: 30 rooms for 2 nights, Tue–Wed"
}

test "a ribbon that runs on past the week is drawn just up to the chart's edge" {
  tab = open_tab("/")
  tab.click("Clear demand")
  paste(tab, :forecast, 6, 4, "10")

  // The week spans 1400 to 2100, and each Saturday's guests stay for Sunday too.
  expect [1, 2].map(i => tab.attribute(css("#without .ribbon:nth-of-type({i})"), "d") else "")
    == ["M1413 0 H1487 V-10 H1413 Z", "M2013 0 H2087 V-10 H2013 Z"]
}

fn booked_tips(tab: BrowserTab, chart: Str) -> List<Text> {
  tips_on_ribbons(tab, chart).filter(tip => tip.starts_with("Already booked"))
}

test "booked stays are kept and drawn as booked, though they're cheaper or even lose money" {
  set_time_limit(120s)
  tab = open_tab("/")
  tab.click("Clear demand")
  tab.type("Capacity every night", "10")
  tab.press("enter")
  enter(tab, :forecast, 1, 5, "10")
  tab.type("Rooms", "2")
  tab.type("Nights", "1")
  expect rate(tab) == "$582.00" and tab.is_visible("Mon, Apr 5: $582.00")

  enter(tab, :booked, 2, 1, "8")
  expect rate(tab) == "$582.00"
  expect tab.texts(css("#changes tbody td"))
    == ["Mon, Apr 5", "Mon Tue Wed", "2 lost", "−$1,134.00"]
  expect tab.texts(css("#dates button:nth-child(3) .price > *")) == ["$15.00", "nobody lost"]

  enter(tab, :forecast, 2, 2, "20")
  expect rate(tab) == "$363.00"
  expect tab.texts(css(".key li:has(.booked)")) == ["Already booked"]
  for chart in ["#without", "#with"] {
    expect booked_tips(tab, chart) == ["Already booked: 8 rooms for 1 night, Tue"]
    expect tab.attribute(css("{chart} .booked"), "d") == "M1613 0 H1687 V-8 H1613 Z"
    expect tab.texts(css("{chart} .counts b"))[2] == "10"
  }

  tab.type("Rooms", "3")
  expect rate(tab) == "No room"
  expect booked_tips(tab, "#without") == ["Already booked: 8 rooms for 1 night, Tue"]
}
