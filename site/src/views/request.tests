import test_tabs { BrowserTab, css, open_blank_tab, open_tab, wait }
import ./cells
import ./helpers { rate, saved }

with test_tabs

const takes_amount = "Enter an amount from 0 to 50,000."
const takes_percent = "Enter a whole number from 0 to 100."
const takes_rooms = "Enter a whole number from 1 to 9,999."
const takes_free = "Enter a whole number from 0 to 99."
const takes_capacity = "Enter a whole number from 0 to 9,999."

fn leave(tab: BrowserTab) { tab.focus("Nights") }

fn sentences(tab: BrowserTab) -> List<Text> { tab.texts(css(".field-error")) }

test "each meal and cleaning figure moves the rate" {
  tab = open_tab("/")
  tab.type("Meal spend", "100")
  expect rate(tab) == "$197.07"
  tab.type("Meal margin", "10")
  expect rate(tab) == "$222.07"

  tab.type("Rooms", "1")
  tab.type("Cleaning each night", "30")
  tab.type("Cleaning checkout extra", "9")
  expect rate(tab) == "$24.50"
  tab.type("Nights", "1")
  expect rate(tab) == "$29.00"
}

test "a mistyped figure is marked, and then put back" {
  tab = open_tab("/")
  for typed in ["", "0", "-3", "2.5", "ten", "10000"] {
    tab.type("Rooms", typed)
    expect tab.count(css("input:invalid")) == 1
    tab.focus("Their offer")
    expect tab.value("Rooms") == "30"
    expect rate(tab) == "$211.07"
  }
}

test "the meal spend is said to be for paying rooms, while there are free ones" {
  hint = `label:has([aria-label="Meal spend"]) small`
  tab = open_tab("/")
  tab.type("Free rooms", "2")
  expect tab.texts(css(hint)) == ["Per paying room, per night"]
  tab.type("Free rooms", "0")
  expect tab.texts(css(hint)) == ["Per room, per night"]
}

test "an amount can have a dollar sign, typed or pasted, and the margin a percent sign" {
  tab = open_tab("/")
  if each(true, false) {
    tab.type("Their offer", "$219")
  } else {
    tab.press_in("Their offer", "ctrl+a")
    tab.paste("Their offer", "$219")
  }

  expect tab.texts(css("#offer")) == ["Worth it at $219. You'd be $476 better off."]
  tab.type("Meal spend", "$80")
  expect rate(tab) == "$204.07"
  tab.type("Meal margin", "40%")
  leave(tab)
  expect rate(tab) == "$200.07"
  expect ["Their offer", "Meal spend", "Meal margin"].map(field => tab.value(field))
    == ["219.00", "80.00", "40"]
  expect sentences(tab) == []
}

test "a refused offer or margin leaves the old one, and a sentence that says what to enter" {
  tab = open_tab("/")
  tab.type("Their offer", "189,50")
  leave(tab)
  expect tab.value("Their offer") == "149.00"
  expect tab.texts(css("#offer")) == ["Not worth it at $149. You'd be $3,724 worse off."]
  expect sentences(tab) == [takes_amount]

  tab.type("Meal margin", "32.5")
  leave(tab)
  expect tab.value("Meal margin") == "35"
  expect rate(tab) == "$211.07"
  expect sentences(tab) == [takes_amount, takes_percent]

  tab.type("Their offer", "")
  leave(tab)
  expect tab.count(css("#offer")) == 0
  expect sentences(tab) == [takes_percent]
}

// `signed` is 12, with any sign that the field takes.
table Box  | label: Str                | signed: Str | too_much: Str | takes: Str {
  rooms    | "Rooms"                   | "12"        | "10000"       | takes_rooms
  free     | "Free rooms"              | "12"        | "100"         | takes_free
  offer    | "Their offer"             | "$12"       | "50000.01"    | takes_amount
  spend    | "Meal spend"              | "$ 12.00"   | "$50,001"     | takes_amount
  margin   | "Meal margin"             | "12 %"      | "101%"        | takes_percent
  nightly  | "Cleaning each night"     | " $12"      | "50001"       | takes_amount
  checkout | "Cleaning checkout extra" | "$12"       | "50001"       | takes_amount
  capacity | "Capacity every night"    | "12"        | "10,000"      | takes_capacity
}

fn enter(tab: BrowserTab, box: Box, text: Str) {
  tab.type(box.label, text)
  leave(tab)
}

// The sentence that's in the field's own label.
fn sentence_by(tab: BrowserTab, box: Box) -> List<Text> {
  tab.texts(css(`label:has([aria-label="` + box.label + `"]) .field-error`))
}

test "these tests know every field that a figure can be typed in" {
  expect open_tab("/").count(css("input:not([type=range], [type=date])")) == Box.all.size
}

test "in any field, a figure means the same with its sign as without" {
  set_time_limit(120s)
  (plain, signed) = (open_tab("/"), open_tab("/", browser: "other"))
  for box in Box.all {
    before = saved(plain)
    enter(plain, box, "12")
    enter(signed, box, box.signed)
    expect saved(signed) == saved(plain) and saved(plain) != before
  }
}

test "in any field, a refused figure changes nothing, and the field says what it takes" {
  set_time_limit(120s)
  box = each(Box.all)
  tab = open_tab("/")
  enter(tab, box, "17")
  before = saved(tab)

  // Most of these begin with a figure that the field would take.
  for text in ["18,50", "2.505", box.too_much, "-3", "$", "%", "$5%", "ten", ""] {
    if text == "" and box == :offer { continue }
    tab.type(box.label, text)
    expect saved(tab) == before
    leave(tab)
    expect saved(tab) == before and tab.value(box.label).to_float() == 17.0
    expect sentence_by(tab, box) == [box.takes] and sentences(tab).size == 1
  }

  enter(tab, box, "16")
  expect saved(tab) != before and sentences(tab) == []
}

test "the figure that stands is the one from before the typing, which Enter also ends" {
  tab = open_tab("/")
  tab.type("Their offer", "200")
  wait(5s)
  tab.type("Their offer", "")
  enter(tab, :offer, "2oo")
  expect tab.value("Their offer") == "149.00"

  tab.type("Their offer", "200")
  tab.press("enter")
  enter(tab, :offer, "2oo")
  expect tab.value("Their offer") == "200.00"

  enter(tab, :offer, "")
  enter(tab, :offer, "189,50")
  expect tab.value("Their offer") == "" and tab.count(css("#offer")) == 0
}

test "a sentence outlasts everything but typing in its field, and a reload" {
  set_time_limit(120s)
  tab = open_tab("/")
  for box in Box.all { enter(tab, box, "1x") }
  expect tab.is_disabled("Undo")

  tab.type("Size of the group", "15")
  tab.click("Resort")
  tab.click("Undo")
  open_tab("/").type("Nights", "3")
  wait(1m)
  expect tab.value("Nights") == "3"
  expect Box.all.all(box => sentence_by(tab, box) == [box.takes])

  tab.type("Capacity every night", "9")
  expect sentence_by(tab, :capacity) == [] and sentences(tab).size == Box.all.size - 1
  tab.reload()
  expect sentences(tab) == []
}

test "an amount is read by the browser's language, with a dollar sign or without" {
  set_time_limit(120s)
  (language, with_comma, thousand) =
    each(("en-US", "149.00", "1200.00"), ("de", "189.50", "149.00"))
  sign = each("", "$")
  tab = open_blank_tab()
  tab.set_language(language)
  tab.visit("/")
  for (text, offer) in [
    ("189,50", with_comma),
    ("1,200", thousand),
    ("1.200", "149.00"),
    ("١٢٫٥", "12.50"),
  ] {
    enter(tab, :offer, "149")
    enter(tab, :offer, sign + text)
    tab.reload()
    expect tab.value("Their offer") == offer
  }
}

test "in German, a field takes a decimal comma, and a grid still takes a point" {
  tab = open_blank_tab()
  tab.set_language("de")
  tab.visit("/")
  enter(tab, :spend, "89,50")
  expect rate(tab) == "$200.75"

  cells.enter(tab, :forecast, 2, 2, "289,50")
  expect cells.news(tab, :forecast) == "Rate: {takes_amount}"
  tab.press("escape")
  expect rate(tab) == "$200.75"

  cells.enter(tab, :forecast, 2, 2, "1,189.50")
  expect rate(tab) == "$628.47"
  enter(tab, :offer, "1,189.50")
  expect tab.value("Their offer") == "149.00" and sentences(tab) == [takes_amount]
}

test "while the nights differ, the capacity may be left empty" {
  tab = open_tab("/")
  cells.enter(tab, :forecast, 2, 1, "100")
  before = saved(tab)
  tab.type("Capacity every night", "9x")
  expect sentences(tab) == [takes_capacity]
  enter(tab, :capacity, "")
  expect saved(tab) == before and sentences(tab) == []
}
