import test_tabs { BrowserTab, css, open_tab, wait }
import ./cells { cell, figures, paste, type_in }
import ./helpers { open_phone, saved }

with test_tabs

test "Undo brings back a week that was cleared, and Redo clears it again" {
  tab = open_tab("/")
  expect tab.is_disabled("Undo") and tab.is_disabled("Redo")

  tab.click("Clear demand")
  expect tab.texts(css(".dock strong")) == ["$8.00"]
  tab.click("Undo")
  expect tab.texts(css(".dock strong")) == ["$211.07"]

  wait(1s)
  expect tab.is_disabled("Undo")
  tab.click("Redo")
  expect tab.texts(css(".dock strong")) == ["$8.00"]
}

test "a burst of typing is one step, and a new change ends Redo" {
  tab = open_tab("/")
  tab.type("Rooms", "4")
  tab.type("Rooms", "45")
  wait(1s)
  tab.type("Nights", "3")
  tab.click("Undo")
  expect (tab.value("Rooms"), tab.value("Nights")) == ("45", "2")
  tab.click("Undo")
  expect tab.value("Rooms") == "30"

  tab.type("Size of the group", "15")
  expect tab.is_disabled("Redo")
  expect tab.texts(css(".dock strong")) == ["$146.90"]
}

test "Undo brings back a figure that was typed just before its week was replaced" {
  tab = open_tab("/")
  type_in(tab, :forecast, 2, 3, "55")
  tab.click("Resort")
  tab.click("Replace it")
  tab.click("Undo")
  expect figures(tab)[2][..3] == ["120", "$239", "55"]
}

type Step = rooms | offer | cell | capacity | paste | example | clearing | date

// A field is left as it is after its last key, so its figure may only be taken at the next step.
fn take_step(tab: BrowserTab, step: Step) {
  match step {
    :rooms => tab.type("Rooms", "45")
    :offer => tab.type("Their offer", "175")
    :cell => type_in(tab, :forecast, 2, 3, "55")
    :capacity => tab.type("Capacity every night", "90")
    :paste => paste(tab, :forecast, 2, 3, "1\t2")
    :example => tab.click("Resort")
    :clearing => tab.click("Clear demand")
    :date => tab.click(css("#dates button:first-child"))
  }

  if tab.is_visible("Replace it") { tab.click("Replace it") }
}

test "Undo takes back just the last thing that was done, however soon it followed another" {
  set_time_limit(120s)
  first = each(Step.all)
  tab = open_tab("/")
  take_step(tab, first)
  tab.focus("Nights")
  after_first = saved(tab) else panic("nothing was saved")

  for second in Step.all {
    if second == first { continue }
    tab.click("Undo")
    expect tab.is_disabled("Undo")
    take_step(tab, first)
    take_step(tab, second)
    tab.focus("Nights")
    tab.click("Undo")
    expect saved(tab) == after_first
  }
}

test "on a phone, the tap that leaves a cell and presses a button is two steps" {
  tab = open_phone(width: each(390, 1280))
  tab.tap(cell(:forecast, 2, 3))
  tab.type(css("#forecast td input"), "55")
  tab.tap("Clear demand")
  tab.tap("Replace it")
  tab.tap("Undo")
  expect figures(tab)[2][2] == "55"
}
