import test_tabs { css, open_tab, wait }
import ./cells { figures, type_in }

with test_tabs

test "Undo brings back a week that was cleared, and Redo clears it again" {
  tab = open_tab("/")
  expect tab.is_disabled("Undo") and tab.is_disabled("Redo")

  tab.click("Clear demand")
  expect tab.texts(css(".dock strong")) == ["$8.00"]
  tab.click("Undo")
  expect tab.texts(css(".dock strong")) == ["$211.07"]

  wait(1s)
  expect tab.is_disabled("Undo")
  tab.click("Redo")
  expect tab.texts(css(".dock strong")) == ["$8.00"]
}

test "a burst of typing is one step, and a new change ends Redo" {
  tab = open_tab("/")
  tab.type("Rooms", "4")
  tab.type("Rooms", "45")
  wait(1s)
  tab.type("Nights", "3")
  tab.click("Undo")
  expect (tab.value("Rooms"), tab.value("Nights")) == ("45", "2")
  tab.click("Undo")
  expect tab.value("Rooms") == "30"

  tab.type("Size of the group", "15")
  expect tab.is_disabled("Redo")
  expect tab.texts(css(".dock strong")) == ["$146.90"]
}

test "Undo brings back a figure that was typed just before its week was replaced" {
  tab = open_tab("/")
  type_in(tab, 2, 3, "55")
  tab.click("Resort")
  tab.click("Undo")
  expect figures(tab)[2][..3] == ["120", "$239", "55"]
}
