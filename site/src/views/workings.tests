// The opening example's lost stays are worked out in changes.tests.
import test_tabs { css, open_tab }
import ./helpers { rate, sum_lines }

with test_tabs

test "the workings add up to the rate" {
  tab = open_tab("/")
  expect sum_lines(tab) == [
    "Lost on the group's nights: $11,709.00",  // 27 × 239 + 24 × 219
    "Lost on either side: $2,317.00",          // 6 × 189 + 7 × 169
    "Cleaning saved: −$1,842.00",              // 64 × 22 + 31 × 14
    "Displaced profit: $12,184.00",
    "Cleaning the group's rooms: $1,740.00",
    "Profit on their meals: −$1,260.00",
    "Their rooms must bring in: $12,664.00",
    "Spread over 60 room nights: $211.07",
  ]

  tab.type("Rooms", "1")
  expect tab.texts(css("#workings .answer *")) == ["Spread over 2 room nights", "$8.00"]

  tab.type("Rooms", "30")
  tab.type("Meal spend", "1000")
  expect tab.texts(css("#workings .answer *")) == ["Their meals cover it all", "$0.00"]
}

test "what's won back from guests who now fit comes off the displaced profit" {
  tab = open_tab("/")
  tab.click("Conference")
  expect sum_lines(tab)[..5] == [
    "Lost on the group's nights: $17,640.00",
    "Lost on either side: $7,890.00",
    "Won back from guests who now fit: −$5,580.00",
    "Cleaning saved: −$1,680.00",
    "Displaced profit: $18,270.00",
  ]
  expect rate(tab) == "$312.50"
}
