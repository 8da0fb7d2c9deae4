import ./fixtures { empty_week, group_of, monday, saturday, sunday, tuesday, week_with }

test "in empty rooms, a group only has to pay for its cleaning" {
  expect Market(empty_week()).quote(group_of(tuesday, 2, 10)).lowest_rate == 12_50
}

test "the rate covers the lost stays and the cleaning, less the profit on meals" {
  group = Group { ..group_of(tuesday, 2, 4), meals: 50, meal_margin: 30 }
  quote = Market(week_with([(monday, 4, 9)])).quote(group)

  // Three stays of 585 are lost. Cleaning is 4 × 25, and meals leave 8 × 15.
  expect quote.needed() == 1755_00 + 100_00 - 120_00
  expect quote.lowest_rate == 216_88
  expect (quote.gain_at(216_87), quote.gain_at(216_88)) == (-4, 4)
}

test "a fraction of a cent is rounded in the hotel's favor" {
  group = Group { ..group_of(tuesday, 1, 1), meals: 0.01, meal_margin: 99 }
  expect Market(empty_week()).quote(group).lowest_rate == 15_00
}

test "the rate is never below zero, however much the group eats" {
  group = Group { ..group_of(tuesday, 1, 2), meals: 500, meal_margin: 50 }
  quote = Market(empty_week()).quote(group)
  expect (quote.lowest_rate, quote.gain_at(0)) == (0, 470_00)
}

test "a refusal names the night that's short, even if it's in the next week" {
  var hotel = empty_week()
  hotel.days[sunday].rooms = 3
  market = Market(hotel)
  expect market.answer(group_of(saturday, 2, 3)) is :quoted(_)
  expect market.answer(group_of(saturday, 1, 4)) is :quoted(_)
  expect market.answer(group_of(saturday, 2, 4))
    == :refused(NoRoom { night: first_night + 7, rooms: 3 })
}
