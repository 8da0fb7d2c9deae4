import time { Date }
import ./examples { Example, first_enquiry }
import ./fixtures {
  Handful, booking, empty_week, friday, group_of, monday, saturday, sunday, tuesday, wednesday,
  week_with,
}
import ./plans { Stay }

test "in empty rooms, a group only has to pay for its cleaning" {
  expect Market(empty_week()).quote(group_of(tuesday, 2, 10)).lowest_rate == 12_50
}

test "the rate covers the lost stays and the cleaning, less the profit on meals" {
  group = Group { ..group_of(tuesday, 2, 4), meals: 50, meal_margin: 30 }
  quote = Market(week_with([(monday, 4, 9)])).quote(group)

  // Three stays of 585 are lost. Cleaning is 4 × 25, and meals leave 8 × 15.
  expect quote.needed() == 1755_00 + 100_00 - 120_00
  expect quote.lowest_rate == 216_88
  expect (quote.gain_at(216_87), quote.gain_at(216_88)) == (-4, 4)
}

test "free rooms displace guests and are cleaned, but pay for nothing and eat nothing" {
  group = Group { ..group_of(tuesday, 2, 3, free_rooms: 1), meals: 50, meal_margin: 30 }
  quote = Market(week_with([(monday, 4, 9)])).quote(group)

  // Three stays of 585 are lost. Cleaning is 4 × 25, and meals leave 6 × 15.
  expect (quote.displaced.cost, quote.cleaning, quote.meal_profit) == (1755_00, 100_00, 90_00)
  expect quote.lowest_rate == 294_17
  expect (quote.gain_at(294_16), quote.gain_at(294_17)) == (-4, 2)
}

test "free rooms need room too, even beside the largest group in the largest hotel" {
  var hotel = empty_week()
  hotel.set_rooms(9999)
  market = Market(hotel)
  expect market.quote(group_of(tuesday, 1, 9900, free_rooms: 99)).lowest_rate == 15_15
  expect market.answer(group_of(tuesday, 1, each(9901, 9999), free_rooms: 99))
    == :refused(NoRoom { night: first_night + tuesday, rooms: 9999 })
}

test "a fraction of a cent is rounded in the hotel's favor" {
  group = Group { ..group_of(tuesday, 1, 1), meals: 0.01, meal_margin: 99 }
  expect Market(empty_week()).quote(group).lowest_rate == 15_00
}

test "the rate is never below zero, however much the group eats" {
  group = Group { ..group_of(tuesday, 1, 2), meals: 500, meal_margin: 50 }
  quote = Market(empty_week()).quote(group)
  expect (quote.lowest_rate, quote.gain_at(0)) == (0, 470_00)
}

test "a refusal names the night that's short, even if it's in the next week" {
  var hotel = empty_week()
  hotel.days[sunday].rooms = 3
  market = Market(hotel)
  expect market.answer(group_of(saturday, 2, 3)) is :quoted(_)
  expect market.answer(group_of(saturday, 1, 4)) is :quoted(_)
  expect market.answer(group_of(saturday, 2, 4))
    == :refused(NoRoom { night: first_night + 7, rooms: 3 })
}

test "as the cheap stays are booked, a group displaces dearer ones, until there's no room" {
  hotel = week_with([(monday, 4, 6), (tuesday, 1, 4)])
  group = group_of(tuesday, 1, 2)

  // Tuesday's own stays leave 185 each, and Monday's leave 585.
  for (booked, cost) in [(2, 2 * 185_00), (3, 185_00 + 585_00), (4, 2 * 585_00)] {
    expect Market(booking(hotel, [(tuesday, 1, booked)])).quote(group).displaced.cost == cost
  }

  expect Market(booking(hotel, [(tuesday, 1, 4), (monday, 4, 5)])).answer(group)
    == :refused(NoRoom { night: first_night + tuesday, rooms: 10, booked: 9 })
}

test "there's no market for a week that's overbooked" {
  expect market_for(booking(empty_week(), [(saturday, 7, 10)])) is not none
  expect market_for(booking(empty_week(), [(saturday, 7, 10), (friday, 1, 1)])) is none
}

// Ten rooms at $100 a night, which cost nothing to clean.
fn flat_week(demand: [(Int, Int, Int)]) -> Week {
  var hotel = week_with(demand)
  for edit day in hotel.days { day.rate = 100 }
  hotel.cleaning = Cleaning { nightly: 0, checkout: 0 }
  hotel
}

// What the group would displace, if the week had this many copies on each side.
fn cost_with_copies(hotel: Week, group: Group, copies: Int) -> Cents {
  weeks = 2 * copies + 1
  first_week = hotel.stays().filter(it => it.arrival < 7)
  var stays = List<Stay>()
  for week in 0..weeks {
    for stay in first_week {
      stays.push(Stay { ..stay, arrival: Night(stay.arrival + 7 * week) })
    }
  }

  rooms = List.filled_by(7 * weeks + 6, night => hotel.days[night % 7].rooms)
  block = Block {
    arrival: Night(7 * copies + group.arrival),
    nights: group.nights,
    rooms: group.rooms,
  }

  Outlook(stays, rooms).displace(block).cost
}

test "a lost stay isn't made up for by a guest who only fits because the calendar starts empty" {
  hotel = flat_week([(wednesday, 3, 10), (friday, 7, 10)])
  quote = Market(hotel).quote(group_of(sunday, 1, 1))

  // One of last Friday's stays of 700 is lost. Last Wednesday's guests still don't fit, since those
  // of the Friday before have the rooms.
  expect quote.lowest_rate == 700_00
  expect quote.displaced.gained_stays() == 0
}

test "a night that's empty week after week costs a group nothing" {
  hotel = flat_week([(sunday, 4, 10), (tuesday, 6, 10), (saturday, 3, 10)])

  // Tuesday's guests are best, and leave on Monday morning.
  expect Market(hotel).quote(group_of(monday, 1, 1)).lowest_rate == 0
}

test "more copies of the week wouldn't change the examples' rates, even with twice the demand" {
  var hotel = Week {
    days: each(Example.all).days(),
    cleaning: Cleaning { nightly: 22, checkout: 14 },
  }

  times = each(1, 2)
  for edit day in hotel.days {
    for edit wanted in day.arrivals { wanted *= times }
  }

  group = group_of(each(0..7), 2, 30)
  expect Market(hotel).quote(group).displaced.cost == cost_with_copies(hotel, group, 5)
}

test "more demand for week-long stays doesn't lower a sold-out hotel's rate" {
  (wanted, rate) = each((17, 542_09), (18, 560_50), (20, 560_50), (25, 560_50))
  var opening = first_enquiry(Date { year: 2027, month: 3, day: 1 })
  for edit day in opening.week.days { day.arrivals = [0, 0, 0, 0, 0, 0, wanted] }
  expect Market(opening.week).quote(opening.group).lowest_rate == rate
}

test "where week-long stays sell the hotel out, a group pays at least the going rate" (
  changeover: Weekday,
  others: [(Weekday, Handful); 3],
  request: (Weekday, Nights, Handful),
) {
  hotel = flat_week(others.map(it => (Int(it.0), 7, Int(it.1))) + [(Int(changeover), 7, 10)])
  expect Market(hotel).quote(group_of(request.0, request.1, request.2)).lowest_rate >= 100_00
}

test "a lost stay isn't made up for on the calendar's first nights" {
  (hotel, group) = (flat_week([(sunday, 4, 10), (monday, 7, 10)]), group_of(sunday, 1, 1))

  // It would be 600 if Monday's stay of 700 gave way to Sunday's of 400 in both earlier weeks. But
  // that takes a room on the calendar's first Sunday, which is only unsold because nobody came
  // before.
  expect Market(hotel).quote(group).lowest_rate == 700_00
  expect [2, 3, 4].all(copies => cost_with_copies(hotel, group, copies) == 700_00)
}

// README.md gives this limit, and these examples of it.
test "where long stays compete for the whole hotel, more copies can still move a rate either way" {
  (demand, rate, rate_with_more) = each(
    ([(monday, 5), (tuesday, 7), (saturday, 6)], 301_50, 560_50),
    ([(wednesday, 6), (friday, 5), (saturday, 6)], 497_00, 161_50),
  )

  var opening = first_enquiry(Date { year: 2027, month: 3, day: 1 })
  for edit day in opening.week.days { day.arrivals = [0; 7] }
  for (weekday, nights) in demand { opening.week.days[weekday].arrivals[nights - 1] = 120 }
  expect Market(opening.week).quote(opening.group).lowest_rate == rate

  // The group has 60 room nights, and its own costs come to 8 for each.
  expect cost_with_copies(opening.week, opening.group, 3) == 60 * (rate_with_more - 8_00)
}
