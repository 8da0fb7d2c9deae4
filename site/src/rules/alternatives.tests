import ./fixtures { Crowd, Handful, friday, group_of, monday, tuesday, wednesday, week_with }
import ./limits { Money, Nights, Percent, Price }
import ./week { Cleaning, Weekday }

// So many days after a Sunday.
fn day(days: Int) -> Date { Date { year: 2027, month: 2, day: 7 + days } }

test "each date has its own rate, or none if the group doesn't fit" {
  var hotel = week_with([(monday, 2, 10)])
  hotel.days[friday].rooms = 1
  options = dates(Market(hotel), group_of(tuesday, 1, 2), List.filled_by(7, day))
  expect options.map(it => it.rate else -1) == [15_00, 300_00, 300_00, 15_00, 15_00, -1, 15_00]
  expect options.map(it => it.lost_stays) == [0, 2, 2, 0, 0, 0, 0]

  other_weeks = dates(Market(hotel), group_of(tuesday, 1, 2), [day(-2), day(-1), day(8)])
  expect other_weeks.map(it => it.rate else -1) == [-1, 15_00, 300_00]
}

// A rate of -1 stands for a date on which the group doesn't fit.
fn suggested(rates: [Int], asked: Weekday, offer: Cents?) -> Int? {
  options = List.filled_by(7, arrival => {
    DateOption { date: day(arrival), rate: if rates[arrival] < 0 { none } else { rates[arrival] } }
  })

  better_date(options, day(asked), offer).map(it => days_between(day(0), it.date))
}

test "the nearest date that meets the offer is suggested, or else the cheapest" {
  rates = [50, 90, 200, 100, 80, -1, 20]
  expect suggested(rates, asked: 2, offer: 200) is none
  expect suggested(rates, asked: 2, offer: 100) == 1
  expect suggested(rates, asked: 2, offer: 80) == 0
  expect suggested(rates, asked: 2, offer: 10) == 6
  expect suggested(rates, asked: 2, offer: none) == 6
  expect suggested(rates, asked: 5, offer: 100) == 6
  expect suggested([9; 7], asked: 2, offer: none) is none
  expect suggested([-1; 7], asked: 2, offer: 100) is none
}

test "of two dates that are equally near, the cheaper is suggested, and then the earlier" {
  expect suggested([1, 1, 90, 200, 80, 1, 1], asked: 3, offer: 100) == 4
  expect suggested([1, 1, 80, 200, 90, 1, 1], asked: 3, offer: 100) == 2
  expect suggested([1, 1, 90, 200, 90, 1, 1], asked: 3, offer: 100) == 2
  expect suggested([5, 5, 90, 200, 90, 5, 5], asked: 3, offer: none) == 1
}

test "the size that's offered counts the meals, and stops at the smallest night" {
  var hotel = week_with([(tuesday, 1, 8)])
  hotel.days[wednesday].rooms = 6
  (market, fasting) = (Market(hotel), group_of(tuesday, 2, 9))
  dining = Group { ..fasting, meals: 100, meal_margin: 20 }

  // A room costs 25 to clean, and its meals leave 40. Each after the second displaces 185.
  expect most_rooms(market, fasting, 12_49) is none
  expect most_rooms(market, fasting, 40_00) == 2
  expect most_rooms(market, dining, 40_00) == 4
  expect most_rooms(market, dining, 1000_00) == 6
}

test "a group can be too small to carry its free rooms, as well as too large" {
  market = Market(week_with([(tuesday, 1, 4)]))
  group = group_of(tuesday, 1, 12, free_rooms: 2)

  // A room costs 15 to clean, and each paying room after the fourth displaces 185. So the rates
  // from one room to five are 45, 30, 25, 22.50 and 58, and there's no room for nine.
  expect smaller_sizes(market, group, 22_49) is none
  expect smaller_sizes(market, group, 22_50) == Sizes { fewest: 4, most: 4 }
  expect smaller_sizes(market, group, 44_99) == Sizes { fewest: 2, most: 4 }
  expect smaller_sizes(market, group, 45_00) == Sizes { fewest: 1, most: 4 }
  expect smaller_sizes(market, group, 1000_00) == Sizes { fewest: 1, most: 8 }
  expect smaller_sizes(market, Group { ..group, rooms: 4 }, 22_50) is none
  expect smaller_sizes(market, Group { ..group, free_rooms: 10 }, 1000_00) is none
}

test "a size is found even if each paying room adds only a hundredth of a cent" {
  var hotel = week_with([])
  hotel.set_rooms(9999)
  hotel.cleaning = Cleaning { nightly: 0.01, checkout: 0 }
  group = Group { ..group_of(tuesday, 1, 9999, free_rooms: 99), meals: 0.01, meal_margin: 1 }
  expect smaller_sizes(Market(hotel), group, 1) == Sizes { fewest: 9900, most: 9900 }
}

// Most generated figures would be far apart, so these types keep them close enough to compete.
type Few = Int where 1 <= it <= 12
type Dollars = Int where 0 <= it <= 150

// The quote for each smaller group that fits, from the smallest up.
fn smaller_quotes(market: Market, group: Group) -> List<Quote> {
  var quotes = List<Quote>()
  for rooms in 1..group.rooms {
    if market.answer(Group { ..group, rooms }) is :quoted(quote) { quotes.push(quote) }
  }

  quotes
}

// At each offer, halving finds just the sizes that trying every one does.
fn expect_right_sizes(market: Market, group: Group, offers: [Cents]) {
  quotes = smaller_quotes(market, group)
  for offer in offers {
    expect quotes.all(it => (it.lowest_rate <= offer) == (it.gain_at(offer) >= 0))

    var found = List<Int>()
    if smaller_sizes(market, group, offer) is some(sizes) {
      expect sizes.fewest <= sizes.most and (sizes.fewest == 1 or group.free_rooms > 0)
      for rooms in sizes.fewest..=sizes.most { found.push(rooms) }
    }

    expect found == quotes.filter(it => it.lowest_rate <= offer).map(it => Int(it.group.rooms))
  }
}

// An offer of one size's own rate, or a cent less, is where a slip would show.
fn offers_around(market: Market, group: Group, rooms: GroupRooms) -> List<Cents> {
  :quoted(quote) = market.answer(Group { ..group, rooms }) else return [1000_00, 999_99]
  [quote.lowest_rate, max(0, quote.lowest_rate - 1)]
}

test "halving finds the same sizes as trying every one" (
  demand: List<(Weekday, Nights, Few)>,
  arrival: Weekday,
  nights: Nights,
  rooms: Few,
  dollars: u8,
) {
  market = Market(week_with(demand.map(it => (Int(it.0), Int(it.1), Int(it.2)))))
  expect_right_sizes(market, group_of(arrival, nights, rooms), [Int(dollars) * 100])
}

test "the sizes are right with meals and uneven capacity" (
  demand: [(Weekday, Nights, Few); 6],
  capacity: [Few; 7],
  arrival: Weekday,
  nights: Nights,
  meals: Dollars,
  meal_margin: Percent,
  priced_size: Few,
) {
  var hotel = week_with(demand.map(it => (Int(it.0), Int(it.1), Int(it.2))))
  for day, rooms in capacity { hotel.days[day].rooms = rooms + 2 }

  // The odd cent makes the meals' profit a fraction, which is rounded differently at each size.
  market = Market(hotel)
  group = Group {
    arrival,
    nights,
    rooms: 15,
    meals: Price(Money.units(meals * 100 + 1)),
    meal_margin,
  }

  expect_right_sizes(market, group, offers_around(market, group, priced_size + 1))
}

test "the sizes are right with bookings, and each of them keeps those" (
  crowd: Crowd,
  bookings: [(Weekday, Nights, Handful); 4],
  arrival: Weekday,
  nights: Nights,
  dollars: u8,
) {
  hotel = crowd.week_booking(bookings, spare: 2)
  (market, group) = (Market(hotel), group_of(arrival, nights, 12))
  expect_right_sizes(market, group, [Int(dollars) * 100])

  for quote in smaller_quotes(market, group) {
    for it in quote.displaced.before + quote.displaced.after {
      expect it.count >= hotel.days[it.stay.arrival % 7].booked[it.stay.nights - 1]
    }
  }
}

test "the sizes are right with free rooms" (
  crowd: Crowd,
  bookings: [(Weekday, Nights, Handful); 2],
  request: (Weekday, Nights, Handful),
  meals: (Dollars, Percent),
  priced_size: Few,
) {
  var hotel = crowd.week_booking(bookings, spare: 2)
  for edit day in hotel.days { day.rooms += 4 }

  market = Market(hotel)
  group = Group {
    ..group_of(request.0, request.1, 13, free_rooms: request.2),
    meals: Price(Money.units(meals.0 * 10 + 1)),
    meal_margin: meals.1,
  }

  // The cheapest size's rate leaves the fewest sizes to find.
  lowest = smaller_quotes(market, group).map(it => it.lowest_rate).min() else 0
  offers = offers_around(market, group, priced_size) + [lowest, max(0, lowest - 1)]
  expect_right_sizes(market, group, offers)
}
