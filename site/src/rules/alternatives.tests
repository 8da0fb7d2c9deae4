import ./bookings { Nights }
import ./fixtures { friday, group_of, monday, tuesday, week_with }

test "each date has its own rate, or none if the group doesn't fit" {
  var hotel = week_with([(monday, 2, 10)])
  hotel.days[friday].rooms = 1
  options = dates(Market(hotel), group_of(tuesday, 1, 2))
  expect options.map(it => it.rate else -1) == [15_00, 300_00, 300_00, 15_00, 15_00, -1, 15_00]
  expect options.map(it => it.lost_stays) == [0, 2, 2, 0, 0, 0, 0]
}

// A rate of -1 stands for a date on which the group doesn't fit.
fn suggested(rates: [Int], asked: Weekday, offer: Cents?) -> Int? {
  options = List.filled_by(7, arrival => {
    DateOption { arrival, rate: if rates[arrival] < 0 { none } else { rates[arrival] } }
  })

  better_date(options, asked, offer).map(it => Int(it.arrival))
}

test "the nearest date that meets the offer is suggested, or else the cheapest" {
  rates = [50, 90, 200, 100, 80, -1, 20]
  expect suggested(rates, asked: 2, offer: 200) is none
  expect suggested(rates, asked: 2, offer: 100) == 1
  expect suggested(rates, asked: 2, offer: 80) == 0
  expect suggested(rates, asked: 2, offer: 10) == 6
  expect suggested(rates, asked: 2, offer: none) == 6
  expect suggested(rates, asked: 5, offer: 100) == 6
  expect suggested([9; 7], asked: 2, offer: none) is none
  expect suggested([-1; 7], asked: 2, offer: 100) is none
}

type Few = Int where 1 <= it <= 12

test "halving finds the same size as trying every one" (
  demand: List<(Weekday, Nights, Few)>,
  arrival: Weekday,
  nights: Nights,
  rooms: Few,
  dollars: u8,
) {
  market = Market(week_with(demand.map(it => (Int(it.0), Int(it.1), Int(it.2)))))
  offer = Int(dollars) * 100
  var most: GroupRooms? = none
  for fewer in 1..rooms {
    quote = market.quote(group_of(arrival, nights, fewer)) catch _ { break }
    if quote.gain_at(offer) >= 0 { most = fewer }
  }

  expect most_rooms(market, group_of(arrival, nights, rooms), offer) == most
}
