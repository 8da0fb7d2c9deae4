// A slow, plain version of README.md's "How it decides", which tries every choice of guests. It
// calls none of the code that it's compared with, and has its own calendar.
import ./bookings { Nights }
import ./fixtures
import ./quotes { Group, Market, Percent }
import ./week { Cleaning, Money, Price, Week, Weekday }

// Last week's Sunday is night 0.
data Guests { nights: List<Int>, wanted: Int, profit: Int }

// Everyone who wants to arrive last week, this week or next.
fn guests_of(hotel: Week) -> List<Guests> {
  var all = List<Guests>()
  for arrival in 0..21 {
    for extra, wanted in hotel.days[arrival % 7].arrivals {
      if wanted == 0 { continue }
      nights = List.filled_by(extra + 1, i => arrival + i)
      kept = nights.sum(night => hotel.days[night % 7].rate.units - hotel.cleaning.nightly.units)
      all.push(Guests { nights, wanted, profit: kept - hotel.cleaning.checkout.units })
    }
  }

  all
}

fn most_profit(guests: [Guests], take free: List<Int>) -> Int {
  first = guests.first() else return 0
  var most = most_profit(guests[1..], free)
  for count in 1..=first.wanted {
    if first.nights.any(night => free[night] == 0) { break }
    for night in first.nights { free[night] -= 1 }
    most = max(most, count * first.profit + most_profit(guests[1..], free))
  }

  most
}

// The displacement and the lowest rate, or none if the group doesn't fit.
fn plain_answer(hotel: Week, group: Group) -> (Int, Int)? {
  var free = List.filled_by(28, night => Int(hotel.days[night % 7].rooms))
  without = most_profit(guests_of(hotel), free)
  for i in 0..group.nights { free[7 + group.arrival + i] -= group.rooms }
  if free.any(it => it < 0) { return none }

  displacement = without - most_profit(guests_of(hotel), free)
  room_nights = group.rooms * group.nights
  cleaning =
    room_nights * hotel.cleaning.nightly.units + group.rooms * hotel.cleaning.checkout.units
  meals = room_nights * group.meals.units * group.meal_margin
  var rate = 0
  while 100 * (rate * room_nights - cleaning - displacement) + meals < 0 { rate += 1 }
  (displacement, rate)
}

// With so few rooms and cents, guests often compete, tie or cost more than they pay.
type Few = Int where 0 <= it <= 2
type Pennies = Int where 0 <= it <= 9

fn price(cents: Int) -> Price { Price(Money.units(cents)) }

test "the answer is the same as from trying every choice of guests" (
  demand: [(Weekday, Nights, Few); 3],
  days: [(Few, Pennies); 7],
  cleaning: (Few, Few),
  request: (Weekday, Nights, Few),
  meals: (Pennies, Percent),
) {
  var hotel = fixtures.week_with(demand.map(it => (Int(it.0), Int(it.1), Int(min(it.2 + 1, 2)))))
  hotel.cleaning = Cleaning { nightly: price(cleaning.0), checkout: price(cleaning.1) }
  for day, (rooms, rate) in days {
    (hotel.days[day].rooms, hotel.days[day].rate) = (rooms + 1, price(rate + 1))
  }

  (arrival, nights, rooms) = request
  group = Group {
    arrival,
    nights,
    rooms: max(1, rooms),
    meals: price(meals.0),
    meal_margin: meals.1,
  }

  match Market(hotel).answer(group) {
    :quoted(quote) => expect plain_answer(hotel, group) == (quote.displaced.cost, quote.lowest_rate)
    :refused(_) => expect plain_answer(hotel, group) is none
  }
}
