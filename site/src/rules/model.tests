// A slow, plain version of README.md's "How it decides", which tries every choice of guests. It
// calls none of the code that it's compared with, and has its own calendar.
import ./fixtures
import ./limits { Money, Nights, Percent, Price }
import ./plans { PlanLine }
import ./quotes { Group, market_for }
import ./week { Cleaning, Week, Weekday }

// The Sunday of two weeks ago is night 0.
data Guests { nights: List<Int>, wanted: Int, profit: Int, had: Int = 0 }

// Everyone who has yet to book for this week, or the two weeks on either side, in order of arrival.
fn guests_of(hotel: Week) -> List<Guests> {
  var all = List<Guests>()
  for arrival in 0..35 {
    for extra, forecast in hotel.days[arrival % 7].arrivals {
      wanted = forecast - hotel.days[arrival % 7].booked[extra]
      if wanted <= 0 { continue }
      nights = List.filled_by(extra + 1, i => arrival + i)
      kept = nights.sum(night => hotel.days[night % 7].rate.units - hotel.cleaning.nightly.units)
      all.push(Guests { nights, wanted, profit: kept - hotel.cleaning.checkout.units })
    }
  }

  all
}

// The most profit, and of the choices that earn it, the fewest changes from the rooms that the
// guests `had`. The changes are negative, so that higher is better.
fn best_choice(guests: [Guests], unsold: List<Int>) -> (Int, Int) {
  var known = Known()
  best_from(guests, unsold, edit known)
}

// The best choices so far, by how many guests are left and the unsold rooms from their first night
// on.
type Known = Map<(Int, List<Int>), (Int, Int)>

fn best_from(guests: [Guests], take unsold: List<Int>, edit known: Known) -> (Int, Int) {
  first = guests.first() else return (0, 0)
  position: (Int, List<Int>) = (guests.size, copy unsold[first.nights[0]..])
  if known.get(position) is some(found) { return found }

  var best = (-1, 0)
  for count in 0..=first.wanted {
    (profit, changes) = best_from(guests[1..], unsold, edit known)
    best = max(best, (profit + count * first.profit, changes - (count - first.had).abs()))
    if first.nights.any(night => unsold[night] == 0) { break }
    for night in first.nights { unsold[night] -= 1 }
  }

  known[position] = best
  best
}

// The rooms that are left once every booked stay has its own. Those earn the same either way.
fn capacity(hotel: Week) -> List<Int> {
  var unsold = List.filled_by(42, night => Int(hotel.days[night % 7].rooms))
  for arrival in 0..35 {
    for extra, booked in hotel.days[arrival % 7].booked {
      for night in arrival..=arrival + extra { unsold[night] -= booked }
    }
  }

  unsold
}

fn capacity_beside(hotel: Week, group: Group) -> List<Int> {
  var unsold = capacity(hotel)
  for i in 0..group.nights {
    unsold[14 + group.arrival + i] -= group.rooms + group.free_rooms
  }

  unsold
}

// On the first six nights of the five weeks, and on every night after them, the guests who have yet
// to book can have only the rooms that they `had` without the group. The figures are written out,
// like the rest of this calendar, so that they don't follow a slip in the code's constants.
fn capacity_within_rule(hotel: Week, group: Group, guests: [Guests]) -> List<Int> {
  var unsold = capacity_beside(hotel, group)
  for night, edit rooms in unsold {
    if night < 6 or night >= 35 {
      rooms = min(rooms, guests.sum(it => if it.nights.has(night) { it.had } else { 0 }))
    }
  }

  unsold
}

// The displacement and the lowest rate, or none if the group doesn't fit. Plans without the group
// can tie, so this is told which of them the hotel has.
fn plain_answer(hotel: Week, group: Group, plan: [PlanLine]) -> (Int, Int)? {
  guests = guests_in(plan, hotel)
  unsold = capacity_within_rule(hotel, group, guests)
  if unsold.any(it => it < 0) { return none }

  displacement = best_choice(guests, capacity(hotel)).0 - best_choice(guests, unsold).0
  room_nights = group.rooms * group.nights
  cleaning = (group.rooms + group.free_rooms)
    * (group.nights * hotel.cleaning.nightly.units + hotel.cleaning.checkout.units)
  meals = room_nights * group.meals.units * group.meal_margin
  var rate = 0
  while 100 * (rate * room_nights - cleaning - displacement) + meals < 0 { rate += 1 }
  (displacement, rate)
}

// Those who have yet to book, with the rooms that this plan gives them.
fn guests_in(plan: [PlanLine], hotel: Week) -> List<Guests> {
  var guests = guests_of(hotel)
  for edit some_guests in guests {
    nights = some_guests.nights
    some_guests.had = plan.sum(
      it => if it.stay.arrival == nights[0] and it.stay.nights == nights.size {
        it.count - hotel.days[nights[0] % 7].booked[nights.size - 1]
      } else {
        0
      }
    )
  }

  guests
}

// The fewest stays that a best choice beside the group loses or gains, compared with this plan.
fn fewest_changes(hotel: Week, group: Group, plan: [PlanLine]) -> Int {
  guests = guests_in(plan, hotel)
  -best_choice(guests, capacity_within_rule(hotel, group, guests)).1
}

// With so few rooms and cents, guests often compete, tie or cost more than they pay.
type Few = Int where 0 <= it <= 2
type Pennies = Int where 0 <= it <= 9

fn price(cents: Int) -> Price { Price(Money.units(cents)) }

test "the answer is the same as from trying every choice of guests" (
  demand: [(Weekday, Nights, Few); 3],
  days: [(Few, Pennies); 7],
  cleaning: (Few, Few),
  request: (Weekday, Nights, Few),
  meals: (Pennies, Percent),
  sold: [Few; 3],
  unforeseen: (Weekday, Nights, Few),
  gives_two: Bool,
) {
  var hotel = fixtures.week_with(demand.map(it => (Int(it.0), Int(it.1), Int(min(it.2 + 1, 2)))))
  hotel.cleaning = Cleaning { nightly: price(cleaning.0), checkout: price(cleaning.1) }
  for day, (rooms, rate) in days {
    (hotel.days[day].rooms, hotel.days[day].rate) = (rooms + 1, price(rate + 1))
  }

  (arrival, nights, rooms) = request
  group = Group {
    arrival,
    nights,
    rooms: max(1, rooms),
    meals: price(meals.0),
    meal_margin: meals.1,
  }

  expect_plain_answer(hotel, group)

  // Some of the forecast stays are booked, and so are some that it may not have.
  for i, (weekday, length, _) in demand { hotel.days[weekday].booked[length - 1] = sold[i] }
  hotel.days[unforeseen.0].booked[unforeseen.1 - 1] = unforeseen.2
  expect_plain_answer(hotel, group)

  // That's often too many for so small a hotel, so it's tried with fewer, and with more rooms.
  expect_plain_answer(fixtures.trimmed(hotel, spare: 1), group)
  for night, unsold in capacity(hotel)[14..21] {
    hotel.days[night].rooms += max(0, group.rooms - unsold)
  }

  expect_plain_answer(hotel, group)

  // The group is given free rooms, which may not fit, so the smallest such group is tried too.
  expect_plain_answer(hotel, Group { ..group, free_rooms: if gives_two { 2 } else { 1 } })
  expect_plain_answer(hotel, Group { ..group, rooms: 1, free_rooms: 1 })
}

fn expect_plain_answer(hotel: Week, group: Group) {
  market = market_for(hotel)
  expect (market is none) == capacity(hotel).any(it => it < 0)

  plan = market?.outlook.plan else return
  match (market else return).answer(group) {
    :quoted(quote) => {
      displaced = quote.displaced
      expect plain_answer(hotel, group, plan) == (displaced.cost, quote.lowest_rate)
      expect displaced.lost_stays() + displaced.gained_stays() == fewest_changes(hotel, group, plan)
    }
    :refused(no_room) => {
      expect plain_answer(hotel, group, plan) is none
      expect capacity_beside(hotel, group).find_where(it => it < 0) == no_room.night
      expect capacity(hotel)[no_room.night] == no_room.rooms - no_room.booked
    }
  }
}
