import ./fixtures { friday, monday, saturday, sunday, trimmed, tuesday, wednesday, week_with }
import ./limits { GroupRooms }
import ./week { Week, Weekday, first_night, without_bookings }

fn displace(hotel: Week, weekday: Weekday, nights: Nights, rooms: GroupRooms) -> Displacement {
  block = Block { arrival: Night(first_night + weekday), nights, rooms }
  Outlook(hotel.stays(), hotel.rooms()).displace(block)
}

// Each (weekday, nights, rooms) in a plan. Last week's days are negative.
fn listed(plan: [PlanLine]) -> List<(Int, Int, Int)> {
  plan
    .filter(it => it.count > 0)
    .map(it => (Int(it.stay.arrival) - first_night, Int(it.stay.nights), Int(it.count)))
}

test "a group that takes the last empty room costs nothing, and one more room costs a stay" {
  hotel = week_with([(monday, 4, 6)])
  expect displace(hotel, tuesday, 1, 4).cost == 0
  expect listed(displace(hotel, tuesday, 1, 4).lost) == []

  // Monday to Thursday pays 110 + 200 + 190 + 130, less 45 for cleaning.
  expect displace(hotel, tuesday, 1, 5).cost == 585_00
  expect listed(displace(hotel, tuesday, 1, 5).lost) == [(monday, 4, 1)]
}

test "a stay that meets the group on two full nights is counted once" {
  found = displace(week_with([(monday, 4, 10)]), tuesday, 2, 3)
  expect listed(found.lost) == [(monday, 4, 3)]
  expect found.cost == 3 * 585_00
}

test "the cheapest stays go first" {
  found = displace(week_with([(monday, 4, 8), (tuesday, 1, 2)]), tuesday, 1, 3)
  expect listed(found.lost) == [(monday, 4, 1), (tuesday, 1, 2)]
  expect found.cost == 585_00 + 2 * 185_00
}

test "a freed night goes to someone who was being turned away" {
  found = displace(week_with([(monday, 2, 10), (monday, 1, 2)]), tuesday, 1, 3)
  expect listed(found.lost) == [(monday, 2, 3)]
  expect listed(found.gained) == [(monday, 1, 2)]
  expect found.cost == 3 * 285_00 - 2 * 95_00
}

test "stays are lost across both ends of the week" {
  hotel = week_with([(friday, 3, 10)])
  expect listed(displace(hotel, sunday, 1, 2).lost) == [(friday - 7, 3, 2)]
  expect listed(displace(hotel, saturday, 1, 2).lost) == [(friday, 3, 2)]
  expect displace(hotel, saturday, 1, 2).cost == 2 * 295_00
}

test "a group can have the whole hotel, but no more" {
  var hotel = week_with([])
  hotel.days[wednesday].rooms = 7
  expect displace(hotel, tuesday, 2, 7).cost == 0
  expect displace(hotel, tuesday, 2, 8) fails NoRoom {
    night: first_night + wednesday,
    rooms: 7,
    booked: 0,
  }
}

test "the search copes with any week" (
  given: Week,
  weekday: Weekday,
  nights: Nights,
  rooms: GroupRooms,
) {
  smallest = given.days.map(it => it.rooms).min() else 0
  size = max(1, min(rooms, smallest))
  for hotel in [Week { ..given, days: without_bookings(given.days) }, trimmed(given, spare: size)] {
    found = displace(hotel, weekday, nights, size) catch _ {
      expect smallest == 0
      continue
    }

    expect found.cost >= 0
  }
}

test "the search copes with the largest figures" {
  var hotel = week_with([])
  for edit day in hotel.days {
    (day.rooms, day.rate, day.arrivals) = (9999, 50_000, [9999; 7])
  }

  hotel.cleaning.checkout = 0
  expect displace(hotel, saturday, 7, 9999).cost == 9999 * 7 * 49_990_00
  (hotel.cleaning.nightly, hotel.cleaning.checkout) = (50_000, 50_000)
  expect displace(hotel, saturday, 7, 9999).cost == 0
}

test "a stay that never meets the group can make way for a better use of a freed night" {
  hotel = week_with([(monday, 2, 10), (sunday, 1, 10), (sunday, 2, 10)])
  found = displace(hotel, tuesday, 1, 1)
  expect listed(found.lost) == [(sunday, 1, 1), (monday, 2, 1)]
  expect listed(found.gained) == [(sunday, 2, 1)]
  expect found.cost == 65_00 + 285_00 - 165_00
  expect (found.lost_stays(), found.gained_stays()) == (2, 1)
  expect found.has_knock_on()
  expect not displace(week_with([(monday, 2, 10)]), tuesday, 1, 1).has_knock_on()
}

test "a block gets only the rooms that aren't booked, and displaces only those still to come" {
  cheap = Stay { arrival: 1, nights: 2, wanted: 7, booked: 6, revenue: 50, cleaning: 0 }
  dear = Stay { arrival: 1, nights: 1, wanted: 3, revenue: 90, cleaning: 0 }
  outlook = Outlook([cheap, dear], [10, 10, 9])

  found = outlook.displace(Block { arrival: 0, nights: 3, rooms: 3 })
  expect (found.after.map(it => Int(it.count)), found.cost) == ([6, 1], 50 + 2 * 90)
  expect outlook.displace(Block { arrival: 0, nights: 3, rooms: 4 }) fails NoRoom {
    night: 2,
    rooms: 9,
    booked: 6,
  }

  // Of two nights that are short, the first is named, though the second is shorter.
  expect outlook.displace(Block { arrival: 0, nights: 3, rooms: 5 }) fails NoRoom {
    night: 1,
    rooms: 10,
    booked: 6,
  }
}
