import ./fixtures { Crowd, Handful, group_of, monday, trimmed, tuesday, week_with }
import ./limits { Nights }
import ./plans { occupied }
import ./quotes { Group, Market }
import ./week { Weekday, first_night, without_bookings }

test "a lost stay's revenue is split between the group's nights and the others" {
  hotel = week_with([(monday, 3, 10), (monday, 1, 2)])
  expect bill_for(Market(hotel).quote(group_of(tuesday, 1, 3)), hotel) == Bill {
    on_group_nights: 3 * 200_00,
    on_either_side: 3 * (110_00 + 190_00),
    won_back: 2 * 110_00,
    cleaning_saved: 3 * 35_00 - 2 * 15_00,
  }
}

test "the lines add up to the displacement's cost" (hotel: Week, given: Group) {
  // No hotel has more than 9,999 rooms, and a group that doesn't fit has no bill.
  group = Group { ..given, free_rooms: min(given.free_rooms, 9999 - given.rooms) }
  var roomy = hotel
  for edit day in roomy.days { day.rooms = max(day.rooms, group.held_rooms()) }

  unbooked = Week { ..roomy, days: without_bookings(roomy.days) }
  for entered in [unbooked, trimmed(roomy, spare: group.held_rooms())] {
    quote = Market(entered).quote(group)
    bill = bill_for(quote, entered)
    expect bill.on_group_nights + bill.on_either_side - bill.won_back - bill.cleaning_saved
      == quote.displaced.cost
    expect bill.on_either_side >= 0
  }
}

test "each line of revenue is what comes of adding it up night by night" (
  crowd: Crowd,
  arrival: Weekday,
  nights: Nights,
  rooms: Handful,
) {
  hotel = crowd.week()
  quote = Market(hotel).quote(group_of(arrival, nights, rooms))
  var during = 0, either_side = 0, won_back = 0
  for night in 0..quote.displaced.rooms.size {
    rate = hotel.days[night % 7].rate.units
    lost = occupied(quote.displaced.lost, night) * rate
    if 0 <= night - first_night - arrival < nights { during += lost } else { either_side += lost }
    won_back += occupied(quote.displaced.gained, night) * rate
  }

  bill = bill_for(quote, hotel)
  expect (bill.on_group_nights, bill.on_either_side, bill.won_back)
    == (during, either_side, won_back)
}
