import ./fixtures { booking, monday, saturday, week_with }
import ./optimum { everyone }
import ./plans { occupied }

test "a stay pays each night's own rate, even past the week's end" {
  stays = week_with([(saturday, 3, 4)]).stays().filter(it => it.wanted > 0)
  expect stays.map(it => Int(it.arrival)) == [6, 13, 20, 27, 34]
  expect stays[1] == Stay { arrival: 13, nights: 3, wanted: 4, revenue: 340_00, cleaning: 35_00 }
}

test "last Saturday's guests are still here on Monday" {
  plan = everyone(week_with([(saturday, 3, 4), (monday, 1, 1)]).stays())
  expect List.filled_by(7, day => occupied(plan, first_night + day)) == [4, 5, 0, 0, 0, 0, 4]
}

test "every stay ends within the calendar" (hotel: Week) {
  expect hotel.stays().all(it => it.departure() <= hotel.rooms().size)
}

test "the booked figure is the demand only where it's more than the forecast" {
  hotel = booking(week_with([(monday, 1, 5), (monday, 2, 1)]), [(monday, 1, 3), (monday, 2, 4)])
  stays = hotel.stays().filter(it => it.arrival == first_night + monday)
  expect stays[..3].map(it => (Int(it.wanted), Int(it.booked))) == [(5, 3), (4, 4), (0, 0)]
}

test "a night is overbooked by whoever stays for it, and exactly full isn't overbooked" {
  hotel = booking(week_with([]), [(saturday, 3, 10), (monday, 1, 2)])
  expect hotel.tallies().map(it => (it.booked, it.left))
    == [(10, 0), (12, -2), (0, 10), (0, 10), (0, 10), (0, 10), (10, 0)]
  expect hotel.overbooked_nights() == [Tally { night: first_night + monday, booked: 12, left: -2 }]
}
