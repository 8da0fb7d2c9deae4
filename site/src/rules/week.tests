import ./bookings { occupied }
import ./fixtures { monday, saturday, week_with }
import ./optimum { everyone }

test "a stay pays each night's own rate, even past the week's end" {
  stays = week_with([(saturday, 3, 4)]).stays().filter(it => it.wanted > 0)
  expect stays.map(it => Int(it.arrival)) == [6, 13, 20, 27, 34]
  expect stays[1] == Stay { arrival: 13, nights: 3, wanted: 4, revenue: 340_00, cleaning: 35_00 }
}

test "last Saturday's guests are still here on Monday" {
  plan = everyone(week_with([(saturday, 3, 4), (monday, 1, 1)]).stays())
  expect List.filled_by(7, day => occupied(plan, first_night + day)) == [4, 5, 0, 0, 0, 0, 4]
}

test "every stay ends within the calendar" (hotel: Week) {
  expect hotel.stays().all(it => it.departure() <= hotel.rooms().size)
}
