import ./bookings { Nights }
import ./fixtures { friday, group_of, monday, sunday, tuesday, week_with }
import ./quotes { Market }
import ./week { Weekday }

test "a lost stay is drawn over all of its nights, and leaves those on either side empty" {
  displaced = Market(week_with([(monday, 3, 9)])).quote(group_of(tuesday, 1, 4)).displaced
  (before, after) = (without_group(displaced), with_group(displaced))
  stayers = Ribbon { role: :kept, arrival: 8, nights: 3, rooms: 6, bases: [0, 0, 0] }

  expect before.ribbons == [stayers, Ribbon { ..stayers, role: :lost, rooms: 3, bases: [6, 6, 6] }]
  expect after.ribbons
    == [stayers, Ribbon { role: :group, arrival: 9, nights: 1, rooms: 4, bases: [6] }]
  expect before.columns.map(it => it.occupied) == [0, 9, 9, 9, 0, 0, 0]
  expect after.columns.map(it => it.occupied) == [0, 6, 10, 6, 0, 0, 0]
  expect after.columns.map(it => it.emptied) == [0, 3, 0, 3, 0, 0, 0]
}

test "the picture widens to show a stay that began last week" {
  displaced = Market(week_with([(friday, 3, 10)])).quote(group_of(sunday, 1, 1)).displaced
  expect (with_group(displaced).from, with_group(displaced).to)
    == (first_night - 2, first_night + 7)
}

type Few = Int where 1 <= it <= 10

test "ribbons fill each night's occupied rooms, with no gap or overlap" (
  demand: List<(Weekday, Nights, Few)>,
  arrival: Weekday,
  nights: Nights,
  rooms: Few,
) {
  hotel = week_with(demand.map(it => (Int(it.0), Int(it.1), Int(it.2))))
  displaced = Market(hotel).quote(group_of(arrival, nights, rooms)).displaced
  for column in without_group(displaced).columns {
    expect column.occupied == occupied(displaced.before, column.night)
  }

  picture = with_group(displaced)
  for column in picture.columns {
    var top = 0
    for ribbon in picture.ribbons {
      expect (ribbon.bases.get(column.night - ribbon.arrival) else continue) == top
      top += ribbon.rooms
    }

    expect top == occupied(displaced.after, column.night) + displaced.block.rooms_on(column.night)
    expect top == column.occupied and top <= column.capacity
  }
}
