import ./fixtures { Crowd, Handful, friday, group_of, monday, sunday, tuesday, week_with }
import ./limits { Nights }
import ./quotes { Market }
import ./week { Weekday }

test "a lost stay is drawn over all of its nights, and leaves those on either side empty" {
  displaced = Market(week_with([(monday, 3, 9)])).quote(group_of(tuesday, 1, 4)).displaced
  (before, after) = (without_group(displaced), with_group(displaced))
  stayers = Ribbon { role: :kept, arrival: 15, nights: 3, rooms: 6, bases: [0, 0, 0] }

  expect before.ribbons == [stayers, Ribbon { ..stayers, role: :lost, rooms: 3, bases: [6, 6, 6] }]
  expect after.ribbons
    == [stayers, Ribbon { role: :group, arrival: 16, nights: 1, rooms: 4, bases: [6] }]
  expect before.columns.map(it => it.occupied) == [0, 9, 9, 9, 0, 0, 0]
  expect after.columns.map(it => it.occupied) == [0, 6, 10, 6, 0, 0, 0]
  expect after.columns.map(it => it.emptied) == [0, 3, 0, 3, 0, 0, 0]
}

test "the picture widens to show a stay that began last week" {
  displaced = Market(week_with([(friday, 3, 10)])).quote(group_of(sunday, 1, 1)).displaced
  expect (with_group(displaced).from, with_group(displaced).to)
    == (first_night - 2, first_night + 7)
}

type Few = Int where 1 <= it <= 10

test "ribbons fill each night's occupied rooms, with no gap or overlap" (
  demand: List<(Weekday, Nights, Few)>,
  arrival: Weekday,
  nights: Nights,
  rooms: Few,
) {
  hotel = week_with(demand.map(it => (Int(it.0), Int(it.1), Int(it.2))))
  displaced = Market(hotel).quote(group_of(arrival, nights, rooms)).displaced
  for column in without_group(displaced).columns {
    expect column.occupied == occupied(displaced.before, column.night)
  }

  picture = with_group(displaced)
  for column in picture.columns {
    var top = 0
    for ribbon in picture.ribbons {
      expect (ribbon.bases.get(column.night - ribbon.arrival) else continue) == top
      top += ribbon.rooms
    }

    expect top == occupied(displaced.after, column.night) + displaced.block.rooms_on(column.night)
    expect top == column.occupied and top <= column.capacity
  }
}

// The (arrival, nights, rooms) of each ribbon in a role, and then of each line of a plan.
fn drawn(picture: Picture, role: Role) -> List<(Int, Int, Int)> {
  picture.ribbons
    .filter(it => it.role == role)
    .map(it => (it.arrival, it.nights, it.rooms))
    .sorted()
}

fn listed(plan: [PlanLine]) -> List<(Int, Int, Int)> {
  plan
    .filter(it => it.count > 0)
    .map(it => (Int(it.stay.arrival), Int(it.stay.nights), Int(it.count)))
}

test "each stay that's lost or gained is drawn once and whole, within each night's own capacity" (
  crowd: Crowd,
  arrival: Weekday,
  nights: Nights,
  rooms: Handful,
) {
  hotel = crowd.week()
  market = Market(hotel)
  displaced = market.quote(group_of(arrival, nights, rooms)).displaced
  (before, after) = (without_group(displaced), with_group(displaced))
  expect (drawn(before, :lost), drawn(after, :lost)) == (listed(displaced.lost), [])
  expect (drawn(before, :gained), drawn(after, :gained)) == ([], listed(displaced.gained))
  expect drawn(after, :group) == [(first_night + arrival, Int(nights), Int(rooms))]

  for picture in [before, after, plain(market.outlook)] {
    for ribbon in picture.ribbons {
      (from, to) = (ribbon.arrival, ribbon.arrival + ribbon.nights)
      expect from < picture.to and picture.from < to
      if ribbon.role != :kept { expect picture.from <= from and to <= picture.to }
    }

    for column in picture.columns {
      expect column.occupied <= column.capacity
        and column.capacity == hotel.days[column.night % 7].rooms
    }
  }

  for i, column in after.columns {
    expect column.emptied == max(0, before.columns[i].occupied - column.occupied)
  }
}

test "each booked stay is drawn whole in every picture, and is counted once" (
  crowd: Crowd,
  bookings: [(Weekday, Nights, Handful); 4],
  arrival: Weekday,
  nights: Nights,
  rooms: Handful,
) {
  hotel = crowd.week_booking(bookings, spare: rooms)
  market = Market(hotel)
  displaced = market.quote(group_of(arrival, nights, rooms)).displaced
  for picture in [without_group(displaced), with_group(displaced), plain(market.outlook)] {
    // A picture can run on past the five weeks, where nobody arrives.
    var entered = List<(Int, Int, Int)>()
    for night in 0..min(picture.to, 35) {
      for extra, count in hotel.days[night % 7].booked {
        if count > 0 and night + extra >= picture.from { entered.push((night, extra + 1, count)) }
      }
    }

    expect drawn(picture, :booked) == entered
    expect picture.columns.all(it => it.occupied <= hotel.days[it.night % 7].rooms)
  }

  for column in with_group(displaced).columns {
    expect column.occupied
      == occupied(displaced.after, column.night) + displaced.block.rooms_on(column.night)
  }
}
