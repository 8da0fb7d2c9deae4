import ./limits { FreeRooms, GroupRooms, Nights, Price }
import ./quotes { Group }
import ./week { Cleaning, Day, Week, Weekday }

pub const sunday = 0
pub const monday = 1
pub const tuesday = 2
pub const wednesday = 3
pub const thursday = 4
pub const friday = 5
pub const saturday = 6

// Ten rooms, and nobody who wants them. Each day has its own rate, so that a wrong night shows.
pub fn empty_week() -> Week {
  Week {
    days: [day(80), day(110), day(200), day(190), day(130), day(100), day(150)],
    cleaning: Cleaning { nightly: 10, checkout: 5 },
  }
}

fn day(rate: Price) -> Day { Day { rooms: 10, rate, arrivals: [0; 7] } }

// That week, with some (weekday, nights, rooms wanted).
pub fn week_with(demand: [(Int, Int, Int)]) -> Week {
  var hotel = empty_week()
  for (weekday, nights, wanted) in demand { hotel.days[weekday].arrivals[nights - 1] = wanted }
  hotel
}

// The same week, with some (weekday, nights, rooms booked).
pub fn booking(given: Week, bookings: [(Int, Int, Int)]) -> Week {
  var hotel = given
  for (weekday, nights, rooms) in bookings { hotel.days[weekday].booked[nights - 1] = rooms }
  hotel
}

// The same week, with each booking cut down to what fits beside those before it and `spare` rooms.
pub fn trimmed(given: Week, spare: Int = 0) -> Week {
  var hotel = given
  var unsold = given.days.map(day => max(0, day.rooms - spare))
  for weekday in 0..7 {
    for extra in 0..7 {
      edit booked = hotel.days[weekday].booked[extra]
      for night in weekday..=weekday + extra { booked = min(booked, unsold[night % 7]) }
      for night in weekday..=weekday + extra { unsold[night % 7] -= booked }
    }
  }

  hotel
}

// For generated tests: a small hotel whose capacity varies, with guests enough to compete for it.
pub type Handful = Int where 1 <= it <= 6
pub data Crowd { capacity: [Handful; 7], demand: [(Weekday, Nights, Handful); 8] }

// Every night has room for a group of a Handful.
pub fn Crowd.week(self) -> Week {
  var hotel = week_with(@demand.map(it => (Int(it.0), Int(it.1), Int(it.2))))
  for weekday, extra in @capacity { hotel.days[weekday].rooms = 5 + extra }
  hotel
}

// That week with some bookings, which still leave each night `spare` rooms.
pub fn Crowd.week_booking(self, bookings: [(Weekday, Nights, Handful)], spare: Int) -> Week {
  trimmed(booking(@week(), bookings.map(it => (Int(it.0), Int(it.1), Int(it.2)))), spare: spare)
}

// A group that spends nothing on meals.
pub fn group_of(
  arrival: Weekday,
  nights: Nights,
  rooms: GroupRooms,
  free_rooms: FreeRooms = 0,
) -> Group {
  Group { arrival, nights, rooms, meals: 0, meal_margin: 0, free_rooms }
}
