import ./bookings { Nights }
import ./displacement { GroupRooms }
import ./quotes { Group }
import ./week { Cleaning, Day, Price, Week, Weekday }

pub const sunday = 0
pub const monday = 1
pub const tuesday = 2
pub const wednesday = 3
pub const thursday = 4
pub const friday = 5
pub const saturday = 6

// Ten rooms, and nobody who wants them. Each day has its own rate, so that a wrong night shows.
pub fn empty_week() -> Week {
  Week {
    days: [day(80), day(110), day(200), day(190), day(130), day(100), day(150)],
    cleaning: Cleaning { nightly: 10, checkout: 5 },
  }
}

fn day(rate: Price) -> Day { Day { rooms: 10, rate, arrivals: [0; 7] } }

// That week, with some (weekday, nights, rooms wanted).
pub fn week_with(demand: [(Int, Int, Int)]) -> Week {
  var hotel = empty_week()
  for (weekday, nights, wanted) in demand { hotel.days[weekday].arrivals[nights - 1] = wanted }
  hotel
}

// For generated tests: a small hotel whose capacity varies, with guests enough to compete for it.
pub type Handful = Int where 1 <= it <= 6
pub data Crowd { capacity: [Handful; 7], demand: [(Weekday, Nights, Handful); 8] }

// Every night has room for a group of a Handful.
pub fn Crowd.week(self) -> Week {
  var hotel = week_with(@demand.map(it => (Int(it.0), Int(it.1), Int(it.2))))
  for weekday, extra in @capacity { hotel.days[weekday].rooms = 5 + extra }
  hotel
}

// A group that spends nothing on meals.
pub fn group_of(arrival: Weekday, nights: Nights, rooms: GroupRooms) -> Group {
  Group { arrival, nights, rooms, meals: 0, meal_margin: 0 }
}
