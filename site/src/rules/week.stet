// The week that a revenue manager enters, and the calendar that's made from it.
//
// Guests who came last Saturday are still here on Monday, and those who come this Saturday stay
// into next week. Each of them competes for rooms with guests who come up to a week further off. So
// the calendar has the same week five times, and the middle one is "the" week. Nobody arrives
// outside those five, which can still move a rate. README.md has examples. What's already booked
// is copied along with the rest.
import ./limits { Nights, Price, Rooms, max_nights }
import ./plans { Cents, Night, PlanLine, Stay, already_booked, rooms_booked }

// Sunday is 0.
pub type Weekday = Int where 0 <= it <= 6

const copies_each_side = 2

// The calendar's night for the middle week's Sunday.
pub const first_night = 7 * copies_each_side

const arrival_days = 7 * (2 * copies_each_side + 1)

// The last guests to arrive need nights for the whole of their stay.
pub const calendar_nights = arrival_days + max_nights - 1

// `arrivals` has the rooms wanted from this day for one night, then for two, and so on. `booked`
// has those that are already sold, in the same order. They count among the `arrivals`, and may be
// more than were forecast.
pub data Day { rooms: Rooms, rate: Price, arrivals: [Rooms; 7], booked: [Rooms; 7] = [0; 7] }

// A room is cleaned for each night, and once more thoroughly when its guests leave.
pub data Cleaning { nightly: Price, checkout: Price }

pub data Week { days: [Day; 7], cleaning: Cleaning }

pub fn Cleaning.for_stay(self, nights: Nights) -> Cents {
  @nightly.units * nights + @checkout.units
}

pub fn Week.rate_on(self, night: Int) -> Cents { @days[night.floor_mod(7)].rate.units }

// What was entered for any night, even one that's off the calendar. Claims go by this, and code
// doesn't.
spec fn Week.day_of(self, night: Int) -> Day { @days[(night - first_night).floor_mod(7)] }

pub spec fn Week.rooms_on(self, night: Int) -> Int { @day_of(night).rooms }

// The rooms that are booked for a night, by guests who arrive on it or on the six days before.
pub spec fn Week.booked_on(self, night: Int) -> Int {
  range_list(night - 6, night + 1).sum(arrival => @booked_from(arrival, night))
}

spec fn Week.booked_from(self, arrival: Int, night: Int) -> Int {
  range_list(0, max_nights).sum(extra => {
    if arrival <= night <= arrival + extra { @day_of(arrival).booked[extra] } else { 0 }
  })
}

pub spec fn Week.left_on(self, night: Int) -> Int { @rooms_on(night) - @booked_on(night) }

pub spec fn Week.is_overbooked(self) -> Bool {
  any night: Int { @left_on(night) < 0 }
}

// A night's rooms that are already booked, and those that are `left`, which may be negative.
pub data Tally { night: Int, booked: Int, left: Int }

// One for each of the week's nights, from Sunday.
pub fn Week.tallies(self) -> List<Tally> {
  claim result.size == 7 and every i, it in result {
    it.night == first_night + i
      and it.booked == @booked_on(it.night)
      and it.left == @left_on(it.night)
  }

  stays = @stays()
  List.filled_by(7, weekday => {
    night = first_night + weekday
    proof calendar_has_bookings(self, stays, night)
    booked = already_booked(stays, night)
    Tally { night, booked, left: @days[weekday].rooms - booked }
  })
}

// The week's nights on which the bookings alone exceed the capacity.
pub fn Week.overbooked_nights(self) -> List<Tally> {
  claim result.is_empty() == not @is_overbooked()
  claim every night: Int {
    (any it in result { it.night == night })
      == (first_night <= night < first_night + 7 and @left_on(night) < 0)
  }

  claim every it in result { it.left == @left_on(it.night) }

  tallies = @tallies()
  prove every night: Int { @left_on(night) == tallies[night.floor_mod(7)].left } by {
    bookings_repeat(self, night)
  }

  tallies.filter(it => it.left < 0)
}

// The number of rooms, if it's the same every night.
pub fn Week.usual_rooms(self) -> Rooms? {
  if @days.all(day => day.rooms == @days[0].rooms) { @days[0].rooms } else { none }
}

pub fn Week.set_rooms(edit self, rooms: Rooms) {
  for edit day in @days { day.rooms = rooms }
}

// The examples and the "Clear" buttons go through this, so that the page can claim when it's
// called.
pub fn Week.replace_days(edit self, days: [Day; 7]) { @days = days }

pub fn without_demand(days: [Day; 7]) -> [Day; 7] {
  claim every i in 0..7 { result[i] == Day { ..days[i], arrivals: [0; 7] } }

  var cleared = days
  for edit day in cleared { day.arrivals = [0; 7] }
  cleared
}

pub fn without_bookings(days: [Day; 7]) -> [Day; 7] {
  claim every i in 0..7 { result[i] == Day { ..days[i], booked: [0; 7] } }

  var cleared = days
  for edit day in cleared { day.booked = [0; 7] }
  cleared
}

// What one room brings in over the nights `from..to`.
pub fn Week.revenue(self, from: Int, to: Int) -> Cents {
  claim result == range_list(from, to).sum(night => @day_of(night).rate.units)

  var total = 0
  for night in from..to { total += @rate_on(night) }
  total
}

// The rooms for sale on each night of the calendar.
pub fn Week.rooms(self) -> List<Rooms> {
  claim @has_rooms(result)

  List.filled_by(calendar_nights, night => @days[night % 7].rooms)
}

// Every stay on the calendar, by its arrival and then by its length.
pub fn Week.stays(self) -> List<Stay> {
  claim @has_stays(result)

  List.filled_by(arrival_days * max_nights, i => @stay(Night(i / max_nights), i % max_nights + 1))
}

pub spec fn Week.has_rooms(self, rooms: [Rooms]) -> Bool {
  rooms.size == calendar_nights and every night, limit in rooms { limit == @rooms_on(night) }
}

// Each arrival and length is listed exactly once, and is worth all of its nights.
pub spec fn Week.has_stays(self, stays: [Stay]) -> Bool {
  stays.size == arrival_days * max_nights and every i, stay in stays {
    stay.arrival == i / max_nights and stay.nights == i % max_nights + 1 and @describes(stay)
  }
}

// The plan has at least the rooms that were entered as booked, for each arrival on the calendar and
// each length of stay.
pub spec fn Week.is_kept_by(self, plan: [PlanLine]) -> Bool {
  plan.size == arrival_days * max_nights and every i, it in plan {
    it.stay.arrival == i / max_nights
      and it.stay.nights == i % max_nights + 1
      and it.count >= @day_of(it.stay.arrival).booked[it.stay.nights - 1]
  }
}

spec fn Week.describes(self, stay: Stay) -> Bool {
  stay.booked == @day_of(stay.arrival).booked[stay.nights - 1]
    and stay.wanted == max(stay.booked, @day_of(stay.arrival).arrivals[stay.nights - 1])
    and stay.revenue == range_list(stay.arrival, stay.arrival + stay.nights)
      .sum(night => @day_of(night).rate.units)
    and stay.cleaning == @cleaning.nightly.units * stay.nights + @cleaning.checkout.units
}

fn Week.stay(self, arrival: Night, nights: Nights) -> Stay {
  claim result.arrival == arrival and result.nights == nights and @describes(result)

  day = @days[arrival % 7]
  Stay {
    arrival,
    nights,
    wanted: max(day.arrivals[nights - 1], day.booked[nights - 1]),
    booked: day.booked[nights - 1],
    revenue: u32(@revenue(arrival, Int(arrival) + nights)),
    cleaning: u32(@cleaning.for_stay(nights)),
  }
}

// Every night has the same bookings as that day of the middle week.
proof fn bookings_repeat(week: Week, night: Int) {
  claim week.booked_on(night) == week.booked_on(first_night + night.floor_mod(7))
}

// The calendar's stays have all of a night's bookings, except near its ends, where some of those
// guests would arrive outside it.
pub proof fn calendar_has_bookings(week: Week, stays: [Stay], night: Int) {
  require week.has_stays(stays)
  claim rooms_booked(stays, night) <= week.booked_on(night)
  claim if 6 <= night < arrival_days { rooms_booked(stays, night) == week.booked_on(night) }

  adds_up_by_day(week, stays, night, arrival_days)
}

// The first days' stays have the bookings of those who arrive on those days.
proof fn adds_up_by_day(week: Week, stays: [Stay], night: Int, days: Int) {
  require week.has_stays(stays) and 0 <= days <= arrival_days
  decreases days
  claim rooms_booked(stays[..days * max_nights], night)
    == range_list(night - 6, night + 1).sum(arrival => {
      if 0 <= arrival < days { week.booked_from(arrival, night) } else { 0 }
    })

  if days > 0 {
    adds_up_by_day(week, stays, night, days - 1)
    prove rooms_booked(stays[..days * max_nights], night)
      == rooms_booked(stays[..(days - 1) * max_nights], night) + week.booked_from(days - 1, night)
  }
}
