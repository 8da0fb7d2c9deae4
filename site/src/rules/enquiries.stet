// Everything that a revenue manager enters, and the dates that it's about.
import json { Json }
import time { Date, days_between }
import ./limits { Price, Rooms }
import ./plans { Cents }
import ./quotes { Group }
import ./week { Day, Week, Weekday, first_night }

// The years at either end are left out, so that the weeks on both sides always have dates.
pub type Sunday = Date where it.weekday() == 7 and 1 <= it.year <= 9998

// `offer` is the rate that the group has asked for, if it has named one. `booked_in` is the week in
// which a booking was last entered or changed.
pub data Enquiry {
  sunday: Sunday,
  week: Week,
  group: Group,
  offer: Price?,
  booked_in: Sunday? = none,
}

pub Enquiry is Json

pub fn sunday_of(date: Date) -> Sunday? { Sunday.of(try date.plus_days(-(date.weekday() % 7))) }

pub fn weekday_of(date: Date) -> Weekday { date.weekday() % 7 }

pub fn date_of(sunday: Sunday, night: Int) -> Date {
  sunday.plus_days(night - first_night) else panic("the night is far outside the calendar")
}

pub fn Enquiry.arrival(self) -> Date { date_of(@sunday, first_night + @group.arrival) }

// The calendar's night for a date, which may be in another week.
pub fn Enquiry.night_of(self, date: Date) -> Int { first_night + days_between(@sunday, date) }

// Seven dates in a row from three days before the group's, less any that it can't be moved to. They
// begin no earlier than today, unless its own date has gone and the page is only a look back.
pub fn Enquiry.nearby_dates(self, today: Date) -> List<Date> {
  spec own = @sunday.day_number() + @group.arrival
  spec first = if own - 3 < today.day_number() <= own { today.day_number() } else { own - 3 }
  claim every date: Date {
    result.has(date) == (first <= date.day_number() < first + 7 and sunday_of(date) is not none)
  }

  claim every later in 0..result.size {
    every earlier in 0..later { result[earlier].day_number() < result[later].day_number() }
  }

  claim result.has(@arrival())

  // A group that's still to come is never offered a day that has gone.
  claim if today.day_number() <= own {
    every date in result { days_between(today, date) >= 0 }
  }

  days_left = days_between(today, @arrival())
  days_before = if 0 <= days_left < 3 { days_left } else { 3 }
  seven = List.filled_by(7, i => date_of(@sunday, first_night + @group.arrival - days_before + i))
  prove every i, date in seven { date.day_number() == first + i }
  seven.filter(date => sunday_of(date) is not none)
}

pub fn Enquiry.offer_in_cents(self) -> Cents? { @offer.map(it => it.units) }

// Sets the rooms that are booked from this day, for each length of stay.
pub fn Enquiry.book(edit self, weekday: Weekday, rooms: [Rooms; 7]) {
  spec day = Day { ..old @week.days[weekday], booked: rooms }
  claim every i in 0..7 {
    @week.days[i] == if i == weekday { day } else { old @week.days[i] }
  }

  claim @booked_in == if @week == old @week { old @booked_in } else { some(@sunday) }
  claim @week.cleaning == old @week.cleaning
  claim self == Enquiry { ..old self, week: @week, booked_in: @booked_in }

  if rooms == @week.days[weekday].booked { return }
  @week.days[weekday].booked = rooms
  @booked_in = @sunday
}

// The week that the bookings were entered for, if there are any and it isn't this one.
pub fn Enquiry.other_booked_week(self) -> Sunday? {
  spec has_bookings = any day in @week.days {
    any rooms in day.booked { rooms > 0 }
  }

  claim result == if has_bookings and @booked_in != @sunday { @booked_in } else { none }

  if @booked_in == @sunday or @week.days.all(day => day.booked == [0; 7]) { return none }
  @booked_in
}

// Moves the group, and the week with it. A date at the very ends of the calendar changes nothing.
pub fn Enquiry.arrive_on(edit self, date: Date) {
  claim if sunday_of(date) is none { identical(self, old self) } else { @arrival() == date }
  claim @week == old @week and @offer == old @offer and @booked_in == old @booked_in
  claim @group == Group { ..old @group, arrival: @group.arrival }

  @sunday = sunday_of(date) else return
  @group.arrival = weekday_of(date)
}
