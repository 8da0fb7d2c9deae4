// Everything that a revenue manager enters, and the dates that it's about.
import json { Json }
import time { Date }
import ./bookings { Cents }
import ./quotes { Group }
import ./week { Price, Week, Weekday, first_night }

// The years at either end are left out, so that the weeks on both sides always have dates.
pub type Sunday = Date where it.weekday() == 7 and 1 <= it.year <= 9998

// `offer` is the rate that the group has asked for, if it has named one.
pub data Enquiry { sunday: Sunday, week: Week, group: Group, offer: Price? }
pub Enquiry is Json

pub fn sunday_of(date: Date) -> Sunday? { Sunday.of(try date.plus_days(-(date.weekday() % 7))) }

pub fn date_of(sunday: Sunday, night: Int) -> Date {
  sunday.plus_days(night - first_night) else panic("the night is far outside the calendar")
}

pub fn Enquiry.arrival(self) -> Date { date_of(@sunday, first_night + @group.arrival) }

// The first day of its week that the group could be moved to. If its own date has gone, the page is
// only a look back, and has the whole week.
pub fn Enquiry.earliest_day(self, today: Date) -> Weekday {
  if @sunday <= today and today <= @arrival() { Weekday(today.weekday() % 7) } else { 0 }
}

pub fn Enquiry.offer_in_cents(self) -> Cents? { @offer.map(it => it.units) }

// Moves the group, and the week with it. A date at the very ends of the calendar changes nothing.
pub fn Enquiry.arrive_on(edit self, date: Date) {
  @sunday = sunday_of(date) else return
  @group.arrival = Weekday(date.weekday() % 7)
}
