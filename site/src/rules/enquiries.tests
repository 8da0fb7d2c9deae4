import ./examples

test "a group arrives on the date that's chosen, in a week that starts on Sunday" (date: Date) {
  var enquiry = examples.first_enquiry(Date { year: 2027, month: 1, day: 9 })
  before = enquiry.arrival()
  enquiry.arrive_on(date)
  if 2 <= date.year <= 9998 { expect enquiry.arrival() == date }
  if date.year == 0 { expect enquiry.arrival() == before }
  expect enquiry.sunday <= enquiry.arrival() and enquiry.sunday.weekday() == 7
}

fn arriving(date: Date) -> Enquiry {
  var enquiry = examples.first_enquiry(Date { year: 2027, month: 1, day: 9 })
  enquiry.arrive_on(date)
  enquiry
}

fn february(day: Int) -> Date { Date { year: 2027, month: 2, day } }

test "the nearby dates begin three days before the group's, or today if it's about to come" {
  arrival = each(7..=13)
  for step, days_before in [3, 3, 3, 2, 1, 0, 3, 3, 3] {
    first = arrival - days_before
    expect arriving(february(arrival)).nearby_dates(february(arrival - 5 + step))
      == february(first).through(february(first + 6))
  }
}

test "at the ends of the calendar, the dates that the group can't be moved to are left out" {
  (first, last) = (Date { year: 1, month: 1, day: 7 }, Date { year: 9999, month: 1, day: 2 })
  expect arriving(first).nearby_dates(february(1)) == first.through(first.with_day(10))
  expect arriving(last).nearby_dates(february(1))
    == Date { year: 9998, month: 12, day: 30 }.through(last)
  expect arriving(last).nearby_dates(last) == [last]
}

test "the group can be moved to any nearby date, and its own is one of them" (
  date: Date,
  today: Date,
) {
  enquiry = arriving(date)
  nearby = enquiry.nearby_dates(today)
  expect nearby.has(enquiry.arrival())
  expect nearby.all(other => arriving(other).arrival() == other)
}
