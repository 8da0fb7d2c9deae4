import ./examples

test "a group arrives on the date that's chosen, in a week that starts on Sunday" (date: Date) {
  var enquiry = examples.first_enquiry(Date { year: 2027, month: 1, day: 9 })
  before = enquiry.arrival()
  enquiry.arrive_on(date)
  if 2 <= date.year <= 9998 { expect enquiry.arrival() == date }
  if date.year == 0 { expect enquiry.arrival() == before }
  expect enquiry.sunday <= enquiry.arrival() and enquiry.sunday.weekday() == 7
}

test "the earliest day is today in the group's own week, until it has come, and otherwise Sunday" {
  var enquiry = examples.first_enquiry(Date { year: 2027, month: 1, day: 9 })
  enquiry.arrive_on(Date { year: 2027, month: 2, day: 11 })

  // That's a Thursday, and these days run from the Friday before to the Monday after.
  days = List.filled_by(11, i => Date { year: 2027, month: 2, day: 5 + i })
  expect days.map(today => Int(enquiry.earliest_day(today))) == [0, 0, 0, 1, 2, 3, 4, 0, 0, 0, 0]
}
