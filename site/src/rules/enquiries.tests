import ./examples

test "a group arrives on the date that's chosen, in a week that starts on Sunday" (date: Date) {
  var enquiry = examples.first_enquiry(Date { year: 2027, month: 1, day: 9 })
  before = enquiry.arrival()
  enquiry.arrive_on(date)
  if 2 <= date.year <= 9998 { expect enquiry.arrival() == date }
  if date.year == 0 { expect enquiry.arrival() == before }
  expect enquiry.sunday <= enquiry.arrival() and enquiry.sunday.weekday() == 7
}
