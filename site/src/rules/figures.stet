// Figures as the grid and spreadsheets write them, such as "1,200" and "$189.50".
import ./bookings { Rooms }
import ./week { Money, Price }

pub data Count { rooms: Rooms }

pub Count is Shown {
  fn text(self) -> Text { "{@rooms}" }
}

pub Count is FromText {
  misfit = "Enter a whole number from 0 to 9,999."

  fn read(text: Str) -> Count? {
    digits = try without_commas(text.trim())
    Count { rooms: try Rooms.of(try digits.to_int()) }
  }
}

pub data Amount { price: Price }

pub Amount is Shown {
  fn text(self) -> Text { "{@price}" }
}

pub Amount is FromText {
  misfit = "Enter an amount from 0 to 50,000."

  fn read(text: Str) -> Amount? {
    number = text.trim().strip_prefix("$") else text
    digits = try without_commas(number.trim())
    Amount { price: try Price.of(try Money.read(digits)) }
  }
}

// A comma may only part the thousands, so that "189,50" is never taken for 18,950.
fn without_commas(number: Str) -> Text? {
  (whole, _) = number.cut('.')
  if not whole.has(',') { return copy number }

  thousands = try whole.replace(",", "").to_int()
  if thousands.with_commas() != whole { return none }
  "{thousands}{number[whole.size..]}"
}
