// Figures as people and spreadsheets write them, such as "1,200" and "$189.50".
//
// A grid and a field read them differently. A grid has to take back what it shows and copies, which
// has a decimal point and commas between the thousands in any browser. It also reads a cell through
// FromText, which is given only the text. So Count and Amount go by that one format. A field's text
// is typed in the user's own language, so FieldText also takes a decimal comma and other scripts'
// digits, and refuses "1.200" as unclear.
import unicode
import ./limits { FreeRooms, GroupRooms, Money, Percent, Price, Rooms }

// A grid's cell that holds rooms.
pub data Count { rooms: Rooms }

pub Count is Shown {
  fn text(self) -> Text { "{@rooms}" }
}

pub Count is FromText {
  misfit = limits.takes_rooms

  fn read(text: Str) -> Count? {
    digits = try without_commas(text.trim())
    Count { rooms: try Rooms.of(try digits.to_int()) }
  }
}

// A grid's cell that holds money.
pub data Amount { price: Price }

pub Amount is Shown {
  fn text(self) -> Text { "{@price}" }
}

pub Amount is FromText {
  misfit = limits.takes_price

  fn read(text: Str) -> Amount? {
    number = text.trim().strip_prefix("$") else text
    digits = try without_commas(number.trim())
    Amount { price: try Price.of(try Money.read(digits)) }
  }
}

// What was typed in a field outside the grids. Each way of reading it gives none if it's refused.
pub data FieldText { text: Text, has_decimal_comma: Bool }

pub fn FieldText.amount(self) -> Price? {
  text = respelled(@text)
  Price.of(try Money.read(try @plain(text.strip_prefix("$") else text)))
}

// Only an empty field means that there's no offer.
pub fn FieldText.offer(self) -> (Price?)? {
  if @is_empty() { some(none) } else { some(some(try @amount())) }
}

pub fn FieldText.margin(self) -> Percent? {
  text = respelled(@text)
  Percent.of(try @whole(text.strip_suffix("%") else text))
}

pub fn FieldText.rooms(self) -> Rooms? { Rooms.of(try @count()) }

pub fn FieldText.group_rooms(self) -> GroupRooms? { GroupRooms.of(try @count()) }

pub fn FieldText.free_rooms(self) -> FreeRooms? { FreeRooms.of(try @count()) }

pub fn FieldText.is_empty(self) -> Bool { respelled(@text).is_empty() }

fn FieldText.count(self) -> Int? { @whole(respelled(@text)) }

fn FieldText.whole(self, number: Str) -> Int? { (try @plain(number)).to_int() }

// The number with a point for its decimal mark, and nothing between its thousands.
fn FieldText.plain(self, number: Str) -> Text? {
  text = unicode.trim(number).lower_ascii()
  (digits, _) = text.cut('e')
  plain = if @has_decimal_comma {
    digits.replace(",", ".")
  } else {
    without_commas(digits) else try without_commas(try digits.strip_prefix("+"))
  }

  // "1.200" may mean 1,200, so it's never taken for 1.20.
  if plain.cut('.').1 is some(decimals) and decimals.size > 2 { return none }
  "{plain}{text[digits.size..]}"
}

// The same in ASCII's digits and marks, without the spaces and unseen marks that a paste can bring.
fn respelled(typed: Str) -> Text {
  var text = ""
  for char in typed.chars {
    match char {
      '٫' | '．' => text.push('.')
      '−' | '－' => text.push('-')
      _ if unicode.digit_value(char) is some(digit) => text.add("{digit}")
      else => if not unicode.is_default_ignorable(char) { text.push_char(char) }
    }
  }

  copy unicode.trim(text)
}

// A comma may only part the thousands, so that "189,50" is never taken for 18,950.
fn without_commas(number: Str) -> Text? {
  (whole, _) = number.cut('.')
  if not whole.has(',') { return copy number }

  thousands = try whole.replace(",", "").to_int()
  if thousands.with_commas() != whole { return none }
  "{thousands}{number[whole.size..]}"
}
