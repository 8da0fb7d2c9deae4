test "a count is read back, with its comma or without" (rooms: Rooms) {
  expect Count.read("{rooms}") == Count { rooms }
  expect Count.read(rooms.with_commas()) == Count { rooms }
}

test "an amount is read back, plain or as money" (price: Price) {
  as_money = "${(price.units / 100).with_commas()}.{(price.units % 100).zero_pad(2)}"
  expect Amount.read("{Amount { price }}") == Amount { price }
  expect Amount.read(as_money) == Amount { price }
}

// A spreadsheet's accounting format has spaces around the sign.
expect Amount.read(" $ 1,189.50 ") == Amount { price: 1189.50 }

// README.md gives this limit.
expect Amount.read("1.200") == Amount { price: 1.20 }

test "a figure that's out of range or could be misread is refused" {
  text =
    each("189,50", "1,2", "0,125", "12,00,0", ",100", "1.200,50", "1.5,0", "1.005", "-4", "50,001")
  expect Count.read(text) is none and Amount.read(text) is none
}

expect ["2.5", "$5", "10,000"].all(text => Count.read(text) is none)
expect ["$", "$$5", "€5", "-$5"].all(text => Amount.read(text) is none)

fn typed(text: Str, has_decimal_comma: Bool = false) -> FieldText {
  FieldText { text, has_decimal_comma }
}

test "a field reads any amount, with its sign or without, in either kind of language" (
  price: Price,
) {
  sign = each("", "$", " $\u{a0}")
  (dollars, cents) = (price.units / 100, (price.units % 100).zero_pad(2))
  expect typed("{sign}{dollars}.{cents}", has_decimal_comma: each(false, true)).amount() == price
  expect typed("{sign}{dollars.with_commas()}.{cents}").amount() == price
  expect typed("{sign}{dollars},{cents}", has_decimal_comma: true).amount() == price
  expect typed("{sign}{dollars},{cents}").offer() is none
}

test "a field reads any margin, with its sign or without" (margin: Percent) {
  expect typed("{margin}{each("", "%", "\u{202f}% ")}").margin() == margin
}

test "a field takes the other ways of writing a number that a browser's own field does" {
  text = each(
    "+1,200",
    "1200.",
    "01200",
    "1.2E3",
    "1,200e0",
    "\u{200e}1200\u{a0}",
    "１２００．０",
    "١٢٠٠٫٠",
  )
  expect typed(text).amount() == 1200
}

test "a field refuses a figure that could be misread, in either kind of language" {
  field = typed(
    each("1.200", "1.200,50", "1 200", "12²", "$", "$$5", "5$", "-$5", "%5", "5%%"),
    has_decimal_comma: each(false, true),
  )
  expect field.offer() is none and field.margin() is none and field.rooms() is none
}

expect typed("1,200", has_decimal_comma: true).amount() is none
expect typed("1,200").group_rooms() == 1200
expect typed("0").group_rooms() is none and typed("0").rooms() == 0
expect ["0", "99"].map(text => typed(text).free_rooms()) == [some(0), some(99)]
expect typed("5%").amount() is none and typed("$5").margin() is none
expect typed(" ").offer() is some(none) and typed(" ").amount() is none
