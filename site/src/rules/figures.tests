test "a count is read back, with its comma or without" (rooms: Rooms) {
  expect Count.read("{rooms}") == Count { rooms }
  expect Count.read(rooms.with_commas()) == Count { rooms }
}

test "an amount is read back, plain or as money" (price: Price) {
  as_money = "${(price.units / 100).with_commas()}.{(price.units % 100).zero_pad(2)}"
  expect Amount.read("{Amount { price }}") == Amount { price }
  expect Amount.read(as_money) == Amount { price }
}

// A spreadsheet's accounting format has spaces around the sign.
expect Amount.read(" $ 1,189.50 ") == Amount { price: 1189.50 }

test "a figure that's out of range or could be misread is refused" {
  text =
    each("189,50", "1,2", "0,125", "12,00,0", ",100", "1.200,50", "1.5,0", "1.005", "-4", "50,001")
  expect Count.read(text) is none and Amount.read(text) is none
}

expect ["2.5", "$5", "10,000"].all(text => Count.read(text) is none)
expect ["$", "$$5", "€5", "-$5"].all(text => Amount.read(text) is none)
