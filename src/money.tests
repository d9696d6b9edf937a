test "amounts are read as people type them" {
  expect parse("1,234.5") == some(1234.50)
  expect parse(" -80 ") == some(-80)
  expect parse(".07") == some(0.07)
}

test "an amount that could be misread is refused" {
  expect parse(each("", "-", ".", "12,50", "1.234,50", ",100", "1e3", "0.001", "1 000", "1-"))
    is none
  expect parse("99999999999999999999") is none
}

test "an amount that's shown can be typed back" (amount: Money) {
  expect parse(exact(amount)) == some(amount)
}

test "a unit rounds to the nearest" {
  expect Unit.cents.format(-1234.5) == "-1,234.50"
  expect Unit.whole.format(1234.5) == "1,235"
  expect Unit.thousands.format(1_234_499.99) == "1,234"
}
