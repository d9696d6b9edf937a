test "amounts are read as people type them" {
  expect parse("1,234.5") == some(1234.50)
  expect parse(" -80 ") == some(-80)
  expect parse(".07") == some(0.07)
}

test "what could be misread is refused" {
  expect parse(each("", "-", ".", "12,50", "1.234,50", ",100", "1e3", "0.001", "1 000", "1-"))
    is none
  expect parse("99999999999999999999") is none
}

test "an amount that's shown can be typed back" (amount: Money) {
  expect parse(exact(amount)) == some(amount)
}
