expect parse("1.5", 6) == 1_500_000
expect parse("12", 3) == 12_000
expect parse("0.000001", 6) == 1
expect seconds(40_000) == "0.040000"

test "anything but digits and one point is refused" {
  text = each("", ".", "1.", ".5", "-1", "+1", "1.-5", "1.2.3", "1e3", " 1", "0.0000001")
  expect parse(text, 6) is none
}

test "a number that overflows is refused" {
  expect parse("9223372036854.775807", 6) == Int.max_value()
  expect parse("9223372036854.775808", 6) is none
  expect parse("9223372036855", 6) is none
}

test "seconds read back the same" (micros: Size) { expect parse(seconds(micros), 6) == micros }
