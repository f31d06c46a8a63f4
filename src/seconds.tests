test "seconds are read exactly" {
  expect parse("12") == 12 * second
  expect parse("0.005") == second / 200
  expect parse("1.000000000000000000000001") == second + 1
}

test "anything but a plain number is refused" {
  expect parse(each("", "-1", "+1", "1.", ".5", "1e3", "1.2.3", "1.-2", "1 ", "999999999999999"))
    is none
  expect parse("0.0000000000000000000000001") is none
}

test "a length is written without rounding" {
  expect format(-second / 200, 6) == "-0.005000"
  expect format(0, 3) == "0.000"
  expect format(second + second / 16, 1) == "1.0625"
}

test "what's written reads back" (whole: u32, fraction: u64, places: Places) {
  length = whole * second + fraction
  expect parse(format(length, places)) == length
}
