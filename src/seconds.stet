// Exact lengths of time. They're counted in yoctoseconds (10^-24 s), which are finer than the
// subtick of any clock.

pub const second: i128 = 1_000_000_000_000_000_000_000_000

// How many decimals of a second are written.
pub type Places = Int where 1 <= it <= 24

// What the last of a time's decimals is worth.
pub type Resolution = i128 where 1 <= it <= second

pub fn resolution(places: Places) -> Resolution {
  var worth = second
  for _ in 0..places { worth /= 10 }
  worth
}

// Reads the digits after a decimal point. Returns none for any other text, or over 24 digits.
pub fn parse_fraction(digits: Str) -> i128? {
  places = try Places.of(digits.size)
  var count: i128 = 0
  for digit in digits.bytes { count = count * 10 + try digit.to_digit(10) }
  count * resolution(places)
}

// Reads a number of seconds with no sign or exponent, such as 12 or 0.005.
pub fn parse(text: Str) -> i128? {
  (whole_digits, fraction_digits) = text.cut('.')
  whole = try whole_digits.parse_digits(10)
  fraction = if fraction_digits is some(digits) { try parse_fraction(digits) } else { 0 }
  (try second.checked_mul(whole)).checked_add(fraction)
}

// Writes a length in seconds, with at least `places` decimals, and more if it takes more to be
// exact.
pub fn format(length: i128, places: Places) -> Text {
  sign = if length < 0 { "-" } else { "" }
  digits = (length.abs() % second).text().pad_start(24, '0')
  var shown: Int = digits.size
  while shown > places and digits[shown - 1] == '0' { shown -= 1 }
  "{sign}{length.abs() / second}.{digits[..shown]}"
}
