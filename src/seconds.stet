// Exact lengths of time. They're counted in yoctoseconds (10^-24 s), which are finer than the
// subtick of any clock.

pub const second: i128 = 1_000_000_000_000_000_000_000_000

// How many decimals of a second are written.
pub type Places = Int where 1 <= it <= 24

// What the last of a time's decimals is worth.
pub type Resolution = i128 where 1 <= it <= second

pub fn resolution(places: Places) -> Resolution {
  var worth = second
  for _ in 0..places { worth /= 10 }
  worth
}

// What's after the decimal point of a number of seconds.
pub type Fraction = i128 where 0 <= it < second

pub spec fn are_decimals(digits: [u8]) -> Bool {
  1 <= digits.size <= 24 and every digit in digits { '0' <= digit <= '9' }
}

// What these digits are worth after a decimal point.
pub spec fn fraction_of(digits: [u8]) -> Int {
  value_of_digits(digits + repeated_byte('0', 24 - digits.size), 10)
}

// Reads the digits after a decimal point. Returns none for any other text, or over 24 digits.
pub fn parse_fraction(digits: [u8]) -> Fraction? {
  claim (result is not none) == are_decimals(digits)
  claim if result is some(fraction) { fraction == fraction_of(digits) }

  if not 1 <= digits.size <= 24 { return none }
  spec padded = digits + repeated_byte('0', 24 - digits.size)
  var count: i128 = 0
  for at in 0..24 {
    invariant count == value_of_digits(padded[..at], 10)

    count = count * 10 + if at < digits.size { try digits[at].to_digit(10) } else { 0 }
  }

  count
}

// Writes the digits after a decimal point: at least `places`, and more if it takes more to be
// exact.
pub fn decimals(fraction: Fraction, places: Places) -> Text {
  claim are_decimals(result) and result.size >= places and fraction_of(result) == fraction

  digits = fraction.text().pad_start(24, '0')
  proof int_reads_back(fraction, 24)
  proof digits_are_chars(decimal(fraction))
  var shown: Int = digits.size
  while shown > places and digits[shown - 1] == '0' { shown -= 1 }

  digits[..shown]
}

proof fn digits_are_chars(digits: [u8]) {
  require every digit in digits { '0' <= digit <= '9' }

  claim digits.char_count() == digits.size

  if digits.size > 0 { digits_are_chars(digits[..digits.size - 1]) }
}

// Reads a number of seconds with no sign or exponent, such as 12 or 0.005.
pub fn parse(text: Str) -> i128? {
  (whole_digits, fraction_digits) = text.cut('.')
  whole = try whole_digits.parse_digits(10)
  fraction = if fraction_digits is some(digits) { try parse_fraction(digits) } else { 0 }
  (try second.checked_mul(whole)).checked_add(fraction)
}

// Writes a length in seconds, with at least `places` decimals, and more if it takes more to be
// exact.
pub fn format(length: i128, places: Places) -> Text {
  sign = if length < 0 { "-" } else { "" }
  "{sign}{length.abs() / second}.{decimals(length.abs() % second, places)}"
}
