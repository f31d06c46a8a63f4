// A time as a UTC clock shows it, and its text. Only a calendar knows which days have a 23:59:60.
import time { Date, date_text }
import ./seconds { Fraction, Places, are_decimals, fraction_of }

pub const seconds_per_day = 86_400

// This is 86,400 during 23:59:60.
pub type SecondOfDay = Int where 0 <= it <= seconds_per_day

pub data UtcTime { day: Date, second_of_day: SecondOfDay, fraction: Fraction }

// Whether the text is this time, as in 2016-12-31T23:59:60.25Z. The decimals and the Z may be left
// out, and the T may be a space.
pub spec fn spells(text: [u8], utc: UtcTime) -> Bool {
  end = if text.size > 0 and text[text.size - 1] == 'Z' { text.size - 1 } else { text.size }
  end >= 19
    and text[..10] == date_text(utc.day)
    and text[10] is 'T' | ' '
    and spells_second(text[11..19], utc.second_of_day)
    and if end == 19 {
      utc.fraction == 0
    } else {
      text[19] == '.' and are_decimals(text[20..end]) and fraction_of(text[20..end]) == utc.fraction
    }
}

// Whether the text is this second as HH:MM:SS. Only 23:59 has a second 60.
spec fn spells_second(text: [u8], second_of_day: Int) -> Bool {
  if text.size != 8 or text[2] != ':' or text[5] != ':' { return false }
  (hour, minute, whole) = (two_digits(text, 0), two_digits(text, 3), two_digits(text, 6))
  second_of_day == 3600 * hour + 60 * minute + whole
    and ((0 <= hour < 24 and 0 <= minute < 60 and 0 <= whole < 60)
      or (hour == 23 and minute == 59 and whole == 60))
}

// It's -1 unless both are digits.
spec fn two_digits(text: [u8], at: Int) -> Int {
  if 0 <= at < text.size - 1 and '0' <= text[at] <= '9' and '0' <= text[at + 1] <= '9' {
    10 * (Int(text[at]) - '0') + Int(text[at + 1]) - '0'
  } else {
    -1
  }
}

pub fn UtcTime.parse(text: [u8]) -> UtcTime? {
  claim if result is some(utc) { spells(text, utc) }
  claim every utc: UtcTime {
    if spells(text, utc) { result == utc }
  } by {
    time.date_text_round_trip(utc.day, text)
  }

  end = if text.last() == 'Z' { text.size - 1 } else { text.size }
  if end < 19 or text[10] is not 'T' | ' ' or (end > 19 and text[19] != '.') { return none }
  UtcTime {
    day: try Date.parse(text[..10]),
    second_of_day: try parse_second(text[11..19]),
    fraction: if end == 19 { 0 } else { try seconds.parse_fraction(text[20..end]) },
  }
}

fn parse_second(text: [u8]) -> SecondOfDay? {
  claim if result is some(found) { spells_second(text, found) }
  claim every each_second: SecondOfDay {
    if spells_second(text, each_second) { result == each_second }
  }

  [h1, h2, ':', m1, m2, ':', s1, s2] = text else return none
  (hour, minute, whole) = (try number(h1, h2), try number(m1, m2), try number(s1, s2))
  last_second = if hour == 23 and minute == 59 { 60 } else { 59 }
  if hour > 23 or minute > 59 or whole > last_second { return none }
  3600 * hour + 60 * minute + whole
}

fn number(tens: u8, ones: u8) -> Int? { 10 * (try tens.to_digit(10)) + try ones.to_digit(10) }

// Writes at least `places` decimals, and more if it takes more to be exact.
pub fn UtcTime.format(self, places: Places) -> Text {
  claim spells(result, self)

  "{@day}T{format_second(@second_of_day)}.{seconds.decimals(@fraction, places)}Z"
}

fn format_second(second_of_day: SecondOfDay) -> Text {
  claim spells_second(result, second_of_day)

  // A leap second belongs to the last minute of its day.
  minutes = min(second_of_day, seconds_per_day - 1) / 60
  (hour, minute, whole) = (minutes / 60, minutes % 60, second_of_day - 60 * minutes)
  proof pads_to_two_digits(hour)
  proof pads_to_two_digits(minute)
  proof pads_to_two_digits(whole)
  "{hour.zero_pad(2)}:{minute.zero_pad(2)}:{whole.zero_pad(2)}"
}

proof fn pads_to_two_digits(count: Int) {
  require 0 <= count < 100

  claim zero_padded(count, 2).size == 2 and two_digits(zero_padded(count, 2), 0) == count
}
