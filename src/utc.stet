// UTC, with its leap seconds. The standard library's times leave those out.
import time { Date }
import ./seconds { Places, second }

// A point in time, as the yoctoseconds that have elapsed since 1970, counting leap seconds.
pub type Instant = i128 where earliest <= it <= latest

// The start of 1972, when UTC took its present form.
pub const earliest: i128 = 730 * seconds_per_day * second

// This is in the last second of the year 9999, or earlier by the leap seconds until then.
pub const latest: i128 = 2_932_897 * seconds_per_day * second - 1

const seconds_per_day = 86_400

// The days that have ended with a leap second, as announced by the IERS.
const announced_days: [Str; 27] = [
  "1972-06-30", "1972-12-31", "1973-12-31", "1974-12-31", "1975-12-31", "1976-12-31", "1977-12-31",
  "1978-12-31", "1979-12-31", "1981-06-30", "1982-06-30", "1983-06-30", "1985-06-30", "1987-12-31",
  "1989-12-31", "1990-12-31", "1992-06-30", "1993-06-30", "1994-06-30", "1995-12-31", "1997-06-30",
  "1998-12-31", "2005-12-31", "2008-12-31", "2012-06-30", "2015-06-30", "2016-12-31",
]

pub type LeapDay = Date
  where it.year >= 1972 and it.day == time.days_in_month(it.year, it.month),
    "must be the last day of a month, in 1972 or later"

// `start` is when 23:59:60 begins.
pub data LeapSecond { day: Date, start: i128 }

pub fn LeapSecond.end(self) -> i128 { @start + second }

// Converts between instants and UTC. Its leap seconds are in order.
pub type Calendar { pub readonly leap_seconds: List<LeapSecond> }

// Makes a calendar with the announced leap seconds, and one at the end of each of `added_days`.
pub fn Calendar.new(added_days: [LeapDay]) -> Calendar {
  var days = announced_days.map(day => Date.parse(day) else panic("the list holds dates"))
  for day in added_days { days.push_unique(day) }
  days.sort()

  var leap_seconds = List<LeapSecond>()
  for earlier, day in days {
    start = ((day.day_number() + 1) * seconds_per_day + earlier) * second
    leap_seconds.push(LeapSecond { day, start })
  }

  Calendar { leap_seconds }
}

// Reads a time such as 2016-12-31T23:59:60.25Z. The Z may be left out, and the T may be a space.
pub fn Calendar.parse(self, text: Str) -> Instant? {
  (whole, fraction_digits) = text.trim_suffix("Z").cut('.')
  if whole.size != 19 or whole[10] is not 'T' | ' ' { return none }
  day = try Date.parse(whole.bytes[..10])
  second_of_day = try parse_time_of_day(whole.bytes[11..])
  fraction = if fraction_digits is some(digits) { try seconds.parse_fraction(digits) } else { 0 }
  if second_of_day == seconds_per_day and not @leap_seconds.any(leap => leap.day == day) {
    return none
  }

  earlier_leaps = @leap_seconds.partition_point(leap => leap.day < day)
  elapsed = day.day_number() * seconds_per_day + second_of_day + earlier_leaps
  Instant.of(elapsed * second + fraction)
}

// Reads HH:MM:SS as the seconds since midnight. Only 23:59 may have a second 60.
fn parse_time_of_day(text: [u8]) -> Int? {
  if text == "23:59:60".bytes { return seconds_per_day }
  (try time.TimeOfDay.parse(text)).ms_since_midnight() / 1000
}

// Writes at least `places` decimals, and more if it takes more to be exact.
pub fn Calendar.format(self, instant: Instant, places: Places) -> Text {
  started = @leap_seconds.partition_point(leap => leap.start <= instant)
  is_in_leap = started > 0 and instant < @leap_seconds[started - 1].end()

  // A leap second comes out here as a second 23:59:59.
  count = Int(instant / second) - started
  day = Date.from_day_number(count / seconds_per_day)
  hour = count % seconds_per_day / 3600
  minute = count % 3600 / 60
  whole = if is_in_leap { 60 } else { count % 60 }
  fraction = seconds.format(instant % second, places)
  "{day}T{hour.zero_pad(2)}:{minute.zero_pad(2)}:{whole.zero_pad(2)}{fraction.trim_prefix("0")}Z"
}
