// UTC, with its leap seconds. The standard library's times leave those out.
import time { Date, epoch_day }
import ./seconds { Places, second }
import ./utc_time { UtcTime, seconds_per_day }

// A point in time, as the yoctoseconds that have elapsed since 1970, counting leap seconds.
pub type Instant = i128 where earliest <= it <= latest

// The start of 1972, when UTC took its present form.
pub const earliest: i128 = 730 * seconds_per_day * second

// This is in the last second of the year 9999, or earlier by the leap seconds until then.
pub const latest: i128 = 2_932_897 * seconds_per_day * second - 1

// The days that have ended with a leap second, as announced by the IERS.
const announced_days: List<LeapDay> = [
  "1972-06-30", "1972-12-31", "1973-12-31", "1974-12-31", "1975-12-31", "1976-12-31", "1977-12-31",
  "1978-12-31", "1979-12-31", "1981-06-30", "1982-06-30", "1983-06-30", "1985-06-30", "1987-12-31",
  "1989-12-31", "1990-12-31", "1992-06-30", "1993-06-30", "1994-06-30", "1995-12-31", "1997-06-30",
  "1998-12-31", "2005-12-31", "2008-12-31", "2012-06-30", "2015-06-30", "2016-12-31",
].map(day => LeapDay(Date.parse(day) else panic("the list holds dates")))

pub type LeapDay = Date
  where it.year >= 1972 and it.day == time.days_in_month(it.year, it.month),
    "must be the last day of a month, in 1972 or later"

// `start` is when 23:59:60 begins.
pub data LeapSecond { day: LeapDay, start: i128 }

pub fn LeapSecond.end(self) -> i128 { @start + second }

// Converts between instants and UTC.
pub type Calendar { pub readonly leap_seconds: List<LeapSecond> }
  claim every later in 0..@leap_seconds.size {
    every earlier in 0..later {
      epoch_day(@leap_seconds[earlier].day) < epoch_day(@leap_seconds[later].day)
    }
  }
  // Each starts at its day's midnight, which the earlier ones have put off.
  claim every earlier, leap in @leap_seconds {
    leap.start == ((epoch_day(leap.day) + 1) * seconds_per_day + earlier) * second
  }

pub spec fn Calendar.is_leap_day(self, day: Date) -> Bool {
  any leap in @leap_seconds { leap.day == day }
}

// Whether UTC has such a time. Only a leap day has a 23:59:60.
pub spec fn Calendar.has(self, utc: UtcTime) -> Bool {
  utc.second_of_day < seconds_per_day or @is_leap_day(utc.day)
}

// The time since 1970: that of ordinary days, and a second for each leap day that's over.
pub spec fn Calendar.elapsed(self, utc: UtcTime) -> Int {
  leaps = @leap_seconds.count(leap => epoch_day(leap.day) < epoch_day(utc.day))
  (epoch_day(utc.day) * seconds_per_day + utc.second_of_day + leaps) * second + utc.fraction
}

// Whether the text is a time that UTC has, and that time is this instant.
pub spec fn Calendar.spells(self, text: [u8], instant: Instant) -> Bool {
  any utc: UtcTime {
    utc_time.spells(text, utc) and @has(utc) and @elapsed(utc) == instant
  }
}

// Makes a calendar with the announced leap seconds, and one at the end of each of `added_days`.
pub fn Calendar.new(added_days: [LeapDay]) -> Calendar {
  claim every day in announced_days { result.is_leap_day(day) }
  claim every day in added_days { result.is_leap_day(day) }
  claim every leap in result.leap_seconds {
    announced_days.has(leap.day) or added_days.has(leap.day)
  }

  days = in_order(announced_days + added_days)
  var leap_seconds = List<LeapSecond>()
  for earlier, day in days {
    invariant leap_seconds.size == earlier
    invariant every at, leap in leap_seconds {
      leap.day == days[at]
        and leap.start == ((epoch_day(leap.day) + 1) * seconds_per_day + at) * second
    }

    start = ((day.day_number() + 1) * seconds_per_day + earlier) * second
    leap_seconds.push(LeapSecond { day, start })
  }

  prove every at, day in days { leap_seconds[at].day == day }
  Calendar { leap_seconds }
}

fn in_order(days: [LeapDay]) -> List<LeapDay> {
  claim every day in days { result.has(day) }
  claim every day in result { days.has(day) }
  claim every later in 0..result.size {
    every earlier in 0..later { epoch_day(result[earlier]) < epoch_day(result[later]) }
  }

  var sorted = days.sorted()
  sorted.dedup()
  sorted
}

// Returns none if UTC has no such time, or it's outside the range of an instant.
pub fn Calendar.instant(self, utc: UtcTime) -> Instant? {
  claim (result is not none) == (@has(utc) and earliest <= @elapsed(utc) <= latest)
  claim if result is some(instant) { instant == @elapsed(utc) }

  if utc.second_of_day == seconds_per_day and not @leap_seconds.any(leap => leap.day == utc.day) {
    return none
  }

  day_number = utc.day.day_number()
  earlier_leaps = @leap_seconds.partition_point(leap => leap.day.day_number() < day_number)
  count = day_number * seconds_per_day + utc.second_of_day + earlier_leaps
  Instant.of(count * second + utc.fraction)
}

pub fn Calendar.utc(self, instant: Instant) -> UtcTime {
  claim never panics
  claim @has(result) and @elapsed(result) == instant
  claim (result.second_of_day == seconds_per_day)
    == any leap in @leap_seconds { leap.start <= instant < leap.start + second }
  claim every leap in @leap_seconds {
    (epoch_day(result.day) <= epoch_day(leap.day)) == (instant < leap.start + second)
  }

  started = @leap_seconds.partition_point(leap => leap.start <= instant)
  fraction = instant % second
  if started > 0 and instant < @leap_seconds[started - 1].end() {
    return UtcTime { day: @leap_seconds[started - 1].day, second_of_day: seconds_per_day, fraction }
  }

  count = Int(instant / second) - started
  prove if started > 0 { epoch_day(@leap_seconds[started - 1].day) >= 0 }
  prove 0 <= count
  day = Date.from_day_number(count / seconds_per_day)
  UtcTime { day, second_of_day: count % seconds_per_day, fraction }
}

// Reads a time such as 2016-12-31T23:59:60.25Z. The Z may be left out, and the T may be a space.
pub fn Calendar.parse(self, text: Str) -> Instant? {
  claim every instant: Instant { (result == instant) == @spells(text, instant) }

  @instant(try UtcTime.parse(text))
}

// Writes at least `places` decimals, and more if it takes more to be exact.
pub fn Calendar.format(self, instant: Instant, places: Places) -> Text {
  claim @spells(result, instant)

  @utc(instant).format(places)
}

// So a table that's written is read back with the same times.
pub proof fn times_read_back(calendar: Calendar, instant: Instant, places: Places) {
  claim if calendar.format(instant, places) returns text
      and calendar.parse(text) returns read_back {
    read_back == instant
  }
}
