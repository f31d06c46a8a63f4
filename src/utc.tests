fn at(text: Str) -> Instant { Calendar([]).parse(text) else panic("that's a time") }

test "a leap second takes a second" {
  expect at("2016-12-31T23:59:60Z") - at("2016-12-31T23:59:59Z") == second
  expect at("2017-01-01T00:00:00Z") - at("2016-12-31T23:59:59Z") == 2 * second
  expect at("2018-01-01T00:00:00Z") - at("2017-12-31T23:59:59Z") == second
}

// These are the first column of the IERS's leap-seconds.list: the second after each leap second,
// counted from 1900 without them.
const ntp_times: [Int; 27] = [
  2287785600, 2303683200, 2335219200, 2366755200, 2398291200, 2429913600, 2461449600, 2492985600,
  2524521600, 2571782400, 2603318400, 2634854400, 2698012800, 2776982400, 2840140800, 2871676800,
  2918937600, 2950473600, 2982009600, 3029443200, 3076704000, 3124137600, 3345062400, 3439756800,
  3550089600, 3644697600, 3692217600,
]

test "the leap seconds are those of the IERS" {
  leap_seconds = Calendar([]).leap_seconds
  expect leap_seconds.size == ntp_times.size
  for earlier, leap in leap_seconds {
    expect leap.start == (ntp_times[earlier] - 2_208_988_800 + earlier) * second
  }
}

test "times around a leap second are written as they were read" {
  text = each(
    "1972-01-01T00:00:00.000Z",
    "2016-12-31T23:59:59.999Z",
    "2016-12-31T23:59:60.000Z",
    "2016-12-31T23:59:60.999999999999999999999999Z",
    "2017-01-01T00:00:00.000Z",
  )
  expect Calendar([]).format(at(text), 3) == text
}

test "the T and the Z are optional" {
  expect at("2020-02-29 01:02:03") == at("2020-02-29T01:02:03Z")
}

test "a time that UTC never had is refused" {
  text = each(
    "2017-12-31T23:59:60Z",
    "2016-12-31T23:58:60Z",
    "2016-12-31T24:00:00Z",
    "2021-02-29T00:00:00Z",
    "1971-12-31T23:59:59Z",
    "2020-01-01T00:00:00+01:00",
    "2020-01-01T00:00:00.Z",
    "2020-01-01T00:00Z",
    "",
  )
  expect Calendar([]).parse(text) is none
}

test "a leap second can be added, and counts once" {
  added = Date { year: 2030, month: 6, day: 30 }
  calendar = Calendar([added, added, Date { year: 2016, month: 12, day: 31 }])
  expect calendar.leap_seconds.size == 28
  expect calendar.parse("2030-06-30T23:59:60Z") == at("2030-07-01T00:00:00Z")
  expect calendar.parse("2030-07-01T00:00:00Z") == at("2030-07-01T00:00:01Z")
}

test "every instant reads back" (instant: Instant, places: Places) {
  calendar = Calendar([])
  expect calendar.parse(calendar.format(instant, places)) == instant
}

test "any text is read or refused" (text: Text) { _ = Calendar([]).parse(text) }
