import ./flights { instant, microsecond }
import ./sheet { InvalidLine }
import ./utc { Calendar }

const rows = """
  station,margin,locked,received
  DSS-14,3.0,true,2016-12-31T23:59:60.5Z
  43,2.999,TRUE,2020-01-02 00:00:00
  DSS-63,,false,2020-01-03T00:00:00Z
  """

// The lines that pass a filter. The first row is line 2.
fn passing(filter_text: Str) -> List<Int> {
  filter = parse(filter_text)
  var sheet = Sheet(rows, []), lines = List<Int>()
  filter.check_columns(sheet)
  while sheet.next() {
    if filter.trusts(sheet) { lines.push(sheet.line()) }
  }

  lines
}

test "cells compare as numbers, text, flags and times" {
  expect passing("margin >= 3") == [2]
  expect passing(`station starts_with "DSS"`) == [2, 4]
  expect passing("locked") == [2, 3]
  expect passing("received < 2020-01-02T12:00:00Z") == [2, 3]
  expect passing("received >= 2020-01-03") == [4]
  expect passing("margin > 1\n  and not (station = 'DSS-14')\n") == [3]
}

test "a station's number can be compared as text" {
  expect passing(`station = "43"`) == [3]
  expect passing(`station in ("43", "DSS-63")`) == [3, 4]
}

test "an empty cell fails every comparison but !=" {
  expect passing("margin < 100") == [2, 3]
  expect passing("margin = null") == [4]
  expect passing("margin != 3") == [3, 4]
}

test "a mistake in a filter is an error" {
  expect passing("true or margn > 3") fails InvalidLine {
    line: 1,
    message: "the filter names margn, which isn't a column",
  }

  expect passing("station > 20") fails InvalidLine {
    line: 2,
    message: `the filter compares values of different kinds, where station is "DSS-14"`,
  }

  expect passing(each("margin >", "", "link.margin > 3", "^margin > 3")) fails InvalidFilter { .. }
  expect passing("(".repeat(100_000)) fails InvalidFilter { .. }
}

test "a packet that was received in a leap second belongs to the old year" {
  expect passing("received >= 2017-01-01") == [3, 4]
  expect passing("received < 2017-01-01T00:00:00.25Z") == [2]
}

// Quarters of a second from the start of a leap second.
type Quarters = Int where -8 <= it <= 12

fn near_leap(quarters: Quarters) -> Text {
  Calendar([]).format(instant("2016-12-31T23:59:60Z") + quarters * 250_000 * microsecond, 2)
}

test "around a leap second, the filter puts times in the order in which they happened" (
  received: Quarters,
  limit: Quarters,
) {
  (operator, is_true) = each(
    ("<", received < limit),
    ("<=", received <= limit),
    ("=", received == limit),
    (">=", received >= limit),
    (">", received > limit),
  )
  filter_text = "received {operator} {near_leap(limit)}"

  // A filter has no way to hold a time in a leap second.
  if 0 <= limit < 4 {
    expect parse(filter_text) fails InvalidFilter { .. }
    return
  }

  var sheet = Sheet("received\n{near_leap(received)}\n", [])
  expect sheet.next() and parse(filter_text).trusts(sheet) == is_true
}

test "a time in a leap second can be compared as text" {
  expect passing(`received = "2016-12-31T23:59:60.5Z"`) == [2]
  expect passing(`received starts_with '2016-12-31T23:59:60'`) == [2]
}
