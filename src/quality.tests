import ./sheet { InvalidLine }

const rows = """
  station,margin,locked,received
  DSS-14,3.0,true,2016-12-31T23:59:60.5Z
  43,2.999,TRUE,2020-01-02 00:00:00
  DSS-63,,false,2020-01-03T00:00:00Z
  """

// The lines that pass a filter. The first row is line 2.
fn passing(filter_text: Str) -> List<Int> {
  filter = parse(filter_text)
  var sheet = Sheet(rows, []), lines = List<Int>()
  filter.check_columns(sheet)
  while sheet.next() {
    if filter.trusts(sheet) { lines.push(sheet.line()) }
  }

  lines
}

test "cells compare as numbers, text, flags and times" {
  expect passing("margin >= 3") == [2]
  expect passing(`station starts_with "DSS"`) == [2, 4]
  expect passing("locked") == [2, 3]
  expect passing("received < 2020-01-02T12:00:00Z") == [2, 3]
  expect passing("received >= 2020-01-03") == [4]
  expect passing("margin > 1\n  and not (station = 'DSS-14')\n") == [3]
}

test "a station's number can be compared as text" {
  expect passing(`station = "43"`) == [3]
  expect passing(`station in ("43", "DSS-63")`) == [3, 4]
}

test "an empty cell fails every comparison but !=" {
  expect passing("margin < 100") == [2, 3]
  expect passing("margin = null") == [4]
  expect passing("margin != 3") == [3, 4]
}

test "a mistake in a filter is an error" {
  expect passing("true or margn > 3") fails InvalidLine {
    line: 1,
    message: "the filter names margn, which isn't a column",
  }

  expect passing("station > 20") fails InvalidLine {
    line: 2,
    message: `the filter compares values of different kinds, where station is "DSS-14"`,
  }

  expect passing(each("margin >", "", "link.margin > 3", "^margin > 3")) fails InvalidFilter { .. }
  expect passing("(".repeat(100_000)) fails InvalidFilter { .. }
}

test "a packet that was received in a leap second belongs to the old year" {
  expect passing("received >= 2017-01-01") == [3, 4]
  expect passing("received < 2017-01-01T00:00:00.25Z") == [2]
}
