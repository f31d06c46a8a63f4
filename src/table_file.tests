import time
import ./sheet { InvalidLine }

const header = "segment,partition,subticks_per_second,first_coarse,first_fine,first_utc,"
  + "last_coarse,last_fine,last_utc,drift_ppm\n"

const first_row = "1,1,256,0,0,2020-01-01T00:00:00.000000000Z,"
  + "1000,128,2020-01-01T00:16:40.000000000Z,500.000000\n"

test "a table is written as it was read" {
  text = header
    + first_row
    + "2,2,256,7,9,2020-02-01T00:00:00.000000001Z,7,9,2020-02-01T00:00:00.000000001Z,\n"
  expect write(read(text, Calendar([])).mapping) == text
}

// Why a table is refused, if this is its second row.
fn refusal(row: Str) -> Text {
  _ = read(header + first_row + row, Calendar([])) catch e { return "{e.line}: {e.message}" }
  "accepted"
}

test "a table that breaks a rule is refused" {
  expect refusal("2,1,256,1000,128,2020-01-02T00:00:00Z,2000,0,2020-01-02T00:16:40Z,")
    == "3: the segment is invalid: its ticks don't come after those of the segment before it"
  expect refusal("2,1,256,2000,0,2020-01-02T00:00:00Z,3000,0,2020-01-02T00:00:00Z,")
    == "3: the segment is invalid: its time doesn't rise with every tick"
  expect refusal("2,1,512,2000,0,2020-01-02T00:00:00Z,3000,0,2020-01-02T00:16:40Z,")
    == "3: subticks_per_second must be the same in every row"
  expect refusal("2,1,256,2000,256,2020-01-02T00:00:00Z,3000,0,2020-01-02T00:16:40Z,")
    == "3: first_fine must be less than 256, which is a second"
  expect refusal("2,1,256,2000,0,2020-01-02T00:00:00.0000000001Z,3000,0,2020-01-02T00:16:40Z,")
    == "3: first_utc has more than this clock's 9 decimals"
  expect refusal("2,0,256,2000,0,2020-01-02T00:00:00Z,3000,0,2020-01-02T00:16:40Z,")
    == "3: partition must be at least 1"
}

test "a table that was fitted before a leap second was announced is refused" {
  text = header + "1,1,1,0,0,2030-06-30T23:59:00Z,120,0,2030-07-01T00:01:00Z,\n"
  expect read(text, Calendar([])).mapping.segments.size == 1
  expect read(text, Calendar([time.Date { year: 2030, month: 6, day: 30 }])) fails InvalidLine {
    line: 2,
    message: "the segment is invalid: it contains a leap second",
  }
}

test "a table needs its columns and a segment" {
  expect read(header, Calendar([])) fails InvalidLine { message: "the table has no segments", .. }
  expect read("", Calendar([])) fails InvalidLine {
    line: 1,
    message: "there's no column named partition",
  }
}

test "a table that's cut off inside a row never gives other times" {
  whole = read(header + first_row, Calendar([]))
  cut = read(header + first_row[..each(0..first_row.size)], Calendar([])) catch _ { return }
  expect cut.mapping.segments == whole.mapping.segments
}
