// The segment table as a CSV file. A row's two ends define its segment exactly.
import decimal
import ./clock { SpacecraftClock, SubtickRate }
import ./mapping { Conflict, Mapping }
import ./seconds
import ./segment { Anchor, Segment }
import ./sheet { Sheet, new_writer }
import ./utc { Calendar }

// The columns that define a segment. The others are only for people to read.
const defining_columns: [Str; 8] = [
  "partition", "subticks_per_second", "first_coarse", "first_fine", "first_utc", "last_coarse",
  "last_fine", "last_utc",
]

pub fn write(mapping: Mapping) -> Text {
  var out = new_writer()
  out.write_cell("segment")
  for column in defining_columns { out.write_cell(column) }
  out.write_cell("drift_ppm")
  out.end_row()

  for index, segment in mapping.segments {
    out.write_cell("{index + 1}")
    out.write_cell("{segment.partition}")
    out.write_cell("{mapping.clock.subticks_per_second}")
    for anchor in [segment.first, segment.last] {
      reading = mapping.clock.reading(anchor.tick) else panic("a segment ends at clock readings")
      out.write_cell("{reading.coarse}")
      out.write_cell("{reading.fine}")
      out.write_cell(mapping.calendar.format(anchor.time, mapping.clock.places()))
    }

    out.write_cell(drift_ppm(segment, mapping.clock) else "")
    out.end_row()
  }

  out.take_text()
}

// How fast the clock gains on UTC, in parts per million. A segment of one tick has no drift.
fn drift_ppm(segment: Segment, clock: SpacecraftClock) -> Text? {
  one: i128 = 1_000_000_000_000
  counted = try segment.tick_count.mul_div(seconds.second, clock.subticks_per_second, :half_even)
  ratio = try counted.mul_div(one, segment.last.time - segment.first.time, :half_even)
  decimal.text(ratio - one, 6)
}

// `lines` has each segment's line in the file.
pub data TableFile { mapping: Mapping, lines: List<Int> }

pub fn read(text: Str, calendar: Calendar) -> TableFile {
  claim if succeeds { result.mapping.calendar == calendar }

  var sheet = Sheet(text, defining_columns)
  if not sheet.next() { fail sheet.invalid("the table has no segments") }

  var mapping = Mapping(read_clock(sheet), calendar), lines = List<Int>()
  loop {
    mapping.append(read_segment(sheet, mapping.clock, calendar)) catch Conflict(conflict) {
      fail sheet.invalid("the segment is invalid: {conflict.message}")
    }

    lines.push(sheet.line())
    if not sheet.next() { return TableFile { mapping, lines } }
  }
}

fn read_clock(sheet: Sheet) -> SpacecraftClock {
  subticks_per_second = SubtickRate.of(sheet.count("subticks_per_second"))
    else fail sheet.invalid("subticks_per_second must be at least 1")
  SpacecraftClock { subticks_per_second }
}

fn read_segment(sheet: Sheet, clock: SpacecraftClock, calendar: Calendar) -> Segment {
  if read_clock(sheet) != clock {
    fail sheet.invalid("subticks_per_second must be the same in every row")
  }

  first = read_anchor(sheet, clock, calendar, "first")
  last = read_anchor(sheet, clock, calendar, "last")
  Segment.of(sheet.partition(), first, last, clock.resolution())
    else fail sheet.invalid("the segment is invalid: its time doesn't rise with every tick")
}

fn read_anchor(sheet: Sheet, clock: SpacecraftClock, calendar: Calendar, end: Str) -> Anchor {
  tick = sheet.tick(clock, "{end}_coarse", "{end}_fine")
  time = sheet.time(calendar, "{end}_utc")
  if time % clock.resolution() != 0 {
    fail sheet.invalid("{end}_utc has more than this clock's {clock.places()} decimals")
  }

  Anchor { tick, time }
}
