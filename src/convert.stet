// Adds a UTC column to a CSV file of clock readings.
import ./mapping { Mapping }
import ./segment { Partition }
import ./sheet { Sheet, new_writer }

// `uncovered_lines` are the rows that no segment covers, whose UTC is left empty.
pub data Converted { text: Text, uncovered_lines: List<Int> }

// `chosen` is the partition of every row, for a file that has no column for it.
pub fn add_utc(text: Str, mapping: Mapping, chosen: Partition?) -> Converted {
  var sheet = Sheet(text, ["coarse", "fine"])
  if sheet.has("utc") { fail sheet.invalid("there's already a column named utc") }
  common = common_partition(sheet, mapping, chosen)
  places = mapping.clock.places()

  var out = new_writer(), uncovered_lines = List<Int>()
  for column in sheet.columns() { out.write_cell(column) }
  out.write_cell("utc")
  out.end_row()

  while sheet.next() {
    partition = common else sheet.partition()
    tick = sheet.tick(mapping.clock, "coarse", "fine")
    for cell in sheet.row() { out.write_cell(cell) }
    if mapping.convert(partition, tick) is some(found) {
      out.write_cell(mapping.calendar.format(found.time, places))
    } else {
      out.write_cell("")
      uncovered_lines.push(sheet.line())
    }

    out.end_row()
  }

  Converted { text: out.take_text(), uncovered_lines }
}

// Returns none if each row has its own. After a reset it's never guessed: a tick that only one
// partition's segments cover may still have come from another.
fn common_partition(sheet: Sheet, mapping: Mapping, chosen: Partition?) -> Partition? {
  if sheet.has("partition") {
    if chosen is none { return none }
    fail sheet.invalid("there's a partition column, so --partition can't be used")
  }

  if chosen is not none { return chosen }
  if mapping.segments.all(segment => segment.partition == 1) { return 1 }
  fail sheet.invalid("the clock was reset, so add a partition column or use --partition")
}
