// What the tool's CSV files have in common: named columns, and errors that give a line.
import csv
import ./clock { Reading, SpacecraftClock, Tick }
import ./segment { Partition }
import ./utc { Calendar, Instant }

pub data InvalidLine { line: Int, message: Text }

pub type Sheet { reader: csv.Reader }

// Reads the header, which has to have each of the `required` columns.
pub fn Sheet.new(text: Str, required: [Str]) -> Sheet {
  var reader = csv.named_reader(text, ',') catch e { fail invalid_csv(e) }
  reader.rename_columns(name => name.trim()) catch e { fail invalid_csv(e) }
  sheet = Sheet { reader }
  for column in required {
    if not sheet.has(column) { fail sheet.invalid("there's no column named {column}") }
  }

  sheet
}

fn invalid_csv(error: csv.ParseError) -> InvalidLine {
  InvalidLine { line: error.line, message: "{error.kind.message()}" }
}

// Moves to the next row, or returns false if there's none.
pub fn Sheet.next(edit self) -> Bool {
  @reader.next() catch e { fail invalid_csv(e) }
}

pub fn Sheet.columns(self) -> [Text] { @reader.names }

pub fn Sheet.has(self, column: Str) -> Bool { @reader.names.has(column) }

pub fn Sheet.line(self) -> Int { @reader.line }

pub fn Sheet.row(self) -> [Text] { @reader.row }

pub fn Sheet.invalid(self, take message: Text) -> InvalidLine {
  InvalidLine { line: @reader.line, message }
}

// The current row's cell, without the spaces around it.
pub fn Sheet.cell(self, column: Str) -> Str {
  (@reader.get(column) else panic("the caller found the column in the header")).trim()
}

pub fn Sheet.count(self, column: Str) -> u64 {
  @cell(column).to_u64() else fail @invalid("{column} must be a whole number from 0 to 2^64 - 1")
}

pub fn Sheet.partition(self) -> Partition {
  number =
    @cell("partition").parse_digits(10) else fail @invalid("partition must be a whole number")
  Partition.of(number) else fail @invalid("partition must be at least 1")
}

pub fn Sheet.tick(self, clock: SpacecraftClock, coarse: Str, fine: Str) -> Tick {
  clock.tick(Reading { coarse: @count(coarse), fine: @count(fine) })
    else fail @invalid("{fine} must be less than {clock.subticks_per_second}, which is a second")
}

pub fn Sheet.time(self, calendar: Calendar, column: Str) -> Instant {
  calendar.parse(@cell(column)) else fail @invalid(
    "{column} must be a UTC time such as 2027-01-31T12:00:00.5Z, "
      + "from 1972 on, and with :60 only in a known leap second"
  )
}

pub fn new_writer() -> csv.Writer { csv.Writer.for_programs(',', line_ending: :lf) }
