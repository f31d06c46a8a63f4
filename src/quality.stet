// The analyst's quality filter, which chooses the packets to trust.
import decimal
import filters { Filter, Operand, Value }
import time
import ./sheet { Sheet }

pub data InvalidFilter { message: Text }

// `text_columns` are those that the filter compares with quoted text. Their cells are always text,
// so that `station = "14"` works although 14 looks like a number.
pub type QualityFilter {
  filter: Filter,
  columns: Set<Text> = Set(),
  text_columns: Set<Text> = Set(),
}

pub fn trust_all() -> QualityFilter { QualityFilter { filter: filters.everything() } }

pub fn parse(text: Str) -> QualityFilter {
  filter = filters.parse(text) catch e { fail InvalidFilter { message: e.public_message() } }
  if filter.paths() is none {
    fail InvalidFilter { message: "it has a ^ before a name, or it's nested too deeply" }
  }

  // The library would read 23:59:60 as the next day's first second. Outside quotes, :60 can only be
  // in a time, and no time has a second 61.
  _ = filters.parse(text.replace(":60", ":61")) catch _ {
    fail InvalidFilter { message: "a time in a leap second can only be compared as quoted text" }
  }

  var quality = QualityFilter { filter }
  quality.note_columns(filter)
  quality
}

fn QualityFilter.note_columns(edit self, filter: Filter) {
  match filter {
    :all_of(parts) | :any_of(parts) | :none_of(parts) => for part in parts { @note_columns(part) }
    :compare(left, _, right) => {
      @note_column(left, right is :value(:text(_)))
      @note_column(right, left is :value(:text(_)))
    }
    :one_of(operand, values) => @note_column(operand, values.any(value => value is :text(_)))
    :is_null(operand) => @note_column(operand, false)
    :exists(name, _) => fail InvalidFilter {
      message: "a dot can't follow {name.text}, unless the column's whole name is in backticks",
    }
  }
}

fn QualityFilter.note_column(edit self, operand: Operand, is_text: Bool) {
  :field(name) = operand else return
  @columns.add(name.text)
  if is_text { @text_columns.add(name.text) }
}

// Fails if the filter names a column that the sheet lacks, even one that no row would need.
pub fn QualityFilter.check_columns(self, sheet: Sheet) {
  for column in @columns {
    if not sheet.has(column) {
      fail sheet.invalid("the filter names {column}, which isn't a column")
    }
  }
}

// Whether the sheet's current row passes. If the filter can't tell, that's an error, not a verdict.
pub fn QualityFilter.trusts(self, sheet: Sheet) -> Bool {
  verdict = @filter.evaluate(name => @value(name.text, sheet.cell(name.text)), (_, _) => none)
  verdict else {
    cells = @columns.map(column => "{column} is \"{sheet.cell(column)}\"").join(", ")
    fail sheet.invalid("the filter compares values of different kinds, where {cells}")
  }
}

fn QualityFilter.value(self, column: Str, cell: Str) -> Value {
  if cell.is_empty() { return :null }
  if @text_columns.has(column) { return :text(cell) }
  if decimal.Unbounded.read(cell) is some(number) { return :decimal(number) }
  if cell.equals_no_case_ascii("true") { return :bool(true) }
  if cell.equals_no_case_ascii("false") { return :bool(false) }
  if time.Date.parse(cell) is some(date) { return :date(date) }
  if parse_time(cell) is some(moment) { return :time(moment) }
  :text(cell)
}

// A time is UTC whether or not it ends in Z. Moments have no leap seconds, so a time in one counts
// as the last microsecond of its day.
fn parse_time(cell: Str) -> Moment? {
  moment = try (time.parse(cell) else time.parse("{cell}Z"))
  if cell.contains(":60") { moment.round_down(1s) - 1us } else { moment }
}
