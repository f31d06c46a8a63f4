// The command line, and the only code that touches files.
import cli
import io
import system
import ./convert
import ./segment { Partition }
import ./sheet { InvalidLine }
import ./table_file
import ./utc { Calendar, LeapDay }

// Correlates a spacecraft's clock with UTC.
data Options {
  leap_days: List<LeapDay>,  // a day after 2016 that ends with a leap second
  command: Command,
}

type Command =
  | convert(ConvertOptions)  // add a utc column to a file of clock readings

data ConvertOptions {
  ticks: cli.FileOrDash,  // CSV with the columns coarse and fine, or - for standard input
  table: cli.File,        // the segment table
  partition: Partition?,  // the partition of every row, if the clock was reset
  out: cli.File?,         // where to write, in place of standard output
}

Options is cli.Cli { leap_days as "--leap-second DATE", command as "COMMAND" }
ConvertOptions is cli.Cli { ticks as "TICKS", out as "-o --out" }

table Trouble | exit_code: u8 {
  incomplete  | 1
  bad_input   | 2
  lost_output | 3
}

data Failure { trouble: Trouble, message: Text }

fn bad_input(take message: Text) -> Failure { Failure { trouble: :bad_input, message } }

// Reads a file, or standard input if there's no path.
fn read_text(path: Path?, name: Str) -> Text {
  bytes = io.reader_or_stdin(path).read_all() catch e { fail bad_input("{e}") }
  bytes.into_text() else fail bad_input("{name}: the file isn't UTF-8")
}

fn invalid_file(name: Str, invalid: InvalidLine) -> Failure {
  bad_input("{name}: line {invalid.line}: {invalid.message}")
}

// Replaces a file as a whole, or prints if there's no path.
fn write_text(path: Path?, text: Str) {
  io.save_or_print(path, add => add(text)) catch e {
    fail Failure { trouble: :lost_output, message: "couldn't write the output: {e}" }
  }
}

fn refuse_same_file(output: Path?, other: Path?, message: Str) {
  (some(first), some(second)) = (output, other) else return
  is_same = io.is_same_file(first, second) catch e { fail bad_input("{e}") }
  if is_same { fail bad_input(message) }
}

fn run_convert(options: ConvertOptions, calendar: Calendar) {
  (ticks, table, out) = (options.ticks.path(), options.table.path(), options.out?.path())
  refuse_same_file(out, ticks, "--out is the file of ticks")
  refuse_same_file(out, table, "--out is the table")

  mapping = table_file.read(read_text(table, options.table.text()), calendar) catch InvalidLine(e) {
    fail invalid_file(options.table.text(), e)
  }

  readings = read_text(ticks, options.ticks.text())
  converted = convert.add_utc(readings, mapping, options.partition) catch e {
    fail invalid_file(options.ticks.text(), e)
  }

  write_text(out, converted.text)
  if converted.uncovered_lines.first() is some(line) {
    rows = converted.uncovered_lines.size.with_noun("row", "rows")
    fail Failure {
      trouble: :incomplete,
      message: "no segment covers {rows}, starting at line {line}, so utc is empty there",
    }
  }
}

fn run(options: Options) {
  calendar = Calendar(options.leap_days)
  match options.command {
    :convert(convert_options) => run_convert(convert_options, calendar)
  }
}

fn main() -> u8 {
  options = cli.read<Options>("correlate") catch e { return cli.report(e) }
  run(options) catch failure {
    message = system.unquoted_line(failure.message)
    return io.report(failure.trouble.exit_code, "correlate: {message}")
  }

  0
}
