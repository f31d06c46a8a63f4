// The command line, and the only code that touches files.
import cli
import io
import system
import ./blanks
import ./clock { SpacecraftClock, SubtickRate }
import ./convert
import ./extension
import ./layout
import ./mapping { Mapping }
import ./packets { PacketFile, Sample }
import ./quality { QualityFilter }
import ./report { Row }
import ./runs { Criteria, MinPackets, Tolerance }
import ./seconds
import ./segment { Partition }
import ./sheet { InvalidLine }
import ./table_file { TableFile }
import ./utc { Calendar, LeapDay }
import ./warnings

// Correlates a spacecraft's clock with UTC.
data Options {
  leap_days: List<LeapDay>,  // a day after 2016 that ends with a leap second
  command: Command,
}

type Command =
  | fit(FitOptions)          // fit a segment table to correlation packets
  | convert(ConvertOptions)  // add a utc column to a file of clock readings

data FitOptions {
  packets: cli.FileOrDash,  // CSV with coarse, fine, received and maybe light_time, or - for stdin
  subticks: SubtickRate,  // fine counts in one coarse second
  tolerance: SecondsOption,  // the largest residual of a packet that fits
  filter: Text?,  // the packets to trust, as in 'margin >= 3 and station != "DSS-43"'
  filter_file: cli.File?,  // a file that holds the filter
  min_packets: MinPackets = 3,  // how many packets have to agree to start a segment
  max_silence: SecondsOption?,  // give no times in a silence that's longer than this
  extend: cli.File?,  // a published table to add to, without moving its times
  report: cli.File,  // where to write each packet's residual
  out: cli.File?,  // where to write the table, in place of standard output
} where filter is none or filter_file is none, "--filter and --filter-file can't both be used"

fn FitOptions.criteria(self) -> Criteria {
  Criteria {
    clock: SpacecraftClock { subticks_per_second: @subticks },
    tolerance: @tolerance.length,
    min_packets: @min_packets,
  }
}

type SecondsOption { length: Tolerance }

SecondsOption is Shown, FromText {
  misfit = "must be a number of seconds above 0 and under 8,000 years, such as 0.001"

  fn text(self) -> Text { seconds.format(@length, 1) }

  fn read(text: Str) -> SecondsOption? {
    SecondsOption { length: try Tolerance.of(try seconds.parse(text)) }
  }
}

data ConvertOptions {
  ticks: cli.FileOrDash,  // CSV with the columns coarse and fine, or - for standard input
  table: cli.File,        // the segment table
  partition: Partition?,  // the partition of every row, if the clock was reset
  out: cli.File?,         // where to write, in place of standard output
}

Options is cli.Cli { leap_days as "--leap-second DATE", command as "COMMAND" }

FitOptions is cli.Cli {
  packets as "PACKETS",
  tolerance as "--tolerance SECONDS",
  max_silence as "--max-silence SECONDS",
  extend as "--extend OLD_TABLE",
  out as "-o --out"
}

ConvertOptions is cli.Cli { ticks as "TICKS", out as "-o --out" }

table Trouble | exit_code: u8 {
  incomplete  | 1
  bad_input   | 2
  lost_output | 3
}

data Failure { trouble: Trouble, message: Text }

fn bad_input(take message: Text) -> Failure { Failure { trouble: :bad_input, message } }

// Reads a file, or standard input if there's no path.
fn read_text(path: Path?, name: Str) -> Text {
  bytes = io.reader_or_stdin(path).read_all() catch e { fail bad_input("{e}") }
  bytes.into_text() else fail bad_input("{name}: the file isn't UTF-8")
}

fn invalid_file(name: Str, invalid: InvalidLine) -> Failure {
  bad_input("{name}: line {invalid.line}: {invalid.message}")
}

// Replaces a file as a whole, or prints if there's no path.
fn write_text(path: Path?, text: Str) {
  io.save_or_print(path, add => add(text)) catch e {
    fail Failure { trouble: :lost_output, message: "couldn't write the output: {e}" }
  }
}

fn refuse_same_file(output: Path?, other: Path?, message: Str) {
  (some(first), some(second)) = (output, other) else return
  is_same = io.is_same_file(first, second) catch e { fail bad_input("{e}") }
  if is_same { fail bad_input(message) }
}

// The file that the shell has redirected a standard stream to, if it has. A terminal or a pipe has
// nothing to lose, and may well be both an input and an output.
fn redirected(stream: Path) -> Path? {
  stat = io.stat(stream) catch e { fail bad_input("{e}") }
  if stat?.kind == :file { stream } else { none }
}

// Where the main output goes, and what a message calls it.
data Destination { file: Path?, name: Text }

fn destination(out: Path?) -> Destination {
  if out is not none { return Destination { file: out, name: "--out" } }
  Destination { file: redirected("/dev/stdout"), name: "standard output" }
}

fn read_filter(options: FitOptions) -> QualityFilter {
  from_file = options.filter_file.map(file => read_text(file.path(), file.text()))
  text = (from_file else options.filter) else return quality.trust_all()
  quality.parse(text) catch e { fail bad_input("the filter is invalid: {e.message}") }
}

fn read_table(file: cli.File, calendar: Calendar) -> TableFile {
  table_file.read(read_text(file.path(), file.text()), calendar) catch InvalidLine(e) {
    fail invalid_file(file.text(), e)
  }
}

fn read_published(options: FitOptions, calendar: Calendar) -> TableFile? {
  file = try options.extend
  published = read_table(file, calendar)
  subticks = published.mapping.clock.subticks_per_second
  if subticks != options.subticks {
    fail bad_input("{file.text()} has {subticks} subticks, but --subticks is {options.subticks}")
  }

  published
}

// Whether these are the samples of the packets that passed the filter.
spec fn are_trusted(samples: [Sample]) -> Bool {
  any packets.read(_, _, _, _) returned input { samples == packets.trusted_samples(input.packets) }
}

// Whether this is the extended table if one was asked for, and otherwise the fresh one.
spec fn is_uncut(mapping: Mapping, options: FitOptions) -> Bool {
  if options.extend is none {
    last layout.fit returned fitted and identical(mapping, fitted)
  } else {
    last extension.extend returned extended and identical(mapping, extended.mapping)
  }
}

// Whether it's that table that's being cut, by the trusted packets and the options' two lengths.
spec fn is_cut_as_asked(
  uncut: Mapping,
  samples: [Sample],
  tolerance: Tolerance,
  limit: i128,
  options: FitOptions,
) -> Bool {
  is_uncut(uncut, options)
    and are_trusted(samples)
    and tolerance == options.tolerance.length
    and limit == options.max_silence?.length
}

// Whether it's that table, with its long silences cut out if that was asked for.
spec fn is_final(mapping: Mapping, options: FitOptions) -> Bool {
  if options.max_silence is none {
    is_uncut(mapping, options)
  } else if options.extend is none {
    last blanks.cut_fresh returned cut and identical(mapping, cut)
  } else {
    last blanks.cut_extension returned cut and identical(mapping, cut)
  }
}

fn run_fit(options: FitOptions, calendar: Calendar) {
  // The table is fitted to the trusted packets alone.
  claim before layout.fit(samples, _, _) { are_trusted(samples) }

  // It's the old table that's extended, or else a cut extension of it, with that fit and those
  // packets.
  claim before extension.extend(published, fresh, samples, tolerance) {
    tolerance == options.tolerance.length
      and ((last table_file.read returned table and identical(published, table.mapping))
        or (options.max_silence is not none
          and last blanks.cut_additions returned cut
          and identical(published, cut)))
      and (last layout.fit returned fitted and identical(fresh, fitted))
      and are_trusted(samples)
  }

  // Silences go by those packets too, and are cut from the fitted or extended table at the given
  // limit.
  claim before blanks.cut_fresh(uncut, samples, tolerance, limit) {
    options.extend is none and is_cut_as_asked(uncut, samples, tolerance, limit, options)
  }

  claim before blanks.cut_additions(uncut, _, _, samples, tolerance, limit) {
    options.extend is not none
      and is_cut_as_asked(uncut.mapping, samples, tolerance, limit, options)
  }

  // The report judges every packet by the table that's written, and the tolerance that was asked
  // for.
  claim before report.rows(judged, used, tolerance) {
    tolerance == options.tolerance.length
      and (any packets.read(_, _, _, _) returned input { judged == input.packets })
      and is_final(used, options)
  }

  claim before table_file.write(written) { is_final(written, options) }
  claim layout.fit.calls.size <= 1

  // No option takes back a published segment.
  claim before table_file.write(written) {
    options.extend is none
      or (last table_file.read returned table and blanks.extends(written, table.mapping))
  }

  refuse_overwriting(options)
  inputs = read_inputs(options, calendar)
  built = build_table(inputs, options, calendar)
  write_report(inputs.file, built, options)
  write_table(built.mapping, options)
}

fn refuse_overwriting(options: FitOptions) {
  (report_path, output) = (options.report.path(), destination(options.out?.path()))
  packet_file = options.packets.path() else redirected("/dev/stdin")
  for other in [packet_file, options.filter_file?.path(), options.extend?.path()] {
    refuse_same_file(report_path, other, "--report is one of the inputs")
    refuse_same_file(output.file, other, "{output.name} is one of the inputs")
  }

  refuse_same_file(output.file, report_path, "{output.name} and --report are the same file")
}

type FitInputs { file: PacketFile, old_table: TableFile? }

fn read_inputs(options: FitOptions, calendar: Calendar) -> FitInputs {
  filter = read_filter(options)
  old_table = read_published(options, calendar)
  text = read_text(options.packets.path(), options.packets.text())
  file = packets.read(text, filter, options.criteria().clock, calendar) catch e {
    fail invalid_file(options.packets.text(), e)
  }

  FitInputs { file, old_table }
}

// `doubtful_lines` are in the old table's file.
type BuiltTable { mapping: Mapping, doubtful_lines: List<Int> = [] }

fn build_table(inputs: FitInputs, options: FitOptions, calendar: Calendar) -> BuiltTable {
  samples = packets.trusted_samples(inputs.file.packets)
  fresh = layout.fit(samples, options.criteria(), calendar)
  if inputs.old_table is some(published) { return extend_table(published, fresh, samples, options) }

  limit = options.max_silence else return BuiltTable { mapping: fresh }
  BuiltTable { mapping: blanks.cut_fresh(fresh, samples, options.tolerance.length, limit.length) }
}

fn extend_table(
  published: TableFile,
  fresh: Mapping,
  samples: [Sample],
  options: FitOptions,
) -> BuiltTable {
  tolerance = options.tolerance.length
  extended = extension.extend(published.mapping, fresh, samples, tolerance) catch refusal {
    fail bad_input("the table can't be extended: {refusal.message}")
  }

  doubtful_lines = extended.doubtful.map(at => published.lines[at])
  limit = options.max_silence else return BuiltTable { mapping: extended.mapping, doubtful_lines }
  cut = blanks.cut_extension(extended, published.mapping, fresh, samples, tolerance, limit.length)
  BuiltTable { mapping: cut, doubtful_lines }
}

// Also prints the summary and the warnings, which go by the report's rows.
fn write_report(file: PacketFile, built: BuiltTable, options: FitOptions) {
  rows = report.rows(file.packets, built.mapping, options.tolerance.length)
  write_text(options.report.path(), report.write(rows, built.mapping))
  Log.line(system.unquoted_line(summary(file, rows, built.mapping)))
  for warning in warnings.find(rows, built.mapping, built.doubtful_lines) {
    Log.line("warning: {system.unquoted_line(warning)}")
  }
}

fn write_table(mapping: Mapping, options: FitOptions) {
  if mapping.segments.is_empty() {
    fail Failure {
      trouble: :incomplete,
      message: "no table was written, since no {options.min_packets} trusted packets in a row agree",
    }
  }

  // Two names for a new file can only be recognized once it exists.
  out = options.out?.path()
  refuse_same_file(out, options.report.path(), "--out and --report are the same file")
  write_text(out, table_file.write(mapping))
}

fn summary(file: PacketFile, rows: [Row], mapping: Mapping) -> Text {
  segments = mapping.segments.size.with_noun("segment", "segments")
  counts =
    report.Status.all.map(status => "{rows.count(row => row.status == status)} {status.name}")
  warning = if file.has_light_time { "" } else { "; no light_time column, so none was subtracted" }
  "{segments}; packets: {counts.join(", ")}{warning}"
}

fn run_convert(options: ConvertOptions, calendar: Calendar) {
  (ticks, table, out) = (options.ticks.path(), options.table.path(), options.out?.path())
  output = destination(out)
  ticks_file = ticks else redirected("/dev/stdin")
  refuse_same_file(output.file, ticks_file, "{output.name} is the file of ticks")
  refuse_same_file(output.file, table, "{output.name} is the table")

  mapping = read_table(options.table, calendar).mapping
  readings = read_text(ticks, options.ticks.text())
  converted = convert.add_utc(readings, mapping, options.partition) catch e {
    fail invalid_file(options.ticks.text(), e)
  }

  write_text(out, converted.text)
  if converted.uncovered_lines.first() is some(line) {
    rows = converted.uncovered_lines.size.with_noun("row", "rows")
    fail Failure {
      trouble: :incomplete,
      message: "no segment covers {rows}, starting at line {line}, so utc is empty there",
    }
  }
}

spec fn knows_every_day(calendar: Calendar, options: Options) -> Bool {
  every day in options.leap_days { calendar.is_leap_day(day) }
}

fn run(options: Options) {
  // Every `--leap-second` counts, wherever a time is read, fitted or converted.
  claim before packets.read(_, _, _, used) { knows_every_day(used, options) }
  claim before layout.fit(_, _, used) { knows_every_day(used, options) }
  claim before table_file.read(_, used) { knows_every_day(used, options) }
  claim before convert.add_utc(_, mapping, _) { knows_every_day(mapping.calendar, options) }

  calendar = Calendar(options.leap_days)
  match options.command {
    :fit(fit_options) => run_fit(fit_options, calendar)
    :convert(convert_options) => run_convert(convert_options, calendar)
  }
}

// An option that's repeated has its last value, but a filter that's dropped would trust bad
// packets. The words are counted, since `--help` would say of a List that it can be repeated.
fn read_options() -> Options {
  options = cli.read<Options>("correlate")
  words: List<Text> = Env.args().map(word => "{word}")
  before_operands = words[..words.find("--") else words.size]
  for name in ["--filter", "--filter-file"] {
    if before_operands.count(word => word.cut('=').0 == name) > 1 {
      fail cli.invalid("correlate", "{system.unquoted_line(name)} was given twice")
    }
  }

  options
}

fn main() -> u8 {
  options = read_options() catch e { return cli.report(e) }
  run(options) catch failure {
    message = system.unquoted_line(failure.message)
    return io.report(failure.trouble.exit_code, "correlate: {message}")
  }

  0
}
