// These tests run the real main on a simulated machine. Those here are about the command line and
// its files. The rest are in end_to_end/, by subject, and share the helpers that are `pub` here.
import server/scenarios { CommandResult, check_all_or_nothing, read_file, run_command, write_file }

pub const table_header = "segment,partition,subticks_per_second,first_coarse,first_fine,first_utc,"
  + "last_coarse,last_fine,last_utc,drift_ppm\n"

const steady_table = table_header
  + "1,1,256,100,0,2020-01-01T00:00:00.000000000Z,200,0,2020-01-01T00:01:40.000000000Z,0.000000\n"

const reset_table = steady_table
  + "2,2,256,0,0,2020-02-01T00:00:00.000000000Z,300,0,2020-02-01T00:05:00.000000000Z,0.000000\n"

// The clock gains 100 ppm, and there's a leap second after the third packet.
const packets_csv = """
  coarse,fine,received,light_time,station,margin
  1000,0,2016-12-31T23:56:00Z,10,DSS-14,6.5
  1100,10,2016-12-31T23:57:40Z,10,DSS-14,6.1
  1200,20,2016-12-31T23:59:20Z,10,DSS-14,5.9
  1300,30,2017-01-01T00:00:59.25Z,10,DSS-43,6.0
  1400,40,2017-01-01T00:02:39.5Z,10.5,DSS-43,4.2
  1450,0,2017-01-01T00:03:00Z,10.5,DSS-43,0.4
  1500,50,2017-01-01T00:04:19.5Z,10.5,DSS-43,4.0
  """

const fit_command = "fit packets.csv --subticks 1000 --tolerance 0.001 --report report.csv"

// Runs a test's commands on a machine that starts with these files.
pub fn with_tool(scene: fn()) {
  files: [(Str, [u8])] = [
    ("packets.csv", packets_csv),
    ("filter.txt", "margin >= 3\n"),
    ("steady.csv", steady_table),
    ("reset.csv", reset_table),
    ("ticks.csv", "coarse,fine\n150,64\n"),
  ]
  scenarios.run(main, autostart: false, files: files, scene)
}

// Fits the packets to within a millisecond, and writes the report to the file `r`.
pub fn fit_with(input: [u8], options: Str = "", subticks: Int = 256) -> CommandResult {
  run_command("fit - --subticks {subticks} --tolerance 0.001 --report r {options}", input: input)
}

// The same, for a clock that counts tenths of a second.
pub fn fit_tenths(input: [u8], options: Str = "") -> CommandResult {
  fit_with(input, options, subticks: 10)
}

pub fn written_report() -> Text { read_file("r") else panic("fit wrote it") }

pub fn refused(message: Str) -> CommandResult {
  CommandResult { exit_code: 2, stderr: "correlate: {message}\n" }
}

pub const no_light_time = "no light_time column, so none was subtracted"

pub fn expect_fit(input: Str, counts: Str, segments: [Str]) {
  expect fit_with(input) == CommandResult {
    stdout: table_header + segments.join("\n") + "\n",
    stderr: "{counts}, 0 rejected; {no_light_time}\n",
  }
}

// Every packet has to fit.
pub fn fit_and_convert(input: Str, ticks: Str) -> CommandResult {
  fitted = fit_with(input, "-o t")
  expect fitted.exit_code == 0
    and fitted.stderr.contains("packets: {input.lines().size - 1} fit, 0 outlier")
  run_command("convert - --table t", input: "coarse,fine\n{ticks}")
}

// What `fit` prints after its summary. It has to succeed, with just this segment.
pub fn warnings_for(input: Str, segment: Str) -> List<Text> {
  result = fit_with(input)
  expect result.exit_code == 0 and result.stdout == "{table_header}{segment}\n"
  expect result.stderr.starts_with("1 segment; packets: ")
  result.stderr.lines()[1..].map(line => Text(line))
}

// Converts the readings of a file that already has times.
pub fn convert_again(converted: Str) -> CommandResult {
  ticks = converted.lines().map(line => line.cut_last(',').0).join("\n")
  run_command("convert - --table t", input: ticks)
}

// A fit that prints these rows, and no warning.
pub fn printed(rows: Str, counts: Str) -> CommandResult {
  CommandResult { stdout: table_header + rows, stderr: "{counts}; {no_light_time}\n" }
}

test "fit writes a table and a report, and convert uses the table" with scenarios {
  with_tool(() => {
    filter = each("--filter 'margin >= 3'", "--filter-file filter.txt")
    expect run_command("{fit_command} {filter} -o table.csv")
      == CommandResult { stderr: "2 segments; packets: 5 fit, 1 outlier, 1 rejected\n" }
    expect read_file("table.csv")
      == table_header
        + "1,1,1000,1000,0,2016-12-31T23:55:50.000000000Z,1250,24,2016-12-31T23:59:59.999000100Z,100.000000\n"
        + "2,1,1000,1251,26,2017-01-01T00:00:00.000899910Z,1500,50,2017-01-01T00:04:09.000000000Z,100.000000\n"
    expect read_file("report.csv") == """
      line,coarse,fine,sent_utc,status,partition,segment,residual_seconds,note
      2,1000,0,2016-12-31T23:55:50.000000000Z,fit,1,1,0.000000000,
      3,1100,10,2016-12-31T23:57:30.000000000Z,fit,1,1,0.000000000,
      4,1200,20,2016-12-31T23:59:10.000000000Z,fit,1,1,0.000000000,
      5,1300,30,2017-01-01T00:00:49.250000000Z,outlier,1,2,0.250000000,
      6,1400,40,2017-01-01T00:02:29.000000000Z,fit,1,2,0.000000000,
      7,1450,0,2017-01-01T00:02:49.500000000Z,rejected,1,2,-29.455004500,
      8,1500,50,2017-01-01T00:04:09.000000000Z,fit,1,2,0.000000000,

      """
    expect run_command("convert - --table table.csv", input: "coarse,fine\n1350,35\n").stdout
      == "coarse,fine,utc\n1350,35,2017-01-01T00:01:39.000000000Z\n"
  })
}

test "with no segment, there's a report, and the old table is left alone" with scenarios {
  with_tool(() => {
    expect run_command("{fit_command} --filter 'margin > 6' -o steady.csv") == CommandResult {
      exit_code: 1,
      stderr: "0 segments; packets: 0 fit, 2 outlier, 5 rejected\n"
        + "correlate: no table was written, since no 3 trusted packets in a row agree\n",
    }

    expect read_file("steady.csv") == steady_table
    expect read_file("report.csv")?.lines().size == 8
  })
}

test "packets that are fewer than --min-packets give no table" with scenarios {
  input = """
    coarse,fine,received
    1000,0,2020-01-01T00:00:00Z
    1060,0,2020-01-01T00:01:00Z
    1120,0,2020-01-01T00:02:00Z
    """
  with_tool(() => {
    result = fit_with(input, "--min-packets 4")
    expect result.exit_code == 1 and result.stdout == ""
    expect result.stderr.contains("no table was written, since no 4 trusted packets in a row agree")
  })
}

test "fit refuses bad options, and writes nothing" with scenarios {
  with_tool(() => {
    (options, message) = each(
      ("--subticks 0 --tolerance 1", "must be at least 1"),
      ("--subticks 50 --tolerance 1", "packets.csv: line 8: fine must be less than 50"),
      ("--subticks 1000 --tolerance 0", "must be a number of seconds above 0"),
      ("--subticks 1000 --tolerance 100000000000000", "under 8,000 years"),
      ("--subticks 1000 --tolerance 1 --min-packets 1", "must be at least 2"),
      ("--subticks 1000 --tolerance 1 --leap-second 2030-07-01", "must be the last day of a month"),
      ("--subticks 1000 --tolerance 1 --filter 'margin >'", "the filter is invalid"),
      ("--subticks 1000 --tolerance 1 --filter 'snr > 1'", "the filter names snr"),
      (
        "--subticks 1000 --tolerance 1 --filter true --filter-file filter.txt",
        "can't both be used",
      ),
    )
    result = run_command("fit packets.csv --report report.csv {options}")
    expect result.exit_code == 2 and result.stdout == "" and result.stderr.contains(message)
    expect read_file("report.csv") is none
  })
}

test "a second filter is refused, and nothing is written" with scenarios {
  with_tool(() => {
    (options, name) = each(
      (`--filter 'margin >= 3' --filter 'station = "DSS-43"'`, "--filter"),
      ("--min-packets 2 --min-packets 3 --filter=true --filter true", "--filter"),
      ("--filter-file filter.txt --filter-file=filter.txt", "--filter-file"),
    )
    result = run_command("{fit_command} -o table.csv {options}")
    expect result.exit_code == 2 and result.stdout == ""
    expect result.stderr.lines()[0].contains("{name} was given twice")
    expect read_file("report.csv") is none and read_file("table.csv") is none
  })
}

test "any other option that's given twice has its last value" with scenarios {
  with_tool(() => {
    expect run_command("{fit_command} --min-packets 20 --min-packets 3") == run_command(fit_command)
  })
}

test "a filter's file may have several lines, and an empty cell fails a comparison" with scenarios {
  input = """
    coarse,fine,received,light_time,station,margin
    1000,0,2016-12-31T23:58:20.25Z,500.25,DSS-14,6
    1060,0,2016-12-31T23:59:20.50Z,500.5,DSS-14,3
    1090,0,2016-12-31T23:59:52.50Z,500.5,DSS-43,6
    1120,0,2017-01-01T00:00:19.75Z,500.75,DSS-63,4.5
    1150,0,2017-01-01T00:00:52.00Z,501,DSS-63,
    1180,0,2017-01-01T00:01:20.00Z,501,DSS-63,5
    """
  with_tool(() => {
    write_file("f", "margin >= 3\nand station in (\"DSS-14\", \"DSS-63\")\n")

    // The leap second passes while the later packets are on their way, so it splits nothing.
    expect fit_with(input, "--filter-file f") == CommandResult {
      stdout: table_header
        + "1,1,256,1000,0,2016-12-31T23:50:00.000000000Z,1180,0,2016-12-31T23:53:00.000000000Z,0.000000\n",
      stderr: "1 segment; packets: 4 fit, 0 outlier, 2 rejected\n",
    }
  })
}

// The input is like packets.csv.
fn fit_strong_packets(input: [u8]) -> CommandResult {
  fit_with(input, "--filter 'margin >= 3'", subticks: 1000)
}

// The readings and times are near enough to the real ones to spoil the fit, if they were used.
test "rejected packets have no effect on the table" (extra: List<(u8, u8)>) with scenarios {
  var input: Text = packets_csv
  for (coarse, second) in extra {
    input.add("\n{1200 + Int(coarse)},0,2016-12-31T23:59:{(Int(second) % 70).zero_pad(2)}Z,10,X,1")
  }

  with_tool(() => {
    result = fit_strong_packets(input)
    expect result.exit_code == 0 and result.stdout == fit_strong_packets(packets_csv).stdout
  })
}

test "damaged packets never crash the tool" (position: u16, new_byte: u8?) with scenarios {
  var input = copy packets_csv.bytes
  index = Int(position) % input.size
  if new_byte is some(byte) { input[index] = byte } else { input.truncate(index) }
  with_tool(() => {
    result = fit_strong_packets(input)
    expect result.exit_code <= 2
      and (result.exit_code == 0) == result.stdout.starts_with(table_header)
  })
}

test "fit never writes over its inputs, or one output over the other" with scenarios {
  with_tool(() => {
    expect run_command("{fit_command} -o packets.csv") == refused("--out is one of the inputs")
    expect run_command(
      "fit packets.csv --subticks 1000 --tolerance 1 --filter-file filter.txt --report filter.txt"
    ) == refused("--report is one of the inputs")
    expect run_command("{fit_command} -o ./report.csv").exit_code == 2
    expect read_file("report.csv")?.starts_with("line,") == true
  })
}

test "convert never writes over its inputs" with scenarios {
  with_tool(() => {
    expect run_command("convert ticks.csv --table steady.csv -o ./ticks.csv")
      == refused("--out is the file of ticks")
    expect run_command("convert ticks.csv --table steady.csv -o steady.csv")
      == refused("--out is the table")
  })
}

test "whatever fails, the table is the old one or the new one" with scenarios {
  with_tool(() => {
    check_all_or_nothing("{fit_command} -o steady.csv", ignored_files: ["report.csv"])
  })
}

test "whatever fails, a converted file is whole or missing" with scenarios {
  with_tool(() => check_all_or_nothing("convert ticks.csv --table steady.csv -o out.csv"))
}
