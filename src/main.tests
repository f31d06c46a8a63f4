// These tests run the real main on a simulated machine.
import random
import server/scenarios { CommandResult, check_all_or_nothing, read_file, run_command, write_file }
import ./flights { day, instant, microsecond, millisecond, nanosecond }
import ./packet_files {
  Packet, Packets, daily, daily_of, on_time, packets_at, passes_at, passes_on,
}

const table_header = "segment,partition,subticks_per_second,first_coarse,first_fine,first_utc,"
  + "last_coarse,last_fine,last_utc,drift_ppm\n"

const steady_table = table_header
  + "1,1,256,100,0,2020-01-01T00:00:00.000000000Z,200,0,2020-01-01T00:01:40.000000000Z,0.000000\n"

const reset_table = steady_table
  + "2,2,256,0,0,2020-02-01T00:00:00.000000000Z,300,0,2020-02-01T00:05:00.000000000Z,0.000000\n"

// The clock gains 100 ppm, and there's a leap second after the third packet.
const packets_csv = """
  coarse,fine,received,light_time,station,margin
  1000,0,2016-12-31T23:56:00Z,10,DSS-14,6.5
  1100,10,2016-12-31T23:57:40Z,10,DSS-14,6.1
  1200,20,2016-12-31T23:59:20Z,10,DSS-14,5.9
  1300,30,2017-01-01T00:00:59.25Z,10,DSS-43,6.0
  1400,40,2017-01-01T00:02:39.5Z,10.5,DSS-43,4.2
  1450,0,2017-01-01T00:03:00Z,10.5,DSS-43,0.4
  1500,50,2017-01-01T00:04:19.5Z,10.5,DSS-43,4.0
  """

const fit_command = "fit packets.csv --subticks 1000 --tolerance 0.001 --report report.csv"

// Runs a test's commands on a machine that starts with these files.
fn with_tool(scene: fn()) {
  files: [(Str, [u8])] = [
    ("packets.csv", packets_csv),
    ("filter.txt", "margin >= 3\n"),
    ("steady.csv", steady_table),
    ("reset.csv", reset_table),
    ("ticks.csv", "coarse,fine\n150,64\n"),
  ]
  scenarios.run(main, autostart: false, files: files, scene)
}

// Fits the packets to within a millisecond, and writes the report to the file `r`.
fn fit_with(input: [u8], options: Str = "", subticks: Int = 256) -> CommandResult {
  run_command("fit - --subticks {subticks} --tolerance 0.001 --report r {options}", input: input)
}

// The same, for a clock that counts tenths of a second.
fn fit_tenths(input: [u8], options: Str = "") -> CommandResult {
  fit_with(input, options, subticks: 10)
}

fn written_report() -> Text { read_file("r") else panic("fit wrote it") }

fn refused(message: Str) -> CommandResult {
  CommandResult { exit_code: 2, stderr: "correlate: {message}\n" }
}

test "convert adds a utc column, and keeps the others" with scenarios {
  with_tool(() => {
    expect run_command("convert - --table steady.csv", input: "note,fine,coarse\n\"a,b\", 1,100\n")
      == CommandResult {
        stdout: "note,fine,coarse,utc\n\"a,b\", 1,100,2020-01-01T00:00:00.003906250Z\n",
      }

    expect run_command("convert ticks.csv --table steady.csv -o out.csv") == CommandResult {}
    expect read_file("out.csv") == "coarse,fine,utc\n150,64,2020-01-01T00:00:50.250000000Z\n"
  })
}

test "a tick outside the table gets no time" with scenarios {
  with_tool(() => {
    expect run_command("convert - --table steady.csv", input: "coarse,fine\n200,0\n200,1\n99,255\n")
      == CommandResult {
        exit_code: 1,
        stdout: "coarse,fine,utc\n200,0,2020-01-01T00:01:40.000000000Z\n200,1,\n99,255,\n",
        stderr: "correlate: no segment covers 2 rows, starting at line 3, so utc is empty there\n",
      }
  })
}

test "after a reset, the partition has to be given" with scenarios {
  with_tool(() => {
    expect run_command("convert ticks.csv --table reset.csv") == refused(
      "ticks.csv: line 1: the clock was reset, so add a partition column or use --partition"
    )
    expect run_command("convert ticks.csv --table reset.csv --partition 2").stdout
      == "coarse,fine,utc\n150,64,2020-02-01T00:02:30.250000000Z\n"

    input = "partition,coarse,fine\n2,100,0\n1,100,0\n"
    expect run_command("convert - --table reset.csv", input: input).stdout
      == "partition,coarse,fine,utc\n2,100,0,2020-02-01T00:01:40.000000000Z\n"
        + "1,100,0,2020-01-01T00:00:00.000000000Z\n"
    expect run_command("convert - --table reset.csv --partition 1", input: input)
      == refused("-: line 1: there's a partition column, so --partition can't be used")
  })
}

test "convert writes nothing for bad input" with scenarios {
  with_tool(() => {
    command = "convert - --table steady.csv"
    expect run_command(command, input: "coarse,fine\n100,0\n100,256\n")
      == refused("-: line 3: fine must be less than 256, which is a second")
    expect run_command(command, input: "coarse,fine\n-1,0\n")
      == refused("-: line 2: coarse must be a whole number from 0 to 2^64 - 1")
    expect run_command(command, input: "coarse,fine,utc\n")
      == refused("-: line 1: there's already a column named utc")
    expect run_command(command, input: [0xff]) == refused("-: the file isn't UTF-8")
    expect run_command("convert ticks.csv --table ticks.csv")
      == refused("ticks.csv: line 1: there's no column named partition")
    expect run_command("convert ticks.csv --table x") == refused(`"x": no such file or folder`)
  })
}

test "convert never writes over its inputs" with scenarios {
  with_tool(() => {
    expect run_command("convert ticks.csv --table steady.csv -o ./ticks.csv")
      == refused("--out is the file of ticks")
    expect run_command("convert ticks.csv --table steady.csv -o steady.csv")
      == refused("--out is the table")
  })
}

test "whatever fails, a converted file is whole or missing" with scenarios {
  with_tool(() => check_all_or_nothing("convert ticks.csv --table steady.csv -o out.csv"))
}

test "fit writes a table and a report, and convert uses the table" with scenarios {
  with_tool(() => {
    filter = each("--filter 'margin >= 3'", "--filter-file filter.txt")
    expect run_command("{fit_command} {filter} -o table.csv")
      == CommandResult { stderr: "2 segments; packets: 5 fit, 1 outlier, 1 rejected\n" }
    expect read_file("table.csv")
      == table_header
        + "1,1,1000,1000,0,2016-12-31T23:55:50.000000000Z,1250,24,2016-12-31T23:59:59.999000100Z,100.000000\n"
        + "2,1,1000,1251,26,2017-01-01T00:00:00.000899910Z,1500,50,2017-01-01T00:04:09.000000000Z,100.000000\n"
    expect read_file("report.csv") == """
      line,coarse,fine,sent_utc,status,partition,segment,residual_seconds,note
      2,1000,0,2016-12-31T23:55:50.000000000Z,fit,1,1,0.000000000,
      3,1100,10,2016-12-31T23:57:30.000000000Z,fit,1,1,0.000000000,
      4,1200,20,2016-12-31T23:59:10.000000000Z,fit,1,1,0.000000000,
      5,1300,30,2017-01-01T00:00:49.250000000Z,outlier,1,2,0.250000000,
      6,1400,40,2017-01-01T00:02:29.000000000Z,fit,1,2,0.000000000,
      7,1450,0,2017-01-01T00:02:49.500000000Z,rejected,1,2,-29.455004500,
      8,1500,50,2017-01-01T00:04:09.000000000Z,fit,1,2,0.000000000,

      """
    expect run_command("convert - --table table.csv", input: "coarse,fine\n1350,35\n").stdout
      == "coarse,fine,utc\n1350,35,2017-01-01T00:01:39.000000000Z\n"
  })
}

test "an added leap second splits a segment" with scenarios {
  with_tool(() => {
    input = "coarse,fine,received\n0,0,2030-06-30T23:59:00Z\n61,0,2030-07-01T00:00:00Z\n"
    expect fit_with(input, "--min-packets 2 --leap-second 2030-06-30", subticks: 1)
      == CommandResult {
        stdout: table_header
          + "1,1,1,0,0,2030-06-30T23:59:00.000000000Z,59,0,2030-06-30T23:59:59.000000000Z,0.000000\n"
          + "2,1,1,61,0,2030-07-01T00:00:00.000000000Z,61,0,2030-07-01T00:00:00.000000000Z,\n",
        stderr: "2 segments; packets: 2 fit, 0 outlier, 0 rejected; "
          + "no light_time column, so none was subtracted\n",
      }
  })
}

test "with no segment, there's a report, and the old table is left alone" with scenarios {
  with_tool(() => {
    expect run_command("{fit_command} --filter 'margin > 6' -o steady.csv") == CommandResult {
      exit_code: 1,
      stderr: "0 segments; packets: 0 fit, 2 outlier, 5 rejected\n"
        + "correlate: no table was written, since no 3 trusted packets in a row agree\n",
    }

    expect read_file("steady.csv") == steady_table
    expect read_file("report.csv")?.lines().size == 8
  })
}

test "fit refuses bad options, and writes nothing" with scenarios {
  with_tool(() => {
    (options, message) = each(
      ("--subticks 0 --tolerance 1", "must be at least 1"),
      ("--subticks 50 --tolerance 1", "packets.csv: line 8: fine must be less than 50"),
      ("--subticks 1000 --tolerance 0", "must be a number of seconds above 0"),
      ("--subticks 1000 --tolerance 100000000000000", "under 8,000 years"),
      ("--subticks 1000 --tolerance 1 --min-packets 1", "must be at least 2"),
      ("--subticks 1000 --tolerance 1 --leap-second 2030-07-01", "must be the last day of a month"),
      ("--subticks 1000 --tolerance 1 --filter 'margin >'", "the filter is invalid"),
      ("--subticks 1000 --tolerance 1 --filter 'snr > 1'", "the filter names snr"),
      (
        "--subticks 1000 --tolerance 1 --filter true --filter-file filter.txt",
        "can't both be used",
      ),
    )
    result = run_command("fit packets.csv --report report.csv {options}")
    expect result.exit_code == 2 and result.stdout == "" and result.stderr.contains(message)
    expect read_file("report.csv") is none
  })
}

test "a second filter is refused, and nothing is written" with scenarios {
  with_tool(() => {
    (options, name) = each(
      (`--filter 'margin >= 3' --filter 'station = "DSS-43"'`, "--filter"),
      ("--min-packets 2 --min-packets 3 --filter=true --filter true", "--filter"),
      ("--filter-file filter.txt --filter-file=filter.txt", "--filter-file"),
    )
    result = run_command("{fit_command} -o table.csv {options}")
    expect result.exit_code == 2 and result.stdout == ""
    expect result.stderr.lines()[0].contains("{name} was given twice")
    expect read_file("report.csv") is none and read_file("table.csv") is none
  })
}

test "any other option that's given twice has its last value" with scenarios {
  with_tool(() => {
    expect run_command("{fit_command} --min-packets 20 --min-packets 3") == run_command(fit_command)
  })
}

test "fit never writes over its inputs, or one output over the other" with scenarios {
  with_tool(() => {
    expect run_command("{fit_command} -o packets.csv") == refused("--out is one of the inputs")
    expect run_command(
      "fit packets.csv --subticks 1000 --tolerance 1 --filter-file filter.txt --report filter.txt"
    ) == refused("--report is one of the inputs")
    expect run_command("{fit_command} -o ./report.csv").exit_code == 2
    expect read_file("report.csv")?.starts_with("line,") == true
  })
}

test "whatever fails, the table is the old one or the new one" with scenarios {
  with_tool(() => {
    check_all_or_nothing("{fit_command} -o steady.csv", ignored_files: ["report.csv"])
  })
}

// The input is like packets.csv.
fn fit_strong_packets(input: [u8]) -> CommandResult {
  fit_with(input, "--filter 'margin >= 3'", subticks: 1000)
}

// The readings and times are near enough to the real ones to spoil the fit, if they were used.
test "rejected packets have no effect on the table" (extra: List<(u8, u8)>) with scenarios {
  var input: Text = packets_csv
  for (coarse, second) in extra {
    input.add("\n{1200 + Int(coarse)},0,2016-12-31T23:59:{(Int(second) % 70).zero_pad(2)}Z,10,X,1")
  }

  with_tool(() => {
    result = fit_strong_packets(input)
    expect result.exit_code == 0 and result.stdout == fit_strong_packets(packets_csv).stdout
  })
}

test "damaged packets never crash the tool" (position: u16, new_byte: u8?) with scenarios {
  var input = copy packets_csv.bytes
  index = Int(position) % input.size
  if new_byte is some(byte) { input[index] = byte } else { input.truncate(index) }
  with_tool(() => {
    result = fit_strong_packets(input)
    expect result.exit_code <= 2
      and (result.exit_code == 0) == result.stdout.starts_with(table_header)
  })
}

fn expect_fit(input: Str, counts: Str, segments: [Str]) {
  expect fit_with(input) == CommandResult {
    stdout: table_header + segments.join("\n") + "\n",
    stderr: "{counts}, 0 rejected; no light_time column, so none was subtracted\n",
  }
}

// What a clock has lost, if it slows by 1 ppm at the second `start`.
fn lost_since(start: Int, elapsed: Int) -> i128 { max(0, elapsed - start) * microsecond }

// The clock slows by 1 ppm at noon on the second day.
fn slowed(elapsed: Int) -> i128 { lost_since(day * 3 / 2, elapsed) }

test "a late packet at the end of a pass doesn't bend the next day" with scenarios {
  input = daily(4, 4)
    .delayed(at => slowed(at) + if at == day + 180 { 500 * millisecond } else { 0 })
    .csv()
  with_tool(() => {
    fitted = fit_with(input, "-o t")
    expect fitted.exit_code == 0
      and fitted.stderr.starts_with("2 segments; packets: 15 fit, 1 outlier")
    ticks = "coarse,fine\n1100000,0\n1129600,0\n1150000,0\n"
    expect run_command("convert - --table t", input: ticks) == CommandResult {
      stdout: """
        coarse,fine,utc
        1100000,0,2020-03-02T03:46:40.000000000Z
        1129600,0,2020-03-02T12:00:00.000000000Z
        1150000,0,2020-03-02T17:40:00.020400000Z

        """,
    }
  })
}

test "an early packet at the end of a long pass doesn't bend the next day" with scenarios {
  input = daily(4, 20)
    .delayed(at => slowed(at) - if at == day + 1140 { 20 * millisecond } else { 0 })
    .csv()
  with_tool(() => expect_fit(input, "2 segments; packets: 79 fit, 1 outlier", [
    "1,1,256,1000000,0,2020-03-01T00:00:00.000000000Z,1129600,0,2020-03-02T12:00:00.000000000Z,0.000000",
    "2,1,256,1129600,1,2020-03-02T12:00:00.003906254Z,1260340,0,2020-03-04T00:19:00.130740000Z,-0.999999",
  ]))
}

const steady_week = "1,1,256,1000000,0,2020-03-01T00:00:00.000000000Z,1518580,0,2020-03-07T00:03:00.000000000Z,0.000000"

test "a late pass is outliers, however little over twice the tolerance it is" with scenarios {
  late = each(2001, 20_000, 1_000_000) * microsecond
  input = daily(7, 4).delayed(at => if at / day == 3 { late } else { 0 }).csv()
  with_tool(() => expect_fit(input, "1 segment; packets: 24 fit, 4 outlier", [steady_week]))
}

test "a late station's copies of a pass are the outliers" with scenarios {
  copies = passes_at([3 * day], size: 4).delayed(_ => 5 * millisecond)
  input = daily(7, 4).plus(copies.lines).csv()
  with_tool(() => {
    expect_fit(input, "1 segment; packets: 28 fit, 4 outlier", [steady_week])
    expect written_report().lines().last_items(4).all(row => row.contains(",outlier,"))
  })
}

test "a step that lasts is a jump" with scenarios {
  input = daily(7, 4).delayed(at => if at >= 3 * day { 20 * millisecond } else { 0 }).csv()
  with_tool(() => expect_fit(input, "2 segments; packets: 28 fit, 0 outlier", [
    "1,1,256,1000000,0,2020-03-01T00:00:00.000000000Z,1172980,0,2020-03-03T00:03:00.000000000Z,0.000000",
    "2,1,256,1259200,0,2020-03-04T00:00:00.020000000Z,1518580,0,2020-03-07T00:03:00.020000000Z,0.000000",
  ]))
}

test "each real change of drift starts a segment" with scenarios {
  input =
    daily(9, 4).delayed(at => lost_since(day * 5 / 2, at) + 2 * lost_since(day * 11 / 2, at)).csv()
  with_tool(() => expect_fit(input, "3 segments; packets: 36 fit, 0 outlier", [
    "1,1,256,1000000,0,2020-03-01T00:00:00.000000000Z,1216000,0,2020-03-03T12:00:00.000000000Z,0.000000",
    "2,1,256,1216000,1,2020-03-03T12:00:00.003906254Z,1475200,0,2020-03-06T12:00:00.259200000Z,-0.999999",
    "3,1,256,1475200,1,2020-03-06T12:00:00.263106262Z,1691380,0,2020-03-09T00:03:00.907740000Z,-2.999991",
  ]))
}

// What a clock has lost, if it ages by 1e-8 a day.
fn aged(elapsed: Int) -> i128 { (5 * elapsed * elapsed + day / 2) / day * nanosecond }

// The same, if it ages by 1e-9 a day.
fn aged_slowly(elapsed: Int) -> i128 { aged(elapsed) / (10 * nanosecond) * nanosecond }

// The faster one, if it stops aging at noon on the fourth day and then loses `ppb` more.
fn aged_then_steady(elapsed: Int, ppb: Int) -> i128 {
  noon = day * 7 / 2
  if elapsed < noon {
    aged(elapsed)
  } else {
    aged(noon) + (35 + ppb) * (elapsed - noon) * nanosecond
  }
}

// Every packet has to fit.
fn fit_and_convert(input: Str, ticks: Str) -> CommandResult {
  fitted = fit_with(input, "-o t")
  expect fitted.exit_code == 0
    and fitted.stderr.contains("packets: {input.lines().size - 1} fit, 0 outlier")
  run_command("convert - --table t", input: "coarse,fine\n{ticks}")
}

test "an aging clock's time is right where its drift changes" with scenarios {
  input = daily(8, 4).delayed(at => aged(at) + lost_since(day * 9 / 2, at)).csv()
  with_tool(() => {
    (_, some(time)) =
      fit_and_convert(input, "1388800,0").stdout.trim().cut_last(',') else panic("a row has commas")
    expect (instant(time) - instant("2020-03-05T12:00:00.008748Z")).abs() <= 1000 * microsecond
  })
}

test "short passes beside a change of drift don't cut its corner" with scenarios {
  input =
    daily_of([4, 4, 4, 2, each(4, 1), 4, 4, 4]).delayed(at => aged_then_steady(at, 1000)).csv()
  with_tool(() => {
    expect fit_and_convert(input, "1309600,0\n1324000,0\n1338400,0\n") == CommandResult {
      stdout: """
        coarse,fine,utc
        1309600,0,2020-03-04T14:00:00.012744000Z
        1324000,0,2020-03-04T18:00:00.027648000Z
        1338400,0,2020-03-04T22:00:00.042552000Z

        """,
    }
  })
}

test "two changes of drift that are close together keep their own segments" with scenarios {
  input =
    daily(10, 4).delayed(at => lost_since(day * 7 / 2, at) - 2 * lost_since(day * 11 / 2, at)).csv()
  with_tool(() => expect_fit(input, "3 segments; packets: 40 fit, 0 outlier", [
    "1,1,256,1000000,0,2020-03-01T00:00:00.000000000Z,1302400,0,2020-03-04T12:00:00.000000000Z,0.000000",
    "2,1,256,1302400,1,2020-03-04T12:00:00.003906254Z,1475200,0,2020-03-06T12:00:00.172800000Z,-0.999999",
    "3,1,256,1475200,1,2020-03-06T12:00:00.176706246Z,1777780,0,2020-03-10T00:02:59.870220000Z,1.000001",
  ]))
}

test "an aging clock's jump leaves a gap" with scenarios {
  input = daily(8, 4)
    .delayed(at => aged_then_steady(at, 0) + if at < 4 * day { 0 } else { 500 * millisecond })
    .csv()
  with_tool(() => {
    converted = fit_and_convert(input, "1302400,0\n1475200,0\n")
    expect converted.exit_code == 1
      and converted.stdout
        == "coarse,fine,utc\n1302400,0,\n1475200,0,2020-03-06T12:00:00.511340000Z\n"
  })
}

// The clock ages by 1e-9 a day, and jumps by a second before the thirteenth pass.
test "short passes beside an aging clock's jump don't cover it" with scenarios {
  sign = each(-1, 1)
  input = daily(24, 2)
    .delayed(at => sign * aged_slowly(at) + if at < 12 * day { 0 } else { seconds.second })
    .csv()
  with_tool(() => {
    expect fit_and_convert(input, "1950460,1\n1993600,0\n2036799,255\n") == CommandResult {
      exit_code: 1,
      stdout: "coarse,fine,utc\n1950460,1,\n1993600,0,\n2036799,255,\n",
      stderr: "correlate: no segment covers 3 rows, starting at line 2, so utc is empty there\n",
    }
  })
}

test "a clock that's set back over a few packets starts a partition" with scenarios {
  input = daily(1, 20).set_back(0, 999_000).set_back(600, 150).csv()
  with_tool(() => expect_fit(input, "2 segments; packets: 20 fit, 0 outlier", [
    "1,1,256,1000,0,2020-03-01T00:00:00.000000000Z,1540,0,2020-03-01T00:09:00.000000000Z,0.000000",
    "2,2,256,1450,0,2020-03-01T00:10:00.000000000Z,1990,0,2020-03-01T00:19:00.000000000Z,0.000000",
  ]))
}

test "the last packet before a reset fits, although its reading comes round again" with scenarios {
  before = List.filled_by(5, at => Packet { due: at * day, coarse: 1000 + at * day })
  after = List.filled_by(7, at => Packet { due: 4 * day + 60 + at * day, coarse: at * day })
  input = Packets { lines: before + after }.csv()
  with_tool(() => expect_fit(input, "2 segments; packets: 12 fit, 0 outlier", [
    "1,1,256,1000,0,2020-03-01T00:00:00.000000000Z,346600,0,2020-03-05T00:00:00.000000000Z,0.000000",
    "2,2,256,0,0,2020-03-05T00:01:00.000000000Z,518400,0,2020-03-11T00:01:00.000000000Z,0.000000",
  ]))
}

// The clock ages by 1e-9 a day.
test "a jump before the last pass leaves a gap" with scenarios {
  input = daily(5, 3)
    .delayed(at => aged_slowly(at) + if at < 4 * day { 0 } else { 20 * millisecond })
    .csv()
  with_tool(() => {
    converted = fit_and_convert(input, "1259321,0\n1302400,0\n1345599,255\n")
    expect converted.stdout == "coarse,fine,utc\n1259321,0,\n1302400,0,\n1345599,255,\n"
    expect converted.exit_code == 1
  })
}

test "a jump after a short first pass leaves a gap, and that pass is outliers" with scenarios {
  input = daily(5, 2).delayed(at => if at < day { seconds.second } else { 0 }).csv()
  with_tool(() => {
    fitted = fit_with(input, "-o t")
    ticks = "coarse,fine\n1043200,0\n1086400,0\n1129600,0\n"
    converted = run_command("convert - --table t", input: ticks)
    expect converted.stdout == """
      coarse,fine,utc
      1043200,0,
      1086400,0,2020-03-02T00:00:00.000000000Z
      1129600,0,2020-03-02T12:00:00.000000000Z

      """
    expect converted.exit_code == 1
    expect fitted.exit_code == 0 and fitted.stderr.contains("8 fit, 2 outlier")
  })
}

test "a jump before the first pass's last two packets leaves a gap" with scenarios {
  input = daily(8, 10, apart: 1)
    .delayed(at => if at > 7 { 500 * millisecond } else { 0 })
    .delayed(at => if at % 7 == 5 { 100 * microsecond } else { 0 })
    .csv()
  with_tool(() => {
    rows = fit_and_convert(input, "1000007,1\n1000007,255\n1001000,0\n").stdout.lines()
    expect rows[1] == "1000007,1," and rows[2] == "1000007,255,"
    expect rows[3].starts_with("1001000,0,2020-03-01T00:16:40.500")
  })
}

test "a reset after the second pass's second packet starts a partition" with scenarios {
  input = daily(12, 10)
    .set_back(day + 120, 600)
    .delayed(at => if at == 540 { 100 * microsecond } else { 0 })
    .csv()
  with_tool(() => {
    fitted = fit_tenths(input)
    expect fitted.stderr.starts_with("2 segments; packets: 120 fit, 0 outlier")
    expect fitted.stdout.lines()[2].starts_with("2,2,10,1085920,0,")
  })
}

test "a reset that makes one reading come twice starts a partition" with scenarios {
  input = daily(7, 10, apart: 1).set_back(3 * day + 5, 1).csv()
  with_tool(() => expect_fit(input, "2 segments; packets: 70 fit, 0 outlier", [
    "1,1,256,1000000,0,2020-03-01T00:00:00.000000000Z,1259204,0,2020-03-04T00:00:04.000000000Z,0.000000",
    "2,2,256,1259204,0,2020-03-04T00:00:05.000000000Z,1518408,0,2020-03-07T00:00:09.000000000Z,0.000000",
  ]))
}

// One station is exact. From `first_day` on, another stamps the same packets `late` seconds later.
fn heard_twice(exact: Packets, first_day: Int, late: Int) -> Text {
  copies = exact.delayed(_ => late * seconds.second).lines
  exact.plus(copies.filter(packet => packet.due >= first_day * day)).csv()
}

test "the table doesn't leave a good station for a late one" with scenarios {
  input = heard_twice(daily(30, 60), first_day: 10, late: 1)
  with_tool(() => expect_fit(input, "1 segment; packets: 1800 fit, 1200 outlier", [
    "1,1,256,1000000,0,2020-03-01T00:00:00.000000000Z,3509140,0,2020-03-30T00:59:00.000000000Z,0.000000",
  ]))
}

test "a station that's later than a pass lasts starts no partition" with scenarios {
  input = heard_twice(daily(8, 5, apart: 1), first_day: 5, late: 18)
  segment = "1,1,256,1000000,0,2020-03-01T00:00:00.000000000Z,1604804,0,2020-03-08T00:00:04.000000000Z,0.000000"
  with_tool(() => {
    // The last pass's copies were stamped after the table's end, which is the warning's rule.
    expect warnings_for(input, segment) == ["warning: possible reset at line 52"]
    expect read_file("r")?.count(",outlier,") == 15
  })
}

// What `fit` prints after its summary. It has to succeed, with just this segment.
fn warnings_for(input: Str, segment: Str) -> List<Text> {
  result = fit_with(input)
  expect result.exit_code == 0 and result.stdout == "{table_header}{segment}\n"
  expect result.stderr.starts_with("1 segment; packets: ")
  result.stderr.lines()[1..].map(line => Text(line))
}

const steady_days = "1,1,256,1000000,0,2020-03-01T00:00:00.000000000Z,1172920,0,2020-03-03T00:02:00.000000000Z,0.000000"

test "a reset with too few packets beyond it gets a warning" with scenarios {
  input = daily(3, 3).csv() + each(
    "1040000,0,2020-03-04T00:00:00Z\n1040060,0,2020-03-04T00:01:00Z\n",
    "1100060,0,2020-02-29T00:01:00Z\n1100000,0,2020-02-29T00:00:00Z\n",
  )
  with_tool(() => {
    expect warnings_for(input, steady_days) == ["warning: possible reset at line 11"]
  })
}

type Nudge = Int where -1 <= it <= 1

// A second that's at or beside either end of `steady_days`, or far beyond one.
data Spot { is_late: Bool, is_far: Bool, nudge: Nudge }

fn Spot.elapsed(self) -> Int {
  beyond = if @is_far { 11 * day } else { 0 }
  @nudge + if @is_late { 2 * day + 120 + beyond } else { -beyond }
}

data Oddity { sent: Spot, reading: Spot, is_trusted: Bool }

// A row of the table or the report, by its columns' names.
type Record { cells: Map<Text, Text> }

// The file has no quotes.
fn records(csv: Str) -> List<Record> {
  lines = csv.lines().map(line => line.split(',').list())
  lines[1..].map(cells => Record {
    cells: Map.of_pairs(List.filled_by(cells.size, at => (Text(lines[0][at]), Text(cells[at])))),
  })
}

fn Record.cell(self, column: Str) -> Str {
  from self

  @cells.get(column) else panic("the file has that column")
}

fn Record.number(self, column: Str) -> Int { @cell(column).to_int() else panic("it's a number") }

fn Record.time(self, column: Str) -> i128 { instant(@cell(column)) }

// The clock has 256 subticks. In the table, `end` is "first_" or "last_".
fn Record.tick(self, end: Str = "") -> Int { 256 * @number("{end}coarse") + @number("{end}fine") }

// The warnings that an analyst would work out from the two files.
fn expected_resets(table: [Record], rows: [Record]) -> List<Text> {
  (first, last) = (table[0], table[table.size - 1])
  outliers = rows.filter(row => row.cell("status") == "outlier")
  early = outliers.filter(
    row => row.time("sent_utc") < first.time("first_utc") and row.tick() > first.tick("first_")
  )
  late = outliers.filter(
    row => row.time("sent_utc") > last.time("last_utc") and row.tick() < last.tick("last_")
  )
  (early.first_items(1) + late.first_items(1)).map(
    row => "warning: possible reset at line {row.cell("line")}"
  )
}

fn expected_silences(table: [Record], rows: [Record]) -> List<Text> {
  fitting = rows.filter(row => row.cell("status") == "fit").sorted_by(row => row.time("sent_utc"))
  var expected = List<Text>()
  for at in 1..fitting.size {
    (before, after) = (fitting[at - 1], fitting[at])
    from = (before.number("partition"), before.tick() + 1)
    to = (after.number("partition"), after.tick() - 1)
    is_crossed = table.any(segment => {
      partition = segment.number("partition")
      max((partition, segment.tick("first_")), from) <= min((partition, segment.tick("last_")), to)
    })

    if is_crossed and after.time("sent_utc") - before.time("sent_utc") > 864_000 * seconds.second {
      (start, end) = (before.cell("sent_utc"), after.cell("sent_utc"))
      expected.push("warning: long silence from {start} to {end}")
    }
  }

  expected
}

// The seed shuffles the packets' lines.
fn expect_warnings_to_match_files(trusted: Packets, rejected: Packets, seed: u64) {
  var lines = trusted.csv().lines()[1..].map(line => "{line},5"), rng = random.new(seed)
  lines.append(rejected.csv().lines()[1..].map(line => "{line},0"))
  rng.shuffle(edit lines)
  result = fit_with("coarse,fine,received,margin\n" + lines.join("\n"), "--filter 'margin >= 3'")
  if result.stdout == "" {
    expect result.exit_code == 1 and not result.stderr.contains("warning")
    return
  }

  (table, rows) = (records(result.stdout), records(written_report()))
  expect result.exit_code == 0
  expect result.stderr.lines()[1..].map(line => Text(line))
    == expected_resets(table, rows) + expected_silences(table, rows)
}

test "a possible reset is warned of just when the table and the report show one" (
  oddities: [Oddity; 4],
  seed: u64,
) with scenarios {
  var trusted = daily(3, 3), rejected = Packets { lines: [] }
  for oddity in oddities {
    packet = Packet { ..on_time(oddity.reading.elapsed()), due: oddity.sent.elapsed() }
    if oddity.is_trusted { trusted.lines.push(packet) } else { rejected.lines.push(packet) }
  }

  with_tool(() => expect_warnings_to_match_files(trusted, rejected, seed))
}

table Silence | length: Int {
  overnight   | day
  at_limit    | 864_000
  past_limit  | 864_001
  two_months  | 60 * day
}

// What happens in the middle of a silence.
type Incident = nothing | jump | reset | bad_packet | rejected_packet | good_packet

test "a long silence is warned of just when the table and the report show one" (
  legs: [(Silence, Incident); 6],
  seed: u64,
) with scenarios {
  var trusted = Packets { lines: [] }, rejected = Packets { lines: [] }
  var elapsed = 0, offset = 1_000_000
  for (silence, incident) in legs {
    for at in [0, 60, 120] {
      trusted.lines.push(Packet { due: elapsed + at, coarse: elapsed + at + offset })
    }

    halfway = elapsed + silence.length / 2
    match incident {
      :nothing => {}
      :jump => offset += 1000
      :reset => offset = -halfway
      :bad_packet => trusted.lines.push(Packet { due: halfway, coarse: 7 })
      :rejected_packet => rejected.lines.push(Packet { due: halfway, coarse: halfway + offset })
      :good_packet => trusted.lines.push(Packet { due: halfway, coarse: halfway + offset })
    }

    elapsed += 120 + silence.length
  }

  with_tool(() => expect_warnings_to_match_files(trusted, rejected, seed))
}

test "warnings follow the summary, with resets first and each kind in order of time"
    with scenarios {
  odd = [(52 * day, 5), (51 * day, 6), (-day, 2_000_000)].map(((due, coarse)) => Packet {
    due,
    coarse,
  })

  steady = packets_at([50, 49, 30, 1, 0].map(pass => pass * day))
  input = Packets { lines: odd + steady.lines }.csv()
  with_tool(() => {
    expect fit_with(input, "-o t") == CommandResult {
      stderr: """
        1 segment; packets: 5 fit, 3 outlier, 0 rejected; no light_time column, so none was subtracted
        warning: possible reset at line 4
        warning: possible reset at line 2
        warning: long silence from 2020-03-02T00:00:00.000000000Z to 2020-03-31T00:00:00.000000000Z
        warning: long silence from 2020-03-31T00:00:00.000000000Z to 2020-04-19T00:00:00.000000000Z

        """,
    }
  })
}

test "the second of two added leap seconds splits a segment" with scenarios {
  input = """
    coarse,fine,received
    1000000,0,2030-12-31T23:57:00Z
    1000060,0,2030-12-31T23:58:00Z
    1000120,0,2030-12-31T23:59:00Z
    1000241,0,2031-01-01T00:01:00Z
    1000301,0,2031-01-01T00:02:00Z
    1000361,0,2031-01-01T00:03:00Z
    """
  days = "--leap-second 2029-06-30 --leap-second 2030-12-31"
  with_tool(() => {
    result = fit_with(input, days)
    expect result.exit_code == 0 and result.stderr.contains("6 fit")
    expect result.stdout
      == table_header
        + "1,1,256,1000000,0,2030-12-31T23:57:00.000000000Z,1000179,255,2030-12-31T23:59:59.996093750Z,0.000000\n"
        + "2,1,256,1000181,0,2031-01-01T00:00:00.000000000Z,1000361,0,2031-01-01T00:03:00.000000000Z,0.000000\n"
  })
}

test "both commands know every added leap second, wherever it is in the list" with scenarios {
  days = ["2030-12-31", "2029-06-30", "2032-06-30"]
  options = days.map(added => "--leap-second {added}").join(" ")
  leap_day = days[each(0..3)]
  with_tool(() => {
    input = "coarse,fine,received\n"
      + [57, 58, 59, 60].map(at => "{at},0,{leap_day}T23:59:{at}Z\n").join("")
    fitted = fit_with(input, options, subticks: 1)
    expect fitted.exit_code == 0 and read_file("r")?.ends_with(",sent in a leap second\n") == true

    // This segment has just the one leap second.
    year = (leap_day[..4].to_int() else panic("it starts with a year")) + 1
    write_file("t", table_header + "1,1,1,0,0,{leap_day}T00:00:00Z,9,0,{year}-01-02T00:00:00Z,\n")
    expect run_command("convert - --table t {options}", input: "coarse,fine\n")
      == refused("t: line 2: the segment is invalid: it contains a leap second")
  })
}

// `published` is the old table's rows.
fn extend_with(input: Str, published: Str, options: Str = "") -> CommandResult {
  write_file("old", table_header + published)
  fit_tenths(input, "--extend old {options}")
}

const no_light_time = "no light_time column, so none was subtracted"

const published_days = "1,1,10,1000000,0,2020-03-01T00:00:00.000000000Z,1172920,0,2020-03-03T00:02:00.000000000Z,0.000000\n"

test "an extended table keeps its partitions' numbers, and so does the report" with scenarios {
  published = """
    1,3,10,4222400,0,2020-02-21T00:00:00.000000000Z,4308800,0,2020-02-22T00:00:00.000000000Z,0.000000
    2,4,10,568000,0,2020-02-25T00:00:00.000300000Z,1172920,0,2020-03-03T00:02:00.000300000Z,0.000000

    """
  input = daily(5, 3).set_back(3 * day, 1_000_000 + 3 * day - 500).csv()
  with_tool(() => {
    expect extend_with(input, published) == CommandResult {
      stdout: table_header
        + published
        + "3,5,10,500,0,2020-03-04T00:00:00.000000000Z,87020,0,2020-03-05T00:02:00.000000000Z,0.000000\n",
      stderr: "3 segments; packets: 15 fit, 0 outlier, 0 rejected; {no_light_time}\n",
    }

    rows = written_report().lines().map(row => Text(row))
    expect rows[1] == "2,1000000,0,2020-03-01T00:00:00.000000000Z,fit,4,2,-0.000300000,"
    expect rows[15] == "16,87020,0,2020-03-05T00:02:00.000000000Z,fit,5,3,0.000000000,"
  })
}

test "a table that can't be extended is refused, and nothing is written" with scenarios {
  no_overlap = "the table can't be extended: "
    + "no packets overlap its last partition, fitting both it and the fresh table"
  (published, options, message) = each(
    (published_days, "-o t --filter 'coarse >= 1259200'", no_overlap[..]),
    (published_days, "-o t --filter 'coarse < 1000120'", no_overlap[..]),
    (steady_days, "-o t", "old has 256 subticks, but --subticks is 10"),
    ("", "-o t", "old: line 1: the table has no segments"),
    (
      "1,1,10,0,0,2030-06-30T23:59:00Z,120,0,2030-07-01T00:01:00Z,\n",
      "-o t --leap-second 2030-06-30",
      "old: line 2: the segment is invalid: it contains a leap second",
    ),
    (published_days, "-o ./old", "--out is one of the inputs"),
  )
  with_tool(() => {
    expect extend_with(daily(5, 3).csv(), published, options) == refused(message)
    expect read_file("r") is none and read_file("t") is none
    expect read_file("old") == table_header + published
  })
}

test "a day that was left blank at a change of drift gets its times later" with scenarios {
  published = """
    1,1,10,1000000,0,2020-02-29T23:59:59.999137200Z,1259320,0,2020-03-04T00:01:59.999137200Z,0.000000
    2,1,10,1345600,0,2020-03-05T00:00:00.044062800Z,1432120,0,2020-03-06T00:02:00.130582800Z,-0.999999
    """
  expected = """
    coarse,fine,utc
    1086400,0,2020-03-01T23:59:59.999137200Z
    1259320,0,2020-03-04T00:01:59.999137200Z
    1259320,1,2020-03-04T00:02:00.099137202Z
    1280800,0,2020-03-04T05:59:59.999566800Z
    1324000,0,2020-03-04T18:00:00.022030800Z
    1432120,0,2020-03-06T00:02:00.130582800Z
    1475200,0,2020-03-06T12:00:00.173232000Z
    1518400,0,2020-03-07T00:00:00.216000000Z

    """
  with_tool(() => {
    result =
      extend_with(daily(7, 3).delayed(at => lost_since(day * 7 / 2, at)).csv(), published, "-o t")
    expect result.exit_code == 0 and result.stdout == "" and result.stderr.contains("21 fit")
    expect convert_again(expected) == CommandResult { stdout: expected }
  })
}

// Converts the readings of a file that already has times.
fn convert_again(converted: Str) -> CommandResult {
  ticks = converted.lines().map(line => line.cut_last(',').0).join("\n")
  run_command("convert - --table t", input: ticks)
}

test "a gap is filled on both sides of a leap second" with scenarios {
  published = "1,1,10,1000000,0,2016-12-29T11:59:59.999137200Z,1172920,0,2016-12-31T12:01:59.999137200Z,0.000000"
  input = daily(4, 3).csv(start: "2016-12-29T12:00:00Z")
  expected = """
    coarse,fine,utc
    1172920,0,2016-12-31T12:01:59.999137200Z
    1216000,0,2016-12-31T23:59:59.999568000Z
    1216000,1,
    1216001,0,
    1216001,1,2017-01-01T00:00:00.099568011Z
    1259200,0,2017-01-01T11:59:59.000000000Z

    """
  with_tool(() => {
    result = extend_with(input, published, "-o t")
    expect result.exit_code == 0 and result.stdout == "" and result.stderr.contains("12 fit")
    converted = convert_again(expected)
    expect converted.exit_code == 1 and converted.stdout == expected
  })
}

test "a late pass that was published stays, with a warning, until its row is deleted"
    with scenarios {
  good = "1,1,10,1000000,0,2020-03-01T00:00:00.000000000Z,1259320,0,2020-03-04T00:02:00.000000000Z,0.000000\n"
  late = "2,1,10,1345600,0,2020-03-05T00:00:00.100000000Z,1345720,0,2020-03-05T00:02:00.100000000Z,0.000000\n"
  filled = "2,1,10,1259320,1,2020-03-04T00:02:00.100000000Z,1431999,9,2020-03-05T23:59:59.900000000Z,0.000000\n"
  added = "3,1,10,1432000,0,2020-03-06T00:00:00.000000000Z,1518520,0,2020-03-07T00:02:00.000000000Z,0.000000\n"
  input = daily(7, 3).delayed(at => if at / day == 4 { 100 * millisecond } else { 0 }).csv()
  with_tool(() => {
    expect extend_with(input, good + late) == CommandResult {
      stdout: table_header + good + late + added,
      stderr: "3 segments; packets: 21 fit, 0 outlier, 0 rejected; {no_light_time}\n"
        + "warning: doubtful published segment at line 3\n",
    }

    expect extend_with(input, good + added) == CommandResult {
      stdout: table_header + good + filled + added,
      stderr: "3 segments; packets: 18 fit, 3 outlier, 0 rejected; {no_light_time}\n",
    }
  })
}

test "doubtful segments follow the other warnings, which go by the extended table" with scenarios {
  published = """
    1,1,10,1086400,0,2020-03-02T00:00:00.1Z,1086520,0,2020-03-02T00:02:00.1Z,

    2,1,10,1172800,0,2020-03-03T00:00:00.1Z,1172920,0,2020-03-03T00:02:00Z,
    """
  steady = packets_at([0, day, 2 * day, 2 * day + 120, 20 * day])
  input = steady.plus([Packet { due: 21 * day, coarse: 5 }]).csv()
  with_tool(() => {
    expect extend_with(input, published, "-o t") == CommandResult {
      stderr: """
        4 segments; packets: 2 fit, 4 outlier, 0 rejected; {no_light_time}
        warning: possible reset at line 7
        warning: long silence from 2020-03-03T00:02:00.000000000Z to 2020-03-21T00:00:00.000000000Z
        warning: doubtful published segment at line 2
        warning: doubtful published segment at line 4

        """,
    }
  })
}

// A fit that prints these rows, and no warning.
fn printed(rows: Str, counts: Str) -> CommandResult {
  CommandResult { stdout: table_header + rows, stderr: "{counts}; {no_light_time}\n" }
}

test "a silence over --max-silence gets no times, and no warning" with scenarios {
  input = passes_on([0, 1, 2, 22, 23, 24]).delayed(at => at * microsecond).csv()
  expected = """
    coarse,fine,utc
    1043200,0,2020-03-01T12:00:00.043200000Z
    1172920,0,2020-03-03T00:02:00.172920000Z
    1172920,1,
    2036800,0,
    2900799,9,
    2900800,0,2020-03-23T00:00:01.900800000Z
    2944000,0,2020-03-23T12:00:01.944000000Z

    """
  with_tool(() => {
    expect fit_tenths(input, "--max-silence 172800 -o t") == CommandResult {
      stderr: "2 segments; packets: 18 fit, 0 outlier, 0 rejected; {no_light_time}\n",
    }

    converted = convert_again(expected)
    expect converted.exit_code == 1 and converted.stdout == expected
  })
}

test "an outlier or a rejected packet doesn't shorten a silence" with scenarios {
  input = passes_on([0, 1, 2, 6, 7, 8]).csv()
    + "1302400,0,2020-03-04T12:00:00.5Z\n1388800,0,2020-03-05T12:00:00Z\n"
  later = "2,1,10,1518400,0,2020-03-07T00:00:00.000000000Z,1691320,0,2020-03-09T00:02:00.000000000Z,0.000000\n"
  with_tool(() => {
    expect fit_tenths(input, "--filter 'coarse != 1388800' --max-silence 259200")
      == printed(published_days + later, "2 segments; packets: 18 fit, 1 outlier, 1 rejected")
    expect written_report().ends_with("""
      20,1302400,0,2020-03-04T12:00:00.500000000Z,outlier,1,1,0.500000000,not covered
      21,1388800,0,2020-03-05T12:00:00.000000000Z,rejected,1,2,0.000000000,not covered

      """)
  })
}

test "a lone packet between two long silences has a segment of one tick" with scenarios {
  input = passes_on([0, 1, 2, 10, 11, 12]).csv() + "1518400,0,2020-03-07T00:00:00Z\n"
  later = """
    2,1,10,1518400,0,2020-03-07T00:00:00.000000000Z,1518400,0,2020-03-07T00:00:00.000000000Z,
    3,1,10,1864000,0,2020-03-11T00:00:00.000000000Z,2036920,0,2020-03-13T00:02:00.000000000Z,0.000000

    """
  with_tool(() => {
    expect fit_tenths(input, "--max-silence 259200")
      == printed(published_days + later, "3 segments; packets: 19 fit, 0 outlier, 0 rejected")
  })
}

test "a leap second counts toward --max-silence" with scenarios {
  input = passes_at([0, day, 2 * day + 121, 3 * day]).csv(start: "2016-12-30T12:00:00Z")
  kept = """
    1,1,10,1000000,0,2016-12-30T12:00:00.000000000Z,1129599,9,2016-12-31T23:59:59.900000000Z,0.000000
    2,1,10,1129601,0,2017-01-01T00:00:00.000000000Z,1259320,0,2017-01-02T12:01:59.000000000Z,0.000000

    """
  cut = """
    1,1,10,1000000,0,2016-12-30T12:00:00.000000000Z,1086520,0,2016-12-31T12:02:00.000000000Z,0.000000
    2,1,10,1172921,0,2017-01-01T12:02:00.000000000Z,1259320,0,2017-01-02T12:01:59.000000000Z,0.000000

    """
  counts = "2 segments; packets: 12 fit, 0 outlier, 0 rejected"
  with_tool(() => {
    expect fit_tenths(input, "--max-silence 86401") == printed(kept, counts)
    expect fit_tenths(input, "--max-silence 86400.5") == printed(cut, counts)
  })
}

test "a silence within --max-silence keeps its times and its warning" with scenarios {
  input = passes_on([0, 1, 2, 22, 23, 24]).csv()
  with_tool(() => {
    (without, rows) = (fit_tenths(input), read_file("r"))
    expect without.stderr.contains("warning: long silence")
    expect fit_tenths(input, "--max-silence {each(1_727_880, 250_000_000_000)}") == without
    expect read_file("r") == rows
  })
}

test "--max-silence is refused unless it would do as a tolerance" with scenarios {
  value = each("0", "-1", "+1", "1e3", "2d", "1.", "''", "", "100000000000000")
  with_tool(() => {
    result = fit_tenths(passes_on([0]).csv(), "-o t --max-silence {value}")
    expect result.exit_code == 2 and result.stdout == "" and result.stderr.contains("max-silence")
    expect read_file("r") is none and read_file("t") is none
  })
}

test "a long silence after a published table isn't filled" with scenarios {
  published = published_days.replace(".000000000Z", ".000300000Z")
  added = "2,1,10,1691200,0,2020-03-09T00:00:00.000000000Z,1864120,0,2020-03-11T00:02:00.000000000Z,0.000000\n"
  with_tool(() => {
    for old_rows in [published, published + added] {
      expect extend_with(passes_on([0, 1, 2, 8, 9, 10]).csv(), old_rows, "--max-silence 172800")
        == printed(published + added, "2 segments; packets: 18 fit, 0 outlier, 0 rejected")
    }
  })
}

test "a gap is filled up to a long silence that's inside it" with scenarios {
  filled = "2,1,10,1172920,1,2020-03-03T00:02:00.100000000Z,1259320,0,2020-03-04T00:02:00.000000000Z,0.000000\n"
  last = "3,1,10,1691200,0,2020-03-09T00:00:00.000000000Z,1691320,0,2020-03-09T00:02:00.000000000Z,0.000000\n"
  with_tool(() => {
    expect extend_with(
      passes_on([0, 1, 2, 3, 8]).csv(),
      published_days + last,
      "--max-silence 172800",
    )
      == printed(
        published_days + filled + last,
        "3 segments; packets: 15 fit, 0 outlier, 0 rejected",
      )
  })
}

test "published times stay in a long silence, which is still warned of" with scenarios {
  input = passes_on([0, 1, 2, 22, 23, 24]).csv()
  with_tool(() => {
    first = fit_tenths(input, "-o old")
    expect first.stderr.contains("warning: long silence")
    expect fit_tenths(input, "--extend old --max-silence 172800 -o t") == first
    expect read_file("t") == read_file("old")
  })
}

test "a blank hibernation stays blank when the packets before it are corrected" with scenarios {
  published = "1,1,10,1000000,0,2020-03-01T00:00:00.000000000Z,1259320,0,2020-03-04T00:02:00.000000000Z,0.000000\n"
    + "2,1,10,6529600,0,2020-05-04T00:00:00.000000000Z,6702520,0,2020-05-06T00:02:00.000000000Z,0.000000\n"
  input = daily(4, 3).delayed(_ => 1500 * microsecond).plus(passes_on([64, 65, 66]).lines).csv()
  with_tool(() => {
    expect extend_with(input, published, "--max-silence 864000")
      == printed(published, "2 segments; packets: 9 fit, 12 outlier, 0 rejected")
  })
}

test "a late pass that fits only the published table doesn't end the fresh table's silence"
    with scenarios {
  published = published_days
    + "2,1,10,1259200,0,2020-03-04T00:00:00.0015Z,1259320,0,2020-03-04T00:02:00.0015Z,\n"
  input = daily(7, 3).delayed(at => if at / day == 3 { 2400 * microsecond } else { 0 }).csv()
  with_tool(() => {
    expect fit_tenths(input, "--max-silence 90000").stderr
      .starts_with("2 segments; packets: 18 fit")
    without = extend_with(input, published)
    expect without.stderr.starts_with("5 segments; packets: 21 fit")
    expect extend_with(input, published, "--max-silence 90000") == printed(
      published_days
        + "2,1,10,1259200,0,2020-03-04T00:00:00.001500000Z,1259320,0,2020-03-04T00:02:00.001500000Z,0.000000\n"
        + "3,1,10,1345600,0,2020-03-05T00:00:00.000000000Z,1518520,0,2020-03-07T00:02:00.000000000Z,0.000000\n",
      "3 segments; packets: 21 fit, 0 outlier, 0 rejected",
    )
  })
}

// The packet at 1000008 misses by 4 ns, but by 3 once the gap is filled from the reading before it.
const borderline_packets = """
  coarse,fine,received
  999966,0,2016-12-31T23:59:25.999999910Z
  999996,0,2016-12-31T23:59:55.999999990Z
  1000006,0,2017-01-01T00:00:05.000000017Z
  1000006,0,2017-01-01T00:00:05.000000016Z
  1000007,0,2017-01-01T00:00:06.000000017Z
  1000008,0,2017-01-01T00:00:07.000000018Z
  1000018,0,2017-01-01T00:00:17.000000050Z
  1000048,0,2017-01-01T00:00:47.000000130Z
  1000051,0,2017-01-01T00:00:50.000000136Z
  1000081,0,2017-01-01T00:01:20.000000218Z
  """

// Several of these were sent out of their readings' order.
const shuffled_packets = """
  coarse,fine,received
  1000027,0,2017-01-01T00:00:21.838854206Z
  1000057,0,2017-01-01T00:00:57.213955849Z
  1000060,0,2017-01-01T00:01:02.943655527Z
  1000063,0,2017-01-01T00:01:01.588763415Z
  1000065,0,2017-01-01T00:01:06.913794616Z
  1000066,0,2017-01-01T00:01:02.610692362Z
  1000069,0,2017-01-01T00:01:10.118260881Z
  1000072,0,2017-01-01T00:01:08.473967875Z
  1000073,0,2017-01-01T00:01:10.046076980Z
  """

test "extending again changes nothing, even if a blank changes which packets fit" with scenarios {
  (input, options, last_published) = each(
    (borderline_packets, "--subticks 10 --tolerance 0.000000003 --max-silence 5", 1_000_006),
    (shuffled_packets, "--subticks 1 --tolerance 3 --max-silence 0.0001", 1_000_060),
  )
  command = "fit - --report r {options}"
  with_tool(() => {
    for step in [
      "--filter 'coarse <= {last_published}' -o old",
      "--extend old -o once",
      "--extend once -o twice",
    ] {
      expect run_command("{command} {step}", input: input).exit_code == 0
    }

    expect read_file("twice") == read_file("once")
  })
}
