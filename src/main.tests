// These tests run the real main on a simulated machine.
import random
import server/scenarios { CommandResult, check_all_or_nothing, read_file, run_command, write_file }
import ./flights { day, instant, microsecond }

const table_header = "segment,partition,subticks_per_second,first_coarse,first_fine,first_utc,"
  + "last_coarse,last_fine,last_utc,drift_ppm\n"

const steady_table = table_header
  + "1,1,256,100,0,2020-01-01T00:00:00.000000000Z,200,0,2020-01-01T00:01:40.000000000Z,0.000000\n"

const reset_table = steady_table
  + "2,2,256,0,0,2020-02-01T00:00:00.000000000Z,300,0,2020-02-01T00:05:00.000000000Z,0.000000\n"

// The clock gains 100 ppm, and there's a leap second after the third packet.
const packets_csv = """
  coarse,fine,received,light_time,station,margin
  1000,0,2016-12-31T23:56:00Z,10,DSS-14,6.5
  1100,10,2016-12-31T23:57:40Z,10,DSS-14,6.1
  1200,20,2016-12-31T23:59:20Z,10,DSS-14,5.9
  1300,30,2017-01-01T00:00:59.25Z,10,DSS-43,6.0
  1400,40,2017-01-01T00:02:39.5Z,10.5,DSS-43,4.2
  1450,0,2017-01-01T00:03:00Z,10.5,DSS-43,0.4
  1500,50,2017-01-01T00:04:19.5Z,10.5,DSS-43,4.0
  """

const fit_command = "fit packets.csv --subticks 1000 --tolerance 0.001 --report report.csv"

// Runs a test's commands on a machine that starts with these files.
fn with_tool(scene: fn()) {
  files: [(Str, [u8])] = [
    ("packets.csv", packets_csv),
    ("filter.txt", "margin >= 3\n"),
    ("steady.csv", steady_table),
    ("reset.csv", reset_table),
    ("ticks.csv", "coarse,fine\n150,64\n"),
  ]
  scenarios.run(main, autostart: false, files: files, scene)
}

fn refused(message: Str) -> CommandResult {
  CommandResult { exit_code: 2, stderr: "correlate: {message}\n" }
}

test "convert adds a utc column, and keeps the others" with scenarios {
  with_tool(() => {
    expect run_command("convert - --table steady.csv", input: "note,fine,coarse\n\"a,b\", 1,100\n")
      == CommandResult {
        stdout: "note,fine,coarse,utc\n\"a,b\", 1,100,2020-01-01T00:00:00.003906250Z\n",
      }

    expect run_command("convert ticks.csv --table steady.csv -o out.csv") == CommandResult {}
    expect read_file("out.csv") == "coarse,fine,utc\n150,64,2020-01-01T00:00:50.250000000Z\n"
  })
}

test "a tick outside the table gets no time" with scenarios {
  with_tool(() => {
    expect run_command("convert - --table steady.csv", input: "coarse,fine\n200,0\n200,1\n99,255\n")
      == CommandResult {
        exit_code: 1,
        stdout: "coarse,fine,utc\n200,0,2020-01-01T00:01:40.000000000Z\n200,1,\n99,255,\n",
        stderr: "correlate: no segment covers 2 rows, starting at line 3, so utc is empty there\n",
      }
  })
}

test "after a reset, the partition has to be given" with scenarios {
  with_tool(() => {
    expect run_command("convert ticks.csv --table reset.csv") == refused(
      "ticks.csv: line 1: the clock was reset, so add a partition column or use --partition"
    )
    expect run_command("convert ticks.csv --table reset.csv --partition 2").stdout
      == "coarse,fine,utc\n150,64,2020-02-01T00:02:30.250000000Z\n"

    input = "partition,coarse,fine\n2,100,0\n1,100,0\n"
    expect run_command("convert - --table reset.csv", input: input).stdout
      == "partition,coarse,fine,utc\n2,100,0,2020-02-01T00:01:40.000000000Z\n"
        + "1,100,0,2020-01-01T00:00:00.000000000Z\n"
    expect run_command("convert - --table reset.csv --partition 1", input: input)
      == refused("-: line 1: there's a partition column, so --partition can't be used")
  })
}

test "convert writes nothing for bad input" with scenarios {
  with_tool(() => {
    command = "convert - --table steady.csv"
    expect run_command(command, input: "coarse,fine\n100,0\n100,256\n")
      == refused("-: line 3: fine must be less than 256, which is a second")
    expect run_command(command, input: "coarse,fine\n-1,0\n")
      == refused("-: line 2: coarse must be a whole number from 0 to 2^64 - 1")
    expect run_command(command, input: "coarse,fine,utc\n")
      == refused("-: line 1: there's already a column named utc")
    expect run_command(command, input: [0xff]) == refused("-: the file isn't UTF-8")
    expect run_command("convert ticks.csv --table ticks.csv")
      == refused("ticks.csv: line 1: there's no column named partition")
    expect run_command("convert ticks.csv --table x") == refused(`"x": no such file or folder`)
  })
}

test "convert never writes over its inputs" with scenarios {
  with_tool(() => {
    expect run_command("convert ticks.csv --table steady.csv -o ./ticks.csv")
      == refused("--out is the file of ticks")
    expect run_command("convert ticks.csv --table steady.csv -o steady.csv")
      == refused("--out is the table")
  })
}

test "whatever fails, a converted file is whole or missing" with scenarios {
  with_tool(() => check_all_or_nothing("convert ticks.csv --table steady.csv -o out.csv"))
}

test "fit writes a table and a report, and convert uses the table" with scenarios {
  with_tool(() => {
    filter = each("--filter 'margin >= 3'", "--filter-file filter.txt")
    expect run_command("{fit_command} {filter} -o table.csv")
      == CommandResult { stderr: "2 segments; packets: 5 fit, 1 outlier, 1 rejected\n" }
    expect read_file("table.csv")
      == table_header
        + "1,1,1000,1000,0,2016-12-31T23:55:50.000000000Z,1250,24,2016-12-31T23:59:59.999000100Z,100.000000\n"
        + "2,1,1000,1251,26,2017-01-01T00:00:00.000899910Z,1500,50,2017-01-01T00:04:09.000000000Z,100.000000\n"
    expect read_file("report.csv") == """
      line,coarse,fine,sent_utc,status,partition,segment,residual_seconds,note
      2,1000,0,2016-12-31T23:55:50.000000000Z,fit,1,1,0.000000000,
      3,1100,10,2016-12-31T23:57:30.000000000Z,fit,1,1,0.000000000,
      4,1200,20,2016-12-31T23:59:10.000000000Z,fit,1,1,0.000000000,
      5,1300,30,2017-01-01T00:00:49.250000000Z,outlier,1,2,0.250000000,
      6,1400,40,2017-01-01T00:02:29.000000000Z,fit,1,2,0.000000000,
      7,1450,0,2017-01-01T00:02:49.500000000Z,rejected,1,2,-29.455004500,
      8,1500,50,2017-01-01T00:04:09.000000000Z,fit,1,2,0.000000000,

      """
    expect run_command("convert - --table table.csv", input: "coarse,fine\n1350,35\n").stdout
      == "coarse,fine,utc\n1350,35,2017-01-01T00:01:39.000000000Z\n"
  })
}

test "an added leap second splits a segment" with scenarios {
  with_tool(() => {
    input = "coarse,fine,received\n0,0,2030-06-30T23:59:00Z\n61,0,2030-07-01T00:00:00Z\n"
    command = "fit - --subticks 1 --tolerance 0.001 --report r --min-packets 2"
    expect run_command("{command} --leap-second 2030-06-30", input: input) == CommandResult {
      stdout: table_header
        + "1,1,1,0,0,2030-06-30T23:59:00.000000000Z,59,0,2030-06-30T23:59:59.000000000Z,0.000000\n"
        + "2,1,1,61,0,2030-07-01T00:00:00.000000000Z,61,0,2030-07-01T00:00:00.000000000Z,\n",
      stderr: "2 segments; packets: 2 fit, 0 outlier, 0 rejected; "
        + "no light_time column, so none was subtracted\n",
    }
  })
}

test "with no segment, there's a report, and the old table is left alone" with scenarios {
  with_tool(() => {
    expect run_command("{fit_command} --filter 'margin > 6' -o steady.csv") == CommandResult {
      exit_code: 1,
      stderr: "0 segments; packets: 0 fit, 2 outlier, 5 rejected\n"
        + "correlate: no table was written, since no 3 trusted packets in a row agree\n",
    }

    expect read_file("steady.csv") == steady_table
    expect read_file("report.csv")?.lines().size == 8
  })
}

test "fit refuses bad options, and writes nothing" with scenarios {
  with_tool(() => {
    (options, message) = each(
      ("--subticks 0 --tolerance 1", "must be at least 1"),
      ("--subticks 50 --tolerance 1", "packets.csv: line 8: fine must be less than 50"),
      ("--subticks 1000 --tolerance 0", "must be a number of seconds above 0"),
      ("--subticks 1000 --tolerance 100000000000000", "under 8,000 years"),
      ("--subticks 1000 --tolerance 1 --min-packets 1", "must be at least 2"),
      ("--subticks 1000 --tolerance 1 --leap-second 2030-07-01", "must be the last day of a month"),
      ("--subticks 1000 --tolerance 1 --filter 'margin >'", "the filter is invalid"),
      ("--subticks 1000 --tolerance 1 --filter 'snr > 1'", "the filter names snr"),
      (
        "--subticks 1000 --tolerance 1 --filter true --filter-file filter.txt",
        "can't both be used",
      ),
    )
    result = run_command("fit packets.csv --report report.csv {options}")
    expect result.exit_code == 2 and result.stdout == "" and result.stderr.contains(message)
    expect read_file("report.csv") is none
  })
}

test "a second filter is refused, and nothing is written" with scenarios {
  with_tool(() => {
    (options, name) = each(
      (`--filter 'margin >= 3' --filter 'station = "DSS-43"'`, "--filter"),
      ("--min-packets 2 --min-packets 3 --filter=true --filter true", "--filter"),
      ("--filter-file filter.txt --filter-file=filter.txt", "--filter-file"),
    )
    result = run_command("{fit_command} -o table.csv {options}")
    expect result.exit_code == 2 and result.stdout == ""
    expect result.stderr.lines()[0].contains("{name} was given twice")
    expect read_file("report.csv") is none and read_file("table.csv") is none
  })
}

test "any other option that's given twice has its last value" with scenarios {
  with_tool(() => {
    expect run_command("{fit_command} --min-packets 20 --min-packets 3") == run_command(fit_command)
  })
}

test "fit never writes over its inputs, or one output over the other" with scenarios {
  with_tool(() => {
    expect run_command("{fit_command} -o packets.csv") == refused("--out is one of the inputs")
    expect run_command(
      "fit packets.csv --subticks 1000 --tolerance 1 --filter-file filter.txt --report filter.txt"
    ) == refused("--report is one of the inputs")
    expect run_command("{fit_command} -o ./report.csv").exit_code == 2
    expect read_file("report.csv")?.starts_with("line,") == true
  })
}

test "whatever fails, the table is the old one or the new one" with scenarios {
  with_tool(() => {
    check_all_or_nothing("{fit_command} -o steady.csv", ignored_files: ["report.csv"])
  })
}

// The readings and times are near enough to the real ones to spoil the fit, if they were used.
test "rejected packets have no effect on the table" (extra: List<(u8, u8)>) with scenarios {
  var input: Text = packets_csv
  for (coarse, second) in extra {
    input.add("\n{1200 + Int(coarse)},0,2016-12-31T23:59:{(Int(second) % 70).zero_pad(2)}Z,10,X,1")
  }

  with_tool(() => {
    command = "fit - --subticks 1000 --tolerance 0.001 --report r --filter 'margin >= 3'"
    result = run_command(command, input: input)
    expect result.exit_code == 0
      and result.stdout == run_command(command, input: packets_csv).stdout
  })
}

test "damaged packets never crash the tool" (position: u16, new_byte: u8?) with scenarios {
  var input = copy packets_csv.bytes
  index = Int(position) % input.size
  if new_byte is some(byte) { input[index] = byte } else { input.truncate(index) }
  with_tool(() => {
    command = "fit - --subticks 1000 --tolerance 0.001 --report r --filter 'margin >= 3'"
    result = run_command(command, input: input)
    expect result.exit_code <= 2
      and (result.exit_code == 0) == result.stdout.starts_with(table_header)
  })
}

// Packets from one pass a day, a minute apart. `late` gives the microseconds that a packet's time
// is off the clock's nominal rate, from the seconds since the first packet.
fn daily_passes(passes: Int, size: Int, late: fn(Int) -> Int) -> Text {
  var csv = "coarse,fine,received\n"
  for pass in 0..passes {
    for packet in 0..size {
      elapsed = pass * day + packet * 60
      time = instant("2020-03-01T00:00:00Z") + (elapsed * 1_000_000 + late(elapsed)) * microsecond
      csv.add("{1_000_000 + elapsed},0,{Calendar([]).format(time, 6)}\n")
    }
  }

  csv
}

fn expect_fit(input: Str, counts: Str, segments: [Str]) {
  expect run_command("fit - --subticks 256 --tolerance 0.001 --report r", input: input)
    == CommandResult {
      stdout: table_header + segments.join("\n") + "\n",
      stderr: "{counts}, 0 rejected; no light_time column, so none was subtracted\n",
    }
}

// The clock slows by 1 ppm at noon on the second day.
fn slowed(elapsed: Int) -> Int { max(0, elapsed - day * 3 / 2) }

test "a late packet at the end of a pass doesn't bend the next day" with scenarios {
  input = daily_passes(4, 4, at => slowed(at) + if at == day + 180 { 500_000 } else { 0 })
  with_tool(() => {
    fitted = run_command("fit - --subticks 256 --tolerance 0.001 --report r -o t", input: input)
    expect fitted.exit_code == 0
      and fitted.stderr.starts_with("2 segments; packets: 15 fit, 1 outlier")
    ticks = "coarse,fine\n1100000,0\n1129600,0\n1150000,0\n"
    expect run_command("convert - --table t", input: ticks) == CommandResult {
      stdout: """
        coarse,fine,utc
        1100000,0,2020-03-02T03:46:40.000000000Z
        1129600,0,2020-03-02T12:00:00.000000000Z
        1150000,0,2020-03-02T17:40:00.020400000Z

        """,
    }
  })
}

test "an early packet at the end of a long pass doesn't bend the next day" with scenarios {
  input = daily_passes(4, 20, at => slowed(at) - if at == day + 1140 { 20_000 } else { 0 })
  with_tool(() => expect_fit(input, "2 segments; packets: 79 fit, 1 outlier", [
    "1,1,256,1000000,0,2020-03-01T00:00:00.000000000Z,1129600,0,2020-03-02T12:00:00.000000000Z,0.000000",
    "2,1,256,1129600,1,2020-03-02T12:00:00.003906254Z,1260340,0,2020-03-04T00:19:00.130740000Z,-0.999999",
  ]))
}

const steady_week = "1,1,256,1000000,0,2020-03-01T00:00:00.000000000Z,1518580,0,2020-03-07T00:03:00.000000000Z,0.000000"

test "a late pass is outliers, however little over twice the tolerance it is" with scenarios {
  late = each(2001, 20_000, 1_000_000)
  input = daily_passes(7, 4, at => if at / day == 3 { late } else { 0 })
  with_tool(() => expect_fit(input, "1 segment; packets: 24 fit, 4 outlier", [steady_week]))
}

test "a late station's copies of a pass are the outliers" with scenarios {
  copies = daily_passes(4, 4, _ => 5000).lines().last_items(4).join("\n")
  input = daily_passes(7, 4, _ => 0) + copies
  with_tool(() => {
    expect_fit(input, "1 segment; packets: 28 fit, 4 outlier", [steady_week])
    report = read_file("r") else panic("fit wrote it")
    expect report.lines().last_items(4).all(row => row.contains(",outlier,"))
  })
}

test "a step that lasts is a jump" with scenarios {
  input = daily_passes(7, 4, at => if at >= 3 * day { 20_000 } else { 0 })
  with_tool(() => expect_fit(input, "2 segments; packets: 28 fit, 0 outlier", [
    "1,1,256,1000000,0,2020-03-01T00:00:00.000000000Z,1172980,0,2020-03-03T00:03:00.000000000Z,0.000000",
    "2,1,256,1259200,0,2020-03-04T00:00:00.020000000Z,1518580,0,2020-03-07T00:03:00.020000000Z,0.000000",
  ]))
}

test "each real change of drift starts a segment" with scenarios {
  input = daily_passes(9, 4, at => max(0, at - day * 5 / 2) + 2 * max(0, at - day * 11 / 2))
  with_tool(() => expect_fit(input, "3 segments; packets: 36 fit, 0 outlier", [
    "1,1,256,1000000,0,2020-03-01T00:00:00.000000000Z,1216000,0,2020-03-03T12:00:00.000000000Z,0.000000",
    "2,1,256,1216000,1,2020-03-03T12:00:00.003906254Z,1475200,0,2020-03-06T12:00:00.259200000Z,-0.999999",
    "3,1,256,1475200,1,2020-03-06T12:00:00.263106262Z,1691380,0,2020-03-09T00:03:00.907740000Z,-2.999991",
  ]))
}

// A pass a day of each size, with packets a minute apart. `late` is in nanoseconds here.
fn passes_of(sizes: [Int], late: fn(Int) -> Int) -> Text {
  var csv = "coarse,fine,received\n"
  for pass, size in sizes {
    for packet in 0..size {
      elapsed = pass * day + packet * 60
      nanoseconds = elapsed * 1_000_000_000 + late(elapsed)
      time = instant("2020-03-01T00:00:00Z") + nanoseconds * (microsecond / 1000)
      csv.add("{1_000_000 + elapsed},0,{Calendar([]).format(time, 9)}\n")
    }
  }

  csv
}

// The nanoseconds that a clock has lost, if it ages by 1e-8 a day.
fn aged(elapsed: Int) -> Int { (5 * elapsed * elapsed + day / 2) / day }

// The same clock, if it stops aging at noon on the fourth day and then loses `ppb` more.
fn aged_then_steady(elapsed: Int, ppb: Int) -> Int {
  noon = day * 7 / 2
  if elapsed < noon { aged(elapsed) } else { aged(noon) + (35 + ppb) * (elapsed - noon) }
}

// Every packet has to fit.
fn fit_and_convert(input: Str, ticks: Str) -> CommandResult {
  fitted = run_command("fit - --subticks 256 --tolerance 0.001 --report r -o t", input: input)
  expect fitted.exit_code == 0
    and fitted.stderr.contains("packets: {input.lines().size - 1} fit, 0 outlier")
  run_command("convert - --table t", input: "coarse,fine\n{ticks}")
}

test "an aging clock's time is right where its drift changes" with scenarios {
  input = passes_of([4; 8], at => aged(at) + 1000 * max(0, at - day * 9 / 2))
  with_tool(() => {
    (_, some(time)) =
      fit_and_convert(input, "1388800,0").stdout.trim().cut_last(',') else panic("a row has commas")
    expect (instant(time) - instant("2020-03-05T12:00:00.008748Z")).abs() <= 1000 * microsecond
  })
}

test "short passes beside a change of drift don't cut its corner" with scenarios {
  input = passes_of([4, 4, 4, 2, each(4, 1), 4, 4, 4], at => aged_then_steady(at, 1000))
  with_tool(() => {
    expect fit_and_convert(input, "1309600,0\n1324000,0\n1338400,0\n") == CommandResult {
      stdout: """
        coarse,fine,utc
        1309600,0,2020-03-04T14:00:00.012744000Z
        1324000,0,2020-03-04T18:00:00.027648000Z
        1338400,0,2020-03-04T22:00:00.042552000Z

        """,
    }
  })
}

test "two changes of drift that are close together keep their own segments" with scenarios {
  input = daily_passes(10, 4, at => max(0, at - day * 7 / 2) - 2 * max(0, at - day * 11 / 2))
  with_tool(() => expect_fit(input, "3 segments; packets: 40 fit, 0 outlier", [
    "1,1,256,1000000,0,2020-03-01T00:00:00.000000000Z,1302400,0,2020-03-04T12:00:00.000000000Z,0.000000",
    "2,1,256,1302400,1,2020-03-04T12:00:00.003906254Z,1475200,0,2020-03-06T12:00:00.172800000Z,-0.999999",
    "3,1,256,1475200,1,2020-03-06T12:00:00.176706246Z,1777780,0,2020-03-10T00:02:59.870220000Z,1.000001",
  ]))
}

test "an aging clock's jump leaves a gap" with scenarios {
  input =
    passes_of([4; 8], at => aged_then_steady(at, 0) + if at < 4 * day { 0 } else { 500_000_000 })
  with_tool(() => {
    converted = fit_and_convert(input, "1302400,0\n1475200,0\n")
    expect converted.exit_code == 1
      and converted.stdout
        == "coarse,fine,utc\n1302400,0,\n1475200,0,2020-03-06T12:00:00.511340000Z\n"
  })
}

// The clock ages by 1e-9 a day, and jumps by a second before the thirteenth pass.
test "short passes beside an aging clock's jump don't cover it" with scenarios {
  sign = each(-1, 1)
  input =
    passes_of([2; 24], at => sign * aged(at) / 10 + if at < 12 * day { 0 } else { 1_000_000_000 })
  with_tool(() => {
    expect fit_and_convert(input, "1950460,1\n1993600,0\n2036799,255\n") == CommandResult {
      exit_code: 1,
      stdout: "coarse,fine,utc\n1950460,1,\n1993600,0,\n2036799,255,\n",
      stderr: "correlate: no segment covers 3 rows, starting at line 2, so utc is empty there\n",
    }
  })
}

// Packets from a clock that keeps perfect time. Each has the seconds since the first, and a
// reading.
fn packets_at(readings: [(Int, Int)], start: Str = "2020-03-01T00:00:00Z") -> Text {
  var csv = "coarse,fine,received\n"
  for (elapsed, coarse) in readings {
    time = instant(start) + elapsed * 1_000_000 * microsecond
    csv.add("{coarse},0,{Calendar([]).format(time, 1)}\n")
  }

  csv
}

test "a clock that's set back over a few packets starts a partition" with scenarios {
  input =
    packets_at(List.filled_by(20, at => (60 * at, 60 * at + if at < 10 { 1000 } else { 850 })))
  with_tool(() => expect_fit(input, "2 segments; packets: 20 fit, 0 outlier", [
    "1,1,256,1000,0,2020-03-01T00:00:00.000000000Z,1540,0,2020-03-01T00:09:00.000000000Z,0.000000",
    "2,2,256,1450,0,2020-03-01T00:10:00.000000000Z,1990,0,2020-03-01T00:19:00.000000000Z,0.000000",
  ]))
}

test "the last packet before a reset fits, although its reading comes round again" with scenarios {
  before = List.filled_by(5, at => (at * day, 1000 + at * day))
  after = List.filled_by(7, at => (4 * day + 60 + at * day, at * day))
  with_tool(() => expect_fit(packets_at(before + after), "2 segments; packets: 12 fit, 0 outlier", [
    "1,1,256,1000,0,2020-03-01T00:00:00.000000000Z,346600,0,2020-03-05T00:00:00.000000000Z,0.000000",
    "2,2,256,0,0,2020-03-05T00:01:00.000000000Z,518400,0,2020-03-11T00:01:00.000000000Z,0.000000",
  ]))
}

// The clock ages by 1e-9 a day.
test "a jump before the last pass leaves a gap" with scenarios {
  input = passes_of([3; 5], at => aged(at) / 10 + if at < 4 * day { 0 } else { 20_000_000 })
  with_tool(() => {
    converted = fit_and_convert(input, "1259321,0\n1302400,0\n1345599,255\n")
    expect converted.stdout == "coarse,fine,utc\n1259321,0,\n1302400,0,\n1345599,255,\n"
    expect converted.exit_code == 1
  })
}

test "a jump after a short first pass leaves a gap, and that pass is outliers" with scenarios {
  input = daily_passes(5, 2, at => if at < day { 1_000_000 } else { 0 })
  with_tool(() => {
    fitted = run_command("fit - --subticks 256 --tolerance 0.001 --report r -o t", input: input)
    ticks = "coarse,fine\n1043200,0\n1086400,0\n1129600,0\n"
    converted = run_command("convert - --table t", input: ticks)
    expect converted.stdout == """
      coarse,fine,utc
      1043200,0,
      1086400,0,2020-03-02T00:00:00.000000000Z
      1129600,0,2020-03-02T12:00:00.000000000Z

      """
    expect converted.exit_code == 1
    expect fitted.exit_code == 0 and fitted.stderr.contains("8 fit, 2 outlier")
  })
}

// The seconds at which packets are sent, in daily passes.
fn schedule(passes: Int, size: Int, apart: Int) -> List<Int> {
  List.filled_by(passes * size, at => at / size * day + at % size * apart)
}

// Each packet has a reading, and the microseconds since the first was due.
fn packets_stamped(stamps: [(Int, Int)]) -> Text {
  var csv = "coarse,fine,received\n"
  for (coarse, elapsed) in stamps {
    time = instant("2020-01-01T00:00:00Z") + elapsed * microsecond
    csv.add("{coarse},0,{Calendar([]).format(time, 6)}\n")
  }

  csv
}

test "a jump before the first pass's last two packets leaves a gap" with scenarios {
  input = packets_stamped(schedule(8, 10, apart: 1).map(at => {
    late = (if at > 7 { 500_000 } else { 0 }) + (if at % 7 == 5 { 100 } else { 0 })
    (100_000_000 + at, 1_000_000 * at + late)
  }))

  with_tool(() => {
    rows = fit_and_convert(input, "100000007,1\n100000007,255\n100001000,0\n").stdout.lines()
    expect rows[1] == "100000007,1," and rows[2] == "100000007,255,"
    expect rows[3].starts_with("100001000,0,2020-01-01T00:16:40.500")
  })
}

test "a reset after the second pass's second packet starts a partition" with scenarios {
  input = packets_stamped(
    schedule(12, 10, apart: 60).map(
      at => (
        100_000_000 + at - if at > day + 90 { 600 } else { 0 },
        1_000_000 * at + if at == 540 { 100 } else { 0 },
      )
    )
  )
  with_tool(() => {
    fitted = fit_with(input, "")
    expect fitted.stderr.starts_with("2 segments; packets: 120 fit, 0 outlier")
    expect fitted.stdout.lines()[2].starts_with("2,2,10,100085920,0,")
  })
}

test "a reset that makes one reading come twice starts a partition" with scenarios {
  input = packets_stamped(
    schedule(7, 10, apart: 1)
      .map(at => (100_000_000 + at - if at > 3 * day + 4 { 1 } else { 0 }, 1_000_000 * at))
  )
  with_tool(() => expect_fit(input, "2 segments; packets: 70 fit, 0 outlier", [
    "1,1,256,100000000,0,2020-01-01T00:00:00.000000000Z,100259204,0,2020-01-04T00:00:04.000000000Z,0.000000",
    "2,2,256,100259204,0,2020-01-04T00:00:05.000000000Z,100518408,0,2020-01-07T00:00:09.000000000Z,0.000000",
  ]))
}

// One station is exact. From `first_day` on, another stamps the same packets `late` seconds later.
fn heard_twice(sent: [Int], first_day: Int, late: Int) -> Text {
  copies = sent.filter(at => at >= first_day * day).map(at => (at, at + late))
  packets_stamped(
    (sent.map(at => (at, at)) + copies).map(((at, stamp)) => (100_000_000 + at, 1_000_000 * stamp))
  )
}

test "the table doesn't leave a good station for a late one" with scenarios {
  input = heard_twice(schedule(30, 60, apart: 60), first_day: 10, late: 1)
  with_tool(() => expect_fit(input, "1 segment; packets: 1800 fit, 1200 outlier", [
    "1,1,256,100000000,0,2020-01-01T00:00:00.000000000Z,102509140,0,2020-01-30T00:59:00.000000000Z,0.000000",
  ]))
}

test "a station that's later than a pass lasts starts no partition" with scenarios {
  input = heard_twice(schedule(8, 5, apart: 1), first_day: 5, late: 18)
  segment = "1,1,256,100000000,0,2020-01-01T00:00:00.000000000Z,100604804,0,2020-01-08T00:00:04.000000000Z,0.000000"
  with_tool(() => {
    // The last pass's copies were stamped after the table's end, which is the warning's rule.
    expect warnings_for(input, segment) == ["warning: possible reset at line 52"]
    expect read_file("r")?.count(",outlier,") == 15
  })
}

// What `fit` prints after its summary. It has to succeed, with just this segment.
fn warnings_for(input: Str, segment: Str) -> List<Text> {
  result = run_command("fit - --subticks 256 --tolerance 0.001 --report r", input: input)
  expect result.exit_code == 0 and result.stdout == "{table_header}{segment}\n"
  expect result.stderr.starts_with("1 segment; packets: ")
  result.stderr.lines()[1..].map(line => Text(line))
}

const steady_days = "1,1,256,1000000,0,2020-03-01T00:00:00.000000000Z,1172920,0,2020-03-03T00:02:00.000000000Z,0.000000"

test "a reset with too few packets beyond it gets a warning" with scenarios {
  input = daily_passes(3, 3, _ => 0) + each(
    "1040000,0,2020-03-04T00:00:00Z\n1040060,0,2020-03-04T00:01:00Z\n",
    "1100060,0,2020-02-29T00:01:00Z\n1100000,0,2020-02-29T00:00:00Z\n",
  )
  with_tool(() => {
    expect warnings_for(input, steady_days) == ["warning: possible reset at line 11"]
  })
}

type Nudge = Int where -1 <= it <= 1

// A second that's at or beside either end of `steady_days`, or far beyond one.
data Spot { is_late: Bool, is_far: Bool, nudge: Nudge }

fn Spot.elapsed(self) -> Int {
  beyond = if @is_far { 11 * day } else { 0 }
  @nudge + if @is_late { 2 * day + 120 + beyond } else { -beyond }
}

data Oddity { sent: Spot, reading: Spot, is_trusted: Bool }

// The rows of a CSV file that has no quotes.
fn cells(csv: Str) -> List<List<Text>> {
  csv.lines()[1..].map(line => line.split(',').map(cell => Text(cell)))
}

fn whole(cell: Str) -> Int { cell.to_int() else panic("the cell has a number") }

// The tick in two cells, of a clock with 256 subticks.
fn tick_in(row: [Text], at: Int) -> Int { 256 * whole(row[at]) + whole(row[at + 1]) }

// The warnings that an analyst would work out from the two files.
fn expected_resets(table: [List<Text>], rows: [List<Text>]) -> List<Text> {
  (first, last) = (table[0], table[table.size - 1])
  outliers = rows.filter(row => row[4] == "outlier")
  early = outliers.filter(row => row[3] < first[5] and tick_in(row, 1) > tick_in(first, 3))
  late = outliers.filter(row => row[3] > last[8] and tick_in(row, 1) < tick_in(last, 6))
  (early.first_items(1) + late.first_items(1)).map(
    row => "warning: possible reset at line {row[0]}"
  )
}

fn expected_silences(table: [List<Text>], rows: [List<Text>]) -> List<Text> {
  fitting = rows.filter(row => row[4] == "fit").sorted_by(row => instant(row[3]))
  var expected = List<Text>()
  for at in 1..fitting.size {
    (before, after) = (fitting[at - 1], fitting[at])
    is_crossed = table.any(segment => {
      first =
        max((whole(segment[1]), tick_in(segment, 3)), (whole(before[5]), tick_in(before, 1) + 1))
      last = min((whole(segment[1]), tick_in(segment, 6)), (whole(after[5]), tick_in(after, 1) - 1))
      first <= last
    })

    if is_crossed and instant(after[3]) - instant(before[3]) > 864_000 * seconds.second {
      expected.push("warning: long silence from {before[3]} to {after[3]}")
    }
  }

  expected
}

// The packets are as `packets_at` takes them, and the seed shuffles their lines.
fn expect_warnings_to_match_files(trusted: [(Int, Int)], rejected: [(Int, Int)], seed: u64) {
  var lines = packets_at(trusted).lines()[1..].map(line => "{line},5"), rng = random.new(seed)
  lines.append(packets_at(rejected).lines()[1..].map(line => "{line},0"))
  rng.shuffle(edit lines)
  result = run_command(
    "fit - --subticks 256 --tolerance 0.001 --report r --filter 'margin >= 3'",
    input: "coarse,fine,received,margin\n" + lines.join("\n"),
  )
  if result.stdout == "" {
    expect result.exit_code == 1 and not result.stderr.contains("warning")
    return
  }

  (table, rows) = (cells(result.stdout), cells(read_file("r") else panic("fit wrote it")))
  expect result.exit_code == 0
  expect result.stderr.lines()[1..].map(line => Text(line))
    == expected_resets(table, rows) + expected_silences(table, rows)
}

test "a possible reset is warned of just when the table and the report show one" (
  oddities: [Oddity; 4],
  seed: u64,
) with scenarios {
  steady = [0, day, 2 * day].flat_map(start => [start, start + 60, start + 120])
  var trusted = steady.map(at => (at, 1_000_000 + at)), rejected = List<(Int, Int)>()
  for oddity in oddities {
    packet = (oddity.sent.elapsed(), 1_000_000 + oddity.reading.elapsed())
    if oddity.is_trusted { trusted.push(packet) } else { rejected.push(packet) }
  }

  with_tool(() => expect_warnings_to_match_files(trusted, rejected, seed))
}

table Silence | length: Int {
  overnight   | day
  at_limit    | 864_000
  past_limit  | 864_001
  two_months  | 60 * day
}

// What happens in the middle of a silence.
type Incident = nothing | jump | reset | bad_packet | rejected_packet | good_packet

test "a long silence is warned of just when the table and the report show one" (
  legs: [(Silence, Incident); 6],
  seed: u64,
) with scenarios {
  var trusted = List<(Int, Int)>(), rejected = List<(Int, Int)>(), elapsed = 0, offset = 1_000_000
  for (silence, incident) in legs {
    for at in [0, 60, 120] { trusted.push((elapsed + at, elapsed + at + offset)) }
    halfway = elapsed + silence.length / 2
    match incident {
      :nothing => {}
      :jump => offset += 1000
      :reset => offset = -halfway
      :bad_packet => trusted.push((halfway, 7))
      :rejected_packet => rejected.push((halfway, halfway + offset))
      :good_packet => trusted.push((halfway, halfway + offset))
    }

    elapsed += 120 + silence.length
  }

  with_tool(() => expect_warnings_to_match_files(trusted, rejected, seed))
}

test "warnings follow the summary, with resets first and each kind in order of time"
    with scenarios {
  steady = [50, 49, 30, 1, 0].map(pass => (pass * day, 1_000_000 + pass * day))
  input = packets_at([(52 * day, 5), (51 * day, 6), (-day, 2_000_000)] + steady)
  with_tool(() => {
    expect run_command("fit - --subticks 256 --tolerance 0.001 --report r -o t", input: input)
      == CommandResult {
        stderr: """
          1 segment; packets: 5 fit, 3 outlier, 0 rejected; no light_time column, so none was subtracted
          warning: possible reset at line 4
          warning: possible reset at line 2
          warning: long silence from 2020-03-02T00:00:00.000000000Z to 2020-03-31T00:00:00.000000000Z
          warning: long silence from 2020-03-31T00:00:00.000000000Z to 2020-04-19T00:00:00.000000000Z

          """,
      }
  })
}

test "the second of two added leap seconds splits a segment" with scenarios {
  input = """
    coarse,fine,received
    1000000,0,2030-12-31T23:57:00Z
    1000060,0,2030-12-31T23:58:00Z
    1000120,0,2030-12-31T23:59:00Z
    1000241,0,2031-01-01T00:01:00Z
    1000301,0,2031-01-01T00:02:00Z
    1000361,0,2031-01-01T00:03:00Z
    """
  days = "--leap-second 2029-06-30 --leap-second 2030-12-31"
  with_tool(() => {
    result = run_command("fit - --subticks 256 --tolerance 0.001 --report r {days}", input: input)
    expect result.exit_code == 0 and result.stderr.contains("6 fit")
    expect result.stdout
      == table_header
        + "1,1,256,1000000,0,2030-12-31T23:57:00.000000000Z,1000179,255,2030-12-31T23:59:59.996093750Z,0.000000\n"
        + "2,1,256,1000181,0,2031-01-01T00:00:00.000000000Z,1000361,0,2031-01-01T00:03:00.000000000Z,0.000000\n"
  })
}

test "both commands know every added leap second, wherever it is in the list" with scenarios {
  days = ["2030-12-31", "2029-06-30", "2032-06-30"]
  options = days.map(added => "--leap-second {added}").join(" ")
  leap_day = days[each(0..3)]
  with_tool(() => {
    input = "coarse,fine,received\n"
      + [57, 58, 59, 60].map(at => "{at},0,{leap_day}T23:59:{at}Z\n").join("")
    fitted = run_command("fit - --subticks 1 --tolerance 0.001 --report r {options}", input: input)
    expect fitted.exit_code == 0 and read_file("r")?.ends_with(",sent in a leap second\n") == true

    // This segment has just the one leap second.
    year = whole(leap_day[..4]) + 1
    write_file("t", table_header + "1,1,1,0,0,{leap_day}T00:00:00Z,9,0,{year}-01-02T00:00:00Z,\n")
    expect run_command("convert - --table t {options}", input: "coarse,fine\n")
      == refused("t: line 2: the segment is invalid: it contains a leap second")
  })
}

const extend_command = "fit - --subticks 10 --tolerance 0.001 --report r --extend old"

// `published` is the old table's rows.
fn extend_with(input: Str, published: Str, options: Str = "") -> CommandResult {
  write_file("old", table_header + published)
  run_command("{extend_command} {options}", input: input)
}

const no_light_time = "no light_time column, so none was subtracted"

const published_days = "1,1,10,1000000,0,2020-03-01T00:00:00.000000000Z,1172920,0,2020-03-03T00:02:00.000000000Z,0.000000\n"

test "an extended table keeps its partitions' numbers, and so does the report" with scenarios {
  published = """
    1,3,10,4222400,0,2020-02-21T00:00:00.000000000Z,4308800,0,2020-02-22T00:00:00.000000000Z,0.000000
    2,4,10,568000,0,2020-02-25T00:00:00.000300000Z,1172920,0,2020-03-03T00:02:00.000300000Z,0.000000

    """
  times = List.filled_by(15, at => at / 3 * day + at % 3 * 60)
  input =
    packets_at(times.map(at => (at, at + if at < 3 * day { 1_000_000 } else { 500 - 3 * day })))
  with_tool(() => {
    expect extend_with(input, published) == CommandResult {
      stdout: table_header
        + published
        + "3,5,10,500,0,2020-03-04T00:00:00.000000000Z,87020,0,2020-03-05T00:02:00.000000000Z,0.000000\n",
      stderr: "3 segments; packets: 15 fit, 0 outlier, 0 rejected; {no_light_time}\n",
    }

    rows = (read_file("r") else panic("fit wrote it")).lines().map(row => Text(row))
    expect rows[1] == "2,1000000,0,2020-03-01T00:00:00.000000000Z,fit,4,2,-0.000300000,"
    expect rows[15] == "16,87020,0,2020-03-05T00:02:00.000000000Z,fit,5,3,0.000000000,"
  })
}

test "a table that can't be extended is refused, and nothing is written" with scenarios {
  no_overlap = "the table can't be extended: "
    + "no packets overlap its last partition, fitting both it and the fresh table"
  (published, options, message) = each(
    (published_days, "-o t --filter 'coarse >= 1259200'", no_overlap[..]),
    (published_days, "-o t --filter 'coarse < 1000120'", no_overlap[..]),
    (steady_days, "-o t", "old has 256 subticks, but --subticks is 10"),
    ("", "-o t", "old: line 1: the table has no segments"),
    (
      "1,1,10,0,0,2030-06-30T23:59:00Z,120,0,2030-07-01T00:01:00Z,\n",
      "-o t --leap-second 2030-06-30",
      "old: line 2: the segment is invalid: it contains a leap second",
    ),
    (published_days, "-o ./old", "--out is one of the inputs"),
  )
  with_tool(() => {
    expect extend_with(daily_passes(5, 3, _ => 0), published, options) == refused(message)
    expect read_file("r") is none and read_file("t") is none
    expect read_file("old") == table_header + published
  })
}

test "a day that was left blank at a change of drift gets its times later" with scenarios {
  published = """
    1,1,10,1000000,0,2020-02-29T23:59:59.999137200Z,1259320,0,2020-03-04T00:01:59.999137200Z,0.000000
    2,1,10,1345600,0,2020-03-05T00:00:00.044062800Z,1432120,0,2020-03-06T00:02:00.130582800Z,-0.999999
    """
  expected = """
    coarse,fine,utc
    1086400,0,2020-03-01T23:59:59.999137200Z
    1259320,0,2020-03-04T00:01:59.999137200Z
    1259320,1,2020-03-04T00:02:00.099137202Z
    1280800,0,2020-03-04T05:59:59.999566800Z
    1324000,0,2020-03-04T18:00:00.022030800Z
    1432120,0,2020-03-06T00:02:00.130582800Z
    1475200,0,2020-03-06T12:00:00.173232000Z
    1518400,0,2020-03-07T00:00:00.216000000Z

    """
  with_tool(() => {
    result = extend_with(daily_passes(7, 3, at => max(0, at - day * 7 / 2)), published, "-o t")
    expect result.exit_code == 0 and result.stdout == "" and result.stderr.contains("21 fit")
    expect convert_again(expected) == CommandResult { stdout: expected }
  })
}

// Converts the readings of a file that already has times.
fn convert_again(converted: Str) -> CommandResult {
  ticks = converted.lines().map(line => line.cut_last(',').0).join("\n")
  run_command("convert - --table t", input: ticks)
}

test "a gap is filled on both sides of a leap second" with scenarios {
  published = "1,1,10,1000000,0,2016-12-29T11:59:59.999137200Z,1172920,0,2016-12-31T12:01:59.999137200Z,0.000000"
  times = List.filled_by(12, at => at / 3 * day + at % 3 * 60)
  input = packets_at(times.map(at => (at, 1_000_000 + at)), start: "2016-12-29T12:00:00Z")
  expected = """
    coarse,fine,utc
    1172920,0,2016-12-31T12:01:59.999137200Z
    1216000,0,2016-12-31T23:59:59.999568000Z
    1216000,1,
    1216001,0,
    1216001,1,2017-01-01T00:00:00.099568011Z
    1259200,0,2017-01-01T11:59:59.000000000Z

    """
  with_tool(() => {
    result = extend_with(input, published, "-o t")
    expect result.exit_code == 0 and result.stdout == "" and result.stderr.contains("12 fit")
    converted = convert_again(expected)
    expect converted.exit_code == 1 and converted.stdout == expected
  })
}

test "a late pass that was published stays, with a warning, until its row is deleted"
    with scenarios {
  good = "1,1,10,1000000,0,2020-03-01T00:00:00.000000000Z,1259320,0,2020-03-04T00:02:00.000000000Z,0.000000\n"
  late = "2,1,10,1345600,0,2020-03-05T00:00:00.100000000Z,1345720,0,2020-03-05T00:02:00.100000000Z,0.000000\n"
  filled = "2,1,10,1259320,1,2020-03-04T00:02:00.100000000Z,1431999,9,2020-03-05T23:59:59.900000000Z,0.000000\n"
  added = "3,1,10,1432000,0,2020-03-06T00:00:00.000000000Z,1518520,0,2020-03-07T00:02:00.000000000Z,0.000000\n"
  input = daily_passes(7, 3, at => if at / day == 4 { 100_000 } else { 0 })
  with_tool(() => {
    expect extend_with(input, good + late) == CommandResult {
      stdout: table_header + good + late + added,
      stderr: "3 segments; packets: 21 fit, 0 outlier, 0 rejected; {no_light_time}\n"
        + "warning: doubtful published segment at line 3\n",
    }

    expect extend_with(input, good + added) == CommandResult {
      stdout: table_header + good + filled + added,
      stderr: "3 segments; packets: 18 fit, 3 outlier, 0 rejected; {no_light_time}\n",
    }
  })
}

test "doubtful segments follow the other warnings, which go by the extended table" with scenarios {
  published = """
    1,1,10,1086400,0,2020-03-02T00:00:00.1Z,1086520,0,2020-03-02T00:02:00.1Z,

    2,1,10,1172800,0,2020-03-03T00:00:00.1Z,1172920,0,2020-03-03T00:02:00Z,
    """
  steady = [0, day, 2 * day, 2 * day + 120, 20 * day].map(at => (at, 1_000_000 + at))
  with_tool(() => {
    expect extend_with(packets_at(steady + [(21 * day, 5)]), published, "-o t") == CommandResult {
      stderr: """
        4 segments; packets: 2 fit, 4 outlier, 0 rejected; {no_light_time}
        warning: possible reset at line 7
        warning: long silence from 2020-03-03T00:02:00.000000000Z to 2020-03-21T00:00:00.000000000Z
        warning: doubtful published segment at line 2
        warning: doubtful published segment at line 4

        """,
    }
  })
}

// Passes of three packets from a perfect clock, which start at these seconds.
fn passes_at(starts: [Int], start: Str = "2020-03-01T00:00:00Z") -> Text {
  packets_at(starts.flat_map(at => [at, at + 60, at + 120]).map(at => (at, 1_000_000 + at)), start)
}

fn passes_on(days: [Int]) -> Text { passes_at(days.map(number => number * day)) }

fn fit_with(input: Str, options: Str) -> CommandResult {
  run_command("fit - --subticks 10 --tolerance 0.001 --report r {options}", input: input)
}

// A fit that prints these rows, and no warning.
fn printed(rows: Str, counts: Str) -> CommandResult {
  CommandResult { stdout: table_header + rows, stderr: "{counts}; {no_light_time}\n" }
}

test "a silence over --max-silence gets no times, and no warning" with scenarios {
  input = passes_of(List.filled_by(25, pass => if 3 <= pass < 22 { 0 } else { 3 }), at => 1000 * at)
  expected = """
    coarse,fine,utc
    1043200,0,2020-03-01T12:00:00.043200000Z
    1172920,0,2020-03-03T00:02:00.172920000Z
    1172920,1,
    2036800,0,
    2900799,9,
    2900800,0,2020-03-23T00:00:01.900800000Z
    2944000,0,2020-03-23T12:00:01.944000000Z

    """
  with_tool(() => {
    expect fit_with(input, "--max-silence 172800 -o t") == CommandResult {
      stderr: "2 segments; packets: 18 fit, 0 outlier, 0 rejected; {no_light_time}\n",
    }

    converted = convert_again(expected)
    expect converted.exit_code == 1 and converted.stdout == expected
  })
}

test "an outlier or a rejected packet doesn't shorten a silence" with scenarios {
  input = passes_on([0, 1, 2, 6, 7, 8])
    + "1302400,0,2020-03-04T12:00:00.5Z\n1388800,0,2020-03-05T12:00:00Z\n"
  later = "2,1,10,1518400,0,2020-03-07T00:00:00.000000000Z,1691320,0,2020-03-09T00:02:00.000000000Z,0.000000\n"
  with_tool(() => {
    expect fit_with(input, "--filter 'coarse != 1388800' --max-silence 259200")
      == printed(published_days + later, "2 segments; packets: 18 fit, 1 outlier, 1 rejected")
    expect (read_file("r") else panic("fit wrote it")).ends_with("""
      20,1302400,0,2020-03-04T12:00:00.500000000Z,outlier,1,1,0.500000000,not covered
      21,1388800,0,2020-03-05T12:00:00.000000000Z,rejected,1,2,0.000000000,not covered

      """)
  })
}

test "a lone packet between two long silences has a segment of one tick" with scenarios {
  input = passes_on([0, 1, 2, 10, 11, 12]) + "1518400,0,2020-03-07T00:00:00Z\n"
  later = """
    2,1,10,1518400,0,2020-03-07T00:00:00.000000000Z,1518400,0,2020-03-07T00:00:00.000000000Z,
    3,1,10,1864000,0,2020-03-11T00:00:00.000000000Z,2036920,0,2020-03-13T00:02:00.000000000Z,0.000000

    """
  with_tool(() => {
    expect fit_with(input, "--max-silence 259200")
      == printed(published_days + later, "3 segments; packets: 19 fit, 0 outlier, 0 rejected")
  })
}

test "a leap second counts toward --max-silence" with scenarios {
  input = passes_at([0, day, 2 * day + 121, 3 * day], start: "2016-12-30T12:00:00Z")
  kept = """
    1,1,10,1000000,0,2016-12-30T12:00:00.000000000Z,1129599,9,2016-12-31T23:59:59.900000000Z,0.000000
    2,1,10,1129601,0,2017-01-01T00:00:00.000000000Z,1259320,0,2017-01-02T12:01:59.000000000Z,0.000000

    """
  cut = """
    1,1,10,1000000,0,2016-12-30T12:00:00.000000000Z,1086520,0,2016-12-31T12:02:00.000000000Z,0.000000
    2,1,10,1172921,0,2017-01-01T12:02:00.000000000Z,1259320,0,2017-01-02T12:01:59.000000000Z,0.000000

    """
  counts = "2 segments; packets: 12 fit, 0 outlier, 0 rejected"
  with_tool(() => {
    expect fit_with(input, "--max-silence 86401") == printed(kept, counts)
    expect fit_with(input, "--max-silence 86400.5") == printed(cut, counts)
  })
}

test "a silence within --max-silence keeps its times and its warning" with scenarios {
  input = passes_on([0, 1, 2, 22, 23, 24])
  with_tool(() => {
    (without, rows) = (fit_with(input, ""), read_file("r"))
    expect without.stderr.contains("warning: long silence")
    expect fit_with(input, "--max-silence {each(1_727_880, 250_000_000_000)}") == without
    expect read_file("r") == rows
  })
}

test "--max-silence is refused unless it would do as a tolerance" with scenarios {
  value = each("0", "-1", "+1", "1e3", "2d", "1.", "''", "", "100000000000000")
  with_tool(() => {
    result = fit_with(passes_on([0]), "-o t --max-silence {value}")
    expect result.exit_code == 2 and result.stdout == "" and result.stderr.contains("max-silence")
    expect read_file("r") is none and read_file("t") is none
  })
}

test "a long silence after a published table isn't filled" with scenarios {
  published = published_days.replace(".000000000Z", ".000300000Z")
  added = "2,1,10,1691200,0,2020-03-09T00:00:00.000000000Z,1864120,0,2020-03-11T00:02:00.000000000Z,0.000000\n"
  with_tool(() => {
    for old_rows in [published, published + added] {
      expect extend_with(passes_on([0, 1, 2, 8, 9, 10]), old_rows, "--max-silence 172800")
        == printed(published + added, "2 segments; packets: 18 fit, 0 outlier, 0 rejected")
    }
  })
}

test "a gap is filled up to a long silence that's inside it" with scenarios {
  filled = "2,1,10,1172920,1,2020-03-03T00:02:00.100000000Z,1259320,0,2020-03-04T00:02:00.000000000Z,0.000000\n"
  last = "3,1,10,1691200,0,2020-03-09T00:00:00.000000000Z,1691320,0,2020-03-09T00:02:00.000000000Z,0.000000\n"
  with_tool(() => {
    expect extend_with(passes_on([0, 1, 2, 3, 8]), published_days + last, "--max-silence 172800")
      == printed(
        published_days + filled + last,
        "3 segments; packets: 15 fit, 0 outlier, 0 rejected",
      )
  })
}

test "published times stay in a long silence, which is still warned of" with scenarios {
  input = passes_on([0, 1, 2, 22, 23, 24])
  with_tool(() => {
    first = fit_with(input, "-o old")
    expect first.stderr.contains("warning: long silence")
    expect fit_with(input, "--extend old --max-silence 172800 -o t") == first
    expect read_file("t") == read_file("old")
  })
}

test "a blank hibernation stays blank when the packets before it are corrected" with scenarios {
  published = "1,1,10,1000000,0,2020-03-01T00:00:00.000000000Z,1259320,0,2020-03-04T00:02:00.000000000Z,0.000000\n"
    + "2,1,10,6529600,0,2020-05-04T00:00:00.000000000Z,6702520,0,2020-05-06T00:02:00.000000000Z,0.000000\n"
  input = daily_passes(4, 3, _ => 1500) + passes_on([64, 65, 66]).lines()[1..].join("\n")
  with_tool(() => {
    expect extend_with(input, published, "--max-silence 864000")
      == printed(published, "2 segments; packets: 9 fit, 12 outlier, 0 rejected")
  })
}

test "a late pass that fits only the published table doesn't end the fresh table's silence"
    with scenarios {
  published = published_days
    + "2,1,10,1259200,0,2020-03-04T00:00:00.0015Z,1259320,0,2020-03-04T00:02:00.0015Z,\n"
  input = daily_passes(7, 3, at => if at / day == 3 { 2400 } else { 0 })
  with_tool(() => {
    expect fit_with(input, "--max-silence 90000").stderr.starts_with("2 segments; packets: 18 fit")
    without = extend_with(input, published)
    expect without.stderr.starts_with("5 segments; packets: 21 fit")
    expect extend_with(input, published, "--max-silence 90000") == printed(
      published_days
        + "2,1,10,1259200,0,2020-03-04T00:00:00.001500000Z,1259320,0,2020-03-04T00:02:00.001500000Z,0.000000\n"
        + "3,1,10,1345600,0,2020-03-05T00:00:00.000000000Z,1518520,0,2020-03-07T00:02:00.000000000Z,0.000000\n",
      "3 segments; packets: 21 fit, 0 outlier, 0 rejected",
    )
  })
}

// The packet at 1000008 misses by 4 ns, but by 3 once the gap is filled from the reading before it.
const borderline_packets = """
  coarse,fine,received
  999966,0,2016-12-31T23:59:25.999999910Z
  999996,0,2016-12-31T23:59:55.999999990Z
  1000006,0,2017-01-01T00:00:05.000000017Z
  1000006,0,2017-01-01T00:00:05.000000016Z
  1000007,0,2017-01-01T00:00:06.000000017Z
  1000008,0,2017-01-01T00:00:07.000000018Z
  1000018,0,2017-01-01T00:00:17.000000050Z
  1000048,0,2017-01-01T00:00:47.000000130Z
  1000051,0,2017-01-01T00:00:50.000000136Z
  1000081,0,2017-01-01T00:01:20.000000218Z
  """

// Several of these were sent out of their readings' order.
const shuffled_packets = """
  coarse,fine,received
  1000027,0,2017-01-01T00:00:21.838854206Z
  1000057,0,2017-01-01T00:00:57.213955849Z
  1000060,0,2017-01-01T00:01:02.943655527Z
  1000063,0,2017-01-01T00:01:01.588763415Z
  1000065,0,2017-01-01T00:01:06.913794616Z
  1000066,0,2017-01-01T00:01:02.610692362Z
  1000069,0,2017-01-01T00:01:10.118260881Z
  1000072,0,2017-01-01T00:01:08.473967875Z
  1000073,0,2017-01-01T00:01:10.046076980Z
  """

test "extending again changes nothing, even if a blank changes which packets fit" with scenarios {
  (input, options, last_published) = each(
    (borderline_packets, "--subticks 10 --tolerance 0.000000003 --max-silence 5", 1_000_006),
    (shuffled_packets, "--subticks 1 --tolerance 3 --max-silence 0.0001", 1_000_060),
  )
  command = "fit - --report r {options}"
  with_tool(() => {
    for step in [
      "--filter 'coarse <= {last_published}' -o old",
      "--extend old -o once",
      "--extend once -o twice",
    ] {
      expect run_command("{command} {step}", input: input).exit_code == 0
    }

    expect read_file("twice") == read_file("once")
  })
}
