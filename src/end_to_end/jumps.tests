// Jumps of the clock, across which no tick may get a time.
import server/scenarios { CommandResult, run_command }
import ../flights { day, microsecond, millisecond }
import ../main { expect_fit, fit_and_convert, fit_with, with_tool }
import ../seconds
import ./packet_files { aged_slowly, aged_then_steady, daily }

test "a step that lasts is a jump" with scenarios {
  input = daily(7, 4).delayed(at => if at >= 3 * day { 20 * millisecond } else { 0 }).csv()
  with_tool(() => expect_fit(input, "2 segments; packets: 28 fit, 0 outlier", [
    "1,1,256,1000000,0,2020-03-01T00:00:00.000000000Z,1172980,0,2020-03-03T00:03:00.000000000Z,0.000000",
    "2,1,256,1259200,0,2020-03-04T00:00:00.020000000Z,1518580,0,2020-03-07T00:03:00.020000000Z,0.000000",
  ]))
}

test "an aging clock's jump leaves a gap" with scenarios {
  input = daily(8, 4)
    .delayed(at => aged_then_steady(at, 0) + if at < 4 * day { 0 } else { 500 * millisecond })
    .csv()
  with_tool(() => {
    converted = fit_and_convert(input, "1302400,0\n1475200,0\n")
    expect converted.exit_code == 1
      and converted.stdout
        == "coarse,fine,utc\n1302400,0,\n1475200,0,2020-03-06T12:00:00.511340000Z\n"
  })
}

// The clock ages by 1e-9 a day, and jumps by a second before the thirteenth pass.
test "short passes beside an aging clock's jump don't cover it" with scenarios {
  sign = each(-1, 1)
  input = daily(24, 2)
    .delayed(at => sign * aged_slowly(at) + if at < 12 * day { 0 } else { seconds.second })
    .csv()
  with_tool(() => {
    expect fit_and_convert(input, "1950460,1\n1993600,0\n2036799,255\n") == CommandResult {
      exit_code: 1,
      stdout: "coarse,fine,utc\n1950460,1,\n1993600,0,\n2036799,255,\n",
      stderr: "correlate: no segment covers 3 rows, starting at line 2, so utc is empty there\n",
    }
  })
}

// The clock ages by 1e-9 a day.
test "a jump before the last pass leaves a gap" with scenarios {
  input = daily(5, 3)
    .delayed(at => aged_slowly(at) + if at < 4 * day { 0 } else { 20 * millisecond })
    .csv()
  with_tool(() => {
    converted = fit_and_convert(input, "1259321,0\n1302400,0\n1345599,255\n")
    expect converted.stdout == "coarse,fine,utc\n1259321,0,\n1302400,0,\n1345599,255,\n"
    expect converted.exit_code == 1
  })
}

test "a jump after a short first pass leaves a gap, and that pass is outliers" with scenarios {
  input = daily(5, 2).delayed(at => if at < day { seconds.second } else { 0 }).csv()
  with_tool(() => {
    fitted = fit_with(input, "-o t")
    ticks = "coarse,fine\n1043200,0\n1086400,0\n1129600,0\n"
    converted = run_command("convert - --table t", input: ticks)
    expect converted.stdout == """
      coarse,fine,utc
      1043200,0,
      1086400,0,2020-03-02T00:00:00.000000000Z
      1129600,0,2020-03-02T12:00:00.000000000Z

      """
    expect converted.exit_code == 1
    expect fitted.exit_code == 0 and fitted.stderr.contains("8 fit, 2 outlier")
  })
}

test "a jump before the first pass's last two packets leaves a gap" with scenarios {
  input = daily(8, 10, apart: 1)
    .delayed(at => if at > 7 { 500 * millisecond } else { 0 })
    .delayed(at => if at % 7 == 5 { 100 * microsecond } else { 0 })
    .csv()
  with_tool(() => {
    rows = fit_and_convert(input, "1000007,1\n1000007,255\n1001000,0\n").stdout.lines()
    expect rows[1] == "1000007,1," and rows[2] == "1000007,255,"
    expect rows[3].starts_with("1001000,0,2020-03-01T00:16:40.500")
  })
}
