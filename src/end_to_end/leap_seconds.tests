// Leap seconds that are given by `--leap-second`.
import server/scenarios { CommandResult, read_file, run_command, write_file }
import ../main { fit_tenths, fit_with, printed, refused, table_header, with_tool, written_report }

test "an added leap second splits a segment" with scenarios {
  with_tool(() => {
    input = "coarse,fine,received\n0,0,2030-06-30T23:59:00Z\n61,0,2030-07-01T00:00:00Z\n"
    expect fit_with(input, "--min-packets 2 --leap-second 2030-06-30", subticks: 1)
      == CommandResult {
        stdout: table_header
          + "1,1,1,0,0,2030-06-30T23:59:00.000000000Z,59,0,2030-06-30T23:59:59.000000000Z,0.000000\n"
          + "2,1,1,61,0,2030-07-01T00:00:00.000000000Z,61,0,2030-07-01T00:00:00.000000000Z,\n",
        stderr: "2 segments; packets: 2 fit, 0 outlier, 0 rejected; "
          + "no light_time column, so none was subtracted\n",
      }
  })
}

test "the second of two added leap seconds splits a segment" with scenarios {
  input = """
    coarse,fine,received
    1000000,0,2030-12-31T23:57:00Z
    1000060,0,2030-12-31T23:58:00Z
    1000120,0,2030-12-31T23:59:00Z
    1000241,0,2031-01-01T00:01:00Z
    1000301,0,2031-01-01T00:02:00Z
    1000361,0,2031-01-01T00:03:00Z
    """
  days = "--leap-second 2029-06-30 --leap-second 2030-12-31"
  with_tool(() => {
    result = fit_with(input, days)
    expect result.exit_code == 0 and result.stderr.contains("6 fit")
    expect result.stdout
      == table_header
        + "1,1,256,1000000,0,2030-12-31T23:57:00.000000000Z,1000179,255,2030-12-31T23:59:59.996093750Z,0.000000\n"
        + "2,1,256,1000181,0,2031-01-01T00:00:00.000000000Z,1000361,0,2031-01-01T00:03:00.000000000Z,0.000000\n"
  })
}

test "both commands know every added leap second, wherever it is in the list" with scenarios {
  days = ["2030-12-31", "2029-06-30", "2032-06-30"]
  options = days.map(added => "--leap-second {added}").join(" ")
  leap_day = days[each(0..3)]
  with_tool(() => {
    input = "coarse,fine,received\n"
      + [57, 58, 59, 60].map(at => "{at},0,{leap_day}T23:59:{at}Z\n").join("")
    fitted = fit_with(input, options, subticks: 1)
    expect fitted.exit_code == 0 and read_file("r")?.ends_with(",sent in a leap second\n") == true

    // This segment has just the one leap second.
    year = (leap_day[..4].to_int() else panic("it starts with a year")) + 1
    write_file("t", table_header + "1,1,1,0,0,{leap_day}T00:00:00Z,9,0,{year}-01-02T00:00:00Z,\n")
    expect run_command("convert - --table t {options}", input: "coarse,fine\n")
      == refused("t: line 2: the segment is invalid: it contains a leap second")
  })
}

test "--max-silence writes its table and its report with an added leap second" with scenarios {
  input = """
    coarse,fine,received
    1000000,0,2030-12-30T12:00:00.0Z
    1000060,0,2030-12-30T12:01:00.0Z
    1000120,0,2030-12-30T12:02:00.0Z
    1086400,0,2030-12-31T12:00:00.0Z
    1086460,0,2030-12-31T12:01:00.0Z
    1086520,0,2030-12-31T12:02:00.0Z
    1172800,0,2031-01-01T11:59:59.0Z
    1172860,0,2031-01-01T12:00:59.0Z
    1172920,0,2031-01-01T12:01:59.0Z
    1691200,0,2031-01-07T11:59:59.0Z
    1691260,0,2031-01-07T12:00:59.0Z
    1691320,0,2031-01-07T12:01:59.0Z
    1777600,0,2031-01-08T11:59:59.0Z
    1777660,0,2031-01-08T12:00:59.0Z
    1777720,0,2031-01-08T12:01:59.0Z
    1864000,0,2031-01-09T11:59:59.0Z
    1864060,0,2031-01-09T12:00:59.0Z
    1864120,0,2031-01-09T12:01:59.0Z
    """
  rows = """
    1,1,10,1000000,0,2030-12-30T12:00:00.000000000Z,1129599,9,2030-12-31T23:59:59.900000000Z,0.000000
    2,1,10,1129601,0,2031-01-01T00:00:00.000000000Z,1172920,0,2031-01-01T12:01:59.000000000Z,0.000000
    3,1,10,1691200,0,2031-01-07T11:59:59.000000000Z,1864120,0,2031-01-09T12:01:59.000000000Z,0.000000

    """
  with_tool(() => {
    expect fit_tenths(input, "--leap-second 2030-12-31 --max-silence 172800")
      == printed(rows, "3 segments; packets: 18 fit, 0 outlier, 0 rejected")
    expect written_report().lines()[7]
      == "8,1172800,0,2031-01-01T11:59:59.000000000Z,fit,1,2,0.000000000,"
  })
}
