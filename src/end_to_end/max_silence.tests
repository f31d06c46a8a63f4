// `fit --max-silence`, by itself and then with `--extend`.
import server/scenarios { CommandResult, read_file, run_command }
import ../flights { day, microsecond }
import ../main { convert_again, fit_tenths, no_light_time, printed, with_tool, written_report }
import ./extending { extend_with, published_days }
import ./packet_files { daily, passes_at, passes_on }

test "a silence over --max-silence gets no times, and no warning" with scenarios {
  input = passes_on([0, 1, 2, 22, 23, 24]).delayed(at => at * microsecond).csv()
  expected = """
    coarse,fine,utc
    1043200,0,2020-03-01T12:00:00.043200000Z
    1172920,0,2020-03-03T00:02:00.172920000Z
    1172920,1,
    2036800,0,
    2900799,9,
    2900800,0,2020-03-23T00:00:01.900800000Z
    2944000,0,2020-03-23T12:00:01.944000000Z

    """
  with_tool(() => {
    expect fit_tenths(input, "--max-silence 172800 -o t") == CommandResult {
      stderr: "2 segments; packets: 18 fit, 0 outlier, 0 rejected; {no_light_time}\n",
    }

    converted = convert_again(expected)
    expect converted.exit_code == 1 and converted.stdout == expected
  })
}

test "an outlier or a rejected packet doesn't shorten a silence" with scenarios {
  input = passes_on([0, 1, 2, 6, 7, 8]).csv()
    + "1302400,0,2020-03-04T12:00:00.5Z\n1388800,0,2020-03-05T12:00:00Z\n"
  later = "2,1,10,1518400,0,2020-03-07T00:00:00.000000000Z,1691320,0,2020-03-09T00:02:00.000000000Z,0.000000\n"
  with_tool(() => {
    expect fit_tenths(input, "--filter 'coarse != 1388800' --max-silence 259200")
      == printed(published_days + later, "2 segments; packets: 18 fit, 1 outlier, 1 rejected")
    expect written_report().ends_with("""
      20,1302400,0,2020-03-04T12:00:00.500000000Z,outlier,1,1,0.500000000,not covered
      21,1388800,0,2020-03-05T12:00:00.000000000Z,rejected,1,2,0.000000000,not covered

      """)
  })
}

test "a lone packet between two long silences has a segment of one tick" with scenarios {
  input = passes_on([0, 1, 2, 10, 11, 12]).csv() + "1518400,0,2020-03-07T00:00:00Z\n"
  later = """
    2,1,10,1518400,0,2020-03-07T00:00:00.000000000Z,1518400,0,2020-03-07T00:00:00.000000000Z,
    3,1,10,1864000,0,2020-03-11T00:00:00.000000000Z,2036920,0,2020-03-13T00:02:00.000000000Z,0.000000

    """
  with_tool(() => {
    expect fit_tenths(input, "--max-silence 259200")
      == printed(published_days + later, "3 segments; packets: 19 fit, 0 outlier, 0 rejected")
  })
}

test "a leap second counts toward --max-silence" with scenarios {
  input = passes_at([0, day, 2 * day + 121, 3 * day]).csv(start: "2016-12-30T12:00:00Z")
  kept = """
    1,1,10,1000000,0,2016-12-30T12:00:00.000000000Z,1129599,9,2016-12-31T23:59:59.900000000Z,0.000000
    2,1,10,1129601,0,2017-01-01T00:00:00.000000000Z,1259320,0,2017-01-02T12:01:59.000000000Z,0.000000

    """
  cut = """
    1,1,10,1000000,0,2016-12-30T12:00:00.000000000Z,1086520,0,2016-12-31T12:02:00.000000000Z,0.000000
    2,1,10,1172921,0,2017-01-01T12:02:00.000000000Z,1259320,0,2017-01-02T12:01:59.000000000Z,0.000000

    """
  counts = "2 segments; packets: 12 fit, 0 outlier, 0 rejected"
  with_tool(() => {
    expect fit_tenths(input, "--max-silence 86401") == printed(kept, counts)
    expect fit_tenths(input, "--max-silence 86400.5") == printed(cut, counts)
  })
}

test "a silence within --max-silence keeps its times and its warning" with scenarios {
  input = passes_on([0, 1, 2, 22, 23, 24]).csv()
  with_tool(() => {
    (without, rows) = (fit_tenths(input), read_file("r"))
    expect without.stderr.contains("warning: long silence")
    expect fit_tenths(input, "--max-silence {each(1_727_880, 250_000_000_000)}") == without
    expect read_file("r") == rows
  })
}

test "--max-silence is refused unless it would do as a tolerance" with scenarios {
  value = each("0", "-1", "+1", "1e3", "2d", "1.", "''", "", "100000000000000")
  with_tool(() => {
    result = fit_tenths(passes_on([0]).csv(), "-o t --max-silence {value}")
    expect result.exit_code == 2 and result.stdout == "" and result.stderr.contains("max-silence")
    expect read_file("r") is none and read_file("t") is none
  })
}

test "a long silence after a published table isn't filled" with scenarios {
  published = published_days.replace(".000000000Z", ".000300000Z")
  added = "2,1,10,1691200,0,2020-03-09T00:00:00.000000000Z,1864120,0,2020-03-11T00:02:00.000000000Z,0.000000\n"
  with_tool(() => {
    for old_rows in [published, published + added] {
      expect extend_with(passes_on([0, 1, 2, 8, 9, 10]).csv(), old_rows, "--max-silence 172800")
        == printed(published + added, "2 segments; packets: 18 fit, 0 outlier, 0 rejected")
    }
  })
}

test "a gap is filled up to a long silence that's inside it" with scenarios {
  filled = "2,1,10,1172920,1,2020-03-03T00:02:00.100000000Z,1259320,0,2020-03-04T00:02:00.000000000Z,0.000000\n"
  last = "3,1,10,1691200,0,2020-03-09T00:00:00.000000000Z,1691320,0,2020-03-09T00:02:00.000000000Z,0.000000\n"
  with_tool(() => {
    expect extend_with(
      passes_on([0, 1, 2, 3, 8]).csv(),
      published_days + last,
      "--max-silence 172800",
    )
      == printed(
        published_days + filled + last,
        "3 segments; packets: 15 fit, 0 outlier, 0 rejected",
      )
  })
}

test "published times stay in a long silence, which is still warned of" with scenarios {
  input = passes_on([0, 1, 2, 22, 23, 24]).csv()
  with_tool(() => {
    first = fit_tenths(input, "-o old")
    expect first.stderr.contains("warning: long silence")
    expect fit_tenths(input, "--extend old --max-silence 172800 -o t") == first
    expect read_file("t") == read_file("old")
  })
}

test "a blank hibernation stays blank when the packets before it are corrected" with scenarios {
  published = "1,1,10,1000000,0,2020-03-01T00:00:00.000000000Z,1259320,0,2020-03-04T00:02:00.000000000Z,0.000000\n"
    + "2,1,10,6529600,0,2020-05-04T00:00:00.000000000Z,6702520,0,2020-05-06T00:02:00.000000000Z,0.000000\n"
  input = daily(4, 3).delayed(_ => 1500 * microsecond).plus(passes_on([64, 65, 66]).lines).csv()
  with_tool(() => {
    expect extend_with(input, published, "--max-silence 864000")
      == printed(published, "2 segments; packets: 9 fit, 12 outlier, 0 rejected")
  })
}

test "a late pass that fits only the published table doesn't end the fresh table's silence"
    with scenarios {
  published = published_days
    + "2,1,10,1259200,0,2020-03-04T00:00:00.0015Z,1259320,0,2020-03-04T00:02:00.0015Z,\n"
  input = daily(7, 3).delayed(at => if at / day == 3 { 2400 * microsecond } else { 0 }).csv()
  with_tool(() => {
    expect fit_tenths(input, "--max-silence 90000").stderr
      .starts_with("2 segments; packets: 18 fit")
    without = extend_with(input, published)
    expect without.stderr.starts_with("5 segments; packets: 21 fit")
    expect extend_with(input, published, "--max-silence 90000") == printed(
      published_days
        + "2,1,10,1259200,0,2020-03-04T00:00:00.001500000Z,1259320,0,2020-03-04T00:02:00.001500000Z,0.000000\n"
        + "3,1,10,1345600,0,2020-03-05T00:00:00.000000000Z,1518520,0,2020-03-07T00:02:00.000000000Z,0.000000\n",
      "3 segments; packets: 21 fit, 0 outlier, 0 rejected",
    )
  })
}

// The packet at 1000008 misses by 4 ns, but by 3 once the gap is filled from the reading before it.
const borderline_packets = """
  coarse,fine,received
  999966,0,2016-12-31T23:59:25.999999910Z
  999996,0,2016-12-31T23:59:55.999999990Z
  1000006,0,2017-01-01T00:00:05.000000017Z
  1000006,0,2017-01-01T00:00:05.000000016Z
  1000007,0,2017-01-01T00:00:06.000000017Z
  1000008,0,2017-01-01T00:00:07.000000018Z
  1000018,0,2017-01-01T00:00:17.000000050Z
  1000048,0,2017-01-01T00:00:47.000000130Z
  1000051,0,2017-01-01T00:00:50.000000136Z
  1000081,0,2017-01-01T00:01:20.000000218Z
  """

// Several of these were sent out of their readings' order.
const shuffled_packets = """
  coarse,fine,received
  1000027,0,2017-01-01T00:00:21.838854206Z
  1000057,0,2017-01-01T00:00:57.213955849Z
  1000060,0,2017-01-01T00:01:02.943655527Z
  1000063,0,2017-01-01T00:01:01.588763415Z
  1000065,0,2017-01-01T00:01:06.913794616Z
  1000066,0,2017-01-01T00:01:02.610692362Z
  1000069,0,2017-01-01T00:01:10.118260881Z
  1000072,0,2017-01-01T00:01:08.473967875Z
  1000073,0,2017-01-01T00:01:10.046076980Z
  """

test "extending again changes nothing, even if a blank changes which packets fit" with scenarios {
  (input, options, last_published) = each(
    (borderline_packets, "--subticks 10 --tolerance 0.000000003 --max-silence 5", 1_000_006),
    (shuffled_packets, "--subticks 1 --tolerance 3 --max-silence 0.0001", 1_000_060),
  )
  command = "fit - --report r {options}"
  with_tool(() => {
    for step in [
      "--filter 'coarse <= {last_published}' -o old",
      "--extend old -o once",
      "--extend once -o twice",
    ] {
      expect run_command("{command} {step}", input: input).exit_code == 0
    }

    expect read_file("twice") == read_file("once")
  })
}
