// `fit --extend`, on published tables that are written by hand.
import server/scenarios { CommandResult, read_file, write_file }
import ../flights { day, millisecond }
import ../main {
  convert_again, fit_tenths, no_light_time, refused, table_header, with_tool, written_report,
}
import ./packet_files { Packet, daily, lost_since, packets_at }

// `published` is the old table's rows.
pub fn extend_with(input: Str, published: Str, options: Str = "") -> CommandResult {
  write_file("old", table_header + published)
  fit_tenths(input, "--extend old {options}")
}

pub const published_days = "1,1,10,1000000,0,2020-03-01T00:00:00.000000000Z,1172920,0,2020-03-03T00:02:00.000000000Z,0.000000\n"

test "an extended table keeps its partitions' numbers, and so does the report" with scenarios {
  published = """
    1,3,10,4222400,0,2020-02-21T00:00:00.000000000Z,4308800,0,2020-02-22T00:00:00.000000000Z,0.000000
    2,4,10,568000,0,2020-02-25T00:00:00.000300000Z,1172920,0,2020-03-03T00:02:00.000300000Z,0.000000

    """
  input = daily(5, 3).set_back(3 * day, 1_000_000 + 3 * day - 500).csv()
  with_tool(() => {
    expect extend_with(input, published) == CommandResult {
      stdout: table_header
        + published
        + "3,5,10,500,0,2020-03-04T00:00:00.000000000Z,87020,0,2020-03-05T00:02:00.000000000Z,0.000000\n",
      stderr: "3 segments; packets: 15 fit, 0 outlier, 0 rejected; {no_light_time}\n",
    }

    rows = written_report().lines().map(row => Text(row))
    expect rows[1] == "2,1000000,0,2020-03-01T00:00:00.000000000Z,fit,4,2,-0.000300000,"
    expect rows[15] == "16,87020,0,2020-03-05T00:02:00.000000000Z,fit,5,3,0.000000000,"
  })
}

test "a table that can't be extended is refused, and nothing is written" with scenarios {
  no_overlap = "the table can't be extended: "
    + "no packets overlap its last partition, fitting both it and the fresh table"
  (published, options, message) = each(
    (published_days, "-o t --filter 'coarse >= 1259200'", no_overlap[..]),
    (published_days, "-o t --filter 'coarse < 1000120'", no_overlap[..]),
    (
      published_days.replace("1,1,10,", "1,1,256,")[..],
      "-o t",
      "old has 256 subticks, but --subticks is 10",
    ),
    ("", "-o t", "old: line 1: the table has no segments"),
    (
      "1,1,10,0,0,2030-06-30T23:59:00Z,120,0,2030-07-01T00:01:00Z,\n",
      "-o t --leap-second 2030-06-30",
      "old: line 2: the segment is invalid: it contains a leap second",
    ),
    (published_days, "-o ./old", "--out is one of the inputs"),
  )
  with_tool(() => {
    expect extend_with(daily(5, 3).csv(), published, options) == refused(message)
    expect read_file("r") is none and read_file("t") is none
    expect read_file("old") == table_header + published
  })
}

test "a day that was left blank at a change of drift gets its times later" with scenarios {
  published = """
    1,1,10,1000000,0,2020-02-29T23:59:59.999137200Z,1259320,0,2020-03-04T00:01:59.999137200Z,0.000000
    2,1,10,1345600,0,2020-03-05T00:00:00.044062800Z,1432120,0,2020-03-06T00:02:00.130582800Z,-0.999999
    """
  expected = """
    coarse,fine,utc
    1086400,0,2020-03-01T23:59:59.999137200Z
    1259320,0,2020-03-04T00:01:59.999137200Z
    1259320,1,2020-03-04T00:02:00.099137202Z
    1280800,0,2020-03-04T05:59:59.999566800Z
    1324000,0,2020-03-04T18:00:00.022030800Z
    1432120,0,2020-03-06T00:02:00.130582800Z
    1475200,0,2020-03-06T12:00:00.173232000Z
    1518400,0,2020-03-07T00:00:00.216000000Z

    """
  with_tool(() => {
    result =
      extend_with(daily(7, 3).delayed(at => lost_since(day * 7 / 2, at)).csv(), published, "-o t")
    expect result.exit_code == 0 and result.stdout == "" and result.stderr.contains("21 fit")
    expect convert_again(expected) == CommandResult { stdout: expected }
  })
}

test "a gap is filled on both sides of a leap second" with scenarios {
  published = "1,1,10,1000000,0,2016-12-29T11:59:59.999137200Z,1172920,0,2016-12-31T12:01:59.999137200Z,0.000000"
  input = daily(4, 3).csv(start: "2016-12-29T12:00:00Z")
  expected = """
    coarse,fine,utc
    1172920,0,2016-12-31T12:01:59.999137200Z
    1216000,0,2016-12-31T23:59:59.999568000Z
    1216000,1,
    1216001,0,
    1216001,1,2017-01-01T00:00:00.099568011Z
    1259200,0,2017-01-01T11:59:59.000000000Z

    """
  with_tool(() => {
    result = extend_with(input, published, "-o t")
    expect result.exit_code == 0 and result.stdout == "" and result.stderr.contains("12 fit")
    converted = convert_again(expected)
    expect converted.exit_code == 1 and converted.stdout == expected
  })
}

test "a late pass that was published stays, with a warning, until its row is deleted"
    with scenarios {
  good = "1,1,10,1000000,0,2020-03-01T00:00:00.000000000Z,1259320,0,2020-03-04T00:02:00.000000000Z,0.000000\n"
  late = "2,1,10,1345600,0,2020-03-05T00:00:00.100000000Z,1345720,0,2020-03-05T00:02:00.100000000Z,0.000000\n"
  filled = "2,1,10,1259320,1,2020-03-04T00:02:00.100000000Z,1431999,9,2020-03-05T23:59:59.900000000Z,0.000000\n"
  added = "3,1,10,1432000,0,2020-03-06T00:00:00.000000000Z,1518520,0,2020-03-07T00:02:00.000000000Z,0.000000\n"
  input = daily(7, 3).delayed(at => if at / day == 4 { 100 * millisecond } else { 0 }).csv()
  with_tool(() => {
    expect extend_with(input, good + late) == CommandResult {
      stdout: table_header + good + late + added,
      stderr: "3 segments; packets: 21 fit, 0 outlier, 0 rejected; {no_light_time}\n"
        + "warning: doubtful published segment at line 3\n",
    }

    expect extend_with(input, good + added) == CommandResult {
      stdout: table_header + good + filled + added,
      stderr: "3 segments; packets: 18 fit, 3 outlier, 0 rejected; {no_light_time}\n",
    }
  })
}

test "doubtful segments follow the other warnings, which go by the extended table" with scenarios {
  published = """
    1,1,10,1086400,0,2020-03-02T00:00:00.1Z,1086520,0,2020-03-02T00:02:00.1Z,

    2,1,10,1172800,0,2020-03-03T00:00:00.1Z,1172920,0,2020-03-03T00:02:00Z,
    """
  steady = packets_at([0, day, 2 * day, 2 * day + 120, 20 * day])
  input = steady.plus([Packet { due: 21 * day, coarse: 5 }]).csv()
  with_tool(() => {
    expect extend_with(input, published, "-o t") == CommandResult {
      stderr: """
        4 segments; packets: 2 fit, 4 outlier, 0 rejected; {no_light_time}
        warning: possible reset at line 7
        warning: long silence from 2020-03-03T00:02:00.000000000Z to 2020-03-21T00:00:00.000000000Z
        warning: doubtful published segment at line 2
        warning: doubtful published segment at line 4

        """,
    }
  })
}
