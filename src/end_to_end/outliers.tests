// Bad packets and other stations' copies, which mustn't move the table.
import server/scenarios { CommandResult, read_file, run_command }
import ../flights { day, microsecond, millisecond }
import ../main { expect_fit, fit_with, warnings_for, with_tool, written_report }
import ../seconds
import ./packet_files { Packets, daily, lost_since, passes_at }

// The clock slows by 1 ppm at noon on the second day.
fn slowed(elapsed: Int) -> i128 { lost_since(day * 3 / 2, elapsed) }

test "a late packet at the end of a pass doesn't bend the next day" with scenarios {
  input = daily(4, 4)
    .delayed(at => slowed(at) + if at == day + 180 { 500 * millisecond } else { 0 })
    .csv()
  with_tool(() => {
    fitted = fit_with(input, "-o t")
    expect fitted.exit_code == 0
      and fitted.stderr.starts_with("2 segments; packets: 15 fit, 1 outlier")
    ticks = "coarse,fine\n1100000,0\n1129600,0\n1150000,0\n"
    expect run_command("convert - --table t", input: ticks) == CommandResult {
      stdout: """
        coarse,fine,utc
        1100000,0,2020-03-02T03:46:40.000000000Z
        1129600,0,2020-03-02T12:00:00.000000000Z
        1150000,0,2020-03-02T17:40:00.020400000Z

        """,
    }
  })
}

test "an early packet at the end of a long pass doesn't bend the next day" with scenarios {
  input = daily(4, 20)
    .delayed(at => slowed(at) - if at == day + 1140 { 20 * millisecond } else { 0 })
    .csv()
  with_tool(() => expect_fit(input, "2 segments; packets: 79 fit, 1 outlier", [
    "1,1,256,1000000,0,2020-03-01T00:00:00.000000000Z,1129600,0,2020-03-02T12:00:00.000000000Z,0.000000",
    "2,1,256,1129600,1,2020-03-02T12:00:00.003906254Z,1260340,0,2020-03-04T00:19:00.130740000Z,-0.999999",
  ]))
}

const steady_week = "1,1,256,1000000,0,2020-03-01T00:00:00.000000000Z,1518580,0,2020-03-07T00:03:00.000000000Z,0.000000"

test "a late pass is outliers, however little over twice the tolerance it is" with scenarios {
  late = each(2001, 20_000, 1_000_000) * microsecond
  input = daily(7, 4).delayed(at => if at / day == 3 { late } else { 0 }).csv()
  with_tool(() => expect_fit(input, "1 segment; packets: 24 fit, 4 outlier", [steady_week]))
}

test "a late station's copies of a pass are the outliers" with scenarios {
  copies = passes_at([3 * day], size: 4).delayed(_ => 5 * millisecond)
  input = daily(7, 4).plus(copies.lines).csv()
  with_tool(() => {
    expect_fit(input, "1 segment; packets: 28 fit, 4 outlier", [steady_week])
    expect written_report().lines().last_items(4).all(row => row.contains(",outlier,"))
  })
}

// One station is exact. From `first_day` on, another stamps the same packets `late` seconds later.
fn heard_twice(exact: Packets, first_day: Int, late: Int) -> Text {
  copies = exact.delayed(_ => late * seconds.second).lines
  exact.plus(copies.filter(packet => packet.due >= first_day * day)).csv()
}

test "the table doesn't leave a good station for a late one" with scenarios {
  input = heard_twice(daily(30, 60), first_day: 10, late: 1)
  with_tool(() => expect_fit(input, "1 segment; packets: 1800 fit, 1200 outlier", [
    "1,1,256,1000000,0,2020-03-01T00:00:00.000000000Z,3509140,0,2020-03-30T00:59:00.000000000Z,0.000000",
  ]))
}

test "a station that's later than a pass lasts starts no partition" with scenarios {
  input = heard_twice(daily(8, 5, apart: 1), first_day: 5, late: 18)
  segment = "1,1,256,1000000,0,2020-03-01T00:00:00.000000000Z,1604804,0,2020-03-08T00:00:04.000000000Z,0.000000"
  with_tool(() => {
    // The last pass's copies were stamped after the table's end, which is the warning's rule.
    expect warnings_for(input, segment) == ["warning: possible reset at line 52"]
    expect read_file("r")?.count(",outlier,") == 15
  })
}
