// Resets of the clock, each of which starts a partition.
import server/scenarios
import ../flights { day, microsecond }
import ../main { expect_fit, fit_tenths, with_tool }
import ./packet_files { Packet, Packets, daily }

test "a clock that's set back over a few packets starts a partition" with scenarios {
  input = daily(1, 20).set_back(0, 999_000).set_back(600, 150).csv()
  with_tool(() => expect_fit(input, "2 segments; packets: 20 fit, 0 outlier", [
    "1,1,256,1000,0,2020-03-01T00:00:00.000000000Z,1540,0,2020-03-01T00:09:00.000000000Z,0.000000",
    "2,2,256,1450,0,2020-03-01T00:10:00.000000000Z,1990,0,2020-03-01T00:19:00.000000000Z,0.000000",
  ]))
}

test "the last packet before a reset fits, although its reading comes round again" with scenarios {
  before = List.filled_by(5, at => Packet { due: at * day, coarse: 1000 + at * day })
  after = List.filled_by(7, at => Packet { due: 4 * day + 60 + at * day, coarse: at * day })
  input = Packets { lines: before + after }.csv()
  with_tool(() => expect_fit(input, "2 segments; packets: 12 fit, 0 outlier", [
    "1,1,256,1000,0,2020-03-01T00:00:00.000000000Z,346600,0,2020-03-05T00:00:00.000000000Z,0.000000",
    "2,2,256,0,0,2020-03-05T00:01:00.000000000Z,518400,0,2020-03-11T00:01:00.000000000Z,0.000000",
  ]))
}

test "a reset after the second pass's second packet starts a partition" with scenarios {
  input = daily(12, 10)
    .set_back(day + 120, 600)
    .delayed(at => if at == 540 { 100 * microsecond } else { 0 })
    .csv()
  with_tool(() => {
    fitted = fit_tenths(input)
    expect fitted.stderr.starts_with("2 segments; packets: 120 fit, 0 outlier")
    expect fitted.stdout.lines()[2].starts_with("2,2,10,1085920,0,")
  })
}

test "a reset that makes one reading come twice starts a partition" with scenarios {
  input = daily(7, 10, apart: 1).set_back(3 * day + 5, 1).csv()
  with_tool(() => expect_fit(input, "2 segments; packets: 70 fit, 0 outlier", [
    "1,1,256,1000000,0,2020-03-01T00:00:00.000000000Z,1259204,0,2020-03-04T00:00:04.000000000Z,0.000000",
    "2,2,256,1259204,0,2020-03-04T00:00:05.000000000Z,1518408,0,2020-03-07T00:00:09.000000000Z,0.000000",
  ]))
}
