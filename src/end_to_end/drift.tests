// Changes of drift, across which the table has to keep its times right.
import server/scenarios { CommandResult }
import ../flights { day, instant, microsecond }
import ../main { expect_fit, fit_and_convert, with_tool }
import ./packet_files { aged, aged_then_steady, daily, daily_of, lost_since }

test "each real change of drift starts a segment" with scenarios {
  input =
    daily(9, 4).delayed(at => lost_since(day * 5 / 2, at) + 2 * lost_since(day * 11 / 2, at)).csv()
  with_tool(() => expect_fit(input, "3 segments; packets: 36 fit, 0 outlier", [
    "1,1,256,1000000,0,2020-03-01T00:00:00.000000000Z,1216000,0,2020-03-03T12:00:00.000000000Z,0.000000",
    "2,1,256,1216000,1,2020-03-03T12:00:00.003906254Z,1475200,0,2020-03-06T12:00:00.259200000Z,-0.999999",
    "3,1,256,1475200,1,2020-03-06T12:00:00.263106262Z,1691380,0,2020-03-09T00:03:00.907740000Z,-2.999991",
  ]))
}

test "two changes of drift that are close together keep their own segments" with scenarios {
  input =
    daily(10, 4).delayed(at => lost_since(day * 7 / 2, at) - 2 * lost_since(day * 11 / 2, at)).csv()
  with_tool(() => expect_fit(input, "3 segments; packets: 40 fit, 0 outlier", [
    "1,1,256,1000000,0,2020-03-01T00:00:00.000000000Z,1302400,0,2020-03-04T12:00:00.000000000Z,0.000000",
    "2,1,256,1302400,1,2020-03-04T12:00:00.003906254Z,1475200,0,2020-03-06T12:00:00.172800000Z,-0.999999",
    "3,1,256,1475200,1,2020-03-06T12:00:00.176706246Z,1777780,0,2020-03-10T00:02:59.870220000Z,1.000001",
  ]))
}

test "an aging clock's time is right where its drift changes" with scenarios {
  input = daily(8, 4).delayed(at => aged(at) + lost_since(day * 9 / 2, at)).csv()
  with_tool(() => {
    (_, some(time)) =
      fit_and_convert(input, "1388800,0").stdout.trim().cut_last(',') else panic("a row has commas")
    expect (instant(time) - instant("2020-03-05T12:00:00.008748Z")).abs() <= 1000 * microsecond
  })
}

test "short passes beside a change of drift don't cut its corner" with scenarios {
  input =
    daily_of([4, 4, 4, 2, each(4, 1), 4, 4, 4]).delayed(at => aged_then_steady(at, 1000)).csv()
  with_tool(() => {
    expect fit_and_convert(input, "1309600,0\n1324000,0\n1338400,0\n") == CommandResult {
      stdout: """
        coarse,fine,utc
        1309600,0,2020-03-04T14:00:00.012744000Z
        1324000,0,2020-03-04T18:00:00.027648000Z
        1338400,0,2020-03-04T22:00:00.042552000Z

        """,
    }
  })
}
