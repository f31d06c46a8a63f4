import ./flights { Flight, microsecond, tick_at, usual }
import ./layout
import ./utc { Calendar }

// The report's lines for these packets, by the table of this flight.
fn report_on(flight: Flight, contents: [packets.Content]) -> List<Text> {
  mapping = layout.fit(flight.samples, usual, Calendar([]))
  judged = rows(contents.map(content => Packet { line: 7, content }), mapping, usual.tolerance)
  write(judged, mapping).lines()[1..].map(line => Text(line))
}

fn late(sample: Sample, by: i128) -> Sample { Sample { ..sample, time: sample.time + by } }

test "a packet fits up to exactly the tolerance" {
  var flight = Flight()
  flight.send(3)
  sample = flight.samples[1]
  expect report_on(flight, [
    :trusted(late(sample, usual.tolerance)),
    :trusted(late(sample, -usual.tolerance)),
    :trusted(late(sample, usual.tolerance + microsecond / 10_000)),
    :rejected(sample),
    :rejected(none),
  ])
    == [
      "7,1000060,0,2020-01-01T00:01:00.001000000Z,fit,1,1,0.001000000,",
      "7,1000060,0,2020-01-01T00:00:59.999000000Z,fit,1,1,-0.001000000,",
      "7,1000060,0,2020-01-01T00:01:00.0010000001Z,outlier,1,1,0.0010000001,",
      "7,1000060,0,2020-01-01T00:01:00.000000000Z,rejected,1,1,0.000000000,",
      "7,,,,rejected,,,,unreadable",
    ]
}

test "a packet that no segment covers is an outlier, however small its residual" {
  var flight = Flight("2016-12-31T23:59:58Z")
  flight.send(6, apart: 1)
  after = Sample { tick: tick_at(flight.coarse), time: flight.time }
  wild = Sample { tick: tick_at(1 << 40), time: flight.time }
  expect report_on(flight, [:trusted(flight.samples[2]), :trusted(after), :trusted(wild)]) == [
    "7,1000002,0,2016-12-31T23:59:60.000000000Z,outlier,1,1,0.000000000,sent in a leap second",
    "7,1000006,0,2017-01-01T00:00:03.000000000Z,outlier,1,2,0.000000000,not covered",
    "7,1099511627776,0,2017-01-01T00:00:03.000000000Z,outlier,,,,not covered",
  ]
}

test "a repeated tick is measured in the partition that was running" {
  var flight = Flight()
  flight.send(3)
  flight.coarse = 1_000_000
  flight.send(3)
  expect report_on(flight, [:trusted(flight.samples[0]), :trusted(flight.samples[3])]) == [
    "7,1000000,0,2020-01-01T00:00:00.000000000Z,fit,1,1,0.000000000,",
    "7,1000000,0,2020-01-01T00:03:00.000000000Z,fit,2,2,0.000000000,",
  ]
}

test "a packet fits its segment, although its error puts it nearer to the next partition" {
  var flight = Flight()
  flight.send(2)
  flight.send(1, apart: 0)
  flight.time += 1000 * microsecond
  flight.coarse = 0
  flight.send(3)
  expect report_on(flight, [:trusted(late(flight.samples[2], 900 * microsecond))])
    == ["7,1000120,0,2020-01-01T00:02:00.000900000Z,fit,1,1,0.000900000,"]
}
