import ./clock { Tick }
import ./flights { Flight, instant, microsecond, tick_at, usual }

fn fitted(flight: Flight) -> Mapping {
  build(runs.find(flight.samples, usual), usual, Calendar([]))
}

fn ranges(flight: Flight) -> List<(Int, Tick, Tick)> {
  fitted(flight).segments
    .map(segment => (Int(segment.partition), segment.first.tick, segment.last.tick))
}

fn anchors(flight: Flight) -> List<Anchor> {
  fitted(flight).segments.flat_map(segment => [segment.first, segment.last])
}

fn anchor(tick: Tick, time: Str) -> Anchor { Anchor { tick, time: instant(time) } }

test "a run's segment goes from its first packet to its last" {
  var flight = Flight()
  flight.slow_ppm = 10
  flight.send(11, apart: 100)
  expect anchors(flight) == [
    anchor(tick_at(1_000_000), "2020-01-01T00:00:00Z"),
    anchor(tick_at(1_001_000), "2020-01-01T00:16:40.01Z"),
  ]
}

test "a leap second splits a segment, even with one packet beyond it" {
  var flight = Flight("2016-12-31T23:57:30Z")
  flight.send(4)
  expect anchors(flight) == [
    anchor(tick_at(1_000_000), "2016-12-31T23:57:30Z"),
    anchor(tick_at(1_000_149, 999_999), "2016-12-31T23:59:59.999999Z"),
    anchor(tick_at(1_000_151), "2017-01-01T00:00:00Z"),
    anchor(tick_at(1_000_180), "2017-01-01T00:00:29Z"),
  ]
}

test "a run across several leap seconds is split at each" {
  var flight = Flight("2008-01-01T00:00:00Z")
  flight.send(3, apart: 5 * 365 * 86_400)
  expect fitted(flight).segments.size == 5
}

test "a reset starts a partition" {
  var flight = Flight()
  flight.send(3)
  restart = each(0, 999_000, 1_000_119)
  flight.coarse = restart
  flight.send(3)
  expect ranges(flight)
    == [(1, tick_at(1_000_000), tick_at(1_000_120)), (2, tick_at(restart), tick_at(restart + 120))]
}

test "a reset is seen even if the clock has passed its old count by the next packet" {
  var flight = Flight()
  flight.send(3)
  flight.coarse = 0
  flight.wait(2_000_000)
  flight.send(3)
  expect ranges(flight).map(range => range.0) == [1, 2]
}

test "a jump leaves a gap in the same partition" {
  var flight = Flight()
  flight.send(3)
  flight.time += each(-5_000_000, 5_000_000) * microsecond
  flight.send(3)
  expect ranges(flight)
    == [(1, tick_at(1_000_000), tick_at(1_000_120)), (1, tick_at(1_000_180), tick_at(1_000_300))]
}
