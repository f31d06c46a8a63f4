import random
import ./clock { Tick }
import ./fitting { fitted }
import ./flights { Event, Flight, eventful, instant, microsecond, tick_at, usual }
import ./table_file

fn ranges(flight: Flight) -> List<(Int, Tick, Tick)> {
  fitted(flight.samples).segments
    .map(segment => (Int(segment.partition), segment.first.tick, segment.last.tick))
}

fn anchors(flight: Flight) -> List<Anchor> {
  fitted(flight.samples).segments.flat_map(segment => [segment.first, segment.last])
}

fn anchor(tick: Tick, time: Str) -> Anchor { Anchor { tick, time: instant(time) } }

test "a run's segment goes from its first packet to its last" {
  var flight = Flight()
  flight.slow_ppm = 10
  flight.send(11, apart: 100)
  expect anchors(flight) == [
    anchor(tick_at(1_000_000), "2020-01-01T00:00:00Z"),
    anchor(tick_at(1_001_000), "2020-01-01T00:16:40.01Z"),
  ]
}

test "a leap second splits a segment, even with one packet beyond it" {
  var flight = Flight("2016-12-31T23:57:30Z")
  flight.send(4)
  expect anchors(flight) == [
    anchor(tick_at(1_000_000), "2016-12-31T23:57:30Z"),
    anchor(tick_at(1_000_149, 999_999), "2016-12-31T23:59:59.999999Z"),
    anchor(tick_at(1_000_151), "2017-01-01T00:00:00Z"),
    anchor(tick_at(1_000_180), "2017-01-01T00:00:29Z"),
  ]
}

test "the fitted line runs on through a leap second, even if its drift changes there" {
  var flight = Flight("2016-12-31T23:57:30Z")
  flight.send(6)
  flight.change_drift(1_000_150, 1_000_000)
  (mapping, inside) = (fitted(flight.samples), tick_at(1_000_150, 500_000))
  expect mapping.convert(1, inside) is none and mapping.line_time(2, inside) is none
  expect mapping.line_time(1, tick_at(1_000_150)) == instant("2016-12-31T23:59:60Z")
  expect mapping.line_time(1, inside) == instant("2016-12-31T23:59:60.5005Z")
  expect mapping.straight_until(1, inside) == tick_at(1_000_150, 999_000)
}

test "no line runs through a leap second where the clock may have jumped" {
  var flight = Flight("2016-12-31T23:57:30Z")
  flight.send(6)
  flight.jump(3, 100_000)
  expect fitted(flight.samples).line_time(1, tick_at(1_000_150, 500_000)) is none
}

test "a run across several leap seconds is split at each" {
  var flight = Flight("2008-01-01T00:00:00Z")
  flight.send(3, apart: 5 * 365 * 86_400)
  expect fitted(flight.samples).segments.size == 5
}

test "a reset starts a partition" {
  var flight = Flight()
  flight.send(3)
  restart = each(0, 999_000, 1_000_119)
  flight.coarse = restart
  flight.send(3)
  expect ranges(flight)
    == [(1, tick_at(1_000_000), tick_at(1_000_120)), (2, tick_at(restart), tick_at(restart + 120))]
}

test "a reset is seen even if the clock has passed its old count by the next packet" {
  var flight = Flight()
  flight.send(3)
  flight.coarse = 0
  flight.wait(2_000_000)
  flight.send(3)
  expect ranges(flight).map(range => range.0) == [1, 2]
}

test "a jump leaves a gap in the same partition" {
  var flight = Flight()
  flight.send(3)
  flight.time += each(-5_000_000, 5_000_000) * microsecond
  flight.send(3)
  expect ranges(flight)
    == [(1, tick_at(1_000_000), tick_at(1_000_120)), (1, tick_at(1_000_180), tick_at(1_000_300))]
}

test "segments meet where the drift changed, though no packet was sent then" {
  var flight = Flight()
  flight.send(5)
  flight.wait(10_000)
  flight.slow_ppm = 50
  flight.wait(20_000)
  flight.send(5)
  expect anchors(flight) == [
    anchor(tick_at(1_000_000), "2020-01-01T00:00:00Z"),
    anchor(tick_at(1_010_300), "2020-01-01T02:51:40Z"),
    anchor(tick_at(1_010_300, 1), "2020-01-01T02:51:40.000001Z"),
    anchor(tick_at(1_030_540), "2020-01-01T08:29:01.012Z"),
  ]
}

test "a step that's within the errors of two lines is bridged" {
  var flight = Flight()
  flight.send(20)
  flight.time += each(-1900, 1900) * microsecond
  flight.send(20)
  expect ranges(flight) == [
    (1, tick_at(1_000_000), tick_at(1_001_140)),
    (1, tick_at(1_001_140, 1), tick_at(1_001_199, 999_999)),
    (1, tick_at(1_001_200), tick_at(1_002_340)),
  ]
}

test "a change of drift at a packet gives two segments that meet, with or without noise" {
  var flight = Flight()
  flight.send(50)
  flight.slow_ppm = each(2, -30)
  flight.send(50)
  flight.add_noise(each(0, 1, 200), seed: u64(each(1..6)))
  segments = fitted(flight.samples).segments
  expect segments.size == 2
  expect clock.ticks_between(segments[0].last.tick, segments[1].first.tick) == 1
  expect tick_at(1_002_880) < segments[0].last.tick and segments[0].last.tick < tick_at(1_003_120)
}

// `fit` panics if its segments overlap or hold a leap second, so these also test that they never
// do.
test "any flight gives the same table, whatever the order of its packets" (
  events: List<Event>,
  seed: u64,
) {
  var flight = eventful(events), rng = random.new(seed)
  flight.add_noise(each(0, 600), seed)
  criteria = Criteria { ..usual, min_packets: each(2, 3) }
  segments = fit(flight.samples, criteria, Calendar([])).segments
  rng.shuffle(edit flight.samples)
  expect fit(flight.samples, criteria, Calendar([])).segments == segments
}

test "any flight's table is read back as it was fitted" (events: List<Event>, seed: u64) {
  var flight = eventful(events)
  flight.add_noise(100, seed)
  mapping = fitted(flight.samples)
  if mapping.segments.is_empty() { return }
  expect table_file.read(table_file.write(mapping), Calendar([])).mapping.segments
    == mapping.segments
}

test "any samples at all give a table" (samples: List<Sample>, criteria: Criteria) {
  _ = fit(samples, criteria, Calendar([]))
}

type Few = Int where 0 <= it <= 7

// Each packet has a pass, a reading in it, and how many seconds late it is.
test "any copies at all give a table" (packets: List<(Few, Few, Few)>, drawn: Criteria) {
  samples = packets.map(((pass, reading, late)) => Sample {
    tick: tick_at(3600 * pass + reading),
    time: Flight().time + (3600 * pass + reading + late) * seconds.second,
  })

  _ = fit(samples, each(usual, drawn, Criteria { ..drawn, clock: usual.clock }), Calendar([]))
}

test "a clock at any rate and count is fitted to its last decimal, to the ends of the calendar" (
  spacecraft: clock.SpacecraftClock,
  coarse: u64,
  fine: u64,
) {
  first = each(utc.earliest, instant("2016-12-31T23:59:45Z"), utc.latest + 1 - 31 * seconds.second)
  samples = [0, 10, 20, 30].map(elapsed => {
    reading = clock.Reading {
      coarse: min(coarse, u64.max_value() - 30) + u64(elapsed),
      fine: fine % spacecraft.subticks_per_second,
    }

    tick = spacecraft.tick(reading) else panic("the reading is valid")
    Sample { tick, time: first + elapsed * seconds.second }
  })

  mapping = fit(samples, Criteria { clock: spacecraft, tolerance: 1 }, Calendar([]))
  for sample in samples {
    expect mapping.convert(1, sample.tick) is some(found)
      and (found.time - sample.time).abs() <= spacecraft.resolution()
  }
}
