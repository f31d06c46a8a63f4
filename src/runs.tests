import ./flights { Flight, microsecond, usual }

// Each run's first member, last member and number of members.
fn shape(flight: Flight, criteria: Criteria = usual) -> List<(Int, Int, Int)> {
  find_runs(flight.samples, criteria).map(run => (run.start(), run.end() - 1, run.members.size))
}

fn steady(count: Int) -> Flight {
  var flight = Flight()
  flight.slow_ppm = 20
  flight.send(count)
  flight
}

test "a steady clock is one run" { expect shape(steady(50)) == [(0, 49, 50)] }

test "a run takes min_packets" {
  expect shape(steady(each(0, 1, 2))) == []
  expect shape(steady(3)) == [(0, 2, 3)]
  expect shape(steady(2), Criteria { ..usual, min_packets: 2 }) == [(0, 1, 2)]
}

test "one bad packet is left out, wherever it is and however bad" {
  var flight = steady(20)
  bad = each(0..20)
  flight.delay(bad, each(1500, -2500, 10_000, -5_000_000))
  runs = find_runs(flight.samples, usual)
  expect runs.size == 1 and runs[0].members.size == 19 and not runs[0].members.has(bad)
}

test "a jump starts a new run" {
  var flight = steady(10)
  flight.time += each(5000, -5000, 3_000_000) * microsecond
  flight.send(10)
  expect shape(flight) == [(0, 9, 10), (10, 19, 10)]
}

test "noise that sometimes passes the tolerance doesn't break a run" {
  var flight = steady(3000)
  flight.add_noise(350)
  runs = find_runs(flight.samples, usual)
  expect runs.size == 1 and runs[0].members.size > 2970
}

test "short passes a day apart are one run, without a bad packet at the edge of one" {
  var flight = Flight()
  for _ in 0..4 {
    flight.send(5, apart: 10)
    flight.wait(86_400)
  }

  flight.add_noise(100)
  bad = each(4, 5, 9, 15, 19)
  flight.delay(bad, 50_000)
  runs = find_runs(flight.samples, usual)
  expect runs.size == 1 and runs[0].members.size == 19 and not runs[0].members.has(bad)
}

test "two stations may receive each packet, even if one of them is wrong" {
  var flight = steady(10)
  bias = each(0, 300, 20_000)
  flight.samples.append(flight.samples.map(sent => Sample {
    ..sent,
    time: sent.time + bias * microsecond,
  }))

  expect shape(flight).map(run => run.2) == [if bias < 1000 { 20 } else { 10 }]
}

test "a clock that's stuck, or far from its nominal rate, has no run" {
  var flight = Flight()
  flight.slow_ppm = each(-600_000, 1_100_000)
  flight.send(10)
  expect shape(flight) == []

  for edit sample in flight.samples { sample.tick = flights.tick_at(5) }
  expect shape(flight) == []
}

test "a run ends where the drift changes, though the error takes a while to show" {
  var flight = steady(100)
  flight.slow_ppm += each(1, -1, 5, 300)
  flight.wait(30)
  flight.send(100)
  flight.slow_ppm = 0
  flight.wait(30)
  flight.send(100)
  expect shape(flight) == [(0, 99, 100), (100, 199, 100), (200, 299, 100)]
}

test "an aging clock has no outliers, even if its packets get denser" {
  var flight = Flight()
  speedup = each(0, 1, 2, 3)
  for sent in 0..300 { flight.send(1, apart: max(20, 600 - sent * speedup)) }
  aging = each(1, 10, 100)
  for packet, sample in copy flight.samples {
    elapsed = Int((sample.time - flight.samples[0].time) / seconds.second)
    flight.delay(packet, aging * elapsed * elapsed / 1_000_000)
  }

  expect shape(flight).sum(run => run.2) == 300
}

test "a burst of bad packets that agree doesn't break the run around it" {
  var flight = steady(50)
  for packet in 20..25 { flight.delay(packet, 30_000) }
  expect shape(flight) == [(0, 49, 45)]
}

test "old packets that are replayed aren't taken for a reset" {
  var flight = steady(50)
  for packet in 20..24 {
    flight.samples[packet].tick = flight.samples[packet - 15].tick
  }

  expect shape(flight) == [(0, 49, 46)]
}

test "a long stretch off the line is a run of its own" {
  var flight = steady(60)
  for packet in 20..40 { flight.delay(packet, 30_000) }
  expect shape(flight) == [(0, 19, 20), (20, 39, 20), (40, 59, 20)]
}
