// Whatever another station's copies say, the table has to be the one that the good station gives.
import random
import ./fitting { fitted, fitted_as_given }
import ./flights { Flight, Routine, day, microsecond, usual }
import ./packets { Sample }

fn expect_same_table(samples: [Sample], good: [Sample]) {
  expect fitted(samples).segments == fitted(good).segments
}

fn stamped(samples: [Sample], microseconds: Int) -> List<Sample> {
  samples.map(sample => Sample { ..sample, time: sample.time + microseconds * microsecond })
}

// Some are just the time between two packets, or longer than a pass.
table Bias    | microseconds: Int {
  slight      | 3000
  small       | 20_000
  second      | 1_000_000
  gps         | 18_000_000
  minute      | 60_000_000
  ten_minutes | 600_000_000
  half_hour   | 1_800_000_000
}

// `heard` has the passes that it shares, after the three that set the line.
data Station { bias: Bias, is_early: Bool, heard: [Bool; 9] }

fn Station.copies(self, flight: Flight, size: Int) -> List<Sample> {
  var shared = List<Sample>()
  for pass, is_heard in @heard {
    if is_heard { shared.extend(flight.samples[(3 + pass) * size..][..size]) }
  }

  stamped(shared, if @is_early { -@bias.microseconds } else { @bias.microseconds })
}

test "early or late copies don't change the table, whichever passes they're in" (
  routine: Routine,
  stations: [Station; 2],
) {
  var flight = routine.flight(12)
  flight.age(each(0, 3))
  copies = stations[..each(1, 2)].flat_map(station => station.copies(flight, routine.size))
  expect_same_table(flight.samples + copies, flight.samples)
}

test "early or late copies don't change the table, even if each station misses some packets" (
  routine: Routine,
  station: Station,
  seed: u64,
) {
  flight = routine.flight(12)
  var rng = random.new(seed), good = List<Sample>(), bad = List<Sample>()
  copies = station.copies(flight, routine.size)

  // README.md's limit: in the last pass, late packets that follow with no pause and reach past the
  // good ones can't be told from a reset.
  could_be_reset = not station.is_early and station.bias is not :half_hour
  for at, sample in flight.samples {
    // Both hear the middle packet, so the pass has copies.
    is_shared = at % routine.size == routine.size / 2
      or (could_be_reset and [11 * routine.size, 12 * routine.size - 1].has(at))
    misser = if is_shared { 0 } else { rng.below(4) }
    if misser != 1 { good.push(sample) }
    if misser != 2 {
      bad.append(copies.filter(other => other.tick == sample.tick))
    }
  }

  expect_same_table(good + bad, good)
}

// A drawn run found this. The late station's extra packets look like a clock that counts on.
test "a late station that hears more of the last pass starts no partition" {
  flight = Routine { size: 4, spacing: :second, slow_ppm: 0, noise: 0, seed: 0 }.flight(12)
  good = flight.samples[..45] + [flight.samples[46]]
  expect_same_table(good + stamped(flight.samples[44..], Bias.half_hour.microseconds), good)
}

// A drawn run found this. A wrong rate puts the pass before on the early line, and the one after on
// the late line.
test "an early and a late station in one pass don't look like a reset" {
  flight = Routine { size: 3, spacing: :ten_seconds, slow_ppm: 0, noise: 0, seed: 0 }.flight(12)
  copies = [-18_000_000, 18_000_000].flat_map(late => stamped(flight.samples[9..12], late))
  expect_same_table(flight.samples + copies, flight.samples)
}

// None of them puts the other station's copies on the old line.
type Event = drift | jump | reset

type EventPass = Int where 5 <= it <= 9

test "the table stays with its station through a change of drift, a jump or a reset" (
  routine: Routine,
  bias: Bias,
  is_early: Bool,
  event: Event,
  pass: EventPass,
  position: u8,
) {
  var flight = routine.flight(12)
  first = pass * routine.size + Int(position) % routine.size
  match event {
    :drift => flight.change_drift(Flight().coarse + pass * day - day / 2, 1000)
    :jump => flight.jump(first, 300_000)
    :reset => flight.set_back(first, 4 * routine.spacing.seconds)
  }

  copies = Station { bias, is_early, heard: [true; 9] }.copies(flight, routine.size)
  expect_same_table(flight.samples + copies, flight.samples)
}

const ordinary = Routine { size: 5, spacing: :second, slow_ppm: 20, noise: 100, seed: 1 }

fn days(flight: Flight, from: Int, to: Int) -> [Sample] {
  flight.samples[from * ordinary.size..to * ordinary.size]
}

test "when the good station stops, the table jumps to the other, in the same partition" {
  (flight, late) = (ordinary.flight(20), each(1_000_000, 18_000_000, -18_000_000))
  good = days(flight, 0, 10)
  actual = fitted(good + stamped(days(flight, each(3, 9), 20), late)).segments
  expect actual == fitted(good + stamped(days(flight, 10, 20), late)).segments
  expect actual.map(segment => Int(segment.partition)) == [1, 1]
}

test "the table goes back to the good station after passes that only the other heard" {
  (flight, late) = (ordinary.flight(24), each(20_000, 1_000_000, -18_000_000))
  good = days(flight, 0, 10) + days(flight, each(11, 12, 14), 24)
  expect_same_table(good + stamped(days(flight, 5, 24), late), good)
}

// In the daily routine, the passes that set the line are dropped one by one.
test "one earlier pass or a few later ones tell the stations apart" {
  (flight, late) = (ordinary.flight(8), each(1_000_000, 18_000_000, -18_000_000))
  (from, to) = each((1, 8), (2, 8), (0, 1), (0, 4))
  expect_same_table(flight.samples + stamped(days(flight, from, to), late), flight.samples)
}

test "if two stations share every pass, the table follows the latest" {
  flight = ordinary.flight(8)
  late = stamped(flight.samples, each(20_000, 1_000_000, 18_000_000))
  expect_same_table(flight.samples + late, late)
}

test "two noisy stations that agree are both fitted" {
  var flight = Flight()
  for _ in 0..8 { flight.send_pass(30) }
  flight.samples.extend(copy flight.samples)
  flight.add_noise(300)
  expect fitted(flight.samples).segments == fitted_as_given(flight.samples).segments
}

test "copies whose delays are scattered aren't followed, even from the first packet" {
  var flight = ordinary.flight(each(1, 8)), rng = random.new(1)
  good = copy flight.samples
  for at in 0..good.size { flight.delay(at, 10_000 + rng.below(100_000_000)) }
  expect_same_table(good + flight.samples, good)
}

test "scattered copies in a long pass never line up as a reset" {
  var flight = Flight(), rng = random.new(2)
  flight.send(10_000, apart: 1)
  good = copy flight.samples
  for at in 0..good.size { flight.delay(at, 10_000 + rng.below(100_000_000)) }
  expect_same_table(good + flight.samples, good)
}

test "copies are all outliers if the good station missed that packet" {
  flight = ordinary.flight(6)
  good = flight.samples[..flight.samples.size - each(1..=3)]
  copies = [20_000, each(1_000_000, -300_000)].flat_map(late => stamped(days(flight, 3, 6), late))
  expect_same_table(good + copies, good)
}

test "copies that are scattered far from their pass start no partition" (
  routine: Routine,
  is_early: Bool,
) {
  var flight = routine.flight(12), rng = random.new(routine.seed)
  good = copy flight.samples
  for at in 0..good.size {
    flight.delay(at, (600_000_000 + rng.below(60_000_000)) * if is_early { -1 } else { 1 })
  }

  expect fitted(good + flight.samples[3 * routine.size..]).segments
    .all(segment => segment.partition == 1)
}
