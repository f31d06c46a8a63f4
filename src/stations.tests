// Whatever another station's copies say, the table has to be the one that the good station gives.
import random
import ./flights { Flight, Routine, day, microsecond, usual }
import ./layout
import ./packets { Sample }
import ./segment { Segment }
import ./utc { Calendar }

fn fitted(samples: [Sample]) -> List<Segment> { layout.fit(samples, usual, Calendar([])).segments }

fn stamped(samples: [Sample], microseconds: Int) -> List<Sample> {
  samples.map(sample => Sample { ..sample, time: sample.time + microseconds * microsecond })
}

// Some are just the time between two packets, or longer than a pass.
table Bias    | microseconds: Int {
  slight      | 3000
  small       | 20_000
  second      | 1_000_000
  gps         | 18_000_000
  minute      | 60_000_000
  ten_minutes | 600_000_000
  half_hour   | 1_800_000_000
}

// `heard` has the passes that it shares, after the three that set the line.
data Station { bias: Bias, is_early: Bool, heard: [Bool; 9] }

fn Station.copies(self, flight: Flight, size: Int) -> List<Sample> {
  var shared = List<Sample>()
  for pass, is_heard in @heard {
    if is_heard { shared.extend(flight.samples[(3 + pass) * size..][..size]) }
  }

  stamped(shared, if @is_early { -@bias.microseconds } else { @bias.microseconds })
}

test "early or late copies don't change the table, whichever passes they're in" (
  routine: Routine,
  stations: [Station; 2],
) {
  var flight = routine.flight(12)
  flight.age(each(0, 3))
  copies = stations[..each(1, 2)].flat_map(station => station.copies(flight, routine.size))
  expect fitted(flight.samples + copies) == fitted(flight.samples)
}

test "nor do they if each station misses some packets" (
  routine: Routine,
  station: Station,
  seed: u64,
) {
  flight = routine.flight(12)
  var rng = random.new(seed), good = List<Sample>(), bad = List<Sample>()
  copies = station.copies(flight, routine.size)
  for at, sample in flight.samples {
    // Both hear the middle packet, so the pass has copies.
    misser = if at % routine.size == routine.size / 2 { 0 } else { rng.below(4) }
    if misser != 1 { good.push(sample) }
    if misser != 2 {
      bad.append(copies.filter(other => other.tick == sample.tick))
    }
  }

  expect fitted(good + bad) == fitted(good)
}

// None of them puts the other station's copies on the old line.
type Event = drift | jump | reset

type EventPass = Int where 5 <= it <= 9

test "the table stays with its station through a change of drift, a jump or a reset" (
  routine: Routine,
  bias: Bias,
  is_early: Bool,
  event: Event,
  pass: EventPass,
  position: u8,
) {
  var flight = routine.flight(12)
  first = pass * routine.size + Int(position) % routine.size
  match event {
    :drift => flight.change_drift(Flight().coarse + pass * day - day / 2, 1000)
    :jump => flight.jump(first, 300_000)
    :reset => flight.set_back(first, 4 * routine.spacing.seconds)
  }

  copies = Station { bias, is_early, heard: [true; 9] }.copies(flight, routine.size)
  expect fitted(flight.samples + copies) == fitted(flight.samples)
}
