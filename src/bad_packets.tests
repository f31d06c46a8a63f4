// Whatever the bad packets are, the table has to be the one that the good packets give.
import arrays
import ./flights { Flight, day, microsecond, usual }
import ./layout
import ./mapping { Mapping }
import ./packets { Sample }
import ./utc { Calendar }

fn fitted(samples: [Sample]) -> Mapping { layout.fit(samples, usual, Calendar([])) }

// How far a sample is from the table, in microseconds, if the table covers it.
fn miss(mapping: Mapping, sample: Sample) -> i128? {
  ((try mapping.convert(1, sample.tick)).time - sample.time).abs() / microsecond
}

fn fits(mapping: Mapping, sample: Sample) -> Bool {
  miss(mapping, sample) is some(off) and off <= 1000
}

// Two tables are furthest apart at the end of some segment, and that's where a gap starts.
fn expect_same_times(actual: Mapping, wanted: Mapping) {
  for segment in actual.segments + wanted.segments {
    for end in [segment.first, segment.last] {
      if wanted.convert(1, end.tick) is some(found) {
        expect fits(actual, Sample { tick: end.tick, time: found.time })
      }
    }
  }
}

type AnyPassSize = Int where 1 <= it <= 12

// A pass of fewer than `min_packets` is too short to show its own rate.
type PassSize = Int where 3 <= it <= 8

// The packets can't settle what happens at the very start or end of the data.
type InnerPass = Int where 1 <= it <= 5

type Aging = Int where 0 <= it <= 10
type Noise = Int where 0 <= it <= 50
type StrayError = Int where 10_500 <= it <= 5_000_000

// Eight daily passes, with a change of drift in the gap after one of them.
data Mission {
  sizes: [PassSize; 8],
  change_after: InnerPass,
  change_ppm: i8,
  aging: Aging,
  noise: Noise,
  seed: u64,
}

fn Mission.flight(self) -> Flight {
  var flight = Flight()
  for pass, size in @sizes {
    flight.send(size)
    flight.wait(day / 2 - size * 60)
    if pass == @change_after { flight.slow_ppm = @change_ppm }
    flight.wait(day / 2)
  }

  flight.age(@aging)
  flight.add_noise(@noise, @seed)
  flight
}

// Spoils each packet in turn by this many microseconds.
fn expect_no_stray_to_count(good: Flight, error: Int) {
  for at in 1..good.samples.size - 1 {
    var flight = good
    flight.delay(at, error)
    samples = flight.samples
    wanted = fitted(samples[..at] + samples[at + 1..])
    is_stray = fits(wanted, samples[at - 1])
      and fits(wanted, samples[at + 1])
      and miss(wanted, samples[at]) is some(off)
      and off > 10_000
    if not is_stray { continue }

    actual = fitted(samples)
    expect not fits(actual, samples[at])
    expect_same_times(actual, wanted)
  }
}

test "a stray is an outlier wherever it falls, and doesn't move the table" (
  mission: Mission,
  error: StrayError,
  is_early: Bool,
) {
  expect_no_stray_to_count(mission.flight(), if is_early { -error } else { error })
}

test "a bad packet doesn't get the good one beside it removed in its place" {
  (sizes, change_after, change_ppm, aging, noise, seed, error) = each(
    ([3, 3, 3, 3, 3, 3, 3, 3], 4, -34, 8, 0, 0, 10_500),
    ([3, 3, 4, 8, 4, 3, 3, 3], 4, -26, 8, 0, 0, 165_415),
    ([3, 3, 3, 5, 5, 3, 3, 3], 5, 1, 1, 1, 8, -42_226),
    ([3, 3, 4, 3, 3, 3, 5, 3], 1, 23, 9, 6, 0, -14_955),
  )
  mission = Mission {
    sizes: arrays.map(sizes, size => PassSize(size)),
    change_after,
    change_ppm: i8(change_ppm),
    aging,
    noise,
    seed: u64(seed),
  }

  expect_no_stray_to_count(mission.flight(), error)
}

test "a good packet that's all that shows where the drift changed isn't a stray" {
  var flight = Flight()
  flight.send_pass(2)
  flight.send(1, apart: day / 2)
  flight.slow_ppm = 1
  flight.wait(day / 2)
  for size in [2, 1, 1, 1] { flight.send_pass(size) }
  mapping = fitted(flight.samples)
  expect flight.samples.all(sample => fits(mapping, sample))
}

test "an aging clock with no bad packets loses none" (
  sizes: [AnyPassSize; 12],
  noise: Noise,
  seed: u64,
) {
  var flight = Flight()
  for size in sizes { flight.send_pass(size) }
  flight.age(each(1, 10, 100, 1000))
  flight.add_noise(noise, seed)
  expect fitted(flight.samples).segments
    == layout.fit_as_given(flight.samples, usual, Calendar([])).segments
}
