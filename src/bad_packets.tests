// Whatever the bad packets are, the table has to be the one that the good packets give.
import ./flights { Flight, day, microsecond, usual }
import ./layout
import ./mapping { Mapping }
import ./packets { Sample }
import ./utc { Calendar }

fn fitted(samples: [Sample]) -> Mapping { layout.fit(samples, usual, Calendar([])) }

// How far a sample is from the table, in microseconds, if the table covers it.
fn miss(mapping: Mapping, sample: Sample) -> i128? {
  ((try mapping.convert(1, sample.tick)).time - sample.time).abs() / microsecond
}

fn fits(mapping: Mapping, sample: Sample) -> Bool {
  miss(mapping, sample) is some(off) and off <= 1000
}

// Two tables are furthest apart at the end of some segment, and that's where a gap starts.
fn expect_same_times(actual: Mapping, wanted: Mapping) {
  for segment in actual.segments + wanted.segments {
    for end in [segment.first, segment.last] {
      if wanted.convert(1, end.tick) is some(found) {
        expect fits(actual, Sample { tick: end.tick, time: found.time })
      }
    }
  }
}

// A pass of fewer than `min_packets` is too short to show its own rate.
type PassSize = Int where 3 <= it <= 8

// The packets can't settle what happens at the very start or end of the data.
type InnerPass = Int where 1 <= it <= 5

type Aging = Int where 0 <= it <= 10
type Noise = Int where 0 <= it <= 50
type StrayError = Int where 10_500 <= it <= 5_000_000

// Eight daily passes, with a change of drift in the gap after one of them.
data Mission {
  sizes: [PassSize; 8],
  change_after: InnerPass,
  change_ppm: i8,
  aging: Aging,
  noise: Noise,
  seed: u64,
}

fn Mission.flight(self) -> Flight {
  var flight = Flight()
  for pass, size in @sizes {
    flight.send(size)
    flight.wait(day / 2 - size * 60)
    if pass == @change_after { flight.slow_ppm = @change_ppm }
    flight.wait(day / 2)
  }

  flight.age(@aging)
  flight.add_noise(@noise, @seed)
  flight
}

test "a stray is an outlier wherever it falls, and doesn't move the table" (
  mission: Mission,
  error: StrayError,
  is_early: Bool,
) {
  for at in 1..mission.sizes.sum() - 1 {
    var flight = mission.flight()
    flight.delay(at, if is_early { -error } else { error })
    samples = flight.samples
    wanted = fitted(samples[..at] + samples[at + 1..])
    is_stray = fits(wanted, samples[at - 1])
      and fits(wanted, samples[at + 1])
      and miss(wanted, samples[at]) is some(off)
      and off > 10_000
    if not is_stray { continue }

    actual = fitted(samples)
    expect not fits(actual, samples[at])
    expect_same_times(actual, wanted)
  }
}
