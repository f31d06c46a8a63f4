// Whatever the bad packets are, the table has to be the one that the good packets give.
import random
import u128 { U128 }
import ./excursions
import ./fitting { fits, fitted, fitted_as_given }
import ./flights { Flight, day, microsecond, usual }
import ./mapping { Mapping }
import ./packets { Sample }
import ./utc { Calendar }

// How far a sample is from the table, in microseconds, if the table covers it.
fn miss(mapping: Mapping, sample: Sample) -> i128? {
  ((try mapping.convert(1, sample.tick)).time - sample.time).abs() / microsecond
}

// Two tables are furthest apart at the end of some segment, and that's where a gap starts.
fn expect_same_times(actual: Mapping, wanted: Mapping) {
  for segment in actual.segments + wanted.segments {
    for end in [segment.first, segment.last] {
      if wanted.convert(1, end.tick) is some(found) {
        expect fits(actual, Sample { tick: end.tick, time: found.time })
      }
    }
  }
}

type AnyPassSize = Int where 1 <= it <= 12

// A pass of fewer than `min_packets` is too short to show its own rate.
type PassSize = Int where 3 <= it <= 8

// The packets can't settle what happens at the very start or end of the data.
type InnerPass = Int where 1 <= it <= 5

type Aging = Int where 0 <= it <= 10
type Noise = Int where 0 <= it <= 50
type StrayError = Int where 10_500 <= it <= 5_000_000

// Eight daily passes, with a change of drift in the gap after one of them.
data Mission {
  sizes: [PassSize; 8],
  change_after: InnerPass,
  change_ppm: i8,
  aging: Aging,
  noise: Noise,
  seed: u64,
}

fn Mission.flight(self) -> Flight {
  var flight = Flight()
  for pass, size in @sizes {
    flight.send(size)
    flight.wait(day / 2 - size * 60)
    if pass == @change_after { flight.slow_ppm = @change_ppm }
    flight.wait(day / 2)
  }

  flight.age(@aging)
  flight.add_noise(@noise, @seed)
  flight
}

fn without(samples: [Sample], at: Int) -> List<Sample> { samples[..at] + samples[at + 1..] }

// If the packet is a stray, this returns the table that's fitted without it.
fn table_without_stray(samples: [Sample], at: Int) -> Mapping? {
  (previous, next) = (try samples.get(at - 1), try samples.get(at + 1))
  mapping = fitted(without(samples, at))
  is_stray =
    fits(mapping, previous) and fits(mapping, next) and (try miss(mapping, samples[at])) > 10_000
  if is_stray { mapping } else { none }
}

// Whether rule 8 of NOTES.md lets a stray count. Its other exceptions need a lone packet or a long
// mission, which these missions don't have.
fn is_excepted(samples: [Sample], at: Int, actual: Mapping, wanted: Mapping) -> Bool {
  good = without(samples, at)
  gives_better_table = fits(actual, samples[at])
    and flaws(actual, samples) <= flaws(wanted, good)
    and 2 * total_error(actual, samples) < total_error(wanted, good)
  outlasts_another_stray = [at - 1, at + 1].any(
    other => not fits(actual, samples[other]) and table_without_stray(samples, other) is not none
  )

  // Rule 9 removes good packets that it would keep without the stray.
  (kept_with, kept_without) =
    (excursions.remove(samples, usual, Calendar([])), excursions.remove(good, usual, Calendar([])))
  makes_others_look_bad = kept_without.any(sample => not kept_with.has(sample))

  gives_better_table or outlasts_another_stray or makes_others_look_bad
}

// A table is simpler if it has fewer segments, gaps and outliers. An outlier counts double.
fn flaws(mapping: Mapping, samples: [Sample]) -> Int {
  segments = mapping.segments[..]
  gaps =
    segments.count(segment => mapping.convert(1, U128 { low: segment.last.tick.low + 1 }) is none)
  segments.size + gaps + 2 * samples.count(sample => not fits(mapping, sample))
}

fn total_error(mapping: Mapping, samples: [Sample]) -> i128 {
  samples
    .filter(sample => fits(mapping, sample))
    .filter_map(
      sample => mapping.convert(1, sample.tick).map(found => (found.time - sample.time).abs())
    )
    .sum()
}

// Spoils each packet in turn by this many microseconds.
fn expect_no_stray_to_count(good: Flight, error: Int, has_exceptions: Bool = false) {
  for at in 1..good.samples.size - 1 {
    var flight = good
    flight.delay(at, error)
    samples = flight.samples
    wanted = table_without_stray(samples, at) else continue
    actual = fitted(samples)
    is_unmoved = actual.segments == wanted.segments
    if has_exceptions and not is_unmoved and is_excepted(samples, at, actual, wanted) { continue }

    expect not fits(actual, samples[at])
    expect_same_times(actual, wanted)
  }
}

test "a stray is an outlier wherever it falls, and doesn't move the table" (
  mission: Mission,
  error: StrayError,
  is_early: Bool,
) {
  expect_no_stray_to_count(
    mission.flight(),
    if is_early { -error } else { error },
    has_exceptions: true,
  )
}

// About one stray in 80,000 needs an exception. This keeps a change from making them common.
test "in ordinary missions, no stray needs an exception" {
  var rng = random.new(u64(each(0..40)))
  var sizes: [PassSize; 8] = [3; 8]
  for edit size in sizes { size = 3 + rng.below(6) }
  mission = Mission {
    sizes,
    change_after: 1 + rng.below(5),
    change_ppm: i8(rng.below(61) - 30),
    aging: rng.below(11),
    noise: rng.below(51),
    seed: u64(rng.below(1 << 32)),
  }

  expect_no_stray_to_count(mission.flight(), (10_500 << rng.below(9)) * [1, -1][rng.below(2)])
}

// Long runs found these. In each, a stray lands on a line that the change of drift gives.
test "a stray that counts is one of the rule's exceptions" {
  base = Mission { sizes: [3; 8], change_after: 1, change_ppm: 1, aging: 0, noise: 0, seed: 0 }
  late = Mission { ..base, change_after: 5, change_ppm: -3, aging: 5, noise: 8, seed: 44 }
  (mission, error) = each(
    (Mission { ..base, sizes: [4, 3, 3, 3, 3, 3, 3, 3], change_ppm: 2, aging: 1 }, 42_116),
    (Mission { ..base, sizes: [3, 7, 3, 3, 3, 6, 3, 8], aging: 7 }, 20_731),
    (Mission { ..base, sizes: [6, 3, 7, 3, 3, 6, 3, 3], change_ppm: 4, aging: 10 }, -297_473),
    (Mission { ..base, sizes: [3, 6, 3, 8, 3, 8, 3, 3], aging: 10 }, -14_212),
    (Mission { ..late, sizes: [3, 3, 3, 3, 3, 3, 5, 3] }, 128_957),
  )
  expect_no_stray_to_count(mission.flight(), error, has_exceptions: true)
}

test "a bad packet doesn't get the good one beside it removed in its place" {
  base = Mission { sizes: [3; 8], change_after: 4, change_ppm: -34, aging: 8, noise: 0, seed: 0 }
  quiet = Mission { ..base, change_after: 5, change_ppm: 1, aging: 1, noise: 1, seed: 8 }
  early = Mission { ..base, change_after: 1, change_ppm: 23, aging: 9, noise: 6 }
  (mission, error) = each(
    (base, 10_500),
    (Mission { ..base, sizes: [3, 3, 4, 8, 4, 3, 3, 3], change_ppm: -26 }, 165_415),
    (Mission { ..quiet, sizes: [3, 3, 3, 5, 5, 3, 3, 3] }, -42_226),
    (Mission { ..early, sizes: [3, 3, 4, 3, 3, 3, 5, 3] }, -14_955),
  )
  expect_no_stray_to_count(mission.flight(), error)
}

test "a good packet that's all that shows where the drift changed isn't a stray" {
  var flight = Flight()
  flight.send_pass(2)
  flight.send(1, apart: day / 2)
  flight.slow_ppm = 1
  flight.wait(day / 2)
  for size in [2, 1, 1, 1] { flight.send_pass(size) }
  mapping = fitted(flight.samples)
  expect flight.samples.all(sample => fits(mapping, sample))
}

test "an aging clock with no bad packets loses none" (
  sizes: [AnyPassSize; 12],
  noise: Noise,
  seed: u64,
) {
  var flight = Flight()
  for size in sizes { flight.send_pass(size) }
  flight.age(each(1, 10, 100, 1000))
  flight.add_noise(noise, seed)
  expect fitted(flight.samples).segments == fitted_as_given(flight.samples).segments
}

type BurstSize = Int where 1 <= it <= 16

// With the noise, this is still over twice the tolerance.
type BurstError = Int where 2400 <= it <= 2_000_000

// A second station's copies may be bad, in which case the good packets are there too.
type Fault = late | early | scattered | late_copies

test "packets that leave a line and return are outliers, and leave no gap" (
  sizes: [AnyPassSize; 10],
  start: u8,
  size: BurstSize,
  error: BurstError,
  fault: Fault,
  noise: Noise,
  seed: u64,
) {
  var flight = Flight()
  flight.slow_ppm = 3
  for pass in sizes { flight.send_pass(pass) }
  flight.add_noise(noise, seed)
  samples = flight.samples

  // The burst has twice as many on the line on each side.
  count = min(size, samples.size / 5)
  first = 2 * count + Int(start) % (samples.size - 5 * count + 1)
  for at in first..first + count {
    flight.delay(at, match fault {
      :late | :late_copies => error
      :early => -error
      :scattered => error * [1, -2, 3][at % 3]
    })
  }

  bad = flight.samples[first..first + count]
  good = if fault is :late_copies { samples } else { samples[..first] + samples[first + count..] }
  actual = fitted(good + bad)
  expect actual.segments.size == 1
  expect good.all(sample => fits(actual, sample)) and not bad.any(sample => fits(actual, sample))
}

test "six late passes aren't a change of drift because noise makes their lines cross" {
  var flight = Flight()
  flight.slow_ppm = 3
  for size in [11, 12, 1, 2, 2, 1, 2, 1, 11, 11] { flight.send_pass(size) }
  flight.add_noise(1, u64(each(15..25)))
  wanted = fitted(flight.samples[..22] + flight.samples[32..])
  late = each(4997, 50_000)
  for at in 22..32 { flight.delay(at, late) }
  expect fitted(flight.samples).segments == wanted.segments
}

test "a scattered burst isn't taken for a jump" {
  var flight = Flight()
  flight.slow_ppm = 3
  for size in [7, 3, 3, 1, 1, 1, 3, 7, 3, 1] { flight.send_pass(size) }
  wanted = fitted(flight.samples[..12] + flight.samples[18..])
  for at in 12..18 { flight.delay(at, 2400 * [1, -2, 3][at % 3]) }
  expect fitted(flight.samples).segments == wanted.segments
}

test "a good packet that looks bad beside a burst still counts as on the line" {
  var flight = Flight()
  for size in [5, 3, 1, 1, 1, 1, 1, 1, 1] { flight.send_pass(size) }
  wanted = fitted(flight.samples)
  for at in 6..9 { flight.delay(at, -2400) }
  expect fitted(flight.samples).segments == wanted.segments
}

test "a late station doesn't take over the table, wherever it joins in" {
  var flight = Flight()
  for pass in 0..7 {
    if pass == 4 { flight.slow_ppm = each(0, 1) }
    flight.send_pass(4)
  }

  good = copy flight.samples
  heard = each(1, 3, 6)
  late = each(5000, 20_000)
  for at in 4 * heard..4 * heard + 4 { flight.delay(at, late) }
  expect fitted(good + flight.samples[4 * heard..][..4]).segments == fitted(good).segments
}

test "a step that lasts loses no packet, wherever it falls in a pass" {
  var flight = Flight()
  for _ in 0..7 { flight.send_pass(5) }
  step = each(3000, -20_000, 500_000)
  for at in each(15..20)..35 { flight.delay(at, step) }
  flight.add_noise(20)
  mapping = fitted(flight.samples)
  expect mapping.segments.size == 2 and flight.samples.all(sample => fits(mapping, sample))
}

// Each mission has four months of daily passes. With no bad packets, the worst time is 1.1 ms
// wrong.
test "with one packet in twenty bad, an aging clock's times are still right" {
  var truth = Flight()
  truth.send(120 * 24, apart: 3600)
  truth.age(1)

  var flight = Flight(), rng = random.new(u64(each(0..100)))
  for _ in 0..120 { flight.send_pass(5) }
  flight.age(1)
  flight.add_noise(20, u64(rng.below(1 << 32)))
  for at in 0..flight.samples.size {
    if rng.below(20) == 0 {
      flight.delay(at, (3000 + rng.below(997_000)) * [1, -1][rng.below(2)])
    }
  }

  // A bad packet at either end leaves that end uncovered.
  mapping = fitted(flight.samples)
  expect truth.samples[24..118 * 24].all(hour => miss(mapping, hour) is some(off) and off <= 1200)
}

test "a burst of late passes isn't taken for a slight change of drift" {
  (sizes, first, count) =
    each(([1, 1, 2, 2, 1, 1, 1, 1, 1, 4], 6, 3), ([1, 1, 10, 1, 1, 1, 1, 1, 8, 5], 12, 6))
  var flight = Flight()
  for size in sizes { flight.send_pass(size) }
  flight.add_noise(each(0, 3), seed: 0)
  wanted = fitted(flight.samples[..first] + flight.samples[first + count..])
  for at in first..first + count { flight.delay(at, 2400) }
  expect fitted(flight.samples).segments == wanted.segments
}
