// Quick ways to compare a sample with those around it. They round, so they only point to packets
// that may be bad. An exact line has the last word, and no time in a table comes from them.
import ./clock { SpacecraftClock, Tick }
import ./packets { Sample }
import ./seconds

// The straight line through two samples, which costs far less than a least-squares line.
pub type Chord { start: Sample, rate: F64 }

// Returns none if the samples have the same tick.
pub fn Chord.through(start: Sample, end: Sample) -> Chord? {
  if start.tick == end.tick { return none }
  Chord { start, rate: F64(end.time - start.time) / ticks_from(start.tick, end.tick) }
}

// The line through a sample, if the clock kept perfect time.
pub fn Chord.nominal(start: Sample, clock: SpacecraftClock) -> Chord {
  Chord { start, rate: F64(seconds.second) / F64(clock.subticks_per_second) }
}

// The parallel line through another sample.
pub fn Chord.moved_to(self, start: Sample) -> Chord { Chord { ..self, start } }

pub fn Chord.has_rate_near(self, other: Chord, share: F64) -> Bool {
  (@rate / other.rate - 1).abs() <= share
}

// The subtraction is exact, so large counts lose nothing.
pub fn ticks_from(from: Tick, to: Tick) -> F64 {
  count = to.checked_sub(from) else return -ticks_from(to, from)
  F64(count.high) * F64(2).powi(64) + F64(count.low)
}

// How much later the sample is than the chord.
pub fn Chord.error(self, sample: Sample) -> F64 {
  F64(sample.time - @start.time) - @rate * ticks_from(@start.tick, sample.tick)
}

pub fn Chord.holds(self, sample: Sample, limit: F64) -> Bool { @error(sample).abs() <= limit }

pub fn is_straight(first: Sample, middle: Sample, last: Sample, limit: F64) -> Bool {
  Chord.through(first, last) is some(chord) and chord.holds(middle, limit)
}

// Roughly how wrong a typical sample is. Aging puts each one off the chord between its neighbors
// too, but by about as much as the last, so this goes by the differences.
pub fn noise(samples: [Sample]) -> F64 {
  var differences = List<F64>(), last_error = 0.0
  for at in 1..samples.size - 1 {
    error = Chord.through(samples[at - 1], samples[at + 1])?.error(samples[at]) else continue
    differences.push((error - last_error).abs())
    last_error = error
  }

  differences.sort_by(difference => difference)
  (differences.get(differences.size / 2) else 0.0) / 2
}

// The samples before or after some moment, in the order they were sent.
pub type Side { pub readonly samples: [Sample], is_earlier: Bool }

pub fn Side.earlier(samples: [Sample]) -> Side { Side { samples, is_earlier: true } }
pub fn Side.later(samples: [Sample]) -> Side { Side { samples, is_earlier: false } }

// Counts outward, so that sample 0 is the nearest.
pub fn Side.get(self, at: Int) -> Sample? {
  @samples.get(if @is_earlier { @samples.size - 1 - at } else { at })
}

pub fn Side.nearest(self, count: Size) -> [Sample] {
  if @is_earlier { @samples.last_items(count) } else { @samples.first_items(count) }
}

// How many samples were sent within `length` of the nearest one.
pub fn Side.count_within(self, length: i128) -> Size {
  nearest = @get(0) else return 0
  if @is_earlier {
    @samples.size - @samples.partition_point(sample => nearest.time - sample.time > length)
  } else {
    @samples.partition_point(sample => sample.time - nearest.time <= length)
  }
}

// Where this side is heading. One pass says little about the next, so the chord reaches back at
// least half as far as the sample is. Returns none if the samples run out before that.
pub fn Side.trend(self, toward: Sample) -> Chord? {
  nearest = try @get(0)
  Chord.through(nearest, try @get(@count_within((toward.time - nearest.time).abs() / 2)))
}

// How far a sample is from where this side is heading.
pub fn Side.surprise(self, sample: Sample) -> F64 {
  @trend(sample)?.error(sample).abs() else F64.infinity()
}

// A sample, and those that it's to be judged by.
pub data Place { earlier: Side, sample: Sample, later: Side }

pub fn Place.of(earlier: [Sample], sample: Sample, later: [Sample]) -> Place {
  Place { earlier: Side.earlier(earlier), sample, later: Side.later(later) }
}

pub fn Place.surprise(self) -> F64 { min(@earlier.surprise(@sample), @later.surprise(@sample)) }

// Whether the sample is on the parabola that both sides follow, as an aging clock's packets are.
pub fn Place.is_on_curve(self, limit: F64) -> Bool {
  (some(previous), some(next)) = (@earlier.get(0), @later.get(0)) else return false
  chord = Chord.through(previous, next) else return false
  gap: i128 = next.time - previous.time

  // It takes two witnesses on a side to tell a curve from a corner.
  witnesses = [@earlier, @later].flat_map(
    side => [gap / 4, gap].filter_map(length => side.get(side.count_within(length)))
  )
  witnesses.size >= 2 and witnesses.all(witness => {
    curvature = chord.error(witness) / bow(previous, next, witness)
    (chord.error(@sample) - curvature * bow(previous, next, @sample)).abs() <= limit
  })
}

// How far a parabola through two samples is from their chord, apart from a constant factor.
fn bow(start: Sample, end: Sample, at: Sample) -> F64 {
  ticks_from(start.tick, at.tick) * ticks_from(end.tick, at.tick)
}
