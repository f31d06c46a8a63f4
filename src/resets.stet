// Finds resets inside a pass: the readings step back, and the clock then counts on along the later
// packet's line. They're found first, since the few packets beside one can look bad or tilt a run.
// A reset between two passes is left for the runs to show.
part evidence

import ./neighbors { Chord, Side }
import ./packets { Sample, spread }
import ./passes { Pass, find_passes, side_passes }
import ./runs { Criteria }
import ./utc { Instant }

// `start` is when the first packet after it was sent. `sides` has some of the packets that lie on
// the earlier line, and some on the later.
pub data Reset { start: Instant, sides: [List<Sample>; 2] }

// The samples are in the order they were sent, and so are the resets.
pub fn find(samples: [Sample], criteria: Criteria) -> List<Reset> {
  passes = find_passes(samples)
  var found = List<Reset>()
  for number, pass in passes {
    for first in 1..pass.samples.size {
      // One bad packet may lie between the two sides.
      for last in reverse max(0, first - 2)..first {
        if found.last() is some(reset) and pass.samples[last].time < reset.start { break }
        step = Step.between(pass, last, first, criteria) else continue
        (behind, ahead) =
          (passes[..number].last_items(side_passes), passes[number + 1..].first_items(side_passes))
        earlier = behind.reversed().map(other => Side.earlier(other.samples))
        later = ahead.map(other => Side.later(other.samples))
        before = Flank.of([step.earlier] + earlier, criteria)
        after = Flank.of([step.later] + later, criteria)
        sides = step.sides_of_reset(before, after, criteria) else continue
        found.push(Reset { start: pass.samples[first].time, sides })
      }
    }
  }

  found
}

// A place in a pass where the reading doesn't rise. `size` is how much time the clock seems to
// lose, by the `nominal` line of the packet before it.
type Step { earlier: Side, skipped: [Sample], later: Side, nominal: Chord, size: F64 }

// A packet is plainly on one side's line if it's within a quarter of the step. That's as wide a
// margin as leaves half of the step to neither line. It's a share, and not some tolerances, since a
// line at the nominal rate drifts away from good packets.
fn margin(step_size: F64) -> F64 { step_size / 4 }

// How many packets on each side get a quick look, before any line is fitted.
const glance = 4

// How many get a second look. It's enough that scattered copies seldom line up by chance, and few
// enough to count at every step.
const long_look = 8 * glance

// A clock that's further than this from its nominal rate is left to the runs. Scattered packets
// would lie on some such line.
const max_rate_error = 0.01

// Returns none if the nearest packets show that the step doesn't last, as most bad packets' and
// copies' don't.
fn Step.between(pass: Pass, from: Int, to: Int, criteria: Criteria) -> Step? {
  (last, skipped, first) = (pass.samples[from], pass.samples[from + 1..to], pass.samples[to])
  if first.tick > last.tick { return none }

  // Three copies in a row are just three stations.
  if skipped.any(sample => last.tick == sample.tick and sample.tick == first.tick) { return none }

  nominal = Chord.nominal(last, criteria.clock)
  size = nominal.error(first)

  // A step this small may only be noise.
  near = margin(size)
  if near <= F64(criteria.tolerance) { return none }

  (earlier, later) = (Side.earlier(pass.samples[..=from]), Side.later(pass.samples[to..]))
  for (side, own, other) in [(earlier, last, first), (later, first, last)] {
    nearest = side.nearest(glance)
    goes_on =
      nearest.any(sample => sample.tick != own.tick and nominal.moved_to(own).holds(sample, near))
    crosses = nearest.any(sample => nominal.moved_to(other).holds(sample, near))
    recurs = nearest
      .chunks_by(sample => sample.tick)
      .any(copies => (F64(spread(copies)) - size).abs() <= near)
    if crosses or recurs or (nearest.size == glance and not goes_on) { return none }
  }

  // A few of many scattered copies may line up, but then the good packets among them don't step.
  // A packet is astray if it's nearer to the other side's line than to its own.
  (behind, ahead) = (earlier.nearest(long_look), later.nearest(long_look))
  astray = behind.count(sample => nominal.error(sample) > size / 2)
    + ahead.count(sample => nominal.error(sample) < size / 2)

  // A real reset may have bad packets near it, so a few are allowed, or up to one in eight. That's
  // well below the half or so that are astray where copies alternate with good packets.
  if astray > max(glance, (behind.size + ahead.size) / 8) { return none }

  Step { earlier, skipped, later, nominal, size }
}

// `pass` counts outward from the step's own, which is 0.
type Witness { sample: Sample, pass: Int }

// Packets on one side of a step, from the nearest outward.
type Flank { witnesses: List<Witness> }

// The middle of a long pass is thinned out, to stay quick. Both ends are kept whole, since a side's
// own packets are counted there. Each has twice `min_packets`, in case half are copies or bad.
fn Flank.of(passes: [Side], criteria: Criteria) -> Flank {
  var witnesses = List<Witness>()
  for pass, side in passes {
    end_size = 2 * min(criteria.min_packets, side.samples.size)
    far_end = side.samples.size - end_size
    var at = 0
    while side.get(at) is some(sample) {
      witnesses.push(Witness { sample, pass })

      // Each stride is half of the way already come from the near end. So the witnesses grow only
      // with the logarithm of the pass's size, and are densest near the step.
      stride = (at - end_size) / 2
      at = max(at + 1, min(at + stride, far_end))
    }
  }

  Flank { witnesses }
}

fn Flank.nearest(self) -> Sample { @witnesses[0].sample }

// The line through the nearest packet that's parallel to `slope`.
fn Flank.line(self, slope: Chord) -> Chord { slope.moved_to(@nearest()) }

fn Flank.on(self, line: Chord, limit: F64) -> Flank {
  Flank { witnesses: @witnesses.filter(witness => line.holds(witness.sample, limit)) }
}

fn Flank.other_passes(self) -> Int { @witnesses.chunks_by(witness => witness.pass).size - 1 }

fn Flank.in_pass(self) -> List<Sample> {
  @witnesses.filter(witness => witness.pass == 0).map(witness => witness.sample)
}

// If the step is a reset, this returns the packets on each side that show it.
fn Step.sides_of_reset(
  self,
  before: Flank,
  after: Flank,
  criteria: Criteria,
) -> [List<Sample>; 2]? {
  tolerance = F64(criteria.tolerance)
  near = min(8 * tolerance, margin(@size))
  slope = try @best_slope(before, after, near)

  // If the step dwarfs it, a side may bend a little, as it may at a jump.
  limit = max(near, @size / 100)
  (old_line, new_line) = (before.line(slope), after.line(slope))
  if not (before.on(new_line, limit).witnesses + after.on(old_line, limit).witnesses).is_empty() {
    return none
  }

  // A good packet isn't to be skipped. The step beside it is judged in its turn.
  if @skipped.any(sample => old_line.holds(sample, near) or new_line.holds(sample, near)) {
    return none
  }

  (earlier, later) = (before.on(old_line, limit), after.on(new_line, limit))
  evidence = Evidence { before, after, earlier, later, min_packets: criteria.min_packets }
  if not evidence.is_enough() or Repeat.of(evidence, @skipped.size).could_be_copies() {
    return none
  }

  [earlier.good(old_line, tolerance), later.good(new_line, tolerance)]
}

// The clock's rate isn't known yet. This tries chords from the step to each pass, for the one that
// puts the most packets on the two lines.
fn Step.best_slope(self, before: Flank, after: Flank, near: F64) -> Chord? {
  var slopes = List<Chord>()
  for flank in [before, after] {
    for pass in flank.witnesses.chunks_by(witness => witness.pass) {
      for end in [min(2, pass.size - 1), pass.size / 2, pass.size - 1].map(at => pass[at]) {
        slopes.append(
          [before.nearest(), after.nearest()].filter_map(start => Chord.through(start, end.sample))
        )
      }
    }
  }

  slopes.retain(slope => slope.has_rate_near(@nominal, max_rate_error))

  // Like resets in other passes can suit a wrong slope. So the nearest packets come first, though
  // one may be bad.
  try slopes.min_by(slope => {
    missed = before.count_missed(after, slope, near) + after.count_missed(before, slope, near)
    (max(1, missed), before.misfit(after, slope, near) + after.misfit(before, slope, near))
  })
}

// How many of the pass's nearest packets are on neither side's line.
fn Flank.count_missed(self, other: Flank, slope: Chord, near: F64) -> Int {
  lines = [@line(slope), other.line(slope)]
  @witnesses.first_items(glance)
    .count(witness => witness.pass == 0 and not lines.any(line => line.holds(witness.sample, near)))
}

// How badly a slope suits this side. No packet counts for more than `near`, so that a bad one can't
// decide. One on the other side's line may be another station's, so it counts for less. But it has
// to count for something, or a slope that puts good packets on the wrong line would do as well as
// the right one. A third is a compromise between the two, and isn't derived from anything.
fn Flank.misfit(self, other: Flank, slope: Chord, near: F64) -> F64 {
  (own, others) = (@line(slope), other.line(slope))
  @witnesses.sum(witness => {
    (off_own, off_other) = (own.error(witness.sample).abs(), others.error(witness.sample).abs())
    min(near, min(off_own, off_other + near / 3))
  })
}

// The packets that agree with the median one, since the nearest may itself be a little off.
fn Flank.good(self, line: Chord, tolerance: F64) -> List<Sample> {
  samples = @witnesses.map(witness => witness.sample).sorted_by(sample => line.error(sample))
  middle = line.moved_to(samples[samples.size / 2])
  samples.filter(sample => middle.holds(sample, 2 * tolerance))
}
