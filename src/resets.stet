// Finds resets inside a pass: the readings step back, and the clock then counts on along the later
// packet's line. They're found first, since the few packets beside one can look bad or tilt a run.
// A reset between two passes is left for the runs to show.
import ./neighbors { Chord, Side }
import ./packets { Sample }
import ./runs { Criteria, pass_ranges, side_passes }
import ./utc { Instant }

// `start` is when the first packet after it was sent. `sides` has some of the packets that lie on
// the earlier line, and some on the later.
pub data Reset { start: Instant, sides: [List<Sample>; 2] }

// The samples are in the order they were sent, and so are the resets.
pub fn find(samples: [Sample], criteria: Criteria) -> List<Reset> {
  passes = pass_ranges(samples).map(((from, to)) => samples[from..to])
  var found = List<Reset>()
  for number, pass in passes {
    for first in 1..pass.size {
      // One bad packet may lie between the two sides.
      for last in reverse max(0, first - 2)..first {
        if found.last() is some(reset) and pass[last].time < reset.start { break }
        step = Step.between(pass[..=last], pass[first..], criteria) else continue
        before = Flank.of(
          step.earlier,
          passes[..number].last_items(side_passes).reversed().map(Side.earlier),
        )
        after = Flank.of(step.later, passes[number + 1..].first_items(side_passes).map(Side.later))
        sides = step.sides_of_reset(before, after, criteria) else continue
        found.push(Reset { start: pass[first].time, sides })
      }
    }
  }

  found
}

// A place in a pass where the reading doesn't rise. `size` is how much time the clock seems to
// lose, by the `nominal` line of the packet before it.
type Step { earlier: Side, later: Side, nominal: Chord, size: F64 }

// How many packets on each side get a quick look, before any line is fitted.
const glance = 4

// Returns none if the nearest packets show that the step doesn't last, as most bad packets' and
// copies' don't.
fn Step.between(before: [Sample], after: [Sample], criteria: Criteria) -> Step? {
  (last, first) = (before[before.size - 1], after[0])
  if first.tick > last.tick { return none }
  nominal = Chord.nominal(last, criteria.clock)
  size = nominal.error(first)
  if size <= 4 * F64(criteria.tolerance) { return none }

  (earlier, later) = (Side.earlier(before), Side.later(after))
  for (side, own, other) in [(earlier, last, first), (later, first, last)] {
    nearest = side.nearest(glance)
    goes_on = nearest.any(
      sample => sample.tick != own.tick and nominal.moved_to(own).holds(sample, size / 4)
    )
    crosses = nearest.any(sample => nominal.moved_to(other).holds(sample, size / 4))
    if crosses or (nearest.size == glance and not goes_on) { return none }
  }

  Step { earlier, later, nominal, size }
}

// `pass` counts outward from the step's own, which is 0.
type Witness { sample: Sample, pass: Int }

// Packets on one side of a step, from the nearest outward. They thin out, so that a long pass is
// quick.
type Flank { witnesses: List<Witness> }

fn Flank.of(own: Side, others: [Side]) -> Flank {
  var witnesses = List<Witness>()
  for pass, side in [own] + others {
    var at = 0
    while at < side.samples.size {
      witnesses.push(Witness { sample: side.get(at) else panic("it's in the pass"), pass })
      at = max(at + 1, min(at + at / 2, side.samples.size - 1))
    }
  }

  Flank { witnesses }
}

fn Flank.nearest(self) -> Sample { @witnesses[0].sample }

// The line through the nearest packet that's parallel to `slope`.
fn Flank.line(self, slope: Chord) -> Chord { slope.moved_to(@nearest()) }

fn Flank.on(self, line: Chord, limit: F64) -> Flank {
  Flank { witnesses: @witnesses.filter(witness => line.holds(witness.sample, limit)) }
}

fn Flank.in_pass(self) -> List<Sample> {
  @witnesses.filter(witness => witness.pass == 0).map(witness => witness.sample)
}

// If the step is a reset, this returns the packets on each side that show it.
fn Step.sides_of_reset(
  self,
  before: Flank,
  after: Flank,
  criteria: Criteria,
) -> [List<Sample>; 2]? {
  tolerance = F64(criteria.tolerance)
  near = min(8 * tolerance, @size / 4)
  slope = try best_slope(before, after, near)

  // If the step dwarfs it, a side may bend a little, as it may at a jump.
  limit = max(near, @size / 100)
  (old_line, new_line) = (before.line(slope), after.line(slope))
  if not (before.on(new_line, limit).witnesses + after.on(old_line, limit).witnesses).is_empty() {
    return none
  }

  (earlier, later) = (before.on(old_line, limit), after.on(new_line, limit))
  if not is_enough(earlier, later, criteria.min_packets)
      or could_be_copies(earlier, later, criteria.min_packets) {
    return none
  }

  [earlier.good(old_line, tolerance), later.good(new_line, tolerance)]
}

// The clock's rate isn't known yet. This tries chords from the step to each pass, for the one that
// puts the most packets on the two lines.
fn best_slope(before: Flank, after: Flank, near: F64) -> Chord? {
  var slopes = List<Chord>()
  for flank in [before, after] {
    for pass in flank.witnesses.chunks_by(witness => witness.pass) {
      for end in [pass[pass.size / 2], pass[pass.size - 1]] {
        slopes.append(
          [before.nearest(), after.nearest()].filter_map(start => Chord.through(start, end.sample))
        )
      }
    }
  }

  try slopes.min_by(slope => before.misfit(after, slope, near) + after.misfit(before, slope, near))
}

// A packet on the other side's line counts for half, since it's another station's or a bad one.
fn Flank.misfit(self, other: Flank, slope: Chord, near: F64) -> F64 {
  (own, others) = (@line(slope), other.line(slope))
  @witnesses.sum(
    witness => min(
      near,
      min(own.error(witness.sample).abs(), others.error(witness.sample).abs() + near / 2),
    )
  )
}

// Each side needs `min_packets` readings. Any one packet lies on a line with another pass, so it
// takes two more to vouch for a packet that's alone.
fn is_enough(earlier: Flank, later: Flank, min_packets: Int) -> Bool {
  other_passes =
    [earlier, later].sum(flank => Set.of(flank.witnesses.map(witness => witness.pass)).size - 1)
  [earlier, later].all(
    flank => Set.of(flank.witnesses.map(witness => witness.sample.tick)).size >= min_packets
      and (other_passes >= 2 or flank.spacing() is not none)
  )
}

// The time from the nearest packet to the next reading, if the pass has one.
fn Flank.spacing(self) -> i128? {
  packets = @in_pass()
  next = try packets.first_where(sample => sample.tick != @nearest().tick)
  (next.time - @nearest().time).abs()
}

// A station that's off by more than a pass lasts gives the pass's readings again, usually after a
// pause.
fn could_be_copies(earlier: Flank, later: Flank, min_packets: Int) -> Bool {
  (only_earlier, only_later) = (earlier.beyond(later), later.beyond(earlier))
  is_paused = [earlier, later].filter_map(flank => flank.spacing()).max() is some(spacing)
    and later.nearest().time - earlier.nearest().time > 2 * spacing
  is_whole_pass = later.nearest().tick < earlier.nearest().tick
    and (only_earlier + only_later).all(witness => witness.pass > 0)
  if only_later.size < min_packets - 1 { return true }
  if only_earlier.size < min_packets - 1 {
    is_paused or is_whole_pass
  } else {
    is_paused and is_whole_pass
  }
}

// The packets that can't be copies of the other side's, since they're outside its readings or in
// another pass.
fn Flank.beyond(self, other: Flank) -> List<Witness> {
  ticks = other.in_pass().map(sample => sample.tick)
  @witnesses.filter(
    witness => witness.pass > 0
      or ticks.all(tick => tick < witness.sample.tick)
      or ticks.all(tick => tick > witness.sample.tick)
  )
}

// The packets that agree with the median one, since the nearest may itself be a little off.
fn Flank.good(self, line: Chord, tolerance: F64) -> List<Sample> {
  samples = @witnesses.map(witness => witness.sample).sorted_by(sample => line.error(sample))
  middle = line.moved_to(samples[samples.size / 2])
  samples.filter(sample => middle.holds(sample, 2 * tolerance))
}
