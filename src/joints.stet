// How one run is joined to the next: by a corner or a bridge, or not at all.
part of runs

// What happened between one run's last packet and the next one's first.
pub type Joint =
  | reset
  | corner(Integer)  // The drift changed at this tick, so both lines are extended to it.
  | bridge(Line)     // The lines nearly meet, and this one joins their ends.
  | jump             // Nobody knows when, so the ticks between the runs are left without a time.

pub fn joint(earlier: Run, later: Run, criteria: Criteria) -> Joint {
  if is_reset(earlier, later, criteria.tolerance, criteria.clock.resolution()) { return :reset }
  if later.follows_jump { return :jump }
  if corner(earlier, later, criteria.tolerance) is some(tick) { return :corner(tick) }
  if bridge(earlier, later, criteria) is some(line) { return :bridge(line) }
  :jump
}

// The joint between the last run of one era and the first of a later one. The readings step back
// between them, which is a reset unless the line just goes on, as it does among scattered copies.
pub fn joint_between_eras(earlier: Run, later: Run, criteria: Criteria) -> Joint {
  goes_on = earlier.line.is_near(later.line, later.first_tick, 4 * criteria.tolerance)
  if goes_on { joint(earlier, later, criteria) } else { :reset }
}

// The lines may cross a little inside one of the runs, if the packets beyond that fit the other
// line.
fn corner(earlier: Run, later: Run, tolerance: Tolerance) -> Integer? {
  crossing = try earlier.line.crossing(later.line)
  tick = try to_tick(crossing)
  if tick < earlier.middle_tick() or later.middle_tick() <= tick { return none }
  fits = earlier.samples.all(sample => sample.tick <= tick or later.line.holds(sample, tolerance))
    and later.samples.all(sample => sample.tick > tick or earlier.line.holds(sample, tolerance))
  if fits { crossing } else { none }
}

// Each line may be off by the tolerance, so a step of up to twice that isn't evidence of a jump.
fn bridge(earlier: Run, later: Run, criteria: Criteria) -> Line? {
  ticks = [earlier.last_tick, later.first_tick]
  if not ticks.any(tick => earlier.line.is_near(later.line, tick, 2 * criteria.tolerance)) {
    return none
  }

  resolution = criteria.clock.resolution()
  from = try point_on(earlier.line, earlier.last_tick, resolution)
  to = try point_on(later.line, later.first_tick, resolution)
  criteria.clock_line(Sums.of([from, to]))
}

fn point_on(line: Line, tick: Tick, resolution: Resolution) -> Sample? {
  Sample { tick, time: try Instant.of(try line.time_at(tick, resolution).to_i128()) }
}

// Whether the clock counted some of the earlier run's ticks again before or during the later one.
fn is_reset(earlier: Run, later: Run, tolerance: Tolerance, resolution: Resolution) -> Bool {
  // Packets that are closer together than their errors can overlap a little with no reset.
  went_back = later.first_tick < earlier.last_tick
    and not earlier.line.is_near(later.line, later.first_tick, 2 * tolerance)

  // The clock may have started again from zero, and passed its old count before the next packet.
  zero_time = later.line.time_at(u128.zero, resolution)
  went_back or zero_time.compare(earlier.line.time_at(earlier.last_tick, resolution)) > 0
}
