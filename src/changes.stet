// Finds sudden changes of drift. If three passes in a row lie on one line, the next three lie on
// another, and the lines cross in the gap between them, then the drift changed once, there.
part of runs

// `before` and `after` are the passes on each side of the gap, and their lines cross at `tick`.
type Change {
  before: Run,
  after: Run,
  tick: Tick,
  beside: List<Int>,  // the members that are in the two passes beside the gap
  leeway: i128,       // how far a table may be from the lines, and still follow them
}

// The change in the gap before the pass at `next`, if the passes show one.
fn Search.change(self, survey: Survey, next: Int) -> Change? {
  if @samples.size / 2 < @criteria.min_packets { return none }
  passes = survey.passes[..]
  if not [next - side_passes, next].all(start => @looks_straight(survey, start)) { return none }

  gap = F64(passes[next].first().time - passes[next - 1].last().time)
  before = try @side(survey, gap, next, count => passes[next - count..next])
  after = try @side(survey, gap, passes.size - next, count => passes[next..next + count])
  :corner(crossing) = joint(before, after, @criteria) else return none

  // If the passes only just lie on the lines, as when a clock ages fast, then the lines are
  // themselves a few tolerances wrong in the gap.
  tolerance = @criteria.tolerance
  is_close = before.is_within(tolerance / 2) and after.is_within(tolerance / 2)
  leeway = if is_close { 2 * tolerance } else { 4 * tolerance }
  beside =
    (before.members + after.members).filter(at => passes[next - 1].from <= at < passes[next].to)
  Change { before, after, tick: try to_tick(crossing), beside, leeway }
}

// A quick test of the three passes from `start` on, which any that lie on a line will pass.
fn Search.looks_straight(self, survey: Survey, start: Int) -> Bool {
  passes = survey.passes[start..]
  (first, last) = (survey.middle(passes[0]), survey.middle(passes[2]))
  is_straight(first, survey.middle(passes[1]), last, 2 * F64(@criteria.tolerance))
}

// The run on one side of a gap that's this long. `nearest` gives any number of the `available`
// passes there. Passes that are close together say little about a long gap, so the run has more of
// them if it can.
fn Search.side(self, survey: Survey, gap: F64, available: Int, nearest: fn(Int) -> [Pass]) -> Run? {
  var count = side_passes
  while count < available and not @is_enough(nearest(count), gap, survey.noise) { count += 1 }
  while count > side_passes {
    passes = nearest(count)
    if @straight_run(passes, survey.good_in(passes)) is some(run) { return run }
    count /= 2
  }

  fewest = nearest(side_passes)
  @straight_run(fewest, survey.good_in(fewest))
}

// Whether the passes span a fair share of the gap, or else are quiet enough for their line to cross
// it.
fn Search.is_enough(self, passes: [Pass], gap: F64, noise: F64) -> Bool {
  (from, to) = (passes[0].from, passes[passes.size - 1].to)
  length = F64(@samples[to - 1].time - @samples[from].time)
  slope_error = noise / (length * F64(to - from).sqrt())
  to - from >= @criteria.min_packets
    and (3 * length >= gap or 5 * slope_error * gap <= F64(@criteria.tolerance))
}

// The passes as one run, if they lie on a line, or if those of their samples that are `good` do.
fn Search.straight_run(self, passes: [Pass], good: [Int]) -> Run? {
  (from, to) = (passes[0].from, passes[passes.size - 1].to)
  whole = try @run(positions(from, to))
  if whole.is_within(@criteria.tolerance) { return whole }

  good_run = try @run(good)
  line = try (@line_holding(good_run) else @line_missing_one(good_run, passes))
  Run { ..try @run(@held_by(line, from, to)), line }
}

// A bad packet at the edge of a pass can tilt a run toward itself, and so be taken for good.
fn Search.line_missing_one(self, good: Run, passes: [Pass]) -> Line? {
  worst = try good.members.max_by(at => good.line.error(@samples[at]).abs())
  if passes.any(pass => pass.has(worst) and good.count_in(pass) == 1) { return none }
  line = try @line_holding(try @run(good.members.filter(at => at != worst)))
  if line.holds(@samples[worst], 2 * @criteria.tolerance) { none } else { line }
}

// A line that holds all of a run's samples, if there is one.
fn Search.line_holding(self, run: Run) -> Line? {
  if run.is_within(@criteria.tolerance) { return run.line }
  line = try @criteria.clock_line(try minimax.sums(run.samples, run.line))
  if run.members.all(at => @holds(line, at)) { line } else { none }
}

fn Run.count_in(self, pass: Pass) -> Int { @members.count(at => pass.has(at)) }

fn Run.is_within(self, limit: i128) -> Bool { @samples.all(sample => @line.holds(sample, limit)) }

// A short pass near a change of drift is off the chord between its neighbors, so it can be taken
// for bad packets. Of the passes that have no sample `kept`, this returns the samples that lie on
// such a change's lines. Both lists are in the order they were sent.
pub fn wrongly_removed(samples: [Sample], kept: [Sample], criteria: Criteria) -> List<Sample> {
  removed = removed_passes(samples, kept)
  if removed.is_empty() { return [] }

  search = Search(kept + removed.keys(), criteria)
  survey = search.survey([])
  var on_lines = Set<Sample>()
  for next in side_passes..=survey.passes.size - side_passes {
    // An outermost pass isn't reason enough, since even a stray can lie on a line with two others.
    inner = survey.passes[next - side_passes + 1..next + side_passes - 1]
    if not inner.any(pass => removed.has(pass.first())) { continue }
    change = search.change(survey, next) else continue
    if not search.could_be_excursion(change, kept, removed) {
      on_lines.extend(change.before.samples + change.after.samples)
    }
  }

  removed.intersection(on_lines).keys()
}

fn removed_passes(samples: [Sample], kept: [Sample]) -> Set<Sample> {
  var removed = Set<Sample>()
  for pass in find_passes(samples) {
    next = kept.get(first_from(kept, pass.first().time))
    if next is some(sample) and sample.time <= pass.last().time { continue }
    removed.extend(pass.samples)
  }

  removed
}

// Passes that are a few tolerances late can look like a slight change. So they stay outliers if
// they're that close to the chord across them, and both sides are that close to one line. If
// they're right on the chord, they aren't late.
fn Search.could_be_excursion(self, change: Change, kept: [Sample], removed: Set<Sample>) -> Bool {
  limit = 5 * @criteria.tolerance
  both = @run(change.before.members + change.after.members) else return false

  // Noise can make the two halves of a long late burst cross.
  if both.is_within(@criteria.tolerance) and both.samples.all(sample => removed.has(sample)) {
    return true
  }

  doubted = both.samples.filter(sample => removed.has(sample))
  both.is_within(limit)
    and doubted.all(sample => is_near_chord(sample, kept, limit))
    and not doubted.all(sample => is_near_chord(sample, kept, @criteria.tolerance))
}

// Whether a sample is near the chord between the kept ones on each side of it.
fn is_near_chord(sample: Sample, kept: [Sample], limit: i128) -> Bool {
  next = first_from(kept, sample.time)
  0 < next < kept.size and is_straight(kept[next - 1], sample, kept[next], F64(limit))
}
