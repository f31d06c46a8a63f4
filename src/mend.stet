// Mends the runs around sudden changes of drift. A run that starts in the last pass before a change
// takes in the first pass after it, and so cuts the corner, although every packet fits.
part of runs

// Runs that already follow a change are left alone, since a longer run has the better line.
fn Search.mend(self, take runs: List<Run>, survey: Survey) -> List<Run> {
  passes = survey.passes[..]

  // Runs are moved over as they're needed, so that mending never shifts a long list.
  var reached = List<Run>(), ahead = runs
  ahead.reverse()
  for next in side_passes..=passes.size - side_passes {
    around = passes[next - side_passes..next + side_passes]
    move_runs(edit ahead, edit reached, until: around[around.size - 1].to)
    if @is_plain(reached, survey, around) { continue }
    change = @change(survey, next) else continue
    move_runs(edit ahead, edit reached, until: change.after.end())
    if not @needs_mending(reached, change) or @drops_good_packet(change, survey, next) { continue }

    // An earlier change keeps its gap, and the first packet after that.
    if @undone_by(change.before, survey, next)?.after.start() is some(kept)
        and @past(kept, reached, change) is some(before) {
      @splice(edit reached, Change { ..change, before }, from: kept + 1, may_extend: false)
    } else {
      @splice(edit reached, change, from: change.before.start(), may_extend: true)
    }
  }

  move_runs(edit ahead, edit reached, until: @samples.size)
  reached
}

fn move_runs(edit ahead: List<Run>, edit reached: List<Run>, until: Int) {
  while ahead.last() is some(next) and next.start() < until {
    reached.push(ahead.pop() else panic("it has a last run"))
  }
}

// The run that starts at or before a position, and ends after it.
fn run_around(runs: [Run], at: Int) -> read Run? {
  run = try runs.get(runs.partition_point(run => run.end() <= at))
  if run.start() <= at { run } else { none }
}

// Whether it's plain that the gap in the middle of these passes needs no mending. Fitting lines to
// the sides of every gap would be slow.
fn Search.is_plain(self, runs: [Run], survey: Survey, passes: [Pass]) -> Bool {
  (previous, next) = (passes[side_passes - 1], passes[side_passes])
  run = run_around(runs, previous.from) else return false
  near = 2 * @criteria.tolerance

  // One line isn't a change, even if noise makes a few of its packets outliers.
  if run.start() < passes[0].to and passes[passes.size - 1].from < run.end() {
    return [previous, next].all(pass => run.line.holds(survey.middle(pass), near))
  }

  // There's no corner to cut if each side was heading for the other.
  (before, after) = (@samples[..next.from], @samples[next.from..])
  survey.is_all_in_runs(previous)
    and survey.is_all_in_runs(next)
    and Side.earlier(before).surprise(after[0]) <= F64(near)
    and Side.later(after).surprise(before[before.size - 1]) <= F64(near)
    and @jumps(runs, previous.from, next.to).is_empty()
}

fn Search.needs_mending(self, runs: [Run], change: Change) -> Bool {
  is_right = @follows(runs, change) and @all_fit(runs, change.beside)
  not (is_right or @hides_jump(runs, change))
}

fn Search.all_fit(self, runs: [Run], members: [Int]) -> Bool {
  members.all(at => run_around(runs, at) is some(run) and @holds(run.line, at))
}

// If the drift changed just before a pass, the start of it is still on the old line. So the change
// can also seem to come after the pass, with its last packet bad.
fn Search.drops_good_packet(self, change: Change, survey: Survey, next: Int) -> Bool {
  pass = survey.passes[next - 1]
  next > side_passes
    and not change.before.has_all(pass)
    and @change(survey, next - 1) is some(earlier)
    and earlier.before.has_all(survey.passes[next - 2])
    and earlier.after.has_all(pass)
}

fn Run.has_all(self, pass: Pass) -> Bool { @count_in(pass) == pass.samples.size }

// Two passes that are close together lie on a line with almost any that's far off, even beyond a
// jump. So a jump in a much longer gap stays, if the runs on each side have three passes of their
// own, and lines that don't cross nearby.
fn Search.hides_jump(self, runs: [Run], change: Change) -> Bool {
  @jumps(runs, change.before.start(), change.after.end()).any(at => {
    (earlier, later) = (runs[at - 1], runs[at])
    crosses = earlier.line.crossing(later.line) is some(crossing)
      and to_tick(crossing) is some(tick)
      and change.before.first_tick <= tick
      and tick <= change.after.last_tick
    not crosses
      and @time_between(earlier, later) > 4 * @time_between(change.before, change.after)
      and [earlier, later].all(run => find_passes(run.samples).size >= side_passes)
  })
}

fn Search.time_between(self, earlier: Run, later: Run) -> i128 {
  @samples[later.start()].time - @samples[earlier.end() - 1].time
}

// The positions of the runs that start after a jump or a reset, among the samples in `from..to`.
fn Search.jumps(self, runs: [Run], from: Int, to: Int) -> List<Int> {
  var found = List<Int>()
  for at in runs.partition_point(run => run.end() <= from) + 1..runs.size {
    if runs[at].start() >= to { break }
    if joint(runs[at - 1], runs[at], @criteria) is :jump | :reset { found.push(at) }
  }

  found
}

// Whether the table that the runs give would cover a change's gap, and stay near its lines.
fn Search.follows(self, runs: [Run], change: Change) -> Bool {
  earlier = run_around(runs, change.before.end() - 1) else return false
  later = run_around(runs, change.after.start()) else return false
  if earlier.start() == later.start() { return change.is_near_across(earlier.line) }
  match joint(earlier, later, @criteria) {
    :corner(crossing) => {
      tick = to_tick(crossing) else panic("a corner lies between the ticks of packets")
      (first, last) = (change.before.last_tick, change.after.first_tick)
      change.is_near(earlier.line, first, min(tick, last))
        and change.is_near(later.line, max(tick, first), last)
    }
    :bridge(line) => change.is_near_across(line)
    :jump | :reset => false
  }
}

// Whether a line is near the change's lines at every tick from `first` to `last`, if there are any.
fn Change.is_near(self, line: Line, first: Tick, last: Tick) -> Bool {
  [first, @tick, last]
    .filter(tick => first <= tick and tick <= last)
    .all(
      tick => line.is_near(if tick <= @tick { @before.line } else { @after.line }, tick, @leeway)
    )
}

fn Change.is_near_across(self, line: Line) -> Bool {
  @is_near(line, @before.last_tick, @after.first_tick)
}

// Puts a change's two runs in the place of whatever had their samples, starting at `from`.
// `may_extend` says whether the earlier one may take in the run before it.
fn Search.splice(self, edit runs: List<Run>, change: Change, from: Int, may_extend: Bool) {
  replaced = runs.split_off(runs.partition_point(run => run.end() <= from))
  runs.append(replaced.filter_map(run => @part(run, 0, from)))
  if may_extend
      and runs.last() is some(previous)
      and @extended(change.before, previous, change) is some(both) {
    runs[runs.size - 1] = both
  } else {
    runs.push(change.before)
  }

  var rest = replaced.filter_map(run => @part(run, change.after.end(), @samples.size))
  if rest.first() is some(next) and @extended(change.after, next, change) is some(both) {
    rest[0] = both
  } else {
    runs.push(change.after)
  }

  runs.append(rest)
}

// The last change whose corner would be cut by the side that ends before the pass at `next`. There
// can be one if the side's passes are far apart.
fn Search.undone_by(self, side: Run, survey: Survey, next: Int) -> Change? {
  for earlier in reverse side_passes..next {
    if survey.passes[earlier].from <= side.start() { break }
    change = @change(survey, earlier) else continue

    // A change gives way if it took one of this side's packets for a bad one.
    if side.members.any(at => change.before.end() <= at < change.after.start()) { continue }
    if not change.is_near_across(side.line) { return change }
  }

  none
}

// The run before a change, without the samples up to `kept`. If that leaves none, it shares the one
// at `kept` with the run that has it, and goes from where that run ends to the corner.
fn Search.past(self, kept: Int, runs: [Run], change: Change) -> Run? {
  if @part(change.before, kept + 1, change.before.end()) is some(rest) { return rest }
  resolution = @criteria.clock.resolution()
  start = try point_on((try run_around(runs, kept)).line, @samples[kept].tick, resolution)
  corner = try point_on(change.before.line, change.tick, resolution)
  line = try @criteria.clock_line(Sums.of([start, corner]))
  Run { ..try @part(change.before, kept, kept + 1), line }
}

// A side of a change together with its neighbor, if one line holds both and does as well in the
// gap.
fn Search.extended(self, side: Run, neighbor: Run, change: Change) -> Run? {
  both = try @joined(side, neighbor)
  stays = [change.before.last_tick, change.after.first_tick].all(
    tick => both.line.is_near(side.line, tick, @criteria.tolerance)
  )
  if stays { both } else { none }
}

// Two runs as one, if its line holds them both.
fn Search.joined(self, run: Run, neighbor: Run) -> Run? {
  both = try @run((run.members + neighbor.members).sorted())
  if both.is_within(@criteria.tolerance) { both } else { none }
}

// What a run has in `from..to`. That keeps the run's line, since it may be too short for its own.
fn Search.part(self, run: Run, from: Int, to: Int) -> Run? {
  members = run.members.filter(at => from <= at < to)
  samples = members.map(at => @samples[at])
  ticks = samples.map(sample => sample.tick)
  (first_tick, last_tick) = (try ticks.min(), try ticks.max())
  Run { ..run, members, samples, sums: Sums.of(samples), first_tick, last_tick }
}
