// Finds the runs: stretches of packets during which the clock kept a steady rate.
part joints, refine, survey, changes, mend, jumps, ends

import big { Integer }
import u128
import ./clock { SpacecraftClock, Tick }
import ./line { Line, Sums, to_tick }
import ./minimax
import ./neighbors { Chord, Side, is_straight }
import ./packets { Sample, first_from, in_order }
import ./passes { Pass, find_passes, is_one_pass, side_passes }
import ./seconds { Resolution }
import ./utc { Instant }

// No two instants are further apart than the upper limit, which is some 8,000 years.
pub type Tolerance = i128 where 0 < it <= utc.latest
pub type MinPackets = Int where it >= 2, "must be at least 2"

// It takes `min_packets` that agree with each other to start a run. Fewer are outliers.
pub data Criteria { clock: SpacecraftClock, tolerance: Tolerance, min_packets: MinPackets = 3 }

// Returns none for a line that no working clock could give. Refusing those also leaves several
// steps of the clock's resolution in each tick, which a segment needs.
pub fn Criteria.clock_line(self, sums: Sums) -> Line? {
  line = try sums.line()
  if line.has_rate_near(@clock.subticks_per_second, seconds.second) { line } else { none }
}

// `line` is the least-squares line of the `samples`, unless the run has been mended at a change of
// drift or broken at a jump. `members` are their positions in the search.
pub type Run {
  members: List<Int>,
  sums: Sums,
  samples: List<Sample>,
  pub readonly line: Line,
  pub readonly first_tick: Tick,
  pub readonly last_tick: Tick,
  pub readonly follows_jump: Bool = false,  // the passes show a jump, whatever the runs' lines do
}

fn Run.start(self) -> Int { @members[0] }
fn Run.end(self) -> Int { @members[@members.size - 1] + 1 }

fn Run.middle_tick(self) -> Tick { @samples[@samples.size / 2].tick }

// The caller has to refit the line.
fn Run.add(edit self, member: Int, sample: Sample) {
  @members.push(member)
  @samples.push(sample)
  @sums = @sums.including(sample)
  @first_tick = min(@first_tick, sample.tick)
  @last_tick = max(@last_tick, sample.tick)
}

// The samples are in the order they were sent, since ticks start over at a reset.
type Search { samples: List<Sample>, criteria: Criteria, extent: Extent }

fn Search.new(samples: [Sample], criteria: Criteria, extent: Extent = all_data) -> Search {
  Search { samples: in_order(samples), criteria, extent }
}

// What the rest of the data says about the two ends of some samples.
pub data Extent {
  reaches_first_pass: Bool,
  reaches_last_pass: Bool,
  bears_out_last: Bool = false,  // whether later packets show that the last sample is good
}

// All of the data, and a stretch from the middle of it.
pub const all_data = Extent { reaches_first_pass: true, reaches_last_pass: true }
pub const excerpt = Extent { reaches_first_pass: false, reaches_last_pass: false }

fn Extent.reaches(self, end: End) -> Bool {
  match end {
    :first => @reaches_first_pass
    :last => @reaches_last_pass
  }
}

// Returns the runs in order of time. The order of the samples makes no difference.
pub fn find_runs(samples: [Sample], criteria: Criteria, extent: Extent = all_data) -> List<Run> {
  search = Search(samples, criteria, extent)
  var runs = search.grow_all()
  survey = search.survey(runs)
  end_jumps =
    End.all.filter(end => extent.reaches(end)).filter_map(end => search.end_jump(survey, end))

  // A side is restored first, so that a change of drift or a jump near it has the last word.
  for jump in end_jumps { search.restore_side(edit runs, jump) }
  runs = search.break_at_jumps(search.mend(runs, survey), survey)
  for jump in end_jumps { search.cut_off(edit runs, jump) }
  runs
}

fn Search.grow_all(self) -> List<Run> {
  var runs = List<Run>(), at = 0
  while at < @samples.size {
    seed = @seed(at) else {
      at += 1
      continue
    }

    run = @grow(seed)
    at = run.end()
    @add_run(edit runs, run)
  }

  @refine(runs)
}

fn Search.holds(self, line: Line, at: Int) -> Bool { line.holds(@samples[at], @criteria.tolerance) }

fn Search.run(self, take members: List<Int>) -> Run? {
  if members.size < @criteria.min_packets { none } else { @run_of_any_size(members) }
}

fn Search.run_of_any_size(self, take members: List<Int>) -> Run? {
  samples = members.map(at => @samples[at])
  sums = Sums.of(samples)
  line = try @criteria.clock_line(sums)
  ticks = samples.map(sample => sample.tick)
  Run { members, samples, sums, line, first_tick: try ticks.min(), last_tick: try ticks.max() }
}

// Several stations may receive one packet. Only one of its copies counts toward a seed.
fn Search.is_repeated(self, at: Int) -> Bool {
  @samples.get(at + 1) is some(next) and next.tick == @samples[at].tick
}

// The shortest run that starts at this sample, if the next few agree with it.
fn Search.seed(self, start: Int) -> Run? {
  if @is_repeated(start) or @samples.size - start < @criteria.min_packets { return none }
  var members = List<Int>(), at = start
  while members.size < @criteria.min_packets and at < @samples.size {
    if not @is_repeated(at) { members.push(at) }
    at += 1
  }

  run = try @run(members)
  if run.members.all(member => @holds(run.line, member)) { run } else { none }
}

// Adds samples to a seed, passing over those that don't fit, until they start a run of their own.
fn Search.grow(self, seed: Run) -> Run {
  var run = seed
  for at in seed.end()..@samples.size {
    if @admits(run, at) {
      run.line = @criteria.clock_line(run.sums.including(@samples[at])) else break
      run.add(at, @samples[at])
    } else if @seed(at) is some(rival) and not rival.members.any(next => @admits_copy(run, next)) {
      break
    }
  }

  run
}

// A seed has only the latest copy of each packet, which may be from a station that's late.
fn Search.admits_copy(self, run: Run, latest: Int) -> Bool {
  var at = latest
  while not @admits(run, at) {
    at -= 1
    if at < run.start() or not @is_repeated(at) { return false }
  }

  true
}

// A short run predicts badly across the gap between two passes. So a sample that's off the line is
// still admitted if the next few bear it out, and the line can turn to them without leaving the
// run.
fn Search.admits(self, run: Run, at: Int) -> Bool {
  if @holds(run.line, at) { return true }
  if not @is_followed(at) { return false }

  witnesses = @samples[at..].first_items(@criteria.min_packets)
  turned = @criteria.clock_line(run.sums.plus(Sums.of(witnesses))) else return false
  witnesses.all(witness => turned.holds(witness, @criteria.tolerance)) and @stays_on(turned, run)
}

// Whether anything after a sample can bear it out.
fn Search.is_followed(self, at: Int) -> Bool { at + 1 < @samples.size or @extent.bears_out_last }

fn Search.stays_on(self, line: Line, run: Run) -> Bool {
  [run.first_tick, run.last_tick].all(tick => line.is_near(run.line, tick, @criteria.tolerance))
}

// A clock doesn't jump and then jump back. So if this run resumes an earlier one, and each has
// twice the packets of the runs between them, those were bad ones that happened to agree, such as
// replays.
fn Search.add_run(self, edit runs: List<Run>, take run: Run) {
  if runs.last() is some(previous) and @is_false_start(previous, run) { _ = runs.pop() }

  var between = 0
  for index in reverse 0..runs.size - 1 {
    between += runs[index + 1].members.size
    if 2 * between > run.members.size { break }
    if 2 * between > runs[index].members.size { continue }
    line = @criteria.clock_line(runs[index].sums.plus(run.sums)) else continue
    if @stays_on(line, runs[index]) and @stays_on(line, run) {
      runs.truncate(index + 1)
      for member in run.members { runs[index].add(member, @samples[member]) }
      runs[index].line = line
      return
    }
  }

  runs.push(run)
}

// One bad packet can tilt a seed so that it stops growing, although the rest of it belongs to the
// next run.
fn Search.is_false_start(self, run: Run, next: Run) -> Bool {
  run.members.size < next.members.size and run.members.count(at => not @holds(next.line, at)) <= 1
}
