// Cuts off a first or last pass that's far from the line of the three beside it. One pass can't
// show whether the clock jumped or changed its drift, so the gap is treated as a jump. If the
// packets nearest the gap are still on the line, the cut comes beyond them.
part of runs

type End = first | last

// `far` is the end pass, or the part of it that's beyond a jump. `side` is the three passes beside
// it, with the rest of that pass. `next` is the first sample after the jump.
type EndJump { far: Pass, side: Run, next: Int }

fn Search.end_jump(self, survey: Survey, end: End) -> EndJump? {
  passes = survey.passes[..]
  if passes.size <= side_passes { return none }
  last = passes.size - 1
  (pass, beside, next) = match end {
    :first => (passes[0], passes[1..=side_passes], passes[1].from)
    :last => (passes[last], passes[last - side_passes..last], passes[last].from)
  }

  var side = try (@on_line(all_in(beside)) else @on_line(survey.good_in(beside)))
  gap: i128 = @samples[next].time - @samples[next - 1].time
  limit = try @criteria.tolerance.mul_div(6 * side.length() + 4 * gap, side.length(), :floor)
  near = all_in([pass]).filter(at => side.line.holds(@samples[at], limit))
  (from, to) = match end {
    :first => (pass.from, pass.to - near.size)
    :last => (pass.from + near.size, pass.to)
  }

  if from == to or near.any(at => from <= at < to) { return none }
  if not near.is_empty() { side = try @on_line((side.members + near).sorted()) }
  EndJump { far: Pass.of(@samples, from, to), side, next: if end is :first { to } else { from } }
}

// The members as one run, however few they are, if a line holds them all.
fn Search.on_line(self, take members: List<Int>) -> Run? {
  run = try @run_of_any_size(members)
  Run { ..run, line: try @line_holding(run) }
}

fn Run.length(self) -> i128 { @samples[@samples.size - 1].time - @samples[0].time }

// Puts the three passes on their own line. A run that crosses the gap is tilted, and may have left
// the rest of them too few for a run.
fn Search.restore_side(self, edit runs: List<Run>, jump: EndJump) {
  var side = jump.side
  is_crossed = run_around(runs, jump.next) is some(run) and run.start() < jump.next
  if not is_crossed and @all_fit(runs, side.members) { return }

  is_too_short = side.members.size < @criteria.min_packets
    and side.members.all(at => run_around(runs, at) is none)
  if is_too_short or @is_disputed(runs, side) { return }

  var later = @split_off(edit runs, side.end())
  _ = @split_off(edit runs, side.start())
  if runs.last() is some(previous) and @joined(previous, side) is some(both) {
    _ = runs.pop()
    side = both
  }

  if later.first() is some(next) and @joined(side, next) is some(both) {
    later[0] = both
  } else {
    runs.push(side)
  }

  runs.append(later)
}

// Two close passes lie on a line with almost any far one. This says whether they're in a longer
// run, which shows a jump or a corner on the way there that the side's line would cover.
fn Search.is_disputed(self, runs: [Run], side: Run) -> Bool {
  for number, pass in find_passes(side.samples)[1..] {
    gap: i128 = pass.first().time - side.samples[pass.from - 1].time
    if gap <= 4 * (side.length() - gap) { continue }

    next = runs.partition_point(run => run.start() < side.members[pass.from])
    earlier = runs.get(next - 1) else continue
    later = runs.get(next) else continue
    close_passes = find_passes(if number == 0 { later.samples } else { earlier.samples }).size
    if earlier.end() > side.members[pass.from] or close_passes < side_passes { continue }

    return match joint(earlier, later, @criteria) {
      :jump | :reset => true
      :bridge(_) => false
      :corner(crossing) => {
        tick = to_tick(crossing) else panic("a corner lies between the ticks of packets")
        not side.line.is_near(earlier.line, tick, 5 * @criteria.tolerance)
      }
    }
  }

  false
}

// Leaves the gap without times, and gives the end pass just the runs that it makes by itself.
fn Search.cut_off(self, edit runs: List<Run>, jump: EndJump) {
  later = @split_off(edit runs, jump.far.to)
  _ = @split_off(edit runs, jump.far.from)
  runs.append(@own_runs(jump.far))
  runs.append(later)
  if edit runs.first_where(other => other.start() >= jump.next) is some(run) {
    run.follows_jump = true
  }
}

fn Search.own_runs(self, pass: Pass) -> List<Run> {
  var runs = Search(pass.samples, @criteria).grow_all()
  for edit run in runs { run.members = run.members.map(at => pass.from + at) }

  // Noise or a bad packet can leave a short pass with no seed, although it has enough good packets.
  whole = @straight_run([pass], all_in([pass])) else return runs
  is_better = whole.members.size > runs.sum(run => run.members.size)
    and Set.of(whole.samples.map(sample => sample.tick)).size >= @criteria.min_packets
  if is_better { [whole] } else { runs }
}

// Removes and returns what the runs have from a position on.
fn Search.split_off(self, edit runs: List<Run>, at: Int) -> List<Run> {
  var later = runs.split_off(runs.partition_point(run => run.end() <= at))
  if later.first() is some(across) and @part(across, 0, at) is some(earlier) {
    runs.push(earlier)
    later[0] = @part(across, at, @samples.size) else panic("it ends after that position")
  }

  later
}

// A table that covers an end's jump misses a good packet beside it. This says whether the sample is
// such a packet: the jump is found with it and without it, and it's on one side's line. The samples
// are in the order they were sent.
pub fn borders_end_jump(
  earlier: [Sample],
  sample: Sample,
  later: [Sample],
  criteria: Criteria,
) -> Bool {
  if is_one_pass(earlier.last_items(1) + later.first_items(1)) { return false }
  if not (is_one_pass(earlier) or is_one_pass(later)) { return false }

  end: End = if is_one_pass(earlier) { :first } else { :last }
  without = Search(earlier + later, criteria)
  if without.end_jump(without.survey([]), end) is none { return false }

  with_it = Search(without.samples + [sample], criteria)
  jump = with_it.end_jump(with_it.survey([]), end) else return false
  jump.side.samples.has(sample) or with_it.on_line(all_in([jump.far])) is not none
}
