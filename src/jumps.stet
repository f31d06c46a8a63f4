// Breaks the runs at jumps between passes. Any two passes lie on a line, so a run that starts in
// the last pass before a jump can take in the first one after it, and cover the gap.
part of runs

fn Search.break_at_jumps(self, take runs: List<Run>, survey: Survey) -> List<Run> {
  passes = survey.passes[..]
  var reached = List<Run>(), ahead = runs
  ahead.reverse()
  for next in 1..passes.size {
    before = survey.good_in(passes[..next].last_items(side_passes))
    after = survey.good_in(passes[next..].first_items(side_passes))
    if not is_jump(@samples_at(before), @samples_at(after), F64(@criteria.tolerance)) { continue }

    move_runs(edit ahead, edit reached, until: after[0])
    if reached.last() is some(across) and across.end() > after[0] {
      earlier = @part(across, 0, after[0]) else panic("it starts before the gap")
      later = @part(across, after[0], @samples.size) else panic("it ends after the gap")

      // Bad packets can look like a jump. That's what they are if the run passes over them, and has
      // more than one pass on each side.
      passes_over = earlier.end() <= before[before.size - 1] or later.start() > after[0]
      if passes_over and [earlier, later].all(part => not is_one_pass(part.samples)) { continue }

      _ = reached.pop()
      keeps_line = @is_in_change(survey, next)
      reached.push(if keeps_line { earlier } else { @untilted(earlier, before) })
      ahead.push(if keeps_line { later } else { @untilted(later, after) })
    }

    if edit ahead.last() is some(run) { run.follows_jump = true }
  }

  move_runs(edit ahead, edit reached, until: @samples.size)
  reached
}

fn Search.samples_at(self, members: [Int]) -> List<Sample> { members.map(at => @samples[at]) }

// Whether the clock jumped between these passes. If only its drift had changed, the two sides'
// lines would cross in the gap. After a jump, the same one is later at both ends.
fn is_jump(before: [Sample], after: [Sample], tolerance: F64) -> Bool {
  (last, first) = (before[before.size - 1], after[0])
  earlier = Chord.through(before[0], last) else return false
  later = Chord.through(first, after[after.size - 1]) else return false
  (opening, closing) = (-later.error(last), earlier.error(first))

  // Packets that are off by the tolerance tilt a short side's chord more than a long one's.
  gap = F64(first.time - last.time)
  if opening * closing <= 0
      or opening.abs() <= tolerance * (4 + 2 * gap / duration(after))
      or closing.abs() <= tolerance * (4 + 2 * gap / duration(before)) {
    return false
  }

  // Two changes of drift can look like a jump, so the sides have to be straight. Packets that lie
  // on a line are within twice the tolerance of their chord. If the jump dwarfs it, the sides may
  // bend more: both a little, as the clock ages, and one of them at a change of drift.
  size = min(opening.abs(), closing.abs())
  bends = [worst_error(before, earlier), worst_error(after, later)]
  bends.any(bend => bend <= max(2 * tolerance, size / 100))
    and bends.all(bend => bend <= max(2 * tolerance, size / 10))
}

fn worst_error(samples: [Sample], chord: Chord) -> F64 {
  samples.map(sample => chord.error(sample).abs()).max() else panic("a pass has samples")
}

fn duration(samples: [Sample]) -> F64 { F64(samples[samples.size - 1].time - samples[0].time) }

// Whether the gap before the pass at `next` is among the six passes of a change of drift. The line
// across it is then needed in that change's gap.
fn Search.is_in_change(self, survey: Survey, next: Int) -> Bool {
  from = max(next - side_passes + 1, side_passes)
  to = min(next + side_passes, survey.passes.size - side_passes + 1)
  from < to and positions(from, to).any(other => @change(survey, other) is not none)
}

// A jump tilts the line across it. So a part of that run takes the line of the passes on its own
// `side`, if that holds it.
fn Search.untilted(self, take part: Run, side: [Int]) -> Run {
  line = @run(side)?.line else return part
  is_in_side = side[0] <= part.start() and part.end() <= side[side.size - 1] + 1
  if is_in_side and part.members.all(at => @holds(line, at)) { Run { ..part, line } } else { part }
}
