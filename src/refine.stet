// Improves the runs once they've all been grown, with the hindsight that growing them lacked.
part of runs

fn Search.refine(self, take runs: List<Run>) -> List<Run> {
  for later in 1..runs.size {
    if @rebalanced(runs[later - 1], runs[later]) is some(split) {
      runs[later - 1] = split.before
      runs[later] = split.after
    }
  }

  // Each run may take any samples that its neighbors don't have.
  var refined = List<Run>()
  for index, run in runs {
    from = refined.last()?.end() else 0
    to = runs.get(index + 1)?.start() else @samples.size
    refined.push(@settle(run, from, to))
  }

  refined
}

// Two runs in a row, and the sum of their squared errors.
type Split { before: Run, after: Run, squared_error: Integer }

// A run grows past a change of drift until the error reaches the tolerance, which bends its line.
// This moves the boundary back to the change, unless fewer packets would then fit.
fn Search.rebalanced(self, before: Run, after: Run) -> Split? {
  split = try @best_split(before.members + after.members)
  (from, to) = (before.start(), after.end())
  held = @count_held(before, after, from, to)
  if @count_held(split.before, split.after, from, to) >= held { split } else { none }
}

fn Search.count_held(self, before: Run, after: Run, from: Int, to: Int) -> Int {
  @held_by(before.line, from, after.start()).size + @held_by(after.line, after.start(), to).size
}

// Divides the members in two where that leaves the least squared error.
fn Search.best_split(self, members: [Int]) -> Split? {
  heads = @prefix_errors(members)
  tails = @prefix_errors(members.reversed())
  var best: (Int, Integer)? = none
  for size in @criteria.min_packets..=members.size - @criteria.min_packets {
    (some(head), some(tail)) = (heads[size], tails[members.size - size]) else continue
    error = head.add(tail)
    if best is some((_, least)) and least.compare(error) <= 0 { continue }
    best = (size, error)
  }

  (size, squared_error) = try best
  Split { before: try @run(members[..size]), after: try @run(members[size..]), squared_error }
}

// Item n is the squared error of the first n members.
fn Search.prefix_errors(self, members: [Int]) -> List<Integer?> {
  var sums = Sums.of([]), errors: List<Integer?> = [none]
  for member in members {
    sums = sums.including(@samples[member])
    errors.push(sums.squared_error())
  }

  errors
}

// A few rounds are nearly always enough. Stopping early only costs a slightly worse line.
const max_settling_rounds = 10

// Refits a run to just the samples in `from..to` that its line holds. That drops what the young
// line let in by mistake, and picks up what it passed over.
fn Search.settle(self, grown: Run, from: Int, to: Int) -> Run {
  var run = grown
  for _ in 0..max_settling_rounds {
    held = @held_by(run.line, from, to)
    if held == run.members { break }
    run = @run(held) else break
  }

  run
}

fn Search.held_by(self, line: Line, from: Int, to: Int) -> List<Int> {
  var held = List<Int>()
  for at in from..to {
    if @holds(line, at) { held.push(at) }
  }

  held
}
