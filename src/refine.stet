// Improves the runs once they've all been grown, with the hindsight that growing them lacked.
part of runs

fn Search.refine(self, take runs: List<Run>) -> List<Run> {
  for later in 1..runs.size {
    if @rebalanced(runs[later - 1], runs[later]) is some(split) {
      runs[later - 1] = split.before
      runs[later] = split.after
    }
  }

  // Each run may take any samples that its neighbors don't have.
  var refined = List<Run>()
  for index, run in runs {
    from = refined.last()?.end() else 0
    to = runs.get(index + 1)?.start() else @samples.size
    refined.append(@settle_or_split(run, from, to))
  }

  refined
}

// Two runs in a row, and the sum of their squared errors.
type Split { before: Run, after: Run, squared_error: Integer }

// A run grows past a change of drift until the error reaches the tolerance, which bends its line.
// This moves the boundary back to the change, unless fewer packets would then fit.
fn Search.rebalanced(self, before: Run, after: Run) -> Split? {
  split = try @best_split(before.members + after.members)
  (from, to) = (before.start(), after.end())
  held = @count_held(before, after, from, to)
  if @count_held(split.before, split.after, from, to) >= held { split } else { none }
}

fn Search.count_held(self, before: Run, after: Run, from: Int, to: Int) -> Int {
  @held_by(before.line, from, after.start()).size + @held_by(after.line, after.start(), to).size
}

// Divides the members in two where that leaves the least squared error.
fn Search.best_split(self, members: [Int]) -> Split? {
  heads = @prefix_errors(members)
  tails = @prefix_errors(members.reversed())
  var best: (Int, Integer)? = none
  for size in @criteria.min_packets..=members.size - @criteria.min_packets {
    (some(head), some(tail)) = (heads[size], tails[members.size - size]) else continue
    error = head.add(tail)
    if best is some((_, least)) and least.compare(error) <= 0 { continue }
    best = (size, error)
  }

  (size, squared_error) = try best
  Split { before: try @run(members[..size]), after: try @run(members[size..]), squared_error }
}

// Item n is the squared error of the first n members.
fn Search.prefix_errors(self, members: [Int]) -> List<Integer?> {
  var sums = Sums.of([]), errors: List<Integer?> = [none]
  for member in members {
    sums = sums.including(@samples[member])
    errors.push(sums.squared_error())
  }

  errors
}

// Under a drift that changes gradually, a run's line can turn away from packets that it once held.
// Those aren't outliers, so the run is split to save them.
fn Search.settle_or_split(self, run: Run, from: Int, to: Int) -> List<Run> {
  whole = @settle(run, from, to)
  if whole.members.size == to - from { return [whole] }
  split = @bend(run) else return [whole]
  middle = split.after.start()
  parts = @settle_or_split(split.before, from, middle) + @settle_or_split(split.after, middle, to)
  saved = parts.sum(part => part.members.size) - whole.members.size

  // One bad packet looks like a bend too, but then the run is straight without it.
  if saved > 1 or (saved == 1 and @bend(whole) is not none) { parts } else { [whole] }
}

// A split that more than halves the run's squared error, which splitting mere noise seldom does.
fn Search.bend(self, run: Run) -> Split? {
  split = try @best_split(run.members)
  error = run.sums.squared_error() else panic("a run has a line")
  if split.squared_error.shl(1).compare(error) < 0 { split } else { none }
}

// A few rounds are nearly always enough. Stopping early only costs a slightly worse line.
const max_settling_rounds = 10

// Refits a run to just the samples in `from..to` that its line holds. That drops what the young
// line let in by mistake, and picks up what it passed over.
fn Search.settle(self, grown: Run, from: Int, to: Int) -> Run {
  var run = grown
  for _ in 0..max_settling_rounds {
    held = @held_by(run.line, from, to)
    if held == run.members { break }
    run = @run(held) else break
  }

  run
}

fn Search.held_by(self, line: Line, from: Int, to: Int) -> List<Int> {
  var held = List<Int>()
  for at in from..to {
    if @holds(line, at) { held.push(at) }
  }

  held
}
