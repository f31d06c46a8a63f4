// What the first runs made of each pass. The runs are then corrected by looking at whole passes.
part of runs

// A pass's good samples are those that are in a run, or all of them if none is.
type Survey {
  passes: List<Pass>,
  in_run: List<Bool>,      // for each sample
  good: List<Int>,         // the positions of all the good samples, in order
  good_before: List<Int>,  // how many of those are before each position, and before the end
  noise: F64,              // the error of a typical sample
}

fn Search.survey(self, runs: [Run]) -> Survey {
  from self

  var in_run = List.filled(@samples.size, false)
  for run in runs {
    for member in run.members { in_run[member] = true }
  }

  passes = find_passes(@samples)
  var good = List<Int>(), good_before: List<Int> = [0]
  for pass in passes {
    has_run = in_run[pass.from..pass.to].has(true)
    for at in pass.from..pass.to {
      if in_run[at] or not has_run { good.push(at) }
      good_before.push(good.size)
    }
  }

  Survey { passes, in_run, good, good_before, noise: neighbors.noise(@samples) }
}

// The positions of the good samples of some passes in a row.
fn Survey.good_in(self, passes: [Pass]) -> [Int] {
  @good[@good_before[passes[0].from]..@good_before[passes[passes.size - 1].to]]
}

// The good sample in the middle of a pass.
fn Survey.middle(self, pass: Pass) -> Sample {
  good = @good_in([pass])
  pass.samples[good[good.size / 2] - pass.from]
}

fn Survey.is_all_in_runs(self, pass: Pass) -> Bool { not @in_run[pass.from..pass.to].has(false) }

// The positions of all the samples of some passes in a row.
fn all_in(passes: [Pass]) -> List<Int> { positions(passes[0].from, passes[passes.size - 1].to) }

fn positions(from: Int, to: Int) -> List<Int> { List.filled_by(to - from, at => from + at) }
