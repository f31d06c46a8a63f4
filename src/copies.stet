// Copies are packets of one pass that have the same reading. Where they disagree, either a station
// is wrong or the clock was reset.
import ./packets { Sample, in_order, spread }
import ./resets { Reset }
import ./runs { Criteria, pass_ranges }
import ./stations { follow }

// Both lists are in order of time.
pub data Sifted { kept: List<Sample>, resets: List<Reset> }

// A reset can repeat readings too, so this also finds those inside passes. Another station's copies
// can hide one, or make it seem two. So the stations that earlier passes show are removed first.
// The samples are in the order they were sent.
pub fn sift(take samples: List<Sample>, criteria: Criteria) -> Sifted {
  apparent = resets.find(samples, criteria)
  if not split(samples, []).any(pass => is_disputed(pass, criteria)) {
    return Sifted { kept: samples, resets: apparent }
  }

  verdict = follow(split(samples, plain_resets(apparent, samples, criteria)), criteria)
  rest = in_order(verdict.kept + verdict.unexplained)
  found = resets.find(rest, criteria)
  kept = if found.is_empty() { verdict.kept } else { follow(split(rest, found), criteria).kept }
  Sifted { kept: in_order(kept), resets: found }
}

// The passes, each cut at its resets.
fn split(samples: [Sample], found: [Reset]) -> List<[Sample]> {
  cuts = pass_ranges(samples).map(range => range.1)
    + found.map(reset => samples.partition_point(sample => sample.time < reset.start))
  var passes = List<[Sample]>(), from = 0
  for to in cuts.sorted() {
    if from < to { passes.push(samples[from..to]) }
    from = to
  }

  passes
}

// Those that are alone in their pass, and account for all of its copies that disagree.
fn plain_resets(found: [Reset], samples: [Sample], criteria: Criteria) -> List<Reset> {
  split(samples, []).filter_map(pass => {
    from = found.partition_point(reset => reset.start <= pass[0].time)
    inside = found[from..found.partition_point(reset => reset.start <= pass[pass.size - 1].time)]
    if inside.size == 1 and not split(pass, inside).any(part => is_disputed(part, criteria)) {
      inside[0]
    } else {
      none
    }
  })
}

fn is_disputed(pass: [Sample], criteria: Criteria) -> Bool {
  pass
    .sorted_by(sample => sample.tick)
    .chunks_by(sample => sample.tick)
    .any(copies => spread(copies) > criteria.tolerance)
}
