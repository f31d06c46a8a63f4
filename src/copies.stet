// Copies are packets of one pass that have the same reading. Where they disagree, either a station
// is wrong or the clock was reset.
import ./packets { Sample, first_from, in_order, spread }
import ./passes { Pass, find_passes }
import ./resets { Reset }
import ./runs { Criteria }
import ./stations { follow }

// Both lists are in order of time.
pub data Sifted { kept: List<Sample>, resets: List<Reset> }

// A reset can repeat readings too, so this also finds those inside passes. Another station's copies
// can hide one, or make it seem two. So the stations that earlier passes show are removed first.
// The samples are in the order they were sent.
pub fn sift(take samples: List<Sample>, criteria: Criteria) -> Sifted {
  apparent = resets.find(samples, criteria)
  if not find_passes(samples).any(pass => is_disputed(pass, criteria)) {
    return Sifted { kept: samples, resets: apparent }
  }

  verdict = follow(split(samples, plain_resets(apparent, samples, criteria)), criteria)
  rest = in_order(verdict.kept + verdict.unexplained)
  found = resets.find(rest, criteria)
  kept = if found.is_empty() { verdict.kept } else { follow(split(rest, found), criteria).kept }
  Sifted { kept: in_order(kept), resets: found }
}

// The passes, each cut at its resets.
fn split(samples: [Sample], found: [Reset]) -> List<Pass> {
  cuts =
    find_passes(samples).map(pass => pass.to) + found.map(reset => first_from(samples, reset.start))
  var passes = List<Pass>(), from = 0
  for to in cuts.sorted() {
    if from < to { passes.push(Pass.of(samples, from, to)) }
    from = to
  }

  passes
}

// Those that are alone in their pass, and account for all of its copies that disagree.
fn plain_resets(found: [Reset], samples: [Sample], criteria: Criteria) -> List<Reset> {
  find_passes(samples).filter_map(pass => {
    from = found.partition_point(reset => reset.start <= pass.first().time)
    inside = found[from..found.partition_point(reset => reset.start <= pass.last().time)]
    if inside.size == 1
        and not split(pass.samples, inside).any(part => is_disputed(part, criteria)) {
      inside[0]
    } else {
      none
    }
  })
}

fn is_disputed(pass: Pass, criteria: Criteria) -> Bool {
  pass.samples
    .sorted_by(sample => sample.tick)
    .chunks_by(sample => sample.tick)
    .any(copies => spread(copies) > criteria.tolerance)
}
