// Copies are packets of one pass that have the same reading. Where they disagree, either a station
// is wrong or the clock was reset.
import ./packets { Sample, first_from, in_order, spread }
import ./passes { Pass, find_passes }
import ./resets { Reset }
import ./runs { Criteria }
import ./stations { follow }

// Both lists are in order of time.
pub data Sifted { kept: List<Sample>, resets: List<Reset> }

// A reset can repeat readings too, so this also finds those inside passes. Each job needs the
// other's answer: a station's copies can hide a reset or make it seem two, and the readings that a
// reset repeats look like a station's copies. So there are two rounds. The samples are in the order
// they were sent.
pub fn sift(take samples: List<Sample>, criteria: Criteria) -> Sifted {
  apparent_resets = resets.find(samples, criteria)
  if not find_passes(samples).any(pass => is_disputed(pass, criteria)) {
    return Sifted { kept: samples, resets: apparent_resets }
  }

  // The first round knows just the resets that no station obscures, so it may take the others for
  // copies. It's only trusted to remove the stations that earlier passes have shown.
  provisional =
    follow(cut_passes(samples, plain_resets(apparent_resets, samples, criteria)), criteria)
  without_known_stations = in_order(provisional.kept + provisional.unexplained)

  // The second sees the resets that those stations hid, and chooses the copies again between them.
  confirmed_resets = resets.find(without_known_stations, criteria)
  if confirmed_resets.is_empty() {
    return Sifted { kept: in_order(provisional.kept), resets: [] }
  }

  final = follow(cut_passes(without_known_stations, confirmed_resets), criteria)
  Sifted { kept: in_order(final.kept), resets: confirmed_resets }
}

// The passes, each cut at its resets.
fn cut_passes(samples: [Sample], found: [Reset]) -> List<Pass> {
  cuts =
    find_passes(samples).map(pass => pass.to) + found.map(reset => first_from(samples, reset.start))
  var passes = List<Pass>(), from = 0
  for to in cuts.sorted() {
    if from < to { passes.push(Pass.of(samples, from, to)) }
    from = to
  }

  passes
}

// The resets that are alone in their pass, and account for all of its copies that disagree.
fn plain_resets(found: [Reset], samples: [Sample], criteria: Criteria) -> List<Reset> {
  find_passes(samples).filter_map(pass => {
    from = found.partition_point(reset => reset.start <= pass.first().time)
    inside = found[from..found.partition_point(reset => reset.start <= pass.last().time)]
    if inside.size == 1
        and not cut_passes(pass.samples, inside).any(part => is_disputed(part, criteria)) {
      inside[0]
    } else {
      none
    }
  })
}

fn is_disputed(pass: Pass, criteria: Criteria) -> Bool {
  pass.samples
    .sorted_by(sample => sample.tick)
    .chunks_by(sample => sample.tick)
    .any(copies => spread(copies) > criteria.tolerance)
}
