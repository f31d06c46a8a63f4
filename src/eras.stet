// An era is what lies between two resets inside passes. Each is fitted by itself, so that no run
// can reach across such a reset.
import ./packets { Sample, first_from, in_order }
import ./passes { find_passes, is_one_pass }
import ./resets { Reset }
import ./runs { Extent, all_data }
import ./utc { Instant }

pub data Era { samples: List<Sample>, extent: Extent }

// `kept` is what's left of the `given` samples without the bad ones. A reset is forgotten if one of
// its sides was all bad, as when it leaves a line and returns. Otherwise the packets that show it
// are put back.
pub fn split(given: [Sample], take kept: List<Sample>, found: [Reset]) -> List<Era> {
  if found.is_empty() { return [Era { samples: kept, extent: all_data }] }

  kept = in_order(kept)
  var starts = List<Instant>(), restored = Set<Sample>()
  for reset in found {
    removed =
      reset.sides.map(side => side.filter(sample => has(given, sample) and not has(kept, sample)))
    if removed[0] == reset.sides[0] or removed[1] == reset.sides[1] { continue }
    starts.push(reset.start)
    restored.extend(removed[0] + removed[1])
  }

  split_at(starts, in_order(kept + restored.keys()))
}

// The samples are in the order they were sent.
fn has(samples: [Sample], wanted: Sample) -> Bool {
  samples.get(
    samples.partition_point(sample => (sample.time, sample.tick) < (wanted.time, wanted.tick))
  ) == wanted
}

fn split_at(starts: [Instant], samples: [Sample]) -> List<Era> {
  passes = find_passes(samples)
  var eras = List<Era>(), from = 0
  for to in starts.map(start => first_from(samples, start)) + [samples.size] {
    if from == to { continue }
    era = samples[from..to]
    extent = Extent {
      reaches_first_pass: from < passes[0].to,
      reaches_last_pass: to > passes[passes.size - 1].from,

      // If just one packet of the pass came before the reset, those beyond it have borne it out.
      bears_out_last: to < samples.size and not is_one_pass(era.last_items(2)),
    }

    eras.push(Era { samples: era, extent })
    from = to
  }

  eras
}
