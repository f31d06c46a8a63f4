// Where the table may give times that the packets can't vouch for. Warnings are worked out from the
// finished table and report, so they can't change either.
import ./mapping { Mapping }
import ./packets { Sample }
import ./report { Row }

// In the order that they're printed.
pub fn find(rows: [Row], mapping: Mapping) -> List<Text> {
  possible_resets(rows, mapping).map(line => "possible reset at line {line}")
}

// A reset with too few packets beyond it shows only as outliers, which are past an end of the table
// in time but not in ticks. This returns a line of the packet file for each end that has any.
fn possible_resets(rows: [Row], mapping: Mapping) -> List<Int> {
  first = mapping.segments.first()?.first else return []
  last = mapping.segments[mapping.segments.size - 1].last
  early = lowest_outlier(rows, sample => sample.time < first.time and sample.tick > first.tick)
  late = lowest_outlier(rows, sample => sample.time > last.time and sample.tick < last.tick)
  [early, late].filter_map(line => line)
}

fn lowest_outlier(rows: [Row], matches: fn(Sample) -> Bool) -> Int? {
  rows
    .filter(row => row.status is :outlier and row.sample is some(sample) and matches(sample))
    .map(row => row.line)
    .min()
}
