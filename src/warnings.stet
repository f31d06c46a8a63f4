// Where the table may give times that the packets can't vouch for. Warnings are worked out from the
// finished table and report, so they can't change either.
import ./mapping { Mapping }
import ./packets { Sample }
import ./report { Row }
import ./seconds
import ./silences { Fit, Silence }

// In the order that they're printed. `doubtful_lines` are in the file of a table that was extended.
pub fn find(rows: [Row], mapping: Mapping, doubtful_lines: [Int]) -> List<Text> {
  resets = possible_resets(rows, mapping).map(line => "possible reset at line {line}")
  crossed = long_silences(rows, mapping).map(silence => {
    (start, end) = (report.sent_utc(silence.start, mapping), report.sent_utc(silence.end, mapping))
    "long silence from {start} to {end}"
  })

  resets + crossed + doubtful_lines.map(line => "doubtful published segment at line {line}")
}

// A reset with too few packets beyond it shows only as outliers, which are past an end of the table
// in time but not in ticks. This returns a line of the packet file for each end that has any.
fn possible_resets(rows: [Row], mapping: Mapping) -> List<Int> {
  first = mapping.segments.first()?.first else return []
  last = mapping.segments[mapping.segments.size - 1].last
  early = lowest_outlier(rows, sample => sample.time < first.time and sample.tick > first.tick)
  late = lowest_outlier(rows, sample => sample.time > last.time and sample.tick < last.tick)
  [early, late].filter_map(line => line)
}

fn lowest_outlier(rows: [Row], matches: fn(Sample) -> Bool) -> Int? {
  rows
    .filter(row => row.status is :outlier and row.sample is some(sample) and matches(sample))
    .map(row => row.line)
    .min()
}

const longest_unreported_silence = 864_000 * seconds.second

// Each long time in which no packet fits, but the table still gives times.
fn long_silences(rows: [Row], mapping: Mapping) -> List<Silence> {
  silences.longer_than(longest_unreported_silence, rows.filter_map(row => fit_of(row, mapping)))
    .filter(silence => mapping.covers_between(silence.from, silence.to))
}

fn fit_of(row: Row, mapping: Mapping) -> Fit? {
  if row.status is not :fit { return none }
  (some(sample), some(residual)) =
    (row.sample, row.residual) else panic("a packet that fits was measured")
  Fit(sample, residual, mapping)
}
