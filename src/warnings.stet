// Where the table may give times that the packets can't vouch for. Warnings are worked out from the
// finished table and report, so they can't change either.
import ./mapping { Mapping, Position }
import ./packets { Sample }
import ./report { Row }
import ./seconds
import ./utc { Instant }

// In the order that they're printed. `doubtful_lines` are in the file of a table that was extended.
pub fn find(rows: [Row], mapping: Mapping, doubtful_lines: [Int]) -> List<Text> {
  resets = possible_resets(rows, mapping).map(line => "possible reset at line {line}")
  silences = long_silences(rows, mapping).map(((from, to)) => {
    "long silence from {report.sent_utc(from, mapping)} to {report.sent_utc(to, mapping)}"
  })

  resets + silences + doubtful_lines.map(line => "doubtful published segment at line {line}")
}

// A reset with too few packets beyond it shows only as outliers, which are past an end of the table
// in time but not in ticks. This returns a line of the packet file for each end that has any.
fn possible_resets(rows: [Row], mapping: Mapping) -> List<Int> {
  first = mapping.segments.first()?.first else return []
  last = mapping.segments[mapping.segments.size - 1].last
  early = lowest_outlier(rows, sample => sample.time < first.time and sample.tick > first.tick)
  late = lowest_outlier(rows, sample => sample.time > last.time and sample.tick < last.tick)
  [early, late].filter_map(line => line)
}

fn lowest_outlier(rows: [Row], matches: fn(Sample) -> Bool) -> Int? {
  rows
    .filter(row => row.status is :outlier and row.sample is some(sample) and matches(sample))
    .map(row => row.line)
    .min()
}

const longest_unreported_silence = 864_000 * seconds.second

// The start and end of each long time in which no packet fits, but the table still gives times.
fn long_silences(rows: [Row], mapping: Mapping) -> List<(Instant, Instant)> {
  var fits = rows.filter_map(row => Fit.of(row, mapping)), found = List<(Instant, Instant)>()
  fits.sort_by(fit => (fit.time, fit.position.partition, fit.position.tick))
  for at in 1..fits.size {
    (earlier, later) = (fits[at - 1], fits[at])
    if later.time - earlier.time <= longest_unreported_silence { continue }

    // With a tolerance of days, the later packet may have the earlier tick.
    if mapping.covers_between(earlier.position, later.position)
        or mapping.covers_between(later.position, earlier.position) {
      found.push((earlier.time, later.time))
    }
  }

  found
}

// When a packet that fits was sent, and where it is in the table.
type Fit { time: Instant, position: Position }

fn Fit.of(row: Row, mapping: Mapping) -> Fit? {
  if row.status is not :fit { return none }
  (some(sample), some(residual)) =
    (row.sample, row.residual) else panic("a packet that fits was measured")
  partition = mapping.segments[residual.index].partition
  Fit { time: sample.time, position: Position { partition, tick: sample.tick } }
}
