// A silence runs between two packets that fit, with none that fits sent between them.
import ./mapping { Mapping, Position }
import ./packets { Sample }
import ./report { Residual }
import ./utc { Instant }

// When a packet that fits was sent, and where it is in the table.
pub type Fit { time: Instant, position: Position }

pub fn Fit.new(sample: Sample, residual: Residual, mapping: Mapping) -> Fit {
  partition = mapping.segments[residual.index].partition
  Fit { time: sample.time, position: Position { partition, tick: sample.tick } }
}

// The two packets were sent at `start` and `end`. `from` is the lower of their readings.
pub data Silence { start: Instant, end: Instant, from: Position, to: Position }

// In order of time.
pub fn longer_than(limit: i128, take fits: List<Fit>) -> List<Silence> {
  fits.sort_by(fit => (fit.time, fit.position.partition, fit.position.tick))
  var found = List<Silence>()
  for at in 1..fits.size {
    (earlier, later) = (fits[at - 1], fits[at])
    if later.time - earlier.time <= limit { continue }

    // If the tolerance is near the silence's length, the later packet may have the earlier tick.
    var from = earlier.position, to = later.position
    if to.is_before(from) { swap(edit from, edit to) }
    found.push(Silence { start: earlier.time, end: later.time, from, to })
  }

  found
}
