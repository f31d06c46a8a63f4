// The residual of each packet. Packets are judged by the finished table, just as `convert` would
// use it, and not by anything that the fitting believed.
import ./line { Sums }
import ./mapping { Mapping }
import ./packets { Packet, Sample }
import ./runs { Tolerance }
import ./seconds
import ./segment { Segment }
import ./sheet { new_writer }
import ./utc { Instant }

pub type Status = fit | outlier | rejected

// `error` is how much later the packet was sent than the segment at `index` says. If no segment
// covers the packet, it's measured from the line of the one that's nearest in time.
pub data Residual { index: Size, error: i128, is_covered: Bool }

pub data Row { line: Int, sample: Sample?, status: Status, residual: Residual? }

// Whether the segment covers the sample's tick, and gives it a time within the tolerance.
spec fn fits(sample: Sample, segment: Segment, tolerance: Tolerance) -> Bool {
  segment.time_at(sample.tick) is some(time) and -tolerance <= sample.time - time <= tolerance
}

// Whether the residual's segment covers the sample's tick, and its error is measured from that.
spec fn is_exact(residual: Residual, sample: Sample, mapping: Mapping) -> Bool {
  residual.index < mapping.segments.size
    and mapping.segments[residual.index].time_at(sample.tick) is some(time)
    and residual.error == sample.time - time
}

// Whether the partition that was running when the sample was sent gives its tick a time.
spec fn has_time(sample: Sample, mapping: Mapping) -> Bool {
  nearest_in_time(sample.time, mapping) is some(nearest)
    and mapping.convert(mapping.segments[nearest].partition, sample.tick) is not none
}

spec fn accounts_for(row: Row, packet: Packet, mapping: Mapping, tolerance: Tolerance) -> Bool {
  row.line == packet.line and match packet.content {
    :trusted(sample) => row.sample == sample
      and if any segment in mapping.segments { fits(sample, segment, tolerance) } {
        row.status is :fit
          and row.residual is some(residual)
          and residual.is_covered
          and -tolerance <= residual.error <= tolerance
      } else {
        row.status is :outlier
      }
    :rejected(sample) => row.sample == sample and row.status is :rejected
  }
}

// A row has an exact residual if its tick has a time, and never has a wrong one that passes for
// that.
spec fn is_measured(row: Row, mapping: Mapping) -> Bool {
  sample = row.sample else return row.residual is none
  if row.residual is some(residual) and residual.is_covered {
    is_exact(residual, sample, mapping)
  } else {
    not has_time(sample, mapping)
  }
}

pub fn rows(packets: [Packet], mapping: Mapping, tolerance: Tolerance) -> List<Row> {
  claim result.size == packets.size
  claim every at in 0..packets.size { accounts_for(result[at], packets[at], mapping, tolerance) }
  claim every row in result { is_measured(row, mapping) }

  packets.map(packet => judge(packet, mapping, tolerance))
}

fn judge(packet: Packet, mapping: Mapping, tolerance: Tolerance) -> Row {
  claim accounts_for(result, packet, mapping, tolerance)
  claim is_measured(result, mapping)

  // No packet is called an outlier while the report shows it inside a segment and the tolerance.
  claim if result.status is :outlier and result.residual is some(found) and found.is_covered {
    found.error < -tolerance or found.error > tolerance
  }

  match packet.content {
    :trusted(sample) => {
      fitted = find_fit(sample, mapping, tolerance)
      status: Status = if fitted is none { :outlier } else { :fit }
      Row { line: packet.line, sample, status, residual: fitted else measure(sample, mapping) }
    }
    :rejected(sample) => {
      residual = if sample is some(readable) { measure(readable, mapping) } else { none }
      Row { line: packet.line, sample, status: :rejected, residual }
    }
  }
}

// The residual from the first segment that the sample fits, if it fits one. Its own error can put a
// sample that was sent just before a reset nearer to the partition after it.
pub fn find_fit(sample: Sample, mapping: Mapping, tolerance: Tolerance) -> Residual? {
  claim (result is not none) == any segment in mapping.segments { fits(sample, segment, tolerance) }
  claim if result is some(found) {
    found.is_covered and is_exact(found, sample, mapping) and -tolerance <= found.error <= tolerance
  }

  segments = mapping.segments[..]
  first = segments.partition_point(segment => sample.time - segment.last.time > tolerance)
  for index in first..segments.size {
    invariant every earlier in 0..index { not fits(sample, segments[earlier], tolerance) }

    if segments[index].first.time - sample.time > tolerance { break }
    error: i128 = sample.time - (segments[index].time_at(sample.tick) else continue)
    if -tolerance <= error <= tolerance { return Residual { index, error, is_covered: true } }
  }

  none
}

// A packet belongs to the partition that was running when it was sent.
pub fn measure(sample: Sample, mapping: Mapping) -> Residual? {
  claim (result is some(found) and found.is_covered) == has_time(sample, mapping)
  claim if result is some(found) and found.is_covered { is_exact(found, sample, mapping) }
  claim if result is some(found) {
    nearest_in_time(sample.time, mapping) is some(nearest)
      and found.index < mapping.segments.size
      and mapping.segments[found.index].partition == mapping.segments[nearest].partition
  }

  nearest = try nearest_in_time(sample.time, mapping)
  segment = mapping.segments[nearest]
  if mapping.convert(segment.partition, sample.tick) is some(found) {
    return Residual { index: found.index, error: sample.time - found.time, is_covered: true }
  }

  ends = [segment.first, segment.last].map(end => Sample { tick: end.tick, time: end.time })
  extended = (try Sums.of(ends).line()).time_at(sample.tick, segment.resolution)
  time = try Instant.of(try extended.to_i128())
  Residual { index: nearest, error: sample.time - time, is_covered: false }
}

spec fn distance(time: Instant, segment: Segment) -> Int {
  max(0, max(segment.first.time - time, time - segment.last.time))
}

fn nearest_in_time(time: Instant, mapping: Mapping) -> Size? {
  claim (result is none) == mapping.segments.is_empty()
  claim if result is some(index) {
    index < mapping.segments.size and every segment in mapping.segments {
      distance(time, mapping.segments[index]) <= distance(time, segment)
    }
  }

  segments = mapping.segments[..]
  next = segments.partition_point(segment => segment.first.time <= time)
  if next == 0 {
    return if segments.is_empty() { none } else { 0 }
  }

  if next == segments.size { return next - 1 }
  if time - segments[next - 1].last.time <= segments[next].first.time - time {
    next - 1
  } else {
    next
  }
}

const columns: [Text; 9] = [
  "line", "coarse", "fine", "sent_utc", "status", "partition", "segment", "residual_seconds",
  "note",
]

pub fn write(report: [Row], mapping: Mapping) -> Text {
  var out = new_writer()
  out.write_row(columns)
  for row in report {
    out.write_cell("{row.line}")
    for cell in sample_cells(row.sample, mapping) { out.write_cell(cell) }
    out.write_cell(row.status.name)
    for cell in residual_cells(row.residual, mapping) { out.write_cell(cell) }
    out.write_cell(note(row, mapping))
    out.end_row()
  }

  out.take_text()
}

fn sample_cells(sample: Sample?, mapping: Mapping) -> [Text; 3] {
  known = sample else return ["", "", ""]
  reading = mapping.clock.reading(known.tick) else panic("a packet's tick came from a reading")
  ["{reading.coarse}", "{reading.fine}", sent_utc(known.time, mapping)]
}

pub fn sent_utc(time: Instant, mapping: Mapping) -> Text {
  mapping.calendar.format(time, mapping.clock.places())
}

fn residual_cells(residual: Residual?, mapping: Mapping) -> [Text; 3] {
  known = residual else return ["", "", ""]
  error = seconds.format(known.error, mapping.clock.places())
  ["{mapping.segments[known.index].partition}", "{known.index + 1}", error]
}

fn note(row: Row, mapping: Mapping) -> Text {
  sample = row.sample else return "unreadable"
  if row.residual is some(residual) and residual.is_covered { return "" }
  if mapping.calendar.leap_seconds.any(leap => leap.start <= sample.time < leap.end()) {
    return "sent in a leap second"
  }

  "not covered"
}
