// The residual of each packet. Packets are judged by the finished table, just as `convert` would
// use it, and not by anything that the fitting believed.
import ./line { Sums }
import ./mapping { Mapping }
import ./packets { Packet, Sample }
import ./runs { Tolerance }
import ./seconds
import ./sheet { new_writer }
import ./utc { Instant }

pub type Status = fit | outlier | rejected

// `error` is how much later the packet was sent than the segment at `index` says. If no segment
// covers the packet, it's measured from the line of the one that's nearest in time.
pub data Residual { index: Size, error: i128, is_covered: Bool }

pub data Row { line: Int, sample: Sample?, status: Status, residual: Residual? }

// Whether the row's segment covers the sample's tick, and gives it a time within the tolerance.
spec fn fits(sample: Sample, row: Row, mapping: Mapping, tolerance: Tolerance) -> Bool {
  row.residual is some(residual)
    and residual.index < mapping.segments.size
    and mapping.segments[residual.index].time_at(sample.tick) is some(time)
    and residual.error == sample.time - time
    and -tolerance <= sample.time - time <= tolerance
}

spec fn accounts_for(row: Row, packet: Packet, mapping: Mapping, tolerance: Tolerance) -> Bool {
  row.line == packet.line and match packet.content {
    :trusted(sample) =>
      row.status is :outlier or (row.status is :fit and fits(sample, row, mapping, tolerance))
    :rejected(_) => row.status is :rejected
  }
}

pub fn rows(packets: [Packet], mapping: Mapping, tolerance: Tolerance) -> List<Row> {
  claim result.size == packets.size
  claim every at in 0..packets.size { accounts_for(result[at], packets[at], mapping, tolerance) }

  packets.map(packet => judge(packet, mapping, tolerance))
}

fn judge(packet: Packet, mapping: Mapping, tolerance: Tolerance) -> Row {
  claim accounts_for(result, packet, mapping, tolerance)

  // No packet is called an outlier while the report shows it inside a segment and the tolerance.
  claim if result.status is :outlier and result.residual is some(found) and found.is_covered {
    found.error < -tolerance or found.error > tolerance
  }

  match packet.content {
    :trusted(sample) => {
      residual = measure(sample, mapping)
      is_fit =
        residual is some(found) and found.is_covered and -tolerance <= found.error <= tolerance
      Row { line: packet.line, sample, status: if is_fit { :fit } else { :outlier }, residual }
    }
    :rejected(sample) => {
      residual = if sample is some(readable) { measure(readable, mapping) } else { none }
      Row { line: packet.line, sample, status: :rejected, residual }
    }
  }
}

// A packet belongs to the partition that was running when it was sent.
pub fn measure(sample: Sample, mapping: Mapping) -> Residual? {
  claim if result is some(found) and found.is_covered {
    found.index < mapping.segments.size
      and mapping.segments[found.index].time_at(sample.tick) is some(time)
      and found.error == sample.time - time
  }

  nearest = try nearest_in_time(sample.time, mapping)
  segment = mapping.segments[nearest]
  if mapping.convert(segment.partition, sample.tick) is some(found) {
    return Residual { index: found.index, error: sample.time - found.time, is_covered: true }
  }

  ends = [segment.first, segment.last].map(end => Sample { tick: end.tick, time: end.time })
  extended = (try Sums.of(ends).line()).time_at(sample.tick, segment.resolution)
  time = try Instant.of(try extended.to_i128())
  Residual { index: nearest, error: sample.time - time, is_covered: false }
}

fn nearest_in_time(time: Instant, mapping: Mapping) -> Size? {
  segments = mapping.segments[..]
  next = segments.partition_point(segment => segment.first.time <= time)
  if next == 0 {
    return if segments.is_empty() { none } else { 0 }
  }

  if next == segments.size { return next - 1 }
  if time - segments[next - 1].last.time <= segments[next].first.time - time {
    next - 1
  } else {
    next
  }
}

const columns: [Text; 9] = [
  "line", "coarse", "fine", "sent_utc", "status", "partition", "segment", "residual_seconds",
  "note",
]

pub fn write(report: [Row], mapping: Mapping) -> Text {
  var out = new_writer()
  out.write_row(columns)
  for row in report {
    out.write_cell("{row.line}")
    for cell in sample_cells(row.sample, mapping) { out.write_cell(cell) }
    out.write_cell(row.status.name)
    for cell in residual_cells(row.residual, mapping) { out.write_cell(cell) }
    out.write_cell(note(row, mapping))
    out.end_row()
  }

  out.take_text()
}

fn sample_cells(sample: Sample?, mapping: Mapping) -> [Text; 3] {
  known = sample else return ["", "", ""]
  reading = mapping.clock.reading(known.tick) else panic("a packet's tick came from a reading")
  sent = mapping.calendar.format(known.time, mapping.clock.places())
  ["{reading.coarse}", "{reading.fine}", sent]
}

fn residual_cells(residual: Residual?, mapping: Mapping) -> [Text; 3] {
  known = residual else return ["", "", ""]
  error = seconds.format(known.error, mapping.clock.places())
  ["{mapping.segments[known.index].partition}", "{known.index + 1}", error]
}

fn note(row: Row, mapping: Mapping) -> Text {
  sample = row.sample else return "unreadable"
  if row.residual is some(residual) and residual.is_covered { return "" }
  if mapping.calendar.leap_seconds.any(leap => leap.start <= sample.time < leap.end()) {
    return "sent in a leap second"
  }

  "not covered"
}
