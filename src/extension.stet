// Extends a published table with what a fresh fit knows, and moves none of its times.
import ./clock { Tick }
import ./gaps
import ./mapping { Mapping, Position }
import ./packets { Sample }
import ./report
import ./runs { Tolerance }
import ./segment { Anchor, Partition, Segment }

pub table Refusal     | message: Str {
  no_overlap          | "no packets overlap its last partition, fitting both it and the fresh table"
  too_many_partitions | "a new partition's number would be over 2^63 - 1"
}

// `doubtful` has the position in the published table of each segment that the fresh one disputes.
// `shift` is what was added to the fresh table's partitions.
pub data Extension { mapping: Mapping, doubtful: List<Size>, shift: Int }

// Where a position of the fresh table is in the extended one. Returns none if its partition has no
// number there, since that would be under 1 or over 2^63 - 1.
pub fn Extension.renumber(self, fresh: Position) -> Position? {
  partition = try Partition.of(try fresh.partition.checked_add(@shift))
  Position { partition, tick: fresh.tick }
}

// `samples` are the packets that `fresh` was fitted to.
pub fn extend(
  published: Mapping,
  fresh: Mapping,
  samples: [Sample],
  tolerance: Tolerance,
) -> Extension {
  require published.clock == fresh.clock and published.calendar == fresh.calendar

  claim if succeeds { keeps_segments(result.mapping, published) }
  claim if succeeds {
    result.mapping.segments.first() == published.segments.first()
  }

  claim if succeeds {
    result.mapping.clock == published.clock and result.mapping.calendar == published.calendar
  }

  last = published.segments.last() else fail Refusal.no_overlap
  shared = shared_partition(published, fresh, samples, tolerance) else fail Refusal.no_overlap
  shift = last.partition - shared

  var added = List<Segment>()
  if first_new(shared, last.last, fresh, samples, tolerance) is some(start) {
    added = segments_from(start, fresh, shift)
  }

  segments = published.segments + added
  var extended = Mapping(published.clock, published.calendar)
  for at, segment in segments {
    invariant every done in segments[..at] { extended.segments.has(done) }
    invariant extended.segments.first() == segments[..at].first()

    if follows_gap(segments, at, published)
        and Partition.of(segment.partition - shift) is some(partition) {
      for filling in gaps.fill(segments[at - 1], segment, fresh, partition, tolerance) else [] {
        extended.append(filling) catch _ { panic("a gap's times rise, and avoid leap seconds") }
      }
    }

    extended.append(segment) catch _ { panic("new segments follow the old ones") }
  }

  Extension { mapping: extended, doubtful: doubtful(published, fresh, shared, tolerance), shift }
}

pub spec fn keeps_segments(extended: Mapping, published: Mapping) -> Bool {
  every segment in published.segments { extended.segments.has(segment) }
}

// So a product that was made with the published table never has to be made again.
pub proof fn published_times_never_move(
  published: Mapping,
  extended: Mapping,
  partition: Partition,
  tick: Tick,
) {
  require keeps_segments(extended, published)

  claim if published.convert(partition, tick) is some(before) {
    extended.convert(partition, tick) is some(after) and after.time == before.time
  }
}

// A reset isn't a gap, and nor is a leap second of the published table.
fn follows_gap(segments: [Segment], at: Size, published: Mapping) -> Bool {
  if at == 0 or segments[at - 1].partition != segments[at].partition { return false }
  at >= published.segments.size
    or not gaps.meet_at_leap_second(segments[at - 1], segments[at], published.calendar)
}

// What the fresh table calls the published table's last partition. The last packet that fits both
// decides.
fn shared_partition(
  published: Mapping,
  fresh: Mapping,
  samples: [Sample],
  tolerance: Tolerance,
) -> Partition? {
  last_partition = try published.segments.last()?.partition
  fitting_both = samples.filter_map(sample => {
    found = try published.convert(last_partition, sample.tick)
    if (sample.time - found.time).abs() > tolerance { return none }
    fit = try report.find_fit(sample, fresh, tolerance)
    (sample.time, fresh.segments[fit.index].partition)
  })

  (_, partition) = try fitting_both.max()
  partition
}

// The lowest reading of a packet that fits the fresh table and is past `end`, both in ticks and in
// fresh time. Partitions have the fresh table's numbers here.
fn first_new(
  partition: Partition,
  end: Anchor,
  fresh: Mapping,
  samples: [Sample],
  tolerance: Tolerance,
) -> Position? {
  last_published = Position { partition, tick: end.tick }
  var lowest: Position? = none
  for sample in samples {
    fit = report.find_fit(sample, fresh, tolerance) else continue
    position = Position { partition: fresh.segments[fit.index].partition, tick: sample.tick }
    fresh_time = sample.time - fit.error
    if not last_published.is_before(position) or fresh_time <= end.time { continue }
    if lowest is some(other) and other.is_before(position) { continue }
    lowest = position
  }

  lowest
}

// The fresh segments from a reading on, with `shift` added to their partitions.
fn segments_from(start: Position, fresh: Mapping, shift: Int) -> List<Segment> {
  found = fresh.convert(start.partition, start.tick) else panic("a new packet fits the fresh table")
  var segments = List<Segment>()
  for at, segment in fresh.segments[found.index..] {
    partition = segment.partition.checked_add(shift) else fail Refusal.too_many_partitions
    first = if at == 0 { Anchor { tick: start.tick, time: found.time } } else { segment.first }
    segments.push(
      Segment.of(partition, first, segment.last, segment.resolution)
        else panic("a segment's time rises with every tick")
    )
  }

  segments
}

// Only the last partition is looked at. `shared` is what the fresh table calls it.
fn doubtful(
  published: Mapping,
  fresh: Mapping,
  shared: Partition,
  tolerance: Tolerance,
) -> List<Size> {
  var found = List<Size>()
  for at, segment in published.segments {
    if segment.partition != published.segments.last()?.partition { continue }
    is_disputed = [segment.first, segment.last].any(end => {
      fresh.line_time(shared, end.tick) is some(time) and (end.time - time).abs() > 5 * tolerance
    })

    if is_disputed { found.push(at) }
  }

  found
}
