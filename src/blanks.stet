// Takes the times out of silences that are too long, once a table is otherwise finished.
import ./clock { tick_after }
import ./extension { Extension, keeps_segments }
import ./mapping { Mapping, Position }
import ./packets { Sample }
import ./report
import ./runs { Tolerance }
import ./segment { Segment }
import ./silences { Fit, Silence, longer_than }

// Whether the table has every published segment, and nothing before the first.
pub spec fn extends(table: Mapping, published: Mapping) -> Bool {
  keeps_segments(table, published) and table.segments.first() == published.segments.first()
}

spec fn has_time(segments: [Segment], position: Position) -> Bool {
  any segment in segments { holds(segment, position) }
}

spec fn holds(segment: Segment, position: Position) -> Bool {
  segment.partition == position.partition and segment.covers(position.tick)
}

spec fn is_silent(long: [Silence], position: Position) -> Bool {
  any silence in long {
    silence.from.is_before(position) and position.is_before(silence.to)
  }
}

// Cuts the silences of over `limit` out of a table that has nothing published.
pub fn cut_fresh(fresh: Mapping, samples: [Sample], tolerance: Tolerance, limit: i128) -> Mapping {
  claim last longer_than returned long
    and is_cut(result.segments, fresh.segments, [], long)
    and if long.is_empty() { result.segments == fresh.segments }

  nothing = Mapping(fresh.clock, copy fresh.calendar)
  cut(fresh, nothing, in_order(longer_than(limit, fitting(samples, fresh, tolerance))))
}

fn fitting(samples: [Sample], mapping: Mapping, tolerance: Tolerance) -> List<Fit> {
  samples.filter_map(
    sample => Fit(sample, try report.find_fit(sample, mapping, tolerance), mapping)
  )
}

// `extended` is `published` extended with `fresh`. That's done before any cutting, since a blank in
// the fresh table would leave the whole of a gap unfilled, and hide doubtful segments.
pub fn cut_extension(
  extended: Extension,
  published: Mapping,
  fresh: Mapping,
  samples: [Sample],
  tolerance: Tolerance,
  limit: i128,
) -> Mapping {
  proved require extends(extended.mapping, published)

  claim extends(result, published)

  // A silence's packets may no longer fit the published segments, so the fresh table's count too.
  fresh_silences = longer_than(limit, fitting(samples, fresh, tolerance))
  var table = cut_additions(extended, published, fresh_silences, samples, tolerance, limit)
  if table.segments == extended.mapping.segments { return table }

  // Extending again mustn't change the table. But that fills each blank from its rounded ends, so
  // other packets may fit, and shorten a silence. What it would add is added now.
  loop {
    // A refusal changes nothing either.
    refilled = extension.extend(table, fresh, samples, tolerance) catch _ { return table }
    next = cut_additions(refilled, table, fresh_silences, samples, tolerance, limit)
    if next.segments == table.segments { return table }
    table = next
  }
}

// Cuts what was added to `published`, at the extended table's long silences and the fresh table's.
fn cut_additions(
  extended: Extension,
  published: Mapping,
  fresh_silences: [Silence],
  samples: [Sample],
  tolerance: Tolerance,
  limit: i128,
) -> Mapping {
  proved require extends(extended.mapping, published)

  claim extends(result, published)
  claim last longer_than returned own
    and last renumbered returned fresh
    and is_cut(result.segments, extended.mapping.segments, published.segments, own + fresh)
    and if own.is_empty() and fresh.is_empty() { result.segments == extended.mapping.segments }

  long = longer_than(limit, fitting(samples, extended.mapping, tolerance))
    + renumbered(fresh_silences, extended)
  cut(extended.mapping, published, in_order(long))
}

// What the extended table has of the fresh table's silences. One that runs on into a partition with
// no number stops at that end of the table. That end is published, so it would keep its time
// anyway.
fn renumbered(fresh_silences: [Silence], extended: Extension) -> List<Silence> {
  segments = extended.mapping.segments[..]
  (opening, closing) = (segments[0], segments[segments.size - 1])
  first = Position { partition: opening.partition, tick: opening.first.tick }
  last = Position { partition: closing.partition, tick: closing.last.tick }
  fresh_silences.filter_map(silence => {
    (from, to) = (extended.renumber(silence.from), extended.renumber(silence.to))
    if from is none and to is none { return none }
    inside = Silence { ..silence, from: from else first, to: to else last }
    if inside.to.is_before(inside.from) { none } else { inside }
  })
}

fn in_order(take long: List<Silence>) -> List<Silence> {
  long.sort_by(silence => (silence.from.partition, silence.from.tick))
  long
}

// They may still overlap.
spec fn are_in_order(long: [Silence]) -> Bool {
  every later in 0..long.size {
    every earlier in 0..later { not long[later].from.is_before(long[earlier].from) }
  }
}

spec fn end_before(long: [Silence], segment: Segment) -> Bool {
  start = Position { partition: segment.partition, tick: segment.first.tick }
  every silence in long { not start.is_before(silence.to) }
}

// A tick loses its time just if it's in a silence and wasn't published. None gains one.
spec fn is_cut(after: [Segment], before: [Segment], published: [Segment], long: [Silence]) -> Bool {
  every position: Position {
    has_time(after, position)
      == (has_time(before, position)
        and (has_time(published, position) or not is_silent(long, position)))
  }
}

// The segments that came from `published` stay whole.
fn cut(mapping: Mapping, published: Mapping, long: [Silence]) -> Mapping {
  proved require are_in_order(long)
  proved require keeps_segments(mapping, published)

  claim is_cut(result.segments, mapping.segments, published.segments, long)
  claim if extends(mapping, published) { extends(result, published) }
  claim if long.is_empty() { result.segments == mapping.segments }

  var table = Mapping(mapping.clock, copy mapping.calendar), passed = 0
  for at, segment in mapping.segments {
    invariant is_cut(table.segments, mapping.segments[..at], published.segments, long)
    invariant if extends(mapping, published) {
      table.segments.first() == mapping.segments[..at].first()
        and every done in mapping.segments[..at] {
          if published.segments.has(done) { table.segments.has(done) }
        }
    }

    // The silences that were passed can't reach any segment that's left.
    invariant passed <= long.size
      and every later in mapping.segments[at..] { end_before(long[..passed], later) }

    start = Position { partition: segment.partition, tick: segment.first.tick }
    while passed < long.size and not start.is_before(long[passed].to) {
      invariant passed <= long.size and end_before(long[..passed], segment)

      passed += 1
    }

    is_published = published.convert(start.partition, start.tick) is not none
    parts: List<Segment> = if is_published {
      [segment]
    } else {
      parts_outside(segment, long[passed..])
    }

    spec earlier = table.segments
    for added, part in parts {
      invariant table.segments == earlier + parts[..added]

      table.append(part) catch _ { panic("a part lies within its segment") }
    }
  }

  table
}

// Each part is cut from the whole segment, so that rounding errors don't add up.
fn parts_outside(segment: Segment, long: [Silence]) -> List<Segment> {
  proved require are_in_order(long)

  claim if long.is_empty() { result == [segment] }
  claim every position: Position {
    has_time(result, position) == (holds(segment, position) and not is_silent(long, position))
  }

  end = Position { partition: segment.partition, tick: segment.last.tick }
  var parts = List<Segment>()
  var next = Position { partition: segment.partition, tick: segment.first.tick }
  for at, silence in long {
    invariant holds(segment, next)
    invariant every done in long[..at] { not next.is_before(done.to) }
    invariant every position: Position {
      has_time(parts, position)
        == (holds(segment, position) and position.is_before(next) and not is_silent(long, position))
    }

    if not silence.from.is_before(end) { break }
    if not silence.from.is_before(next) {
      parts.push(segment.part(next.tick, silence.from.tick))
      next.tick = tick_after(silence.from.tick)
    }

    if end.is_before(silence.to) { return parts }
    if next.is_before(silence.to) { next = silence.to }
  }

  parts.push(segment.part(next.tick, end.tick))
  parts
}
