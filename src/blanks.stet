// Takes the times out of silences that are too long, once a table is otherwise finished.
import ./clock { tick_after }
import ./extension
import ./mapping { Mapping, Position }
import ./packets { Sample }
import ./report
import ./runs { Tolerance }
import ./segment { Segment }
import ./silences { Fit, Silence, longer_than }

// Cuts the silences of over `limit` out of the table. Its segments that came from `published` stay
// whole.
pub fn cut_long_silences(
  mapping: Mapping,
  published: read Mapping?,
  samples: [Sample],
  tolerance: Tolerance,
  limit: i128,
) -> Mapping {
  fits = samples.filter_map(
    sample => Fit(sample, try report.find_fit(sample, mapping, tolerance), mapping)
  )
  var long = longer_than(limit, fits)
  long.sort_by(silence => (silence.from.partition, silence.from.tick))
  cut(mapping, published, long)
}

// `extended` is `published` extended with `fresh`. That's done before any cutting, since a blank in
// the fresh table would leave the whole of a gap unfilled, and hide doubtful segments.
pub fn cut_extension(
  extended: Mapping,
  published: Mapping,
  fresh: Mapping,
  samples: [Sample],
  tolerance: Tolerance,
  limit: i128,
) -> Mapping {
  var table = cut_long_silences(extended, published, samples, tolerance, limit)
  if table.segments == extended.segments { return table }

  // Extending again mustn't change the table. But that fills each blank from its rounded ends, so
  // other packets may fit, and shorten a silence. What it would add is added now.
  loop {
    // A refusal changes nothing either.
    refilled = extension.extend(table, fresh, samples, tolerance) catch _ { return table }
    next = cut_long_silences(refilled.mapping, table, samples, tolerance, limit)
    if next.segments == table.segments { return table }
    table = next
  }
}

// The silences are in the order of their lower readings, and may overlap.
fn cut(mapping: Mapping, published: read Mapping?, long: [Silence]) -> Mapping {
  var table = Mapping(mapping.clock, copy mapping.calendar), passed = 0
  for segment in mapping.segments {
    start = Position { partition: segment.partition, tick: segment.first.tick }
    while passed < long.size and not start.is_before(long[passed].to) { passed += 1 }

    is_published = published?.convert(start.partition, start.tick) is not none
    parts: List<Segment> = if is_published {
      [segment]
    } else {
      parts_outside(segment, long[passed..])
    }

    for part in parts {
      table.append(part) catch _ { panic("a part lies within its segment") }
    }
  }

  table
}

// Each part is cut from the whole segment, so that rounding errors don't add up.
fn parts_outside(segment: Segment, long: [Silence]) -> List<Segment> {
  end = Position { partition: segment.partition, tick: segment.last.tick }
  var parts = List<Segment>()
  var next = Position { partition: segment.partition, tick: segment.first.tick }
  for silence in long {
    if not silence.from.is_before(end) { break }
    if not silence.from.is_before(next) {
      parts.push(segment.part(next.tick, silence.from.tick))
      next.tick = tick_after(silence.from.tick)
    }

    if end.is_before(silence.to) { return parts }
    if next.is_before(silence.to) { next = silence.to }
  }

  parts.push(segment.part(next.tick, end.tick))
  parts
}
