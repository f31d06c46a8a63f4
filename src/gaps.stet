// Fills the gap between two segments, once a fresh fit vouches for it. Each tick gets its fresh
// time, plus a correction that runs evenly from one segment's difference to the other's.
import u128
import ./clock { Tick, ticks_between }
import ./mapping { Mapping }
import ./runs { Tolerance }
import ./segment { Anchor, Partition, Segment }
import ./utc { Calendar, Instant, LeapSecond }

// Ticks are given here as offsets from the earlier segment's last, so the later one's first is at
// `width`, and those between have no time yet.
type Gap {
  earlier: Segment,
  later: Segment,
  width: i128,
  fresh: read Mapping,
  fresh_partition: Partition,
  first_difference: i128,
  last_difference: i128,
}

// The segments that go between two neighbors in one partition, or none if the gap stays as it is.
// `fresh_partition` is what the fresh table calls their partition.
pub fn fill(
  earlier: Segment,
  later: Segment,
  fresh: Mapping,
  fresh_partition: Partition,
  tolerance: Tolerance,
) -> List<Segment>? {
  (from, to) = (earlier.last, later.first)
  first_difference = from.time - try fresh.line_time(fresh_partition, from.tick)
  last_difference = to.time - try fresh.line_time(fresh_partition, to.tick)
  if max(first_difference.abs(), last_difference.abs()) > 2 * tolerance { return none }

  width = ticks_between(from.tick, to.tick) else return none
  gap = Gap { earlier, later, width, fresh, fresh_partition, first_difference, last_difference }
  pieces = try gap.straight_pieces()
  if pieces.is_empty() or not gap.rises(pieces) { return none }

  leaps = fresh.calendar.leap_seconds.filter(leap => from.time < leap.start < to.time)
  if leaps.any(leap => gap.is_within(leap)) { return none }

  var segments = List<Segment>()
  for piece in pieces {
    for part in gap.without(leaps, piece) { segments.push(try gap.segment(part)) }
  }

  segments
}

// The offsets from `first` to `last`, including both.
type Piece { first: i128, last: i128 }

// The gap's ticks, split wherever the fresh line may bend. It's none unless that covers them all.
fn Gap.straight_pieces(self) -> List<Piece>? {
  var pieces = List<Piece>(), first: i128 = 1
  while first < @width {
    until = try @fresh.straight_until(@fresh_partition, @tick(first))
    offset = ticks_between(@earlier.last.tick, until) else panic("a line can't cover 2^127 ticks")
    pieces.push(Piece { first, last: min(offset, @width - 1) })
    first = offset + 1
  }

  pieces
}

// Whether the corrected times rise with every tick, from one segment all the way to the other.
fn Gap.rises(self, pieces: [Piece]) -> Bool {
  pieces.all(piece => @time(piece.first - 1) < @time(piece.first) and @segment(piece) is not none)
    and @time(@width - 1) < @time(@width)
}

// Whether every corrected time is in a leap second. The ends that an earlier filling left beside
// one were rounded, which moves the correction by up to half a step. Rounding toward the leap
// second keeps that from giving another tick a time when the table is extended again.
fn Gap.is_within(self, leap: LeapSecond) -> Bool {
  leap.start <= @time(1, :ceiling) and @time(@width - 1, :floor) < leap.end()
}

// What's left of a piece without the ticks whose corrected times are in leap seconds.
fn Gap.without(self, leaps: [LeapSecond], piece: Piece) -> List<Piece> {
  var parts = List<Piece>(), rest = piece
  for leap in leaps {
    parts.push(Piece { first: rest.first, last: @first_reaching(leap.start, rest) - 1 })
    rest.first = @first_reaching(leap.end(), rest)
  }

  parts.push(rest)
  parts.filter(part => part.first <= part.last)
}

// The piece's first offset whose corrected time isn't before `time`, or else the one after its
// last.
fn Gap.first_reaching(self, time: i128, piece: Piece) -> i128 {
  var low = piece.first, high = piece.last + 1
  while low < high {
    middle = low + (high - low) / 2
    if @time(middle) < time { low = middle + 1 } else { high = middle }
  }

  low
}

// Returns none unless the corrected times rise with every tick.
fn Gap.segment(self, piece: Piece) -> Segment? {
  first = Anchor { tick: @tick(piece.first), time: try Instant.of(@time(piece.first)) }
  last = Anchor { tick: @tick(piece.last), time: try Instant.of(@time(piece.last)) }
  Segment.of(@earlier.partition, first, last, @earlier.resolution)
}

fn Gap.tick(self, offset: i128) -> Tick {
  @earlier.last.tick.checked_add(u128.wrap(offset)) else panic("the offset is in the gap")
}

// The corrected time.
fn Gap.time(self, offset: i128, rounding: Round = :half_up) -> i128 {
  fresh_time =
    @fresh.line_time(@fresh_partition, @tick(offset)) else panic("the fresh line covers the gap")
  step = @earlier.resolution
  change = ((@last_difference - @first_difference) / step).mul_div(offset, @width, rounding)
    else panic("a share of a count fits")
  fresh_time + @first_difference + change * step
}

// Whether two segments run right up to the two ends of a leap second. That's all that a table's
// file has to show that they were cut there.
pub fn meet_at_leap_second(earlier: Segment, later: Segment, calendar: Calendar) -> Bool {
  (some(forward), some(back)) = (tick_length(earlier), tick_length(later)) else return false
  (from, to) = (earlier.last.time, later.first.time)
  calendar.leap_seconds.any(
    leap => from < leap.start <= from + forward and to - back < leap.end() <= to
  )
}

// It's rounded up to a step. A segment of one tick doesn't show it.
fn tick_length(segment: Segment) -> i128? {
  steps = (segment.last.time - segment.first.time) / segment.resolution
  segment.resolution * try steps.mul_div(1, segment.tick_count, :ceiling)
}
