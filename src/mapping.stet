// The segment table: the whole mapping from ticks to time. Every table is built here, whether it's
// fitted or read from a file, so every table keeps the rules below its type.
import ./clock { SpacecraftClock, Tick, tick_after, tick_before }
import ./seconds
import ./segment { Partition, Segment, time_increases_strictly }
import ./utc { Calendar, Instant, LeapSecond }
import ./utc_time { seconds_per_day }

pub type Mapping {
  pub readonly clock: SpacecraftClock,
  pub readonly calendar: Calendar,
  pub readonly segments: List<Segment> = [],
  leap_cuts: List<Segment> = [],  // What a fit cut out of its lines. A table's file has none.
}
  claim every later in 0..@segments.size {
    every earlier in 0..later { precedes(@segments[earlier], @segments[later]) }
  }
  claim every segment in @segments {
    every leap in @calendar.leap_seconds { avoids(segment, leap) }
  }

// All of one segment comes before all of the other, both in ticks and in time.
spec fn precedes(earlier: Segment, later: Segment) -> Bool {
  earlier.last.time < later.first.time
    and earlier.partition <= later.partition
    and (earlier.partition < later.partition
      or earlier.last.tick.value() < later.first.tick.value())
}

spec fn avoids(segment: Segment, leap: LeapSecond) -> Bool {
  segment.last.time < leap.start or leap.start + seconds.second <= segment.first.time
}

pub table Conflict | message: Str {
  ticks_overlap    | "its ticks don't come after those of the segment before it"
  times_overlap    | "its times don't come after those of the segment before it"
  has_leap_second  | "it contains a leap second"
}

pub fn Mapping.new(clock: SpacecraftClock, take calendar: Calendar) -> Mapping {
  claim result.clock == clock and result.calendar == calendar and result.segments.is_empty()

  Mapping { clock, calendar }
}

pub fn Mapping.append(edit self, segment: Segment) {
  claim @segments == if succeeds { old @segments + [segment] } else { old @segments }
  claim @clock == old @clock and @calendar == old @calendar

  // A segment is only refused if it would break a rule.
  claim succeeds
    == ((every earlier in old @segments { precedes(earlier, segment) })
      and (every leap in @calendar.leap_seconds { avoids(segment, leap) }))

  if @segments.last() is some(previous) {
    if not ends_before(previous, segment.partition, segment.first.tick) {
      fail Conflict.ticks_overlap
    }

    if segment.first.time <= previous.last.time { fail Conflict.times_overlap }
  }

  for leap in @calendar.leap_seconds {
    if leap.start <= segment.last.time and segment.first.time < leap.end() {
      fail Conflict.has_leap_second
    }
  }

  @segments.push(segment)
}

fn ends_before(segment: Segment, partition: Partition, tick: Tick) -> Bool {
  segment.partition < partition or (segment.partition == partition and segment.last.tick < tick)
}

// A tick's time, and the position of the segment that gave it.
pub data Conversion { index: Size, time: Instant }

// Returns none if no segment covers the tick.
pub fn Mapping.convert(self, partition: Partition, tick: Tick) -> Conversion? {
  claim (result is not none)
    == any segment in @segments { segment.partition == partition and segment.covers(tick) }
  claim if result is some(found) {
    found.index < @segments.size
      and @segments[found.index].partition == partition
      and @segments[found.index].time_at(tick) == found.time
  }

  index = @segments.partition_point(segment => ends_before(segment, partition, tick))
  segment = try @segments.get(index)
  if segment.partition != partition { return none }
  Conversion { index, time: try segment.time_at(tick) }
}

// A tick, and which of the times that the clock counted it is meant.
pub data Position { partition: Partition, tick: Tick }

pub fn Position.is_before(self, other: Position) -> Bool {
  @partition < other.partition or (@partition == other.partition and @tick < other.tick)
}

spec fn has_between(segment: Segment, tick: Tick, from: Position, to: Position) -> Bool {
  position = Position { partition: segment.partition, tick }
  segment.covers(tick) and from.is_before(position) and position.is_before(to)
}

// Whether any tick that's after `from` and before `to` has a time.
pub fn Mapping.covers_between(self, from: Position, to: Position) -> Bool {
  claim result == any segment in @segments {
    any tick: Tick { has_between(segment, tick, from, to) }
  }

  index = @segments.partition_point(segment => not from.is_before(Position {
    partition: segment.partition,
    tick: segment.last.tick,
  }))

  segment = @segments.get(index) else return false
  var next = Position { partition: segment.partition, tick: segment.first.tick }
  if not from.is_before(next) { next.tick = tick_after(from.tick) }
  next.is_before(to)
}

// Remembers the part of a fitted line that's in a leap second. `convert` never uses it.
pub fn Mapping.add_leap_cut(edit self, cut: Segment) {
  claim @segments == old @segments and @clock == old @clock and @calendar == old @calendar

  @leap_cuts.push(cut)
}

// The time that the fitted line gives a tick. Unlike the table, it runs on through leap seconds.
pub fn Mapping.line_time(self, partition: Partition, tick: Tick) -> Instant? {
  if @convert(partition, tick) is some(found) { return found.time }
  (try @leap_cut_at(partition, tick)).time_at(tick)
}

// The last tick of the straight piece of the fitted line that this one is in.
pub fn Mapping.straight_until(self, partition: Partition, tick: Tick) -> Tick? {
  if @convert(partition, tick) is some(found) { return @segments[found.index].last.tick }
  cut = try @leap_cut_at(partition, tick)

  // Where two runs overlap, the later one's segment may start inside the earlier one's cut.
  index = @segments.partition_point(segment => ends_before(segment, partition, tick))
  if @segments.get(index) is some(next) and next.partition == partition {
    return min(cut.last.tick, tick_before(next.first.tick))
  }

  cut.last.tick
}

fn Mapping.leap_cut_at(self, partition: Partition, tick: Tick) -> Segment? {
  @leap_cuts.first_where(cut => cut.partition == partition and cut.time_at(tick) is not none)
}

// Two events on the spacecraft never swap places or share a time, whichever segments they're in.
pub proof fn events_keep_their_order(
  mapping: Mapping,
  partition: Partition,
  earlier: Tick,
  later: Tick,
) {
  require earlier.value() < later.value()

  claim if mapping.convert(partition, earlier) is some(before)
      and mapping.convert(partition, later) is some(after) {
    before.time < after.time
  }

  if mapping.convert(partition, earlier) is some(before) {
    time_increases_strictly(mapping.segments[before.index], earlier, later)
  }
}

// In UTC's own terms: a segment has no 23:59:60, and doesn't run from a leap day into a later one.
pub proof fn no_segment_holds_a_leap_second(mapping: Mapping, index: Size, instant: Instant) {
  require index < mapping.segments.size
  require mapping.segments[index].first.time <= instant <= mapping.segments[index].last.time

  claim mapping.calendar.utc(instant).second_of_day < seconds_per_day
  claim every leap in mapping.calendar.leap_seconds {
    (mapping.calendar.utc(mapping.segments[index].first.time).day <= leap.day)
      == (mapping.calendar.utc(instant).day <= leap.day)
  }
}
