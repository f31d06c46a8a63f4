// One straight piece of the mapping from ticks to time.
import ./clock { Tick, ticks_between }
import ./seconds { Resolution }
import ./utc { Instant }

// The clock starts a new partition each time it's reset, since it then counts old ticks again.
pub type Partition = Int where it >= 1, "must be at least 1"

// One end of a segment.
pub data Anchor { tick: Tick, time: Instant }

// The line from `first` to `last`, including both. Its times are whole steps of `resolution` apart.
pub type Segment {
  pub readonly partition: Partition,
  pub readonly first: Anchor,
  pub readonly last: Anchor,
  pub readonly resolution: Resolution,
  pub readonly tick_count: i128,
  step_count: i128,
}
  claim @tick_count == @last.tick.value() - @first.tick.value()
  claim @step_count * @resolution == @last.time - @first.time
  // There's a step for each tick, so that rounding can't give two ticks the same time.
  claim 0 <= @tick_count <= @step_count
  claim if @tick_count == 0 { @step_count == 0 }

// Returns none unless the ends are a whole number of steps apart, with a step or more for each
// tick.
pub fn Segment.of(
  partition: Partition,
  first: Anchor,
  last: Anchor,
  resolution: Resolution,
) -> Segment? {
  claim (result is not none) == can_join(first, last, resolution)
  claim if result is some(segment) {
    segment.partition == partition
      and segment.first == first
      and segment.last == last
      and segment.resolution == resolution
  }

  tick_count = try ticks_between(first.tick, last.tick)
  length: i128 = last.time - first.time
  step_count = length / resolution
  if step_count * resolution != length or step_count < tick_count { return none }
  if tick_count == 0 and step_count != 0 { return none }
  Segment { partition, first, last, resolution, tick_count, step_count }
}

// Whether the ends are one point, or else each tick from one to the other can have a later time
// than the last, a whole number of steps after the first.
spec fn can_join(first: Anchor, last: Anchor, step: Resolution) -> Bool {
  ticks = last.tick.value() - first.tick.value()
  length = last.time - first.time
  (ticks == 0 and length == 0) or (ticks > 0 and length % step == 0 and length >= ticks * step)
}

pub spec fn Segment.covers(self, tick: Tick) -> Bool {
  @first.tick.value() <= tick.value() <= @last.tick.value()
}

// Whether `time` is the exact line's time at `tick`, give or take half a step.
pub spec fn Segment.rounds_to(self, tick: Tick, time: Instant) -> Bool {
  offset = tick.value() - @first.tick.value()
  @tick_count == 0
    or is_nearest(time - @first.time, offset, @tick_count, @last.time - @first.time, @resolution)
}

// Returns none if the tick is outside the segment.
pub fn Segment.time_at(self, tick: Tick) -> Instant? {
  claim (result is not none) == @covers(tick)
  claim if result is some(time) { @first.time <= time <= @last.time }
  claim if result is some(time) { @rounds_to(tick, time) }
  claim if tick == @first.tick { result == @first.time }
  claim if tick == @last.tick { result == @last.time }

  offset = try ticks_between(@first.tick, tick)
  if offset > @tick_count { return none }
  if offset == 0 { return @first.time }
  steps = @step_count.mul_div(offset, @tick_count, :half_up) else panic("a share of a count fits")
  proof half_step_error(steps, offset, @tick_count, @step_count, @resolution)
  @first.time + steps * @resolution
}

// The ticks from `from` to `to`, which both keep their times. Those between may move by a step.
pub fn Segment.part(self, from: Tick, to: Tick) -> Segment {
  claim result.partition == @partition and result.first.tick == from and result.last.tick == to
  claim @time_at(from) == result.first.time and @time_at(to) == result.last.time
  claim if from == @first.tick and to == @last.tick { result == self }

  (some(start), some(end)) = (@time_at(from), @time_at(to)) else panic("the segment has both ticks")
  Segment.of(
    @partition,
    Anchor { tick: from, time: start },
    Anchor { tick: to, time: end },
    @resolution,
  ) else panic("a segment's time rises with every tick")
}

pub proof fn time_increases_strictly(segment: Segment, earlier: Tick, later: Tick) {
  require earlier.value() < later.value()

  claim if segment.time_at(earlier) is some(before) and segment.time_at(later) is some(after) {
    before < after
  }
}

// Whether `elapsed` is within half a step of the exact line, `offset` ticks into a segment. A tie
// is rounded up. The sides are multiplied by twice the segment's ticks, so that nothing is divided.
spec fn is_nearest(elapsed: Int, offset: Int, ticks: Int, length: Int, step: Int) -> Bool {
  -ticks * step < 2 * (elapsed * ticks - offset * length) <= ticks * step
}

proof fn half_step_error(steps: Int, offset: Int, ticks: Int, step_count: Int, step: Int) {
  require step >= 1, -ticks < 2 * (steps * ticks - offset * step_count) <= ticks

  claim is_nearest(steps * step, offset, ticks, step_count * step, step)
}
