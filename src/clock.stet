// The spacecraft's clock, which counts coarse seconds and fine subticks.
import u128 { U128 }
import ./seconds { Places, Resolution }

pub type SubtickRate = u64 where it >= 1, "must be at least 1"

// A tick is a reading of the clock as one number: all the subticks since the clock read zero.
pub type Tick = U128

pub data Reading { coarse: u64, fine: u64 }

pub data SpacecraftClock { subticks_per_second: SubtickRate }

// How many decimals this clock's times have: nanoseconds, or enough for ten steps in a subtick.
pub fn SpacecraftClock.places(self) -> Places { max(9, "{@subticks_per_second}".size + 1) }

pub fn SpacecraftClock.resolution(self) -> Resolution { seconds.resolution(@places()) }

// Returns none if the fine count is a whole second or more.
pub fn SpacecraftClock.tick(self, reading: Reading) -> Tick? {
  claim (result is not none) == (reading.fine < @subticks_per_second)
  claim if result is some(tick) {
    tick.value() == reading.coarse * @subticks_per_second + reading.fine
  }

  if reading.fine >= @subticks_per_second { return none }
  u128.mul_wide(reading.coarse, @subticks_per_second).checked_add(U128 { low: reading.fine })
}

// Returns none if the tick is past the clock's last reading.
pub fn SpacecraftClock.reading(self, tick: Tick) -> Reading? {
  claim (result is not none) == (tick.value() < (u64.max_value() + 1) * @subticks_per_second)
  claim if result is some(reading) {
    reading.fine < @subticks_per_second
      and tick.value() == reading.coarse * @subticks_per_second + reading.fine
  }

  (coarse, fine) = tick.divmod(U128 { low: @subticks_per_second }) else panic("the rate isn't 0")
  if coarse.high > 0 { return none }
  Reading { coarse: coarse.low, fine: fine.low }
}

// Returns none if `to` is before `from`, or 2^127 ticks or more after it.
pub fn ticks_between(from: Tick, to: Tick) -> i128? {
  claim (result is not none) == (0 <= to.value() - from.value() <= i128.max_value())
  claim if result is some(count) { count == to.value() - from.value() }

  difference = try to.checked_sub(from)
  if difference.high >= 1 << 63 { return none }
  difference.wrap_to_i128()
}

pub fn tick_before(tick: Tick) -> Tick {
  tick.checked_sub(U128 { low: 1 }) else panic("the caller has an earlier tick")
}

pub fn tick_after(tick: Tick) -> Tick {
  tick.checked_add(U128 { low: 1 }) else panic("the caller has a later tick")
}
