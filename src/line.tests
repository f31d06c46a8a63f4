import ./utc

fn sample(tick: u64, time: i128) -> Sample {
  Sample { tick: U128 { low: tick }, time: utc.earliest + time }
}

fn line_of(samples: [Sample]) -> Line { Sums.of(samples).line() else panic("they rise") }

fn elapsed_at(line: Line, tick: u64, resolution: Resolution) -> i128? {
  (try line.time_at(U128 { low: tick }, resolution).to_i128()) - utc.earliest
}

test "the line is the one of least squares" {
  // By hand, it's 11 + 11 * tick.
  line = line_of([sample(0, 10), sample(1, 30), sample(2, 20), sample(3, 50)])
  expect elapsed_at(line, 0, 1) == 11
  expect elapsed_at(line, 1000, 1) == 11_011
  expect elapsed_at(line, 4, 10) == 60
  expect line.holds(sample(2, 20), 13) and not line.holds(sample(2, 20), 12)
  expect line.holds(sample(1, 30), 8) and not line.holds(sample(1, 30), 7)
}

test "nothing is lost at the largest ticks and times" {
  top = Sample { tick: u128.max_value, time: utc.latest }
  below = Sample { tick: U128 { ..u128.max_value, low: u64.max_value() - 1 }, time: utc.latest - 3 }
  line = line_of([below, top])
  expect line.holds(top, 0) and line.holds(below, 0)
  expect to_tick(line.first_tick_from(utc.latest, 1)) == u128.max_value
  expect to_tick(line.first_tick_from(utc.latest + 1, 1)) is none
}

test "there's no line unless time rises with ticks" {
  expect Sums.of([]).line() is none
  expect Sums.of([sample(1, 1), sample(1, 2)]).line() is none
  expect Sums.of([sample(1, 1), sample(2, 1)]).line() is none
  expect Sums.of([sample(1, 2), sample(2, 1)]).line() is none
}

test "first_tick_from undoes time_at" (run: u8, rise: u8, steps: u8, start: u8) {
  step: i128 = each(1, 2, 10)
  line = line_of([sample(1, Int(start)), sample(2 + u64(run), Int(start) + 1 + rise)])
  time = (i128(steps) + 300) * step
  tick = u64(line.first_tick_from(utc.earliest + time, step).to_int() else panic("it's small"))
  expect elapsed_at(line, tick, step) is some(at) and at >= time
  expect elapsed_at(line, tick - 1, step) is some(before) and before < time
}

test "a rate is near if it's within a factor of two" {
  line = line_of([sample(0, 0), sample(1, 10)])
  expect line.has_rate_near(10, each(50, 200))
  expect not line.has_rate_near(10, each(49, 201))
}

test "a tick survives being a big number" (tick: U128) { expect to_tick(from_tick(tick)) == tick }

test "two lines are near only around where they cross" {
  slow = line_of([sample(0, 100), sample(10, 200)])
  fast = line_of([sample(0, 0), sample(10, 200), sample(20, 400)])
  expect slow.is_near(fast, U128 { low: each(8, 10, 12) }, 20)
  expect not slow.is_near(fast, U128 { low: each(7, 13) }, 20)
}

test "the squared error adds up the residuals" {
  samples = [sample(0, 10), sample(1, 30), sample(2, 20), sample(3, 50)]
  expect Sums.of(samples).squared_error()?.to_int() == 1 + 64 + 169 + 36
  expect Sums.of(samples[..2]).squared_error()?.to_int() == 0
  expect Sums.of(samples[..1]).squared_error() is none
}
