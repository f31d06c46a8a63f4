import u128 { U128 }

fn anchor(tick: u64, time: i128) -> Anchor {
  Anchor { tick: U128 { low: tick }, time: utc.earliest + time }
}

test "a time is rounded to the nearest step" {
  segment = Segment.of(1, anchor(10, 0), anchor(13, 100), 10) else panic("that's a segment")
  times = [10, 11, 12, 13].map(tick => segment.time_at(U128 { low: u64(tick) }))
  expect times == [0, 30, 70, 100].map(time => Instant.of(utc.earliest + time))
  expect segment.time_at(U128 { low: each(9, 14) }) is none
}

test "a segment may be a single tick" {
  segment = Segment.of(1, anchor(5, 7), anchor(5, 7), 1) else panic("that's a segment")
  expect segment.time_at(U128 { low: 5 }) == utc.earliest + 7
}

test "ticks times steps may need more than 128 bits" {
  last = Anchor { tick: U128 { high: 1 << 30 }, time: utc.earliest + (3 << 94) }
  segment = Segment.of(1, anchor(0, 0), last, 1) else panic("that's a segment")
  expect segment.time_at(U128 { high: 1 << 29, low: 1 }) == utc.earliest + (3 << 93) + 3
}

test "a segment has to rise by a whole step or more for each tick" {
  expect Segment.of(1, anchor(0, 0), anchor(3, 30), 10) is not none
  expect Segment.of(1, anchor(0, 0), anchor(3, 20), 10) is none
  expect Segment.of(1, anchor(0, 0), anchor(3, 35), 10) is none
  expect Segment.of(1, anchor(0, 50), anchor(3, 0), 10) is none
  expect Segment.of(1, anchor(3, 0), anchor(0, 50), 10) is none
  expect Segment.of(1, anchor(3, 0), anchor(3, 50), 10) is none
}
