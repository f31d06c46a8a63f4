const largest = u64.max_value()

test "a tick may need more than 64 bits" {
  clock = SpacecraftClock { subticks_per_second: 1 << 48 }
  expect clock.tick(Reading { coarse: 1 << 32, fine: 5 }) == U128 { high: 1 << 16, low: 5 }
}

test "the largest reading of the finest clock has a tick" {
  clock = SpacecraftClock { subticks_per_second: largest }
  expect clock.tick(Reading { coarse: largest, fine: largest - 1 })
    == U128 { high: largest - 1, low: largest }
  expect clock.reading(u128.max_value) is none
}

test "a fine count has to be less than a second" {
  clock = SpacecraftClock { subticks_per_second: 256 }
  expect clock.tick(Reading { coarse: 1, fine: 255 }) == U128 { low: 511 }
  expect clock.tick(Reading { coarse: 1, fine: 256 }) is none
}

test "a tick gives back its reading" (clock: SpacecraftClock, coarse: u64, fine: u64) {
  reading = Reading { coarse, fine: fine % clock.subticks_per_second }
  tick = clock.tick(reading) else panic("the reading is valid")
  expect clock.reading(tick) == reading
}

test "ticks are counted across the 64-bit boundary, and only forward" {
  expect ticks_between(U128 { low: largest }, U128 { high: 1, low: 2 }) == 3
  expect ticks_between(U128 { low: 2 }, U128 { low: 1 }) is none
  expect ticks_between(u128.zero, u128.max_value) is none
}

test "times have nanoseconds, or more decimals for a finer clock" {
  expect SpacecraftClock { subticks_per_second: each(1, 65_536) }.places() == 9
  expect SpacecraftClock { subticks_per_second: 1 << 32 }.places() == 11
  expect SpacecraftClock { subticks_per_second: largest }.places() == 21
}

test "a subtick has at least ten steps" (clock: SpacecraftClock) {
  expect clock.resolution() * clock.subticks_per_second * 10 <= seconds.second
}
