import u128 { U128 }
import ./segment { Anchor }

fn at(text: Str) -> Instant { Calendar([]).parse(text) else panic("that's a time") }

fn span(partition: Partition, first: (u64, Str), last: (u64, Str)) -> Segment {
  Segment.of(
    partition,
    Anchor { tick: U128 { low: first.0 }, time: at(first.1) },
    Anchor { tick: U128 { low: last.0 }, time: at(last.1) },
    1,
  ) else panic("that's a segment")
}

fn empty() -> Mapping {
  Mapping(SpacecraftClock { subticks_per_second: 1 }, Calendar([]))
}

test "a tick is converted by the segment of its own partition, and never outside one" {
  var mapping = empty()
  mapping.append(span(1, (10, "2020-01-01T00:00:10"), (20, "2020-01-01T00:00:20")))
  mapping.append(span(1, (30, "2020-01-01T00:01:30"), (40, "2020-01-01T00:01:40")))
  mapping.append(span(2, (0, "2020-01-02T00:00:00"), (15, "2020-01-02T00:00:15")))

  expect mapping.convert(1, U128 { low: 12 })
    == Conversion { index: 0, time: at("2020-01-01T00:00:12") }
  expect mapping.convert(1, U128 { low: 40 })
    == Conversion { index: 1, time: at("2020-01-01T00:01:40") }
  expect mapping.convert(2, U128 { low: 12 })
    == Conversion { index: 2, time: at("2020-01-02T00:00:12") }
  expect mapping.convert(each(1, 3), U128 { low: each(9, 21, 29, 41) }) is none
}

test "a segment has to follow the one before it" {
  var mapping = empty()
  mapping.append(span(2, (10, "2020-01-01T00:00:10"), (20, "2020-01-01T00:00:20")))

  expect mapping.append(
    span(2, (20, "2020-01-01T00:00:21"), (30, "2020-01-01T00:00:30"))
  ) fails :ticks_overlap
  expect mapping.append(
    span(1, (21, "2020-01-01T00:00:21"), (30, "2020-01-01T00:00:30"))
  ) fails :ticks_overlap
  expect mapping.append(
    span(2, (21, "2020-01-01T00:00:20"), (30, "2020-01-01T00:00:30"))
  ) fails :times_overlap
}

test "a segment may touch a leap second, but not enter it" {
  var mapping = empty()
  expect mapping.append(
    span(1, (0, "2016-12-31T23:59:00"), (9, "2016-12-31T23:59:60"))
  ) fails :has_leap_second
  expect mapping.append(
    span(1, (0, "2016-12-31T23:59:60.999"), (9, "2017-01-01T00:00:09"))
  ) fails :has_leap_second
  expect mapping.append(
    span(1, (0, "2016-01-01T00:00:00"), (9, "2018-01-01T00:00:00"))
  ) fails :has_leap_second

  mapping.append(span(1, (0, "2016-12-31T23:59:00"), (9, "2016-12-31T23:59:59.999999999999")))
  mapping.append(span(1, (10, "2017-01-01T00:00:00"), (19, "2017-01-01T00:00:09")))
}

test "the fitted line follows a segment that starts inside a leap second's cut" {
  var mapping = empty()
  mapping.add_leap_cut(span(1, (0, "2016-12-31T23:59:60"), (9, "2016-12-31T23:59:60.9")))
  mapping.append(span(1, (8, "2017-01-01T00:00:00"), (18, "2017-01-01T00:00:01")))
  expect mapping.straight_until(1, U128 { low: 0 }) == U128 { low: 7 }
  expect mapping.line_time(1, U128 { low: 8 }) == at("2017-01-01T00:00:00")
}
