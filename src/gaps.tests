import ./flights { millisecond }
import ./plain_tables { across_leap, row, table_of }

// Each end is a segment of one tick.
fn filled(
  from: (Int, Int),
  to: (Int, Int),
  fresh: Mapping,
  tolerance: Tolerance = millisecond,
) -> List<Segment> {
  fill(row(5, from, from), row(5, to, to), fresh, 1, tolerance) else []
}

fn steady() -> Mapping { table_of([row(1, (5, 0), (100, 0))]) }

test "a gap follows the fresh table's corners, with a correction that runs evenly" {
  fresh = table_of([row(1, (0, 0), (14, 0)), row(1, (15, 5000), (24, 50_000))])
  expect filled((10, 1000), (20, 29_000), fresh)
    == [row(5, (11, 800), (14, 200)), row(5, (15, 5000), (19, 24_200))]
}

test "neither difference may be over twice the tolerance" {
  sign = each(-1, 1)
  expect filled((10, 2000 * sign), (12, -2000 * sign), steady()) == [row(5, (11, 0), (11, 0))]
  expect filled((10, 2001 * sign), (12, 0), steady()).is_empty()
  expect filled((10, 0), (12, 2001 * sign), steady()).is_empty()
}

test "the fresh table has to cover both ends and every tick between" {
  expect filled((4, 0), (20, 0), steady()).is_empty()
  expect filled((90, 0), (101, 0), steady()).is_empty()
  expect filled((10, 0), (20, 0), table_of([row(1, (0, 0), (14, 0)), row(1, (16, 0), (30, 0))]))
    .is_empty()
}

test "a gap stays blank unless its times rise with every tick" {
  wide = 10_000 * millisecond

  // The correction takes back 0.6 s a tick, and one of the fresh table's steps is only that long.
  slow = each(10..20)
  fresh = table_of(
    each(
      [row(1, (0, 0), (slow, 0)), row(1, (slow + 1, -400_000), (30, -400_000))][..],
      [
        row(1, (0, 0), (slow - 1, 0)),
        row(1, (slow, 0), (slow + 1, -400_000)),
        row(1, (slow + 2, -400_000), (30, -400_000)),
      ][..],
    )
  )
  expect filled((10, 0), (20, -6_400_000), fresh, wide).is_empty()
  expect not filled((10, 0), (20, -6_399_990), fresh, wide).is_empty()
}

test "just the ticks whose corrected times are in a leap second get none" {
  expect filled((3590, 0), (3610, 0), across_leap())
    == [row(5, (3591, 0), (3599, 0)), row(5, (3601, 0), (3609, 0))]
  expect filled((3599, 0), (3602, 0), across_leap()) == [row(5, (3601, 0), (3601, 0))]
  expect filled((3590, -1), (3610, -1), across_leap()) == [
    row(5, (3591, -1), (3599, -1)),
    row(5, (3600, -1), (3600, -1)),
    row(5, (3602, -1), (3609, -1)),
  ]
}
