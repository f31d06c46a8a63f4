import ./flights { Event, eventful, millisecond, usual }
import ./layout
import ./plain_tables { across_leap, row, sent, table_of }
import ./runs { Criteria }
import ./utc { Calendar }

// How much later the clock counts a reading again, after each reset.
const lap = 100_000_000

fn extended(published: [Segment], fresh: [Segment], samples: [Sample]) -> List<Segment> {
  extend(table_of(published), table_of(fresh), samples, millisecond).mapping.segments
}

test "old segments stay, and nothing is added before them" {
  published = [row(1, (10, 900), (20, -900))]
  expect extended(published, [row(1, (0, 0), (30, 0))], [sent(0), sent(15), sent(20)]) == published
}

test "fresh segments are added from the lowest new reading on" {
  published = [row(1, (0, 0), (10, 3000))]
  fresh = [row(1, (0, 0), (40, 400)), row(1, (50, 9000), (60, 9000))]
  outlier = sent(15, 1151)
  expect extended(published, fresh, [sent(30), sent(20), sent(40), outlier, sent(10), sent(0)])
    == [published[0], row(1, (20, 200), (40, 400)), fresh[1]]
}

test "a packet isn't new until its fresh time is past the old table's last" {
  published = [row(1, (0, 0), (10, 2_000_000))]
  expect extended(published, [row(1, (0, 0), (20, 0))], [sent(0), sent(11), sent(12, 1), sent(13)])
    == [published[0], row(1, (13, 0), (20, 0))]
}

test "the last packet that fits both tables gives the partitions their numbers" {
  // The published table took the first reset for a jump.
  number = each(1, 2, 7)
  published = [row(number, (0, 0), (10, 0)), row(number, (20, lap), (30, lap))]
  fresh = [
    row(1, (0, 0), (10, 0)),
    row(2, (20, lap), (30, lap)),
    row(3, (0, 2 * lap), (9, 2 * lap)),
  ]
  expect extended(published, fresh, [sent(0), sent(20, lap), sent(0, 2 * lap), sent(10)])
    == [published[0], published[1], row(number + 1, (0, 2 * lap), (9, 2 * lap))]
}

test "gaps are filled in every partition that the packets reach, and never across a reset" {
  published = [
    row(1, (0, -lap), (10, -lap)),
    row(1, (20, -lap), (30, -lap)),
    row(2, (0, 0), (10, 0)),
    row(2, (20, 0), (30, 0)),
    row(3, (40, lap), (50, lap)),
  ]
  fresh = [row(1, (0, 0), (45, 0)), row(2, (0, lap), (70, lap))]
  expect extended(published, fresh, [sent(50, lap), sent(60, lap)])
    == published[..3]
      + [row(2, (11, 0), (19, 0))]
      + published[3..]
      + [row(3, (51, lap), (59, lap)), row(3, (60, lap), (70, lap))]
}

test "a published leap second isn't a gap, although the same ends are one if the later is new" {
  before = row(1, (0, 0), (3599, 0))
  published = table_of([before, row(1, (3602, -300), (4000, -300))])
  expect extend(published, across_leap(), [sent(0)], millisecond).mapping.segments
    == published.segments

  var fresh = table_of([row(1, (0, -300), (3600, -300)), published.segments[1]])
  fresh.add_leap_cut(row(1, (3601, -300), (3601, -300)))
  expect extend(table_of([before]), fresh, [sent(0), sent(3602)], millisecond).mapping.segments
    == [before, row(1, (3600, -100), (3600, -100)), published.segments[1]]
}

test "a packet has to fit both the fresh table and the old one's last partition" {
  fresh = [row(1, (0, 0), (20, 0))]
  sign = each(-1, 1)
  expect extended([row(1, (0, 1000 * sign), (10, 0))], fresh, [sent(0)]) succeeds
  expect extended([row(1, (0, 1001 * sign), (10, 0))], fresh, [sent(0)]) fails :no_overlap
  expect extended([row(1, (0, 1001), (10, 0))], fresh, [sent(0, 1001)]) fails :no_overlap
  expect extended([row(1, (0, 0), (10, 0))], fresh, [sent(11)]) fails :no_overlap
  expect extended([fresh[0], row(2, (0, lap), (10, lap))], fresh, [sent(0)]) fails :no_overlap
  expect extended(fresh, [], [sent(0)]) fails :no_overlap
}

test "no partition can follow the highest number" {
  published = [row(Int.max_value(), (0, 0), (10, 0))]
  fresh = [row(1, (0, 0), (10, 0)), row(2, (0, lap), (10, lap))]
  expect extended(published, fresh, [sent(0)]) == published
  expect extended(published, fresh, [sent(0), sent(0, lap)]) fails :too_many_partitions
}

test "a segment of the last partition is doubtful if an end is over five tolerances off" {
  sign = each(-1, 1)
  published = table_of([
    row(4, (0, 9000 - lap), (10, 9000 - lap)),
    row(5, (0, 9000), (10, 0)),
    row(5, (20, 5000 * sign), (30, 5000 * sign)),
    row(5, (40, 5001 * sign), (50, 0)),
    row(5, (60, 0), (70, 5001 * sign)),
    row(5, (80, 9000), (90, 9000)),
    row(5, (100, 9000), (110, 9000)),
  ])
  fresh = table_of([row(1, (0, -lap), (10, -lap)), row(2, (1, 0), (99, 0))])
  expect extend(published, fresh, [sent(10)], millisecond).doubtful == [3, 4, 5]
}

test "an end whose fresh time is in a leap second can be doubtful" {
  published = table_of([row(1, (0, 0), (3600, -5001))])
  expect extend(published, across_leap(), [sent(0)], millisecond).doubtful == [0]
}

// `extend` panics if its segments overlap or hold a leap second, so this also tests that they never
// do.
test "any flight's table keeps its segments as it grows, and extending it again changes nothing" (
  events: List<Event>,
  seed: u64,
) {
  var flight = eventful(events)
  flight.add_noise(600, seed)
  criteria = Criteria { ..usual, tolerance: each(1, 5000) * millisecond, min_packets: each(2, 3) }

  var published = Mapping(criteria.clock, Calendar([]))
  for quarter in 1..=4 {
    samples = flight.samples[..flight.samples.size * quarter / 4]
    fresh = layout.fit(samples, criteria, Calendar([]))
    if published.segments.is_empty() { published = fresh }

    table =
      (extend(published, fresh, samples, criteria.tolerance) catch :no_overlap { continue }).mapping
    expect table.segments[0] == published.segments[0]
    expect published.segments.all(segment => table.segments.has(segment))
    expect extend(table, fresh, samples, criteria.tolerance).mapping.segments == table.segments
    published = table
  }
}
