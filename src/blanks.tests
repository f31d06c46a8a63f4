import ./flights { Event, eventful, millisecond, usual }
import ./layout
import ./plain_tables { row, sent, table_of }
import ./runs { Criteria }
import ./seconds { second }
import ./utc { Calendar }

// How much later the clock counts a reading again, after a reset.
const lap = 100_000_000

// The limit is ten seconds.
fn blanked(
  segments: [Segment],
  samples: [Sample],
  tolerance: Tolerance = millisecond,
) -> List<Segment> {
  cut_fresh(table_of(segments), samples, tolerance, 10 * second).segments
}

test "a silence is cut out if it's over the limit, and not if it's exactly that long" {
  steady = [row(1, (0, 0), (30, 0))]
  expect blanked(steady, [sent(20), sent(10)]) == steady
  expect blanked(steady, [sent(20, 1), sent(10)])
    == [row(1, (0, 0), (10, 0)), row(1, (20, 0), (30, 0))]
}

test "a corner in a silence goes, and so does a segment that has only an outlier" {
  bent = [row(1, (0, 0), (10, 0)), row(1, (11, 0), (20, 900)), row(1, (21, 900), (30, 900))]
  expect blanked(bent, [sent(8), sent(15, 5000), sent(22, 900)])
    == [row(1, (0, 0), (8, 0)), row(1, (22, 900), (30, 900))]
}

test "a silence across a reset has the ticks after one reading and before the other" {
  table = [row(1, (0, 0), (30, 0)), row(2, (0, lap), (30, lap))]
  expect blanked(table, [sent(20), sent(5, lap)])
    == [row(1, (0, 0), (20, 0)), row(2, (5, lap), (30, lap))]
}

test "of packets that were sent at one moment, the nearest readings bound a silence" {
  samples = [sent(6, -1_000_000), sent(5), sent(21, -1_000_000), sent(20)]
  expect blanked([row(1, (0, 0), (30, 0))], samples, second)
    == [row(1, (0, 0), (6, 0)), row(1, (20, 0), (30, 0))]
}

test "a reading that ends one silence and is inside another gets no time" {
  samples = [sent(0), sent(15, 600_000), sent(16, -600_000), sent(30)]
  expect blanked([row(1, (0, 0), (30, 0))], samples, second)
    == [row(1, (0, 0), (0, 0)), row(1, (30, 0), (30, 0))]
}

test "a published segment stays whole in a silence" {
  table = [row(1, (0, 0), (10, 0)), row(1, (11, 0), (19, 0)), row(1, (20, 0), (30, 0))]
  samples = [sent(5), sent(25)]
  extended = Extension { mapping: table_of(table), doubtful: [], shift: 0 }
  expect cut_additions(extended, table_of(table[..1]), [], samples, millisecond, second).segments
    == [table[0], row(1, (25, 0), (30, 0))]
}

test "the fresh table's silences go by the published numbers, even if a partition has none" {
  published = table_of([row(1, (0, lap), (10, lap)), row(1, (25, lap), (30, lap))])
  fresh = table_of([row(1, (0, 0), (30, 0)), row(2, (0, lap + 1000), (30, lap + 1000))])
  samples = [sent(0), sent(30), sent(12, lap + 1500), sent(25, lap)]
  extended = extension.extend(published, fresh, samples, millisecond)
  expect cut_extension(extended, published, fresh, samples, millisecond, 10 * second).segments
    == [published.segments[0], row(1, (12, lap), (12, lap)), published.segments[1]]
}

test "a fresh silence that runs into a partition with no number is cut as far as the table goes" {
  is_at_start = each(true, false)
  number = if is_at_start { 1 } else { Int.max_value() }
  table = [
    row(number, (0, 0), (10, 0)),
    row(number, (11, 0), (19, 0)),
    row(number, (20, 0), (30, 0)),
  ]
  extended = Extension { mapping: table_of(table), doubtful: [], shift: number - 2 }
  silence = Silence {
    start: sent(0).time,
    end: sent(30).time,
    from: Position { partition: if is_at_start { 1 } else { 2 }, tick: sent(15).tick },
    to: Position { partition: if is_at_start { 2 } else { 3 }, tick: sent(15).tick },
  }

  published = table_of([table[0], table[2]])
  kept = if is_at_start { row(number, (15, 0), (19, 0)) } else { row(number, (11, 0), (15, 0)) }
  expect cut_additions(extended, published, [silence], [], millisecond, second).segments
    == [table[0], kept, table[2]]
}

type Coarse = Int where 0 <= it <= 40
type Tenths = Int where -40 <= it <= 40

data Drawn { is_after_reset: Bool, coarse: Coarse, late: Tenths }

fn Drawn.position(self) -> (Int, Int) {
  (if @is_after_reset { 2 } else { 1 }, @coarse)
}

fn Drawn.sample(self) -> Sample {
  sent(@coarse, @late * 100_000 + if @is_after_reset { lap } else { 0 })
}

// The tolerance is so wide that packets are often sent out of their readings' order.
test "just the ticks in long silences lose their times, and no other moves by over a step" (
  packets: List<Drawn>,
  limit_tenths: u8,
) {
  table = table_of([
    row(1, (1, 0), (14, 7)),
    row(1, (15, 7), (38, 900)),
    row(2, (0, lap), (17, lap + 1)),
    row(2, (21, lap), (40, lap - 11)),
  ])
  (tolerance, limit) = (3 * second, (Int(limit_tenths) + 1) * second / 10)
  written = cut_fresh(table, packets.map(packet => packet.sample()), tolerance, limit)

  fitting = packets
    .filter(
      packet => table.convert(packet.position().0, packet.sample().tick) is some(found)
        and (found.time - packet.sample().time).abs() <= tolerance
    )
    .map(packet => (packet.sample().time, packet.position()))
    .sorted()
  var long = List<((Int, Int), (Int, Int))>()
  for at in 1..fitting.size {
    ((start, one), (end, other)) = (fitting[at - 1], fitting[at])
    if end - start > limit { long.push((min(one, other), max(one, other))) }
  }

  if long.is_empty() { expect written.segments == table.segments }
  for partition in 1..=2 {
    for coarse in 0..=40 {
      position = (partition, coarse)
      tick = sent(coarse).tick
      (before, after) = (table.convert(partition, tick), written.convert(partition, tick))
      is_blank = long.any(((from, to)) => from < position and position < to)
      expect (after is none) == (before is none or is_blank)

      (some(uncut), some(kept)) = (before, after) else continue
      is_end = long.any(((from, to)) => position == from or position == to)
      expect (kept.time - uncut.time).abs() <= if is_end { 0 } else { table.clock.resolution() }
    }
  }
}

// The tolerance may be so wide that silences overlap.
test "any flight's cut table keeps its segments as it grows, and extending it again changes nothing" (
  events: List<Event>,
  seed: u64,
  limit_seconds: u8,
) {
  var flight = eventful(events)
  (tolerance, noise) = each((millisecond, 600), (5000 * millisecond, 2_000_000))
  flight.add_noise(noise, seed)
  limit = limit_seconds * second + 1

  var published = Mapping(usual.clock, Calendar([]))
  for quarter in 1..=4 {
    samples = flight.samples[..flight.samples.size * quarter / 4]
    fresh = layout.fit(samples, Criteria { ..usual, tolerance }, Calendar([]))
    if published.segments.is_empty() { published = cut_fresh(fresh, samples, tolerance, limit) }

    once = extension.extend(published, fresh, samples, tolerance) catch :no_overlap { continue }
    table = cut_extension(once, published, fresh, samples, tolerance, limit)
    expect table.segments[0] == published.segments[0]
    expect published.segments.all(segment => table.segments.has(segment))

    twice = extension.extend(table, fresh, samples, tolerance)
    expect cut_extension(twice, table, fresh, samples, tolerance, limit).segments == table.segments
    published = table
  }
}
