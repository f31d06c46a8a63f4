// If the first or last pass is far from the line of the three beside it, no tick in the gap between
// them may get a time.
import ./flights { Flight, day, usual }
import ./layout
import ./mapping { Mapping }
import ./plain_lines { Point, is_within, line_through, point, span }
import ./runs { Criteria }
import ./utc { Calendar }

table PassSize | packets: Int {
  one          | 1
  two          | 2
  three        | 3
  several      | 6
  many         | 25
}

table Silence | hours: Int {
  day         | 24
  short       | 8
  weekend     | 72
}

// With four, a lone packet beside the gap can be a stray, and that rule comes first.
type PassCount = Int where 5 <= it <= 9

type MinPackets = Int where 2 <= it <= 5
type Noise = Int where 0 <= it <= 100
type Aging = Int where -10 <= it <= 10

// What the clock does in the middle of the gap.
type Event = small_jump(microseconds: i16) | large_jump(milliseconds: i16) | drift(ppb: i16)

data Mission {
  count: PassCount,
  sizes: [PassSize; 9],
  is_at_start: Bool,
  event: Event,
  min_packets: MinPackets,
  aging: Aging,
  noise: Noise,
  seed: u64,
}

// `hours` has the silence after each pass.
fn Mission.flight(self, hours: [Int]) -> Flight {
  next = if @is_at_start { 1 } else { @count - 1 }
  var flight = Flight(), halfway = 0
  for pass, size in @sizes[..@count] {
    flight.send(size.packets)
    if pass + 1 == next { halfway = flight.coarse + hours[pass] * 1800 }
    flight.wait(hours[pass] * 3600)
  }

  flight.age(@aging)
  match @event {
    :small_jump(microseconds) => flight.jump(@start(next), microseconds)
    :large_jump(milliseconds) => flight.jump(@start(next), 1000 * Int(milliseconds))
    :drift(ppb) => flight.change_drift(halfway, ppb)
  }

  flight.add_noise(@noise, @seed)
  flight
}

// The position of a pass's first packet.
fn Mission.start(self, pass: Int) -> Int { @sizes[..pass].sum(size => size.packets) }

fn covers_any_between(mapping: Mapping, last: Point, first: Point) -> Bool {
  mapping.segments.any(
    segment => F64(segment.first.tick.low) < first.tick and last.tick < F64(segment.last.tick.low)
  )
}

fn count_fitting(mapping: Mapping, points: [Point]) -> Int {
  points.count(packet => is_within(mapping, packet, 1001))
}

fn Mission.expect_gap(self, hours: [Int]) {
  flight = @flight(hours)
  points = flight.samples.map(point)
  next = @start(if @is_at_start { 1 } else { @count - 1 })
  (outer, side) = if @is_at_start {
    (points[..next], points[next..@start(4)])
  } else {
    (points[next..], points[@start(@count - 4)..next])
  }

  line = line_through(side) else return
  least = 6000 + 4000 * span(points[next - 1..=next]) / span(side)

  // The spans here are in ticks and not in time, which is a few microseconds out at most.
  if outer.any(packet => (packet.late - line.at(packet.tick)).abs() <= least + 5) { return }

  mapping =
    layout.fit(flight.samples, Criteria { ..usual, min_packets: @min_packets }, Calendar([]))
  expect not covers_any_between(mapping, points[next - 1], points[next])
  expect count_fitting(mapping, outer) == if outer.size >= @min_packets { outer.size } else { 0 }
  if side.size >= @min_packets { expect count_fitting(mapping, side) == side.size }
}

test "with daily passes, no tick beside a far end pass gets a time" (mission: Mission) {
  mission.expect_gap([24; 9])
}

test "with uneven passes, no tick beside a far end pass gets a time" (
  mission: Mission,
  silences: [Silence; 9],
) {
  mission.expect_gap(silences.map(silence => silence.hours))
}
