// If the first or last pass is far from the line of the three beside it, no tick in the gap between
// them may get a time.
import ./excursions
import ./flights { Flight, day, usual }
import ./layout
import ./mapping { Mapping }
import ./plain_lines { Point, is_within, line_through, point, span }
import ./runs { Criteria }
import ./utc { Calendar }

table PassSize | packets: Int {
  one          | 1
  two          | 2
  three        | 3
  several      | 6
  many         | 25
}

table Silence | hours: Int {
  day         | 24
  short       | 8
  weekend     | 72
}

type PassCount = Int where 4 <= it <= 9
type MinPackets = Int where 2 <= it <= 5
type Noise = Int where 0 <= it <= 100
type Aging = Int where -10 <= it <= 10

// What the clock does in the middle of the gap.
type Event = small_jump(microseconds: i16) | large_jump(milliseconds: i16) | drift(ppb: i16)

data Mission {
  count: PassCount,
  sizes: [PassSize; 9],
  is_at_start: Bool,
  event: Event,
  min_packets: MinPackets,
  aging: Aging,
  noise: Noise,
  seed: u64,
}

// `hours` has the silence after each pass.
fn Mission.flight(self, hours: [Int]) -> Flight {
  next = if @is_at_start { 1 } else { @count - 1 }
  var flight = Flight(), halfway = 0
  for pass, size in @sizes[..@count] {
    flight.send(size.packets)
    if pass + 1 == next { halfway = flight.coarse + hours[pass] * 1800 }
    flight.wait(hours[pass] * 3600)
  }

  flight.age(@aging)
  match @event {
    :small_jump(microseconds) => flight.jump(@start(next), microseconds)
    :large_jump(milliseconds) => flight.jump(@start(next), 1000 * Int(milliseconds))
    :drift(ppb) => flight.change_drift(halfway, ppb)
  }

  flight.add_noise(@noise, @seed)
  flight
}

// The position of a pass's first packet.
fn Mission.start(self, pass: Int) -> Int { @sizes[..pass].sum(size => size.packets) }

fn covers_any_between(mapping: Mapping, last: Point, first: Point) -> Bool {
  mapping.segments.any(
    segment => F64(segment.first.tick.low) < first.tick and last.tick < F64(segment.last.tick.low)
  )
}

fn count_fitting(mapping: Mapping, points: [Point]) -> Int {
  points.count(packet => is_within(mapping, packet, 1001))
}

// The packets of the passes in `from..to`, counting inward from the end pass.
fn Mission.passes(self, points: [Point], from: Int, to: Int) -> List<Point> {
  (first, end) = if @is_at_start { (from, to) } else { (@count - to, @count - from) }
  copy points[@start(first)..@start(end)]
}

// Whether a line might hold three passes, although least squares doesn't. If one does, a packet of
// the middle pass is within twice the tolerance of a chord between the others.
fn Mission.may_be_on_line(self, points: [Point], from: Int) -> Bool {
  firsts = [from, from + 1, from + 2].map(pass => @passes(points, pass, pass + 1)[0])
  chord = line_through([firsts[0], firsts[2]]) else panic("two points are on a line")
  (firsts[1].late - chord.at(firsts[1].tick)).abs() <= 2001
}

// How much further the end pass is from the side's line than the rule asks, if the side has a line.
fn excess(outer: [Point], side: [Point]) -> F64? {
  line = try line_through(side)
  gap = span((outer + side).sorted_by(packet => packet.tick)) - span(outer) - span(side)
  nearest = try outer.map(packet => (packet.late - line.at(packet.tick)).abs()).min()
  nearest - 6000 - 4000 * gap / span(side)
}

// The spans here are in ticks and not in time, which moves the limit by under this many
// microseconds.
const doubt = 10.0

fn is_far(outer: [Point], side: [Point]) -> Bool {
  excess(outer, side) is some(over) and over > doubt
}

// Rules 8 and 9 come first. A lone packet can be a stray if the jump isn't found without it, and
// short passes between long ones can be read as leaving a line and returning.
fn Mission.may_look_bad(self, flight: Flight, criteria: Criteria) -> Bool {
  points = flight.samples.map(point)
  may_be_stray = [1, 2].any(pass => {
    others = @passes(points, 1, pass) + @passes(points, pass + 1, min(5, @count))
    is_found_without = @count > 4 and is_far(@passes(points, 0, 1), others)
    @passes(points, pass, pass + 1).size == 1 and not is_found_without
  })

  may_be_stray or excursions.remove(flight.samples, criteria, Calendar([])) != flight.samples
}

fn Mission.expect_gap(self, hours: [Int]) {
  flight = @flight(hours)
  points = flight.samples.map(point)
  (outer, side) = (@passes(points, 0, 1), @passes(points, 1, 4))
  if not is_far(outer, side) { return }

  (criteria, calendar) = (Criteria { ..usual, min_packets: @min_packets }, Calendar([]))
  mapping = if not @may_look_bad(flight, criteria) {
    layout.fit(flight.samples, criteria, calendar)
  } else {
    layout.fit_as_given(flight.samples, criteria, calendar)
  }

  next = @start(if @is_at_start { 1 } else { @count - 1 })
  expect not covers_any_between(mapping, points[next - 1], points[next])
  expect count_fitting(mapping, outer) == if outer.size >= @min_packets { outer.size } else { 0 }

  // Of four passes, the one at the other end may be cut off too.
  may_cut_both = @count == 4 and @may_be_on_line(points, 0)
  kept = if may_cut_both { @passes(points, 1, 3) } else { side }

  // NOTES.md says when the three passes gain no times. Even then they lose none.
  uncut = layout.fit_as_given(flight.samples, criteria, calendar, :excerpt)
  must_all_fit = side.size >= @min_packets and not is_lopsided(side)
  expect count_fitting(mapping, kept)
    >= if must_all_fit { kept.size } else { count_fitting(uncut, kept) }
}

// Whether one silence is over four times as long as all the rest of the side.
fn is_lopsided(side: [Point]) -> Bool {
  List.filled_by(side.size - 1, at => span(side[at..=at + 1])).any(gap => 5 * gap > 4 * span(side))
}

test "with daily passes, no tick beside a far end pass gets a time" (mission: Mission) {
  mission.expect_gap([24; 9])
}

test "with uneven passes, no tick beside a far end pass gets a time" (
  mission: Mission,
  silences: [Silence; 9],
) {
  mission.expect_gap(silences.map(silence => silence.hours))
}

// Long runs found these.
test "an end's jump that's covered, or costs packets, is one of the rule's exceptions" {
  base = Mission {
    count: 5,
    sizes: [:one; 9],
    is_at_start: false,
    event: :large_jump(20),
    min_packets: 2,
    aging: 6,
    noise: 0,
    seed: 0,
  }

  base.expect_gap([72, 72, 24, 24, 24])
  Mission { ..base, count: 4, event: :large_jump(6) }.expect_gap([72, 8, 24, 24])

  heavy = Mission {
    ..base,
    count: 4,
    sizes: [:one, :one, :many, :one, :one, :one, :one, :one, :one],
  }

  Mission { ..heavy, event: :drift(23), aging: 8 }.expect_gap([72, 24, 72, 24])

  sizes: [PassSize; 9] = [:many, :one, :one, :one, :many, :one, :one, :one, :one]
  Mission { ..base, sizes, event: :large_jump(9), aging: 0 }.expect_gap([24; 9])

  brief = Mission {
    ..base,
    count: 4,
    event: :large_jump(10),
    min_packets: 3,
    aging: 0,
    noise: 8,
    seed: 1_000_000,
  }

  Mission { ..brief, sizes: [:three, :one, :two, :one, :one, :one, :one, :one, :one] }.expect_gap(
    [24; 4]
  )

  longer = Mission {
    ..base,
    count: 9,
    sizes: [:many, :two, :one, :one, :one, :one, :two, :two, :many],
  }

  Mission { ..longer, is_at_start: true, event: :large_jump(12), aging: 0, noise: 1 }.expect_gap(
    [24; 9]
  )
}
