// If the first or last pass is far from the line of the three beside it, no tick in the gap between
// them may get a time.
import ./excursions
import ./fitting { covers_gap_before, fitted, fitted_as_given }
import ./flights { Flight, Routine, day, usual }
import ./mapping { Mapping }
import ./plain_lines { Point, is_within, line_through, point, span }
import ./runs { Criteria, excerpt }
import ./schedules { PassSize, Silence, aging_flight, reading_before, start_of }
import ./utc { Calendar }

type PassCount = Int where 4 <= it <= 9
type MinPackets = Int where 2 <= it <= 5
type Noise = Int where 0 <= it <= 100
type Aging = Int where -10 <= it <= 10

// What the clock does in the middle of the gap.
type Event = small_jump(microseconds: i16) | large_jump(milliseconds: i16) | drift(ppb: i16)

data Mission {
  count: PassCount,
  sizes: [PassSize; 9],
  is_at_start: Bool,
  event: Event,
  min_packets: MinPackets,
  aging: Aging,
  noise: Noise,
  seed: u64,
}

// `hours` has the silence after each pass.
fn Mission.flight(self, hours: [Int]) -> Flight {
  next = if @is_at_start { 1 } else { @count - 1 }
  var flight = aging_flight(@sizes[..@count], hours, @aging)
  match @event {
    :small_jump(microseconds) => flight.jump(start_of(next, @sizes), microseconds)
    :large_jump(milliseconds) => flight.jump(start_of(next, @sizes), 1000 * Int(milliseconds))
    :drift(ppb) => flight.change_drift(reading_before(next, 50, @sizes, hours), ppb)
  }

  flight.add_noise(@noise, @seed)
  flight
}

fn count_fitting(mapping: Mapping, points: [Point]) -> Int {
  points.count(packet => is_within(mapping, packet, 1001))
}

// The packets of the passes in `from..to`, counting inward from the end pass.
fn Mission.passes(self, points: [Point], from: Int, to: Int) -> List<Point> {
  (first, end) = if @is_at_start { (from, to) } else { (@count - to, @count - from) }
  copy points[start_of(first, @sizes)..start_of(end, @sizes)]
}

// Whether a line might hold three passes, although least squares doesn't. If one does, a packet of
// the middle pass is within twice the tolerance of a chord between the others.
fn Mission.may_be_on_line(self, points: [Point], from: Int) -> Bool {
  firsts = [from, from + 1, from + 2].map(pass => @passes(points, pass, pass + 1)[0])
  chord = line_through([firsts[0], firsts[2]]) else panic("two points are on a line")
  (firsts[1].late - chord.at(firsts[1].tick)).abs() <= 2001
}

// How much further the end pass is from the side's line than the rule asks, if the side has a line.
fn excess(outer: [Point], side: [Point]) -> F64? {
  line = try line_through(side)
  gap = span((outer + side).sorted_by(packet => packet.tick)) - span(outer) - span(side)
  nearest = try outer.map(packet => (packet.late - line.at(packet.tick)).abs()).min()
  nearest - 6000 - 4000 * gap / span(side)
}

// The spans here are in ticks and not in time, which moves the limit by under this many
// microseconds.
const doubt = 10.0

fn is_far(outer: [Point], side: [Point]) -> Bool {
  excess(outer, side) is some(over) and over > doubt
}

// Rules 8 and 9 come first. A lone packet can be a stray if the jump isn't found without it, and
// short passes between long ones can be read as leaving a line and returning.
fn Mission.may_look_bad(self, flight: Flight, criteria: Criteria) -> Bool {
  points = flight.samples.map(point)
  may_be_stray = [1, 2].any(pass => {
    others = @passes(points, 1, pass) + @passes(points, pass + 1, min(5, @count))
    is_found_without = @count > 4 and is_far(@passes(points, 0, 1), others)
    @passes(points, pass, pass + 1).size == 1 and not is_found_without
  })

  may_be_stray or excursions.remove(flight.samples, criteria, Calendar([])) != flight.samples
}

fn Mission.expect_gap(self, hours: [Int]) {
  flight = @flight(hours)
  points = flight.samples.map(point)
  (outer, side) = (@passes(points, 0, 1), @passes(points, 1, 4))
  if not is_far(outer, side) { return }

  criteria = Criteria { ..usual, min_packets: @min_packets }
  mapping = if not @may_look_bad(flight, criteria) {
    fitted(flight.samples, criteria)
  } else {
    fitted_as_given(flight.samples, criteria)
  }

  next = start_of(if @is_at_start { 1 } else { @count - 1 }, @sizes)
  expect not covers_gap_before(mapping, flight, next)
  expect count_fitting(mapping, outer) == if outer.size >= @min_packets { outer.size } else { 0 }

  // Of four passes, the one at the other end may be cut off too.
  may_cut_both = @count == 4 and @may_be_on_line(points, 0)
  kept = if may_cut_both { @passes(points, 1, 3) } else { side }

  // NOTES.md says when the three passes gain no times. Even then they lose none.
  uncut = fitted_as_given(flight.samples, criteria, excerpt)
  must_all_fit = side.size >= @min_packets and not is_lopsided(side)
  expect count_fitting(mapping, kept)
    >= if must_all_fit { kept.size } else { count_fitting(uncut, kept) }
}

// Whether one silence is over four times as long as all the rest of the side.
fn is_lopsided(side: [Point]) -> Bool {
  List.filled_by(side.size - 1, at => span(side[at..=at + 1])).any(gap => 5 * gap > 4 * span(side))
}

test "with daily passes, no tick beside a far end pass gets a time" (mission: Mission) {
  mission.expect_gap([24; 9])
}

test "with uneven passes, no tick beside a far end pass gets a time" (
  mission: Mission,
  silences: [Silence; 9],
) {
  mission.expect_gap(silences.map(silence => silence.hours))
}

test "a fit is left alone unless an end pass is far" (mission: Mission, silences: [Silence; 9]) {
  flight = mission.flight(silences.map(silence => silence.hours))
  points = flight.samples.map(point)
  for is_at_start in [true, false] {
    facing = Mission { ..mission, is_at_start }
    is_near = excess(facing.passes(points, 0, 1), facing.passes(points, 1, 4)) is some(over)
      and over < -doubt
    if facing.may_be_on_line(points, 1) and not is_near { return }
  }

  expect fitted_as_given(flight.samples).segments
    == fitted_as_given(flight.samples, usual, excerpt).segments
}

// With noise and aging, this is still as far as the rule asks.
type Jump = Int where 10_000 <= it <= 900_000
type SlowAging = Int where -3 <= it <= 3

test "a jump inside an end pass leaves a gap, and no wrong time beside it" (
  routine: Routine,
  count: PassCount,
  position: u8,
  jump: Jump,
  aging: SlowAging,
  min_packets: MinPackets,
) {
  (is_at_start, sign) = (each(true, false), each(1, -1))
  last_pass = (count - 1) * routine.size
  jumped = 1 + Int(position) % (routine.size - 1) + if is_at_start { 0 } else { last_pass }
  var flight = routine.flight(count)
  flight.age(aging)
  flight.jump(jumped, sign * jump)

  mapping = fitted(flight.samples, Criteria { ..usual, min_packets })
  points = flight.samples.map(point)
  expect not covers_gap_before(mapping, flight, jumped)

  next = if is_at_start { routine.size } else { last_pass }
  if not covers_gap_before(mapping, flight, next) { return }
  (from, to) = (points[next - 1], points[next])
  line = line_through([from, to]) else panic("two points are on a line")
  for share in [0.0, 0.25, 0.5, 0.75, 1.0] {
    tick = from.tick + share * (to.tick - from.tick)
    expect is_within(mapping, Point { tick, late: line.at(tick) }, 3000)
  }
}

// Long runs found these.
test "an end's jump that's covered, or costs packets, is one of the rule's exceptions" {
  base = Mission {
    count: 5,
    sizes: [:one; 9],
    is_at_start: false,
    event: :large_jump(20),
    min_packets: 2,
    aging: 6,
    noise: 0,
    seed: 0,
  }

  base.expect_gap([72, 72, 24, 24, 24])
  Mission { ..base, count: 4, event: :large_jump(6) }.expect_gap([72, 8, 24, 24])

  heavy = Mission {
    ..base,
    count: 4,
    sizes: [:one, :one, :many, :one, :one, :one, :one, :one, :one],
  }

  Mission { ..heavy, event: :drift(23), aging: 8 }.expect_gap([72, 24, 72, 24])

  sizes: [PassSize; 9] = [:many, :one, :one, :one, :many, :one, :one, :one, :one]
  Mission { ..base, sizes, event: :large_jump(9), aging: 0 }.expect_gap([24; 9])

  brief = Mission {
    ..base,
    count: 4,
    event: :large_jump(10),
    min_packets: 3,
    aging: 0,
    noise: 8,
    seed: 1_000_000,
  }

  Mission { ..brief, sizes: [:three, :one, :two, :one, :one, :one, :one, :one, :one] }.expect_gap(
    [24; 4]
  )

  longer = Mission {
    ..base,
    count: 9,
    sizes: [:many, :two, :one, :one, :one, :one, :two, :two, :many],
  }

  Mission { ..longer, is_at_start: true, event: :large_jump(12), aging: 0, noise: 1 }.expect_gap(
    [24; 9]
  )
}

fn daily(sizes: [Int]) -> Flight {
  var flight = Flight()
  for size in sizes { flight.send_pass(size) }
  flight
}

// A dot for each packet that fits, an x for each outlier, and a space where there are no times.
fn sketch(flight: Flight, min_packets: Int = 3) -> Text {
  mapping = fitted(flight.samples, Criteria { ..usual, min_packets })
  points = flight.samples.map(point)
  var text = ""
  for at, packet in points {
    if at > 0 and not covers_gap_before(mapping, flight, at) { text.add(" ") }
    text.add(if is_within(mapping, packet, 1001) { "." } else { "x" })
  }

  text
}

// The gap is 86,340 s and the side 172,860 s, so the limit is 7,997.9 microseconds.
test "every packet of the end pass has to be past the limit" {
  var flight = daily([2; 5])
  for at in 0..2 { flight.delay(at, 7998) }
  expect sketch(flight) == "x x ........"
  flight.delay(each(0, 1), -1)
  expect sketch(flight) == ".........."
}

test "a steady clock has one segment between two ends that are cut off" {
  var flight = daily([3; 8][each(0..=3)..])
  flight.jump(3, 20_000)
  flight.jump(flight.samples.size - 3, 500_000)
  ends =
    fitted(flight.samples).segments.flat_map(segment => [segment.first.time, segment.last.time])
  last = flight.samples.size - 1
  expect ends == [0, 2, 3, last - 3, last - 2, last].map(at => flight.samples[at].time)
}

// Packet 19 can, since it's on a line with the last pass however bad it is. README.md names that
// limit.
test "a bad packet that's an outlier doesn't hide an end's jump" {
  var flight = daily([4; 6])
  flight.jump(20, 20_000)
  bad = each(8..24)
  if bad == 19 { return }
  flight.delay(bad, each(-40_000, 5000, 500_000))
  (mapping, points) = (fitted(flight.samples), flight.samples.map(point))
  expect not covers_gap_before(mapping, flight, 20)
  expect count_fitting(mapping, points) == 23 and not is_within(mapping, points[bad], 1001)
}

test "three late passes are outliers if the last pass returns to the line" {
  var flight = daily([4, 4, 4, 1, 1, 1, 6])
  for at in 12..15 { flight.delay(at, 20_000) }
  expect sketch(flight) == "............xxx......"
}

test "a stray that's on a line with two close passes doesn't cut off the last one" {
  var flight = daily([3, 3])
  flight.send(3)
  flight.wait(3600)
  for size in [3, 1, 1] { flight.send_pass(size) }
  flight.delay(12, 20_000)
  expect sketch(flight) == "............x."
}

test "a change of drift before the three passes keeps its corner" {
  var flight = daily([2; 7]), truth = Flight()
  truth.send(5 * 24, apart: 3600)
  flight.change_drift(Flight().coarse + day * 5 / 2, 1000)
  truth.change_drift(Flight().coarse + day * 5 / 2, 1000)
  flight.jump(12, 20_000)
  expect sketch(flight) == "............ x x"
  expect count_fitting(fitted(flight.samples), truth.samples.map(point)) == truth.samples.size
}

// One line holds the pass before the weekend and the two after it.
test "the three passes' line doesn't cover a jump among them" {
  var flight = Flight()
  for hours in [24, 24, 72, 2, 24, 24] {
    flight.send(3)
    flight.wait(hours * 3600)
  }

  flight.jump(9, each(12_000, 30_000))
  expect not covers_gap_before(fitted(flight.samples), flight, 9)
}

// Rules 10 and 11 find neither of these. Only the long run of close passes shows them.
test "the three passes' line doesn't cover a slight jump or corner that a longer run shows" {
  var flight = Flight()
  for hours in List.filled(12, 2) + [72, 24, 24] {
    flight.send(3)
    flight.wait(hours * 3600)
  }

  middle = Flight().coarse + 3 * day
  if each(true, false) {
    flight.jump(39, 30_000)
    expect not covers_gap_before(fitted(flight.samples), flight, 39)
  } else {
    flight.change_drift(middle, 300)
    expect is_within(
      fitted(flight.samples),
      Point { ..point(flight.samples[0]), tick: F64(middle) * 1e6 },
      1000,
    )
  }
}

test "the gap is left even if the three passes have under min_packets" {
  var flight = daily([6, 1, 1, 2, 6])
  flight.jump(10, 20_000)
  expect sketch(flight, min_packets: 5) == ".......... ......"
  expect not sketch(flight, min_packets: 20).contains(".")
}

test "copies of two packets don't give an end pass a segment" {
  var flight = daily([3, 3, 3, 2])
  flight.jump(9, 20_000)
  flight.samples.extend(copy flight.samples[9..])
  expect sketch(flight) == "......... x x x x"
}

test "a reset before the last pass or after the first still starts a partition" {
  (before, after) = each((1, 3), (3, 1))
  var flight = daily([3; 3][..before])
  flight.coarse = 0
  for _ in 0..after { flight.send_pass(3) }
  expect fitted(flight.samples).segments.map(segment => Int(segment.partition)) == [1, 2]
}
