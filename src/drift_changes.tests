// Wherever three passes lie on one line, the next three lie on another, and the lines cross between
// them, the table has to follow those lines. The lines here share no code with the fitting.
import random
import ./fitting { fitted, fitted_as_given }
import ./flights { Flight, day, usual }
import ./mapping { Mapping }
import ./packets { Sample }
import ./plain_lines { Point, Straight, is_within, line_through, origin, point, span }
import ./schedules { PassSize, Silence, aging_flight, reading_before }

// Two lines that cross in the gap from `first` to `last`.
data Corner { before: Straight, after: Straight, first: F64, crossing: F64, last: F64 }

fn corner_between(earlier: [Point], later: [Point], limit: F64 = 1000) -> Corner? {
  (before, after) = (try line_through(earlier, limit), try line_through(later, limit))
  (first, last) = (earlier[earlier.size - 1].tick, later[0].tick)
  (opening, closing) = (before.at(first) - after.at(first), before.at(last) - after.at(last))
  if opening * closing >= 0 { return none }
  crossing = first + (last - first) * opening / (opening - closing)
  Corner { before, after, first, crossing, last }
}

// Lines are furthest apart where one of them ends, and that's where a gap would start.
fn follows(mapping: Mapping, corner: Corner) -> Bool {
  ends = mapping.segments.flat_map(segment => {
    end = F64(segment.last.tick.low)
    [end, end + 1]
  })

  inside = ends.filter(end => corner.first < end < corner.last)
  (inside + [corner.first, corner.crossing, corner.last]).all(tick => {
    line = if tick <= corner.crossing { corner.before } else { corner.after }
    is_within(mapping, Point { tick, late: line.at(tick) }, 5000)
  })
}

// Whether the table has a jump among six passes, in a gap over four times as long as the middle
// one. Rule 10 lets that stay, even if a packet beside the middle gap is then an outlier.
fn has_jump_that_stays(mapping: Mapping, passes: [List<Point>]) -> Bool {
  [1, 2, 4, 5].any(
    next => gap_before(passes, next) > 4 * gap_before(passes, 3)
      and is_uncovered(mapping, passes, next)
  )
}

// Whether the middle of the gap before the pass at `next` has no time.
fn is_uncovered(mapping: Mapping, passes: [List<Point>], next: Int) -> Bool {
  halfway = passes[next][0].tick - gap_before(passes, next) / 2
  not is_within(mapping, Point { tick: halfway, late: 0 }, F64.infinity())
}

fn gap_before(passes: [List<Point>], next: Int) -> F64 {
  span(passes[next - 1].last_items(1) + passes[next].first_items(1))
}

fn misses(mapping: Mapping, pass: [Point]) -> Bool {
  not pass.any(packet => is_within(mapping, packet, 1001))
}

// Whether a pass is outliers, and one segment runs from the pass before it to the pass after.
fn leaves_one_line(mapping: Mapping, passes: [List<Point>], at: Int) -> Bool {
  (from, to) = (passes[at - 1][passes[at - 1].size - 1].tick, passes[at + 1][0].tick)
  misses(mapping, passes[at])
    and mapping.segments.any(
      segment => F64(segment.first.tick.low) <= from and to <= F64(segment.last.tick.low)
    )
}

// Checks the gap in the middle of six passes, if they meet the rule. The table may follow one of
// the `other_corners` instead.
fn expect_to_follow(samples: [Sample], passes: [List<Point>], other_corners: [Corner] = []) {
  corner = corner_between(passes[..3].flatten(), passes[3..].flatten()) else return

  // A change this slight can also be read as bad packets that leave one line and return.
  is_slight = line_through(passes.flatten(), limit: 5000) is not none

  // An outermost pass can meet a rule about bad packets too. In either case, it's only those rules
  // that may keep the table from the lines.
  var mapping = fitted(samples)
  if misses(mapping, passes[0])
      or misses(mapping, passes[5])
      or (is_slight and [2, 3].any(at => leaves_one_line(mapping, passes, at))) {
    mapping = fitted_as_given(samples)
  }

  keeps_jump = has_jump_that_stays(mapping, passes)
  expect follows(mapping, corner)
    or other_corners.any(other => follows(mapping, other))
    or (keeps_jump and is_uncovered(mapping, passes, 3))

  if not (is_slight or keeps_jump) {
    expect (passes[2] + passes[3]).all(packet => is_within(mapping, packet, 1001))
  }
}

type InnerPass = Int where 3 <= it <= 7
type Percent = Int where 0 <= it <= 100
type Aging = Int where -30 <= it <= 30
type Noise = Int where 0 <= it <= 100

table Change | ppb: Int {
  slight     | 100
  usual      | 1000
  faster     | -1000
  large      | -30_000
}

// Ten passes. The drift changes `share` of the way across the gap before the pass `changed`.
data Mission {
  sizes: [PassSize; 10],
  changed: InnerPass,
  share: Percent,
  change: Change,
  aging: Aging,
  noise: Noise,
  seed: u64,
}

// `hours` has the silence after each pass.
fn Mission.flight(self, hours: [Int]) -> Flight {
  var flight = aging_flight(@sizes, hours, @aging)
  flight.change_drift(reading_before(@changed, @share, @sizes, hours), @change.ppb)
  flight.add_noise(@noise, @seed)
  flight
}

fn Mission.passes(self, flight: Flight) -> List<List<Point>> {
  var rest = flight.samples.map(point), passes = List<List<Point>>()
  for size in @sizes {
    later = rest.split_off(size.packets)
    passes.push(replace(edit rest, later))
  }

  passes
}

test "with daily passes, the table follows the lines across every gap where they cross" (
  mission: Mission,
) {
  flight = mission.flight([24; 10])
  passes = mission.passes(flight)
  for first in 0..=4 { expect_to_follow(flight.samples, passes[first..first + 6]) }
}

// A side may have more than three passes while they span under a third of the gap before `next`.
// Some line may hold them all although least squares misses one by up to twice the tolerance. Each
// choice of sides gives a corner, or none if its lines don't cross in the gap.
fn corners_of_longer_sides(passes: [List<Point>], next: Int) -> List<Corner?> {
  gap = gap_before(passes, next)
  var corners = List<Corner?>()
  for from in reverse 0..=next - 3 {
    for to in next + 3..=passes.size {
      (earlier, later) = (passes[from..next].flatten(), passes[next..to].flatten())
      if [earlier, later].all(side => line_through(side, limit: 2000) is not none) {
        corners.push(corner_between(earlier, later, limit: 2000))
      }

      if 3 * span(later) >= gap { break }
    }

    if 3 * span(passes[from..next].flatten()) >= gap { break }
  }

  corners
}

fn Mission.expect_uneven_to_follow(self, hours: [Int]) {
  flight = @flight(hours)
  passes = @passes(flight)
  others = corners_of_longer_sides(passes, @changed)

  // If the longer sides' lines don't cross, the clock may have jumped.
  if others.any(other => other is none) and is_uncovered(fitted(flight.samples), passes, @changed) {
    return
  }

  around = passes[@changed - 3..@changed + 3]
  expect_to_follow(flight.samples, around, others.filter_map(other => other))
}

test "with uneven passes, the table follows the lines across a change of drift" (
  mission: Mission,
  silences: [Silence; 10],
) {
  mission.expect_uneven_to_follow(silences.map(silence => silence.hours))
}

// With so few packets, the aging and the change pass for noise.
test "three close passes may need a fourth to cross a long gap" {
  mission = Mission {
    sizes: [:one; 10],
    changed: 4,
    share: 0,
    change: :usual,
    aging: 12,
    noise: 0,
    seed: 0,
  }

  mission.expect_uneven_to_follow([24, 24, 24, 72, 8, 8, 72, 72, 24, 24])
  slight = Mission { ..mission, changed: 5, change: :slight, aging: 21 }
  slight.expect_uneven_to_follow([24, 24, 24, 24, 72, 8, 8, 72, 24, 24])

  // With the fourth pass, these lines don't cross.
  uncrossed = Mission { ..slight, share: 55, aging: -14 }
  uncrossed.expect_uneven_to_follow([8, 72, 8, 8, 72, 72, 8, 72, 24, 24])
}

// The weekend after the change looks like a jump, and the lone packet before it is left an outlier.
test "a jump in a much longer gap may stay beside a change" {
  mission = Mission {
    sizes: [:one, :one, :many, :one, :many, :one, :one, :one, :one, :one],
    changed: 4,
    share: 5,
    change: :slight,
    aging: -11,
    noise: 0,
    seed: 0,
  }

  mission.expect_uneven_to_follow([8, 24, 24, 8, 72, 8, 24, 24, 24, 24])

  // Here the pass between the change and the weekend is outliers, so neither gap has times.
  sizes: [PassSize; 10] = [
    :several,
    :several,
    :many,
    :one,
    :one,
    :one,
    :several,
    :several,
    :many,
    :two,
  ]
  wider = Mission { ..mission, sizes, changed: 6, share: 24, noise: 82 }
  wider.expect_uneven_to_follow([24, 24, 24, 24, 24, 8, 72, 8, 24, 24])
}

test "a lone packet on the chord between its neighbors isn't a late pass at a slight change" {
  mission = Mission {
    sizes: [:one; 10],
    changed: 6,
    share: 18,
    change: :slight,
    aging: -27,
    noise: 0,
    seed: 0,
  }

  mission.expect_uneven_to_follow([24, 24, 72, 8, 72, 72, 24, 24, 72, 24])
}

// The lone packet before the change is 4.8 ms from a line through the passes around it.
test "a slight change may be one line that a pass leaves" {
  mission = Mission {
    sizes: [:one, :one, :one, :one, :one, :one, :several, :several, :one, :one],
    changed: 6,
    share: 42,
    change: :slight,
    aging: -7,
    noise: 0,
    seed: 0,
  }

  mission.expect_uneven_to_follow([24, 24, 24, 24, 72, 72, 24, 24, 24, 24])
}

// Each mission has a month of daily passes, with the change anywhere in a gap.
test "an aging clock's times are right all through a mission with a change of drift" {
  var flight = Flight(), truth = Flight(), rng = random.new(u64(each(0..50)))
  for _ in 0..30 { flight.send_pass(10 + rng.below(31)) }
  truth.send(29 * 24, apart: 3600)
  (aging, change_at) = (each(1, 10), origin.coarse + 3 * day + rng.below(23 * day))
  flight.age(aging)
  flight.change_drift(change_at, 1000)
  flight.add_noise(20, u64(rng.below(1 << 32)))
  truth.age(aging)
  truth.change_drift(change_at, 1000)

  mapping = fitted(flight.samples)
  expect flight.samples.all(packet => is_within(mapping, point(packet), 1001))
  expect truth.samples.all(hour => is_within(mapping, point(hour), 3000))
}

// Longer runs of the drawn tests found these.
test "the table follows the lines in some hard missions" {
  base = Mission {
    sizes: [:one, :one, :one, :one, :many, :one, :one, :one, :one, :one],
    changed: 7,
    share: 27,
    change: :slight,
    aging: -18,
    noise: 0,
    seed: 0,
  }

  early = Mission { ..base, changed: 4, share: 1 }
  (mission, hours) = each(
    (base, [24; 10]),
    (
      Mission {
        ..early,
        sizes: [:one, :one, :one, :many, :one, :one, :one, :one, :one, :many],
        share: 19,
        change: :usual,
        aging: -12,
      },
      [24, 24, 24, 8, 8, 24, 24, 24, 24, 24],
    ),
    (
      Mission { ..base, sizes: [:one; 10], changed: 5, share: 4, change: :faster, aging: 9 },
      [24, 24, 24, 24, 72, 8, 24, 72, 24, 24],
    ),
    (
      Mission {
        ..early,
        sizes: [:one, :one, :one, :three, :one, :one, :one, :one, :one, :one],
        share: 0,
        change: :large,
        aging: -19,
      },
      [72, 8, 24, 24, 8, 24, 24, 24, 24, 24],
    ),
    (
      Mission { ..base, sizes: [:one; 10], changed: 5, share: 99, change: :usual, aging: 7 },
      [24, 24, 24, 24, 72, 72, 24, 24, 24, 24],
    ),
    (
      Mission {
        ..base,
        sizes: [:one, :one, :one, :one, :several, :one, :many, :one, :two, :two],
        share: 3,
        change: :faster,
        aging: 6,
      },
      [24, 24, 24, 24, 8, 72, 8, 24, 24, 24],
    ),
    (
      Mission {
        ..base,
        sizes: [:one, :one, :one, :one, :one, :one, :many, :two, :two, :many],
        share: 3,
        change: :faster,
        aging: 2,
      },
      [24, 24, 24, 24, 24, 72, 8, 24, 24, 24],
    ),
    (
      Mission { ..base, sizes: [:one; 10], changed: 3, share: 82, aging: 6 },
      [24, 24, 72, 72, 24, 24, 24, 24, 24, 24],
    ),
    (
      Mission {
        ..early,
        sizes: [:one, :one, :one, :many, :one, :two, :one, :one, :one, :one],
        share: 6,
        change: :faster,
        aging: 12,
      },
      [24; 10],
    ),
    (
      Mission {
        sizes: [:three, :two, :one, :one, :three, :three, :three, :two, :one, :three],
        changed: 7,
        share: 11,
        change: :usual,
        aging: 6,
        noise: 27,
        seed: 31_535_940,
      },
      [8, 8, 24, 24, 24, 24, 24, 24, 24, 24],
    ),
    (
      Mission {
        ..early,
        sizes: [:one, :one, :one, :many, :one, :one, :one, :one, :many, :two],
        aging: 18,
      },
      [8, 8, 24, 24, 72, 8, 24, 24, 8, 8],
    ),
    (
      Mission {
        ..early,
        sizes: [:one, :one, :one, :one, :several, :several, :one, :one, :many, :several],
        change: :large,
        aging: 1,
      },
      [72, 72, 72, 8, 72, 72, 72, 24, 72, 8],
    ),
    (
      Mission {
        ..early,
        sizes: [:one, :one, :three, :one, :two, :one, :one, :one, :one, :one],
        share: 2,
        change: :usual,
        aging: 26,
      },
      [72, 72, 8, 24, 24, 24, 24, 24, 24, 24],
    ),
    (
      Mission { ..base, sizes: [:one; 10], share: 4, change: :usual, aging: -8 },
      [24, 24, 24, 72, 8, 72, 72, 8, 24, 24],
    ),
    (
      Mission {
        ..early,
        sizes: [:one, :one, :one, :one, :three, :one, :one, :one, :one, :one],
        share: 100,
        change: :large,
        aging: -7,
      },
      [24, 24, 24, 24, 72, 24, 24, 24, 24, 24],
    ),
    (
      Mission {
        ..base,
        sizes: [:two, :several, :two, :many, :one, :one, :one, :one, :one, :several],
        changed: 3,
        share: 3,
        change: :faster,
        aging: 3,
      },
      [8, 72, 72, 24, 72, 24, 72, 8, 24, 24],
    ),
  )
  flight = mission.flight(hours)
  passes = mission.passes(flight)
  expect_to_follow(flight.samples, passes[mission.changed - 3..mission.changed + 3])
}

fn fits_all(mapping: Mapping, samples: [Sample]) -> Bool {
  samples.all(sample => is_within(mapping, point(sample), 1001))
}

// The reading at noon on the fourth day.
const noon = origin.coarse + day * 7 / 2

// Eight daily passes. The clock ages, and its drift changes by 1 ppm at that noon.
fn slowing(sizes: [Int; 8], aging: Int, start: Str = "2020-01-01T00:00:00Z") -> Flight {
  var flight = Flight(start)
  for size in sizes { flight.send_pass(size) }
  flight.age(aging)
  flight.change_drift(noon, 1000)
  flight
}

// Whether some segment ends within an hour of a reading.
fn turns_at(mapping: Mapping, coarse: Int) -> Bool {
  mapping.segments.any(segment => (Int(segment.last.tick.low) / 1_000_000 - coarse).abs() < 3600)
}

test "three passes lie on a line, although least squares would miss the short one" {
  flight = slowing([40, 40, 40, 2, 40, 40, 1, 1], aging: 25)
  mapping = fitted(flight.samples)
  expect turns_at(mapping, noon) and fits_all(mapping, flight.samples[80..162])
}

test "a bad packet beside a change is an outlier, though it's too near to be a stray" {
  var flight = Flight()
  for _ in 0..8 { flight.send_pass(6) }
  flight.age(each(0, 10))
  change_at = noon + each(-39_000, 0, 37_400)
  flight.change_drift(change_at, each(1000, 30_000))
  bad = each(23, 24)
  flight.delay(bad, each(3400, 8000) * each(1, -1))
  mapping = fitted(flight.samples)
  expect turns_at(mapping, change_at) and not fits_all(mapping, flight.samples[bad..=bad])
  expect fits_all(mapping, flight.samples[..bad] + flight.samples[bad + 1..])
}

test "a leap second in the gap only adds a break" {
  flight = slowing([4, 4, 4, 2, 1, 4, 4, 4], aging: 10, start: "2016-12-28T06:00:00Z")
  plain = fitted(slowing([4, 4, 4, 2, 1, 4, 4, 4], aging: 10).samples)
  mapping = fitted(flight.samples)
  expect turns_at(mapping, noon) and mapping.segments.size == plain.segments.size + 1
}

test "a slightly late pass of an aging clock isn't a change" {
  var flight = Flight()
  for size in [6, 4, 8, 5, 6, 5, 3, 7, 6, 8] { flight.send_pass(size) }
  flight.age(10)
  wanted = fitted(flight.samples[..34] + flight.samples[37..])
  for at in 34..37 { flight.delay(at, -2400) }
  expect fitted(flight.samples).segments == wanted.segments
}

// Three of these passes give a line that's several tolerances wrong across the outage.
test "noisy passes that are close together don't spoil a long gap, or cover a jump in it" {
  var flight = Flight()
  for pass in 0..60 {
    flight.send(20)
    flight.wait(if pass == 29 { 7 * day } else { 4200 })
  }

  is_jump = each(false, true)
  truth = Point { ..point(flight.samples[599]), tick: F64(origin.coarse + 3 * day) * 1e6 }
  if is_jump {
    for at in 600..1200 { flight.delay(at, 20_000) }
  } else {
    flight.change_drift(origin.coarse + 5 * day, 1000)
  }

  flight.add_noise(300, u64(each(0..40)))
  mapping = fitted(flight.samples)
  expect if is_jump { not is_within(mapping, truth, 1e6) } else { is_within(mapping, truth, 1500) }
}

// The lines of the passes around one long gap reach across the other.
test "following the lines across one gap doesn't undo that for another" {
  mission = Mission {
    sizes: [:many; 10],
    changed: each(3..=7),
    share: 99,
    change: :usual,
    aging: each(3, 7, 10),
    noise: 0,
    seed: 0,
  }

  flight = mission.flight(
    each(
      [24, 24, 24, 168, 12, 168, 72, 24, 24, 24],
      [24, 24, 24, 24, 72, 72, 24, 24, 24, 24],
      [24, 24, 24, 24, 168, 168, 24, 24, 24, 24],
    )
  )
  passes = mission.passes(flight)
  for first in 0..=4 { expect_to_follow(flight.samples, passes[first..first + 6]) }
}
