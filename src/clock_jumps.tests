// Nobody knows when in a gap the clock jumped, so no tick there may get a time.
import ./fitting { covers_gap_before, fits, fitted, fitted_as_given }
import ./flights { Flight, day, microsecond, usual }
import ./mapping { Mapping }
import ./runs
import ./schedules { PassSize, Silence, aging_flight, start_of }

fn daily(passes: Int, size: Int, aging: Int) -> Flight {
  var flight = Flight()
  for _ in 0..passes { flight.send_pass(size) }
  flight.age(aging)
  flight
}

test "an aging clock's jump leaves one gap, and loses no packet, whichever day it's on" {
  size = each(2, 4)
  var flight = daily(24, size, aging: each(1, -10))
  jumped = size * each(3..=21)
  flight.jump(jumped, each(7000, -20_000, 1_000_000))
  mapping = fitted(flight.samples)
  expect flight.samples.all(sample => fits(mapping, sample))
  for packet in 1..flight.samples.size {
    expect covers_gap_before(mapping, flight, packet) == (packet != jumped)
  }
}

test "two passes at an end of the data are enough to show a jump" {
  size = each(2, 4)
  var flight = daily(24, size, aging: each(1, -10))
  jumped = size * each(2, 22)
  flight.jump(jumped, each(7000, -20_000, 1_000_000))
  expect not covers_gap_before(fitted(flight.samples), flight, jumped)
}

test "an aging clock's jump in the middle of a pass leaves a gap" {
  var flight = daily(16, 3, aging: each(1, 10))
  jumped = each(9..39)
  flight.jump(jumped, each(20_000, -1_000_000))
  expect not covers_gap_before(fitted(flight.samples), flight, jumped)
}

test "each of several jumps leaves a gap" {
  var flight = daily(24, 2, aging: each(1, 10))
  first = each(3..12)
  jumps = [first, first + 3, first + 7].map(pass => 2 * pass)
  for packet in jumps { flight.jump(packet, 1_000_000) }
  mapping = fitted(flight.samples)
  expect not jumps.any(packet => covers_gap_before(mapping, flight, packet))
}

type InnerPass = Int where 3 <= it <= 9
type Noise = Int where 0 <= it <= 100
type Excess = Int where 0 <= it <= 2_000_000

// Twelve passes. The clock jumps before the pass `jumped`, by `excess` more than the rule needs.
data Mission {
  sizes: [PassSize; 12],
  jumped: InnerPass,
  excess: Excess,
  is_early: Bool,
  noise: Noise,
  seed: u64,
}

// `hours` has the silence after each pass, and `least` is in microseconds.
fn Mission.flight(self, hours: [Int], aging: Int, least: Int) -> Flight {
  var flight = aging_flight(@sizes, hours, aging)
  flight.jump(start_of(@jumped, @sizes), if @is_early { -least - @excess } else { least + @excess })
  flight.add_noise(@noise, @seed)
  flight
}

fn Mission.is_covered(self, mapping: Mapping, flight: Flight) -> Bool {
  covers_gap_before(mapping, flight, start_of(@jumped, @sizes))
}

// Whether every packet of a pass is an outlier.
fn Mission.misses(self, pass: Int, mapping: Mapping, flight: Flight) -> Bool {
  not flight.samples[start_of(pass, @sizes)..start_of(pass + 1, @sizes)].any(
    sample => fits(mapping, sample)
  )
}

// Short passes beside a jump can also be read as bad packets that leave a line and return, and the
// rules about those come first. Even with no packet removed, a run may pass over the nearest pass.
fn Mission.expect_gap(self, flight: Flight) {
  for (mapping, reach) in [(fitted(flight.samples), 3), (fitted_as_given(flight.samples), 1)] {
    var is_excepted = false
    for pass in @jumped - reach..@jumped + reach {
      if @misses(pass, mapping, flight) { is_excepted = true }
    }

    expect is_excepted or not @is_covered(mapping, flight)
  }
}

// Three daily passes still lie on a line, and aging takes up to 4 ms from the jump between two.
type Aging = Int where -30 <= it <= 30

test "with daily passes of any size, no tick across a jump gets a time" (
  mission: Mission,
  aging: Aging,
) {
  mission.expect_gap(mission.flight([24; 12], aging, least: 12_000))
}

// Three passes lie on a line even if they're weekends apart.
type SlowAging = Int where -3 <= it <= 3

// A weekend beside three close passes needs 24 ms, and aging takes up to 4 ms.
test "with uneven passes, no tick across a jump gets a time" (
  mission: Mission,
  silences: [Silence; 12],
  aging: SlowAging,
) {
  mission.expect_gap(mission.flight(silences.map(silence => silence.hours), aging, least: 28_000))
}

// A long run found this. The lone packet before the jump is off a line through four other passes.
test "a jump that's covered is one of the rule's exceptions" {
  mission = Mission {
    sizes: [:many, :many, :one, :two, :three, :two, :one, :one, :one, :several, :one, :two],
    jumped: 3,
    excess: 0,
    is_early: false,
    noise: 2,
    seed: 0,
  }

  mission.expect_gap(mission.flight([8, 72, 72, 8] + [24; 8], aging: 3, least: 28_000))
}

test "a jump is found although the passes beside it are in no run" {
  base = Mission {
    sizes: [:one, :one, :one, :one, :many, :many, :one, :one, :one, :one, :one, :one],
    jumped: 7,
    excess: 0,
    is_early: false,
    noise: 0,
    seed: 0,
  }

  sizes: [PassSize; 12] = [
    :three,
    :several,
    :one,
    :one,
    :many,
    :three,
    :two,
    :several,
    :several,
    :one,
    :one,
    :many,
  ]
  (mission, aging, size) =
    each((base, 28, 12_000), (Mission { ..base, sizes, jumped: 9 }, 2, 28_000))
  flight = mission.flight([24; 12], aging, size)
  expect not mission.is_covered(fitted(flight.samples), flight)
}

test "a jump is found although the last passes are too short to make a run" {
  var flight = Flight()
  for size in [2, 2, 2, 2, 2, 2, 2, 2, 2, 2, 2][each(0..8)..] + [1, 2, 1, 1] {
    flight.send_pass(size)
  }

  jumped = flight.samples.size - 4
  flight.age(10)
  flight.jump(jumped, 1_000_000)
  expect not covers_gap_before(fitted(flight.samples), flight, jumped)
}

test "a large jump is found although the passes beside it aren't on a line" {
  is_aging_fast = each(true, false)
  var flight = daily(16, 2, aging: if is_aging_fast { 100 } else { 1 })
  pass = each(4..12)
  if not is_aging_fast {
    flight.change_drift(Flight().coarse + pass * day - day * 3 / 2, 1000)
  }

  flight.jump(2 * pass, 1_000_000)
  expect not covers_gap_before(fitted(flight.samples), flight, 2 * pass)
}

test "a drift that changes and changes back isn't a jump" {
  var flight = daily(12, 4, aging: 1)
  margin = each(3, 6, 12) * 3600
  flight.change_drift(Flight().coarse + 5 * day - margin, 1000)
  flight.change_drift(Flight().coarse + 6 * day + margin, -1000)
  expect covers_gap_before(fitted(flight.samples), flight, 6 * 4)
}

// Each group's own line misses the next group by over a tenth of a second.
test "passes that are close together and a little tilted don't make a long gap a jump" {
  var flight = Flight()
  for _ in 0..6 {
    for late in [-900, 0, 900] {
      flight.send(1, apart: 3600)
      flight.delay(flight.samples.size - 1, late)
    }

    flight.wait(7 * day)
  }

  expect runs.find_runs(flight.samples, usual).all(run => not run.follows_jump)
}
