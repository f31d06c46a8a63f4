// After a reset the clock counts old ticks again. Every packet here is good, so each has to get its
// own time, in its own partition.
import ./fitting { fits, fitted }
import ./flights { Flight, Routine, day, usual }
import ./runs { Criteria }
import ./packets { Sample }
import ./seconds

// The time from one packet to the next. Two that are much closer lie on almost any line, so they
// can't show a small reset.
table Silence | seconds: Int {
  minute      | 60
  hour        | 3600
  overnight   | day
}

// It takes three packets to start a segment.
type PacketCount = Int where 3 <= it <= 12

// The packets of one partition.
data Era { packets: PacketCount, silences: [Silence; 11] }

fn Flight.fly(edit self, era: Era) -> List<Sample> {
  for silence in era.silences[..era.packets - 1] { @send(1, apart: silence.seconds) }
  @send(1, apart: 0)
  replace(edit @samples, [])
}

type Setback = Int where 1 <= it <= 400

type Restart =
  | from_zero              // just after a packet, so it may pass its old count before the next
  | seconds_back(Setback)  // the next packet reads this much less than the last
  | hours_back(Setback)

fn Flight.reset(edit self, restart: Restart, silence: Silence) {
  last = @coarse
  @wait(1)
  @coarse = 0
  @wait(silence.seconds)
  match restart {
    :from_zero => {}
    :seconds_back(count) => @coarse = max(0, last - count)
    :hours_back(count) => @coarse = max(0, last - count * 3600)
  }
}

// This is stated again here, so that a slip in the program's can't change both.
const longest_silence_in_pass = 45 * 60 * seconds.second

// The packets that have no copy among the `others`.
fn count_unshared(samples: [Sample], others: [Sample]) -> Int {
  samples.count(
    sample => not others.any(
      other => other.tick == sample.tick
        and (other.time - sample.time).abs() <= longest_silence_in_pass
    )
  )
}

// Rule 12 gives way if three other passes set a line, and one side has little but copies.
fn is_just_copies(before: [Sample], after: [Sample], min_packets: Int) -> Bool {
  all = before + after
  silences = List.filled_by(all.size - 1, at => all[at + 1].time - all[at].time)
  silences.count(length => length > longest_silence_in_pass) >= 3
    and (count_unshared(after, before) < min_packets - 1
      or (count_unshared(before, after) == 0
        and silences.get(2 * before.size - 1) is some(length)
        and length > longest_silence_in_pass))
}

test "a steady clock's reset starts a partition, and loses no packet" (
  first_reading: u32,
  slow_ppm: i8,
  eras: [Era; 2],
  restart: Restart,
  silence: Silence,
) {
  var flight = Flight { ..Flight(), coarse: first_reading, slow_ppm }
  before = flight.fly(eras[0])
  flight.reset(restart, silence)
  after = flight.fly(eras[1])
  if is_just_copies(before, after, usual.min_packets) { return }

  mapping = fitted(before + after)
  expect before.all(sample => fits(mapping, sample, partition: 1))
  expect after.all(sample => fits(mapping, sample, partition: 2))
}

type PassCount = Int where 3 <= it <= 8
type MinPackets = Int where 2 <= it <= 5

// How far the clock goes back, counted in the time between two packets. So readings come twice.
type Steps = Int where 1 <= it <= 15

test "a reset inside any pass starts a partition and loses no packet, despite noise" (
  routine: Routine,
  count: PassCount,
  position: u8,
  steps: Steps,
  min_packets: MinPackets,
) {
  var flight = routine.flight(count)
  first = each(0..count) * routine.size + 1 + Int(position) % (routine.size - 1)
  flight.set_back(first, steps * routine.spacing.seconds)
  (before, after) = (flight.samples[..first], flight.samples[first..])
  if min(before.size, after.size) < min_packets { return }
  if is_just_copies(before, after, min_packets) { return }

  mapping = fitted(flight.samples, Criteria { ..usual, min_packets })
  expect before.all(sample => fits(mapping, sample, partition: 1))
  expect after.all(sample => fits(mapping, sample, partition: 2))
}

fn ordinary(passes: Int) -> Flight {
  Routine { size: 10, spacing: :minute, slow_ppm: 20, noise: 100, seed: 1 }.flight(passes)
}

// How many packets fit each partition.
fn counts(samples: [Sample]) -> List<Int> {
  mapping = fitted(samples)
  List.filled_by(
    mapping.segments.last()?.partition else 0,
    at => samples.count(sample => fits(mapping, sample, partition: at + 1)),
  )
}

test "a bad packet, a pause or a change of drift doesn't hide a reset inside a pass" {
  var flight = ordinary(7)
  flight.set_back(35, 180)
  flight.jump(35, each(0, 600_000_000))
  flight.change_drift(Flight().coarse + 3 * day + 600, each(0, 1000))
  bad = each(33..37)
  flight.delay(bad, each(50_000, -20_000_000))
  expect counts(flight.samples) == if bad < 35 { [34, 35] } else { [35, 34] }
}

test "a reading that comes twice isn't a reset if the clock counts on along the earlier line" {
  var flight = ordinary(7)
  packet = each(0..70)
  flight.samples.push(flight.samples[packet])
  flight.delay(70, each(1_000_000, 60_000_000))
  expect counts(flight.samples) == [70]
}

test "packets that step back and later return to the line are outliers" {
  var flight = ordinary(30)
  count = each(3, 20, 50)
  for packet in 125..125 + count { flight.delay(packet, 180_000_000) }
  flight.samples.remove_range(125 + count, 128 + count)
  flight.samples.extend(flight.samples[122..125].map(sample => Sample {
    ..sample,
    time: sample.time + 180 * seconds.second,
  }))

  expect counts(flight.samples) == [297 - count]
}

// A drawn run found this.
test "with no line yet, one repeated reading can show a reset" {
  var flight = Flight()
  flight.send(4)
  flight.wait(3540)
  flight.send(2)
  flight.set_back(3, 120)
  expect counts(flight.samples) == [3, 3]
}

test "two new readings at the end of the last pass are enough to show a reset" {
  var flight = ordinary(5)
  flight.set_back(41, 60)
  flight.samples.truncate(44)
  expect counts(flight.samples) == [41, 3]
  expect counts(flight.samples[..43]) == [41]

  flight = Routine { size: 12, spacing: :second, slow_ppm: 0, noise: 1, seed: 64 }.flight(5)
  flight.set_back(53, 5)
  expect counts(flight.samples) == [53, 7]
  expect counts(flight.samples[..each(58, 59)]) == [53]
}

test "each of several like resets starts a partition, in one pass or in many" {
  var flight = Flight()
  if each(true, false) { flight.send(80) } else { flight = ordinary(8) }
  for first in 5..80 by 10 { flight.set_back(first, 180) }
  expect counts(flight.samples) == [5, 10, 10, 10, 10, 10, 10, 10, 5]
}
