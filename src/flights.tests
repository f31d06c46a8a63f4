// Made-up flights for the tests of fitting. The clock counts microseconds.
import random
import u128 { U128 }
import ./clock { SpacecraftClock, Tick }
import ./packets { Sample }
import ./runs { Criteria, Tolerance }
import ./seconds
import ./utc { Calendar, Instant }

pub const nanosecond: i128 = seconds.second / 1_000_000_000
pub const microsecond: i128 = 1000 * nanosecond
pub const millisecond: Tolerance = 1000 * microsecond
pub const day = 86_400

pub const usual = Criteria {
  clock: SpacecraftClock { subticks_per_second: 1_000_000 },
  tolerance: millisecond,
}

pub fn instant(text: Str) -> Instant { Calendar([]).parse(text) else panic("that's a time") }

pub fn tick_at(coarse: Int, fine: Int = 0) -> Tick { U128 { low: u64(coarse * 1_000_000 + fine) } }

// `coarse` and `time` are the truth. The clock loses `slow_ppm` microseconds each second.
pub data Flight {
  coarse: Int = 1_000_000,
  time: Instant,
  slow_ppm: Int = 0,
  samples: List<Sample> = [],
}

pub fn Flight.new(start: Str = "2020-01-01T00:00:00Z") -> Flight { Flight { time: instant(start) } }

pub fn Flight.wait(edit self, clock_seconds: Int) {
  @coarse += clock_seconds
  @time += i128(clock_seconds) * (1_000_000 + @slow_ppm) * microsecond
}

// Sends packets, and waits `apart` seconds after each.
pub fn Flight.send(edit self, count: Int, apart: Int = 60) {
  for _ in 0..count {
    @samples.push(Sample { tick: tick_at(@coarse), time: @time })
    @wait(apart)
  }
}

pub fn Flight.delay(edit self, packet: Int, microseconds: Int) {
  @samples[packet].time += microseconds * microsecond
}

// Gives every packet a normal error, whose standard deviation is in microseconds.
pub fn Flight.add_noise(edit self, deviation: Int, seed: u64 = 1) {
  var rng = random.new(seed)
  for packet in 0..@samples.size {
    @delay(packet, (rng.normal() * F64(deviation)).round().to_int() else panic("it's small"))
  }
}

// Sends packets a minute apart, and waits until the same time the next day.
pub fn Flight.send_pass(edit self, count: Int) {
  @send(count)
  @wait(day - count * 60)
}

// Makes the clock's rate fall by this many parts in a billion each day.
pub fn Flight.age(edit self, daily_ppb: Int) {
  start = @samples[0].time
  for packet, sample in copy @samples {
    elapsed = Int((sample.time - start) / seconds.second)
    @delay(packet, daily_ppb * elapsed * elapsed / (2000 * day))
  }
}

// From a reading on, makes the clock lose this many more parts in a billion.
pub fn Flight.change_drift(edit self, coarse: Int, ppb: Int) {
  for packet, sample in copy @samples {
    @delay(packet, ppb * max(0, Int(sample.tick.low) / 1_000_000 - coarse) / 1000)
  }
}

// Makes this packet and all the later ones this many microseconds later.
pub fn Flight.jump(edit self, first: Int, microseconds: Int) {
  for packet in first..@samples.size { @delay(packet, microseconds) }
}

// Makes this packet and all the later ones read this many seconds less.
pub fn Flight.set_back(edit self, first: Int, clock_seconds: Int) {
  for edit sample in @samples[first..] { sample.tick.low -= u64(clock_seconds * 1_000_000) }
}

pub type Event =
  | packets(count: u8, apart: u8)
  | silence(u16)
  | drift(i8)
  | jump(i16)
  | reset(u8)
  | bad_packet(i16)
  | replay(u8)

// A flight that starts an hour before a leap second.
pub fn eventful(events: [Event]) -> Flight {
  var flight = Flight("2016-12-31T23:00:00Z")
  for event in events {
    match event {
      :packets(count, apart) => flight.send(Int(count) % 16, Int(apart))
      :silence(length) => flight.wait(Int(length))
      :drift(ppm) => flight.slow_ppm = ppm
      :jump(size) => flight.time += size * 100 * microsecond
      :reset(coarse) => flight.coarse = coarse
      :bad_packet(error) => {
        flight.send(1)
        flight.delay(flight.samples.size - 1, Int(error) * 100)
      }
      :replay(packet) => if flight.samples.get(packet) is some(sent) {
        flight.samples.push(Sample { tick: sent.tick, time: flight.time })
      }
    }
  }

  flight
}

type PassSize = Int where 3 <= it <= 12
type Noise = Int where 0 <= it <= 140

pub table Spacing | seconds: Int {
  second          | 1
  ten_seconds     | 10
  minute          | 60
}

// Daily passes that are all alike, from a steady clock.
pub data Routine { size: PassSize, spacing: Spacing, slow_ppm: i8, noise: Noise, seed: u64 }

// The packets at their true times.
pub fn Routine.exact(self, passes: Int) -> Flight {
  var flight = Flight { ..Flight(), slow_ppm: @slow_ppm }
  for _ in 0..passes {
    flight.send(@size, @spacing.seconds)
    flight.wait(day - @size * @spacing.seconds)
  }

  flight
}

pub fn Routine.flight(self, passes: Int) -> Flight {
  var flight = @exact(passes)
  flight.add_noise(@noise, @seed)
  flight
}
