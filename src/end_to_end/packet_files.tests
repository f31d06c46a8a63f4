// Made-up files of packets, for the tests that run the whole tool.
import ../flights { day, instant, microsecond, nanosecond }
import ../seconds { second }
import ../utc { Calendar }

// A packet that's due this many seconds after the start, and is stamped `late` after that.
pub data Packet { due: Int, coarse: Int, late: i128 = 0 }

// A packet from a clock that keeps perfect time.
pub fn on_time(due: Int) -> Packet { Packet { due, coarse: 1_000_000 + due } }

// In the order of the file's lines.
pub data Packets { lines: List<Packet> }

pub fn packets_at(times: [Int]) -> Packets { Packets { lines: times.map(on_time) } }

// Passes that start at these seconds.
pub fn passes_at(starts: [Int], size: Int = 3, apart: Int = 60) -> Packets {
  packets_at(starts.flat_map(start => List.filled_by(size, at => start + at * apart)))
}

pub fn passes_on(days: [Int]) -> Packets { passes_at(days.map(number => number * day)) }

pub fn daily(passes: Int, size: Int, apart: Int = 60) -> Packets {
  passes_at(List.filled_by(passes, number => number * day), size, apart)
}

// A pass a day, of each size.
pub fn daily_of(sizes: [Int]) -> Packets {
  var lines = List<Packet>()
  for number, size in sizes { lines.append(passes_at([number * day], size).lines) }
  Packets { lines }
}

// `late` gives each packet's delay, from the second when it's due.
pub fn Packets.delayed(self, late: fn(Int) -> i128) -> Packets {
  Packets { lines: @lines.map(packet => Packet { ..packet, late: packet.late + late(packet.due) }) }
}

// Makes the packets that are due from `first` on read this many seconds less.
pub fn Packets.set_back(self, first: Int, clock_seconds: Int) -> Packets {
  Packets {
    lines: @lines.map(packet => Packet {
      ..packet,
      coarse: packet.coarse - if packet.due >= first { clock_seconds } else { 0 },
    }),
  }
}

pub fn Packets.plus(self, more: [Packet]) -> Packets { Packets { lines: @lines + more } }

pub fn Packets.csv(self, start: Str = "2020-03-01T00:00:00Z") -> Text {
  (origin, calendar) = (instant(start), Calendar([]))
  var csv = "coarse,fine,received\n"
  for packet in @lines {
    csv.add("{packet.coarse},0,{calendar.format(origin + packet.due * second + packet.late, 1)}\n")
  }

  csv
}

// What a clock has lost, if it slows by 1 ppm at the second `start`.
pub fn lost_since(start: Int, elapsed: Int) -> i128 { max(0, elapsed - start) * microsecond }

// What a clock has lost, if it ages by 1e-8 a day.
pub fn aged(elapsed: Int) -> i128 { (5 * elapsed * elapsed + day / 2) / day * nanosecond }

// The same, if it ages by 1e-9 a day.
pub fn aged_slowly(elapsed: Int) -> i128 { aged(elapsed) / (10 * nanosecond) * nanosecond }

// The faster one, if it stops aging at noon on the fourth day and then loses `ppb` more.
pub fn aged_then_steady(elapsed: Int, ppb: Int) -> i128 {
  noon = day * 7 / 2
  if elapsed < noon {
    aged(elapsed)
  } else {
    aged(noon) + (35 + ppb) * (elapsed - noon) * nanosecond
  }
}
