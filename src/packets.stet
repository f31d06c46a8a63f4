// Reads correlation packets from CSV, and has the quality filter judge each one.
import ./clock { SpacecraftClock, Tick }
import ./quality { QualityFilter }
import ./seconds
import ./sheet { Sheet }
import ./utc { Calendar, Instant }

// What a packet says: the clock read `tick` when the packet was sent, at `time`.
pub data Sample { tick: Tick, time: Instant }

// In the order they were sent.
pub fn in_order(samples: [Sample]) -> List<Sample> {
  samples.sorted_by(sample => (sample.time, sample.tick))
}

// The position of the first sample from a time on, or else their number. They're in the order they
// were sent.
pub fn first_from(samples: [Sample], time: Instant) -> Size {
  samples.partition_point(sample => sample.time < time)
}

// The time from the first sample to the last. They're in the order they were sent.
pub fn spread(samples: [Sample]) -> i128 { samples[samples.size - 1].time - samples[0].time }

// A rejected packet may be too damaged to have a sample.
pub type Content = trusted(Sample) | rejected(Sample?)

pub data Packet { line: Int, content: Content }

pub data PacketFile { packets: List<Packet>, has_light_time: Bool }

pub fn read(
  text: Str,
  filter: QualityFilter,
  clock: SpacecraftClock,
  calendar: Calendar,
) -> PacketFile {
  var sheet = Sheet(text, ["coarse", "fine", "received"]), packets = List<Packet>()
  filter.check_columns(sheet)
  while sheet.next() {
    content: Content = if filter.trusts(sheet) {
      :trusted(read_sample(sheet, clock, calendar))
    } else {
      :rejected(sample_if_readable(sheet, clock, calendar))
    }

    packets.push(Packet { line: sheet.line(), content })
  }

  PacketFile { packets, has_light_time: sheet.has("light_time") }
}

fn sample_if_readable(sheet: Sheet, clock: SpacecraftClock, calendar: Calendar) -> Sample? {
  read_sample(sheet, clock, calendar) catch _ { return none }
}

fn read_sample(sheet: Sheet, clock: SpacecraftClock, calendar: Calendar) -> Sample {
  tick = sheet.tick(clock, "coarse", "fine")
  received = sheet.time(calendar, "received")
  if not sheet.has("light_time") { return Sample { tick, time: received } }

  light_time = seconds.parse(sheet.cell("light_time"))
    else fail sheet.invalid("light_time must be a number of seconds, such as 512.25")
  time =
    Instant.of(received - light_time) else fail sheet.invalid("the packet was sent before 1972")
  Sample { tick, time }
}

// The table is fitted to these alone.
pub fn trusted_samples(packets: [Packet]) -> List<Sample> {
  claim result.size == packets.count(packet => packet.content is :trusted(_))
  claim every sample in result {
    any packet in packets { packet.content == :trusted(sample) }
  }

  claim every packet in packets {
    if packet.content is :trusted(sample) { result.has(sample) }
  }

  packets.filter_map(packet => if packet.content is :trusted(sample) { sample } else { none })
}
