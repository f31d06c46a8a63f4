// Tables that are written by hand, for a clock that counts whole seconds. Each point is a reading,
// and how many microseconds later its time is than the clock says.
import u128 { U128 }
import ./clock { SpacecraftClock }
import ./flights { instant, microsecond }
import ./mapping { Mapping }
import ./packets { Sample }
import ./segment { Anchor, Segment }
import ./utc { Calendar }

const whole_seconds = SpacecraftClock { subticks_per_second: 1 }

// So a leap second starts at the reading 3600.
const origin = instant("2016-12-31T23:00:00Z")

pub fn sent(coarse: Int, late: Int = 0) -> Sample {
  Sample {
    tick: U128 { low: u64(coarse) },
    time: origin + (coarse * 1_000_000 + late) * microsecond,
  }
}

pub fn row(partition: Int, first: (Int, Int), last: (Int, Int)) -> Segment {
  Segment.of(partition, end_at(first), end_at(last), whole_seconds.resolution())
    else panic("that's a segment")
}

fn end_at(point: (Int, Int)) -> Anchor {
  sample = sent(point.0, point.1)
  Anchor { tick: sample.tick, time: sample.time }
}

pub fn table_of(segments: [Segment]) -> Mapping {
  var mapping = Mapping(whole_seconds, Calendar([]))
  for segment in segments {
    mapping.append(segment) catch _ { panic("that's a table") }
  }

  mapping
}

// What a fit makes of a perfect clock.
pub fn across_leap() -> Mapping {
  var fresh = table_of([row(1, (0, 0), (3599, 0)), row(1, (3601, 0), (4000, 0))])
  fresh.add_leap_cut(row(1, (3600, 0), (3600, 0)))
  fresh
}
