// Plain lines through a flight's packets, to judge tables by. They share no code with the fitting.
import u128 { U128 }
import ./flights { Flight, microsecond }
import ./mapping { Mapping }
import ./packets { Sample }

// A reading, and how much later its time is than the clock says. Both are in microseconds.
pub data Point { tick: F64, late: F64 }

pub const origin = Flight()

pub fn point(sample: Sample) -> Point {
  tick = F64(sample.tick.low)
  Point { tick, late: F64((sample.time - origin.time) / microsecond) - tick }
}

pub data Straight { center: Point, slope: F64 }

pub fn Straight.at(self, tick: F64) -> F64 { @center.late + @slope * (tick - @center.tick) }

// The least-squares line, if every point is within `limit` of it.
pub fn line_through(points: [Point], limit: F64 = 1000) -> Straight? {
  center = Point {
    tick: points.sum(p => p.tick) / F64(points.size),
    late: points.sum(p => p.late) / F64(points.size),
  }

  rise = points.sum(p => (p.tick - center.tick) * (p.late - center.late))
  line = Straight { center, slope: rise / points.sum(p => (p.tick - center.tick).powi(2)) }
  if points.all(p => (p.late - line.at(p.tick)).abs() < limit) { line } else { none }
}

pub fn is_within(mapping: Mapping, wanted: Point, limit: F64) -> Bool {
  tick = U128 { low: u64(wanted.tick.round().to_int() else panic("it's a reading")) }
  mapping.convert(1, tick) is some(found)
    and (point(Sample { tick, time: found.time }).late - wanted.late).abs() <= limit
}

pub fn span(points: [Point]) -> F64 { points[points.size - 1].tick - points[0].tick }
