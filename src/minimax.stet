// The line whose worst error is least. A least-squares line can miss a short pass beside two long
// ones, although this line holds all three.
import big { Integer }
import ./line { Line, Sums }
import ./neighbors { ticks_from }
import ./packets { Sample }
import ./utc { Instant }

// Each round halves the doubt about the slope.
const rounds = 24

// Returns the sums of two points on that line. `rough` is any line that's near the samples. The
// search rounds, so the caller has to check that the line holds them.
pub fn sums(samples: [Sample], rough: Line) -> Sums? {
  ticks = samples.map(sample => sample.tick)
  (first, last) = (try ticks.min(), try ticks.max())
  if first == last { return none }
  points = samples.map(sample => Point {
    sample,
    position: ticks_from(first, sample.tick) / ticks_from(first, last),
    error: rough.error(sample),
  })

  // The best line is within the rough one's worst error of the samples at each end.
  var tilt = 0.0, step = 2 * (try points.map(point => point.error.abs()).max())
  if step == 0 { return Sums.of(samples) }
  for _ in 0..rounds {
    (early, late) = try extremes(points, tilt)
    tilt += if late.position > early.position { step } else { -step }
    step /= 2
  }

  (early, late) = try extremes(points, tilt)
  worst = (late.error_at(tilt) - early.error_at(tilt)) / 2
  Sums.of([try delayed(early.sample, worst), try delayed(late.sample, -worst)])
}

// `position` runs from 0 at the first tick to 1 at the last.
type Point { sample: Sample, position: F64, error: F64 }

// The error that's left once the rough line is made later by `tilt` at the last tick.
fn Point.error_at(self, tilt: F64) -> F64 { @error - tilt * @position }

fn extremes(points: [Point], tilt: F64) -> (Point, Point)? {
  (
    try points.min_by(point => point.error_at(tilt)),
    try points.max_by(point => point.error_at(tilt)),
  )
}

fn delayed(sample: Sample, length: F64) -> Sample? {
  time = (try Integer.from_float(length.round())).add(Integer.from_i128(sample.time))
  Sample { ..sample, time: try Instant.of(try time.to_i128()) }
}
