// Least-squares lines from ticks to time. They're kept as ratios of whole numbers of any size, so
// nothing is rounded until a line is asked for a time.
import big { Integer, Nat }
import u128 { U128 }
import ./clock { Tick }
import ./packets { Sample }
import ./seconds { Resolution }

pub fn from_tick(tick: Tick) -> Integer { Nat.from_limbs([tick.low, tick.high]).to_integer() }

pub fn to_tick(number: Integer) -> Tick? {
  limbs = number.magnitude.limbs
  if number.negative or limbs.size > 2 { return none }
  U128 { high: limbs.get(1) else 0, low: limbs.get(0) else 0 }
}

fn divide(dividend: Integer, divisor: Integer, rounding: Round) -> Integer {
  dividend.div_rounded(divisor, rounding) else panic("a line's slope and scale are above 0")
}

// The time at a tick is (intercept + slope * tick) / scale. The slope and the scale are above 0.
pub type Line { intercept: Integer, slope: Integer, scale: Integer }

fn Line.scaled_time(self, tick: Tick) -> Integer { @intercept.add(@slope.mul(from_tick(tick))) }

// The time at a tick, to the nearest multiple of `resolution`. A tie goes to the later one.
pub fn Line.time_at(self, tick: Tick, resolution: Resolution) -> Integer {
  step = Integer.from_i128(resolution)
  scaled_step = @scale.mul(step)
  divide(@scaled_time(tick).shl(1).add(scaled_step), scaled_step.shl(1), :floor).mul(step)
}

// The first tick at which `time_at` reaches `time`, a multiple of `resolution`. It may be negative.
pub fn Line.first_tick_from(self, time: i128, resolution: Resolution) -> Integer {
  doubled = Integer.from_i128(2 * time - resolution).mul(@scale).sub(@intercept.shl(1))
  divide(doubled, @slope.shl(1), :ceiling)
}

fn Line.scaled_error(self, sample: Sample) -> Integer {
  Integer.from_i128(sample.time).mul(@scale).sub(@scaled_time(sample.tick))
}

pub fn Line.holds(self, sample: Sample, tolerance: i128) -> Bool {
  @scaled_error(sample).abs().compare(Integer.from_i128(tolerance).mul(@scale)) <= 0
}

// How much later the sample is than the line. It's rounded, so only `holds` can say what fits.
pub fn Line.error(self, sample: Sample) -> F64 {
  @scaled_error(sample).divide_to_float(@scale) else panic("a line's scale is above 0")
}

// How much later the other line is at a tick, multiplied by both lines' scales.
fn Line.scaled_gap(self, other: Line, tick: Tick) -> Integer {
  other.scaled_time(tick).mul(@scale).sub(@scaled_time(tick).mul(other.scale))
}

// Whether two lines are within `tolerance` of each other at a tick.
pub fn Line.is_near(self, other: Line, tick: Tick, tolerance: i128) -> Bool {
  limit = Integer.from_i128(tolerance).mul(@scale).mul(other.scale)
  @scaled_gap(other, tick).abs().compare(limit) <= 0
}

// The last tick that isn't past where two lines cross, or none if they're parallel.
pub fn Line.crossing(self, other: Line) -> Integer? {
  closing = @slope.mul(other.scale).sub(other.slope.mul(@scale))
  @scaled_gap(other, u128.zero).div_rounded(closing, :floor)
}

// Whether `ticks` ticks last from half to twice `length`.
pub fn Line.has_rate_near(self, ticks: u64, length: i128) -> Bool {
  actual = @slope.mul(Integer.from_i128(ticks))
  nominal = @scale.mul(Integer.from_i128(length))
  actual.shl(1).compare(nominal) >= 0 and actual.compare(nominal.shl(1)) <= 0
}

// The totals over a set of samples that decide its least-squares line.
pub type Sums {
  count: Int = 0,
  ticks: Integer = Integer.from_int(0),
  times: Integer = Integer.from_int(0),
  tick_squares: Integer = Integer.from_int(0),
  products: Integer = Integer.from_int(0),
  time_squares: Integer = Integer.from_int(0),
}

pub fn Sums.of(samples: [Sample]) -> Sums {
  var sums = Sums {}
  for sample in samples { sums = sums.including(sample) }
  sums
}

pub fn Sums.including(self, sample: Sample) -> Sums {
  (tick, time) = (from_tick(sample.tick), Integer.from_i128(sample.time))
  Sums {
    count: @count + 1,
    ticks: @ticks.add(tick),
    times: @times.add(time),
    tick_squares: @tick_squares.add(tick.mul(tick)),
    products: @products.add(tick.mul(time)),
    time_squares: @time_squares.add(time.mul(time)),
  }
}

pub fn Sums.plus(self, other: Sums) -> Sums {
  Sums {
    count: @count + other.count,
    ticks: @ticks.add(other.ticks),
    times: @times.add(other.times),
    tick_squares: @tick_squares.add(other.tick_squares),
    products: @products.add(other.products),
    time_squares: @time_squares.add(other.time_squares),
  }
}

// These three are multiplied by the square of the count.
fn Sums.tick_variance(self) -> Integer { @tick_squares.mul_int(@count).sub(@ticks.mul(@ticks)) }
fn Sums.time_variance(self) -> Integer { @time_squares.mul_int(@count).sub(@times.mul(@times)) }
fn Sums.covariance(self) -> Integer { @products.mul_int(@count).sub(@ticks.mul(@times)) }

// Returns none unless time rises with ticks, which takes at least two different ticks.
pub fn Sums.line(self) -> Line? {
  (variance, covariance) = (@tick_variance(), @covariance())
  if covariance.sign() <= 0 { return none }
  Line {
    intercept: @times.mul(variance).sub(covariance.mul(@ticks)),
    slope: covariance.mul_int(@count),
    scale: variance.mul_int(@count),
  }
}

// The sum of the squares of the line's residuals, to the square yoctosecond. It's none if the line
// is.
pub fn Sums.squared_error(self) -> Integer? {
  (variance, covariance) = (@tick_variance(), @covariance())
  if covariance.sign() <= 0 { return none }
  unexplained = @time_variance().mul(variance).sub(covariance.mul(covariance))
  divide(unexplained, variance.mul_int(@count), :floor)
}
