import ./flights { Flight, microsecond }

// The worst error of the line that `sums` gives, in microseconds.
fn worst_error(samples: [Sample]) -> F64 {
  rough = Sums.of(samples).line() else panic("time rises with ticks")
  line = sums(samples, rough)?.line() else panic("there's a best line")
  worst = samples.map(sample => line.error(sample).abs()).max() else panic("there are samples")
  worst / F64(microsecond)
}

// No line does better than half of the furthest that a packet is from a chord across it, and some
// line does that well.
test "the worst error is as small as it can be" (errors: [i16; 7], gaps: [u8; 7]) {
  var flight = Flight(), seconds = List<F64>()
  for at in 0..7 {
    seconds.push(F64(flight.coarse))
    flight.send(1, apart: 60 + 500 * Int(gaps[at]))
    flight.delay(at, errors[at])
  }

  var least = 0.0
  for last in 0..7 {
    for middle in 0..last {
      for first in 0..middle {
        share = (seconds[middle] - seconds[first]) / (seconds[last] - seconds[first])
        chord = F64(errors[first]) * (1 - share) + F64(errors[last]) * share
        least = max(least, (F64(errors[middle]) - chord).abs() / 2)
      }
    }
  }

  expect (worst_error(flight.samples) - least).abs() < 0.1
}
