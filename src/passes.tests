import ./flights { Flight }

fn ranges(flight: Flight) -> List<(Int, Int)> {
  find_passes(flight.samples).map(pass => (pass.from, pass.to))
}

test "a silence of over 45 minutes ends a pass, and one of just that long doesn't" {
  var flight = Flight()
  expect ranges(flight) == []

  flight.send(3, apart: 45 * 60)
  expect ranges(flight) == [(0, 3)] and is_one_pass(flight.samples)

  flight.delay(2, 1)
  expect ranges(flight) == [(0, 2), (2, 3)] and not is_one_pass(flight.samples)
}
