// Finds strays. A packet is a stray if the table that's fitted without it fits the packets around
// it, covers its reading, and misses it by over ten times the tolerance. Left in, one at the edge
// of a pass can tilt the line of the next pass toward itself, and so seem to fit.
import ./clock { ticks_between }
import ./layout
import ./mapping { Mapping }
import ./neighbors { Place, is_straight }
import ./packets { Sample }
import ./report
import ./runs { Criteria, Tolerance, borders_end_jump, excerpt }
import ./utc { Calendar }

// Refitting everything for each suspect would take too long, so they share this many samples on
// each side. That's enough to refit a short mission whole.
const refit_budget = 10_000

// The samples are in the order they were sent.
pub fn remove(samples: [Sample], criteria: Criteria, calendar: Calendar) -> List<Sample> {
  suspects = find_suspects(samples, criteria)
  trial = Trial { criteria, calendar, extra: refit_budget / max(suspects.size, 1) }
  var kept = List<Sample>()
  for at, sample in samples {
    if not (suspects.has(at) and trial.is_stray(kept, sample, samples[at + 1..])) {
      kept.push(sample)
    }
  }

  kept
}

// The positions of the samples that are worth a refit. If the tolerance is far below the noise then
// most are, so only the most surprising are returned.
fn find_suspects(samples: [Sample], criteria: Criteria) -> Set<Int> {
  // Half of a stray's distance leaves room for the errors of a chord.
  near = 5 * F64(criteria.tolerance)
  var suspects = List<(F64, Int)>()
  for at in 1..samples.size - 1 {
    place = Place.of(samples[..at], samples[at], samples[at + 1..])
    surprise = place.surprise()

    // Between two packets, a table follows their chord or the line of one side.
    is_expected =
      surprise <= near and is_straight(samples[at - 1], samples[at], samples[at + 1], near)

    // If a clock ages fast enough, straight segments miss every good packet that they're not given.
    if not (is_expected or place.is_on_curve(2 * F64(criteria.tolerance))) {
      suspects.push((surprise, at))
    }
  }

  suspects.sort_by(suspect => suspect.0)
  Set.of(suspects.last_items(2000 + samples.size / 500).map(suspect => suspect.1))
}

// Judges a sample by a table that's fitted to those near it, and `extra` more on each side.
pub data Trial { criteria: Criteria, calendar: read Calendar, extra: Int = 0 }

fn Trial.is_stray(self, earlier: [Sample], sample: Sample, later: [Sample]) -> Bool {
  limit = 10 * @criteria.tolerance
  without = @refit_without(Place.of(earlier, sample, later), limit) else return false
  if borders_end_jump(earlier, sample, later, @criteria) { return false }
  (count, error) = without.flaws()

  // A good packet may be all that shows where the drift changed. Then the table is far better with
  // it.
  with_it = @refit(without.samples + [sample])
  (count_with, error_with) = with_it.flaws()
  if with_it.fits(sample) and count_with <= count and 2 * error_with < error { return false }

  // A good packet also looks like a stray in a table that a bad neighbor has bent. So of two in a
  // row, one stays: the one that a side leads to, or else the one that gives the better table.
  (next, rest) = (later[0], later[1..])
  before_next = earlier.last_items(refit_budget) + [sample]
  rival = @refit_without(Place.of(before_next, next, rest), limit) else return true
  close = F64(@criteria.tolerance) / 2
  is_led_to = Place.of(earlier, sample, rest).surprise() <= close
  is_next_led_to = Place.of(earlier, next, rest).surprise() <= close
  (is_led_to, (count, error)) <= (is_next_led_to, rival.flaws())
}

// Returns none unless the table that's fitted without the sample fits the nearest one on each side,
// covers it, and misses it by over `limit`.
pub fn Trial.refit_without(self, place: Place, limit: i128) -> Refit? {
  (previous, next) = (try place.earlier.get(0), try place.later.get(0))

  // A line across a gap needs samples from well beyond it, and room for a few runs to start.
  // Samples that all have one time have no gap, however many they are.
  gap = next.time - previous.time
  var around = List<Sample>()
  for side in [place.earlier, place.later] {
    beyond_gap = if gap == 0 { 0 } else { min(side.count_within(2 * gap), refit_budget) }
    room = 4 * min(@criteria.min_packets, side.samples.size)
    around.extend(side.nearest(beyond_gap + room + @extra))
  }

  refit = @refit(around)
  is_missed = (try refit.distance(place.sample)) > limit
  if not (is_missed and refit.fits(previous) and refit.fits(next)) { return none }

  // Beside a reset, readings are out of order, and the table may only have the same tick from the
  // other side. That's so if a table with the sample fits it, and has no more segments or outliers.
  if previous.tick <= place.sample.tick <= next.tick { return refit }
  with_it = @refit(refit.samples + [place.sample])
  if with_it.fits(place.sample) and with_it.flaws().0 <= refit.flaws().0 { none } else { refit }
}

fn Trial.refit(self, take samples: List<Sample>) -> Refit {
  mapping = layout.fit_as_given(samples, @criteria, @calendar, excerpt)
  Refit { samples, mapping, tolerance: @criteria.tolerance }
}

// Some samples, and the table that they give.
pub type Refit { samples: List<Sample>, mapping: Mapping, tolerance: Tolerance }

// Returns none if the table doesn't cover the sample.
fn Refit.distance(self, sample: Sample) -> i128? {
  residual = try report.measure(sample, @mapping)
  if residual.is_covered { residual.error.abs() } else { none }
}

fn Refit.fits(self, sample: Sample) -> Bool {
  @distance(sample) is some(distance) and distance <= @tolerance
}

// A count of the segments, gaps and outliers, and the total error of the samples that fit. An
// outlier counts double, since leaving one packet out can add a segment by chance.
fn Refit.flaws(self) -> (Int, F64) {
  errors = @samples.filter_map(sample => @distance(sample)).filter(error => error <= @tolerance)
  segments = @mapping.segments[..]
  var count = segments.size + 2 * (@samples.size - errors.size)
  for at in 1..segments.size {
    if ticks_between(segments[at - 1].last.tick, segments[at].first.tick) != 1 { count += 1 }
  }

  (count, errors.sum(error => F64(error)))
}
