// Finds excursions: packets that leave a line by more than twice the tolerance and return, with
// twice as many on the line on each side. They're found before any run is grown, because a run that
// starts in one can tilt to take in the next pass, and then the packets never seem to return.
import ./line { Sums }
import ./neighbors { Chord, Place, Side, is_straight }
import ./packets { Sample }
import ./runs { Criteria }
import ./strays { Trial }
import ./utc { Calendar }

// The samples are in the order they were sent.
pub fn remove(samples: [Sample], criteria: Criteria, calendar: Calendar) -> List<Sample> {
  trial = Trial { criteria, calendar }
  var kept = List<Sample>(), at = 0
  while at < samples.size {
    if find(samples, at, Side.earlier(kept), trial) is some(found) {
      kept.extend(found.among)
      at += found.size()
    } else {
      kept.push(samples[at])
      at += 1
    }
  }

  kept
}

// All but `off` are on the line. `among` lie between those, as another station's copies may.
type Excursion {
  before: List<Sample> = [],
  off: List<Sample> = [],
  among: List<Sample> = [],
  after: List<Sample> = [],
}

fn Excursion.size(self) -> Int { @off.size + @among.size }

// The excursion that starts at a sample, if there is one. Its length isn't known, so this tries
// ever longer chords across it, for as long as the `earlier` samples that were kept are straight.
fn find(samples: [Sample], start: Int, earlier: Side, trial: Trial) -> Excursion? {
  ahead = samples[start..]
  tolerance = F64(trial.criteria.tolerance)
  if earlier.surprise(ahead[0]) <= tolerance { return none }

  // A chord has errors too, so this is midway between being on a line and having left it.
  limit = 1.5 * tolerance
  var reach = 1
  while reach < ahead.size {
    behind = earlier.nearest(reach)
    from = try behind.first()
    if behind.size > 2
        and not is_straight(from, behind[behind.size / 2], behind[behind.size - 1], 2 * limit) {
      break
    }

    reach *= 2
    chord = Chord.through(from, ahead[min(reach, ahead.size - 1)]) else continue

    // A sample that was just removed still counts if it's on this chord, since it may be good.
    found =
      follow(chord, limit, Side.earlier(samples[..start]), ahead, max_off: reach) else continue

    // Shorter chords have already judged so short an excursion.
    if 16 * found.size() < reach { continue }

    // The last is judged too, since a good packet may follow a bad one off the chord.
    ends = found.off.first_items(1) + found.off[1..].last_items(1)
    later = Side.later(ahead[found.size()..])
    if found.is_far(trial.criteria)
        and not ends.any(sample => could_be_clock(chord, Place { earlier, sample, later }, trial)) {
      return found
    }
  }

  none
}

// Follows the samples ahead until they've returned to the chord. Each side needs twice as many on
// it as the longest streak that's off it, and one more for each other sample that's off.
fn follow(chord: Chord, limit: F64, earlier: Side, ahead: [Sample], max_off: Int) -> Excursion? {
  if chord.holds(ahead[0], limit) { return none }
  var found = Excursion {}, streak = 0, longest = 0, off_before = 0
  for sample in ahead {
    if chord.holds(sample, limit) {
      found.after.push(sample)
      streak = 0
      if found.among.size + found.after.size >= found.off.size + longest { return found }
      continue
    }

    found.among.append(replace(edit found.after, []))
    found.off.push(sample)
    if found.off.size > max_off { return none }
    streak += 1
    longest = max(longest, streak)

    // The earlier side is counted as it's needed, so that a wrong chord is soon given up.
    while found.before.size < 2 * longest + off_before {
      witness = try earlier.get(found.before.size + off_before)
      if chord.holds(witness, limit) { found.before.push(witness) } else { off_before += 1 }
      if off_before > longest { return none }
    }
  }

  none
}

// Whether at least half of the excursion is over twice the tolerance from the others' line.
fn Excursion.is_far(self, criteria: Criteria) -> Bool {
  line = criteria.clock_line(Sums.of(@before + @among + @after)) else return false
  2 * @off.count(sample => not line.holds(sample, 2 * criteria.tolerance)) >= @off.size
}

// Almost any two passes lie on a line, so a real jump or change of drift between them can look like
// an excursion from it. What tells them apart is where each side was heading.
fn could_be_clock(chord: Chord, place: Place, trial: Trial) -> Bool {
  if place.surprise() <= F64(trial.criteria.tolerance) { return true }

  // A heading is 0 if the side leads to the sample, and 1 if it follows the chord.
  headings = [place.earlier, place.later]
    .filter_map(side => side.trend(place.sample))
    .map(trend => trend.error(place.sample) / chord.error(place.sample))
  on_chord = headings.count(heading => 0.5 < heading < 1.5)
  if on_chord == 2 { return false }
  if on_chord == 0 and not headings.is_empty() { return true }

  // A side is in doubt, so a refit decides. It leaves a gap at a jump, and fits a corner.
  trial.refit_without(place, trial.criteria.tolerance) is none
}
