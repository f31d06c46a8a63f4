// Follows the station whose copies continue the line. Nothing says which station a copy is from, so
// stations are known by how far apart their stamps are.
import ./neighbors { Chord, Side, is_straight }
import ./packets { Sample, first_from, in_order, spread }
import ./passes { Pass }
import ./runs { Criteria }
import ./track { Course, Track }
import ./utc { Instant }

// `unexplained` has the samples that weren't kept, and aren't from a station that an earlier pass
// showed.
pub data Verdict { kept: List<Sample>, unexplained: List<Sample> }

pub fn follow(passes: [Pass], criteria: Criteria) -> Verdict {
  by_reading = passes.map(pass => pass.samples.sorted_by(sample => sample.tick))
  var follower = Follower(by_reading, criteria)
  for samples in by_reading { follower.add_pass(readings(samples)) }
  Verdict { kept: follower.kept, unexplained: follower.unexplained }
}

// The copies of each reading, in the order they were sent. The samples are one pass's, sorted by
// reading.
fn readings(samples: [Sample]) -> List<[Sample]> {
  var found = samples.chunks_by(sample => sample.tick)
  found.sort_by(copies => copies[0].time)
  found
}

// Copies that disagree. `offsets` has how much later each is than the one that was `chosen`.
type Choice { chosen: Sample, offsets: List<i128> }

fn Choice.spread(self) -> i128 { @offsets[@offsets.size - 1] - @offsets[0] }

// More copies than this are a stuck clock or a placeholder, and would be slow to match.
const max_stations = 16

// The offset of the station whose stamps are about this `late`, if there is one.
fn Choice.station(self, late: F64, tolerance: F64) -> i128? {
  if @offsets.size > max_stations { return none }
  offset = try @offsets.min_by(offset => (late - F64(offset)).abs())
  if (late - F64(offset)).abs() <= max(2 * tolerance, F64(offset.abs()) / 100) {
    offset
  } else {
    none
  }
}

// Whether stamps that are this `late` are from one of the stations that weren't chosen.
fn Choice.rejects(self, late: F64, tolerance: F64) -> Bool {
  @station(late, tolerance) is some(offset) and F64(offset.abs()) > tolerance
}

type Follower {
  criteria: Criteria,
  track: Track,
  agreed: List<Sample>,           // a packet for each reading of the mission whose copies agree
  extremes: [List<Sample>; 2],    // the earliest copy of every reading, and the latest
  typical: Sample? = none,        // a packet of the last pass
  usual: Choice? = none,          // the typical choice of the last pass that had any
  is_usual_recent: Bool = false,  // whether that was the pass before this one
  kept: List<Sample> = [],
  unexplained: List<Sample> = [],
}

// `by_reading` has each pass's samples, sorted by reading.
fn Follower.new(by_reading: [List<Sample>], criteria: Criteria) -> Follower {
  var agreed = List<Sample>(), earliest = List<Sample>(), latest = List<Sample>()
  for samples in by_reading {
    for copies in readings(samples) {
      if spread(copies) <= criteria.tolerance { agreed.push(copies[0]) }
      earliest.push(copies[0])
      latest.push(copies[copies.size - 1])
    }
  }

  Follower {
    criteria,
    track: Track(F64(criteria.tolerance)),
    agreed,
    extremes: [earliest, in_order(latest)],
  }
}

fn Follower.tolerance(self) -> F64 { F64(@criteria.tolerance) }

// `heard` has the copies of each of the pass's readings.
fn Follower.add_pass(edit self, heard: [[Sample]]) {
  course = @track.course(heard[0][0])
  start = @kept.size
  slack = @slack(heard, course)
  var choices = List<Choice>()
  for copies in heard {
    if spread(copies) <= slack {
      @kept.extend(copies)
      continue
    }

    chosen = @choose(copies, course, choices)
    choices.push(Choice { chosen, offsets: copies.map(other => other.time - chosen.time) })
    for other in copies {
      if (other.time - chosen.time).abs() <= @criteria.tolerance {
        @kept.push(other)
      } else if not @is_known_copy(other, copies) {
        @unexplained.push(other)
      }
    }
  }

  @is_usual_recent = not choices.is_empty()
  if @is_usual_recent {
    usual = usual_choice(choices, course)
    if usual.spread() > 2 * slack { @remove_other_stations(start, choices, usual, course) }
    @usual = usual
  }

  @add_to_track(start, course)
}

// The good station may have missed a packet that others heard, so choices on the line come first.
fn usual_choice(choices: [Choice], course: Course?) -> Choice {
  var best = choices.filter(choice => course?.holds(choice.chosen) == true)
  if best.is_empty() { best = choices }
  best.sort_by(choice => choice.spread())
  best[best.size / 2]
}

// Copies that are no further apart than this are all kept, for the runs to judge.
fn Follower.slack(self, heard: [[Sample]], course: Course?) -> i128 {
  spreads = heard.filter(copies => copies.size > 1).map(copies => spread(copies))
  wide = spreads.filter(length => length > @criteria.tolerance)

  // With no line yet, one odd reading may be all that shows a reset.
  if course is none and @usual is none and heard.size > 1 and wide is [only] { return only }

  // If most copies agree, the others may just be noisy.
  if 2 * wide.size > spreads.size { @criteria.tolerance } else { 2 * @criteria.tolerance }
}

fn Follower.is_known_copy(self, sample: Sample, copies: [Sample]) -> Bool {
  copies.size <= max_stations and copies.any(own => @is_known_station(F64(sample.time - own.time)))
}

fn Follower.is_known_station(self, late: F64) -> Bool {
  @usual is some(usual) and usual.rejects(late, @tolerance())
}

// The line is the best evidence of which copy is right. Next comes the station that's being
// followed, which carries the table through a change of drift, a jump or a reset. With neither,
// there's only a guess. `choices` are the ones that were already made in this pass.
fn Follower.choose(self, copies: [Sample], course: Course?, choices: [Choice]) -> Sample {
  followed = @followed_copy(copies, choices)
  @copy_on_course(copies, course, followed, choices)
    else followed
    else @guess(copies, course, choices)
}

// The copy that continues the line, if one does so clearly enough to overrule the `followed` one.
fn Follower.copy_on_course(
  self,
  copies: [Sample],
  course: Course?,
  followed: Sample?,
  choices: [Choice],
) -> Sample? {
  expected = try course
  nearest =
    copies.min_by(sample => expected.chord.error(sample).abs()) else panic("a reading has a packet")
  rival = followed else return if expected.holds(nearest) { nearest } else { none }

  // Once the drift has changed, another station may cross the old line. So it takes a clear miss,
  // straight from the line, to leave a station.
  was_on_line = choices.last().map(choice => expected.holds(choice.chosen)) else @track.is_current()
  margin = min(expected.limit / 2, expected.chord.error(rival).abs() - @tolerance())
  if was_on_line and expected.chord.holds(nearest, margin) { nearest } else { none }
}

// The copy from the station that's being followed. The pass before comes first, since its usual
// choice stands for many readings, and this pass's last choice for just one.
fn Follower.followed_copy(self, copies: [Sample], choices: [Choice]) -> Sample? {
  (if @is_usual_recent { @same_station(copies, @usual) } else { none })
    else @same_station(copies, choices.last())
}

// The copy from the station that was chosen before, if the copies are as far apart as they were
// then.
fn Follower.same_station(self, copies: [Sample], before: read Choice?) -> Sample? {
  choice = try before
  if copies.size > max_stations { return none }
  try copies.first_where(
    own => copies.all(other => choice.station(F64(other.time - own.time), @tolerance()) is not none)
  )
}

// With no line to go by, this is the copy that the packets nearby clearly lead to. Failing that,
// it's as early or late among its copies as the last choice was.
fn Follower.guess(self, copies: [Sample], course: Course?, choices: [Choice]) -> Sample {
  best = copies.min_by(sample => @surprise(sample, course)) else panic("a reading has a packet")
  width = F64(spread(copies))
  if @surprise(best, course) <= max(@tolerance(), width / 4) { return best }

  before =
    (if @usual is some(usual) { usual } else { choices.last() else return @first_choice(copies) })
  wanted = width * F64(-before.offsets[0]) / F64(before.spread())
  copies.min_by(sample => (F64(sample.time - copies[0].time) - wanted).abs())
    else panic("a reading has a packet")
}

// The latest copy, unless only the earliest ones go on along a line.
fn Follower.first_choice(self, copies: [Sample]) -> Sample {
  (earliest, latest) = (copies[0], copies[copies.size - 1])
  if @goes_on(from_on(@extremes[0], earliest)) and not @goes_on(from_on(@extremes[1], latest)) {
    earliest
  } else {
    latest
  }
}

fn Follower.goes_on(self, side: Side) -> Bool {
  side.nearest(3) is [first, middle, last] and is_straight(first, middle, last, 2 * @tolerance())
}

// The packets on either side may lead to a copy, or its station's later copies may lead back to the
// last pass.
fn Follower.surprise(self, sample: Sample, course: Course?) -> F64 {
  var least = min(Side.earlier(@kept).surprise(sample), from_on(@agreed, sample).surprise(sample))

  // A clock often keeps its rate through a jump or a reset.
  if @kept.last() is some(last) {
    slope =
      course?.chord else Chord.through(@kept[0], last) else Chord.nominal(last, @criteria.clock)
    least = min(least, slope.moved_to(last).error(sample).abs())
  }

  if @usual is none and @typical is some(typical) {
    for series in @extremes {
      later = from_on(series, sample)
      if later.get(0) == sample { least = min(least, later.surprise(typical)) }
    }
  }

  least
}

fn from_on(samples: [Sample], first: Sample) -> Side {
  Side.later(samples[first_from(samples, first.time)..])
}

// A station that's wrong about its copies is just as wrong about the packets of that pass that only
// it heard. With no line yet, the pass may be the whole mission, so they're only removed from among
// the copies.
fn Follower.remove_other_stations(
  edit self,
  start: Int,
  choices: [Choice],
  usual: Choice,
  course: Course?,
) {
  (first, last) = (choices[0].chosen, choices[choices.size - 1].chosen)
  is_on_course = course?.holds(usual.chosen) == true
  slope = (if is_on_course { course?.chord } else { Chord.through(first, last) }) else return

  // Only the line is sure enough to overrule a choice.
  settled = Set.of(if is_on_course { [] } else { choices.map(choice => choice.chosen.tick) })
  for sample in @kept.split_off(start) {
    late = slope.moved_to(usual.chosen).error(sample)
    is_in_reach = course is not none or first.tick < sample.tick < last.tick
    if settled.has(sample.tick) or not (is_in_reach and usual.rejects(late, @tolerance())) {
      @kept.push(sample)
    } else if not @is_known_station(late) {
      @unexplained.push(sample)
    }
  }
}

// The pass is what was kept from `start` on.
fn Follower.add_to_track(edit self, start: Int, course: Course?) {
  samples = @kept[start..]
  middle = samples[samples.size / 2]
  slope = (if @typical is some(last) { Chord.through(last, middle) } else { none })
    else Chord.nominal(middle, @criteria.clock)
  var typical = samples.sorted_by(sample => slope.error(sample))[samples.size / 2]

  // A pass that only the other station heard doesn't set a new line.
  if not @is_usual_recent
      and course is some(expected)
      and not expected.holds(typical)
      and @usual?.station(expected.chord.error(typical), @tolerance()) is some(offset)
      and Instant.of(typical.time - offset) is some(time) {
    typical.time = time
  }

  @typical = typical
  @track.add(typical)
}
