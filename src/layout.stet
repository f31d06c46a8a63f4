// Lays runs out as the segments of a mapping, with a new partition at each reset and a break at
// each leap second. Runs are fitted in elapsed time, so packets on both sides of a leap second
// share a line.
import big { Integer }
import ./copies
import ./eras { Era }
import ./excursions
import ./line { Line, from_tick, to_tick }
import ./mapping { Mapping }
import ./packets { Sample, in_order }
import ./runs {
  Criteria, Extent, Joint, Run, all_data, find_runs, joint, joint_between_eras, wrongly_removed,
}
import ./seconds { Resolution }
import ./segment { Anchor, Partition, Segment }
import ./strays
import ./utc { Calendar, Instant }

// The ticks from `first` to `last` that a line is to cover, before it's cut at leap seconds.
type Stretch { partition: Partition, line: Line, first: Integer, last: Integer }

// One bad packet can hide another. More rounds than this seldom find anything but noise.
const max_screening_rounds = 3

// Bad copies and other bad packets are removed first, so that the table is just what it would be
// without them. Any that a change of drift explains are then put back.
pub fn fit(samples: [Sample], criteria: Criteria, calendar: Calendar) -> Mapping {
  claim result.clock == criteria.clock and result.calendar == calendar

  sifted = copies.sift(in_order(samples), criteria)
  var kept = copy sifted.kept
  for _ in 0..max_screening_rounds {
    count = kept.size
    kept = excursions.remove(kept, criteria, calendar)
    kept = strays.remove(kept, criteria, calendar)
    if kept.size == count { break }
  }

  kept.append(wrongly_removed(sifted.kept, kept, criteria))
  fit_eras(eras.split(sifted.kept, kept, sifted.resets), criteria, calendar)
}

pub fn fit_as_given(
  samples: [Sample],
  criteria: Criteria,
  calendar: Calendar,
  extent: Extent = all_data,
) -> Mapping {
  claim result.clock == criteria.clock and result.calendar == calendar

  fit_eras([Era { samples, extent }], criteria, calendar)
}

fn fit_eras(found: [Era], criteria: Criteria, calendar: Calendar) -> Mapping {
  claim result.clock == criteria.clock and result.calendar == calendar

  runs_by_era = found.map(era => find_runs(era.samples, criteria, era.extent))
  var mapping = Mapping(criteria.clock, calendar)
  for stretch in stretches(runs_by_era, criteria) { add_stretch(edit mapping, stretch) }
  mapping
}

fn stretches(runs_by_era: [List<Run>], criteria: Criteria) -> List<Stretch> {
  var found = List<Stretch>(), previous: read Run? = none
  for runs in runs_by_era {
    for index, run in runs {
      joined = previous.map(earlier => if index == 0 {
        joint_between_eras(earlier, run, criteria)
      } else {
        joint(earlier, run, criteria)
      })

      add_run(edit found, run, joined)
      previous = run
    }
  }

  found
}

// `joined` is how the run follows the one before it, if there is one.
fn add_run(edit found: List<Stretch>, run: Run, joined: read Joint?) {
  var partition: Partition = found.last()?.partition else 1
  var first = from_tick(run.first_tick)
  match joined {
    none | some(:jump) => {}
    some(:reset) => partition += 1
    some(:corner(tick)) => {
      first = tick.add_int(1)
      found[found.size - 1].last = tick
    }
    some(:bridge(line)) => {
      after_previous = found[found.size - 1].last.add_int(1)
      found.push(Stretch { partition, line, first: after_previous, last: first.sub_int(1) })
    }
  }

  found.push(Stretch { partition, line: run.line, first, last: from_tick(run.last_tick) })
}

fn add_stretch(edit mapping: Mapping, take stretch: Stretch) {
  claim mapping.clock == old mapping.clock and mapping.calendar == old mapping.calendar

  // Where two stretches overlap, in ticks or in time, the earlier one keeps the overlap.
  var from = utc.earliest
  if mapping.segments.last() is some(previous) {
    from = previous.last.time + previous.resolution
    if previous.partition == stretch.partition {
      stretch.first = larger(stretch.first, from_tick(previous.last.tick).add_int(1))
    }
  }

  resolution = mapping.clock.resolution()
  stretch.first = larger(stretch.first, stretch.line.first_tick_from(from, resolution))
  var pieces = List<Segment?>(), cuts = List<Segment>()
  for leap in mapping.calendar.leap_seconds {
    pieces.push(stretch.cut_before(leap.start, resolution))
    if stretch.cut_before(leap.end(), resolution) is some(cut) { cuts.push(cut) }
  }

  pieces.push(stretch.cut_before(utc.latest + 1, resolution))
  for cut in cuts { mapping.add_leap_cut(cut) }
  for piece in pieces {
    segment = piece else continue
    mapping.append(segment) catch _ { panic("pieces are in order, and clear of leap seconds") }
  }
}

// Removes and returns the part of a stretch whose times are before `until`, if there is one.
fn Stretch.cut_before(edit self, until: i128, resolution: Resolution) -> Segment? {
  last = smaller(@last, @line.first_tick_from(until, resolution).sub_int(1))
  if @first.compare(last) > 0 { return none }
  first = replace(edit @first, last.add_int(1))
  Segment.of(@partition, @anchor(first, resolution), @anchor(last, resolution), resolution)
    else panic("a stretch's line has several steps in each tick")
}

fn Stretch.anchor(self, number: Integer, resolution: Resolution) -> Anchor {
  tick = to_tick(number) else panic("a stretch lies between the ticks of packets")
  time = @line.time_at(tick, resolution).to_i128() else panic("a piece is between two instants")
  Anchor { tick, time: Instant(time) }
}

fn larger(a: Integer, b: Integer) -> Integer {
  if a.compare(b) >= 0 { a } else { b }
}

fn smaller(a: Integer, b: Integer) -> Integer {
  if a.compare(b) <= 0 { a } else { b }
}
