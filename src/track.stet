// The line that the passes so far have set. Each pass counts as one typical packet, so that bad
// packets don't move it.
import ./neighbors { Chord, Side, is_straight }
import ./packets { Sample }
import ./passes { side_passes }

// `missed` has the passes since the last one that was `on_line`.
pub type Track { tolerance: F64, on_line: List<Sample> = [], missed: List<Sample> = [] }

pub fn Track.new(tolerance: F64) -> Track { Track { tolerance } }

// A packet continues the line if it's within `limit` of the chord.
pub data Course { chord: Chord, limit: F64 }

pub fn Course.holds(self, sample: Sample) -> Bool { @chord.holds(sample, @limit) }

// Where the line is heading. Returns none until three passes have set one.
pub fn Track.course(self, toward: Sample) -> Course? {
  last = try @on_line.last()
  gap: i128 = toward.time - last.time
  side = Side.earlier(@on_line)
  first = side.nearest(max(side_passes, side.count_within(gap) + 1))[0]

  // Packets that are off by the tolerance tilt a short chord more than a long one.
  limit = @tolerance * (2 + 2 * F64(gap) / F64(last.time - first.time))
  Course { chord: try Chord.through(last, first), limit }
}

// Whether the last pass was on the line.
pub fn Track.is_current(self) -> Bool { @missed.is_empty() }

// The line stays until three passes in a row miss it, and lie on another.
pub fn Track.add(edit self, typical: Sample) {
  if @course(typical) is some(course) and course.holds(typical) {
    @on_line.push(typical)
    @missed.clear()
    return
  }

  @missed.push(typical)
  if @missed.last_items(side_passes) is [first, middle, last]
      and is_straight(first, middle, last, 2 * @tolerance) {
    @on_line = [first, middle, last]
    @missed.clear()
  }
}
