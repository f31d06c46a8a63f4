// Weighs the packets around a step: whether there are enough to show a reset, and whether another
// station's copies would explain them as well.
part of resets

// `earlier` and `later` are those of the packets `before` and `after` a step that lie on their
// side's line.
type Evidence {
  before: read Flank,
  after: read Flank,
  earlier: read Flank,
  later: read Flank,
  min_packets: Int,
}

fn Evidence.passes_around(self) -> Int { @before.other_passes() + @after.other_passes() }

// Any packet lies on a line with one other pass, so it takes most of them, and two at least.
fn Evidence.is_borne_out(self) -> Bool {
  @earlier.other_passes() + @later.other_passes() > max(1, @passes_around() / 2)
}

// Each side needs `min_packets` readings. One that's alone in its pass needs the other passes too.
fn Evidence.is_enough(self) -> Bool {
  [@earlier, @later].all(
    flank => Set.of(flank.witnesses.map(witness => witness.sample.tick)).size >= @min_packets
      and (flank.spacing() is not none or @is_borne_out())
  )
}

// A station that's off by more than a pass lasts gives the pass's readings again, much as a reset
// does. `only_earlier` and `only_later` are each side's packets that can't be copies of the
// other's. README.md's limits, under "Resets and stations", say what a user sees of the rules
// below.
type Repeat {
  evidence: read Evidence,
  only_earlier: Flank,
  only_later: Flank,
  is_paused: Bool,  // whether the readings come again after a pause, as a station's usually do
}

// `skipped` is how many bad packets lie between the two sides.
fn Repeat.of(evidence: Evidence, skipped: Int) -> Repeat {
  silence = evidence.after.nearest().time - evidence.before.nearest().time
  spacings = [evidence.earlier.spacing(), evidence.later.spacing()].filter_map(spacing => spacing)
  Repeat {
    evidence,
    only_earlier: evidence.earlier.beyond(evidence.after),
    only_later: evidence.later.beyond(evidence.before),
    is_paused: spacings.max() is some(longest) and silence > (2 + skipped) * longest,
  }
}

// With no pause and under four passes, nothing speaks for a station, so even copies are a reset.
fn Repeat.could_be_copies(self) -> Bool {
  (@is_paused or @has_line())
    and (@is_copies_alone() or @is_whole_pass_again() or @could_have_heard_more())
}

// Whether there are enough other passes to set a line.
fn Repeat.has_line(self) -> Bool { @evidence.passes_around() >= side_passes }

// Whether a side has packets of its own. With the one at the step, it takes `min_packets`.
fn Repeat.leads_in(self) -> Bool { @only_earlier.witnesses.size >= @evidence.min_packets - 1 }
fn Repeat.counts_on(self) -> Bool { @only_later.witnesses.size >= @evidence.min_packets - 1 }

// Copies alone never show a reset, so the clock has to count on beyond them. A late station that
// hears that many more readings, with no pause, passes for a reset. So does an early one in the
// first pass, since only a pause makes the earlier side need packets of its own too.
fn Repeat.is_copies_alone(self) -> Bool { not @counts_on() or (@is_paused and not @leads_in()) }

// A whole pass that comes again after a pause is always copies. With no pause, it's a reset only if
// the passes around it lie on the two lines.
fn Repeat.is_whole_pass_again(self) -> Bool {
  goes_back = @evidence.after.nearest().tick < @evidence.before.nearest().tick
  goes_back
    and (@only_earlier.in_pass() + @only_later.in_pass()).is_empty()
    and (@is_paused or not (@leads_in() and @evidence.is_borne_out()))
}

// After a pause, new readings may only mean that the other station heard more packets. So once
// there's a line, it takes a later pass to show a reset. Before that, new readings in this one do.
fn Repeat.could_have_heard_more(self) -> Bool {
  is_shown = if @has_line() {
    @evidence.later.other_passes() > 0 and @evidence.is_borne_out()
  } else {
    not @only_later.in_pass().is_empty() or @evidence.is_borne_out()
  }

  @is_paused and not is_shown
}

// The time from the nearest packet to the next reading, if the pass has one.
fn Flank.spacing(self) -> i128? {
  packets = @in_pass()
  next = try packets.first_where(sample => sample.tick != @nearest().tick)
  (next.time - @nearest().time).abs()
}

// The packets that can't be copies of the other side's, since they're outside its readings or in
// another pass.
fn Flank.beyond(self, other: Flank) -> Flank {
  ticks = other.in_pass().map(sample => sample.tick).sorted()
  Flank {
    witnesses: @witnesses.filter(
      witness => witness.pass > 0 or not (ticks[0] <= witness.sample.tick <= ticks[ticks.size - 1])
    ),
  }
}
