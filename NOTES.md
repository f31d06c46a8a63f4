# Notes

## Open questions about the spec

None.

## Rules that must always hold

Rules 1 to 7 hold for every table, including an extended one. Rules 8 to 14 describe the *fresh table*, which
is what `fit` writes without `--extend` or `--max-silence`. So rule 18 may blank a gap that rule 10 covers.

1. A clock reading has one time: segments cover increasing tick ranges that never overlap.
2. No segment's UTC span contains a leap second.
3. Within a segment, a later tick always gets a later time.
4. No tick is ever lost to rounding. A time is rounded once, as it becomes UTC.
5. Every packet that passed the filter fits its segment within the tolerance, or is listed as an
   outlier.
6. A packet that the filter rejected has no effect on the table.
7. A tick that the table doesn't cover never gets a made-up time.
8. A packet is a *stray* if the table that's fitted without it fits the packets around it, covers its
   reading, and misses it by over ten times the tolerance. A stray is listed as an outlier, and never
   pulls a converted time off by more than the tolerance, except that it may be kept if:
   - it lies on the curve that both sides follow, as a lone packet on a fast-aging clock does;
   - its reading isn't between its neighbors', and the table with it fits it and is as simple, as when
     it's the last packet before a reset or the first after one;
   - it's within five tolerances both of the chord between its neighbors and of where one side was
     heading;
   - the table with it is as simple and has under half the error, as when it's all that shows where
     the drift changed;
   - the next packet is a stray too, or another bad packet hides it. Of two strays in a row, the one
     that the other packets bear out is kept;
   - it makes good packets look bad, and they're removed first. Rule 9 is applied before this one, so
     that happens if it lands on a line from which they seem to leave and return, or makes a side seem
     to head along one. Even if the stray is then removed too, their loss can move the table;
   - its pass lies on one of rule 10's lines;
   - the mission is long, and it isn't a stray among just the packets near it, or thousands of others
     are more suspect.
9. Packets that leave a line by more than twice the tolerance and return, with twice as many on the
   line on each side, are outliers, even if they agree with each other, and leave no gap in the table.
   Almost any two passes are on a line, even across a real jump or change of drift, so they may be
   kept if:
   - either side was heading for them;
   - neither side was heading along the line, although there are enough packets to tell;
   - only one side was, or neither can tell, and the table without the first or last of them doesn't
     fit its neighbors, cover it and miss it;
   - other bad packets hide them, or the packets around them are too noisy or curved to follow a chord
     within one and a half tolerances;
   - they're whole passes that lie on rule 10's lines, unless that change is *slight*: all six passes
     are within five tolerances of one line, and these are as near to the chord across them, but not all
     within one. Six such passes that lie on one line aren't a change at all.
10. If three passes in a row lie on one line within the tolerance, the next three lie on another, and
    the lines cross in the gap between them, then the drift changed once, there. Every tick in the gap,
    outside a leap second, gets a time within five times the tolerance of the earlier line up to the
    crossing, and of the later one after it. No good packet of the two passes beside the gap is an
    outlier. Where the packets can be read either way, the other reading may be taken:
    - a slight change may be one line, with noise or with packets that leave it and return (rule 9);
    - an outermost pass of the six may be bad packets, as a stray or for leaving a line and returning;
    - a jump among the six passes stays if its gap is over four times as long as this one.
11. If three passes in a row lie on one line within the tolerance, the next three lie on another, and
    the lines are over eight tolerances apart all through the gap between them, then the clock jumped,
    and no tick in the gap gets a time. That's for evenly spaced passes. In general it takes
    6 + 4 × gap ÷ side tolerances, where the side is the shorter time that three of the passes span.
    Rules 8 and 9 come first, so it needn't hold if one of the six passes can be read as bad packets, and
    is listed as outliers.
12. If a steady clock is reset, with `--min-packets` good packets on each side, then a partition starts
    there and none of them is an outlier. That's so even if one packet is all that shows that the clock
    went back. A reading that comes twice in a pass is a reset if the clock then counts on along the later
    packet's line. But a packet beside it may be taken for bad, which can hide the reset, if:
    - it's the only one of its partition in its pass, and noise, aging or another reset is near;
    - the packets come in pairs so close together that a line across the reset holds them.

    Rules 9 and 14 come first. So a reset that's later put right may be taken for bad packets, and copies alone
    never show one.
13. If the three passes before the last one lie on one line within the tolerance, and every packet of the
    last pass is over 6 + 4 × gap ÷ side tolerances from it, then no tick in the last gap gets a time,
    even if the clock only changed its drift. The side is the time that the three passes span. They keep
    their times, and the last pass has a segment of its own if it has `--min-packets` good packets, and
    is otherwise outliers. The same holds, mirrored, for the first pass. Rules 8 to 10 come first, so the
    packets that they remove don't count, even if they're good and an end's jump is then covered.
    If an end pass's packets nearest the gap lie on that line too, and all the rest are that far from it, no
    tick between the two groups gets a time. The gap gets that line's times, within five tolerances, or none.
14. Once three passes have set a line, another station's early or late copies never take the table off it while
    the good station continues it, or start a partition. README.md says when packets can't settle that.
15. Each warning is printed exactly when README.md's rule for it says, and never changes the table, the
    report or the exit code.
16. An extended table keeps every old segment, so a reading that had a time has exactly that time, in the same
    partition. It adds nothing before the first, and elsewhere just the new segments and the filled gaps that
    README.md describes, less what rule 18 blanks.
17. Extending it again, with the same packets and options, changes nothing.
18. `--max-silence` blanks the ticks between the two readings of each silence that's longer, unless rule 16 or 17
    needs their times. Silences go by the packets that fit when the same command is run without that option. With
    `--extend`, the fresh table's count too, so it adds no time to a silence that's blank without `--extend`.
    Every other tick has a time just if it has one without the option, in the same partition, and to within one
    in the last decimal. A silence's two readings keep exactly their times, unless they're inside another long
    one. If no silence is that long, the option changes nothing.

## Other rules

### Input and output

- Times run from 1972 to 9999. They're written to the nanosecond, or with one more decimal than
  `--subticks` has digits, if that's more. Negative leap seconds, which have never happened, can't be given.
- A trusted packet with an unreadable reading or time stops the run. A rejected one is only noted.
- A filter that names a missing column, compares text with a number, or has `23:59:60` outside quotes, stops
  the run. A column that it compares with quoted text is read as text. It compares times to the microsecond,
  and a leap second counts as the last microsecond of its day.
- A trusted packet that no segment covers, as in a leap second, is an outlier. Its residual is measured from
  the line of the segment that's nearest in time, and is empty if that line gives it no time. A segment of one
  tick has no line.
- `segment` and `drift_ppm` are ignored when a table is read.
- `fit` writes the report and then the table, each as a whole. With no segment, it leaves an old table
  alone. No output may be one of the inputs, or the other output, even by way of `<`, `>` or `>>`.

### Fitting

- Lines are least-squares lines, in which packets have equal weight, whatever their quality fields say. None is
  fitted that's under half or over twice the clock's nominal rate. Packets on both sides of a leap second share
  one, which is then cut in two.
- Where the drift changes, two segments meet at the tick where their lines cross. If they don't cross
  there, but come within twice the tolerance, a segment with no packets joins them. Any larger step is
  a jump.
- Rules 10 and 13 take the line whose worst error is least, if that holds packets that least squares misses.
- One of rule 10's sides has more than three passes if it needs them for `--min-packets`, or if three are too
  noisy and close together to cross the gap, so long as they all lie on a line. If the longer sides' lines don't
  cross, the gap may get no times. With few packets, aging can pass for noise. One bad packet on a side doesn't
  stop the rule from applying.
- Rule 13's side has just three passes. Its line may leave out their outliers, but not a whole pass. Passes
  that would have been outliers get times from it too, unless the three have under `--min-packets` in all, or
  one of their two gaps is over four times the rest and more passes show a jump or a corner in it. With only
  four passes, both ends may be cut off.
- Less than rule 11 asks for may be a jump too, unless noise hides it: a step of about five tolerances,
  or a side that has fewer passes because the data ends. Both sides may bend by a hundredth of the step,
  and one by a tenth. So two opposite changes of drift, at two passes in a row, may leave a gap.
- A jump is a reset if the clock went back over ticks that it had counted, or lost so much that it could
  have started again from zero. A reading that comes twice within four tolerances isn't one.
- Partitions are numbered from 1 by the resets that the trusted packets show, so they may differ from a
  mission's own numbers. Ticks are ordered by partition first, as in SPICE.
- Packets that leave a line by less than twice the tolerance and return may be outliers, or may get segments
  of their own.
- Copies disagree if they're over the tolerance apart, or twice that if most of their pass's agree. With no line
  yet, the earliest are followed in place of the latest if only they lie on a line.

### Extending, and long silences

- If several packets that fit both tables were sent last, the one with the highest reading (partition first)
  decides the partitions' numbers. A new partition whose number would be over 2^63 - 1 stops the run.
- An old table doesn't say why it has no times between two segments. That's taken for a leap second, and not
  a gap, if both run to within a tick of one, or if only rounding could put a corrected time outside it.
- The fresh line runs through a leap second for the warning too, so an end whose fresh time is in one can be
  doubtful. A jump in the fresh table is a gap, even if it's at a leap second.
- An extended table is written anew, so its rows are renumbered, and columns that were added by hand are lost.
- If several packets that fit were sent at the moment that a silence starts or ends, its ticks are those between
  the nearest readings. A segment is cut there even if no tick lies between them, which keeps their times exact.
- If a second `--extend` would fill some of a blank silence, the first run fills it (rule 17). That takes packets
  that were sent out of their readings' order, or an outlier that misses the tolerance only by rounding.
