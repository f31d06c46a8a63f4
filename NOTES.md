# Notes

## Open questions about the spec

- **What if a good packet meets the definition of a stray?** A lone packet on a clock that ages very
  fast does, and so can one that's all that shows where the drift changed, or one beside a bad packet.
  It's kept if it lies on the curve that both sides follow, or if the table with it is as simple and has
  under half the error. Of two strays in a row, the one that the other packets bear out is kept.
- **When are packets on a line, for rule 9?** Almost any two passes are on one, even across a real jump
  or change of drift. So the line counts only if the packets on one side were heading along it, or there
  are too few to tell, and neither side was heading for the packets that left it.
- **Which of rules 8 and 9 wins?** Beside a change of drift, a stray can happen to land on a line from
  which the good packets of its pass seem to leave and return. Rule 9 is applied first, so that stray is
  reported as fit.

## Rules that must always hold

1. A clock reading has one time: segments cover increasing tick ranges that never overlap.
2. No segment's UTC span contains a leap second.
3. Within a segment, a later tick always gets a later time.
4. No tick is ever lost to rounding. A time is rounded once, as it becomes UTC.
5. Every packet that passed the filter fits its segment within the tolerance, or is listed as an
   outlier.
6. A packet that the filter rejected has no effect on the table.
7. A tick that the table doesn't cover never gets a made-up time.
8. A stray is listed as an outlier, and never pulls a converted time off by more than the tolerance.
   A packet is a *stray* if the table that's fitted without it fits the packets around it, covers its
   reading, and misses it by over ten times the tolerance.
9. Packets that leave a line by more than twice the tolerance and return, with twice as many on the
   line on each side, are outliers, even if they agree with each other. They leave no gap in the table.

## Other rules

- Each reset starts a new *partition*, as in SPICE, and ticks are ordered by partition first.
  Partitions are numbered from 1 by the resets that the trusted packets show. So they may differ from
  a mission's own numbers, and a reset with fewer than `--min-packets` after it shows only as outliers.
- A tick inside a leap second gets no time, and a trusted packet that was sent in one is an outlier.
- The light time is an optional column, `light_time`, which is subtracted from the receipt time.
- Packets on both sides of a leap second share one least-squares line, which is then cut in two.
- Where the drift changes, two segments meet at the tick where their lines cross. If they don't cross
  there, but come within twice the tolerance, a segment with no packets joins them. Any larger step is
  a jump.
- A jump is a reset if the clock went back over ticks that it had counted, or lost so much that it could
  have started again from zero.
- Packets that leave a line by less than twice the tolerance and return may be outliers too, or may
  get segments of their own.
- If stations disagree about a pass, the table follows the one that continues its line. Where there's no
  line yet, it follows the latest.
- No line is fitted that's under half or over twice the clock's nominal rate.
- Packets have equal weight. Quality fields matter only to the filter.
- A trusted packet that no segment covers is an outlier. Its residual is measured from the line of the
  segment that's nearest in time, and is empty if that line gives it no time.
- A trusted packet with an unreadable reading or time stops the run. A rejected one is only noted.
- A filter that names a missing column, or compares text with a number, stops the run. A column that it
  compares with quoted text is read as text.
- Times run from 1972 to 9999. They're written to the nanosecond, or with one more decimal than
  `--subticks` has digits, if that's more. Negative leap seconds, which have never happened, can't be given.
- `drift_ppm` is positive if the clock runs fast. It and `segment` are ignored when a table is read.
- `fit` writes the report and then the table, each as a whole. With no segment, it leaves an old table
  alone. No output may be one of the inputs.
