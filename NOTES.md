# Notes

## Open questions about the spec

- **How can tick ranges never overlap, when a reset makes the clock count the same ticks again?**
  Each reset starts a new *partition*, as in SPICE, and ticks are ordered by partition first.
- **What is the UTC of a tick that falls inside a leap second?** No segment may contain that second,
  so the table gives such a tick no time, and a trusted packet that was sent in it is an outlier.
- **Where does the light time come from?** The spec gives a packet a receipt time, and only the light
  time's uncertainty. An optional `light_time` column is subtracted from the receipt time.

## Rules that must always hold

1. A clock reading has one time: segments cover increasing tick ranges that never overlap.
2. No segment's UTC span contains a leap second.
3. Within a segment, a later tick always gets a later time.
4. No tick is ever lost to rounding. A time is rounded once, as it becomes UTC.
5. Every packet that passed the filter fits its segment within the tolerance, or is listed as an
   outlier.
6. A packet that the filter rejected has no effect on the table.
7. A tick that the table doesn't cover never gets a made-up time.
