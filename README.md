# Spacecraft Clock Correlator

A spacecraft stamps its data with a *reading* of its own clock, in coarse seconds and fine subticks. That
clock drifts, and sometimes jumps or is reset. `correlate` turns its readings into UTC, for a mission's ground
team.

It has two commands. `fit` reads *correlation packets*, each of which pairs a reading with the time when it
was received. It writes a *table* of straight segments that map readings to UTC, and a *report* of how well
each packet fits. `convert` then uses the table to give a time to each reading in a file.

Before you publish times, read [Limits](#limits). [How sure it is](#how-sure-it-is) says what is proved and
what is only tested.

## An example

From the top of this project, build the program, and fit the ten packets in example/packets.csv:

    stet release -o out/correlate
    out/correlate fit example/packets.csv --subticks 65536 --tolerance 0.001 \
      --filter 'margin >= 3 and light_time_sigma < 0.0001' \
      --out out/table.csv --report out/report.csv

`fit` prints a summary:

    3 segments; packets: 8 fit, 1 outlier, 1 rejected

The table, out/table.csv, has a row for each segment. The leap second at the end of 2016 separates the first
two. The clock was then reset, so the third is in a new *partition*, where the same readings can come again.

    segment,partition,subticks_per_second,first_coarse,first_fine,first_utc,last_coarse,last_fine,last_utc,drift_ppm
    1,1,65536,536540000,0,2016-12-31T21:00:00.000026488Z,536550800,3539,2016-12-31T23:59:59.999993378Z,5.003145
    2,1,65536,536550801,3540,2017-01-01T00:00:00.000003634Z,536558000,5898,2017-01-01T01:59:58.999966219Z,5.003145
    3,2,65536,600,0,2017-01-01T09:00:00.000030790Z,7800,2359,2017-01-01T11:00:00.000030790Z,4.999373

The report, out/report.csv, has a row for each packet. The one on line 5 is 43 ms late, so it's an outlier.
The filter rejected the one on line 7 for its weak signal.

    line,coarse,fine,sent_utc,status,partition,segment,residual_seconds,note
    2,536540000,0,2016-12-31T21:00:00.000100000Z,fit,1,1,0.000073512,
    3,536543600,1180,2016-12-31T21:59:59.999900000Z,fit,1,1,-0.000120538,
    4,536547200,2359,2016-12-31T23:00:00.000000000Z,fit,1,1,0.000000672,
    5,536549000,2949,2016-12-31T23:30:00.043000000Z,outlier,1,1,0.043003647,
    6,536554400,4719,2017-01-01T00:59:59.000100000Z,fit,1,2,0.000112572,
    7,536556200,5308,2017-01-01T01:30:01.250000000Z,rejected,1,2,2.250030806,
    8,536558000,5898,2017-01-01T01:59:58.999900000Z,fit,1,2,-0.000066219,
    9,600,0,2017-01-01T09:00:00.000000000Z,fit,2,3,-0.000030790,
    10,4200,1180,2017-01-01T10:00:00.000100000Z,fit,2,3,0.000061581,
    11,7800,2359,2017-01-01T11:00:00.000000000Z,fit,2,3,-0.000030790,

Now convert the readings of two images:

    out/correlate convert example/ticks.csv --table out/table.csv

That prints the file with one more column:

    image,partition,coarse,fine,utc
    A17,1,536545000,32768,2016-12-31T22:23:20.475008387Z
    A18,2,5000,0,2017-01-01T10:13:19.978033660Z

## Fitting

`--subticks` is the number of fine counts in a second. A *tick* is a reading as one number, which is
`coarse × subticks + fine`. `--tolerance` is how many seconds a packet may be from the table and still fit.
The packets are a CSV file, in any order, with these columns:

| Column | What it holds |
|-|-|
| `coarse`, `fine` | The clock's reading, as whole numbers below 2^64. |
| `received` | The ground receipt time in UTC, such as `2016-12-31T23:59:60.25Z`. |
| `light_time` | The seconds from the reading to its receipt, which are subtracted. It's optional. |
| any others | Quality fields, for the filter. |

**The filter** comes from `--filter` or `--filter-file`, and without one every packet is trusted. It can name
any column, and has `= != < <= > >=`, `in (…)`, `contains`, `starts_with`, `like`, `and`, `or` and `not`, as
in `station in ("DSS-14", "DSS-63") and received >= 2017-01-01`. An empty cell is `null`, which fails
`margin >= 3`, but passes `margin != 3` and `not (margin < 3)`. A second filter is refused, so join the two
with `and`. Any other option that takes one value has the last that it's given.

**The table** goes to `--out`, or to standard output. It gives each segment's first and last reading, with
their times, and the mapping is the straight line between them. `drift_ppm` is positive if the clock runs
fast. A segment starts at a leap second, or where three packets in a row (`--min-packets`) leave the old line
and agree on a new one.

**The report** marks each packet `fit`, `outlier` or `rejected` (by the filter). Its residual is the time when
the packet was sent, less the table's time for its reading.

**Leap seconds** are built in through the one on 2016-12-31. For each later one, give both commands
`--leap-second DATE`, with the day that it ends.

## Converting

`convert` copies a CSV file that has `coarse` and `fine` columns, and adds a `utc` column. After a reset it
also needs a `partition` column, or `--partition N`. It never extrapolates: `utc` is empty for a tick that's
outside a partition's packets, in a leap second, in a silence that `--max-silence` left blank, or between the
packets on either side of a jump that `fit` found.

Both commands exit with 2 for bad options or input, and with 3 if output couldn't be written. They exit with 1
if a tick got no time or no segment could be fitted. Outliers aren't an error.

## The daily routine

Each fit moves the earlier times a little, and may renumber the partitions. `fit --extend OLD_TABLE` does
neither. So fit once as above, and then after each pass run this, with your own files:

    out/correlate fit recent.csv --subticks 65536 --tolerance 0.001 --filter-file filter.txt \
      --extend published.csv --out next.csv --report report.csv && mv next.csv published.csv

The packets may be just the recent passes, but have to reach back into the old table. Give a week or more of
daily passes, since it takes six to find a change of drift. The *fresh table* is what the same command would
write without `--extend` or `--max-silence`, and "How the packets are read" describes that.

- **Old segments stay,** whatever the packets or the filter now say. Nothing is added before the first.
- **Partitions keep their numbers.** The fresh numbers are shifted to agree on the last packet sent that fits
  both the fresh table and the old table's last partition.
- **New segments follow.** A packet is *new* if it fits the fresh table, and both its reading (partition
  first) and that reading's fresh time are past the old table's last. The fresh segments are added from the
  lowest new reading on. Having no new packet isn't an error.
- **A gap in a partition is filled** once the fresh table covers it and both its ends, and is within twice the
  tolerance of those ends. So a day left blank at a change of drift gets its times later. Each tick gets its
  fresh time, plus a correction that runs evenly from one end's difference to the other's, to within two in
  the last decimal. If those times wouldn't rise with every tick, the gap stays blank.
- **A leap second isn't a gap** in either table. The fresh line runs on through it, and just the ticks whose
  corrected time is in it get none.

The report, the summary and the warnings of resets and silences go by the table that's written. `fit` exits
with 2 and writes nothing if no packet overlaps the old table as above, if that table has other subticks or
`convert` would refuse it, or if it's one of the outputs.

**To correct a wrong time,** as from a late last pass, delete its rows from the table and extend again. Until
then it stays, and its late packets are still reported as `fit`. The warning of doubtful segments says which
rows to look at. The hole is filled like any other gap, if the packets reach across it. But don't delete a row
at either end of a partition before you've read "Published tables", under [Limits](#limits).

## Leaving long silences blank

Times in the middle of a long silence can be far off (see "Warnings"). `fit --max-silence SECONDS` leaves them
out of the table, as in `--max-silence 864000` for ten days. SECONDS is written as `--tolerance` is.

A *silence* runs between two packets that fit, with none that fits sent between them. That goes by the same
command without this option, so an outlier or a rejected packet doesn't shorten one. Its length counts leap
seconds. If it's over SECONDS, no tick between the two packets' readings gets a time.

The lines are fitted as before, and then cut at those readings, which keep exactly their times. So a lone
packet between two such silences has a segment of one tick. Other times may move by one in the last decimal,
and partitions stay as they are. The report, the summary and the warnings go by the table that's written, so a
blank silence gets no warning, and isn't an error.

With `--extend`, only the new segments and the filled gaps are cut:
- **The fresh table's silences count too,** so a blank stays if the packets beside it are corrected, and no
  longer fit the published rows.
- **Published times stay,** even in a long silence, which is then still warned of. To blank one, delete the
  rows that cross it and extend again, with packets that reach across the hole. That doesn't work for a row at
  either end of a partition (see [Limits](#limits)).
- **Give the option every time.** A blank silence is an ordinary gap in the table's file, so a run without the
  option may fill it for good. So may one with more packets, if they shorten the silence enough.

## Warnings

`fit` prints each warning as a line on standard error, after the summary. They don't change the table, the
report or the exit code, and with no table there are none.

**`warning: possible reset at line N`** means that an outlier was sent after the table's last time, with a
reading below the table's last, or before the table's first time, with a reading above the table's first. Each
end gets one warning at most, for the lowest such line of the packet file. It may only be a bad packet.

**`warning: long silence from A to B`** means that two packets that fit were sent over 864,000 seconds (ten
days) apart, with none that fits between them, and the table gives a time to a tick between theirs. A silence
is crossed by straight lines. If the clock's rate ages by 1e-9 a day, times in the middle of a two-month one
are about 40 ms wrong. In one of ten days, which gets no warning, they're 1 to 2 ms wrong.

**`warning: doubtful published segment at line N`** means that the fresh table gives an end of that segment a
time over five tolerances from the published one. N is its line in the old table's file. Only the old table's
last partition is looked at, and only the ends that the fresh table covers.

Resets come first, then silences and then doubtful segments, each in order of time.

## How the packets are read

A *pass* is a group of packets, and ends at a silence of over 45 minutes. Any two passes lie on a line, so it
takes three to show what the clock was doing. NOTES.md has the exact rules.

**A sudden change of drift** between passes is found if the three passes before it lie on one line, within the
tolerance, the three after it lie on another, and the lines cross in the gap. Times in the gap then follow the
earlier line up to the crossing and the later one after it, to within five tolerances. Beside a long gap,
three passes that are close together and seem noisy may be fitted with more, and the table then follows that
line.

**A jump** between passes is found if the three passes before it lie on one line, the three after it lie on
another, and the lines are over eight tolerances apart all through the gap. It takes more if the gap is longer
than those around it (NOTES.md, rule 11). No tick in the gap then gets a time.

**The first and last gaps** have only one pass beyond them. If the three passes beside an end pass lie on one
line, and all of its packets are as far from that line as a jump has to be, no tick in the gap gets a time.
That's so even if only the drift changed, and a later fit with more passes may then cover the gap. The end
pass has a segment of its own if it has `--min-packets` good packets, and is otherwise outliers.

A jump inside an end pass is found in the same way, if the packets nearest the gap lie on that line too, and
all the rest are that far from it. No tick between the two groups gets a time. The gap gets that line's times,
within five tolerances, or none.

**A reset** starts a new partition, since the clock then counts the same ticks again. A reading that comes
twice in a pass is a reset if the clock then counts on along the later packet's line, for `--min-packets`
packets in all.

**Copies** are packets of one pass with the same reading, as from two stations. Once three passes have set a
line, the table follows the copies that continue it, for as long as they do. Those that miss it are outliers,
and so is the rest of what their station heard in that pass, if it's steadily several tolerances off. The
table stays with its station through a change of drift, a jump or a reset, if the copies stay as far apart. If
that station stops for good, the table jumps to the other.

**Bad packets** are removed before the table is fitted, so that they don't bend it. With the exceptions that
NOTES.md lists, two kinds are outliers:
- A packet is a *stray* if the table that's fitted without it fits the packets around it, covers its reading,
  and misses it by over ten times the tolerance.
- Packets are bad if they leave a line by more than twice the tolerance and return, with twice as many on the
  line on each side. A late pass does that, and so do a late station's copies of one.

## Limits

The packets can't always settle what the clock did. Don't count on a warning in these cases, unless one is
named.

### Leap seconds

Nothing warns of a forgotten `--leap-second`, and later times can then be a second wrong. The step is taken
for a jump, or with a wide tolerance one segment runs through it. Once the day is given, `convert` and
`--extend` refuse a table that has such a segment.

### Changes of drift and jumps

Without three passes on a line on each side, the packets may not settle where the drift changed. That's so
near the start or end of the data, near a jump or another change, and if the clock ages too fast for three
passes to lie on a line. The table may then cut the corner, so that times in the gap are many tolerances wrong
with no warning, or leave a gap, or call a short pass outliers. The same goes for a change so near a pass that
an aging clock's lines cross outside the gap.

A jump that the rules above miss usually leaves a gap too. But any two passes lie on a line, so it can be
taken for a change of drift. It's then covered with no warning, by times that are wrong by up to its size.
That can happen:
- in an end pass or the gap beside it, if the jump is under about eight tolerances, there aren't three passes
  on a line beside it, or those are short enough to be taken for bad packets (NOTES.md). One bad packet can
  keep them off a line, if it's their nearest to the gap;
- within three passes of a change of drift, another jump or bad packets, or if the clock ages too fast for
  three passes to lie on a line;
- if the passes beside it also look like bad packets, which is likeliest if they're short, the jump is a few
  tens of tolerances, and the clock ages fast;
- in a silence of 45 minutes or less, if the packets beside it are far closer together than that.

The daily routine makes this likelier, since every gap is the last one on some day, and it keeps such times
for good.

### Resets and stations

**A reset needs `--min-packets` trusted packets after it.** With fewer, it isn't in the table, and shows only
as outliers and a warning. `convert` then asks for no partition, and a reading from after the reset may get
the time at which the clock first counted it. Even the warning is missing if every packet beyond the reset was
rejected, or if the clock has passed its old count.

**Copies alone never show a reset,** even in the last pass. So a clock that's set back there, and counts
nothing but the same readings again, gives outliers until a later pass shows the reset. So does one that
repeats readings there after a *pause*, which is over twice the time between the packets beside it. A whole
pass that comes again after a pause of up to 45 minutes is always taken for copies.

**A last pass that's replayed after more than 45 minutes starts a false partition,** since it's then a pass of
its own. Other replayed or very late packets at an end of the data may do so too. `--extend` keeps that
partition. It gives later rows the false number, or finds no overlap once the fresh table takes the replay for
outliers. So filter the replay out, delete the rows from that partition on, and extend again.

The fitting doesn't read a station's name, so **stations can't always be told apart.** The table may then
follow the wrong one, with no warning, so filter out a station that you know to be wrong. That can happen:
- if they disagree before three passes have set a line, as at the start of the data, or when one joins at a
  change of drift, a jump or a reset, or just after it. The table follows the copies that the packets nearby
  lead to, and if there are none, the latest;
- if a jump or a change of drift puts the other station's copies on the old line;
- if they're only a few tolerances apart, and the packets are noisy or the clock ages fast;
- in passes that the good station didn't hear, which have no copies of its packets.

Nor can a station always be told from a reset. A late one starts a partition if it joins in the last pass,
follows the good one with no pause, and hears two readings beyond it (one less than `--min-packets`). So can
an early one in the first pass, and any copies that follow with no pause if there are under four passes. The
other way round, a reset that repeats readings may be taken for a jump if a station nearby is late by as much,
or joins in that pass, if bad packets or another jump are near, or if the clock's rate is over 1% off.

### Bad packets

**A clock that's set wrong or reset, and later put right, can be taken for bad packets,** since it leaves a
line and returns. Its packets are then outliers, and readings from that time may get wrong times, with no
warning. A clock that swings by a few tolerances each day can lose passes in the same way. So look into any
long run of outliers.

The packets can't always settle which of them are bad. Bad ones may be reported as fit, and bend the table,
leave a gap in it, or pass for a reset and so shift the partitions' numbers. That can happen:
- at the very start or end of the data, or beside a jump or a reset;
- to a whole late pass that has fewer than twice its packets on either side, before the data ends or the drift
  changes;
- beside a change of drift, if a bad packet makes the good ones next to it look just as bad. That's rare, and
  likeliest where a pass has only a few packets;
- to a whole pass that's a few tolerances late, and so still lies on a line with two others beside a change of
  drift.

A few good packets between a jump and a change of drift may be taken for bad too. So may those at a change so
slight that six passes stay within five tolerances of one line, and, rarely, a lone packet beside a reset
(NOTES.md, rule 12).

To stay quick, the search refits only the packets near each suspect in a long mission. If thousands are
suspect, as with a tolerance far below the noise, it tries only the worst.

### Published tables

**A deleted row at either end of a partition isn't filled again.** `--extend` fills only a gap that has a row
of the same partition on each side, so those readings lose their times, and their packets become outliers.
That goes for the table's first row, and for the rows on both sides of a reset. To change one of those, fit a
new table. Only the table's last rows come back, as new segments, and only if the packets still overlap a row
that's left.

`--extend` finds no overlap if a late station shares every pass that's given, since the fresh table then
follows it. Filter it out, or give packets from before it joined. It also finds none if the last partition has
just a late pass whose packets have since been corrected, and it doesn't say which row is wrong.

The warning of a doubtful segment stops once the packets no longer reach back to it, although it's still
wrong. So does the warning of a long silence that was published.

In two rare cases, `--extend --max-silence` gives times in a long silence. NOTES.md has them: packets that
were sent out of their readings' order, and an outlier that misses the tolerance only by rounding.

### Time and memory

A million packets took 5 to 15 s and up to 390 MB, or about a minute when over a quarter were outliers, as
with a tolerance below their noise. Extending a table of 100,000 segments added under half a second. Cutting a
silence after each of a million packets added 0.5 s and took 410 MB, or 2.3 s and 890 MB with `--extend`. The
report on such a table takes minutes if the tolerance is days.

## How sure it is

**These are proved,** for every run that doesn't crash:
- A reading's tick is exactly `coarse × subticks + fine`.
- A tick's time is on the exact line between its segment's two ends, rounded once, to the nearest *step*. That
  a step is one in the last decimal is only tested.
- In one partition, a later tick gets a strictly later time, even after that rounding and across segments.
- A tick gets a time exactly when a segment of its partition covers it.
- The tool knows a leap second at the end of each day that's built in or given, and no others. Both commands
  read, fit and convert with every given day.
- A UTC time is read exactly when it's well formed, exists and is in range, and as the time that has elapsed
  with those leap seconds. Every time is written exactly, and reads back the same. So `:60` is read and
  written only in a leap second.
- The table is fitted and extended with the packets that passed the filter, and no others. The report judges
  every packet by the table that's written, with the tolerance that was given.
- An extended table has every segment of the old one, and starts with the same one. A reading that had a time
  has exactly that time, in the same partition. That's so with `--max-silence` too.
- Without `--extend`, `--max-silence` blanks just the ticks inside the long silences that it finds. Every
  other tick that had a time has one, in the same partition, and if it finds none, the segments don't change.
- The report has a row for every packet, with that packet's line, tick and time. One that passed the filter is
  marked `fit` exactly when some segment gives its tick a time within the tolerance, and its row then names
  that segment. Otherwise it's an `outlier`.
- A packet's residual is exact if it's `fit`, or if its tick has a time in the partition that's nearest to
  when it was sent.

**The table's rules are checked on every run.** Segments cover increasing ranges of ticks and times that
never overlap, and their times rise by a step or more with each tick. None contains a leap second that the
tool knows, so none has a `23:59:60` or runs on past the end of such a day. The check is proved to accept just
the segments that keep these rules. `convert` refuses a table that fails it. `fit` would crash, and it's only
tested that it never does.

**These are only tested:**
- that the built-in leap days are those of the IERS;
- reading and writing CSV, which includes putting the proved values in the right cells, and reading light
  times, the tolerance and `--max-silence`;
- reading the command line, passing `--subticks` and each row's partition to the proved code, and subtracting
  the light time;
- which packets the filter passes;
- which warnings are printed;
- that no output is written over an input;
- the residual of a packet that no segment covers;
- the rest of `--extend`: when it refuses, the new segments and their partitions, which gaps are filled and
  with what times, and that extending again with the same packets and options changes nothing;
- the rest of `--max-silence`: finding the silences, that their two readings keep their times, how far other
  times move, and that the table and the report are written with the given leap seconds;
- with both options, that long silences are left blank, and that the other new ticks get their times;
- the fitting itself, which is the choice of lines, boundaries, resets, jumps, copies and bad packets. The
  proofs would allow a table with no segments, or one that's wrong between its packets.

test/mission.py checks a three-year mission against its true times. src/bad_packets.tests spoils drawn
missions and compares their tables with the good packets', src/drift_changes.tests checks the times across
drawn changes of drift, src/clock_jumps.tests and src/end_jumps.tests check that drawn jumps leave gaps, and
src/resets.tests that drawn resets lose no packet. Each allows the exceptions that NOTES.md lists.
src/stations.tests adds drawn early and late stations, and expects just the good station's table.
test/daily.py extends drawn missions' tables after every pass, with and without `--max-silence`, and compares
each with a plain model. src/main.tests and src/end_to_end/ run the whole program on worked examples.
