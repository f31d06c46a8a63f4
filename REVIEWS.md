# Reviews

Bugs 1, 3, 4 and 5 have since been fixed, and a second `--filter` is refused. Bug 2 and the other gaps are open.

## 2027-01-07, at e16c861

There are two bugs, both with `--extend`. Their inputs use these shell functions. `packets DAYS CLOCK LATE` prints
a pass of three packets on each day.

    packets() { python3 -c "
    import datetime as D
    print('coarse,fine,received')
    for d in $1:
      for t in (86400*d, 86400*d + 60, 86400*d + 120):
        print($2, 0, D.datetime(2020,1,1) + D.timedelta(seconds=t + ${3:-0}), sep=',')"; }
    fit() { out/correlate fit - --subticks 65536 --tolerance 0.001 --report report.csv "$@"; }

### Bug 1: a blank hibernation is filled for good, although `--max-silence` is given

The clock ages by 1e-9 a day, and is silent from day 3 to day 64. The first fit leaves that blank. The next has one
more pass, and the packets before the silence have moved by 1.5 ms, as when their light times are corrected.

    aging='t*t*1e-9/172800'
    packets 0,1,2,3,64,65,66 '10**8 + t' "$aging" | fit --max-silence 864000 -o old.csv
    packets 0,1,2,3,64,65,66,67 '10**8 + t' "$aging + 0.0015*(d < 64)" |
      fit --max-silence 864000 --extend old.csv -o new.csv
    printf 'coarse,fine\n102900000,0\n' | out/correlate convert - --table new.csv

**Right:** no time, and exit code 1, as with old.csv. No packet was sent within 30 days of that reading. README.md
says that a blank is filled only by a run without the option, by more packets that shorten it, or in NOTES.md's two
rare cases. The ticket defines a silence by two packets that fit, and the earlier ones no longer fit the published
table, but this is just the time that it asks us not to give.

**Seen:** `fit` exits with 0, lists the 12 moved packets as outliers, and prints no warning. All 61 days get times.
`convert` exits with 0 and gives `2020-02-03T13:33:20.005076021Z`, which is 44 ms early. Later runs keep those times,
since they're now published. The blank is also filled if just days 64 to 66 move, with no new pass.

### Bug 2: README.md's way to blank a published silence loses good times beside a reset

It says to delete the rows that cross the silence and extend again, and excepts only the table's first row. Here
the row is the first of partition 2.

    clock='10**8 + t if d < 4 else t - 300000'
    packets 0,1,2,3,4,5,6,7,68,69,70 "$clock" | fit -o first.csv
    packets 0,1,2,3,4,5,6,7,68,69,70,71 "$clock" > all.csv
    fit --extend first.csv < all.csv | sed 3d > old.csv
    fit --extend old.csv --max-silence 864000 -o new.csv < all.csv
    printf 'coarse,fine\n132000,0\n' | out/correlate convert - --table new.csv --partition 2

**Right,** by README.md: just the silence from day 7 to day 68 is blank, all 36 packets fit, and that reading keeps
its time, `2020-01-06T00:00:00.000000000Z`.

**Seen:** `fit` exits with 0 and warns of a long silence. Days 4 to 7 and 68 to 70 have no times, their 21 exact
packets are outliers, and `convert` leaves `utc` empty. Deleting the last row before a reset loses its times in the
same way. The ticket for `--extend` only asks to fill gaps within a partition, so it may be the advice that's wrong.

### Known gaps, for the owner to decide

README.md or NOTES.md allows each of these, but each could hurt a user. All were seen, with a tolerance of 1 ms.
- One `--extend` without `--max-silence` fills a blank hibernation for good. A published silence keeps its times
  with the option too, and its warning stops once the packets no longer reach across it.
- A jump near a change of drift, another jump or a long silence can be covered with no warning. A jump of 0.5 s
  before the last pass, a day after a change of drift, gave times about 250 ms wrong.
- The daily routine makes that likelier and permanent, since every gap is an end gap on some day. Of 2,000 drawn
  missions that were full of such events, 44 got a time over 20 ms wrong, against 20 when fitted once. In one, a jump
  of 33 ms with no other event near it was covered, with noise of half the tolerance. Another's time was 14 s wrong.
- After a reset with only two packets beyond it, `convert` gave a reading a time 3.5 days early, and exited with 0.
  Only `fit` warns.
- A last pass that's 50 ms late stays published, and is still reported as `fit`. If it's the first after a reset and
  its packets are then corrected, `--extend` refuses for lack of overlap, and doesn't say which row is wrong.
- If the clock swings by 3 ms each day, and there are three passes a day, every third pass can be taken for bad
  packets (rule 9), although the packets have no noise.

### What else was tried, with no bug found

- `--max-silence` against a separate model of the ticket, on those 2,000 missions, fitted once and extended daily.
- 8,000 missions with at most one jump, reset, change of drift or late packet, against their true times, with daily,
  weekday, irregular and hibernating schedules.
- 30,000 odd missions: 1 to 2^64 - 1 subticks, tolerances from 1 ns to 7,900 years, ties and a leap second. None
  crashed or hung, and extending twice changed nothing. Once, at 1 ns, rounding let a first `--extend` with the same
  packets give a time to one blank tick.
- About 30 filters, odd CSV, odd values of `--max-silence`, a table cut short, outputs that are links to inputs, a
  full disk, and piping the tool into itself.
- Speed, on 38 kinds of input of 200,000 packets or more. Each took under 3 s, but for 21 s with `--min-packets 1000`.
  Converting three million rows took 1 s.

## 2027-01-07, second review, at 590ea2c

This one looked at several stations, at events inside a pass, and at the daily routine with just the recent packets.
It found three more bugs. The two above are still open. `passes DAYS COUNT STEP CLOCK LATE` prints a pass on each
day, of COUNT packets that are STEP seconds apart. The clock's rate is steady in each of these inputs.

    passes() { python3 -c "
    import datetime as D
    for d in $1:
      for t in range(86400*d, 86400*d + $2*$3, $3):
        print($4, 0, D.datetime(2020,1,1) + D.timedelta(seconds=t + ${5:-0}), sep=',')"; }
    fit() { (echo coarse,fine,received; cat) |
      out/correlate fit - --subticks 65536 --tolerance 0.001 --report report.csv "$@"; }
    utc() { printf 'coarse,fine\n%s,0\n' "$1" | out/correlate convert - --table table.csv; }

### Bug 3: the table leaves a good station for a late one

One station is exact for 30 days. From day 10, a second one receives the same packets, and stamps them 1 s late.

    (passes 'range(30)' 60 60 '10**8 + t'; passes 'range(10, 30)' 60 60 '10**8 + t' 1) | fit -o table.csv
    utc 102000000

**Right:** one segment, the late copies as outliers, and `2020-01-24T03:33:20.000000000Z`. NOTES.md says "If stations
disagree about a pass, the table follows the one that continues its line."

**Seen:** the table jumps to the late station on day 13, so every time in the last 17 days is 1 s wrong, as in
`2020-01-24T03:33:21.000000000Z`. 1,020 exact packets are outliers, and their late copies are `fit`. There's no warning.

If the station is late by more than a pass lasts, each pass that it shares starts a partition:

    (passes 'range(15)' 10 1 '10**8 + t'; passes 'range(10, 15)' 10 1 '10**8 + t' 18) | fit -o table.csv

That gives six partitions, no outlier and no warning. NOTES.md allows a false partition only at an end of the data.
With a clock that ages by 1e-9 a day, it also happened on days 10 to 16 of 30, which gave eight partitions.

### Bug 4: the daily routine leaves a jump blank for a week, and then publishes wrong times there

The clock loses 0.5 s just before the last two packets of day 10's pass. The noise is 0.1 ms. Each run is given the
last eight days' packets, as README.md advises.

    days() { passes "range($1, $2)" 10 1 '10**8 + t' '0.5*(t > 864007) + 1e-4*(t % 7 == 2)'; }
    days 0 8 | fit -o table.csv
    for n in $(seq 9 20); do days $((n - 8)) $n | fit --extend table.csv -o next.csv && mv next.csv table.csv; done
    utc 100865000

**Right:** no time, as after each run up to n = 17, or else about `2020-01-11T00:16:40.5Z`. The jump is 500
tolerances, with a week of straight passes on each side, so it isn't among those that README.md says may be covered.

**Seen:** the run with n = 18, in which that pass is the oldest, fills the day after it. `convert` exits with 0 and
gives a time that's 494 ms early. No run warns, and later runs keep those times. A single fit of those eight days,
`days 10 18 | fit -o table.csv`, covers the jump too. It depends on the noise: 7 of 24 patterns did this.

### Bug 5: a reset inside a pass is missed, and readings from before it get times from after it

The clock is set back by 600 s after the second packet of the second pass. One packet of the first is 0.1 ms late.

    passes 'range(12)' 10 60 '10**8 + t - 600*(t > 86490)' '1e-4*(t == 540)' | fit -o table.csv
    utc 100086400

**Right,** by rule 12: two partitions and no outliers, as there are without the 0.1 ms, so `convert` asks for a
partition. There are 12 good packets before the reset, two of them in its pass, and the packets don't come in pairs.

**Seen:** one partition, with those two packets as outliers, and no warning. `convert` exits with 0 and gives
`2020-01-02T00:10:00.000000000Z`, though a good packet with that reading was sent ten minutes earlier. Of 4,600 drawn
resets near the edge of a pass, with noise of 0.2 ms, 461 were missed or lost packets, nearly all in the second pass.

A reset is also missed, in any pass and with no noise, if the clock goes back by just the time between two packets:

    passes 'range(12)' 100 1 '10**8 + t - (t > 432050)' | fit -o table.csv

Two packets then have the same reading, 1 s apart. There's one partition, and the earlier of them is an outlier.

### More gaps, for the owner to decide

An owner could have wanted each of these, but each could hurt a user. All were seen.
- A second `--filter` silently replaces the first. With `--filter 'margin>=3' --filter 'station="DSS-43"'`, the
  example's weak packet is trusted.
- A clock that's set wrong and later put right is taken for bad packets (rule 9). When it was 60 s ahead for 7 days of
  40, all 70 packets of that week were outliers, and its readings got times 60 s wrong, with no warning. A reset to
  zero that's put right three days later gets no partition, although rule 12 makes no exception for rule 9.
- In the daily routine, every pass is the last one on its day, so one that's replayed an hour later publishes a false
  partition. All later rows get its number. Deleting just the doubtful row stops the warning, but keeps that partition
  and a blank day.
- If `--leap-second` is forgotten, nothing warns of the step of 1 s. At a tolerance of 1 s, one segment runs through
  it. If a published row touches it, `--extend` refuses that table once the day is given.

### What else was tried, with no bug found

- 12,000 missions with at most one jump, reset to zero, change of drift or stray in mid-mission, inside a pass or
  between two, against their true times. They had 1 to 100 packets in a pass, up to 8 a second, up to three stations
  that agree, and `--min-packets` of 2, 3 or 5. No time was over 6 ms wrong. Two lost a few packets, both with one
  packet in a pass and `--min-packets 5`.
- 6,000 of those again: shuffled, with every packet twice, and with a leap second at or near the event.
- About 7,000 missions with Gaussian noise, flipped bits, readings of zero, scattered late packets, a late pass, a late
  handover or a replayed pass. One had a needless gap, with noise of half the tolerance, and none had a time
  between passes that was over 4 ms wrong.
- A counter that sticks, rolls over at 2^32 or is reset daily. Filter files that are blank, or have a byte-order
  mark or two lines with no `and`, which are all refused.
- Speed with two stations, a stuck counter and bursts of late packets: under 2 s for 80,000 packets.
