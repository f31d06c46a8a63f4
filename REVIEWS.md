# Reviews

## 2027-01-07, at e16c861

There are two bugs, both with `--extend`. Their inputs use these shell functions. `packets DAYS CLOCK LATE` prints
a pass of three packets on each day.

    packets() { python3 -c "
    import datetime as D
    print('coarse,fine,received')
    for d in $1:
      for t in (86400*d, 86400*d + 60, 86400*d + 120):
        print($2, 0, D.datetime(2020,1,1) + D.timedelta(seconds=t + ${3:-0}), sep=',')"; }
    fit() { out/correlate fit - --subticks 65536 --tolerance 0.001 --report report.csv "$@"; }

### Bug 1: a blank hibernation is filled for good, although `--max-silence` is given

The clock ages by 1e-9 a day, and is silent from day 3 to day 64. The first fit leaves that blank. The next has one
more pass, and the packets before the silence have moved by 1.5 ms, as when their light times are corrected.

    aging='t*t*1e-9/172800'
    packets 0,1,2,3,64,65,66 '10**8 + t' "$aging" | fit --max-silence 864000 -o old.csv
    packets 0,1,2,3,64,65,66,67 '10**8 + t' "$aging + 0.0015*(d < 64)" |
      fit --max-silence 864000 --extend old.csv -o new.csv
    printf 'coarse,fine\n102900000,0\n' | out/correlate convert - --table new.csv

**Right:** no time, and exit code 1, as with old.csv. No packet was sent within 30 days of that reading. README.md
says that a blank is filled only by a run without the option, by more packets that shorten it, or in NOTES.md's two
rare cases. The ticket defines a silence by two packets that fit, and the earlier ones no longer fit the published
table, but this is just the time that it asks us not to give.

**Seen:** `fit` exits with 0, lists the 12 moved packets as outliers, and prints no warning. All 61 days get times.
`convert` exits with 0 and gives `2020-02-03T13:33:20.005076021Z`, which is 44 ms early. Later runs keep those times,
since they're now published. The blank is also filled if just days 64 to 66 move, with no new pass.

### Bug 2: README.md's way to blank a published silence loses good times beside a reset

It says to delete the rows that cross the silence and extend again, and excepts only the table's first row. Here
the row is the first of partition 2.

    clock='10**8 + t if d < 4 else t - 300000'
    packets 0,1,2,3,4,5,6,7,68,69,70 "$clock" | fit -o first.csv
    packets 0,1,2,3,4,5,6,7,68,69,70,71 "$clock" > all.csv
    fit --extend first.csv < all.csv | sed 3d > old.csv
    fit --extend old.csv --max-silence 864000 -o new.csv < all.csv
    printf 'coarse,fine\n132000,0\n' | out/correlate convert - --table new.csv --partition 2

**Right,** by README.md: just the silence from day 7 to day 68 is blank, all 36 packets fit, and that reading keeps
its time, `2020-01-06T00:00:00.000000000Z`.

**Seen:** `fit` exits with 0 and warns of a long silence. Days 4 to 7 and 68 to 70 have no times, their 21 exact
packets are outliers, and `convert` leaves `utc` empty. Deleting the last row before a reset loses its times in the
same way. The ticket for `--extend` only asks to fill gaps within a partition, so it may be the advice that's wrong.

### Known gaps, for the owner to decide

README.md or NOTES.md allows each of these, but each could hurt a user. All were seen, with a tolerance of 1 ms.
- One `--extend` without `--max-silence` fills a blank hibernation for good. A published silence keeps its times
  with the option too, and its warning stops once the packets no longer reach across it.
- A jump near a change of drift, another jump or a long silence can be covered with no warning. A jump of 0.5 s
  before the last pass, a day after a change of drift, gave times about 250 ms wrong.
- The daily routine makes that likelier and permanent, since every gap is an end gap on some day. Of 2,000 drawn
  missions that were full of such events, 44 got a time over 20 ms wrong, against 20 when fitted once. In one, a jump
  of 33 ms with no other event near it was covered, with noise of half the tolerance. Another's time was 14 s wrong.
- After a reset with only two packets beyond it, `convert` gave a reading a time 3.5 days early, and exited with 0.
  Only `fit` warns.
- A last pass that's 50 ms late stays published, and is still reported as `fit`. If it's the first after a reset and
  its packets are then corrected, `--extend` refuses for lack of overlap, and doesn't say which row is wrong.
- If the clock swings by 3 ms each day, and there are three passes a day, every third pass can be taken for bad
  packets (rule 9), although the packets have no noise.

### What else was tried, with no bug found

- `--max-silence` against a separate model of the ticket, on those 2,000 missions, fitted once and extended daily.
- 8,000 missions with at most one jump, reset, change of drift or late packet, against their true times, with daily,
  weekday, irregular and hibernating schedules.
- 30,000 odd missions: 1 to 2^64 - 1 subticks, tolerances from 1 ns to 7,900 years, ties and a leap second. None
  crashed or hung, and extending twice changed nothing. Once, at 1 ns, rounding let a first `--extend` with the same
  packets give a time to one blank tick.
- About 30 filters, odd CSV, odd values of `--max-silence`, a table cut short, outputs that are links to inputs, a
  full disk, and piping the tool into itself.
- Speed, on 38 kinds of input of 200,000 packets or more. Each took under 3 s, but for 21 s with `--min-packets 1000`.
  Converting three million rows took 1 s.
