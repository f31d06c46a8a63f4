#!/usr/bin/env python3
"""Extends the tables of made-up missions after every pass, and checks each one against the rules for
--extend and --max-silence. They're worked out from the tables' files, in exact fractions.
"""
import csv
import os
import random
import subprocess
import sys
from collections import Counter, namedtuple
from datetime import datetime, timedelta
from fractions import Fraction

MISSIONS = int(sys.argv[1]) if len(sys.argv) > 1 else 150
TOLERANCE = Fraction(1, 1000)
DAY = 86_400

# Times are the seconds that have elapsed since a leap second started.
MIDNIGHT = datetime(2017, 1, 1)

End = namedtuple("End", "tick time")
Segment = namedtuple("Segment", "partition first last")
seen = Counter()


def utc(time):
    whole, nanoseconds = divmod(int(time * 10**9), 10**9)
    text = (MIDNIGHT + timedelta(seconds=whole - (whole >= 0))).isoformat()
    return f"{text[:-2] + '60' if whole == 0 else text}.{nanoseconds:09}Z"


def elapsed(text):
    minute = datetime.fromisoformat(text[:16])
    return int((minute - MIDNIGHT).total_seconds()) + (minute >= MIDNIGHT) + Fraction(text[17:-1])


def fit(rate, out, *options):
    """The table that's written, if any, and what's printed."""
    arguments = f"fit packets.csv --subticks {rate} --tolerance 0.001 --report /dev/null".split()
    result = subprocess.run([os.environ["PROGRAM"], *arguments, *options], capture_output=True, text=True)
    assert result.returncode == (0 if result.stdout else 2 if "--extend" in options else 1), result.stderr
    with open(out, "w") as file:
        file.write(result.stdout)

    def end(row, name):
        return End(int(row[name + "_coarse"]) * rate + int(row[name + "_fine"]), elapsed(row[name + "_utc"]))

    rows = csv.DictReader(result.stdout.splitlines())
    return [Segment(int(r["partition"]), end(r, "first"), end(r, "last")) for r in rows], result.stderr


def on_line(first, last, tick):
    return first.time + (last.time - first.time) * Fraction(tick - first.tick, last.tick - first.tick or 1)


def time_in(table, partition, tick, step):
    for segment in table:
        if segment.partition == partition and segment.first.tick <= tick <= segment.last.tick:
            return (on_line(segment.first, segment.last, tick) + step / 2) // step * step


def gaps(table):
    """The facing ends of each two neighbors that have ticks between them."""
    pairs = [(a, b) for a, b in zip(table, table[1:]) if a.partition == b.partition]
    return [Segment(a.partition, a.last, b.first) for a, b in pairs if b.first.tick - a.last.tick > 1]


def check_gap(gap, line, table, step, rng):
    partition, first, last = gap
    ends = [end.tick for segment in line + table for end in (segment.first, segment.last)]
    ticks = [tick + by for tick in ends for by in (-1, 0, 1)] + [rng.randint(first.tick, last.tick)]
    fresh = {tick: time_in(line, partition, tick, step) for tick in ticks if first.tick <= tick <= last.tick}
    actual = {tick: time_in(table, partition, tick, step) for tick in fresh if first.tick < tick < last.tick}
    is_covered = None not in fresh.values()
    if not is_covered or any(abs(end.time - fresh[end.tick]) > 2 * TOLERANCE for end in (first, last)):
        seen["too far" if is_covered else "not covered"] += 1
        assert set(actual.values()) == {None}, gap
        return

    seen["filled across a leap second" if first.time < -2 and last.time > 2 else "filled"] += 1
    differences = [End(end.tick, end.time - fresh[end.tick]) for end in (first, last)]
    for tick, time in actual.items():
        expected = fresh[tick] + on_line(*differences, tick)
        if time is None:
            assert -2 * step <= expected < 1 + 2 * step, (gap, tick)
        else:
            assert abs(time - expected) <= 2 * step and not 0 <= time < 1, (gap, tick)


def check(old, fresh, table, messages, packets, step, rng):
    def fits(segments, partition, packet):
        time = time_in(segments, partition, packet.tick, step)
        return time is not None and abs(time - packet.time) <= TOLERANCE

    last = old[-1]
    fitting = [(n, p) for n in {s.partition for s in fresh} for p in packets if fits(fresh, n, p)]
    shared = [(p.time, n) for n, p in fitting if fits(old, last.partition, p)]
    if not shared:
        seen["no overlap"] += 1
        assert not table and "overlap" in messages
        return

    shift = last.partition - max(shared)[1]
    seen["shifted" if shift else "not shifted"] += 1
    fresh = [segment._replace(partition=segment.partition + shift) for segment in fresh]
    later = [(n + shift, p.tick) for n, p in fitting if (n + shift, p.tick) > (last.partition, last.last.tick)]
    new = [reading for reading in later if time_in(fresh, *reading, step) > last.last.time]
    added = [s for s in fresh if new and (s.partition, s.last.tick) >= min(new)]
    if added:
        added[0] = added[0]._replace(first=End(min(new)[1], time_in(fresh, *min(new), step)))

    # Whatever else the table has is inside a gap.
    kept = old + added
    assert table[0] == kept[0] and table[-1] == kept[-1]
    for a, b in zip(kept, kept[1:]):
        assert all(a.partition == s.partition == b.partition for s in table[table.index(a) + 1 : table.index(b)])

    line = fresh + [gap for gap in gaps(fresh) if -2 < gap.first.time and gap.last.time < 3]
    for gap in gaps(kept):
        check_gap(gap, line, table, step, rng)

    def is_disputed(end):
        time = time_in(line, last.partition, end.tick, step)
        return time is not None and abs(time - end.time) > 5 * TOLERANCE

    warnings = [
        f"warning: doubtful published segment at line {number}"
        for number, s in enumerate(old, 2)
        if s.partition == last.partition and (is_disputed(s.first) or is_disputed(s.last))
    ]
    seen["doubtful" if warnings else "not doubtful"] += 1
    assert [message for message in messages.splitlines() if "doubtful" in message] == warnings


def fitting_packets(table, packets, step):
    """The time and the reading of each packet that fits, in the order they were sent."""
    return sorted(
        (packet.time, (n, packet.tick))
        for n in {segment.partition for segment in table}
        for packet in packets
        if (time := time_in(table, n, packet.tick, step)) is not None and abs(time - packet.time) <= TOLERANCE
    )


def long_silences(fitting, limit):
    return {(a, b) for (start, a), (end, b) in zip(fitting, fitting[1:]) if end - start > limit}


def check_cut(old, fresh, uncut, table, packets, limit, step):
    """`uncut` is what the same command writes without --max-silence."""
    silences = long_silences(fitting_packets(uncut, packets, step), limit)
    if old and uncut:
        in_old, in_fresh = fitting_packets(old, packets, step), fitting_packets(fresh, packets, step)
        last = old[-1].partition
        shift = last - [n for time, (n, tick) in in_fresh if (time, (last, tick)) in in_old][-1]
        fresh_silences = long_silences([(time, (n + shift, tick)) for time, (n, tick) in in_fresh], limit)
        if fresh_silences - silences:
            seen["shifted fresh silence" if shift else "fresh silence"] += 1
        silences |= fresh_silences

    if not silences:
        seen["no long silence"] += 1
        assert table == uncut
        return

    assert set(old) <= set(table)
    ends = {reading for silence in silences for reading in silence}
    edges = ends | {(s.partition, end.tick) for s in uncut + table for end in (s.first, s.last)}
    middles = {(s.partition, (s.first.tick + s.last.tick) // 2) for s in table}
    for reading in middles | {(n, tick + by) for n, tick in edges for by in (-1, 0, 1)}:
        published, before, after = (time_in(segments, *reading, step) for segments in (old, uncut, table))
        if before is None:
            assert after is None, reading
        elif any(a < reading < b for a, b in silences):
            seen["blank" if published is None else "published in a silence"] += 1
            assert after == published, reading
        else:
            assert abs(after - before) <= (0 if reading in ends else step), reading


def publish_cut(rate, old, packets, step, rng):
    """A second team's table, which has a limit that's about one night, or over one or two."""
    limit = rng.choice([DAY - 120, DAY, 2 * DAY])
    extend, cut = ["--extend", "cut.csv"], ["--max-silence", str(limit)]
    uncut, _ = fit(rate, "new.csv", *(extend if old else []))
    table, _ = fit(rate, "new.csv", *(extend if old else []), *cut)
    fresh, _ = fit(rate, "fresh.csv")
    check_cut(old, fresh, uncut, table, packets, limit, step)
    if table:
        os.replace("new.csv", "cut.csv")
        assert not old or fit(rate, "new.csv", *extend, *cut)[0] == table, "extending again changed a cut table"

    return table or old


def passes(rate, rng):
    """A pass a day, from a clock that now and then changes its drift, jumps or is reset."""
    time, reading, drift = -rng.randint(DAY, 9 * DAY), Fraction(10**6), 0
    noise = rng.choice([0, 300, 900])
    for _ in range(12):
        late = rng.choices([0, 3000, 100_000], [12, 1, 1])[0]
        yield [
            End(int((reading + at * (1 + drift)) * rate), time + at + Fraction(late + rng.randint(-noise, noise), 10**6))
            for at in range(0, 60 * rng.randint(1, 5), 60)
        ]
        time += DAY
        reading += DAY // 2 * (1 + drift)
        event = rng.choices(["nothing", "drift", "jump", "reset"], [14, 3, 1, 1])[0]
        if event == "drift":
            drift += Fraction(rng.randint(-1000, 1000), 10**9)
        elif event == "jump":
            reading += Fraction(rng.choice([-3, 7, 500]), 1000)
        elif event == "reset":
            reading = Fraction(0)
        reading += DAY // 2 * (1 + drift)


for seed in range(MISSIONS):
    rng = random.Random(seed)
    rate = rng.choice([10_000, 65_536, 99_999_999, 2**64 - 1])
    step = Fraction(1, 10 ** max(9, len(str(rate)) + 1))
    recent = rng.choice([3, 7, 12])
    history, old, old_cut, limits = [], [], [], random.Random(seed)
    corrections = random.Random(-1 - seed)
    for today in passes(rate, rng):
        # Now and then, the light times of the earlier passes are corrected.
        if corrections.random() < 0.1:
            count = corrections.randint(0, len(history))
            history[:count] = [[End(p.tick, p.time + TOLERANCE * 3 / 2) for p in sent] for sent in history[:count]]

        history.append(today)
        packets = sum(history[-recent:], [])
        rng.shuffle(packets)
        with open("packets.csv", "w") as file:
            rows = [[*divmod(packet.tick, rate), utc(packet.time)] for packet in packets]
            csv.writer(file).writerows([["coarse", "fine", "received"]] + rows)

        old_cut = publish_cut(rate, old_cut, packets, step, limits)
        if not old:
            old, _ = fit(rate, "old.csv")
            continue

        fresh, _ = fit(rate, "fresh.csv")
        table, messages = fit(rate, "new.csv", "--extend", "old.csv")
        check(old, fresh, table, messages, packets, step, rng)
        if table:
            old, _ = fit(rate, "old.csv", "--extend", "new.csv")
            assert old == table, f"extending mission {seed} again changed it"

assert len(seen) == 14, f"the missions only reached {seen}"
