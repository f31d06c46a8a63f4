#!/usr/bin/env python3
"""Runs the built program on a long made-up mission, and checks its files against the spec's rules
and the mission's true times. The arithmetic here is in exact fractions, and shares no code with it.
"""
import bisect
import csv
import os
import random
import subprocess
import sys
from datetime import datetime, timedelta
from fractions import Fraction

PACKETS = int(sys.argv[1]) if len(sys.argv) > 1 else 60_000
RATE = 2**48  # With it, ticks need 78 bits.
HALF_STEP = Fraction(1, 2 * 10**16)
TOLERANCE = Fraction(1, 1000)
LIGHT_TIME = 500

# Times are the seconds that have elapsed since START. The mission has two leap seconds.
START = datetime(2015, 1, 1)
LENGTH = 3 * 365 * 86_400
MIDNIGHTS = [datetime(2015, 7, 1), datetime(2017, 1, 1)]
LEAPS = [int((day - START).total_seconds()) + earlier for earlier, day in enumerate(MIDNIGHTS)]

# Each era has its start, its partition, its drift, and the clock's first reading if that was set.
ERAS = [
    (0, 1, Fraction(20, 10**6), 10**9),
    (LENGTH // 4, 1, Fraction(20_010, 10**9), None),
    (LENGTH // 2, 2, Fraction(-3, 10**6), 0),
    (LENGTH * 3 // 4, 2, Fraction(-3_002, 10**9), None),
]


def clock_at(time):
    """The partition and the tick at a true time."""
    reading = None
    for (start, partition, drift, set_to), end in zip(ERAS, [era[0] for era in ERAS[1:]] + [LENGTH]):
        reading = (reading if set_to is None else set_to) + (min(time, end) - start) * (1 + drift)
        if time < end:
            return partition, int(reading * RATE)


def utc(time):
    whole, nanoseconds = divmod(int(time * 10**9), 10**9)
    text = (START + timedelta(seconds=whole - bisect.bisect_right(LEAPS, whole))).isoformat()
    return f"{text[:-2] + '60' if whole in LEAPS else text}.{nanoseconds:09}Z"


def elapsed(text):
    minute = datetime.fromisoformat(text[:16])
    leaps = bisect.bisect_right(MIDNIGHTS, minute)
    return int((minute - START).total_seconds()) + leaps + Fraction(text[17:-1])


def write(name, header, rows):
    with open(name, "w") as file:
        csv.writer(file).writerows([header.split(",")] + rows)


def read(name):
    with open(name) as file:
        return list(csv.DictReader(file))


def run(*arguments):
    return subprocess.run([os.environ["PROGRAM"], *arguments]).returncode


def anchor(row, end):
    return int(row[end + "_coarse"]) * RATE + int(row[end + "_fine"]), elapsed(row[end + "_utc"])


def exact_time(segment, tick):
    _, (first_tick, first_time), (last_tick, last_time) = segment
    assert first_tick <= tick <= last_tick
    return first_time + (last_time - first_time) * (tick - first_tick) / (last_tick - first_tick)


rng = random.Random(1)
packets, rows = [], []
for time in rng.sample(range(10, LENGTH), PACKETS):
    status = rng.choices(["fit", "outlier", "rejected"], [90, 2, 8])[0]
    error = rng.randint(-300, 300) if status == "fit" else rng.randint(10_000, 2_000_000)
    sent = time + Fraction(error, 10**6)
    _, tick = clock_at(time)
    packets.append((status, tick, sent))
    margin = 1.5 if status == "rejected" else 4.5
    rows.append([*divmod(tick, RATE), utc(sent + LIGHT_TIME), LIGHT_TIME, margin])

write("packets.csv", "coarse,fine,received,light_time,margin", rows)
options = f"--subticks {RATE} --tolerance 0.001 --report report.csv --out table.csv".split()
assert run("fit", "packets.csv", "--filter", "margin >= 3", *options) == 0

# There's a segment for each era, and one more for each leap second.
table = [(int(r["partition"]), anchor(r, "first"), anchor(r, "last")) for r in read("table.csv")]
assert [segment[0] for segment in table] == [1, 1, 1, 2, 2, 2], table
for (partition, _, last), (next_partition, first, _) in zip(table, table[1:]):
    assert (partition, last[0]) < (next_partition, first[0]) and last[1] < first[1]
for _, first, last in table:
    assert first[0] < last[0] and first[1] < last[1]
    assert all(last[1] < leap or leap + 1 <= first[1] for leap in LEAPS)

for (status, tick, sent), row in zip(packets, read("report.csv"), strict=True):
    assert row["status"] == status, row
    if not row["note"]:
        residual = sent - exact_time(table[int(row["segment"]) - 1], tick)
        assert abs(residual - Fraction(row["residual_seconds"])) <= HALF_STEP, row
    if status == "fit":
        assert not row["note"] and abs(Fraction(row["residual_seconds"])) <= TOLERANCE, row

# Science data gets its true time, and neighboring ticks get different ones. Ticks that are near a
# reset or an end of the mission may be outside the table, so they're left out.
edges = [0, LENGTH // 2, LENGTH]
times = rng.sample(range(LENGTH), PACKETS // 4) + [leap + by for leap in LEAPS for by in (-1, 2)]
times = [time for time in times if all(abs(time - edge) > 86_400 for edge in edges)]
ticks = [(partition, tick + by) for partition, tick in map(clock_at, times) for by in (0, 1)]
write("ticks.csv", "partition,coarse,fine", [[p, *divmod(tick, RATE)] for p, tick in ticks])
assert run("convert", "ticks.csv", "--table", "table.csv", "--out", "times.csv") == 0

converted = [elapsed(row["utc"]) for row in read("times.csv")]
for time, first, second in zip(times, converted[::2], converted[1::2], strict=True):
    assert abs(first - time) < TOLERANCE / 10 and first < second
for (partition, tick), time in zip(ticks, converted, strict=True):
    [segment] = [s for s in table if s[0] == partition and s[1][0] <= tick <= s[2][0]]
    assert abs(time - exact_time(segment, tick)) <= HALF_STEP

# A tick in a leap second gets no time.
partition, tick = clock_at(LEAPS[1] + Fraction(1, 2))
write("ticks.csv", "partition,coarse,fine", [[partition, *divmod(tick, RATE)]])
assert run("convert", "ticks.csv", "--table", "table.csv", "--out", "times.csv") == 1
assert read("times.csv")[0]["utc"] == ""
