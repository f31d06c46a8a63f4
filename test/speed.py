#!/usr/bin/env python3
"""Bad packets mustn't make the built program much slower than good ones do, and nor must extending a
long table or cutting many silences. This compares CPU times on one machine, so it doesn't matter how fast
that is.
"""
import os
import resource
import subprocess
from datetime import datetime, timedelta

PACKETS = 100_000
START = datetime(2020, 3, 1)

# None of these takes much over three times as long, and the rest is room for a busy machine.
MAX_SLOWDOWN = 10

# Each gives the reading and the receipt time of the packet that was sent at some second.
FAULTS = {
    "a placeholder for a fifth of the times": lambda at: (at, at if at % 5 else -(10**8)),
    "a placeholder in the future": lambda at: (at, at if at % 5 else 10**8),
    "a station's clock that stops": lambda at: (at, min(at, PACKETS // 4)),
    "times that are stamped in batches": lambda at: (at, at if at < 1000 else at - at % 10_000),
    "scattered times": lambda at: (at, at if at % 5 else at * 7919 % 10**8),
    "a placeholder for a fifth of the readings": lambda at: (at if at % 5 else 0, at),
    "a spacecraft's clock that stops": lambda at: (min(at, PACKETS // 4), at),
    "scattered readings": lambda at: (at if at % 5 else at * 7919 % 10**8, at),
    "a late station's copies": lambda at: (at // 2, at // 2 + 18 * (at % 2)),
    "copies that are as late as the clock drifts between packets": lambda at: (at // 2 * 60, at // 2 * 60.005 + at % 2 * 0.005),
    "a reset after every hundred packets": lambda at: (at - at // 100 * 50, at),
    "one packet over and over": lambda at: (at, at) if at % 2 else (PACKETS // 2, PACKETS // 2),
}


def utc(second):
    return f"{(START + timedelta(seconds=second)).isoformat()}Z"


def cpu_seconds(packet, *more_options):
    with open("packets.csv", "w") as file:
        file.write("coarse,fine,received\n")
        for coarse, received in map(packet, range(PACKETS)):
            file.write(f"{coarse},0,{utc(received)}\n")

    options = "--subticks 256 --tolerance 0.001 --report report.csv --out table.csv".split()
    before = resource.getrusage(resource.RUSAGE_CHILDREN).ru_utime
    subprocess.run([os.environ["PROGRAM"], "fit", "packets.csv", *options, *more_options], check=True)
    return resource.getrusage(resource.RUSAGE_CHILDREN).ru_utime - before


usual = cpu_seconds(lambda at: (at, at))
slowdowns = {name: round(cpu_seconds(packet) / usual, 1) for name, packet in FAULTS.items()}
assert max(slowdowns.values()) <= MAX_SLOWDOWN, slowdowns

# The old table has a segment for each packet, and every gap between them is filled.
with open("old.csv", "w") as file:
    file.write("partition,subticks_per_second,first_coarse,first_fine,first_utc,last_coarse,last_fine,last_utc\n")
    file.writelines(f"1,256,{at},0,{utc(at)},{at},0,{utc(at)}\n" for at in range(PACKETS))

slowdown = cpu_seconds(lambda at: (at, at), "--extend", "old.csv") / usual
assert slowdown <= MAX_SLOWDOWN, slowdown
with open("table.csv") as file:
    assert len(file.readlines()) == 2 * PACKETS

# There's a silence that's too long after every packet.
for extend in [[], ["--extend", "old.csv"]]:
    slowdown = cpu_seconds(lambda at: (at, at), "--max-silence", "0.5", *extend) / usual
    assert slowdown <= MAX_SLOWDOWN, slowdown
    with open("table.csv") as file:
        assert len(file.readlines()) == 1 + PACKETS
