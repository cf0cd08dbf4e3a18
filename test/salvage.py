#!/usr/bin/env python3
"""Salvages three joined hours of 300,000 samples with $PROGRAM, from a file and a real pipe."""
import os
import random
import re
import struct
import subprocess
from pathlib import Path

HOUR = 300_000
GAP = 10**7
rng = random.Random(1)
LINES = [
    b"%d\tweb-%d\tmain;f%d;g%d\n" % (i * GAP + rng.randrange(GAP), i % 4, i % 7, rng.randrange(9))
    for i in range(3 * HOUR)
]


def run(arguments, data, cores=4):
    command = [os.environ["PROGRAM"], *arguments.split()]
    environment = {**os.environ, "STET_CORES": str(cores)}
    return subprocess.run(command, input=data, env=environment, capture_output=True)


def blocks_in(archive):
    """Yields each block's offset, earliest time, latest time and number of samples."""
    at = 0
    while at < len(archive):
        yield at, *struct.unpack_from("<3Q", archive, at + 12)
        at += 76 + struct.unpack_from("<Q", archive, at + 60)[0]


def check(archive, lines, reports, options=""):
    """Each report is a line's offset, and then any times that it has."""
    Path("week").write_bytes(archive)
    for source, data, cores in [("week", b"", 1), ("week", b"", 4), ("-", archive, 8)]:
        done = run(f"unpack {source} --salvage {options}", data, cores)
        found = [re.findall(rb"(?:byte|from|to) (\d+)", line) for line in done.stderr.splitlines()]
        assert [tuple(map(int, numbers)) for numbers in found] == reports, done.stderr
        assert done.returncode == int(bool(reports)) and done.stdout == b"".join(lines), options


first, second, third = (
    run("pack -o -", b"".join(LINES[start : start + HOUR])).stdout for start in (0, HOUR, 2 * HOUR)
)
check(first + second + third, LINES, [])

(_, _, _, kept), (offset, earliest, latest, _), (after, *_), _ = blocks_in(second)
assert offset + 76 < 700_000 < after
cut = first + second[:700_000] + third
report = (len(first) + offset, earliest, latest)
check(cut, LINES[: HOUR + kept] + LINES[2 * HOUR :], [report])
check(cut, LINES[2 * HOUR :], [report], f"--from {2 * HOUR * GAP}")

for junk in (bytes(20_000_000), rng.randbytes(20_000_000), b"SQZ2" * 1_000_000):
    check(first + junk + third, LINES[:HOUR] + LINES[2 * HOUR :], [(len(first),)])
