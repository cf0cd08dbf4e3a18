#!/usr/bin/env python3
"""Salvages three joined hours of 300,000 samples with $PROGRAM, from a file and a real pipe."""
import random
import re
import struct
from pathlib import Path

from harness import output_of, run, run_tests

HOUR = 300_000
GAP = 10**7
rng = random.Random(1)
LINES = [
    b"%d\tweb-%d\tmain;f%d;g%d\n" % (i * GAP + rng.randrange(GAP), i % 4, i % 7, rng.randrange(9))
    for i in range(3 * HOUR)
]
FIRST, SECOND, THIRD = (
    output_of("pack -o -", b"".join(LINES[at : at + HOUR]), cores=4) for at in (0, HOUR, 2 * HOUR)
)


def blocks_in(archive):
    """Yields each block's offset, earliest time, latest time and number of samples."""
    at = 0
    while at < len(archive):
        yield at, *struct.unpack_from("<3Q", archive, at + 12)
        at += 76 + struct.unpack_from("<Q", archive, at + 60)[0]


def check(archive, lines, reports, options=""):
    """Each report is a line's offset, and then any times that it has."""
    Path("week").write_bytes(archive)
    for source, data, cores in [("week", b"", 1), ("week", b"", 4), ("-", archive, 8)]:
        done = run(f"unpack {source} --salvage {options}", data, cores)
        found = [re.findall(rb"(?:byte|from|to) (\d+)", line) for line in done.stderr.splitlines()]
        assert [tuple(map(int, numbers)) for numbers in found] == reports, done.stderr
        assert done.exit_code == int(bool(reports)) and done.stdout == b"".join(lines), options


def test_sound_hours():
    check(FIRST + SECOND + THIRD, LINES, [])


def test_hour_that_is_cut_short():
    (_, _, _, kept), (offset, earliest, latest, _), (after, *_), _ = blocks_in(SECOND)
    assert offset + 76 < 700_000 < after
    cut = FIRST + SECOND[:700_000] + THIRD
    report = (len(FIRST) + offset, earliest, latest)
    check(cut, LINES[: HOUR + kept] + LINES[2 * HOUR :], [report])
    check(cut, LINES[2 * HOUR :], [report], f"--from {2 * HOUR * GAP}")


def test_junk_between_hours():
    for junk in (bytes(20_000_000), rng.randbytes(20_000_000), b"SQZ2" * 1_000_000):
        check(FIRST + junk + THIRD, LINES[:HOUR] + LINES[2 * HOUR :], [(len(FIRST),)])


run_tests()
