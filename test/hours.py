#!/usr/bin/env python3
"""hours.py [HOURS]: packs a made-up server's recording with $PROGRAM, at 100 samples a second.

It checks the size, the round trip, and that one minute comes back far sooner than the whole.
So does a comparison of the last minute with the first.
"""
import os
import random
import subprocess
import sys
import zlib

from harness import measure, output_of, run_tests, start

HOURS = int(sys.argv[1]) if len(sys.argv) > 1 else 8
START = 1_800_000_000 * 10**9
MINUTE = 60 * 10**9
SAMPLES_A_MINUTE = 6000


def make_samples(rng, count):
    """Returns the ends of lines, from four threads that wander through a call graph."""
    names = [b"shop/package%d.(*Service).method%d" % (i // 20, i) for i in range(2000)]
    callees = [rng.sample(range(len(names)), rng.choice([1, 1, 2, 5])) for _ in names]
    stacks = [[0] for _ in range(4)]
    samples = []
    for i in range(count):
        stack = stacks[i % 4]
        del stack[rng.randint(1, len(stack)):]
        for _ in range(rng.randrange(12)):
            options = callees[stack[-1]]
            stack.append(options[int(rng.random() ** 3 * len(options))])
        samples.append(b"worker-%d\t%s\n" % (i % 4, b";".join(names[f] for f in stack)))
    return samples


def minutes_of_text(count):
    rng = random.Random(1)
    samples = make_samples(rng, 30 * SAMPLES_A_MINUTE)
    for minute in range(count):
        begins = START + minute * MINUTE
        first = minute % 30 * SAMPLES_A_MINUTE
        yield b"".join(
            b"%d\t%s" % (begins + i * 10**7 + rng.getrandbits(6) * 1000, samples[first + i])
            for i in range(SAMPLES_A_MINUTE)
        )


def test_hours():
    minutes = HOURS * 60
    wanted = minutes // 2
    checksum = 0
    with start("pack -o hours.sqz", stdin=subprocess.PIPE) as child:
        for minute, text in enumerate(minutes_of_text(minutes)):
            child.stdin.write(text)
            checksum = zlib.crc32(text, checksum)
            if minute == wanted:
                wanted_checksum = zlib.crc32(text)
    assert child.returncode == 0

    sample_bytes = os.path.getsize("hours.sqz") / (minutes * SAMPLES_A_MINUTE)
    assert sample_bytes < 2.5, sample_bytes

    whole = measure("unpack hours.sqz")
    assert whole.checksum == checksum

    begins = START + wanted * MINUTE
    part = measure(f"unpack hours.sqz --from {begins} --to {begins + MINUTE}")
    assert part.checksum == wanted_checksum
    whole_seconds, part_seconds = whole.processor_seconds, part.processor_seconds
    assert part_seconds < whole_seconds / 3, (part_seconds, whole_seconds)
    print(f"{sample_bytes:.2f} bytes a sample")
    print(f"processor time: {whole_seconds:.2f} s for all, {part_seconds:.2f} s for a minute")

    windows = f"--from {START + (minutes - 1) * MINUTE} --base-to {START + MINUTE}"
    all_seconds = measure("top hours.sqz").processor_seconds
    ends_seconds = measure(f"top hours.sqz {windows}").processor_seconds
    assert ends_seconds < all_seconds / 3, (ends_seconds, all_seconds)
    compared = output_of(f"top hours.sqz {windows}")
    assert compared.startswith(b"samples\t%d\tbase\t%d\n" % (SAMPLES_A_MINUTE, SAMPLES_A_MINUTE))
    print(f"top: {all_seconds:.2f} s for all, {ends_seconds:.2f} s to compare two minutes")


run_tests()
