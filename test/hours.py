#!/usr/bin/env python3
"""hours.py [HOURS]: packs a made-up server's recording with $PROGRAM, at 100 samples a second.

It checks the size, the round trip, and that one minute comes back far sooner than the whole.
So does a comparison of the last minute with the first.
"""
import os
import random
import subprocess
import sys
import tempfile
import zlib

PROGRAM = os.environ["PROGRAM"]
START = 1_800_000_000 * 10**9
MINUTE = 60 * 10**9
SAMPLES_A_MINUTE = 6000


def make_samples(rng, count):
    """Returns the ends of lines, from four threads that wander through a call graph."""
    names = [b"shop/package%d.(*Service).method%d" % (i // 20, i) for i in range(2000)]
    callees = [rng.sample(range(len(names)), rng.choice([1, 1, 2, 5])) for _ in names]
    stacks = [[0] for _ in range(4)]
    samples = []
    for i in range(count):
        stack = stacks[i % 4]
        del stack[rng.randint(1, len(stack)):]
        for _ in range(rng.randrange(12)):
            options = callees[stack[-1]]
            stack.append(options[int(rng.random() ** 3 * len(options))])
        samples.append(b"worker-%d\t%s\n" % (i % 4, b";".join(names[f] for f in stack)))
    return samples


def minutes_of_text(count):
    rng = random.Random(1)
    samples = make_samples(rng, 30 * SAMPLES_A_MINUTE)
    for minute in range(count):
        start = START + minute * MINUTE
        first = minute % 30 * SAMPLES_A_MINUTE
        yield b"".join(
            b"%d\t%s" % (start + i * 10**7 + rng.getrandbits(6) * 1000, samples[first + i])
            for i in range(SAMPLES_A_MINUTE)
        )


def run(*arguments):
    """Returns the checksum of the text, and the processor time that the program took."""
    before = os.times()
    checksum = 0
    with subprocess.Popen([PROGRAM, *arguments], stdout=subprocess.PIPE) as child:
        while chunk := child.stdout.read(1 << 20):
            checksum = zlib.crc32(chunk, checksum)
    assert child.returncode == 0
    return checksum, os.times().children_user - before.children_user


def check(minutes, archive):
    wanted = minutes // 2
    checksum = 0
    with subprocess.Popen([PROGRAM, "pack", "-o", archive], stdin=subprocess.PIPE) as child:
        for minute, text in enumerate(minutes_of_text(minutes)):
            child.stdin.write(text)
            checksum = zlib.crc32(text, checksum)
            if minute == wanted:
                wanted_checksum = zlib.crc32(text)
    assert child.returncode == 0

    sample_bytes = os.path.getsize(archive) / (minutes * SAMPLES_A_MINUTE)
    assert sample_bytes < 2.5, sample_bytes

    whole, whole_seconds = run("unpack", archive)
    assert whole == checksum

    start = START + wanted * MINUTE
    part, part_seconds = run("unpack", archive, "--from", str(start), "--to", str(start + MINUTE))
    assert part == wanted_checksum
    assert part_seconds < whole_seconds / 3, (part_seconds, whole_seconds)
    print(f"{sample_bytes:.2f} bytes a sample")
    print(f"processor time: {whole_seconds:.2f} s for all, {part_seconds:.2f} s for a minute")

    last = START + (minutes - 1) * MINUTE
    windows = ["--from", str(last), "--base-to", str(START + MINUTE)]
    _, all_seconds = run("top", archive)
    _, ends_seconds = run("top", archive, *windows)
    assert ends_seconds < all_seconds / 3, (ends_seconds, all_seconds)
    compared = subprocess.check_output([PROGRAM, "top", archive, *windows])
    assert compared.startswith(b"samples\t%d\tbase\t%d\n" % (SAMPLES_A_MINUTE, SAMPLES_A_MINUTE))
    print(f"top: {all_seconds:.2f} s for all, {ends_seconds:.2f} s to compare two minutes")


with tempfile.TemporaryDirectory() as folder:
    hours = int(sys.argv[1]) if len(sys.argv) > 1 else 8
    check(hours * 60, os.path.join(folder, "hours.sqz"))
