#!/usr/bin/env python3
"""Runs recordings of unusual shapes through $PROGRAM, at sizes that fill its real tables."""
import os
import random
import subprocess

from plain_counts import stacks_in, stacks_text, top_text

rng = random.Random(1)


def run(arguments, data, cores):
    command = [os.environ["PROGRAM"], *arguments]
    environment = {**os.environ, "STET_CORES": str(cores)}
    done = subprocess.run(command, input=data, env=environment, stdout=subprocess.PIPE, check=True)
    return done.stdout


def round_trip(title, lines):
    """Also counts the samples. Returns the size of the archive."""
    text = b"".join(line + b"\n" for line in lines)
    archive = run(["pack", "-o", "-"], text, cores=4)
    assert run(["pack", "-o", "-"], text, cores=1) == archive, title
    assert run(["unpack"], archive, cores=3) == text, title
    stacks = stacks_in(text.split(b"\n")[:-1])
    assert run(["stacks"], archive, cores=3) == stacks_text(stacks), title
    assert run(["top"], archive, cores=3) == top_text(stacks), title
    print(f"{title}: {len(text)} bytes became {len(archive)}", flush=True)
    return len(archive)


def noise(size):
    return rng.randbytes(size).replace(b"\n", b";")


def random_stack(depth, functions):
    return b";".join(b"f%d" % rng.randrange(functions) for _ in range(depth))


recursion = (b"%d\tt%d\tmain" % (i, i % 5) + b";a;b" * (10**6 + i) for i in range(8))
assert round_trip("stacks two million frames deep", recursion) < 1000

# Nearly every frame has a new context, so all of the tables are discarded several times a block.
round_trip("no usual callees", (b"%d\tt\t%s" % (i, random_stack(30, 5000)) for i in range(20_000)))

round_trip("a thread for each sample", (b"%d\t%d\tmain;run" % (i, i) for i in range(300_000)))
round_trip("bare addresses", (b"1\tt\t%#x" % rng.getrandbits(64) for _ in range(150_000)))
round_trip("times in no order", (b"%d\tt" % rng.getrandbits(63) for _ in range(300_000)))
round_trip("noise", (b"%d\t%s" % (i, noise(200)) for i in range(5000)))
round_trip("a name of 5 MB", [b"1\tt\t" + b"long" * 1_250_000])
