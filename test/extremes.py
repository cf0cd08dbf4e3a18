#!/usr/bin/env python3
"""Runs recordings of unusual shapes through $PROGRAM, at sizes that fill its real tables."""
import random

from harness import output_of, run_tests
from plain_counts import stacks_in, stacks_text, top_text

rng = random.Random(1)


def round_trip(title, lines):
    """Also counts the samples. Returns the size of the archive."""
    text = b"".join(line + b"\n" for line in lines)
    archive = output_of("pack -o -", text, cores=4)
    assert output_of("pack -o -", text, cores=1) == archive, title
    assert output_of("unpack", archive, cores=3) == text, title
    stacks = stacks_in(text.split(b"\n")[:-1])
    assert output_of("stacks", archive, cores=3) == stacks_text(stacks), title
    assert output_of("top", archive, cores=3) == top_text(stacks), title
    print(f"{title}: {len(text)} bytes became {len(archive)}", flush=True)
    return len(archive)


def noise(size):
    return rng.randbytes(size).replace(b"\n", b";")


def random_stack(depth, functions):
    return b";".join(b"f%d" % rng.randrange(functions) for _ in range(depth))


def test_deep_recursion_is_folded():
    recursion = (b"%d\tt%d\tmain" % (i, i % 5) + b";a;b" * (10**6 + i) for i in range(8))
    assert round_trip("stacks two million frames deep", recursion) < 1000


def test_no_usual_callees():
    """Each function has more callees than its table holds, and new calls end a block early."""
    lines = (b"%d\tt\t%s" % (i, random_stack(30, 5000)) for i in range(20_000))
    round_trip("no usual callees", lines)


def test_odd_threads_names_and_times():
    round_trip("a thread for each sample", (b"%d\t%d\tmain;run" % (i, i) for i in range(300_000)))
    round_trip("bare addresses", (b"1\tt\t%#x" % rng.getrandbits(64) for _ in range(150_000)))
    round_trip("times in no order", (b"%d\tt" % rng.getrandbits(63) for _ in range(300_000)))
    round_trip("noise", (b"%d\t%s" % (i, noise(200)) for i in range(5000)))
    round_trip("a name of 5 MB", [b"1\tt\t" + b"long" * 1_250_000])


run_tests()
