#!/usr/bin/env python3
"""Checks what only the built $PROGRAM shows of counting: its memory, and names that aren't text."""
import os

from harness import measure, output_of, run_tests

PARTS = 300


def check_memory(command, parts):
    """Three million samples take hardly more memory than a tenth of them."""
    # The parts are written one at a time, to keep this script's own memory small.
    with open("short", "wb") as few, open("long", "wb") as many:
        for number, part in enumerate(parts):
            many.write(part)
            if number < PARTS // 10:
                few.write(part)
    short, long = (
        measure(f"{command} {name} > /dev/null", cores=2).peak_kb // 1024
        for name in ("short", "long")
    )
    print(f"{command}: {short} MB, and {long} MB for ten times the samples")
    assert long < short + 10


def packed_part(root):
    """Each of its 10,000 samples has its own stack."""
    lines = b"".join(b"%d\tt\t%s;f%d;g%d\n" % (i, root, i % 100, i // 100) for i in range(10_000))
    return output_of("pack -o -", lines)


def test_memory_does_not_grow_with_samples():
    check_memory("stacks", [packed_part(b"main")] * PARTS)
    check_memory("top", (packed_part(b"root%d" % k) for k in range(PARTS)))


def test_names_are_bytes():
    archive = output_of("pack -o -", b"1\t\xff\ta;\xfe\n2\t\xff\ta;\xfd\n3\t\xfe\t\xfe\n")
    names = os.fsdecode(b"--thread \xff --function \xfe")
    assert output_of(f"unpack {names}", archive) == b"1\t\xff\ta;\xfe\n"
    assert output_of(f"stacks {names}", archive) == b"a;\xfe 1\n"
    assert output_of(os.fsdecode("stacks --function \ufffd".encode()), archive) == b""


run_tests()
