#!/usr/bin/env python3
"""Checks what only the built $PROGRAM shows of counting: its memory, and names that aren't text."""
import os
import subprocess

PROGRAM = os.environ["PROGRAM"]
PARTS = 300


def run(*arguments, data=b""):
    done = subprocess.run([PROGRAM, *arguments], input=data, stdout=subprocess.PIPE, check=True)
    return done.stdout


def peak_megabytes(*arguments):
    child = subprocess.Popen(
        [PROGRAM, *arguments], stdout=subprocess.DEVNULL, env={**os.environ, "STET_CORES": "2"}
    )
    _, status, usage = os.wait4(child.pid, 0)
    assert status == 0, arguments
    return usage.ru_maxrss // 1024


def check_memory(command, parts):
    """Three million samples take hardly more memory than a tenth of them."""
    # A child's peak starts at this script's own, so that has to stay small.
    with open("short", "wb") as few, open("long", "wb") as many:
        for number, part in enumerate(parts):
            many.write(part)
            if number < PARTS // 10:
                few.write(part)
    short, long = peak_megabytes(command, "short"), peak_megabytes(command, "long")
    print(f"{command}: {short} MB, and {long} MB for ten times the samples")
    assert long < short + 10


def packed_part(root):
    """Each of its 10,000 samples has its own stack."""
    lines = b"".join(b"%d\tt\t%s;f%d;g%d\n" % (i, root, i % 100, i // 100) for i in range(10_000))
    return run("pack", "-o", "-", data=lines)


def test_memory_does_not_grow_with_samples():
    check_memory("stacks", [packed_part(b"main")] * PARTS)
    check_memory("top", (packed_part(b"root%d" % k) for k in range(PARTS)))


def test_names_are_bytes():
    archive = run("pack", "-o", "-", data=b"1\t\xff\ta;\xfe\n2\t\xff\ta;\xfd\n3\t\xfe\t\xfe\n")
    names = ["--thread", b"\xff", "--function", b"\xfe"]
    assert run("unpack", *names, data=archive) == b"1\t\xff\ta;\xfe\n"
    assert run("stacks", *names, data=archive) == b"a;\xfe 1\n"
    assert run("stacks", "--function", "\ufffd".encode(), data=archive) == b""


test_names_are_bytes()
test_memory_does_not_grow_with_samples()
