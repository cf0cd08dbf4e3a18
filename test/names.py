#!/usr/bin/env python3
"""Packs recordings that have a great many names with $PROGRAM, and counts their blocks."""
import os
import random
import subprocess


def run(arguments, data):
    command = [os.environ["PROGRAM"], *arguments]
    return subprocess.run(command, input=data, stdout=subprocess.PIPE, check=True).stdout


def packed(lines):
    """Returns the archive's blocks and bytes, if it unpacks to the lines."""
    text = b"".join(lines)
    archive = run(["pack", "-o", "-"], text)
    assert run(["unpack"], archive) == text
    return int(run(["info"], archive).split()[3]), len(archive)


def test_large_program():
    """A block's worth of samples name 34,000 C++ functions, with 3.5 MB of names."""
    rng = random.Random(1)
    arguments = b"(std::vector<shop::Order> const&, std::shared_ptr<shop::Session>, int)"
    names = [b"shop::Service%04d::handle%08d%s" % (i // 8, i, arguments) for i in range(34_000)]
    paths = [b";".join(names[i : i + 4]) for i in range(0, len(names), 4)]
    count = 131_072
    blocks, size = packed(
        b"%d\tworker-%d\tmain;%s\n" % (i * 1000, i % 4, rng.choice(paths)) for i in range(count)
    )
    assert blocks == 1 and size < 5 * count, (blocks, size / count)


test_large_program()
