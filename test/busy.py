#!/usr/bin/env python3
"""busy.py [SAMPLES]: packs a made-up busy server's recording with $PROGRAM, and times it.

There are 3 million samples in an hour. The file is large enough to be packed in several spans.
"""
import os
import random
import re
import sys
import zlib
from pathlib import Path

from harness import measure, refusal, run, run_tests
from plain_counts import stacks_in, stacks_text, top_text

SAMPLES = int(sys.argv[1]) if len(sys.argv) > 1 else 250_000
START = 1_800_000_000 * 10**9
GAP = 1_200_000
MINUTE = range(100_000, 150_000)


def make_lines(count):
    """64 threads wander through 8,000 functions, mostly by each one's first callee."""
    rng = random.Random(1)
    names = [b"shop/package%d.(*Service%d).method%d" % (i // 40, i // 8, i) for i in range(8000)]
    callees = [rng.choices(range(len(names)), k=rng.randint(1, 6)) for _ in names]
    stacks = [[0, 1 + thread % 4] for thread in range(64)]
    for i in range(count):
        stack = stacks[i % 64]
        del stack[rng.randint(2, len(stack)):]
        depth = rng.randint(10, 40)
        while len(stack) < depth:
            luck = rng.random()
            if luck < 0.005:
                stack += (stack[-2:] * rng.randint(1, 8))[: depth - len(stack)]
            elif luck < 0.01:
                stack.append(rng.randrange(len(names)))
            else:
                options = callees[stack[-1]]
                stack.append(options[int(luck**8 * len(options))])
        nanos = START + i * GAP + rng.randrange(50_000)
        yield b"%d\tworker-%d\t%s\n" % (nanos, i % 64, b";".join([names[f] for f in stack]))


def print_time(arguments):
    seconds = measure(f"{arguments} > /dev/null").seconds
    print(f"{seconds:.3f} s for {arguments}")


def expect_refusal(arguments, message):
    outcome = run(f"{arguments} > /dev/null")
    assert outcome == refusal(1, message), outcome


def check_counts():
    """The counts are those of the lines, both for all of them and for some that are chosen."""
    threads, function = (b"worker-1", b"worker-63"), b"shop/package0.(*Service0).method2"
    options = f"--thread worker-1 --thread worker-63 --function '{function.decode()}'"
    with open("busy.txt", "rb") as text:
        everything = stacks_in(text)
        text.seek(0)
        chosen = [
            line
            for line in text
            if line.split(b"\t")[1] in threads and function in re.split(b"[\t;\n]", line)
        ]
    assert chosen
    assert measure(f"unpack busy.sqz {options}").checksum == zlib.crc32(b"".join(chosen))
    for command, report in [("stacks", stacks_text), ("top", top_text)]:
        expected = zlib.crc32(report(everything))
        assert measure(f"{command} busy.sqz", cores=1).checksum == expected
        assert measure(command, cores=8, piped_from="busy.sqz").checksum == expected
        expected = zlib.crc32(report(stacks_in(chosen)))
        assert measure(f"{command} busy.sqz {options}").checksum == expected


def test_busy_server():
    whole = minute = 0
    with open("busy.txt", "wb") as text:
        for i, line in enumerate(make_lines(SAMPLES)):
            text.write(line)
            whole = zlib.crc32(line, whole)
            if i in MINUTE:
                minute = zlib.crc32(line, minute)

    bounds = f"--from {START + MINUTE.start * GAP} --to {START + MINUTE.stop * GAP}"
    print_time("pack busy.txt -o busy.sqz")
    print_time("unpack busy.sqz")
    print_time(f"unpack busy.sqz {bounds}")
    print_time("stacks busy.sqz")
    print_time("top busy.sqz")
    size = os.path.getsize("busy.sqz")
    print(f"{size / SAMPLES:.2f} bytes a sample")
    assert size < 5.5 * SAMPLES

    archive = zlib.crc32(Path("busy.sqz").read_bytes())
    assert measure("pack -o -", piped_from="busy.txt").checksum == archive
    for cores in (1, 2, 8):
        assert measure("pack -o - < busy.txt", cores).checksum == archive
        assert measure("unpack busy.sqz", cores).checksum == whole
        assert measure(f"unpack {bounds}", cores, piped_from="busy.sqz").checksum == minute

    check_counts()

    with open("busy.txt", "ab") as text:
        text.write(b"oops")
    no_newline = "there's no newline at its end, so it may be cut short"
    expect_refusal("pack busy.txt -o -", f"line {SAMPLES + 1}: {no_newline}")
    with open("busy.txt", "ab") as text:
        text.write(b"\n")
    no_thread = "expected a time, a tab and a thread"
    expect_refusal("pack busy.txt -o -", f"line {SAMPLES + 1}: {no_thread}")
    os.truncate("busy.sqz", size - 1000)
    for command in ("unpack", "unpack --to 1", "stacks", "top"):
        expect_refusal(f"{command} busy.sqz", f"at byte {size - 1000}: the archive is cut short")


run_tests()
