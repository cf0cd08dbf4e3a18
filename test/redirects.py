#!/usr/bin/env python3
"""Runs $PROGRAM with its standard streams redirected, which the simulated machine can't do."""
import itertools
import os
import socket
from pathlib import Path

from harness import Outcome, output_of, refusal, run, run_tests, start

RECORDING = b"1\ta\tmain;read\n2\tb\tidle\n"
ARCHIVE = output_of("pack -o -", RECORDING)
REFUSAL = refusal(2, "the output would replace the input")

# The ways to lead a stream to a file, by its name or a link.
INPUTS = ["{}", "{}.link", "{}.hard", "< {}", "- < {}.hard", "0<> {}", "/dev/stdin < {}"]
PRINTS = [">> {}", "1<> {}.link"]
SAVES = ["-o {}", "-o {}.link", "-o {}.hard", "-o - >> {}", "-o /dev/stdout >> {}"]
COMMANDS = [
    ("pack", RECORDING, SAVES),
    ("unpack --from 2", ARCHIVE, SAVES + PRINTS),
    ("unpack --salvage", ARCHIVE, PRINTS),
    ("stacks", ARCHIVE, SAVES + PRINTS),
    ("top", ARCHIVE, SAVES + PRINTS),
    ("info", ARCHIVE, PRINTS),
]


def pack_recording():
    Path("recording").write_bytes(RECORDING)
    assert run("pack recording -o archive") == Outcome()


def make_files(contents):
    for name in ("in", "other"):
        for suffix in ("", ".link", ".hard"):
            Path(name + suffix).unlink(missing_ok=True)
        Path(name).write_bytes(contents)
        os.symlink(name, f"{name}.link")
    os.link("in", "in.hard")


def test_input_is_never_changed():
    """However they're reached, a command runs just if its input and output are different files."""
    wrong = []
    for command, contents, outputs in COMMANDS:
        for source, sink, name in itertools.product(INPUTS, outputs, ["in", "other"]):
            make_files(contents)
            line = f"{command} {source.format('in')} {sink.format(name)}"
            expected = REFUSAL if name == "in" else Outcome()
            if run(line) != expected or Path("in").read_bytes() != contents:
                wrong.append(line)
    assert not wrong, f"{len(wrong)} went wrong: {wrong}"


def test_two_way_streams_are_accepted():
    """A terminal or a socket is often both the input and the output."""
    assert run("pack -o - < /dev/null > /dev/null") == Outcome()
    ours, theirs = socket.socketpair()
    ours.sendall(ARCHIVE)
    ours.shutdown(socket.SHUT_WR)
    assert start("unpack", stdin=theirs, stdout=theirs).wait() == 0
    theirs.close()
    assert ours.makefile("rb").read() == RECORDING


def test_lost_output_is_reported():
    pack_recording()
    lines = ["pack recording -o -", "unpack archive", "unpack archive --salvage", "info archive"]
    for line in lines + ["stacks archive", "top archive"]:
        outcome = run(f"{line} > /dev/full")
        assert outcome == refusal(2, '"standard output": the disk is full'), (line, outcome)


def test_lost_help_is_reported():
    """It ends just as `info` does."""
    pack_recording()
    commands = ["pack", "unpack", "stacks", "top", "info"]
    asks = ["--help", "-h", "help"] + [f"{name} --help" for name in commands] + ["help pack"]
    for sink in ("> /dev/full", ">&-"):
        expected = run(f"info archive {sink}")
        assert expected.exit_code == 2 and b"standard output" in expected.stderr, expected
        for ask in asks:
            outcome = run(f"{ask} {sink}")
            assert outcome == expected, (ask, sink, outcome)


run_tests()
