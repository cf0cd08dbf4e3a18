#!/usr/bin/env python3
"""Runs $PROGRAM with its standard streams redirected, which the simulated machine can't do."""
import subprocess
from pathlib import Path

RECORDING = b"1\ta\tmain;read\n2\tb\tidle\n"
REFUSAL = (2, b"squeeze: the output would replace the input\n")


def run(line):
    """Returns the exit code and the messages of a shell line that follows the program's name."""
    done = subprocess.run(["sh", "-c", f'"$PROGRAM" {line}'], stderr=subprocess.PIPE)
    return done.returncode, done.stderr


Path("recording").write_bytes(RECORDING)
assert run("pack recording -o archive") == (0, b"")
ARCHIVE = Path("archive").read_bytes()

assert run("unpack --from 2 -o archive < archive") == REFUSAL
assert Path("archive").read_bytes() == ARCHIVE
