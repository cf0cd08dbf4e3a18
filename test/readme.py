#!/usr/bin/env python3
"""Runs the commands that README.md shows after a `$`, with $PROGRAM as tmp/squeeze."""
import os
import re
import subprocess
import textwrap
from pathlib import Path

from harness import PROGRAM, run_tests

PROJECT = Path(__file__).resolve().parent.parent


def test_examples_print_what_is_shown():
    os.mkdir("tmp")
    os.symlink(PROGRAM, "tmp/squeeze")
    os.symlink(PROJECT / "scripts", "scripts")
    readme = (PROJECT / "README.md").read_text()
    examples = re.findall(r"^    \$ (.*)\n((?:    [^$].*\n)*)", readme, re.MULTILINE)
    assert examples
    for line, shown in examples:
        done = subprocess.run(line, shell=True, capture_output=True, text=True)
        printed = done.stdout.expandtabs()
        assert (done.returncode, printed, done.stderr) == (0, textwrap.dedent(shown), ""), done


run_tests()
