"""Runs the built program, $PROGRAM, and a script's tests. Scripts import this.

`arguments` is the rest of a shell line after the program's name, so it may quote and redirect.
"""
import os
import re
import subprocess
import sys
import tempfile
import time
import zlib
from pathlib import Path
from typing import NamedTuple

PROGRAM = os.path.abspath(os.environ["PROGRAM"])


class Outcome(NamedTuple):
    exit_code: int = 0
    stdout: bytes = b""
    stderr: bytes = b""


class Usage(NamedTuple):
    checksum: int  # The CRC-32 of the output.
    seconds: float
    processor_seconds: float
    peak_kb: int  # This starts at the script's own memory, so that has to stay small.


def refusal(exit_code, message):
    return Outcome(exit_code, stderr=f"squeeze: {message}\n".encode())


def start(arguments, cores=None, piped_from=None, **streams):
    """Returns the program's own process, or the shell's if its input is piped from a file."""
    before = f"cat {piped_from} |" if piped_from else "exec"
    environment = {**os.environ, "STET_CORES": str(cores)} if cores else None
    command = ["sh", "-c", f'{before} "$0" {arguments}', PROGRAM]
    return subprocess.Popen(command, env=environment, **streams)


def run(arguments, data=b"", cores=None):
    pipe = subprocess.PIPE
    with start(arguments, cores, stdin=pipe, stdout=pipe, stderr=pipe) as child:
        stdout, stderr = child.communicate(data)
    return Outcome(child.returncode, stdout, stderr)


def output_of(arguments, data=b"", cores=None):
    """The run has to succeed, with no message."""
    exit_code, stdout, stderr = run(arguments, data, cores)
    assert (exit_code, stderr) == (0, b""), (arguments, exit_code, stderr)
    return stdout


def measure(arguments, cores=None, piped_from=None):
    """The run has to succeed. Its output isn't kept, so it may be of any size."""
    before, checksum = time.monotonic(), 0
    with start(arguments, cores, piped_from, stdout=subprocess.PIPE) as child:
        while chunk := child.stdout.read(1 << 20):
            checksum = zlib.crc32(chunk, checksum)
        _, status, usage = os.wait4(child.pid, 0)
    assert status == 0, arguments
    return Usage(checksum, time.monotonic() - before, usage.ru_utime, usage.ru_maxrss)


def run_tests():
    """Runs each of the script's `test_` functions, in an empty folder of its own.

    It finds them in the script's text, so one that's defined too late or twice isn't just skipped.
    """
    script = sys.modules["__main__"]
    names = re.findall(r"^def (test_\w+)", Path(script.__file__).read_text(), re.MULTILINE)
    assert names and len(names) == len(set(names)), names
    for name in names:
        with tempfile.TemporaryDirectory() as folder:
            os.chdir(folder)
            getattr(script, name)()
