#!/usr/bin/env python3
"""Appends with $PROGRAM on a real disk: through links, when killed, all at once, and to 2 GB."""
import itertools
import os
import random
import subprocess
import time
from pathlib import Path

from harness import Outcome, measure, output_of, run, run_tests, start

WEEK_BYTES = 2 * 10**9
rng = random.Random(1)
HOUR = b"".join(
    b"%d\tweb-%d\tmain;f%d;g%d\n" % (i * 10**7 + rng.randrange(10**7), i % 4, i % 7, i % 9)
    for i in range(300_000)
)
WAITING = b"9\tweb\tB\n" * 20_000  # This is more than a pipe holds.
PACKED = output_of("pack -o -", HOUR)


def start_append(name, stderr=None):
    return start(f"pack -o {name} --append", stdin=subprocess.PIPE, stderr=stderr)


def append(name, data):
    assert run(f"pack -o {name} --append", data) == Outcome()


def test_links_and_permissions():
    assert run("pack -o plain") == Outcome()
    os.mkdir("links")
    os.symlink("../week", "links/current")
    append("links/current", HOUR)
    assert os.stat("week").st_mode == os.stat("plain").st_mode
    os.chmod("week", 0o640)
    append("links/current", HOUR)
    assert os.stat("week").st_mode & 0o777 == 0o640 and os.path.islink("links/current")
    assert Path("week").read_bytes() == 2 * PACKED


def test_streams_are_not_archives():
    os.mkfifo("fifo")
    for name in ("fifo", "/dev/null", "/dev/stdout"):
        done = run(f"pack -o {name} --append", b"1\ta\n")
        assert (done.exit_code, done.stdout) == (1, b"") and b"archive" in done.stderr, done


def test_killed_append_changes_nothing():
    for hours in range(2):
        with start_append("week") as child:
            child.stdin.write(HOUR)
            child.stdin.flush()
            child.kill()
        assert Path("week").read_bytes() == PACKED if hours else not os.path.exists("week")
        append("week", HOUR)
        assert os.listdir() == ["week"] and Path("week").read_bytes() == (hours + 1) * PACKED


def test_appends_at_once_are_all_kept():
    lines = [b"%d\tweb\tmain\n" % i for i in range(16)]
    children = [start_append("week") for _ in lines]
    for child, line in zip(children, lines):
        child.stdin.write(line)
        child.stdin.close()
    assert [child.wait() for child in children] == [0] * len(lines)
    assert sorted(output_of("unpack week").splitlines(True)) == sorted(lines)


def start_turn(name):
    """Returns an append that keeps its turn until its input is closed."""
    child = start_append(name, stderr=subprocess.PIPE)
    child.stdin.write(HOUR)  # It reads little of this before it has the turn.
    child.stdin.flush()
    return child


def start_waiting(name):
    """Returns an append that has read all of its recording."""
    child = start_append(name, stderr=subprocess.PIPE)
    child.stdin.write(WAITING)
    child.stdin.close()
    time.sleep(0.3)
    return child


def wait_until_read(child, size):
    while int(Path(f"/proc/{child.pid}/io").read_text().split()[1]) < size:
        assert child.poll() is None
        time.sleep(0.01)


def finish(child):
    """Returns the exit code and the messages."""
    child.stdin.close()
    return child.wait(), child.stderr.read().decode()


def all_files():
    """Leaves out links, and the hidden copy that an append is writing."""
    paths = (path for path in Path().rglob("[!.]*") if path.is_file() and not path.is_symlink())
    return {str(path): path.read_bytes() for path in paths}


def test_moving_on_to_the_next_week():
    for case, (name, move) in enumerate([
        ("current", "ln -sfn week2 current"),
        ("current", "cp weeks/week week2; ln -sfn week2 current"),
        ("weeks/week", "mv weeks last; mkdir weeks"),
    ]):
        os.makedirs(f"{case}/weeks")
        os.chdir(str(case))
        append("weeks/week", b"1\tweb\told\n")
        os.symlink("weeks/week", "current")
        children = [start_turn(name), start_waiting(name)]
        subprocess.run(move, shell=True, check=True)
        moved = all_files()
        outcomes = [finish(child) for child in children]
        assert all_files() == moved, (move, outcomes)
        message = f"squeeze: can't add to {name}: it no longer leads to the same archive\n"
        assert outcomes == [(2, message)] * 2, (move, outcomes)
        os.chdir("..")


def test_recording_that_is_overwritten_during_the_wait():
    append("week", HOUR)
    Path("hour").write_bytes(b"1\tweb\tmain;first\n" * 20_001)
    slow = start_turn("week")
    waiting = start("pack hour -o week --append", stdin=subprocess.PIPE, stderr=subprocess.PIPE)
    wait_until_read(waiting, 1 << 18)  # It reads that much before it asks for its turn.
    Path("hour").write_bytes(b"2\tweb\tmain;later\n" * 20_501)
    assert finish(slow) == (0, "")
    assert finish(waiting) == (2, 'squeeze: "hour": it has changed since it was read\n')
    assert Path("week").read_bytes() == 2 * PACKED


def test_recording_on_standard_input():
    """It's a file even if it's partly read or open for writing, and may be renamed or deleted."""
    line = b"1\tweb\tmain;first\n"
    ways = [("rb", 0), ("rb", len(line)), ("r+b", 0)]
    changes = {"echo 2 >> hour": 2, "touch -d 2020-01-01 hour": 2, "mv hour old": 0, "rm hour": 0}
    for (mode, offset), (change, exit_code) in itertools.product(ways, changes.items()):
        Path("week").write_bytes(PACKED)
        Path("hour").write_bytes(line * 50_000)
        slow = start_turn("week")
        with open("hour", mode, buffering=0) as hour:
            hour.seek(offset)
            waiting = start("pack -o week --append", stdin=hour, stderr=subprocess.DEVNULL)
        wait_until_read(waiting, 1 << 18)
        subprocess.run(change, shell=True, check=True)
        assert (finish(slow), waiting.wait()) == ((0, ""), exit_code), (mode, offset, change)
        added = b"" if exit_code else output_of("pack -o -", (line * 50_000)[offset:])
        assert Path("week").read_bytes() == 2 * PACKED + added, (mode, offset, change)


def test_chmod_during_an_append():
    append("week", HOUR)
    os.chmod("week", 0o644)
    slow, waiting = start_turn("week"), start_waiting("week")
    os.chmod("week", 0o600)
    assert finish(slow) == (2, 'squeeze: "week": it has changed since it was read\n')
    assert finish(waiting) == (0, "")
    assert os.stat("week").st_mode & 0o777 == 0o600
    assert Path("week").read_bytes() == PACKED + output_of("pack -o -", WAITING)


def test_full_week():
    """It takes seconds, and doesn't hold the week in memory."""
    copies = WEEK_BYTES // len(PACKED)
    with open("week", "wb") as week:
        for _ in range(copies):
            week.write(PACKED)
    Path("hour").write_bytes(HOUR)

    alone, added = measure("pack hour -o alone"), measure("pack hour -o week --append")
    print(f"{added.seconds:.1f} s to add to a week")
    assert added.seconds < 60 and added.peak_kb < alone.peak_kb + 20_000, (added, alone)
    with open("week", "rb") as week:
        assert all(week.read(len(PACKED)) == PACKED for _ in range(copies))
        assert week.read() == PACKED


run_tests()
