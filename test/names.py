#!/usr/bin/env python3
"""Packs recordings that have a great many names with $PROGRAM, and counts their blocks."""
import random

from harness import output_of, run_tests


def packed(lines):
    """Returns the archive's blocks and bytes, if it unpacks to the lines."""
    text = b"".join(lines)
    archive = output_of("pack -o -", text)
    assert output_of("unpack", archive) == text
    return int(output_of("info", archive).split()[3]), len(archive)


def test_large_program():
    """A block's worth of samples name 34,000 C++ functions, with 3.5 MB of names."""
    rng = random.Random(1)
    arguments = b"(std::vector<shop::Order> const&, std::shared_ptr<shop::Session>, int)"
    names = [b"shop::Service%04d::handle%08d%s" % (i // 8, i, arguments) for i in range(34_000)]
    paths = [b";".join(names[i : i + 4]) for i in range(0, len(names), 4)]
    count = 131_072
    blocks, size = packed(
        b"%d\tworker-%d\tmain;%s\n" % (i * 1000, i % 4, rng.choice(paths)) for i in range(count)
    )
    assert blocks == 1 and size < 5 * count, (blocks, size / count)


def lines_naming(total, size, are_threads=False):
    """Yields samples with `total` bytes of names of one size, counting a byte for each one's end.

    Enough samples follow them to show whether the block has ended.
    """
    names = [b"%0*x" % (size, i) for i in range(total // (size + 1))]
    step = 1 if are_threads else len(names) // 50_000 + 1
    for i in range(0, len(names), step):
        yield b"%d\t%s%s\n" % (i, b"" if are_threads else b"\t", b";".join(names[i : i + step]))
    yield from [b"1\t\n"] * 10_000


def test_names_of_any_shape():
    """However many names there are, a block goes on until it has 16 MB of them, and then ends.

    Names of under 8 bytes are left out, since their calls fill a block before it has 2 MB of them.
    """
    shapes = [(size, False) for size in (8, 20, 100, 5000, 10**6)] + [(200, True)]
    wrong = []
    for size, are_threads in shapes:
        for total, expected in [(3 << 20, 1), ((16 << 20) - 2, 1), (17 << 20, 2)]:
            blocks, _ = packed(lines_naming(total, size, are_threads))
            if blocks != expected:
                wrong.append((size, are_threads, total, blocks))
    assert not wrong, f"{len(wrong)} went wrong: {wrong}"


def test_new_calls_end_a_block():
    """Under 2 MB of names, a block ends once it has learned 262,144 different calls."""
    rng = random.Random(1)
    names = [b"%039x" % i for i in range(50_000)]
    lines = (b"%d\tt\t%s\n" % (i, b";".join(rng.choices(names, k=8))) for i in range(80_000))
    assert packed(lines) == (3, 1_577_209)


run_tests()
