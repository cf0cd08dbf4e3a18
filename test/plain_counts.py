"""What `stacks` and `top` should print for some lines, worked out plainly. Scripts import this."""
from collections import Counter


def stacks_in(lines):
    parts = (line.rstrip(b"\n").split(b"\t", 2) for line in lines)
    return Counter(part[2] if len(part) == 3 else b"[empty]" for part in parts)


def stacks_text(stacks):
    return b"".join(b"%s %d\n" % item for item in sorted(stacks.items()))


def top_text(stacks):
    own, total, samples = Counter(), Counter(), stacks.total()
    for stack, count in stacks.items():
        frames = stack.split(b";")
        own[frames[-1]] += count
        for name in set(frames):
            total[name] += count

    def columns(count):
        return b"%d\t%d.%d\t" % (count, *divmod((2000 * count + samples) // (2 * samples), 10))

    names = sorted(total, key=lambda name: (-own[name], -total[name], name))
    rows = [columns(own[name]) + columns(total[name]) + name + b"\n" for name in names]
    return b"samples\t%d\nself\tself%%\ttotal\ttotal%%\tfunction\n" % samples + b"".join(rows)
