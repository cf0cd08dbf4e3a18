# Stack Sample Squeezer
`squeeze` compresses profiler recordings to a few bytes a sample, and unpacks any range of time without reading the rest.

It codes each call stack as returns and calls from the same thread's previous stack, and learns each function's usual callees as it goes. Recursion, even among several functions, is folded into counts, and an adaptive range coder writes the result.

## Try it
    stet build -o tmp/squeeze

    printf '1000\tweb\tmain;serve;read\n2000\tweb\tmain;serve;write\n2500\tgc\tsweep\n' > tmp/demo.txt
    tmp/squeeze pack tmp/demo.txt -o tmp/demo.sqz
    tmp/squeeze info tmp/demo.sqz
    tmp/squeeze unpack tmp/demo.sqz --from 2000 --to 2500    # prints the second line

To pack a real profile from Linux's perf:

    perf record -g -o tmp/perf.data -- sh -c 'seq 3000000 | sort > /dev/null'
    perf script -i tmp/perf.data --ns -F tid,time,ip,sym | awk -f scripts/from-perf.awk |
      tmp/squeeze pack -o tmp/perf.sqz

## Recordings
Each line is a sample, with tabs between its three parts:

1. **The time,** a whole number below 2^63, with no sign or leading zero. Any unit and any order will do.
2. **The thread,** a name or a number.
3. **The frames,** outermost first, with semicolons between them. An empty stack has no second tab.

`unpack` gives the lines back byte for byte, in their order. `--from` is included and `--to` isn't. If the times are nanoseconds since 1970, either can be written as `2027-01-08T05:00:00Z`.

Each command reads standard input if it's given no file. Archives can be joined with `cat`, so a week can be packed an hour at a time. The exit code is 1 for a bad line or a damaged archive, and 2 for a wrong command line or a file that can't be read or written.

## Size and speed
These are for an hour of a made-up busy server, on four cores. It has 3 million samples with nanosecond times, from 64 threads and 8,000 functions, and is 3.3 GB as text. Version 1 is the earlier format and the program that wrote it. Its archives still unpack, and can be joined with new ones.

| | Time | Memory | Version 1's time | Its memory |
|-|-:|-:|-:|-:|
| Pack a file | 0.70 s | 22 MB | 2.6 s | 175 MB |
| Pack from a pipe | 2.3 s | 21 MB | 3.5 s | 173 MB |
| Unpack | 0.32 s | 31 MB | 1.9 s | 109 MB |
| Unpack into a pipe | 1.7 s | 40 MB | 3.1 s | 107 MB |
| Unpack an hour of a week | 0.35 s | 32 MB | 2.0 s | 110 MB |
| Unpack a minute of a week | 0.034 s | 13 MB | 0.22 s | 47 MB |

Apart from the pipe, the text went to /dev/null. A pipe alone takes 1.7 s to carry it. `PROGRAM=tmp/squeeze test/busy.py 3000000` times a similar hour.

That hour takes 4.3 bytes a sample, and a real recording of the Go compiler takes 4.9. Version 1 took 3.9 and 4.3. Much of what's left is the clock's jitter.

An archive is made of independent blocks of up to 131,072 samples (`--block-samples`), and only those that overlap a range are decoded. Each core packs its own span of a file, which is about a block's worth of text and at least 100 MB. So a smaller file, or a pipe, is packed by one core while another reads. src/archive.stet has the layout, and src/block.stet leads to the models.

## What's proved
- The calls and counts that a stack's recursion is folded into stand for the same frames, and so the same depth. Spelling them out again as text is only tested.
- The earliest and latest times that are worked out for a segment, which is part of a block, cover its samples, and a block's cover its segments'. If those times miss a range, so does every time between them. Splitting a recording at a time puts each time in exactly one part. Storing those times and stepping through the blocks is only tested.
- No bytes can crash the reading of a block's header.
- In reading version 1, a callee table discards an entry only when it's full, and then only its rarest. For new archives, that's only tested.

## What's only tested, or checked as it runs
- **The whole round trip** is tested, and not proved: on generated recordings, on extreme ones, on a kept archive of each version, and by slow/week.sh on 60 million samples. The parser is also compared with version 1's plain one.
- **The packer and the unpacker discard the same entries** because they run the same model code. Tests compare their tables after every stack.
- **Every sample is checked before it's printed,** by checksums of its whole block's bytes, and by digests of the names and the segment that the encoder was given. Tests try changed bytes, missing blocks and archives that are cut short.
- **`-o` replaces a file completely or not at all.** That's tested with simulated kills, power cuts and disk failures.
