# Stack Sample Squeezer
`squeeze` compresses profiler recordings to a few bytes a sample, and unpacks any range of time without reading the rest.

It codes each call stack as returns and calls from the same thread's previous stack, and learns each function's usual callees as it goes. Recursion, even among several functions, is folded into counts, and an adaptive range coder writes the result.

## Try it
    stet build -o tmp/squeeze

    printf '1000\tweb\tmain;serve;read\n2000\tweb\tmain;serve;write\n2500\tgc\tsweep\n' > tmp/demo.txt
    tmp/squeeze pack tmp/demo.txt -o tmp/demo.sqz
    tmp/squeeze info tmp/demo.sqz
    tmp/squeeze unpack tmp/demo.sqz --from 2000 --to 2500    # prints the second line

To pack a real profile from Linux's perf:

    perf record -g -o tmp/perf.data -- sh -c 'seq 3000000 | sort > /dev/null'
    perf script -i tmp/perf.data --ns -F tid,time,ip,sym | awk -f scripts/from-perf.awk |
      tmp/squeeze pack -o tmp/perf.sqz

## Recordings
Each line is a sample, with tabs between its three parts:

1. **The time,** a whole number below 2^63, with no sign or leading zero. Any unit and any order will do.
2. **The thread,** a name or a number.
3. **The frames,** outermost first, with semicolons between them. An empty stack has no second tab.

`unpack` gives the lines back byte for byte, in their order. `--from` is included and `--to` isn't. If the times are nanoseconds since 1970, either can be written as `2027-01-08T05:00:00Z`.

Each command reads standard input if it's given no file. Archives can be joined with `cat`, so a week can be packed an hour at a time. The exit code is 1 for a bad line or a damaged archive, and 2 for a wrong command line or a file that can't be read or written.

## Size and speed
These are bytes a sample, for two real recordings by perf. Much of what's left is the clock's jitter.

| Recording | Samples | Text | xz -9 | zstd -19 --long | squeeze | squeeze, with times in whole µs |
|-|-:|-:|-:|-:|-:|-:|
| A Go HTTP service | 355,582 | 415 | 13.4 | 10.8 | 3.8 | 2.5 |
| The Go compiler | 138,136 | 538 | 16.1 | 13.9 | 4.5 | 3.3 |

A week at 100 samples a second is 60 million samples. Repeated to that length, the first recording is 26 GB. On four cores it packs into 227 MB in 54 s, with 195 MB of memory. Unpacking all of it takes 34 s, and a short range 0.2 s.

An archive is made of independent blocks of up to 131,072 samples (`--block-samples`), and only those that overlap a range are decoded. src/archive.stet has the layout, and src/block.stet leads to the models.

## What's proved
- Folding a stack's recursion and unfolding it gives the same frames, and so the same depth.
- A callee table discards an entry only when it's full, and then only its rarest.
- If a block's earliest and latest times miss a range, so do all of its samples. Splitting a recording at a time puts each time in exactly one part. Storing those times and stepping through the blocks is only tested.
- No bytes can crash the reading of a block's header.

## What's only tested, or checked as it runs
- **The whole round trip** is tested, and not proved: on generated recordings, on extreme ones, on a kept archive, and by slow/week.sh on a week's worth.
- **The packer and the unpacker discard the same entries** because they run the same model code. Tests compare their tables after every symbol.
- **Every block is checked before any of it is printed,** by checksums of its bytes, and by a digest of the samples that the encoder was given. Tests try changed bytes, missing blocks and archives that are cut short.
- **`-o` replaces a file completely or not at all.** That's tested with simulated kills, power cuts and disk failures.
