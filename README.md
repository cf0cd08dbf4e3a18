# Stack Sample Squeezer
`squeeze` compresses profiler recordings to a few bytes a sample, and unpacks any range of time without reading the rest. It also counts their stacks and functions, to show where the time went and what changed.

It codes each call stack as returns and calls from the same thread's previous stack, and learns each function's usual callees as it goes. Recursion, even among several functions, is folded into counts, and an adaptive range coder writes the result.

## Try it
    stet build -o tmp/squeeze

    printf '1000\tweb\tmain;serve;read\n2000\tweb\tmain;serve;write\n2500\tgc\tsweep\n' > tmp/demo.txt
    tmp/squeeze pack tmp/demo.txt -o tmp/demo.sqz
    tmp/squeeze info tmp/demo.sqz
    tmp/squeeze unpack tmp/demo.sqz --from 2000 --to 2500    # prints the second line

To pack a real profile from Linux's perf:

    perf record -g -o tmp/perf.data -- sh -c 'seq 3000000 | sort > /dev/null'
    perf script -i tmp/perf.data --ns -F tid,time,ip,sym | awk -f scripts/from-perf.awk |
      tmp/squeeze pack -o tmp/perf.sqz

perf's times count from when the machine started, so give `--from` and `--to` as numbers for those, and not as dates. Output from perf that's cut just after a sample looks whole, so check that `perf script` succeeded.

## Recordings
Each line is a sample, with tabs between its three parts:

1. **The time,** a whole number below 2^63, with no sign or leading zero. Any unit and any order will do.
2. **The thread,** a name or a number.
3. **The frames,** outermost first, with semicolons between them. An empty stack has no second tab.

Every line ends with a newline. A last line without one is refused, since a profiler that died may have written only half of it. To pack just the whole lines of a recording that was cut:

    printf '1000\tweb\tmain;serve;read\n2000\tweb\tmain;ser' > tmp/cut.txt
    head -n "$(wc -l < tmp/cut.txt)" tmp/cut.txt | tmp/squeeze pack -o tmp/cut.sqz

If the recording is a file, and its size or modification time changes between `pack` opening it and reading the last of it, `pack` says so, exits with 2 and leaves its `-o` file as it was. That includes a file that only grows. Renaming or deleting it does no harm. A change that keeps both the size and the time goes unnoticed.

`unpack` gives the lines back byte for byte, in their order. `--from` is included and `--to` isn't. If the times are nanoseconds since 1970, either can be written as `2027-01-08T05:00:00Z`.

Each command reads standard input if it's given no file. Archives can be joined with `cat`. The exit code is 1 for a bad line or a damaged archive, and 2 for a wrong command line or a file that can't be read or written.

## An hour at a time
To keep one archive a week, run this every hour:

    squeeze pack hour-05.txt -o week.sqz --append

Give each hour its own file. An append may have to wait before it reads its recording, and if the next job has overwritten that by then, the hour is gone.

The recording's samples go after the old ones, whatever their times, and the file gets the same bytes as if you'd packed the hour by itself and joined it on with `cat`. If there's no such file, it starts one. The archive may be of either version, and `--block-samples` applies to the new samples alone. `--append` doesn't take `-o -`.

- **It adds the whole hour or nothing,** even if it's killed or the power fails, since it saves a longer copy of the archive. So the disk needs room for that copy. The old samples aren't decoded, and adding an hour to a 2 GB week takes 4 to 5 s and 30 MB of memory.
- **It exits with 1 if the file isn't an archive,** or is empty, cut short or damaged, since `unpack` would never reach the new samples. To carry on after damage, move that archive aside, and read it with `--salvage`. It doesn't notice a forged block, which has the right checksums but doesn't decode. Only `--salvage` can reach the hours after one.
- **Appends to one archive wait for each other,** so jobs that overlap lose nothing. They wait silently and without limit, so one whose input stalls holds up all the later ones.
- **It exits with 2 and changes no archive if its `-o` name comes to lead elsewhere,** as when you move a link on to the next week, or rename the archive's folder. Run it again to add the hour to the new week. But if another archive takes the same name in the same folder, a waiting append may add its hour to that one.
- **It exits with 2 if the archive's contents, mode, owner or group change during its turn,** and leaves the archive as you set it. Only a change in the instant before it ends is lost.
- **Other hard links keep the old archive,** and don't get the new hour. A symbolic link is followed.

## An outage review
Here's a small recording of a server that's fine until time 100:

    awk 'BEGIN { for (t = 0; t < 200; t++) {
      leaf = t >= 100 && t % 4 ? "query;lock" : t % 2 ? "query;read" : "render"
      printf "%d\tweb\tmain;serve;%s\n", t, leaf
      if (t % 4 == 0) printf "%d\tgc\n", t } }' | tmp/squeeze pack -o tmp/day.sqz

**Where did the time go?** `top` ranks the functions. Self counts the samples where one is the innermost frame, and total counts those that have it anywhere, once each. An empty stack counts as the frame `[empty]`. The fields have tabs between them.

    $ tmp/squeeze top tmp/day.sqz --from 100 --to 200
    samples 125
    self    self%   total   total%  function
    75      60.0    75      60.0    lock
    25      20.0    25      20.0    [empty]
    25      20.0    25      20.0    render
    0       0.0     100     80.0    main
    0       0.0     100     80.0    serve
    0       0.0     75      60.0    query

**What changed?** `--base-from` and `--base-to` give a quiet window to compare with, and `--thread` leaves out the idle collector. `self+` and `total+` are each share minus the base's, in percentage points, and what grew most comes first.

    $ tmp/squeeze top tmp/day.sqz --from 100 --to 200 --base-from 0 --base-to 100 --thread web
    samples 100     base    100
    self    self%   total   total%  self+   total+  function
    75      75.0    75      75.0    +75.0   +75.0   lock
    0       0.0     75      75.0    +0.0    +25.0   query
    0       0.0     100     100.0   +0.0    +0.0    main
    0       0.0     100     100.0   +0.0    +0.0    serve
    25      25.0    25      25.0    -25.0   -25.0   render
    0       0.0     0       0.0     -50.0   -50.0   read

**By which calls?** `stacks` counts each different stack, in the form that flame graph tools read. With a base, that window's count comes first, as for a differential flame graph. `--function` keeps the samples that have that frame.

    $ tmp/squeeze stacks tmp/day.sqz --from 100 --base-to 100 --function query
    main;serve;query;lock 0 75
    main;serve;query;read 50 0

**When did it start?** `unpack` chooses samples in the same way.

    $ tmp/squeeze unpack tmp/day.sqz --function lock | head -n 1
    101     web     main;serve;query;lock

`--thread` and `--function` may be repeated. A sample then needs one of the threads and one of the functions. Names match whole, byte for byte. The two windows may overlap, and a sample in both counts in both. `-o FILE` saves the output.

## Damaged archives
`unpack` stops at the first damage. With `--salvage`, it goes on, and prints the samples of every block whose header and payload are intact, in the archive's order:

    head -c 100 tmp/demo.sqz | cat - tmp/demo.sqz > tmp/damaged.sqz
    tmp/squeeze unpack tmp/damaged.sqz --salvage > tmp/saved.txt

It reports each damaged stretch on standard error, with the byte where it starts, and then exits with 1. If a lost block's header can be read, the report has its earliest and latest times. If it also says "and perhaps more after it", blocks whose headers are gone may have had other times.

It takes `--from` and `--to`, but reads the whole archive even so, since a block that's cut short could hide others anywhere. It doesn't take `-o FILE`, because a run that fails never replaces a file.

Don't repack a damaged archive onto itself. `unpack week.sqz | pack -o week.sqz` keeps only the samples before the damage, and loses the rest, which could have been salvaged. `unpack` reports the damage, but `pack` exits with 0.

Partial counts would look like whole ones. So where `unpack` would fail for either window, `stacks` and `top` print nothing and exit with 1. With `--salvage`, they count the intact blocks, and report and exit as `unpack` does.

## Limits
- Only the lines above are read, so a profiler's own format has to be converted first.
- Recursion is folded if its cycle has up to eight functions, and goes on for eight more frames. Anything else is coded as plain calls.
- `pack` writes version 2, which a program that only knew version 1 can't read.
- A joined week that lacks a whole hour looks complete.
- Only unpack archives from machines that you trust. A stack's depth has no limit, so a stranger's small archive can use up the memory.
- A recording whose first lines are unusually short may pack larger, since its blocks are sized by those.
- `info` doesn't notice damaged samples, and a range needn't notice those outside it. To check an archive, unpack all of it.

## Size and speed
These are for an hour of a made-up busy server, on four cores. It has 3 million samples with nanosecond times, from 64 threads and 8,000 functions, and is 3.3 GB as text. Version 1 is the earlier format and the program that wrote it. Its archives still unpack, and can be joined with new ones.

| | Time | Memory | Version 1's time | Its memory |
|-|-:|-:|-:|-:|
| Pack a file | 0.70 s | 22 MB | 2.6 s | 175 MB |
| Pack from a pipe | 2.3 s | 21 MB | 3.5 s | 173 MB |
| Unpack | 0.32 s | 31 MB | 1.9 s | 109 MB |
| Unpack into a pipe | 1.7 s | 40 MB | 3.1 s | 107 MB |
| Unpack an hour of a week | 0.35 s | 32 MB | 2.0 s | 110 MB |
| Unpack a minute of a week | 0.034 s | 13 MB | 0.22 s | 47 MB |

Apart from the pipe, the text went to /dev/null. A pipe alone takes 1.7 s to carry it. `PROGRAM=tmp/squeeze test/busy.py 3000000` times a similar hour.

That hour takes 4.3 bytes a sample, and a real recording of the Go compiler takes 4.9. Version 1 took 3.9 and 4.3. Much of what's left is the clock's jitter. Each block also spells out the names that it uses, so a larger program takes more: a made-up one with 34,000 C++ functions and 3.5 MB of names takes 7.4. A block holds up to 16 MB of names. With 150,000 functions that nearly fill that, four cores take about 160 MB of memory, and with millions of short names that never repeat, 850 MB.

Counting that script's hour takes `top` 0.55 s and 30 MB, where `unpack` takes 0.6 s. `stacks` takes 1.8 s and about 600 MB, since the hour has 1.9 million different stacks, which are 2.2 GB as text. A day of such hours, all alike, takes hardly any more memory. Ten million functions that never repeat take either command 15 to 20 s and up to 2.1 GB.

An archive is made of independent blocks of up to 131,072 samples (`--block-samples`), and only those that overlap a range, or its base, are decoded. Each core packs its own span of a file, which is about a block's worth of text and at least 100 MB. So a smaller file, or a pipe, is packed by one core while another reads. src/archive.stet has the layout, and src/block.stet leads to the models.

## What's proved
Each stage is proved by itself, and that the stages fit together is only tested. The proofs are about version 2, and don't rule out a crash, unless they say otherwise. `stet doc FILE --code` prints a file without its proofs.

An archive is made of blocks. Each has a header, and a payload with its names and samples. The samples are coded in segments of up to 4,096, and each segment is decoded and printed in parts called pages.

**Samples come back.**
- A segment decodes to the threads, times, returns and calls that were encoded, in order (src/proofs/segment.stet). The proof supposes that the packer and the unpacker start alike, that the parser's output is well formed, and that the segment is decoded in one piece. The first two are only tested, and so is decoding a page at a time, as `unpack` does.
- A page prints as its samples' lines, each with its time, its thread and its frames.
- Names are stored as numbers, and the number that a name is given stands for that name. Splitting lines into names, and compressing the names, are only tested.

**Recursion keeps its depth.** Folding a stack into calls and counts, and unfolding it again, gives just the same frames. For version 1, unfolding one count is proved, but rebuilding and printing whole stacks are only tested.

**The packer and the unpacker discard the same entries.**
- If their callee tables are the same before a segment, they're the same after it, with the suppositions above. For version 1, that's proved for one coding step, and only tested for a whole block.
- In both versions, a table discards an entry only when it's full, and then only one with the least weight. That an entry's weight counts its calls is only tested. Version 1 also drops all of its tables when it has too many.

**A range gives its samples and no others.**
- The earliest and latest times that are stored for a segment or a block cover all of its samples. Headers and payloads are read back as they were written, with those times.
- A segment, or a block of either version, is only skipped if the range has no time from its earliest to its latest. For `stacks` and `top`, that has to be so of both windows.
- Of a page's lines, just those in the range that pass the filter are printed.
- Every time is in exactly one of the ranges `--to T` and `--from T`.
- Reading `--from` and `--to`, giving each block its own header, finding each header in a file, putting the pages in order, and choosing version 1's lines are only tested.

**Choosing and counting.**
- A sample passes the filter just if it has one of any threads that are given, and one of any functions, by whole names. The stack that's rebuilt to filter or count a sample is the one that `unpack` prints.
- Within a block, `top` adds a sample once to the total of each function in it, however often that recurs, and to the self of just the innermost. Its self counts always add up to its number of samples, in each window.
- When `stacks` counts a sample, or adds in a block's counts, the sum of its counts grows by just that much, in each window.
- A share is rounded to the nearest tenth of a percent, with halves away from zero.
- The rest is only tested, so no single count in the output is proved. That includes reading `--thread` and `--function`, deciding which windows a sample counts in, finding a stack's own count, adding up a function's counts across blocks, working out the shares, and ordering and printing the lines.

**A block's header** is only accepted with the right checksum, and no bytes can crash the reading of one.

**`--salvage`** finds the very next header of either version, wherever its search starts, if the input doesn't change meanwhile. It only skips an intact block that it has found if the block is outside the range. Choosing where each search starts, telling whether a payload is intact, and the reports are only tested.

**An append** checks the checksum of each block that it finds before it copies anything, and only replaces the file once the copy has been written and synced to disk. Between writing the copy and replacing the file, it always looks again at where its name leads, and at the old file. Finding the blocks, what the copy holds, what those looks notice, and that the file which it replaces is the one that it copied, are only tested.

**`pack`** looks at a recording's file again after each read of it, before it uses the bytes. That it has no other way to read, and that the look notices a change, are only tested.

## What's only tested, or checked as it runs
- **The whole round trip,** from text to text, is tested: on generated recordings, on ones that are cut anywhere, on extreme ones, and by slow/week.sh on 60 million samples. The parser is also compared with version 1's plain one.
- **Old archives still unpack.** src/kept.tests has four of each version from earlier releases. They have odd names, times in any order, every cycle of recursion, tables that fill up, and 66,000 functions.
- **Every sample is checked before it's printed,** by checksums of its whole block's bytes, and by digests of the names and the segment that the encoder was given. Tests try changed bytes, forged names and segments, missing blocks and archives that are cut short.
- **`--salvage` gives just the intact blocks' samples.** It's compared with a plain model, on archives of both versions in which bytes are changed, lost and inserted, from a file and a pipe.
- **The counts are those of `unpack`'s lines.** `stacks` and `top` are compared with plain models, on generated recordings of both versions with any windows and names, and on large and extreme ones. On damaged and forged archives, their counts, reports and exit codes are compared with `unpack`'s.
- **`pack` checks as it codes** that a callee's share fits in the coder's range, and that threads and functions are numbered in order. It would panic rather than write what couldn't be read.
- **After `--append`, `unpack` gives the old samples and then the new ones.** The file is compared with `cat`'s, for generated archives of both versions and a 2 GB week. A damaged one has to be refused just where `unpack` fails, though a forged block isn't noticed. Tests also run several appends at once, and change the file during one.
- **An append removes no sample, and replaces nothing but its archive.** That's tested with generated spellings of `-o` and chains of links, and by moving the name, or setting the archive's mode, owner or group, before each file operation.
- **`pack` stores the recording that it opened, or fails.** Tests overwrite, lengthen, shorten, rename and delete it before each file operation.
- **`-o` replaces a file completely or not at all,** with or without `--append`. That's tested with simulated kills, power cuts and disk failures, and the compiler checks that nothing else writes a file.
- **An output that's also the input is refused.** That's tested through links and redirections.
- **Size, speed and memory** are tested, including that a range skips other blocks, that a block holds 16 MB of names, that a slow reader doesn't make blocks pile up, that a comparison skips the blocks between its windows, and that counting takes no more memory for more samples.
