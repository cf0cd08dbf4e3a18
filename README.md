# Stack Sample Squeezer
`squeeze` keeps a week of profiler samples in a few bytes each, so that you can look into an outage afterward. You add each hour to the week's archive. Later you can get any range of time back exactly, count where the time went, and compare it with a quiet hour.

It codes each call stack as returns and calls from the same thread's previous stack. It learns each function's usual callees as it goes, and folds recursion into counts.

## Keep a week, and look into an outage
Build the program from the top of a checkout:

    stet build -o tmp/squeeze

**Add each hour to the week.** A script stands in for the profiler here, and makes two hours of a server that gets into trouble. The first `--append` starts the archive.

    $ awk -v hour=4 -f scripts/demo-hour.awk > tmp/hour-04.txt
    $ tmp/squeeze pack tmp/hour-04.txt -o tmp/week.sqz --append
    $ awk -v hour=5 -f scripts/demo-hour.awk > tmp/hour-05.txt
    $ tmp/squeeze pack tmp/hour-05.txt -o tmp/week.sqz --append
    $ tmp/squeeze info tmp/week.sqz
    samples   9000
    blocks    2
    bytes     4974 (0.55 a sample)
    earliest  1799380800000000000 (2027-01-08T04:00:00.000000000Z)
    latest    1799387999000000000 (2027-01-08T05:59:59.000000000Z)

**Where did the time go?** `top` ranks the functions. Self counts the samples where one is the innermost frame, and total counts those that have it anywhere, once each. An empty stack counts as the frame `[empty]`. The fields have tabs between them.

    $ tmp/squeeze top tmp/week.sqz --from 2027-01-08T05:00:00Z
    samples 4500
    self    self%   total   total%  function
    1800    40.0    1800    40.0    lock
    1200    26.7    1200    26.7    render
    900     20.0    900     20.0    [empty]
    600     13.3    600     13.3    read
    0       0.0     3600    80.0    main
    0       0.0     3600    80.0    serve
    0       0.0     2400    53.3    query

**What changed?** `--base-from` and `--base-to` give a quiet window to compare with, and `--thread` leaves out the idle collector. `self+` and `total+` are each share minus the base's, in percentage points, and what grew most comes first.

    $ tmp/squeeze top tmp/week.sqz --from 2027-01-08T05:00:00Z --base-to 2027-01-08T05:00:00Z --thread web
    samples 3600    base    3600
    self    self%   total   total%  self+   total+  function
    1800    50.0    1800    50.0    +50.0   +50.0   lock
    0       0.0     2400    66.7    +0.0    +16.7   query
    0       0.0     3600    100.0   +0.0    +0.0    main
    0       0.0     3600    100.0   +0.0    +0.0    serve
    1200    33.3    1200    33.3    -16.7   -16.7   render
    600     16.7    600     16.7    -33.3   -33.3   read

**By which calls?** `stacks` counts each different stack, in the form that flame graph tools read. With a base, that window's count comes first. `--function` keeps the samples that have that frame.

    $ tmp/squeeze stacks tmp/week.sqz --from 2027-01-08T05:00:00Z --base-to 2027-01-08T05:00:00Z --function query
    main;serve;query;lock 0 1800
    main;serve;query;read 1800 600

**When did it start?** `unpack` gives the recorded lines back byte for byte, in their order. This one is from 05:20.

    $ tmp/squeeze unpack tmp/week.sqz --function lock | head -n 1
    1799385600000000000     web     main;serve;query;lock

## Options and exit codes
`--from` is included in a range and `--to` isn't. Each takes a number, or a date if the times are nanoseconds since 1970. A range and its base may overlap, and a sample in both counts in both.

`--thread` and `--function` may be repeated, and a sample then needs one of the threads and one of the functions. Names match whole, byte for byte.

Each command reads standard input if it's given no file, and `-o FILE` saves the output. The exit code is 1 for a bad line or a damaged archive, and 2 for a wrong command line or a file that can't be read or written.

## Recordings
Each line is a sample, with tabs between its three parts:

1. The time is a whole number below 2^63, with no sign or leading zero. Any unit and any order will do.
2. The thread is a name or a number.
3. The frames come outermost first, with semicolons between them. An empty stack has no second tab.

A profiler's own format has to be converted first. This packs a real profile from Linux's perf:

    perf record -g -o tmp/perf.data -- sh -c 'seq 3000000 | sort > /dev/null'
    perf script -i tmp/perf.data --ns -F tid,time,ip,sym | awk -f scripts/from-perf.awk |
      tmp/squeeze pack -o tmp/perf.sqz

perf's times count from when the machine started, so give its ranges as numbers. Its output looks whole if it's cut just after a sample, so check that `perf script` succeeded.

A last line without a newline is refused, since a profiler that died may have written only half of it. This packs just the whole lines:

    $ head -c 1000 tmp/hour-04.txt > tmp/cut.txt
    $ head -n "$(wc -l < tmp/cut.txt)" tmp/cut.txt | tmp/squeeze pack -o tmp/cut.sqz

If a recording's file changes in size or modification time before `pack` has read all of it, even by growing, `pack` exits with 2 and leaves its `-o` file as it was. A change that keeps both goes unnoticed. Renaming or deleting the file does no harm.

## Before you run `--append` every hour
The new samples go after the old ones, whatever their times, just as if you'd packed them alone and joined the archives with `cat`. `--block-samples` applies to the new ones alone, and `-o -` isn't allowed.

- **Give each hour its own file.** An append may wait before it reads its recording, and if the next job has overwritten that by then, the hour is gone.
- **The disk needs room for a copy of the archive.** That's how an append adds the whole hour or nothing, even if it's killed or the power fails. It follows a symbolic link, but other hard links keep the old archive and don't get the new hour.
- **Appends to one archive wait for each other,** so jobs that overlap lose nothing. They wait silently and without limit, so one whose input stalls holds up all the later ones.
- **Take care when you move on to the next week.** If an append's `-o` name comes to lead elsewhere, as when you move a link or rename the archive's folder, it exits with 2 and changes no archive. Run it again to add the hour to the new week. But if another archive takes the same name in the same folder, a waiting append may add its hour to that one.
- **Leave the archive alone during an append's turn.** If its contents, mode, owner or group change, the append exits with 2 and leaves it as you set it. Only a change in the instant before the append ends is lost.
- **Damage stops every later append.** It exits with 1 if the file isn't an archive, or is empty, cut short or damaged, since `unpack` would never reach the new samples. Move that archive aside, and read it with `--salvage`. An append doesn't notice a forged block, which has the right checksums but doesn't decode, and only `--salvage` can reach the hours after one.

## Damaged archives
`unpack` stops at the first damage. With `--salvage`, it goes on, and prints the samples of every intact block in the archive's order:

    $ head -c 100 tmp/week.sqz | cat - tmp/week.sqz > tmp/damaged.sqz
    $ tmp/squeeze unpack tmp/damaged.sqz --salvage 2> tmp/reports.txt | wc -l
    9000

It reports the byte where each damaged stretch starts on standard error, and then exits with 1. If a lost block's header can be read, the report has its earliest and latest times. If it also says "and perhaps more after it", blocks with other times may be gone too.

`--salvage` reads the whole archive even for a range, since a block that's cut short could hide others anywhere. It doesn't take `-o FILE`, because a run that fails never replaces a file.

Where `unpack` would fail for either window, `stacks` and `top` print nothing and exit with 1, since partial counts would look like whole ones. With `--salvage`, they count the intact blocks, and report and exit as `unpack` does.

**Don't repack a damaged archive onto itself.** `unpack week.sqz | pack -o week.sqz` keeps only the samples before the damage, and loses those that could have been salvaged. `unpack` reports the damage, but `pack` exits with 0.

## Limits
- Only unpack archives from machines that you trust. A stack's depth has no limit, so a stranger's small archive can use up the memory.
- A week that lacks a whole hour looks complete, and so does one that's cut just between two hours.
- `info` doesn't notice damaged samples, and a range needn't notice those outside it. To check an archive, unpack all of it.
- `pack` writes version 2 of the format, which a program that only knew version 1 can't read. Archives of version 1 can still be unpacked, joined and added to.
- Recursion is folded if its cycle has up to eight functions, and goes on for eight more frames. Anything else is coded as plain calls.
- A recording whose first lines are unusually short may pack larger, since its blocks are sized by those.

## Size and speed
An archive is made of blocks of up to 131,072 samples (`--block-samples`), and only those that overlap a range or its base are decoded. These figures are for an hour of a made-up busy server, on four cores. It has 3 million samples from 64 threads and 8,000 functions, and is 3.3 GB as text. `PROGRAM=tmp/squeeze test/busy.py 3000000` times a similar hour.

| | Time | Memory |
|-|-:|-:|
| Pack a file | 0.70 s | 22 MB |
| Pack from a pipe | 2.3 s | 21 MB |
| Add an hour to a 2 GB week | 4 to 5 s | 30 MB |
| Unpack an hour of a week | 0.35 s | 32 MB |
| Unpack an hour into a pipe | 1.7 s | 40 MB |
| Unpack a minute of a week | 0.034 s | 13 MB |
| `top` | 0.55 s | 30 MB |
| `stacks`, with 1.9 million different stacks | 1.8 s | 600 MB |

That hour takes 4.3 bytes a sample, and a real recording of the Go compiler takes 4.9. Each block spells out its names, so a made-up program with 34,000 C++ functions takes 7.4. Only one core packs a pipe, or a file of under 100 MB.

More names take more memory. A block holds up to 16 MB of them, and four cores take about 160 MB if 150,000 functions nearly fill that, or 850 MB for millions of short names that never repeat. Ten million such functions take `top` or `stacks` 15 to 20 s and up to 2.1 GB.

## What's proved
Each stage is proved by itself, and that the stages fit together is only tested. The proofs are about version 2, and don't rule out a crash, unless they say otherwise. `stet doc FILE --code` prints a file without its proofs.

An archive is made of blocks. Each has a header, and a payload with its names and samples. The samples are coded in segments of up to 4,096, and each segment is decoded and printed in parts called pages.

**Samples come back.**
- A segment decodes to the threads, times, returns and calls that were encoded, in order (src/proofs/segment.stet). The proof supposes that the packer and the unpacker start alike, that the parser's output is well formed, and that the segment is decoded in one piece. The first two are only tested, and so is decoding a page at a time, as `unpack` does.
- A page prints as its samples' lines, each with its time, its thread and its frames.
- Names are stored as numbers, and the number that a name is given stands for that name. Splitting lines into names, and compressing the names, are only tested.

**Recursion keeps its depth.** Folding a stack into calls and counts, and unfolding it again, gives just the same frames. For version 1, unfolding one count is proved, but rebuilding and printing whole stacks are only tested.

**The packer and the unpacker discard the same entries.**
- If their callee tables are the same before a segment, they're the same after it, with the suppositions above. For version 1, that's proved for one coding step, and only tested for a whole block.
- In both versions, a table discards an entry only when it's full, and then only one with the least weight. That an entry's weight counts its calls is only tested. Version 1 also drops all of its tables when it has too many.

**A range gives its samples and no others.**
- The earliest and latest times that are stored for a segment or a block cover all of its samples. Headers and payloads are read back as they were written, with those times.
- A segment, or a block of either version, is only skipped if the range has no time from its earliest to its latest. For `stacks` and `top`, that has to be so of both windows.
- Of a page's lines, just those in the range that pass the filter are printed.
- Every time is in exactly one of the ranges `--to T` and `--from T`.
- Reading `--from` and `--to`, giving each block its own header, finding each header in a file, putting the pages in order, and choosing version 1's lines are only tested.

**Choosing and counting.**
- A sample passes the filter just if it has one of any threads that are given, and one of any functions, by whole names. The stack that's rebuilt to filter or count a sample is the one that `unpack` prints.
- Within a block, `top` adds a sample once to the total of each function in it, however often that recurs, and to the self of just the innermost. Its self counts always add up to its number of samples, in each window.
- When `stacks` counts a sample, or adds in a block's counts, the sum of its counts grows by just that much, in each window.
- A share is rounded to the nearest tenth of a percent, with halves away from zero.
- The rest is only tested, so no single count in the output is proved. That includes reading `--thread` and `--function`, deciding which windows a sample counts in, finding a stack's own count, adding up a function's counts across blocks, working out the shares, and ordering and printing the lines.

**A block's header** is only accepted with the right checksum, and no bytes can crash the reading of one.

**`--salvage`** finds the very next header of either version, wherever its search starts, if the input doesn't change meanwhile. It only skips an intact block that it has found if the block is outside the range. Choosing where each search starts, telling whether a payload is intact, and the reports are only tested.

**An append** checks the checksum of each block that it finds before it copies anything, and only replaces the file once the copy has been written and synced to disk. Between writing the copy and replacing the file, it always looks again at where its name leads, and at the old file. Finding the blocks, what the copy holds, what those looks notice, and that the file which it replaces is the one that it copied, are only tested.

**`pack`** looks at a recording's file again after each read of it, before it uses the bytes. That it has no other way to read, and that the look notices a change, are only tested.

## What's only tested, or checked as it runs
- **The whole round trip,** from text to text, is tested: on generated recordings, on ones that are cut anywhere, on extreme ones, and by slow/week.sh on 60 million samples. The parser is also compared with version 1's plain one.
- **Old archives still unpack.** src/kept.tests has four of each version from earlier releases. They have odd names, times in any order, every cycle of recursion, tables that fill up, and 66,000 functions.
- **Every sample is checked before it's printed,** by checksums of its whole block's bytes, and by digests of the names and the segment that the encoder was given. Tests try changed bytes, forged names and segments, missing blocks and archives that are cut short.
- **`--salvage` gives just the intact blocks' samples.** It's compared with a plain model, on archives of both versions in which bytes are changed, lost and inserted, from a file and a pipe.
- **The counts are those of `unpack`'s lines.** `stacks` and `top` are compared with plain models, on generated recordings of both versions with any windows and names, and on large and extreme ones. On damaged and forged archives, their counts, reports and exit codes are compared with `unpack`'s.
- **`pack` checks as it codes** that a callee's share fits in the coder's range, and that threads and functions are numbered in order. It would panic rather than write what couldn't be read.
- **After `--append`, `unpack` gives the old samples and then the new ones.** The file is compared with `cat`'s, for generated archives of both versions and a 2 GB week. A damaged one has to be refused just where `unpack` fails, though a forged block isn't noticed. Tests also run several appends at once, and change the file during one.
- **An append removes no sample, and replaces nothing but its archive.** That's tested with generated spellings of `-o` and chains of links, and by moving the name, or setting the archive's mode, owner or group, before each file operation.
- **`pack` stores the recording that it opened, or fails.** Tests overwrite, lengthen, shorten, rename and delete it before each file operation.
- **`-o` replaces a file completely or not at all,** with or without `--append`. That's tested with simulated kills, power cuts and disk failures, and the compiler checks that nothing else writes a file.
- **An output that's also the input is refused.** That's tested through links and redirections.
- **Size, speed and memory** are tested, including that a range skips other blocks, that a block holds 16 MB of names, that a slow reader doesn't make blocks pile up, that a comparison skips the blocks between its windows, and that counting takes no more memory for more samples.
