# Stack Sample Squeezer
`squeeze` keeps a week of profiler samples in a few bytes each, so that you can look into an outage afterward. You add each hour to the week's archive. Later you can get any range of time back exactly, count where the time went, and compare it with a quiet hour.

It codes each call stack as returns and calls from the same thread's previous stack. It learns each function's usual callees as it goes, and folds recursion into counts.

## Keep a week, and look into an outage
Build the program from the top of a checkout:

    stet build -o tmp/squeeze

**Add each hour to the week.** A script stands in for the profiler here, and makes two hours of a server that gets into trouble. The first `--append` starts the archive.

    $ awk -v hour=4 -f scripts/demo-hour.awk > tmp/hour-04.txt
    $ tmp/squeeze pack tmp/hour-04.txt -o tmp/week.sqz --append
    $ awk -v hour=5 -f scripts/demo-hour.awk > tmp/hour-05.txt
    $ tmp/squeeze pack tmp/hour-05.txt -o tmp/week.sqz --append
    $ tmp/squeeze info tmp/week.sqz
    samples   9000
    blocks    2
    bytes     4974 (0.55 a sample)
    earliest  1799380800000000000 (2027-01-08T04:00:00.000000000Z)
    latest    1799387999000000000 (2027-01-08T05:59:59.000000000Z)

**Where did the time go?** `top` ranks the functions. Self counts the samples where one is the innermost frame, and total counts those that have it anywhere, once each. An empty stack counts as the frame `[empty]`. The fields have tabs between them.

    $ tmp/squeeze top tmp/week.sqz --from 2027-01-08T05:00:00Z
    samples 4500
    self    self%   total   total%  function
    1800    40.0    1800    40.0    lock
    1200    26.7    1200    26.7    render
    900     20.0    900     20.0    [empty]
    600     13.3    600     13.3    read
    0       0.0     3600    80.0    main
    0       0.0     3600    80.0    serve
    0       0.0     2400    53.3    query

**What changed?** `--base-from` and `--base-to` give a quiet window to compare with, and `--thread` leaves out the idle collector. `self+` and `total+` are each share minus the base's, in percentage points, and what grew most comes first.

    $ tmp/squeeze top tmp/week.sqz --from 2027-01-08T05:00:00Z --base-to 2027-01-08T05:00:00Z --thread web
    samples 3600    base    3600
    self    self%   total   total%  self+   total+  function
    1800    50.0    1800    50.0    +50.0   +50.0   lock
    0       0.0     2400    66.7    +0.0    +16.7   query
    0       0.0     3600    100.0   +0.0    +0.0    main
    0       0.0     3600    100.0   +0.0    +0.0    serve
    1200    33.3    1200    33.3    -16.7   -16.7   render
    600     16.7    600     16.7    -33.3   -33.3   read

**By which calls?** `stacks` counts each different stack, in the form that flame graph tools read. With a base, that window's count comes first. `--function` keeps the samples that have that frame.

    $ tmp/squeeze stacks tmp/week.sqz --from 2027-01-08T05:00:00Z --base-to 2027-01-08T05:00:00Z --function query
    main;serve;query;lock 0 1800
    main;serve;query;read 1800 600

**When did it start?** `unpack` gives the recorded lines back byte for byte, in their order. This one is from 05:20.

    $ tmp/squeeze unpack tmp/week.sqz --function lock | head -n 1
    1799385600000000000     web     main;serve;query;lock

## Options and exit codes
`--from` is included in a range and `--to` isn't. Each takes a number, or a date if the times are nanoseconds since 1970. A range and its base may overlap, and a sample in both counts in both.

`--thread` and `--function` may be repeated, and a sample then needs one of the threads and one of the functions. Names match whole, byte for byte.

Each command reads standard input if it's given no file, and all but `info` can save their output with `-o FILE`. Archives can be joined with `cat`. The exit code is 1 for a bad line or a damaged archive, and 2 for a wrong command line or a file that can't be read or written.

## Recordings
Each line is a sample, with tabs between its three parts:

1. The time is a whole number below 2^63, with no sign or leading zero. Any unit and any order will do.
2. The thread is a name or a number.
3. The frames come outermost first, with semicolons between them. An empty stack has no second tab.

A profiler's own format has to be converted first. This packs a real profile from Linux's perf:

    perf record -g -o tmp/perf.data -- sh -c 'seq 3000000 | sort > /dev/null'
    perf script -i tmp/perf.data --ns -F tid,time,ip,sym | awk -f scripts/from-perf.awk |
      tmp/squeeze pack -o tmp/perf.sqz

perf's times count from when the machine started, so give its ranges as numbers. Its output looks whole if it's cut just after a sample, so check that `perf script` succeeded.

A last line without a newline is refused, since a profiler that died may have written only half of it. This packs just the whole lines:

    $ head -c 1000 tmp/hour-04.txt > tmp/cut.txt
    $ head -n "$(wc -l < tmp/cut.txt)" tmp/cut.txt | tmp/squeeze pack -o tmp/cut.sqz

If a recording's file changes in size or modification time before `pack` has read all of it, even by growing, `pack` exits with 2 and leaves its `-o` file as it was. A change that keeps both goes unnoticed. Renaming or deleting the file does no harm.

## Before you run `--append` every hour
The new samples go after the old ones, whatever their times, just as if you'd packed them alone and joined the archives with `cat`. `--block-samples` applies to the new ones alone, and `-o -` isn't allowed.

- **Give each hour its own file.** An append may wait before it reads its recording, and if the next job has overwritten that by then, the hour is gone.
- **The disk needs room for a copy of the archive.** That's how an append adds the whole hour or nothing, even if it's killed or the power fails. It follows a symbolic link, but other hard links keep the old archive and don't get the new hour.
- **Appends to one archive wait for each other,** so jobs that overlap lose nothing. They wait silently and without limit, so one whose input stalls holds up all the later ones.
- **Take care when you move on to the next week.** If an append's `-o` name comes to lead elsewhere, as when you move a link or rename the archive's folder, it exits with 2 and changes no archive. Run it again to add the hour to the new week. But if another archive takes the same name in the same folder, a waiting append may add its hour to that one.
- **Leave the archive alone during an append's turn.** If its contents, mode, owner or group change, the append exits with 2 and leaves it as you set it. Only a change in the instant before the append ends is lost.
- **Damage stops every later append.** It exits with 1 if the file isn't an archive, or is empty, cut short or damaged, since `unpack` would never reach the new samples. Move that archive aside, and read it with `--salvage`. An append doesn't notice a forged block, which has the right checksums but doesn't decode, and only `--salvage` can reach the hours after one.

## Damaged archives
`unpack` stops at the first damage. With `--salvage`, it goes on, and prints the samples of every intact block in the archive's order:

    $ head -c 100 tmp/week.sqz | cat - tmp/week.sqz > tmp/damaged.sqz
    $ tmp/squeeze unpack tmp/damaged.sqz --salvage 2> tmp/reports.txt | wc -l
    9000

It reports the byte where each damaged stretch starts on standard error, and then exits with 1. If a lost block's header can be read, the report has its earliest and latest times. If it also says "and perhaps more after it", blocks with other times may be gone too.

`--salvage` reads the whole archive even for a range, since a block that's cut short could hide others anywhere. It doesn't take `-o FILE`, because a run that fails never replaces a file.

Where `unpack` would fail for either window, `stacks` and `top` print nothing and exit with 1, since partial counts would look like whole ones. With `--salvage`, they count the intact blocks, and report and exit as `unpack` does.

**Don't repack a damaged archive onto itself.** `unpack week.sqz | pack -o week.sqz` keeps only the samples before the damage, and loses those that could have been salvaged. `unpack` reports the damage, but `pack` exits with 0.

## Limits
- Only unpack archives from machines that you trust. A stack's depth has no limit, so a stranger's small archive can use up the memory.
- A week that lacks a whole hour looks complete, and so does one that's cut just between two hours.
- `info` doesn't notice damaged samples, and a range needn't notice those outside it. To check an archive, unpack all of it.
- `pack` writes version 2 of the format, which a program that only knew version 1 can't read. Archives of version 1 can still be unpacked, joined and added to.
- Recursion is folded if its cycle has up to eight functions, and goes on for eight more frames. Anything else is coded as plain calls.
- A recording whose first lines are unusually short may pack larger, since its blocks are sized by those.

## Size and speed
An archive is made of blocks of up to 131,072 samples (`--block-samples`), and only those that overlap a range or its base are decoded. These figures are for an hour of a made-up busy server, on four cores. It has 3 million samples from 64 threads and 8,000 functions, and is 3.3 GB as text. Apart from the pipe, the output went to /dev/null. `PROGRAM=tmp/squeeze test/busy.py 3000000` times a similar hour.

| | Time | Memory |
|-|-:|-:|
| Pack a file | 0.70 s | 22 MB |
| Pack from a pipe | 2.3 s | 21 MB |
| Add an hour to a 2 GB week | 4 to 5 s | 30 MB |
| Unpack an hour of a week | 0.35 s | 32 MB |
| Unpack an hour into a pipe | 1.7 s | 40 MB |
| Unpack a minute of a week | 0.034 s | 13 MB |
| `top` | 0.55 s | 30 MB |
| `stacks`, with 1.9 million different stacks | 1.8 s | 600 MB |

That hour takes 4.3 bytes a sample, and a real recording of the Go compiler takes 4.9. Each block spells out its names, so a made-up program with 34,000 C++ functions takes 7.4. Only one core packs a pipe, or a file of under 100 MB.

More names take more memory. A block holds up to 16 MB of them, and four cores take about 160 MB if 150,000 functions nearly fill that, or 850 MB for millions of short names that never repeat. Ten million such functions take `top` or `stacks` 15 to 20 s and up to 2.1 GB.

## What's proved
A proof covers every input, and a test covers the inputs that it tries. The main stages are proved one at a time, and that they fit together is only tested. Unless they say otherwise, the proofs are about version 2, and don't rule out a crash.

- **Samples come back.** A run of samples decodes to the threads, times, returns and calls that were encoded, and those print as the right lines. This supposes that the text was parsed properly, that the packer and the unpacker start alike, and that the run is decoded in one piece, though `unpack` decodes it in several.
- **The packer and the unpacker discard the same callees,** on the same suppositions.
- **Recursion keeps its depth.** Folding a stack and unfolding it gives just the same frames.
- **A range skips nothing that it needs.** The earliest and latest times that are worked out for a block cover all of its samples, and it's only skipped if no time in that stretch is asked for. Of the decoded samples, `unpack` prints just those with the times, threads and functions that are asked for.
- **Counting a sample adds just one.** `top` adds it once to the total of each function in it, however often that recurs, and to the self of just the innermost. `stacks` adds one to the sum of its counts.
- **A block's header** is only accepted with the right checksum, and no bytes can crash the reading of one. A search by `--salvage` finds the very next header, if the input doesn't change meanwhile. Choosing where to search is only tested.
- **An append checks before it replaces.** It checks the checksum of each block that it finds, syncs its copy to disk, and looks again at the archive and its name. Likewise, `pack` looks at a recording's file after it reads from it. What the copy holds, and what those looks notice, are only tested.

`stet prove --list-claims` gives the exact claims, and some smaller ones.

## What's only tested
- **The whole trip from text to text** is tested on generated, cut and extreme recordings, and on 60 million samples. That includes reading the options, parsing lines, compressing names, finding blocks and keeping the output in order. `pack` also checks its own coding as it runs, and panics if a check fails.
- **Old archives still unpack.** The tests keep four of each version. The proofs about version 1's coding cover only single steps.
- **Damage is reported, and never printed as samples.** A block's checksums are checked on every run, before any of its samples is printed. Tests change, lose, insert and forge bytes, and compare what `--salvage` gives with the blocks that are left.
- **The counts and shares** of `stacks` and `top` are compared with plain counts of the samples, so no single number in their output is proved.
- **No file is lost or half written.** Tests kill runs, cut the power, fail the disk, run appends at once, move an archive's name, rewrite a recording, and try to write over the input.
- **Size, speed and memory** are tested on the built program.

## Changing the program
NOTES.md has the rules to keep. src/main.stet leads to each command, src/archive.stet has the format, and src/block.stet leads to the models. `stet doc FILE --code` prints a file without its proofs.

Each module's tests are beside it, and src/scenes/ has tests of whole commands, with a file for each feature. The scripts in test/ run the built program. `stet prove --thorough` checks the proofs, and `stet test --thorough --scripts` runs all of the tests but the slowest, which is `PROGRAM=tmp/squeeze slow/week.sh`.
