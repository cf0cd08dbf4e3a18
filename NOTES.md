# Notes
## Rules that must always hold
1. Every sample comes back with its thread, its time and its exact frames, in the order that it was recorded. Whatever `pack` accepts, `unpack` gives back byte for byte.
2. Folding recursion never changes a stack's depth.
3. When the callee tables fill up, the packer and the unpacker discard exactly the same entries.
4. Asking for a time range, threads or functions gives every sample that fits them all, and no other.
5. A damaged or incomplete archive is reported, and never unpacked as wrong samples.
6. A run that fails leaves the file that it was to replace, or add to, as it was.
7. An archive that an earlier release wrote still unpacks to the same samples.
8. A command never changes its input. It's refused if its output is that file, even through a link or a redirection.
9. Only a few blocks are in memory at once, however long the input is, and however slowly the output is read.
10. `--salvage` prints every chosen sample from every intact block, and never a sample that wasn't recorded. That goes for each intact copy of a block, even if damage has left two.
11. Every count of `stacks` and `top` equals what counting the lines of `unpack` would give for that window, with the same threads and functions.
12. Each chosen sample is counted exactly once in a window. The counts of `stacks`, and the self column of `top`, each add up to the number of samples.
13. Where `unpack` would fail for either window, `stacks` and `top` print nothing and exit with 1, unless they're given `--salvage`.
14. Memory may grow with the different stacks for `stacks`, and with the different functions for `top`, but never with the number of samples.
15. Comparing two windows decodes no block that lies outside both.
16. After `pack --append`, `unpack` gives just what it gave before, followed by the new recording, byte for byte. The file has the bytes that `cat` would have joined.
17. An append never removes a sample from any archive, or replaces a file that isn't one, however its name is spelled or moved.
18. When `pack` exits with 0, it has stored the recording as it was when opened, unless a change kept both its size and its modification time.

## Other rules
- A recording has one sample a line, as README.md shows. Other formats have to be converted first.
- Cycles of one to eight functions are folded, once they go on for eight more frames.
- `pack` writes the second format, and the first is still read.
- Archives join with `cat`, so a week that lacks an hour, or is cut just at a join, looks complete.
- Archives come from our own machines. Depth has no limit, so a stranger's archive can use up the memory.
- A recording whose first lines are unusually short may pack larger.
- `info`, and a range elsewhere, needn't notice damaged samples.
- A file on standard input counts as a file, so `pack` fails if it changes. A change is reported ahead of any bad line that it causes. Once the last of a recording has been read, it may change, so a short one needn't fail while its append waits.
- A blank line is refused. A last line with no newline is refused for that, whatever else is wrong with it.
- Names are any bytes, of any length, and may be empty. A carriage return or a third tab is part of a name.
- The same recording and `--block-samples` give the same archive, from a file or a pipe, on any number of cores. At most eight are used.
- A block may have fewer samples than `--block-samples`. It also ends with its span of the text, or once it has 16 MB of names, or has entered 8 million frames, or has learned 262,144 different calls. Beyond 2 MB of names, it may learn one call for each 8 bytes of them.
- Without `--salvage`, `unpack` prints the samples that come before any damage, and then fails.
- An archive that's cut short fails whatever the range.
- `--salvage` reports damage whatever the range, in the archive's order. Each lost block whose header can be read gets a line, and so does each other stretch that doesn't follow such a block.
- `--salvage` also reports a block that's missing or out of order, and an archive that lacks its end, since `unpack` fails for those.
- A forged block has the right checksums but doesn't decode. `--salvage` reports it as lost, though it may first print those of its segments that have the right digests.
- `info` and `--salvage` show dates as if times were nanoseconds since 1970.
- With `--salvage`, `stacks` and `top` count just what `unpack` would print, so that includes each copy of a block, and those segments of a forged one. Damage is reported once, even with two windows.
- A function that's really named `[empty]` is chosen and counted together with the empty stack. A frame whose name is empty is another function, which `--function ''` chooses.
- The word after `--thread` or `--function` is always the name, even if it starts with a dash.
- `stacks` and `top` print names as they were recorded, even with spaces or tabs in them.
- If the base is given only one end, it's open at the other, whatever `--from` and `--to` are.
- `--append` exits with 1 for an archive that's cut short or damaged, since `unpack` would stop before the new samples. It goes by checksums, as it decodes nothing, so it doesn't notice a forged block.
- An empty file, a folder, a pipe or a device isn't an archive, so `--append` exits with 1 for those too. Any other `-o` that ends with `/` or `/.`, even by way of a link, exits with 2.
- Appends to one archive take turns, and each keeps its turn until its recording ends. A plain `-o` to that file meanwhile fails as busy.
- An append's `-o` leads to a name in a folder. If it comes to lead to another, or the archive goes from there, the append fails with 2, even if it has yet to get its turn. A link that's made again and leads to the same place does no harm.
- If another program changes, replaces or creates the file during an append's turn, or changes its mode, owner or group, the append fails with 2. Only a change in the instant before it ends is lost.
- An append replaces the file with a longer copy, as any `-o` replaces it. So it follows a symbolic link and keeps the permissions, but other hard links keep the old archive.
- A change to just an archive's access list or attributes during an append is undone. So is a `chmod` or `chown` during a run without `--append`.
- A run that's interrupted or killed leaves a hidden, partial file beside its `-o` file. The next run to that name removes it.
- Help that can't be written ends as `info` does: with 2 for a full or closed output, and quietly, by SIGPIPE, if a pipe's reader has gone.
- A new output file gets the system's usual permissions, and not the input's.
- scripts/from-perf.awk refuses a line that it doesn't know, a sample that's cut short, and input with no samples. It then prints a line that makes `pack` fail too.
