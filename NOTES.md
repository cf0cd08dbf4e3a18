# Notes
## Rules that must always hold
1. Whatever `pack` accepts, `unpack` gives back byte for byte. So every sample keeps its thread, its time, its exact frames and its place in the order, and folding recursion never changes a stack's depth.
2. When the callee tables fill up, the packer and the unpacker discard exactly the same entries.
3. An archive that an earlier release wrote still unpacks to the same samples.
4. Asking for a time range, threads or functions gives every sample that fits them all, and no other.
5. Every count of `stacks` and `top` equals what counting the lines of `unpack` would give for that window, with the same threads and functions. So the counts of `stacks`, and the self column of `top`, each add up to the number of samples.
6. A damaged or incomplete archive is reported, and never unpacked as wrong samples. Where `unpack` would fail for either window, `stacks` and `top` print nothing and exit with 1, unless they're given `--salvage`.
7. `--salvage` prints every chosen sample from every intact block, and never a sample that wasn't recorded. That goes for each intact copy of a block, even if damage has left two.
8. A run that fails leaves the file that it was to replace, or add to, as it was.
9. A command never changes its input. It's refused if its output is that file, even through a link or a redirection.
10. When `pack` exits with 0, it has stored the recording as it was when opened, unless a change kept both its size and its modification time.
11. After `pack --append`, the file has the bytes that `cat` would have joined, so `unpack` gives what it gave before and then the new recording. An append never removes a sample from any archive, or replaces a file that isn't one, however its name is spelled or moved.
12. Only a few blocks are in memory at once, however long the input is, and however slowly the output is read. Memory may grow with the different stacks for `stacks`, and with the different functions for `top`, but never with the number of samples.
13. Comparing two windows decodes no block that lies outside both.

## Other rules
**Packing**
- Names are any bytes, of any length, and may be empty. A carriage return or a third tab is part of a name.
- A blank line is refused. A last line with no newline is refused for that, whatever else is wrong with it.
- A file on standard input counts as a file, so `pack` fails if it changes. A change is reported ahead of any bad line that it causes. Once the last of a recording has been read, it may change, so a short one needn't fail while its append waits.
- The same recording and `--block-samples` give the same archive, from a file or a pipe, on any number of cores. At most eight are used.
- A block may have fewer samples than `--block-samples`. It also ends with its span of the text, which is at least 100 MB, or once it has 16 MB of names, has entered 8 million frames, or has learned 262,144 different calls. Beyond 2 MB of names, it may learn one call for each 8 bytes of them.
- scripts/from-perf.awk refuses a line that it doesn't know, a sample that's cut short, and input with no samples. It then prints a line that makes `pack` fail too.

**Choosing and counting**
- A function that's really named `[empty]` is chosen and counted together with the empty stack. A frame whose name is empty is another function, which `--function ''` chooses.
- The word after `--thread` or `--function` is always the name, even if it starts with a dash.
- If the base is given only one end, it's open at the other, whatever `--from` and `--to` are.
- `stacks` and `top` print names as they were recorded, even with spaces or tabs in them.
- Shares are rounded to the nearest tenth of a percent, with halves away from zero.

**Damage**
- An archive that's cut short fails whatever the range.
- `--salvage` reports all damage in the archive's order, whatever the range, and just once even with two windows. Each lost block whose header can be read gets a line, and so does each other stretch that doesn't follow such a block. So does a block that's missing or out of order, and an archive that lacks its end.
- `--salvage` reports a forged block as lost, though it may first print or count those of its segments that have the right digests.
- `info` and `--salvage` show dates as if times were nanoseconds since 1970.

**Appending**
- A folder, a pipe or a device isn't an archive, so `--append` exits with 1 for those. Any other `-o` that ends with `/` or `/.`, even by way of a link, exits with 2.
- An append keeps its turn until its recording ends. A plain `-o` to that file meanwhile fails as busy.
- An append also fails with 2 if the archive goes from its folder, even before its turn, or if another program replaces or creates the file during its turn. A link that's made again and leads to the same place does no harm.

**Output**
- Any `-o` follows a symbolic link, and keeps the permissions of the file that it replaces. A new file gets the system's usual permissions, and not the input's.
- A change to just an archive's access list or attributes during an append is undone. So is a `chmod` or `chown` during a run without `--append`.
- A run that's interrupted or killed leaves a hidden, partial file beside its `-o` file. The next run to that name removes it.
- Help that can't be written ends as `info` does: with 2 for a full or closed output, and quietly, by SIGPIPE, if a pipe's reader has gone.
