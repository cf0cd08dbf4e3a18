# Reviews
## 2027-01-08, of f9ec7e3
One bug was found, and it loses data.

### Bug: an append that waited for its turn can wipe out the old week, and exit with 0
It happens if the `-o` path comes to lead somewhere else while the append waits, as when a link is moved on to the next week.

    printf '1\tweb\told\n' | squeeze pack -o week1.sqz
    ln -s week1.sqz current
    (seq 100000 | sed 's/$/\tweb\tA/'; sleep 3) | squeeze pack -o current --append &   # A has the turn
    sleep 1; printf '9\tweb\tB\n' | squeeze pack -o current --append &                 # B waits
    sleep 1; ln -sfn week2.sqz current
    wait; squeeze unpack week1.sqz

**The right answer:** week1.sqz still starts with the sample `old`. B may add its line to either week, or fail with 2 and change nothing. The ticket and NOTES.md's rule 16 say that after an append, `unpack` gives what it gave before and then the new recording. README.md says that jobs which overlap lose nothing.

**What it did:** A failed with 2, as it should. B exited with 0 and no message, and week1.sqz then held only `9 web B`. Its old samples were gone, and there was no week2.sqz.

These lose the old week in the same way:
- If week2.sqz is already an archive, week1.sqz ends up with week 2's samples and then B's.
- If A is given `-o week1.sqz`, both exit with 0, and A's 100,000 samples are lost too.
- With no link, give both `-o cur/week.sqz`, and run `mv cur last; mkdir cur` in place of `ln -sfn`. Then last/week.sqz holds only B's line, and cur is empty.

### For the owner to decide
Each of these was seen, and could hurt a user.
- **A waiting append reads its recording late.** While `pack hour.txt -o week.sqz --append` waited, hour.txt's 20,001 lines were overwritten with 20,501 others of the same width, as the next hour's job might do. It exited with 0, and added none of the old hour and just 20,001 lines of the new one. Should it fail if the recording changes, or should README.md's hourly command give each hour its own file?
- **One damaged byte stops every later append,** with exit 1, until someone moves the archive aside. An hour that came from a pipe is then lost. This is in NOTES.md, but the ticket didn't ask for it.
- **An append doesn't notice a forged block,** which has the right checksums but doesn't decode. It exits with 0, and only `--salvage` can reach the new hour. NOTES.md names this.
- **Other hard links to an archive don't get the new hour,** and nothing warns of it. NOTES.md names this.
- **perf output that's cut just after a sample** is converted and packed as if it were whole. test/perf.sh names this.

The owner has already settled that a missing hour goes unnoticed, and so may damage under `info` or outside a range. Those behave as written.

### What else was tried, and found right
- About 2,000 generated recordings, appended in parts, and compared with `cat` and with a separate model of `unpack`, `stacks` and `top`. They had odd names, extreme and tied times, recursion, filters and both windows, and were read from files and pipes on one to eight cores.
- 1,500 damaged joins of both versions. `--salvage` gave just the intact blocks, and `top` and `--append` failed just where `unpack` did.
- Appends through chains of links, with odd file names, from the archive's own `unpack`, 40 at once, killed, out of room, and to a file that was moved meanwhile. Adding to 2 GB took under 3 s.
- Standard input that was closed or partly read, `-o /dev/stdout`, the edges of dates, and a real perf recording.
- Stacks a million deep, 20,000 threads, names of 6 KB and two million raw addresses, which took under 3 s a command. With `--block-samples 1`, 3 million samples took 18 s and 560 MB to pack, and 23 s to unpack.

## 2027-01-08, second review, of 55b4f53
One more bug was found, and it loses data too. The first review's bug is still there.

### Bug: `--append` wipes out the file if its name ends with a slash, and exits with 0
It needs no second job, and no timing.

    printf '1\tweb\told\n' | squeeze pack -o week.sqz
    printf '2\tweb\tnew\n' > hour.txt
    squeeze pack hour.txt -o week.sqz/ --append
    squeeze unpack week.sqz

**The right answer:** it fails and changes nothing, as the same command does without `--append` (exit 2, "the path or the operation is invalid"). Or else it appends, and `unpack` prints `old` and then `new`. The ticket and NOTES.md's rule 16 say that after an append, `unpack` gives what it gave before and then the new recording.

**What it did:** it exited with 0 and no message, and week.sqz then held only `2 web new`.

These go wrong in the same way, each with exit 0:
- An hourly job with that slash seems to work, since it creates the file, but only ever keeps the latest hour. Three runs left just the third.
- `-o notes.txt/ --append` replaces a text file with an archive. The ticket says that a mistyped name which isn't an archive exits with 1.
- `pack hour.txt -o hour.txt/ --append` replaces its own input, against rule 8.
- The slash needn't be on the command line. After `ln -s week.sqz/ current`, or `ln -s week.sqz/. current`, `-o current --append` wipes out week.sqz.

### For the owner to decide
Each of these was seen, and could hurt a user.
- **An append waits for its turn with no limit and no message.** So one job whose pipe stalls holds up every later hour. If one program feeds two appends to the same archive, each waits for the other. An awk script that did so with 200,000 lines each added nothing before it was killed at 20 s. NOTES.md says that an append keeps its turn until its recording ends. Should a waiting one say so, or give up?
- **Repacking a damaged archive in place loses what could have been salvaged.** `squeeze unpack w.sqz | squeeze pack -o w.sqz` reports the damage, but `pack` takes the lines before it as a whole recording, replaces the file and exits with 0. With one bad byte, `--salvage` gave 299,000 of 300,000 samples before that, and 10,000 after. The converter guards against this by printing a line that `pack` refuses, but `unpack` doesn't.
- **A `chmod` during an append is undone.** An archive that was changed from 644 to 600 meanwhile was 644 again afterwards, with exit 0. NOTES.md says that an append fails if another program changes the file, which seems to mean only its contents.

### What else was tried, and found right
- About 420 large generated recordings, with 22 million samples in all. Each was packed by this program and by version 1's, built from 30ff748, and compared with a separate model of `unpack`, `stacks` and `top`'s counts. They had up to 300,000 functions and 70,000 threads, and recursions on each side of 65,535 frames.
- Lines that end just before, at and after the end of a 100 MB span, or that cover whole spans. A file and a pipe gave the same archive, or blamed the same bad line.
- Other spellings of `-o`: `..` after a link or a missing folder, chains of up to 45 links, /dev/fd/3, and names of 255 bytes. An append keeps the owner, group and extended attributes, and fails if its hidden file is removed.
- Four signals, a socket that's reset, non-blocking pipes, stopping and continuing, named pipes, and a full or closed output.
- Names such as `--help`, `--`, `a,b` and bytes that aren't UTF-8, given to `--thread` or `--function`.
- `--salvage` with 25,000 lost blocks and a slow reader of its reports, and across 400 MB of zeros or false headers.
- Real perf recordings with several threads, DWARF stacks, two events and the wall clock.
- Two million threads, a recursion at every depth up to 10,000, and a million different deep stacks, which took under 6 s a command. With 3,000 threads that are each 1,800 frames deep, `unpack` took 1.3 GB for an archive of 95 KB, behind a slow reader.

Like the first, this review ran as root, so refusals for lack of permission still haven't been tried.
