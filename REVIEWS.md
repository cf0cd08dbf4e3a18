# Reviews
## 2027-01-08, of f9ec7e3
One bug was found, and it loses data.

### Bug: an append that waited for its turn can wipe out the old week, and exit with 0
It happens if the `-o` path comes to lead somewhere else while the append waits, as when a link is moved on to the next week.

    printf '1\tweb\told\n' | squeeze pack -o week1.sqz
    ln -s week1.sqz current
    (seq 100000 | sed 's/$/\tweb\tA/'; sleep 3) | squeeze pack -o current --append &   # A has the turn
    sleep 1; printf '9\tweb\tB\n' | squeeze pack -o current --append &                 # B waits
    sleep 1; ln -sfn week2.sqz current
    wait; squeeze unpack week1.sqz

**The right answer:** week1.sqz still starts with the sample `old`. B may add its line to either week, or fail with 2 and change nothing. The ticket and NOTES.md's rule 16 say that after an append, `unpack` gives what it gave before and then the new recording. README.md says that jobs which overlap lose nothing.

**What it did:** A failed with 2, as it should. B exited with 0 and no message, and week1.sqz then held only `9 web B`. Its old samples were gone, and there was no week2.sqz.

These lose the old week in the same way:
- If week2.sqz is already an archive, week1.sqz ends up with week 2's samples and then B's.
- If A is given `-o week1.sqz`, both exit with 0, and A's 100,000 samples are lost too.
- With no link, give both `-o cur/week.sqz`, and run `mv cur last; mkdir cur` in place of `ln -sfn`. Then last/week.sqz holds only B's line, and cur is empty.

### For the owner to decide
Each of these was seen, and could hurt a user.
- **A waiting append reads its recording late.** While `pack hour.txt -o week.sqz --append` waited, hour.txt's 20,001 lines were overwritten with 20,501 others of the same width, as the next hour's job might do. It exited with 0, and added none of the old hour and just 20,001 lines of the new one. Should it fail if the recording changes, or should README.md's hourly command give each hour its own file?
- **One damaged byte stops every later append,** with exit 1, until someone moves the archive aside. An hour that came from a pipe is then lost. This is in NOTES.md, but the ticket didn't ask for it.
- **An append doesn't notice a forged block,** which has the right checksums but doesn't decode. It exits with 0, and only `--salvage` can reach the new hour. NOTES.md names this.
- **Other hard links to an archive don't get the new hour,** and nothing warns of it. NOTES.md names this.
- **perf output that's cut just after a sample** is converted and packed as if it were whole. test/perf.sh names this.

The owner has already settled that a missing hour goes unnoticed, and so may damage under `info` or outside a range. Those behave as written.

### What else was tried, and found right
- About 2,000 generated recordings, appended in parts, and compared with `cat` and with a separate model of `unpack`, `stacks` and `top`. They had odd names, extreme and tied times, recursion, filters and both windows, and were read from files and pipes on one to eight cores.
- 1,500 damaged joins of both versions. `--salvage` gave just the intact blocks, and `top` and `--append` failed just where `unpack` did.
- Appends through chains of links, with odd file names, from the archive's own `unpack`, 40 at once, killed, out of room, and to a file that was moved meanwhile. Adding to 2 GB took under 3 s.
- Standard input that was closed or partly read, `-o /dev/stdout`, the edges of dates, and a real perf recording.
- Stacks a million deep, 20,000 threads, names of 6 KB and two million raw addresses, which took under 3 s a command. With `--block-samples 1`, 3 million samples took 18 s and 560 MB to pack, and 23 s to unpack.
