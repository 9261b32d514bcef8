# Reviews

## 2027-01-07, at f841dd5
I found three small bugs. Each needs an exact tie, which round numbers in a log can give, and none makes an update slower. The gaps below them can cost a user more.

### What I tried
- 6,000 drawn devices and fleets, with lopsided and shuffled logs and mixed line endings, against separate least squares, a separate likelihood search and a chunk-by-chunk time. Every winner and every advice agreed. So did the times that I compared, to 0.01%, but for three above 1e+100 s, which were within 0.06%.
- Odd values of `--current-bytes`, the least and greatest patches, and exact ties.
- Odd unit names, a log cut short, named twice, behind a link or in UTF-16, a folder as a log, the report piped back in, closed input and a full disk.
- A million lines: 7 s for 20,000 units and 4,096 candidates, 3 s for 20,000 devices, and 2 s for a million lengths.

### Bugs, worst first
The commands are for bash.

**1. At exactly 95%, the advice can be to change.**

    { printf 'd erase 1024 10000\nd erase 2048 19000\nd write 1024 1124\nd write 2048 2148\n'
      for i in $(seq 50); do printf 'd link 1024 ok\nd link 2048 ok\n'; done
    } | tmp/main --devices <(echo d 1024 2048 80000 10000) --patch-bytes 1800 --current-bytes 1024

The right answer is `advice: keep 1024 bytes`, since NOTES.md says "At exactly 95%, it's to keep". A chunk of either size takes k = 202/201 attempts. The winner takes 190000k + 20900 us, and the current size 200000k + 22000 us, which is exactly 19 to 20. The program printed `advice: change to 2048 bytes`. With `seq 49` it says to keep, and 3 of the counts from 30 to 129 go wrong.

**2. Of equally fast sizes, a larger one can win.**

    { for p in 1 2 4; do echo d erase $((512*p)) $((45000*p)); echo d write $((512*p)) $((2560*p)); done
      for i in $(seq 30); do printf 'd link 512 ok\nd link 4096 ok\n'; done
    } | tmp/main --devices <(echo d 512 4096 50000 0) --patch-bytes 200000

The right winner is 512 bytes, since NOTES.md says "Of equally fast sizes, the smallest wins". Erases and writes are exactly in proportion to their lengths, the acknowledgement is free, and every length is as likely to be lost, so all eight sizes tie. The program printed `erase: 1.45519e-11 us + 45000 us per page`, 50.859 s in every row, and `winner: 2048 bytes (4 pages)`. 15 of 60 such logs went wrong, all with an acknowledgement time of 0.

**3. Equally slow units can be listed out of name order.**

    { printf 'd erase 512 20000\nd erase 1024 39000\nd write 512 2000\nd write 1024 3800\n'
      for i in $(seq 10); do printf 'd/a link 1024 ok\nd/a link 1024 ok\nd/b link 512 ok\nd/b link 1024 ok\n'; done
    } | tmp/main --devices <(echo d 512 1024 50000 120000) --patch-bytes 20480

`d/a` should come first, since NOTES.md lists equals by name. At the winner, 1024 bytes, both units send 20 full chunks and lose exactly 1 attempt in 42, so their times are equal before rounding too. The program listed `d/b` first.

### Gaps, for the owner to decide
README.md or NOTES.md names or allows each of these, so I don't count them as bugs. "The field log" is examples/field.log with `--patch-bytes 200000`, whose winner is 1536 bytes. "The fleet log" is examples/fleet.log with `--patch-bytes 20000`, whose winner is 1024.

1. **One odd line can now tell you to change, with no warning.** Add `soil erase 1536 30000000` to the field log, and `--current-bytes 1536` gets `advice: change to 4096 bytes`, which is 31% slower by the other lines. So does `soil write 700 30000000`, or two of `soil erase 512 30000000`.
2. **A current size that isn't allowed is always changed, and the report doesn't say why.** This is the open question in NOTES.md, and it departs from the ticket's "Otherwise it's to keep". On the field log with `--patch-bytes 1300`, a current size of 1400 or 8192 sends the same single chunk as the winner, in the same 0.552 s, and is told to change. With a 1024-byte buffer, the field log says to change from 1536 bytes at 80.795 s to 1024 at 85.753 s. One N covers every listed device, so a list with mixed page sizes or buffers can easily meet this.
3. **The advice can rest on a size that was never logged, with no warning.** Leave the 4096-byte link lines out of the field log, and `--current-bytes 2560` gets `keep`. With them, it gets `change to 1536 bytes`.
4. **One unit can decide a fleet's size.** Add ten of `soil/40 link 512 lost` to the fleet log, and the winner is 512, with a warning. Make one of them `ok`, and it's still 512, with none. With just nine `lost`, the unit is shown at 8.600 s, with none.
5. **A unit that never lost a chunk can look like the worst.** Add ten of `soil/50 link 16 ok` to the fleet log. That unit is shown as the slowest, losing 77.43%, and the winner becomes 512. The only warning is that the winner is outside one unit's lengths.
6. **One link line can pick the size, with no warning.** With the field log's erases and writes, 450 link lines at 4096 bytes and 50 at 4095, half of each lost, `soil link 320 ok` gives 2048 bytes and `soil link 320 lost` gives 4096.
7. **A last line that's cut short is used.** End the field log with `soil erase 4096 1` and no line ending, and the time falls from 82.844 s to 81.796 s, with no warning. The winner stayed in each case that I tried.
