# Reviews

## 2027-01-07, at f841dd5
I found three small bugs. Each needs an exact tie, which round numbers in a log can give, and none makes an update slower. The gaps below them can cost a user more.

### What I tried
- 6,000 drawn devices and fleets, with lopsided and shuffled logs and mixed line endings, against separate least squares, a separate likelihood search and a chunk-by-chunk time. Every winner and every advice agreed. So did the times that I compared, to 0.01%, but for three above 1e+100 s, which were within 0.06%.
- Odd values of `--current-bytes`, the least and greatest patches, and exact ties.
- Odd unit names, a log cut short, named twice, behind a link or in UTF-16, a folder as a log, the report piped back in, closed input and a full disk.
- A million lines: 7 s for 20,000 units and 4,096 candidates, 3 s for 20,000 devices, and 2 s for a million lengths.

### Bugs, worst first
The commands are for bash.

**1. At exactly 95%, the advice can be to change.**

    { printf 'd erase 1024 10000\nd erase 2048 19000\nd write 1024 1124\nd write 2048 2148\n'
      for i in $(seq 50); do printf 'd link 1024 ok\nd link 2048 ok\n'; done
    } | tmp/main --devices <(echo d 1024 2048 80000 10000) --patch-bytes 1800 --current-bytes 1024

The right answer is `advice: keep 1024 bytes`, since NOTES.md says "At exactly 95%, it's to keep". A chunk of either size takes k = 202/201 attempts. The winner takes 190000k + 20900 us, and the current size 200000k + 22000 us, which is exactly 19 to 20. The program printed `advice: change to 2048 bytes`. With `seq 49` it says to keep, and 3 of the counts from 30 to 129 go wrong.

**2. Of equally fast sizes, a larger one can win.**

    { for p in 1 2 4; do echo d erase $((512*p)) $((45000*p)); echo d write $((512*p)) $((2560*p)); done
      for i in $(seq 30); do printf 'd link 512 ok\nd link 4096 ok\n'; done
    } | tmp/main --devices <(echo d 512 4096 50000 0) --patch-bytes 200000

The right winner is 512 bytes, since NOTES.md says "Of equally fast sizes, the smallest wins". Erases and writes are exactly in proportion to their lengths, the acknowledgement is free, and every length is as likely to be lost, so all eight sizes tie. The program printed `erase: 1.45519e-11 us + 45000 us per page`, 50.859 s in every row, and `winner: 2048 bytes (4 pages)`. 15 of 60 such logs went wrong, all with an acknowledgement time of 0.

**3. Equally slow units can be listed out of name order.**

    { printf 'd erase 512 20000\nd erase 1024 39000\nd write 512 2000\nd write 1024 3800\n'
      for i in $(seq 10); do printf 'd/a link 1024 ok\nd/a link 1024 ok\nd/b link 512 ok\nd/b link 1024 ok\n'; done
    } | tmp/main --devices <(echo d 512 1024 50000 120000) --patch-bytes 20480

`d/a` should come first, since NOTES.md lists equals by name. At the winner, 1024 bytes, both units send 20 full chunks and lose exactly 1 attempt in 42, so their times are equal before rounding too. The program listed `d/b` first.

### Gaps, for the owner to decide
README.md or NOTES.md names or allows each of these, so I don't count them as bugs. "The field log" is examples/field.log with `--patch-bytes 200000`, whose winner is 1536 bytes. "The fleet log" is examples/fleet.log with `--patch-bytes 20000`, whose winner is 1024.

1. **One odd line can now tell you to change, with no warning.** Add `soil erase 1536 30000000` to the field log, and `--current-bytes 1536` gets `advice: change to 4096 bytes`, which is 31% slower by the other lines. So does `soil write 700 30000000`, or two of `soil erase 512 30000000`.
2. **A current size that isn't allowed is always changed, and the report doesn't say why.** This is the open question in NOTES.md, and it departs from the ticket's "Otherwise it's to keep". On the field log with `--patch-bytes 1300`, a current size of 1400 or 8192 sends the same single chunk as the winner, in the same 0.552 s, and is told to change. With a 1024-byte buffer, the field log says to change from 1536 bytes at 80.795 s to 1024 at 85.753 s. One N covers every listed device, so a list with mixed page sizes or buffers can easily meet this.
3. **The advice can rest on a size that was never logged, with no warning.** Leave the 4096-byte link lines out of the field log, and `--current-bytes 2560` gets `keep`. With them, it gets `change to 1536 bytes`.
4. **One unit can decide a fleet's size.** Add ten of `soil/40 link 512 lost` to the fleet log, and the winner is 512, with a warning. Make one of them `ok`, and it's still 512, with none. With just nine `lost`, the unit is shown at 8.600 s, with none.
5. **A unit that never lost a chunk can look like the worst.** Add ten of `soil/50 link 16 ok` to the fleet log. That unit is shown as the slowest, losing 77.43%, and the winner becomes 512. The only warning is that the winner is outside one unit's lengths.
6. **One link line can pick the size, with no warning.** With the field log's erases and writes, 450 link lines at 4096 bytes and 50 at 4095, half of each lost, `soil link 320 ok` gives 2048 bytes and `soil link 320 lost` gives 4096.
7. **A last line that's cut short is used.** End the field log with `soil erase 4096 1` and no line ending, and the time falls from 82.844 s to 81.796 s, with no warning. The winner stayed in each case that I tried.

## 2027-01-07, at a4e0df2
A second review of the same code, looking where the first didn't. I found no new bug. The three above still stand, since no code has changed, and there are six more gaps.

### What I tried
- 4,000 drawn runs, with 7,500 tuned devices, against a separate implementation of the counts, standard error, the exit code, every warning and the units' figures. They had devices named inside one another (`a`, `a/1`, `a/1/2`, `/`) or like keywords, near-miss lines, and input that came a few bytes at a time. All agreed.
- 100,000 drawn fits, with up to millions of lines at a length, against exact least squares and a separate likelihood search. None panicked or took over 26 steps. All were within 0.1%, but for eight link fits, which each had a length with at most 12 lines beside one with hundreds or more. Six of those were within 0.4%. The other two had lost every chunk, at lengths under 5 bytes apart.
- A 130 s pause in the input and in the output's reader, named pipes, `-` twice, odd file names, signals, and closed or full standard error.
- 2^63 - 1 in each field of the device list, and as a logged length.
- Size: 40,000 log files took 1 s, a 1 GB line 2 s, and a million candidates 1 s. 20,000 units with 65,536 candidates took 87 s, in line with what README.md says.

### Gaps, for the owner to decide
The documents name or allow each of these. The logs are as above, and the numbers go on from that list.

**8. `--goal slowest` can follow luck, and tell you to leave the best size, with no warning.** Here 2,000 units all have the same link, and 12 lines each.

    { grep -v link examples/field.log
      awk 'BEGIN { x = 1; for (i = 0; i < 24000; i++) { n = 512 * 2 ^ (i % 4); x = x * 16807 % 2147483647
        print "soil/" int(i / 12), "link", n, (x / 2147483647 < exp(-0.01 - 0.00003 * n) ? "ok" : "lost") } }'
    } | tmp/main --devices examples/devices.txt --patch-bytes 200000 --goal slowest --current-bytes 4096

On that link, 4096 bytes is best for every unit, at 52.6 s. The program shows a slowest time of 128.866 s there, and says `change to 2048 bytes`. All ten seeds that I tried said to change, to sizes that are 7% to 28% slower for every unit. `--goal mean` said to keep in all ten. README.md says that one `own` model can be far off, but not that this goal picks out the one that's furthest off.

**9. One erase at a nearby length silences a warning, and turns the advice.** Leave out the field log's erases below 4096 bytes, and `--current-bytes 1024` gets `keep`, with the warning of one length. Add `soil erase 3584 170000`, which is only 15% slow, and it gets `change to 2048 bytes`, with no warning. The gain is shown as 17%, and is 2% by the whole field log. Logs from a gateway that sends one size, and a short last chunk, have this shape.

**10. The same log twice can hide a stall, or give a unit its own link.** Add `soil erase 2048 30000000` to the field log, and the winner is 3072, with a warning. Name that log twice, and it's still 3072, with none. Add five of `soil/40 link 512 lost` to the fleet log, and the winner is 1024, but 512 if it's named twice, with a warning.

**11. Times that overflow keep the worst size.** Use the device `soil 4096 16384 50000 120000` and `--patch-bytes 200000 --current-bytes 16384` on the fleet log, and the advice is to change to 4096. Add ten of `soil/40 link 16 lost`, and both sizes show `over 1e+302 s`, and the advice is `keep 16384 bytes`, though that is by far the slowest size for the fleet. There's a warning of the dead unit.

**12. A unit's name can drop it from the fleet.** In the fleet log, rename `soil/17` to `soil/north/17`, or to `soil/café` in Latin-1. Its 12 lines are rejected and counted, the exit code is 0, and the winner goes from 1024 to 3584, where that unit is nearly five times slower.

**13. The winner's pages get a comma from 1,000 up.** The field log with the device `soil 1 4096 50000 120000` gives `winner: 1563 bytes (1,563 pages)`. The tables have no commas, so a script that reads the line may not expect one.
