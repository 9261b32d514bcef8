# Notes

## Open questions
None.

## Rules that must always hold
1. The chunk I'm told to use is a whole number of flash pages, at least one, and fits my device's receive buffer. That goes for the winner, and for any size that I'm told to keep or to change to.
2. No allowed size is faster than the winner by more than one part in a billion. For a fleet, that's on my goal, and every unit counts once in it, however many lines it has.
3. A fitted failure probability is never zero and never one, and no fitted parameter is negative, infinite or NaN.
4. No fitting step is kept if it raises the loss on my logs.
5. A log line with a negative duration or an unknown device is rejected and counted, and never used. Every good line is used once, whichever way the lines end.
6. The fitted models are the ones that match my logs best, or I'm told that the fit didn't settle.
7. The winner, the starred row and the time that I'm shown agree, and come from my device's own lines. For a fleet, the two tables and the winner's line agree.
8. A line that's out of range is counted once, and changes nothing in the report but the counts.
9. The order of the log lines doesn't change the report, warnings included.
10. Other units' link lines never change an `own` link model.
11. `--current-bytes` changes no other line of the report.
12. If the current size has a row in the table, the `current` line shows that row's times.

## Other rules
- A device is a name in the device list, and each gets its own fit and its own chunk size. Any other name in a log is cut at its last `/`, into a listed device and a unit that isn't empty, or else it's an unknown device.
- Each different name in a device's used link lines is a unit, the bare name included. A tuned device is reported as a fleet if it has any other unit than that, even just one. Otherwise `--goal` changes nothing.
- A unit with 10 or more used link lines has its own link model. The others share the device's, which is fitted from all its lines, and all use the device's erase and write models.
- A fleet of over 20,000 units isn't refused.
- Units are listed slowest first by their times before rounding, and equals by their names' bytes as logged. So two that show the same time may not be in order of name, even if they're within one part in a billion.
- With `--goal slowest`, a fleet's last warning is of luck, if the first unit in its table is `own` and has fewer than 100 used link lines. Other units don't count for that, even if they're as slow.
- The warnings that count a fleet's units count only `own` ones, out of all its units, and say "units" even of one. A device's warnings go by all the device's lines, but the one for an unsettled fit covers units' fits too.
- A lost chunk costs its time on the air and the wait for the acknowledgement, but no second erase or write.
- The bit rate and the acknowledgement time are given in the device list, and aren't fitted.
- A log that's named twice counts twice, even through a link.
- A last line with no ending is used.
- A byte-order mark is dropped only at the start of an input. So after `cat a.log b.log`, one in b.log gets its first line rejected.
- The winner is the smallest allowed size whose time is within one part in a billion of the least. That goes for a fleet on either goal, and for each unit's `best bytes`. So a larger size only wins if it sends the patch in fewer chunks.
- The candidates stop at the first size that holds the whole patch, since larger ones take the same time. That row's P(lost) is for the patch's own length.
- An erase of part of a page counts as a whole page, in the logs, in a patch's last chunk, and in each chunk of a current size that isn't whole pages.
- With `--current-bytes`, a tuned device's `current` and `advice` lines come between its winner's line and its warnings. The advice is to change if the winner's time is below 95% of the current size's, before rounding, and for a fleet on the goal. At exactly 95%, or within one part in a billion of it, it's to keep.
- A current size that isn't whole pages or doesn't fit the buffer is never kept, even if it holds the whole patch, and the advice says why, whatever the times are. If both apply, it gives only the buffer. Such a size still gets its times, and doesn't change the exit code.
- If the winner's time is printed as `over 1e+302 s`, for a fleet on the goal, an allowed current size gets `advice: none`, even if it's the winner. If only the current size's time is, the advice is to change.
- Times that are printed as `over 1e+302 s` count as equal in the search, so if every size has one, the winner is one page.
- `--current-bytes` is read as `--patch-bytes` is, so a number above 2^63 - 1 is a bad option.
- A rejected line is counted under one reason. An unknown device comes before a negative duration, and a line that hasn't four fields, or whose duration isn't a 64-bit whole number, is malformed. Out of range comes last, so a line only gets that reason if it has no other.
- Rejected lines don't change the exit code. The first for each reason is named on standard error.
- The link is fitted as if the logs also held half a lost chunk and half a delivered one, so a link that never failed, or never worked, still gets a probability between zero and one.
- A probability below 0.01% or above 99.99% is printed as `<0.01%` or `>99.99%`.
- If a model's lines all have one length, its fixed part is 0, and it grows in proportion to the length.
- A warning follows the winner if a model's lines have one length, if no chunk or every chunk was lost, if the winner is outside the lengths in the link lines, or if descent hadn't settled after 1,000 steps.
- If lengths tie as a device's commonest in the link lines, only one of them is left out of the count that's compared with 30.
- A device that can't be tuned gets no warnings, and doesn't stop the others. A mistake in the device list, or a list with no device, stops the run.
