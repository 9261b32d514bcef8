# Notes

## Open questions
None.

## Rules that must always hold
1. The chunk I'm told to use is a whole number of flash pages, at least one, and fits my device's receive buffer. That goes for the winner, and for any size that I'm told to keep or to change to.
2. No allowed size is faster than the winner by more than one part in a billion. For a fleet, that's on my goal, and every unit counts once in it, however many lines it has.
3. A fitted failure probability is never zero and never one, and no fitted parameter is negative, infinite or NaN.
4. No fitting step is kept if it raises the loss on my logs. The fitted models are the ones that match my logs best, or I'm told that the fit didn't settle.
5. A log line that has a negative duration or an unknown device, or is out of range, is rejected and counted once, and changes nothing in the report but the counts. Every good line is used once, whichever way the lines end.
6. The order of the log lines doesn't change the report, warnings included.
7. The figures that I'm shown come from my device's own lines, and agree: the winner's line with the starred row and a fleet's table of units, and the `current` line with its row, if it has one.
8. Other units' link lines never change an `own` link model.
9. `--current-bytes` changes no other line of the report.

## Other rules
- A mistake in the device list, or a list with no device, stops the run. A device that can't be tuned doesn't stop the others.
- A number above 2^63 - 1 is a bad `--patch-bytes` or `--current-bytes`.
- A last line with no ending is used. A byte-order mark is dropped only at the start of an input, so after `cat a.log b.log`, one in b.log gets its first line rejected.
- A line that hasn't four fields, or whose duration isn't a 64-bit whole number, is malformed. An unknown device comes before a negative duration as the reason, and out of range comes last.
- An erase of part of a page counts as a whole page, in the logs, in a patch's last chunk, and in each chunk of a current size that isn't whole pages.
- The link is fitted as if the logs also held half a lost chunk and half a delivered one. A probability below 0.01% or above 99.99% is printed as `<0.01%` or `>99.99%`.
- The table stops at the first size that holds the whole patch, and that row's P(lost) is for the patch's own length. A larger size only wins if it sends the patch in fewer chunks.
- Times that are printed as `over 1e+302 s` count as equal in the search, so if every size has one, the winner is one page. If only the current size has one, the advice is to change.
- A current size that isn't allowed still gets its times, and doesn't change the exit code.
- Units are ranked by their times before rounding, and equals by their names' bytes as logged.
- A fleet's warnings 1 to 6 in README.md go by all the device's lines, but the first covers its units' fits too. Those that count units give them out of all the fleet's, and say "units" even of one.
