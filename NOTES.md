# Notes

## Open questions
- **Is "a device" one unit, or a kind of hardware?** Here it's a name in the device list, and each name gets its own fit and its own chunk size. Units that should share a fit log under one name.
- **What does a lost chunk cost?** Here it costs its whole time on the air and the wait for the acknowledgement. The flash is erased and written once, after the chunk has arrived whole in the receive buffer. A device that erases again for each attempt would want smaller chunks than this tool picks.
- **Where does the radio's speed come from?** The spec's logs hold link errors but no link timings, so the bit rate and the acknowledgement time are given in the device list and aren't fitted.

## Rules that must always hold
1. The chunk I'm told to use is a whole number of flash pages, at least one, and fits my device's receive buffer.
2. No other allowed size has a lower expected update time than the winner.
3. A fitted failure probability is never zero and never one.
4. No fitting step is kept if it raises the loss on my logs.
5. A log line with a negative duration or an unknown device is rejected and counted, and never used.
6. The fitted models are the ones that match my logs best, or I'm told that the fit didn't settle.
