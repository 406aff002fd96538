# Notes

## Open questions
- **What is a break?** SPEC.md doesn't say. A cut and a fiber's proper end look alike, so a break here is an abrupt end where the baseline showed more fiber. With no baseline, nothing is called a break.
- **What form does a trace have?** Evenly spaced levels in one-way dB (5 log10 of the power), as instruments display them. The baseline is a trace too, and not a stored table.

## Rules that must always hold
1. Events come in distance order.
2. An event matches at most one baseline event, and no baseline event is matched twice.
3. Events closer than the pulse can resolve are one row, which keeps all of their loss.
4. A trace that fades into noise is out of range. It's never called a break.
5. A cut that's clear of the noise is called a break, and a cable that still ends where it did is not.
6. The daemon gets a whole table or an untouched one, and no trace can crash it.
