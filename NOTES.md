# Notes

## Open questions
- **What is a break?** SPEC.md doesn't say. A cut and a fiber's proper end look alike, so a break here is an abrupt end where the baseline showed more fiber. With no baseline, nothing is called a break.
- **What form does a trace have?** Evenly spaced levels in one-way dB (5 log10 of the power), as instruments display them. The baseline is a trace too, and not a stored table.
- **How sure must an end be?** A sudden loss that buries the trace looks just like a cut. The spec forbids a false break, so doubt goes to `out_of_range`. An end has to fall 5 dB before the floor, which takes backscatter about 9 dB above the noise, or 7 dB above a clamp. A lesser fall of 2 dB or more is still reported, as the `out_of_range` row's loss. A daemon should look at that, and at a reach that's far short of the baseline's.

## Rules that must always hold
1. Events come in distance order.
2. An event matches at most one baseline event, and no baseline event is matched twice.
3. Events closer than the pulse can resolve are one row, which keeps all of their loss.
4. A trace that fades into noise is out of range. It's never called a break.
5. A cut that's clear of the noise is called a break, and a cable that still ends where it did is not.
6. The daemon gets a whole table or an untouched one, and no trace can crash it.

## Other rules
- Events are measured apart if some steady fiber shows between them. That takes three or four pulse lengths, and more after a strong reflection.
- A row is called a group if its shape shows more than one event. Events within about half a pulse, or a splice in a reflection's tail, can look like one, and the row is then a splice or a reflection with the loss of both. A slow receiver can make one splice look like a group.
- A splice is reported if it reaches the threshold and five times its error, so a noisy trace misses small ones.
- A splice with no match, at a place that the baseline reaches, is new only if its loss differs from what the baseline's trace shows there, by the smallest loss that's reported and by four times the error of that difference. Otherwise it's `same`, with no match and no added loss. Reflections and groups with no match are new.
- Both traces are measured for that across the same gap, between the nearest stretches that both show as steady fiber. So splices that the longer pulse can't separate are judged together.
- A reflection has to stand 0.1 dB above the backscatter. A weaker one is reported as a splice.
- Fiber that falls up to 5 dB per km, and 0.25 dB per pulse, faster than the rest is a section. Anything steeper is an event.
- Nothing is seen in the launch's dead zone. A fiber that's cut within about seven pulse lengths of the instrument is out of range at 0.
- An end needs at least three pulse lengths of noise after it. A floor that's flat but jittery may need a few km. Until then it passes for fiber, and the end is reported as a heavy loss in a trace that's out of range.
- Events match if each is the other's nearest, and they're within their distance errors plus 0.02%, or one begins in the other's dead zone. So a cut that close to the old end is `same_end`.
- Light that's lost anywhere within a baseline event, up to where its dead zone ends, is judged against all of that event's loss. It's out of range unless it falls 5 dB further than that, and its row is then not new. The fall is the last row's own, without the rows before it.
- A fall that may cover several baseline events is judged against the sum of their losses. If those may include the place where the baseline stopped, it's never a break.
- Only a loss makes a row worse or better, and it has to change by the threshold and by four times its error. The daemon gets both reflectances, and both sections' slopes, to judge for itself.
- A trace that stops partway through a baseline event has seen only some of its loss. Its rows there are never better, and are `not_compared`, with no added loss, unless they alone are surely worse than the whole event. Likewise, a row is never worse if the baseline stopped partway through it.
- Baseline events that aren't seen are counted, and get no row.
- The two traces may differ in pulse width and sample interval.
