# Notes
No question about the spec is open.

## Rules that must always hold
1. Events come in distance order.
2. An event matches at most one baseline event, and no baseline event is matched twice.
3. Events closer than the pulse can resolve are one row, which keeps all of their loss.
4. A trace that fades into noise is out of range, and is never called a break. The one exception is a fade that meets the rule on recoveries, which README.md gives. Its light is lost at its reflection, which is judged like any other end. That rule takes no end away.
5. A cut that's clear of the noise and of the known losses is a break, however strongly it reflects. Steep fiber never hides it, nor puts the break further from it than its distance error. That doesn't hold in a stretch that the baseline gave up, or if the cut's recovery could hide the old end.
6. A cable that still ends where it did is never broken, however noisy its baseline. If it hasn't changed at all, neither the cable nor any section or reflection is worse or better, and so long as its trace shows any fiber, no row is worse, better or new. That holds whatever the two pulses, noises, floors or saturation.
7. A splice that both traces show alike is never called new. A new bend that's clear of the noise is.
8. A joint near the end of a trace never costs the good fiber before it. A trace that stops on good fiber is read to where it stops, with its joints. Where it can't settle whether its last stretch is fiber or a flat floor, only that stretch is given up.
9. Every running loss is exactly the sum of the table's own figures: all sections up to its row, and all earlier rows. The total is the last row's.
10. Every distance counts from the far end of its own trace's launch cord, and none is negative. A fault in the cable is reported at the same distance, to within its error, whichever cord it's measured through.
11. The cord isn't part of the cable. Its joints get no rows and are never missing, and its loss is in no section, running loss or total, nor in the cable's added loss. Only rule 3 outranks this.
12. The daemon gets a whole table or an untouched one, and no trace can crash it.

## Other rules
These are the ones that neither SPEC.md nor README.md gives. README.md explains a pulse, a tail, an afterglow and a recovery.

### Finding events
- Both traces are evenly spaced levels. A run of one level at the end of one is padding, and is left out, if the trace rises to it or has already reached its floor. An offset floor that's too short to be surely flat doesn't count. A drop from good fiber straight to one constant level is a cut, though a padded buffer or a display that blanks looks the same.
- Events are measured apart if some steady fiber shows between them. That takes three or four pulses, and more after a strong reflection. The summary gives no warning of a pulse that's too long for the cable.
- A row is called a group if its shape shows more than one event. Events within about half a pulse, or a splice in a reflection's tail, can look like one, and the row is then a splice or a reflection with the loss of both. A slow receiver can make one splice look like a group.
- A splice is reported if it reaches the threshold and five times its error, so a noisy trace misses small ones. A threshold over 1 dB counts as 1 dB, and this threshold never changes a verdict. Settings with any threshold that isn't positive are refused.
- A reflection has to stand 0.1 dB above the backscatter. A weaker one is reported as a splice.
- Fiber that falls up to 5 dB per km, and 0.25 dB per pulse, faster than the rest is a section. Anything steeper is an event, if ordinary fiber follows it. So is a stretch of under 16 pulses, between ordinary fiber, that's half as steep again as the rest, since a run of splices looks like that.
- After the last ordinary fiber, steeper fiber is a section too. It has to be steady for two pulses, begin from 0.5 dB above to 10 dB below the fiber before it, and fall surely less than 0.7 times as fast as the receiver is seen to. Nothing is fiber that loses 4.5 dB in a pulse, or 1000 dB per km.
- A run of splices is measured against the plain fiber around it. If there's none, because the run begins at the launch, goes on to the end or fills the cable at under about 2.5 pulses apart, some or all of its loss is in the sections, or in the launch's or the end's dead zone. A slighter splice among them may then read as a gain.

### Where a trace stops
- An end has to fall 5 dB before the floor, which takes backscatter about 9 dB above the noise, or 7 dB above a clamp, and nothing after it may look like weak light. A lesser fall of 2 dB or more is reported as the `out_of_range` row's loss. If the trace stops on a level behind that fall, it's measured down to there.
- An end needs at least three pulses of noise after it, and a floor that's flat but jittery may need a few km. Until then the trace is out of range where the end is. So is one whose last stretch, after a loss of 2 dB or more, doesn't slope by five times its error. After a loss of 0.3 to 2 dB, that stretch is only given up if it looks flat.
- An end that holds the joints or the steep fiber just before it is placed at the first of them. If it's a break behind a steep section, its distance error is about a whole pulse.
- What follows a strong reflection or a heavy loss may be the receiver's light, if it's twice as steep as the fiber, has no joint and fades away. So may a few pulses of weak light behind a heavy loss that reflects. The trace is then out of range at that event, with all of the fall as its loss. But behind a spike that didn't saturate, and no heavy loss, it's fiber if it holds over a tenth of the spike's light and is surely gentler than the receiver's tail.
- A recovery's slope is that of its last steady part, as it reads, so one that's dim and hardly faster than 5 dB per km may be out of range. The tail behind the spike counts as the reflection's light. A reflection is clipped if it stays at the trace's highest level for its whole pulse and at least two samples, or within 0.1 dB of that for longer than its pulse.
- The other trace shows a recovery's fall if it reads fiber there that's steeper than 2.5 dB per km, whose slope is within a fifth or within the noise, and that's from 2 dB dimmer to 5 dB brighter. Behind a reflection that it has too, any such fiber will do that the light is never 1 dB dimmer than.
- An end's dead zone takes in its recovery until two pulses after that is down to 4.5 dB above the backscatter, and at most down to half power. With a slow tail, it takes in all of it down to half power. Any joints on the way to the reflection are part of that end, but the 5 dB count from just before the reflection.

### Judging the last row
verdict.stet has the order in which these apply.
- A break needs a baseline that surely shows light beyond it. One that never reaches its floor has to show a sure slope, or a step of 0.3 dB, beyond the cut, which it may not within a few hundred meters. Otherwise the cut is out of range, with a row that's new or worse.
- If all that the baseline shows beyond an end may be its receiver's light, that end is `uncompared_end`, and its row is neither new nor worse. It shows more if it has a joint, a reflection or a 5 dB end further on, or a slope that's surely too gentle.
- If a trace loses its light just as the baseline's sections do beyond that place, it's out of range, and that fall makes no row new or worse.
- Light that's lost within one or more baseline events, up to where their dead zones end, is judged against the sum of their losses. It's out of range, and not new, unless it falls 5 dB further than that. The rows before the fall don't count toward it, and it's never a break if the baseline may have stopped there too. But an end on steep fiber in such an event is a break, and is new.
- The last row is new if it and the baseline's last event both lose their light suddenly, it begins before that event by more than their two distance errors plus 0.02%, and the baseline shows only plain fiber where it begins. The baseline's other losses there may still explain it. If it isn't otherwise a break, the verdict is out of range, since a new crack before a sound end looks alike. A cut that's nearer to the old end, or at an old joint whose dead zone reaches it, is `same_end`.
- Fiber is plain there if the baseline has no joint within those errors, and the two traces part before its next one, by 0.1 dB and five times the noise.
- A last stretch that's out of range is new, unless it's worse, if the baseline shows plain fiber there and the later trace has lost 2 dB more, by four times the error. Where the baseline's fiber is flatter than the rest, or twice as steep, it only counts as far as that trace is trusted. No other fade is new, but for one at 0. The 20 pulses that make that one new are the later pulse's own length, even if the samples are too coarse to resolve it.

### Judging the other rows
- Events match if each is the other's nearest, and they're within their distance errors plus 0.02%, or one begins in the other's dead zone. The dead zone of the baseline's last event goes on until its trace is dark, unless what follows is a fast receiver's recovery, and a row's match says so. Baseline events that aren't seen are counted, and get no row.
- The two traces may differ in pulse width, sample interval and group index. All distances, and the baseline's cord, go by the later trace's index. The baseline's distance errors grow by the share that the two differ by, of both the distance and the longer cord.
- A row that's new has no match and no added loss, even if a baseline event is near.
- A splice with no match, at a place that the baseline reaches, is new only if its loss differs from what the baseline's trace shows there, by the smallest loss that's reported and by four times the error of that difference. Otherwise it's `same`, with no match and no added loss. A reflection or a group is judged the same way, and is also new if the baseline's trace surely lacks half of its reflection.
- Such a row is `not_compared` if its loss can't be measured in both traces. That's so within about two baseline pulses of the instrument, or one and a half of where the baseline stops, or in a run of like splices that the baseline's pulse blurs all the way from there.
- Both traces are measured across the same gap, on the same fiber to each side, with the shorter pulse blurred to match the longer. Splices of like size that the longer pulse can't separate are judged together, so an old one may be called new beside a new bend. The share of a loss that an offset floor hides is no difference.
- A difference takes five times its error, and not four, if it may be a swell of filtered noise. That's so if the fiber on both sides spans under 15 of the longer pulses, and under a third of the step shows between its two mean levels. So a very slight new bend may be `same` there.
- Only a loss makes a row worse or better, and it has to change by the threshold and by four times its error. A fall into the floor has an error of 0.5 dB. So a crack that loses nothing, within about three pulses of an old joint, is `same` or `regrouped`.
- At least half of such a change, or a clear part of it, has to show between the two traces themselves, or else the row has the change that they show. Where they can't be measured, as near the launch, a change of up to 0.1 dB for each km of the dead zone, and 0.2 dB more at a reflection, is `not_compared`. Nor is a row better there if steep fiber follows it.
- A trace that stops partway through a baseline event has seen only some of its loss. Its rows there are never better, and are `not_compared`, with no added loss, unless they alone are surely worse than the whole event. Likewise, a row is never worse if the baseline stopped partway through it, and never better than the place where the baseline merely faded or stopped.

### Judging wear
- Fiber is compared if it's plain in both traces for half of the longer pulse, and doesn't saturate either receiver. It's at least three of those pulses from the instrument and from any reflection, and one beyond their dead zones. A section with no such fiber isn't compared, and a joint before the first of it, or after the last, doesn't count in the cable. Whatever isn't compared has an amount of 0, and `compared_to_mm` is 0 if the cable isn't compared.
- No trace is trusted within 6.5 dB of its noise, or 7 dB of a flat floor, which may be a clamp or a stretch that was given up. One that shows no flat floor is taken to have an offset of at most 60 times its noise, and no brighter than where it stops, and isn't trusted within 3 dB of that. A larger offset that never shows can pass for a change. What an offset could hide counts in the error.
- What changes at a row never counts in a section. A loss that has gone, and so has no row, makes its section better, and a new one that has no row makes it worse. Wet fiber that's too short or steep to be a section is a row, and its loss counts there. An unchanged joint is no change, even if only one trace has a row for it.
- A matched row's reflection is compared if the two traces group the events there alike. That includes a cut at an old joint, and a repair that's matched with the old end. An old joint that now reflects, where the baseline surely would have shown that, is worse, and one that has surely stopped is better, both by 0. If neither reflects, or one trace couldn't have shown it, it's not compared.
- Two traces group the events differently if either's dead zone takes in another row of the other, or the place where that stops, or begins before its first fiber. So they do if it begins within a pulse and a half of a row that has no match.
- A reflectance has to change by four times its error, which includes what the joint's loss, an offset or a slow receiver could have done to it. So a weak spike, or one that's spread out, may be `same` though its amount is over the threshold.
- A spike may have saturated if it comes within 0.1 dB of its trace's highest level, and one whose pulse is shorter than a sample is treated alike. It's worse or better only if that holds however high it really was, and otherwise is not compared.
- The added loss ahead of the first fiber is only given if the cable is compared. It never counts in the total or a section, and counts in the cable's added loss only if neither trace has a cord. With a cord, it's what has been added at the instrument, with whatever the launch's dead zone or saturation hides in one trace alone.

### Launch cords
- A cord is checked against its own trace's group index, and is refused as a flaw of that trace.
- The connector at the cord's end has no section, its loss counts, and it's compared like any other joint. It's the event that begins within half a pulse or its own error of the cord's end, or whose dead zone takes that in.
- A joint in the cord's last three or four pulses is part of the row at 0, which has the loss of both, as does the total. Within half a pulse of the end, it passes for the connector, and a cut there is an end at 0.
- A connector in the launch's dead zone has no row, and the other trace's row for it is `not_compared`, or is counted as missing if that's the baseline. If either trace has a cord, any other joint in that dead zone is treated alike.
