# otdr
A library for C programs that locates faults along an optical fiber. It takes a reflectometer's trace and the cable's earlier one, and fills a table of splices, reflections and the fiber's end, with each one's distance, loss and change. It also adds up the cable's loss, and says whether the cable, a section or a reflection is wearing out. It does no input or output and keeps no state, so threads may call it at once.

## Try it
```sh
stet build --lib c otdr.stet -o dist/c
cc -O2 -Idist/c hosts/c/locate.c dist/c/otdr_rt.c dist/c/otdr_try.c dist/c/libotdr.a -pthread -lm -o dist/locate
dist/locate samples/cut.txt samples/baseline.txt
```
```text
      km  event        loss dB  refl dB  dB/km  since baseline
   3.103  splice          0.12        -  0.200  same
   6.504  reflection      0.45    -42.0  0.200  same
  10.201  group           0.70    -38.6  0.200  same
  14.002  splice          0.62        -  0.200  worse (+0.54 dB)
  16.403  splice          0.90        -  0.201  new
  18.733  end           >11.97        -  0.200  new
The fiber is BROKEN at 18.733 km.
The baseline reached 26.007 km.
The total loss is 6.55 dB.
The cable up to 18.733 km is worse (+1.44 dB).
```
The samples are simulated. samples/weak.txt is the sound cable in a noisy trace, which is out of range and not broken. To give each trace's launch cord, put `--cord MM` and `--baseline-cord MM` before the files. To ship the library, write `release` in place of `build`.

## Call it
```c
#include "otdr.h"

otdr_Trace trace = {
  .levels_db = {levels, count},  // doubles, in one-way dB
  .sample_interval_ns = 200,
  .pulse_width_ns = 1000,
  .group_index = 1.468,
  .cord_mm = 1000000,  // or 0 for no launch cord
};
otdr_TraceOrNone baseline = {.is_some = true, .value = earlier};  // or {0} for none
otdr_Settings settings = otdr_default_settings();
otdr_Row rows[256] = {0};  // The table has to be zeroed, or hold earlier rows.

otdr_SummaryOrProblem result = otdr_locate(&trace, baseline, &settings, (otdr_MutableRowSlice){rows, 256});
if (result.kind == otdr_SummaryOrProblem_ok && result.ok.verdict == otdr_Verdict_broken) {
  open_ticket(rows[result.ok.row_count - 1].event.distance_mm);
}
```
Pass only the samples that were recorded, and not a whole buffer. Distances are in millimeters and losses in thousandths of a dB. The generated otdr.h describes each field. There's nothing to free. `otdr_locate` aborts if memory runs out or the table holds garbage, so a daemon should use `otdr_try_locate`, as hosts/c/locate.c does.

The last row is where the trace stops, and the verdict says why.

| Verdict | Meaning |
|-|-|
| `broken` | The fiber ends abruptly, or at a reflection that only the receiver's recovery follows, where the baseline showed more of it |
| `same_end` | It ends where it did |
| `longer` | It goes on past the baseline's end |
| `uncompared_end` | It ends, and no baseline reaches far enough to say whether it should, or all that the baseline shows beyond may be its receiver's tail |
| `out_of_range` | The trace fades or stops before any end, or loses its light in a way that leaves doubt, as at a loss that the baseline knew or just short of the old end. If the last row is `new` or `worse`, look at it: it may be a cut |

**A repair that changes the cable's length needs a new baseline.** Every joint beyond it moves, so each is new and its old place is missing. With 40 m cut out, a sound cable is `broken` at its own end, and with slack let in it's `longer`.

**A cable that's called the same is only so where it was compared.** That stops at `compared_to_mm`, and begins at the first plain fiber that both traces show, which the summary doesn't give. So look at `compared_to_mm`, the total loss and the rows that are `not_compared` too.

A trace that shows none of the cable's fiber has one row, out of range at 0. That row is `new` if the baseline reached at least 20 of this trace's pulse lengths. It may be a cut near the instrument or in the cord, or a pulse that's far too weak, and all need looking at. This is the one exception to the rule that an unchanged cable has no new row.

A trace that stops on good fiber is read to where it stops, with its joints. Only a last stretch is given up, back to the joint that begins it, if it's too short to settle whether it's fiber or a flat floor:

| The last stretch follows | It may be given up if it's shorter than |
|-|-|
| Any joint | Two pulse lengths, or more after a reflection. Joints that are closer than that go together |
| A loss of 2 dB or more | What it takes to show the fiber's slope at five times its error. At 0.2 dB per km, eight samples to a pulse and 13 dB above the noise, that's about 80 m at 30 ns, 300 m at 300 ns, 700 m at 1000 ns and 3.5 km at 10,000 ns. At 8 dB above the noise it's two to four times as much |
| A loss of 0.3 to 2 dB | The same, but only if it also happens to look flat, which is rare |

Two traces of a million samples take under a second, or a little over with 20,000 connectors. NOTES.md has the thresholds, and what a trace can't show.

## Steep fiber, tails and floors
Wet or lossy fiber is read to its end, and a cut in it is a break. That takes three or four pulse lengths of it, and a receiver that's seen to fall much faster than the fiber does. Behind less of it, a break is placed where the steep fiber begins, and **its `distance_error_mm` reaches the cut**, so it may be several pulses.

A last stretch can't always be told from a receiver's tail or a floor. Three rules then decide.

**A fast fade behind a strong reflection is the receiver's recovery.** That's so if all of this is:
- It fades away at more than 5 dB per km, with no joint, reflection or end in it.
- It holds under a hundredth of the reflection's light, or the reflection is clipped by saturation.
- The cable's other trace shows no fiber that falls the same way there.

The light is then lost at that reflection, which is judged like any other end. So it still has to fall 5 dB, and known losses still explain it. The rule has two limits:
- **A slower recovery may still be out of range.** That's one with a time constant of over about 430 m. So is one that the trace stops in, so let a trace cover a few km beyond the cable.
- **New damage that steep, beginning right at such a reflection, passes for a cut.** With no baseline that sees through it, old damage passes for the cable's end.

**A last stretch that has surely lost 2 dB more is flagged.** It may still be given up as out of range, and is no break. But a row or a section there is new or worse, within these limits:
- The baseline has to show plain fiber there, which can't be a tail of its own. So the rule doesn't hold beyond the baseline's reach, or inside one of its events.
- The 2 dB have to be lost before the later trace reaches its floor, and be four times their error. So wet fiber in a trace's last 2 or 3 dB above its floor looks like a weaker trace, and flags nothing.
- Where the baseline's fiber is flatter than the rest, or twice as steep, it only counts as far as that trace is trusted. See "Where the comparison stops".

**An end isn't a break if the baseline may show only a tail beyond it.** It's `uncompared_end`, and its row is neither new nor worse. The baseline shows more than a tail if it has a joint, a reflection or a 5 dB end further on, or a slope that's surely too gentle for one. So:
- A real cut isn't flagged within about two pulses of where the baseline faded or stopped. That's about six if the baseline is very noisy, and up to ten if its receiver is slow.
- Nor is a cut that reflects, within two pulses of the old end, if the baseline's tail lasts about half a pulse or more.
- Nor is a cut in a stretch that the baseline gave up, such as lossy fiber with no joint behind a reflection that saturated. Retake a baseline that's out of range, or ends, short of the cable's end.
- A tail that's less than twice as steep as the fiber passes for fiber, and can still make a false break. At 0.2 dB per km, that's a time constant of over about 4 km.

## Launch cords
Give each trace its cord's length in `cord_mm`. The two may differ. Every distance then counts from the cord's far end, and the cord's own joints and loss are left out. The connector there is the cable's first row, at 0, and has no section. A length that's negative, or reaches the last sample, is refused as `bad_cord`.

**How exactly the length has to be known.** Know it to within a third of the pulse's length, which is about 1 m for each 30 ns. That's the length of its fiber as the instrument reads it, and not of its jacket. To measure it, give no cord, and take the distance of the connector's row with a short pulse.

| The length is off by | At 300 ns | Result |
|-|-|-|
| Up to a third of a pulse | 10 m | Every distance is off by as much, but for the connector's. Rows and comparisons are nearly always as they should be. Against a baseline with a far shorter pulse, 1 in 200 noisy retests has a new last row |
| Over about half a pulse, too long | 15 m | The connector is `not_compared`, and doesn't count in the cable's added loss. Beyond its dead zone, at about 50 m, it's taken for the cord's and has no row |
| Over about half a pulse, too short | 15 m | The connector's row isn't at 0, and the last of the cord counts as cable |
| About a pulse, between the two traces | 30 m | Joints stop lining up, so they may be new or missing, and a sound cable may be called broken or longer |

**How long a cord has to be.** The connector has a row if the cord is about three pulse lengths, and counts in the cable's added loss if both cords are about five of the longer pulse. That's 150 m at 300 ns, if the receiver's tail (its time constant) is a tenth of a pulse. With a tail of 0.2 pulses that cord leaves the connector out of the cable's added loss, and with 0.5 it has no row. With 2, even 300 m is too short. A shorter cord still moves every distance. A connector that only one trace shows is `not_compared`, or missing if that's the baseline.

**A cord's last three pulse lengths.** A joint there can't be measured apart from the connector, so the row at 0 and the total have its loss. That row is then `not_compared`, unless the joint is within half a pulse, where it passes for the connector. A cut in the cord is out of range at 0. One within half a pulse of its end, or an unplugged cable, is a break at 0. So is a cut in the connector's dead zone, which is about 80 m at 300 ns, and that break's error may not reach it.

## A cable that's wearing out
Each row's `running_loss_mdb` is the loss up to where it begins, and the summary's `total_loss_mdb` is the last row's. Those need no baseline. The comparisons need one with the same group index. Each has a `trend`, which is `same`, `worse`, `better` or `not_compared`, and an amount, `added_mdb`.

| Comparison | What has been added | Threshold |
|-|-|-|
| `summary.cable` | Loss from the first fiber that both traces show to `compared_to_mm`, joints included | `min_cable_change_mdb`, 0.5 dB |
| `row.section` | Loss in the section that leads to the row, as far as the cable is compared | `min_change_mdb`, 0.1 dB |
| `row.reflection` | Reflectance, at a matched row. It's worse or better by 0 if the joint has started or stopped reflecting | `min_reflectance_change_mdb`, 5 dB |

If both traces have the same reference level, set `has_same_reference`. With equal pulse widths, `launch_added_loss_mdb` then gives the added loss ahead of the first fiber, as from a dirty connector, and the cable's includes it. If either trace has a cord, the cable's doesn't, since it may be the cord's own. It's then the change at the instrument, with whatever the launch's dead zone or saturation hides in one trace alone.

**Which fiber is compared.** It has to be plain in both traces for half of the longer pulse. It's at least three of those pulses from the instrument and from any reflection, and one beyond their dead zones. Bright fiber that saturates either receiver is left out. A section with no such fiber isn't compared, and a joint before the first of it, or after the last, doesn't count in the cable. The last plain fiber of two cords is only used to measure the connector.

**Where the comparison stops.** That's at the earlier of the two last rows, or where either trace first comes too near to its floor:
- No trace is trusted within 6.5 dB of its noise, as its last stretch shows that.
- Nor is one within 7 dB of a flat floor, which may be an offset that hides loss. A clamp counts, and so does a last stretch that was given up because it might be such a floor.
- A trace that shows no flat floor is taken to have an offset of at most 60 times its noise, and no brighter than where it stops. It isn't trusted within 3 dB of that. A larger offset that never shows can pass for a change.

What an offset could hide counts in the error, so near there it takes a larger change to be worse or better.

**Saturation.** A spike may have saturated the receiver if it comes within 0.1 dB of its trace's highest level. Its reflectance is then only the least that it could be. So a trace's highest spike is never `same`, even if it didn't saturate, and a strong end that's the highest in both traces is never compared. The rule misses a receiver that compresses spikes gradually, or clips them at different levels. A spike whose pulse is shorter than a sample is treated in the same way.

## How it works
| Step | Files |
|-|-|
| Check the trace, and find its noise floor, its noise and its usual slope | trace, padding, floor, noise |
| Cut it into steadily falling sections, and fit a line to each | fitting, sections, line |
| Say what lies between two sections, and measure it | shape, reading, event |
| Read any steep fiber that it ends in, and tell that from the receiver's tail | steep, receiver |
| Tell an end from a fade, and find the receiver's recovery from a strong one | ending, recovery |
| Leave out the launch cord | cord |
| Compare it with the baseline | matching, steps, evidence, comparison, verdict |
| Add up its loss, and compare the cable, the sections and the reflections | attenuation, spikes, wear |

## What's proved
The proofs are about what's done with events and measurements. **That those are read rightly from the samples is only tested**, and so is the size of every error. So it isn't proved that a real cut or real wear is reported.

### For every call of `locate`
**The call**
- It ends, no index is out of range and no integer overflows. How long it takes is only tested. A few internal assumptions, such as that a window isn't empty, are checked at run time. If one failed, `otdr_locate` would abort, and `otdr_try_locate` would return `otdr_PANICKED`.
- A failed call leaves the table untouched, and a successful one touches only the rows that it counts.
- It fails if a cord is negative or reaches its trace's last sample, or if the threshold for the cable or for a reflectance isn't positive.

**The table**
- Rows come in distance order, and no distance is negative. Only the last row is an end or out of range.
- No two rows are closer than the summary's resolution. To within a millimeter, that's the pulse's length or up to a sample more, and never under four samples.
- A row matches at most one baseline event, and no two rows match the same one. A match passes the library's own test of nearness. That test allows for both distance errors, so it sets no limit in meters.
- Every running loss is exactly the sum of the table's own figures, and the total is the last row's.

**Breaks**
- The verdict is `broken` only if the last row is an end, and the baseline reached past that row's dead zone and its distance error.
- If the last row is out of range, so is the verdict.
- A trace is never broken against itself with the same cord, even if the two were given different group indexes.
- If the last row is at 0, and the baseline reached 20 times the resolution, that row is new.

**Changes**
- With no baseline, nothing is compared. If the group indexes differ, the cable, its sections and its reflections aren't.
- A row, a section or the cable is only worse or better by at least its threshold. So is a reflection, unless its amount is 0.
- A reflection is only compared if its row has a match. A cable, section or reflection that isn't compared has no amount.
- The cable's comparison never goes beyond either trace's last row, and no section is compared that begins beyond it. How much of the cable it covers, if any, is only tested.
- The loss ahead of the first fiber is given exactly when `has_same_reference` is set, the pulse widths are equal and the cable is compared.

### For single steps
Handing each step the right events and measurements is only tested.

**Checking the input**
- A trace of at least 16 pulses and 32 samples, with the settings and levels of a real instrument, passes the checks. So does any cord that ends before the last sample. The trace may still be refused later as `not_a_fiber`.

**Reading a recovery.** If a trace has an end when it's read with no recovery, it has one when it's read with it. Whether there is a recovery, and what the other trace shows of it, is only tested.

**Leaving out the cord.** A trace is first read whole, so a cord can change which events are found in the cable. These rules are about the events that were found.
- A cord of 0 changes none of them.
- With any other cord, an event that begins at least the resolution into the cable keeps its row and its loss, and moves by exactly the cord's length.
- Of the events that begin in the cord, at most one is chosen for the cable. Keeping the connector, and keeping the cord's loss out of the sections and the total, are only tested.

**Grouping and matching**
- Events that overlap become one, which covers them and has the sum of their losses. Others stay apart.
- No baseline event begins nearer to a row than its match does.
- An event at exactly its old distance is matched, unless it's a last row that's new. Matching one that the noise has moved is only tested.

**Judging a row.** A row's loss is also measured directly, between the two traces, where that's possible.
- If it was, the row is worse only if that shows more loss, and better only if it shows less. That a matched row is called worse when its loss has grown is only tested.
- A row is `same` only if it has a match, or was measured directly.
- A splice, reflection or group is new only if the direct measurement reaches `min_loss_mdb` (at most 1 dB), or the baseline's trace lacks its reflection.
- It's always new if the baseline's trace lacks its reflection or its loss has clearly grown, so long as the baseline reaches it and has no event near.
- If a trace stops partway through a baseline event, the row that matches that event is never better, and has no added loss unless it's worse.
- A row is never worse if the baseline stops before that row is over. It's never better if its match is the place where the baseline faded.

**Judging the last row.** Whether light may be a floor or a tail, is on steep fiber, falls as the baseline's does or has lost 2 dB more is found from the samples, and that's only tested. These rules are about what follows from it.
- An end that's within the distance errors of the baseline's end is `same_end`.
- An end is never `broken` if all that the baseline shows beyond it may be its floor or a tail. Where that's a tail, the last row isn't new or worse either, unless it's at 0 or has lost 2 dB more.
- Otherwise, an end on steep fiber inside a baseline event is `broken` and new, if the baseline stops well beyond.
- Any other light that falls just as the baseline's does is never `broken`.
- Those cases aside, an end is always `broken` if it falls 5 dB further than the sum of the baseline's losses around it, and the baseline stops well beyond.
- A last row at 0 is new if the baseline reached 20 pulse lengths. One that's out of range and has lost 2 dB more is new or worse. No other fade is ever new.
- A sudden loss of light is *early* if it begins on plain fiber, before the baseline's own, by more than their distance errors plus 0.02%. An early loss is new, and is `broken` or out of range, unless the baseline may show only a tail beyond it. If the baseline has other events around it, that's only proved when it falls 5 dB further than they do.
- Light that's lost within a baseline event isn't `broken` or new, unless it falls 5 dB further than that event's loss, or ends on steep fiber. It may still be new if it's at 0, if it has lost 2 dB more, or if it's early and that event is the baseline's last.

**Judging wear**
- A measured change in the cable or a section is worse or better exactly when it reaches its threshold and four times its error.
- So is a change in a reflectance, when it reaches its threshold and the two spikes' margins of error. But a spike that may have saturated is never `same`, and never counts as the lower of the two.
- Adding the running losses and the wear changes nothing else in a row.

## What's only tested
All of the signal processing: finding sections and events, their kinds, distances, losses and reflectances, and measuring one trace against the other. So these rules are only tested, since they need the traces to be read rightly:
- A run of close splices keeps its loss, and a real change is reported.
- An unchanged cable isn't broken, and has no row that's worse, better or new, whatever the two pulses, so long as its trace shows any fiber.
- An unchanged cable isn't worse or better, and nor are its sections or reflections, whatever the two pulses, noises, floors or saturation. Real wear is reported, by its amount, and what changes at a row is in no section.
- A joint near the end of a trace doesn't cost the good fiber before it, and a cut near the instrument or the old end is flagged.
- A fault is at the same distance through any cord, the connector is at 0, and a cord's loss is in no section, total or comparison. With no cords, the comparisons are as they were before there were any.
- A cut behind steep fiber is a break, to within its distance error, and a heavy bend in a trace's last pulses has its loss.
- A weaker trace flags nothing, and a noisy baseline makes no break.
- A cut is a break however strongly it reflects, if the receiver's recovery meets the rule.
- Any other fade isn't a break, and the threshold for splices doesn't change a verdict.

The tests use simulated cables, with random joints, pulses and noise, five ways of showing the noise floor, slow receivers and padded buffers. They also try wild levels that no fiber gives. The C tests cover the table's memory, threads and the largest traces. **No trace from a real instrument has been tried.**

## Known limits
These break the rules above, or may surprise a caller. A tail is the receiver's time constant, in pulse lengths.

**A change that's missed**
- A faint reflection with no loss at all can get a distance error of many km. The cable beyond it is then `not_compared`, or even `same`, and a new bend near it may be `worse` and not `new`.
- A cord's connector that showed a slight gain and a faint reflection may be `not_compared`, however much it loses later.
- Whenever a cord's connector can't be compared, its added loss flags nothing and the cable is `same`. That's so with a cord that's short, saturates the receiver, has a joint near its end or is given too long.
- A very heavy bend near the instrument may get no row, such as 9 dB at 35 m on a short cable with many connectors.
- A new loss in fiber that saturates the receiver shows nowhere, unless `has_same_reference` is set.
- A short, noisy trace that stops on good fiber may hardly be compared. One of 4 km missed 2.7 dB of wet fiber, which only its total showed.
- A cut is out of range, and new, if its recovery could hide the old end. That takes one that's still 4.5 dB above the backscatter two pulses before there.
- A cut cord flags no row if the cable is under 20 pulse lengths.

**A false alarm**
- With a tail of 2 pulses or more, and two different pulses, an unchanged cable or section is often worse or better, by up to 1.6 dB with a tail of 10. Retest with the baseline's pulse.
- A strong connector partway along the cable is often flagged if the two receivers recover from it differently. Retest with the baseline's instrument.
- An unchanged connector is `new` if the baseline's receiver was saturated there.
- A heavy bend can be a break, if it buries the rest of the trace or comes in its last pulses. One of 8 dB there is, about one time in six.
- Cords that are given wrongly can make a sound cable `broken`. See "Launch cords".
- An echo is taken for an event, so through another cord it's a new row and a missing one.

**A wrong figure**
- A long pulse may place a weak connector too late to match it. If its loss has changed, it's then `new`, and not `worse` or `better`. That's about 1 in 4,000 changed joints, with one pulse ten times the other.
- A new fault just before a connector can make its reflection `better`. With a long pulse, wet fiber just behind one can make its row `better`.
- A cord's connector that hardly reflects may have its row up to a pulse from 0, which is more than its error. That's about 4 in 1,000 connectors.
- A break may be up to a pulse further than its error from a cut, if under a pulse and a half of steep fiber, or a joint, comes just before it.
- Levels that are rounded to 0.05 dB give dozens of false rows. Rounding to 0.01 dB does no harm.

Larger runs of simulated cables show how often the rules fall short, so `stet test --for` may meet a case:

| Cables | Result |
|-|-|
| Splices of 0.05 to 0.25 dB, three pulses apart all the way | The rows have 99% of their loss, or 85% in a noisy trace |
| The same, two pulses apart | 10 to 80%, and the rest is in the sections. Any closer, most of it is. With dozens of them under two pulses apart, the total can rarely be 1 dB short |
| Unchanged, with one pulse ten times the other and joints from 1.2 long pulses apart | 2 in 30,000 have a row that's worse, better or new |
| The same with any receiver, filter and floor | About 2 in 1,000 |
| Unchanged, with a splitter among other joints, or with any receiver and one pulse | 1 to 5 in 10,000 are called broken |
| Unchanged, with an offset floor in the baseline that's within 7 dB of the far fiber | About 1 in 1,000 is called broken, and 2 in 100 if the offset is 6 dB above it. From the fiber's level up, rows are often falsely worse or new |
| Unchanged, with a baseline whose noise is near the far fiber, and whose tail is up to 3 pulses | Up to 1 in 1,000 is called broken. With tails of up to 30 pulses, which can be many km, 3 in 100 are |
| Cut behind four pulses or more of steep fiber, which loses up to 3 dB in a pulse | About 1 in 1,000 is misplaced or out of range. If the baseline was steep there too, up to 1 in 100 is `uncompared_end`, since the baseline gave that fiber up |
| Steep to the end in the same way, and not cut | 4 in 1,000 are called broken, where the fiber loses about 2 dB or more in a pulse. 2 in 1,000 flag nothing |
| Steep and unchanged, with a weaker trace or another pulse | 1 or 2 in 100 have a row that's worse, better or new |
| Cut, reflecting at -45 to -5 dB, with a slow share of up to 0.008 that recovers at 5.3 to 100 dB per km | 1 or 2 in 1,000 are out of range, where the recovery is just at one of the rule's limits, or its noise passes for a joint. 2 in 100 are if there are under four samples to a pulse, since a clipped spike may then be one sample |
| The same, in steep fiber that the baseline shows too | 2 in 100 aren't breaks, mostly since that fiber falls as the recovery does |
| New steep fiber behind a strong reflection, with a joint or an end in it | 1 or 2 in 100 are called broken at the reflection, where the joint is slight or the end is within about 2 dB of the floor |
| A new heavy loss at a strong reflection, which leaves lossy fiber just at the floor | About 1 in 1,000 passes for a recovery, and is called broken |
| Unchanged, with a splitter or steep fiber right behind a strong reflection, and another receiver | Up to 4 in 1,000 pass for a recovery, and are called broken |
| Cut, with a receiver whose tail lasts 1 to 20 pulses, and that doesn't saturate | A third to two thirds are out of range, and all are if it lasts 30. Nearly all have a row that's new or worse |
| Cut within ten pulses of the instrument, with a tail of 3 pulses or more, or a slow one behind it | The tail may pass for fiber that fades, and then no row is flagged. That's 1 in 6 to 3 in 4 of them, and only the lost reach shows it |
| Stopping on good fiber, 8 to 22 dB above the noise, with gains near the end | 1 to 3 in 10,000 still pass for a flat floor, which costs the last 2 dB of fiber. They're short or noisy traces, often with several slight gains |
| Stopping within about 8 pulses behind joints that lose 5 dB or more in all | The fiber there may pass for noise, and the joints for an end |
| Unchanged, with joints in the last five pulses before the end | Up to 6 in 10,000 have a row that's worse, better or new. With a tail of up to 10 pulses, 7 in 100 do, and 2 in 1,000 are called broken |
| Unchanged, with any two pulses, noises, floors and saturation, and tails of up to 0.22 pulses | About 1 in 100,000 has a cable, section or reflection that's worse or better, and 3 do if the threshold for a reflectance is 2 dB. Most are traces that were themselves misread. With under three samples to a pulse, it's about 8 |
| The same, through any two cords | About 3 in 100,000 |
| The same cables and instruments, with or without cords | 2 or 3 in 100 have a row that's worse, better or new, and about 4 in 10,000 are called broken |
| Such cables with two pulses, and tails of 0.1 to 20 pulses | 3 in 10 have a cable, section or reflection that's worse or better, and 1 in 6 more have such a row, or a new one. 3 in 1,000 are called broken |
| One joint that's new or has changed, with a receiver whose tail is up to 4 of the shorter pulses | 5 in 10,000 also have a section that's worse or better, by up to 0.3 dB. With a fast receiver, 1 or 2 in 100,000 do |
