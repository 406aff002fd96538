# otdr
This is a library for C programs that locates faults along an optical fiber. A reflectometer (OTDR) sends a pulse of light into the fiber, and records a *trace* of what scatters back. You give the library that trace, and an earlier one of the same cable, which is called the *baseline*. It fills a table of the cable's splices, reflections and end, with each one's distance, loss and change. It also says whether the cable is broken, how much it loses in all, and whether it's wearing out.

The library is written in Stet. It does no input or output and keeps no state, so threads may call it at once. Two traces of a million samples take about a second at most.

## Run it
These commands build the library and a small caller, and compare a cut cable with its baseline. Run them in this folder.
```sh
stet build --lib c otdr.stet -o dist/c
cc -O2 -Idist/c hosts/c/locate.c dist/c/otdr_rt.c dist/c/otdr_try.c dist/c/libotdr.a -pthread -lm -o dist/locate
dist/locate samples/cut.txt samples/baseline.txt
```
```text
      km  event        loss dB  refl dB  dB/km  since baseline
   3.103  splice          0.12        -  0.200  same
   6.504  reflection      0.45    -42.0  0.200  same
  10.201  group           0.70    -38.6  0.200  same
  14.002  splice          0.62        -  0.200  worse (+0.54 dB)
  16.403  splice          0.90        -  0.201  new
  18.733  end           >11.97        -  0.200  new
The fiber is BROKEN at 18.733 km.
The baseline reached 26.007 km.
The total loss is 6.55 dB.
The cable up to 18.733 km is worse (+1.44 dB).
```
The samples are simulated. Try samples/weak.txt too, which is the sound cable in a noisy trace, and so is out of range and not broken. If the traces were taken through launch cords, put `--cord MM` and `--baseline-cord MM` before the files. To ship the library, write `release` in place of `build`.

## Call it
One function, `otdr_locate`, does the whole job. Save this program as dist/example.c.
```c
#include <stdio.h>
#include "otdr.h"

// Makes up a trace with a sample every 20 m. Its fiber loses 0.2 dB per km, and ends at sample `end`.
static otdr_Trace record(double levels[2000], int end) {
  for (int i = 0; i < 2000; i++) levels[i] = i < end ? -0.004 * i : -30;
  return (otdr_Trace){
    .levels_db = {levels, 2000},  // These are in one-way dB, as instruments display them.
    .sample_interval_ns = 195.87,
    .pulse_width_ns = 1000,
    .group_index = 1.468,
    .cord_mm = 0,  // This is the length of any launch cord.
  };
}

int main(void) {
  double today[2000], earlier[2000];
  otdr_Trace trace = record(today, 900);
  otdr_TraceOrNone baseline = {.is_some = true, .value = record(earlier, 1500)};  // Use {0} for none.
  otdr_Settings settings = otdr_default_settings();
  otdr_Row rows[256] = {0};  // The table has to be zeroed, or hold earlier rows.

  otdr_SummaryOrProblem result = otdr_locate(&trace, baseline, &settings, (otdr_MutableRowSlice){rows, 256});
  if (result.kind != otdr_SummaryOrProblem_ok) return 1;
  if (result.ok.verdict == otdr_Verdict_broken) {
    printf("The cable is cut at %.0f km.\n", rows[result.ok.row_count - 1].event.distance_mm / 1e6);
  }
}
```
```sh
cc -Idist/c dist/example.c dist/c/libotdr.a -pthread -lm -o dist/example
dist/example
```
```text
The cable is cut at 18 km.
```
Distances are in millimeters, and losses are in thousandths of a dB. The generated dist/c/otdr.h describes each field, and there's nothing to free. Pass only the samples that were recorded, and not a whole buffer. `otdr_locate` aborts if memory runs out or the table holds garbage, so a daemon should use `otdr_try_locate`, as hosts/c/locate.c does.

The last row is where the trace stops, and the summary's verdict says why.

| Verdict | Meaning |
|-|-|
| `broken` | The fiber ends abruptly, where the baseline showed more of it. |
| `same_end` | It ends where it did. |
| `longer` | It goes on past the baseline's end. |
| `uncompared_end` | It ends, and no baseline surely shows enough fiber to say whether it should. |
| `out_of_range` | The trace fades or stops before any end, or loses its light in a way that leaves doubt. If the last row is `new` or `worse`, look at it, since it may be a cut. |

Each row's `change` says how its loss compares with the baseline's. Its `running_loss_mdb` is the loss up to where it begins, and the summary's `total_loss_mdb` is the last row's. Three more comparisons show wear. Each has an amount, and a trend that's `same`, `worse`, `better` or `not_compared`.

| Comparison | What has been added | Default threshold |
|-|-|-|
| `summary.cable` | The loss from the first fiber that both traces show to `compared_to_mm`, joints included | 0.5 dB |
| `row.section` | The loss in the fiber that leads to the row | 0.1 dB |
| `row.reflection` | The reflectance of a row that has a match | 5 dB |

If both traces have the same reference level and pulse width, set `has_same_reference`. The summary then also gives the loss that has been added ahead of the first fiber, as by a dirty connector.

## What's proved, and what's only tested
The proofs are about what the library does with the events that it finds. **That it finds them rightly in the samples is only tested**, and so is the size of every error. So it isn't proved that a real cut or real wear is reported. The tests use simulated cables and instruments, and **no trace from a real instrument has been tried.**

These are proved for every call:
- The call ends, no index is out of range and no integer overflows. A few internal assumptions are checked at run time. If one failed, `otdr_locate` would abort, and `otdr_try_locate` would return `otdr_PANICKED`.
- A failed call leaves the table untouched, and a successful one touches only the rows that it counts. The call fails if a cord is negative or reaches its trace's last sample, or if the threshold for the cable or for a reflectance isn't positive.
- Rows come in distance order, and no distance is negative. No two rows are closer than the summary's resolution, which is the pulse's length or up to a sample more, and at least four samples. Only the last row is an end or out of range.
- A row matches at most one baseline event, and no two rows match the same one. A match passes the library's own test of nearness, which allows for both distance errors and so sets no limit in meters.
- Every running loss is exactly the sum of the table's own figures, and the total is the last row's.
- The verdict is `broken` only if the last row is an end, and the baseline reached past that row's dead zone and its distance error. If the last row is out of range, so is the verdict. A trace is never broken against itself with the same cord.
- If the last row is at 0, and the baseline reached 20 times the resolution, that row is new.
- A row, a section or the cable is only worse or better by at least its threshold. So is a reflection, unless its amount is 0.
- With no baseline, nothing is compared. If the group indexes differ, the cable, its sections and its reflections aren't. The cable's comparison never goes beyond either trace's last row.

These are proved for single steps. Handing each step the right measurements is only tested.
- A trace of at least 16 pulses and 32 samples, with a real instrument's settings and levels, passes the checks on input. It may still be refused later as `not_a_fiber`.
- Events that overlap become one, which covers them and has the sum of their losses. Others stay apart.
- An event that's at least the resolution beyond a cord keeps its row and its loss, and moves by exactly the cord's length.
- No baseline event begins nearer to a row than its match does. An event at exactly its old distance is matched, unless it's a last row that's new.
- If a row's loss was also measured directly between the two traces, it's only worse if that shows more loss, and only better if it shows less. A splice, reflection or group is only new if that measurement reaches the threshold, or the baseline lacks its reflection.
- An end within the distance errors of the baseline's end is `same_end`. An end that falls 5 dB further than the baseline's losses around it is `broken`, if the baseline stops well beyond. The exceptions are where the baseline was found to fall alike, or to show only what may be its floor or its receiver's own light.
- A measured change in the cable or a section is worse or better exactly when it reaches its threshold and four times its error.

`stet prove --list-claims` lists every claim, with the finer rules on the last row and on reflections. That the rule on recoveries, which is given below, takes no end away is checked on every call.

These are only tested, since they need the traces to be read rightly. The next section says where they fall short.
- Events are found with the right kind, distance, loss and reflectance, and real changes are reported by their amounts.
- A cut that's clear of the noise is a break at its own distance, even behind steep fiber or with a strong reflection. A fade isn't one.
- An unchanged cable raises no alarm, whatever the two pulses, noises, floors or saturation.
- A joint near the end of a trace doesn't cost the good fiber before it.
- A fault is at the same distance through any cord, and the cord's own loss is left out.

## Limits
The rates here come from large runs of simulated cables. A *pulse* is the pulse's length in the fiber, which is about 30 m at 300 ns. NOTES.md has the finer thresholds.

### When to retake a baseline
- **A repair that changes the cable's length needs a new baseline.** Every joint beyond it moves, so each is new and its old place is missing. A sound cable that's shorter is `broken` at its own end, and one with slack let in is `longer`.
- **Retake a baseline that's out of range, or ends, short of the cable's end.** A cut in a stretch that it gave up is `uncompared_end`, and flags nothing. So is a cut within about two pulses of where it faded or stopped. That's six pulses if it's very noisy, and up to ten if its receiver is slow.

### Cuts and ends
- A cut within about seven pulses of the instrument leaves no fiber to be seen. The trace then has one row, out of range at 0, which is `new` if the baseline reached 20 pulses. A pulse that's far too weak looks the same.
- A heavy bend can be a break, if it buries the rest of the trace or comes in its last eight pulses or so. One of 8 dB there is, about one time in six.
- A trace that stops soon after a joint may give up its last stretch, which could be a flat floor. After any joint, that's two pulses or more. After a loss of 2 dB, and 13 dB above the noise, it's about 80 m at 30 ns, 300 m at 300 ns, 700 m at 1000 ns and 3.5 km at 10,000 ns. At 8 dB above the noise, it's two to four times as much. 1 to 3 in 10,000 traces that stop just after slight gains still lose their last 2 dB of fiber.
- It takes three or four pulses of wet or steep fiber to read it. Behind less, a break is placed where that fiber begins, and **its `distance_error_mm` reaches the cut**. The error may fall a pulse short if under a pulse and a half of steep fiber, or a joint, comes just before the cut.
- About 1 in 1,000 cuts behind more steep fiber is misplaced or out of range, and up to 1 in 100 is `uncompared_end` if the baseline was steep there too. Uncut fiber that loses 2 dB or more in a pulse can be called broken, as 4 in 1,000 steep cables were. Wet fiber flags nothing if it loses under 2 dB before the trace reaches its floor.

### The receiver's own light
A receiver goes on showing light after the fiber's has gone, which can look just like steep fiber. Its *tail* is the time constant with which it follows any fall, and is usually about a tenth of a pulse. Its *afterglow* is a small share of the light that comes out far more slowly. A fade that may be either of those is given up as out of range, unless it's a *recovery*.

**The rule on recoveries.** The light behind a reflection is a recovery if all of this is so:
- It fades away at more than 5 dB per km, with no joint, reflection or end in it.
- It holds under a hundredth of the reflection's light, or the reflection is clipped by saturation.
- The cable's other trace, whether that's the earlier or the later, shows no fiber that falls the same way there.

The light is then lost at that reflection, so a cut is a break however strongly it reflects. The rule has these limits:
- A cut is out of range if its afterglow has a time constant of over about 430 m, or if the trace stops in it. So let a trace cover a few km beyond the cable. 1 or 2 in 1,000 other cuts are out of range too. That's 2 in 100 with under four samples to a pulse, or in steep fiber that the baseline shows.
- A cut whose recovery could hide the old end is out of range, and its row is new. That takes a recovery that's still 4.5 dB above the backscatter two pulses before there.
- New damage that's as steep, and begins right at such a reflection, passes for a cut. So it does 1 or 2 times in 100 if it holds a slight joint, or ends near the floor, and about once in 1,000 if a new heavy loss leaves lossy fiber just at the floor. With no baseline that sees through it, old damage passes for the cable's end.

**Retest with the baseline's instrument and pulse,** above all if the receiver is slow.
- If two receivers have different afterglows, a strong connector is often flagged. Up to 4 in 1,000 sound cables are then called broken, if a splitter or steep fiber is right behind it.
- With a tail of 2 pulses or more and two different pulses, an unchanged cable or section is often worse or better, by up to 1.6 dB with a tail of 10.
- With a tail of 1 to 20 pulses, a third to two thirds of cuts are out of range, and with 30 all are. Nearly all have a row that's new or worse, except within ten pulses of the instrument, where often only the lost reach shows them.
- If the baseline's tail lasts half a pulse or more, a cut that reflects within two pulses of the old end isn't flagged. A tail or an afterglow with a time constant of over about 4 km passes for fiber, and can make a false break.

### Losses and wear
- **Where a trace fades into an offset floor, the total loss is often over 0.5 dB off.** It was in 180 of 332 such cables. An offset is a constant power that's added to every sample, and it hides some of the loss near it.
- **A connector that's the baseline's highest spike can reflect 10 dB more and flag nothing.** A trace's highest spike may have saturated the receiver, so its reflectance is only the least that it could be. The library doesn't notice a receiver that compresses spikes gradually, or clips them at different levels.
- **A cable that's called the same is only so where it was compared.** That begins at the first plain fiber that both traces show, which the summary doesn't give. It stops at `compared_to_mm`, which is about 7 dB above either trace's noise or floor at the latest. So look at that, at the total and at the rows that are `not_compared`. One short, noisy trace of 4 km missed 2.7 dB of wet fiber, which only its total showed.
- A new loss in fiber that saturates the receiver shows nowhere, unless `has_same_reference` is set. An unchanged connector is `new` if the baseline's receiver was saturated there.
- A faint reflection with no loss at all can get a distance error of many km. The cable beyond it is then `not_compared`, or even `same`, and a new bend near it may be `worse` and not `new`.
- A very heavy bend near the instrument may get no row, such as 9 dB at 35 m on a short cable with many connectors.
- A new fault just before a connector can make its reflection `better`. With a long pulse, wet fiber just behind one can make its row `better`.
- A long pulse may place a weak connector too late to match it. If its loss has changed, it's then `new`, and not `worse` or `better`.
- Splices that are three pulses apart all the way keep 99% of their loss in their rows, or 85% in a noisy trace. Any closer, much of it is in the sections, and the total can rarely be 1 dB short.
- An echo is taken for an event, so through another cord it's a new row and a missing one.
- Levels that are rounded to 0.05 dB give dozens of false rows. Rounding to 0.01 dB does no harm.

### Launch cords
Give each trace its own cord's length in `cord_mm`. Every distance then counts from the cord's far end, and the connector there is the cable's first row, at 0.
- **Know the length to within a third of a pulse.** It's the length of the cord's fiber, and not of its jacket. To measure it, give no cord, and take the distance of the connector's row with a short pulse. If it's half a pulse too long, the connector is `not_compared` or has no row. If it's that much too short, the last of the cord counts as cable. If two traces are a pulse apart, joints are new or missing, and a sound cable may be `broken` or `longer`.
- **Use a cord of at least five pulses,** or three just to give the connector a row. That's for a tail of a tenth of a pulse. With a tail of 0.2, five pulses leave the connector out of the cable's added loss, and with 0.5 it has no row. With 2, even ten pulses are too few.
- **If the connector can't be compared, its added loss flags nothing, and the cable is `same`.** Besides a cord that's short or is given too long, that's so if the cord saturates the receiver, or has a joint in its last three or four pulses. It may be so if the connector showed a slight gain and a faint reflection.
- A cut in the cord is out of range at 0, and flags no row if the cable is under 20 pulses long. An unplugged cable is a break at 0. So is a cut in the connector's dead zone, which is about 80 m at 300 ns, and that break's error may not reach it.
- About 4 in 1,000 connectors, which hardly reflect, have their row up to a pulse from 0.

### False alarms on an unchanged cable
| The two traces | A row is worse, better or new | The cable is broken |
|-|-|-|
| One has ten times the other's pulse | 2 in 30,000, or 2 in 1,000 with any receiver, filter and floor | |
| They have any pulses, noises, floors, saturation and cords, and fast receivers | 2 or 3 in 100 | 4 in 10,000 |
| The same, with tails of up to 20 pulses | 1 in 6, besides 3 in 10 that show wear | 3 in 1,000 |
| They show a splitter among other joints | | 1 to 5 in 10,000 |
| They show steep fiber, and one is weaker or has another pulse | 1 or 2 in 100 | |
| They show joints in the last five pulses | 6 in 10,000, or 7 in 100 with tails of up to 10 pulses | 2 in 1,000 with those tails |
| The baseline has an offset floor within 7 dB of the far fiber | Often, if the offset is as bright as that fiber | 1 in 1,000, or 2 in 100 if it's 6 dB brighter |
| The baseline's noise is near the far fiber | | 1 in 1,000, or 3 in 100 with tails of up to 30 pulses |

With fast receivers, false wear in the cable, a section or a reflection is far rarer, at 1 to 8 in 100,000. A joint that has really changed also changes a section in up to 5 in 10,000 retests with a slow receiver.

## Changing it
Run `stet test --scripts` to test the library, and `stet prove` to prove its claims. NOTES.md has the rules that have to hold. otdr.stet is the entry point, and the work goes through these files in order.

| Step | Files |
|-|-|
| Check a trace, and find its floor, its noise and its usual slope | settings, trace, padding, floor, noise, stats |
| Cut it into steadily falling sections, and fit a line to each | fitting, sections, line |
| Settle how much of it is fiber, and what's the receiver's own light | extent, receiver, recovery, steep |
| Read its events and its end, and leave out the launch cord | reading, shape, ending, event, fiber, cord |
| Read the baseline too, and measure one trace against the other | baseline, witness, matching, difference, steps, shortfall, evidence, stop_evidence, attenuation, spikes |
| Judge each row, the cable's end and its wear | comparison, known_loss, verdict, wear, row |

Each .tests file has one subject. They share a simulator in bench.tests, and helpers in fixtures.tests, draws.tests and reports.tests. test/hosts.sh runs the C tests and the examples on this page. A drawn test's seeds follow its title, so a new title or `stet test --for` may meet one of the rare failures above.
