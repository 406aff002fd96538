# otdr
A library for C programs that locates faults along an optical fiber. It takes a reflectometer's trace and the cable's earlier one, and fills a table of splices, reflections and the fiber's end, with each one's distance, loss and change. It does no input or output and keeps no state, so threads may call it at once.

## Try it
```sh
stet build --lib c otdr.stet -o dist/c
cc -O2 -Idist/c hosts/c/locate.c dist/c/otdr_rt.c dist/c/otdr_try.c dist/c/libotdr.a -pthread -lm -o dist/locate
dist/locate samples/cut.txt samples/baseline.txt
```
```text
      km  event        loss dB  refl dB  dB/km  since baseline
   3.103  splice          0.12        -  0.200  same
   6.504  reflection      0.45    -42.0  0.200  same
  10.201  group           0.70    -38.6  0.200  same
  14.002  splice          0.62        -  0.200  worse (+0.54 dB)
  16.403  splice          0.90        -  0.201  new
  18.733  end           >11.97        -  0.200  new
The fiber is BROKEN at 18.733 km.
The baseline reached 26.007 km.
```
The samples are simulated. samples/weak.txt is the sound cable in a noisy trace, which is out of range and not broken. To ship the library, write `release` in place of `build`.

## Call it
```c
#include "otdr.h"

otdr_Trace trace = {
  .levels_db = {levels, count},  // doubles, in one-way dB
  .sample_interval_ns = 200,
  .pulse_width_ns = 1000,
  .group_index = 1.468,
};
otdr_TraceOrNone baseline = {.is_some = true, .value = earlier};  // or {0} for none
otdr_Settings settings = otdr_default_settings();
otdr_Row rows[256] = {0};  // The table has to be zeroed, or hold earlier rows.

otdr_SummaryOrProblem result = otdr_locate(&trace, baseline, &settings, (otdr_MutableRowSlice){rows, 256});
if (result.kind == otdr_SummaryOrProblem_ok && result.ok.verdict == otdr_Verdict_broken) {
  open_ticket(rows[result.ok.row_count - 1].event.distance_mm);
}
```
Distances are in millimeters and losses in thousandths of a dB. The generated otdr.h describes each field. There's nothing to free. `otdr_locate` aborts if memory runs out or the table holds garbage, so a daemon should use `otdr_try_locate`, as hosts/c/locate.c does.

The last row is where the trace stops, and the verdict says why.

| Verdict | Meaning |
|-|-|
| `broken` | The fiber ends abruptly, where the baseline showed more of it |
| `same_end` | It ends where it did |
| `longer` | It goes on past the baseline's end |
| `uncompared_end` | It ends, and no baseline reaches far enough to say whether it should |
| `out_of_range` | The trace fades or stops before any end, or loses its light at a loss that the baseline knew |

Two traces of a million samples take under a second. NOTES.md has the thresholds, and what a trace can't show.

## How it works
| Step | Files |
|-|-|
| Check the trace, and find its noise floor, its noise and its usual slope | trace, floor, noise |
| Cut it into steadily falling sections, and fit a line to each | fitting, sections, line |
| Say what lies between two sections, and measure it | shape, reading, event |
| Tell an end from a fade | ending |
| Compare it with the baseline | matching, steps, evidence, comparison, verdict |

## What's proved
For every call of `locate`:
- Rows come in distance order, and no two are closer than the resolution that the summary gives. That resolution is the pulse's length, rounded up to at least four whole samples, to within a millimeter.
- A row matches at most one baseline event, and no two rows match the same one.
- The verdict is `broken` only if the last row is an end and the baseline reached further. If the last row is out of range, so is the verdict. Telling an end from a fade in the samples is only tested.
- A failed call leaves the table untouched, and a successful one touches only the rows that it counts.
- No index is out of range and no integer overflows. A few internal assumptions, such as that a window isn't empty, are checked at run time.

For the steps that group, match and judge, though handing them the right events is only tested:
- Events that overlap become one, which covers them and has the sum of their losses. Others stay apart.
- No baseline event is nearer than an event's match, and an event that hasn't moved is always matched.
- Light that's lost within a baseline event is neither `broken` nor new, unless it falls 5 dB further than that event's loss.
- An end is always `broken` if it's 5 dB deeper than the sum of the baseline's losses around it, and the baseline stops well beyond where the trace goes dark.
- If a trace stops before a baseline event is over, the row that matches that event is never better, and has no added loss unless it's worse. If the baseline stops before a row is over, that row is never worse.

## What's only tested
All of the signal processing: finding sections and events, their kinds, distances, losses and reflectances, whether a loss has changed, and whether a splice is new. So is the rule that an unchanged cable isn't broken under another pulse, which needs both traces to be read rightly. It can still fail, in a few of 10,000 harsh simulated cables, as when a reflection just behind a splitter is read as fiber. The tests use simulated cables, with random joints, pulses and noise, and five ways of showing the noise floor. They also try wild levels that no fiber gives. The C tests cover the table's memory, threads and the largest traces. **No trace from a real instrument has been tried.**
