# Reviews
The first review's bug 1 and the break in its bug 5 have been mended since, as have the second's bugs 1, 2, 3 and 5. README.md gives the rest as limits.

## 2027-01-09, after launch cords (269d69c)
**Tried.** About 60,000 retests through the C library, from a simulator that was written for this review. They had 30 to 3000 ns pulses, five floors, saturation and slow receivers. I tried cuts, bends and heavy losses on both sides of a cord's end, cords that were short, absent, saturated or given wrongly, cables shorter than their cords, other group indexes, and shifted and rounded levels. I also tried 6,000 wild pairs of traces, a million samples, and the small caller with bad options, a pipe and a file cut short. Nothing panicked, and the slowest timed call took 0.6 s. With a fast receiver, all 6,000 random cuts were breaks, and none of 12,000 unchanged cables through random cords was flagged. No real trace was tried.

### Bugs, worst first
Each is the ticket's cable, cord and instrument (`sound`, `long` and `usual` in the tests), except as it says. Each also shows with bench.tests. A tail is the receiver's time constant, in pulse lengths.

1. **Behind a cord, a lossy cable isn't read at all, and a later cut flags nothing.**
   - Input: the cable loses 0.45 dB per km and has only its splices, with no connector at 10 km. The cord is 1000 m of 0.2 dB per km. Traces cover 20 km, so the baseline stops on good fiber. In the retest, the cable is cut at 12 km.
   - Right: the baseline is read to 19 km with its splices (rule 10), and the retest is `broken` at 12 km (rules 5 and 14). It is `broken` with no cord, or with a cord of 0.45 dB per km. NOTES.md excuses a stretch that has no joint and fades away, but this has joints and doesn't fade.
   - Seen: the baseline is one row, out of range at 0, with a total of 0. The retest is `uncompared_end`, and no row is new or worse, in 40 of 40 draws. It's the same if the baseline fades. A cable of 0.42 dB per km is lost too, and one of 0.40 is read.
2. **One faint reflection with no loss hides the wear of the whole cable.**
   - Input: no cords. Both traces have a joint at 2 km that loses 0 dB and reflects at -70 dB. In the retest, the fiber from 15 to 20 km loses 0.5 dB per km.
   - Right: the cable and that section are worse by 1.5 dB, as they are without that joint. Both traces show that fiber plainly.
   - Seen: nothing is flagged in 30 of 40 draws. In 28 the cable is `not_compared`. In 2 it's `same` by 0.0 dB and compared to 30 km, beside a total of 8.3 dB. The joint's row is a group whose distance error is up to 40 km.
   - A cord's connector of 0 dB and -65 dB does the same at 1000 ns. There, a new 1 dB bend at 2 km is matched with that connector, and is `worse` and not `new`, in 16 of 40 draws. In 7 of those the cable is `same`. With a loss of 0.005 dB, the joint at 2 km did no harm.
3. **A connector that has lost another 1 dB flags nothing, if it used to show a slight gain.**
   - Input: 1000 ns, and both cords are 2000 m and given exactly. The connector reflects at -68 dB. It loses -0.07 dB in the baseline, and 0.93 dB in the retest.
   - Right: the row at 0 and the cable are worse by 1.0, as in the ticket's case 5. The cords have no joints.
   - Seen: the row is `not_compared` and the cable is `same`, in 40 of 40 draws. That's also so for -0.09 dB at -67 dB, and at 3000 ns for -0.055 dB at -64 dB. Most other gains and reflectances are compared rightly.
4. **A cord that README.md calls long enough hides the connector, if the receiver is a little slow.**
   - Input: both cords are 150 m, and the tail is 0.5. The connector's loss goes from 0.3 to 1.3 dB.
   - Right: the row at 0 and the cable are worse by 1.0, and the total is 8.1. README.md says that 150 m is enough at 300 ns, and names no limit on the receiver.
   - Seen: there's no row at 0, the cable is `same`, the total is 6.8 and nothing is flagged, in 40 of 40 draws. With a tail of 0.2 the row is worse, but the cable is still `same`. With a tail of 2, a cord of 300 m is too short.
5. **With a slow receiver and two pulses, an unchanged cable is broken, or has worn.**
   - Input: no cords. The baseline is at 1000 ns and the retest at 300 ns, each with a tail of 10. Both have a connector at 29.9 km (0.3 dB, -40 dB).
   - Right: nothing is flagged (rules 7, 9 and 12).
   - Seen: the cable is worse by about 1.6 dB in 40 of 40 draws, and `broken` at 29.9 km in 16. The baseline's reach is 36.5 km, on a cable of 30. With tails of 2 or 3 and no added connector, a section is `better` in 40 of 40, by 0.14 dB at 3. README.md admits such breaks at 2 in 1,000. Its 1 in 100,000 for false wear doesn't say that the tests draw only tails of up to 0.22. Nothing was flagged when the two receivers had the same time constant in meters.
6. **An angled connector's row isn't at 0.**
   - Input: 1000 ns, a tail of 0.3, and a cord of 2000 m that's given exactly. The connector loses 0.2 dB and reflects at -65 dB.
   - Right: its row is at 0, to within its distance error, as the ticket says.
   - Seen: it's at about 70 m, with an error of 50 m, in 40 of 40 draws. About 4 in 1,000 random connectors were off by more than their error.

### Gaps for the owner to decide
README.md or NOTES.md names all but the last two. I tried each.
- **The cable is `same` though its connector lost another 1 to 3 dB, whenever the connector can't be compared.** The summary doesn't say where the comparison begins, so a daemon can't tell. No row is flagged either, in these cases:
  - The cord is 50 m or less at 300 ns, 150 m at 1000 ns, or 1000 m at 10,000 ns. With `has_same_reference`, the loss is in `launch_added_loss_mdb` alone, while with no cord it makes the cable worse.
  - The cord has a joint in its last 20 to 60 m. The total then has that joint's loss too.
  - The cord's length is given 15 to 30 m too long.
  - The cord's fiber saturates the receiver.
- **A cord that's given wrongly is called a break.** If one is given 20 m too long and the other 20 m too short, the sound cable is `broken`, with four new splices. Even at a third of a pulse, 1 in 200 noisy retests at 3000 ns had a new last row, against a baseline at 30 ns.
- **A cut up to 80 m into the cable is reported at 0, with an error of 15 m.** With a cord of 150 m or less, a cut in the first 100 m is out of range and new, and not a break. A cut cord flags no row if the cable is under 20 pulse lengths.
- **With a slow receiver, a cut is out of range.** That was over half of the cuts at 12 km with a tail of 10, and all with a tail of 30. Each had a row that was new or worse.
- **Echoes are taken for events.** I put a lossless reflection of -60 dB one cord's length into the cable, where a dirty connector's echo would be. Through another cord it moves, so an unchanged cable has a new row and a missing one.
- **Levels that are rounded to 0.05 dB give 52 rows, and not 7.** None is flagged, and the total is right. Rounding to 0.01 dB does no harm.

## 2027-01-09, a second look, away from cords (86422b4)
**Tried.** About 95,000 retests through the C library, from another new simulator. 60,000 were random cables of mixed fiber at 10 to 10,000 ns, each unchanged or with one known cut, bend, crack, worse joint or wet stretch. 30,000 had a heavy bend near the instrument. I also tried extreme settings and reference levels, 0.14 to 20 dB per km, splitters, gains of up to 5 dB, repairs, heat drift, dropouts, padding, saturated fiber, speckle, misstated pulses, and pulses shorter than a sample. Nothing panicked. None of the 10,059 unchanged random cables, each tested twice with one instrument, was flagged or broken. Two traces of a million samples took at most 0.7 s, or 1.1 s with 20,000 connectors. No real trace was tried.

### Bugs, worst first
Each is `sound` and `usual` from wear.tests, with no cords and the same instrument for both traces, except as it says. Each shows in both simulators. The counts are from bench.tests, and are 40 of 40 draws unless they're given. "Nothing is flagged" means that no row, section or reflection is new, worse or better.

1. **Steep wet fiber flags nothing, and can hide a cut behind it.**
   - Input: 1000 ns. In the retest, the fiber loses 3 dB per km from 21 km on, and is cut at 23 km. The trace is 11 dB above the noise at the cut, and shows its spike.
   - Right: `broken` at 23 km, and worse by 5.6 dB before that (rule 5). The same cable is `broken` and `worse` at 300 ns. NOTES.md says that fiber too steep to be a section "is a row, and its loss counts there".
   - Seen: the last row is out of range at 21 km, with a loss of 0. The cable is `same`, and nothing is flagged. Only the lost reach shows it, just as for a weaker trace.
   - With no cut, nothing is flagged either if the fiber is wet to its end: from 28 km at 3 dB per km and 1000 ns, from 22 km at 1.2 dB per km and 3000 ns, or from 22 km at just 0.5 dB per km and 10,000 ns. That last is the wet fiber of the tests.
2. **With a long pulse, a sound cable of two kinds of fiber is only read to where they meet, and a later cut flags nothing.**
   - Input: 90 km, with splices of 0.1 dB at 20, 40, 60 and 75 km and no connector. It loses 0.19 dB per km up to 60 km, and 0.35 beyond. Traces cover 120 km at 20,000 ns, with a sample every 50 m and noise at -38 dB. In the retest, it's cut at 80 km.
   - Right: the baseline ends at 90 km, which is 16 dB above the noise, and the retest is `broken` at 80 km (rule 5). It is at 10,000 ns.
   - Seen: both traces are out of range at about 59 km, with a loss of 0. The cable is `same`, and nothing is flagged. Unlike the last review's bug 1, this needs no cord or reflection.
3. **A cut behind wet fiber is placed kilometers short, with an error of meters.**
   - Input: the retest of bug 1, but the cut reflects at -14 dB.
   - Right: `broken` at 23 km, where its spike is, or else an error that reaches there. The last joint is 3 km before the cut, which is 30 pulse lengths.
   - Seen: `broken` at 21.0 km, with an error of 50 m, and the cable is `same`. A crew would dig 2 km from the cut. At 300 ns, with 6 dB per km from 21 km and the usual cut at 22 km, it's `broken` at 21.0 km, with an error of 15 m.
4. **A new 9 dB bend gets no row, and the cable is `same`.**
   - Input: 500 m of fiber, with a splice of 0.2 dB at 20 m, and connectors (0.3 dB, -45 dB) at 100, 200, 300 and 400 m. Traces cover 800 m at 10 ns, with a sample every 0.25 m and noise at -15 dB. The retest has a new 9 dB bend at 35 m, which is 34 pulse lengths from the instrument.
   - Right: a new row at 35 m (rule 8), and a total of 10.5 dB. A 7 dB bend there is always new, and makes the cable worse.
   - Seen: nothing is flagged in 37 of 40 draws, and in 34 the cable is `same`. The trace is read on to the last connector or beyond, with a total of about 1.5 dB.
5. **A new loss of nearly 4 dB, shortly before a trace stops, is reported as 0.**
   - Input: traces cover 19 km, with noise at -18 dB. The retest has a new 3.9 dB bend at 18.8 km, which is over six pulse lengths before it stops.
   - Right: the last row is new, and has that fall as its loss. README.md lets the fiber beyond it be given up, but NOTES.md says that a fall of 2 dB or more "is still reported". A lesser bend of 1.5 dB there is always new.
   - Seen: the last row is out of range at 18.8 km, with a loss of 0, and nothing is flagged. An 8 dB bend there mostly reads as 6 dB.
6. **An unchanged connector is new, if the baseline saturated there.**
   - Input: both traces have a connector at 500 m (0.1 dB, -50 dB). The baseline's receiver saturates 0.3 dB below the backscatter at the instrument, which hides its first km. The retest's doesn't saturate.
   - Right: that row is `not_compared`, since the baseline couldn't have shown it (rule 9).
   - Seen: it's `new`.
7. **A fault just beside a sound connector makes that connector `better`.**
   - Input: the retest has a new 3 dB bend, 40 m before the connector at 10 km.
   - Right: its reflection is `same` or `not_compared`. It hasn't changed, and NOTES.md says that a reflectance's error includes what the joint's loss could have done to it.
   - Seen: the row is rightly worse, but its reflection is `better` by 8 to 9 dB.
   - Likewise, at 10,000 ns with fiber that loses 0.5 dB per km from 12 km on, the connector's row is `better` by about 0.4 dB, which is all of its loss.

### Gaps for the owner to decide
README.md or NOTES.md gives the rule behind each. I tried each.
- **A repair that changes the cable's length upsets every row beyond it.** With 40 m cut out at 12 km, the sound cable is `broken` at 29.96 km, its later splices are new, and their old places are missing. With 60 m of slack let in, it's `longer`, with the same new rows. Neither file says that a repair needs a new baseline.
- **A short trace that stops on good fiber may hardly be compared.** Traces covered 4 km, with noise at -12.5 dB, and the fiber from 2 to 3.5 km lost another 2.7 dB. Nothing was flagged in 33 of 40 draws, and in 24 of those the cable was `same`. The total did show the loss.
- **A new loss in fiber that saturates the receiver shows nowhere.** With both receivers saturating 0.5 dB below the first backscatter, a new 1 dB bend at 1 km has no row and isn't in the total, and the cable is `same`. With `has_same_reference`, the cable is worse. As in the last review, the summary doesn't say where the comparison begins.
- **A heavy bend can be called a break.** With the traces of bug 5, an 8 dB bend at 18.8 km was `broken` in 5 of 40 draws.
