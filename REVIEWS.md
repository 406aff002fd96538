# Reviews

## 2027-01-09, after launch cords (269d69c)
**Tried.** About 60,000 retests through the C library, from a simulator that was written for this review. They had 30 to 3000 ns pulses, five floors, saturation and slow receivers. I tried cuts, bends and heavy losses on both sides of a cord's end, cords that were short, absent, saturated or given wrongly, cables shorter than their cords, other group indexes, and shifted and rounded levels. I also tried 6,000 wild pairs of traces, a million samples, and the small caller with bad options, a pipe and a file cut short. Nothing panicked, and the slowest timed call took 0.6 s. With a fast receiver, all 6,000 random cuts were breaks, and none of 12,000 unchanged cables through random cords was flagged. No real trace was tried.

### Bugs, worst first
Each is the ticket's cable, cord and instrument (`sound`, `long` and `usual` in the tests), except as it says. Each also shows with bench.tests. A tail is the receiver's time constant, in pulse lengths.

1. **Behind a cord, a lossy cable isn't read at all, and a later cut flags nothing.**
   - Input: the cable loses 0.45 dB per km and has only its splices, with no connector at 10 km. The cord is 1000 m of 0.2 dB per km. Traces cover 20 km, so the baseline stops on good fiber. In the retest, the cable is cut at 12 km.
   - Right: the baseline is read to 19 km with its splices (rule 10), and the retest is `broken` at 12 km (rules 5 and 14). It is `broken` with no cord, or with a cord of 0.45 dB per km. NOTES.md excuses a stretch that has no joint and fades away, but this has joints and doesn't fade.
   - Seen: the baseline is one row, out of range at 0, with a total of 0. The retest is `uncompared_end`, and no row is new or worse, in 40 of 40 draws. It's the same if the baseline fades. A cable of 0.42 dB per km is lost too, and one of 0.40 is read.
2. **One faint reflection with no loss hides the wear of the whole cable.**
   - Input: no cords. Both traces have a joint at 2 km that loses 0 dB and reflects at -70 dB. In the retest, the fiber from 15 to 20 km loses 0.5 dB per km.
   - Right: the cable and that section are worse by 1.5 dB, as they are without that joint. Both traces show that fiber plainly.
   - Seen: nothing is flagged in 30 of 40 draws. In 28 the cable is `not_compared`. In 2 it's `same` by 0.0 dB and compared to 30 km, beside a total of 8.3 dB. The joint's row is a group whose distance error is up to 40 km.
   - A cord's connector of 0 dB and -65 dB does the same at 1000 ns. There, a new 1 dB bend at 2 km is matched with that connector, and is `worse` and not `new`, in 16 of 40 draws. In 7 of those the cable is `same`. With a loss of 0.005 dB, the joint at 2 km did no harm.
3. **A connector that has lost another 1 dB flags nothing, if it used to show a slight gain.**
   - Input: 1000 ns, and both cords are 2000 m and given exactly. The connector reflects at -68 dB. It loses -0.07 dB in the baseline, and 0.93 dB in the retest.
   - Right: the row at 0 and the cable are worse by 1.0, as in the ticket's case 5. The cords have no joints.
   - Seen: the row is `not_compared` and the cable is `same`, in 40 of 40 draws. That's also so for -0.09 dB at -67 dB, and at 3000 ns for -0.055 dB at -64 dB. Most other gains and reflectances are compared rightly.
4. **A cord that README.md calls long enough hides the connector, if the receiver is a little slow.**
   - Input: both cords are 150 m, and the tail is 0.5. The connector's loss goes from 0.3 to 1.3 dB.
   - Right: the row at 0 and the cable are worse by 1.0, and the total is 8.1. README.md says that 150 m is enough at 300 ns, and names no limit on the receiver.
   - Seen: there's no row at 0, the cable is `same`, the total is 6.8 and nothing is flagged, in 40 of 40 draws. With a tail of 0.2 the row is worse, but the cable is still `same`. With a tail of 2, a cord of 300 m is too short.
5. **With a slow receiver and two pulses, an unchanged cable is broken, or has worn.**
   - Input: no cords. The baseline is at 1000 ns and the retest at 300 ns, each with a tail of 10. Both have a connector at 29.9 km (0.3 dB, -40 dB).
   - Right: nothing is flagged (rules 7, 9 and 12).
   - Seen: the cable is worse by about 1.6 dB in 40 of 40 draws, and `broken` at 29.9 km in 16. The baseline's reach is 36.5 km, on a cable of 30. With tails of 2 or 3 and no added connector, a section is `better` in 40 of 40, by 0.14 dB at 3. README.md admits such breaks at 2 in 1,000. Its 1 in 100,000 for false wear doesn't say that the tests draw only tails of up to 0.22. Nothing was flagged when the two receivers had the same time constant in meters.
6. **An angled connector's row isn't at 0.**
   - Input: 1000 ns, a tail of 0.3, and a cord of 2000 m that's given exactly. The connector loses 0.2 dB and reflects at -65 dB.
   - Right: its row is at 0, to within its distance error, as the ticket says.
   - Seen: it's at about 70 m, with an error of 50 m, in 40 of 40 draws. About 4 in 1,000 random connectors were off by more than their error.

### Gaps for the owner to decide
README.md or NOTES.md names all but the last two. I tried each.
- **The cable is `same` though its connector lost another 1 to 3 dB, whenever the connector can't be compared.** The summary doesn't say where the comparison begins, so a daemon can't tell. No row is flagged either, in these cases:
  - The cord is 50 m or less at 300 ns, 150 m at 1000 ns, or 1000 m at 10,000 ns. With `has_same_reference`, the loss is in `launch_added_loss_mdb` alone, while with no cord it makes the cable worse.
  - The cord has a joint in its last 20 to 60 m. The total then has that joint's loss too.
  - The cord's length is given 15 to 30 m too long.
  - The cord's fiber saturates the receiver.
- **A cord that's given wrongly is called a break.** If one is given 20 m too long and the other 20 m too short, the sound cable is `broken`, with four new splices. Even at a third of a pulse, 1 in 200 noisy retests at 3000 ns had a new last row, against a baseline at 30 ns.
- **A cut up to 80 m into the cable is reported at 0, with an error of 15 m.** With a cord of 150 m or less, a cut in the first 100 m is out of range and new, and not a break. A cut cord flags no row if the cable is under 20 pulse lengths.
- **With a slow receiver, a cut is out of range.** That was over half of the cuts at 12 km with a tail of 10, and all with a tail of 30. Each had a row that was new or worse.
- **Echoes are taken for events.** I put a lossless reflection of -60 dB one cord's length into the cable, where a dirty connector's echo would be. Through another cord it moves, so an unchanged cable has a new row and a missing one.
- **Levels that are rounded to 0.05 dB give 52 rows, and not 7.** None is flagged, and the total is right. Rounding to 0.01 dB does no harm.
