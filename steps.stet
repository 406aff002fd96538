// Measures a trace's splices in its baseline too, whether or not that lists them as events.
//
// A step's loss depends on the fiber that its lines are fitted to, since smaller steps hide there.
// So both traces are fitted to the same stretches.

import ./event { Event }
import ./line { Line }
import ./sections { Fitter, Section }
import ./trace { to_power }

// A trace's sections, and the means to fit a line to any part of them. The offset is its floor's.
pub data Fiber { fitter: Fitter, sections: List<Section>, offset: F64 }

// By how much the two traces' losses across one gap differ, and the standard error of that.
pub data Step { difference_db: F64, error_db: F64 }

// From `settled_mm` on, both traces show the whole of any step that comes before the stretch.
data Stretch { from_mm: F64, settled_mm: F64, to_mm: F64 }

fn Stretch.is_settled(self) -> Bool { @settled_mm <= @from_mm }

// A step takes this many pulse lengths to show in full.
const ramp_pulses = 1.25

// Returns a step for each of `events`, which are those of `now`. It's none for all but splices, and
// for a splice that has no fiber on one side that both traces show.
pub fn measure_steps(events: [Event], now: Fiber, before: Fiber) -> List<Step?> {
  claim result.size == events.size

  // Splices are measured by size, on lines that run through those of far less loss. A long pulse
  // may leave little fiber between the slight ones, and a short stretch would hide a bend.
  var found = List<Step?>.filled(events.size, none)
  for scale in 0..=60 {
    least_mdb = 1 << scale
    if not events.any(event => is_splice_from(event, least_mdb)) { continue }
    large = events.filter(event => event.kind != :splice or event.loss_mdb.abs() >= least_mdb / 2)
    shared = shared_stretches(large, now, before)
    steps = List.filled_by(
      max(shared.size - 1, 0),
      i => step_between(shared[i], shared[i + 1], now, before),
    )
    for i, event in events {
      if not is_splice_from(event, least_mdb) { continue }
      next = shared.partition_point(stretch => stretch.from_mm < F64(event.distance_mm))
      found[i] = steps.get(next - 1)
    }
  }

  found
}

// Tests for a splice whose loss or gain is at least `least_mdb`, and less than twice that.
fn is_splice_from(event: Event, least_mdb: Int) -> Bool {
  event.kind == :splice and event.loss_mdb.abs() / 2 < least_mdb <= event.loss_mdb.abs()
}

// Returns the stretches that lie between these events of `now`, and in sections of `before`.
fn shared_stretches(events: [Event], now: Fiber, before: Fiber) -> List<Stretch> {
  var between = List<Stretch>()
  var from_mm = now.to_mm((now.sections.first() else return []).span.from)
  for event in events {
    // The foot of a reflection may come before its start.
    margin_mm = if event.kind == :splice { 0 } else { event.distance_error_mm }
    between.push(now.stretch(from_mm, F64(event.distance_mm - margin_mm), before))
    from_mm = F64(event.clear_at_mm)
  }

  steady = before.sections.map(section => {
    before.stretch(before.to_mm(section.span.from), before.to_mm(section.span.to), now)
  })

  // A line needs two samples.
  keep_settled(overlap(between, steady), max(now.to_mm(2), before.to_mm(2)))
}

fn overlap(a: [Stretch], b: [Stretch]) -> List<Stretch> {
  var shared = List<Stretch>(), i = 0, j = 0
  while i < a.size and j < b.size {
    both = Stretch {
      from_mm: max(a[i].from_mm, b[j].from_mm),
      settled_mm: max(a[i].settled_mm, b[j].settled_mm),
      to_mm: min(a[i].to_mm, b[j].to_mm),
    }

    if both.from_mm < both.to_mm { shared.push(both) }
    if a[i].to_mm < b[j].to_mm { i += 1 } else { j += 1 }
  }

  shared
}

// Keeps the settled part of each stretch. The last is kept whole if it has none, since there's
// nothing further to measure a step against.
fn keep_settled(stretches: [Stretch], least_mm: F64) -> List<Stretch> {
  var kept = List<Stretch>()
  for i, stretch in stretches {
    if stretch.to_mm - stretch.settled_mm >= least_mm {
      kept.push(Stretch { ..stretch, from_mm: stretch.settled_mm })
    } else if i == stretches.size - 1 and stretch.to_mm - stretch.from_mm >= least_mm {
      kept.push(stretch)
    }
  }

  kept
}

fn step_between(near: Stretch, far: Stretch, now: Fiber, before: Fiber) -> Step {
  (a, b) = (now.fall_between(near, far, before), before.fall_between(near, far, now))

  // What an offset hides of a step, or the longer pulse has yet to show, is no difference.
  unsettled_mm = max(far.settled_mm - (far.from_mm + far.to_mm) / 2.0, 0.0)
  unseen = max(a.hidden_share, b.hidden_share) + unsettled_mm / max(now.ramp_mm(), before.ramp_mm())
  Step {
    difference_db: (a.db - b.db).abs() - unseen * max(a.db.abs(), b.db.abs()),
    error_db: a.error_db.hypot(b.error_db),
  }
}

fn Fiber.mm_per_sample(self) -> F64 { @fitter.signal.mm_per_sample }

fn Fiber.to_mm(self, samples: Size) -> F64 { F64(samples) * @mm_per_sample() }

fn Fiber.ramp_mm(self) -> F64 { ramp_pulses * @fitter.signal.pulse * @mm_per_sample() }

// Returns how much longer the other trace takes to show a step.
fn Fiber.lag_mm(self, other: Fiber) -> F64 { max(other.ramp_mm() - @ramp_mm(), 0.0) }

// This trace's own ramp has passed by `from_mm`.
fn Fiber.stretch(self, from_mm: F64, to_mm: F64, other: Fiber) -> Stretch {
  Stretch { from_mm, settled_mm: from_mm + @lag_mm(other), to_mm }
}

// A step as one trace shows it. An offset makes it read low, by the offset's share of the power.
data Fall { db: F64, error_db: F64, hidden_share: F64 }

fn Fiber.fall_between(self, near: Stretch, far: Stretch, other: Fiber) -> Fall {
  (before, after) = (@line_over(near, other), @line_over(far, other))

  // A line that follows a ramp leads back to where the step began, so it's read at its own center.
  middle = (near.to_mm + far.from_mm) / 2.0 / @mm_per_sample()
  x = if far.is_settled() { middle } else { after.center }
  Fall {
    db: before.at(x) - after.at(x),
    error_db: (before.variance_at(x) + after.variance_at(x)).sqrt(),
    hidden_share: @offset / to_power(after.at(x)),
  }
}

// A longer ramp shows the slight steps in a stretch later, so a shorter one is fitted earlier.
fn Fiber.line_over(self, stretch: Stretch, other: Fiber) -> Line {
  lead_mm = if stretch.is_settled() { @lag_mm(other) / 2.0 } else { 0.0 }
  @fitter.line_over(@sample_at(stretch.from_mm - lead_mm), @sample_at(stretch.to_mm - lead_mm))
}

fn Fiber.sample_at(self, mm: F64) -> Size {
  (mm / @mm_per_sample()).round().to_int(0, 1 << 48) else panic("a stretch is in its trace")
}
