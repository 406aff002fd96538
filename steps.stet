// Measures the same steps in two traces of one cable, whether or not either lists them as events.
//
// A step's loss depends on the fiber that its lines are fitted to, since smaller steps hide there.
// So both traces are fitted to the same stretches, which are those that both show as steady.

import ./event { Event }
import ./line { Line }
import ./sections { Fitter, Section }
import ./trace { to_power }

// A trace's sections, and the means to fit a line to any part of them. The offset is its floor's.
pub data Fiber { fitter: Fitter, sections: List<Section>, offset: F64 }

// The gap between two shared stretches, and by how much the two traces' losses across it differ.
pub data Step { from_mm: F64, to_mm: F64, difference_db: F64, error_db: F64 }

// From `settled_mm` on, both traces show the whole of any step that comes before the stretch.
data Stretch { from_mm: F64, settled_mm: F64, to_mm: F64 }

// A step takes this many pulse lengths to show in full.
const ramp_pulses = 1.25

// Returns the steps in order. Each of `events`, which are those of `now`, is inside one of them, if
// the traces share some fiber on both sides of it.
pub fn measure_steps(events: [Event], now: Fiber, before: Fiber) -> List<Step> {
  ramp_mm = max(now.ramp_mm(), before.ramp_mm())
  steady = overlap(now.stretches(ramp_mm), before.stretches(ramp_mm))

  // A line needs two samples.
  least_mm = 2.0 * max(now.mm_per_sample(), before.mm_per_sample())
  shared = keep_settled(overlap(steady, stretches_between(events)), least_mm)

  var steps = List<Step>()
  for i in 1..shared.size {
    (near, far) = (shared[i - 1], shared[i])
    (a, b) = (now.fall_between(near, far), before.fall_between(near, far))

    // What an offset hides of a step, or the longer pulse has yet to show, is no difference.
    unsettled = max(far.settled_mm - (far.from_mm + far.to_mm) / 2.0, 0.0) / ramp_mm
    unseen_db = (max(a.hidden_share, b.hidden_share) + unsettled) * max(a.db.abs(), b.db.abs())
    steps.push(Step {
      from_mm: near.to_mm,
      to_mm: far.from_mm,
      difference_db: (a.db - b.db).abs() - unseen_db,
      error_db: a.error_db.hypot(b.error_db),
    })
  }

  steps
}

// Returns the step that holds an event's start.
pub fn step_at(steps: [Step], event: Event) -> Step? {
  at = F64(event.distance_mm)
  step = try steps.get(steps.partition_point(earlier => earlier.to_mm < at))
  if step.from_mm <= at { step } else { none }
}

fn stretches_between(events: [Event]) -> List<Stretch> {
  var stretches = List<Stretch>(), from_mm = 0.0
  for event in events {
    stretches.push(Stretch { from_mm, settled_mm: from_mm, to_mm: F64(event.distance_mm) })
    from_mm = F64(event.clear_at_mm)
  }

  stretches
}

fn overlap(a: [Stretch], b: [Stretch]) -> List<Stretch> {
  var shared = List<Stretch>(), i = 0, j = 0
  while i < a.size and j < b.size {
    both = Stretch {
      from_mm: max(a[i].from_mm, b[j].from_mm),
      settled_mm: max(a[i].settled_mm, b[j].settled_mm),
      to_mm: min(a[i].to_mm, b[j].to_mm),
    }

    if both.from_mm < both.to_mm { shared.push(both) }
    if a[i].to_mm < b[j].to_mm { i += 1 } else { j += 1 }
  }

  shared
}

// Keeps the settled part of each stretch. The last is kept whole if it has none, since there's
// nothing further to measure a step against.
fn keep_settled(stretches: [Stretch], least_mm: F64) -> List<Stretch> {
  var kept = List<Stretch>()
  for i, stretch in stretches {
    if stretch.to_mm - stretch.settled_mm >= least_mm {
      kept.push(Stretch { ..stretch, from_mm: stretch.settled_mm })
    } else if i == stretches.size - 1 and stretch.to_mm - stretch.from_mm >= least_mm {
      kept.push(stretch)
    }
  }

  kept
}

fn Fiber.mm_per_sample(self) -> F64 { @fitter.signal.mm_per_sample }

fn Fiber.ramp_mm(self) -> F64 { ramp_pulses * @fitter.signal.pulse * @mm_per_sample() }

// A section begins where this trace's ramp has passed, and a longer ramp passes that much later.
fn Fiber.stretches(self, longest_ramp_mm: F64) -> List<Stretch> {
  @sections.map(section => {
    from_mm = F64(section.span.from) * @mm_per_sample()
    Stretch {
      from_mm,
      settled_mm: from_mm + (longest_ramp_mm - @ramp_mm()),
      to_mm: F64(section.span.to) * @mm_per_sample(),
    }
  })
}

// A step as one trace shows it. An offset makes it read low, by the offset's share of the power.
data Fall { db: F64, error_db: F64, hidden_share: F64 }

fn Fiber.fall_between(self, near: Stretch, far: Stretch) -> Fall {
  (before, after) = (@line_over(near), @line_over(far))

  // A line that follows a ramp leads back to where the step began, so it's read at its own center.
  middle = (near.to_mm + far.from_mm) / 2.0 / @mm_per_sample()
  x = if far.settled_mm > far.from_mm { after.center } else { middle }
  Fall {
    db: before.at(x) - after.at(x),
    error_db: (before.variance_at(x) + after.variance_at(x)).sqrt(),
    hidden_share: @offset / to_power(after.at(x)),
  }
}

fn Fiber.line_over(self, stretch: Stretch) -> Line {
  @fitter.line_over(@sample_at(stretch.from_mm), @sample_at(stretch.to_mm))
}

fn Fiber.sample_at(self, mm: F64) -> Size {
  (mm / @mm_per_sample()).round().to_int(0, @fitter.signal.size()) else panic("it's in a section")
}
