// Measures a trace's events in its baseline too, whether or not that lists them as events.
//
// A step's loss depends on the fiber that its lines are fitted to, since smaller steps hide there.
// So the lines are fitted to the difference of the two traces, where those cancel.

import ./difference { Stretch, difference_over, shared_stretches }
import ./event { Event, Millidecibels, to_mdb }
import ./fiber { Fiber, ramp_pulses }

// How much more a trace loses across one gap than its baseline, and the standard error of that.
pub data Step { added_mdb: Millidecibels, error_mdb: Millidecibels }

// Returns a step for each of `events`, which are those of `now`. It's none for the last, and
// for one that has no fiber on one side that both traces show.
pub fn measure_steps(events: [Event], now: Fiber, before: Fiber) -> List<Step?> {
  claim result.size == events.size

  // Events are measured by size, on lines that run through splices of far less loss. A long pulse
  // may leave little fiber between the slight ones, and a short stretch would hide a bend.
  var found = List<Step?>.filled(events.size, none)
  for scale in 0..=60 {
    least_mdb = 1 << scale
    if not events.any(event => is_step_from(event, least_mdb)) { continue }
    large = events.filter(event => event.kind != :splice or event.loss_mdb.abs() >= least_mdb / 2)
    shared = shared_stretches(large, now, before)
    steps = List.filled_by(
      max(shared.size - 1, 0),
      i => step_between(shared[i], shared[i + 1], now, before),
    )
    for i, event in events {
      if not is_step_from(event, least_mdb) { continue }
      next = shared.partition_point(stretch => stretch.from_mm < F64(event.distance_mm))
      if steps.get(next - 1) is some(step) { found[i] = step }
    }
  }

  found
}

// Tests for a loss or gain of at least `least_mdb`, and less than twice that. No loss counts as 1.
fn is_step_from(event: Event, least_mdb: Int) -> Bool {
  size_mdb = max(event.loss_mdb.abs(), 1)
  not event.kind.is_final() and size_mdb / 2 < least_mdb <= size_mdb
}

// Filtered noise can tilt the lines to each side of a step, if they span fewer ramps than this.
const swell_ramps = 12.0

fn step_between(near: Stretch, far: Stretch, now: Fiber, before: Fiber) -> Step? {
  (a, b) = (difference_over(near, now, before), difference_over(far, now, before))

  // A line that follows a ramp leads back to where the step began, so it's read at its own center.
  x = if far.is_settled() { (near.to_mm + far.from_mm) / 2.0 } else { b.center }
  difference_db = a.at(x) - b.at(x)

  // What an offset hides of a step, or a slow receiver has yet to show, is no difference.
  (now_db, before_db) = (fall_between(now, near, far).abs(), fall_between(before, near, far).abs())
  hidden_share = max(now.hidden_share(far.from_mm), before.hidden_share(far.from_mm))
  late_share = if far.is_settled() { 0.0 } else { ramp_pulses - 1.0 }
  unseen_db = hidden_share * max(now_db, before_db) + late_share * min(now_db, before_db)

  // Nor is how much later a longer pulse shows steep fiber.
  lag_mm = (now.ramp_mm() - before.ramp_mm()).abs() / 2.0
  lag_db = lag_mm * max(kink(now, near, far), kink(before, near, far))

  added_db = max(difference_db.abs() - unseen_db - lag_db, 0.0).copysign(difference_db)

  // A swell of filtered noise gets cut where it turns, which tilts both lines and leaves a step
  // between them. Unlike a loss, it hardly parts their means, so then it takes five times its
  // error.
  is_swell = far.to_mm - near.from_mm < swell_ramps * max(now.ramp_mm(), before.ramp_mm())
    and (a.level - b.level) * difference_db.sign() < difference_db.abs() / 3.0
  error_db = (a.variance_at(x) + b.variance_at(x)).sqrt() * if is_swell { 1.25 } else { 1.0 }
  Step { added_mdb: try to_mdb(added_db), error_mdb: try to_mdb(error_db) }
}

// Returns roughly how far a trace falls from the end of one stretch to the start of the next.
fn fall_between(fiber: Fiber, near: Stretch, far: Stretch) -> F64 {
  (near_mm, far_mm) =
    (min(near.to_mm - near.from_mm, fiber.ramp_mm()), min(far.to_mm - far.from_mm, fiber.ramp_mm()))
  fiber.level_over(near.to_mm - near_mm / 2.0, near_mm)
    - fiber.level_over(far.from_mm + far_mm / 2.0, far_mm)
}

// Returns how far two stretches differ in slope, in dB per millimeter, if either is steep.
fn kink(fiber: Fiber, near: Stretch, far: Stretch) -> F64 {
  (some(a), some(b)) = (fiber.section_at(near.to_mm), fiber.section_at(far.to_mm)) else return 0.0
  if a.is_steep or b.is_steep {
    (a.line.slope - b.line.slope).abs() / fiber.mm_per_sample()
  } else {
    0.0
  }
}
