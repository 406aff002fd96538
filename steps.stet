// Measures a trace's events in its baseline too, whether or not that lists them as events.
//
// A step's loss depends on the fiber that its lines are fitted to, since smaller steps hide there.
// So one trace is subtracted from the other, after blurring that of the shorter pulse to match, and
// the lines are fitted to what's left. Whatever both show then cancels.

import ./event { Event, Millidecibels, to_mdb }
import ./floor { Trust }
import ./line { Line, Moments }
import ./sections { Fitter, Section, own_slope_cost }
import ./shape { significance }
import ./trace { to_power }

// A trace's sections, and the means to fit a line to any part of them. The offset is its floor's.
pub data Fiber {
  fitter: Fitter,
  sections: List<Section>,
  offset: F64,
  goes_dark: Bool,
  trust: Trust,
  // A level below this says only that the light is no brighter.
  floor_db: F64,
  // What the trace shows beyond its last dead zone is its receiver's recovery, and none of the
  // cable's light.
  has_recovery: Bool,
  // The level that the trace's first fiber would have at the instrument.
  launch_db: F64,
  // Places count from the far end of the launch cord, so those in the cord are negative. Only the
  // first section may be there.
  cord_mm: F64 = 0.0,
  // The place of the last reflection that has no event: the instrument's own, or one in the cord.
  launch_mm: F64 = 0.0,
}

pub fn has_cord(now: Fiber, before: Fiber) -> Bool { now.cord_mm > 0.0 or before.cord_mm > 0.0 }

// How much more a trace loses across one gap than its baseline, and the standard error of that.
pub data Step { added_mdb: Millidecibels, error_mdb: Millidecibels }

// From `settled_mm` on, both traces show the whole of any step that comes before the stretch.
pub data Stretch { from_mm: F64, settled_mm: F64, to_mm: F64 }

fn Stretch.is_settled(self) -> Bool { @settled_mm <= @from_mm }

fn Stretch.not_before(self, mm: F64) -> Stretch {
  Stretch { ..self, from_mm: max(@from_mm, mm), settled_mm: max(@settled_mm, mm) }
}

// A step takes this many pulse lengths to show in full.
const ramp_pulses = 1.25

// A reflection takes this many times as long to die away.
const tail_ramps = 1.6

// Returns a step for each of `events`, which are those of `now`. It's none for the last, and
// for one that has no fiber on one side that both traces show.
pub fn measure_steps(events: [Event], now: Fiber, before: Fiber) -> List<Step?> {
  claim result.size == events.size

  // Events are measured by size, on lines that run through splices of far less loss. A long pulse
  // may leave little fiber between the slight ones, and a short stretch would hide a bend.
  var found = List<Step?>.filled(events.size, none)
  for scale in 0..=60 {
    least_mdb = 1 << scale
    if not events.any(event => is_step_from(event, least_mdb)) { continue }
    large = events.filter(event => event.kind != :splice or event.loss_mdb.abs() >= least_mdb / 2)
    shared = shared_stretches(large, now, before)
    steps = List.filled_by(
      max(shared.size - 1, 0),
      i => step_between(shared[i], shared[i + 1], now, before),
    )
    for i, event in events {
      if not is_step_from(event, least_mdb) { continue }
      next = shared.partition_point(stretch => stretch.from_mm < F64(event.distance_mm))
      if steps.get(next - 1) is some(step) { found[i] = step }
    }
  }

  found
}

// Tests for a loss or gain of at least `least_mdb`, and less than twice that. No loss counts as 1.
fn is_step_from(event: Event, least_mdb: Int) -> Bool {
  size_mdb = max(event.loss_mdb.abs(), 1)
  not event.kind.is_final() and size_mdb / 2 < least_mdb <= size_mdb
}

// Returns the stretches that lie between these events of `now`, and in sections of `before`.
fn shared_stretches(events: [Event], now: Fiber, before: Fiber) -> List<Stretch> {
  first = (now.sections.first() else return []).span
  var between = List<Stretch>(), from_mm = now.place_mm(first.from), quiet_mm = now.launch_mm
  for event in events {
    // The foot of a reflection may come before its start.
    margin_mm = if event.kind == :splice { 0 } else { event.distance_error_mm }
    var to_mm = F64(event.distance_mm - margin_mm)

    // Nothing lies beyond the last stretch to measure against instead, so it gets all that it can.
    if event.kind.is_final() and now.sections.last() is some(last) {
      to_mm = max(to_mm, min(now.place_mm(last.span.to), F64(event.distance_mm)))
    }

    // An event at 0 may really begin in the cord.
    if event.distance_mm == 0 { to_mm = min(to_mm, now.place_mm(first.to)) }

    between.push(now.stretch(from_mm, to_mm, before).not_before(quiet_mm))
    from_mm = F64(event.clear_at_mm)

    // The last of a reflection's tail can pass for fiber, and lasts longest with the longer pulse.
    // In a group, the reflection may be the last member.
    if event.reflectance_mdb is not none {
      latest_mm = if event.kind == :group { from_mm - now.ramp_mm() } else { 0.0 }
      quiet_mm =
        max(F64(event.distance_mm), latest_mm) + tail_ramps * max(now.ramp_mm(), before.ramp_mm())
    }
  }

  steady = before.sections.map(section => {
    before.stretch(before.place_mm(section.span.from), before.place_mm(section.span.to), now)
  })

  // One sample is enough, since a line's slope is drawn toward none.
  keep_settled(overlap(between, steady), max(now.to_mm(1), before.to_mm(1)))
}

pub fn overlap(a: [Stretch], b: [Stretch]) -> List<Stretch> {
  var shared = List<Stretch>(), i = 0, j = 0
  while i < a.size and j < b.size {
    both = Stretch {
      from_mm: max(a[i].from_mm, b[j].from_mm),
      settled_mm: max(a[i].settled_mm, b[j].settled_mm),
      to_mm: min(a[i].to_mm, b[j].to_mm),
    }

    if both.from_mm < both.to_mm { shared.push(both) }
    if a[i].to_mm < b[j].to_mm { i += 1 } else { j += 1 }
  }

  shared
}

// Keeps the settled part of each stretch. The last is kept whole if it has none, since there's
// nothing further to measure a step against.
fn keep_settled(stretches: [Stretch], least_mm: F64) -> List<Stretch> {
  var kept = List<Stretch>()
  for i, stretch in stretches {
    if stretch.to_mm - stretch.settled_mm >= least_mm {
      kept.push(Stretch { ..stretch, from_mm: stretch.settled_mm })
    } else if i == stretches.size - 1 and stretch.to_mm - stretch.from_mm >= least_mm {
      kept.push(stretch)
    }
  }

  kept
}

// Filtered noise can tilt the lines to each side of a step, if they span fewer ramps than this.
const swell_ramps = 12.0

fn step_between(near: Stretch, far: Stretch, now: Fiber, before: Fiber) -> Step? {
  (a, b) = (difference_over(near, now, before), difference_over(far, now, before))

  // A line that follows a ramp leads back to where the step began, so it's read at its own center.
  x = if far.is_settled() { (near.to_mm + far.from_mm) / 2.0 } else { b.center }
  difference_db = a.at(x) - b.at(x)

  // What an offset hides of a step, or a slow receiver has yet to show, is no difference.
  (now_db, before_db) = (now.fall_between(near, far).abs(), before.fall_between(near, far).abs())
  hidden_share = max(now.hidden_share(far.from_mm), before.hidden_share(far.from_mm))
  late_share = if far.is_settled() { 0.0 } else { ramp_pulses - 1.0 }
  unseen_db = hidden_share * max(now_db, before_db) + late_share * min(now_db, before_db)

  // Nor is how much later a longer pulse shows steep fiber.
  lag_mm = (now.ramp_mm() - before.ramp_mm()).abs() / 2.0
  lag_db = lag_mm * max(now.kink(near, far), before.kink(near, far))

  added_db = max(difference_db.abs() - unseen_db - lag_db, 0.0).copysign(difference_db)

  // A swell of filtered noise gets cut where it turns, which tilts both lines and leaves a step
  // between them. Unlike a loss, it hardly parts their means, so then it takes five times its
  // error.
  is_swell = far.to_mm - near.from_mm < swell_ramps * max(now.ramp_mm(), before.ramp_mm())
    and (a.level - b.level) * difference_db.sign() < difference_db.abs() / 3.0
  error_db = (a.variance_at(x) + b.variance_at(x)).sqrt() * if is_swell { 1.25 } else { 1.0 }
  Step { added_mdb: try to_mdb(added_db), error_mdb: try to_mdb(error_db) }
}

// Two receivers may show one slight joint this differently.
const min_parting_db = 0.1

// Tests whether `now` surely parts from `before`, from where the last of its events begins up to
// `until_mm`.
pub fn parts_before(until_mm: F64, events: [Event], now: Fiber, before: Fiber) -> Bool {
  start_mm = F64((events.last() else return false).distance_mm)
  shared = shared_stretches(events, now, before).last() else return false
  lead = shared.not_before(shared.to_mm - 8.0 * max(now.ramp_mm(), before.ramp_mm()))
  line = difference_over(lead, now, before)

  // The noise is that of the fiber before, since that's what an unchanged trace would have.
  cell_mm = now.to_mm(now.fitter.signal.width / 4)
  variance = now.blurred_variance(lead.to_mm - cell_mm, cell_mm, before)
    + before.blurred_variance(lead.to_mm - cell_mm, cell_mm, now)
  for i in 0..((until_mm - start_mm) / cell_mm).to_int_clamped(0, now.fitter.signal.size()) {
    x = start_mm + (F64(i) + 0.5) * cell_mm
    difference = now.blurred_level(x, cell_mm, before) - before.blurred_level(x, cell_mm, now)
    error = (variance + line.variance_at(x)).sqrt()
    if (difference - line.at(x)).abs() > max(min_parting_db, significance * error) { return true }
  }

  false
}

// How much more light a trace has lost by some place than its baseline, whose level there is given.
// If the trace is dark there, it may have lost any amount more.
pub data Shortfall { db: F64, error_db: F64, baseline_db: F64, is_dark: Bool }

// Follows `now` along some sections of `before`, until it reaches its floor. It measures from the
// last fiber that the two share before `start_mm`.
pub fn shortfalls(
  start_mm: F64,
  sections: [Section],
  events: [Event],
  now: Fiber,
  before: Fiber,
) -> List<Shortfall> {
  if sections.is_empty() { return [] }
  stretches = shared_stretches(events, now, before)
  shared = stretches.last_where(stretch => stretch.from_mm < start_mm) else return []
  line = difference_over(Stretch { ..shared, to_mm: min(shared.to_mm, start_mm) }, now, before)
  cell_mm =
    max(now.to_mm(now.fitter.signal.width / 4), before.to_mm(before.fitter.signal.width / 4))
  lost_mm = if now.has_recovery and events.last() is some(stop) {
    F64(stop.clear_at_mm)
  } else {
    F64.infinity()
  }

  var found = List<Shortfall>()
  for section in sections {
    from_mm = before.place_mm(section.span.from) + before.lag_mm(now)
    to_mm = min(before.place_mm(section.span.to), now.place_mm(now.fitter.signal.size()))
    for i in 0..((to_mm - from_mm) / cell_mm).to_int_clamped(0, section.span.size()) {
      x = from_mm + (F64(i) + 0.5) * cell_mm
      baseline_db = before.blurred_level(x, cell_mm, now)
      level = if x < lost_mm { now.blurred_level(x, cell_mm, before) } else { now.floor_db }
      is_dark = level <= now.floor_db
      variance = line.variance_at(x)
        + before.blurred_variance(x, cell_mm, now)
        + if is_dark { 0.0 } else { now.blurred_variance(x, cell_mm, before) }
      db = baseline_db + line.at(x) - max(level, now.floor_db)
      found.push(Shortfall { db, error_db: variance.sqrt(), baseline_db, is_dark })
      if is_dark { return found }
    }
  }

  found
}

// A line is fitted to at most this many parts of a stretch.
const max_cells = 32

// Two traces of one fiber seldom differ in slope by more than this.
const drift_db_per_km = 0.035

// Two instruments never agree better than this over a pulse, however quiet they are.
const mismatch_db = 0.003

// Fits a line to how far `now` is above `before`. Its x is in millimeters.
pub fn difference_over(stretch: Stretch, now: Fiber, before: Fiber) -> Line {
  length_mm = stretch.to_mm - stretch.from_mm
  sample_mm = max(now.to_mm(1), before.to_mm(1))
  count = (length_mm / sample_mm).to_int_clamped(2, max_cells)
  cell_mm = length_mm / F64(count)
  mismatch = mismatch_db.powi(2) * max(now.ramp_mm(), before.ramp_mm()) / cell_mm
  var points = Moments {}
  for i in 0..count {
    // A stretch's last sample is the one before `to_mm`.
    x = stretch.from_mm + (F64(i) + 0.5) * cell_mm - sample_mm / 2.0
    difference = now.blurred_level(x, cell_mm, before) - before.blurred_level(x, cell_mm, now)
    variance = now.variance_over(x, cell_mm) + before.variance_over(x, cell_mm) + mismatch
    points.add(x, difference, 1.0 / variance)
  }

  // A short stretch can't show its own slope, so it's drawn toward none.
  own = points.line()
  slope_variance = 1.0 / (points.xx + (1e6 / drift_db_per_km).powi(2))
  drawn = Line { ..own, slope: points.xy * slope_variance, slope_variance }
  if (own.slope - drawn.slope) * points.xy > own_slope_cost { own } else { drawn }
}

pub fn Fiber.mm_per_sample(self) -> F64 { @fitter.signal.mm_per_sample }

// Returns the length of this many samples.
pub fn Fiber.to_mm(self, samples: Size) -> F64 { F64(samples) * @mm_per_sample() }

// These convert between a sample and its place along the cable.
pub fn Fiber.place_mm(self, sample: Size) -> F64 { @to_mm(sample) - @cord_mm }

pub fn Fiber.x_at(self, mm: F64) -> F64 { (mm + @cord_mm) / @mm_per_sample() }

pub fn Fiber.ramp_mm(self) -> F64 { ramp_pulses * @fitter.signal.pulse * @mm_per_sample() }

// Returns how much longer the other trace takes to show a step.
fn Fiber.lag_mm(self, other: Fiber) -> F64 { max(other.ramp_mm() - @ramp_mm(), 0.0) }

// This trace's own ramp has passed by `from_mm`.
pub fn Fiber.stretch(self, from_mm: F64, to_mm: F64, other: Fiber) -> Stretch {
  Stretch { from_mm, settled_mm: from_mm + @lag_mm(other), to_mm }
}

// Returns the mean level around `mm`, as it would be if this pulse were no shorter than the other.
fn Fiber.blurred_level(self, mm: F64, length_mm: F64, other: Fiber) -> F64 {
  blur_mm = @lag_mm(other) / ramp_pulses
  @level_over(mm - blur_mm / 2.0, length_mm.hypot(blur_mm))
}

fn Fiber.blurred_variance(self, mm: F64, length_mm: F64, other: Fiber) -> F64 {
  @variance_over(mm, max(length_mm.hypot(@lag_mm(other) / ramp_pulses), @to_mm(1)))
}

pub fn Fiber.level_over(self, center_mm: F64, length_mm: F64) -> F64 {
  (center, half) = (@x_at(center_mm), length_mm / @mm_per_sample() / 2.0)
  @fitter.signal.mean_between(center - half, center + half)
}

fn Fiber.variance_over(self, center_mm: F64, length_mm: F64) -> F64 {
  @fitter.variance_at(@x_at(center_mm)) * @mm_per_sample() / length_mm
}

// Returns roughly how far this trace falls from the end of one stretch to the start of the next.
fn Fiber.fall_between(self, near: Stretch, far: Stretch) -> F64 {
  (near_mm, far_mm) =
    (min(near.to_mm - near.from_mm, @ramp_mm()), min(far.to_mm - far.from_mm, @ramp_mm()))
  @level_over(near.to_mm - near_mm / 2.0, near_mm) - @level_over(far.from_mm + far_mm / 2.0, far_mm)
}

// Returns how far two stretches differ in slope, in dB per millimeter, if either is steep.
fn Fiber.kink(self, near: Stretch, far: Stretch) -> F64 {
  (some(a), some(b)) = (@section_at(near.to_mm), @section_at(far.to_mm)) else return 0.0
  if a.is_steep or b.is_steep {
    (a.line.slope - b.line.slope).abs() / @mm_per_sample()
  } else {
    0.0
  }
}

// Returns the last section that begins before a place.
pub fn Fiber.section_at(self, mm: F64) -> Section? {
  @sections.get(@sections.partition_point(section => @place_mm(section.span.from) < mm) - 1)
}

// An offset makes a step read low, by the offset's share of the power.
fn Fiber.hidden_share(self, mm: F64) -> F64 {
  @offset / to_power(@level_over(mm + @ramp_mm() / 2.0, @ramp_mm()))
}
