// Measures how much more light a cable loses than it did in its baseline.
//
// The two tables may share a loss out differently among rows and sections, so this doesn't compare
// them. It follows how far one trace lies below the other, on plain fiber that both show. The loss
// that was added between two places is how much that grows, and whatever is unchanged cancels.

import ./difference { Stretch, difference_over, has_cord, overlap, stretch_of }
import ./event { Event, Millidecibels, Millimeters, to_mdb }
import ./fiber { Fiber }
import ./line { Line }
import ./matching { partner }
import ./steps { Step }

pub data AddedLoss {
  // Ahead of the first fiber that both traces show, if their levels can be compared as they are.
  launch_mdb: Millidecibels?,
  // All from there to `until_mm`, and that too if neither trace has a cord.
  cable: Step,
  until_mm: Millimeters,
  // For each event, that of the section that leads to it, or none if that can't be measured.
  sections: List<Step?>,
}

// Each event has its section, and none is measured that begins beyond what's compared.
pub spec fn is_within_cable(added: AddedLoss, events: [Event]) -> Bool {
  added.sections.size == events.size and every i in 1..events.size {
    added.sections[i] is none or events[i - 1].distance_mm < added.until_mm
  }
}

// Returns none if the two traces show no fiber together that can be trusted. `events` are those of
// `now`, and `baseline` those of `before`. `has_same_scale` says that equal levels are equal
// losses.
pub fn measure_added_loss(
  events: [Event],
  baseline: [Event],
  now: Fiber,
  before: Fiber,
  has_same_scale: Bool,
) -> AddedLoss? {
  claim if result is some(added) { (added.launch_mdb is not none) == has_same_scale }
  claim if result is some(added) { is_within_cable(added, events) }
  claim if result is some(added) {
    events.last() is some(stop)
      and baseline.last() is some(old_stop)
      and added.until_mm <= min(stop.distance_mm, old_stop.distance_mm)
  }

  last_mm = min((try events.last()).distance_mm, (try baseline.last()).distance_mm)
  stop_mm = min(F64(last_mm), min(trusted_until_mm(now), trusted_until_mm(before)))
  pulse_mm = F64(max(now.fitter.signal.resolution_mm, before.fitter.signal.resolution_mm))
  plain = overlap(plain_stretches(now, before), plain_stretches(before, now))
  clear = overlap(
    between_rows(events, baseline, now, pulse_mm),
    between_rows(baseline, events, before, pulse_mm),
  )
  pieces = overlap(plain, clear).filter_map(stretch => {
    (from_mm, to_mm) = (stretch.settled_mm, min(stretch.to_mm, stop_mm))
    if to_mm - from_mm < min_piece_pulses * pulse_mm { return none }
    line = difference_over(Stretch { from_mm, settled_mm: from_mm, to_mm }, now, before)
    Piece { from_mm, to_mm, line }
  })

  // The first piece may be the last of both cords, which brings the cable's connector in.
  (near, far) = (try pieces.first(), try pieces.last())
  if far.from_mm < 0.0 { return none }
  (start, end) = (near.point_toward(0.0), far.point_toward(stop_mm))
  until_mm = end.mm.round().to_int_clamped(0, last_mm)
  sections = List.filled_by(events.size, i => {
    from_mm = if i == 0 { 0 } else { events[i - 1].distance_mm }
    to_mm = min(events[i].distance_mm, until_mm)
    if i > 0 and from_mm >= until_mm { return none }

    // A connector that has no row counts in the first section, as any other joint would.
    first = if i == 0 and to_mm > 0 {
      0
    } else {
      pieces.partition_point(piece => piece.line.center < F64(from_mm))
    }

    added_within(F64(from_mm), F64(to_mm), pieces[first..], now, before)
  })

  if has_same_scale and not has_cord(now, before) {
    launch = try added_until(start, now, before)
    return AddedLoss {
      launch_mdb: launch.added_mdb,
      cable: try added_until(end, now, before),
      until_mm,
      sections,
    }
  }

  // What's lost ahead of a cord may be the cord's own, so it doesn't count in the cable.
  AddedLoss {
    launch_mdb: if has_same_scale { try to_mdb(before.launch_db - now.launch_db) } else { none },
    cable: try added_between(start, end, now, before),
    until_mm,
    sections,
  }
}

// Returns where a trace first comes too near to its floor.
fn trusted_until_mm(fiber: Fiber) -> F64 {
  var until_mm = 0.0
  for section in fiber.sections {
    (from, to) = (F64(section.span.from), F64(section.span.to))
    margin_db = section.line.at(from) - fiber.trust.least_db
    if margin_db <= 0.0 { return until_mm }
    if section.line.at(to) < fiber.trust.least_db {
      return (from - margin_db / section.line.slope) * fiber.mm_per_sample() - fiber.origin_mm
    }

    until_mm = fiber.place_mm(section.span.to)
  }

  F64.infinity()
}

// Returns a trace's sections, less any fiber that's bright enough to saturate its receiver.
fn plain_stretches(fiber: Fiber, other: Fiber) -> List<Stretch> {
  signal = fiber.fitter.signal
  fiber.sections.map(section => {
    levels = signal.window(section.span.from, section.span.to)
    saturated = levels.find_last_where(level => level == signal.top) else -1
    from_mm = fiber.place_mm(section.span.from) + F64(saturated + 1) * signal.mm_per_sample
    stretch_of(fiber, from_mm, fiber.place_mm(section.span.to), other)
  })
}

// The last of a reflection's tail can pass for fiber, this many pulses from where it begins, or one
// beyond its dead zone.
const tail_pulses = 3.0

// Returns the stretch that leads to each of a trace's events. It's clear of wherever either trace
// may have the joints at its ends. `pulse_mm` is the longer pulse's length.
fn between_rows(events: [Event], others: [Event], fiber: Fiber, pulse_mm: F64) -> List<Stretch> {
  // The instrument's own connector reflects, and so may a joint in its dead zone.
  clear_mm = fiber.place_mm((fiber.sections.first() else return []).span.from)
  var stretches = List<Stretch>()
  var from_mm = max(clear_mm + pulse_mm, fiber.launch_mm + tail_pulses * pulse_mm)
  for i, event in events {
    other = if partner(events, i, others) is some(j) { others[j] } else { event }
    to_mm = min(earliest_mm(event), earliest_mm(other))
    if from_mm < to_mm {
      stretches.push(Stretch { from_mm, settled_mm: from_mm, to_mm })
    }

    from_mm = max(from_mm, quiet_mm(event, pulse_mm))
  }

  stretches
}

fn earliest_mm(event: Event) -> F64 { F64(event.distance_mm - event.distance_error_mm) }

fn quiet_mm(event: Event, pulse_mm: F64) -> F64 {
  clear_mm = F64(max(event.clear_at_mm, event.distance_mm + event.distance_error_mm))
  if event.reflectance_mdb is none { return clear_mm }

  // In a group, the reflection may be the last member. An error is half of the trace's own pulse.
  last_mm = if event.kind == :group { event.clear_at_mm - 2 * event.distance_error_mm } else { 0 }
  max(clear_mm + pulse_mm, F64(max(event.distance_mm, last_mm)) + tail_pulses * pulse_mm)
}

// Plain fiber that both traces show, and how far the later one is above the baseline there.
data Piece { from_mm: F64, to_mm: F64, line: Line }

// That's at least two samples of each trace, which a line needs.
const min_piece_pulses = 0.5

// A place where a piece's line is read.
data Point { piece: Piece, mm: F64 }

// Fiber goes on into the dead zones at its ends, so a line is followed for up to half its length.
fn Piece.point_toward(self, mm: F64) -> Point {
  reach_mm = (@to_mm - @from_mm) / 2.0
  Point { piece: self, mm: min(max(mm, @from_mm - reach_mm), @to_mm + reach_mm) }
}

// The first piece is the one to measure from. Returns none if there's none before `to_mm`.
fn added_within(from_mm: F64, to_mm: F64, pieces: [Piece], now: Fiber, before: Fiber) -> Step? {
  next = pieces.partition_point(piece => piece.line.center < to_mm)
  if next == 0 { return none }
  added_between(pieces[0].point_toward(from_mm), pieces[next - 1].point_toward(to_mm), now, before)
}

fn added_between(near: Point, far: Point, now: Fiber, before: Fiber) -> Step? {
  (a, b) = (near.piece.line, far.piece.line)
  added_db = a.at(near.mm) - b.at(far.mm)
  variance = if a.center == b.center {
    a.slope_variance * (far.mm - near.mm).powi(2)
  } else {
    a.variance_at(near.mm) + b.variance_at(far.mm)
  }

  dimmed = may_hide(added_db, now, before)
  hidden_db = (far.hidden_db(dimmed) - near.hidden_db(dimmed)).abs()

  // A longer pulse shows the fiber later, which moves its level further where that's steeper.
  lag_mm = (now.ramp_mm() - before.ramp_mm()).abs() / 2.0
  lag_db = lag_mm * (far.piece.slope(now) - near.piece.slope(now)).abs()
  to_step(added_db, variance, hidden_db + lag_db)
}

// Returns all that has been added from the instrument on, for traces with the same scale.
fn added_until(point: Point, now: Fiber, before: Fiber) -> Step? {
  line = point.piece.line
  added_db = -line.at(point.mm)
  to_step(added_db, line.variance_at(point.mm), point.hidden_db(may_hide(added_db, now, before)))
}

// Returns the trace whose offset could pass for this change. An offset hides loss, so the
// baseline's can only make a cable look worse, and the later trace's better.
fn may_hide(added_db: F64, now: Fiber, before: Fiber) -> read Fiber {
  if added_db > 0.0 { before } else { now }
}

// Filtered noise is measured on few windows, and may be this many times what it seems.
const noise_allowance = 1.3

// `bias_db` is the most that the instruments could have added. A change takes four times its error,
// which puts it clear of that with some to spare.
fn to_step(added_db: F64, variance: F64, bias_db: F64) -> Step? {
  error_db = noise_allowance * variance.sqrt() + bias_db / 3.0
  Step { added_mdb: try to_mdb(added_db), error_mdb: try to_mdb(error_db) }
}

// Returns roughly how one trace rises along a piece, in dB per millimeter.
fn Piece.slope(self, fiber: Fiber) -> F64 {
  half_mm = (@to_mm - @from_mm) / 2.0
  (near_mm, far_mm) = (@from_mm + half_mm / 2.0, @to_mm - half_mm / 2.0)
  (fiber.level_over(far_mm, half_mm) - fiber.level_over(near_mm, half_mm)) / half_mm
}

fn Point.hidden_db(self, fiber: Fiber) -> F64 {
  middle_mm = (@piece.from_mm + @piece.to_mm) / 2.0
  mean_db = fiber.level_over(middle_mm, @piece.to_mm - @piece.from_mm)
  fiber.trust.hidden_db(mean_db + @piece.slope(fiber) * (@mm - middle_mm))
}
