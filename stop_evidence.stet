// Looks at what the baseline's trace shows around the place where the later trace stops.
// verdict.stet decides what follows from that.

import ./event { Event }
import ./extent { falls_beyond }
import ./fiber { Fiber }
import ./matching { tolerance_mm }
import ./sections { Fitter, Section, between }
import ./shape { significance }
import ./shortfall { is_heavy, parts_before, shortfalls }
import ./witness { cuts_steep_fiber, may_be_receiver, sure_fiber }

pub data StopEvidence {
  // All that the baseline shows beyond may be its floor.
  may_be_floor: Bool = false,
  // The trace loses its light, and all that the baseline shows beyond may be its receiver's.
  may_be_receiver: Bool = false,
  // The trace ends on steep fiber, which the baseline shows going on inside one of its events.
  cuts_steep_fiber: Bool = false,
  // The trace loses its light, and falls just as the baseline's fiber does.
  falls_alike: Bool = false,
  // The trace is given up, and its last stretch surely loses 2 dB more than the baseline's fiber.
  has_lost_more: Bool = false,
  // The baseline surely shows only plain fiber where the last event begins.
  leaves_plain_fiber: Bool = false,
}

// `events` are those of `now`, and `baseline` has those of `before`.
pub fn gather_at_stop(
  events: [Event],
  baseline: [Event],
  now: Fiber,
  before: Fiber,
) -> StopEvidence {
  require not events.is_empty(), not baseline.is_empty()

  (stop, old_stop) = (events[events.size - 1], baseline[baseline.size - 1])
  StopEvidence {
    may_be_floor: not has_light_beyond(before, stop),
    may_be_receiver: may_be_receiver(stop, old_stop, events, now, before),
    cuts_steep_fiber: stop.kind == :end and cuts_steep_fiber(stop, events, now, before),
    falls_alike: not stop.is_fade() and falls_alike(stop, events, now, before),
    has_lost_more: stop.kind == :out_of_range and has_lost_more(stop, events, now, before),
    leaves_plain_fiber: plain_until_mm(before, stop, old_stop) is some(until_mm)
      and parts_before(until_mm, events, now, before),
  }
}

fn has_light_beyond(fiber: Fiber, event: Event) -> Bool {
  // The baseline may show the same event up to a pulse later.
  signal = fiber.fitter.signal
  x = fiber.x_at(F64(event.clear_at_mm)) + signal.pulse
  fiber.goes_dark or falls_beyond(fiber.fitter, fiber.sections, x)
}

// Tests whether a trace goes on beyond its last row just as the baseline's sections do.
fn falls_alike(stop: Event, events: [Event], now: Fiber, before: Fiber) -> Bool {
  from = before.x_at(F64(stop.clear_at_mm)).to_int_clamped(0, before.fitter.signal.size())
  sections = before.sections.filter_map(section => {
    Section { ..section, span: try between(max(section.span.from, from), section.span.to) }
  })

  found = shortfalls(F64(stop.distance_mm), sections, events, now, before)
  not found.is_empty() and found.all(short => {
    // A trace that was given up may have followed the baseline under its own floor.
    is_under = short.is_dark and short.db < 0.0 and stop.kind == :out_of_range
    is_under or short.db.abs() < max(1.0, 4.0 * short.error_db)
  })
}

// Tests whether a trace surely loses 2 dB more than the baseline's fiber in its last stretch.
// That's whatever it gave up, and any steep fiber before that.
fn has_lost_more(stop: Event, events: [Event], now: Fiber, before: Fiber) -> Bool {
  var from_mm = F64(stop.distance_mm)
  if now.sections.find_where(section => section.is_steep) is some(index) and index > 0 {
    from_mm = now.place_mm(now.sections[index - 1].span.to)
  }

  // An offset could hide some of the baseline's own loss, but then that wouldn't fall as usual.
  fiber = sure_fiber(from_mm, from_mm, now, before)
  count =
    fiber.find_where(section => not before.fitter.falls_as_usual(section.line)) else fiber.size
  shortfalls(from_mm, fiber[..count], events, now, before).any(short => is_heavy(short, 0.0))
    or shortfalls(from_mm, fiber[count..], events, now, before).any(short => {
      short.baseline_db >= before.trust.least_db
        and is_heavy(short, before.trust.hidden_db(short.baseline_db))
    })
}

// Returns how far a baseline goes on as plain fiber, if that's what it shows where an event begins.
// It may still hold a joint that's too slight for it, which the later trace counts as part of its
// end. So only a trace that parts from it before there has surely changed.
fn plain_until_mm(fiber: Fiber, event: Event, old_stop: Event) -> F64? {
  (at_mm, error_mm) = (F64(event.distance_mm), F64(event.distance_error_mm))
  own_error_mm = fiber.to_mm(fiber.fitter.signal.width / 2)
  drift_mm = F64(tolerance_mm(event, old_stop)) - error_mm - own_error_mm
  next = fiber.sections.partition_point(section => {
    fiber.place_mm(section.span.from) <= at_mm - error_mm - drift_mm
  })

  left_mm = fiber.place_mm(departure(fiber.fitter, try fiber.sections.get(next - 1)))
  joint_mm = if next == fiber.sections.size { F64(old_stop.distance_mm) } else { left_mm }
  until_mm = min(left_mm, joint_mm - own_error_mm) - drift_mm
  if until_mm >= at_mm + error_mm { until_mm } else { none }
}

// This is half of the smallest step that's looked for.
const min_stray_db = 0.025

// Returns the first sample after a section where the trace surely strays from its line.
fn departure(fitter: Fitter, section: Section) -> Size {
  count = fitter.signal.width / 4
  for at in section.span.to..fitter.signal.size() {
    x = F64(at) + F64(count - 1) / 2.0
    error_db = (fitter.variance_at(F64(section.span.to)) / F64(count)).sqrt()
    offset_db = fitter.signal.mean(at, at + count) - section.line.at(x)
    if offset_db.abs() > max(min_stray_db, significance * error_db) { return at }
  }

  fitter.signal.size()
}
