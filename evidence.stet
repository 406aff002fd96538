// Looks in the baseline's own trace for each of a trace's events. The baseline's table may lack one
// that was always there, because it was too slight for that pulse, or was counted with a neighbor.

import ./difference { Stretch, difference_over, has_cord }
import ./ending { min_end_drop_mdb, min_sudden_drop_db }
import ./event { Event }
import ./fiber { Fiber, lacks_reflection }
import ./line { Line }
import ./matching { partner }
import ./recovery { Recovery, line_without_offset, min_recovery_db_per_km }
import ./sections { between }
import ./settings { Settings }
import ./steps { Step, measure_steps }

pub data Evidence {
  // This is none if the event's loss can't be measured in both traces.
  step: Step? = none,
  // The event reflects, and the baseline would surely have shown that.
  is_new_reflection: Bool = false,
  // Steep fiber follows, whose loss the baseline may count as this event's.
  leads_to_steep_fiber: Bool = false,
  // One of the traces can't tell this joint from its launch or its cord, so it can't be compared.
  is_at_launch: Bool = false,
}

// Returns the evidence for each of `events`, which are those of `now`. `baseline` has those of
// `before`.
pub fn gather(
  events: [Event],
  baseline: [Event],
  now: Fiber,
  before: Fiber,
  settings: Settings,
) -> List<Evidence> {
  claim result.size == events.size

  steps = measure_steps(events, now, before)
  List.filled_by(events.size, i => Evidence {
    step: steps[i],
    is_new_reflection: not is_at_launch(events[i], now, before)
      and lacks_reflection(before, events[i], settings),
    leads_to_steep_fiber: now.section_at(F64(events[i].clear_at_mm) + now.ramp_mm())?.is_steep
      == true,
    is_at_launch: not events[i].kind.is_final()
      and (is_at_launch(events[i], now, before)
        or (partner(events, i, baseline) is some(j) and is_at_launch(baseline[j], now, before))),
  })
}

// A cord shows joints that another trace has in its launch's dead zone, and may add one of its own
// to the connector. This tests whether an event begins before either trace's first section.
fn is_at_launch(event: Event, now: Fiber, before: Fiber) -> Bool {
  has_cord(now, before) and (begins_after(now, event) or begins_after(before, event))
}

fn begins_after(fiber: Fiber, event: Event) -> Bool {
  fiber.sections.first() is some(first) and F64(event.distance_mm) < fiber.place_mm(first.span.from)
}

// Two falls are alike if their slopes differ by less than this share.
const max_slope_mismatch = 0.2

// Light that's dimmer than some fiber's by this much doesn't hold that.
const min_shortfall_db = 1.0

// Tests whether another trace of the cable shows fiber that falls as a recovery does. `stop` is the
// recovery's reflection in `own`.
pub fn falls_as_fiber(
  recovery: Recovery,
  stop: Event,
  own: Fiber,
  other: Fiber,
  settings: Settings,
) -> Bool {
  (some(lead), some(last)) = (own.sections.last(), other.sections.last()) else return false
  ramp_mm = max(own.ramp_mm(), other.ramp_mm())

  // The two are compared as far on as both go, where the reflection's own light counts least.
  clear_mm = own.place_mm(recovery.spike.to) + ramp_mm
  to_mm = min(own.place_mm(recovery.span.to), other.place_mm(last.span.to))
  from_mm = max(clear_mm, min(own.place_mm(recovery.span.from), (clear_mm + to_mm) / 2.0))
  (some(light), some(fiber)) =
    (fall_over(from_mm, to_mm, own), fall_over(from_mm, to_mm, other)) else return false
  if -fiber.slope < min_recovery_db_per_km / 2e6 { return false }

  lead_mm = own.place_mm(lead.span.to) - ramp_mm / 2.0
  start_mm =
    min(max(lead_mm - 8.0 * ramp_mm, own.place_mm(lead.span.from)), lead_mm - ramp_mm / 2.0)
  gain =
    difference_over(Stretch { from_mm: start_mm, settled_mm: start_mm, to_mm: lead_mm }, own, other)
  short_db = fiber.at(light.center) + gain.level - light.level

  // The joint may have lost more since, but not as much as an end does.
  slope_error = (light.slope_variance + fiber.slope_variance).sqrt()
  is_alike = (light.slope - fiber.slope).abs()
      < max(-max_slope_mismatch * fiber.slope, 4.0 * slope_error)
    and -min_sudden_drop_db < short_db < F64(min_end_drop_mdb) / 1000.0
  if is_alike { return true }

  // Only one of the receivers may be slow, and then its recovery from an old reflection hides the
  // fiber.
  not lacks_reflection(other, stop, settings)
    and fiber.at(to_mm) + gain.level - light.at(to_mm) < min_shortfall_db
}

// Fits a line to a trace, whose x is in millimeters.
fn fall_over(from_mm: F64, to_mm: F64, fiber: Fiber) -> Line? {
  size = fiber.fitter.signal.size()
  span = try between(
    fiber.x_at(from_mm).to_int_clamped(0, size),
    fiber.x_at(to_mm).to_int_clamped(0, size),
  )
  if span.size() < 3 { return none }
  line = line_without_offset(fiber.fitter, fiber.offset, span)
  mm = fiber.mm_per_sample()
  Line {
    ..line,
    center: line.center * mm - fiber.cord_mm,
    slope: line.slope / mm,
    slope_variance: line.slope_variance / mm.powi(2),
  }
}
