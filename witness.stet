// Asks one trace of a cable whether the last light in the other is fiber.

import ./difference { Stretch, difference_over }
import ./ending { min_end_drop_mdb, min_sudden_drop_db }
import ./event { Event }
import ./fiber { Fiber, lacks_reflection }
import ./line { Line }
import ./reading { Readings }
import ./recovery { Recovery, line_without_offset, min_recovery_db_per_km }
import ./sections { between }
import ./settings { Settings }

// Tests whether `other` shows that what may be a recovery in `own` is fiber. Its cord is longer by
// `shift_mm`. Neither trace has had its cord left out yet, so places count from the instrument of
// `own`.
pub fn shows_recovery_as_fiber(
  other: Readings,
  own: Readings,
  shift_mm: Int,
  settings: Settings,
) -> Bool {
  reading = own.recovered else return false
  shown = if other.recovered is some(recovered) { recovered } else { other.plain }
  (some(stop), some(own_fiber), some(other_fiber)) =
    (reading.events.list.last(), reading.fiber, shown.fiber) else return false
  recovery = own_fiber.recovery else return false
  falls_as_fiber(recovery, stop, own_fiber, other_fiber.counted_from(F64(shift_mm)), settings)
}

// Two falls are alike if their slopes differ by less than this share.
const max_slope_mismatch = 0.2

// Light that's dimmer than some fiber's by this much doesn't hold that.
const min_shortfall_db = 1.0

// Tests whether another trace of the cable shows fiber that falls as a recovery does. `stop` is the
// recovery's reflection in `own`.
fn falls_as_fiber(
  recovery: Recovery,
  stop: Event,
  own: Fiber,
  other: Fiber,
  settings: Settings,
) -> Bool {
  (some(lead), some(last)) = (own.sections.last(), other.sections.last()) else return false
  ramp_mm = max(own.ramp_mm(), other.ramp_mm())

  // The two are compared as far on as both go, where the reflection's own light counts least.
  clear_mm = own.place_mm(recovery.spike.to) + ramp_mm
  to_mm = min(own.place_mm(recovery.span.to), other.place_mm(last.span.to))
  from_mm = max(clear_mm, min(own.place_mm(recovery.span.from), (clear_mm + to_mm) / 2.0))
  (some(light), some(fiber)) =
    (fall_over(from_mm, to_mm, own), fall_over(from_mm, to_mm, other)) else return false
  if -fiber.slope < min_recovery_db_per_km / 2e6 { return false }

  lead_mm = own.place_mm(lead.span.to) - ramp_mm / 2.0
  start_mm =
    min(max(lead_mm - 8.0 * ramp_mm, own.place_mm(lead.span.from)), lead_mm - ramp_mm / 2.0)
  gain =
    difference_over(Stretch { from_mm: start_mm, settled_mm: start_mm, to_mm: lead_mm }, own, other)
  short_db = fiber.at(light.center) + gain.level - light.level

  // The joint may have lost more since, but not as much as an end does.
  slope_error = (light.slope_variance + fiber.slope_variance).sqrt()
  is_alike = (light.slope - fiber.slope).abs()
      < max(-max_slope_mismatch * fiber.slope, 4.0 * slope_error)
    and -min_sudden_drop_db < short_db < F64(min_end_drop_mdb) / 1000.0
  if is_alike { return true }

  // Only one of the receivers may be slow, and then its recovery from an old reflection hides the
  // fiber.
  not lacks_reflection(other, stop, settings)
    and fiber.at(to_mm) + gain.level - light.at(to_mm) < min_shortfall_db
}

// Fits a line to a trace, whose x is in millimeters.
fn fall_over(from_mm: F64, to_mm: F64, fiber: Fiber) -> Line? {
  size = fiber.fitter.signal.size()
  span = try between(
    fiber.x_at(from_mm).to_int_clamped(0, size),
    fiber.x_at(to_mm).to_int_clamped(0, size),
  )
  if span.size() < 3 { return none }
  line = line_without_offset(fiber.fitter, fiber.offset, span)
  mm = fiber.mm_per_sample()
  Line {
    ..line,
    center: line.center * mm - fiber.origin_mm,
    slope: line.slope / mm,
    slope_variance: line.slope_variance / mm.powi(2),
  }
}
