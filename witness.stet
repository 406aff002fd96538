// Tells fiber from the receiver's own light, where that takes both of a cable's traces.
//
// Either trace may show that the other's recovery is fiber. And an end is no break if all that the
// baseline shows beyond it may be its receiver's light. receiver.stet explains the words.

import ./difference { Stretch, difference_over }
import ./ending { min_end_drop_mdb, min_sudden_drop_db }
import ./event { Event }
import ./fiber { Fiber, lacks_reflection }
import ./line { Line }
import ./matching { tolerance_mm }
import ./reading { Readings }
import ./receiver { fiber_beyond, is_fast, least_tail_fall }
import ./recovery { Recovery, line_without_offset, min_recovery_db_per_km }
import ./sections { Section, between }
import ./settings { Settings }
import ./shortfall { is_heavy, shortfalls }
import ./steep { find_steep_fiber }

// Tests whether `other` shows that what may be a recovery in `own` is fiber. Its cord is longer by
// `shift_mm`. Neither trace has had its cord left out yet, so places count from the instrument of
// `own`.
pub fn shows_recovery_as_fiber(
  other: Readings,
  own: Readings,
  shift_mm: Int,
  settings: Settings,
) -> Bool {
  reading = own.recovered else return false
  shown = if other.recovered is some(recovered) { recovered } else { other.plain }
  (some(stop), some(own_fiber), some(other_fiber)) =
    (reading.events.list.last(), reading.fiber, shown.fiber) else return false
  recovery = own_fiber.recovery else return false
  falls_as_fiber(recovery, stop, own_fiber, other_fiber.counted_from(F64(shift_mm)), settings)
}

// Two falls are alike if their slopes differ by less than this share.
const max_slope_mismatch = 0.2

// Light that's dimmer than some fiber's by this much doesn't hold that.
const min_shortfall_db = 1.0

// Tests whether another trace of the cable shows fiber that falls as a recovery does. `stop` is the
// recovery's reflection in `own`.
fn falls_as_fiber(
  recovery: Recovery,
  stop: Event,
  own: Fiber,
  other: Fiber,
  settings: Settings,
) -> Bool {
  (some(lead), some(last)) = (own.sections.last(), other.sections.last()) else return false
  ramp_mm = max(own.ramp_mm(), other.ramp_mm())

  // The two are compared as far on as both go, where the reflection's own light counts least.
  clear_mm = own.place_mm(recovery.spike.to) + ramp_mm
  to_mm = min(own.place_mm(recovery.span.to), other.place_mm(last.span.to))
  from_mm = max(clear_mm, min(own.place_mm(recovery.span.from), (clear_mm + to_mm) / 2.0))
  (some(light), some(fiber)) =
    (fall_over(from_mm, to_mm, own), fall_over(from_mm, to_mm, other)) else return false
  if -fiber.slope < min_recovery_db_per_km / 2e6 { return false }

  lead_mm = own.place_mm(lead.span.to) - ramp_mm / 2.0
  start_mm =
    min(max(lead_mm - 8.0 * ramp_mm, own.place_mm(lead.span.from)), lead_mm - ramp_mm / 2.0)
  gain =
    difference_over(Stretch { from_mm: start_mm, settled_mm: start_mm, to_mm: lead_mm }, own, other)
  short_db = fiber.at(light.center) + gain.level - light.level

  // The joint may have lost more since, but not as much as an end does.
  slope_error = (light.slope_variance + fiber.slope_variance).sqrt()
  is_alike = (light.slope - fiber.slope).abs()
      < max(-max_slope_mismatch * fiber.slope, 4.0 * slope_error)
    and -min_sudden_drop_db < short_db < F64(min_end_drop_mdb) / 1000.0
  if is_alike { return true }

  // Only one of the receivers may be slow, and then its recovery from an old reflection hides the
  // fiber.
  not lacks_reflection(other, stop, settings)
    and fiber.at(to_mm) + gain.level - light.at(to_mm) < min_shortfall_db
}

// Fits a line to a trace, whose x is in millimeters.
fn fall_over(from_mm: F64, to_mm: F64, fiber: Fiber) -> Line? {
  size = fiber.fitter.signal.size()
  span = try between(
    fiber.x_at(from_mm).to_int_clamped(0, size),
    fiber.x_at(to_mm).to_int_clamped(0, size),
  )
  if span.size() < 3 { return none }
  line = line_without_offset(fiber.fitter, fiber.offset, span)
  mm = fiber.mm_per_sample()
  Line {
    ..line,
    center: line.center * mm - fiber.origin_mm,
    slope: line.slope / mm,
    slope_variance: line.slope_variance / mm.powi(2),
  }
}

// Tests whether all that the baseline shows beyond a trace's stop may be its receiver's light. A
// noisy one may take that for fiber, and the last of it for a sudden loss. But it doesn't end, or
// reflect further on.
pub fn may_be_receiver(
  stop: Event,
  old_stop: Event,
  events: [Event],
  now: Fiber,
  before: Fiber,
) -> Bool {
  further_mm = old_stop.distance_mm - stop.distance_mm
  reflects = old_stop.reflectance_mdb is not none and further_mm > tolerance_mm(stop, old_stop)

  // A slow receiver flattens an end's weak spike into a last pulse of fiber.
  may_be_spike = stop.reflectance_mdb is not none
    and F64(further_mm) <= 1.5 * before.ramp_mm()
    and not is_fast(
      before.fitter.signal,
      least_tail_fall(before.fitter, before.sections, before.floor_db),
    )
  ends = old_stop.loss_mdb >= min_end_drop_mdb and not may_be_spike
  if stop.is_fade() or further_mm <= 0 or ends or reflects { return false }

  // Steep fiber that both traces show leading up to the end isn't the receiver's light.
  is_steep = now.sections.last()?.is_steep == true
  if is_steep and cuts_steep_fiber(stop, events, now, before) { return false }

  // A dead zone ends at half power, which is at least half a pulse after the fiber does.
  latest_mm = F64(stop.clear_at_mm) - now.to_mm(now.fitter.signal.width / 2)
  sure_fiber(F64(stop.distance_mm), latest_mm, now, before).is_empty()
}

// Returns the baseline's sections from a pulse beyond `until_mm`, but for any that may be the
// receiver's light behind an end between `from_mm` and there.
pub fn sure_fiber(from_mm: F64, until_mm: F64, now: Fiber, before: Fiber) -> List<Section> {
  x = before.x_at(until_mm) + before.fitter.signal.pulse
  lead = now.section_at(from_mm) else return []
  fall = -lead.line.slope * before.mm_per_sample() / now.mm_per_sample()
  fiber_beyond(before.fitter, before.sections, before.floor_db, before.x_at(from_mm), x, fall)
}

// Between ordinary fiber, a steep stretch is one event with all of its loss. That loss comes too
// slowly to explain an end in it.
pub fn cuts_steep_fiber(end: Event, events: [Event], now: Fiber, before: Fiber) -> Bool {
  x = before.x_at(F64(end.clear_at_mm))
  next = before.sections.partition_point(section => F64(section.span.from) <= x)
  (some(near), some(far)) =
    (before.sections.get(next - 1), before.sections.get(next)) else return false
  if x <= F64(near.span.to) { return false }
  steep = find_steep_fiber(before.fitter, before.sections, before.floor_db, near, far.span.from)
  across = steep.filter(section => F64(section.span.from) <= x < F64(section.span.to))
  shortfalls(before.place_mm(near.span.to), across, events, now, before)
    .any(short => is_heavy(short, 0.0))
}
