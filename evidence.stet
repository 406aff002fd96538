// Looks in the baseline's own trace for each of a trace's events. The baseline's table may lack one
// that was always there, because it was too slight for that pulse, or was counted with a neighbor.

import ./ending { falls_beyond, fiber_beyond, min_end_drop_mdb, min_sudden_drop_db }
import ./event { Event }
import ./line { Line }
import ./matching { partner, tolerance_mm }
import ./receiver { is_fast, least_tail_fall }
import ./recovery { Recovery, line_without_offset, min_recovery_db_per_km }
import ./sections { Fitter, Section, between }
import ./settings { Settings }
import ./shape { min_height_db, significance }
import ./steep { find_steep_fiber }
import ./steps {
  Fiber, Shortfall, Step, Stretch, difference_over, has_cord, measure_steps, parts_before,
  shortfalls,
}
import ./trace { to_level }

pub data Evidence {
  // This is none if the event's loss can't be measured in both traces.
  step: Step? = none,
  // The event reflects, and the baseline would surely have shown that.
  is_new_reflection: Bool = false,
  // Steep fiber follows, whose loss the baseline may count as this event's.
  leads_to_steep_fiber: Bool = false,
  // The trace stops here, and all that the baseline shows beyond may be its floor.
  may_be_floor: Bool = false,
  // The trace loses its light here, and all that the baseline shows beyond may be a tail.
  may_be_tail: Bool = false,
  // The trace ends here, on steep fiber that the baseline shows going on inside one of its events.
  cuts_steep_fiber: Bool = false,
  // The trace loses its light here, and falls just as the baseline's fiber does.
  falls_alike: Bool = false,
  // The trace is given up here, and its last stretch surely loses 2 dB more than the baseline's
  // fiber.
  has_lost_more: Bool = false,
  // The trace stops here, and the baseline surely shows only plain fiber where that begins.
  leaves_plain_fiber: Bool = false,
  // One of the traces can't tell this joint from its launch or its cord, so it can't be compared.
  is_at_launch: Bool = false,
}

// Returns the evidence for each of `events`, which are those of `now`. `baseline` has those of
// `before`.
pub fn gather(
  events: [Event],
  baseline: [Event],
  now: Fiber,
  before: Fiber,
  settings: Settings,
) -> List<Evidence> {
  require not baseline.is_empty()
  claim result.size == events.size

  old_stop = baseline[baseline.size - 1]
  steps = measure_steps(events, now, before)
  List.filled_by(events.size, i => Evidence {
    step: steps[i],
    is_new_reflection: not is_at_launch(events[i], now, before)
      and lacks_reflection(before, events[i], settings),
    leads_to_steep_fiber: now.section_at(F64(events[i].clear_at_mm) + now.ramp_mm())?.is_steep
      == true,
    may_be_floor: events[i].kind.is_final() and not has_light_beyond(before, events[i]),
    may_be_tail: events[i].kind.is_final()
      and may_be_tail(events[i], old_stop, events, now, before),
    cuts_steep_fiber: events[i].kind == :end and cuts_steep_fiber(events[i], events, now, before),
    falls_alike: events[i].kind.is_final()
      and not events[i].is_fade()
      and falls_alike(events[i], events, now, before),
    has_lost_more: events[i].kind == :out_of_range
      and has_lost_more(events[i], events, now, before),
    leaves_plain_fiber: events[i].kind.is_final()
      and plain_until_mm(before, events[i], old_stop) is some(until_mm)
      and parts_before(until_mm, events, now, before),
    is_at_launch: not events[i].kind.is_final()
      and (is_at_launch(events[i], now, before)
        or (partner(events, i, baseline) is some(j) and is_at_launch(baseline[j], now, before))),
  })
}

// A cord shows joints that another trace has in its launch's dead zone, and may add one of its own
// to the connector. This tests whether an event begins before either trace's first section.
fn is_at_launch(event: Event, now: Fiber, before: Fiber) -> Bool {
  has_cord(now, before) and (begins_after(now, event) or begins_after(before, event))
}

fn begins_after(fiber: Fiber, event: Event) -> Bool {
  fiber.sections.first() is some(first) and F64(event.distance_mm) < fiber.place_mm(first.span.from)
}

// Returns how far a baseline goes on as plain fiber, if that's what it shows where an event begins.
// It may still hold a joint that's too slight for it, which the later trace counts as part of its
// end. So only a trace that parts from it before there has surely changed.
fn plain_until_mm(fiber: Fiber, event: Event, old_stop: Event) -> F64? {
  (at_mm, error_mm) = (F64(event.distance_mm), F64(event.distance_error_mm))
  own_error_mm = fiber.to_mm(fiber.fitter.signal.width / 2)
  drift_mm = F64(tolerance_mm(event, old_stop)) - error_mm - own_error_mm
  next = fiber.sections.partition_point(section => {
    fiber.place_mm(section.span.from) <= at_mm - error_mm - drift_mm
  })

  left_mm = fiber.place_mm(departure(fiber.fitter, try fiber.sections.get(next - 1)))
  joint_mm = if next == fiber.sections.size { F64(old_stop.distance_mm) } else { left_mm }
  until_mm = min(left_mm, joint_mm - own_error_mm) - drift_mm
  if until_mm >= at_mm + error_mm { until_mm } else { none }
}

// This is half of the smallest step that's looked for.
const min_stray_db = 0.025

// Returns the first sample after a section where the trace surely strays from its line.
fn departure(fitter: Fitter, section: Section) -> Size {
  count = fitter.signal.width / 4
  for at in section.span.to..fitter.signal.size() {
    x = F64(at) + F64(count - 1) / 2.0
    error_db = (fitter.variance_at(F64(section.span.to)) / F64(count)).sqrt()
    offset_db = fitter.signal.mean(at, at + count) - section.line.at(x)
    if offset_db.abs() > max(min_stray_db, significance * error_db) { return at }
  }

  fitter.signal.size()
}

// Returns the baseline's sections from a pulse beyond `until_mm`, but for any that may be the tail
// of an end between `from_mm` and there.
fn sure_fiber(from_mm: F64, until_mm: F64, now: Fiber, before: Fiber) -> List<Section> {
  x = before.x_at(until_mm) + before.fitter.signal.pulse
  lead = now.section_at(from_mm) else return []
  fall = -lead.line.slope * before.mm_per_sample() / now.mm_per_sample()
  fiber_beyond(before.fitter, before.sections, before.floor_db, before.x_at(from_mm), x, fall)
}

// A noisy baseline may take a tail for fiber, and the last of it for a sudden loss. But a tail
// doesn't end, or reflect further on.
fn may_be_tail(stop: Event, old_stop: Event, events: [Event], now: Fiber, before: Fiber) -> Bool {
  further_mm = old_stop.distance_mm - stop.distance_mm
  reflects = old_stop.reflectance_mdb is not none and further_mm > tolerance_mm(stop, old_stop)

  // A slow receiver flattens an end's weak spike into a last pulse of fiber.
  may_be_spike = stop.reflectance_mdb is not none
    and F64(further_mm) <= 1.5 * before.ramp_mm()
    and not is_fast(
      before.fitter.signal,
      least_tail_fall(before.fitter, before.sections, before.floor_db),
    )
  ends = old_stop.loss_mdb >= min_end_drop_mdb and not may_be_spike
  if stop.is_fade() or further_mm <= 0 or ends or reflects { return false }

  // Steep fiber that both traces show leading up to the end isn't its tail.
  is_steep = now.sections.last()?.is_steep == true
  if is_steep and cuts_steep_fiber(stop, events, now, before) { return false }

  // A dead zone ends at half power, which is at least half a pulse after the fiber does.
  latest_mm = F64(stop.clear_at_mm) - now.to_mm(now.fitter.signal.width / 2)
  sure_fiber(F64(stop.distance_mm), latest_mm, now, before).is_empty()
}

// Tests whether a trace goes on beyond its last row just as the baseline's sections do.
fn falls_alike(stop: Event, events: [Event], now: Fiber, before: Fiber) -> Bool {
  from = before.x_at(F64(stop.clear_at_mm)).to_int_clamped(0, before.fitter.signal.size())
  sections = before.sections.filter_map(section => {
    Section { ..section, span: try between(max(section.span.from, from), section.span.to) }
  })

  found = shortfalls(F64(stop.distance_mm), sections, events, now, before)
  not found.is_empty() and found.all(short => {
    // A trace that was given up may have followed the baseline under its own floor.
    is_under = short.is_dark and short.db < 0.0 and stop.kind == :out_of_range
    is_under or short.db.abs() < max(1.0, 4.0 * short.error_db)
  })
}

// Tests whether a trace surely loses 2 dB more than the baseline's fiber in its last stretch.
// That's whatever it gave up, and any steep fiber before that.
fn has_lost_more(stop: Event, events: [Event], now: Fiber, before: Fiber) -> Bool {
  var from_mm = F64(stop.distance_mm)
  if now.sections.find_where(section => section.is_steep) is some(index) and index > 0 {
    from_mm = now.place_mm(now.sections[index - 1].span.to)
  }

  // An offset could hide some of the baseline's own loss, but then that wouldn't fall as usual.
  fiber = sure_fiber(from_mm, from_mm, now, before)
  count =
    fiber.find_where(section => not before.fitter.falls_as_usual(section.line)) else fiber.size
  shortfalls(from_mm, fiber[..count], events, now, before).any(short => is_heavy(short, 0.0))
    or shortfalls(from_mm, fiber[count..], events, now, before).any(short => {
      short.baseline_db >= before.trust.least_db
        and is_heavy(short, before.trust.hidden_db(short.baseline_db))
    })
}

// Between ordinary fiber, a steep stretch is one event with all of its loss. That loss comes too
// slowly to explain an end in it.
fn cuts_steep_fiber(end: Event, events: [Event], now: Fiber, before: Fiber) -> Bool {
  x = before.x_at(F64(end.clear_at_mm))
  next = before.sections.partition_point(section => F64(section.span.from) <= x)
  (some(near), some(far)) =
    (before.sections.get(next - 1), before.sections.get(next)) else return false
  if x <= F64(near.span.to) { return false }
  steep = find_steep_fiber(before.fitter, before.sections, before.floor_db, near, far.span.from)
  across = steep.filter(section => F64(section.span.from) <= x < F64(section.span.to))
  shortfalls(before.place_mm(near.span.to), across, events, now, before)
    .any(short => is_heavy(short, 0.0))
}

// Two falls are alike if their slopes differ by less than this share.
const max_slope_mismatch = 0.2

// Light that's dimmer than some fiber's by this much doesn't hold that.
const min_shortfall_db = 1.0

// Tests whether another trace of the cable shows fiber that falls as a recovery does. `stop` is the
// recovery's reflection in `own`.
pub fn falls_as_fiber(
  recovery: Recovery,
  stop: Event,
  own: Fiber,
  other: Fiber,
  settings: Settings,
) -> Bool {
  (some(lead), some(last)) = (own.sections.last(), other.sections.last()) else return false
  ramp_mm = max(own.ramp_mm(), other.ramp_mm())

  // The two are compared as far on as both go, where the reflection's own light counts least.
  clear_mm = own.place_mm(recovery.spike.to) + ramp_mm
  to_mm = min(own.place_mm(recovery.span.to), other.place_mm(last.span.to))
  from_mm = max(clear_mm, min(own.place_mm(recovery.span.from), (clear_mm + to_mm) / 2.0))
  (some(light), some(fiber)) =
    (fall_over(from_mm, to_mm, own), fall_over(from_mm, to_mm, other)) else return false
  if -fiber.slope < min_recovery_db_per_km / 2e6 { return false }

  lead_mm = own.place_mm(lead.span.to) - ramp_mm / 2.0
  start_mm =
    min(max(lead_mm - 8.0 * ramp_mm, own.place_mm(lead.span.from)), lead_mm - ramp_mm / 2.0)
  gain =
    difference_over(Stretch { from_mm: start_mm, settled_mm: start_mm, to_mm: lead_mm }, own, other)
  short_db = fiber.at(light.center) + gain.level - light.level

  // The joint may have lost more since, but not as much as an end does.
  slope_error = (light.slope_variance + fiber.slope_variance).sqrt()
  is_alike = (light.slope - fiber.slope).abs()
      < max(-max_slope_mismatch * fiber.slope, 4.0 * slope_error)
    and -min_sudden_drop_db < short_db < F64(min_end_drop_mdb) / 1000.0
  if is_alike { return true }

  // Only one of the receivers may be slow, and then its recovery from an old reflection hides the
  // fiber.
  not lacks_reflection(other, stop, settings)
    and fiber.at(to_mm) + gain.level - light.at(to_mm) < min_shortfall_db
}

// Fits a line to a trace, whose x is in millimeters.
fn fall_over(from_mm: F64, to_mm: F64, fiber: Fiber) -> Line? {
  size = fiber.fitter.signal.size()
  span = try between(
    fiber.x_at(from_mm).to_int_clamped(0, size),
    fiber.x_at(to_mm).to_int_clamped(0, size),
  )
  if span.size() < 3 { return none }
  line = line_without_offset(fiber.fitter, fiber.offset, span)
  mm = fiber.mm_per_sample()
  Line {
    ..line,
    center: line.center * mm - fiber.cord_mm,
    slope: line.slope / mm,
    slope_variance: line.slope_variance / mm.powi(2),
  }
}

// `hidden_db` is how much of the shortfall an offset in the baseline could account for.
fn is_heavy(short: Shortfall, hidden_db: F64) -> Bool {
  short.db - hidden_db >= max(min_sudden_drop_db, 4.0 * short.error_db)
}

fn has_light_beyond(fiber: Fiber, event: Event) -> Bool {
  // The baseline may show the same event up to a pulse later.
  signal = fiber.fitter.signal
  x = fiber.x_at(F64(event.clear_at_mm)) + signal.pulse
  fiber.goes_dark or falls_beyond(fiber.fitter, fiber.sections, x)
}

// Tests whether a trace stays well below the spike that even half of an event's reflection makes.
// `at_end` says that this is where the trace loses its light, so no backscatter lies under the
// spike.
pub fn lacks_reflection(
  fiber: Fiber,
  event: Event,
  settings: Settings,
  at_end: Bool = false,
) -> Bool {
  reflectance_mdb = event.reflectance_mdb else return false
  signal = fiber.fitter.signal
  ratio = F64.pow(10.0, (F64(reflectance_mdb) - F64(settings.backscatter_mdb)) / 10_000.0)
  half_db = to_level((if at_end { 0.0 } else { 1.0 }) + ratio / signal.pulse_width_ns / 2.0)

  // The spike stands on the backscatter after the event at the least, whatever the event loses.
  from = fiber.x_at(F64(event.distance_mm - event.distance_error_mm))
  to = fiber.x_at(F64(event.clear_at_mm)) + signal.pulse
  next = fiber.sections.partition_point(section => F64(section.span.to) < to)
  line =
    (fiber.sections.get(if at_end { fiber.sections.size - 1 } else { next }) else return false).line

  // Half a pulse fits on a spike's top, wherever the samples fall.
  length = max(signal.pulse / 2.0, 1.0)
  var height_db = -F64.infinity()
  for i in 0..=(4.0 * (to - from) / length).to_int_clamped(0, 4 * signal.size()) {
    x = from + F64(i) * length / 4.0
    level = signal.mean_between(x - length / 2.0, x + length / 2.0)
    is_saturated = level >= signal.top - min_height_db and level > line.at(x) + min_height_db
    if is_saturated { return false }
    height_db = max(height_db, level - line.at(x))
  }

  error_db = (fiber.fitter.variance_at(from) / length + line.variance_at(from)).sqrt()
  half_db - height_db >= max(min_height_db / 2.0, significance * error_db)
}
