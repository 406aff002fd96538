// Follows a trace beyond its last section, to see how much light it lacks beside its baseline.

import ./difference { Stretch, difference_over, shared_stretches }
import ./ending { min_sudden_drop_db }
import ./event { Event }
import ./fiber { Fiber }
import ./sections { Section }
import ./shape { significance }

// How much more light a trace has lost by some place than its baseline, whose level there is given.
// If the trace is dark there, it may have lost any amount more.
pub data Shortfall { db: F64, error_db: F64, baseline_db: F64, is_dark: Bool }

// Follows `now` along some sections of `before`, until it reaches its floor. It measures from the
// last fiber that the two share before `start_mm`.
pub fn shortfalls(
  start_mm: F64,
  sections: [Section],
  events: [Event],
  now: Fiber,
  before: Fiber,
) -> List<Shortfall> {
  if sections.is_empty() { return [] }
  stretches = shared_stretches(events, now, before)
  shared = stretches.last_where(stretch => stretch.from_mm < start_mm) else return []
  line = difference_over(Stretch { ..shared, to_mm: min(shared.to_mm, start_mm) }, now, before)
  cell_mm =
    max(now.to_mm(now.fitter.signal.width / 4), before.to_mm(before.fitter.signal.width / 4))
  lost_mm = if now.shows_only_recovery() and events.last() is some(stop) {
    F64(stop.clear_at_mm)
  } else {
    F64.infinity()
  }

  var found = List<Shortfall>()
  for section in sections {
    from_mm = before.place_mm(section.span.from) + before.lag_mm(now)
    to_mm = min(before.place_mm(section.span.to), now.place_mm(now.fitter.signal.size()))
    for i in 0..((to_mm - from_mm) / cell_mm).to_int_clamped(0, section.span.size()) {
      x = from_mm + (F64(i) + 0.5) * cell_mm
      baseline_db = before.blurred_level(x, cell_mm, now)
      level = if x < lost_mm { now.blurred_level(x, cell_mm, before) } else { now.floor_db }
      is_dark = level <= now.floor_db
      variance = line.variance_at(x)
        + before.blurred_variance(x, cell_mm, now)
        + if is_dark { 0.0 } else { now.blurred_variance(x, cell_mm, before) }
      db = baseline_db + line.at(x) - max(level, now.floor_db)
      found.push(Shortfall { db, error_db: variance.sqrt(), baseline_db, is_dark })
      if is_dark { return found }
    }
  }

  found
}

// `hidden_db` is how much of the shortfall an offset in the baseline could account for.
pub fn is_heavy(short: Shortfall, hidden_db: F64) -> Bool {
  short.db - hidden_db >= max(min_sudden_drop_db, 4.0 * short.error_db)
}

// Two receivers may show one slight joint this differently.
const min_parting_db = 0.1

// Tests whether `now` surely parts from `before`, from where the last of its events begins up to
// `until_mm`.
pub fn parts_before(until_mm: F64, events: [Event], now: Fiber, before: Fiber) -> Bool {
  start_mm = F64((events.last() else return false).distance_mm)
  shared = shared_stretches(events, now, before).last() else return false
  lead = shared.not_before(shared.to_mm - 8.0 * max(now.ramp_mm(), before.ramp_mm()))
  line = difference_over(lead, now, before)

  // The noise is that of the fiber before, since that's what an unchanged trace would have.
  cell_mm = now.to_mm(now.fitter.signal.width / 4)
  variance = now.blurred_variance(lead.to_mm - cell_mm, cell_mm, before)
    + before.blurred_variance(lead.to_mm - cell_mm, cell_mm, now)
  for i in 0..((until_mm - start_mm) / cell_mm).to_int_clamped(0, now.fitter.signal.size()) {
    x = start_mm + (F64(i) + 0.5) * cell_mm
    difference = now.blurred_level(x, cell_mm, before) - before.blurred_level(x, cell_mm, now)
    error = (variance + line.variance_at(x)).sqrt()
    if (difference - line.at(x)).abs() > max(min_parting_db, significance * error) { return true }
  }

  false
}
