// Finds the fiber that two traces share, and measures how far one lies above the other there.
//
// One trace is subtracted from the other, after blurring that of the shorter pulse to match.
// Whatever both show then cancels.

import ./event { Event }
import ./fiber { Fiber }
import ./line { Line, Moments }
import ./sections { own_slope_cost }

pub fn has_cord(now: Fiber, before: Fiber) -> Bool { now.has_cord or before.has_cord }

// From `settled_mm` on, both traces show the whole of any step that comes before the stretch.
pub data Stretch { from_mm: F64, settled_mm: F64, to_mm: F64 }

pub fn Stretch.is_settled(self) -> Bool { @settled_mm <= @from_mm }

pub fn Stretch.not_before(self, mm: F64) -> Stretch {
  Stretch { ..self, from_mm: max(@from_mm, mm), settled_mm: max(@settled_mm, mm) }
}

// A reflection takes this many times as long to die away.
const tail_ramps = 1.6

// Returns the stretches that lie between these events of `now`, and in sections of `before`.
pub fn shared_stretches(events: [Event], now: Fiber, before: Fiber) -> List<Stretch> {
  first = (now.sections.first() else return []).span
  var between = List<Stretch>(), from_mm = now.place_mm(first.from), quiet_mm = now.launch_mm
  for event in events {
    // The foot of a reflection may come before its start.
    margin_mm = if event.kind == :splice { 0 } else { event.distance_error_mm }
    var to_mm = F64(event.distance_mm - margin_mm)

    // Nothing lies beyond the last stretch to measure against instead, so it gets all that it can.
    if event.kind.is_final() and now.sections.last() is some(last) {
      to_mm = max(to_mm, min(now.place_mm(last.span.to), F64(event.distance_mm)))
    }

    // An event at 0 may really begin in the cord.
    if event.distance_mm == 0 { to_mm = min(to_mm, now.place_mm(first.to)) }

    between.push(stretch_of(now, from_mm, to_mm, before).not_before(quiet_mm))
    from_mm = F64(event.clear_at_mm)

    // The last of a reflection's tail can pass for fiber, and lasts longest with the longer pulse.
    // In a group, the reflection may be the last member.
    if event.reflectance_mdb is not none {
      latest_mm = if event.kind == :group { from_mm - now.ramp_mm() } else { 0.0 }
      quiet_mm =
        max(F64(event.distance_mm), latest_mm) + tail_ramps * max(now.ramp_mm(), before.ramp_mm())
    }
  }

  steady = before.sections.map(section => {
    stretch_of(before, before.place_mm(section.span.from), before.place_mm(section.span.to), now)
  })

  // One sample is enough, since a line's slope is drawn toward none.
  keep_settled(overlap(between, steady), max(now.to_mm(1), before.to_mm(1)))
}

pub fn overlap(a: [Stretch], b: [Stretch]) -> List<Stretch> {
  var shared = List<Stretch>(), i = 0, j = 0
  while i < a.size and j < b.size {
    both = Stretch {
      from_mm: max(a[i].from_mm, b[j].from_mm),
      settled_mm: max(a[i].settled_mm, b[j].settled_mm),
      to_mm: min(a[i].to_mm, b[j].to_mm),
    }

    if both.from_mm < both.to_mm { shared.push(both) }
    if a[i].to_mm < b[j].to_mm { i += 1 } else { j += 1 }
  }

  shared
}

// Keeps the settled part of each stretch. The last is kept whole if it has none, since there's
// nothing further to measure a step against.
fn keep_settled(stretches: [Stretch], least_mm: F64) -> List<Stretch> {
  var kept = List<Stretch>()
  for i, stretch in stretches {
    if stretch.to_mm - stretch.settled_mm >= least_mm {
      kept.push(Stretch { ..stretch, from_mm: stretch.settled_mm })
    } else if i == stretches.size - 1 and stretch.to_mm - stretch.from_mm >= least_mm {
      kept.push(stretch)
    }
  }

  kept
}

// A line is fitted to at most this many parts of a stretch.
const max_cells = 32

// Two traces of one fiber seldom differ in slope by more than this.
const drift_db_per_km = 0.035

// Two instruments never agree better than this over a pulse, however quiet they are.
const mismatch_db = 0.003

// Fits a line to how far `now` is above `before`. Its x is in millimeters.
pub fn difference_over(stretch: Stretch, now: Fiber, before: Fiber) -> Line {
  length_mm = stretch.to_mm - stretch.from_mm
  sample_mm = max(now.to_mm(1), before.to_mm(1))
  count = (length_mm / sample_mm).to_int_clamped(2, max_cells)
  cell_mm = length_mm / F64(count)
  mismatch = mismatch_db.powi(2) * max(now.ramp_mm(), before.ramp_mm()) / cell_mm
  var points = Moments {}
  for i in 0..count {
    // A stretch's last sample is the one before `to_mm`.
    x = stretch.from_mm + (F64(i) + 0.5) * cell_mm - sample_mm / 2.0
    difference = now.blurred_level(x, cell_mm, before) - before.blurred_level(x, cell_mm, now)
    variance = now.variance_over(x, cell_mm) + before.variance_over(x, cell_mm) + mismatch
    points.add(x, difference, 1.0 / variance)
  }

  // A short stretch can't show its own slope, so it's drawn toward none.
  own = points.line()
  slope_variance = 1.0 / (points.xx + (1e6 / drift_db_per_km).powi(2))
  drawn = Line { ..own, slope: points.xy * slope_variance, slope_variance }
  if (own.slope - drawn.slope) * points.xy > own_slope_cost { own } else { drawn }
}

// The ramp of `fiber` itself has passed by `from_mm`.
pub fn stretch_of(fiber: Fiber, from_mm: F64, to_mm: F64, other: Fiber) -> Stretch {
  Stretch { from_mm, settled_mm: from_mm + fiber.lag_mm(other), to_mm }
}
