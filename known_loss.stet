// Adds up what the baseline had already lost at the place where a later trace loses its light.

import ./ending { min_end_drop_mdb }
import ./event { Event, Loss, Millimeters, add_losses }
import ./matching { are_near }

// A last row's dead zone ends where the trace is down to half power, which is 1.5 dB. Known losses
// of this much can account for that, and the rest of the fall may then be at later events.
const min_dimming_mdb = 1000

// Nothing outside this stretch of the baseline can explain a trace's last event.
spec fn is_around(earlier: Event, last: Event, dark_mm: Int) -> Bool {
  are_near(last, earlier)
    or (max(earlier.distance_mm, earlier.clear_at_mm)
        >= last.distance_mm - 3 * last.distance_error_mm
      and earlier.distance_mm - 2 * earlier.distance_error_mm < max(last.clear_at_mm, dark_mm))
}

// A known loss is at least that of each baseline event that overlaps the last one.
spec fn covers_overlaps(known: Loss?, last: Event, baseline: [Event]) -> Bool {
  (if known is some(loss) { loss.mdb >= 0 }) and every earlier in baseline {
    if last.distance_mm < earlier.clear_at_mm and earlier.distance_mm < last.clear_at_mm {
      known is some(loss) and loss.mdb >= earlier.loss_mdb
    }
  }
}

pub spec fn loss_around(last: Event, dark_mm: Int, baseline: [Event]) -> Int {
  baseline.sum(earlier => if is_around(earlier, last, dark_mm) {
    max(earlier.loss_mdb, 0)
  } else {
    0
  })
}

// The baseline doesn't stop around a trace's last event.
pub spec fn goes_past(baseline: [Event], last: Event, dark_mm: Int) -> Bool {
  every earlier in baseline {
    not (earlier.kind.is_final() and is_around(earlier, last, dark_mm))
  }
}

// None of these events is around a trace's last one, or it falls 5 dB further than all that are.
pub spec fn cannot_explain(others: [Event], last: Event, dark_mm: Int) -> Bool {
  others.all(earlier => not is_around(earlier, last, dark_mm))
    or (goes_past(others, last, dark_mm)
      and last.loss_mdb >= loss_around(last, dark_mm, others) + 5000)
}

// A known loss takes nothing from elsewhere in the baseline.
spec fn is_only_from_around(known: Loss?, last: Event, dark_mm: Int, baseline: [Event]) -> Bool {
  (known?.mdb else 0) <= loss_around(last, dark_mm, baseline)
    and (known is none or baseline.any(earlier => is_around(earlier, last, dark_mm)))
    and if known is some(loss) and goes_past(baseline, last, dark_mm) { not loss.is_partial }
}

// Returns all that the baseline lost where a trace loses its light, or none if it had no event
// there. `dark_mm` is where that trace reaches its floor, and `partner` is its last event's match.
pub fn known_loss(last: Event, dark_mm: Millimeters, baseline: [Event], partner: Size?) -> Loss? {
  claim covers_overlaps(result, last, baseline)
  claim is_only_from_around(result, last, dark_mm, baseline)
  proved require if partner is some(j) { j < baseline.size and are_near(last, baseline[j]) }

  // Half power is judged over a whole pulse, so after a lesser known loss the trace may seem to dim
  // up to half of one before its next event.
  dim_mm = min(last.clear_at_mm + last.distance_error_mm, dark_mm)
  var known: Loss? = none
  for j, earlier in baseline {
    invariant is_only_from_around(known, last, dark_mm, baseline[..j])

    so_far = known else Loss { mdb: 0, error_mdb: 0, is_partial: false }
    until_mm = max(
      last.clear_at_mm,
      if so_far.mdb >= min_dimming_mdb { dark_mm } else if so_far.mdb > 0 { dim_mm } else { 0 },
    )
    if partner != j and not may_take_light(earlier, last, until_mm) { continue }

    // A gain can't bring back light that has already gone under the floor.
    known = Loss {
      mdb: add_losses(so_far.mdb, max(earlier.loss_mdb, 0)),
      error_mdb: add_losses(so_far.error_mdb, earlier.loss_error_mdb),
      is_partial: so_far.is_partial or earlier.kind.is_final(),
    }
  }

  known
}

// Tests whether a baseline event may lie in the fall that goes from `last` to `until_mm`.
fn may_take_light(earlier: Event, last: Event, until_mm: Millimeters) -> Bool {
  // An error is half a pulse. A weak reflection holds a trace up for a whole one before it falls.
  is_past = last.distance_mm >= earlier.clear_at_mm
    and last.distance_mm - 3 * last.distance_error_mm > earlier.distance_mm

  // A longer pulse may place an event late. It can also fade a whole pulse beyond the fiber's end.
  lateness = max(earlier.distance_error_mm - last.distance_error_mm, 0)
  not is_past
    and earlier.distance_mm - (if earlier.is_fade() { 2 } else { 1 }) * lateness < until_mm
}

// A weaker trace can lose its light at a splitter that the baseline saw through. If the baseline
// stopped there too, any fall is explained.
pub fn is_explained(last: Event, known: Loss?) -> Bool {
  known is some(loss) and (loss.is_partial or last.loss_mdb - loss.mdb < min_end_drop_mdb)
}
