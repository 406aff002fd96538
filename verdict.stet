// Says what became of the cable as a whole, from where each trace stops.

import ./ending { min_end_drop_mdb }
import ./event { Event, Kind, Millidecibels }
import ./matching { are_near }

pub type Verdict =
  // The trace doesn't reach an end. The fiber may be sound, and this is never a break.
  | out_of_range
  // The fiber ends abruptly, where the baseline showed more of it.
  | broken
  // It ends where it did in the baseline.
  | same_end
  // It goes on past the baseline's end, as after a repair.
  | longer
  // It ends, but there's no baseline that reaches far enough to say whether it should.
  | uncompared_end

// The last row is an end exactly when the verdict speaks of one.
pub spec fn agrees_with_verdict(last: Event, verdict: Verdict) -> Bool {
  last.kind == if verdict == :out_of_range { Kind.out_of_range } else { Kind.end }
}

// `known_loss_mdb` is what the baseline already lost at the place where this trace stops.
pub fn judge(last: Event, baseline_last: Event?, known_loss_mdb: Millidecibels) -> Verdict {
  // A fade is never a break, and nor is an end that the baseline didn't see past.
  claim if last.kind != :end { result == :out_of_range }
  claim if result == :broken {
    baseline_last is some(b) and b.distance_mm > last.distance_mm
  }

  // A cut isn't excused if it's 5 dB deeper than any known loss, and well short of the old end.
  claim if last.kind == :end
      and last.loss_mdb >= known_loss_mdb + 5000
      and baseline_last is some(b) {
    spec slack = last.distance_error_mm + b.distance_error_mm + b.distance_mm / 5000
    if b.distance_mm >= last.clear_at_mm and b.distance_mm > last.distance_mm + slack {
      result == :broken
    }
  }

  if last.kind != :end { return :out_of_range }
  before = baseline_last else return :uncompared_end

  if before.distance_mm > last.distance_mm and not are_near(last, before) {
    // A weaker trace can lose its light at a splitter that the baseline saw through.
    is_explained = known_loss_mdb > 0 and last.loss_mdb - known_loss_mdb < min_end_drop_mdb
    return if is_explained { :out_of_range } else { :broken }
  }

  if before.kind != :end { return :uncompared_end }
  if are_near(last, before) { :same_end } else { :longer }
}
