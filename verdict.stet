// Says what became of the cable as a whole, from where each trace stops.

import ./ending { min_end_drop_mdb }
import ./event { Event, Millidecibels }
import ./matching { are_near }

pub type Verdict =
  // The trace doesn't reach an end. The fiber may be sound, and this is never a break.
  | out_of_range
  // The fiber ends abruptly, where the baseline showed more of it.
  | broken
  // It ends where it did in the baseline.
  | same_end
  // It goes on past the baseline's end, as after a repair.
  | longer
  // It ends, but there's no baseline that reaches far enough to say whether it should.
  | uncompared_end

// `known_loss_mdb` is what the baseline already lost at the place where this trace stops.
pub fn judge(last: Event, baseline_last: Event?, known_loss_mdb: Millidecibels) -> Verdict {
  if last.kind != :end { return :out_of_range }
  before = baseline_last else return :uncompared_end

  if before.distance_mm > last.distance_mm and not are_near(last, before) {
    // A weaker trace can lose its light at a splitter that the baseline saw through.
    is_explained = known_loss_mdb > 0 and last.loss_mdb - known_loss_mdb < min_end_drop_mdb
    return if is_explained { :out_of_range } else { :broken }
  }

  if before.kind != :end { return :uncompared_end }
  if are_near(last, before) { :same_end } else { :longer }
}
