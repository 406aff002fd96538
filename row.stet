// A row of the table that the daemon gets.

import ./event { Event, Millidecibels }

pub type Change =
  // There's no baseline here, or a loss that can't be measured in one of the traces.
  | not_compared
  // With no match, this is an event that the baseline's trace doesn't show to be any different.
  | same
  | worse
  | better
  // A row that's new has no match.
  | new
  // The baseline saw this as part of a group. Its loss is compared on the row that has that match.
  | regrouped

// An event of the baseline. Its index is its row in the table for the baseline alone.
pub data Match { index: Size, event: Event }

pub type Trend = not_compared | same | worse | better

// The amount is how much has been added since the baseline. It's 0 if that wasn't compared.
pub data Wear { trend: Trend = :not_compared, added_mdb: Millidecibels = 0 }

pub data Row {
  event: Event,
  change: Change,
  baseline: Match?,
  // How much more is lost here than in the baseline, or 0 if that isn't known.
  added_loss_mdb: Millidecibels,
  // The loss up to where this row begins: that of all the sections up to it, and all earlier rows.
  running_loss_mdb: Millidecibels = 0,
  // The loss that has been added to the section that leads here, as far as the cable is compared.
  // What has changed at a row doesn't count.
  section: Wear = Wear {},
  // The reflectance that has been added, if the row has a match. A joint that has started or
  // stopped reflecting is worse or better by 0, since the amount isn't known.
  reflection: Wear = Wear {},
}

// The rows are in distance order, and each begins at least `resolution` after any earlier one.
pub spec fn are_apart(rows: [Row], resolution: Int) -> Bool {
  resolution > 0 and every j in 0..rows.size {
    every i in 0..j {
      rows[i].event.distance_mm + resolution <= rows[j].event.distance_mm
    }
  }
}

// A row has room for one match, and this says that no two rows have the same.
pub spec fn are_matched_once(rows: [Row]) -> Bool {
  every j in 0..rows.size {
    every i in 0..j {
      if rows[i].baseline is some(a) and rows[j].baseline is some(b) { a.index != b.index }
    }
  }
}
