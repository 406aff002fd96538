// Says how a cable is wearing: what it loses in all, and what it has added to that since its
// baseline.

import ./attenuation { AddedLoss }
import ./comparison { Row, is_clear }
import ./event { Millidecibels, add_losses }
import ./settings { Settings }
import ./steps { Step }

pub type Trend = not_compared | same | worse | better

// The amount is how much has been added since the baseline. It's 0 if that wasn't compared.
pub data Wear { trend: Trend = :not_compared, added_mdb: Millidecibels = 0 }

// Nothing is worse or better by less than its threshold, and what isn't compared has no amount.
pub spec fn heeds(wear: Wear, least_mdb: Int) -> Bool {
  match wear.trend {
    :not_compared => wear.added_mdb == 0
    :same => true
    :worse => wear.added_mdb >= least_mdb
    :better => -wear.added_mdb >= least_mdb
  }
}

pub fn judge_wear(measured: Step?, least_mdb: Int) -> Wear {
  proved require least_mdb > 0
  claim heeds(result, least_mdb)
  claim (result.trend == :not_compared) == (measured is none)
  claim if measured is some(step) {
    spec least = max(least_mdb, 4 * step.error_mdb)
    result.added_mdb == step.added_mdb
      and (result.trend == :worse) == (step.added_mdb >= least)
      and (result.trend == :better) == (-step.added_mdb >= least)
  }

  step = measured else return Wear {}
  trend: Trend = if not is_clear(step, least_mdb) {
    :same
  } else if step.added_mdb > 0 {
    :worse
  } else {
    :better
  }

  Wear { trend, added_mdb: step.added_mdb }
}

// A row's running loss is that of all the sections up to it, and of all the rows before it.
pub spec fn are_added_up(rows: [Row]) -> Bool {
  every i, row in rows { row.running_loss_mdb == loss_up_to(rows, i) }
}

spec fn loss_up_to(rows: [Row], i: Int) -> Int {
  require 0 <= i < rows.size

  rows[..i + 1].sum(r => r.event.section_loss_mdb) + rows[..i].sum(r => r.event.loss_mdb)
}

// Returns the rows with their running losses, and with how their sections have worn.
pub fn with_wear(rows: [Row], added_loss: AddedLoss?, settings: Settings) -> List<Row> {
  proved require settings.are_valid()
  require if added_loss is some(added) { added.sections.size == rows.size }

  // Nothing else in a row changes.
  claim result.size == rows.size
  claim every i, row in result {
    row == Row { ..rows[i], running_loss_mdb: row.running_loss_mdb, section: row.section }
  }

  claim are_added_up(result)
  claim every row in result { heeds(row.section, settings.min_change_mdb) }
  claim if added_loss is none { result.all(row => row.section.trend == :not_compared) }

  running = running_losses(rows)
  List.filled_by(rows.size, i => Row {
    ..rows[i],
    running_loss_mdb: running[i],
    section: judge_wear(
      if added_loss is some(added) { added.sections[i] } else { none },
      settings.min_change_mdb,
    ),
  })
}

fn running_losses(rows: [Row]) -> List<Millidecibels> {
  claim result.size == rows.size
  claim every i, mdb in result { mdb == loss_up_to(rows, i) }

  var running = List<Millidecibels>(), so_far: Millidecibels = 0
  for row in rows {
    reached = add_losses(so_far, row.event.section_loss_mdb)
    running.push(reached)
    so_far = add_losses(reached, row.event.loss_mdb)
  }

  running
}
