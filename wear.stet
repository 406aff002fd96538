// Says how a cable is wearing: what it loses in all, and what it has added to that since its
// baseline.

import ./attenuation { AddedLoss }
import ./comparison { is_clear }
import ./event { Millidecibels, add_losses }
import ./row { Row, Trend, Wear }
import ./settings { Settings }
import ./spikes { Spike, Spikes }
import ./steps { Step }

// Nothing is worse or better by less than its threshold, and what isn't compared has no amount.
pub spec fn heeds(wear: Wear, least_mdb: Int) -> Bool {
  match wear.trend {
    :not_compared => wear.added_mdb == 0
    :same => true
    :worse => wear.added_mdb >= least_mdb
    :better => -wear.added_mdb >= least_mdb
  }
}

pub fn judge_wear(measured: Step?, least_mdb: Int) -> Wear {
  proved require least_mdb > 0
  claim heeds(result, least_mdb)
  claim (result.trend == :not_compared) == (measured is none)
  claim if measured is some(step) {
    spec least = max(least_mdb, 4 * step.error_mdb)
    result.added_mdb == step.added_mdb
      and (result.trend == :worse) == (step.added_mdb >= least)
      and (result.trend == :better) == (-step.added_mdb >= least)
  }

  step = measured else return Wear {}
  trend: Trend = if not is_clear(step, least_mdb) {
    :same
  } else if step.added_mdb > 0 {
    :worse
  } else {
    :better
  }

  Wear { trend, added_mdb: step.added_mdb }
}

// The same, but a reflection that has started or stopped has no amount.
pub spec fn reflection_heeds(wear: Wear, least_mdb: Int) -> Bool {
  wear.added_mdb == 0 or heeds(wear, least_mdb)
}

fn judge_reflection(spikes: Spikes, least_mdb: Int) -> Wear {
  proved require least_mdb > 0
  claim reflection_heeds(result, least_mdb)
  claim if spikes is :unknown { result == Wear {} }
  claim if spikes is :started { result == Wear { trend: :worse } }
  claim if spikes is :stopped { result == Wear { trend: :better } }
  claim if spikes is :both(now, before) {
    spec added = now.mdb - before.mdb
    spec has_risen = added >= least_mdb and now.mdb - now.below_mdb >= before.mdb + before.above_mdb
    spec has_fallen =
      -added >= least_mdb and now.mdb + now.above_mdb <= before.mdb - before.below_mdb
    (result.trend == :worse) == (has_risen and not before.is_least)
      and (result.trend == :better) == (has_fallen and not now.is_least)
      and result.added_mdb == if result.trend == :not_compared { 0 } else { added }
  }

  // However high a spike that may have saturated really was, it would have been judged alike.
  claim if spikes is :both(now, before) {
    (if now.is_least { result.trend is :worse | :not_compared })
      and (if before.is_least { result.trend is :better | :not_compared })
      and if not (now.is_least or before.is_least) { result.trend != :not_compared }
  }

  match spikes {
    :unknown => Wear {}
    :started => Wear { trend: :worse }
    :stopped => Wear { trend: :better }
    :both(now, before) => {
      added_mdb = add_losses(now.mdb, -before.mdb)
      if is_surely_above(now, before, least_mdb) { return Wear { trend: :worse, added_mdb } }
      if is_surely_above(before, now, least_mdb) { return Wear { trend: :better, added_mdb } }
      if now.is_least or before.is_least { Wear {} } else { Wear { trend: :same, added_mdb } }
    }
  }
}

fn is_surely_above(high: Spike, low: Spike, least_mdb: Int) -> Bool {
  not low.is_least and high.mdb - low.mdb >= max(least_mdb, high.below_mdb + low.above_mdb)
}

// A row's running loss is that of all the sections up to it, and of all the rows before it.
pub spec fn are_added_up(rows: [Row]) -> Bool {
  every i, row in rows { row.running_loss_mdb == loss_up_to(rows, i) }
}

spec fn loss_up_to(rows: [Row], i: Int) -> Int {
  require 0 <= i < rows.size

  rows[..i + 1].sum(r => r.event.section_loss_mdb) + rows[..i].sum(r => r.event.loss_mdb)
}

// Returns the rows with their running losses, and with how their sections and reflections have
// worn.
pub fn with_wear(
  rows: [Row],
  added_loss: AddedLoss?,
  spikes: [Spikes],
  settings: Settings,
) -> List<Row> {
  proved require settings.are_valid()
  require if added_loss is some(added) { added.sections.size == rows.size }
  require spikes.size == rows.size

  // Nothing else in a row changes.
  claim result.size == rows.size
  claim every i, row in result {
    row == Row {
      ..rows[i],
      running_loss_mdb: row.running_loss_mdb,
      section: row.section,
      reflection: row.reflection,
    }
  }

  claim are_added_up(result)
  claim every row in result { heeds(row.section, settings.min_change_mdb) }
  claim every i, row in result {
    (row.section.trend != :not_compared)
      == (added_loss is some(added) and added.sections[i] is not none)
  }

  claim every i, row in result {
    reflection_heeds(row.reflection, settings.min_reflectance_change_mdb)
      and if row.baseline is none or spikes[i] is :unknown { row.reflection == Wear {} }
  }

  running = running_losses(rows)
  List.filled_by(rows.size, i => Row {
    ..rows[i],
    running_loss_mdb: running[i],
    section: judge_wear(
      if added_loss is some(added) { added.sections[i] } else { none },
      settings.min_change_mdb,
    ),
    // A last row that's new has lost its match.
    reflection: judge_reflection(
      if rows[i].baseline is none { :unknown } else { spikes[i] },
      settings.min_reflectance_change_mdb,
    ),
  })
}

fn running_losses(rows: [Row]) -> List<Millidecibels> {
  claim result.size == rows.size
  claim every i, mdb in result { mdb == loss_up_to(rows, i) }

  var running = List<Millidecibels>(), so_far: Millidecibels = 0
  for row in rows {
    reached = add_losses(so_far, row.event.section_loss_mdb)
    running.push(reached)
    so_far = add_losses(reached, row.event.loss_mdb)
  }

  running
}
