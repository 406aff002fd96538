// Tests what the threshold for a splice may change, and what it may not.

import random
import ./bench { Cable, Instrument, Joint, record }
import ./draws { draw_between, draw_trial }
import ./fixtures { cable_with, quick, sound, with_joint }
import ./reports { is_about, is_at, is_wear, report }
import ./row { Row }
import ./stats { bend }

test "a cut is a break, even if the daemon only wants to hear of large losses" {
  cable = cable_with(400.0, [Joint { at_m: 41.0, loss_db: 0.3 }])
  instrument = Instrument { range_m: 500.0, sample_m: 0.25, pulse_m: 2.0, noise_db: -20.0 }
  now = record(Cable { ..cable, length_m: 70.0 }, instrument)
  found = report(now, record(cable, instrument), Settings { min_loss_mdb: 3000 })
  expect found.summary.verdict == :broken and is_at(found.last().event, 70.0, within_m: 1.0)
}

test "a higher threshold leaves out slight splices, and changes no verdict or reflection" (
  seed: u32,
) {
  set_time_limit(120s)
  var rng = random.new(seed)
  settings = Settings {
    min_loss_mdb: draw_between(edit rng, 50.0, 50_000.0).to_int_clamped(50, 50_000),
  }

  trial = draw_trial(edit rng, least_pulses: 6.0)
  length_m = trial.cable.length_m * each(0.7, 1.0)
  now = record(Cable { ..trial.cable, length_m }, trial.now)
  baseline = record(trial.cable, trial.before)
  by_default = report(now, baseline)
  found = report(now, baseline, settings)
  expect found.summary.verdict == by_default.summary.verdict
  expect measures_of_reflections(found.rows) == measures_of_reflections(by_default.rows)
  expect found.rows.last()?.event.distance_mm == by_default.rows.last()?.event.distance_mm
  expect found.rows.all(
    row => row.event.kind != :splice or row.event.loss_mdb.abs() >= min(settings.min_loss_mdb, 1000)
  )
}

fn measures_of_reflections(rows: [Row]) -> List<(Int, Int)> {
  reflecting = rows.filter(row => row.event.reflectance_mdb is not none)
  reflecting.map(row => (row.event.distance_mm, row.event.loss_mdb))
}

test "a threshold of 3 dB counts as 1 dB, and a new bend under that makes its section worse" {
  once = with_joint(sound, Joint { at_m: 12_000.0, loss_db: 1.5 })
  twice = with_joint(once, Joint { at_m: 17_000.0, loss_db: 0.7 })
  now = record(twice, Instrument { ..quick, seed: each(2..=4) })
  found = report(now, record(sound, quick), Settings { min_loss_mdb: 3000 })
  [joint, bend, end] = found.rows else panic("not three")
  expect joint.event.kind == :reflection and is_at(joint.event, 10_000.0)
  expect bend.event.kind == :splice and is_at(bend.event, 12_000.0) and bend.change == :new
  expect found.summary.verdict == :same_end and is_at(end.event, 30_000.0)
  expect is_wear(end.section, :worse, 0.7, 0.3) and is_wear(found.summary.cable, :worse, 2.2, 0.3)
  expect is_about(found.summary.total_loss_mdb, 9.0, 0.3)
}
