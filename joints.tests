// Tests whether a joint has changed, when the two traces have very different pulses.

import random
import ./bench { Cable, Instrument, Joint, record }
import ./draws { Trial, draw_trial, with_drawn_receiver }
import ./fixtures { cable_with, connector, long_pulse, nightly, short_pulse }
import ./reports { Report, is_about, is_at, is_uncompared, report }
import ./row { Change }

test "an unchanged cable has no changed or new row, with one pulse ten times the other" (
  seed: u32,
) {
  set_time_limit(120s)
  var rng = random.new(seed)
  trial = draw_trial(edit rng)
  found = trial.run(trial.cable)
  expect found.changed().is_empty()
}

test "an unchanged cable raises no alarm, however two instruments filter and show it" (seed: u32) {
  set_time_limit(120s)
  var rng = random.new(seed)
  var trial = draw_trial(edit rng, least_pulses: 4.0)
  trial.now = with_drawn_receiver(edit rng, trial.now)
  trial.before = with_drawn_receiver(edit rng, trial.before)
  found = trial.run(trial.cable)
  expect found.summary.verdict is :same_end | :uncompared_end | :out_of_range
  expect found.changed().is_empty()
}

test "a long pulse that dims just before the end, over the last joints, hasn't found a break" {
  var rng = random.new(65_057)
  trial = draw_trial(edit rng)
  found = trial.run(trial.cable)
  expect found.summary.verdict == :out_of_range and is_uncompared(found.last())
}

test "a connector isn't changed by the last of its tail, where a long pulse shows little after it" {
  var rng = random.new(each(3_995_188_405, 3_641_422_066, 1_496_152_187))
  trial = draw_trial(edit rng)
  expect trial.run(trial.cable).changed().is_empty()
}

test "a splice just before the end is measured on what fiber a long pulse has left" {
  cable = Cable {
    length_m: 30_386.0,
    db_per_km: 0.2,
    joints: [Joint { at_m: 25_338.0, loss_db: 0.23 }, Joint { at_m: 28_684.0, loss_db: 0.29 }],
  }

  instrument = Instrument { range_m: 45_700.0, sample_m: 255.25, pulse_m: 1021.0, noise_db: -25.7 }
  now = record(cable, Instrument { ..instrument, seed: each(1..=40) })
  found = report(now, record(cable, Instrument { ..nightly, range_m: 45_700.0 }))
  expect found.changed().is_empty()
}

// Retests a drawn cable, one of whose joints has changed by `added_db`. It returns the report, the
// trial and that joint's place.
fn retest_changed_joint(seed: Int, added_db: F64) -> (Report, Trial, F64) {
  var rng = random.new(seed)
  var trial = draw_trial(edit rng, least_pulses: 6.0)
  index = rng.below(trial.cable.joints.size)
  trial.cable.joints[index].loss_db += 0.6
  var cable = copy trial.cable
  cable.joints[index].loss_db += added_db
  (trial.run(cable), trial, cable.joints[index].at_m)
}

test "a joint whose loss has changed is worse or better, by that much, and no other is" (
  seed: u32,
) {
  set_time_limit(120s)
  (added_db, change) = each((0.4, Change.worse), (-0.4, :better))
  (found, trial, at_m) = retest_changed_joint(seed, added_db)
  [row] = found.rows.filter(row => row.change is :worse | :better) else panic("not one")
  expect row.change == change and is_about(row.added_loss_mdb, added_db, 0.1)
  expect is_at(row.event, at_m, within_m: trial.now.pulse_m)
}

// This is a known limit. A weak reflection holds the trace up, so the step reads half a pulse late.
test "a changed connector is new, and not better, if a long pulse places it too late to match" {
  (found, trial, at_m) = retest_changed_joint(2_822_229_418, -0.4)
  [row] = found.changed() else panic("not one")
  expect row.change == :new and found.summary.missing_count == 1
  expect not is_at(row.event, at_m) and is_at(row.event, at_m, within_m: trial.now.pulse_m)
}

test "a crack between the joints is new, whether it reflects or loses" (seed: u32) {
  set_time_limit(120s)
  var rng = random.new(seed)
  var trial = draw_trial(edit rng, least_pulses: 7.0)
  var cable = copy trial.cable
  index = rng.below(cable.joints.size)
  at_m = trial.cable.joints.remove(index).at_m
  (loss_db, reflectance_db) = each((0.0, -40.0), (0.4, -60.0))
  cable.joints[index] = Joint { at_m, loss_db, reflectance_db }
  [row] = trial.run(cable).changed() else panic("not one")
  expect row.change == :new
  expect (F64(row.event.distance_mm) / 1000.0).is_near(at_m, trial.now.pulse_m)
}

test "a reflection that's too weak for the baseline's long pulse is the same" {
  cable = cable_with(18_000.0, [Joint { at_m: 9000.0, loss_db: 0.02, reflectance_db: -62.0 }])
  found = report(record(cable, short_pulse), record(cable, long_pulse))
  expect found.rows[0].event.kind == :reflection
    and found.rows[0].baseline is none
    and found.rows[0].change == :same
}

test "a connector in the dead zone of the baseline's launch isn't new" {
  cable = cable_with(18_000.0, [Joint { ..connector, at_m: each(200.0, 300.0, 500.0) }])
  found = report(record(cable, short_pulse), record(cable, long_pulse))
  expect found.rows[0].event.kind == :reflection and is_uncompared(found.rows[0])
}

test "a bend is flagged even if a long pulse leaves little fiber between it and the next splice" {
  joints: List<Joint> = [
    Joint { at_m: 4889.0, loss_db: 0.5 },
    Joint { at_m: 9875.0, loss_db: 0.033 },
    Joint { at_m: 12_839.0, loss_db: 0.21 },
    Joint { at_m: 19_607.0, loss_db: 0.48, reflectance_db: -49.0 },
    Joint { at_m: 24_893.0, loss_db: 0.75, reflectance_db: -36.0 },
  ]

  bent = (joints + [Joint { at_m: 11_156.0, loss_db: 0.25 }]).sorted_by(joint => joint.at_m)
  instrument = Instrument { range_m: 45_000.0, sample_m: 255.25, pulse_m: 1021.0, noise_db: -32.0 }
  now = record(cable_with(30_500.0, bent), Instrument { ..instrument, seed: each(1..=20) })
  baseline = record(cable_with(30_500.0, joints), Instrument { ..nightly, range_m: 45_000.0 })
  [row] =
    report(now, baseline).rows.filter(row => row.change is :new | :worse) else panic("not one")
  expect row.event.distance_mm - row.event.distance_error_mm < 11_156_000 < row.event.clear_at_mm
}
