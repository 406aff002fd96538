// Tests cuts that are near the instrument or near the old end, and a repair.

import random
import ./bench { Cable, Instrument, Joint, Recording, record }
import ./draws { draw_between, draw_instrument_with_noise, draw_splices, draw_trial_of }
import ./fixtures {
  cable_with, connector, long_pulse, quick, short_pulse, sound, trunk, trunk_test, with_joint,
}
import ./reports { Report, is_at, is_uncompared, report, report_on }
import ./row { Change }
import ./verdict { Verdict }

fn cut_trunk(length_m: F64, instrument: Instrument = trunk_test) -> Recording {
  record(Cable { ..trunk, length_m }, Instrument { ..instrument, seed: each(2..=6) })
}

test "a cut near the instrument is out of range at 0, and new" {
  found = report(cut_trunk(400.0), record(trunk, trunk_test))
  expect found.summary.verdict == :out_of_range and found.rows.size == 1
  expect found.rows[0].event.distance_mm == 0 and found.rows[0].change == :new
}

test "a cut near the instrument is a break, if it leaves some fiber to be seen" {
  expect report(cut_trunk(1000.0), record(trunk, trunk_test)).summary.verdict == :broken
}

test "with no baseline, a trace that shows no fiber isn't compared" {
  found = report(cut_trunk(400.0), none)
  [row] = found.rows else panic("not one")
  expect found.summary.verdict == :out_of_range and is_uncompared(row)
}

test "a trace with no fiber is new from a reach of 20 pulses, whatever its samples or old joints" {
  (length_m, change) = each((2020.0, Change.not_compared), (2060.0, :new))
  cable = cable_with(length_m, [Joint { ..connector, at_m: each(60.0, 1000.0) }])
  baseline = record(cable, Instrument { range_m: 3000.0, sample_m: 1.0, pulse_m: 10.0 })
  instrument = Instrument { ..trunk_test, sample_m: each(5.0, 100.0) }
  found = report(record(Cable { ..cable, length_m: 30.0 }, instrument), baseline)
  expect found.rows.size == 1
    and found.rows[0].change == change
    and found.rows[0].added_loss_mdb == 0
}

test "a cut is flagged however near the instrument it is" (seed: u32) {
  set_time_limit(120s)
  var rng = random.new(seed)
  cable = cable_with(12_000.0, draw_splices(edit rng, [6000.0, 9000.0]))
  baseline = record(cable, draw_instrument_with_noise(edit rng, -25.0))
  instrument = draw_instrument_with_noise(edit rng, -25.0)
  cut = Cable {
    ..cable,
    length_m: 12.0 * instrument.pulse_m * rng.float(),
    end_reflectance_db: if rng.chance(0.5) { -14.0 } else { none },
  }

  expect report(record(cut, instrument), baseline).rows.any(row => row.change == :new)
}

test "a cut just short of the old end is out of range, and new" {
  found = report(cut_trunk(39_840.0), record(trunk, trunk_test))
  last = found.last()
  expect found.summary.verdict == :out_of_range and last.event.kind == :out_of_range
  expect is_at(last.event, 39_840.0, within_m: 15.0)
    and last.change == :new
    and last.baseline is none
}

test "a cut within the old end's distance errors is the same end, and a clear one is a break" {
  (length_m, verdict, change) =
    each((39_950.0, Verdict.same_end, Change.same), (39_500.0, :broken, :new))
  found = report(cut_trunk(length_m), record(trunk, trunk_test))
  expect found.summary.verdict == verdict and found.last().change == change
}

test "a cut ten pulses short is new, though a slow receiver's tail reaches the old end" {
  instrument = Instrument { ..trunk_test, tail: each(2.0, 4.0, 8.0) }
  found = report(cut_trunk(39_000.0, instrument), record(trunk, instrument))
  last = found.last()
  expect found.summary.verdict == :out_of_range
    and is_at(last.event, 39_000.0, within_m: 50.0)
    and last.change == :new
}

test "an old connector that only one pulse parts from the end isn't a cut" {
  cable = with_joint(trunk, Joint { at_m: 39_820.0, loss_db: 0.4, reflectance_db: -40.0 })
  long = record(cable, Instrument { ..trunk_test, seed: each(2..=6) })
  short = record(cable, Instrument { ..trunk_test, pulse_m: 10.21 })
  for found in [report(long, short), report(short, long)] {
    expect found.summary.verdict == :same_end
    expect found.changed().is_empty()
  }
}

fn expect_an_early_cut_to_be_new(seed: Int) {
  var rng = random.new(seed)
  var trial = draw_trial_of(edit rng, [Joint { at_m: 4000.0, loss_db: 0.15 }])

  // An offset would leave too little of a fall to be sudden.
  trial.now.noise_db -= 5.0
  trial.before.noise_db -= 5.0
  short_m = (trial.now.pulse_m + trial.before.pulse_m) * (1.0 + 3.0 * rng.float().powi(2))
  found = trial.run(Cable {
    ..trial.cable,
    length_m: 8000.0 - short_m,
    end_reflectance_db: if rng.chance(0.7) { -60.0 + 46.0 * rng.float() } else { none },
  })

  expect found.summary.verdict is :broken | :out_of_range and found.last().change == :new
}

test "any cut in plain fiber is new, once it's clear of the distance errors" (seed: u32) {
  set_time_limit(120s)
  expect_an_early_cut_to_be_new(seed)
}

test "a cut that reflects is new, within two of a fast baseline's pulses of the old end" {
  expect_an_early_cut_to_be_new(each(3_411_704_812, 3_957_814_456))
}

test "no old joints before the end make its row new, though one trace may miss them" (seed: u32) {
  set_time_limit(120s)
  var rng = random.new(seed)
  places = List.filled_by(1 + rng.below(3), _ => 8000.0 - draw_between(edit rng, 20.0, 800.0))
  joints = places.sorted_by(at_m => at_m).map(at_m => Joint {
    at_m,
    loss_db: draw_between(edit rng, 0.01, 1.0),
    reflectance_db: if rng.chance(0.4) { -70.0 + 35.0 * rng.float() } else { none },
  })

  trial = draw_trial_of(edit rng, joints)
  found = trial.run(trial.cable)
  expect found.summary.verdict != :broken and found.last().change is :same | :not_compared
}

test "a cut that has been repaired is better, and the cable is longer" {
  repaired = cable_with(18_000.0, [Joint { at_m: 9000.0, loss_db: 0.1 }])
  baseline = record(cable_with(9000.0, []), each(short_pulse, long_pulse))
  found = report(record(repaired, short_pulse), baseline)
  expect found.summary.verdict == :longer
    and is_at(found.rows[0].event, 9000.0, within_m: 15.0)
    and found.rows[0].change == :better
}

// Returns the sound cable with a repair at 12 km, which lets in this much more fiber.
fn repaired(added_m: F64) -> Cable {
  joints = sound.joints.map(joint => {
    if joint.at_m > 12_000.0 { Joint { ..joint, at_m: joint.at_m + added_m } } else { joint }
  })

  moved = Cable { ..sound, length_m: sound.length_m + added_m, joints }
  with_joint(moved, Joint { at_m: 12_000.0, loss_db: 0.1 })
}

fn expect_new_rows_at(found: Report, places_m: [F64]) {
  rows = found.rows.filter(row => row.change == :new)
  expect rows.size == places_m.size
  for i, meters in places_m { expect is_at(rows[i].event, meters) }
}

test "a repair that takes fiber out is a break at the cable's end, and the joints beyond are new" {
  found = report_on(repaired(-100.0), sound, quick, each(1..=3))
  expect found.is_broken_at(29_900.0) and found.summary.missing_count == 3
  expect_new_rows_at(found, [12_000.0, 14_900.0, 19_900.0, 24_900.0, 29_900.0])
}

test "a repair that lets fiber in makes the cable longer, and the joints beyond are new" {
  found = report_on(repaired(100.0), sound, quick, each(1..=3))
  expect found.summary.verdict == :longer and is_at(found.last().event, 30_100.0)
  expect found.summary.missing_count == 4
  expect_new_rows_at(found, [12_000.0, 15_100.0, 20_100.0, 25_100.0])
}
