// Tests one cable twice, with instruments that see it differently.

import random
import ./bench { Cable, Instrument, Joint, Recording, record }
import ./comparison { Change, Row }
import ./draws {
  Trial, draw_between, draw_instrument_with_noise, draw_splices, draw_trial, draw_trial_of,
  with_drawn_receiver,
}
import ./event { Kind }
import ./fixtures {
  cable_with, connector, long_pulse, nightly, short_pulse, trunk, trunk_test, with_joint,
}
import ./reports { Report, is_at, is_uncompared, report }
import ./settings { Settings }
import ./verdict { Verdict }

test "a cut that has been repaired is better, and the cable is longer" {
  repaired = cable_with(18_000.0, [Joint { at_m: 9000.0, loss_db: 0.1 }])
  baseline = record(cable_with(9000.0, []), each(short_pulse, long_pulse))
  found = report(record(repaired, short_pulse), baseline)
  expect found.summary.verdict == :longer
    and is_at(found.rows[0].event, 9000.0, within_m: 15.0)
    and found.rows[0].change == :better
}

test "an unchanged cable has no row that's worse, better or new, with one pulse ten times the other" (
  seed: u32,
) {
  set_time_limit(120s)
  var rng = random.new(seed)
  trial = draw_trial(edit rng)
  found = trial.run(trial.cable)
  expect found.changed().is_empty()
}

test "a long pulse that dims just before the end, over the last joints, hasn't found a break" {
  var rng = random.new(65_057)
  trial = draw_trial(edit rng)
  found = trial.run(trial.cable)
  expect found.summary.verdict == :out_of_range and is_uncompared(found.last())
}

test "a connector isn't changed by the last of its tail, where a long pulse shows little after it" {
  var rng = random.new(each(3_995_188_405, 3_641_422_066, 1_496_152_187))
  trial = draw_trial(edit rng)
  expect trial.run(trial.cable).changed().is_empty()
}

test "a splice just before the end is measured on what fiber a long pulse has left" {
  cable = Cable {
    length_m: 30_386.0,
    db_per_km: 0.2,
    joints: [Joint { at_m: 25_338.0, loss_db: 0.23 }, Joint { at_m: 28_684.0, loss_db: 0.29 }],
  }

  instrument = Instrument { range_m: 45_700.0, sample_m: 255.25, pulse_m: 1021.0, noise_db: -25.7 }
  now = record(cable, Instrument { ..instrument, seed: each(1..=40) })
  found = report(now, record(cable, Instrument { ..nightly, range_m: 45_700.0 }))
  expect found.changed().is_empty()
}

test "but a joint that has really changed is worse or better, by that much, and no other is" (
  seed: u32,
) {
  set_time_limit(120s)
  var rng = random.new(seed)
  var trial = draw_trial(edit rng, least_pulses: 6.0)
  index = rng.below(trial.cable.joints.size)
  trial.cable.joints[index].loss_db += 0.6
  (added_db, change) = each((0.4, Change.worse), (-0.4, :better))
  var cable = copy trial.cable
  cable.joints[index].loss_db += added_db
  [row] = trial.run(cable).rows.filter(row => row.change is :worse | :better) else panic("not one")
  expect row.change == change and (F64(row.added_loss_mdb) / 1000.0).is_near(added_db, 0.1)
  off_m = F64(row.event.distance_mm) / 1000.0 - cable.joints[index].at_m
  expect off_m.abs() <= trial.now.pulse_m
}

test "a crack between the joints is new, whether it reflects or loses" (seed: u32) {
  set_time_limit(120s)
  var rng = random.new(seed)
  var trial = draw_trial(edit rng, least_pulses: 7.0)
  var cable = copy trial.cable
  index = rng.below(cable.joints.size)
  at_m = trial.cable.joints.remove(index).at_m
  (loss_db, reflectance_db) = each((0.0, -40.0), (0.4, -60.0))
  cable.joints[index] = Joint { at_m, loss_db, reflectance_db }
  [row] = trial.run(cable).changed() else panic("not one")
  expect row.change == :new
  expect (F64(row.event.distance_mm) / 1000.0).is_near(at_m, trial.now.pulse_m)
}

test "a reflection that's too weak for the baseline's long pulse is the same" {
  cable = cable_with(18_000.0, [Joint { at_m: 9000.0, loss_db: 0.02, reflectance_db: -62.0 }])
  found = report(record(cable, short_pulse), record(cable, long_pulse))
  expect found.rows[0].event.kind == :reflection
    and found.rows[0].baseline is none
    and found.rows[0].change == :same
}

test "a connector in the dead zone of the baseline's launch isn't new" {
  cable = cable_with(18_000.0, [Joint { ..connector, at_m: each(200.0, 300.0, 500.0) }])
  found = report(record(cable, short_pulse), record(cable, long_pulse))
  expect found.rows[0].event.kind == :reflection and is_uncompared(found.rows[0])
}

// An offset floor that's too short to be surely flat follows the end.
const jittery = Instrument {
  range_m: 5600.0,
  sample_m: 25.0,
  pulse_m: 102.1,
  noise_db: -19.0,
  display: :offset,
}

test "a baseline whose floor might be fiber hasn't seen past the end" {
  cable = Cable { ..cable_with(4000.0, []), end_reflectance_db: each(none, -14.0) }
  doubtful = record(cable, Instrument { ..jittery, seed: each(1..=20) })
  good = Instrument { ..jittery, display: :magnitude, noise_db: -25.0 }
  clear = record(cable, good)
  for found in [report(clear, doubtful), report(doubtful, clear)] {
    expect found.summary.verdict is :same_end | :uncompared_end | :out_of_range
    expect found.rows.size == 1
      and is_at(found.rows[0].event, 4000.0, within_m: 100.0)
      and found.rows[0].change is :same | :not_compared
  }

  expect report(record(Cable { ..cable, length_m: 3000.0 }, good), doubtful).summary.verdict
    == :broken
}

test "but fiber behind a splitter that goes on past the trace is still seen" {
  cable = cable_with(20_000.0, [Joint { at_m: 4000.0, loss_db: 10.0 }])
  instrument = Instrument { ..jittery, display: :magnitude, noise_db: -25.0 }
  baseline = record(cable, Instrument { ..instrument, seed: each(1..=20) })
  cut = record(Cable { ..cable, length_m: 4800.0 }, Instrument { ..instrument, range_m: 9000.0 })
  expect report(cut, baseline).summary.verdict == :broken
}

test "an unchanged cable raises no alarm, however two instruments filter and show it" (seed: u32) {
  set_time_limit(120s)
  var rng = random.new(seed)
  var trial = draw_trial(edit rng, least_pulses: 4.0)
  trial.now = with_drawn_receiver(edit rng, trial.now)
  trial.before = with_drawn_receiver(edit rng, trial.before)
  found = trial.run(trial.cable)
  expect found.summary.verdict is :same_end | :uncompared_end | :out_of_range
  expect found.changed().is_empty()
}

test "a bend is flagged even if a long pulse leaves little fiber between it and the next splice" {
  joints: List<Joint> = [
    Joint { at_m: 4889.0, loss_db: 0.5 },
    Joint { at_m: 9875.0, loss_db: 0.033 },
    Joint { at_m: 12_839.0, loss_db: 0.21 },
    Joint { at_m: 19_607.0, loss_db: 0.48, reflectance_db: -49.0 },
    Joint { at_m: 24_893.0, loss_db: 0.75, reflectance_db: -36.0 },
  ]

  bent = (joints + [Joint { at_m: 11_156.0, loss_db: 0.25 }]).sorted_by(joint => joint.at_m)
  instrument = Instrument { range_m: 45_000.0, sample_m: 255.25, pulse_m: 1021.0, noise_db: -32.0 }
  now = record(cable_with(30_500.0, bent), Instrument { ..instrument, seed: each(1..=20) })
  baseline = record(cable_with(30_500.0, joints), Instrument { ..nightly, range_m: 45_000.0 })
  [row] =
    report(now, baseline).rows.filter(row => row.change is :new | :worse) else panic("not one")
  expect row.event.distance_mm - row.event.distance_error_mm < 11_156_000 < row.event.clear_at_mm
}

// Returns a recording as it stands in a buffer whose rest is filled with one level.
fn Recording.padded(self, count: Size, level_db: F64) -> Recording {
  Recording { ..self, levels_db: @levels_db + List.filled(count, level_db) }
}

test "a fade is out of range, even if its buffer is padded" {
  cable = cable_with(90_000.0, [])
  baseline = record(cable, Instrument { ..nightly, range_m: 100_000.0, noise_db: -35.0 })
  fade = record(cable, Instrument { ..nightly, range_m: 70_000.0, noise_db: -8.0 })
  found = report(fade.padded(500, each(-F64.infinity(), -65.0)), baseline)
  expect found.summary.verdict == :out_of_range
    and found.rows.size == 1
    and is_uncompared(found.rows[0])
}

test "whatever follows the noise in a buffer, each trace reads as it does alone" (seed: u32) {
  set_time_limit(120s)
  var rng = random.new(seed)
  joints = draw_splices(edit rng, [3000.0, 6000.0]) + [connector]
  cable = cable_with(each(11_000.0, 100_000.0), joints)

  // The longer cable has faded into this noise by 45 km.
  drawn = draw_instrument_with_noise(edit rng, -1.0 - 11.0 * rng.float())
  recording = record(cable, Instrument { ..drawn, range_m: 60_000.0, sample_m: 20.0 })
  padded = recording.padded(2 + rng.below(6000), [-F64.infinity(), -65.0, 0.0][rng.below(3)])
  sound = record(cable, Instrument { ..nightly, range_m: 110_000.0, noise_db: -35.0 })
  expect_alike(report(padded, sound), report(recording, sound))
  expect_alike(report(sound, padded), report(sound, recording))
}

fn expect_alike(a: Report, b: Report) {
  expect a.summary.verdict == b.summary.verdict
  expect a.rows.map(row => (row.event.kind, row.change))
    == b.rows.map(row => (row.event.kind, row.change))
}

test "a cut is still a break if all that follows it is one level" {
  joints = [8400.0, 8650.0, 8900.0].map(at_m => Joint { ..connector, at_m })
  cable = cable_with(18_000.0, joints)
  cut = Cable { ..cable, length_m: each(1200.0, 9100.0), end_reflectance_db: each(none, -14.0) }
  var now =
    record(cut, Instrument { ..nightly, speckle_db: each(0.0, 0.05), tail: each(0.01, 0.2) })
  for edit level in now.levels_db { level = max(level, -20.0) }
  expect report(now, record(cable, nightly)).summary.verdict == :broken
}

test "a cut is a break, even if the daemon only wants to hear of large losses" {
  cable = cable_with(400.0, [Joint { at_m: 41.0, loss_db: 0.3 }])
  instrument = Instrument { range_m: 500.0, sample_m: 0.25, pulse_m: 2.0, noise_db: -20.0 }
  now = record(Cable { ..cable, length_m: 70.0 }, instrument)
  found = report(now, record(cable, instrument), Settings { min_loss_mdb: 3000 })
  expect found.summary.verdict == :broken and is_at(found.last().event, 70.0, within_m: 1.0)
}

test "a higher threshold leaves out slight splices, and changes no verdict or reflection" (
  seed: u32,
) {
  set_time_limit(120s)
  var rng = random.new(seed)
  settings = Settings {
    min_loss_mdb: draw_between(edit rng, 50.0, 50_000.0).to_int_clamped(50, 50_000),
  }

  trial = draw_trial(edit rng, least_pulses: 6.0)
  length_m = trial.cable.length_m * each(0.7, 1.0)
  now = record(Cable { ..trial.cable, length_m }, trial.now)
  baseline = record(trial.cable, trial.before)
  by_default = report(now, baseline)
  found = report(now, baseline, settings)
  expect found.summary.verdict == by_default.summary.verdict
  expect measures_of_reflections(found.rows) == measures_of_reflections(by_default.rows)
  expect found.rows.last()?.event.distance_mm == by_default.rows.last()?.event.distance_mm
  expect found.rows.all(
    row => row.event.kind != :splice or row.event.loss_mdb.abs() >= min(settings.min_loss_mdb, 1000)
  )
}

fn measures_of_reflections(rows: [Row]) -> List<(Int, Int)> {
  reflecting = rows.filter(row => row.event.reflectance_mdb is not none)
  reflecting.map(row => (row.event.distance_mm, row.event.loss_mdb))
}

const long_cable = cable_with(80_000.0, [
  Joint { at_m: 30_000.0, loss_db: 0.3 },
  Joint { ..connector, at_m: 60_000.0 },
])

test "the same samples aren't a break, or new, because the group index was corrected" {
  recording = record(long_cable, Instrument { ..short_pulse, range_m: 100_000.0 })
  found = report(Recording { ..recording, group_index: each(1.47, 1.466) }, recording)
  expect found.summary.verdict == :same_end and found.rows.all(row => row.change == :same)
}

// Either the setting was changed, or the light really went at another speed, as another
// wavelength's does.
test "only a cut is a break, however the two group indexes came to differ" (seed: u32) {
  set_time_limit(120s)
  var rng = random.new(seed)
  cable = cable_with(12_000.0, draw_splices(edit rng, [3000.0, 6000.0]) + [connector])
  instrument = Instrument { range_m: 16_000.0, sample_m: 2.5, pulse_m: 10.0, noise_db: -25.0, seed }
  ratio = 0.995 + 0.01 * rng.float()
  var earlier = Recording { ..record(cable, instrument), group_index: 1.468 * ratio }
  is_real = each(false, true)
  if is_real {
    earlier.sample_interval_ns *= ratio
    earlier.pulse_width_ns *= ratio
  }

  (length_m, verdict) = each((12_000.0, Verdict.same_end), (11_800.0, :broken))
  now = record(Cable { ..cable, length_m }, Instrument { ..instrument, seed: Int(seed) + 1 })
  found = report(now, earlier)
  expect found.summary.verdict == verdict
  expect is_real
    or not found.rows[..found.rows.size - 1].any(row => row.change is :worse | :better | :new)
}

// After a strong reflection, this receiver falls by 1.4 dB per km for many km.
const slow_receiver = Instrument {
  ..nightly,
  range_m: 60_000.0,
  noise_db: -25.0,
  slow_share: 0.0001,
  slow_m: 1550.0,
}

test "a receiver's slow recovery from the end's reflection isn't more fiber" {
  cable = cable_with(30_000.0, [connector])
  short = record(cable, slow_receiver)
  long = record(cable, Instrument { ..slow_receiver, pulse_m: 350.0, seed: 2 })
  for found in [report(long, short), report(short, long)] {
    expect found.summary.verdict is :same_end | :uncompared_end | :out_of_range
    expect found.rows.size == 2
      and is_at(found.rows[1].event, 30_000.0, within_m: 100.0)
      and found.rows[1].change is :same | :not_compared
  }
}

// A tail that's as gentle as fiber can't be told from it. These fall by 0.6 dB per km or more.
test "no row lies beyond the fiber, however slowly the receiver recovers, and a cut is flagged" (
  seed: u32,
) {
  set_time_limit(120s)
  var rng = random.new(seed)
  cable = cable_with(30_000.0, draw_splices(edit rng, [3000.0, 6000.0]) + [connector])
  receiver = Instrument {
    ..slow_receiver,
    range_m: 80_000.0,
    sample_m: 20.0,
    slow_share: draw_between(edit rng, 0.00001, 0.001),
    slow_m: draw_between(edit rng, 300.0, 3500.0),
  }

  baseline =
    record(cable, Instrument { ..receiver, pulse_m: draw_between(edit rng, 80.0, 400.0), seed })
  length_m = each(30_000, 15_000)
  instrument = Instrument {
    ..receiver,
    pulse_m: draw_between(edit rng, 80.0, 400.0),
    seed: Int(seed) + 1,
  }

  found = report(record(Cable { ..cable, length_m: F64(length_m) }, instrument), baseline)
  last = found.last()
  expect is_at(last.event, F64(length_m), within_m: 400.0)
  if length_m == 15_000 {
    expect last.change == :new and last.event.loss_mdb >= 5000
  } else {
    expect found.summary.verdict is :same_end | :uncompared_end | :out_of_range
    expect last.change is :same | :not_compared
  }
}

test "lossier fiber behind a connector isn't a tail if it has a joint, or goes suddenly" {
  lossy = Joint { ..connector, then_db_per_km: 1.0 }
  (cable, kinds): (Cable, List<Kind>) = each(
    (cable_with(14_000.0, [lossy]), [Kind.reflection, :end]),
    (
      cable_with(90_000.0, [lossy, Joint { at_m: 12_000.0, loss_db: 0.5 }]),
      [Kind.reflection, :splice, :out_of_range],
    ),
  )

  recording = record(cable, Instrument { ..nightly, range_m: 50_000.0 })
  expect report(recording, recording).rows.map(row => row.event.kind) == kinds
}

test "a cut is flagged even if the trace stops while its tail is still bright" {
  cut = record(cable_with(15_000.0, []), Instrument {
    ..slow_receiver,
    range_m: each(16_500.0, 18_000.0, 22_000.0),
    slow_share: 0.01,
  })

  found = report(cut, record(cable_with(30_000.0, []), slow_receiver))
  expect found.summary.verdict == :out_of_range
    and is_at(found.rows[0].event, 15_000.0, within_m: 100.0)
    and found.rows[0].change == :new
}

test "one flicker in a blanked floor doesn't make the rest of it padding" {
  cable = cable_with(18_000.0, [])
  instrument = Instrument { ..nightly, sample_m: 25.0, noise_db: -18.0 }
  var now =
    record(Cable { ..cable, length_m: each(1500.0, 3000.0), end_reflectance_db: -40.0 }, instrument)
  dark = now.levels_db.find_where(level => level < -15.0) else panic("it's cut")
  for edit level in now.levels_db[dark..] { level = -F64.infinity() }
  now.levels_db[dark + each(20..80)] = -16.0
  expect report(now, record(cable, instrument)).summary.verdict == :broken
}

test "a baseline whose offset is as bright as the far fiber hasn't seen past the end" {
  cable = Cable { ..cable_with(4000.0, []), end_reflectance_db: each(none, -14.0) }
  baseline =
    record(cable, Instrument { ..jittery, noise_db: -8.2, range_m: 4800.0, seed: each(1..=10) })
  clear = record(cable, Instrument { ..jittery, display: :magnitude, noise_db: -25.0 })
  found = report(clear, baseline)
  expect found.summary.verdict == :out_of_range
    and is_at(found.last().event, 4000.0, within_m: 100.0)
}

test "however poor a baseline is, an unchanged cable isn't broken" (seed: u32) {
  set_time_limit(120s)
  var rng = random.new(seed)
  trial = draw_trial(edit rng, least_pulses: 6.0)
  poor = Instrument {
    ..with_drawn_receiver(edit rng, trial.before),
    range_m: max(trial.cable.length_m * (0.8 + rng.float()), 10.0 * trial.before.pulse_m),
    noise_db: trial.before.noise_db + 20.0 * rng.float(),
  }

  expect Trial { ..trial, before: poor }.run(trial.cable).summary.verdict != :broken
}

test "but a baseline that stops on good fiber shows a cut, and flags one where it's too short to tell" {
  (length_m, verdict) = each((60.0, Verdict.broken), (100.0, :out_of_range))
  cable = cable_with(400.0, [Joint { ..connector, at_m: 100.0, loss_db: 0.5 }])
  instrument = Instrument { range_m: 120.0, sample_m: 0.5, pulse_m: 2.0, noise_db: -13.0 }
  now = record(Cable { ..cable, length_m }, Instrument { ..instrument, range_m: 200.0, seed: 2 })
  found = report(now, record(cable, instrument))
  expect found.summary.verdict == verdict and found.last().change is :new | :worse
}

// The first 10 km of this cable are tested, with a pulse of 300 ns.
const gaining_cable = cable_with(20_000.0, [
  Joint { at_m: 1000.0, loss_db: 0.15 },
  Joint { at_m: 2000.0, loss_db: 0.15 },
  Joint { at_m: 3000.0, loss_db: 0.15 },
  Joint { at_m: 9200.0, loss_db: -0.15 },
])

const first_half = Instrument {
  range_m: 10_000.0,
  sample_m: 3.829,
  pulse_m: 30.63,
  noise_db: -16.0,
}

test "a baseline that stops just after a gain shows a cut" {
  baseline = record(gaining_cable, Instrument { ..first_half, seed: each(1..=20) })
  now = record(Cable { ..gaining_cable, length_m: 5000.0 }, Instrument { ..first_half, seed: 99 })
  found = report(now, baseline)
  expect found.summary.verdict == :broken and is_at(found.last().event, 5000.0, within_m: 15.0)
  expect found.changes() == [:same, :same, :same, :new]
}

test "a cut just after a gain is a break, even if all that follows it is one level" {
  instrument = Instrument { ..first_half, range_m: 24_000.0, noise_db: -25.0, seed: each(1..=10) }
  var now = record(gaining_cable, instrument)
  for edit level in now.levels_db[2612..] { level = -20.0 }
  expect report(now, record(gaining_cable, short_pulse)).summary.verdict == :broken
}

fn cut_trunk(length_m: F64, instrument: Instrument = trunk_test) -> Recording {
  record(Cable { ..trunk, length_m }, Instrument { ..instrument, seed: each(2..=6) })
}

test "a cut near the instrument is out of range at 0, and new" {
  found = report(cut_trunk(400.0), record(trunk, trunk_test))
  expect found.summary.verdict == :out_of_range and found.rows.size == 1
  expect found.rows[0].event.distance_mm == 0 and found.rows[0].change == :new
}

test "one that leaves some fiber to be seen is a break" {
  expect report(cut_trunk(1000.0), record(trunk, trunk_test)).summary.verdict == :broken
}

test "with no baseline, a trace that shows no fiber isn't compared" {
  found = report(cut_trunk(400.0), none)
  [row] = found.rows else panic("not one")
  expect found.summary.verdict == :out_of_range and is_uncompared(row)
}

test "it's new from a reach of 20 of its own pulses, whatever its samples and the baseline's joints" {
  (length_m, change) = each((2020.0, Change.not_compared), (2060.0, :new))
  cable = cable_with(length_m, [Joint { ..connector, at_m: each(60.0, 1000.0) }])
  baseline = record(cable, Instrument { range_m: 3000.0, sample_m: 1.0, pulse_m: 10.0 })
  instrument = Instrument { ..trunk_test, sample_m: each(5.0, 100.0) }
  found = report(record(Cable { ..cable, length_m: 30.0 }, instrument), baseline)
  expect found.rows.size == 1
    and found.rows[0].change == change
    and found.rows[0].added_loss_mdb == 0
}

test "a cut is flagged however near the instrument it is" (seed: u32) {
  set_time_limit(120s)
  var rng = random.new(seed)
  cable = cable_with(12_000.0, draw_splices(edit rng, [6000.0, 9000.0]))
  baseline = record(cable, draw_instrument_with_noise(edit rng, -25.0))
  instrument = draw_instrument_with_noise(edit rng, -25.0)
  cut = Cable {
    ..cable,
    length_m: 12.0 * instrument.pulse_m * rng.float(),
    end_reflectance_db: if rng.chance(0.5) { -14.0 } else { none },
  }

  expect report(record(cut, instrument), baseline).rows.any(row => row.change == :new)
}

test "a cut just short of the old end is out of range, and new" {
  found = report(cut_trunk(39_840.0), record(trunk, trunk_test))
  last = found.last()
  expect found.summary.verdict == :out_of_range and last.event.kind == :out_of_range
  expect is_at(last.event, 39_840.0, within_m: 15.0)
    and last.change == :new
    and last.baseline is none
}

test "one within the distance errors is the same end, and one that's clear of it is a break" {
  (length_m, verdict, change) =
    each((39_950.0, Verdict.same_end, Change.same), (39_500.0, :broken, :new))
  found = report(cut_trunk(length_m), record(trunk, trunk_test))
  expect found.summary.verdict == verdict and found.last().change == change
}

test "a cut ten pulses short is new, though a slow receiver's tail reaches the old end" {
  instrument = Instrument { ..trunk_test, tail: each(2.0, 4.0, 8.0) }
  found = report(cut_trunk(39_000.0, instrument), record(trunk, instrument))
  last = found.last()
  expect found.summary.verdict == :out_of_range
    and is_at(last.event, 39_000.0, within_m: 50.0)
    and last.change == :new
}

test "an old connector that only one pulse parts from the end isn't such a cut" {
  cable = with_joint(trunk, Joint { at_m: 39_820.0, loss_db: 0.4, reflectance_db: -40.0 })
  long = record(cable, Instrument { ..trunk_test, seed: each(2..=6) })
  short = record(cable, Instrument { ..trunk_test, pulse_m: 10.21 })
  for found in [report(long, short), report(short, long)] {
    expect found.summary.verdict == :same_end
    expect found.changed().is_empty()
  }
}

fn expect_an_early_cut_to_be_new(seed: Int) {
  var rng = random.new(seed)
  var trial = draw_trial_of(edit rng, [Joint { at_m: 4000.0, loss_db: 0.15 }])

  // An offset would leave too little of a fall to be sudden.
  trial.now.noise_db -= 5.0
  trial.before.noise_db -= 5.0
  short_m = (trial.now.pulse_m + trial.before.pulse_m) * (1.0 + 3.0 * rng.float().powi(2))
  found = trial.run(Cable {
    ..trial.cable,
    length_m: 8000.0 - short_m,
    end_reflectance_db: if rng.chance(0.7) { -60.0 + 46.0 * rng.float() } else { none },
  })

  expect found.summary.verdict is :broken | :out_of_range and found.last().change == :new
}

test "any cut in plain fiber is new, once it's clear of the distance errors" (seed: u32) {
  set_time_limit(120s)
  expect_an_early_cut_to_be_new(seed)
}

test "even if it reflects, within two of a fast baseline's pulses of the old end" {
  expect_an_early_cut_to_be_new(each(3_411_704_812, 3_957_814_456))
}

test "but no old joints before the end make its row new, though one trace may miss them" (
  seed: u32,
) {
  set_time_limit(120s)
  var rng = random.new(seed)
  places = List.filled_by(1 + rng.below(3), _ => 8000.0 - draw_between(edit rng, 20.0, 800.0))
  joints = places.sorted_by(at_m => at_m).map(at_m => Joint {
    at_m,
    loss_db: draw_between(edit rng, 0.01, 1.0),
    reflectance_db: if rng.chance(0.4) { -70.0 + 35.0 * rng.float() } else { none },
  })

  trial = draw_trial_of(edit rng, joints)
  found = trial.run(trial.cable)
  expect found.summary.verdict != :broken and found.last().change is :same | :not_compared
}

test "an end that's soon followed by the end of a clamped trace doesn't cost the fiber before it" {
  cable = cable_with(11_000.0, [connector])
  instrument = Instrument { ..nightly, range_m: 11_000.0 + each(800.0, 1200.0) }
  now = record(cable, Instrument { ..instrument, display: each(:clamped, :blanked, :positive) })
  found = report(now, record(cable, nightly))
  expect found.rows.size == 2 and found.rows[0].change == :same
  expect is_at(found.rows[1].event, 11_000.0, within_m: 15.0)
    and found.rows[1].change is :same | :not_compared
}

test "a gain isn't better because the baseline stopped there" {
  cable = cable_with(20_000.0, [Joint { at_m: 10_000.0, loss_db: -0.2 }])
  baseline = record(cable, Instrument { ..nightly, range_m: each(9950.0, 10_050.0) })
  found = report(record(cable, nightly), baseline)
  expect is_at(found.rows[0].event, 10_000.0, within_m: 50.0) and is_uncompared(found.rows[0])
}

test "an unchanged cable has no flagged row, wherever its two traces stop" (seed: u32) {
  set_time_limit(120s)
  var rng = random.new(seed)
  joints = List.filled_by(6, i => Joint { at_m: 1000.0 * F64(i + 2), loss_db: 0.15 * rng.normal() })
  var trial = draw_trial_of(edit rng, joints)
  trial.now = stopping_near_an_event(edit rng, trial.now)
  trial.before = stopping_near_an_event(edit rng, trial.before)
  found = trial.run(trial.cable)
  expect found.summary.verdict != :broken and found.changed().is_empty()
}

fn stopping_near_an_event(edit rng: random.Rng, instrument: Instrument) -> Instrument {
  at_m = if rng.chance(0.5) { 8000.0 } else { 1000.0 * F64(5 + rng.below(3)) }
  Instrument {
    ..instrument,
    range_m: at_m + 15.0 * instrument.pulse_m * rng.float().powi(2),
    noise_db: instrument.noise_db - 5.0,
  }
}
