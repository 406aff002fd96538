// Tests one cable twice, with instruments that see it differently.

import random
import ./bench { Cable, Instrument, Joint, Recording, record }
import ./comparison { Change }
import ./draws {
  Trial, draw_between, draw_instrument_with_noise, draw_splices, draw_trial, draw_trial_of,
  with_drawn_receiver,
}
import ./fixtures {
  cable_with, connector, long_pulse, nightly, short_pulse, trunk, trunk_test, with_joint,
}
import ./reports { is_at, is_uncompared, report }
import ./verdict { Verdict }

test "a cut that has been repaired is better, and the cable is longer" {
  repaired = cable_with(18_000.0, [Joint { at_m: 9000.0, loss_db: 0.1 }])
  baseline = record(cable_with(9000.0, []), each(short_pulse, long_pulse))
  found = report(record(repaired, short_pulse), baseline)
  expect found.summary.verdict == :longer
    and is_at(found.rows[0].event, 9000.0, within_m: 15.0)
    and found.rows[0].change == :better
}

// An offset floor that's too short to be surely flat follows the end.
const jittery = Instrument {
  range_m: 5600.0,
  sample_m: 25.0,
  pulse_m: 102.1,
  noise_db: -19.0,
  display: :offset,
}

test "a baseline whose floor might be fiber hasn't seen past the end" {
  cable = Cable { ..cable_with(4000.0, []), end_reflectance_db: each(none, -14.0) }
  doubtful = record(cable, Instrument { ..jittery, seed: each(1..=20) })
  good = Instrument { ..jittery, display: :magnitude, noise_db: -25.0 }
  clear = record(cable, good)
  for found in [report(clear, doubtful), report(doubtful, clear)] {
    expect found.summary.verdict is :same_end | :uncompared_end | :out_of_range
    expect found.rows.size == 1
      and is_at(found.rows[0].event, 4000.0, within_m: 100.0)
      and found.rows[0].change is :same | :not_compared
  }

  expect report(record(Cable { ..cable, length_m: 3000.0 }, good), doubtful).summary.verdict
    == :broken
}

test "but fiber behind a splitter that goes on past the trace is still seen" {
  cable = cable_with(20_000.0, [Joint { at_m: 4000.0, loss_db: 10.0 }])
  instrument = Instrument { ..jittery, display: :magnitude, noise_db: -25.0 }
  baseline = record(cable, Instrument { ..instrument, seed: each(1..=20) })
  cut = record(Cable { ..cable, length_m: 4800.0 }, Instrument { ..instrument, range_m: 9000.0 })
  expect report(cut, baseline).summary.verdict == :broken
}

const long_cable = cable_with(80_000.0, [
  Joint { at_m: 30_000.0, loss_db: 0.3 },
  Joint { ..connector, at_m: 60_000.0 },
])

test "the same samples aren't a break, or new, because the group index was corrected" {
  recording = record(long_cable, Instrument { ..short_pulse, range_m: 100_000.0 })
  found = report(Recording { ..recording, group_index: each(1.47, 1.466) }, recording)
  expect found.summary.verdict == :same_end and found.rows.all(row => row.change == :same)
}

// Either the setting was changed, or the light really went at another speed, as another
// wavelength's does.
test "only a cut is a break, however the two group indexes came to differ" (seed: u32) {
  set_time_limit(120s)
  var rng = random.new(seed)
  cable = cable_with(12_000.0, draw_splices(edit rng, [3000.0, 6000.0]) + [connector])
  instrument = Instrument { range_m: 16_000.0, sample_m: 2.5, pulse_m: 10.0, noise_db: -25.0, seed }
  ratio = 0.995 + 0.01 * rng.float()
  var earlier = Recording { ..record(cable, instrument), group_index: 1.468 * ratio }
  is_real = each(false, true)
  if is_real {
    earlier.sample_interval_ns *= ratio
    earlier.pulse_width_ns *= ratio
  }

  (length_m, verdict) = each((12_000.0, Verdict.same_end), (11_800.0, :broken))
  now = record(Cable { ..cable, length_m }, Instrument { ..instrument, seed: Int(seed) + 1 })
  found = report(now, earlier)
  expect found.summary.verdict == verdict
  expect is_real
    or not found.rows[..found.rows.size - 1].any(row => row.change is :worse | :better | :new)
}

test "a baseline whose offset is as bright as the far fiber hasn't seen past the end" {
  cable = Cable { ..cable_with(4000.0, []), end_reflectance_db: each(none, -14.0) }
  baseline =
    record(cable, Instrument { ..jittery, noise_db: -8.2, range_m: 4800.0, seed: each(1..=10) })
  clear = record(cable, Instrument { ..jittery, display: :magnitude, noise_db: -25.0 })
  found = report(clear, baseline)
  expect found.summary.verdict == :out_of_range
    and is_at(found.last().event, 4000.0, within_m: 100.0)
}

test "however poor a baseline is, an unchanged cable isn't broken" (seed: u32) {
  set_time_limit(120s)
  var rng = random.new(seed)
  trial = draw_trial(edit rng, least_pulses: 6.0)
  poor = Instrument {
    ..with_drawn_receiver(edit rng, trial.before),
    range_m: max(trial.cable.length_m * (0.8 + rng.float()), 10.0 * trial.before.pulse_m),
    noise_db: trial.before.noise_db + 20.0 * rng.float(),
  }

  expect Trial { ..trial, before: poor }.run(trial.cable).summary.verdict != :broken
}

test "but a baseline that stops on good fiber shows a cut, and flags one where it's too short to tell" {
  (length_m, verdict) = each((60.0, Verdict.broken), (100.0, :out_of_range))
  cable = cable_with(400.0, [Joint { ..connector, at_m: 100.0, loss_db: 0.5 }])
  instrument = Instrument { range_m: 120.0, sample_m: 0.5, pulse_m: 2.0, noise_db: -13.0 }
  now = record(Cable { ..cable, length_m }, Instrument { ..instrument, range_m: 200.0, seed: 2 })
  found = report(now, record(cable, instrument))
  expect found.summary.verdict == verdict and found.last().change is :new | :worse
}

// The first 10 km of this cable are tested, with a pulse of 300 ns.
const gaining_cable = cable_with(20_000.0, [
  Joint { at_m: 1000.0, loss_db: 0.15 },
  Joint { at_m: 2000.0, loss_db: 0.15 },
  Joint { at_m: 3000.0, loss_db: 0.15 },
  Joint { at_m: 9200.0, loss_db: -0.15 },
])

const first_half = Instrument {
  range_m: 10_000.0,
  sample_m: 3.829,
  pulse_m: 30.63,
  noise_db: -16.0,
}

test "a baseline that stops just after a gain shows a cut" {
  baseline = record(gaining_cable, Instrument { ..first_half, seed: each(1..=20) })
  now = record(Cable { ..gaining_cable, length_m: 5000.0 }, Instrument { ..first_half, seed: 99 })
  found = report(now, baseline)
  expect found.summary.verdict == :broken and is_at(found.last().event, 5000.0, within_m: 15.0)
  expect found.changes() == [:same, :same, :same, :new]
}

test "a cut just after a gain is a break, even if all that follows it is one level" {
  instrument = Instrument { ..first_half, range_m: 24_000.0, noise_db: -25.0, seed: each(1..=10) }
  var now = record(gaining_cable, instrument)
  for edit level in now.levels_db[2612..] { level = -20.0 }
  expect report(now, record(gaining_cable, short_pulse)).summary.verdict == :broken
}

fn cut_trunk(length_m: F64, instrument: Instrument = trunk_test) -> Recording {
  record(Cable { ..trunk, length_m }, Instrument { ..instrument, seed: each(2..=6) })
}

test "a cut near the instrument is out of range at 0, and new" {
  found = report(cut_trunk(400.0), record(trunk, trunk_test))
  expect found.summary.verdict == :out_of_range and found.rows.size == 1
  expect found.rows[0].event.distance_mm == 0 and found.rows[0].change == :new
}

test "one that leaves some fiber to be seen is a break" {
  expect report(cut_trunk(1000.0), record(trunk, trunk_test)).summary.verdict == :broken
}

test "with no baseline, a trace that shows no fiber isn't compared" {
  found = report(cut_trunk(400.0), none)
  [row] = found.rows else panic("not one")
  expect found.summary.verdict == :out_of_range and is_uncompared(row)
}

test "it's new from a reach of 20 of its own pulses, whatever its samples and the baseline's joints" {
  (length_m, change) = each((2020.0, Change.not_compared), (2060.0, :new))
  cable = cable_with(length_m, [Joint { ..connector, at_m: each(60.0, 1000.0) }])
  baseline = record(cable, Instrument { range_m: 3000.0, sample_m: 1.0, pulse_m: 10.0 })
  instrument = Instrument { ..trunk_test, sample_m: each(5.0, 100.0) }
  found = report(record(Cable { ..cable, length_m: 30.0 }, instrument), baseline)
  expect found.rows.size == 1
    and found.rows[0].change == change
    and found.rows[0].added_loss_mdb == 0
}

test "a cut is flagged however near the instrument it is" (seed: u32) {
  set_time_limit(120s)
  var rng = random.new(seed)
  cable = cable_with(12_000.0, draw_splices(edit rng, [6000.0, 9000.0]))
  baseline = record(cable, draw_instrument_with_noise(edit rng, -25.0))
  instrument = draw_instrument_with_noise(edit rng, -25.0)
  cut = Cable {
    ..cable,
    length_m: 12.0 * instrument.pulse_m * rng.float(),
    end_reflectance_db: if rng.chance(0.5) { -14.0 } else { none },
  }

  expect report(record(cut, instrument), baseline).rows.any(row => row.change == :new)
}

test "a cut just short of the old end is out of range, and new" {
  found = report(cut_trunk(39_840.0), record(trunk, trunk_test))
  last = found.last()
  expect found.summary.verdict == :out_of_range and last.event.kind == :out_of_range
  expect is_at(last.event, 39_840.0, within_m: 15.0)
    and last.change == :new
    and last.baseline is none
}

test "one within the distance errors is the same end, and one that's clear of it is a break" {
  (length_m, verdict, change) =
    each((39_950.0, Verdict.same_end, Change.same), (39_500.0, :broken, :new))
  found = report(cut_trunk(length_m), record(trunk, trunk_test))
  expect found.summary.verdict == verdict and found.last().change == change
}

test "a cut ten pulses short is new, though a slow receiver's tail reaches the old end" {
  instrument = Instrument { ..trunk_test, tail: each(2.0, 4.0, 8.0) }
  found = report(cut_trunk(39_000.0, instrument), record(trunk, instrument))
  last = found.last()
  expect found.summary.verdict == :out_of_range
    and is_at(last.event, 39_000.0, within_m: 50.0)
    and last.change == :new
}

test "an old connector that only one pulse parts from the end isn't such a cut" {
  cable = with_joint(trunk, Joint { at_m: 39_820.0, loss_db: 0.4, reflectance_db: -40.0 })
  long = record(cable, Instrument { ..trunk_test, seed: each(2..=6) })
  short = record(cable, Instrument { ..trunk_test, pulse_m: 10.21 })
  for found in [report(long, short), report(short, long)] {
    expect found.summary.verdict == :same_end
    expect found.changed().is_empty()
  }
}

fn expect_an_early_cut_to_be_new(seed: Int) {
  var rng = random.new(seed)
  var trial = draw_trial_of(edit rng, [Joint { at_m: 4000.0, loss_db: 0.15 }])

  // An offset would leave too little of a fall to be sudden.
  trial.now.noise_db -= 5.0
  trial.before.noise_db -= 5.0
  short_m = (trial.now.pulse_m + trial.before.pulse_m) * (1.0 + 3.0 * rng.float().powi(2))
  found = trial.run(Cable {
    ..trial.cable,
    length_m: 8000.0 - short_m,
    end_reflectance_db: if rng.chance(0.7) { -60.0 + 46.0 * rng.float() } else { none },
  })

  expect found.summary.verdict is :broken | :out_of_range and found.last().change == :new
}

test "any cut in plain fiber is new, once it's clear of the distance errors" (seed: u32) {
  set_time_limit(120s)
  expect_an_early_cut_to_be_new(seed)
}

test "even if it reflects, within two of a fast baseline's pulses of the old end" {
  expect_an_early_cut_to_be_new(each(3_411_704_812, 3_957_814_456))
}

test "but no old joints before the end make its row new, though one trace may miss them" (
  seed: u32,
) {
  set_time_limit(120s)
  var rng = random.new(seed)
  places = List.filled_by(1 + rng.below(3), _ => 8000.0 - draw_between(edit rng, 20.0, 800.0))
  joints = places.sorted_by(at_m => at_m).map(at_m => Joint {
    at_m,
    loss_db: draw_between(edit rng, 0.01, 1.0),
    reflectance_db: if rng.chance(0.4) { -70.0 + 35.0 * rng.float() } else { none },
  })

  trial = draw_trial_of(edit rng, joints)
  found = trial.run(trial.cable)
  expect found.summary.verdict != :broken and found.last().change is :same | :not_compared
}

test "an end that's soon followed by the end of a clamped trace doesn't cost the fiber before it" {
  cable = cable_with(11_000.0, [connector])
  instrument = Instrument { ..nightly, range_m: 11_000.0 + each(800.0, 1200.0) }
  now = record(cable, Instrument { ..instrument, display: each(:clamped, :blanked, :positive) })
  found = report(now, record(cable, nightly))
  expect found.rows.size == 2 and found.rows[0].change == :same
  expect is_at(found.rows[1].event, 11_000.0, within_m: 15.0)
    and found.rows[1].change is :same | :not_compared
}

test "a gain isn't better because the baseline stopped there" {
  cable = cable_with(20_000.0, [Joint { at_m: 10_000.0, loss_db: -0.2 }])
  baseline = record(cable, Instrument { ..nightly, range_m: each(9950.0, 10_050.0) })
  found = report(record(cable, nightly), baseline)
  expect is_at(found.rows[0].event, 10_000.0, within_m: 50.0) and is_uncompared(found.rows[0])
}

test "an unchanged cable has no flagged row, wherever its two traces stop" (seed: u32) {
  set_time_limit(120s)
  var rng = random.new(seed)
  joints = List.filled_by(6, i => Joint { at_m: 1000.0 * F64(i + 2), loss_db: 0.15 * rng.normal() })
  var trial = draw_trial_of(edit rng, joints)
  trial.now = stopping_near_an_event(edit rng, trial.now)
  trial.before = stopping_near_an_event(edit rng, trial.before)
  found = trial.run(trial.cable)
  expect found.summary.verdict != :broken and found.changed().is_empty()
}

fn stopping_near_an_event(edit rng: random.Rng, instrument: Instrument) -> Instrument {
  at_m = if rng.chance(0.5) { 8000.0 } else { 1000.0 * F64(5 + rng.below(3)) }
  Instrument {
    ..instrument,
    range_m: at_m + 15.0 * instrument.pulse_m * rng.float().powi(2),
    noise_db: instrument.noise_db - 5.0,
  }
}
