// Tests a baseline that's poor, stops short or has another group index.

import random
import ./bench { Cable, Instrument, Joint, Recording, record }
import ./draws { Trial, draw_splices, draw_trial, draw_trial_of, with_drawn_receiver }
import ./fixtures { cable_with, connector, nightly, short_pulse }
import ./reports { is_at, is_uncompared, report }
import ./verdict { Verdict }

// An offset floor that's too short to be surely flat follows the end.
const jittery = Instrument {
  range_m: 5600.0,
  sample_m: 25.0,
  pulse_m: 102.1,
  noise_db: -19.0,
  display: :offset,
}

test "a baseline whose floor might be fiber hasn't seen past the end" {
  cable = Cable { ..cable_with(4000.0, []), end_reflectance_db: each(none, -14.0) }
  doubtful = record(cable, Instrument { ..jittery, seed: each(1..=20) })
  good = Instrument { ..jittery, display: :magnitude, noise_db: -25.0 }
  clear = record(cable, good)
  for found in [report(clear, doubtful), report(doubtful, clear)] {
    expect found.summary.verdict is :same_end | :uncompared_end | :out_of_range
    expect found.rows.size == 1
      and is_at(found.rows[0].event, 4000.0, within_m: 100.0)
      and found.rows[0].change is :same | :not_compared
  }

  expect report(record(Cable { ..cable, length_m: 3000.0 }, good), doubtful).summary.verdict
    == :broken
}

test "a baseline that stops on fiber behind a splitter still shows a cut there" {
  cable = cable_with(20_000.0, [Joint { at_m: 4000.0, loss_db: 10.0 }])
  instrument = Instrument { ..jittery, display: :magnitude, noise_db: -25.0 }
  baseline = record(cable, Instrument { ..instrument, seed: each(1..=20) })
  cut = record(Cable { ..cable, length_m: 4800.0 }, Instrument { ..instrument, range_m: 9000.0 })
  expect report(cut, baseline).summary.verdict == :broken
}

test "a baseline whose offset is as bright as the far fiber hasn't seen past the end" {
  cable = Cable { ..cable_with(4000.0, []), end_reflectance_db: each(none, -14.0) }
  baseline =
    record(cable, Instrument { ..jittery, noise_db: -8.2, range_m: 4800.0, seed: each(1..=10) })
  clear = record(cable, Instrument { ..jittery, display: :magnitude, noise_db: -25.0 })
  found = report(clear, baseline)
  expect found.summary.verdict == :out_of_range
    and is_at(found.last().event, 4000.0, within_m: 100.0)
}

test "however poor a baseline is, an unchanged cable isn't broken" (seed: u32) {
  set_time_limit(120s)
  var rng = random.new(seed)
  trial = draw_trial(edit rng, least_pulses: 6.0)
  poor = Instrument {
    ..with_drawn_receiver(edit rng, trial.before),
    range_m: max(trial.cable.length_m * (0.8 + rng.float()), 10.0 * trial.before.pulse_m),
    noise_db: trial.before.noise_db + 20.0 * rng.float(),
  }

  expect Trial { ..trial, before: poor }.run(trial.cable).summary.verdict != :broken
}

test "a baseline that stops on good fiber shows a cut, or flags it if it's too short to tell" {
  (length_m, verdict) = each((60.0, Verdict.broken), (100.0, :out_of_range))
  cable = cable_with(400.0, [Joint { ..connector, at_m: 100.0, loss_db: 0.5 }])
  instrument = Instrument { range_m: 120.0, sample_m: 0.5, pulse_m: 2.0, noise_db: -13.0 }
  now = record(Cable { ..cable, length_m }, Instrument { ..instrument, range_m: 200.0, seed: 2 })
  found = report(now, record(cable, instrument))
  expect found.summary.verdict == verdict and found.last().change is :new | :worse
}

// The first 10 km of this cable are tested, with a pulse of 300 ns.
const gaining_cable = cable_with(20_000.0, [
  Joint { at_m: 1000.0, loss_db: 0.15 },
  Joint { at_m: 2000.0, loss_db: 0.15 },
  Joint { at_m: 3000.0, loss_db: 0.15 },
  Joint { at_m: 9200.0, loss_db: -0.15 },
])

const first_half = Instrument {
  range_m: 10_000.0,
  sample_m: 3.829,
  pulse_m: 30.63,
  noise_db: -16.0,
}

test "a baseline that stops just after a gain shows a cut" {
  baseline = record(gaining_cable, Instrument { ..first_half, seed: each(1..=20) })
  now = record(Cable { ..gaining_cable, length_m: 5000.0 }, Instrument { ..first_half, seed: 99 })
  found = report(now, baseline)
  expect found.summary.verdict == :broken and is_at(found.last().event, 5000.0, within_m: 15.0)
  expect found.changes() == [:same, :same, :same, :new]
}

test "a cut just after a gain is a break, even if all that follows it is one level" {
  instrument = Instrument { ..first_half, range_m: 24_000.0, noise_db: -25.0, seed: each(1..=10) }
  var now = record(gaining_cable, instrument)
  for edit level in now.levels_db[2612..] { level = -20.0 }
  expect report(now, record(gaining_cable, short_pulse)).summary.verdict == :broken
}

test "an end that's soon followed by the end of a clamped trace doesn't cost the fiber before it" {
  cable = cable_with(11_000.0, [connector])
  instrument = Instrument { ..nightly, range_m: 11_000.0 + each(800.0, 1200.0) }
  now = record(cable, Instrument { ..instrument, display: each(:clamped, :blanked, :positive) })
  found = report(now, record(cable, nightly))
  expect found.rows.size == 2 and found.rows[0].change == :same
  expect is_at(found.rows[1].event, 11_000.0, within_m: 15.0)
    and found.rows[1].change is :same | :not_compared
}

test "a gain isn't better because the baseline stopped there" {
  cable = cable_with(20_000.0, [Joint { at_m: 10_000.0, loss_db: -0.2 }])
  baseline = record(cable, Instrument { ..nightly, range_m: each(9950.0, 10_050.0) })
  found = report(record(cable, nightly), baseline)
  expect is_at(found.rows[0].event, 10_000.0, within_m: 50.0) and is_uncompared(found.rows[0])
}

test "an unchanged cable has no flagged row, wherever its two traces stop" (seed: u32) {
  set_time_limit(120s)
  var rng = random.new(seed)
  joints = List.filled_by(6, i => Joint { at_m: 1000.0 * F64(i + 2), loss_db: 0.15 * rng.normal() })
  var trial = draw_trial_of(edit rng, joints)
  trial.now = stopping_near_an_event(edit rng, trial.now)
  trial.before = stopping_near_an_event(edit rng, trial.before)
  found = trial.run(trial.cable)
  expect found.summary.verdict != :broken and found.changed().is_empty()
}

fn stopping_near_an_event(edit rng: random.Rng, instrument: Instrument) -> Instrument {
  at_m = if rng.chance(0.5) { 8000.0 } else { 1000.0 * F64(5 + rng.below(3)) }
  Instrument {
    ..instrument,
    range_m: at_m + 15.0 * instrument.pulse_m * rng.float().powi(2),
    noise_db: instrument.noise_db - 5.0,
  }
}

const long_cable = cable_with(80_000.0, [
  Joint { at_m: 30_000.0, loss_db: 0.3 },
  Joint { ..connector, at_m: 60_000.0 },
])

test "the same samples aren't a break, or new, because the group index was corrected" {
  recording = record(long_cable, Instrument { ..short_pulse, range_m: 100_000.0 })
  found = report(Recording { ..recording, group_index: each(1.47, 1.466) }, recording)
  expect found.summary.verdict == :same_end and found.rows.all(row => row.change == :same)
}

// Either the setting was changed, or the light really went at another speed, as another
// wavelength's does.
test "only a cut is a break, however the two group indexes came to differ" (seed: u32) {
  set_time_limit(120s)
  var rng = random.new(seed)
  cable = cable_with(12_000.0, draw_splices(edit rng, [3000.0, 6000.0]) + [connector])
  instrument = Instrument { range_m: 16_000.0, sample_m: 2.5, pulse_m: 10.0, noise_db: -25.0, seed }
  ratio = 0.995 + 0.01 * rng.float()
  var earlier = Recording { ..record(cable, instrument), group_index: 1.468 * ratio }
  is_real = each(false, true)
  if is_real {
    earlier.sample_interval_ns *= ratio
    earlier.pulse_width_ns *= ratio
  }

  (length_m, verdict) = each((12_000.0, Verdict.same_end), (11_800.0, :broken))
  now = record(Cable { ..cable, length_m }, Instrument { ..instrument, seed: Int(seed) + 1 })
  found = report(now, earlier)
  expect found.summary.verdict == verdict
  expect is_real
    or not found.rows[..found.rows.size - 1].any(row => row.change is :worse | :better | :new)
}
