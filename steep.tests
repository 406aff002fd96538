// Tests fiber that's far steeper than the rest of its cable, through `locate`.

import random
import ./bench { Cable, Instrument, Joint }
import ./draws { draw_between }
import ./fixtures { quick, sound, wet_from, with_joint }
import ./reports { Report, is_about, is_at, report_on }

// Pulses of 1000, 10,000 and 20,000 ns.
const medium = Instrument { ..quick, pulse_m: 102.1 }
const long = Instrument { ..quick, pulse_m: 1021.0, sample_m: 25.0 }

const longest = Instrument {
  ..quick,
  range_m: 120_000.0,
  sample_m: 50.0,
  pulse_m: 2042.0,
  noise_db: -38.0,
}

test "a cut behind wet fiber is a break, where it is" {
  cut = Cable {
    ..wet_from(21_000.0, 3.0),
    length_m: 23_000.0,
    end_reflectance_db: each(-45.0, -14.0),
  }

  found = report_on(cut, sound, medium, each(1..=4))
  expect found.is_broken_at(23_000.0) and found.last().event.distance_error_mm <= 200_000
  expect is_about(found.summary.total_loss_mdb, 10.9, 0.3)
  expect found.summary.cable.trend == :worse and 4500 <= found.summary.cable.added_mdb <= 5900
  expect found.rows[..4].all(row => row.change == :same)
}

test "fiber that's wet to its end is flagged, and isn't broken" {
  (cable, instrument, beyond_m) =
    each((wet_from(28_000.0, 3.0), medium, 27_950), (wet_from(22_000.0, 0.5), long, 21_000))
  found = report_on(cable, sound, instrument, each(1..=4))
  expect found.summary.verdict != :broken
  expect found.flagged().any(row => row.event.distance_mm >= beyond_m * 1000)
}

const two_kinds = Cable {
  ..sound,
  length_m: 90_000.0,
  db_per_km: 0.19,
  joints: [
    Joint { at_m: 20_000.0, loss_db: 0.1 },
    Joint { at_m: 40_000.0, loss_db: 0.1 },
    Joint { at_m: 60_000.0, loss_db: 0.1, then_db_per_km: 0.35 },
    Joint { at_m: 70_000.0, loss_db: 0.1 },
  ],
}

test "a long pulse reads a cable of two kinds of fiber to its end" {
  found = report_on(two_kinds, none, longest, each(1..=8))
  expect found.summary.verdict == :uncompared_end and is_at(found.last().event, 90_000.0)
  expect is_about(found.summary.total_loss_mdb, 22.3, 0.3)
}

test "a cable of two kinds of fiber ends where it did, until it's cut" {
  seed = each(1..=8)
  same = report_on(two_kinds, two_kinds, longest, seed)
  expect same.summary.verdict == :same_end and same.flagged().is_empty()
  cut = report_on(Cable { ..two_kinds, length_m: 80_000.0 }, two_kinds, longest, seed)
  expect cut.is_broken_at(80_000.0) and is_about(cut.summary.total_loss_mdb, 18.8, 0.3)
}

// A cable that's steep from some place on, a place in that, and an instrument that's 11 dB or more
// above its noise there.
data WetTrial { dry: Cable, wet: Cable, cut_m: F64, instrument: Instrument }

// The fiber is steep for `pulses` before the cut, and for `after` beyond. It loses up to `most_db`
// in a pulse, and is too steep for an ordinary section, or nearly so.
fn draw_wet_trial(edit rng: random.Rng, pulses: F64, most_db: F64, after: F64 = 20.0) -> WetTrial {
  pulse_m = draw_between(edit rng, 10.0, 700.0)
  pulse_db = min(draw_between(edit rng, min(0.004 * pulse_m, 0.2), most_db), 15.0 / pulses)
  at_m = pulse_m * (30.0 + 2.0 * pulses + 60.0 * rng.float())
  cut_m = at_m + pulses * pulse_m
  joint = Joint { at_m, loss_db: if rng.chance(0.5) { 0.0 } else { 0.1 } }
  dry = Cable {
    ..sound,
    length_m: cut_m + after * pulse_m,
    joints: [Joint { at_m: at_m / 2.0, loss_db: 0.1 }, joint],
  }

  var wet = copy dry
  wet.joints[1].then_db_per_km = 0.2 + 1000.0 * pulse_db / pulse_m
  instrument = Instrument {
    range_m: dry.length_m + 30.0 * pulse_m,
    sample_m: pulse_m / draw_between(edit rng, 5.0, 16.0),
    pulse_m,
    noise_db: -0.0002 * cut_m - pulse_db * pulses - 11.2 - 10.0 * rng.float(),
    tail: 0.02 + 0.15 * rng.float(),
  }

  WetTrial { dry, wet, cut_m, instrument }
}

// Reports on the wet cable, once it's cut.
fn WetTrial.cut(self, baseline: Cable, seed: Int) -> Report {
  end_reflectance_db: F64? = each(none, -45.0, -14.0)
  report_on(Cable { ..@wet, length_m: @cut_m, end_reflectance_db }, baseline, @instrument, seed)
}

test "a cut behind steep fiber is a break, to within its distance error" (seed: u32) {
  set_time_limit(120s)
  var rng = random.new(seed)
  trial = draw_wet_trial(edit rng, draw_between(edit rng, 6.0, 60.0), 1.0)
  expect trial.cut(trial.dry, seed).is_broken_at(trial.cut_m)
}

fn expect_a_cut_in_known_steep_fiber(seed: Int) {
  var rng = random.new(seed)
  trial = draw_wet_trial(edit rng, draw_between(edit rng, 6.0, 60.0), 1.0)
  expect trial.cut(trial.wet, seed).is_broken_at(trial.cut_m)
}

test "a cut in steep fiber is a break, if the baseline showed that and faded or ended beyond" (
  seed: u32,
) {
  set_time_limit(120s)
  expect_a_cut_in_known_steep_fiber(seed)
}

test "a cut in known steep fiber is a break, though the old end's weak spike bends that fiber" {
  expect_a_cut_in_known_steep_fiber(each(1_793_269_228, 43, 2251))
}

fn expect_uncut_steep_fiber_to_be_flagged(seed: Int) {
  var rng = random.new(seed)
  trial = draw_wet_trial(
    edit rng,
    draw_between(edit rng, 6.0, 60.0),
    1.5,
    draw_between(edit rng, 1.0, 200.0),
  )
  found = report_on(trial.wet, trial.dry, trial.instrument, seed)
  expect found.summary.verdict != :broken and not found.flagged().is_empty()
}

test "steep fiber that isn't cut is flagged, and is never a break" (seed: u32) {
  set_time_limit(120s)
  expect_uncut_steep_fiber_to_be_flagged(seed)
}

test "uncut steep fiber is flagged, and is no break, if its last pulses pass for ordinary fiber" {
  expect_uncut_steep_fiber_to_be_flagged(each(2_881_782_997, 3014))
}

test "a cut just behind the start of wet fiber is a break, whose error reaches it" {
  (db_per_km, length_m) = each((3.0, 21_200.0), (10.0, 21_300.0))
  cut = Cable { ..wet_from(21_000.0, db_per_km), length_m, end_reflectance_db: each(none, -14.0) }
  expect report_on(cut, sound, medium, each(1..=3)).is_broken_at(length_m)
}

test "a cut behind steep fiber that's too short for a section is a break, to within its error" (
  seed: u32,
) {
  set_time_limit(120s)
  var rng = random.new(seed)
  trial = draw_wet_trial(edit rng, draw_between(edit rng, 1.5, 6.0), 1.5)
  expect trial.cut(trial.dry, seed).is_broken_at(trial.cut_m)
}

test "a cut on plain fiber keeps an error of half a pulse" {
  cut = Cable { ..sound, length_m: 23_000.0, end_reflectance_db: each(none, -55.0, -45.0, -14.0) }
  expect report_on(cut, sound, medium, each(1..=3)).last().event.distance_error_mm == 50_000
}

test "a cut in wet fiber that the baseline had as one event is a break" {
  cable =
    with_joint(wet_from(21_000.0, 3.0), Joint { at_m: 24_000.0, loss_db: 0.0, then_db_per_km: 0.2 })
  found = report_on(
    Cable { ..cable, length_m: 23_000.0 },
    cable,
    Instrument { ..medium, noise_db: -24.0 },
    each(1..=4),
  )
  expect found.is_broken_at(23_000.0) and found.last().change == :new
}

// Returns a trial whose fiber is dry again some way beyond the cut, and is seen to its end.
fn draw_patch(edit rng: random.Rng) -> WetTrial {
  var trial = draw_wet_trial(edit rng, draw_between(edit rng, 6.0, 30.0), 1.0, 40.0)
  at_m = trial.cut_m + trial.instrument.pulse_m * draw_between(edit rng, 5.0, 15.0)
  trial.wet.joints.push(Joint { at_m, loss_db: 0.0, then_db_per_km: 0.2 })
  trial.instrument.noise_db -= 20.0
  trial
}

test "a cut in any steep stretch between ordinary fiber is a break" (seed: u32) {
  set_time_limit(120s)
  var rng = random.new(seed)
  trial = draw_patch(edit rng)
  weaker = Instrument { ..trial.instrument, noise_db: trial.instrument.noise_db + 20.0 }
  cut = Cable { ..trial.wet, length_m: trial.cut_m, end_reflectance_db: each(none, -45.0, -14.0) }
  expect report_on(cut, trial.wet, weaker, seed, trial.instrument).is_broken_at(trial.cut_m)
}

test "a weaker trace that gives up lossy fiber behind a connector hasn't found it worse" {
  var cable = sound
  cable.joints[1] = Joint { ..cable.joints[1], reflectance_db: -20.0, then_db_per_km: 1.5 }
  cable.joints.truncate(2)
  weaker = Instrument { ..medium, noise_db: -16.0 }
  found = report_on(
    Cable { ..cable, length_m: 20_000.0 },
    Cable { ..cable, length_m: 20_000.0 },
    weaker,
    each(1..=4),
    Instrument { ..medium, noise_db: -30.0 },
  )
  expect found.summary.verdict == :out_of_range and found.flagged().is_empty()
}

fn expect_no_change_when_weaker(seed: Int) {
  var rng = random.new(seed)
  var trial = if rng.chance(0.5) {
    draw_patch(edit rng)
  } else {
    draw_wet_trial(
      edit rng,
      draw_between(edit rng, 6.0, 60.0),
      1.0,
      draw_between(edit rng, 1.0, 20.0),
    )
  }

  if rng.chance(0.5) {
    trial.wet.joints[1].reflectance_db = -50.0 + 30.0 * rng.float()
  }

  noise_db = min(trial.instrument.noise_db + 30.0 * rng.float(), -0.0002 * trial.cut_m - 10.0)
  weaker = Instrument { ..trial.instrument, noise_db }
  found = report_on(trial.wet, trial.wet, weaker, seed, trial.instrument)
  expect found.summary.verdict != :broken and found.flagged().is_empty()
  expect found.rows.all(row => row.change != :better)
}

test "a weaker trace of any cable with steep fiber flags nothing, and no row is better" (
  seed: u32,
) {
  set_time_limit(120s)
  expect_no_change_when_weaker(seed)
}

test "a weaker trace of steep fiber flags nothing, if the next section is under its floor" {
  expect_no_change_when_weaker(2_731_576_471)
}

test "a weaker trace flags nothing, if steep fiber begins with hardly any step" {
  expect_no_change_when_weaker(3_102_886_569)
}

test "wet fiber that a trace gives up is new, if it has lost 2 dB more by then" {
  (db_per_km, range_m) = each((25.0, 21_120.0), (12.0, 21_250.0))
  instrument = Instrument { ..medium, range_m }
  found = report_on(wet_from(21_000.0, db_per_km), sound, instrument, each(1..=4))
  expect found.summary.verdict == :out_of_range and found.last().change == :new
}

test "steep fiber that has lost 3 dB more is flagged, wherever the trace stops" (seed: u32) {
  set_time_limit(120s)
  var rng = random.new(seed)
  pulses = draw_between(edit rng, 2.0, 30.0)
  var trial = draw_wet_trial(edit rng, pulses, 1.5)
  lost_db = 3.0 + 3.0 * rng.float()
  trial.wet.joints[1].then_db_per_km = 0.2 + 1000.0 * lost_db / pulses / trial.instrument.pulse_m

  // A trace that stops above its floor is only trusted to 12 dB above its noise.
  noise_db = -0.0002 * trial.cut_m - lost_db - 11.5 - 12.0 * rng.float()
  instrument = Instrument { ..trial.instrument, range_m: trial.cut_m, noise_db }
  found = report_on(trial.wet, trial.dry, instrument, seed, trial.instrument)
  expect found.summary.verdict == :out_of_range and not found.flagged().is_empty()
}
