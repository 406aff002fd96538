// Tests the last stretch of a trace, where it can't settle what it shows, through `locate`.

import random
import ./bench { Cable, Instrument, Joint }
import ./draws { draw_between }
import ./fixtures { quick, sound, with_joint }
import ./reports { Report, is_about, is_at, report_on }

const poor = Instrument { ..quick, noise_db: -12.0, tail: 1.0 }

// A pulse of 10,000 ns.
const long = Instrument { ..quick, pulse_m: 1021.0, sample_m: 100.0 }

fn still_ends(found: Report) -> Bool {
  found.summary.verdict is :same_end | :uncompared_end
    and is_at(found.last().event, 30_000.0)
    and found.last().change is :same | :not_compared
}

test "a noisy baseline's tail isn't fiber beyond the end" {
  (now, before) = each((quick, poor), (long, Instrument { ..long, noise_db: -12.0, tail: 0.5 }))
  expect still_ends(report_on(sound, sound, now, each(1..=12), before))
}

test "a noisy baseline with a slow receiver still shows a cut" {
  cut = Cable { ..sound, length_m: 23_000.0 }
  expect report_on(cut, sound, quick, each(1..=4), poor).is_broken_at(23_000.0)
}

// Returns a good instrument, and one whose floor may be anywhere up to the fiber at 24 km. Its tail
// lasts up to ten pulses, and up to 2 km.
fn draw_instruments(edit rng: random.Rng) -> (Instrument, Instrument) {
  pulse_m = draw_between(edit rng, 30.0, 1000.0)
  sample_m = max(pulse_m / draw_between(edit rng, 4.0, 12.0), 7.0)
  good = Instrument { ..quick, range_m: 34_000.0 + 15.0 * pulse_m, sample_m, pulse_m }
  noisy = Instrument {
    ..good,
    noise_db: -10.0 - 10.0 * rng.float(),
    tail: draw_between(edit rng, 0.1, min(10.0, 2000.0 / pulse_m)),
    smoothing: if rng.chance(0.3) { rng.float() } else { 0.0 },
  }

  (good, noisy)
}

fn expect_no_alarm_at_the_end(seed: Int) {
  var rng = random.new(seed)
  (good, noisy) = draw_instruments(edit rng)
  cable = Cable { ..sound, end_reflectance_db: each(none, -45.0, -14.0) }
  found = report_on(cable, cable, good, seed, noisy)
  expect found.summary.verdict != :broken and found.last().change is not :new | :worse
}

test "an end that hasn't moved raises no alarm, however noisy and slow its baseline" (seed: u32) {
  set_time_limit(120s)
  expect_no_alarm_at_the_end(seed)
}

test "an end that hasn't moved raises no alarm, if the baseline takes its spike for a gain" {
  expect_no_alarm_at_the_end(each(2_114_497_557, 7493))
}

test "an end that hasn't moved raises no alarm, if the baseline takes its spike for fiber" {
  expect_no_alarm_at_the_end(each(4771, 4838))
}

test "any noisy, slow baseline shows a cut that's well short of where it fades" (seed: u32) {
  set_time_limit(120s)
  var rng = random.new(seed)
  (good, noisy) = draw_instruments(edit rng)
  length_m = 12_500.0 + 1000.0 * rng.float()
  plain = Cable { ..sound, joints: [] }
  expect report_on(Cable { ..plain, length_m }, plain, good, seed, noisy).is_broken_at(length_m)
}

const short = Instrument { ..quick, range_m: 19_000.0, noise_db: -18.0 }

fn bent() -> Cable { with_joint(sound, Joint { at_m: 18_800.0, loss_db: 3.9 }) }

fn has_only_a_bend(found: Report, at_m: F64, loss_db: F64) -> Bool {
  [row] = found.flagged() else return false
  row.change == :new and is_at(row.event, at_m) and is_about(row.event.loss_mdb, loss_db, 0.3)
}

test "a heavy bend just before a trace stops is new, with its loss" {
  found = report_on(bent(), sound, short, each(1..=12))
  expect found.summary.verdict == :out_of_range and has_only_a_bend(found, 18_800.0, 3.9)
}

test "a heavy bend just before a trace stops isn't flagged, if the baseline had it too" {
  found = report_on(bent(), bent(), short, each(1..=12))
  expect found.summary.verdict == :out_of_range and found.flagged().is_empty()
}

test "a weaker trace that fades partway along flags nothing" {
  before = Instrument { ..quick, pulse_m: 102.1 }
  found = report_on(sound, sound, Instrument { ..before, noise_db: -6.0 }, each(1..=8), before)
  expect found.summary.verdict == :out_of_range and found.flagged().is_empty()
}

test "any heavy bend in a trace's last pulses has its loss, and is new unless it was there" (
  seed: u32,
) {
  set_time_limit(120s)
  var rng = random.new(seed)
  pulse_m = draw_between(edit rng, 3.0, 200.0)
  range_m = pulse_m * (60.0 + 140.0 * rng.float())
  at_m = range_m - pulse_m * draw_between(edit rng, 3.0, 20.0)
  loss_db = 2.3 + 4.0 * rng.float()
  plain = Cable { ..sound, length_m: 100_000.0, joints: [] }
  cable = with_joint(plain, Joint { at_m, loss_db })
  noise_db = -0.0002 * range_m - loss_db - 9.0 - 10.0 * rng.float()
  sample_m = pulse_m / draw_between(edit rng, 5.0, 16.0)
  instrument = Instrument { ..quick, range_m, sample_m, pulse_m, noise_db }
  found = report_on(cable, plain, instrument, seed)
  expect found.summary.verdict == :out_of_range and has_only_a_bend(found, at_m, loss_db)
  expect report_on(cable, cable, instrument, seed).flagged().is_empty()
}
