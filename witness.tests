// Tests that a noisy baseline's slow tail doesn't pass for fiber beyond the end, through `locate`.

import random
import ./bench { Cable, Instrument }
import ./draws { draw_between }
import ./fixtures { quick, sound }
import ./reports { Report, is_at, report_on }

const poor = Instrument { ..quick, noise_db: -12.0, tail: 1.0 }

// A pulse of 10,000 ns.
const long = Instrument { ..quick, pulse_m: 1021.0, sample_m: 100.0 }

fn still_ends(found: Report) -> Bool {
  found.summary.verdict is :same_end | :uncompared_end
    and is_at(found.last().event, 30_000.0)
    and found.last().change is :same | :not_compared
}

test "a noisy baseline's tail isn't fiber beyond the end" {
  (now, before) = each((quick, poor), (long, Instrument { ..long, noise_db: -12.0, tail: 0.5 }))
  expect still_ends(report_on(sound, sound, now, each(1..=12), before))
}

test "a noisy baseline with a slow receiver still shows a cut" {
  cut = Cable { ..sound, length_m: 23_000.0 }
  expect report_on(cut, sound, quick, each(1..=4), poor).is_broken_at(23_000.0)
}

// Returns a good instrument, and one whose floor may be anywhere up to the fiber at 24 km. Its tail
// lasts up to ten pulses, and up to 2 km.
fn draw_instruments(edit rng: random.Rng) -> (Instrument, Instrument) {
  pulse_m = draw_between(edit rng, 30.0, 1000.0)
  sample_m = max(pulse_m / draw_between(edit rng, 4.0, 12.0), 7.0)
  good = Instrument { ..quick, range_m: 34_000.0 + 15.0 * pulse_m, sample_m, pulse_m }
  noisy = Instrument {
    ..good,
    noise_db: -10.0 - 10.0 * rng.float(),
    tail: draw_between(edit rng, 0.1, min(10.0, 2000.0 / pulse_m)),
    smoothing: if rng.chance(0.3) { rng.float() } else { 0.0 },
  }

  (good, noisy)
}

fn expect_no_alarm_at_the_end(seed: Int) {
  var rng = random.new(seed)
  (good, noisy) = draw_instruments(edit rng)
  cable = Cable { ..sound, end_reflectance_db: each(none, -45.0, -14.0) }
  found = report_on(cable, cable, good, seed, noisy)
  expect found.summary.verdict != :broken and found.last().change is not :new | :worse
}

test "an end that hasn't moved raises no alarm, however noisy and slow its baseline" (seed: u32) {
  set_time_limit(120s)
  expect_no_alarm_at_the_end(seed)
}

test "an end that hasn't moved raises no alarm, if the baseline takes its spike for a gain" {
  expect_no_alarm_at_the_end(each(2_114_497_557, 7493))
}

test "an end that hasn't moved raises no alarm, if the baseline takes its spike for fiber" {
  expect_no_alarm_at_the_end(each(4771, 4838))
}

test "any noisy, slow baseline shows a cut that's well short of where it fades" (seed: u32) {
  set_time_limit(120s)
  var rng = random.new(seed)
  (good, noisy) = draw_instruments(edit rng)
  length_m = 12_500.0 + 1000.0 * rng.float()
  plain = Cable { ..sound, joints: [] }
  expect report_on(Cable { ..plain, length_m }, plain, good, seed, noisy).is_broken_at(length_m)
}
