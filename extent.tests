// Tests the last stretch of a trace, where it can't settle what it shows, through `locate`.

import random
import ./bench { Cable, Instrument, Joint }
import ./draws { draw_between }
import ./fixtures { quick, sound, with_joint }
import ./reports { Report, is_about, is_at, report_on }

const short = Instrument { ..quick, range_m: 19_000.0, noise_db: -18.0 }

fn bent() -> Cable { with_joint(sound, Joint { at_m: 18_800.0, loss_db: 3.9 }) }

fn has_only_a_bend(found: Report, at_m: F64, loss_db: F64) -> Bool {
  [row] = found.flagged() else return false
  row.change == :new and is_at(row.event, at_m) and is_about(row.event.loss_mdb, loss_db, 0.3)
}

test "a heavy bend just before a trace stops is new, with its loss" {
  found = report_on(bent(), sound, short, each(1..=12))
  expect found.summary.verdict == :out_of_range and has_only_a_bend(found, 18_800.0, 3.9)
}

test "a heavy bend just before a trace stops isn't flagged, if the baseline had it too" {
  found = report_on(bent(), bent(), short, each(1..=12))
  expect found.summary.verdict == :out_of_range and found.flagged().is_empty()
}

test "a weaker trace that fades partway along flags nothing" {
  before = Instrument { ..quick, pulse_m: 102.1 }
  found = report_on(sound, sound, Instrument { ..before, noise_db: -6.0 }, each(1..=8), before)
  expect found.summary.verdict == :out_of_range and found.flagged().is_empty()
}

test "any heavy bend in a trace's last pulses has its loss, and is new unless it was there" (
  seed: u32,
) {
  set_time_limit(120s)
  var rng = random.new(seed)
  pulse_m = draw_between(edit rng, 3.0, 200.0)
  range_m = pulse_m * (60.0 + 140.0 * rng.float())
  at_m = range_m - pulse_m * draw_between(edit rng, 3.0, 20.0)
  loss_db = 2.3 + 4.0 * rng.float()
  plain = Cable { ..sound, length_m: 100_000.0, joints: [] }
  cable = with_joint(plain, Joint { at_m, loss_db })
  noise_db = -0.0002 * range_m - loss_db - 9.0 - 10.0 * rng.float()
  sample_m = pulse_m / draw_between(edit rng, 5.0, 16.0)
  instrument = Instrument { ..quick, range_m, sample_m, pulse_m, noise_db }
  found = report_on(cable, plain, instrument, seed)
  expect found.summary.verdict == :out_of_range and has_only_a_bend(found, at_m, loss_db)
  expect report_on(cable, cable, instrument, seed).flagged().is_empty()
}
