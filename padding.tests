// Tests traces that end in a run of one level, which may be padding or a floor.

import random
import ./bench { Cable, Instrument, Joint, Recording, record }
import ./draws { draw_instrument_with_noise, draw_splices }
import ./fixtures { cable_with, connector, nightly }
import ./reports { Report, is_uncompared, report }

// Returns a recording as it stands in a buffer whose rest is filled with one level.
fn Recording.padded(self, count: Size, level_db: F64) -> Recording {
  Recording { ..self, levels_db: @levels_db + List.filled(count, level_db) }
}

test "a fade is out of range, even if its buffer is padded" {
  cable = cable_with(90_000.0, [])
  baseline = record(cable, Instrument { ..nightly, range_m: 100_000.0, noise_db: -35.0 })
  fade = record(cable, Instrument { ..nightly, range_m: 70_000.0, noise_db: -8.0 })
  found = report(fade.padded(500, each(-F64.infinity(), -65.0)), baseline)
  expect found.summary.verdict == :out_of_range
    and found.rows.size == 1
    and is_uncompared(found.rows[0])
}

test "whatever follows the noise in a buffer, each trace reads as it does alone" (seed: u32) {
  set_time_limit(120s)
  var rng = random.new(seed)
  joints = draw_splices(edit rng, [3000.0, 6000.0]) + [connector]
  cable = cable_with(each(11_000.0, 100_000.0), joints)

  // The longer cable has faded into this noise by 45 km.
  drawn = draw_instrument_with_noise(edit rng, -1.0 - 11.0 * rng.float())
  recording = record(cable, Instrument { ..drawn, range_m: 60_000.0, sample_m: 20.0 })
  padded = recording.padded(2 + rng.below(6000), [-F64.infinity(), -65.0, 0.0][rng.below(3)])
  sound = record(cable, Instrument { ..nightly, range_m: 110_000.0, noise_db: -35.0 })
  expect_alike(report(padded, sound), report(recording, sound))
  expect_alike(report(sound, padded), report(sound, recording))
}

fn expect_alike(a: Report, b: Report) {
  expect a.summary.verdict == b.summary.verdict
  expect a.rows.map(row => (row.event.kind, row.change))
    == b.rows.map(row => (row.event.kind, row.change))
}

test "a cut is still a break if all that follows it is one level" {
  joints = [8400.0, 8650.0, 8900.0].map(at_m => Joint { ..connector, at_m })
  cable = cable_with(18_000.0, joints)
  cut = Cable { ..cable, length_m: each(1200.0, 9100.0), end_reflectance_db: each(none, -14.0) }
  var now =
    record(cut, Instrument { ..nightly, speckle_db: each(0.0, 0.05), tail: each(0.01, 0.2) })
  for edit level in now.levels_db { level = max(level, -20.0) }
  expect report(now, record(cable, nightly)).summary.verdict == :broken
}

test "one flicker in a blanked floor doesn't make the rest of it padding" {
  cable = cable_with(18_000.0, [])
  instrument = Instrument { ..nightly, sample_m: 25.0, noise_db: -18.0 }
  var now =
    record(Cable { ..cable, length_m: each(1500.0, 3000.0), end_reflectance_db: -40.0 }, instrument)
  dark = now.levels_db.find_where(level => level < -15.0) else panic("it's cut")
  for edit level in now.levels_db[dark..] { level = -F64.infinity() }
  now.levels_db[dark + each(20..80)] = -16.0
  expect report(now, record(cable, instrument)).summary.verdict == :broken
}
