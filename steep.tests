// Tests fiber that's far steeper than the rest of its cable, through `locate`.

import random
import ./bench { Cable, Instrument, Joint, record }
import ./wear { Report, draw_between, is_about, report_on, sound, with_joint }

// Pulses of 1000, 10,000 and 20,000 ns.
const medium = Instrument { ..wear.quick, pulse_m: 102.1 }
const long = Instrument { ..wear.quick, pulse_m: 1021.0, sample_m: 25.0 }

const longest = Instrument {
  ..wear.quick,
  range_m: 120_000.0,
  sample_m: 50.0,
  pulse_m: 2042.0,
  noise_db: -38.0,
}

fn wet_from(at_m: F64, db_per_km: F64) -> Cable {
  with_joint(sound, Joint { at_m, loss_db: 0.0, then_db_per_km: db_per_km })
}

test "a cut behind wet fiber is a break, where it is" {
  cut = Cable {
    ..wet_from(21_000.0, 3.0),
    length_m: 23_000.0,
    end_reflectance_db: each(-45.0, -14.0),
  }

  found = report_on(cut, sound, medium, each(1..=4))
  expect found.is_broken_at(23_000.0) and found.last().event.distance_error_mm <= 200_000
  expect is_about(found.summary.total_loss_mdb, 10.9, 0.3)
  expect found.summary.cable.trend == :worse and 4500 <= found.summary.cable.added_mdb <= 5900
  expect found.rows[..4].all(row => row.change == :same)
}

test "fiber that's wet to its end is flagged, and isn't broken" {
  (cable, instrument, beyond_m) =
    each((wet_from(28_000.0, 3.0), medium, 27_950), (wet_from(22_000.0, 0.5), long, 21_000))
  found = report_on(cable, sound, instrument, each(1..=4))
  expect found.summary.verdict != :broken
  expect found.flagged().any(row => row.event.distance_mm >= beyond_m * 1000)
}

const two_kinds = Cable {
  ..sound,
  length_m: 90_000.0,
  db_per_km: 0.19,
  joints: [
    Joint { at_m: 20_000.0, loss_db: 0.1 },
    Joint { at_m: 40_000.0, loss_db: 0.1 },
    Joint { at_m: 60_000.0, loss_db: 0.1, then_db_per_km: 0.35 },
    Joint { at_m: 70_000.0, loss_db: 0.1 },
  ],
}

test "a long pulse reads a cable of two kinds of fiber to its end" {
  found = report_on(two_kinds, none, longest, each(1..=8))
  expect found.summary.verdict == :uncompared_end and wear.is_at(found.last(), 90_000.0)
  expect is_about(found.summary.total_loss_mdb, 22.3, 0.3)
}

test "that cable ends where it did, until it's cut" {
  seed = each(1..=8)
  same = report_on(two_kinds, two_kinds, longest, seed)
  expect same.summary.verdict == :same_end and same.flagged().is_empty()
  cut = report_on(Cable { ..two_kinds, length_m: 80_000.0 }, two_kinds, longest, seed)
  expect cut.is_broken_at(80_000.0) and is_about(cut.summary.total_loss_mdb, 18.8, 0.3)
}
