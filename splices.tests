// Tests whether a splice with no match is new, or was there all along.

import random
import ./bench { Cable, Instrument, Joint, Recording, record }
import ./draws { draw_instrument_with_noise, draw_splices }
import ./fixtures {
  cable_with, connector, long_pulse, nightly, short_pulse, trunk, trunk_test, with_joint,
}
import ./reports { is_at, report }
import ./row { Change, Row }

fn spliced(loss_db: F64) -> Cable { cable_with(20_000.0, [Joint { at_m: 10_000.0, loss_db }]) }

// Returns the row of a splice at 10 km, which the baseline's own table doesn't have.
fn unmatched_splice(loss_db: F64, baseline: Recording) -> Row {
  found = report(record(spliced(loss_db), Instrument { ..nightly, seed: 200 }), baseline)
  expect found.rows.size == 2
    and found.rows[0].event.kind == :splice
    and is_at(found.rows[0].event, 10_000.0, within_m: 50.0)
  expect found.rows[0].baseline is none and found.rows[0].added_loss_mdb == 0
  found.rows[0]
}

test "a splice that creeps over the threshold is the same" {
  expect unmatched_splice(0.053, record(spliced(0.047), nightly)).change == :same
}

test "a splice that a noisy baseline missed is the same" {
  baseline = record(spliced(0.08), Instrument { ..nightly, noise_db: -7.0, seed: each(1..=100) })
  expect unmatched_splice(0.08, baseline).change == :same
}

test "a splice where the baseline shows none, or a much smaller one, is new" {
  (before_db, loss_db) = each((0.0, 0.08), (0.047, 0.3))
  expect unmatched_splice(loss_db, record(spliced(before_db), nightly)).change == :new
}

test "a bend that's seven times the error of the difference is new" {
  noisy = Instrument { ..nightly, noise_db: -9.0, seed: each(1..=20) }
  baseline = record(spliced(0.0), Instrument { ..noisy, seed: noisy.seed + 100 })
  found = report(record(spliced(0.11), noisy), baseline)
  expect found.rows[0].change == :new and is_at(found.rows[0].event, 10_000.0, within_m: 500.0)
}

fn has_new_splice(rows: [Row]) -> Bool {
  rows.any(row => row.event.kind == :splice and row.change == :new)
}

test "a long, noisy cable that's tested twice has no new splice, until it's bent" (seed: u32) {
  set_time_limit(120s)
  var rng = random.new(seed)
  joints = draw_splices(edit rng, List.filled_by(19, i => 3000.0 * F64(i + 1)))
  far_end_db = -12.0 - joints.sum(joint => joint.loss_db)
  noise_db = far_end_db - (if rng.chance(0.5) { 6.0 } else { 12.0 })
  first = Instrument { ..nightly, range_m: 70_000.0, noise_db, seed: rng.below(1_000_000) }
  second = Instrument { ..first, seed: first.seed + 1 }
  cable = cable_with(60_000.0, joints)
  baseline = record(cable, first)
  expect not has_new_splice(report(record(cable, second), baseline).rows)

  at_m = 1500 + 3000 * rng.below(19)
  bent = (joints + [Joint { at_m: F64(at_m), loss_db: 0.4 }]).sorted_by(joint => joint.at_m)
  found = report(record(Cable { ..cable, joints: bent }, second), baseline)
  expect found.rows.any(row => row.change == :new and is_at(row.event, F64(at_m), within_m: 500.0))
}

fn retest_slight_splices(seed: Int) -> List<Row> {
  var rng = random.new(seed)
  places = List.filled_by(rng.below(16), _ => 12_000.0 * rng.float()).sorted_by(at_m => at_m)
  cable = cable_with(12_000.0, draw_splices(edit rng, places))
  baseline = record(cable, draw_instrument_with_noise(edit rng, -7.0 - 23.0 * rng.float()))
  now = record(cable, draw_instrument_with_noise(edit rng, -7.0 - 23.0 * rng.float()))
  report(now, baseline).rows
}

test "an unchanged cable has no new splice, whatever the two instruments" (seed: u32) {
  set_time_limit(120s)
  expect not has_new_splice(retest_slight_splices(seed))
}

test "a swell of noise that's filtered over a whole pulse isn't a new splice" {
  expect not has_new_splice(retest_slight_splices(4_194_311))
}

test "a splice that reads low in the baseline, just above a floor that's an offset, is the same" {
  rows = retest_slight_splices(3_519_259_914)
  expect is_at(rows[0].event, 7205.0, within_m: 15.0)
    and rows[0].change == :same
    and rows[0].baseline is none
}

test "a splice close to the launch, a connector or the end is only new if it wasn't there" {
  at_m = each(1000, 8400, 9500, 17_400, 17_550)
  loss_db = each(0.13, 0.23, 1.0)
  with_splice = [connector, Joint { at_m: F64(at_m), loss_db }].sorted_by(joint => joint.at_m)
  cable = Cable { ..cable_with(18_000.0, with_splice), end_reflectance_db: none }
  instrument = Instrument { ..long_pulse, noise_db: -22.0 }
  now = record(cable, Instrument { ..short_pulse, pulse_m: 60.0, noise_db: -22.0 })
  expect not has_new_splice(report(now, record(cable, instrument)).rows)

  found = report(now, record(Cable { ..cable, joints: [connector] }, instrument))
  expect found.rows.any(row => row.change == :new and is_at(row.event, F64(at_m), within_m: 15.0))
}

fn expect_only_a_bend_is_new(seed: Int) {
  var rng = random.new(seed)
  joints = draw_splices(edit rng, List.filled_by(29, i => 2000.0 * F64(i + 1)))
  cable = cable_with(60_000.0, joints)
  instrument = Instrument { ..nightly, range_m: 80_000.0, sample_m: 25.0, noise_db: -32.0 }
  baseline = record(cable, Instrument { ..instrument, pulse_m: 2042.0, seed: 2 })
  expect not has_new_splice(report(record(cable, instrument), baseline).rows)

  at_m = 11_000 + 2000 * rng.below(15)
  bent = (joints + [Joint { at_m: F64(at_m), loss_db: 1.0 }]).sorted_by(joint => joint.at_m)
  found = report(record(Cable { ..cable, joints: bent }, instrument), baseline)
  bend = found.rows.first_where(row => is_at(row.event, F64(at_m), within_m: 100.0))
    else panic("the bend has a row")

  // Inside a baseline event, it's the row that matches the event that gets worse.
  expect bend.change is :new | :worse | :regrouped
}

test "a bend is new among slight splices that the baseline's pulse runs together" (seed: u32) {
  set_time_limit(120s)
  expect_only_a_bend_is_new(seed)
}

test "slight splices that a long pulse shows late don't make their neighbor new" {
  expect_only_a_bend_is_new(3_341_488_935)
}

test "a new bend that the baseline's long pulse can't measure isn't compared" {
  (at_m, change) = each((500, Change.not_compared), (39_800, :not_compared), (1500, :new))
  bent = with_joint(trunk, Joint { at_m: F64(at_m), loss_db: 2.0 })
  now = record(bent, Instrument { ..trunk_test, pulse_m: 30.63, seed: each(2..=6) })
  found = report(now, record(trunk, Instrument { ..trunk_test, pulse_m: 306.3 }))
  bend = found.rows.first_where(row => is_at(row.event, F64(at_m), within_m: 15.0))
    else panic("the bend has a row")
  expect bend.event.kind == :splice and bend.change == change and bend.added_loss_mdb == 0
}
