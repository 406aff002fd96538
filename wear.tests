// Tests a cable that's wearing out, through `locate`.

import random
import ./bench { Cable, Display, Instrument, Joint, Recording, record }
import ./draws { draw_between, draw_cable, draw_instrument }
import ./fixtures { bent, quick, same_reference, sound, usual, wet, with_joint }
import ./reports { Report, is_about, is_wear, report, report_on }

// Records a cable, with a few draws of the noise.
fn retest(cable: Cable, instrument: Instrument = usual) -> Recording {
  record(cable, Instrument { ..instrument, seed: each(2..=5) })
}

// Reports on the sound cable, as it has become.
fn since_sound(cable: Cable, settings: Settings = Settings {}) -> Report {
  report(retest(cable), record(sound, usual), settings)
}

test "each row has its running loss, and the last is the total, with or without a baseline" {
  now = retest(sound)
  baseline = record(sound, usual)
  found = report(now, if each(true, false) { baseline } else { none })
  expect found.rows.size == 6 and is_about(found.summary.total_loss_mdb, 6.8)
  for i, db in [1.0, 2.1, 3.5, 4.6, 5.7, 6.8] {
    expect is_about(found.rows[i].running_loss_mdb, db)
  }
}

test "the total counts wet fiber, and not the fall at a cut" {
  (length_m, total_db) = each((30_000.0, 8.3), (23_000.0, 6.8), (100.0, 0.0))
  expect is_about(since_sound(Cable { ..wet(), length_m }).summary.total_loss_mdb, total_db)
}

// Expects one section to have changed, or none if `index` is -1, and the others to be the same.
fn Report.expect_sections(self, index: Int = -1, trend: Trend = :same, db: F64 = 0.0) {
  for i, row in @rows {
    expect if i == index {
      is_wear(row.section, trend, db)
    } else {
      is_wear(row.section, :same, 0.0)
    }
  }
}

fn Report.reflections(self) -> List<Trend> { @rows.map(row => row.reflection.trend) }

// Reports on a cable that has become the sound one.
fn until_sound(cable: Cable) -> Report { report(retest(sound), record(cable, usual)) }

fn Recording.raised(self, db: F64) -> Recording {
  Recording { ..self, levels_db: @levels_db.map(level => level + db) }
}

test "an unchanged cable is the same, even with a longer pulse and another reference" {
  now = retest(sound, Instrument { ..usual, pulse_m: each(30.63, 306.3) }).raised(each(0.0, 20.0))
  found = report(now, record(sound, usual))
  expect is_wear(found.summary.cable, :same, 0.0) and found.is_compared_to(30_000)
  found.expect_sections()
  expect found.reflections()
    == [:not_compared, :same, :not_compared, :not_compared, :not_compared, :same]
  expect found.rows.all(row => is_about(row.reflection.added_mdb, 0.0, 0.5))
}

test "nothing is compared with no baseline, or with one at another group index" {
  recording = record(sound, usual)
  other = Recording { ..recording, group_index: 1.467 }
  found = report(retest(wet()), if each(true, false) { other } else { none })
  expect found.summary.cable == Wear {} and found.summary.compared_to_mm == 0
  expect found.rows.all(row => row.section == Wear {} and row.reflection == Wear {})
}

test "wet fiber makes the cable and its section worse, and no row" {
  found = since_sound(wet())
  expect is_wear(found.summary.cable, :worse, 1.5) and found.rows.all(row => row.change == :same)
  found.expect_sections(3, :worse, 1.5)
}

test "fiber that has dried is better" {
  found = until_sound(wet())
  expect is_wear(found.summary.cable, :better, -1.5)
  found.expect_sections(3, :better, -1.5)
}

test "slight losses everywhere add up to a cable that's worse, unless its threshold is higher" {
  joints = sound.joints.map(joint => Joint { ..joint, loss_db: joint.loss_db + 0.07 })
  (min_cable_change_mdb, trend) = each((500, Trend.worse), (1000, :same))
  found = since_sound(Cable { ..sound, joints, db_per_km: 0.21 }, Settings { min_cable_change_mdb })
  expect is_wear(found.summary.cable, trend, 0.65) and found.rows.all(row => row.change == :same)
  expect found.rows.all(row => is_wear(row.section, :same, 0.05, 0.02))
}

test "a new bend counts in the cable, and in no section" {
  found = since_sound(bent())
  expect is_wear(found.summary.cable, :worse, 1.0)
  expect found.changes() == [:same, :same, :new, :same, :same, :same, :same]
  found.expect_sections()
}

test "a bend that has gone makes its section better" {
  found = until_sound(bent())
  expect is_wear(found.summary.cable, :better, -1.0)
  found.expect_sections(2, :better, -1.0)
}

test "a cable is compared up to a cut, whose fall doesn't count" {
  found = since_sound(Cable { ..wet(), length_m: 23_000.0 })
  expect found.summary.verdict == :broken
  expect is_wear(found.summary.cable, :worse, 1.5) and found.is_compared_to(23_000)
  found.expect_sections(3, :worse, 1.5)
}

test "a cable is compared as far as the baseline goes" {
  baseline = record(sound, Instrument { ..usual, range_m: 18_000.0 })
  found = report(retest(wet()), baseline)
  expect is_wear(found.summary.cable, :worse, 0.9) and found.is_compared_to(18_000)
  expect found.rows.map(row => row.section.trend)
    == [:same, :same, :same, :worse, :not_compared, :not_compared]
  expect is_about(found.rows[3].section.added_mdb, 0.9)
}

test "what changes at a joint isn't in the sections beside it, whatever the two pulses" {
  var cable = sound
  cable.joints[each(1, 2)].loss_db += each(-0.3, 2.0)
  now = record(cable, Instrument { ..usual, pulse_m: each(10.21, 306.3), seed: 2 })
  report(now, record(sound, usual)).expect_sections()
}

// Its loss is in the table's section, where a threshold or the noise leaves it without a row.
test "an unchanged joint is no change, even if only one trace has a row for it" {
  cable = with_joint(sound, Joint { at_m: 27_500.0, loss_db: 0.12 })
  clear = record(cable, Instrument { ..usual, noise_db: -30.0 })
  rough = retest(cable, Instrument { ..usual, speckle_db: 0.45 })
  (forward, back) = (report(rough, clear), report(clear, rough))
  expect forward.rows.size < back.rows.size and not (forward.has_worn() or back.has_worn())
}

test "a new bend that's under the threshold for a row makes its section worse" {
  cable = with_joint(sound, Joint { at_m: 12_000.0, loss_db: 0.3 })
  found = since_sound(cable, Settings { min_loss_mdb: 350 })
  expect found.rows.size == 2
  found.expect_sections(1, :worse, 0.3)
}

test "a cable is compared to its end, even with splices three pulses apart all the way" {
  joints = List.filled_by(9, i => Joint { at_m: 3000.0 * F64(i + 1), loss_db: 0.2 })
  long = Instrument { ..usual, range_m: 50_000.0, sample_m: 50.0, pulse_m: 1021.0, noise_db: -30.0 }
  now = retest(Cable { ..sound, joints, db_per_km: 0.3 }, long)
  found = report(now, record(Cable { ..sound, joints }, long))
  expect is_wear(found.summary.cable, :worse, 2.6, 0.2) and found.is_compared_to(30_000, 1000)
}

// The fiber is 5.2 dB down at 22.5 km. These floors are at 0.67, 2 and 30 times the noise.
test "the comparison stops 7 dB above a flat floor" {
  (display, noise_db) = each((Display.magnitude, -11.3), (:clamped, -13.7), (:offset, -19.6))

  poor = retest(sound, Instrument { ..usual, display, noise_db })
  good = record(sound, usual)
  for found in [report(poor, good), report(good, poor)] {
    expect is_wear(found.summary.cable, :same, 0.0, 0.1) and found.is_compared_to(22_500, 1000)
  }
}

fn scratched() -> Cable {
  var cable = Cable { ..sound, end_reflectance_db: -14.0 }
  cable.joints[1].reflectance_db = -35.0
  cable.joints[3].reflectance_db = -45.0
  cable
}

test "a connector, a splice and an end that reflect more are worse, and nothing else is" {
  (found, trend, sign) = if each(true, false) {
    (since_sound(scratched()), Trend.worse, 1.0)
  } else {
    (until_sound(scratched()), Trend.better, -1.0)
  }

  expect found.reflections() == [:not_compared, trend, :not_compared, trend, :not_compared, trend]
  expect is_about(found.rows[1].reflection.added_mdb, sign * 15.0, 0.5)
  expect found.rows[3].reflection.added_mdb == 0
  expect is_about(found.rows[5].reflection.added_mdb, sign * 31.0, 0.5)
  expect found.summary.verdict == :same_end and is_wear(found.summary.cable, :same, 0.0)
  expect found.rows.all(row => row.change == :same)
  found.expect_sections()
}

fn with_connector(reflectance_db: F64?) -> Cable {
  var cable = sound
  cable.joints[1].reflectance_db = reflectance_db
  cable
}

test "a reflectance has to change by its threshold" {
  (db, min_reflectance_change_mdb, trend) =
    each((4.5, 5000, Trend.same), (5.5, 5000, :worse), (-5.5, 5000, :better), (1.5, 1000, :worse))
  found = since_sound(with_connector(-50.0 + db), Settings { min_reflectance_change_mdb })
  expect is_wear(found.rows[1].reflection, trend, db, 0.5)
}

test "an end that has started reflecting is worse, and one that has stopped is better" {
  dull = Cable { ..sound, end_reflectance_db: none }
  expect until_sound(dull).rows[5].reflection == Wear { trend: :worse }
  expect since_sound(dull).rows[5].reflection == Wear { trend: :better }
}

test "a cut's reflection isn't compared with that of the old end, however near it is" {
  cut = Cable { ..sound, length_m: each(23_000.0, 29_950.0), end_reflectance_db: -14.0 }
  last = since_sound(cut).rows.last() else panic("there's a row")
  expect last.change == :new and last.reflection == Wear {}
}

// Expects the row at 10 km to be matched, and its reflection not to be compared, either way round.
fn Recording.expect_no_reflection_with(self, other: Recording) {
  for found in [report(self, other), report(other, self)] {
    expect found.rows[1].baseline is not none and found.rows[1].reflection == Wear {}
    expect not found.has_worn()
  }
}

test "a reflection that a long pulse couldn't have shown isn't compared" {
  cable = with_connector(-62.0)
  long = record(cable, Instrument { ..usual, pulse_m: 306.3 })
  retest(cable).expect_no_reflection_with(long)
}

test "a reflection whose pulse may fall between two samples isn't compared" {
  cable = with_connector(-40.0)
  coarse = record(cable, Instrument { ..usual, pulse_m: 10.21, sample_m: each(23.0, 24.0, 27.0) })
  retest(cable).expect_no_reflection_with(coarse)
}

test "a weak reflection that one pulse groups with a strong one isn't compared" {
  cable = with_joint(sound, Joint { at_m: 10_200.0, loss_db: 0.3, reflectance_db: -42.0 })
  retest(cable).expect_no_reflection_with(record(cable, Instrument { ..usual, pulse_m: 306.3 }))
}

const saturating = Instrument { ..usual, saturation_db: 8.0 }

test "a spike that saturates the receiver in both traces isn't compared" {
  cable = with_connector(-20.0)
  short = record(cable, Instrument { ..saturating, pulse_m: 10.21 })
  retest(cable, Instrument { ..saturating, pulse_m: 102.1 }).expect_no_reflection_with(short)
}

test "a spike that saturates one receiver, and reads no higher there, isn't compared" {
  cable = with_connector(each(-20.0, -35.0))
  retest(cable, saturating).expect_no_reflection_with(record(cable, usual))
}

test "a spike that has come to saturate the receiver is worse by as much as the trace shows" {
  (high, low) = (retest(with_connector(-20.0), saturating), record(sound, saturating))
  expect is_wear(report(high, low).rows[1].reflection, :worse, 13.9, 0.5)
  expect is_wear(report(low, high).rows[1].reflection, :better, -13.9, 0.5)
}

test "a connector that's the highest spike in both traces can reflect 10 dB more and flag nothing" {
  found = report_on(with_connector(-25.0), with_connector(-35.0), quick, each(1..=3))
  expect found.rows[1].reflection == Wear {}
  expect found.flagged().is_empty() and not found.has_worn()
}

test "a connector that reflects 10 dB more is worse, if the instrument's own spike is higher" {
  cables = [-25.0, -35.0].map(db => Cable { ..with_connector(db), launch_reflectance_db: -20.0 })
  found = report_on(cables[0], cables[1], quick, each(1..=3))
  expect is_wear(found.rows[1].reflection, :worse, 10.0, 0.3)
}

test "a short pulse that a slow receiver spreads out hasn't found a reflection better" {
  short = retest(sound, Instrument { ..usual, pulse_m: 5.0, sample_m: 1.0, tail: 4.0 })
  long = record(sound, Instrument { ..usual, pulse_m: 100.0, tail: 0.2 })
  found = report(short, long)
  expect found.rows[1].reflection.added_mdb < -5000 and not found.has_worn()
}

const dirty = Cable { ..sound, launch_loss_db: 2.0 }

test "a dirty connector at the instrument shows nowhere by default" {
  summary = since_sound(dirty).summary
  expect is_wear(summary.cable, :same, 0.0) and summary.launch_added_loss_mdb is none
}

test "with one reference, a dirty launch counts in the cable, and not in a section or the total" {
  found = since_sound(dirty, same_reference)
  expect found.summary.launch_added_loss_mdb is some(mdb) and is_about(mdb, 2.0)
  expect is_wear(found.summary.cable, :worse, 2.0) and is_about(found.summary.total_loss_mdb, 6.8)
  found.expect_sections()
}

test "the added loss at the launch adds to what the rest of the cable has lost" {
  (launch_loss_db, trend) = each((0.0, Trend.worse), (2.0, :worse), (-1.5, :same))
  found = since_sound(Cable { ..wet(), launch_loss_db }, same_reference)
  expect found.summary.launch_added_loss_mdb is some(mdb) and is_about(mdb, launch_loss_db)
  expect is_wear(found.summary.cable, trend, launch_loss_db + 1.5)
  found.expect_sections(3, :worse, 1.5)
}

test "the added loss at the launch isn't given for another pulse" {
  now = retest(dirty, Instrument { ..usual, pulse_m: 102.1 })
  summary = report(now, record(sound, usual), same_reference).summary
  expect is_wear(summary.cable, :same, 0.0) and summary.launch_added_loss_mdb is none
}

test "the added loss at the launch isn't given if the cable isn't compared" {
  summary = since_sound(Cable { ..dirty, length_m: 100.0 }, same_reference).summary
  expect summary.cable == Wear {} and summary.launch_added_loss_mdb is none
}

fn retest_unchanged(seed: Int) -> Report {
  var rng = random.new(seed)
  cable = draw_cable(edit rng, 100.0)
  now = record(cable, draw_instrument(edit rng, cable)).raised(20.0 * rng.normal())
  baseline = record(cable, draw_instrument(edit rng, cable))

  // The errors alone should keep it from being flagged, so the thresholds are lowered.
  settings = Settings { min_cable_change_mdb: 100, min_reflectance_change_mdb: 2000 }
  report(now, baseline, settings)
}

test "an unchanged cable hasn't worn, whatever the pulses, noises, floors or saturation" (
  seed: u32,
) {
  set_time_limit(120s)
  expect not retest_unchanged(seed).has_worn()
}

test "a long pulse's tail from the launch, or from a connector, isn't taken for fiber" {
  expect not retest_unchanged(each(1497, 62_447, 64_468, 107_597)).has_worn()
}

test "an offset that's too short to be surely flat doesn't make the cable worse" {
  expect not retest_unchanged(each(329, 48_708, 91_209)).has_worn()
}

// Returns a report on a cable whose joint is new or has changed, and the place of that joint.
fn retest_changed_joint(seed: Int) -> (Report, F64) {
  var rng = random.new(seed)
  cable = with_joint(draw_cable(edit rng, 100.0), Joint {
    at_m: 500.0 + 1000.0 * rng.float(),
    loss_db: 0.0,
  })

  var changed = copy cable
  edit joint = changed.joints[rng.below(cable.joints.size)]
  joint.loss_db += draw_between(edit rng, 0.2, 4.0)
  if rng.chance(0.5) { joint.reflectance_db = -60.0 + 40.0 * rng.float() }
  at_m = joint.at_m
  now = record(changed, draw_instrument(edit rng, cable))
  (report(now, record(cable, draw_instrument(edit rng, cable))), at_m)
}

fn Report.has_row_at(self, meters: F64) -> Bool {
  @rows.any(row => {
    from_mm = row.event.distance_mm - row.event.distance_error_mm
    F64(from_mm) <= meters * 1000.0 <= F64(row.event.clear_at_mm)
  })
}

test "what changes at a row is in no section, whatever the two instruments" (seed: u32) {
  set_time_limit(120s)
  (found, at_m) = retest_changed_joint(seed)
  if found.has_row_at(at_m) {
    expect found.rows.all(row => row.section.trend is :same | :not_compared)
  }
}

test "filtered noise that was measured low doesn't change a section" {
  expect not retest_unchanged(each(120_748, 129_884, 151_625)).has_worn()
}

test "a group isn't compared with the part of it that a trace shows before it stops" {
  expect not retest_unchanged(each(1494, 3979, 28_504)).has_worn()
}

test "a group isn't compared with its part behind saturated fiber or a misplaced loss" {
  expect not retest_unchanged(each(79_153, 130_807, 198_791, 22_266, 22_712)).has_worn()
}

fn retest_at_same_reference(seed: Int) -> Report {
  var rng = random.new(seed)
  cable = draw_cable(edit rng, 100.0)
  first = draw_instrument(edit rng, cable)
  second = Instrument {
    ..draw_instrument(edit rng, cable),
    pulse_m: first.pulse_m,
    sample_m: first.sample_m,
    range_m: first.range_m,
  }

  report(record(cable, second), record(cable, first), same_reference)
}

test "an unchanged cable hasn't worn, if both traces have the same reference" (seed: u32) {
  set_time_limit(120s)
  expect not retest_at_same_reference(seed).has_worn()
}

test "an end's spike that saturates the receiver just beyond its dead zone isn't better" {
  expect not retest_unchanged(394_015).has_worn()
}

test "the tail of a connector that has no row, in the launch's dead zone, isn't taken for fiber" {
  (found, _) = retest_changed_joint(1_676_042_434)
  expect found.rows.all(row => row.section.trend is :same | :not_compared)
}
