// Tests traces that are measured through a launch cord, through `locate`.

import random
import ./bench { Cable, Instrument, Joint, Recording, record }
import ./draws { draw_between, draw_cable, draw_instrument }
import ./event { event_at }
import ./fixtures { bent, quick, same_reference, sound, usual, wet, with_joint }
import ./otdr { locate }
import ./reports { Report, blank_row, is_about, is_at, is_wear, report }
import ./row { Row }
import ./settings { Settings }
import ./verdict { Verdict }

// Its joints count from the instrument, and its connector from where the cable begins.
data Cord {
  length_m: F64,
  joints: List<Joint> = [],
  connector: Joint = Joint { at_m: 0.0, loss_db: 0.3, reflectance_db: -50.0 },
  db_per_km: F64 = 0.2,
}

const long = Cord { length_m: 1000.0 }

// Records a cable through a cord, and gives the trace that cord's true length.
fn Cord.record(self, cable: Cable = sound, instrument: Instrument = usual) -> Recording {
  if @length_m == 0.0 { return record(cable, instrument) }
  connector = Joint { ..@connector, then_db_per_km: cable.db_per_km }
  beyond =
    ([connector] + cable.joints).map(joint => Joint { ..joint, at_m: joint.at_m + @length_m })
  whole = Cable {
    ..cable,
    length_m: @length_m + cable.length_m,
    joints: @joints + beyond,
    db_per_km: @db_per_km,
  }

  record(whole, instrument).with_cord(@length_m)
}

fn Recording.with_cord(self, meters: F64) -> Recording {
  Recording { ..self, cord_mm: (meters * 1000.0).round().to_int() else panic("it's a length") }
}

test "a cord that's negative, or reaches the last sample, is a flaw of its own trace" {
  recording = long.record()
  good = recording.trace()
  bad = Trace {
    ..good,
    cord_mm: each(-1, 39_997_500, 50_000_000, Int.min_value(), Int.max_value()),
  }

  blank = Row { ..blank_row, event: event_at(7) }
  var table = List.filled(16, blank)
  expect locate(bad, none, Settings {}, edit table) fails :bad_trace(:bad_cord)
  expect locate(bad, good, Settings {}, edit table) fails :bad_trace(:bad_cord)
  expect locate(good, bad, Settings {}, edit table) fails :bad_baseline(:bad_cord)
  expect table == List.filled(16, blank)
}

test "a cord that ends before the last sample is accepted, by its own trace's group index" {
  recording = long.record()
  other = Recording { ..recording, cord_mm: each(0, 1, 39_997_499) }
  expect report(Recording { ..recording, group_index: 1.5 }, other) succeeds
  expect report(other, other) succeeds
}

// Records a cable, with a few draws of the noise.
fn Cord.retest(self, cable: Cable = sound, instrument: Instrument = usual) -> Recording {
  @record(cable, Instrument { ..instrument, seed: each(2..=5) })
}

fn expect_rows(found: Report, places_km: [F64], total_db: F64) {
  expect found.rows.size == places_km.size and is_about(found.summary.total_loss_mdb, total_db)
  for i, km in places_km { expect is_at(found.rows[i].event, km * 1000.0) }
}

const sound_km = [0.0, 5.0, 10.0, 15.0, 20.0, 25.0, 30.0]
const bent_cord = Cord { ..long, joints: [Joint { at_m: 400.0, loss_db: 0.8 }] }

test "distances and losses count from the cord's end, and take in its connector" {
  found = report(each(long, bent_cord, Cord { length_m: 2000.0, db_per_km: 0.5 }).retest(), none)
  expect_rows(found, sound_km, 7.1)
  for i, db in [0.0, 1.3, 2.4, 3.8, 4.9, 6.0, 7.1] {
    expect is_about(found.rows[i].running_loss_mdb, db)
  }

  connector = found.rows[0].event
  expect connector.kind == :reflection and is_about(connector.loss_mdb, 0.3)
  expect connector.section_loss_mdb == 0 and connector.section_mdb_per_km == 0
}

test "a cord that isn't given is part of the cable" {
  found = report(long.retest().with_cord(0.0), none)
  expect_rows(found, sound_km.map(km => km + 1.0), 7.3)
}

const flawless = Joint { at_m: 0.0, loss_db: 0.0 }

test "if a cord's connector doesn't show, the first section begins at the cord's end" {
  found = report(Cord { ..each(long, bent_cord), connector: flawless }.retest(), none)
  expect_rows(found, sound_km[1..], 6.8)
  expect (found.rows[0].event.section_mdb_per_km - 200).abs() <= 2
}

test "a connector that's too slight for a row is in the first section, and its cord isn't" {
  cord = Cord { ..bent_cord, connector: Joint { at_m: 0.0, loss_db: 0.3 } }
  found = report(cord.retest(), none, Settings { min_loss_mdb: 1000 })
  expect_rows(found, [10.0, 30.0], 7.1)
}

test "a cord's connector in the launch's dead zone isn't seen" {
  expect_rows(report(Cord { length_m: each(0.001, 2.0, 30.0) }.retest(), none), sound_km[1..], 6.8)
}

test "the connector keeps its row if the cord's length is off by half a pulse" {
  found = report(long.retest().with_cord(each(985.0, 1015.0)), none)
  expect found.rows.size == 7 and found.rows[0].event.distance_mm == 0
  expect is_about(found.summary.total_loss_mdb, 7.1)
}

test "a slight joint of the cord isn't taken for the connector, however vaguely it's placed" {
  slight = Event { ..event_at(800), distance_error_mm: 300_000 }
  connector = Event { ..event_at(each(998, 1002)), distance_error_mm: 15_000 }
  expect first_in_cable([slight, connector, event_at(9000)], 1_000_000, 0.0) == 1
  expect first_in_cable([slight, event_at(9000)], 1_000_000, 0.0) == 0
}

test "a trace that loses its light in the cord is out of range at 0, and the cable isn't broken" {
  cut = Cable { ..sound, length_m: each(500.0, 975.0) }
  found = report(record(cut, usual).with_cord(1000.0), long.record())
  expect_rows(found, [0.0], 0.0)
  expect found.summary.verdict == :out_of_range and found.rows[0].change == :new
}

test "a cable that's cut at its connector is broken at 0" {
  cut = Cable { ..sound, length_m: each(995.0, 1000.0, 1005.0) }
  found = report(record(cut, usual).with_cord(1000.0), long.record())
  expect_rows(found, [0.0], 0.0)
  expect found.summary.verdict == :broken and found.rows[0].change == :new
}

// Reports on a retest, against the sound cable through 1000 m.
fn since_sound(now: Recording, settings: Settings = Settings {}) -> Report {
  report(now, long.record(), settings)
}

fn has_reached_30_km(found: Report) -> Bool {
  found.summary.baseline_reach_mm is some(reach) and (reach - 30_000_000).abs() <= 15_000
}

fn expect_unchanged(found: Report) {
  expect_rows(found, sound_km, 7.1)
  expect found.summary.verdict == :same_end and found.summary.missing_count == 0
  for i, row in found.rows {
    expect row.change == :same and row.baseline is some(earlier) and earlier.index == i
    expect row.baseline is some(earlier) and is_at(earlier.event, sound_km[i] * 1000.0)
    expect is_wear(row.section, if i == 0 { :not_compared } else { :same }, 0.0)
  }

  expect [0, 2].all(i => is_wear(found.rows[i].reflection, :same, 0.0, 0.5))
  expect is_wear(found.summary.cable, :same, 0.0) and found.is_compared_to(30_000)
  expect has_reached_30_km(found) and not found.has_worn()
}

test "an unchanged cable is the same through another cord, even with another pulse" {
  (length_m, pulse_m) = each((850.0, 30.63), (2000.0, 102.1))
  cord = Cord { length_m, db_per_km: each(0.2, 0.5) }
  expect_unchanged(since_sound(cord.retest(sound, Instrument { ..usual, pulse_m })))
}

test "a joint in either cord is no change, and isn't missing" {
  joint = Joint { at_m: each(400.0, 880.0), loss_db: 0.8, reflectance_db: each(none, -40.0) }
  (spoiled, plain) = (Cord { ..long, joints: [joint] }.retest(), long.record())
  expect_unchanged(report(spoiled, plain))
  expect_unchanged(report(plain, spoiled))
}

const short = Cord { length_m: 500.0 }

test "a cut is a break at its distance along the cable" {
  found = since_sound(short.retest(Cable { ..sound, length_m: 23_000.0 }))
  expect_rows(found, [0.0, 5.0, 10.0, 15.0, 20.0, 23.0], 5.6)
  expect found.summary.verdict == :broken and has_reached_30_km(found)
  expect found.changes() == [:same, :same, :same, :same, :same, :new]
}

test "a cut just short of the old end is new, through another cord" {
  found = since_sound(short.retest(Cable { ..sound, length_m: 29_950.0 }))
  expect found.rows[6].change == :new and is_at(found.rows[6].event, 29_950.0)
}

test "a new bend is new at its distance along the cable" {
  found = since_sound(Cord { length_m: 2000.0 }.retest(bent()))
  expect_rows(found, [0.0, 5.0, 10.0, 12.0, 15.0, 20.0, 25.0, 30.0], 8.1)
  expect found.changes() == [:same, :same, :same, :new, :same, :same, :same, :same]
  expect is_wear(found.summary.cable, :worse, 1.0)
}

test "a cord's connector that loses more makes its row and the cable worse, and nothing else" {
  connector = Joint { ..short.connector, loss_db: 1.3 }
  found = since_sound(Cord { ..short, connector }.retest())
  expect_rows(found, sound_km, 8.1)
  expect found.changes() == [:worse, :same, :same, :same, :same, :same, :same]
  expect is_about(found.rows[0].added_loss_mdb, 1.0) and is_wear(found.summary.cable, :worse, 1.0)
  expect found.rows.all(row => row.section.trend is :same | :not_compared)
}

test "a cord's connector that reflects more has a reflection that's worse" {
  connector = Joint { ..short.connector, reflectance_db: -35.0 }
  found = since_sound(Cord { ..short, connector }.retest())
  expect found.rows[0].change == :same and is_wear(found.rows[0].reflection, :worse, 15.0, 0.5)
}

test "a cord's connector that starts to show is new, and one that stops makes its section better" {
  (plain, lossy) = (Cord { ..short, connector: flawless }.retest(), long.record())
  settings = Settings { min_cable_change_mdb: 100 }
  found = report(lossy, plain, settings)
  expect found.rows[0].change == :new and is_wear(found.summary.cable, :worse, 0.3)
  back = report(plain, lossy, settings)
  expect back.summary.missing_count == 1 and is_wear(back.summary.cable, :better, -0.3)
  expect is_wear(back.rows[0].section, :better, -0.3)
}

test "a cord's own slope is in no section, even if neither connector shows" {
  steep = Cord { length_m: 2000.0, connector: flawless, db_per_km: 0.5 }
  found = report(steep.retest(), Cord { ..steep, db_per_km: 0.2 }.record())
  expect is_wear(found.summary.cable, :same, 0.0) and not found.has_worn()
}

test "wet fiber makes its own section worse, through another cord" {
  found = since_sound(short.retest(wet()))
  expect is_wear(found.summary.cable, :worse, 1.5) and is_wear(found.rows[4].section, :worse, 1.5)
}

test "a cable isn't compared if the two traces share only their cords" {
  found = since_sound(short.retest(Cable { ..sound, length_m: 100.0 }))
  expect found.summary.cable.trend == :not_compared and found.summary.verdict == :broken
}

fn is_flagged(found: Report) -> Bool {
  found.summary.verdict == :broken or found.has_worn() or not found.changed().is_empty()
}

test "a connector that one trace has in its launch's dead zone isn't compared" {
  strong = Joint { ..long.connector, reflectance_db: -30.0 }
  seen = Cord { ..long, connector: strong }.retest()
  unseen = Cord { length_m: each(0.0, 2.0) }.record()
  (found, back) = (report(seen, unseen), report(unseen, seen))
  expect found.changes() == [:not_compared, :same, :same, :same, :same, :same, :same]
  expect back.rows.size == 6 and back.summary.missing_count == 1
  expect is_wear(found.summary.cable, :same, 0.0) and not (is_flagged(found) or is_flagged(back))
}

test "a group isn't compared if it holds a connector that the other trace has in its launch" {
  cable = with_joint(sound, Joint { at_m: 150.0, loss_db: 0.2 })
  cord = Cord { ..long, connector: Joint { ..long.connector, loss_db: 1.0 } }
  grouped = cord.retest(cable, Instrument { ..usual, pulse_m: 102.1 })
  direct = record(cable, Instrument { ..usual, pulse_m: 10.21 })
  for found in [report(grouped, direct), report(direct, grouped)] {
    expect found.rows[0].baseline is not none and found.rows[0].change == :not_compared
    expect not is_flagged(found)
  }
}

test "a joint of the cord that can't be told from the connector is in its row, but isn't compared" {
  joint = Joint { at_m: each(930.0, 960.0, 975.0), loss_db: 0.8, reflectance_db: each(none, -40.0) }
  (spoiled, plain) = (Cord { ..long, joints: [joint] }.retest(), long.record())
  (found, back) = (report(spoiled, plain), report(plain, spoiled))
  expect_rows(found, sound_km, 7.9)
  expect found.rows[0].event.kind == :group
  for either in [found, back] {
    expect either.changes() == [:not_compared, :same, :same, :same, :same, :same, :same]
    expect is_wear(either.summary.cable, :same, 0.0) and not is_flagged(either)
  }
}

test "with the same reference, no cord's loss counts in the cable, or ahead of the first fiber" {
  cord = each(Cord { length_m: 0.0 }, short, bent_cord, Cord { length_m: 5000.0, db_per_km: 0.5 })
  summary = since_sound(cord.retest(), same_reference).summary
  expect is_wear(summary.cable, :same, 0.0)
  expect summary.launch_added_loss_mdb is some(mdb) and is_about(mdb, 0.0)
}

test "a dirty connector ahead of a cord is reported, but only the cable's own counts in the cable" {
  cord = Cord { ..short, connector: Joint { ..short.connector, loss_db: 1.3 } }
  summary = since_sound(cord.retest(Cable { ..sound, launch_loss_db: 2.0 }), same_reference).summary
  expect is_wear(summary.cable, :worse, 1.0)
  expect summary.launch_added_loss_mdb is some(mdb) and is_about(mdb, 2.0)
}

test "a baseline with another group index is matched, whether or not that was right for it" {
  group_index = each(1.44, 1.467, 1.5)
  given = Cord { length_m: 5000.0 }.record()
  scale = if each(true, false) { group_index / given.group_index } else { 1.0 }
  baseline = Recording {
    ..given,
    group_index,
    sample_interval_ns: given.sample_interval_ns * scale,
    pulse_width_ns: given.pulse_width_ns * scale,
  }

  found = report(short.retest(), baseline)
  expect found.summary.verdict == :same_end and found.summary.missing_count == 0
  expect found.rows.map(row => row.baseline?.index else -1) == [0, 1, 2, 3, 4, 5, 6]
  expect found.rows.all(row => row.change == :same)
}

// It may be absent, or too short to show. Any joint of its own is clear of the connector.
fn draw_cord(edit rng: random.Rng, connector: Joint, pulse_m: F64) -> Cord {
  length_m = if rng.chance(0.1) { 0.0 } else { draw_between(edit rng, 20.0, 4000.0).round() }
  joint = Joint {
    at_m: length_m * rng.float(),
    loss_db: draw_between(edit rng, 0.05, 2.0),
    reflectance_db: if rng.chance(0.4) { -60.0 + 30.0 * rng.float() } else { none },
  }

  has_joint = rng.chance(0.4) and joint.at_m < length_m - 2.0 * pulse_m
  joints: List<Joint> = if has_joint { [joint] } else { [] }
  Cord { length_m, joints, connector, db_per_km: 0.18 + 0.2 * rng.float() }
}

// Records a cable with any instrument, through any cord.
fn draw_recording(edit rng: random.Rng, cable: Cable, connector: Joint) -> Recording {
  instrument = draw_instrument(edit rng, cable)
  cord = draw_cord(edit rng, connector, instrument.pulse_m)
  cord.record(cable, Instrument { ..instrument, range_m: instrument.range_m + cord.length_m })
}

fn draw_connector(edit rng: random.Rng) -> Joint {
  reflectance_db = if rng.chance(0.8) { some(-65.0 + 35.0 * rng.float()) } else { none }
  Joint { at_m: 0.0, loss_db: draw_between(edit rng, 0.02, 1.5), reflectance_db }
}

fn retest_unchanged(seed: Int) -> Report {
  var rng = random.new(seed)
  (cable, connector) = (draw_cable(edit rng, 100.0), draw_connector(edit rng))
  now = draw_recording(edit rng, cable, connector)
  report(now, draw_recording(edit rng, cable, connector))
}

test "an unchanged cable hasn't worn, whatever the two cords and instruments" (seed: u32) {
  set_time_limit(120s)
  expect not retest_unchanged(seed).has_worn()
}

test "a cord's joint isn't compared if the connector hides in its tail" {
  expect not is_flagged(retest_unchanged(each(3002, 5560, 19_987, 48_907, 83_247)))
}

// Returns a retest of the sound cable, which is cut or bent clear of its joints, and that place.
fn retest_fault(seed: Int, is_cut: Bool) -> (Report, F64) {
  var rng = random.new(seed)
  at_m = 5000.0 * F64(rng.below(6)) + 1000.0 + 3000.0 * rng.float()
  faulty = if is_cut {
    Cable { ..sound, length_m: at_m }
  } else {
    with_joint(sound, Joint { at_m, loss_db: 1.0 })
  }

  recordings = [faulty, sound].map(cable => {
    pulse_m = draw_between(edit rng, 10.0, 100.0)
    instrument = Instrument {
      ..usual,
      pulse_m,
      sample_m: 5.0,
      noise_db: -26.0,
      seed: rng.below(1_000_000),
    }

    draw_cord(edit rng, long.connector, pulse_m).record(cable, instrument)
  })

  (report(recordings[0], recordings[1]), at_m)
}

fn is_fault_found(seed: Int, is_cut: Bool) -> Bool {
  (found, at_m) = retest_fault(seed, is_cut)
  [row] = found.rows.filter(other => other.change == :new) else return false
  is_at(row.event, at_m)
    and found.summary.verdict == if is_cut { Verdict.broken } else { Verdict.same_end }
}

test "a fault is reported at its distance along the cable, whatever the two cords" (
  seed: u32,
  is_cut: Bool,
) {
  set_time_limit(120s)
  expect is_fault_found(seed, is_cut)
}

test "a cord's joint whose dead zone ends just where the cord does is in no section" {
  recording = Cord { ..bent_cord, connector: flawless }.record()
  cord_mm = report(recording.with_cord(0.0), none).rows[0].event.clear_at_mm
  found = report(Recording { ..recording, cord_mm }, none)
  expect found.rows.size == 6 and (found.rows[0].event.section_mdb_per_km - 200).abs() <= 2
}

const lossy_cable = Cable {
  ..sound,
  db_per_km: 0.45,
  joints: [5000.0, 15_000.0, 20_000.0, 25_000.0].map(at_m => Joint { at_m, loss_db: 0.1 }),
}

const first_20_km = Instrument { ..quick, range_m: 20_000.0 }

test "a cable that's lossier than its cord is read to where the trace stops" {
  found = report(long.retest(lossy_cable, first_20_km), none)
  expect found.summary.verdict == :out_of_range and found.rows.size == 4
  for i, meters in [0.0, 5000.0, 15_000.0] { expect is_at(found.rows[i].event, meters) }
  expect (found.last().event.distance_mm - 19_000_000).abs() <= 100_000
  expect is_about(found.summary.total_loss_mdb, 9.05)
}

test "a cut in a cable that's lossier than its cord is a break" {
  cut = long.retest(Cable { ..lossy_cable, length_m: 12_000.0 }, first_20_km)
  found = report(cut, long.record(lossy_cable, first_20_km))
  expect found.is_broken_at(12_000.0) and is_about(found.summary.total_loss_mdb, 5.8)
  expect found.summary.cable.trend == :same
}

// A saturated spike may have held any amount of light, so only a joint shows what follows it.
test "a cut in any lossy cable is a break, if it has a joint or its connector doesn't saturate" (
  seed: u32,
) {
  set_time_limit(120s)
  var rng = random.new(seed)
  db_per_km = draw_between(edit rng, 0.3, 1.5)
  reach_m = 9000.0 / db_per_km
  saturates = rng.chance(0.3)
  splice = Joint { at_m: reach_m * (0.1 + 0.2 * rng.float()), loss_db: 0.08 + 0.2 * rng.float() }
  joints: List<Joint> = if saturates or rng.chance(0.5) { [splice] } else { [] }
  cable = Cable { ..sound, length_m: 90_000.0, db_per_km, joints }
  cord = Cord {
    ..long,
    connector: Joint { ..long.connector, reflectance_db: -50.0 + 10.0 * rng.float() },
  }

  instrument = Instrument {
    ..usual,
    range_m: 1000.0 + reach_m * each(1.0, 2.5),
    sample_m: 6.0,
    saturation_db: if saturates { 3.0 } else { 30.0 },
    seed,
  }

  length_m = reach_m * (0.4 + 0.4 * rng.float())
  cut = cord.record(Cable { ..cable, length_m }, Instrument { ..instrument, seed: Int(seed) + 1 })
  expect report(cut, cord.record(cable, instrument)).is_broken_at(length_m)
}

test "a recovery is told from the baseline's steep fiber through any two cords" {
  var cable = Cable { ..sound, length_m: 11_200.0 }
  cable.joints[1] = Joint { ..cable.joints[1], reflectance_db: -20.0, then_db_per_km: 10.0 }
  var worn = copy cable
  worn.joints[1].loss_db += 2.0
  (now_m, before_m) = each((0.0, 2000.0), (2000.0, 300.0))
  strong = Instrument { ..usual, noise_db: -30.0, slow_share: 0.0001, slow_m: 100.0 }
  weak = Instrument { ..strong, noise_db: -15.0 }
  (cord, baseline) = (Cord { length_m: now_m }, Cord { length_m: before_m }.record(cable, strong))
  expect report(cord.retest(worn, weak), baseline).summary.verdict == :out_of_range
  cut = Cable { ..sound, length_m: 7000.0, end_reflectance_db: -14.0 }
  expect report(cord.retest(cut, weak), baseline).is_broken_at(7000.0)
}
