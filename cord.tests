// Tests traces that are measured through a launch cord, through `locate`.

import ./bench { Cable, Instrument, Joint, Recording, record }
import ./comparison { Row }
import ./event { event_at }
import ./otdr { locate }
import ./settings { Settings }
import ./wear { Report, is_about, report, sound, usual }

// Its joints count from the instrument, and its connector from where the cable begins.
data Cord {
  length_m: F64,
  joints: List<Joint> = [],
  connector: Joint = Joint { at_m: 0.0, loss_db: 0.3, reflectance_db: -50.0 },
  db_per_km: F64 = 0.2,
}

const long = Cord { length_m: 1000.0 }

// Records a cable through a cord, and gives the trace that cord's true length.
fn Cord.record(self, cable: Cable = sound, instrument: Instrument = usual) -> Recording {
  if @length_m == 0.0 { return record(cable, instrument) }
  connector = Joint { ..@connector, then_db_per_km: cable.db_per_km }
  beyond =
    ([connector] + cable.joints).map(joint => Joint { ..joint, at_m: joint.at_m + @length_m })
  whole = Cable {
    ..cable,
    length_m: @length_m + cable.length_m,
    joints: @joints + beyond,
    db_per_km: @db_per_km,
  }

  record(whole, instrument).with_cord(@length_m)
}

fn Recording.with_cord(self, meters: F64) -> Recording {
  Recording { ..self, cord_mm: (meters * 1000.0).round().to_int() else panic("it's a length") }
}

test "a cord that's negative, or reaches the last sample, is a flaw of its own trace" {
  recording = long.record()
  good = recording.trace()
  bad = Trace {
    ..good,
    cord_mm: each(-1, 39_997_500, 50_000_000, Int.min_value(), Int.max_value()),
  }

  blank = Row { event: event_at(7), change: :same, baseline: none, added_loss_mdb: 0 }
  var table = List.filled(16, blank)
  expect locate(bad, none, Settings {}, edit table) fails :bad_trace(:bad_cord)
  expect locate(bad, good, Settings {}, edit table) fails :bad_trace(:bad_cord)
  expect locate(good, bad, Settings {}, edit table) fails :bad_baseline(:bad_cord)
  expect table == List.filled(16, blank)
}

test "any shorter cord is accepted, by its own trace's group index" {
  recording = long.record()
  trace = Trace { ..recording.trace(), cord_mm: each(0, 1, 39_997_499) }
  expect report(Trace { ..recording.trace(), group_index: 1.5 }, trace) succeeds
  expect report(trace, trace) succeeds
}

// Records a cable, with a few draws of the noise.
fn Cord.retest(self, cable: Cable = sound, instrument: Instrument = usual) -> Recording {
  @record(cable, Instrument { ..instrument, seed: each(2..=5) })
}

fn is_at(event: Event, meters: F64) -> Bool {
  (F64(event.distance_mm) - meters * 1000.0).abs() <= F64(event.distance_error_mm)
}

fn expect_rows(found: Report, places_km: [F64], total_db: F64) {
  expect found.rows.size == places_km.size and is_about(found.summary.total_loss_mdb, total_db)
  for i, km in places_km { expect is_at(found.rows[i].event, km * 1000.0) }
}

const sound_km = [0.0, 5.0, 10.0, 15.0, 20.0, 25.0, 30.0]
const bent_cord = Cord { ..long, joints: [Joint { at_m: 400.0, loss_db: 0.8 }] }

test "distances and losses count from the cord's end, and take in its connector" {
  found =
    report(each(long, bent_cord, Cord { length_m: 2000.0, db_per_km: 0.5 }).retest().trace(), none)
  expect_rows(found, sound_km, 7.1)
  for i, db in [0.0, 1.3, 2.4, 3.8, 4.9, 6.0, 7.1] {
    expect is_about(found.rows[i].running_loss_mdb, db)
  }

  connector = found.rows[0].event
  expect connector.kind == :reflection and is_about(connector.loss_mdb, 0.3)
  expect connector.section_loss_mdb == 0 and connector.section_mdb_per_km == 0
}

test "a cord that isn't given is part of the cable" {
  found = report(long.retest().with_cord(0.0).trace(), none)
  expect_rows(found, sound_km.map(km => km + 1.0), 7.3)
}

const flawless = Joint { at_m: 0.0, loss_db: 0.0 }

test "if the connector doesn't show, the first section begins at the cord's end" {
  found = report(Cord { ..each(long, bent_cord), connector: flawless }.retest().trace(), none)
  expect_rows(found, sound_km[1..], 6.8)
  expect (found.rows[0].event.section_mdb_per_km - 200).abs() <= 2
}

test "under the threshold for a row, the connector's loss is in that section, and the cord's isn't" {
  cord = Cord { ..bent_cord, connector: Joint { at_m: 0.0, loss_db: 0.3 } }
  found = report(cord.retest().trace(), none, Settings { min_loss_mdb: 1000 })
  expect_rows(found, [10.0, 30.0], 7.1)
}

test "a connector in the launch's dead zone isn't seen" {
  expect_rows(
    report(Cord { length_m: each(0.001, 2.0, 30.0) }.retest().trace(), none),
    sound_km[1..],
    6.8,
  )
}

test "the connector keeps its row if the cord's length is off by half a pulse" {
  found = report(long.retest().with_cord(each(985.0, 1015.0)).trace(), none)
  expect found.rows.size == 7 and found.rows[0].event.distance_mm == 0
  expect is_about(found.summary.total_loss_mdb, 7.1)
}

test "a slight joint of the cord isn't taken for the connector, however vaguely it's placed" {
  slight = Event { ..event_at(800), distance_error_mm: 300_000 }
  connector = Event { ..event_at(each(998, 1002)), distance_error_mm: 15_000 }
  expect first_in_cable([slight, connector, event_at(9000)], 1_000_000) == 1
  expect first_in_cable([slight, event_at(9000)], 1_000_000) == 0
}

test "a trace that loses its light in the cord is out of range at 0, and the cable isn't broken" {
  cut = Cable { ..sound, length_m: each(500.0, 975.0) }
  found = report(record(cut, usual).with_cord(1000.0).trace(), long.record().trace())
  expect_rows(found, [0.0], 0.0)
  expect found.summary.verdict == :out_of_range and found.rows[0].change == :new
}

test "a cable that's cut at its connector is broken at 0" {
  cut = Cable { ..sound, length_m: each(995.0, 1000.0, 1005.0) }
  found = report(record(cut, usual).with_cord(1000.0).trace(), long.record().trace())
  expect_rows(found, [0.0], 0.0)
  expect found.summary.verdict == :broken and found.rows[0].change == :new
}
