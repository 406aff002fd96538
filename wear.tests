// Tests a cable that's wearing out, through `locate`.

import ./bench { Cable, Instrument, Joint, Recording, record }
import ./event { event_at }
import ./otdr { Summary, locate }
import ./settings { Settings }
import ./trace { Trace }

const sound = Cable {
  length_m: 30_000.0,
  db_per_km: 0.2,
  joints: [
    Joint { at_m: 5000.0, loss_db: 0.1 },
    Joint { at_m: 10_000.0, loss_db: 0.4, reflectance_db: -50.0 },
    Joint { at_m: 15_000.0, loss_db: 0.1 },
    Joint { at_m: 20_000.0, loss_db: 0.1 },
    Joint { at_m: 25_000.0, loss_db: 0.1 },
  ],
  end_reflectance_db: -45.0,
}

// The fiber from 15 to 20 km loses 0.5 dB per km.
fn wet() -> Cable {
  var cable = sound
  cable.joints[2].then_db_per_km = 0.5
  cable.joints[3].then_db_per_km = 0.2
  cable
}

// A pulse of 300 ns.
const usual = Instrument {
  range_m: 40_000.0,
  sample_m: 2.5,
  pulse_m: 30.63,
  noise_db: -22.0,
  speckle_db: 0.0,
}

// Records a cable, with a few draws of the noise.
fn retest(cable: Cable, instrument: Instrument = usual) -> Recording {
  record(cable, Instrument { ..instrument, seed: each(2..=5) })
}

data Report { summary: Summary, rows: List<Row> }

fn report(now: Trace, baseline: Trace?, settings: Settings = Settings {}) -> Report {
  blank = Row { event: event_at(0), change: :same, baseline: none, added_loss_mdb: 0 }
  var rows = List.filled(64, blank)
  summary = locate(now, baseline, settings, edit rows)
  rows.truncate(summary.row_count)
  Report { summary, rows }
}

// Reports on the sound cable, as it has become.
fn since_sound(cable: Cable, settings: Settings = Settings {}) -> Report {
  report(retest(cable).trace(), record(sound, usual).trace(), settings)
}

fn is_about(mdb: Int, db: F64, within_db: F64 = 0.05) -> Bool {
  (F64(mdb) / 1000.0).is_near(db, within_db)
}

test "each row has its running loss, and the last is the total, with or without a baseline" {
  now = retest(sound)
  baseline = record(sound, usual)
  found = report(now.trace(), if each(true, false) { baseline.trace() } else { none })
  expect found.rows.size == 6 and is_about(found.summary.total_loss_mdb, 6.8)
  for i, db in [1.0, 2.1, 3.5, 4.6, 5.7, 6.8] {
    expect is_about(found.rows[i].running_loss_mdb, db)
  }
}

test "the total counts wet fiber, and not the fall at a cut" {
  (length_m, total_db) = each((30_000.0, 8.3), (23_000.0, 6.8), (100.0, 0.0))
  expect is_about(since_sound(Cable { ..wet(), length_m }).summary.total_loss_mdb, total_db)
}
