// Tests traces that are measured through a launch cord, through `locate`.

import ./bench { Cable, Instrument, Joint, Recording, record }
import ./comparison { Row }
import ./event { event_at }
import ./otdr { locate }
import ./settings { Settings }
import ./wear { report, sound, usual }

// Its joints count from the instrument, and its connector from where the cable begins.
data Cord {
  length_m: F64,
  joints: List<Joint> = [],
  connector: Joint = Joint { at_m: 0.0, loss_db: 0.3, reflectance_db: -50.0 },
  db_per_km: F64 = 0.2,
}

const long = Cord { length_m: 1000.0 }

// Records a cable through a cord, and gives the trace that cord's true length.
fn Cord.record(self, cable: Cable = sound, instrument: Instrument = usual) -> Recording {
  if @length_m == 0.0 { return record(cable, instrument) }
  connector = Joint { ..@connector, then_db_per_km: cable.db_per_km }
  beyond =
    ([connector] + cable.joints).map(joint => Joint { ..joint, at_m: joint.at_m + @length_m })
  whole = Cable {
    ..cable,
    length_m: @length_m + cable.length_m,
    joints: @joints + beyond,
    db_per_km: @db_per_km,
  }

  record(whole, instrument).with_cord(@length_m)
}

fn Recording.with_cord(self, meters: F64) -> Recording {
  Recording { ..self, cord_mm: (meters * 1000.0).round().to_int() else panic("it's a length") }
}

test "a cord that's negative, or reaches the last sample, is a flaw of its own trace" {
  recording = long.record()
  good = recording.trace()
  bad = Trace {
    ..good,
    cord_mm: each(-1, 39_997_500, 50_000_000, Int.min_value(), Int.max_value()),
  }

  blank = Row { event: event_at(7), change: :same, baseline: none, added_loss_mdb: 0 }
  var table = List.filled(16, blank)
  expect locate(bad, none, Settings {}, edit table) fails :bad_trace(:bad_cord)
  expect locate(bad, good, Settings {}, edit table) fails :bad_trace(:bad_cord)
  expect locate(good, bad, Settings {}, edit table) fails :bad_baseline(:bad_cord)
  expect table == List.filled(16, blank)
}

test "any shorter cord is accepted, by its own trace's group index" {
  recording = long.record()
  trace = Trace { ..recording.trace(), cord_mm: each(0, 1, 39_997_499) }
  expect report(Trace { ..recording.trace(), group_index: 1.5 }, trace) succeeds
  expect report(trace, trace) succeeds
}
