import random
import ./bench { Cable, Instrument, Joint, record }
import ./reports { blank_row, report }

const sound_cable = Cable {
  length_m: 9000.0,
  joints: [
    Joint { at_m: 2000.0, loss_db: 0.1 },
    Joint { at_m: 4000.0, loss_db: 0.4, reflectance_db: -45.0 },
    Joint { at_m: 6000.0, loss_db: 0.2 },
  ],
  end_reflectance_db: -14.0,
}

test "a sound cable matches its baseline, even with another pulse and sample interval" {
  instrument = each(Instrument { seed: 2 }, Instrument { sample_m: 10.0, pulse_m: 100.0 })
  found = report(record(sound_cable, instrument), record(sound_cable))
  expect found.summary.verdict == :same_end and found.summary.missing_count == 0
  expect found.rows.map(row => row.baseline?.index else -1) == [0, 1, 2, 3]
  expect found.rows.all(row => row.change == :same)
  expect found.summary.baseline_reach_mm is some(reach) and (reach - 9_000_000).abs() < 10_000
}

test "the resolution is the pulse's length, rounded up to at least four whole samples" {
  (pulse_m, expected) = each((38.0, 40_000), (101.0, 104_000), (5.0, 16_000))
  found = report(record(sound_cable, Instrument { pulse_m }), record(sound_cable))
  expect found.summary.resolution_mm == expected
}

test "the resolution is a millimeter at the least" {
  var table = List.filled(1, blank_row)
  levels_db = List.filled(32, 0.0)
  trace = Trace { levels_db, sample_interval_ns: 0.001, pulse_width_ns: 0.001, group_index: 4.0 }
  expect locate(trace, none, Settings {}, edit table).resolution_mm == 1
}

test "a splice that got worse and a new bend are both flagged" {
  var cable = sound_cable
  cable.joints[2].loss_db = 0.5
  cable.joints.push(Joint { at_m: 7500.0, loss_db: 1.0 })
  found = report(record(cable, Instrument { seed: 2 }), record(sound_cable))
  expect found.summary.verdict == :same_end
  expect found.changes() == [:same, :same, :worse, :new, :same]
  expect (found.rows[2].added_loss_mdb - 300).abs() <= 10
}

test "a cut is a break, wherever it is and whether or not it reflects" {
  length_m = each(400.0, 2000.0, 4000.0, 5003.0, 8800.0)
  cut = Cable { ..sound_cable, length_m, end_reflectance_db: each(none, -30.0) }
  found = report(record(cut, Instrument { seed: 2 }), record(sound_cable))
  expect found.summary.verdict == :broken and found.summary.missing_count == 0
  expect (F64(found.last().event.distance_mm) / 1000.0 - length_m).abs() <= 10.0
}

test "an unchanged cable in a noisier trace is never broken" {
  now = record(sound_cable, Instrument { noise_db: F64(each(-12..2)), seed: 2 })
  found = report(now, record(sound_cable))
  expect found.summary.verdict is :out_of_range | :same_end
  if found.summary.row_count < 4 { expect found.summary.verdict == :out_of_range }
}

test "a table that's too small is left alone, and the failure says how large it has to be" {
  var table = List.filled(3, blank_row)
  expect locate(record(sound_cable).trace(), none, Settings {}, edit table) fails :table_too_small(
    4
  )
  expect table == List.filled(3, blank_row)
}

test "a failure says which input is at fault" {
  var table = List.filled(16, blank_row)
  recording = record(sound_cable)
  good = recording.trace()
  bad = Trace { ..good, pulse_width_ns: 0.0 }
  expect locate(bad, good, Settings {}, edit table) fails :bad_trace(:bad_pulse_width)
  expect locate(good, bad, Settings {}, edit table) fails :bad_baseline(:bad_pulse_width)
  no_index = Trace { ..good, group_index: 0.0 }
  expect locate(good, no_index, Settings {}, edit table) fails :bad_baseline(:bad_group_index)

  settings = each(
    Settings { min_loss_mdb: 0 },
    Settings { min_change_mdb: -1 },
    Settings { backscatter_mdb: 81_000 },
    Settings { min_cable_change_mdb: 0 },
    Settings { min_reflectance_change_mdb: 0 },
  )

  expect locate(good, none, settings, edit table) fails :bad_settings
}

// Levels that no fiber gives: runs of jumps, ramps and noise of any size.
fn wild_levels(edit rng: random.Rng) -> List<F64> {
  var levels = List<F64>(), level = 0.0
  while levels.size < 600 {
    scale = F64.pow(10.0, 2.5 - 6.0 * rng.float())
    level = (level + scale * 10.0 * rng.normal()).clamp(-200.0, 200.0)
    slope = scale * rng.normal() * F64(rng.below(2))
    noise = scale * rng.float() * F64(rng.below(2))
    for _ in 0..1 + rng.below(150) {
      level += slope
      levels.push(min(level + noise * rng.normal(), 200.0))
    }
  }

  levels
}

fn wild_trace(edit rng: random.Rng, levels_db: [F64]) -> Trace {
  from levels_db

  interval = F64.pow(10.0, 8.0 * rng.float() - 2.9)
  Trace {
    levels_db,
    sample_interval_ns: interval,
    pulse_width_ns: interval * (0.8 + 30.0 * rng.float().powi(3)),
    group_index: 1.468,
  }
}

test "any levels at all give a table, and no break against themselves" (seed: u32) {
  var rng = random.new(seed)
  levels_db = wild_levels(edit rng)
  trace = wild_trace(edit rng, levels_db)
  var table = List.filled(levels_db.size, blank_row)
  summary = locate(trace, trace, Settings {}, edit table)
  expect summary.verdict is :out_of_range | :same_end
  for i, row in table[..summary.row_count] {
    expect row.baseline?.index == i and row.event.kind.is_final() == (i == summary.row_count - 1)
  }
}

fn expect_a_wild_table(seed: Int) {
  var rng = random.new(seed)
  (levels_db, earlier_db) = (wild_levels(edit rng), wild_levels(edit rng))
  trace = wild_trace(edit rng, levels_db)
  baseline = wild_trace(edit rng, earlier_db)
  var table = List.filled(levels_db.size, blank_row)
  expect locate(trace, baseline, Settings {}, edit table) succeeds
}

test "any levels at all give a table against any others, however those were sampled" (seed: u32) {
  expect_a_wild_table(seed)
}

test "wild levels give a table, even with a spike whose power would overflow" {
  expect_a_wild_table(3_293_933_877)
}

fn draw_cord_mm(edit rng: random.Rng, trace: Trace) -> Int {
  last_mm = F64(trace.levels_db.size - 1) * trace.mm_per_sample()
  ((last_mm - 1.0) * rng.float()).to_int() else panic("it's a length")
}

fn expect_wild_tables_through_cords(seed: Int) {
  var rng = random.new(seed)
  (levels_db, earlier_db) = (wild_levels(edit rng), wild_levels(edit rng))
  var trace = wild_trace(edit rng, levels_db), baseline = wild_trace(edit rng, earlier_db)
  trace.cord_mm = draw_cord_mm(edit rng, trace)
  baseline.cord_mm = draw_cord_mm(edit rng, baseline)
  var table = List.filled(levels_db.size, blank_row)
  expect locate(trace, baseline, Settings { has_same_reference: true }, edit table) succeeds
  expect locate(trace, trace, Settings {}, edit table).verdict is :out_of_range | :same_end
}

test "any levels at all give a table through any cords, and no break against themselves" (
  seed: u32,
) {
  expect_wild_tables_through_cords(seed)
}

test "wild levels give a table, even if a cord ends just where a section begins" {
  expect_wild_tables_through_cords(each(12_658, 24_822))
}
