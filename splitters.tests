// Tests heavy losses that the baseline knew, and joints that one pulse sees as a group.

import random
import ./bench { Cable, Instrument, Joint, Recording, record }
import ./draws { draw_between, draw_instrument_with_noise }
import ./fixtures { cable_with, connector, long_pulse, short_pulse }
import ./reports { is_at, is_uncompared, report }
import ./settings { Settings }
import ./verdict { Verdict }

// The long pulse shows the connector and the splitter as one group.
const splitter = Joint { at_m: 9000.0, loss_db: 17.0 }

const split_cable = cable_with(18_000.0, [connector, splitter])

test "a retest that stops between a group's members doesn't find the first one better" {
  now = record(split_cable, Instrument { ..short_pulse, range_m: 8900.0, noise_db: -13.0 })
  found = report(now, record(split_cable, long_pulse))
  expect found.summary.verdict == :out_of_range and found.rows.size == 2
  expect is_at(found.rows[0].event, 8700.0, within_m: 15.0)
    and found.rows[0].baseline?.index == 0
    and is_uncompared(found.rows[0])
}

test "a deep cut inside a group is a break, and the connector before it isn't better" {
  cut = Cable { ..split_cable, length_m: 8990.0, end_reflectance_db: each(none, -14.0) }
  now = record(cut, Instrument { ..short_pulse, noise_db: -32.0 })
  found = report(now, record(split_cable, long_pulse))
  expect found.summary.verdict == :broken and found.rows.size == 2
  expect found.rows[0].baseline?.index == 0 and is_uncompared(found.rows[0])
  expect is_at(found.rows[1].event, 8990.0, within_m: 15.0) and found.rows[1].change == :new
}

test "a retest that sees all of a group's members compares them with it" {
  found = report(record(split_cable, short_pulse), record(split_cable, long_pulse))
  expect found.summary.verdict == :same_end
  expect found.changes() == [:same, :regrouped, :same]
}

test "a baseline that stopped between a group's members doesn't make the group worse" {
  baseline = record(split_cable, Instrument { ..short_pulse, noise_db: -13.0 })
  found = report(record(split_cable, long_pulse), baseline)
  expect found.rows[0].baseline?.index == 0 and is_uncompared(found.rows[0])
}

test "light that's lost at a splitter inside a baseline group is out of range" {
  now = record(split_cable, Instrument { ..short_pulse, noise_db: -13.0 })
  found = report(now, record(split_cable, long_pulse))
  expect found.summary.verdict == :out_of_range and found.rows.size == 2
  expect found.rows[0].baseline?.index == 0 and is_uncompared(found.rows[0])
  expect found.rows[1].event.kind == :out_of_range
    and is_at(found.rows[1].event, 9000.0, within_m: 15.0)
    and is_uncompared(found.rows[1])
}

test "light that a long pulse loses at two splitters, or at one and the end, is out of range" {
  first = Joint { ..splitter, loss_db: 8.0 }
  cable = each(cable_with(18_000.0, [first, Joint { at_m: 9400.0, loss_db: 12.0 }]), Cable {
    ..cable_with(9400.0, [first]),
    end_reflectance_db: none,
  })

  now = record(cable, Instrument { ..long_pulse, noise_db: -23.0 })
  found = report(now, record(cable, short_pulse))
  expect found.summary.verdict == :out_of_range
    and found.rows.size == 1
    and is_uncompared(found.rows[0])
}

test "a long pulse that fades as it passes the end hasn't seen more fiber" {
  cable = Cable { ..split_cable, end_reflectance_db: none }
  baseline = record(cable, Instrument { ..long_pulse, noise_db: -26.0, smoothing: 0.5, seed: 3 })
  found = report(record(cable, short_pulse), baseline)
  expect found.summary.baseline_reach_mm is some(reach) and reach > 18_180_000
  expect found.summary.verdict == :out_of_range and is_uncompared(found.last())
}

// The long pulse shows no steady fiber between these joints, so they're all part of its end.
const crowded_end = Cable {
  length_m: 4711.0,
  db_per_km: 0.2,
  joints: [
    Joint { at_m: 2267.0, loss_db: 0.7, reflectance_db: -43.0 },
    Joint { at_m: 2902.0, loss_db: 0.5, reflectance_db: -39.0 },
    Joint { at_m: 3720.0, loss_db: 0.44, reflectance_db: -45.0 },
    Joint { at_m: 4333.0, loss_db: 0.28 },
  ],
}

test "a short pulse that parts the joints in a baseline's end finds nothing better or longer" {
  baseline = record(crowded_end, Instrument {
    ..long_pulse,
    range_m: 9300.0,
    sample_m: 39.7,
    noise_db: -22.6,
    seed: 3,
  })

  found = report(record(crowded_end, short_pulse), baseline)
  expect found.summary.baseline_reach_mm is some(reach) and reach < 4_000_000
  expect found.summary.verdict == :same_end and found.changed().is_empty()
}

test "light that's lost at a known splitter, just above the floor, isn't worse" {
  cable = cable_with(12_000.0, [Joint { at_m: 5354.0, loss_db: 13.9 }])
  instrument = Instrument { range_m: 16_000.0, sample_m: 7.0, pulse_m: 163.0, noise_db: -19.0 }
  now = record(cable, Instrument { ..instrument, smoothing: 0.8, seed: each(1..=40) })
  found = report(now, record(cable, Instrument { range_m: 16_000.0, noise_db: -37.0 }))
  expect not found.rows.any(row => row.change == :worse)
}

test "light that's lost at a splitter is no break, even if the threshold is above its loss" {
  now = record(split_cable, Instrument { ..short_pulse, noise_db: -13.0 })
  found = report(now, record(split_cable, short_pulse), Settings { min_loss_mdb: 20_000 })
  expect found.summary.verdict == :out_of_range
}

// A splitter among other joints, which one pulse may see apart and another as a group. The fiber
// may end there too.
fn draw_split_cable(edit rng: random.Rng) -> Cable {
  var joints = List<Joint>(), at_m = 4000.0 + 2000.0 * rng.float()
  count = 2 + rng.below(2)
  splitter_index = rng.below(count)
  for i in 0..count {
    loss_db = if i == splitter_index {
      10.0 + 10.0 * rng.float()
    } else {
      draw_between(edit rng, 0.1, 8.0)
    }

    reflectance_db = if rng.chance(0.4) { some(-55.0 + 25.0 * rng.float()) } else { none }
    joints.push(Joint { at_m, loss_db, reflectance_db })
    at_m += draw_between(edit rng, 100.0, 800.0)
  }

  Cable {
    ..cable_with(if rng.chance(0.25) { at_m } else { 12_000.0 }, joints),
    end_reflectance_db: if rng.chance(0.5) { -14.0 } else { none },
  }
}

fn retest_split_cable(seed: Int, settings: Settings = Settings {}) -> Verdict {
  var rng = random.new(seed)
  cable = draw_split_cable(edit rng)
  baseline = record(cable, draw_instrument_with_noise(edit rng, -35.0 - 10.0 * rng.float()))
  now = record(cable, draw_instrument_with_noise(edit rng, -12.0 - 15.0 * rng.float()))
  report(now, baseline, settings).summary.verdict
}

test "an unchanged cable with a splitter is never broken, whatever the two pulses" (seed: u32) {
  set_time_limit(120s)
  expect retest_split_cable(seed) != :broken
}

test "an unchanged cable with a splitter is never broken, whatever the threshold" (seed: u32) {
  set_time_limit(120s)
  expect retest_split_cable(seed, Settings { min_loss_mdb: 50 + seed % 30_000 }) != :broken
}

test "a baseline whose floor is a clamp knows of a splitter just before its end" {
  expect retest_split_cable(each(956_032, 108_240, 109_723, 114_020, 304_718)) != :broken
}

// Returns a trace of a cable that's cut just clear of its joints, and the cable's baseline.
fn draw_cut(seed: Int) -> (Recording, Recording) {
  var rng = random.new(seed)
  cable = draw_split_cable(edit rng)
  baseline = draw_instrument_with_noise(edit rng, -35.0 - 10.0 * rng.float())
  instrument = draw_instrument_with_noise(edit rng, -20.0 - 15.0 * rng.float())
  length_m = cable.joints[0].at_m - baseline.pulse_m - 3.0 * instrument.pulse_m
  (record(Cable { ..cable, length_m }, instrument), record(cable, baseline))
}

test "a cut before a splitter and its neighbors is a break, whatever the two pulses" (seed: u32) {
  set_time_limit(120s)
  (now, baseline) = draw_cut(seed)
  is_surely_an_end = report(now, now).summary.verdict == :same_end
  found = report(now, baseline)
  expect found.summary.verdict
    == if is_surely_an_end { Verdict.broken } else { Verdict.out_of_range }
  expect found.last().change == :new and found.last().event.loss_mdb >= 5000
}

test "a cut is out of range, but still new, in the rare trace whose noise looks like weak light" {
  (now, baseline) = draw_cut(234_815_743)
  found = report(now, baseline)
  expect found.summary.verdict == :out_of_range and found.changes() == [:new]
}

test "a hundred drawn cuts before a splitter are all breaks" {
  (now, baseline) = draw_cut(each(0..100))
  expect report(now, baseline).summary.verdict == :broken
}
