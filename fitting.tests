// Reads cables whose splices come in long, close runs.

import random
import ./bench { Cable, Display, Instrument, Joint, record }
import ./event { Event }
import ./fixtures { cable_with }
import ./reports { read }

// A pulse of 10,000 ns.
const long_haul = Instrument {
  range_m: 120_000.0,
  sample_m: 25.0,
  pulse_m: 1021.0,
  noise_db: -40.0,
}

// Splices of 0.05 to 0.25 dB, from `from_m` on, with gaps between these bounds.
fn draw_run(
  edit rng: random.Rng,
  count: Size,
  from_m: F64,
  least_m: F64,
  most_m: F64,
) -> List<Joint> {
  var joints = List<Joint>(), at_m = from_m
  for _ in 0..count {
    joints.push(Joint { at_m, loss_db: 0.05 + 0.2 * rng.float() })
    at_m += least_m + (most_m - least_m) * rng.float()
  }

  joints
}

fn loss_db(event: Event) -> F64 { F64(event.loss_mdb) / 1000.0 }

fn holds(event: Event, joint: Joint) -> Bool {
  F64(event.distance_mm - event.distance_error_mm) <= joint.at_m * 1000.0 <= F64(event.clear_at_mm)
}

// Expects the end in its place, and returns the events before it.
fn read_to_end(cable: Cable, instrument: Instrument) -> List<Event> {
  var events = read(record(cable, instrument))
  end = events.pop() else panic("there's a last event")
  expect end.kind == :end
  expect (F64(end.distance_mm) / 1000.0).is_near(cable.length_m, instrument.pulse_m)
  events
}

test "splices every three pulses along a whole cable all have rows, with their loss" (seed: u32) {
  set_time_limit(120s)
  var rng = random.new(seed)
  joints = draw_run(edit rng, each(31, 32), 3000.0, 3000.0, 3000.0)
  found = read_to_end(cable_with(100_000.0, joints), Instrument { ..long_haul, seed })
  for joint in joints {
    expect joint.loss_db < 0.06 or found.any(event => holds(event, joint))
  }

  // A splice that's right at the threshold may have no row, or be counted in its neighbor's.
  for event in found {
    held = joints.filter(joint => holds(event, joint))
    expect held.count(joint => joint.loss_db >= 0.06) <= 1
    expect loss_db(event).is_near(held.sum(joint => joint.loss_db), 0.03)
  }
}

test "close splices keep their loss with coarse samples, a filter or noise, and none is a gain" {
  instrument = each(
    Instrument { ..long_haul, sample_m: 100.0 },
    Instrument { ..long_haul, smoothing: 0.3 },
    Instrument { ..long_haul, smoothing: 1.0 },
    Instrument { ..long_haul, noise_db: -35.0, speckle_db: 0.01 },
  )

  var rng = random.new(each(1..=5))
  joints = draw_run(edit rng, 31, 3000.0, 3000.0, 3000.0)
  found = read_to_end(cable_with(100_000.0, joints), instrument)
  expect found.all(event => event.loss_mdb > 0)
  expect (found.sum(loss_db) / joints.sum(joint => joint.loss_db)).is_near(1.0, 0.1)
}

test "a run of hundreds of splices keeps its loss, though only its ends are measured again" {
  joints = List.filled_by(300, i => Joint { at_m: 150.0 * F64(i + 2), loss_db: 0.08 })
  instrument = Instrument { range_m: 50_000.0, sample_m: 5.0, pulse_m: 50.0, noise_db: -50.0 }
  found = read_to_end(cable_with(46_000.0, joints), instrument)
  expect found.sum(loss_db).is_near(24.0, 1.0)
}

test "a cable with no long section at all is still read to its end" {
  var rng = random.new(1)
  joints = draw_run(edit rng, 24, 4084.0, 4084.0, 4084.0)
  expect read_to_end(cable_with(100_000.0, joints), long_haul).size >= 23
}

test "a run of splices too close to part keeps all of its loss" (seed: u32) {
  set_time_limit(120s)
  var rng = random.new(seed)
  (least_m, most_m) = each((10.0, 100.0), (100.0, 150.0))
  joints = draw_run(edit rng, 3 + rng.below(10), 3000.0, least_m, most_m)
  instrument = Instrument { sample_m: 5.0, pulse_m: 100.0, noise_db: -35.0, seed }
  found = read_to_end(cable_with(9000.0, joints), instrument)
  expect found.sum(loss_db).is_near(joints.sum(joint => joint.loss_db), 0.1)
  expect found.all(event => event.loss_mdb > 0)
}

test "a run that fills most of the cable is a group, with all of its loss" {
  var rng = random.new(each(1..=10))
  joints = draw_run(edit rng, 80, 2000.0, 30.0, 130.0)
  instrument = Instrument { range_m: 14_000.0, sample_m: 5.0, pulse_m: 100.0, noise_db: -40.0 }
  found = read_to_end(cable_with(11_000.0, joints), instrument)
  expect found.any(event => event.kind == :group)
  expect found.sum(loss_db).is_near(joints.sum(joint => joint.loss_db), 0.1)
}

// With no plain fiber to go by, some of the splices' loss passes for the fiber's.
test "however close the splices, the rows and sections add up, and the end is in its place" (
  seed: u32,
) {
  set_time_limit(120s)
  var rng = random.new(seed)
  gap_m = 1000.0 + 3000.0 * rng.float()
  joints = draw_run(edit rng, 100, 6000.0, 0.7 * gap_m, 1.3 * gap_m).filter(j => j.at_m < 95_000.0)
  found =
    read(record(cable_with(100_000.0, joints), Instrument { ..long_haul, noise_db: -50.0, seed }))
  end = found[found.size - 1]
  expect end.kind == :end and (end.distance_mm - 100_000_000).abs() <= 1_021_000
  total_mdb = found.sum(event => event.loss_mdb + event.section_loss_mdb) - end.loss_mdb
  expect (F64(total_mdb) / 1000.0).is_near(20.0 + joints.sum(joint => joint.loss_db), 0.5)
}

test "noise that's shared, wholly or in part, isn't taken for a run of splices" (seed: u32) {
  set_time_limit(120s)
  var rng = random.new(seed)
  instrument = Instrument {
    range_m: 60_000.0,
    sample_m: 10.0 + 20.0 * rng.float(),
    pulse_m: 100.0 + 300.0 * rng.float(),
    noise_db: -25.0 * rng.float() - 8.0,
    speckle_db: 0.01 * rng.float(),
    smoothing: 0.5 + 0.5 * rng.float(),
    unfiltered: each(0.0, 0.9) * rng.float(),
    display: Display.all[rng.below(Display.all.size)],
    seed,
  }

  // About one such trace in a thousand has a stray row, since its noise is measured from few
  // windows.
  found = read(record(Cable { length_m: 100_000.0, db_per_km: 0.2 }, instrument))
  expect found.count(event => not event.kind.is_final()) <= 1
}
