import random
import ./bench { Cable, Display, Instrument, Joint, record }
import ./reports { is_at, read }

// Reads a fiber that goes on past the trace, and returns the events along it.
fn read_joints(joints: List<Joint>, instrument: Instrument = Instrument {}) -> List<Event> {
  read(record(Cable { length_m: 50_000.0, joints }, instrument)).filter(e => not e.kind.is_final())
}

fn splice(at_m: F64, loss_db: F64) -> Joint { Joint { at_m, loss_db } }

fn connector(at_m: F64, reflectance_db: F64) -> Joint {
  Joint { at_m, loss_db: 0.4, reflectance_db }
}

test "a splice is placed and measured, whether it's slight, a gain or a splitter" {
  loss_mdb = each(70, -200, 500, 7000)
  instrument = Instrument { smoothing: each(0.0, 1.0) }
  [found] = read_joints([splice(3001.0, F64(loss_mdb) / 1000.0)], instrument) else panic("not one")
  expect found.kind == :splice
    and is_at(found, 3001.0, within_m: 12.0)
    and found.reflectance_mdb is none
  expect (found.loss_mdb - loss_mdb).abs() <= 20
  expect (found.section_mdb_per_km - 350).abs() <= 3 and (found.section_loss_mdb - 1050).abs() <= 15
}

test "a connector is placed and measured, whatever the pulse" {
  reflectance_mdb = each(-55_000, -45_000, -20_000)
  instrument = Instrument { pulse_m: each(4.0, 40.0, 200.0) }
  joint = connector(3001.0, F64(reflectance_mdb) / 1000.0)
  [found] = read_joints([joint], instrument) else panic("not one")
  expect found.kind == :reflection
    and is_at(found, 3001.0, within_m: 12.0)
    and (found.loss_mdb - 400).abs() <= 10
  expect found.reflectance_mdb is some(measured) and (measured - reflectance_mdb).abs() <= 1000
}

test "a reflection too weak to rise above a long pulse's backscatter is one step" {
  [found] = read_joints([connector(3001.0, -60.0)], Instrument { pulse_m: 200.0 }) else {
    panic("not one")
  }

  expect found.kind == :splice
    and is_at(found, 3001.0, within_m: 100.0)
    and (found.loss_mdb - 400).abs() <= 10
}

test "a reflection of a rounded pulse is one reflection" {
  height = each(10.0, 10_000.0)
  var recording = record(Cable { length_m: 50_000.0 })
  for i in 700..800 {
    bell = (-(F64(i - 755) / 4.0).powi(2) / 2.0).exp()
    recording.levels_db[i] += 5.0 * (1.0 + height * bell).log10()
  }

  [found, _] = read(recording) else panic("not two")
  expect found.kind == :reflection and is_at(found, 3000.0, within_m: 20.0)
}

test "a connector that saturates the receiver is still one reflection" {
  instrument = Instrument { saturation_db: 4.0, tail: 0.3 }
  [found] = read_joints([connector(3001.0, -20.0)], instrument) else panic("not one")
  expect found.kind == :reflection
    and is_at(found, 3001.0, within_m: 12.0)
    and (found.loss_mdb - 400).abs() <= 10
}

test "the last of a strong reflection's tail takes none of its loss" {
  instrument = Instrument { sample_m: 25.0, pulse_m: 162.4, speckle_db: 0.007, tail: 0.2 }
  joints = [connector(5013.0 + 25.0 * F64(each(0..20)), -20.0)]
  [found] = read_joints(joints, Instrument { ..instrument, noise_db: -35.0 }) else panic("not one")
  expect (found.loss_mdb - 400).abs() <= 20
}

test "a step below the threshold, or a change of slope, is no event" {
  expect read_joints([splice(3000.0, 0.03)]).is_empty()
  expect read_joints([Joint { at_m: 3000.0, loss_db: 0.0, then_db_per_km: each(0.2, 0.9) }]) == []
}

test "two events too close to measure apart are one group, with the loss of both" {
  at_m = 3001.0 + each(24.0, 40.0, 56.0)
  joints = each(
    [splice(3001.0, 0.4), splice(at_m, 0.4)],
    [splice(3001.0, 0.4), connector(at_m, -45.0)],
    [connector(3001.0, -45.0), connector(at_m, -45.0)],
    [connector(3001.0, -55.0), connector(at_m, -35.0)],
    [connector(3001.0, -35.0), connector(at_m, -45.0)],
  )

  [found] = read_joints(joints) else panic("not one")
  expect found.kind == :group
    and is_at(found, 3001.0, within_m: 12.0)
    and (found.loss_mdb - 800).abs() <= 20
  expect F64(found.clear_at_mm) > at_m * 1000.0
}

test "two events at almost the same place are one row, with the loss of both" {
  [found] = read_joints([splice(3001.0, 0.3), splice(3006.0, 0.2)]) else panic("not one")
  expect is_at(found, 3001.0, within_m: 12.0) and (found.loss_mdb - 500).abs() <= 10
}

test "a loss and a gain that cancel are still a group" {
  [found] = read_joints([splice(3001.0, 0.5), splice(3041.0, -0.5)]) else panic("not one")
  expect found.kind == :group and found.loss_mdb.abs() <= 10
}

test "events four pulses apart are measured apart" {
  first = each(splice(3001.0, 0.4), connector(3001.0, -45.0))
  [near, far] = read_joints([first, splice(3161.0, 0.2)]) else panic("not two")
  expect is_at(near, 3001.0, within_m: 12.0) and (near.loss_mdb - 400).abs() <= 20
  expect is_at(far, 3161.0, within_m: 12.0) and (far.loss_mdb - 200).abs() <= 20
}

test "a splice's ramp isn't taken for a short, steep section, wherever the windows fall" {
  instrument = Instrument { sample_m: 25.0, pulse_m: 123.7, noise_db: -35.0 }
  [found] = read_joints([splice(5013.0 + 25.0 * F64(each(0..20)), 0.37)], instrument) else {
    panic("not one")
  }

  expect found.kind == :splice and (found.loss_mdb - 370).abs() <= 10
}

test "a long row of equal splices isn't taken for a steeper fiber" {
  found = read_joints(List.filled_by(25, i => splice(400.0 * F64(i + 1), 0.08)))
  expect found.size == 25
  for i, event in found {
    expect is_at(event, 400.0 * F64(i + 1), within_m: 20.0) and (event.loss_mdb - 80).abs() <= 15
  }
}

test "the end is found, with or without a reflection, however the noise is shown" {
  cable = Cable { length_m: 9001.0, end_reflectance_db: each(none, -14.0) }
  instrument = Instrument { display: each(Display.all), smoothing: each(0.0, 1.0) }
  [end] = read(record(cable, instrument)) else panic("not one")
  expect end.kind == :end and is_at(end, 9001.0, within_m: 12.0)

  // An offset lifts the far end of the trace by 0.05 dB more than the near end.
  expected = if instrument.display == :offset { 344 } else { 350 }
  expect (end.section_mdb_per_km - expected).abs() <= 3
}

test "the top of the end's reflection, just behind a splitter, isn't more fiber" {
  joints = [splice(5697.67, 0.123), splice(6047.69, 18.944)]
  cable = Cable { length_m: 6178.84, joints, db_per_km: 0.2, end_reflectance_db: -14.0 }
  instrument = Instrument {
    range_m: 16_000.0,
    sample_m: 6.897,
    pulse_m: 161.4,
    noise_db: -42.262,
    tail: 0.172,
    smoothing: 0.631,
    display: :positive,
    seed: 783_337,
  }

  [_, end] = read(record(cable, instrument)) else panic("not two")
  expect end.kind == :end and is_at(end, 6048.0, within_m: 12.0)
}

test "a reflection's echo beyond the end isn't more fiber" {
  var recording = record(Cable { length_m: 5000.0, end_reflectance_db: -14.0 })
  for i in 2500..2510 { recording.levels_db[i] = -7.0 }
  [end] = read(recording) else panic("not one")
  expect end.kind == :end and is_at(end, 5000.0, within_m: 12.0)
}

test "a trace that stops on good fiber is out of range where it stops" {
  [last] = read(record(Cable { length_m: 50_000.0 })) else panic("not one")
  expect last.kind == :out_of_range and is_at(last, 12_000.0, within_m: 12.0) and last.loss_mdb == 0
}

// Reads the start of a 20 km cable, which has three splices and then these joints.
fn read_start(joints: List<Joint>, range_m: F64, pulse_m: F64, seed: Int) -> List<Event> {
  splices = [1000.0, 2000.0, 3000.0].map(at_m => splice(at_m, 0.15))
  cable = Cable { length_m: 20_000.0, joints: splices + joints, db_per_km: 0.2 }
  read(record(cable, Instrument {
    range_m,
    sample_m: pulse_m / 8.0,
    pulse_m,
    noise_db: -16.0,
    seed,
  }))
}

fn expect_splices_at(found: [Event], places: [Int]) {
  for i, meters in places {
    expect found[i].kind == :splice and is_at(found[i], F64(meters), within_m: 12.0)
  }
}

test "a gain that cancels the slope of the last km isn't a flat floor" {
  found = read_start([splice(9200.0, -0.15)], 10_000.0, 30.63, each(1..=20))
  expect found.size == 5
    and found[4].kind == :out_of_range
    and is_at(found[4], 10_000.0, within_m: 100.0)
  expect_splices_at(found, [1000, 2000, 3000, 9200])
}

test "a slight gain isn't a flat floor, in a trace that falls by less than 2 dB in all" {
  found = read_start([splice(4800.0, -0.05)], 5000.0, 10.21, each(1..=20))
  last = found[found.size - 1]
  expect last.kind == :out_of_range and last.distance_mm >= 4_700_000
  expect_splices_at(found, [1000, 2000, 3000])
}

test "the fiber behind a loss isn't a flat floor, even with a gain or a reflection in it" {
  loss = splice(7000.0, each(0.5, 4.0))
  joint = each(splice(8500.0, -0.4), connector(9700.0, -30.0))
  found = read_start([loss, joint], 10_000.0, 30.63, each(1..=5))
  expect found.size == 6
    and found[5].kind == :out_of_range
    and is_at(found[5], 10_000.0, within_m: 100.0)
}

test "connectors that crowd the last few pulses aren't noise" {
  joints = [connector(9300.0, -38.0), connector(9700.0, -27.0)]
  found = read_start(joints, 10_000.0, 102.1, each(1..=10))
  last = found[found.size - 1]
  expect last.kind == :out_of_range and last.distance_mm >= 9_200_000
  expect_splices_at(found, [1000, 2000, 3000])
}

// The backscatter of this instrument meets its noise at 40 km.
const long_haul = Instrument { range_m: 70_000.0, sample_m: 20.0, pulse_m: 200.0, noise_db: -14.0 }

test "a fade is out of range, however the noise is shown" {
  instrument = Instrument { ..long_haul, display: each(Display.all), smoothing: each(0.0, 1.0) }
  [last] = read(record(Cable { length_m: 100_000.0 }, instrument)) else panic("not one")
  expect last.kind == :out_of_range and 10_000_000 < last.distance_mm < 40_000_000
}

test "a bad joint that pushes the trace into the noise is out of range" {
  joint = Joint {
    at_m: each(20_000.0, 24_000.0, 28_000.0),
    loss_db: each(2.0, 5.0),
    reflectance_db: each(none, -25.0),
  }

  found = read(record(Cable { length_m: 100_000.0, joints: [joint] }, long_haul))
  expect found.last()?.kind == :out_of_range
}

test "a heavy loss that leaves a trace too weak to fit is reported, and isn't the end" {
  [last] = read(
    record(Cable { length_m: 100_000.0, joints: [splice(10_000.0, 8.0)] }, long_haul)
  ) else {
    panic("not one")
  }

  expect last.kind == :out_of_range
    and is_at(last, 10_000.0, within_m: 100.0)
    and 5000 < last.loss_mdb < 8000
}

test "a connector that stands out of the noise, beyond the range, isn't the end" {
  cable = Cable { length_m: 100_000.0, joints: [connector(each(3000.0, 30_000.0), -20.0)] }
  instrument = Instrument { ..long_haul, noise_db: each(-1.0, -9.0), display: each(Display.all) }
  expect read(record(cable, instrument)).last()?.kind == :out_of_range
}

test "damaged fiber that fades steeply is out of range" {
  joint = Joint { at_m: 5000.0, loss_db: 0.0, then_db_per_km: each(3.0, 8.0, 20.0) }
  expect read(record(Cable { length_m: 50_000.0, joints: [joint] })).last()?.kind == :out_of_range
}

test "a trace of nothing but noise is out of range from the start" {
  instrument = Instrument { display: each(Display.all), smoothing: each(0.0, 1.0) }
  [last] = read(record(Cable { length_m: 0.0 }, instrument)) else panic("not one")
  expect last.kind == :out_of_range and last.distance_mm == 0
}

test "saturated reflections over weak backscatter aren't fiber that ends" {
  joints = [connector(50.2, -44.0), connector(64.8, -26.0), connector(76.9, -37.0)]
  instrument = Instrument {
    range_m: 120.0,
    sample_m: 0.2,
    pulse_m: 1.0,
    noise_db: -5.5,
    saturation_db: 5.0,
    tail: 0.5,
    smoothing: 0.3,
    display: :clamped,
    seed: each(1..20),
  }

  expect read(record(Cable { length_m: 240.0, joints }, instrument)).last()?.kind == :out_of_range
}

test "lopsided noise after an end isn't taken for weak light" {
  instrument = Instrument {
    ..long_haul,
    noise_db: -35.0,
    smoothing: 1.0,
    display: :positive,
    seed: each(1..40),
  }

  expect read(record(Cable { length_m: 45_000.0 }, instrument)).last()?.kind == :end
}

test "connectors that crowd the only lit stretch aren't taken for noise, or for an end" {
  joints = [
    Joint { at_m: 1272.0, loss_db: 0.94, reflectance_db: -22.0 },
    Joint { at_m: 1989.0, loss_db: 2.05, reflectance_db: -27.0 },
  ]

  instrument = Instrument {
    ..long_haul,
    noise_db: -4.64,
    smoothing: 0.97,
    display: :positive,
    seed: each(1..20),
  }

  expect read(record(Cable { length_m: 100_000.0, joints }, instrument)).last()?.kind
    == :out_of_range
}

test "a run of overlapping reflections at the launch isn't fiber that ends" {
  joints = [
    Joint { at_m: 159.0, loss_db: 1.59, reflectance_db: -39.0 },
    Joint { at_m: 288.0, loss_db: 1.5, reflectance_db: -33.0 },
    Joint { at_m: 515.0, loss_db: 0.27, reflectance_db: -26.0 },
  ]

  instrument = Instrument {
    sample_m: 25.0,
    pulse_m: 121.0,
    noise_db: -6.4,
    saturation_db: 9.0,
    tail: each(0.05, 0.1, 0.2),
    display: :blanked,
    seed: each(1..10),
  }

  expect read(record(Cable { length_m: 100_000.0, joints }, instrument)).last()?.kind
    == :out_of_range
}

// Any of the ways that an instrument may be built and set up, for 60 km of fiber.
fn random_instrument(edit rng: random.Rng, noise_db: F64) -> Instrument {
  Instrument {
    range_m: 60_000.0,
    sample_m: 25.0,
    pulse_m: 25.0 + 225.0 * rng.float(),
    noise_db,
    speckle_db: 0.01 * rng.float(),
    saturation_db: 5.0 + 20.0 * rng.float(),
    tail: 0.02 + 0.2 * rng.float(),
    smoothing: rng.float(),
    display: Display.all[rng.below(Display.all.size)],
    seed: rng.below(1_000_000),
  }
}

fn random_joint(edit rng: random.Rng, at_m: F64, most_db: F64) -> Joint {
  Joint {
    at_m,
    loss_db: 0.2 + (most_db - 0.2) * rng.float(),
    reflectance_db: if rng.chance(0.4) { -45.0 + 25.0 * rng.float() } else { none },
  }
}

test "no fade is taken for an end, wherever its joints lie" (seed: u32) {
  set_time_limit(120s)
  var rng = random.new(seed)
  places = List.filled_by(rng.below(8), _ => 60_000.0 * rng.float()).sorted_by(at_m => at_m)
  joints = places.map(at_m => random_joint(edit rng, at_m, 1.5))
  noise_db = -20.0 * rng.float()
  found = read(record(Cable { length_m: 100_000.0, joints }, random_instrument(edit rng, noise_db)))
  expect found.last()?.kind == :out_of_range
}

test "every joint and the end are found, and nothing else, well above the noise" (seed: u32) {
  set_time_limit(120s)
  var rng = random.new(seed)
  joints = List.filled_by(rng.below(6), i => {
    at_m = 4000.0 + 6000.0 * F64(i) + 2000.0 * rng.float()
    random_joint(edit rng, at_m, 1.0)
  })

  cable = Cable {
    length_m: 35_000.0 + 15_000.0 * rng.float(),
    joints,
    db_per_km: 0.2,
    end_reflectance_db: if rng.chance(0.5) { -14.0 } else { none },
  }

  instrument = random_instrument(edit rng, -35.0)
  found = read(record(cable, instrument))
  resolution_m = max(instrument.pulse_m, 100.0)
  expect found.size == joints.size + 1
  for i, joint in joints {
    expect (F64(found[i].distance_mm) / 1000.0 - joint.at_m).abs() <= resolution_m
    expect (F64(found[i].loss_mdb) / 1000.0 - joint.loss_db).abs() <= 0.05
  }

  end = found[joints.size]
  expect end.kind == :end and (F64(end.distance_mm) / 1000.0 - cable.length_m).abs() <= resolution_m
}

// Returns an instrument whose trace is 13 dB or more above its noise all the way.
fn clean_instrument(edit rng: random.Rng, cable: Cable, range_m: F64, pulse_m: F64) -> Instrument {
  loss_db = cable.db_per_km * range_m / 1000.0 + cable.joints.sum(joint => max(joint.loss_db, 0.0))
  Instrument {
    ..random_instrument(edit rng, -loss_db - 13.0 - 10.0 * rng.float()),
    range_m,
    sample_m: pulse_m / (4.0 + 4.0 * rng.float()),
    pulse_m,
    display: :magnitude,
  }
}

fn has_row(found: [Event], joint: Joint, pulse_m: F64) -> Bool {
  found.any(event => (F64(event.distance_mm) / 1000.0).is_near(joint.at_m, 2.0 * pulse_m))
}

test "a trace that stops on good fiber is read to where it stops, with its joints" (seed: u32) {
  set_time_limit(120s)
  var rng = random.new(seed)
  pulse_m = [3.063, 10.21, 30.63][rng.below(3)]
  range_m = pulse_m * (400.0 + 600.0 * rng.float())
  var joints = List<Joint>(), at_m = range_m
  for _ in 0..1 + rng.below(4) {
    at_m -= pulse_m * (8.0 + 80.0 * rng.float())
    loss_db = if rng.chance(0.6) { -0.4 * rng.float().powi(2) } else { rng.float() }
    joints.insert(0, Joint { at_m, loss_db })
  }

  cable = Cable { length_m: 100_000.0, joints, db_per_km: 0.17 + 0.2 * rng.float() }
  found = read(record(cable, clean_instrument(edit rng, cable, range_m, pulse_m)))
  last = found[found.size - 1]
  expect last.kind == :out_of_range

  // What follows the last loss may be too short to settle whether it's fiber or a floor.
  unsettled = joints.last_where(joint => joint.loss_db > 0.25 and joint.at_m > range_m - 500.0)
  reach_m = F64(last.distance_mm) / 1000.0
  expect reach_m >= (unsettled?.at_m else range_m) - 2.0 * pulse_m
  for joint in joints {
    expect joint.loss_db.abs() < 0.1 or joint.at_m > reach_m or has_row(found, joint, pulse_m)
  }
}

test "no joints in a trace's last pulses cost it the fiber before them" (seed: u32) {
  set_time_limit(120s)
  var rng = random.new(seed)
  pulse_m = 3.0 * F64.pow(100.0, rng.float())
  range_m = pulse_m * (60.0 + 140.0 * rng.float())
  places = List.filled_by(1 + rng.below(4), _ => range_m - 12.0 * pulse_m * rng.float())
  crowd = places.sorted_by(at_m => at_m).map(at_m => Joint {
    at_m,
    loss_db: -0.3 + 3.0 * rng.float().powi(2),
    reflectance_db: if rng.chance(0.7) { -60.0 + 46.0 * rng.float() } else { none },
  })

  early = splice(range_m / 2.0, 0.15)
  cable = Cable { length_m: 100_000.0, joints: [early] + crowd, db_per_km: 0.2 }
  found = read(record(cable, clean_instrument(edit rng, cable, range_m, pulse_m)))
  expect F64(found[found.size - 1].distance_mm) / 1000.0 >= crowd[0].at_m - 2.0 * pulse_m
  expect has_row(found, early, pulse_m)
}
