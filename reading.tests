import ./bench { Cable, Display, Instrument, Joint, record }

fn read(cable: Cable, instrument: Instrument = Instrument {}) -> List<Event> {
  read_events(Signal(record(cable, instrument).trace()), Settings {}).list
}

// Reads a fiber that goes on past the trace, and returns the events along it.
fn read_joints(joints: List<Joint>, instrument: Instrument = Instrument {}) -> List<Event> {
  read(Cable { length_m: 50_000.0, joints }, instrument).filter(e => not e.kind.is_final())
}

fn is_at(event: Event, meters: Int, within_m: Int = 12) -> Bool {
  (event.distance_mm - meters * 1000).abs() <= within_m * 1000
}

fn splice(at_m: F64, loss_db: F64) -> Joint { Joint { at_m, loss_db } }

fn connector(at_m: F64, reflectance_db: F64) -> Joint {
  Joint { at_m, loss_db: 0.4, reflectance_db }
}

test "a splice is placed and measured, whether it's slight, a gain or a splitter" {
  loss_mdb = each(70, -200, 500, 7000)
  instrument = Instrument { smoothing: each(0.0, 1.0) }
  [found] = read_joints([splice(3001.0, F64(loss_mdb) / 1000.0)], instrument) else panic("not one")
  expect found.kind == :splice and is_at(found, 3001) and found.reflectance_mdb is none
  expect (found.loss_mdb - loss_mdb).abs() <= 20
  expect (found.section_mdb_per_km - 350).abs() <= 3 and (found.section_loss_mdb - 1050).abs() <= 15
}

test "a connector is placed and measured, whatever the pulse" {
  reflectance_mdb = each(-55_000, -45_000, -20_000)
  instrument = Instrument { pulse_m: each(4.0, 40.0, 200.0) }
  joint = connector(3001.0, F64(reflectance_mdb) / 1000.0)
  [found] = read_joints([joint], instrument) else panic("not one")
  expect found.kind == :reflection and is_at(found, 3001) and (found.loss_mdb - 400).abs() <= 10
  expect found.reflectance_mdb is some(measured) and (measured - reflectance_mdb).abs() <= 1000
}

test "a reflection too weak to rise above a long pulse's backscatter is one step" {
  [found] = read_joints([connector(3001.0, -60.0)], Instrument { pulse_m: 200.0 }) else {
    panic("not one")
  }

  expect found.kind == :splice and is_at(found, 3001, 100) and (found.loss_mdb - 400).abs() <= 10
}

test "a connector that saturates the receiver is still one reflection" {
  instrument = Instrument { saturation_db: 4.0, tail: 0.3 }
  [found] = read_joints([connector(3001.0, -20.0)], instrument) else panic("not one")
  expect found.kind == :reflection and is_at(found, 3001) and (found.loss_mdb - 400).abs() <= 10
}

test "a step below the threshold, or a change of slope, is no event" {
  expect read_joints([splice(3000.0, 0.03)]).is_empty()
  expect read_joints([Joint { at_m: 3000.0, loss_db: 0.0, then_db_per_km: each(0.2, 0.9) }]) == []
}

test "two events too close to measure apart are one group, with the loss of both" {
  at_m = 3001.0 + each(24.0, 40.0, 56.0)
  joints = each(
    [splice(3001.0, 0.4), splice(at_m, 0.4)],
    [splice(3001.0, 0.4), connector(at_m, -45.0)],
    [connector(3001.0, -45.0), connector(at_m, -45.0)],
    [connector(3001.0, -55.0), connector(at_m, -35.0)],
    [connector(3001.0, -35.0), connector(at_m, -45.0)],
  )

  [found] = read_joints(joints) else panic("not one")
  expect found.kind == :group and is_at(found, 3001) and (found.loss_mdb - 800).abs() <= 20
  expect F64(found.clear_at_mm) > at_m * 1000.0
}

test "two events at almost the same place are one row, with the loss of both" {
  [found] = read_joints([splice(3001.0, 0.3), splice(3006.0, 0.2)]) else panic("not one")
  expect is_at(found, 3001) and (found.loss_mdb - 500).abs() <= 10
}

test "a loss and a gain that cancel are still a group" {
  [found] = read_joints([splice(3001.0, 0.5), splice(3041.0, -0.5)]) else panic("not one")
  expect found.kind == :group and found.loss_mdb.abs() <= 10
}

test "events four pulses apart are measured apart" {
  first = each(splice(3001.0, 0.4), connector(3001.0, -45.0))
  [near, far] = read_joints([first, splice(3161.0, 0.2)]) else panic("not two")
  expect is_at(near, 3001) and (near.loss_mdb - 400).abs() <= 20
  expect is_at(far, 3161) and (far.loss_mdb - 200).abs() <= 20
}

test "a long row of equal splices isn't taken for a steeper fiber" {
  found = read_joints(List.filled_by(25, i => splice(400.0 * F64(i + 1), 0.08)))
  expect found.size == 25
  for i, event in found {
    expect is_at(event, 400 * (i + 1), 20) and (event.loss_mdb - 80).abs() <= 15
  }
}

test "the end is found, with or without a reflection, however the noise is shown" {
  cable = Cable { length_m: 9001.0, end_reflectance_db: each(none, -14.0) }
  instrument = Instrument { display: each(Display.all), smoothing: each(0.0, 1.0) }
  [end] = read(cable, instrument) else panic("not one")
  expect end.kind == :end and is_at(end, 9001)

  // An offset lifts the far end of the trace by 0.05 dB more than the near end.
  expected = if instrument.display == :offset { 344 } else { 350 }
  expect (end.section_mdb_per_km - expected).abs() <= 3
}

test "a reflection's echo beyond the end isn't more fiber" {
  var recording = record(Cable { length_m: 5000.0, end_reflectance_db: -14.0 })
  for i in 2500..2510 { recording.levels_db[i] = -7.0 }
  [end] = read_events(Signal(recording.trace()), Settings {}).list else panic("not one")
  expect end.kind == :end and is_at(end, 5000)
}

test "a trace that stops on good fiber is out of range where it stops" {
  [last] = read(Cable { length_m: 50_000.0 }) else panic("not one")
  expect last.kind == :out_of_range and is_at(last, 12_000) and last.loss_mdb == 0
}

// The backscatter of this instrument meets its noise at 40 km.
const long_haul = Instrument { range_m: 70_000.0, sample_m: 20.0, pulse_m: 200.0, noise_db: -14.0 }

test "a fade is out of range, however the noise is shown" {
  instrument = Instrument { ..long_haul, display: each(Display.all), smoothing: each(0.0, 1.0) }
  [last] = read(Cable { length_m: 100_000.0 }, instrument) else panic("not one")
  expect last.kind == :out_of_range and 10_000_000 < last.distance_mm < 40_000_000
}

test "a bad joint that pushes the trace into the noise is out of range" {
  joint = Joint {
    at_m: each(20_000.0, 24_000.0, 28_000.0),
    loss_db: each(2.0, 5.0),
    reflectance_db: each(none, -25.0),
  }

  found = read(Cable { length_m: 100_000.0, joints: [joint] }, long_haul)
  expect found.last()?.kind == :out_of_range
}

test "a heavy loss that leaves a trace too weak to fit is reported, and isn't the end" {
  [last] = read(Cable { length_m: 100_000.0, joints: [splice(10_000.0, 8.0)] }, long_haul) else {
    panic("not one")
  }

  expect last.kind == :out_of_range and is_at(last, 10_000, 100) and 5000 < last.loss_mdb < 8000
}

test "a connector that stands out of the noise, beyond the range, isn't the end" {
  cable = Cable { length_m: 100_000.0, joints: [connector(each(3000.0, 30_000.0), -20.0)] }
  instrument = Instrument { ..long_haul, noise_db: each(-1.0, -9.0), display: each(Display.all) }
  expect read(cable, instrument).last()?.kind == :out_of_range
}

test "damaged fiber that fades steeply is out of range" {
  joint = Joint { at_m: 5000.0, loss_db: 0.0, then_db_per_km: each(3.0, 8.0, 20.0) }
  expect read(Cable { length_m: 50_000.0, joints: [joint] }).last()?.kind == :out_of_range
}

test "a trace of nothing but noise is out of range from the start" {
  instrument = Instrument { display: each(Display.all), smoothing: each(0.0, 1.0) }
  [last] = read(Cable { length_m: 0.0 }, instrument) else panic("not one")
  expect last.kind == :out_of_range and last.distance_mm == 0
}
