import ./bench { Cable, Instrument, Joint, record }

fn read(cable: Cable, instrument: Instrument = Instrument {}) -> List<Event> {
  read_events(Signal(record(cable, instrument).trace()), Settings {}).list
}

// Reads a fiber that goes on past the trace, and returns the events along it.
fn read_joints(joints: List<Joint>, instrument: Instrument = Instrument {}) -> List<Event> {
  read(Cable { length_m: 50_000.0, joints }, instrument).filter(e => not e.kind.is_final())
}

fn is_at(event: Event, meters: Int, within_m: Int = 12) -> Bool {
  (event.distance_mm - meters * 1000).abs() <= within_m * 1000
}

fn splice(at_m: F64, loss_db: F64) -> Joint { Joint { at_m, loss_db } }

fn connector(at_m: F64, reflectance_db: F64) -> Joint {
  Joint { at_m, loss_db: 0.4, reflectance_db }
}

test "a splice is placed and measured, whether it's slight, a gain or a splitter" {
  loss_mdb = each(70, -200, 500, 7000)
  instrument = Instrument { smoothing: each(0.0, 1.0) }
  [found] = read_joints([splice(3001.0, F64(loss_mdb) / 1000.0)], instrument) else panic("not one")
  expect found.kind == :splice and is_at(found, 3001) and found.reflectance_mdb is none
  expect (found.loss_mdb - loss_mdb).abs() <= 20
  expect (found.section_mdb_per_km - 350).abs() <= 3 and (found.section_loss_mdb - 1050).abs() <= 15
}

test "a connector is placed and measured, whatever the pulse" {
  reflectance_mdb = each(-55_000, -45_000, -20_000)
  instrument = Instrument { pulse_m: each(4.0, 40.0, 200.0) }
  joint = connector(3001.0, F64(reflectance_mdb) / 1000.0)
  [found] = read_joints([joint], instrument) else panic("not one")
  expect found.kind == :reflection and is_at(found, 3001) and (found.loss_mdb - 400).abs() <= 10
  expect found.reflectance_mdb is some(measured) and (measured - reflectance_mdb).abs() <= 1000
}

test "a reflection too weak to rise above a long pulse's backscatter is one step" {
  [found] = read_joints([connector(3001.0, -60.0)], Instrument { pulse_m: 200.0 }) else {
    panic("not one")
  }

  expect found.kind == :splice and is_at(found, 3001, 100) and (found.loss_mdb - 400).abs() <= 10
}

test "a connector that saturates the receiver is still one reflection" {
  instrument = Instrument { saturation_db: 4.0, tail: 0.3 }
  [found] = read_joints([connector(3001.0, -20.0)], instrument) else panic("not one")
  expect found.kind == :reflection and is_at(found, 3001) and (found.loss_mdb - 400).abs() <= 10
}

test "a step below the threshold, or a change of slope, is no event" {
  expect read_joints([splice(3000.0, 0.03)]).is_empty()
  expect read_joints([Joint { at_m: 3000.0, loss_db: 0.0, then_db_per_km: each(0.2, 0.9) }]) == []
}

test "two events too close to measure apart are one group, with the loss of both" {
  at_m = 3001.0 + each(24.0, 40.0, 56.0)
  joints = each(
    [splice(3001.0, 0.4), splice(at_m, 0.4)],
    [splice(3001.0, 0.4), connector(at_m, -45.0)],
    [connector(3001.0, -45.0), connector(at_m, -45.0)],
    [connector(3001.0, -55.0), connector(at_m, -35.0)],
    [connector(3001.0, -35.0), connector(at_m, -45.0)],
  )

  [found] = read_joints(joints) else panic("not one")
  expect found.kind == :group and is_at(found, 3001) and (found.loss_mdb - 800).abs() <= 20
  expect F64(found.clear_at_mm) > at_m * 1000.0
}

test "two events at almost the same place are one row, with the loss of both" {
  [found] = read_joints([splice(3001.0, 0.3), splice(3006.0, 0.2)]) else panic("not one")
  expect is_at(found, 3001) and (found.loss_mdb - 500).abs() <= 10
}

test "a loss and a gain that cancel are still a group" {
  [found] = read_joints([splice(3001.0, 0.5), splice(3041.0, -0.5)]) else panic("not one")
  expect found.kind == :group and found.loss_mdb.abs() <= 10
}

test "events four pulses apart are measured apart" {
  first = each(splice(3001.0, 0.4), connector(3001.0, -45.0))
  [near, far] = read_joints([first, splice(3161.0, 0.2)]) else panic("not two")
  expect is_at(near, 3001) and (near.loss_mdb - 400).abs() <= 20
  expect is_at(far, 3161) and (far.loss_mdb - 200).abs() <= 20
}

test "a long row of equal splices isn't taken for a steeper fiber" {
  found = read_joints(List.filled_by(25, i => splice(400.0 * F64(i + 1), 0.08)))
  expect found.size == 25
  for i, event in found {
    expect is_at(event, 400 * (i + 1), 20) and (event.loss_mdb - 80).abs() <= 15
  }
}
