import ./bench { Cable, Instrument, Joint, record }
import ./floor { find_floor, lit_spans }
import ./noise { measure_noise, measure_slope }

data Found { from_m: F64, to_m: F64, db_per_km: F64 }

fn sections_of(cable: Cable, instrument: Instrument = Instrument {}) -> List<Found> {
  signal = Signal(record(cable, instrument).trace())
  floor = find_floor(signal)
  lit = lit_spans(signal, floor)
  noise = measure_noise(signal, floor, lit) else panic("no noise")
  usual = measure_slope(signal, lit) else panic("no slope")
  Fitter(signal, noise, usual, 0.05).find_sections(lit).map(section => Found {
    from_m: F64(section.span.from) * instrument.sample_m,
    to_m: F64(section.span.to) * instrument.sample_m,
    db_per_km: -section.line.slope / signal.per_sample(1.0),
  })
}

test "a plain fiber is one section, from its launch to its end" {
  instrument = Instrument { seed: each(1..4), smoothing: each(0.0, 1.0) }
  [only] = sections_of(Cable { length_m: 9000.0 }, instrument) else panic("not one section")
  expect only.from_m < 150.0 and 8940.0 < only.to_m <= 9000.0
  expect only.db_per_km.is_near(0.35, 0.002)
}

test "a joint is cut out, and each side keeps its own slope" {
  joint = Joint {
    at_m: 4000.0,
    loss_db: each(0.06, 2.0),
    reflectance_db: each(none, -40.0),
    then_db_per_km: 0.2,
  }

  [near, far] = sections_of(Cable { length_m: 9000.0, joints: [joint] }) else panic("not two")
  expect 3940.0 < near.to_m < 4010.0 and 4030.0 < far.from_m < 4160.0
  expect near.db_per_km.is_near(0.35, 0.003) and far.db_per_km.is_near(0.2, 0.003)
}

test "a damaged length of fiber is a steep section" {
  joints = [
    Joint { at_m: 3000.0, loss_db: 0.0, then_db_per_km: 3.0 },
    Joint { at_m: 4000.0, loss_db: 0.0, then_db_per_km: 0.35 },
  ]

  [_, damaged, _] = sections_of(Cable { length_m: 9000.0, joints }) else panic("not three")
  expect damaged.db_per_km.is_near(3.0, 0.02)
}

test "a reflection's flat top and slow tail aren't fiber" {
  cable = Cable { length_m: 9000.0, end_reflectance_db: -14.0 }
  instrument = Instrument { tail: each(0.1, 0.5), saturation_db: each(3.0, 30.0) }
  [only] = sections_of(cable, instrument) else panic("not one section")
  expect only.to_m <= 9000.0
}
