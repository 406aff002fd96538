import random
import ./bench { Cable, Display, Instrument, Joint, record }
import ./floor { find_floor, lit_spans }

fn measure(cable: Cable, instrument: Instrument) -> (Noise, F64) {
  signal = Signal(record(cable, instrument).trace())
  floor = find_floor(signal)
  lit = lit_spans(signal, floor)
  noise = measure_noise(signal, floor, lit) else panic("no noise")
  usual = measure_slope(signal, lit) else panic("no slope")
  (noise, -usual.slope / signal.per_sample(1.0))
}

test "the noise grows as the light fades" {
  instrument = Instrument { range_m: 40_000.0, sample_m: 10.0, pulse_m: 100.0, noise_db: -15.0 }
  (noise, _) = measure(Cable { length_m: 50_000.0 }, instrument)

  // Noise of a hundredth of the power is 0.0217 dB.
  expect 0.018 < noise.at(-5.0) < 0.035
  expect 0.18 < noise.at(-10.0) < 0.3
}

test "noise that ten samples share counts for about the root of ten times as much" {
  instrument = Instrument { noise_db: -99.0, speckle_db: 0.02, smoothing: 1.0 }
  (noise, _) = measure(Cable { length_m: 50_000.0 }, instrument)
  expect 0.05 < noise.at(-2.0) < 0.085
}

test "the usual slope is one that fiber can have, even where reflections are all there is" {
  joints =
    List.filled_by(9, i => Joint { at_m: 90.0 * F64(i), loss_db: 0.5, reflectance_db: -30.0 })
  (_, db_per_km) = measure(Cable { length_m: 800.0, joints }, Instrument { tail: 0.3 })
  expect 0.0 <= db_per_km <= 5.001
}

test "splices and connectors count as neither noise nor slope" {
  joints = List.filled_by(20, i => Joint {
    at_m: 500.0 * F64(i + 1),
    loss_db: 0.3,
    reflectance_db: if i % 4 == 0 { -40.0 } else { none },
  })

  instrument = Instrument { noise_db: -99.0, speckle_db: 0.01 }
  (noise, db_per_km) = measure(Cable { length_m: 11_000.0, joints }, instrument)
  expect noise.at(-5.0) < 0.03
  expect db_per_km.is_near(0.35, 0.06)
}

test "joints never make the noise seem far more than the floor allows, however that's shown" (
  seed: u32,
) {
  set_time_limit(120s)
  var rng = random.new(seed)
  var joints = List<Joint>(), at_m = 2000.0
  for _ in 0..3 {
    joints.push(Joint { at_m, loss_db: 0.5 + 5.0 * rng.float() })
    at_m += 100.0 + 700.0 * rng.float()
  }

  instrument = Instrument {
    pulse_m: 300.0,
    sample_m: 10.0,
    noise_db: -40.0,
    display: each(Display.all),
    seed,
  }

  (noise, _) = measure(Cable { length_m: at_m, joints }, instrument)

  // At -25 dB, the real noise is 0.002 dB. An offset floor allows for the most.
  expect noise.at(-25.0) < 0.5
}
