import random
import ./bench { Cable, Display, Instrument, Joint, Recording, record }

// Returns how far the trace is lit from its start, in meters.
fn lit_m(cable: Cable, instrument: Instrument) -> F64 {
  signal = Signal(record(cable, instrument).trace())
  first = lit_spans(signal, find_floor(signal)).first() else return 0.0
  F64(first.to) * instrument.sample_m
}

test "the light stops at the fiber's end, however the noise is shown" {
  instrument = Instrument { display: each(Display.all), smoothing: each(0.0, 1.0) }
  expect 8000.0 <= lit_m(Cable { length_m: 8000.0 }, instrument) <= 8100.0
}

test "an offset is found even if its last few pulses happen to slope" {
  instrument = Instrument {
    range_m: 60_000.0,
    sample_m: 25.0,
    pulse_m: 237.0,
    noise_db: -35.0,
    smoothing: 0.92,
    display: :offset,
    seed: 831_549,
  }

  expect lit_m(Cable { length_m: 35_000.0 }, instrument) < 36_000.0
}

test "light that's fading into an offset isn't good fiber, though it still falls" {
  cable = Cable { length_m: 100_000.0, joints: [Joint { at_m: 42_000.0, loss_db: 0.3 }] }
  instrument = Instrument {
    range_m: 50_000.0,
    sample_m: 50.0,
    pulse_m: 400.0,
    noise_db: -22.0,
    display: :offset,
    seed: 2,
  }

  expect lit_m(cable, instrument) < 42_000.0
}

test "a flat floor with some jitter is found in the 2 km after the end" {
  var recording = record(Cable { length_m: 10_000.0 }, Instrument { sample_m: 2.0 })
  var rng = random.new(each(1..10))
  for i in 5020..6000 { recording.levels_db[i] = -15.0 + 0.15 * rng.normal() }
  expect find_floor(Signal(recording.trace())).level.is_near(-13.0, 0.1)
}

test "a trace that stops on good fiber is lit to its last sample" {
  instrument = Instrument { noise_db: each(-12.0, -99.0), speckle_db: each(0.0, 0.03) }
  expect lit_m(Cable { length_m: 50_000.0, db_per_km: 0.18 }, instrument) == 12_000.0
}

test "a fade is followed until it's a few dB above the noise" {
  // The backscatter meets the noise at 20 km.
  instrument = Instrument { range_m: 40_000.0, sample_m: 10.0, pulse_m: 100.0, noise_db: -7.0 }
  expect 6000.0 <= lit_m(Cable { length_m: 50_000.0 }, instrument) <= 12_000.0
}

test "a trace with no light has nothing lit" {
  levels_db = List.filled(3000, -200.0)
  signal = Signal(Recording { ..record(Cable { length_m: 0.0 }), levels_db }.trace())
  expect lit_spans(signal, find_floor(signal)).is_empty()
}
