// A simulated cable and instrument, written from the physics. It calls none of the library's code.

import random
import ./trace { Trace }

// A splice, a bend or a connector.
pub data Joint {
  at_m: F64,
  loss_db: F64,
  reflectance_db: F64? = none,
  // The attenuation from here on, if it changes.
  then_db_per_km: F64? = none,
}

pub data Cable {
  length_m: F64,
  joints: List<Joint> = [],
  db_per_km: F64 = 0.35,
  end_reflectance_db: F64? = none,
  // What the instrument's own connector loses and reflects.
  launch_loss_db: F64 = 0.0,
  launch_reflectance_db: F64 = -45.0,
}

// How an instrument shows a power that's near its noise, and may be negative.
pub type Display = magnitude | positive | clamped | blanked | offset

// Levels are in dB from the backscatter at the start of the fiber.
pub data Instrument {
  range_m: F64 = 12_000.0,
  sample_m: F64 = 4.0,
  pulse_m: F64 = 40.0,
  noise_db: F64 = -18.0,
  speckle_db: F64 = 0.003,
  saturation_db: F64 = 30.0,
  // The receiver's time constant, in pulse lengths.
  tail: F64 = 0.1,
  // This share of the light comes out of the receiver far more slowly, with this time constant.
  slow_share: F64 = 0.0,
  slow_m: F64 = 1000.0,
  // The noise is averaged over this many pulse lengths, as a filter would.
  smoothing: F64 = 0.0,
  // This share of the noise's variance comes after that filter.
  unfiltered: F64 = 0.0,
  display: Display = :magnitude,
  seed: Int = 1,
}

// A trace that owns its levels. The cord is what the trace is told. One that's really there is the
// first part of the Cable.
pub data Recording {
  levels_db: List<F64>,
  sample_interval_ns: F64,
  pulse_width_ns: F64,
  group_index: F64,
  cord_mm: Int = 0,
}

const group_index = 1.468
const backscatter_db = -81.0

fn to_ns(meters: F64) -> F64 { meters * 2.0 * group_index / 0.299792458 }

pub fn Recording.trace(self) -> Trace {
  Trace {
    levels_db: @levels_db,
    sample_interval_ns: @sample_interval_ns,
    pulse_width_ns: @pulse_width_ns,
    group_index: @group_index,
    cord_mm: @cord_mm,
  }
}

pub fn record(cable: Cable, instrument: Instrument = Instrument {}) -> Recording {
  size = (instrument.range_m / instrument.sample_m).to_int(0, 10_000_000) else panic("too long")
  samples_per_pulse = instrument.pulse_m / instrument.sample_m
  var rng = random.new(instrument.seed)
  span = (instrument.smoothing * samples_per_pulse).to_int_clamped(1, size + 1)
  var noise = smoothed_noise(edit rng, size, span), speckle = smoothed_noise(edit rng, size, span)
  if instrument.unfiltered > 0.0 {
    mix_in_white(edit rng, edit noise, instrument.unfiltered)
    mix_in_white(edit rng, edit speckle, instrument.unfiltered)
  }

  noise_power = F64.pow(10.0, instrument.noise_db / 5.0)
  memory = (-1.0 / (instrument.tail * samples_per_pulse)).exp()
  slow_memory = (-instrument.sample_m / instrument.slow_m).exp()

  launch = Joint {
    at_m: 0.0,
    loss_db: cable.launch_loss_db,
    reflectance_db: cable.launch_reflectance_db,
  }

  end = Joint { at_m: cable.length_m, loss_db: 999.0, reflectance_db: cable.end_reflectance_db }
  joints = [launch] + cable.joints.filter(joint => joint.at_m < cable.length_m) + [end]

  var levels_db = List<F64>(), received = 0.0, afterglow = 0.0
  for i in 0..size {
    light = returning(joints, cable.db_per_km, instrument.pulse_m, F64(i) * instrument.sample_m)
    received = received * memory + light * (1.0 - memory)
    afterglow = afterglow * slow_memory + light * (1.0 - slow_memory)
    detected = received + instrument.slow_share * afterglow
    clean = detected * F64.pow(10.0, instrument.speckle_db * speckle[i] / 5.0)
    noisy = clean + noise_power * noise[i]
    shown = match instrument.display {
      :magnitude => noisy.abs()
      :positive => max(noisy, 0.0)
      :clamped => max(noisy, 2.0 * noise_power)
      :blanked => if noisy < 2.0 * noise_power { 0.0 } else { noisy }
      :offset => (noisy + 30.0 * noise_power).abs()
    }

    levels_db.push(min(5.0 * shown.log10(), instrument.saturation_db).round_to(3))
  }

  Recording {
    levels_db,
    sample_interval_ns: to_ns(instrument.sample_m),
    pulse_width_ns: to_ns(instrument.pulse_m),
    group_index,
  }
}

// Returns the power that comes back when the front of the pulse is at `x`.
fn returning(joints: [Joint], first_db_per_km: F64, pulse_m: F64, x: F64) -> F64 {
  var share = 1.0, passed = 1.0, fiber_db = first_db_per_km * x / 1000.0
  var db_per_km = first_db_per_km
  for joint in joints {
    if joint.at_m > x { break }
    into = (x - joint.at_m) / pulse_m
    if into < 1.0 and joint.reflectance_db is some(reflectance) {
      share += passed * F64.pow(10.0, (reflectance - backscatter_db) / 10.0) / to_ns(pulse_m)
    }

    after = passed * F64.pow(10.0, -joint.loss_db / 5.0)
    share -= (passed - after) * min(into, 1.0)
    passed = after
    if joint.then_db_per_km is some(next) {
      fiber_db += (next - db_per_km) * (x - joint.at_m) / 1000.0
      db_per_km = next
    }
  }

  share * F64.pow(10.0, -fiber_db / 5.0)
}

fn smoothed_noise(edit rng: random.Rng, size: Size, span: Int) -> List<F64> {
  white = List.filled_by(size + span, _ => rng.normal())
  List.filled_by(size, i => white[i..i + span].sum() / F64(span).sqrt())
}

fn mix_in_white(edit rng: random.Rng, edit noise: [F64], share: F64) {
  for edit value in noise {
    value = (1.0 - share).sqrt() * value + share.sqrt() * rng.normal()
  }
}
