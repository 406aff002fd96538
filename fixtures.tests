// Cables and instruments that several files of tests share.

import ./bench { Cable, Instrument, Joint }
import ./settings { Settings }

// Most tests begin with this cable, and change one thing.
pub const sound = Cable {
  length_m: 30_000.0,
  db_per_km: 0.2,
  joints: [
    Joint { at_m: 5000.0, loss_db: 0.1 },
    Joint { at_m: 10_000.0, loss_db: 0.4, reflectance_db: -50.0 },
    Joint { at_m: 15_000.0, loss_db: 0.1 },
    Joint { at_m: 20_000.0, loss_db: 0.1 },
    Joint { at_m: 25_000.0, loss_db: 0.1 },
  ],
  end_reflectance_db: -45.0,
}

// The fiber from 15 to 20 km loses 0.5 dB per km.
pub fn wet() -> Cable {
  var cable = sound
  cable.joints[2].then_db_per_km = 0.5
  cable.joints[3].then_db_per_km = 0.2
  cable
}

pub fn bent() -> Cable { with_joint(sound, Joint { at_m: 12_000.0, loss_db: 1.0 }) }

pub fn wet_from(at_m: F64, db_per_km: F64, cable: Cable = sound) -> Cable {
  with_joint(cable, Joint { at_m, loss_db: 0.0, then_db_per_km: db_per_km })
}

pub fn with_joint(cable: Cable, joint: Joint) -> Cable {
  Cable { ..cable, joints: (cable.joints + [joint]).sorted_by(other => other.at_m) }
}

pub fn cable_with(length_m: F64, joints: List<Joint>) -> Cable {
  Cable { length_m, joints, db_per_km: 0.2, end_reflectance_db: -14.0 }
}

// A pulse of 300 ns.
pub const usual = Instrument {
  range_m: 40_000.0,
  sample_m: 2.5,
  pulse_m: 30.63,
  noise_db: -22.0,
  speckle_db: 0.0,
}

// The usual instrument, with a receiver that's a little faster.
pub const quick = Instrument { ..usual, tail: 0.08 }

pub const same_reference = Settings { has_same_reference: true }

pub const connector = Joint { at_m: 8700.0, loss_db: 0.3, reflectance_db: -45.0 }

// Pulses of 3000 ns and 300 ns.
pub const long_pulse = Instrument {
  range_m: 24_000.0,
  sample_m: 5.0,
  pulse_m: 306.3,
  noise_db: -38.0,
}

pub const short_pulse = Instrument { ..long_pulse, pulse_m: 30.63, seed: 2 }

// A pulse of 1000 ns.
pub const nightly = Instrument {
  range_m: 30_000.0,
  sample_m: 12.5,
  pulse_m: 102.1,
  noise_db: -25.0,
}

pub const trunk = cable_with(
  40_000.0,
  [8000.0, 14_000.0, 20_000.0, 26_000.0, 32_000.0].map(at_m => Joint { at_m, loss_db: 0.1 }),
)

// A pulse of 1000 ns.
pub const trunk_test = Instrument {
  range_m: 55_000.0,
  sample_m: 5.0,
  pulse_m: 102.1,
  noise_db: -26.0,
}
