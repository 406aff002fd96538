// Draws cables and instruments at random, for several files of tests.
//
// Many tests pin a seed that once found a bug. A change to the order or the range of any draw gives
// them other inputs, and they'd go on passing without that bug's. So add a function instead.

import random
import ./bench { Cable, Display, Instrument, Joint }

// Returns a number whose logarithm is spread evenly.
pub fn draw_between(edit rng: random.Rng, least: F64, most: F64) -> F64 {
  least * (most / least).pow(rng.float())
}

// A cable with joints of any kind, which are as little as `least_m` apart.
pub fn draw_cable(edit rng: random.Rng, least_m: F64) -> Cable {
  var joints = List<Joint>(), at_m = draw_between(edit rng, least_m, 4000.0)
  for _ in 0..rng.below(9) {
    reflects = rng.chance(0.4)
    joints.push(Joint {
      at_m,
      loss_db: if reflects or rng.chance(0.4) {
        draw_between(edit rng, 0.05, 3.0)
      } else {
        0.05 + 0.08 * rng.normal()
      },
      reflectance_db: if reflects { -65.0 + 45.0 * rng.float() } else { none },
      then_db_per_km: if rng.chance(0.3) { 0.18 + 0.2 * rng.float() } else { none },
    })

    at_m += draw_between(edit rng, least_m, 4000.0)
  }

  Cable {
    length_m: at_m + 2000.0,
    joints,
    db_per_km: 0.18 + 0.2 * rng.float(),
    end_reflectance_db: if rng.chance(0.7) { -60.0 + 46.0 * rng.float() } else { none },
  }
}

// It may stop short of the cable's end, fade before that, or saturate on the first fiber.
pub fn draw_instrument(edit rng: random.Rng, cable: Cable) -> Instrument {
  pulse_m = draw_between(edit rng, 10.0, 400.0)
  Instrument {
    range_m: max(cable.length_m * (0.7 + rng.float()), 20.0 * pulse_m),
    sample_m: max(pulse_m / draw_between(edit rng, 3.0, 20.0), 5.0),
    pulse_m,
    noise_db: -10.0 - 25.0 * rng.float(),
    speckle_db: draw_between(edit rng, 0.001, 0.02),
    saturation_db: if rng.chance(0.5) { 30.0 } else { 12.0 * rng.float() - 1.0 },
    tail: 0.02 + 0.2 * rng.float(),
    smoothing: if rng.chance(0.5) { rng.float() } else { 0.0 },
    display: Display.all[rng.below(Display.all.size)],
    seed: rng.below(1_000_000),
  }
}
