// Draws cables and instruments at random, for several files of tests.
//
// Many tests pin a seed that once found a bug. A change to the order or the range of any draw gives
// them other inputs, and they'd go on passing without that bug's. So add a function instead.

import random
import ./bench { Cable, Display, Instrument, Joint, record }
import ./fixtures { cable_with }
import ./reports { Report, report }

// Returns a number whose logarithm is spread evenly.
pub fn draw_between(edit rng: random.Rng, least: F64, most: F64) -> F64 {
  least * (most / least).pow(rng.float())
}

// A cable with joints of any kind, which are as little as `least_m` apart.
pub fn draw_cable(edit rng: random.Rng, least_m: F64) -> Cable {
  var joints = List<Joint>(), at_m = draw_between(edit rng, least_m, 4000.0)
  for _ in 0..rng.below(9) {
    reflects = rng.chance(0.4)
    joints.push(Joint {
      at_m,
      loss_db: if reflects or rng.chance(0.4) {
        draw_between(edit rng, 0.05, 3.0)
      } else {
        0.05 + 0.08 * rng.normal()
      },
      reflectance_db: if reflects { -65.0 + 45.0 * rng.float() } else { none },
      then_db_per_km: if rng.chance(0.3) { 0.18 + 0.2 * rng.float() } else { none },
    })

    at_m += draw_between(edit rng, least_m, 4000.0)
  }

  Cable {
    length_m: at_m + 2000.0,
    joints,
    db_per_km: 0.18 + 0.2 * rng.float(),
    end_reflectance_db: if rng.chance(0.7) { -60.0 + 46.0 * rng.float() } else { none },
  }
}

// It may stop short of the cable's end, fade before that, or saturate on the first fiber.
pub fn draw_instrument(edit rng: random.Rng, cable: Cable) -> Instrument {
  pulse_m = draw_between(edit rng, 10.0, 400.0)
  Instrument {
    range_m: max(cable.length_m * (0.7 + rng.float()), 20.0 * pulse_m),
    sample_m: max(pulse_m / draw_between(edit rng, 3.0, 20.0), 5.0),
    pulse_m,
    noise_db: -10.0 - 25.0 * rng.float(),
    speckle_db: draw_between(edit rng, 0.001, 0.02),
    saturation_db: if rng.chance(0.5) { 30.0 } else { 12.0 * rng.float() - 1.0 },
    tail: 0.02 + 0.2 * rng.float(),
    smoothing: if rng.chance(0.5) { rng.float() } else { 0.0 },
    display: Display.all[rng.below(Display.all.size)],
    seed: rng.below(1_000_000),
  }
}

// It covers 16 km, with any pulse, any fast receiver and any display, and never saturates.
pub fn draw_instrument_with_noise(edit rng: random.Rng, noise_db: F64) -> Instrument {
  Instrument {
    range_m: 16_000.0,
    sample_m: 5.0 + 5.0 * rng.float(),
    pulse_m: draw_between(edit rng, 20.0, 350.0),
    noise_db,
    tail: 0.02 + 0.2 * rng.float(),
    smoothing: rng.float(),
    display: Display.all[rng.below(Display.all.size)],
    seed: rng.below(1_000_000),
  }
}

// Fusion splices, whose losses lie around the threshold.
pub fn draw_splices(edit rng: random.Rng, places: [F64]) -> List<Joint> {
  places.map(at_m => Joint { at_m, loss_db: 0.04 + 0.04 * rng.normal() })
}

// A cable whose joints are as little as 1.2 long pulses apart, and two instruments. One has ten
// times the other's pulse, and either may have taken the baseline.
pub data Trial { cable: Cable, now: Instrument, before: Instrument }

// Retests the trial's cable, as it has become.
pub fn Trial.run(self, cable: Cable) -> Report {
  report(record(cable, @now), record(@cable, @before))
}

pub fn draw_trial(edit rng: random.Rng, least_pulses: F64 = 1.2) -> Trial {
  pulse_m = [102.1, 306.3, 1021.0][rng.below(3)]

  // Joints that are meant to be clear of each other are clear of the launch's dead zone too.
  var joints = List<Joint>(), at_m = pulse_m * (max(3.0, least_pulses - 1.0) + 7.0 * rng.float())
  for _ in 0..2 + rng.below(11) {
    joints.push(
      if rng.chance(0.35) {
        Joint { at_m, loss_db: 0.2 + 0.6 * rng.float(), reflectance_db: -55.0 + 25.0 * rng.float() }
      } else {
        Joint { at_m, loss_db: draw_between(edit rng, 0.03, 0.6) }
      }
    )

    at_m += pulse_m * draw_between(edit rng, least_pulses, 8.0)
  }

  cable = Cable {
    ..cable_with(at_m, joints),
    end_reflectance_db: if rng.chance(0.5) { -14.0 } else { none },
  }

  range_m = at_m + 15.0 * pulse_m
  long = draw_plain_instrument(edit rng, cable, range_m, pulse_m)
  short = draw_plain_instrument(edit rng, cable, range_m, pulse_m / 10.0)
  if rng.chance(0.5) {
    Trial { cable, now: long, before: short }
  } else {
    Trial { cable, now: short, before: long }
  }
}

// Two instruments with any receivers, and pulses that are up to ten times each other.
pub fn draw_trial_of(edit rng: random.Rng, joints: List<Joint>) -> Trial {
  cable = Cable {
    ..cable_with(8000.0, joints),
    end_reflectance_db: if rng.chance(0.5) { -14.0 } else { none },
  }

  now = draw_plain_instrument(edit rng, cable, 11_000.0, draw_between(edit rng, 20.0, 200.0))
  before = draw_plain_instrument(edit rng, cable, 11_000.0, draw_between(edit rng, 20.0, 200.0))
  Trial {
    cable,
    now: with_drawn_receiver(edit rng, now),
    before: with_drawn_receiver(edit rng, before),
  }
}

// Its noise is 10 to 25 dB below the cable's far end.
fn draw_plain_instrument(
  edit rng: random.Rng,
  cable: Cable,
  range_m: F64,
  pulse_m: F64,
) -> Instrument {
  end_db = -cable.db_per_km * cable.length_m / 1000.0 - cable.joints.sum(joint => joint.loss_db)
  Instrument {
    range_m,
    sample_m: pulse_m / draw_between(edit rng, 4.0, 20.0),
    pulse_m,
    noise_db: end_db - 10.0 - 15.0 * rng.float(),
    seed: rng.below(1_000_000),
  }
}

// Keeps an instrument's pulse, samples and noise, and draws its tail, filter and display.
pub fn with_drawn_receiver(edit rng: random.Rng, instrument: Instrument) -> Instrument {
  Instrument {
    ..draw_instrument_with_noise(edit rng, instrument.noise_db),
    range_m: instrument.range_m,
    sample_m: instrument.sample_m,
    pulse_m: instrument.pulse_m,
  }
}
