// Measures what's ordinary in a trace, so that an event can be told from it: how noisy each level
// is, and how fast the fiber usually falls.

import ./floor { Span, precision_db }
import ./stats
import ./trace { Signal, to_power }

// The noise has a part that's constant in dB, from the glass, and a part that's constant in power,
// from the receiver.
pub type Noise { glass_db: F64, receiver: F64 }

// The slope that fiber is expected to have, in dB per sample, and how far it may stray.
pub data UsualSlope { slope: F64, variance: F64 }

// A filter makes neighboring samples share their noise, which then averages out slowly. So this
// isn't one sample's noise, but the noise of independent samples whose long means would be as
// rough.
pub fn Noise.at(self, level_db: F64) -> F64 {
  max((@glass_db.powi(2) + (@receiver / to_power(level_db)).powi(2)).sqrt(), precision_db)
}

// Returns none if too little of the trace is lit to tell.
pub fn measure_noise(signal: Signal, lit: [Span]) -> Noise? {
  var probes = probe(signal, lit, signal.width / 2)
  probes.sort_by(each_probe => each_probe.level)
  dimmest = probes.first_items(min(max(probes.size / 16, 48), probes.size / 2))
  brightest = probes.last_items(probes.size / 2)
  shape = Noise {
    glass_db: try stats.spread(brightest.map(p => p.bend), 0.0),
    receiver: try stats.spread(dimmest.map(p => p.bend * to_power(p.level)), 0.0),
  }

  // Shared noise looks larger over longer windows. These windows also catch more events, so the
  // growth is limited to what a filter as long as the pulse would cause.
  short = try shape.scale_for(probes)
  long = shape.scale_for(probe(signal, lit, signal.width)) else short
  growth = if long > short { min(long / short, max_growth) } else { 1.0 }
  scale = short * growth.pow(1.5)
  Noise { glass_db: shape.glass_db * scale, receiver: shape.receiver * scale }
}

const max_growth = 2.2

// This many windows are plenty for a median, however long the trace is.
const max_probes = 4096

// Three adjacent windows: their mean level, how far they are from straight, and their slope.
data Probe { level: F64, bend: F64, slope: F64 }

fn probe(signal: Signal, lit: [Span], length: Size) -> List<Probe> {
  stride = max(max(length / 2, 1), lit_size(lit) / max_probes)
  var probes = List<Probe>()
  for span in lit {
    var at = span.from
    while at + 3 * length <= span.to {
      a = signal.mean(at, at + length)
      b = signal.mean(at + length, at + 2 * length)
      c = signal.mean(at + 2 * length, at + 3 * length)
      bend = stats.bend(a, b, c) * F64(length).sqrt()
      probes.push(Probe { level: (a + b + c) / 3.0, bend, slope: (c - b) / F64(length) })
      at += stride
    }
  }

  probes
}

fn lit_size(lit: [Span]) -> Size {
  var size: Size = 0
  for span in lit {
    size = Size.of(size + span.size()) else panic("lit spans don't overlap")
  }

  size
}

// Returns how many times rougher the probes are than this noise. It goes by the quieter ones, in
// case events touch most of them. 35% of normal values are within 0.454 deviations of the mean.
fn Noise.scale_for(self, probes: [Probe]) -> F64? {
  (try stats.percentile(probes.map(p => p.bend.abs() / @at(p.level)), 35)) / 0.454
}

// Lengths of fiber in one cable differ by about this share of their attenuation.
const fiber_variation = 0.25
const min_variation_db_per_km = 0.04

// Takes the median slope of windows that are just long enough to show it through the noise.
pub fn measure_slope(signal: Signal, lit: [Span]) -> UsualSlope? {
  least = signal.per_sample(min_variation_db_per_km)
  var usual: UsualSlope? = none, length: Size = signal.width / 2
  while length <= signal.size() {
    slopes = probe(signal, lit, length).map(p => p.slope)
    if slopes.size < 16 and usual is not none { break }
    slope = try stats.median(slopes)

    // The windows overlap, so the median's error is larger than their number suggests.
    rounding = precision_db / F64(length)
    error = max(2.0 * (try stats.spread(slopes, slope)) / F64(slopes.size).sqrt(), rounding)
    variation = max(slope.abs() * fiber_variation, least)
    usual = UsualSlope { slope, variance: variation.powi(2) + error.powi(2) }
    if error < least { break }
    length *= 2
  }

  usual
}
