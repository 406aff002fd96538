// Measures what's ordinary in a trace, so that an event can be told from it: how noisy each level
// is, and how fast the fiber usually falls.

import ./floor { Floor, Span, precision_db }
import ./stats
import ./trace { Signal, share_per_db, to_power }

// The noise has a part that's constant in dB, from the glass, and a part that's constant in power,
// from the receiver.
pub type Noise { glass_db: F64, receiver: F64, most_db: F64 }

// The slope that fiber is expected to have, in dB per sample, and how far it may stray. The
// variation is the part of that which is the fiber's own, as a standard deviation.
pub data UsualSlope { slope: F64, variance: F64, variation: F64 }

// Fiber that's steeper than usual by more than this isn't ordinary.
pub fn UsualSlope.margin(self) -> F64 { 2.0 * @variation }

// A filter makes neighboring samples share their noise, which then averages out slowly. So this
// isn't one sample's noise, but the noise of independent samples whose long means would be as
// rough.
pub fn Noise.at(self, level_db: F64) -> F64 {
  // Each part was measured with some of the other in it, so adding variances would count it twice.
  both = (@glass_db.powi(4) + (@receiver / to_power(level_db)).powi(4)).sqrt().sqrt()
  both.clamp(precision_db, @most_db)
}

// Returns the lesser of each part.
pub fn Noise.at_most(self, other: Noise) -> Noise {
  Noise {
    ..self,
    glass_db: min(@glass_db, other.glass_db),
    receiver: min(@receiver, other.receiver),
  }
}

// Returns none if too little of the trace is lit to tell.
pub fn measure_noise(signal: Signal, floor: Floor, lit: [Span]) -> Noise? {
  measure_noise_over(signal, floor, lit, signal.width)
}

// The same, from windows of `length` samples, which fit between closer events than a pulse's do.
pub fn measure_noise_over(signal: Signal, floor: Floor, lit: [Span], length: Size) -> Noise? {
  // Shorter windows show less of how the noise grows, so what they do show counts for more.
  foresight = 1.5 + 0.5 * (F64(signal.width) / F64(length)).log2()
  noise_from(signal, floor, lit, length, foresight)
}

// Returns what the noise would be if no samples shared it, which is the least that it can be.
pub fn least_noise(signal: Signal, floor: Floor, lit: [Span], length: Size) -> Noise? {
  noise_from(signal, floor, lit, length, 0.0)
}

fn noise_from(signal: Signal, floor: Floor, lit: [Span], length: Size, foresight: F64) -> Noise? {
  short = probe(signal, lit, length / 2).sorted_by(p => p.level)
  long = probe(signal, lit, length).sorted_by(p => p.level)
  dimmest = dimmest_of(short)
  brightest = brightest_of(short)
  plain = Noise {
    glass_db: try quiet_spread(brightest.map(p => p.bend)),
    receiver: try quiet_spread(dimmest.map(p => p.bend * to_power(p.level))),
    most_db: max_sample_noise_db * F64(signal.width).sqrt(),
  }

  bright_db = plain.glass_db * plain.growth(brightest, brightest_of(long)).pow(foresight)
  glass_db = min(bright_db, plain.most_db / 3.0)
  growth = plain.growth(short.first_items(short.size / 2), long.first_items(long.size / 2))
  sharing = growth.pow(foresight)

  // The floor shows the receiver's noise directly, though not how far its samples share it. That
  // matters where the fiber ends so high that only the glass's noise can be seen.
  least = floor.noise / share_per_db
  most = to_power(floor.above_noise_db) * F64(signal.width).sqrt()
  Noise { ..plain, glass_db, receiver: min(max(plain.receiver, least) * sharing, most) }
}

fn brightest_of(by_level: [Probe]) -> [Probe] {
  by_level.last_items(min(max(by_level.size / 4, 192), by_level.size / 2))
}

// Returns enough of the first probes to measure, keeping them near one level if it can.
fn dimmest_of(by_level: [Probe]) -> [Probe] {
  fewest = by_level.first_items(min(24, by_level.size / 2))
  limit = (fewest.last() else return fewest).level + 2.0
  near = by_level.partition_point(p => p.level <= limit)
  by_level.first_items(min(near, min(max(by_level.size / 8, 96), by_level.size / 2)))
}

// Shared noise looks larger over longer windows. This returns how much larger it is over the long
// ones, which are twice the short. They also catch more events, so the growth is limited to what a
// filter as long as the pulse would cause.
fn Noise.growth(self, short: [Probe], long: [Probe]) -> F64 {
  over_half = quiet_spread(short.map(p => p.bend / @at(p.level))) else return 1.0
  over_whole = quiet_spread(long.map(p => p.bend / @at(p.level))) else return 1.0
  if over_whole > over_half { min(over_whole / over_half, max_growth) } else { 1.0 }
}

// A sample above the floor is never noisier than this. Where events leave little plain fiber to
// measure, they would otherwise pass for noise, and hide themselves.
const max_sample_noise_db = 0.6

const max_growth = 2.2

// This many windows are plenty for a median, however long the trace is.
const max_probes = 4096

// Three adjacent windows: their mean level, how far they are from straight, and their slope.
data Probe { level: F64, bend: F64, slope: F64 }

fn probe(signal: Signal, lit: [Span], length: Size) -> List<Probe> {
  reach = (lit.last() else return []).to
  stride = max(max(length / 2, 1), reach / max_probes)
  var probes = List<Probe>()
  for span in lit {
    var at: Int = span.from
    while at + 3 * length <= span.to {
      a = signal.mean(at, at + length)
      b = signal.mean(at + length, at + 2 * length)
      c = signal.mean(at + 2 * length, at + 3 * length)
      bend = stats.bend(a, b, c) * F64(length).sqrt()
      probes.push(Probe { level: (a + b + c) / 3.0, bend, slope: (c - b) / F64(length) })
      at += stride
    }
  }

  probes
}

// Estimates a standard deviation from the smaller values, in case events touch most of them. 35% of
// normal values are within 0.454 deviations of the mean.
fn quiet_spread(values: [F64]) -> F64? {
  (try stats.percentile(values.map(value => value.abs()), 35)) / 0.454
}

// Lengths of fiber in one cable differ by about this share of their attenuation.
const fiber_variation = 0.25
const min_variation_db_per_km = 0.04

// Sound fiber never rises, or falls faster than this. A median that does is of crowded events.
const max_usual_db_per_km = 5.0

// Takes the median slope of windows that are just long enough to show it through the noise.
pub fn measure_slope(signal: Signal, lit: [Span]) -> UsualSlope? {
  measure_slope_over(signal, lit, signal.width / 2)
}

// The same, from windows of at least `shortest` samples.
pub fn measure_slope_over(signal: Signal, lit: [Span], shortest: Size) -> UsualSlope? {
  proved require shortest >= 1

  least = signal.per_sample(min_variation_db_per_km)
  steepest = signal.per_sample(max_usual_db_per_km)
  var usual: UsualSlope? = none, length = shortest
  while length <= signal.size() {
    decreases 2 * signal.size() - length

    slopes = probe(signal, lit, length).map(p => p.slope)
    if slopes.size < 16 and usual is not none { break }
    slope = try stats.median(slopes)

    // The windows overlap, so the median's error is larger than their number suggests.
    rounding = precision_db / F64(length)
    error = max(2.0 * (try stats.spread(slopes, slope)) / F64(slopes.size).sqrt(), rounding)
    likely = slope.clamp(-steepest, 0.0)
    variation = max(likely.abs() * fiber_variation, least)
    usual = UsualSlope {
      slope: likely,
      variance: variation.powi(2) + min(error, steepest).powi(2),
      variation,
    }

    if error < least { break }
    length *= 2
  }

  usual
}
