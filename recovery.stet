// Finds a receiver's recovery from the last reflection in a trace. receiver.stet explains the
// words.
//
// No trace can always tell an afterglow from steep fiber, so a rule does. The light is a recovery
// if it fades away fast, with nothing in it, and is a small share of the reflection's.

import ./ending { find_dark, last_bright }
import ./floor { Floor, Span }
import ./line { Line, Moments }
import ./receiver { Afterglow, is_clipped, is_fast, is_surely_gentler, least_tail_fall }
import ./sections { Fitter, Section, between }
import ./shape { min_height_db }
import ./stats
import ./trace { Signal, to_level, to_power }

pub data Recovery {
  // The reflection, from half power to half power, and the level just before it.
  spike: Span,
  base_db: F64,
  // The last and gentlest part of the light behind it, down to the floor.
  span: Span,
  line: Line,
  // The receiver's tail is fast, and much faster than this, so an end under it would show.
  is_see_through: Bool,
}

// A recovery fades away faster than this.
pub const min_recovery_db_per_km = 5.0

// Its fall is followed this far under the floor, since it may hardly show above that.
const depth_db = 1.0

// `sections` may include scraps of the recovery.
pub fn find_recovery(fitter: Fitter, sections: [Section], floor: Floor) -> Recovery? {
  signal = fitter.signal
  dark = try find_dark(signal, floor.level, (try sections.last()).span.to)
  (spike, base_db) = try last_spike(fitter, floor, dark)
  lead = try sections.last_where(section => section.span.from < spike.from)
  if lead.span.to > spike.to or (try find_dark(signal, floor.level, lead.span.to)) < spike.to {
    return none
  }

  // This spares a long fade the tests that follow.
  least_fall = signal.per_sample(min_recovery_db_per_km)
  if signal.top - floor.level < least_fall * F64(dark - spike.to) { return none }

  to = find_dark(signal, floor.level - depth_db, dark) else dark
  knee = find_knee(signal, spike, to) else to
  light = try between(min(knee, spike.to + signal.width), to)

  // Raw noise is flat on the whole, as an offset is, but adds nothing to the light.
  offset = if floor.offset > 2.0 * floor.noise { floor.offset } else { 0.0 }

  // At the knee, half of the light is still the reflection's own.
  settled = min(knee + signal.width / 2, light.from + light.size() / 2)
  (span, line) = try last_steady_part(fitter, offset, try between(settled, to))
  recovery = Recovery { spike, base_db, span, line, is_see_through: false }
  is_recovery = -line.slope > least_fall
    and not has_joint(fitter, floor, light)
    and (is_clipped(signal, signal.window(spike.from, spike.to), :sure)
      or recovery.share(signal, knee) < Afterglow.sure.max_share)
  if not is_recovery { return none }
  tail_fall = least_tail_fall(fitter, sections, floor.level)
  Recovery {
    ..recovery,
    is_see_through: is_fast(signal, tail_fall) and is_surely_gentler(line, tail_fall),
  }
}

// Fiber that ends under a recovery makes a bulge in it, unless it's this much dimmer, or ends
// within this many pulses of where it isn't.
const blinding_db = 4.5
const blind_pulses = 2

// Returns the last sample where this could be hiding more fiber, whose level is given.
pub fn Recovery.last_blind(self, signal: Signal, fiber_db: F64) -> Size {
  fiber = Line { ..@line, level: fiber_db, slope: 0.0 }
  bright = last_bright(signal, fiber, @spike.from, @span.to)
  if not @is_see_through { return bright }
  blinded =
    signal.window(@spike.to, bright).find_last_where(level => level > fiber_db + blinding_db) else 0
  min(bright, @spike.to + blinded + blind_pulses * signal.width)
}

// A fall from `start` may lead through joints or steep fiber to the reflection. This then returns
// the last sample where that may begin. A clipped spike may be two, with the cut's the second.
pub fn Recovery.late_edge(self, signal: Signal, start: F64) -> Size? {
  excess = (F64(@spike.size()) - signal.pulse).to_int_clamped(0, signal.width)
  at = Size.of(@spike.from + excess) else panic("it's inside the trace")
  if F64(at) - start > F64(signal.width) / 4.0 { at } else { none }
}

// A trace offers thousands of places for noise to try its luck.
const deviations = 6.0

// However its samples share it, the receiver's noise never moves a mean by this much power.
fn max_noise(floor: Floor) -> F64 { 2.0 * to_power(floor.level) }

// Returns the last place before `dark` where the trace surely rises, and the level that it rises
// from.
fn last_spike(fitter: Fitter, floor: Floor, dark: Size) -> (Span, F64)? {
  signal = fitter.signal

  // Half a pulse fits on a spike's top, wherever the samples fall.
  count = (signal.pulse / 2.0).to_int_clamped(1, signal.width)
  var peak = dark, top_db = -F64.infinity()
  for at in reverse 0..dark {
    level = signal.mean(at, at + count)
    if level > top_db { (peak, top_db) = (at, level) }
    if top_db - level <= min_height_db { continue }
    variance = (fitter.variance_at(F64(at)) + fitter.variance_at(F64(peak))) / F64(count)
    if top_db - level <= deviations * variance.sqrt() { continue }
    if to_power(top_db) - to_power(level) <= max_noise(floor) { continue }

    var base_db = level
    for from in max(at - 2 * signal.width, 0)..at {
      base_db = min(base_db, signal.mean(from, from + count))
    }

    half_db = to_level((to_power(base_db) + to_power(top_db)) / 2.0)
    middle = peak + count / 2
    front = try signal.window(0, middle).find_last_where(db => db < half_db)
    length = try signal.window(middle, dark).find_where(db => db < half_db)
    return (try between(front + 1, middle + length), base_db)
  }

  none
}

// Returns where the fall from a spike slows to half of its speed. What comes before that is still
// the reflection's own light, which the receiver's tail draws out.
fn find_knee(signal: Signal, spike: Span, dark: Size) -> Size? {
  count = signal.width / 4
  var fastest = 0.0
  for at in spike.to..dark {
    fall = signal.mean(at - count, at) - signal.mean(at, at + count)
    if fall < fastest / 2.0 { return at }
    fastest = max(fastest, fall)
  }

  none
}

// A fall that levels off by less than this share of its slope is steady.
const max_slope_change = 0.03

// Leaves out the start of a fall, until the rest is no steeper than its own second half.
fn last_steady_part(fitter: Fitter, offset: F64, light: Span) -> (Span, Line)? {
  var span = light
  while span.size() >= max(fitter.signal.width / 2, 4) {
    decreases span.to - span.from

    line = line_without_offset(fitter, offset, span)
    late = line_without_offset(fitter, offset, try between(span.from + span.size() / 2, span.to))
    margin = max(3.0 * late.slope_variance.sqrt(), -max_slope_change * line.slope)
    if late.slope - line.slope <= margin { return (span, line) }
    span = try between(span.from + span.size() / 4, span.to)
  }

  none
}

// An offset would flatten the last of a fall.
pub fn line_without_offset(fitter: Fitter, offset: F64, span: Span) -> Line {
  var points = Moments {}
  for i, level in fitter.signal.window(span.from, span.to) {
    (x, power) = (F64(span.from) + F64(i), to_power(level))
    if power <= offset { continue }
    points.add(x, to_level(power - offset), (1.0 - offset / power).powi(2) / fitter.variance_at(x))
  }

  points.line()
}

// A step of twice this bulges by as much.
const min_bulge_db = 0.02

// The glass's own noise never makes a larger one than this.
const max_glass_bulge_db = 0.1

// A recovery only ever levels off, but a joint or an end in the light makes a bulge.
fn has_joint(fitter: Fitter, floor: Floor, light: Span) -> Bool {
  width = fitter.signal.width

  // Noise under the floor is lopsided in dB, so the means are of powers. An end may be just there.
  var sums: List<F64> = [0.0]
  for level in fitter.signal.window(light.from, light.to + width) {
    sums.push(sums[sums.size - 1] + to_power(level))
  }

  ripples = bulges(fitter, floor, light.from, sums, width)
  var count = width / 2
  while count <= sums.size / 3 {
    decreases sums.size - count

    for bulge in bulges(fitter, floor, light.from, sums, count) {
      if bulge.db <= min_bulge_db or bulge.size <= deviations { continue }

      // A curve in bright light passes for roughness, and mustn't hide what no noise could make.
      if bulge.db > max_glass_bulge_db and bulge.power > max_noise(floor) { return true }
      if bulge.size > deviations * (roughness(ripples, bulge.at, width) else 1.0) { return true }
    }

    count += max(count / 2, 1)
  }

  false
}

// How far a window is above the chord between its two neighbors, in dB, in power and in deviations
// of the trace's noise.
data Bulge { at: Size, db: F64, power: F64, size: F64 }

// One joint disturbs too little of this many pulses to pass for their noise.
const roughness_pulses = 12

// A trace's noise is measured mostly on its fiber, which may be far brighter than a recovery. So
// this returns how many times as rough the light around a sample is, if there's enough of it to
// tell.
fn roughness(ripples: [Bulge], at: Size, width: Size) -> F64? {
  from = ripples.partition_point(ripple => ripple.at < at - roughness_pulses * width)
  to = ripples.partition_point(ripple => ripple.at <= at + roughness_pulses * width)
  if (try ripples.last()).at - ripples[0].at < roughness_pulses * width { return none }
  stats.spread(ripples[from..max(to, from)].map(ripple => ripple.size), 0.0)
}

// A mean that's further than this under the floor is only noise.
const noise_depth_db = 3.0

// Returns the bulges of windows of `count` samples. Item i of `sums` is the power of the first i
// from `start` on.
fn bulges(fitter: Fitter, floor: Floor, start: Size, sums: [F64], count: Size) -> List<Bulge> {
  var found = List<Bulge>()
  for at in 0..sums.size - 3 * count by max(count / 4, 1) {
    (a, va) = mean_level(fitter, floor, start, sums, count, at)
    (b, vb) = mean_level(fitter, floor, start, sums, count, at + count)
    (c, vc) = mean_level(fitter, floor, start, sums, count, at + 2 * count)
    db = b - (a + c) / 2.0
    size = db / ((vb + (va + vc) / 4.0) / F64(count)).sqrt()
    found.push(Bulge { at: at + 3 * count / 2, db, power: to_power(b) - to_power(b - db), size })
  }

  found
}

// Returns the level of one such window, and the variance of a sample in it.
fn mean_level(
  fitter: Fitter,
  floor: Floor,
  start: Size,
  sums: [F64],
  count: Size,
  from: Size,
) -> (F64, F64) {
  proved require from + count < sums.size

  level = to_level((sums[from + count] - sums[from]) / F64(count))
  (max(level, floor.level - noise_depth_db), fitter.variance_at(F64(start) + F64(from + count / 2)))
}

// Returns how much light there is behind the reflection, for each part of its own.
fn Recovery.share(self, signal: Signal, knee: Size) -> F64 {
  // The backscatter under an end's spike goes during the pulse, so it counts for half.
  base = to_power(@base_db)
  spike = signal.window(@spike.from - signal.width / 2, knee)
  reflected = spike.sum(level => max(to_power(level) - base, 0.0)) + base * signal.pulse / 2.0

  // The spike hides the first of that light, and the floor the last, so its line has to give those.
  lost_in_pulse = 1.0 - to_power(@line.slope * signal.pulse)
  by_line = to_power(@line.at(F64(@spike.from) + signal.pulse)) * signal.pulse / lost_in_pulse
  shown = signal.window(knee, @span.to).sum(to_power)
  max(by_line, shown) / reflected
}
