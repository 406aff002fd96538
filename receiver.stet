// Tells the fiber's light from the receiver's own.
//
// A receiver goes on showing light after the fiber's has gone, and that falls as steadily as fiber
// does. There are three words for it, which mean the same in every file:
// - The receiver's *tail* draws out every fall in the light. It's usually over within a pulse.
// - An *afterglow* is a small share of the light that it lets out far more slowly, perhaps over
//   many km. That shows behind a strong reflection or a heavy loss.
// - A *recovery* is a fade behind a reflection that a fixed rule takes to be surely an afterglow.
//
// The last light in a trace is judged in this order:
// 1. If it's a recovery, the light is lost at its reflection. recovery.stet has that rule.
// 2. If it's steep, it's still fiber if it `begins_as_fiber`, and is surely gentler than
//    `least_tail_fall`. steep.stet finds such stretches.
// 3. If it may be either, `find_doubtful_fade` gives it up, and the trace is out of range.
// 4. The cable's other trace then has its say, in witness.stet.

import ./ending { cliff_db, find_dark, goes_suddenly, has_blinding_spike, min_sudden_drop_db }
import ./extent { min_floor_drop_db }
import ./line { Line }
import ./sections { Fitter, Section, between }
import ./shape { min_height_db, significance }
import ./trace { Signal, share_per_db, to_level, to_power }

// A tail is taken to fall at least this share as fast as the receiver has been seen to.
const min_tail_share = 0.7

// Returns how fast the receiver's tail falls at the least, in dB per sample. It's 0 if the trace
// shows nothing of that. A trace never falls faster than its tail does, so its fastest fall shows
// this.
pub fn least_tail_fall(fitter: Fitter, sections: [Section], floor: F64) -> F64 {
  min_tail_share * max(fastest_fall(fitter, floor), fall_after_launch(fitter, sections) else 0.0)
}

// A receiver whose tail loses less than this in a pulse is slow.
const min_fast_db = 2.5

pub fn is_fast(signal: Signal, tail_fall: F64) -> Bool { tail_fall * signal.pulse >= min_fast_db }

pub fn is_surely_gentler(line: Line, fall: F64) -> Bool {
  -line.slope + 4.0 * line.slope_variance.sqrt() < fall
}

// Noise near the floor is lopsided, and may fall further than its size suggests.
const clear_db = 2.0

// Short windows show a fast fall, and long ones a slow fall in the noise. It takes six deviations,
// since a trace offers thousands of places for noise to try its luck.
fn fastest_fall(fitter: Fitter, floor: F64) -> F64 {
  signal = fitter.signal
  var fastest = 0.0
  for count in [max(signal.width / 16, 1), signal.width / 4, signal.width] {
    for at in count..signal.size() - count by max(count / 2, 1) {
      error = (2.0 * fitter.variance_at(F64(at + count)) / F64(count)).sqrt()
      fall = (signal.mean(at - count, at) - signal.mean(at, at + count) - 6.0 * error) / F64(count)
      if fall > fastest and signal.window(at, at + count).all(level => level > floor + clear_db) {
        fastest = fall
      }
    }
  }

  fastest
}

// A long pulse's spike at the launch is too low to fall fast. What it has above the backscatter
// still dies away as a tail does, so this times that from 80% to 20%. If it takes longer than a
// pulse, the first section may be part of it.
fn fall_after_launch(fitter: Fitter, sections: [Section]) -> F64? {
  first = try sections.first()
  if first.span.size() < 4 * fitter.signal.width { return none }
  spike = fitter.signal.window(0, first.span.from + 1)
  shares = List.filled_by(spike.size, i => to_power(spike[i] - first.line.at(F64(i))) - 1.0)
  peak = try shares.max()
  noise = share_per_db * fitter.variance_at(F64(first.span.from)).sqrt()
  if peak < max(0.1, 15.0 * noise) { return none }
  high = try shares.find_last_where(share => share >= 0.8 * peak)
  count = F64(try shares[high..].find_where(share => share <= 0.2 * peak))
  if count > fitter.signal.pulse { none } else { to_level(4.0) / count }
}

// What begins further than these above or below the fiber before it is the receiver's light.
const max_step_up_db = 0.5
const max_step_down_db = 10.0

// Tests whether a steep stretch could go on from fiber that's `drop_db` above its start.
pub fn begins_as_fiber(drop_db: F64) -> Bool { -max_step_up_db < drop_db < max_step_down_db }

// An afterglow holds less than some share of its spike's light, unless the spike was clipped, and
// so may have held any amount. A wrong `possible` only gives up some fiber, but a wrong `sure` can
// call a sound cable broken. So `possible` allows all that any receiver might do. `sure` takes a
// tenth of that, and two clipped samples, since one sample is always the highest.
pub table Afterglow | max_share: F64 | min_clipped_samples: Int {
  possible          | 0.1            | 0
  sure              | 0.01           | 2
}

// Tests whether a spike stays at the trace's highest level for its whole pulse, or near that for
// longer.
pub fn is_clipped(signal: Signal, spike: [F64], afterglow: Afterglow) -> Bool {
  least = max(signal.pulse.floor(), F64(afterglow.min_clipped_samples))
  F64(spike.count(level => level == signal.top)) >= least
    or F64(spike.count(level => level >= signal.top - min_height_db)) > signal.pulse.ceil()
}

// Tests whether a heavy loss or a strong reflection leads to `sections[index]`, so that all from
// there on may be an afterglow.
fn may_be_afterglow(signal: Signal, sections: [Section], index: Size) -> Bool {
  require 0 < index < sections.size

  (near, from) = (sections[index - 1], sections[index].span.from)
  if near.line.at(F64(from)) - sections[index].line.at(F64(from)) >= cliff_db { return true }
  if not has_blinding_spike(signal, near, from) { return false }

  spike = signal.window(near.span.to, from)
  behind = signal.window(from, sections[sections.size - 1].span.to)
  is_clipped(signal, spike, :possible)
    or behind.sum(to_power) < Afterglow.possible.max_share * spike.sum(to_power)
}

// An afterglow or a slow tail behind the end looks just like damaged fiber behind a connector, so
// neither is an end, and neither is surely fiber. This returns the index of the first section of
// such a fade.
pub fn find_doubtful_fade(fitter: Fitter, sections: [Section], floor: F64) -> Size? {
  claim if result is some(index) { 0 < index < sections.size }

  // The receiver's light fades away. What goes suddenly was fiber.
  last = try sections.last()
  if goes_suddenly(fitter.signal, last, floor) { return none }

  // A short section's line is drawn toward the usual slope, which the receiver's light lacks.
  lines = sections.map(section => fitter.own_line_over(section.span.from, section.span.to))
  gentlest = max(try lines.map(most_fall).min(), fitter.signal.per_sample(best_db_per_km))
  steep = min_steepness * gentlest
  var found: Size? = none, is_surely_steep = false, steady = 0.0
  for i in reverse 1..sections.size {
    if most_fall(lines[i]) < steep { break }
    is_surely_steep =
      is_surely_steep or (-lines[i].slope > steep and least_fall(lines[i]) > gentlest)
    (near, far) = (sections[i - 1], sections[i])
    x = F64(far.span.from)
    is_heavy = near.line.at(x) - far.line.at(x) >= cliff_db
    reflects = has_blinding_spike(fitter.signal, near, far.span.from)

    // Dim or steep light leaves only scraps, which are too short and noisy to show their slope.
    steady += F64(far.span.size())
    unsteady = F64(last.span.to) - F64(near.span.to) - steady
    is_scraps = is_heavy and reflects and steady < max(unsteady, 8.0 * F64(fitter.signal.width))

    // With less of a fall, the last row would be a plain fade, and the event would have none.
    stop = F64(last.span.to)
    has_fallen = near.line.at(stop) - last.line.at(stop) >= min_sudden_drop_db

    // It may be an afterglow, or the tail of a receiver that's slow altogether.
    may_be_receiver = is_surely_steep
      and (is_heavy or reflects)
      and (may_be_afterglow(fitter.signal, sections, i)
        or not is_surely_gentler(lines[i], least_tail_fall(fitter, sections, floor)))
    if has_fallen and (is_scraps or may_be_receiver) { found = i }

    // The receiver's light has no joints.
    step = lines[i - 1].at(x) - lines[i].at(x)
    error = (lines[i - 1].variance_at(x) + lines[i].variance_at(x)).sqrt()
    if reflects or step.abs() >= max(min_floor_drop_db, significance * error) { break }
    if sags(lines[i - 1], lines[i]) { break }
  }

  found
}

// Returns what a trace shows from `x` on that's surely fiber, and not the receiver's light behind
// an end between `start` and there. The fiber that leads to `start` falls by at most
// `most_fiber_fall` a sample.
pub fn fiber_beyond(
  fitter: Fitter,
  sections: [Section],
  floor: F64,
  start: F64,
  x: F64,
  most_fiber_fall: F64,
) -> List<Section> {
  signal = fitter.signal
  from = x.ceil().to_int_clamped(0, signal.size())
  parts = sections.filter_map(section => {
    span = try between(max(section.span.from, from), section.span.to)
    if span.size() < 3 { return none }
    Section { ..section, span, line: fitter.own_line_over(span.from, span.to) }
  })

  (some(first), some(last)) = (parts.first(), parts.last()) else return []

  // The receiver's light has no joints.
  for i in 1..parts.size {
    (near, far) = (parts[i - 1], parts[i])
    if sags(near.line, far.line) or has_blinding_spike(signal, near, far.span.from) { return parts }
  }

  lead = sections.last_where(section => F64(section.span.from + signal.width) < start) else first
  stop = F64(last.span.to)
  has_faded = find_dark(signal, floor, last.span.to) is not none
    or lead.line.at(stop) - last.line.at(stop) >= min_sudden_drop_db

  // The speed of a receiver's tail says nothing of its afterglow.
  has_risen = first.line.at(x) - lead.line.at(x) >= cliff_db
  var tail_fall = if has_risen { 0.0 } else { least_tail_fall(fitter, sections, floor) }
  for i in 1..sections.size {
    is_next = start <= F64(sections[i].span.from) <= F64(first.span.from)
    if is_next and has_faded and may_be_afterglow(signal, sections, i) { tail_fall = 0.0 }
  }

  receiver_fall = max(min_steepness * min(-lead.line.slope, most_fiber_fall), tail_fall)
  parts.filter(part => is_surely_gentler(part.line, receiver_fall))
}

// The receiver's light is this many times as steep as the gentlest fiber in its trace.
const min_steepness = 2.0
const best_db_per_km = 0.14

// The receiver's light only ever levels off, so it never lies below the line of its earlier part.
fn sags(near: Line, far: Line) -> Bool {
  error = (near.variance_at(far.center) + far.level_variance).sqrt()
  near.at(far.center) - far.level >= max(min_sag_db, significance * error)
}

const min_sag_db = 0.04

fn least_fall(line: Line) -> F64 { -line.slope - 3.0 * line.slope_variance.sqrt() }

fn most_fall(line: Line) -> F64 { -line.slope + 3.0 * line.slope_variance.sqrt() }
