// Works out what lies in the gap between two sections.
//
// One splice is a straight ramp in power, a pulse long. One reflection is a block a pulse long,
// followed by a tail that levels off. Anything else is more than one event.

import ./event { Kind }
import ./floor { Span }
import ./line { Line }
import ./noise { Noise }
import ./trace { Signal, share_per_db, to_level, to_power }

// Its start counts samples, and its height is a spike's dB above the backscatter.
pub data Shape { kind: Kind, start: F64, height_db: F64? }

// Something is real if it's this many deviations above the noise.
pub const significance = 5.0

pub const min_height_db = 0.1

// A receiver rounds off a ramp's corners by up to this share of the step.
const ramp_tolerance = 0.08

// A tail may stray from leveling off by this share of its power.
const tail_tolerance = 0.05

pub data Gap {
  signal: read Signal,
  noise: Noise,
  span: Span,
  // The noise may have put the gap off the mark, so a ramp is looked for in all of this.
  search: Span,
  before: Line,
  after: Line,
  min_loss_db: F64,
}

pub fn Gap.shape(self) -> Shape {
  claim not result.kind.is_final()

  if @find_spike() is some((peak, height)) { return @reflection(peak, height) }

  start = @find_ramp()
  if @fits_ramp(start) { return Shape { kind: :splice, start, height_db: none } }
  Shape { kind: :group, start: @departure() else start, height_db: none }
}

// Returns how far noise can move the mean of `count` samples at a level, in dB.
fn Gap.margin(self, level: F64, count: Int) -> F64 {
  significance * @noise.at(level) / F64(count).sqrt()
}

// Returns the middle of the highest spike above both sections, and its height.
fn Gap.find_spike(self) -> (Int, F64)? {
  // Half a pulse fits on a spike's top, wherever the samples fall.
  count = (@signal.pulse / 2.0).to_int_clamped(1, @signal.width)
  var best: (Int, F64)? = none, best_height = min_height_db
  for at in @span.from..@span.to {
    level = @signal.mean(at, at + count)
    height = level - @before.at(F64(at))
    base = max(@before.at(F64(at)), @after.at(F64(at)))
    if height > best_height and level - base > max(min_height_db, @margin(base, count)) {
      (best, best_height) = ((at + count / 2, height), height)
    }
  }

  best
}

fn Gap.reflection(self, peak: Int, height: F64) -> Shape {
  front = @edge(peak, to_level((1.0 + to_power(height)) / 2.0))
  start = min(@departure() else front, front)
  is_single = @is_one_rise(start, front) and @levels_off(front)

  // By the peak, some of the backscatter under the spike has already been lost.
  step = 1.0 - to_power(@after.at(front) - @before.at(front))
  lost = max(step, 0.0) * ((F64(peak) - front) / @signal.pulse).clamp(0.0, 1.0)
  height_db = height + to_level(1.0 + lost * to_power(-height))
  if not is_single { return Shape { kind: :group, start, height_db } }

  // The foot of a rounded pulse shows long before the pulse itself arrives.
  Shape { kind: :reflection, start: max(start, front - F64(@signal.width) / 4.0), height_db }
}

// A pulse with rounded edges takes a while to reach half power, but it climbs all the way. Another
// event just before it would have fallen or leveled off.
fn Gap.is_one_rise(self, start: F64, front: F64) -> Bool {
  length = front - start
  if length <= F64(@signal.width) / 3.0 + 1.0 { return true }
  early = @excess_before(start + 0.5 * length)
  late = @excess_before(start + 0.8 * length)
  length <= 2.0 * F64(@signal.width) and early > 0.0 and late > 1.7 * early
}

// Returns how much the power just before `x` is above the line of the section before.
fn Gap.excess_before(self, x: F64) -> F64 {
  to = x.ceil().to_int_clamped(0, @signal.size())
  to_power(@signal.mean(to - max(@signal.width / 8, 1), to)) - to_power(@before.at(x))
}

// Returns where the trace first surely leaves the line of the section before.
fn Gap.departure(self) -> F64? {
  count = @signal.width / 4
  for at in @span.from..@span.to {
    expected = @before.at(F64(at) + F64(count - 1) / 2.0)
    offset = @signal.mean(at, at + count) - expected
    limit = max(@margin(expected, count), @min_loss_db / 2.0)
    if offset.abs() > limit { return @edge(at + count - 1, (limit / 2.0).copysign(offset)) }
  }

  none
}

// Looks back from a sample for the point since which the trace has mostly been further than
// `offset` from the line of the section before.
fn Gap.edge(self, last: Int, offset: F64) -> F64 {
  var votes = 0.0, best_votes = 0.0, best = last
  for i, level in reverse @signal.window(@span.from, min(last, @signal.size()) + 1) {
    at = @span.from + i
    votes += ((level - @before.at(F64(at))) / offset - 1.0).clamp(-1.0, 1.0)
    if votes > best_votes { (best, best_votes) = (at, votes) }
  }

  // The edge came somewhere between that sample and the one before.
  F64(best) - 0.5
}

// Tests that once a reflection's pulse has passed, the trace never rises or steepens again.
fn Gap.levels_off(self, front: F64) -> Bool {
  count = @signal.width / 4
  var at = (front + @signal.pulse).ceil().to_int_clamped(0, @signal.size()) + count / 2
  while at + 2 * count <= @span.to {
    a = @signal.mean(at, at + count)
    b = @signal.mean(at + count, at + 2 * count)
    c = @signal.mean(at + 2 * count, at + 3 * count)
    is_saturated = @signal.levels.get(at) == @signal.top
    tolerance = tail_tolerance + share_per_db * F64.sqrt(6.0) * @margin(min(b, c), count)
    steepening = (2.0 * to_power(b) - to_power(a) - to_power(c)) / to_power(b)
    if share_per_db * (c - b) > tolerance or (steepening > tolerance and not is_saturated) {
      return false
    }

    at += 1
  }

  true
}

// Returns how far the power at a sample has gone from one line to the other, from 0 to 1.
fn Gap.progress(self, at: Int, level: F64) -> F64 {
  high = to_power(@before.at(F64(at)))
  low = to_power(@after.at(F64(at)))
  if high == low { 0.5 } else { (high - to_power(level)) / (high - low) }
}

// Returns the start of the single ramp that fits best.
fn Gap.find_ramp(self) -> F64 {
  // Its middle is where the trace stops being nearer to the line before.
  var total = 0.0, best_total = 0.0, middle = @search.from
  for i, level in @signal.window(@search.from, @search.to) {
    at = @search.from + i
    side = @before.at(F64(at)) - @after.at(F64(at))
    halfway = to_level((to_power(@before.at(F64(at))) + to_power(@after.at(F64(at)))) / 2.0)
    total += (level - halfway) * side.sign()
    if total > best_total { (middle, best_total) = (at + 1, total) }
  }

  // The area under the ramp then places it to a fraction of a sample.
  width = @signal.width
  from = max(middle - width, @search.from)
  var center = F64(from) - 0.5
  for i, level in @signal.window(from, min(middle + width, @search.to)) {
    center += 1.0 - @progress(from + i, level)
  }

  center.clamp(F64(middle - width / 2), F64(middle + width / 2)) - @signal.pulse / 2.0
}

// A reflection that's too weak to make a spike holds the trace up for a while, and then lets it
// drop. So a ramp may be steeper than a pulse makes it, but not wider.
fn Gap.fits_ramp(self, start: F64) -> Bool {
  count = max(@signal.width / 8, 1)
  slack = max(ramp_tolerance, 0.6 / @signal.pulse)
  for at in @span.from..@span.to {
    x = F64(at) + F64(count - 1) / 2.0
    high = to_power(@before.at(x))
    step = high - to_power(@after.at(x))
    progress = ((x - start) / @signal.pulse).clamp(0.0, 1.0)
    expected = high - step * progress
    by_noise = share_per_db * expected * max(@margin(to_level(expected), count), @min_loss_db)
    miss = to_power(@signal.mean(at, at + count)) - expected
    is_steeper = step > 0.0
      and if progress < 0.5 { miss > 0.0 } else { miss < 0.0 and progress < 1.0 }
    if miss.abs() > by_noise.hypot(slack * step) and not is_steeper { return false }
  }

  true
}
