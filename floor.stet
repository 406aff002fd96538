// Finds the level below which a trace says nothing about the fiber, and the stretches above it.
//
// Instruments show their floor in two ways. Raw noise is rough, and noise that was clamped or that
// sits on an offset is flat. Fiber is neither, so a trace that stops short of its floor keeps all
// of its length.

import ./fitting { ends_in_fiber }
import ./line { Moments }
import ./stats
import ./trace { Signal, share_per_db, to_level, to_power }

// The samples from `from` up to, but not including, `to`.
pub data Span { from: Size, to: Size } where from <= to

pub fn Span.size(self) -> Size { @to - @from }

// Backscatter has to be this many times the noise to be read, or this far above a flat floor.
const min_signal_to_noise = 8.0
pub const flat_margin_db = 2.0

// The best fiber loses 0.14 dB per km.
pub const flat_db_per_km = 0.1

// Instruments round their levels to this, so no level is known better.
pub const precision_db = 0.001

// The noise is one sample's, as a power. It's 0 if a clamp hides it. The offset is the power of a
// flat floor that isn't a clamp, or else 0. It may have been added to every sample. The noise is
// surely weaker than `above_noise_db`. `flat_db` is the level of any flat floor, even a clamp.
pub data Floor { level: F64, noise: F64, offset: F64, above_noise_db: F64, flat_db: F64? = none }

// Returns the floor of a trace that has turned out to be flat at this level.
pub fn Floor.with_offset(self, db: F64) -> Floor {
  level = max(@level, db + flat_margin_db)
  Floor {
    ..self,
    level,
    offset: to_power(db),
    above_noise_db: max(@above_noise_db, level),
    flat_db: db,
  }
}

// A trace's levels can be compared with another's down to `least_db`. The power that may have been
// added to each of its samples is at most `most_offset`.
pub data Trust { least_db: F64, most_offset: F64 }

// Levels are trusted this far above where they can just be read, which is 20 times the noise.
const trust_margin_db = 2.0

// An offset hides less than 0.1 dB of the loss to fiber that's this far above it.
const offset_margin_db = 7.0

// A trace that shows no flat floor is taken to have an offset of at most this many times its noise.
// It seldom has one, so it's trusted further down.
const max_unseen_offset = 60.0
const unseen_margin_db = 3.0

pub fn Floor.trust(self, signal: Signal) -> Trust {
  readable_db = @level + trust_margin_db
  if @flat_db is some(db) {
    return Trust { least_db: max(readable_db, db + offset_margin_db), most_offset: to_power(db) }
  }

  // A trace that's mostly saturated seems to have no noise, but its last pulses still show some.
  last_levels = signal.window(signal.size() - 8 * signal.width, signal.size())
  noise = max(@noise, quiet_noise(last_levels, signal.width / 2))
  last = last_levels.last_items(2 * signal.width)
  most_offset = min(last.sum(to_power) / F64(last.size), max_unseen_offset * noise)
  Trust { least_db: max(readable_db, to_level(most_offset) + unseen_margin_db), most_offset }
}

// Returns the most that an offset may have raised a level by. If it may be nearly all of that
// level, this is 10 dB.
pub fn Trust.hidden_db(self, level_db: F64) -> F64 {
  -to_level(max(1.0 - @most_offset / to_power(level_db), 0.01))
}

pub fn find_floor(signal: Signal) -> Floor {
  past_launch = signal.window(signal.width, signal.size())
  lowest = past_launch.find_min_by(level => level) else panic("a trace covers eight pulses")

  // If the trace reaches the noise, it has done so by its lowest sample, so there's more to go by.
  least = max(signal.size() / 64, max(8 * signal.width, 64))
  size = min(max(least, (past_launch.size - lowest) / 2), signal.size() / 2)
  last_levels = signal.window(signal.size() - size, signal.size())

  is_clamped = is_clamp(past_launch, lowest, last_levels)
  noise = noise_at_end(signal, size, if is_clamped { past_launch[lowest] } else { none })
  level = to_level(min_signal_to_noise * noise)
  above_noise_db = if noise > 0.0 {
    level
  } else {
    weakest_shown(past_launch, lowest) + flat_margin_db
  }

  rough = Floor { level, noise, offset: 0.0, above_noise_db }
  if is_clamped {
    return Floor { ..rough.with_offset(past_launch[lowest]), offset: 0.0 }
  }

  rough.with_offset(flat_level_at_end(signal, noise_db: level) else return rough)
}

// Noise that a clamp hides is below every level that does show. The clamp's own level may be far
// lower still, if it just stands for no light.
fn weakest_shown(levels: [F64], lowest: Size) -> F64 {
  require lowest < levels.size

  levels.filter(level => level > levels[lowest]).min() else levels[lowest]
}

// Tests whether a trace's last pulses surely show its floor. `find_floor` would rather err the
// other way, and takes crowded events there for noise.
pub fn ends_in_floor(signal: Signal) -> Bool {
  past_launch = signal.window(signal.width, signal.size())
  lowest = past_launch.find_min_by(level => level) else panic("a trace covers eight pulses")
  last_levels = past_launch.last_items(16 * signal.width)
  if is_clamp(past_launch, lowest, last_levels) or flat_level_at_end(signal) is not none {
    return true
  }

  to_power(percentile(last_levels, 50))
    <= min_signal_to_noise * quiet_noise(last_levels, signal.width / 2)
}

// Tests whether the trace jumps to its lowest level and mostly stays there. Very quiet fiber can
// repeat a level too, but only creeps down to it.
fn is_clamp(levels: [F64], lowest: Size, last_levels: [F64]) -> Bool {
  require lowest < levels.size

  clamp = levels[lowest]
  has_jumped = lowest == 0 or levels[lowest - 1] - clamp > 5.0 * precision_db
  has_jumped and last_levels.count(level => level == clamp) > last_levels.size / 3
}

// A reflection and its tail can stand out of the noise for nearly this long, with no backscatter.
const min_lit_pulses = 6

// Returns the stretches where backscatter keeps the trace above the floor, in order.
pub fn lit_spans(signal: Signal, floor: Floor) -> List<Span> {
  var spans = List<Span>(), from = 0
  for i in 0..=signal.size() {
    if i < signal.size() and signal.level_around(i) > floor.level { continue }
    if i - from >= min_lit_pulses * signal.width { spans.push(Span { from, to: i }) }
    from = i + 1
  }

  spans
}

// The receiver adds the same noise everywhere, so the last `size` samples give a limit on it even
// if there's still fiber there. Joints that crowd them would pass for noise, but then the stretch
// before them gives a far lower limit.
fn noise_at_end(signal: Signal, size: Size, clamp: F64?) -> F64 {
  from = signal.size() - size
  last_levels = signal.window(from, signal.size())

  // A clamp can flatten half of the bends. 80% of normal values are within 1.28 deviations.
  (percent, deviations) = if clamp is none { (50, 0.6745) } else { (80, 1.28) }
  noise = percentile(bends_in(last_levels, signal.width / 2), percent) / deviations

  // A stretch that has reached the clamp is quieter than the receiver.
  before = signal.window(from - 4 * min(size, 32 * signal.width), from)
  if clamp is some(level) and before.count(shown => shown == level) > before.size / 8 {
    return noise
  }

  rounding = precision_db * share_per_db * to_power(percentile(before, 50))
  earlier = max(percentile(bends_in(before, signal.width / 2), 50) / 0.6745, rounding)

  // Unlike joints, raw noise is rough at nearly every sample.
  if noise > 2.0 * earlier and quiet_noise(last_levels, 1) <= noise / 3.0 { earlier } else { noise }
}

// Events leave some of the bends small. 15% of normal values are within 0.189 deviations.
fn quiet_noise(levels: [F64], lag: Size) -> F64 { percentile(bends_in(levels, lag), 15) / 0.189 }

fn percentile(values: [F64], percent: Int) -> F64 {
  proved require 0 <= percent < 100

  stats.percentile(values, percent) else panic("a trace covers eight pulses")
}

fn bends_in(levels: [F64], lag: Size) -> List<F64> {
  powers = levels.map(to_power)
  var bends = List<F64>()
  for i in 0..powers.size - 2 * lag {
    bends.push(stats.bend(powers[i], powers[i + lag], powers[i + 2 * lag]).abs())
  }

  bends
}

// Returns the level at the end of the trace, if it's surely too flat to be fiber. It looks further
// and further back until the slope is clear. No fiber is looked for below `noise_db`.
fn flat_level_at_end(signal: Signal, noise_db: F64 = -F64.infinity()) -> F64? {
  limit = signal.per_sample(flat_db_per_km) * F64(signal.width)
  var cells = List<F64>(), count = 8
  while count <= signal.size() / signal.width {
    for k in cells.size..count {
      to = signal.size() - k * signal.width
      cells.push(try stats.median(signal.window(to - signal.width, to)))
    }

    (slope, error) = trend(cells)
    if slope.abs() + 4.0 * error < limit {
      level = try stats.median(cells)
      is_fiber = level > noise_db and ends_in_fiber(signal, level, count * signal.width)
      return if is_fiber { none } else { level }
    }

    // A few noisy cells can line up by chance, so it takes more of them to rule a floor out.
    if count >= 32 and slope.abs() - 6.0 * error > limit / 2.0 { return none }
    count += count / 4
  }

  none
}

// Returns the slope of evenly spaced levels, and its standard error.
fn trend(levels: [F64]) -> (F64, F64) {
  var points = Moments {}
  for i, level in levels { points.add(F64(i), level, 1.0) }
  fit = points.line()

  var squares = 0.0
  for i, level in levels { squares += (level - fit.at(F64(i))).powi(2) }
  variance = max(squares / F64(levels.size - 2), precision_db.powi(2))
  (fit.slope, (variance * fit.slope_variance).sqrt())
}
