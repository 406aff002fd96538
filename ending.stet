// Decides whether the fiber ends after its last section, or the trace just runs out of range.
//
// A fade must never pass for an end, so an end needs three things: the backscatter is well above
// the floor, it goes abruptly, and nothing is left of it. Which of the light is backscatter has
// already been settled, by extent.stet and receiver.stet.

import ./extent { Extent }
import ./line { Line }
import ./recovery { Recovery }
import ./sections { Section }
import ./shape { Shape }
import ./stats
import ./trace { Signal, to_mdb_or_fail, to_power }

// An end is a fall of at least this much before the floor hides the trace. The floor is itself some
// dB above the noise, so that's far more than a joint or a two-way splitter loses.
pub const min_end_drop_mdb = 5000

// A sudden fall of this much is worth reporting, even if it's too little to be called an end.
pub const min_sudden_drop_db = 2.0

// Light that's still just above the floor may dip under it, so a fall is only known this well.
pub const drop_error_mdb = 500

// A sudden loss of light after the last section. Its places count samples.
pub data Edge {
  // How far the trace falls in all, and how much of that is lost at the edge itself.
  drop_db: F64,
  own_drop_db: F64,
  // The last place where the light could be hiding more fiber.
  bright: Size,
  // Where the light goes, if the fall leads through joints or steep fiber first.
  late: Size?,
  // The line of any recovery, which goes on under the floor.
  recovery: Line? = none,
}

// Returns none if the trace only fades. `shape` is that of the fall from `last` to `dark`.
pub fn find_edge(signal: Signal, extent: Extent, last: Section, shape: Shape, dark: Size) -> Edge? {
  edge = match extent.remainder {
    :recovery(recovery) => edge_at_reflection(signal, extent, last, shape.start, recovery)
    else => try find_abrupt_edge(signal, extent, last, shape, dark)
  }

  if edge.drop_db >= min_sudden_drop_db { edge } else { none }
}

// The light is lost at a recovery's reflection, however slowly the trace falls from there.
fn edge_at_reflection(
  signal: Signal,
  extent: Extent,
  last: Section,
  start: F64,
  recovery: Recovery,
) -> Edge {
  top_db = last.line.at(start)
  late = recovery.late_edge(signal, start)
  Edge {
    drop_db: extent.drop_from(top_db),
    // What's lost on the way to the reflection isn't lost at it.
    own_drop_db: extent.drop_from(
      if late is none { top_db } else { min(top_db, recovery.base_db) }
    ),
    bright: recovery.last_blind(signal, top_db),
    late,
    recovery: recovery.line,
  }
}

fn find_abrupt_edge(
  signal: Signal,
  extent: Extent,
  last: Section,
  shape: Shape,
  dark: Size,
) -> Edge? {
  bright = last_bright(signal, last.line, last.span.to, dark)
  late = find_late_edge(signal, extent.dark_db(), last.line, shape.start, dark)
  is_abrupt = late is not none
    or has_cliff(signal, extent.dark_db(), last.line, bright)
    or (shape.height_db is some(height) and height >= min_blinding_height_db)
  if not is_abrupt { return none }

  // Steep fiber would have lost much more by the time that a spike is over.
  is_spiked =
    signal.window(last.span.to, dark).any(db => db > last.line.at(F64(last.span.to)) + 0.5)
  top = if last.is_steep and is_spiked { shape.start } else { F64(bright) }
  drop_db = extent.drop_from(last.line.at(top))
  Edge { drop_db, own_drop_db: drop_db, bright, late }
}

// An edge that's no end is a heavy loss, and the fiber may go on beyond it. `slope` is the fiber's.
pub fn Edge.is_end(self, signal: Signal, extent: Extent, dark: Size, slope: F64) -> Bool {
  not extent.is_given_up()
    and to_mdb_or_fail(@own_drop_db) >= min_end_drop_mdb
    and stays_dark(signal, extent.dark_db(), dark, slope, @recovery)
}

// Returns where the edge's dead zone ends.
pub fn Edge.clear_at(self, signal: Signal, extent: Extent) -> F64 {
  clear = max(F64(@bright), @late.map(at => F64(at) + signal.pulse / 2.0) else 0.0)

  // A dead zone that took in all of a bright fade would take in the baseline's end too.
  if extent.remainder is :doubtful_fade(from, _) { min(clear, F64(from)) } else { clear }
}

// Returns how far beyond `start` the light may really go.
pub fn Edge.error(self, signal: Signal, last: Section, start: F64) -> F64 {
  match @late {
    some(at) => F64(at) + signal.pulse / 4.0 - start
    // Where steep fiber stops is harder to see, so that may be a whole pulse off.
    none => if last.is_steep { signal.pulse } else { 0.0 }
  }
}

pub fn goes_suddenly(signal: Signal, last: Section, floor: F64) -> Bool {
  dark = find_dark(signal, floor, last.span.to) else return false
  bright = last_bright(signal, last.line, last.span.to, dark)
  has_blinding_spike(signal, last, dark)
    or (last.line.at(F64(bright)) - floor >= cliff_db
      and has_cliff(signal, floor, last.line, bright))
}

pub fn has_blinding_spike(signal: Signal, before: Section, to: Size) -> Bool {
  base = before.line.at(F64(before.span.to))
  signal.window(before.span.to, to).any(level => level - base >= min_blinding_height_db)
}

// Returns the first sample from `from` on where the trace has reached the floor.
pub fn find_dark(signal: Signal, floor: F64, from: Size) -> Size? {
  for at in from..signal.size() {
    if signal.level_around(at) <= floor { return at }
  }

  none
}

// A reflection this high may have a tail that hides how abruptly the backscatter went.
pub const min_blinding_height_db = 3.0

// Tests whether the trace is far below the backscatter, or dark, soon after it was last bright.
// Damaged fiber may fade steeply, but not like that.
pub fn has_cliff(signal: Signal, floor: F64, backscatter: Line, bright: Size) -> Bool {
  after = signal.mean(bright + signal.width, bright + 2 * signal.width)
  after <= max(backscatter.at(F64(bright)) - cliff_db, floor)
}

const half_power_db = 1.5
pub const cliff_db = 3.0 * half_power_db

// Returns where the trace last has half of the backscatter's power. Until then, a reflection and
// its tail could be hiding more fiber.
pub fn last_bright(signal: Signal, backscatter: Line, from: Size, to: Size) -> Size {
  for at in reverse from..to {
    if signal.level_around(at) > backscatter.at(F64(at)) - half_power_db { return at }
  }

  from
}

// A cut's own ramp or spike is over within this many pulses.
const max_edge_pulses = 1.25

// A fall from `start` may lead through joints or steep fiber before the light goes. If it then goes
// like an end, this returns the sample where the trace turns down, which may be a pulse late.
fn find_late_edge(signal: Signal, floor: F64, before: Line, start: F64, dark: Size) -> Size? {
  from = start.to_int_clamped(0, dark)
  lit = signal.window(from, dark)
  last = try lit.find_last_where(level => level > floor)

  // The turn is the highest point above the chord. A floor that's a blank is too deep to aim at.
  slope = (max(floor, lit[last] - cliff_db) - before.at(start)) / F64(last + 1)
  count = signal.width / 4
  var edge = from, best = -F64.infinity()
  for at in from..=from + last {
    height = signal.mean(at - count + 1, at + 1) - slope * F64(at)
    if height > best { (edge, best) = (at, height) }
  }

  if F64(edge) - start <= max_edge_pulses * F64(signal.width) { return none }

  // The least level on the way there passes over any spikes. A cliff on the way was the edge.
  var level = before.at(start)
  for at in from..edge - signal.width {
    level = min(level, signal.level_around(at))
    if min(before.at(start), signal.level_around(max(at - signal.width, 0))) - level >= cliff_db {
      return none
    }
  }

  left = Line { ..before, level, slope: 0.0 }
  is_end = 1000.0 * (level - floor) >= F64(min_end_drop_mdb)
    and has_cliff(signal, floor, left, last_bright(signal, left, from, dark))
  if is_end { edge } else { none }
}

// Tests that there's only noise from `dark` on, and the last of any recovery that follows this
// line. Backscatter that's too weak to fit a line to still shows, by being brighter near there than
// at the far end of the trace.
fn stays_dark(signal: Signal, floor: F64, dark: Size, slope: F64, recovery: Line?) -> Bool {
  width = signal.width
  from = dark + width
  cells = (signal.size() - from) / width

  // What's near is as long as the fiber takes to lose 1 dB.
  count = min(cells / 2, (1.0 / (slope.abs() * F64(width))).to_int_clamped(8, 1 << 48))
  if count < 1 { return false }
  near = mean_powers(signal, from, count, recovery)
  far_count = max(count, cells / 3)
  far = mean_powers(signal, signal.size() - far_count * width, far_count, recovery)

  // Medians pass over the last of a tail, and over a reflection's echoes.
  noise = stats.median(far) else panic("there's a cell")
  brightness = stats.median(near) else panic("there's a cell")

  // Noise that's cut off at zero is lopsided, so its spread is measured upward.
  spread = (stats.percentile(far, 84) else panic("there's a cell")) - noise

  // A few cells can't show their own spread, and a clamped floor has none, but the floor's height
  // also says how large the noise is.
  error = max(1.8 * spread, 0.15 * to_power(floor)) / F64(count).sqrt()
  brightness - noise <= max(5.0 * error, 0.03 * to_power(floor))
}

fn mean_powers(signal: Signal, from: Int, count: Size, recovery: Line?) -> List<F64> {
  cells = signal.window(from, signal.size()).chunks(signal.width)
  var means = List<F64>()
  for cell in cells {
    if means.size == count { break }
    x = F64(from) + (F64(means.size) + 0.5) * F64(signal.width)
    recovering = recovery.map(line => to_power(line.at(x))) else 0.0
    means.push(cell.sum(to_power) / F64(cell.size) - recovering)
  }

  means
}
