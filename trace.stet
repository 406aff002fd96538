// Checks a trace as it comes in, and puts it in the form that the analysis reads.

import ./event { Millidecibels, Millimeters, to_mdb }

// What an instrument recorded. Sample 0 is at the instrument's own connector.
pub data Trace {
  // The returning light in one-way dB, which is 5 log10 of its power, from any reference. A level
  // is at most 200, and one below -200, such as -INFINITY, counts as -200. Pass only what was
  // recorded, since padding that follows good fiber looks like a cut.
  levels_db: [F64],
  // The time from one sample to the next. A whole trace lasts at most a second.
  sample_interval_ns: F64,
  pulse_width_ns: F64,
  // The fiber's group index, from 1 to 4. It's about 1.468 for ordinary fiber. All distances go by
  // the later trace's, including the baseline's.
  group_index: F64,
  // The length of the launch cord between the instrument and the cable, or 0 if there's none.
  // Distances count from its far end.
  cord_mm: Int = 0,
}

// Why a trace can't be read.
pub type Flaw =
  | bad_sample_interval
  | bad_pulse_width
  | bad_group_index
  // The trace covers less than 8 pulse widths, or has fewer than 32 samples.
  | too_short
  // The sample at this index is NaN, or is above 200 dB.
  | bad_level(Size)
  // The levels are so wild that a measurement came to over a million dB.
  | not_a_fiber
  // The cord's length is negative, or reaches the trace's last sample.
  | bad_cord

// An event can't do without its figures, so a trace is refused if one is out of range.
pub fn to_mdb_or_fail(db: F64) -> Millidecibels { to_mdb(db) else fail Flaw.not_a_fiber }

// Light covers this many millimeters of vacuum in a nanosecond.
const light_speed = 299.792458

// The powers of these levels, and their squares, are far from overflowing.
const max_level_db = 200.0

// No fiber is a second long, and no instrument samples every picosecond.
const max_duration_ns = 1e9
const min_interval_ns = 1e-3

// However short the pulse is, it takes this many samples to tell an event's shape.
const min_width = 4

pub type Width = Int where min_width <= it <= 1 << 48

pub fn is_group_index(index: F64) -> Bool { 1.0 <= index <= 4.0 }

// The light goes out and comes back, so it only gets half as far in a sample's time.
pub fn Trace.mm_per_sample(self) -> F64 { @sample_interval_ns * light_speed / @group_index / 2.0 }

// A trace that has been checked. Its positions count samples.
pub type Signal {
  pub readonly levels: List<F64>,
  // Item i is the sum of the first i levels.
  sums: List<F64>,
  // The highest level, which is where the receiver saturates if it ever does.
  pub readonly top: F64,
  pub readonly mm_per_sample: F64,
  pub readonly pulse_width_ns: F64,
  // The pulse's exact length in samples, and the whole number of samples that can be resolved.
  pub readonly pulse: F64,
  pub readonly width: Width,
  // The length of that many samples. Distances are whole millimeters, so it's at least 1.
  pub readonly resolution_mm: Millimeters,
} where sums.size == levels.size + 1 and levels.size > 0

// Returns the length of fiber whose echoes take this long to arrive.
pub spec fn length_mm(trace: Trace, ns: F64) -> F64 { ns * 299.792458 / trace.group_index / 2.0 }

// A length is the pulse's, or up to a sample more, or else that of four samples, to within 1 mm.
pub spec fn is_pulse_length(trace: Trace, mm: Int) -> Bool {
  pulse_mm = length_mm(trace, trace.pulse_width_ns)
  sample_mm = length_mm(trace, trace.sample_interval_ns)
  F64(mm) >= pulse_mm - 1.0
    and F64(mm) >= 4.0 * sample_mm - 1.0
    and (F64(mm) <= pulse_mm + sample_mm + 1.0 or F64(mm) <= 4.0 * sample_mm + 1.0)
}

pub fn Signal.new(trace: Trace) -> Signal fails Flaw {
  claim if succeeds {
    result.resolution_mm >= 1 and is_pulse_length(trace, result.resolution_mm)
  }

  // Whatever a real instrument records is accepted: one of 16 pulses or more.
  claim if 0.1 <= trace.sample_interval_ns <= 10_000.0
      and 0.1 <= trace.pulse_width_ns <= 100_000.0
      and 1.0 <= trace.group_index <= 4.0
      and 32 <= trace.levels_db.size <= 10_000_000
      and F64(trace.levels_db.size) * trace.sample_interval_ns <= 1e8
      and F64(trace.levels_db.size) * trace.sample_interval_ns >= 16.0 * trace.pulse_width_ns
      and trace.levels_db.all(db => db <= 200.0) {
    succeeds
  }

  size = trace.levels_db.size
  interval = trace.sample_interval_ns
  if not (interval >= min_interval_ns and interval * F64(size) <= max_duration_ns) {
    fail :bad_sample_interval
  }

  if not min_interval_ns <= trace.pulse_width_ns <= max_duration_ns { fail :bad_pulse_width }
  if not is_group_index(trace.group_index) { fail :bad_group_index }

  pulse = trace.pulse_width_ns / interval
  width = max(pulse.ceil(), F64(min_width)).to_int(min_width, 1 << 48) else fail :too_short
  if size < 8 * width { fail :too_short }

  if trace.levels_db.find_where(db => not db <= max_level_db) is some(index) {
    fail :bad_level(index)
  }

  var levels = trace.levels_db.map(db => max(db, -max_level_db))
  raise_blanks(edit levels)
  var sums = List.filled(levels.size + 1, 0.0)
  for i, db in levels { sums[i + 1] = sums[i] + db }

  mm_per_sample = trace.mm_per_sample()
  length = max((F64(width) * mm_per_sample).round(), 1.0)
  Signal {
    levels,
    sums,
    top: levels.max() else fail :too_short,
    mm_per_sample,
    pulse_width_ns: trace.pulse_width_ns,
    pulse,
    width,
    resolution_mm: length.to_int(1, 1_000_000_000_000) else panic("a pulse is at most a second"),
  }
}

// Some instruments show any weak sample as one very low level. That would pass for a floor far
// below the real noise, and the fade into it for a cliff. The sign is a trace that keeps flickering
// out of its lowest level, which is then raised to the next lowest.
fn raise_blanks(edit levels: [F64]) {
  blank = levels.min() else return
  var flickers = 0, next_lowest = max_level_db
  for i in 1..levels.size {
    if levels[i] == blank { continue }
    if levels[i - 1] == blank and i > 1 { flickers += 1 }
    next_lowest = min(next_lowest, levels[i])
  }

  if flickers < 2 { return }
  for edit level in levels {
    if level == blank { level = next_lowest }
  }
}

pub fn Signal.size(self) -> Size { @levels.size }

// Returns the pulse's own length, which is at least 1 as the resolution is.
pub fn Signal.pulse_mm(self) -> Millimeters {
  require @resolution_mm >= 1

  length = max((@pulse * @mm_per_sample).round(), 1.0)
  length.to_int(1, @resolution_mm) else panic("the resolution is no shorter than the pulse")
}

// Returns the levels in a window, leaving out any part of it that's beyond the trace.
pub fn Signal.window(self, from: Int, to: Int) -> [F64] {
  start = from.clamp(0, @size())
  @levels[start..to.clamp(start, @size())]
}

// Returns the mean of the same levels, in constant time.
pub fn Signal.mean(self, from: Int, to: Int) -> F64 {
  start = from.clamp(0, @size())
  end = to.clamp(start, @size())
  (@sums[end] - @sums[start]) / F64(end - start)
}

// The same, for a window that may begin and end partway through a sample. Sample i covers from
// i - 0.5 to i + 0.5.
pub fn Signal.mean_between(self, from: F64, to: F64) -> F64 {
  (@sum_until(to) - @sum_until(from)) / (to - from)
}

// The first and last levels are taken to go on beyond the trace.
fn Signal.sum_until(self, x: F64) -> F64 {
  at = (x + 0.5).floor().to_int_clamped(0, @size() - 1)
  @sums[at] + @levels[at] * (x + 0.5 - F64(at))
}

// Returns the mean level over the pulse length that's centered on a sample.
pub fn Signal.level_around(self, at: Size) -> F64 {
  @mean(at - @width / 2, at - @width / 2 + @width)
}

// Converts an attenuation in dB per km to dB per sample.
pub fn Signal.per_sample(self, db_per_km: F64) -> F64 { db_per_km * @mm_per_sample / 1e6 }

// A small change of level changes the power by this share for each dB.
pub const share_per_db = F64.ln(10.0) / 5.0

pub fn to_power(level_db: F64) -> F64 { (level_db * share_per_db).exp() }

pub fn to_level(power: F64) -> F64 { 5.0 * power.log10() }
