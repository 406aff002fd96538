// What's kept of one trace once it has been read, so that it can be measured against another.

import ./event { Event }
import ./floor { Trust }
import ./recovery { Recovery }
import ./sections { Fitter, Section }
import ./settings { Settings }
import ./shape { min_height_db, significance }
import ./trace { to_level, to_power }

// A trace's sections, and the means to fit a line to any part of them. The offset is its floor's.
pub data Fiber {
  fitter: Fitter,
  sections: List<Section>,
  offset: F64,
  goes_dark: Bool,
  trust: Trust,
  // A level below this says only that the light is no brighter.
  floor_db: F64,
  // The recovery that the trace was read as ending in, if any.
  recovery: Recovery?,
  // The level that the trace's first fiber would have at the instrument.
  launch_db: F64,
  // Places count from this far beyond the instrument, so nearer ones are negative.
  origin_mm: F64 = 0.0,
  // A launch cord has been left out. Places count from its far end, and only the first section may
  // be in it.
  has_cord: Bool = false,
  // The place of the last reflection that has no event: the instrument's own, or one in the cord.
  launch_mm: F64 = 0.0,
}

// Returns the same fiber, with its places counted from another point.
pub fn Fiber.counted_from(self, origin_mm: F64) -> Fiber { Fiber { ..self, origin_mm } }

// Tests whether all the light beyond the last dead zone is surely a recovery, with none of the
// cable's under it.
pub fn Fiber.shows_only_recovery(self) -> Bool { @recovery?.is_see_through == true }

pub fn Fiber.mm_per_sample(self) -> F64 { @fitter.signal.mm_per_sample }

// Returns the length of this many samples.
pub fn Fiber.to_mm(self, samples: Size) -> F64 { F64(samples) * @mm_per_sample() }

// These convert between a sample and its place along the cable.
pub fn Fiber.place_mm(self, sample: Size) -> F64 { @to_mm(sample) - @origin_mm }

pub fn Fiber.x_at(self, mm: F64) -> F64 { (mm + @origin_mm) / @mm_per_sample() }

// A step takes this many pulse lengths to show in full.
pub const ramp_pulses = 1.25

pub fn Fiber.ramp_mm(self) -> F64 { ramp_pulses * @fitter.signal.pulse * @mm_per_sample() }

// Returns the last section that begins before a place.
pub fn Fiber.section_at(self, mm: F64) -> Section? {
  @sections.get(@sections.partition_point(section => @place_mm(section.span.from) < mm) - 1)
}

pub fn Fiber.level_over(self, center_mm: F64, length_mm: F64) -> F64 {
  (center, half) = (@x_at(center_mm), length_mm / @mm_per_sample() / 2.0)
  @fitter.signal.mean_between(center - half, center + half)
}

pub fn Fiber.variance_over(self, center_mm: F64, length_mm: F64) -> F64 {
  @fitter.variance_at(@x_at(center_mm)) * @mm_per_sample() / length_mm
}

// Returns how much longer the other trace takes to show a step.
pub fn Fiber.lag_mm(self, other: Fiber) -> F64 { max(other.ramp_mm() - @ramp_mm(), 0.0) }

// Returns the mean level around `mm`, as it would be if this pulse were no shorter than the other.
pub fn Fiber.blurred_level(self, mm: F64, length_mm: F64, other: Fiber) -> F64 {
  blur_mm = @lag_mm(other) / ramp_pulses
  @level_over(mm - blur_mm / 2.0, length_mm.hypot(blur_mm))
}

pub fn Fiber.blurred_variance(self, mm: F64, length_mm: F64, other: Fiber) -> F64 {
  @variance_over(mm, max(length_mm.hypot(@lag_mm(other) / ramp_pulses), @to_mm(1)))
}

// An offset makes a step read low, by the offset's share of the power.
pub fn Fiber.hidden_share(self, mm: F64) -> F64 {
  @offset / to_power(@level_over(mm + @ramp_mm() / 2.0, @ramp_mm()))
}

// Tests whether a trace stays well below the spike that even half of an event's reflection makes.
// `at_end` says that this is where the trace loses its light, so no backscatter lies under the
// spike.
pub fn lacks_reflection(
  fiber: Fiber,
  event: Event,
  settings: Settings,
  at_end: Bool = false,
) -> Bool {
  reflectance_mdb = event.reflectance_mdb else return false
  signal = fiber.fitter.signal
  ratio = F64.pow(10.0, (F64(reflectance_mdb) - F64(settings.backscatter_mdb)) / 10_000.0)
  half_db = to_level((if at_end { 0.0 } else { 1.0 }) + ratio / signal.pulse_width_ns / 2.0)

  // The spike stands on the backscatter after the event at the least, whatever the event loses.
  from = fiber.x_at(F64(event.distance_mm - event.distance_error_mm))
  to = fiber.x_at(F64(event.clear_at_mm)) + signal.pulse
  next = fiber.sections.partition_point(section => F64(section.span.to) < to)
  line =
    (fiber.sections.get(if at_end { fiber.sections.size - 1 } else { next }) else return false).line

  // Half a pulse fits on a spike's top, wherever the samples fall.
  length = max(signal.pulse / 2.0, 1.0)
  var height_db = -F64.infinity()
  for i in 0..=(4.0 * (to - from) / length).to_int_clamped(0, 4 * signal.size()) {
    x = from + F64(i) * length / 4.0
    level = signal.mean_between(x - length / 2.0, x + length / 2.0)
    is_saturated = level >= signal.top - min_height_db and level > line.at(x) + min_height_db
    if is_saturated { return false }
    height_db = max(height_db, level - line.at(x))
  }

  error_db = (fiber.fitter.variance_at(from) / length + line.variance_at(from)).sqrt()
  half_db - height_db >= max(min_height_db / 2.0, significance * error_db)
}
