// Finds a trace's sections, and the noise and slope that they're judged by.
//
// Noise is measured over windows a few pulses long. If splices are as close as that, every window
// holds one, so they pass for noise and for steeper fiber, and hide themselves. Such a trace is
// measured again, between its splices.

import ./ending { find_dark }
import ./floor { Floor, Span, flat_margin_db, lit_spans, precision_db }
import ./noise {
  Noise, UsualSlope, least_noise, measure_noise, measure_noise_over, measure_slope,
  measure_slope_over,
}
import ./sections { Fitter, Section, between }
import ./trace { Signal }

// What's ordinary in a trace.
pub data Usual { noise: Noise, slope: UsualSlope }

// The fitter can fit a line to any part of the sections. `last_noise` is how far the last section
// strays from its line, which is more than usual if it holds splices that couldn't be parted.
pub data Fit { usual: Usual, fitter: Fitter, sections: List<Section>, last_noise: Noise }

// Returns none if too little of the trace is lit to measure.
pub fn fit_sections(signal: Signal, floor: Floor, min_loss_db: F64) -> Fit? {
  from signal

  lit = lit_spans(signal, floor)
  overall = Usual {
    noise: try measure_noise(signal, floor, lit),
    slope: try measure_slope(signal, lit),
  }

  rough = fit(signal, lit, overall, min_loss_db)
  quieter = measure_between_events(signal, floor, lit, overall, min_loss_db) else return rough
  var fine = fit(signal, lit, quieter, min_loss_db)
  first = (fine.sections.first() else return rough).span
  last = (fine.sections.last() else return rough).span
  if not fine.is_crowded(last.to, min_loss_db) { return rough }

  // A tight run at either end has no fiber beyond it to be measured against. It stays as steeper
  // fiber, so that it can't shorten the trace or hide a cut.
  ramp = signal.width + signal.width / 4
  leading = rough.sections_within(0, first.from - ramp)
  trailing = rough.sections_within(last.to + ramp, signal.size())
  if not trailing.is_empty() { fine.last_noise = overall.noise }
  fine.sections = leading + fine.sections + trailing
  fine
}

fn fit(signal: Signal, lit: [Span], usual: Usual, min_loss_db: F64) -> Fit {
  from signal

  fitter = Fitter(signal, usual.noise, usual.slope, min_loss_db)
  Fit { usual, sections: fitter.find_sections(lit), fitter, last_noise: usual.noise }
}

// A trace's last `length` samples are flat at `level_db`, taken as a whole. But a gain can cancel
// the slope of good fiber, so this tests whether the sections there and just before still fall.
pub fn ends_in_fiber(signal: Signal, level_db: F64, length: Size) -> Bool {
  // Only what such a floor would hide is in doubt.
  level = level_db + flat_margin_db
  start = max(signal.size() - 8 * length, signal.width)
  dim = [Span { from: find_dark(signal, level, start) else return false, to: signal.size() }]
  floor = Floor { level, noise: 0.0, offset: 0.0, above_noise_db: level }
  noise = measure_noise(signal, floor, dim) else return false
  slope = measure_slope(signal, [Span { from: 0, to: signal.size() }]) else return false

  // The slightest gain will do, if the trace is quiet and the stretch is short.
  fitter = Fitter(signal, noise, slope, 4.0 * precision_db)
  last = fitter.find_sections(dim).filter(section => section.span.to >= signal.size() - 2 * length)
  not last.is_empty() and fitter.is_unflattened(fitter.common_line(last))
}

// Tests that the steps between sections are splices, and enough of them to have passed for noise.
// Those that noise makes are gains as often as losses, and so are those between lines whose slope
// already includes the average splice.
fn Fit.is_crowded(self, length: Size, min_loss_db: F64) -> Bool {
  var losses = 0, disturbed = 0.0
  for i in 1..@sections.size {
    (near, far) = (@sections[i - 1], @sections[i])
    (from, to) = (F64(near.span.to), F64(far.span.from))
    loss_db = near.line.at(from) + @usual.slope.slope * (to - from) - far.line.at(to)
    if loss_db > 0.0 { losses += 1 }
    if loss_db >= min_loss_db { disturbed += to - from + 3.0 * F64(@fitter.signal.width) }
  }

  4 * losses > 3 * (@sections.size - 1) and disturbed >= F64(length) / 8.0
}

// Returns the parts of the sections that lie in a window, and are at least two pulses long.
fn Fit.sections_within(self, from: Int, to: Int) -> List<Section> {
  @sections.filter_map(section => {
    span = try between(max(section.span.from, from), min(section.span.to, to))
    if span.size() < 2 * @fitter.signal.width { return none }
    Section { span, line: @fitter.line_over(span.from, span.to) }
  })
}

// Events have passed for noise if it seems this many times what it is between them.
const min_inflation = 1.5

// Starts from the least that the noise can be, cuts out what stands clear of that, and measures
// what's left. Noise that's really shared comes back up to `overall`, and then this returns none.
fn measure_between_events(
  signal: Signal,
  floor: Floor,
  lit: [Span],
  overall: Usual,
  min_loss_db: F64,
) -> Usual? {
  shortest = max(signal.width / 4, 2)
  least = try least_noise(signal, floor, lit, shortest)
  var usual = Usual { ..overall, noise: least.at_most(overall.noise) }

  ends = ends_of(signal, lit)

  // The first round cuts too much where the noise is shared. More than two gain nothing.
  for _ in 0..2 {
    if not is_inflated(signal, lit, overall.noise, usual.noise, min_loss_db) { return none }
    plain = Fitter(signal, usual.noise, usual.slope, min_loss_db).find_plain_spans(ends)

    // Splices that leave nearly all of the fiber plain are too few to have passed for noise.
    if length_of(plain) > 0.95 * length_of(ends) { return none }

    // The longest spans are those that still hide a splice, so the windows have to fit in most.
    var length: Size = signal.width
    while length / 2 >= shortest
        and 2 * plain.count(span => span.size() / 5 >= length) < plain.size {
      length /= 2
    }

    usual = Usual {
      noise: (try measure_noise_over(signal, floor, plain, length)).at_most(overall.noise),
      slope: try measure_slope_over(signal, plain, length / 2),
    }
  }

  if is_inflated(signal, lit, overall.noise, usual.noise, min_loss_db) { usual } else { none }
}

// Returns the brightest and the dimmest of the lit trace, which is plenty to measure however long
// it is.
fn ends_of(signal: Signal, lit: [Span]) -> List<Span> {
  length = 256 * signal.width
  reach = (lit.last() else return []).to
  if reach <= 2 * length { return copy lit }
  lit.filter_map(span => between(span.from, min(span.to, length)))
    + lit.filter_map(span => between(max(span.from, reach - length), span.to))
}

fn length_of(spans: [Span]) -> F64 { spans.sum(span => F64(span.size())) }

// Compares two measures of the noise, near each end of the lit trace.
fn is_inflated(signal: Signal, lit: [Span], seeming: Noise, real: Noise, min_loss_db: F64) -> Bool {
  from = (lit.first() else return false).from
  to = (lit.last() else return false).to
  levels = [
    signal.mean(from + 2 * signal.width, from + 3 * signal.width),
    signal.mean(to - 4 * signal.width, to - 3 * signal.width),
  ]

  // Noise that averages to less than this over a pulse hides nothing, inflated or not.
  harmless_db = min_loss_db / 50.0 * F64(signal.width).sqrt()
  levels.any(level => seeming.at(level) > max(min_inflation * real.at(level), harmless_db))
}
