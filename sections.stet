// Finds the stretches of a trace that fall steadily, and fits a line to each.
//
// A window slides along the trace. Where two lines fit it far better than one, a pulse length is
// cut out. Short windows go first, and take out reflections and large steps. Longer ones then
// average enough of what's left to see the small steps.

import ./floor { Span }
import ./line { Line, Moments }
import ./noise { Noise, UsualSlope }
import ./shape { min_height_db }
import ./trace { Signal }

// A steep section is one that would be an event, if ordinary fiber followed it. Only
// `find_steep_sections` makes those.
pub data Section { span: Span, line: Line, is_steep: Bool = false }

// Two lines have to lower the chi-squared by this much. That's six deviations, since a trace offers
// thousands of places for noise to try its luck.
const min_gain = 36.0

// A line may ignore the usual slope, as over damaged fiber, if that lowers it by this much.
pub const own_slope_cost = 20.0

// What falls faster than either of these, on top of the usual slope, is an event and not fiber.
const max_excess_db_per_km = 5.0
const max_excess_db_per_pulse = 0.25

// Above the floor, noise never makes a stretch seem to fall by this much.
const max_noise_fall_db = 1.5

// Backscatter rises by less than this, even where the next fiber scatters more.
const max_backscatter_rise_db = 1.0

// A short stretch that's this far below the fiber may be the echo of a reflection.
const ghost_depth_db = 3.0

// Fiber that's steeper than usual has to be steady for this many pulses. Less may be the ramps of a
// run of splices.
const min_steady_pulses = 16

pub type Fitter {
  pub readonly signal: read Signal,
  weights: List<F64>,
  usual: UsualSlope,
  max_excess: F64,
  min_loss_db: F64,
} where weights.size == signal.levels.size

// It doesn't look for steps that are far below `min_loss_db`.
pub fn Fitter.new(signal: Signal, noise: Noise, usual: UsualSlope, min_loss_db: F64) -> Fitter {
  Fitter {
    signal,
    weights: List.filled_by(signal.size(), i => noise.at(signal.level_around(i)).powi(-2)),
    usual,
    max_excess: min(
      signal.per_sample(max_excess_db_per_km),
      max_excess_db_per_pulse / F64(signal.width),
    ),
    min_loss_db,
  }
}

// Returns the sections in order.
pub fn Fitter.find_sections(self, lit: [Span]) -> List<Section> {
  @join_needless_cuts(@without_runs(@find_pieces(lit, @signal.size())))
}

// Returns the stretches of ordinary fiber. It doesn't look for the slightest steps, so it's quick.
pub fn Fitter.find_plain_spans(self, lit: [Span]) -> List<Span> {
  pieces = @find_pieces(lit, 16 * @signal.width)
  pieces.filter(piece => not @is_steeper_than_usual(piece)).map(piece => piece.span)
}

// Returns the steady stretches of a span that are surely far steeper than usual.
pub fn Fitter.find_steep_sections(self, span: Span) -> List<Section> {
  // No slope is expected here, so each line has its own.
  free = Fitter { ..self, usual: UsualSlope { ..@usual, variance: 1.0 } }
  pieces = free.cut_up([span], span.size()).map(steady => @piece(steady))
  free.join_needless_cuts(pieces).filter_map(section => {
    if not @is_steeper_by(@piece(section.span), @max_excess / 2.0) { return none }
    Section { ..section, is_steep: true }
  })
}

// Tests whether a span is surely gentle enough to be an ordinary section.
pub fn Fitter.is_surely_ordinary(self, span: Span) -> Bool {
  own = @own_line_over(span.from, span.to)
  @usual.slope - own.slope + 3.0 * own.slope_variance.sqrt() < @max_excess
}

fn Fitter.find_pieces(self, lit: [Span], longest: Size) -> List<Piece> {
  @keep_fiber(@cut_up(lit, longest))
}

// Cuts with longer and longer windows, until one has at least `longest` samples.
fn Fitter.cut_up(self, lit: [Span], longest: Size) -> List<Span> {
  // The first pulse length shows only the instrument's own connector.
  launch = @signal.width + @signal.width / 4
  var spans = lit.filter_map(span => between(max(span.from, launch), span.to))
  var window = @signal.width
  while window < min(longest, @signal.size()) {
    window *= 4
    spans = @cut_all(spans, window)
  }

  spans
}

// Fits a line to the samples from `from` up to `to`.
pub fn Fitter.line_over(self, from: Size, to: Size) -> Line {
  var points = Moments {}
  @add(edit points, from, to)
  @line(points)
}

// The same, but with whatever slope the samples themselves have.
pub fn Fitter.own_line_over(self, from: Size, to: Size) -> Line {
  var points = Moments {}
  @add(edit points, from, to)
  points.line()
}

// Returns the mean level of one or more sections, and the slope that they share. The steps between
// them add nothing to it.
pub fn Fitter.common_line(self, sections: [Section]) -> Line {
  var all = Moments {}, xx = 0.0, xy = 0.0
  for section in sections {
    var points = Moments {}
    @add(edit points, section.span.from, section.span.to)
    all.add(points.x, points.y, points.weight)
    (xx, xy) = (xx + points.xx, xy + points.xy)
  }

  Moments { ..all, xx, xy }.line()
}

// Tests whether a line falls more like this trace's fiber than like light that's fading into an
// offset. Any fiber falls faster than the lower limit, and no such fade as fast as the upper.
pub fn Fitter.is_unflattened(self, line: Line) -> Bool {
  least = (-0.65 * @usual.slope).clamp(@signal.per_sample(0.12), @signal.per_sample(0.17))
  -line.slope > max(least, 2.0 * line.slope_variance.sqrt())
}

// The same, and it's less than twice as steep as usual.
pub fn Fitter.falls_as_usual(self, line: Line) -> Bool {
  @is_unflattened(line) and line.slope > 2.0 * @usual.slope
}

// Returns the variance of the sample nearest to `x`, as `Noise.at` counts it.
pub fn Fitter.variance_at(self, x: F64) -> F64 {
  1.0 / @weights[x.round().to_int_clamped(0, @signal.size() - 1)]
}

pub fn between(from: Int, to: Int) -> Span? {
  start = try Size.of(from)
  end = try Size.of(to)
  if start < end { Span { from: start, to: end } } else { none }
}

// Cuts out every disturbance that a window of this size can see, and returns what's left.
fn Fitter.cut_all(self, spans: [Span], window: Size) -> List<Span> {
  proved require window >= 2

  width = @signal.width
  reach = width / 2 + width / 8
  var steady = List<Span>(), pending = spans.reversed()
  while pending.pop() is some(span) {
    decreases pending.sum(left => left.to - left.from + 1)

    if span.size() < max(width / 2, 3) { continue }
    at = @first_split(span, window) else {
      steady.push(span)
      continue
    }

    if between(at + reach, span.to) is some(after) { pending.push(after) }
    if between(span.from, at - reach) is some(before) { pending.push(before) }
  }

  steady
}

fn Fitter.first_split(self, span: Span, window: Size) -> Size? {
  proved require window >= 2
  claim if result is some(at) { span.from <= at <= span.to }

  var from = span.from
  loop {
    decreases span.to - from

    to = min(from + window, span.to)
    if @best_split(max(to - window, span.from), to) is some(at) {
      // The window may have caught just the edge of an event, so look again from its middle.
      centered = @best_split(max(at - window / 2, span.from), min(at + window / 2, span.to))
      return centered else at
    }

    if to == span.to { return none }
    from += window / 2
  }
}

// Returns the best place to break a window into two lines, if it needs breaking.
fn Fitter.best_split(self, from: Int, to: Int) -> Size? {
  claim if result is some(at) { from <= at <= to }

  span = try between(from, to)
  stride = max(@signal.width / 8, 1)
  var whole = Moments {}, lefts = List<(Size, Moments)>()
  for at in span.from..span.to by stride {
    if at > span.from { lefts.push((at, whole)) }
    @add(edit whole, at, min(at + stride, span.to))
  }

  var right = Moments {}, done = span.to, best: Size? = none, best_gain = min_gain
  for (at, left) in reverse lefts {
    @add(edit right, at, done)
    done = at
    gain = @gain(left, right, whole)
    if gain > best_gain and @is_worth_cutting(left, right, whole, F64(at)) {
      (best, best_gain) = (at, gain)
    }
  }

  best
}

// Real fiber wavers a little, and a quiet trace shows that clearly. It's not worth a cut.
fn Fitter.is_worth_cutting(self, left: Moments, right: Moments, whole: Moments, x: F64) -> Bool {
  level = @line(left).at(x)
  max((level - @line(right).at(x)).abs(), (level - @line(whole).at(x)).abs()) >= @min_loss_db / 4.0
}

// Returns how much lower the chi-squared is with a line for each side than with one for both.
fn Fitter.gain(self, left: Moments, right: Moments, whole: Moments) -> F64 {
  step = right.y - left.y - @usual.slope * (right.x - left.x)
  by_level = step * step * left.weight * right.weight / whole.weight
  by_level + @tilt(left).gain + @tilt(right).gain - @tilt(whole).gain
}

// How a line's slope differs from the usual one, and how much that lowers its chi-squared.
data Tilt { excess: F64, variance: F64, gain: F64 }

// A short section can't show its own slope, so each is drawn toward the usual one.
fn Fitter.tilt(self, points: Moments) -> Tilt {
  pull = points.xy - @usual.slope * points.xx
  variance = 1.0 / (points.xx + 1.0 / @usual.variance)
  drawn = Tilt { excess: pull * variance, variance, gain: pull * pull * variance }

  // A slope of its own mustn't let a line follow the ramp of a splice.
  length = (12.0 * points.xx / points.weight).sqrt()
  if length < 3.0 * F64(@signal.width) or pull.abs() >= @max_excess * points.xx { return drawn }

  excess = pull / points.xx
  own = Tilt { excess, variance: 1.0 / points.xx, gain: pull * excess - own_slope_cost }
  if own.gain > drawn.gain { own } else { drawn }
}

fn Fitter.line(self, points: Moments) -> Line {
  tilt = @tilt(points)
  Line { ..points.line(), slope: @usual.slope + tilt.excess, slope_variance: tilt.variance }
}

fn Fitter.add(self, edit points: Moments, from: Size, to: Size) {
  for i, level in @signal.window(from, to) { points.add(F64(from + i), level, @weights[from + i]) }
}

data Piece { span: Span, points: Moments }

fn Fitter.piece(self, span: Span) -> Piece {
  var points = Moments {}
  @add(edit points, span.from, span.to)
  Piece { span, points }
}

// Leaves out what's steady without being backscatter.
fn Fitter.keep_fiber(self, spans: [Span]) -> List<Piece> {
  var pieces = List<Piece>()
  for span in spans {
    piece = @piece(span)
    saturated = @signal.window(span.from, span.to).count(level => level == @signal.top)
    if saturated > span.size() / 4 or @is_too_steep(piece) or @is_top(piece) { continue }
    if pieces.last() is some(previous) and @is_reflection(piece, previous) { continue }
    pieces.push(piece)
  }

  // With no real length of backscatter to compare them with, short pieces could be anything.
  has_fiber = pieces.any(piece => piece.span.size() >= 4 * @signal.width)
    or pieces.sum(piece => F64(piece.span.size())) >= 8.0 * F64(@signal.width)
  if has_fiber { pieces } else { [] }
}

// What falls too fast for an ordinary section may be a reflection's tail or its afterglow.
fn Fitter.is_too_steep(self, piece: Piece) -> Bool { @is_steeper_by(piece, @max_excess) }

// This is a far lower bar. Such a piece may be a run of splices, or just lossier fiber.
fn Fitter.is_steeper_than_usual(self, piece: Piece) -> Bool {
  @is_steeper_by(piece, max(@usual.margin(), @min_loss_db / 2.0 / F64(@signal.width)))
}

// Tests whether a piece surely falls faster than the usual slope, by more than `excess`.
fn Fitter.is_steeper_by(self, piece: Piece, excess: F64) -> Bool {
  own = piece.points.line()
  by_noise = min(3.0 * own.slope_variance.sqrt(), max_noise_fall_db / F64(piece.span.size()))
  @usual.slope - own.slope > max(excess, by_noise)
}

// A reflection just behind a loss may stand no higher than the fiber before that. Its top is still
// no longer than a pulse, and the trace has just risen to it.
fn Fitter.is_top(self, piece: Piece) -> Bool {
  width = @signal.width
  if piece.span.size() > width { return false }
  count = width / 4
  lowest_db = piece.points.y - 2.0 * min_height_db
  for i in 1..=6 {
    from = piece.span.from - i * count
    if from >= 0 and @signal.mean(from, from + count) < lowest_db { return true }
  }

  false
}

// The flat top of a reflection is short, and far from the backscatter's level.
fn Fitter.is_reflection(self, piece: Piece, previous: Piece) -> Bool {
  rise = piece.points.y - @line(previous.points).at(piece.points.x)
  pulses = piece.span.size() / @signal.width
  (rise > max_backscatter_rise_db and pulses < 8) or (rise < -ghost_depth_db and pulses < 2)
}

// Leaves out the short pieces that are steeper than usual, so that their loss goes to the group
// that they're part of. A group is measured between ordinary fiber, so those before the first of
// that, or after the last, stay.
fn Fitter.without_runs(self, pieces: [Piece]) -> List<Piece> {
  first = pieces.find_where(piece => not @is_steeper_than_usual(piece)) else return copy pieces
  last = pieces.find_last_where(piece => not @is_steeper_than_usual(piece)) else first
  var kept = List<Piece>()
  for i, piece in pieces {
    is_short = piece.span.size() < min_steady_pulses * @signal.width
    if not (first < i < last and is_short and @is_steeper_than_usual(piece)) { kept.push(piece) }
  }

  kept
}

// A window that holds several steps may be cut between them, where nothing is.
fn Fitter.join_needless_cuts(self, pieces: [Piece]) -> List<Section> {
  var kept = List<Piece>()
  for piece in pieces {
    if kept.last() is some(previous) and @is_stub(previous, piece) { _ = kept.pop() }
    if edit kept.last() is some(previous) and @join(previous, piece) is some(joined) {
      previous = joined
    } else {
      kept.push(piece)
    }
  }

  kept.map(piece => Section { span: piece.span, line: @line(piece.points) })
}

// A short piece that's nearly level with the next is likely the last of a tail. Kept, it would take
// a share of the loss that's too small to be reported by itself.
fn Fitter.is_stub(self, piece: Piece, next: Piece) -> Bool {
  after = @line(next.points)
  step = piece.points.y - after.at(piece.points.x)
  variance = 1.0 / piece.points.weight + after.variance_at(piece.points.x)

  // A tail falls by more than its mean height. A piece that doesn't is fiber before a slight
  // splice.
  own = piece.points.line()
  most_fall = (after.slope - own.slope + 3.0 * own.slope_variance.sqrt()) * F64(piece.span.size())
  may_be_receiver = piece.span.size() < @signal.width or most_fall >= step.abs()
  piece.span.size() < 2 * @signal.width
    and piece.span.size() < next.span.size()
    and ((may_be_receiver and step.abs() < @min_loss_db) or step * step < min_gain * variance)
}

// Returns one piece for both, if neither they nor the gap between them leave one line.
fn Fitter.join(self, left: Piece, right: Piece) -> Piece? {
  var both = left.points
  @add(edit both, right.span.from, right.span.to)
  if @gain(left.points, right.points, both) > min_gain { return none }

  gap = try between(left.span.to, right.span.from)
  margin = 2 * @signal.width
  around = @best_split(max(gap.from - margin, left.span.from), min(gap.to + margin, right.span.to))
  if around is not none { return none }

  @add(edit both, gap.from, gap.to)
  Piece { span: try between(left.span.from, right.span.to), points: both }
}
