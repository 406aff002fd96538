// Settles how much of a trace is fiber, and what the rest of it is.
//
// A last stretch is given up if it may be a flat floor, or the receiver's own light. Otherwise a
// later trace that showed the real end there would be called broken.

import ./ending { find_dark, min_sudden_drop_db }
import ./floor { Floor, flat_db_per_km }
import ./line { Line }
import ./receiver { find_doubtful_fade }
import ./recovery { Recovery }
import ./sections { Fitter, Section }
import ./shape { significance }
import ./steep { with_steep_fiber }
import ./trace { Signal }

pub data Extent {
  // There's at least one.
  sections: List<Section>,
  remainder: Remainder,
  // This takes in any sections that were given up as a floor.
  floor: Floor,
  // The trace comes down to a floor, and doesn't just stop.
  goes_dark: Bool,
}

// What a trace shows after its last section, besides its floor.
pub type Remainder =
  | nothing
  | recovery(Recovery)
  // A stretch at this level, behind a loss. It's too short to tell fiber from a floor.
  | flat(F64)
  // A fade that may be the receiver's own light, with its first sample and its last level.
  | doubtful_fade(from: Size, last_db: F64)

// Returns none if the trace shows no fiber. `steady` has all that falls like ordinary fiber.
pub fn find_extent(
  fitter: Fitter,
  steady: [Section],
  floor: Floor,
  recovery: Recovery?,
) -> Extent? {
  claim if result is some(extent) { not extent.sections.is_empty() }

  if recovery is some(found) { return up_to_recovery(fitter, steady, floor, found) }
  signal = fitter.signal
  doubt = find_doubtful_floor(fitter, steady, floor.level)
  (ordinary, raised) = match doubt {
    some((index, level)) => (steady[..index], floor.with_offset(level))
    none => (steady, floor)
  }

  var sections = with_steep_fiber(fitter, ordinary, raised.level)
  last = try sections.last()
  if find_doubtful_fade(fitter, sections, raised.level) is some(index) {
    fade = Remainder.doubtful_fade(
      sections[index].span.from,
      signal.level_around(max(last.span.to - 1, 0)),
    )
    sections.truncate(index)
    return Extent { sections, remainder: fade, floor: raised, goes_dark: true }
  }

  goes_dark = find_dark(signal, raised.level, last.span.to) is not none
  flat_db = match doubt {
    some((_, level)) => some(level)
    none => if goes_dark { none } else { find_last_level(signal, last) }
  }

  remainder: Remainder = if flat_db is some(level) { :flat(level) } else { :nothing }
  Extent { sections, remainder, floor: raised, goes_dark }
}

// Nothing behind a recovery's reflection is fiber.
fn up_to_recovery(fitter: Fitter, steady: [Section], floor: Floor, recovery: Recovery) -> Extent? {
  ordinary = steady.filter(section => section.span.from < recovery.spike.from)
  sections = with_steep_fiber(fitter, ordinary, floor.level)
    .filter(section => section.span.from < recovery.spike.from)
  if sections.is_empty() { return none }
  Extent { sections, remainder: :recovery(recovery), floor, goes_dark: true }
}

// Returns the level at which the light counts as gone.
pub fn Extent.dark_db(self) -> F64 {
  match @remainder {
    :nothing | :recovery(_) => @floor.level
    :flat(level) => @floor.with_offset(level).level
    // If the trace stops first, the light has fallen at least as far as it shows.
    :doubtful_fade(_, last_db) => max(@floor.level, last_db)
  }
}

// Returns how far the light falls from a level. The floor hides nothing of a fall to a flat stretch
// that the trace shows.
pub fn Extent.drop_from(self, level_db: F64) -> F64 {
  level_db - if @remainder is :flat(flat_db) { flat_db } else { @dark_db() }
}

// The fiber may go on in a stretch that was given up, so the trace shows no end.
pub fn Extent.is_given_up(self) -> Bool { @remainder is :flat(_) | :doubtful_fade(_, _) }

// A floor that's flat but jittery takes a few km to prove itself flat, and less of it passes for
// fiber. This returns the index of the first section that may be such a floor, and its level.
fn find_doubtful_floor(fitter: Fitter, sections: [Section], floor: F64) -> (Size, F64)? {
  claim if result is some((index, _)) { 0 < index < sections.size }

  to = (try sections.last()).span.to
  if find_dark(fitter.signal, floor, to) is not none { return none }
  for i in reverse 1..sections.size {
    from = sections[i].span.from
    drop = sections[i - 1].line.at(F64(from)) - sections[i].line.at(F64(from))
    if drop < min_floor_drop_db { continue }

    // After a heavy loss it has to be surely fiber, and after a lesser one surely not. A gain or a
    // reflection can flatten the whole stretch, but not the sections in it.
    line = fitter.own_line_over(from, to)
    common = fitter.common_line(sections[i..])
    is_doubtful = if drop >= min_sudden_drop_db {
      not (surely_falls(fitter.signal, line) or surely_falls(fitter.signal, common))
    } else {
      -line.slope + 2.0 * line.slope_variance.sqrt() < fitter.signal.per_sample(flat_db_per_km)
        and not fitter.is_unflattened(common)
    }

    return if is_doubtful { (i, line.level) } else { none }
  }

  none
}

// Returns the level that a trace stops at, if that's behind a heavy loss, with too little fiber for
// a section.
fn find_last_level(signal: Signal, last: Section) -> F64? {
  level = signal.mean(signal.size() - signal.width / 2, signal.size())
  is_behind = signal.size() - last.span.to >= 2 * signal.width
  if is_behind and last.line.at(F64(signal.size())) - level >= min_sudden_drop_db {
    level
  } else {
    none
  }
}

// Fiber that's any nearer to a flat floor than this is itself flattened by it.
pub const min_floor_drop_db = 0.3

fn surely_falls(signal: Signal, line: Line) -> Bool {
  -line.slope >= max(signal.per_sample(flat_db_per_km), significance * line.slope_variance.sqrt())
}

// A trace that never goes dark may have been showing a bright offset for some time. Only light has
// a slope or a step, so this tests for one of those beyond `x`.
pub fn falls_beyond(fitter: Fitter, sections: [Section], x: F64) -> Bool {
  for i, section in sections {
    to = F64(section.span.to)
    if to <= x { continue }
    line = fitter.own_line_over(section.span.from, section.span.to)
    if surely_falls(fitter.signal, line) { return true }
    next = sections.get(i + 1) else break
    if section.line.at(to) - next.line.at(to) >= min_floor_drop_db { return true }
  }

  false
}
