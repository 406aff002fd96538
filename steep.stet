// Reads the steep fiber that a trace may end in.
//
// Between ordinary fiber, a stretch that's too steep for a section is an event. After the last of
// that there's nothing to measure an event against, so the trace would stop there, and hide the
// rest of the cable. receiver.stet tells such fiber from the receiver's own light.

import ./ending { cliff_db, find_dark }
import ./floor { Span }
import ./receiver { begins_as_fiber, is_surely_gentler, least_tail_fall }
import ./sections { Fitter, Section, between }
import ./trace { Signal, to_power }

// Returns the sections, with those of any steep fiber that follows the last ordinary one. Noise may
// have let scraps of it pass for ordinary fiber, and they're replaced.
pub fn with_steep_fiber(fitter: Fitter, sections: [Section], floor: F64) -> List<Section> {
  signal = fitter.signal
  last = sections.last() else return []
  plain = sections.last_where(section => {
    section.span.size() >= min_plain_pulses * signal.width
      and fitter.is_surely_ordinary(section.span)
  }) else sections[0]

  dark = find_dark(signal, floor, last.span.to) else signal.size()
  steep = find_steep_fiber(fitter, sections, floor, plain, dark).filter(section => {
    not sections.any(other => {
      overlaps(other.span, section.span) and section.span.size() - other.span.size() < signal.width
    })
  })

  others = sections.filter(section => not steep.any(other => overlaps(section.span, other.span)))
  (others + steep).sorted_by(section => section.span.from)
}

// Near the floor, an end's weak spike can make less steep fiber than this look level.
const min_plain_pulses = 8

// Anything shorter may be the ramp of a splice.
const min_pulses = 2

// Anything steeper is a bend, and so is what falls a whole cliff in a pulse.
const max_db_per_km = 1000.0

// Returns the steep fiber from `plain`, which is one of `sections`, up to the sample `to`.
pub fn find_steep_fiber(
  fitter: Fitter,
  sections: [Section],
  floor: F64,
  plain: Section,
  to: Size,
) -> List<Section> {
  signal = fitter.signal
  rest = between(plain.span.to + signal.width, to) else return []
  var found = List<Section>(), top_db = plain.line.at(F64(plain.span.to))
  for section in fitter.find_steep_sections(rest) {
    drop_db = top_db - section.line.at(F64(section.span.from))
    is_fiber = section.span.size() >= min_pulses * signal.width
      and begins_as_fiber(drop_db)
      and is_straight(signal, section, floor)
    if not is_fiber { continue }
    found.push(section)
    top_db = section.line.at(F64(section.span.to))
  }

  if found.is_empty() { return [] }
  steepest = min(signal.per_sample(max_db_per_km), cliff_db / signal.pulse)
  most_fall = min(least_tail_fall(fitter, sections, floor), steepest)
  found.filter(section => is_surely_gentler(section.line, most_fall))
}

// Half a pulse of fiber strays from its line by less than this, and by up to the second at the
// floor.
const max_stray_db = 0.2
const floor_stray_db = 1.2

// Joints that crowd a trace pass for its noise, and then for a steep line. The floor shows how much
// noise there can really be.
fn is_straight(signal: Signal, section: Section, floor: F64) -> Bool {
  count = signal.width / 2

  // A long section may have taken in its end's weak spike.
  spare = max(2 * count, min(2 * signal.width, section.span.size() / 4))
  for at in section.span.from..section.span.to - spare {
    expected = section.line.at(F64(at) + F64(count - 1) / 2.0)
    limit = max_stray_db + floor_stray_db * to_power(floor - expected)
    if (signal.mean(at, at + count) - expected).abs() > limit { return false }
  }

  true
}

fn overlaps(a: Span, b: Span) -> Bool { a.from < b.to and b.from < a.to }
