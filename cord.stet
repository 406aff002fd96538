// Leaves out the launch cord, which lies between the instrument and the cable.
//
// A trace is read whole, since its cord shows the noise and is the fiber that the cable's first
// connector is measured against. Its reading is then cut where the cable begins.

import ./event { Event, Events, Millimeters }
import ./reading { Reading, nothing_seen, to_mdb }
import ./sections { Section, between }
import ./steps { Fiber }
import ./trace { Flaw, Trace }

// Returns the length of a trace's cord. The rest of the trace has already been checked.
pub fn cord_of(trace: Trace) -> Millimeters fails Flaw {
  if trace.cord_mm == 0 { return 0 }
  cord_mm = Millimeters.of(trace.cord_mm) else fail :bad_cord
  last_mm = F64(trace.levels_db.size - 1) * trace.mm_per_sample()
  if F64(cord_mm) >= last_mm.round() { fail :bad_cord }
  cord_mm
}

// Returns a reading of the cable alone, whose distances count from the cord's end. That may be
// up to `doubt_mm` sooner than it's said to be.
pub fn without_cord(take whole: Reading, cord_mm: Millimeters, doubt_mm: F64 = 0.0) -> Reading {
  if cord_mm == 0 { return whole }
  all = whole.events.list
  var events = Events(whole.events.resolution_mm)
  (some(fiber), some(first)) = (whole.fiber, first_in_cable(all, cord_mm, doubt_mm)) else {
    events.add(nothing_seen)
    return Reading { events }
  }

  events.add(as_first(all[first], fiber, cord_mm))
  for event in all[first + 1..] { events.add(moved(event, cord_mm)) }
  launch_mm =
    all[..first].last_where(event => event.reflectance_mdb is not none)?.distance_mm else 0
  sections = sections_from(all[first], fiber, cord_mm, doubt_mm)
  Reading {
    events,
    dark_mm: beyond(whole.dark_mm, cord_mm),
    fiber: Fiber { ..fiber, sections, cord_mm: F64(cord_mm), launch_mm: F64(launch_mm - cord_mm) },
  }
}

// Returns the index of the cable's first event, or none if the trace surely stops in the cord.
fn first_in_cable(events: [Event], cord_mm: Millimeters, doubt_mm: F64) -> Size? {
  next = events.partition_point(event => event.distance_mm < cord_mm)
  if next == 0 { return 0 }
  last = events[next - 1]

  // The last event that begins in the cord may be the connector, placed a little early.
  is_near = not is_surely_in_cord(last, cord_mm, doubt_mm)
  after = events.get(next) else return if is_near { next - 1 } else { none }
  is_nearest = cord_mm - last.distance_mm < after.distance_mm - cord_mm
  if last.clear_at_mm > cord_mm or (is_near and is_nearest) { next - 1 } else { next }
}

fn is_surely_in_cord(event: Event, cord_mm: Millimeters, doubt_mm: F64) -> Bool {
  F64(cord_mm - event.distance_mm - event.distance_error_mm) > doubt_mm
}

fn beyond(mm: Millimeters, cord_mm: Millimeters) -> Millimeters { max(mm - cord_mm, 0) }

fn moved(event: Event, cord_mm: Millimeters) -> Event {
  Event {
    ..event,
    distance_mm: beyond(event.distance_mm, cord_mm),
    clear_at_mm: beyond(event.clear_at_mm, cord_mm),
  }
}

// Moves the cable's first event, and gives it only the cable's part of its section. Within half a
// pulse of the cord's end it's the connector, which has none.
fn as_first(event: Event, fiber: Fiber, cord_mm: Millimeters) -> Event {
  first = moved(event, cord_mm)
  signal = fiber.fitter.signal
  if first.distance_mm <= signal.resolution_mm / 2 {
    return Event { ..first, distance_mm: 0, section_loss_mdb: 0, section_mdb_per_km: 0 }
  }

  from = fiber.sections[start_of_cable(event, fiber, cord_mm)].line.at(shown_at(cord_mm, fiber))
  to = fiber.sections[section_before(event, fiber)].line.at(shown_at(event.distance_mm, fiber))
  Event {
    ..first,
    section_loss_mdb: to_mdb(from - to),
    section_mdb_per_km: to_mdb((from - to) / (F64(first.distance_mm) / 1e6)),
  }
}

// Returns the sample where the middle of the pulse is this far from the instrument.
fn shown_at(mm: Millimeters, fiber: Fiber) -> F64 {
  F64(mm) / fiber.mm_per_sample() + fiber.fitter.signal.pulse / 2.0
}

// Returns the index of the section that leads to an event. The noise may have placed a slight one
// up to halfway along the section on either side.
fn section_before(event: Event, fiber: Fiber) -> Size {
  x = shown_at(event.distance_mm, fiber)
  max(
    fiber.sections.partition_point(section => F64(section.span.from + section.span.to) / 2.0 < x)
      - 1,
    0,
  )
}

// Returns the index of the cord's last section, or of the first section if the cord shows none.
fn start_of_cable(first: Event, fiber: Fiber, cord_mm: Millimeters) -> Size {
  // It's rounded as a dead zone's end is, so it follows any joint that was left out.
  next = fiber.sections.partition_point(
    section => fiber.to_mm(section.span.from).round() <= F64(cord_mm)
  )
  min(max(next - 1, 0), section_before(first, fiber))
}

// Returns the cord's last section, which the connector is measured against, and the cable's.
fn sections_from(first: Event, fiber: Fiber, cord_mm: Millimeters, doubt_mm: F64) -> List<Section> {
  signal = fiber.fitter.signal
  at = (F64(cord_mm) / signal.mm_per_sample).to_int_clamped(0, signal.size()) + 1

  // An event that surely begins in the cord holds a joint of the cord, even if the connector is
  // hidden in its tail. With no fiber ahead of it, it isn't compared.
  if is_surely_in_cord(first, cord_mm, doubt_mm) {
    return fiber.sections[section_before(first, fiber) + 1..].filter_map(section => {
      Section { ..section, span: try between(max(section.span.from, at), section.span.to) }
    })
  }

  // Two cords may differ in slope, so no section runs from one far into the cable.
  kept = fiber.sections[start_of_cable(first, fiber, cord_mm)..]
  Section { span, line } = kept[0]
  if span.to - at < signal.width { return copy kept }
  (some(near), some(far)) = (between(span.from, at), between(at, span.to)) else return copy kept
  [Section { span: near, line }, Section { span: far, line }] + kept[1..]
}
