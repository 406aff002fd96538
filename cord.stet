// Leaves out the launch cord, which lies between the instrument and the cable.
//
// A trace is read whole, since its cord shows the noise and is the fiber that the cable's first
// connector is measured against. Its reading is then cut where the cable begins.

import ./event { Event, Events, Millimeters, are_resolved }
import ./fiber { Fiber }
import ./reading { Fall, Reading }
import ./sections { Section, between }
import ./trace { Flaw, Trace, length_mm, to_mdb_or_fail }

// Returns how far a trace's last sample is from the instrument.
spec fn reach_mm(trace: Trace) -> F64 {
  F64(trace.levels_db.size - 1) * length_mm(trace, trace.sample_interval_ns)
}

// A cord is absent, or it's positive and ends before the last sample, to the nearest millimeter.
pub spec fn has_possible_cord(trace: Trace) -> Bool {
  trace.cord_mm == 0
    or (0 < trace.cord_mm <= 1_000_000_000_000_000
      and not F64(trace.cord_mm) >= reach_mm(trace).round())
}

// Returns the length of a trace's cord. The rest of the trace has already been checked.
pub fn cord_of(trace: Trace) -> Millimeters fails Flaw {
  claim if has_possible_cord(trace) {
    succeeds and result == trace.cord_mm
  } else {
    fails :bad_cord
  }

  if trace.cord_mm == 0 { return 0 }
  cord_mm = Millimeters.of(trace.cord_mm) else fail :bad_cord
  last_mm = F64(trace.levels_db.size - 1) * trace.mm_per_sample()
  if F64(cord_mm) >= last_mm.round() { fail :bad_cord }
  cord_mm
}

// The last event, and no other, is where the trace stops.
spec fn is_one_trace(events: [Event]) -> Bool {
  events.size >= 1 and every i, event in events { event.kind.is_final() == (i == events.size - 1) }
}

// Returns a reading of the cable alone, whose distances count from the cord's end. That may be
// up to `doubt_mm` sooner than it's said to be.
pub fn without_cord(take whole: Reading, cord_mm: Millimeters, doubt_mm: F64 = 0.0) -> Reading {
  proved require whole.events.resolution_mm >= 1, is_one_trace(whole.events.list)
  proved require if whole.fiber is some(shown) { not shown.sections.is_empty() }
  spec seen = (old whole).events.list
  spec resolution = (old whole).events.resolution_mm
  claim if cord_mm == 0 { succeeds and identical(result, old whole) }
  claim if succeeds {
    result.events.resolution_mm == resolution and is_one_trace(result.events.list)
  }

  // Whatever begins a pulse or more into the cable keeps its row and its loss, and moves by exactly
  // the cord's length.
  claim if succeeds and (old whole).fiber is not none {
    every i, event in seen {
      spec kept = i - seen.size + result.events.list.size
      if event.distance_mm >= cord_mm + resolution {
        kept >= 0
          and result.events.list[kept].distance_mm == event.distance_mm - cord_mm
          and result.events.list[kept].loss_mdb == event.loss_mdb
      }
    }
  }

  // The trace stops no further on than it did, and an end's dead zone is no shorter.
  claim if succeeds {
    spec (was, stop) = (seen[seen.size - 1], result.events.list[result.events.list.size - 1])
    stop.distance_mm <= max(was.distance_mm - cord_mm, 0)
      and if stop.kind == :end { stop.clear_at_mm >= was.clear_at_mm - cord_mm }
  }

  if cord_mm == 0 { return whole }
  all = whole.events.list
  (some(fiber), some(first)) = (whole.fiber, first_in_cable(all, cord_mm, doubt_mm))
    else return Reading.of_nothing(whole.events.resolution_mm)

  var events = Events(whole.events.resolution_mm)
  events.add(as_first(all[first], fiber, cord_mm, whole.events.resolution_mm))
  for i in first + 1..all.size {
    invariant every j, added in events.list {
      added.kind.is_final() == (j == events.list.size - 1 and i == all.size)
    }

    spec latest = events.list[events.list.size - 1]

    invariant latest.clear_at_mm <= max(all[i - 1].clear_at_mm - cord_mm, resolution)
    invariant every j in 0..i {
      spec kept = j - i + events.list.size
      if all[j].distance_mm >= cord_mm + resolution {
        kept >= 0
          and events.list[kept].distance_mm == all[j].distance_mm - cord_mm
          and events.list[kept].loss_mdb == all[j].loss_mdb
      }
    }

    events.add(moved(all[i], cord_mm))
  }

  launch_mm =
    all[..first].last_where(event => event.reflectance_mdb is not none)?.distance_mm else 0
  sections = sections_from(all[first], fiber, cord_mm, doubt_mm)
  Reading {
    events,
    fall: Fall { ..whole.fall, dark_mm: beyond(whole.fall.dark_mm, cord_mm) },
    fiber: Fiber {
      ..fiber,
      sections,
      origin_mm: F64(cord_mm),
      has_cord: true,
      launch_mm: F64(launch_mm - cord_mm),
    },
  }
}

// Returns the index of the cable's first event, or none if the trace surely stops in the cord.
fn first_in_cable(events: [Event], cord_mm: Millimeters, doubt_mm: F64) -> Size? {
  proved require not events.is_empty(), are_resolved(events, 1)

  // Nothing that begins in the cable is left out.
  claim every i, event in events {
    if event.distance_mm >= cord_mm { result is some(first) and first <= i }
  }

  // At most one event that begins in the cord is kept, and it reaches the cord's end.
  claim if result is some(first) {
    first < events.size
      and (every i in first + 1..events.size { events[i].distance_mm >= cord_mm })
      and (events[first].clear_at_mm > cord_mm
        or not is_surely_in_cord(events[first], cord_mm, doubt_mm))
  }

  next = events.partition_point(event => event.distance_mm < cord_mm)
  if next == 0 { return 0 }
  last = events[next - 1]

  // The last event that begins in the cord may be the connector, placed a little early.
  is_near = not is_surely_in_cord(last, cord_mm, doubt_mm)
  after = events.get(next) else return if is_near { next - 1 } else { none }
  is_nearest = cord_mm - last.distance_mm < after.distance_mm - cord_mm
  if last.clear_at_mm > cord_mm or (is_near and is_nearest) { next - 1 } else { next }
}

fn is_surely_in_cord(event: Event, cord_mm: Millimeters, doubt_mm: F64) -> Bool {
  F64(cord_mm - event.distance_mm - event.distance_error_mm) > doubt_mm
}

fn beyond(mm: Millimeters, cord_mm: Millimeters) -> Millimeters { max(mm - cord_mm, 0) }

fn moved(event: Event, cord_mm: Millimeters) -> Event {
  Event {
    ..event,
    distance_mm: beyond(event.distance_mm, cord_mm),
    clear_at_mm: beyond(event.clear_at_mm, cord_mm),
  }
}

// Moves the cable's first event, and gives it only the cable's part of its section. Within half a
// pulse of the cord's end it's the connector, which has none.
fn as_first(event: Event, fiber: Fiber, cord_mm: Millimeters, pulse_mm: Millimeters) -> Event {
  proved require not fiber.sections.is_empty()

  first = moved(event, cord_mm)
  if first.distance_mm <= pulse_mm / 2 {
    return Event { ..first, distance_mm: 0, section_loss_mdb: 0, section_mdb_per_km: 0 }
  }

  from = fiber.sections[start_of_cable(event, fiber, cord_mm)].line.at(shown_at(cord_mm, fiber))
  to = fiber.sections[section_before(event, fiber)].line.at(shown_at(event.distance_mm, fiber))
  Event {
    ..first,
    section_loss_mdb: to_mdb_or_fail(from - to),
    section_mdb_per_km: to_mdb_or_fail((from - to) / (F64(first.distance_mm) / 1e6)),
  }
}

// Returns the sample where the middle of the pulse is this far from the instrument.
fn shown_at(mm: Millimeters, fiber: Fiber) -> F64 {
  F64(mm) / fiber.mm_per_sample() + fiber.fitter.signal.pulse / 2.0
}

// Returns the index of the section that leads to an event. The noise may have placed a slight one
// up to halfway along the section on either side.
fn section_before(event: Event, fiber: Fiber) -> Size {
  x = shown_at(event.distance_mm, fiber)
  next = fiber.sections.partition_point(near => F64(near.span.from + near.span.to) / 2.0 < x)
  max(next - 1, 0)
}

// Returns the index of the cord's last section, or of the first section if the cord shows none.
fn start_of_cable(first: Event, fiber: Fiber, cord_mm: Millimeters) -> Size {
  // It's rounded as a dead zone's end is, so it follows any joint that was left out.
  next = fiber.sections.partition_point(
    section => fiber.to_mm(section.span.from).round() <= F64(cord_mm)
  )
  min(max(next - 1, 0), section_before(first, fiber))
}

// Returns the cord's last section, which the connector is measured against, and the cable's.
fn sections_from(first: Event, fiber: Fiber, cord_mm: Millimeters, doubt_mm: F64) -> List<Section> {
  proved require not fiber.sections.is_empty()

  signal = fiber.fitter.signal
  at = (F64(cord_mm) / signal.mm_per_sample).to_int_clamped(0, signal.size()) + 1

  // An event that surely begins in the cord holds a joint of the cord, even if the connector is
  // hidden in its tail. With no fiber ahead of it, it isn't compared.
  if is_surely_in_cord(first, cord_mm, doubt_mm) {
    return fiber.sections[section_before(first, fiber) + 1..].filter_map(section => {
      Section { ..section, span: try between(max(section.span.from, at), section.span.to) }
    })
  }

  // Two cords may differ in slope, so no section runs from one far into the cable.
  kept = fiber.sections[start_of_cable(first, fiber, cord_mm)..]
  span = kept[0].span
  if span.to - at < signal.width { return copy kept }
  (some(near), some(far)) = (between(span.from, at), between(at, span.to)) else return copy kept
  [Section { ..kept[0], span: near }, Section { ..kept[0], span: far }] + kept[1..]
}
