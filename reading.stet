// Reads one trace as a list of events.

import ./ending { drop_error_mdb, find_dark, find_edge }
import ./event { Event, Events, Kind, Millidecibels, Millimeters, to_db }
import ./extent { Extent, find_extent }
import ./fiber { Fiber }
import ./fitting { Fit, fit_sections }
import ./floor { Floor, Span, find_floor }
import ./line { Line }
import ./noise { Noise, UsualSlope }
import ./recovery { Recovery, find_recovery }
import ./sections { Section }
import ./settings { Settings }
import ./shape { Gap, Shape, significance }
import ./trace { Flaw, Signal, to_mdb_or_fail, to_power }

pub data Reading {
  // The last event is the fiber's end, or the place where the trace goes out of range.
  events: Events,
  fall: Fall = Fall {},
  // This is none if the trace shows no backscatter.
  fiber: Fiber? = none,
}

// How the light goes at a trace's last event. A group may come to hold that event, so this isn't
// part of it.
pub data Fall {
  // Where the trace reaches its floor, or 0 if it doesn't. The event's loss is all of the fall
  // until there.
  dark_mm: Millimeters = 0,
  // How far from the event the light may really go, if that follows steep fiber or holds joints.
  // Otherwise this is 0.
  edge_error_mm: Millimeters = 0,
}

// Its last event, and no other, is where the trace stops, and any fiber has a section.
pub spec fn is_whole(reading: Reading, resolution_mm: Int) -> Bool {
  events = reading.events.list
  reading.events.resolution_mm == resolution_mm
    and events.size >= 1
    and (every i, event in events { event.kind.is_final() == (i == events.size - 1) })
    and if reading.fiber is some(fiber) { not fiber.sections.is_empty() }
}

// A trace as it reads with no recovery, and with one if it may end in that.
pub data Readings { plain: Reading, recovered: Reading? = none }

pub spec fn are_readings_of(readings: Readings, resolution_mm: Int) -> Bool {
  is_whole(readings.plain, resolution_mm)
    and if readings.recovered is some(reading) { is_whole(reading, resolution_mm) }
}

pub fn read_events(signal: Signal, settings: Settings) -> Readings {
  claim if succeeds { are_readings_of(result, signal.resolution_mm) }

  // The rule on recoveries takes no end away.
  claim if succeeds and result.plain.has_end() and result.recovered is some(reading) {
    reading.has_end()
  }

  floor = find_floor(signal)
  fit = fit_sections(signal, floor, to_db(settings.min_step_mdb()))
  recovery = if fit is some(found) {
    find_recovery(found.fitter, found.sections, floor)
  } else {
    none
  }

  found = recovery else return Readings { plain: read_fit(signal, floor, fit, none, settings) }
  recovered = read_fit(signal, floor, fit, found, settings)
  plain = read_fit(signal, floor, fit, none, settings)
  if plain.has_end() and not recovered.has_end() { return Readings { plain } }
  Readings { plain, recovered }
}

// Returns the reading with a recovery, unless there's none, or it's known to be fiber.
pub fn Readings.choose(take self, is_fiber: Bool = false) -> Reading {
  match take @recovered {
    some(reading) if not is_fiber => reading
    else => @plain
  }
}

fn Reading.has_end(self) -> Bool { @events.list.last()?.kind == :end }

fn read_fit(
  signal: Signal,
  floor: Floor,
  take fit: Fit?,
  recovery: Recovery?,
  settings: Settings,
) -> Reading {
  from signal, fit
  claim if succeeds { is_whole(result, signal.resolution_mm) }

  some(Fit { usual, fitter, sections: steady, last_noise }) =
    take fit else return Reading.of_nothing(signal.resolution_mm)
  extent = find_extent(fitter, steady, floor, recovery)
    else return Reading.of_nothing(signal.resolution_mm)
  launch_db = extent.sections[0].line.at(0.0)
  var reader = Reader {
    signal,
    noise: usual.noise,
    usual: usual.slope,
    settings,
    last_x: 0.0,
    last_level: launch_db,
  }

  var events = reader.read_joints(extent.sections)
  reader.noise = last_noise
  ending = reader.read_ending(extent)
  events.add(ending.event)
  fiber = Fiber {
    fitter,
    offset: extent.floor.offset,
    goes_dark: extent.goes_dark,
    trust: extent.floor.trust(signal),
    sections: extent.sections,
    floor_db: floor.level,
    recovery,
    launch_db,
  }

  Reading { events, fall: ending.fall, fiber }
}

// A trace with no backscatter can't tell a cut at the instrument from a pulse that's too weak.
pub fn Reading.of_nothing(resolution_mm: Millimeters) -> Reading {
  var events = Events(resolution_mm)
  events.add(Event {
    kind: :out_of_range,
    distance_mm: 0,
    distance_error_mm: 0,
    clear_at_mm: 0,
    loss_mdb: 0,
    loss_error_mdb: 0,
    reflectance_mdb: none,
    section_loss_mdb: 0,
    section_mdb_per_km: 0,
  })

  Reading { events }
}

// Walks along the sections, and remembers where the fiber since the last event began.
type Reader {
  signal: read Signal,
  noise: Noise,
  usual: UsualSlope,
  settings: Settings,
  last_x: F64,
  last_level: F64,
}

// Returns the events between the sections.
fn Reader.read_joints(edit self, sections: [Section]) -> Events {
  claim if succeeds {
    result.resolution_mm == old @signal.resolution_mm
      and result.list.all(e => not e.kind.is_final())
  }

  var events = Events(@signal.resolution_mm)
  for i in 1..sections.size {
    if @event_between(sections[i - 1], sections[i]) is some(found) { events.add(found) }
  }

  events
}

// Returns none if the sections meet with no real step, as where only the slope changes.
fn Reader.event_between(edit self, near: Section, far: Section) -> Event? {
  claim if succeeds and result is some(event) { not event.kind.is_final() }

  span = Span { from: near.span.to, to: max(far.span.from, near.span.to) }
  middle = F64(span.from + span.to) / 2.0
  step = near.line.at(middle) - far.line.at(middle)

  // The smaller a step is beside the noise, the more samples it takes to see which side is which.
  // Steep fiber soon parts from the other side, even with no step.
  is_steep = near.is_steep or far.is_steep
  parting = if is_steep { (near.line.slope - far.line.slope).abs() * @signal.pulse } else { 0.0 }
  size = max(step.abs(), parting)
  doubt = (30.0 * (@noise.at(far.line.at(middle)) / size).powi(2)).to_int_clamped(0, @signal.size())
  search = Span {
    from: span.from - min(doubt, near.span.size() / 2),
    to: Size.of(span.to + min(doubt, far.span.size() / 2)) else panic("it's inside the trace"),
  }

  gap = @gap(span, search, near, far.line)
  shape = gap.shape()
  x = shape.start + @signal.pulse / 2.0
  after = @level_before(far, x)
  loss = near.line.at(x) - after
  error = (near.line.variance_at(x) + far.line.variance_at(x)).sqrt()

  // Splices that never stray from one ramp by the threshold are left out together.
  min_loss_db = to_db(@settings.min_loss_mdb)
  is_slight = min(loss.abs(), step.abs()) < max(min_loss_db, significance * error)
  if is_slight and Gap { ..gap, min_loss_db }.shape().kind == :splice { return none }

  found = Event {
    ..@event(shape, near, loss),
    clear_at_mm: to_mm(@signal, F64(span.to)),
    loss_error_mdb: to_mdb_or_fail(error),
  }

  (@last_x, @last_level) = (x, after)
  if shape.height_db is not none { return found }
  Event { ..found, distance_error_mm: to_mm(@signal, F64(max(doubt, @signal.width / 2))) }
}

// Returns the level that a section's backscatter would have at `x`, which is before it. A short or
// steep section may owe its slope to splices, so the fiber in a long gap has the usual one instead.
fn Reader.level_before(self, section: Section, x: F64) -> F64 {
  is_ordinary = section.span.size() >= 8 * @signal.width
    and section.line.slope >= @usual.slope - @usual.margin()
  if is_ordinary { return section.line.at(x) }
  known_from = max(x, F64(section.span.from - @signal.width))
  section.line.at(known_from) - @usual.slope * (known_from - x)
}

data Ending { event: Event, fall: Fall = Fall {} }

// Reads what follows the last section. That's a plain fade, unless the light goes at an edge.
fn Reader.read_ending(self, extent: Extent) -> Ending {
  proved require not extent.sections.is_empty()
  claim if succeeds { result.event.kind.is_final() }

  last = extent.sections[extent.sections.size - 1]
  fade = @event(Shape { kind: :out_of_range, start: F64(last.span.to), height_db: none }, last, 0.0)
  dark = find_dark(@signal, extent.dark_db(), last.span.to) else return Ending { event: fade }
  dark_mm = to_mm(@signal, F64(dark))

  span = Span { from: last.span.to, to: dark }
  shape = @gap(span, span, last, Line { ..last.line, level: extent.dark_db(), slope: 0.0 }).shape()
  edge = find_edge(@signal, extent, last, shape, dark)
    else return Ending { event: fade, fall: Fall { dark_mm } }

  kind: Kind = if edge.is_end(@signal, extent, dark, @usual.slope) { :end } else { :out_of_range }
  event = Event {
    ..@event(Shape { ..shape, kind }, last, edge.drop_db),
    clear_at_mm: to_mm(@signal, edge.clear_at(@signal, extent)),
    loss_error_mdb: drop_error_mdb,
  }

  edge_error_mm = to_mm(@signal, edge.error(@signal, last, shape.start))
  Ending { event, fall: Fall { dark_mm, edge_error_mm } }
}

fn Reader.gap(self, span: Span, search: Span, near: Section, after: Line) -> Gap {
  min_loss_db = to_db(@settings.min_step_mdb())
  Gap { signal: @signal, noise: @noise, span, search, before: near.line, after, min_loss_db }
}

fn Reader.event(self, shape: Shape, near: Section, loss_db: F64) -> Event {
  // A line is read at the middle of the pulse, but steep fiber loses too much in the half that's
  // beyond its end.
  x = shape.start + if near.is_steep and shape.kind.is_final() { 0.0 } else { @signal.pulse / 2.0 }
  section_loss = @last_level - near.line.at(x)
  section_km = max(x - @last_x, 1.0) * @signal.mm_per_sample / 1e6
  Event {
    kind: shape.kind,
    distance_mm: to_mm(@signal, shape.start),
    distance_error_mm: to_mm(@signal, F64(@signal.width / 2)),
    clear_at_mm: to_mm(@signal, shape.start),
    loss_mdb: to_mdb_or_fail(loss_db),
    loss_error_mdb: 0,
    reflectance_mdb: shape.height_db.map(height => @reflectance(height)),
    section_loss_mdb: to_mdb_or_fail(section_loss),
    section_mdb_per_km: to_mdb_or_fail(section_loss / section_km),
  }
}

// A longer pulse scatters more back, so the same reflection stands lower above it.
fn Reader.reflectance(self, height_db: F64) -> Millidecibels {
  // The height stays in dB, since that of a wild trace may be too great to have a power.
  ratio = (1.0 - to_power(-height_db)) * @signal.pulse_width_ns
  to_mdb_or_fail(to_db(@settings.backscatter_mdb) + 2.0 * height_db + 10.0 * ratio.log10())
}

// An event that seems to begin just before the first sample is at the instrument.
fn to_mm(signal: Signal, x: F64) -> Millimeters {
  mm = (max(x, 0.0) * signal.mm_per_sample).round()
  mm.to_int(0, 1_000_000_000_000) else fail Flaw.not_a_fiber
}
