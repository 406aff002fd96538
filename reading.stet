// Reads one trace as a list of events.

import ./event { Event, Events, Kind, Millidecibels, Millimeters }
import ./floor { Span, find_floor, lit_spans }
import ./line { Line }
import ./noise { Noise, measure_noise, measure_slope }
import ./sections { Section, find_sections }
import ./settings { Settings }
import ./shape { Gap, Shape, significance }
import ./trace { Signal, to_power }

pub fn read_events(signal: Signal, settings: Settings) -> Events {
  var events = Events(to_mm(signal, F64(signal.width)))
  lit = lit_spans(signal, find_floor(signal))
  noise = measure_noise(signal, lit) else return events
  usual = measure_slope(signal, lit) else return events
  sections = find_sections(signal, lit, noise, usual, to_db(settings.min_loss_mdb))
  first = sections.first() else return events

  var reader = Reader { signal, noise, settings, last_x: 0.0, last_level: first.line.at(0.0) }
  for i in 1..sections.size {
    if reader.event_between(sections[i - 1], sections[i]) is some(found) { events.add(found) }
  }

  events
}

// Walks along the sections, and remembers where the fiber since the last event began.
type Reader { signal: read Signal, noise: Noise, settings: Settings, last_x: F64, last_level: F64 }

// Returns none if the sections meet with no real step, as where only the slope changes.
fn Reader.event_between(edit self, near: Section, far: Section) -> Event? {
  span = Span { from: near.span.to, to: max(far.span.from, near.span.to) }
  middle = F64(span.from + span.to) / 2.0
  step = near.line.at(middle) - far.line.at(middle)

  // The smaller a step is beside the noise, the more samples it takes to see which side is which.
  doubt = (30.0 * (@noise.at(far.line.at(middle)) / step).powi(2)).to_int_clamped(0, @signal.size())
  search = Span {
    from: span.from - min(doubt, near.span.size() / 2),
    to: Size.of(span.to + min(doubt, far.span.size() / 2)) else panic("it's inside the trace"),
  }

  shape = @gap(span, search, near, far.line).shape()
  x = shape.start + @signal.pulse / 2.0
  loss = near.line.at(x) - far.line.at(x)
  error = (near.line.variance_at(x) + far.line.variance_at(x)).sqrt()
  least = max(to_db(@settings.min_loss_mdb), significance * error)
  if shape.kind == :splice and min(loss.abs(), step.abs()) < least { return none }

  found = Event {
    ..@event(shape, near, loss),
    clear_at_mm: to_mm(@signal, F64(span.to)),
    loss_error_mdb: to_mdb(error),
  }

  (@last_x, @last_level) = (x, far.line.at(x))
  if shape.height_db is not none { return found }
  Event { ..found, distance_error_mm: to_mm(@signal, F64(max(doubt, @signal.width / 2))) }
}

fn Reader.gap(self, span: Span, search: Span, near: Section, after: Line) -> Gap {
  min_loss_db = to_db(@settings.min_loss_mdb)
  Gap { signal: @signal, noise: @noise, span, search, before: near.line, after, min_loss_db }
}

fn Reader.event(self, shape: Shape, near: Section, loss_db: F64) -> Event {
  x = shape.start + @signal.pulse / 2.0
  section_loss = @last_level - near.line.at(x)
  section_km = max(x - @last_x, 1.0) * @signal.mm_per_sample / 1e6
  Event {
    kind: shape.kind,
    distance_mm: to_mm(@signal, shape.start),
    distance_error_mm: to_mm(@signal, F64(@signal.width / 2)),
    clear_at_mm: to_mm(@signal, shape.start),
    loss_mdb: to_mdb(loss_db),
    loss_error_mdb: 0,
    reflectance_mdb: shape.height_db.map(height => @reflectance(height)),
    section_loss_mdb: to_mdb(section_loss),
    section_mdb_per_km: to_mdb(section_loss / section_km),
  }
}

// A longer pulse scatters more back, so the same reflection stands lower above it.
fn Reader.reflectance(self, height_db: F64) -> Millidecibels {
  ratio = (to_power(height_db) - 1.0) * @signal.pulse_width_ns
  to_mdb(to_db(@settings.backscatter_mdb) + 10.0 * ratio.log10())
}

// An event that seems to begin just before the first sample is at the instrument.
fn to_mm(signal: Signal, x: F64) -> Millimeters {
  mm = (max(x, 0.0) * signal.mm_per_sample).round().to_int() else panic("a distance is finite")
  Millimeters.of(mm) else panic("a trace lasts at most a second")
}

fn to_mdb(db: F64) -> Millidecibels {
  mdb = (db * 1000.0).round().to_int() else panic("a measurement is finite")
  Millidecibels.of(mdb) else panic("a measurement is under a billion dB")
}

fn to_db(mdb: Int) -> F64 { F64(mdb) / 1000.0 }
