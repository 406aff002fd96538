// Runs the library on simulated traces, and asks about its answers.

import ./bench { Cable, Instrument, Recording, record }
import ./event { Event, event_at }
import ./otdr { Summary, locate }
import ./reading { read_events }
import ./row { Change, Row, Trend, Wear }
import ./settings { Settings }
import ./trace { Signal, Trace }

pub data Report { summary: Summary, rows: List<Row> }

pub const blank_row = Row { event: event_at(0), change: :same, baseline: none, added_loss_mdb: 0 }

pub fn report(now: Recording, baseline: Recording?, settings: Settings = Settings {}) -> Report {
  var rows = List.filled(64, blank_row)
  earlier: Trace? = if baseline is some(recording) { recording.trace() } else { none }
  summary = locate(now.trace(), earlier, settings, edit rows)
  rows.truncate(summary.row_count)
  Report { summary, rows }
}

// Records a cable and any baseline, by default with one instrument, and reports on them.
pub fn report_on(
  cable: Cable,
  baseline: Cable?,
  instrument: Instrument,
  seed: Int,
  earlier: Instrument? = none,
) -> Report {
  now = record(cable, Instrument { ..instrument, seed: 2 * seed })
  known = baseline else return report(now, none)
  report(now, record(known, Instrument { ..(earlier else instrument), seed: 2 * seed + 1 }))
}

// Returns the events of one trace, with no comparison.
pub fn read(recording: Recording) -> List<Event> {
  read_events(Signal(recording.trace()), Settings {}).choose().events.list
}

// Tests that an event is at a place, by default to within its own distance error.
pub fn is_at(event: Event, meters: F64, within_m: F64? = none) -> Bool {
  within_mm = within_m.map(limit => limit * 1000.0) else F64(event.distance_error_mm)
  (F64(event.distance_mm) - meters * 1000.0).abs() <= within_mm
}

pub fn is_about(mdb: Int, db: F64, within_db: F64 = 0.05) -> Bool {
  (F64(mdb) / 1000.0).is_near(db, within_db)
}

pub fn is_wear(wear: Wear, trend: Trend, db: F64, within_db: F64 = 0.05) -> Bool {
  wear.trend == trend and is_about(wear.added_mdb, db, within_db)
}

pub fn Report.last(self) -> Row { @rows[@rows.size - 1] }

pub fn Report.is_broken_at(self, meters: F64) -> Bool {
  @summary.verdict == :broken and is_at(@last().event, meters)
}

pub fn Report.is_compared_to(self, meters: Int, within_m: Int = 100) -> Bool {
  (@summary.compared_to_mm - meters * 1000).abs() <= within_m * 1000
}

// Returns the rows that are new or worse, or whose sections are worse.
pub fn Report.flagged(self) -> List<Row> {
  @rows.filter(row => row.change is :new | :worse or row.section.trend == :worse)
}

pub fn Report.has_worn(self) -> Bool {
  ([@summary.cable] + @rows.map(row => row.section) + @rows.map(row => row.reflection)).any(
    wear => wear.trend is :worse | :better
  )
}

pub fn Report.changes(self) -> List<Change> { @rows.map(row => row.change) }

// Returns the rows that are new, worse or better.
pub fn Report.changed(self) -> List<Row> {
  @rows.filter(row => row.change is :new | :worse | :better)
}

pub fn is_uncompared(row: Row) -> Bool { row.change == :not_compared and row.added_loss_mdb == 0 }
