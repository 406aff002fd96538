// Locates faults along a fiber, from the trace of an optical time-domain reflectometer (OTDR).

// A panic would end the daemon, so every index and sum has to be proved.
must only panic explicitly

import ./baseline { read_both }
import ./comparison { compare }
import ./cord { cord_of, has_possible_cord }
import ./event { Millidecibels, Millimeters }
import ./matching { are_near }
import ./padding { recorded_part }
import ./reading { read_events }
import ./row { Row, Wear, are_apart, are_matched_once }
import ./settings { Settings }
import ./trace { Flaw, Trace, is_pulse_length }
import ./verdict { Verdict, agrees_with_verdict }
import ./wear { are_added_up, heeds, judge_wear, reflection_heeds, with_wear }

pub type Problem =
  | bad_trace(Flaw)
  | bad_baseline(Flaw)
  | bad_settings
  // The table needs this many rows.
  | table_too_small(Size)

pub data Summary {
  verdict: Verdict,
  // How many rows were filled. The last of them is where the trace stops.
  row_count: Size,
  // The pulse's length, rounded up to at least four whole samples. No two rows are closer than
  // this.
  resolution_mm: Millimeters,
  // Where the baseline stops, if there is one.
  baseline_reach_mm: Millimeters?,
  // How many of the baseline's events this trace passes without seeing, as a noisier one may.
  missing_count: Size,
  // The last row's running loss, so the final fall isn't counted.
  total_loss_mdb: Millidecibels,
  // The loss that has been added from the first fiber that both traces show to the last, joints
  // included.
  cable: Wear,
  // Where that comparison stops, or 0 if there's none.
  compared_to_mm: Millimeters,
  // The loss that has been added ahead of the first fiber, as by a dirty connector. It counts in
  // the cable's, unless a trace has a cord, which is then its first fiber. It takes
  // `has_same_reference`, equal pulse widths and a cable that's compared.
  launch_added_loss_mdb: Millidecibels?,
}

// Returns thresholds of 0.05 dB for a splice, 0.1 dB for a change, 0.5 dB for the whole cable and 5
// dB for a reflectance, for ordinary single-mode fiber at 1550 nm.
export fn default_settings() -> Settings { Settings {} }

// Reads a trace, compares it with the cable's earlier one if there is one, and fills the start of
// the table with its events in distance order. If it fails, the table is untouched.
//
// The table has to be zeroed, or hold rows from an earlier call.
export fn locate(trace: Trace, baseline: Trace?, settings: Settings, edit table: [Row]) -> Summary
    fails Problem {
  // No trace can hang the daemon.
  claim terminates

  // The table is filled whole or not at all, and nothing past its last row is touched.
  claim if fails { table == old table }
  claim if succeeds { 1 <= result.row_count <= table.size }
  claim if succeeds { table[result.row_count..] == (old table)[result.row_count..] }

  claim if succeeds { are_apart(table[..result.row_count], result.resolution_mm) }
  claim if succeeds { is_pulse_length(trace, result.resolution_mm) }
  claim if succeeds { are_matched_once(table[..result.row_count]) }
  claim if succeeds {
    agrees_with_verdict(table[result.row_count - 1].event, result.verdict)
  }

  // A cable is only called broken if the baseline saw further along it.
  claim if succeeds and result.verdict == :broken {
    baseline is not none
      and result.baseline_reach_mm is some(reach)
      and reach > table[result.row_count - 1].event.distance_mm
  }

  // So a cable that ends where it did, as far as that can be told, is never broken.
  claim if succeeds and result.verdict == :broken and result.baseline_reach_mm is some(reach) {
    spec end = table[result.row_count - 1].event
    reach >= end.clear_at_mm and reach > end.distance_mm + end.distance_error_mm
  }

  // Nor is one whose samples haven't changed at all, whatever group index each trace was given.
  claim if succeeds
      and baseline is some(earlier)
      and identical(Trace { ..earlier, group_index: trace.group_index }, trace) {
    result.verdict != :broken
  }

  // A trace that shows nothing of a long cable is always flagged.
  claim if succeeds and result.baseline_reach_mm is some(reach) {
    spec stop = table[result.row_count - 1]
    if stop.event.distance_mm == 0 and reach >= 20 * result.resolution_mm { stop.change == :new }
  }

  // The fiber never ends, and the trace never stops, before the last row.
  claim if succeeds {
    table[..result.row_count - 1].all(row => not row.event.kind.is_final())
  }

  // A row is only matched with something at its own place.
  claim if succeeds {
    every row in table[..result.row_count] {
      if row.baseline is some(earlier) { are_near(row.event, earlier.event) }
    }
  }

  // No crew is sent for a change below the daemon's threshold, or with no baseline to compare.
  claim if succeeds {
    every row in table[..result.row_count] {
      (if row.change == :worse { row.added_loss_mdb >= settings.min_change_mdb })
        and (if row.change == :better { -row.added_loss_mdb >= settings.min_change_mdb })
        and if baseline is none { row.change == :not_compared }
    }
  }

  claim if succeeds { are_added_up(table[..result.row_count]) }
  claim if succeeds {
    result.total_loss_mdb == table[result.row_count - 1].running_loss_mdb
  }

  claim if succeeds { heeds(result.cable, settings.min_cable_change_mdb) }
  claim if succeeds {
    every row in table[..result.row_count] {
      heeds(row.section, settings.min_change_mdb)
        and reflection_heeds(row.reflection, settings.min_reflectance_change_mdb)
        and if row.baseline is none { row.reflection.trend == :not_compared }
    }
  }

  // Two traces with different group indexes may be of different wavelengths.
  spec is_comparable = baseline is some(earlier) and earlier.group_index == trace.group_index
  claim if succeeds and not is_comparable {
    result.cable.trend == :not_compared
      and table[..result.row_count].all(row => row.reflection.trend == :not_compared)
  }

  // Sections are only compared as far as the cable is.
  claim if succeeds {
    every i, row in table[..result.row_count] {
      if row.section.trend != :not_compared {
        result.cable.trend != :not_compared
          and (i == 0 or table[i - 1].event.distance_mm < result.compared_to_mm)
      }
    }
  }

  // Neither trace's final fall is within what's compared.
  claim if succeeds {
    result.compared_to_mm <= table[result.row_count - 1].event.distance_mm
      and result.compared_to_mm <= (result.baseline_reach_mm else 0)
      and if result.cable.trend == :not_compared { result.compared_to_mm == 0 }
  }

  claim if succeeds {
    (result.launch_added_loss_mdb is not none)
      == (settings.has_same_reference
        and baseline is some(earlier)
        and earlier.pulse_width_ns == trace.pulse_width_ns
        and result.cable.trend != :not_compared)
  }

  claim if settings.min_cable_change_mdb <= 0 or settings.min_reflectance_change_mdb <= 0 {
    fails :bad_settings
  }

  claim if succeeds {
    has_possible_cord(trace) and if baseline is some(earlier) { has_possible_cord(earlier) }
  }

  if not settings.are_valid() { fail :bad_settings }
  limited = settings.limited()
  signal = recorded_part(trace) catch flaw { fail :bad_trace(flaw) }
  cord_mm = cord_of(trace) catch flaw { fail :bad_trace(flaw) }
  readings = read_events(signal, limited) catch flaw { fail :bad_trace(flaw) }
  (reading, earlier) = read_both(readings, cord_mm, trace, baseline, limited)

  found = compare(
    reading.events.list,
    reading.fall,
    signal.pulse_mm(),
    earlier.events,
    earlier.evidence,
    earlier.at_stop,
    limited,
  )
  rows = with_wear(found.rows, earlier.added_loss, earlier.spikes, settings)
  row_count = rows.size
  if row_count > table.size { fail :table_too_small(row_count) }
  table[..row_count].copy_from(rows)

  Summary {
    verdict: found.verdict,
    row_count,
    resolution_mm: reading.events.resolution_mm,
    baseline_reach_mm: earlier.events.last()?.distance_mm,
    missing_count: found.missing_count,
    total_loss_mdb: rows[row_count - 1].running_loss_mdb,
    cable: judge_wear(earlier.added_loss?.cable, settings.min_cable_change_mdb),
    compared_to_mm: earlier.added_loss?.until_mm else 0,
    launch_added_loss_mdb: earlier.added_loss?.launch_mdb,
  }
}
