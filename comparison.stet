// Says how each event has changed since the baseline, going by its loss. verdict.stet has the last
// word on the last row.

import ./event { Event, Loss, Millimeters, add_losses }
import ./evidence { Evidence }
import ./known_loss { cannot_explain, goes_past, known_loss, loss_around }
import ./matching { are_near, host, match_all, partner }
import ./reading { Fall }
import ./row { Change, Match, Row, are_matched_once }
import ./settings { Settings }
import ./steps { Step }
import ./stop_evidence { StopEvidence }
import ./verdict { Stop, Verdict, agrees_with_verdict }

// The missing events are those of the baseline that this trace passes without seeing.
pub data Comparison { rows: List<Row>, verdict: Verdict, missing_count: Size }

// A change is real if it's this many times the error of the losses.
const change_significance = 4

// Each list ends with its trace's last event. With no baseline, that one is empty. `fall` and
// `pulse_mm` are the later trace's.
pub fn compare(
  events: [Event],
  fall: Fall,
  pulse_mm: Millimeters,
  baseline: [Event],
  evidence: [Evidence],
  at_stop: StopEvidence,
  settings: Settings,
) -> Comparison {
  require not events.is_empty(), evidence.size == events.size

  // Each event gets its row, and only the last one's kind and distance error may change.
  claim result.rows.size == events.size
  claim every i, row in result.rows {
    spec (kind, distance_error_mm) = (row.event.kind, row.event.distance_error_mm)
    row.event == Event { ..events[i], kind, distance_error_mm }
      and (row.event == events[i] or i == events.size - 1)
  }

  // That error only grows for a break, to reach where the light goes within its dead zone.
  spec cut = events[events.size - 1]
  spec reach_mm = min(fall.edge_error_mm, cut.clear_at_mm - cut.distance_mm - 1)
  claim result.rows[events.size - 1].event.distance_error_mm
    == if result.verdict == :broken {
      max(cut.distance_error_mm, reach_mm)
    } else {
      cut.distance_error_mm
    }

  claim every i, row in result.rows {
    if partner(events, i, baseline) is some(j) and (row.change != :new or i < events.size - 1) {
      row.baseline == Match { index: j, event: baseline[j] }
    } else {
      row.baseline is none
    }
  }

  // Part of a loss is never taken for all of it. If a trace stops before the other's event is over,
  // the only change that can be reported is that it has already lost more.
  claim every row in result.rows {
    if row.baseline is some(earlier)
        and events[events.size - 1].distance_mm < earlier.event.clear_at_mm {
      row.change != :better and (row.added_loss_mdb == 0 or row.change == :worse)
    }
  }

  claim every row in result.rows {
    if baseline.last() is some(last) and last.distance_mm < row.event.clear_at_mm {
      row.change != :worse and (row.added_loss_mdb == 0 or row.change == :better)
    }
  }

  // The place where a baseline merely faded has no loss to improve on.
  claim every row in result.rows {
    if row.baseline is some(earlier) and earlier.event.is_fade() { row.change != :better }
  }

  // Nothing is worse or better unless the two traces themselves differ that way, if they can be
  // measured there.
  claim every i, row in result.rows {
    if evidence[i].step is some(step) and settings.min_change_mdb > 0 {
      (if row.change == :worse { step.added_mdb > 0 })
        and if row.change == :better { step.added_mdb < 0 }
    }
  }

  // Before the trace's last row, nothing is new unless the baseline's trace is different there.
  claim every i, row in result.rows {
    if row.change == :new and not events[i].kind.is_final() {
      evidence[i].is_new_reflection
        or (evidence[i].step is some(step) and step.added_mdb.abs() >= settings.min_loss_mdb)
    }
  }

  // But if it clearly is, and has no event near, the row is new.
  claim every i, row in result.rows {
    spec is_different = evidence[i].is_new_reflection
      or (evidence[i].step is some(step)
        and step.added_mdb >= max(settings.min_loss_mdb, 4 * step.error_mdb))
    if is_different
        and i < events.size - 1
        and not events[i].kind.is_final()
        and baseline.last() is some(last)
        and events[i].distance_mm < last.distance_mm
        and baseline.all(earlier => not are_near(events[i], earlier)) {
      row.change == :new
    }
  }

  // Nothing is called the same unless it was compared, with a match or in the baseline's trace.
  claim every i, row in result.rows {
    if row.change == :same { row.baseline is not none or evidence[i].step is not none }
  }

  // A row's change never disagrees with its added loss.
  claim every row in result.rows {
    (if row.change == :worse { row.added_loss_mdb >= settings.min_change_mdb })
      and if row.change == :better { -row.added_loss_mdb >= settings.min_change_mdb }
  }

  // A trace that shows no fiber is new if the baseline reached 20 of its pulse lengths.
  spec is_new = result.rows[events.size - 1].change == :new
  spec is_all_lost = cut.kind.is_final()
    and cut.distance_mm == 0
    and baseline.last() is some(last)
    and last.distance_mm >= 20 * pulse_mm
  claim if is_all_lost { is_new }

  // A last stretch that has surely lost 2 dB more is flagged, and no other fade is new.
  spec has_faded_more =
    at_stop.has_lost_more and cut.kind == :out_of_range and not baseline.is_empty()
  claim if has_faded_more { result.rows[events.size - 1].change is :new | :worse }
  claim if cut.is_fade() and is_new { is_all_lost or has_faded_more }

  // An end raises no alarm if all that the baseline shows beyond it may be its receiver's light.
  spec may_be_receiver = at_stop.may_be_receiver
  claim if may_be_receiver { result.verdict != :broken }
  claim if may_be_receiver and not (is_all_lost or has_faded_more) {
    result.rows[events.size - 1].change is not :new | :worse
  }

  // An end on steep fiber is a new break, however much the baseline lost around it.
  spec is_steep_cut = at_stop.cuts_steep_fiber
  claim if is_steep_cut
      and cut.kind == :end
      and baseline.last() is some(last)
      and last.distance_mm > cut.distance_mm
      and not are_near(cut, last)
      and not at_stop.may_be_floor
      and not may_be_receiver {
    result.verdict == :broken and is_new
  }

  // Otherwise, light that goes just as it did in the baseline is no break.
  spec falls_alike = at_stop.falls_alike and not is_steep_cut
  claim if falls_alike { result.verdict != :broken }

  // A trace that loses its light on plain fiber, surely short of where the baseline did, is new and
  // has no sound end, unless the baseline's other losses could explain it.
  spec is_short = at_stop.leaves_plain_fiber
    and not may_be_receiver
    and cut.kind.is_final()
    and not cut.is_fade()
    and baseline.last() is some(last)
    and not last.is_fade()
    and last.distance_mm - cut.distance_mm
      > cut.distance_error_mm + last.distance_error_mm + last.distance_mm / 5000
  claim if is_short and cannot_explain(baseline[..baseline.size - 1], cut, fall.dark_mm) {
    is_new and result.verdict is :broken | :out_of_range
  }

  // An end that's within the distance errors of the old one is never doubted.
  claim if cut.kind == :end
      and baseline.last() is some(last)
      and last.kind == :end
      and (last.distance_mm - cut.distance_mm).abs()
        <= cut.distance_error_mm + last.distance_error_mm {
    result.verdict == :same_end
  }

  // Light that's lost where the baseline lost nearly as much is no break, unless that was to steep
  // fiber. The cases above aside, it isn't new either.
  claim every j, earlier in baseline {
    spec stop = result.rows[events.size - 1]
    if stop.event.distance_mm < earlier.clear_at_mm
        and earlier.distance_mm < stop.event.clear_at_mm
        and stop.event.loss_mdb < earlier.loss_mdb + 5000
        and not is_steep_cut {
      result.verdict != :broken
        and (not is_new or is_all_lost or has_faded_more or (is_short and j == baseline.size - 1))
    }
  }

  // But a cut is a break if it's 5 dB deeper than all the losses around it, and the baseline's
  // last event is further on, with light to be seen on the way there.
  claim if cut.kind == :end
      and baseline.last() is some(last)
      and last.kind.is_final()
      and last.distance_mm > cut.distance_mm
      and not at_stop.may_be_floor
      and not may_be_receiver
      and not falls_alike
      and goes_past(baseline, cut, fall.dark_mm)
      and cut.loss_mdb >= loss_around(cut, fall.dark_mm, baseline) + 5000 {
    result.verdict == :broken
  }

  claim if at_stop.may_be_floor { result.verdict != :broken }

  claim are_matched_once(result.rows)
  claim agrees_with_verdict(result.rows[events.size - 1].event, result.verdict)
  claim if events[events.size - 1].kind != :end { result.verdict == :out_of_range }
  claim if result.verdict == :broken {
    baseline.last() is some(last) and last.distance_mm > cut.distance_mm and not are_near(cut, last)
  }

  claim if baseline.is_empty() { result.rows.all(row => row.change == :not_compared) }

  now = Side(events, baseline)
  var before = Side(baseline, events)

  // The last row's fall is compared with all that the baseline lost there, and not just its match.
  last = events.size - 1
  known = known_loss(events[last], fall.dark_mm, baseline, now.partners[last])
  if now.partners[last] is some(j) and known is some(loss) {
    before.losses[j] = Loss { ..loss, is_partial: loss.is_partial or before.losses[j].is_partial }
  }

  var rows = List.filled_by(events.size, i => {
    if now.partners[i] is some(j) {
      matched_row(
        events[i],
        now.losses[i],
        Match { index: j, event: baseline[j] },
        before.losses[j],
        evidence[i],
        settings,
      )
    } else {
      Row {
        event: events[i],
        change: unmatched_change(now.is_regrouped[i], events[i], baseline, evidence[i], settings),
        baseline: none,
        added_loss_mdb: 0,
      }
    }
  })

  stop = Stop(events[last], fall, pulse_mm, baseline, known, at_stop)
  verdict = stop.verdict()
  rows[last] = stop.last_row(rows[last], verdict)

  var missing_count: Size = 0
  for j, event in baseline {
    is_gone = before.partners[j] is none and not before.is_regrouped[j]
    if is_gone and is_in_view(event, events) { missing_count += 1 }
  }

  Comparison { rows, verdict, missing_count }
}

// How one trace's events stand to the other's. An event's loss here includes that of its neighbors,
// if the other trace saw them all as one.
type Side { partners: List<Size?>, losses: List<Loss>, is_regrouped: List<Bool> }

fn Side.new(events: [Event], others: [Event]) -> Side {
  partners = match_all(events, others)
  var losses = List.filled_by(events.size, i => {
    stops_inside =
      partners[i] is some(j) and events[events.size - 1].distance_mm < others[j].clear_at_mm
    Loss {
      mdb: events[i].loss_mdb,
      error_mdb: events[i].loss_error_mdb,
      is_partial: events[i].kind.is_final() or stops_inside,
    }
  })

  var is_regrouped = List.filled(events.size, false)
  for i, member in events {
    if partners[i] is not none or member.kind.is_final() { continue }
    group = host(member, others) else continue
    leader = partner(others, group, events) else continue
    is_regrouped[i] = true
    losses[leader] = Loss {
      ..losses[leader],
      mdb: add_losses(losses[leader].mdb, member.loss_mdb),
      error_mdb: add_losses(losses[leader].error_mdb, member.loss_error_mdb),
    }
  }

  Side { partners, losses, is_regrouped }
}

fn matched_row(
  event: Event,
  now: Loss,
  earlier: Match,
  before: Loss,
  evidence: Evidence,
  settings: Settings,
) -> Row {
  listed = Step {
    added_mdb: add_losses(now.mdb, -before.mdb),
    error_mdb: add_losses(now.error_mdb, before.error_mdb),
  }

  // The two tables may share a loss out differently among neighbors and sections, so what they
  // call a change has to show between the traces themselves.
  var step = listed, is_doubtful = false
  if is_clear(listed, settings.min_change_mdb) {
    match evidence.step {
      some(direct) => if not bears_out(direct, listed, settings) { step = direct }
      none => is_doubtful = listed.added_mdb.abs()
          <= max(leeway_mdb(event), leeway_mdb(earlier.event))
        or (evidence.leads_to_steep_fiber and listed.added_mdb < 0)
    }
  }

  if is_doubtful or evidence.is_at_launch {
    return Row { event, change: :not_compared, baseline: earlier, added_loss_mdb: 0 }
  }

  added = step.added_mdb
  is_real = is_clear(step, settings.min_change_mdb)

  is_cut_off = now.is_partial
  was_cut_off = before.is_partial
  change: Change = if is_real and added > 0 and not was_cut_off {
    :worse
  } else if is_real and added < 0 and not is_cut_off and not earlier.event.is_fade() {
    :better
  } else if (event.kind == :end and earlier.event.kind == :end) or not (is_cut_off or was_cut_off) {
    :same
  } else {
    :not_compared
  }

  is_known = change != :not_compared and not (is_cut_off and was_cut_off)
  Row { event, change, baseline: earlier, added_loss_mdb: if is_known { added } else { 0 } }
}

// Tests whether a difference reaches a threshold, and is more than the noise explains.
pub fn is_clear(step: Step, least_mdb: Int) -> Bool {
  step.added_mdb.abs() >= least_mdb and step.added_mdb.abs() / change_significance >= step.error_mdb
}

// Returns how far a table may be wrong about an event's loss, beyond the noise. The fiber may have
// a share of 0.1 dB for each km of its dead zone, and the last of a reflection's tail may hide 0.2
// dB.
fn leeway_mdb(event: Event) -> Int {
  (event.clear_at_mm - event.distance_mm) / 10_000
    + if event.reflectance_mdb is none { 0 } else { 200 }
}

// The direct measure may be the noisier, so half of the listed change is enough.
fn bears_out(direct: Step, listed: Step, settings: Settings) -> Bool {
  shown_mdb = if listed.added_mdb > 0 { direct.added_mdb } else { -direct.added_mdb }
  2 * shown_mdb >= settings.min_change_mdb
    and (2 * shown_mdb >= listed.added_mdb.abs() or is_clear(direct, 0))
}

fn unmatched_change(
  is_regrouped: Bool,
  event: Event,
  baseline: [Event],
  evidence: Evidence,
  settings: Settings,
) -> Change {
  if is_regrouped { return :regrouped }
  if not is_in_view(event, baseline) { return :not_compared }
  if event.kind.is_final() or evidence.is_new_reflection { return :new }

  // The baseline may have had this event, just under the threshold or too deep in its noise.
  step = evidence.step else return :not_compared
  if is_clear(step, settings.min_loss_mdb) { :new } else { :same }
}

// Tests whether the other trace reaches far enough to have seen an event. The place where a trace
// merely fades isn't something that another could see.
fn is_in_view(event: Event, others: [Event]) -> Bool {
  not event.is_fade() and others.last() is some(last) and event.distance_mm < last.distance_mm
}
