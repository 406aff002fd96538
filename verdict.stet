// Says what became of the cable as a whole, and settles the last row, from where each trace stops.
//
// Each of those is a list of rules, and the first rule that applies decides. So their order is part
// of what they say.

import ./event { Event, Kind, Loss, Millimeters }
import ./known_loss { is_explained, known_loss }
import ./matching { are_near, tolerance_mm }
import ./reading { Fall }
import ./row { Row }
import ./stop_evidence { StopEvidence }

pub type Verdict =
  // The trace doesn't reach an end. The fiber may be sound, and this is never a break.
  | out_of_range
  // The fiber ends abruptly, where the baseline showed more of it.
  | broken
  // It ends where it did in the baseline.
  | same_end
  // It goes on past the baseline's end, as after a repair.
  | longer
  // It ends, but there's no baseline that surely shows enough fiber to say whether it should.
  | uncompared_end

// The last row is an end exactly when the verdict speaks of one.
pub spec fn agrees_with_verdict(last: Event, verdict: Verdict) -> Bool {
  last.kind == if verdict == :out_of_range { Kind.out_of_range } else { Kind.end }
}

// All that's known about the place where a trace stops.
pub data Stop {
  event: Event,
  fall: Fall,
  // The baseline's own last event, if there is a baseline.
  old_stop: Event?,
  // What the baseline already lost here.
  known: Loss?,
  evidence: StopEvidence,
  // The light goes on plain fiber, surely short of where the baseline's did.
  is_early: Bool,
  // The trace shows none of a cable that the baseline saw far along.
  has_lost_all: Bool,
}

// `pulse_mm` is the length of the later trace's pulse.
pub fn Stop.new(
  event: Event,
  fall: Fall,
  pulse_mm: Millimeters,
  baseline: [Event],
  known: Loss?,
  evidence: StopEvidence,
) -> Stop {
  Stop {
    event,
    fall,
    old_stop: baseline.last(),
    known,
    evidence,
    is_early: evidence.leaves_plain_fiber
      and not evidence.may_be_receiver
      and stops_early(event, fall.dark_mm, baseline),
    has_lost_all: has_lost_all(event, pulse_mm, baseline),
  }
}

pub fn Stop.verdict(self) -> Verdict {
  // A fade is never a break, and nor is an end that the baseline didn't see past.
  claim if @event.kind != :end { result == :out_of_range }
  claim if result == :broken {
    @old_stop is some(b) and b.distance_mm > @event.distance_mm and not are_near(@event, b)
  }

  // A cut isn't excused if it's 5 dB deeper than any known loss, and well short of the old end,
  // unless the baseline's own trace leaves it in doubt.
  spec is_deeper = if @known is some(loss) {
    not loss.is_partial and @event.loss_mdb >= loss.mdb + 5000
  }

  spec is_in_doubt = @evidence.may_be_floor or @evidence.may_be_receiver or @evidence.falls_alike
  claim if @event.kind == :end and is_deeper and not is_in_doubt and @old_stop is some(b) {
    spec slack = @event.distance_error_mm + b.distance_error_mm + b.distance_mm / 5000
    if b.distance_mm >= @event.clear_at_mm and b.distance_mm > @event.distance_mm + slack {
      result == :broken
    }
  }

  if @event.kind != :end { return :out_of_range }
  before = @old_stop else return :uncompared_end
  is_near = are_near(@event, before)
  if before.distance_mm > @event.distance_mm and not is_near { return @verdict_if_short() }

  // A new crack before a sound end looks like a cut there, so that's no break in itself.
  if @is_early { return :out_of_range }
  if before.kind != :end { return :uncompared_end }
  if is_near { :same_end } else { :longer }
}

// An end that the baseline saw well past is a break, unless something accounts for it.
fn Stop.verdict_if_short(self) -> Verdict {
  // Steep fiber loses its light slowly, so it explains no end, even if it's an event.
  if is_explained(@event, @known) and not @evidence.cuts_steep_fiber { return :out_of_range }
  if @evidence.may_be_floor { return :out_of_range }
  if @evidence.may_be_receiver { return :uncompared_end }
  if @falls_as_before() { return :out_of_range }
  :broken
}

// Returns the last row. `by_loss` is what that would be if it were judged like any other.
pub fn Stop.last_row(self, by_loss: Row, verdict: Verdict) -> Row {
  event = @reported_event(verdict)
  as_new = Row { event, change: :new, baseline: none, added_loss_mdb: 0 }
  as_uncompared = Row { ..by_loss, event, change: :not_compared, added_loss_mdb: 0 }

  // The baseline's trace doesn't show that the light went any further than it does now.
  is_excused = @evidence.may_be_receiver or @falls_as_before()

  // No event of the baseline accounts for these, even if one is near.
  if @has_lost_all or @is_early { return as_new }
  if @evidence.cuts_steep_fiber and verdict == :broken { return as_new }

  // A last stretch that has lost 2 dB more is always flagged, and a row that stays worse is.
  if @has_faded_more() and (by_loss.change != :worse or is_excused) { return as_new }

  if by_loss.change is :new | :worse and is_excused { return as_uncompared }
  if by_loss.change == :new and is_explained(@event, @known) { return as_uncompared }
  Row { ..by_loss, event }
}

fn Stop.reported_event(self, verdict: Verdict) -> Event {
  match verdict {
    // An end that the verdict doubts isn't called one.
    :out_of_range => Event { ..@event, kind: :out_of_range }
    // An end is matched by where it begins, but a crew digs for a break. So its error reaches the
    // place where the light goes, which is within its dead zone.
    :broken => {
      reach_mm = min(@fall.edge_error_mm, @event.clear_at_mm - @event.distance_mm - 1)
      Event { ..@event, distance_error_mm: max(@event.distance_error_mm, reach_mm) }
    }
    :same_end | :longer | :uncompared_end => @event
  }
}

// A cut in steep fiber outweighs any likeness to the baseline beyond it.
fn Stop.falls_as_before(self) -> Bool { @evidence.falls_alike and not @evidence.cuts_steep_fiber }

fn Stop.has_faded_more(self) -> Bool {
  @evidence.has_lost_more and @event.kind == :out_of_range and @old_stop is not none
}

// A trace that shows no fiber should have, if the baseline reached this many of its pulse lengths.
const min_reach_pulses = 20

// A cut near the instrument leaves no fiber to be seen. So does a pulse that's far too weak, and
// both need looking at.
fn has_lost_all(last: Event, pulse_mm: Millimeters, baseline: [Event]) -> Bool {
  last.kind.is_final()
    and last.distance_mm == 0
    and baseline.last() is some(reach)
    and reach.distance_mm >= min_reach_pulses * pulse_mm
}

// Tests whether a trace loses its light surely sooner than the baseline lost its own, and not to
// any other loss that the baseline knew.
fn stops_early(last: Event, dark_mm: Millimeters, baseline: [Event]) -> Bool {
  old_stop = baseline.last() else return false
  last.kind.is_final()
    and not (last.is_fade() or old_stop.is_fade())
    and old_stop.distance_mm - last.distance_mm > tolerance_mm(last, old_stop)
    and not is_explained(last, known_loss(last, dark_mm, baseline[..baseline.size - 1], none))
}
