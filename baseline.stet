// Reads a cable's baseline, and measures the later trace against it. comparison.stet and wear.stet
// then judge what this finds.

import ./attenuation { AddedLoss, measure_added_loss }
import ./cord { cord_of, without_cord }
import ./event { Event, Millimeters }
import ./evidence { Evidence, gather }
import ./otdr { Problem }
import ./padding { recorded_part }
import ./reading { Reading, Readings, is_whole, read_events }
import ./settings { Settings }
import ./spikes { Spikes, find_spikes }
import ./stop_evidence { StopEvidence, gather_at_stop }
import ./trace { Trace, is_group_index }
import ./witness { shows_recovery_as_fiber }

// A baseline's events, and what its trace shows against the one that was read.
pub data Baseline {
  events: List<Event>,
  // These have an item for each event of the later trace.
  evidence: List<Evidence>,
  spikes: List<Spikes>,
  at_stop: StopEvidence = StopEvidence {},
  added_loss: AddedLoss? = none,
}

fn Baseline.unknown(now: Reading) -> Baseline {
  Baseline {
    events: [],
    evidence: List.filled(now.events.list.size, Evidence {}),
    spikes: List.filled(now.events.list.size, Spikes.unknown),
  }
}

// Returns the reading of the cable in the later trace, and its baseline. Each trace may show that
// the other ends in fiber, and not in a recovery.
pub inline fn read_both(
  take readings: Readings,
  cord_mm: Millimeters,
  trace: Trace,
  baseline: Trace?,
  settings: Settings,
) -> (Reading, Baseline) fails Problem {
  from readings

  given = baseline else {
    now = without_cord(readings.choose(), cord_mm) catch flaw { fail :bad_trace(flaw) }
    unknown = Baseline.unknown(now)
    return (now, unknown)
  }

  // It's read with the later trace's group index, so that equal times are equal distances.
  if not is_group_index(given.group_index) { fail :bad_baseline(:bad_group_index) }
  signal = recorded_part(Trace { ..given, group_index: trace.group_index }) catch flaw {
    fail :bad_baseline(flaw)
  }

  old_cord_mm = cord_of(given) catch flaw { fail :bad_baseline(flaw) }
  earlier = read_events(signal, settings) catch flaw { fail :bad_baseline(flaw) }

  is_fiber = shows_recovery_as_fiber(earlier, readings, old_cord_mm - cord_mm, settings)
  was_fiber = shows_recovery_as_fiber(readings, earlier, cord_mm - old_cord_mm, settings)
  now = without_cord(readings.choose(is_fiber), cord_mm) catch flaw { fail :bad_trace(flaw) }
  found = measure_baseline(
    earlier.choose(was_fiber),
    given,
    old_cord_mm,
    trace,
    now,
    settings,
  ) catch flaw {
    fail :bad_baseline(flaw)
  }

  (now, found)
}

fn measure_baseline(
  take whole: Reading,
  given: Trace,
  cord_mm: Millimeters,
  trace: Trace,
  now: Reading,
  settings: Settings,
) -> Baseline {
  proved require whole.events.resolution_mm >= 1, is_whole(whole, whole.events.resolution_mm)
  proved require not now.events.list.is_empty()
  claim if succeeds {
    result.evidence.size == now.events.list.size and result.spikes.size == now.events.list.size
  }

  var found = Baseline.unknown(now)
  share = (given.group_index / trace.group_index - 1.0).abs()
  doubt_mm = share * F64(max(cord_mm, trace.cord_mm))
  before = without_cord(whole, cord_mm, doubt_mm)
  found.events = with_whole_fall(before).map(event => with_scale_error(event, share, doubt_mm))
  (some(fiber), some(earlier)) = (now.fiber, before.fiber) else return found
  found.evidence = gather(now.events.list, found.events, fiber, earlier, settings)
  found.at_stop = gather_at_stop(now.events.list, found.events, fiber, earlier)
  if given.group_index == trace.group_index {
    // A longer pulse scatters more back.
    has_same_scale = settings.has_same_reference and given.pulse_width_ns == trace.pulse_width_ns
    found.added_loss =
      measure_added_loss(now.events.list, found.events, fiber, earlier, has_same_scale)
    found.spikes = find_spikes(now.events.list, found.events, fiber, earlier, settings)
  }

  found
}

// An end may hold the joints just before it, and then the fiber itself ends anywhere in the fall
// that follows. So to a later trace, all of that fall is the dead zone of the baseline's last
// event. A recovery is no such fall, if it has been found to hold nothing.
fn with_whole_fall(reading: Reading) -> List<Event> {
  var events = copy reading.events.list
  if reading.fiber is some(fiber) and fiber.shows_only_recovery() { return events }
  if edit events.last() is some(last) {
    last.clear_at_mm = max(last.clear_at_mm, reading.fall.dark_mm)
  }

  events
}

// The baseline's own index may have been right for it, as at another wavelength. Its distances are
// then off by a share of themselves, and by `doubt_mm`, which is that share of a cord.
fn with_scale_error(event: Event, share: F64, doubt_mm: F64) -> Event {
  error_mm = F64(event.distance_error_mm) + share * F64(event.distance_mm) + doubt_mm
  Event {
    ..event,
    distance_error_mm: error_mm.to_int(0, 1_000_000_000_000_000)
      else panic("an index is at most 4"),
  }
}
