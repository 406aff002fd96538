// Looks at what two traces show of the reflection at each event that they share.

import ./event { Event, Millidecibels, to_mdb }
import ./fiber { Fiber, lacks_reflection }
import ./matching { partner }
import ./settings { Settings }
import ./shape { min_height_db }
import ./trace { share_per_db, to_power }

// A reflectance as its table gives it, and how much lower and higher it may really be. Those take
// in four times its error.
pub data Spike {
  mdb: Millidecibels,
  below_mdb: Millidecibels,
  above_mdb: Millidecibels,
  // It may be any amount higher, as if it saturated the receiver.
  is_least: Bool,
}

pub type Spikes =
  // There's nothing to compare, or one of the traces couldn't have shown it.
  | unknown
  // Only the later trace has a spike, or only the baseline, and the other would surely have shown
  // it.
  | started
  | stopped
  // The later trace's, and the baseline's.
  | both(Spike, Spike)

// Returns an item for each of `events`, which are those of `now`.
pub fn find_spikes(
  events: [Event],
  baseline: [Event],
  now: Fiber,
  before: Fiber,
  settings: Settings,
) -> List<Spikes> {
  claim result.size == events.size

  List.filled_by(events.size, i => {
    j = partner(events, i, baseline) else return :unknown
    (event, earlier) = (events[i], baseline[j])
    is_alike = holds_only(earlier, events, i, baseline, now)
      and holds_only(event, baseline, j, events, before)
    if not is_alike { return :unknown }

    match (spike_of(event, now, settings), spike_of(earlier, before, settings)) {
      (some(spike), some(old_spike)) => :both(spike, old_spike)
      (some(spike), none) if surely_lacks(before, earlier, spike, event, settings) => :started
      (none, some(spike)) if surely_lacks(now, event, spike, earlier, settings) => :stopped
      else => :unknown
    }
  })
}

// Tests that `other`, which is one of `others`, holds nothing of a trace but the event at `index`.
// Otherwise the two traces group the events there differently, or this one doesn't show them all.
fn holds_only(other: Event, events: [Event], index: Size, others: [Event], fiber: Fiber) -> Bool {
  first = fiber.sections.first() else return false
  fiber.place_mm(first.span.from) < F64(other.distance_mm) and [index - 1, index + 1].all(i => {
    if not 0 <= i < events.size { return true }

    // A long pulse may place a group over a pulse late, and miss its first member.
    slack_mm = if partner(events, i, others) is none { 3 * other.distance_error_mm } else { 0 }
    other.clear_at_mm <= events[i].distance_mm
      or events[i].clear_at_mm <= other.distance_mm - slack_mm
  })
}

// Returns the samples that hold an event's spike. An end's may go on for a pulse beyond its dead
// zone.
fn samples_of(event: Event, fiber: Fiber) -> (Size, Size) {
  late_mm = if event.kind.is_final() { fiber.fitter.signal.resolution_mm } else { 0 }
  (
    sample_at(fiber, event.distance_mm - event.distance_error_mm),
    sample_at(fiber, event.clear_at_mm + late_mm),
  )
}

fn sample_at(fiber: Fiber, mm: Int) -> Size {
  fiber.x_at(F64(mm)).round().to_int_clamped(0, fiber.fitter.signal.size())
}

// A spike may have saturated the receiver if it comes within 0.1 dB of the trace's highest level.
// One that's shorter than a sample may have fallen between two.
fn may_be_cut_short(fiber: Fiber, event: Event) -> Bool {
  signal = fiber.fitter.signal
  (from, to) = samples_of(event, fiber)
  signal.pulse < 1.0 or signal.window(from, to).any(level => level >= signal.top - min_height_db)
}

// Tests that a trace would surely have shown a spike at its `own` event, if the other trace's were
// there.
fn surely_lacks(fiber: Fiber, own: Event, spike: Spike, other: Event, settings: Settings) -> Bool {
  if own.reflectance_mdb is not none or own.is_fade() or may_be_cut_short(fiber, own) {
    return false
  }

  weakest = Event { ..other, reflectance_mdb: Millidecibels.of(spike.mdb - spike.below_mdb) }
  lacks_reflection(fiber, weakest, settings, at_end: own.kind.is_final())
}

fn spike_of(event: Event, fiber: Fiber, settings: Settings) -> Spike? {
  mdb = try event.reflectance_mdb
  signal = fiber.fitter.signal
  (from, to) = samples_of(event, fiber)
  next = fiber.sections.partition_point(section => section.span.from < from)
  line = (try fiber.sections.get(max(next - 1, 0))).line

  // These are all shares of the backscatter's power before the event. What the event loses, or
  // gains, may be in the spike or under it.
  height =
    F64.pow(10.0, (F64(mdb) - F64(settings.backscatter_mdb)) / 10_000.0) / signal.pulse_width_ns
  step = (1.0 - to_power(-F64(event.loss_mdb) / 1000.0)).abs()
  variance = fiber.fitter.variance_at(F64(from)) / max(signal.pulse / 2.0, 1.0)
    + line.variance_at(F64(from)) * (1.0 + height).powi(2)
  doubt = step + 4.0 * share_per_db * variance.sqrt()

  // A slow receiver spreads a short pulse out, and a long pulse runs close spikes together. Neither
  // changes the area.
  var area = 0.0
  for i, level in signal.window(from, to) {
    area += max(to_power(level - line.at(F64(from + i))) - 1.0, 0.0) / signal.pulse
  }

  spread_db = 10.0 * (max(area, height) / height).log10()

  // An offset passes for backscatter, so a spike seems lower beside it.
  hidden_db = 2.0 * fiber.trust.hidden_db(line.at(F64(from)))

  // Some of a tail is lost in the noise, and an offset is only roughly known.
  unseen_db = 1.5 * (spread_db + hidden_db)
  Spike {
    mdb,
    below_mdb: try to_mdb(-10.0 * max(1.0 - doubt / height, 0.001).log10()),
    above_mdb: try to_mdb(10.0 * (1.0 + doubt / height).log10() + unseen_db),
    is_least: may_be_cut_short(fiber, event),
  }
}
