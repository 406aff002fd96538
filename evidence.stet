// Looks in the baseline's own trace for each of a trace's events. The baseline's table may lack one
// that was always there, because it was too slight for that pulse, or was counted with a neighbor.

import ./difference { has_cord }
import ./event { Event }
import ./fiber { Fiber, lacks_reflection }
import ./matching { partner }
import ./settings { Settings }
import ./steps { Step, measure_steps }

pub data Evidence {
  // This is none if the event's loss can't be measured in both traces.
  step: Step? = none,
  // The event reflects, and the baseline would surely have shown that.
  is_new_reflection: Bool = false,
  // Steep fiber follows, whose loss the baseline may count as this event's.
  leads_to_steep_fiber: Bool = false,
  // One of the traces can't tell this joint from its launch or its cord, so it can't be compared.
  is_at_launch: Bool = false,
}

// Returns the evidence for each of `events`, which are those of `now`. `baseline` has those of
// `before`.
pub fn gather(
  events: [Event],
  baseline: [Event],
  now: Fiber,
  before: Fiber,
  settings: Settings,
) -> List<Evidence> {
  claim result.size == events.size

  steps = measure_steps(events, now, before)
  List.filled_by(events.size, i => Evidence {
    step: steps[i],
    is_new_reflection: not is_at_launch(events[i], now, before)
      and lacks_reflection(before, events[i], settings),
    leads_to_steep_fiber: now.section_at(F64(events[i].clear_at_mm) + now.ramp_mm())?.is_steep
      == true,
    is_at_launch: not events[i].kind.is_final()
      and (is_at_launch(events[i], now, before)
        or (partner(events, i, baseline) is some(j) and is_at_launch(baseline[j], now, before))),
  })
}

// A cord shows joints that another trace has in its launch's dead zone, and may add one of its own
// to the connector. This tests whether an event begins before either trace's first section.
fn is_at_launch(event: Event, now: Fiber, before: Fiber) -> Bool {
  has_cord(now, before) and (begins_after(now, event) or begins_after(before, event))
}

fn begins_after(fiber: Fiber, event: Event) -> Bool {
  fiber.sections.first() is some(first) and F64(event.distance_mm) < fiber.place_mm(first.span.from)
}
