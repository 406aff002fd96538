// Pairs the events of two traces of one cable.
//
// Two events are a pair if each is the other's nearest, and they're near enough to be one thing. So
// a new fault beside an old splice can't take the splice's place.

import ./event { Event }

// Heat changes a buried fiber's optical length by less than one part in this many.
const drift = 5000

// Returns how far apart two traces may place the same thing.
pub fn tolerance_mm(a: Event, b: Event) -> Int {
  a.distance_error_mm + b.distance_error_mm + max(a.distance_mm, b.distance_mm) / drift
}

// Tests whether two events are at one place, or one of them begins in the other's dead zone.
pub fn are_near(a: Event, b: Event) -> Bool {
  (a.distance_mm - b.distance_mm).abs() <= tolerance_mm(a, b)
    or a.distance_mm <= b.distance_mm < a.clear_at_mm
    or b.distance_mm <= a.distance_mm < b.clear_at_mm
}

pub spec fn are_in_order(events: [Event]) -> Bool {
  every j in 0..events.size {
    every i in 0..j { events[i].distance_mm < events[j].distance_mm }
  }
}

// Returns the index of the event that begins nearest to `other`, or the earlier of two that tie.
fn nearest(events: [Event], other: Event) -> Size? {
  claim (result is none) == events.is_empty()
  claim if result is some(found) { found < events.size }
  claim if are_in_order(events) and result is some(found) {
    every event in events {
      (events[found].distance_mm - other.distance_mm).abs()
        <= (event.distance_mm - other.distance_mm).abs()
    }
  }

  at = other.distance_mm
  next = events.partition_point(event => event.distance_mm < at)
  if events.is_empty() { return none }
  if next == 0 { return 0 }
  if next == events.size { return next - 1 }
  if at - events[next - 1].distance_mm <= events[next].distance_mm - at { next - 1 } else { next }
}

// Returns the index in `others` of the event that's paired with `events[index]`.
pub fn partner(events: [Event], index: Size, others: [Event]) -> Size? {
  require index < events.size
  claim if result is some(found) {
    found < others.size and are_near(events[index], others[found])
  }

  // No other event is a better match.
  claim if are_in_order(others) and result is some(found) {
    every other in others {
      (others[found].distance_mm - events[index].distance_mm).abs()
        <= (other.distance_mm - events[index].distance_mm).abs()
    }
  }

  // An event that hasn't moved is always found.
  claim if are_in_order(events) and are_in_order(others) {
    every j, other in others {
      if other.distance_mm == events[index].distance_mm { result == j }
    }
  }

  found = try nearest(others, events[index])
  if nearest(events, others[found]) == index and are_near(events[index], others[found]) {
    found
  } else {
    none
  }
}

// Returns each event's partner in the baseline.
pub fn match_all(events: [Event], baseline: [Event]) -> List<Size?> {
  claim result.size == events.size
  claim every i in 0..events.size { result[i] == partner(events, i, baseline) }

  // No baseline event is matched twice.
  claim every j in 0..result.size {
    every i in 0..j { result[i] is none or result[i] != result[j] }
  }

  List.filled_by(events.size, i => partner(events, i, baseline))
}

// One trace may see a group where the other sees its members, and only one of those can be its
// partner. For another member, this returns the group's index in `others`.
pub fn host(member: Event, others: [Event]) -> Size? {
  claim if result is some(found) { found < others.size }

  next = others.partition_point(other => other.distance_mm <= member.distance_mm)
  if next > 0 and member.distance_mm < others[next - 1].clear_at_mm { next - 1 } else { none }
}
