import ./event { event_at, events_of }

// Events that a pulse of 10 m has placed to within 5 m.
fn placed(meters: List<Int>) -> List<Event> {
  events_of(meters.map(at => Event { ..event_at(at), distance_error_mm: 5000 })).list
}

fn matches(meters: List<Int>, baseline: List<Int>) -> List<Int> {
  match_all(placed(meters), placed(baseline)).map(found => found else -1)
}

test "events are matched if they moved by no more than their errors" {
  expect matches([100, 210, 311], [100, 200, 300]) == [0, 1, -1]
}

test "a long cable may drift a little more" {
  expect matches([100_030, 200_051], [100_000, 200_000]) == [0, -1]
}

test "a new event just before an old one doesn't take its match" {
  expect matches([92, 102], [100]) == [-1, 0]
}

test "a tie goes to the earlier event, from either side" {
  expect matches([95, 105], [100]) == [0, -1]
  expect matches([100], [95, 105]) == [0]
}

test "nothing matches an empty list" {
  expect matches([100], []) == [-1] and matches([], [100]) == []
}

test "a group is the host of whatever begins inside it" {
  others = placed([100, 108, 116, 300])
  expect host(event_at(120), others) == 0
  expect host(event_at(99), others) is none and host(event_at(126), others) is none
}

test "the search agrees with trying every pair" (now: List<u8>, before: List<u8>) {
  events = placed(now.sorted().map(at => Int(at)))
  baseline = placed(before.sorted().map(at => Int(at)))
  found = match_all(events, baseline)
  for i, a in events {
    for j, b in baseline {
      is_mutual = baseline.find_min_by(e => (e.distance_mm - a.distance_mm).abs()) == j
        and events.find_min_by(e => (e.distance_mm - b.distance_mm).abs()) == i
      is_close = (a.distance_mm - b.distance_mm).abs() <= 10_000
        or max(a.distance_mm, b.distance_mm) < min(a.clear_at_mm, b.clear_at_mm)
      expect (found[i] == j) == (is_mutual and is_close)
    }
  }
}
