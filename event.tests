// An event with nothing to it but a place, in meters, and a loss.
pub fn event_at(meters: Int, loss_mdb: Millidecibels = 100, kind: Kind = :splice) -> Event {
  Event {
    kind,
    distance_mm: meters * 1000,
    distance_error_mm: 0,
    clear_at_mm: meters * 1000,
    loss_mdb,
    loss_error_mdb: 0,
    reflectance_mdb: none,
    section_loss_mdb: 0,
    section_mdb_per_km: 0,
  }
}

// Collects events as a pulse of 10 m would see them.
pub fn events_of(found: List<Event>) -> Events {
  var events = Events(10_000)
  for event in found { events.add(event) }
  events
}

test "events a whole pulse apart stay apart" {
  expect events_of([event_at(100), event_at(110)]).list.map(e => e.kind) == [:splice, :splice]
}

test "closer events are one group, with all their loss and the strongest reflection" {
  weak = Event { ..event_at(109, 200), reflectance_mdb: -50_000 }
  strong = Event { ..event_at(118, -50), reflectance_mdb: -30_000 }
  [group] = events_of([event_at(100), weak, strong]).list else panic("not one row")
  expect group.kind == :group and group.loss_mdb == 250 and group.reflectance_mdb == -30_000
  expect group.distance_mm == 100_000 and group.clear_at_mm == 128_000
}

test "a group that holds the end is still the end" {
  [end] = events_of([event_at(100), event_at(105, 9000, :end)]).list else panic("not one row")
  expect end.kind == :end and end.loss_mdb == 9100
}

test "each row begins where a place is a pulse or more from the place before" (places: List<u8>) {
  meters = places.sorted().map(place => Int(place))
  var starts = List<Int>()
  for i, place in meters {
    if i == 0 or place - meters[i - 1] >= 10 { starts.push(place * 1000) }
  }

  expect events_of(meters.map(place => event_at(place))).list.map(e => Int(e.distance_mm)) == starts
}
