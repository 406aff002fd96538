// The events along a fiber, kept in distance order and grouped where the pulse can't separate them.
//
// Measurements are whole numbers from here on, so every comparison is exact.

pub type Millimeters = Int where 0 <= it <= 1_000_000_000_000_000

// Thousandths of a dB.
pub type Millidecibels = Int where -(1 << 60) <= it <= 1 << 60

// Only levels that no fiber gives can make this none.
pub fn to_mdb(db: F64) -> Millidecibels? {
  (db * 1000.0).round().to_int(-1_000_000_000, 1_000_000_000)
}

pub fn to_db(mdb: Int) -> F64 { F64(mdb) / 1000.0 }

pub type Kind =
  // A step with no reflection, such as a fusion splice or a bend.
  | splice
  // A spike, such as a connector or a crack.
  | reflection
  // Two or more events with no fiber to be seen between them.
  | group
  // The backscatter stops abruptly, well above the noise.
  | end
  // The trace can't be read any further, and the fiber may well go on.
  | out_of_range

pub data Event {
  kind: Kind,
  // Where the event begins, from the far end of any launch cord, and how far off that may be.
  distance_mm: Millimeters,
  distance_error_mm: Millimeters,
  // Where its dead zone ends. Whatever else lies before that is counted in this event.
  clear_at_mm: Millimeters,
  // A splice onto fiber that scatters more has a negative loss. Where the light is lost, this is
  // how far the trace fell before the noise hid it.
  loss_mdb: Millidecibels,
  // The standard error that the noise gives the loss.
  loss_error_mdb: Millidecibels,
  // The reflectance of its highest spike. It reads too low if the receiver saturated.
  reflectance_mdb: Millidecibels?,
  // The fiber that leads here from the event before, or from where the cable begins.
  section_loss_mdb: Millidecibels,
  section_mdb_per_km: Millidecibels,
}

pub fn Kind.is_final(self) -> Bool { self is :end | :out_of_range }

// Tests whether this is just the place where a trace could no longer be read, with no sudden loss.
pub fn Event.is_fade(self) -> Bool { @kind == :out_of_range and @loss_mdb == 0 }

// A partial loss is only the least that it could be, because its trace stops there.
pub data Loss { mdb: Millidecibels, error_mdb: Millidecibels, is_partial: Bool }

pub fn add_losses(a: Millidecibels, b: Millidecibels) -> Millidecibels {
  Millidecibels.of(a + b) else panic("no trace has a billion events of a million dB")
}

// Each event is at least `resolution` long, and is clear before any later one begins.
pub spec fn are_resolved(events: [Event], resolution: Int) -> Bool {
  (every event in events { event.distance_mm + resolution <= event.clear_at_mm })
    and every j in 0..events.size {
      every i in 0..j { events[i].clear_at_mm <= events[j].distance_mm }
    }
}

spec fn covers(outer: Event, inner: Event) -> Bool {
  outer.distance_mm <= inner.distance_mm and inner.clear_at_mm <= outer.clear_at_mm
}

pub type Events { pub readonly resolution_mm: Millimeters, pub readonly list: List<Event> }
  claim are_resolved(@list, @resolution_mm)

pub fn Events.new(resolution_mm: Millimeters) -> Events { Events { resolution_mm, list: [] } }

// Adds the next event along the fiber, in one group with any that it can't be told from.
pub fn Events.add(edit self, event: Event) {
  claim @resolution_mm == old @resolution_mm

  // Nothing is lost in a group.
  claim @list.sum(e => e.loss_mdb) == (old @list).sum(e => e.loss_mdb) + event.loss_mdb
  claim @list.size >= 1 and covers(@list[@list.size - 1], event)
  claim @list.size - 1 <= (old @list).size
  claim every i, earlier in old @list {
    if i < @list.size - 1 { @list[i] == earlier } else { covers(@list[@list.size - 1], earlier) }
  }

  // An event that's clear of the others stays apart. Otherwise it's called a group, or the end.
  spec is_apart = every earlier in old @list { earlier.clear_at_mm <= event.distance_mm }
  claim is_apart == (@list.size == (old @list).size + 1)
  claim @list[@list.size - 1].kind
    == if is_apart or event.kind.is_final() { event.kind } else { Kind.group }
  claim if is_apart {
    @list[@list.size - 1] == Event { ..event, clear_at_mm: @list[@list.size - 1].clear_at_mm }
  }

  least = Millimeters.of(event.distance_mm + @resolution_mm) else panic("a trace is shorter")
  var added = Event { ..event, clear_at_mm: max(event.clear_at_mm, least) }
  var kept = @list.size
  while kept > 0 and added.distance_mm < @list[kept - 1].clear_at_mm {
    kept -= 1
    added = merge(@list[kept], added)
  }

  @list.truncate(kept)
  @list.push(added)
}

fn merge(near: Event, far: Event) -> Event {
  Event {
    ..near,
    kind: if far.kind.is_final() { far.kind } else { :group },
    distance_mm: min(near.distance_mm, far.distance_mm),
    clear_at_mm: max(near.clear_at_mm, far.clear_at_mm),
    loss_mdb: add_losses(near.loss_mdb, far.loss_mdb),
    loss_error_mdb: add_losses(near.loss_error_mdb, far.loss_error_mdb),
    reflectance_mdb: match (near.reflectance_mdb, far.reflectance_mdb) {
      (some(a), some(b)) => max(a, b)
      else => near.reflectance_mdb else far.reflectance_mdb
    },
  }
}
