import ./event { Kind, event_at, events_of }

// Compares two traces, whose pulse of 10 m places events to within 5 m. The baseline's trace shows
// no loss that isn't among its events.
fn compared(now: List<Event>, before: List<Event>, dark_m: Int = 0) -> Comparison {
  steps = placed(now).map(event => step_of(F64(event.loss_mdb) / 1000.0))
  compare(placed(now), dark_m * 1000, placed(before), steps, Settings {})
}

fn step_of(difference_db: F64, error_db: F64 = 0.0) -> Step? { Step { difference_db, error_db } }

fn placed(found: List<Event>) -> List<Event> {
  events_of(found.map(e => Event { ..e, distance_error_mm: 5000 })).list
}

fn end_at(meters: Int) -> Event { event_at(meters, 9000, :end) }

fn fade_at(meters: Int) -> Event { event_at(meters, 0, :out_of_range) }

fn Comparison.changes(self) -> List<Change> { @rows.map(row => row.change) }

test "each event is the same, worse, better or new, and those that went are counted" {
  before = [event_at(100), event_at(200), event_at(300, 500), event_at(500), end_at(900)]
  now = [event_at(102, 199), event_at(200, 200), event_at(300), event_at(400), end_at(900)]
  found = compared(now, before)
  expect found.changes() == [:same, :worse, :better, :new, :same]
  expect found.rows.map(row => Int(row.added_loss_mdb)) == [99, 100, -400, 0, 0]
  expect found.rows.map(row => row.baseline?.index else -1) == [0, 1, 2, -1, 4]
  expect found.verdict == :same_end and found.missing_count == 1
}

test "a change that the noise could explain is no change" {
  noisy = Event { ..event_at(100, 290), loss_error_mdb: 50 }
  expect compared([noisy, end_at(900)], [event_at(100), end_at(900)]).changes() == [:same, :same]
}

// Judges an event with no match, by how far its loss is from what the baseline's trace shows.
fn unmatched(kind: Kind, difference_db: F64, error_db: F64) -> Change {
  now = placed([event_at(100, 300, kind), end_at(900)])
  steps = [step_of(difference_db, error_db), none]
  compare(now, 0, placed([end_at(900)]), steps, Settings {}).rows[0].change
}

test unmatched {
  :splice, 0.049, 0.0   => :same
  :splice, 0.05, 0.0    => :new
  :splice, 0.2, 0.051   => :same
  :splice, 0.2, 0.049   => :new
  :reflection, 0.0, 0.0 => :new
  :group, 0.0, 0.0      => :new
}

test "a group is compared with all of the members that the other trace could separate" {
  group = Event { ..event_at(100, 700, :group), clear_at_mm: 140_000 }
  members = [event_at(100, 300), event_at(125, 400), end_at(900)]
  merged = compared([group, end_at(900)], members)
  expect merged.changes() == [:same, :same] and merged.missing_count == 0
  expect compared(members, [group, end_at(900)]).changes() == [:same, :regrouped, :same]
}

test "part of a group is only compared with it if it's surely worse than all of it" {
  before = [Event { ..event_at(100, 700, :group), clear_at_mm: 160_000 }, end_at(900)]
  (second_mdb, change, added_mdb) =
    each((100, Change.not_compared, 0), (499, :not_compared, 0), (500, :worse, 100))
  found = compared([event_at(100, 300), event_at(125, second_mdb), fade_at(159)], before)
  expect found.changes() == [change, :regrouped, :not_compared]
  expect found.rows.map(row => Int(row.added_loss_mdb)) == [added_mdb, 0, 0]
}

test "a trace that gets past a group has seen all of its loss" {
  before = [Event { ..event_at(100, 700, :group), clear_at_mm: 160_000 }, end_at(900)]
  expect compared([event_at(100, 300), fade_at(160)], before).changes()[0] == :better
}

test "a cut is a break, and what lies beyond it isn't missing" {
  found = compared([event_at(100), end_at(400)], [event_at(100), event_at(700), end_at(900)])
  expect found.verdict == :broken and found.changes() == [:same, :new] and found.missing_count == 0
}

test "a cut at a splice is a break, and is matched with that splice" {
  found = compared([end_at(700)], [event_at(700), end_at(900)])
  expect found.verdict == :broken and found.changes() == [:worse]
  expect found.rows[0].baseline?.index == 0
}

test "light that's lost at a known splitter is out of range" {
  found = compared([end_at(700)], [event_at(700, 10_000), end_at(900)])
  expect found.verdict == :out_of_range and found.rows[0].event.kind == :out_of_range
  expect found.changes() == [:not_compared]
}

test "light that's lost in a group's dead zone has to fall 5 dB further than the whole group" {
  before = [Event { ..event_at(100, 10_000, :group), clear_at_mm: 160_000 }, end_at(900)]
  (meters, fall_mdb, verdict, change) = each(
    (159, 14_999, Verdict.out_of_range, Change.not_compared),
    (159, 15_000, :broken, :new),
    (160, 5000, :broken, :new),
  )

  found = compared([event_at(100, 300), event_at(meters, fall_mdb, :end)], before)
  expect found.verdict == verdict and found.rows[1].change == change
}

test "a splitter just past a fall's dead zone only explains it if a known loss began the fall" {
  (first_mdb, dark_m, verdict) =
    each((3000, 130, Verdict.out_of_range), (300, 130, :broken), (3000, 120, :broken))
  before = [event_at(100, first_mdb), event_at(120, 10_000), end_at(900)]
  expect compared([end_at(100)], before, dark_m).verdict == verdict
}

test "a fade is out of range, however far short of the baseline it falls" {
  found = compared([fade_at(each(0, 400, 700, 900))], [event_at(700), end_at(900)])
  expect found.verdict == :out_of_range and found.changes() == [:not_compared]
}

test "a sudden loss that takes a trace out of range is new" {
  found = compared([event_at(400, 3000, :out_of_range)], [end_at(900)])
  expect found.verdict == :out_of_range and found.changes() == [:new]
}

test "nothing is new where the baseline couldn't see" {
  found = compared([event_at(100), event_at(600), end_at(900)], [fade_at(500)])
  expect found.changes() == [:new, :not_compared, :not_compared] and found.missing_count == 0
}

fn verdict_for(end_m: Int, baseline_m: Int, kind: Kind) -> Verdict {
  compared([end_at(end_m)], [event_at(baseline_m, 9000, kind)]).verdict
}

test verdict_for {
  889, 900, :end          => :broken
  890, 900, :end          => :same_end
  910, 900, :end          => :same_end
  911, 900, :end          => :longer
  889, 900, :out_of_range => :broken
  900, 900, :out_of_range => :uncompared_end
  999, 900, :out_of_range => :uncompared_end
}

test "with no baseline, nothing is compared or broken" {
  found = compared([event_at(100), end_at(900)], [])
  expect found.verdict == :uncompared_end and found.changes() == [:not_compared, :not_compared]
}
