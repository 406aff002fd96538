import ./event { Kind, event_at, events_of }

// Compares two traces, whose pulse of 10 m places events to within 5 m. The baseline's trace shows
// no loss that isn't among its events.
fn compared(now: List<Event>, before: List<Event>, dark_m: Int = 0) -> Comparison {
  evidence = placed(now).map(event => Evidence { step: step_of(event, before) })
  compare(
    placed(now),
    Fall { dark_mm: dark_m * 1000 },
    10_000,
    placed(before),
    evidence,
    StopEvidence {},
    Settings {},
  )
}

// An event that has a baseline event around it is left to the two tables.
fn step_of(event: Event, before: List<Event>) -> Step? {
  if placed(before).any(earlier => are_near(event, earlier)) { return none }
  Step { added_mdb: event.loss_mdb, error_mdb: 0 }
}

fn placed(found: List<Event>) -> List<Event> {
  events_of(found.map(e => Event { ..e, distance_error_mm: 5000 })).list
}

fn end_at(meters: Int) -> Event { event_at(meters, 9000, :end) }

fn fade_at(meters: Int) -> Event { event_at(meters, 0, :out_of_range) }

fn Comparison.changes(self) -> List<Change> { @rows.map(row => row.change) }

test "each event is the same, worse, better or new, and those that went are counted" {
  before = [event_at(100), event_at(200), event_at(300, 500), event_at(500), end_at(900)]
  now = [event_at(102, 199), event_at(200, 200), event_at(300), event_at(400), end_at(900)]
  found = compared(now, before)
  expect found.changes() == [:same, :worse, :better, :new, :same]
  expect found.rows.map(row => Int(row.added_loss_mdb)) == [99, 100, -400, 0, 0]
  expect found.rows.map(row => row.baseline?.index else -1) == [0, 1, 2, -1, 4]
  expect found.verdict == :same_end and found.missing_count == 1
}

test "a change that the noise could explain is no change" {
  noisy = Event { ..event_at(100, 290), loss_error_mdb: 50 }
  expect compared([noisy, end_at(900)], [event_at(100), end_at(900)]).changes() == [:same, :same]
}

fn first_row(now: [Event], before: [Event], evidence: [Evidence]) -> Row {
  compare(now, Fall {}, 10_000, before, evidence, StopEvidence {}, Settings {}).rows[0]
}

// Judges an event with no match, by how far its loss is from what the baseline's trace shows.
fn unmatched(kind: Kind, added_mdb: Int, error_mdb: Int) -> Change {
  now = placed([event_at(100, 300, kind), end_at(900)])
  evidence = [Evidence { step: Step { added_mdb, error_mdb } }, Evidence {}]
  first_row(now, placed([end_at(900)]), evidence).change
}

test unmatched {
  :splice, 49, 0     => :same
  :splice, 50, 0     => :new
  :splice, -50, 0    => :new
  :splice, 200, 51   => :same
  :splice, 200, 49   => :new
  :reflection, 49, 0 => :same
  :reflection, 50, 0 => :new
  :group, 49, 0      => :same
  :group, 50, 0      => :new
}

test "an event whose loss can't be measured in both traces is only new for its reflection" {
  (kind, is_new_reflection, change) = each(
    (Kind.splice, false, Change.not_compared),
    (Kind.reflection, false, Change.not_compared),
    (Kind.group, false, Change.not_compared),
    (Kind.reflection, true, Change.new),
    (Kind.group, true, Change.new),
  )

  now = placed([event_at(100, 300, kind), end_at(900)])
  evidence = [Evidence { is_new_reflection }, Evidence {}]
  expect first_row(now, placed([end_at(900)]), evidence).change == change
}

// Judges a splice whose two tables differ by `listed_mdb`, and whose traces by `added_mdb`.
fn matched(listed_mdb: Int, added_mdb: Int, error_mdb: Int) -> (Change, Int) {
  now = placed([event_at(100, 500 + listed_mdb), end_at(900)])
  before = placed([event_at(100, 500), end_at(900)])
  evidence = [Evidence { step: Step { added_mdb, error_mdb } }, Evidence {}]
  row = first_row(now, before, evidence)
  (row.change, row.added_loss_mdb)
}

test matched {
  300, 5, 2       => (:same, 5)
  -300, 5, 2      => (:same, 5)
  300, 49, 0      => (:same, 49)
  300, 50, 12     => (:worse, 300)
  300, 149, 100   => (:same, 149)
  300, 150, 100   => (:worse, 300)
  -300, -150, 100 => (:better, -300)
  -300, 150, 10   => (:worse, 150)
  99, 300, 10     => (:same, 99)
}

test "a change that can't be measured directly has to be more than a long dead zone could hide" {
  before = [Event { ..event_at(1000, 500, :group), clear_at_mm: 4_000_000 }, end_at(9000)]
  (loss_mdb, change, added_mdb) =
    each((599, Change.same, 99), (800, :not_compared, 0), (801, :worse, 301))
  row = compared([event_at(1000, loss_mdb), end_at(9000)], before).rows[0]
  expect row.change == change and row.added_loss_mdb == added_mdb
}

test "an unmeasured change at a reflection has to be more than the last of its tail could hide" {
  connector = Event { ..event_at(100, 500, :reflection), reflectance_mdb: -35_000 }
  (loss_mdb, change) = each((701, Change.not_compared), (702, :worse))
  found = compared([Event { ..connector, loss_mdb }, end_at(900)], [connector, end_at(900)])
  expect found.rows[0].change == change
}

test "a group is compared with all of the members that the other trace could separate" {
  group = Event { ..event_at(100, 700, :group), clear_at_mm: 140_000 }
  members = [event_at(100, 300), event_at(125, 400), end_at(900)]
  merged = compared([group, end_at(900)], members)
  expect merged.changes() == [:same, :same] and merged.missing_count == 0
  expect compared(members, [group, end_at(900)]).changes() == [:same, :regrouped, :same]
}

test "part of a group is only compared with it if it's surely worse than all of it" {
  before = [Event { ..event_at(100, 700, :group), clear_at_mm: 160_000 }, end_at(900)]
  (second_mdb, change, added_mdb) =
    each((100, Change.not_compared, 0), (499, :not_compared, 0), (500, :worse, 100))
  found = compared([event_at(100, 300), event_at(125, second_mdb), fade_at(159)], before)
  expect found.changes() == [change, :regrouped, :not_compared]
  expect found.rows.map(row => Int(row.added_loss_mdb)) == [added_mdb, 0, 0]
}

test "a trace that gets past a group has seen all of its loss" {
  before = [Event { ..event_at(100, 700, :group), clear_at_mm: 160_000 }, end_at(900)]
  expect compared([event_at(100, 300), fade_at(160)], before).changes()[0] == :better
}

test "a cut is a break, and what lies beyond it isn't missing" {
  found = compared([event_at(100), end_at(400)], [event_at(100), event_at(700), end_at(900)])
  expect found.verdict == :broken and found.changes() == [:same, :new] and found.missing_count == 0
}

test "a cut at a splice is a break, and is matched with that splice" {
  found = compared([end_at(700)], [event_at(700), end_at(900)])
  expect found.verdict == :broken and found.changes() == [:worse]
  expect found.rows[0].baseline?.index == 0
}

test "light that's lost at a known splitter is out of range" {
  found = compared([end_at(700)], [event_at(700, 10_000), end_at(900)])
  expect found.verdict == :out_of_range and found.rows[0].event.kind == :out_of_range
  expect found.changes() == [:not_compared]
}

test "light that's lost in a group's dead zone has to fall 5 dB further than the whole group" {
  before = [Event { ..event_at(100, 10_000, :group), clear_at_mm: 160_000 }, end_at(900)]
  (meters, fall_mdb, verdict, change) = each(
    (159, 14_999, Verdict.out_of_range, Change.not_compared),
    (159, 15_000, :broken, :new),
    (160, 5000, :broken, :new),
  )

  found = compared([event_at(100, 300), event_at(meters, fall_mdb, :end)], before)
  expect found.verdict == verdict and found.rows[1].change == change
}

test "a splitter just past a fall's dead zone only explains it if a known loss began the fall" {
  (first_mdb, dark_m, verdict) =
    each((3000, 130, Verdict.out_of_range), (300, 130, :broken), (3000, 120, :broken))
  before = [event_at(100, first_mdb), event_at(120, 10_000), end_at(900)]
  expect compared([end_at(100)], before, dark_m).verdict == verdict
}

// Judges a trace that stops at `stop`, with a dead zone that reaches the baseline's end at 900 m.
fn stopping(stop: Event, before: List<Event>, leaves_plain_fiber: Bool) -> (Verdict, Change) {
  now = placed([Event { ..stop, clear_at_mm: 920_000 }])
  at_stop = StopEvidence { leaves_plain_fiber }
  found = compare(
    now,
    Fall { dark_mm: 920_000 },
    10_000,
    placed(before),
    [Evidence {}],
    at_stop,
    Settings {},
  )
  (found.verdict, found.rows[0].change)
}

test stopping {
  end_at(889), [end_at(900)], true                        => (:out_of_range, :new)
  end_at(890), [end_at(900)], true                        => (:same_end, :same)
  end_at(889), [end_at(900)], false                       => (:same_end, :same)
  end_at(889), [fade_at(900)], true                       => (:uncompared_end, :not_compared)
  fade_at(889), [end_at(900)], true                       => (:out_of_range, :not_compared)
  event_at(850, 3000, :out_of_range), [end_at(900)], true => (:out_of_range, :new)
  end_at(850), [event_at(900, 3000, :out_of_range)], true => (:out_of_range, :new)
  end_at(850), [event_at(870, 4000), end_at(900)], true   => (:out_of_range, :new)
  end_at(850), [event_at(870, 4001), end_at(900)], true   => (:same_end, :not_compared)
}

test "a fade is out of range, however far short of the baseline it falls" {
  found = compared([fade_at(each(1, 400, 700, 900))], [event_at(700), end_at(900)])
  expect found.verdict == :out_of_range and found.changes() == [:not_compared]
}

test "a trace that shows no fiber is new if the baseline reached 20 pulses, however that stopped" {
  (reach_m, change) = each((199, Change.not_compared), (200, :new))
  found = compared([fade_at(0)], [event_at(each(5, 100)), each(end_at(reach_m), fade_at(reach_m))])
  expect found.verdict == :out_of_range and found.changes() == [change]
}

test "a sudden loss that takes a trace out of range is new" {
  found = compared([event_at(400, 3000, :out_of_range)], [end_at(900)])
  expect found.verdict == :out_of_range and found.changes() == [:new]
}

test "nothing is new where the baseline couldn't see" {
  found = compared([event_at(100), event_at(600), end_at(900)], [fade_at(500)])
  expect found.changes() == [:new, :not_compared, :not_compared] and found.missing_count == 0
}

fn verdict_for(end_m: Int, baseline_m: Int, kind: Kind) -> Verdict {
  compared([end_at(end_m)], [event_at(baseline_m, 9000, kind)]).verdict
}

test verdict_for {
  889, 900, :end          => :broken
  890, 900, :end          => :same_end
  910, 900, :end          => :same_end
  911, 900, :end          => :longer
  889, 900, :out_of_range => :broken
  900, 900, :out_of_range => :uncompared_end
  999, 900, :out_of_range => :uncompared_end
}

test "with no baseline, nothing is compared or broken" {
  found = compared([event_at(100), end_at(900)], [])
  expect found.verdict == :uncompared_end and found.changes() == [:not_compared, :not_compared]
}
