// Tests which rule wins when several apply to a trace's stop.

import ./event { event_at }
import ./row { Change }

type Fact = explained | floor | receiver | alike | steep | lost_more | early | lost_all

// Settles a fall of 9 dB at 400 m, against a baseline that ended at 900 m.
fn settled(kind: Kind, by_loss: Change, facts: List<Fact>) -> (Verdict, Change) {
  splitter = Loss { mdb: 10_000, error_mdb: 0, is_partial: false }
  stop = Stop {
    event: event_at(400, 9000, kind),
    fall: Fall {},
    old_stop: event_at(900, 9000, :end),
    known: if facts.has(:explained) { splitter } else { none },
    evidence: StopEvidence {
      may_be_floor: facts.has(:floor),
      may_be_receiver: facts.has(:receiver),
      cuts_steep_fiber: facts.has(:steep),
      falls_alike: facts.has(:alike),
      has_lost_more: facts.has(:lost_more),
    },
    is_early: facts.has(:early),
    has_lost_all: facts.has(:lost_all),
  }

  row = Row { event: stop.event, change: by_loss, baseline: none, added_loss_mdb: 0 }
  (stop.verdict(), stop.last_row(row, stop.verdict()).change)
}

test settled {
  :end, :worse, []                               => (:broken, :worse)
  :end, :new, [:explained, :receiver]            => (:out_of_range, :not_compared)
  :end, :worse, [:explained]                     => (:out_of_range, :worse)
  :end, :new, [:floor]                           => (:out_of_range, :new)
  :end, :new, [:floor, :receiver]                => (:out_of_range, :not_compared)
  :end, :worse, [:receiver, :alike]              => (:uncompared_end, :not_compared)
  :end, :worse, [:alike]                         => (:out_of_range, :not_compared)
  :end, :new, [:alike, :early]                   => (:out_of_range, :new)
  :end, :same, [:steep, :explained, :alike]      => (:broken, :new)
  :end, :same, [:steep, :floor]                  => (:out_of_range, :same)
  :end, :new, [:receiver, :lost_all]             => (:uncompared_end, :new)
  :out_of_range, :new, [:lost_more, :explained]  => (:out_of_range, :new)
  :out_of_range, :worse, [:lost_more]            => (:out_of_range, :worse)
  :out_of_range, :worse, [:lost_more, :receiver] => (:out_of_range, :new)
}
