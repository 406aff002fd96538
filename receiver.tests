// Tests an afterglow that's too slow to be a recovery, and so may be fiber.

import random
import ./bench { Cable, Instrument, Joint, record }
import ./draws { draw_between, draw_splices }
import ./event { Kind }
import ./fixtures { cable_with, connector, nightly }
import ./reports { is_at, report }

// After a strong reflection, this receiver falls by 1.4 dB per km for many km.
const slow_receiver = Instrument {
  ..nightly,
  range_m: 60_000.0,
  noise_db: -25.0,
  slow_share: 0.0001,
  slow_m: 1550.0,
}

test "a slow afterglow from the end's reflection isn't more fiber" {
  cable = cable_with(30_000.0, [connector])
  short = record(cable, slow_receiver)
  long = record(cable, Instrument { ..slow_receiver, pulse_m: 350.0, seed: 2 })
  for found in [report(long, short), report(short, long)] {
    expect found.summary.verdict is :same_end | :uncompared_end | :out_of_range
    expect found.rows.size == 2
      and is_at(found.rows[1].event, 30_000.0, within_m: 100.0)
      and found.rows[1].change is :same | :not_compared
  }
}

// An afterglow that's as gentle as fiber can't be told from it. These fall by 0.6 dB per km or
// more.
test "no row lies beyond the fiber, however slow the afterglow is, and a cut is flagged" (
  seed: u32,
) {
  set_time_limit(120s)
  var rng = random.new(seed)
  cable = cable_with(30_000.0, draw_splices(edit rng, [3000.0, 6000.0]) + [connector])
  receiver = Instrument {
    ..slow_receiver,
    range_m: 80_000.0,
    sample_m: 20.0,
    slow_share: draw_between(edit rng, 0.00001, 0.001),
    slow_m: draw_between(edit rng, 300.0, 3500.0),
  }

  baseline =
    record(cable, Instrument { ..receiver, pulse_m: draw_between(edit rng, 80.0, 400.0), seed })
  length_m = each(30_000, 15_000)
  instrument = Instrument {
    ..receiver,
    pulse_m: draw_between(edit rng, 80.0, 400.0),
    seed: Int(seed) + 1,
  }

  found = report(record(Cable { ..cable, length_m: F64(length_m) }, instrument), baseline)
  last = found.last()
  expect is_at(last.event, F64(length_m), within_m: 400.0)
  if length_m == 15_000 {
    expect last.change == :new and last.event.loss_mdb >= 5000
  } else {
    expect found.summary.verdict is :same_end | :uncompared_end | :out_of_range
    expect last.change is :same | :not_compared
  }
}

test "lossier fiber behind a connector isn't an afterglow if it has a joint, or goes suddenly" {
  lossy = Joint { ..connector, then_db_per_km: 1.0 }
  (cable, kinds): (Cable, List<Kind>) = each(
    (cable_with(14_000.0, [lossy]), [Kind.reflection, :end]),
    (
      cable_with(90_000.0, [lossy, Joint { at_m: 12_000.0, loss_db: 0.5 }]),
      [Kind.reflection, :splice, :out_of_range],
    ),
  )

  recording = record(cable, Instrument { ..nightly, range_m: 50_000.0 })
  expect report(recording, recording).rows.map(row => row.event.kind) == kinds
}

test "a cut is flagged even if the trace stops while its afterglow is still bright" {
  cut = record(cable_with(15_000.0, []), Instrument {
    ..slow_receiver,
    range_m: each(16_500.0, 18_000.0, 22_000.0),
    slow_share: 0.01,
  })

  found = report(cut, record(cable_with(30_000.0, []), slow_receiver))
  expect found.summary.verdict == :out_of_range
    and is_at(found.rows[0].event, 15_000.0, within_m: 100.0)
    and found.rows[0].change == :new
}
