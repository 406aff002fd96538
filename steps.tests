import random
import ./bench { Cable, Instrument, Joint, record }
import ./reading { read_events }
import ./settings { Settings }
import ./trace { Signal }

const short_pulse = Instrument {
  range_m: 70_000.0,
  sample_m: 20.0,
  pulse_m: 100.0,
  noise_db: -35.0,
}

// Returns the step at the splice nearest to `at_m`, as the short pulse finds it.
fn step_at(at_m: F64, cable: Cable, earlier: Cable, instrument: Instrument) -> Step {
  signal = Signal(record(cable, short_pulse).trace())
  earlier_signal = Signal(record(earlier, instrument).trace())
  (now, before) =
    (read_events(signal, Settings {}).choose(), read_events(earlier_signal, Settings {}).choose())
  (some(fiber), some(earlier_fiber)) = (now.fiber, before.fiber) else panic("no fiber")
  events = now.events.list
  index = events.find_min_by(e => (F64(e.distance_mm) / 1000.0 - at_m).abs()) else panic("no event")
  measure_steps(events, fiber, earlier_fiber)[index] else panic("not measured")
}

test "a step is what a splice gained in loss, among slight ones that a long pulse blurs" (
  seed: u32,
) {
  set_time_limit(120s)
  var rng = random.new(seed)
  var joints =
    List.filled_by(39, i => Joint { at_m: 1500.0 * F64(i + 1), loss_db: 0.04 * rng.float() })
  joints[19].loss_db = 0.4
  earlier = Cable { length_m: 60_000.0, joints, db_per_km: 0.2 }
  added_db = each(0.0, 0.3)
  joints[19].loss_db += added_db
  long_pulse = Instrument { ..short_pulse, sample_m: each(20.0, 170.0), pulse_m: 1000.0, seed: 2 }
  step = step_at(30_000.0, Cable { ..earlier, joints }, earlier, long_pulse)
  expect (F64(step.added_mdb) / 1000.0).is_near(added_db, 0.02) and 4 * step.error_mdb < 300
}
