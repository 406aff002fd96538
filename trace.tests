fn plain_trace(levels_db: [F64]) -> Trace {
  Trace { levels_db, sample_interval_ns: 10.0, pulse_width_ns: 100.0, group_index: 1.5 }
}

test "distances come from the time of a round trip" {
  signal = Signal(plain_trace([0.0; 80]))
  expect signal.mm_per_sample.is_near(999.308, 0.001)
  expect signal.width == 10
}

test "a window stops at the trace's ends" {
  levels = List.filled_by(80, i => F64(i))
  signal = Signal(plain_trace(levels))
  expect signal.mean(2, 5) == 3.0 and signal.mean(-9, 2) == 0.5 and signal.mean(78, 99) == 78.5
  expect signal.window(78, 99) == [78.0, 79.0] and signal.window(90, 99).is_empty()
}

test "a window may begin and end inside a sample" {
  signal = Signal(plain_trace(List.filled_by(80, i => F64(i))))
  expect signal.mean_between(1.5, 4.5) == 3.0 and signal.mean_between(2.25, 3.25) == 2.75
  expect signal.mean_between(-3.0, -1.0) == 0.0 and signal.mean_between(79.0, 90.0) == 79.0
}

test "a level that isn't a number, or is absurdly high, is refused by its index" {
  var levels = List.filled(80, 0.0)
  levels[7] = each(F64.nan(), F64.infinity(), 200.5)
  expect Signal(plain_trace(levels)) fails :bad_level(7)
}

test "the logarithm of no light is accepted" {
  var levels = List.filled(80, 0.0)
  levels[7] = -F64.infinity()
  expect Signal(plain_trace(levels)).levels[7] == -200.0
}

test "samples that the instrument blanked are raised to the weakest that it showed" {
  levels = List.filled_by(80, i => if i > 60 and i % 4 > 0 { -65.0 } else { -F64(i) / 10.0 })
  expect Signal(plain_trace(levels)).levels.min() == -7.6
}

test "settings that no instrument has are refused" {
  levels = List.filled(80, 0.0)
  good = plain_trace(levels)
  bad = each(0.0, -1.0, F64.nan(), F64.infinity(), 1e300)
  expect Signal(Trace { ..good, sample_interval_ns: bad }) fails :bad_sample_interval
  expect Signal(Trace { ..good, pulse_width_ns: bad }) fails :bad_pulse_width
  expect Signal(Trace { ..good, group_index: bad }) fails :bad_group_index
}

test "a trace has to cover eight pulses" {
  expect Signal(plain_trace(List.filled(each(0, 1, 79), 0.0))) fails :too_short
}

expect to_power(5.0).is_near(10.0, 1e-9) and to_level(100.0).is_near(10.0, 1e-9)
