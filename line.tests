test "a line is recovered exactly, even far along a trace" {
  start = each(0.0, 1e7)
  var points = Moments {}
  for i in 0..100 {
    points.add(start + F64(i), -20.0 - 0.001 * F64(i), 1.0 + F64(i % 3))
  }

  expect points.line().slope.is_near(-0.001, 1e-10)
  expect points.line().at(start + 200.0).is_near(-20.2, 1e-8)
}

test "a noisy point counts for little" {
  var points = Moments {}
  points.add(0.0, 0.0, 1e6)
  points.add(1.0, 5.0, 1e-3)
  points.add(2.0, 2.0, 1e6)
  expect points.line().at(1.0).is_near(1.0, 1e-6)
}

test "a line is less certain away from its points" {
  var points = Moments {}
  for x in [-1.0, 1.0] { points.add(x, 0.0, 1.0) }
  expect points.line().variance_at(0.0) == 0.5 and points.line().variance_at(3.0) == 5.0
}
