// Statistics that a few wild values, such as those at an event, don't disturb.

import sorted

// Returns the value that has `percent` of the values below it, or none if there are no values.
pub fn percentile(values: [F64], percent: Int) -> F64? {
  require 0 <= percent < 100

  if values.is_empty() { return none }
  var arranged = copy values
  rank = values.size * percent / 100
  sorted.select_nth(edit arranged, rank, (a, b) => a < b)
  arranged[rank]
}

pub fn median(values: [F64]) -> F64? { percentile(values, 50) }

// Estimates the standard deviation of values that are spread normally around `center`.
pub fn spread(values: [F64], center: F64) -> F64? {
  (try median(values.map(value => (value - center).abs()))) / 0.6745
}

// Returns how far `b` is from the straight line between its neighbors, scaled so that it has the
// standard deviation that the three have. A steady slope adds nothing to it.
pub fn bend(a: F64, b: F64, c: F64) -> F64 { (a - 2.0 * b + c) / F64.sqrt(6.0) }
