// Fits straight lines to levels by weighted least squares.

// A fitted line, whose x counts samples and whose y is in dB.
pub data Line {
  // The line is best known at this point.
  center: F64,
  level: F64,
  slope: F64,
  level_variance: F64,
  slope_variance: F64,
}

pub fn Line.at(self, x: F64) -> F64 { @level + @slope * (x - @center) }

pub fn Line.variance_at(self, x: F64) -> F64 {
  @level_variance + @slope_variance * (x - @center).powi(2)
}

// What a fit needs to know of its points. It keeps means, and sums around those, since plain sums
// of squares would lose a small step to rounding on a long trace.
pub data Moments { weight: F64 = 0.0, x: F64 = 0.0, y: F64 = 0.0, xx: F64 = 0.0, xy: F64 = 0.0 }

// Adds a point, whose weight is the inverse of its variance.
pub fn Moments.add(edit self, x: F64, y: F64, weight: F64) {
  @weight += weight
  share = weight / @weight
  dx = x - @x
  @x += dx * share
  @y += (y - @y) * share
  @xx += weight * dx * (x - @x)
  @xy += weight * dx * (y - @y)
}

// Returns the best line through two or more points.
pub fn Moments.line(self) -> Line {
  Line {
    center: @x,
    level: @y,
    slope: @xy / @xx,
    level_variance: 1.0 / @weight,
    slope_variance: 1.0 / @xx,
  }
}
