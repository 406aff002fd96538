import random

expect median([]) is none
expect median([9.0, 1.0, 1e9]) == 9.0
expect percentile([4.0, 3.0, 2.0, 1.0], 25) == 2.0

test "the spread of the bends is the noise, whatever the slope and a few spikes" {
  var rng = random.new(1)
  levels = List.filled_by(5000, i => F64(i) + 0.1 * rng.normal() + F64(Int(i % 500 == 0)) * 20.0)
  bends = List.filled_by(4998, i => bend(levels[i], levels[i + 1], levels[i + 2]))
  expect spread(bends, 0.0) is some(noise) and noise.is_near(0.1, 0.01)
}
