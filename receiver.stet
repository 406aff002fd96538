// Tells fiber from a receiver's tail, by how fast the receiver is.
//
// A receiver lags behind the light, so it draws an end out into a tail that's as straight as fiber.
// But its trace never falls faster than that tail does, so what's surely gentler than the trace's
// fastest fall is fiber.

import ./line { Line }
import ./sections { Fitter, Section }
import ./trace { Signal, share_per_db, to_level, to_power }

// A tail is taken to fall at least this share as fast as the receiver has been seen to.
const min_tail_share = 0.7

// Returns how fast the receiver's tail falls at the least, in dB per sample. It's 0 if the trace
// shows nothing of that.
pub fn least_tail_fall(fitter: Fitter, sections: [Section], floor: F64) -> F64 {
  min_tail_share * max(fastest_fall(fitter, floor), fall_after_launch(fitter, sections) else 0.0)
}

// A receiver whose tail loses less than this in a pulse is slow.
const min_fast_db = 2.5

pub fn is_fast(signal: Signal, tail_fall: F64) -> Bool { tail_fall * signal.pulse >= min_fast_db }

pub fn is_surely_gentler(line: Line, fall: F64) -> Bool {
  -line.slope + 4.0 * line.slope_variance.sqrt() < fall
}

// Noise near the floor is lopsided, and may fall further than its size suggests.
const clear_db = 2.0

// Short windows show a fast fall, and long ones a slow fall in the noise. It takes six deviations,
// since a trace offers thousands of places for noise to try its luck.
fn fastest_fall(fitter: Fitter, floor: F64) -> F64 {
  signal = fitter.signal
  var fastest = 0.0
  for count in [max(signal.width / 16, 1), signal.width / 4, signal.width] {
    for at in count..signal.size() - count by max(count / 2, 1) {
      error = (2.0 * fitter.variance_at(F64(at + count)) / F64(count)).sqrt()
      fall = (signal.mean(at - count, at) - signal.mean(at, at + count) - 6.0 * error) / F64(count)
      if fall > fastest and signal.window(at, at + count).all(level => level > floor + clear_db) {
        fastest = fall
      }
    }
  }

  fastest
}

// A long pulse's spike at the launch is too low to fall fast. What it has above the backscatter
// still dies away as a tail does, so this times that from 80% to 20%. If it takes longer than a
// pulse, the first section may be part of it.
fn fall_after_launch(fitter: Fitter, sections: [Section]) -> F64? {
  first = try sections.first()
  if first.span.size() < 4 * fitter.signal.width { return none }
  spike = fitter.signal.window(0, first.span.from + 1)
  shares = List.filled_by(spike.size, i => to_power(spike[i] - first.line.at(F64(i))) - 1.0)
  peak = try shares.max()
  noise = share_per_db * fitter.variance_at(F64(first.span.from)).sqrt()
  if peak < max(0.1, 15.0 * noise) { return none }
  high = try shares.find_last_where(share => share >= 0.8 * peak)
  count = F64(try shares[high..].find_where(share => share <= 0.2 * peak))
  if count > fitter.signal.pulse { none } else { to_level(4.0) / count }
}
