// Leaves out the padding of a buffer that an instrument didn't fill.
//
// Padding would pass for a floor far below the real noise. That noise would then pass for fiber,
// and the place where it stops for a cut.

import ./floor { ends_in_floor }
import ./trace { Flaw, Signal, Trace, is_pulse_length }

// A trace that creeps down to a clamp gets nearer to it than this before it stays there.
const min_jump_db = 1.0

// Checks a trace, and returns as much of it as was recorded.
pub fn recorded_part(trace: Trace) -> Signal fails Flaw {
  claim if succeeds {
    result.resolution_mm >= 1 and is_pulse_length(trace, result.resolution_mm)
  }

  whole = Signal(trace)
  levels = trace.levels_db
  fill = levels.last() else panic("a trace has 32 samples")
  last = levels.find_last_where(level => level != fill) else return whole
  levels_db = levels[..last + 1]
  count = levels.size - levels_db.size
  if count < 2 or (levels[last] - fill).abs() < min_jump_db { return whole }

  // A blank is a trace's lowest level.
  is_lowest = levels_db.all(level => level >= fill)
  if is_lowest and may_be_blanks(levels_db, fill, count) { return whole }
  recorded = Signal(Trace { ..trace, levels_db }) catch :too_short { return whole }

  // A clamp that follows light may be all that's seen after a cut.
  if fill > levels[last] or ends_in_floor(recorded) { recorded } else { whole }
}

// A trace that blanks its weak samples has runs of that level all along its floor. It takes many of
// them to show that the last is too long to be another.
fn may_be_blanks(earlier: [F64], fill: F64, count: Int) -> Bool {
  runs = earlier.split_where(level => level != fill).filter(run => not run.is_empty())
  longest = runs.map(run => run.size).max() else return false
  runs.size < 16 or count <= 2 * longest
}
