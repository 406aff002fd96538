// Leaves out the padding of a buffer that an instrument didn't fill.
//
// Padding would pass for a floor far below the real noise. That noise would then pass for fiber,
// and the place where it stops for a cut.

import ./floor { ends_in_floor }
import ./trace { Flaw, Signal, Trace, is_pulse_length }

// A trace that creeps down to a clamp gets nearer to it than this before it stays there.
const min_jump_db = 1.0

// Checks a trace, and returns as much of it as was recorded.
pub fn recorded_part(trace: Trace) -> Signal fails Flaw {
  claim if succeeds {
    result.resolution_mm >= 1 and is_pulse_length(trace, result.resolution_mm)
  }

  whole = Signal(trace)
  levels = trace.levels_db
  fill = levels.last() else panic("a trace has 32 samples")
  last = levels.find_last_where(level => level != fill) else return whole
  if (levels[last] - fill).abs() < min_jump_db { return whole }

  // A trace that blanks its weak samples has such runs all along its floor.
  levels_db = levels[..last + 1]
  if levels.size - levels_db.size <= max(2 * longest_run(levels_db, fill), 1) { return whole }
  recorded = Signal(Trace { ..trace, levels_db }) catch :too_short { return whole }

  // A clamp is a trace's lowest level. One that follows light may be all that's seen after a cut.
  if fill > levels[last] or ends_in_floor(recorded) { recorded } else { whole }
}

fn longest_run(levels: [F64], level: F64) -> Size {
  var longest: Size = 0, from = 0
  for i, other in levels {
    if other == level { longest = max(longest, i + 1 - from) } else { from = i + 1 }
  }

  longest
}
