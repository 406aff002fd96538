// Leaves out the launch cord, which lies between the instrument and the cable.

import ./event { Millimeters }
import ./trace { Flaw, Trace }

// Returns the length of a trace's cord. The rest of the trace has already been checked.
pub fn cord_of(trace: Trace) -> Millimeters fails Flaw {
  if trace.cord_mm == 0 { return 0 }
  cord_mm = Millimeters.of(trace.cord_mm) else fail :bad_cord
  last_mm = F64(trace.levels_db.size - 1) * trace.mm_per_sample()
  if F64(cord_mm) >= last_mm.round() { fail :bad_cord }
  cord_mm
}
