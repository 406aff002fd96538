// Locates faults along a fiber, from the trace of an optical time-domain reflectometer (OTDR).
