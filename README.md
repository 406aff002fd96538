# otdr
A library for C programs that locates faults along an optical fiber. SPEC.md says what it's for.
