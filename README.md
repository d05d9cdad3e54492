# faults

A kernel's exception dispatcher, for simulated faults. SPEC.md says what it's for.
