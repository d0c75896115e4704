# lockstep

A streaming resampler that keeps two recorders in step. SPEC.md says what it's for.
