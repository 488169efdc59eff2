# worthwhile

A package that picks the checks worth running after a change. SPEC.md says what it's for.
