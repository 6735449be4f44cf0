# named_axes

Numeric arrays whose arithmetic lines up axes by name and entries by label. SPEC.md has the brief.
