# Shadows From Four Dimensions

A command that turns and slices four-dimensional solids. SPEC.md says what it will do.
