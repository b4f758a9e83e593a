# Wildfire
A grass and brush fire for a tabletop exercise, as a library that C++ calls. SPEC.md describes it.
