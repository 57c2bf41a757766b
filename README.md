# buslane

Compares the total time that people spend on a congested avenue with and without a bus lane.
SPEC.md says what it's to do, and NOTES.md has the rules that it must keep.
