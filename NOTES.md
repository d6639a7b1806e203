# Notes

## Open questions
- **What does "must cover the whole pipe" refuse?** Nothing. A pipe is surveyed a piece at a time,
  and new pipe starts out unknown, so a gap can't be an error. The gaps in such a property are
  listed as work for surveyors, and a pipe that has one is marked as incomplete.
- **What is a cut?** It takes out a section, which may have no length, and leaves the ends apart. So
  a cut in the middle leaves two pipes, and one that reaches an end shortens the pipe. A section
  whose ends are joined again by new pipe is a reroute.
- **Does new pipe inherit anything but the material, such as the road surface?** No. It may lie
  somewhere else, so all of its properties are unknown until they're recorded.
- **How do lengths add up where a property has several values at one spot?** Each combination of
  values is counted by itself, so that no centimeter is counted twice.

## Rules that must always hold
1. A single-valued property never has two values at the same spot.
2. Touching stretches with equal values are joined.
3. Lengths by value, including unknown, add up exactly to the pipe's length in centimeters.
4. New pipe never inherits the material, or anything else, of the section that it replaced.
5. What was recorded stays on the same piece of pipe. A cut or a reroute doesn't lose or shift what
   is known of the rest, and a distance that was measured before one isn't applied after it.
6. A view returns every centimeter that meets its condition, and no other.
7. Only administrators define properties, only surveyors change pipes, and only planners save views.
   An administrator may do all three.
