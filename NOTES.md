# Notes

## Open questions
- **What is a local minimum?** SPEC.md doesn't say how ties count, and flattening makes ties. Here
  it's a cell that's lower than all of its (up to eight) neighbours, even on the edge. That alone
  would let a basin with a flat floor appear, so rule 1 covers those separately. A floor that's
  already there may grow wider.
- **Setting a cell to a neighbour's height can make a basin,** though SPEC.md reads as if it never
  does: raising a cell can dam the cell that drained through it. So cells are only lowered.
- **Which terrain is "the original" whose basins may not be added to?** Here it's the one that
  flattening starts from. Dropping an octave changes every height, and so moves the basins.

## Rules that must always hold
1. Flattening never makes a basin. Each local minimum afterwards was one before, and each basin's
   floor afterwards holds the whole floor of an earlier one.
2. Flattening sets one cell to a neighbour's height, and leaves the others alone.
3. The terrain still breaks the property after every step that's kept.
4. No step raises the octave count, the width or the height.
5. Replaying the saved steps from the seed gives the saved grid exactly.
6. Checking a property never changes the terrain.
