# Notes

## Open questions
None.

## Rules that must always hold
1. No flattening or cut adds a basin: each one in the saved terrain goes back, step by step, to a
   different one of the original's. After a flattening, each local minimum was one before, and each
   basin's floor holds the whole floor of an earlier one. After a cut, each floor holds all that's
   left, and at least one cell, of a floor from just before.
2. Flattening sets one cell to a neighbour's height, and leaves the others alone.
3. The terrain still breaks the property after every step that's kept, cuts included. With a
   checker, a saved terrain failed with the same kind as the first failure, after every kept step
   and in the last check.
4. No step raises the octave count, the width or the height.
5. Replaying the saved steps from the seed gives the saved grid exactly. A saved `steps.json` always
   replays to the `grid.txt` beside it, even if an earlier version saved it.
6. Checking a property never changes the terrain.
7. The terrain that's shrunk is the first, in the order of seeds, that breaks the property or
   fails the check at the size and octaves that were asked for. "Held" means that none of the seeds
   that were tried did.
8. A save that can't write one of its files leaves the earlier result whole, with no working file
   beside it, and still shows the seed.
9. No option or file makes the program generate a terrain of more than 25,000,000 cells.
10. The only command that's ever run is the one given on this command line. No file records it.
11. Rules 1, 2, 4, 5 and 12 hold whatever a checker answers.
12. A cut takes out one whole row or column, and leaves some cells. The rest close up and keep their
    heights.
13. A search that's refused leaves the earlier result whole. That includes one whose checker may be
    broken, since it ends on a single cell with exit code 1 or 2.
14. The seed is shown once, as soon as its failure is found and before any shrinking.
15. A save never writes through a link among its three files. It replaces the link itself, or leaves
    it if the save fails.

## Other rules
- A local minimum is a cell that's strictly lower than all of its (up to eight) neighbours, even on
  the edge. Rule 1 covers flat floors too. A floor that's already there may grow wider.
- A cut may trim a floor, even to one cell, which is then a local minimum, or take the cells that it
  began with. It may also join two floors, or take one away. `find` passes over a cut that rule 1
  forbids without checking it, even if it would leave no more basins than before.
- Cells are only lowered, since raising one can dam the cell that drained through it.
- "The original", whose basins may not be added to, is the terrain that flattening first starts from,
  even if no cell gets flattened.
- The window doesn't narrow again after a flattening or a cut.
- When flattening can do no more, cuts are tried: rows from north to south, and then columns from
  west to east, starting again after each one that's kept. Then flattening and cutting take turns
  until neither helps. Each cut is one step. Flattening comes first even if the window has stayed
  large, though that takes a check for each cell on each pass.
- Any failure of a built-in property counts while shrinking, so 3 x 3 level cells is a right answer
  for `flood-downhill`.
- A panic in a routine that's built in ends the run with exit code 101, and isn't a counterexample.
- "Smallest" means that when flattening starts, the property would hold with any fewer octaves, or
  with any number of rows or columns cut off any one side. At the end, it would hold with any cell
  lowered to any neighbour, or after any one cut that rule 1 allows. Two sides at once, several
  steps at once or another seed may do better.
- Seeds are tried in order from `--seed`, which is 1 unless it's given, so a search always repeats.
  The seed after the largest is 0.
- Heights are from 0 to 10,000 mm. The noise allows 32 octaves and 10,000,000 cells a side.
- A terrain that's too large is refused before any file or folder is touched. `replay` judges the
  size that the file starts from, even if its steps narrow it or an earlier version saved it.
- The finest octaves are the ones that are dropped.
- In `steps.json`, a window is placed in the seed's whole landscape. A flattened cell, and a cut's
  row or column, count from 0 at the north-west corner of the grid as it stands at that step.
- `find` replaces the three files of an earlier result, and leaves them alone if it finds nothing.
- If a run is killed, or the disk breaks just as the files change places, there may be no
  `steps.json`, but never one that belongs to another grid. There may also be files whose names end
  in `.shrink-terrain-draft`, which the next save removes.
- A save doesn't undo its renames. A refusal that only shows as the files change places counts as a
  disk that breaks then, so `steps.json` may be lost. That takes a file that's a mount point, or a
  group's sticky folder in which `steps.json` is yours and another of the three is a colleague's.
- A save needs room for the new files beside the old ones. It fails if any of the three is
  read-only, is a folder, even an empty one, or is a colleague's link that a sticky folder protects.
  A folder that it made for them stays.
- A file that's replaced keeps its permissions. One that replaces a link gets those of a new file.
- `replay` refuses a step that adds octaves, leaves the window, doesn't lower its cell, cuts outside
  the grid, leaves no cells, or changes the octaves or the window after a flattening or a cut. It
  takes a cut that adds a basin, since it saves nothing. It says whether the terrain breaks the
  property, and exits with 0 either way. With `--check`, it gives the checker's verdict alone.
- A `steps.json` has either a `property` or a checker's `failure`, which is `{"exit-code": 3}` or
  `"timed-out"`. One with both or neither is refused.
- The picture's tints and slopes are stretched to fit each terrain, so two can't be compared.
- Whatever a check leaves running is killed when it exits, so a server that the checker needs has to
  be started before the search.
- A check gets none of the descriptors that the program opened itself. All checks share the ones
  that it was started with, so what one reads from a pipe, such as bash's `<(...)`, is gone for the
  next.
- A checker that's killed by signal N and one that exits with 128 + N fail with the same kind.
- A check's time includes reading its grid and printing, which is slower in the last check, at about
  250 MB a second, so one that prints gigabytes may time out only then. When the time is up, the
  checker is killed with no warning.
- A checker "may be broken" even if the search began with a single cell. If its answer also varies,
  only that is reported.
- A checker that the system won't start, or that reads from the terminal, can't be run, as with 126
  and 127. That ends `replay` too, with no grid.
- A checker's standard error is shown as the bytes that it wrote, with a newline added if they lack
  one. It's also shown when the answer varies, and is cut to 2,000 bytes when it can't be run.
- A line that marks a cell has only digits and spaces, which may also come before and after the
  numbers. It may end in CR LF, and the last line needs no newline. A sign or a tab makes it
  ignored.
