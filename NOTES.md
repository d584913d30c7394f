# Notes

## Open questions
- **Should a checker be able to leave a process running?** The ticket only says what a timeout
  stops. For now, whatever a check leaves behind is killed when it exits, so that thousands of
  checks can't pile them up. A server that the checker needs has to be started before the search.

## Rules that must always hold
1. Flattening never makes a basin. Each local minimum afterwards was one before, and each basin's
   floor afterwards holds the whole floor of an earlier one. That goes for each step, and for the
   saved terrain against the one that flattening started from.
2. Flattening sets one cell to a neighbour's height, and leaves the others alone.
3. The terrain still breaks the property after every step that's kept. With a checker, a saved
   terrain failed with the same kind as the first failure, after every kept step and in the last
   check.
4. No step raises the octave count, the width or the height.
5. Replaying the saved steps from the seed gives the saved grid exactly. A saved `steps.json` always
   replays to the `grid.txt` beside it.
6. Checking a property never changes the terrain.
7. The terrain that's shrunk is the first, in the order of seeds, that breaks the property or
   fails the check at the size and octaves that were asked for. "Held" means that none of the seeds
   that were tried did.
8. A save that can't write one of its files leaves the earlier result whole, with no working file
   beside it, and still shows the seed.
9. No option or file makes the program generate a terrain of more than 25,000,000 cells.
10. The only command that's ever run is the one given on this command line. No file records it.
11. Rules 1, 2, 4 and 5 hold whatever a checker answers.

## Other rules
- A local minimum is a cell that's strictly lower than all of its (up to eight) neighbours, even on
  the edge. Rule 1 covers flat floors too. A floor that's already there may grow wider.
- Cells are only lowered, since raising one can dam the cell that drained through it.
- "The original", whose basins may not be added to, is the terrain that flattening starts from.
- The window doesn't narrow again after flattening.
- Any failure of a built-in property counts while shrinking, so 3 x 3 level cells is a right answer
  for `flood-downhill`.
- A panic in a routine that's built in ends the run with exit code 101, and isn't a counterexample.
- "Smallest" means that when flattening starts, the property would hold with any fewer octaves, or
  with any number of rows or columns cut off any one side. At the end, it would hold with any cell
  lowered to any neighbour. Two sides at once, several steps at once or another seed may do better.
- Seeds are tried in order from `--seed`, which is 1 unless it's given, so a search always repeats.
  The seed after the largest is 0.
- Heights are from 0 to 10,000 mm. The noise allows 32 octaves and 10,000,000 cells a side.
- A terrain that's too large is refused before any file or folder is touched. `replay` judges the
  size that the file starts from, even if its steps narrow it or an earlier version saved it.
- The finest octaves are the ones that are dropped.
- In `steps.json`, a window is placed in the seed's whole landscape, and a flattened cell is counted
  from the north-west corner of the narrowed grid, from 0.
- `find` replaces the three files of an earlier result, and leaves them alone if it finds nothing.
- If a run is killed, or the disk breaks just as the files change places, there may be no
  `steps.json`, but never one that belongs to another grid. There may also be files whose names end
  in `.shrink-terrain-draft`, which the next save removes.
- A save doesn't undo its renames. A refusal that only shows as the files change places counts as a
  disk that breaks then, so `steps.json` may be lost. That takes a file that's a mount point, or a
  group's sticky folder in which `steps.json` is yours and another of the three is a colleague's.
- A save needs room for the new files beside the old ones. It fails if any of the three is
  read-only, or is a folder, even an empty one. A folder that it made for them stays.
- A file that's replaced keeps its permissions. If `grid.txt` or `terrain.ppm` is a link to another
  file in the folder, that file is replaced. If `steps.json` is a link, the link itself is.
- `replay` refuses a step that adds octaves, leaves the window, doesn't lower its cell, or changes
  the octaves or the window after a flattening. It says whether the terrain breaks the property, and
  exits with 0 either way. With `--check`, it gives the checker's verdict alone.
- A `steps.json` has either a `property` or a checker's `failure`, which is `{"exit-code": 3}` or
  `"timed-out"`. One with both or neither is refused.
- The picture's tints and slopes are stretched to fit each terrain, so two can't be compared.
- A checker that's killed by signal N and one that exits with 128 + N fail with the same kind.
- A check's time includes reading its grid and printing, which is slower in the last check, at about
  250 MB a second. When the time is up, the checker is killed with no warning.
- A checker that the system won't start, or that reads from the terminal, can't be run, as with 126
  and 127. That ends `replay` too, with no grid.
- A checker's standard error is shown as the bytes that it wrote, with a newline added if they lack
  one. It's also shown when the answer varies, and is cut to 2,000 bytes when it can't be run.
- A line that marks a cell has only digits and spaces, which may also come before and after the
  numbers. It may end in CR LF, and the last line needs no newline. A sign or a tab makes it
  ignored.
