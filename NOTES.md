# Notes

## Open questions
None.

## Rules that must always hold
The first four hold whatever a checker answers. README.md says what a floor and "the original" are.

1. No flattening or cut that's kept adds a basin: each one in the saved terrain goes back, step by
   step, to a different one of the original's. After a flattening, each local minimum was one
   before, and each floor holds the whole of an earlier one. After a cut, each floor holds all
   that's left, and at least one cell, of a floor from just before.
2. No step raises the octave count, the width or the height.
3. A flattening lowers one cell to a neighbour's height. A cut takes out one whole row or column,
   and leaves some cells, which close up. Neither changes any other cell's height.
4. A saved `steps.json` replays to exactly the `grid.txt` beside it, whichever version saved it.
5. The terrain that's shrunk is the first, in the order of seeds, that breaks the property or fails
   the check at the size and octaves that were asked for. "Held" means that none of the seeds that
   were tried did.
6. The terrain still fails after every step that's kept. With a checker, a saved terrain failed
   with the same kind as the first failure, after every kept step and in the last check.
7. Checking a property never changes the terrain.
8. The seed is shown once, as soon as its failure is found and before any shrinking.
9. A search leaves the earlier result whole, with no working file beside it, if it finds nothing, is
   refused or can't write one of its files. One whose checker may be broken is refused.
10. A save never writes through a link among its three files. It replaces the link itself, or leaves
    it if the save fails.
11. No option or file makes the program generate a terrain of more than 25,000,000 cells.
12. The only command that's ever run is the one given on this command line. No file records it.

## Other rules

### Searching and shrinking
- The seed after the largest is 0.
- A terrain that's too large is refused before any file or folder is touched. `replay` judges the
  size that the file starts from, even if its steps narrow it or an earlier version saved it.
- Any failure of a built-in property counts while shrinking, so 3 x 3 level cells is a right answer
  for `flood-downhill`.
- A local minimum is a cell that's strictly lower than all of its (up to eight) neighbours, even on
  the edge. A flattening may widen a floor. A cut may join two floors, take one away, take the cells
  that one began with, or trim one to a single cell, which is then a local minimum.
- `find` passes over a cut that rule 1 forbids without checking it, even if it would leave no more
  basins than before.
- Flattening comes before cuts even if the window has stayed large, though that takes a check for
  each cell on each pass.
- Cuts are tried on rows from north to south, and then on columns from west to east, starting again
  after each one that's kept. Each cut is one step.

### Saving
- If a run is killed, or the disk breaks just as the files change places, there may be no
  `steps.json`, but never one that belongs to another grid. There may also be files whose names end
  in `.shrink-terrain-draft`, which the next save removes.
- A save doesn't undo its renames. A refusal that only shows as the files change places counts as a
  disk that breaks then, so `steps.json` may be lost. That takes a file that's a mount point, or a
  group's sticky folder in which `steps.json` is yours and another of the three is a colleague's.
- A save needs room for the new files beside the old ones. It fails if any of the three is
  read-only, is a folder, even an empty one, or is a colleague's link that a sticky folder protects.
  A folder that it made for them stays.
- A file that's replaced keeps its permissions. One that replaces a link gets those of a new file.
- The picture's tints and slopes are stretched to fit each terrain, so two can't be compared.

### Replaying
- In `steps.json`, a window is placed in the seed's whole landscape.
- A `steps.json` has either a `property` or a checker's `failure`, which is `{"exit-code": 3}` or
  `"timed-out"`. One with both or neither is refused.
- With `--check`, `replay` gives the checker's verdict alone, whatever the file records.

### Checkers
- Whatever a check leaves running is killed when it exits, so a server that the checker needs has to
  be started before the search.
- A check gets none of the descriptors that the program opened itself. All checks share the ones
  that it was started with, so what one reads from a pipe, such as bash's `<(...)`, is gone for the
  next.
- A check's time includes reading its grid and printing, which is slower in the last check, at about
  250 MB a second, so one that prints gigabytes may time out only then. When the time is up, the
  checker is killed with no warning.
- A checker "may be broken" even if the search began with a single cell. If its answer also varies,
  only that is reported.
- A checker that the system won't start, or that reads from the terminal, can't be run, as with 126
  and 127. That ends `replay` too, with no grid.
- A checker's standard error is shown as the bytes that it wrote, with a newline added if they lack
  one. It's also shown when the answer varies, and its final 2,000 bytes are when it can't be run.
- A line that marks a cell has only digits and spaces, which may also come before and after the
  numbers. It may end in CR LF, and the last line needs no newline. A sign or a tab makes it
  ignored.
