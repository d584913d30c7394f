# shrink-terrain

Finds a small terrain that makes a drainage routine fail. It generates terrains from layered noise,
in whole millimetres, until one breaks a property. It then drops the finest octaves and narrows the
window. After that it flattens single cells and cuts out whole rows and columns, by turns, until
neither helps. A step is only kept if the property still fails, and a cut only if it also obeys
[the basin rule](#whats-proved-and-whats-tested). The property is one that's built in, or a command
that checks [your own routine](#checking-your-own-routine).

## Running it

    stet release -o out/shrink-terrain
    out/shrink-terrain find

That prints the grid, with a summary on standard error:

    Seed 1 breaks raise-pits with 64 x 64 cells and 5 octaves.
    Shrunk in 22 steps to 3 x 4 cells and 1 octave.
    499 499 499
    499 450 499
    499 450 499
    499 499 499

It also saves three files in `counterexample/`, or in the folder that `--out` names:

| File | What it holds |
|-|-|
| `grid.txt` | The heights in millimetres, a line for each row, with north at the top |
| `terrain.ppm` | A shaded map, with a red dot on each cell where the property fails |
| `steps.json` | The property or the kind of failure, the seed and the steps, from which `replay` makes the grid again |

    out/shrink-terrain find --property two-sweeps --seed 1000 --out valley
    out/shrink-terrain replay valley/steps.json | diff - valley/grid.txt

In `steps.json`, a cut is `{"cut-row": 3}` or `{"cut-column": 0}`. Rows, columns and flattened cells
count from 0, in the grid as it stands at that step.

The summary's first line is printed as soon as the failure is found, so you have the seed even if
shrinking doesn't finish.

If one of the three files can't be written, they all stay as they were, and the error after the
summary names it. If one is a link, the link itself is replaced, and whatever it led to is left
alone. The folder may be a link too, and that one is followed.

`find --help` lists the other options: `--tries`, `--width`, `--height` and `--octaves`. The exit
code is 0 if a terrain was found or replayed, 1 if the property held for every seed that was tried,
and 2 for a bad option or file, or a checker that can't be run, may be broken or whose answer
varies.

A terrain may have at most 25,000,000 cells, counted as width times height, and both commands refuse
a larger one. At 5,000 x 5,000, a search that finds a failure takes from 10 seconds to a minute, and
up to 1.8 GB of memory. A tall, thin terrain of as many cells takes up to 2.4 GB. A side may have up to
10,000,000 cells, the noise up to 32 octaves, and heights are from 0 to 10,000 mm.

## Checking your own routine

In place of `--property`, give `--check COMMAND`. It's run by `sh -c` for each terrain, one at a
time, in your folder and environment, apart from variables that begin with `STET_`. Its standard
input is the grid, as `grid.txt` would hold it. It also gets the descriptors above 2 that the
program was started with, at the same numbers, so `--check 'awk -f drains.awk 2>&3' 3>check.log`
keeps a log of every check.

| The checker | What that means |
|-|-|
| Exits with 0 | The terrain passes |
| Exits with 126 or 127 | It can't be run. Its standard error is shown, and nothing is saved |
| Exits with any other code | The terrain fails, and the code is its kind of failure. Death by signal N is 128 + N |
| Is still running after `--timeout MS` (10000 by default) | It's killed, with all that it started. The terrain fails, and its kind is "timed out" |

The first failure of any kind is shrunk, and a step is only kept if it fails with the same kind. So
**give the real failure an exit code of its own,** such as 3. Many languages exit with 1 or 2 on an
error, and if your failure does too, a crash on a tiny grid can take its place.

A mistyped checker usually fails on every grid. So **if the terrain ends as a single cell, and its
kind is exit code 1 or 2, nothing is saved.** `find` says that the checker may be broken, prints no
grid and exits with 2. That goes for a real failure too, unless it has another code. A broken
checker that exits with any other code isn't noticed.

Here is a whole checker. Save it as `drains.awk`:

```awk
# Exits with 3 if water is stranded after the pits are filled, and lists the cells where it is.
{ for (x = 0; x < NF; x++) ground[x, NR - 1] = $(x + 1) + 0; width = NF; height = NR }

function is_edge(x, y) { return x == 0 || y == 0 || x == width - 1 || y == height - 1 }

# The routine under test, which raises each pit to its lowest neighbour.
function fill(x, y,    lowest, a, b) {
  if (is_edge(x, y)) return ground[x, y]
  lowest = ground[x + 1, y]
  for (b = y - 1; b <= y + 1; b++) for (a = x - 1; a <= x + 1; a++)
    if ((a != x || b != y) && ground[a, b] < lowest) lowest = ground[a, b]
  return lowest > ground[x, y] ? lowest : ground[x, y]
}

function reach(x, y) { drains[x, y] = 1; reached++; column[reached] = x; row[reached] = y }

END {
  for (y = 0; y < height; y++) for (x = 0; x < width; x++) {
    filled[x, y] = fill(x, y)
    if (is_edge(x, y)) reach(x, y)
  }

  # Searches upstream from the edge.
  for (i = 1; i <= reached; i++) {
    x = column[i]; y = row[i]
    for (b = y - 1; b <= y + 1; b++) for (a = x - 1; a <= x + 1; a++)
      if ((a, b) in filled && !((a, b) in drains) && filled[a, b] >= filled[x, y]) reach(a, b)
  }

  for (y = 0; y < height; y++) for (x = 0; x < width; x++) if (!((x, y) in drains)) print x, y
  if (reached == width * height) exit 0
  print width * height - reached, "cells don't drain" > "/dev/stderr"
  exit 3
}
```

    out/shrink-terrain find --check 'awk -f drains.awk'

It agrees with `raise-pits`, so it gives the same grid and steps:

    Seed 1 breaks the check (exit code 3) with 64 x 64 cells and 5 octaves.
    Shrunk in 22 steps to 3 x 4 cells and 1 octave.
    2 cells don't drain
    499 499 499
    499 450 499
    499 450 499
    499 499 499

The shrunk terrain gets one last check, and only that check's printing is used:
- The final 2,000 bytes of its standard error follow the summary.
- Each line of its standard output that's just a column and a row, such as `1 2`, puts a red dot on
  that cell. They count from 0 at the north-west corner. Other lines, and cells outside the grid,
  are ignored.
- If it passes, or fails with another kind, "the checker's answer varies" and nothing is saved.
  Leave plenty of room in `--timeout`, since a check that only just fits may not fit twice.

`steps.json` records the kind of failure and never the command, so replaying someone else's file
runs nothing. To check the final grid of any `steps.json`, give the command yourself. This says
whether the terrain breaks the check, prints the grid, and exits with 0 either way:

    out/shrink-terrain replay counterexample/steps.json --check 'awk -f drains.awk'

## Properties

Water can move to any of a cell's eight neighbours, and leaves the terrain at its edge.

| `--property` | What should be true | Why it isn't |
|-|-|-|
| `raise-pits` (the default) | After each pit is raised to its lowest neighbour, every cell drains to the edge | A basin can be wider than one cell |
| `two-sweeps` | Two sweeps of Planchon and Darboux's fill leave no water that could drain | A winding outlet takes more sweeps |
| `flood-downhill` | After an exact fill, every cell drains to the edge without crossing a flat | Filling makes flats |
| `flood` | After an exact fill (Priority-Flood), every cell drains to the edge | It is, so nothing is found |

To build in another property, add a case to `Property` in src/drainage.stet, and list the cells
that it gets wrong in `faulty_cells`. Then `stet build` makes tmp/main, which can search with it.
Your routine has to cope with terrains as small as 1 x 1, since a panic ends the search with exit code
101 and saves nothing. The search and the shrinker themselves, `search.by_property` and `shrink.by_property`,
take any `readonly fn(Terrain) -> Bool`.

`stet release` also runs the tests and the proofs. Before it will pass, give your case a plain
version in src/plain.tests, add it to the examples in src/drainage.tests that break it, and run
`stet accept`, since steps.json can now name it.

## What's proved, and what's tested

Here, "the original" is the terrain that flattening starts from, once octaves have been dropped and
the window narrowed. A basin's floor is a cell, or a level patch of cells, with only higher ground
beside it. It may lie on the edge.

Proved for every run that finishes, with a built-in property or whatever a checker answers:
- No terrain of more than 25,000,000 cells is ever generated. `find` fails for a larger size without
  searching or saving, and `replay` prints no grid for a file that starts from one.
- No step raises the octave count, the width or the height.
- Flattening lowers one cell to a neighbour's height and changes no other.
- A cut takes out the one row or column that it names. The rest close up and keep their heights.
- After a flattening, each floor includes every cell of a floor from before it, and no local minimum
  is new.
- The basin rule: after each cut that's kept, each floor holds all that's left, and at least one
  cell, of a floor from just before. So a cut may trim a floor, even to one cell, but may not make
  one or split one.
- So each basin in the shrunk terrain goes back, step by step, to one of the original's, and no two
  go back to the same one. Dropping octaves and narrowing can move basins or make them, and so can a
  cut that you write into `steps.json`.
- A search that succeeds has saved the shrunk terrain's grid, with a seed and steps that replay to
  exactly that terrain. `replay` prints no grid but the one that its steps lead to.
- The line with the seed is printed before any step is tried, even in a run that doesn't finish.
- The whole summary is printed before a save begins. The save doesn't remove the earlier steps, or
  move any new file into place, until it has written drafts of all three.
- A step is refused if it adds octaves, leaves the window, doesn't lower its cell, cuts outside the
  grid, leaves no cells, or changes the octaves or the window after a flattening or a cut. No other
  step is.
- The only program that's ever started is `sh -c`, with the command that `--check` gave on this
  command line. Without that option, none is.

Proved with a built-in property:
- The search starts with the seed, size and octaves that the options give, and shrinks the first
  seed in order whose terrain breaks the chosen property. If it finds none, the property held for
  all of the `--tries` seeds, and nothing is written.
- The property fails on the generated terrain and after every step that's kept.
- The original would stop failing with any fewer octaves, or with a strip of any number of rows or
  columns dropped from any one side.
- The shrunk terrain would stop failing with any one cell lowered to a neighbour's height, or after
  any one cut that obeys the basin rule.

A smaller terrain may still fail. A cut that adds a basin, narrowing two sides at once, or taking
several steps at once might do better.

Proved with a checker:
- A saved terrain failed with the same kind as the first failure, before shrinking, after every step
  that was kept, and in one more check at the end. Each check is handed that terrain's grid. Reading
  the kind from how the command ended is only tested.
- A single cell whose kind is exit code 1 or 2 is never saved, and no grid is printed for it. Once
  shrinking has ended, only that, an answer that varies or an error keeps a result from being saved.

With a built-in property, it's also proved that the search and the shrinking end, if each check of
it does. The compiler ensures that checking a terrain can't change it.

The proofs are about the properties above, and a release makes them again for any that you add. They
take a property's answers and a seed's heights as the code gives them, and don't say that those are
right.

Only tested:
- With a checker: which terrains are tried and in what order, that shrinking ends, that the result
  is as small as a built-in property's, and that the run ends whenever the command can't be run.
- The order in which cuts are tried, and how they take turns with flattening.
- That a `steps.json` from before there were cuts gives the grid that it did.
- Timeouts and what they kill, unread input, floods of output, the 2,000 bytes of standard error,
  which lines become dots, and which descriptors a check gets. The checker above is run as shown,
  and compared with `raise-pits`.
- The drainage routines, and that they end. All four properties are compared with slow, plain
  versions that share no code with them, on small terrains, mazes and noise.
- That the first three properties have failures to find, and how small the results get.
- That a seed's noise stays the same from one build to the next, that a narrower window shows the
  same ground, and that the finest octaves are the ones dropped.
- That the directions are the eight around a cell, and that the grid's text shows its heights.
- The picture. The saved one is read back, and its red dots are compared with the cells where the
  plain version of the property fails.
- Reading the options and the file to replay, the messages, which file gets which name, and what
  reaches the disk, including when a name is a link, a save is interrupted or two run at once.
- That a save notices in time when there's no room, a file may not be replaced or a folder has its
  name. It then leaves the earlier files as they were, and no draft.

Indexes and arithmetic that aren't proved safe are checked at run time, as is the range of the
noise.
