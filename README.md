# shrink-terrain

This command is for people who write hydrology code. It finds a terrain on which a drainage routine
goes wrong, and shrinks it until it's small enough to debug by eye. You can try it on the routines
that are [built in](#properties), or on [your own](#checking-your-own-routine), in any language.

It generates terrains from layers of noise, called octaves, until one breaks a property such as
"after pits are filled, every cell drains to the edge". It then shrinks that terrain by four kinds
of step, and keeps a step only if the terrain still fails:

1. It **drops** the finest octaves.
2. It **narrows** the window onto the noise, by a strip of rows or columns along one side.
3. It **flattens** a cell, by lowering it to a neighbour's height.
4. It **cuts** out a whole row or column, and the rest close up.

The first two take turns until neither helps, and then the last two do. No flattening or cut is kept
if it [adds a basin](#whats-proved-and-whats-only-tested).

## Building and running it

You need the Stet toolchain. The first command runs the proofs and the tests, which takes a few
minutes, and builds the program. The second runs a search.

    stet release -o out/shrink-terrain
    out/shrink-terrain find

The search prints a summary on standard error, and then the grid on standard output:

    Seed 1 breaks raise-pits with 64 x 64 cells and 5 octaves.
    Shrunk in 22 steps to 3 x 4 cells and 1 octave.
    499 499 499
    499 450 499
    499 450 499
    499 499 499

The routine here only raises pits of one cell, so it leaves water in this basin of two. The first
line is printed as soon as the failure is found, so you have the seed even if shrinking doesn't
finish. Seeds are tried in order from `--seed`, which is 1 unless you give it, so a search always
repeats. `find --help` lists the other options, such as `--tries`, `--width`, `--height` and
`--octaves`.

The exit code is 0 if a terrain was found or replayed, and 1 if the property held for every seed
that was tried. It's 2 for a bad option or file, or a checker that can't be run, may be broken or
whose answer varies.

### What it saves

A search saves three files in `counterexample/`, or in the folder that `--out` names. They replace
those of an earlier result.

| File | What it holds |
|-|-|
| `grid.txt` | The heights in millimetres, a line for each row, with north at the top |
| `terrain.ppm` | A shaded map, with a red dot on each cell where the property fails |
| `steps.json` | The property or the kind of failure, the seed and the steps |

If one of the three can't be written, they all stay as they were, and the error after the summary
names it. If one is a link, the link itself is replaced, and whatever it led to is left alone. The
folder may be a link too, and that one is followed.

### Replaying a result

`replay` makes the grid again from `steps.json` and prints it. It says whether the terrain breaks
the property, and exits with 0 either way. Here `diff` finds no difference:

    out/shrink-terrain find --property two-sweeps --seed 1000 --out valley
    out/shrink-terrain replay valley/steps.json | diff - valley/grid.txt

You can edit the steps. A cut is `{"cut-row": 3}` or `{"cut-column": 0}`, and rows, columns and
flattened cells count from 0 at the north-west corner of the grid as it stands at that step.
`replay` refuses a step that adds octaves, leaves the window, doesn't lower its cell, cuts outside
the grid, leaves no cells, or changes the octaves or the window after a flattening or a cut. It
takes any other, even a cut that adds a basin.

### Limits

A terrain may have at most 25,000,000 cells, counted as width times height, and both commands refuse
a larger one. A side may have up to 10,000,000 cells, and the noise up to 32 octaves. Heights are
whole millimetres from 0 to 10,000.

At 5,000 x 5,000, a search that finds a failure takes from 10 seconds to a minute, and up to 1.8 GB
of memory. A tall, thin terrain of as many cells takes up to 2.4 GB.

## Checking your own routine

In place of `--property`, give `--check COMMAND`. It's run by `sh -c` for each terrain, one at a
time, in your folder and environment, apart from variables that begin with `STET_`. Its standard
input is the grid, as `grid.txt` would hold it. It also gets the descriptors above 2 that the
program was started with, at the same numbers, so `--check 'awk -f drains.awk 2>&3' 3>check.log`
keeps a log of every check.

| The checker | What that means |
|-|-|
| Exits with 0 | The terrain passes |
| Exits with 126 or 127 | It can't be run. Its standard error is shown, and nothing is saved |
| Exits with any other code | The terrain fails, and the code is its kind of failure. Death by signal N is 128 + N |
| Is still running after `--timeout MS` (10000 by default) | It's killed, with all that it started. The terrain fails, and its kind is "timed out" |

The first failure of any kind is shrunk, and a step is only kept if it fails with the same kind. So
**give the real failure an exit code of its own,** such as 3. Many languages exit with 1 or 2 on an
error, and if your failure does too, a crash on a tiny grid can take its place.

A mistyped checker usually fails on every grid. So **if the terrain ends as a single cell, and its
kind is exit code 1 or 2, nothing is saved.** `find` says that the checker may be broken, prints no
grid and exits with 2. That goes for a real failure too, unless it has another code. A broken
checker that exits with any other code isn't noticed.

Here is a whole checker. Save it as `drains.awk`:

```awk
# Exits with 3 if water is stranded after the pits are filled, and lists the cells where it is.
{ for (x = 0; x < NF; x++) ground[x, NR - 1] = $(x + 1) + 0; width = NF; height = NR }

function is_edge(x, y) { return x == 0 || y == 0 || x == width - 1 || y == height - 1 }

# The routine under test, which raises each pit to its lowest neighbour.
function fill(x, y,    lowest, a, b) {
  if (is_edge(x, y)) return ground[x, y]
  lowest = ground[x + 1, y]
  for (b = y - 1; b <= y + 1; b++) for (a = x - 1; a <= x + 1; a++)
    if ((a != x || b != y) && ground[a, b] < lowest) lowest = ground[a, b]
  return lowest > ground[x, y] ? lowest : ground[x, y]
}

function reach(x, y) { drains[x, y] = 1; reached++; column[reached] = x; row[reached] = y }

END {
  for (y = 0; y < height; y++) for (x = 0; x < width; x++) {
    filled[x, y] = fill(x, y)
    if (is_edge(x, y)) reach(x, y)
  }

  # Searches upstream from the edge.
  for (i = 1; i <= reached; i++) {
    x = column[i]; y = row[i]
    for (b = y - 1; b <= y + 1; b++) for (a = x - 1; a <= x + 1; a++)
      if ((a, b) in filled && !((a, b) in drains) && filled[a, b] >= filled[x, y]) reach(a, b)
  }

  for (y = 0; y < height; y++) for (x = 0; x < width; x++) if (!((x, y) in drains)) print x, y
  if (reached == width * height) exit 0
  print width * height - reached, "cells don't drain" > "/dev/stderr"
  exit 3
}
```

    out/shrink-terrain find --check 'awk -f drains.awk'

It agrees with `raise-pits`, so it gives the same grid and steps:

    Seed 1 breaks the check (exit code 3) with 64 x 64 cells and 5 octaves.
    Shrunk in 22 steps to 3 x 4 cells and 1 octave.
    2 cells don't drain
    499 499 499
    499 450 499
    499 450 499
    499 499 499

The shrunk terrain gets one last check, and only that check's printing is used:
- The final 2,000 bytes of its standard error follow the summary.
- Each line of its standard output that's just a column and a row, such as `1 2`, puts a red dot on
  that cell. They count from 0 at the north-west corner. Other lines, and cells outside the grid,
  are ignored.
- If it passes, or fails with another kind, "the checker's answer varies" and nothing is saved.
  Leave plenty of room in `--timeout`, since a check that only just fits may not fit twice.

`steps.json` records the kind of failure and never the command, so replaying someone else's file
runs nothing. To check the final grid of any `steps.json`, give the command yourself. This says
whether the terrain breaks the check, prints the grid, and exits with 0 either way:

    out/shrink-terrain replay counterexample/steps.json --check 'awk -f drains.awk'

## Properties

Water can move to any of a cell's eight neighbours, and leaves the terrain at its edge.

| `--property` | What should be true | Why it isn't |
|-|-|-|
| `raise-pits` (the default) | After each pit is raised to its lowest neighbour, every cell drains to the edge | A basin can be wider than one cell |
| `two-sweeps` | Two sweeps of Planchon and Darboux's fill leave no water that could drain | A winding outlet takes more sweeps |
| `flood-downhill` | After an exact fill, every cell drains to the edge without crossing a flat | Filling makes flats |
| `flood` | After an exact fill (Priority-Flood), every cell drains to the edge | It is, so nothing is found |

To build in another property, add a case to `Property` in src/drainage.stet, and list the cells that
it gets wrong in `faulty_cells`. Then `stet build` makes tmp/main, which can search with it. Your
routine has to cope with terrains as small as 1 x 1, since a panic ends the search with exit code
101 and saves nothing. The search and the shrinker themselves, `by_property` in src/search.stet and
in src/shrink.stet, take any `readonly fn(Terrain) -> Bool`.

Before `stet release` will pass, give your case a plain version in src/plain.tests, add it to the
examples in src/drainage.tests that break it, and run `stet accept`, since steps.json can now name
it.

## What's proved, and what's only tested

These promises are proved for every run that finishes.

- **The saved terrain really fails.** It failed before shrinking and after every step that was kept.
  With a checker, each of those failures was of the same kind, and so was one more at the end.
- **Flattening and cutting add no basin.** Each basin in the result goes back, step by step, to a
  different one of the original's. "The original" is the terrain that's left once octaves have been
  dropped and the window narrowed, since those two steps can move basins or make them.
- **The result can be made again.** The saved seed and steps replay to exactly the saved grid, and
  `replay` prints no grid but the one that its steps lead to.
- **No step makes the terrain larger.** None raises the octave count, the width or the height. A
  flattening changes just its one cell, and a cut takes out just its one row or column.
- **It runs only the command that you give.** The only program that's ever started is `sh -c`, with
  the `--check` on this command line.

A basin is known by its floor, which is a cell or a level patch of cells with only higher ground
beside it. It may lie on the edge. After a flattening, each floor holds the whole of an earlier one,
and no local minimum is new. After a cut, each floor holds all that's left, and at least one cell,
of a floor from just before. So a cut may trim a floor, but may not make one or split one.

With a built-in property, it's also proved that the first seed to fail is the one that's shrunk,
that "held" means that none of them failed, and that searching and shrinking end if each check does.
No single step would shrink the result further. That is, the original would stop failing with any
fewer octaves or without any one strip, and the result would after any one flattening, or any one
cut that adds no basin. A smaller terrain may still fail, since several steps at once, a cut that
adds a basin or another seed might do better. The compiler ensures that a check can't change the
terrain.

Some safeguards are proved too. No terrain over the size limit is generated, and `replay` refuses
just the steps listed above. The seed is printed before any step is tried, and the whole summary
before a save begins. A save doesn't remove the earlier steps, or move any new file into place,
until it has written drafts of all three. A single cell whose kind is exit code 1 or 2 is never
saved.

The proofs take a property's answers and a seed's heights as the code gives them, and don't say that
those are right. The rest is only tested:

- The four properties are compared with slow, plain versions that share no code with them. Tests
  also show that the routines end, and that the first three have small failures to find.
- Tests pin each seed's noise, which octaves are dropped, the order in which cuts are tried, and
  that an old `steps.json` gives the grid that it did.
- With a checker, tests cover which terrains are tried, that shrinking ends and how small it gets.
  They also cover how its exit code, its output and its descriptors are handled, its timeouts, and
  a command that can't be run. The checker above is run as shown, and compared with `raise-pits`.
- Tests cover the options, the messages, the grid's text, the picture and reading the file to
  replay. They also cover which file gets which name and what reaches the disk, including when a
  name is a link, a save fails or is interrupted, or two run at once.

Indexes and arithmetic that aren't proved safe are checked at run time, as is the range of the
noise. `stet prove` runs all the proofs, and `stet test --scripts` all the tests.
