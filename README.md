# shrink-terrain

Finds a small terrain that makes a drainage routine fail. It generates terrains from layered noise,
in whole millimetres, until one breaks a property. It then drops octaves, narrows the window and
flattens single cells, keeping each step only if the property still fails.

## Running it

    stet release -o out/shrink-terrain
    out/shrink-terrain find

That prints the grid, with a summary on standard error:

    Seed 1 breaks raise-pits with 64 x 64 cells and 5 octaves.
    Shrunk in 22 steps to 3 x 4 cells and 1 octave.
    499 499 499
    499 450 499
    499 450 499
    499 499 499

It also saves three files in `counterexample/`, or in the folder that `--out` names:

| File | What it holds |
|-|-|
| `grid.txt` | The heights in millimetres, a line for each row, with north at the top |
| `terrain.ppm` | A shaded map, with a red dot on each cell where the property fails |
| `steps.json` | The property, the seed and the steps, from which `replay` makes the grid again |

    out/shrink-terrain find --property two-sweeps --seed 1000 --out valley
    out/shrink-terrain replay valley/steps.json | diff - valley/grid.txt

If one of the three can't be written, they all stay as they were. The summary still gives the seed,
and the error after it names the file.

`find --help` lists the other options: `--tries`, `--width`, `--height` and `--octaves`. The exit
code is 0 if a terrain was found or replayed, 1 if the property held for every seed that was tried,
and 2 for a bad option or file.

A terrain may have at most 25,000,000 cells, counted as width times height, and both commands refuse
a larger one. At 5,000 x 5,000, a search that finds a failure takes from 10 seconds to a minute, and
about 1.8 GB of memory. A tall, thin terrain of as many cells takes about 2.4 GB.

## Properties

Water can move to any of a cell's eight neighbours, and leaves the terrain at its edge.

| `--property` | What should be true | Why it isn't |
|-|-|-|
| `raise-pits` (the default) | After each pit is raised to its lowest neighbour, every cell drains to the edge | A basin can be wider than one cell |
| `two-sweeps` | Two sweeps of Planchon and Darboux's fill leave no water that could drain | A winding outlet takes more sweeps |
| `flood-downhill` | After an exact fill, every cell drains to the edge without crossing a flat | Filling makes flats |
| `flood` | After an exact fill (Priority-Flood), every cell drains to the edge | It is, so nothing is found |

To check a routine of your own, add a case to `Property` in src/drainage.stet, and list the cells
that it gets wrong in `faulty_cells`. Then `stet build` makes tmp/main, which can search with it.
Your routine has to cope with terrains as small as 1 x 1, since a panic ends the search and saves
nothing. The shrinker itself, `find` in src/shrink.stet, takes any `readonly fn(Terrain) -> Bool`.

`stet release` also runs the tests and the proofs. Before it will pass, give your case a plain
version in src/plain.tests, add it to the examples in src/drainage.tests that break it, and run
`stet accept`, since steps.json can now name it.

## What's proved, and what's tested

Proved, for every run that finishes:
- The search starts with the seed, size and octaves that the options give, and shrinks the first
  seed in order whose terrain breaks the chosen property. If it finds none, the property held for
  all of the `--tries` seeds, and nothing is written.
- No terrain of more than 25,000,000 cells is ever generated. `find` fails for a larger size without
  searching or saving, and `replay` prints no grid for a file that starts from one.
- The property fails on the generated terrain and after every step that's kept.
- No step raises the octave count, the width or the height.
- Flattening lowers one cell to a neighbour's height and changes no other.
- Each local minimum of the shrunk terrain was one in the terrain that flattening started from. Each
  basin's floor, even a flat one, holds the whole floor of a basin from that terrain. The same goes
  for each single flattening. Dropping octaves and narrowing can move basins or make them.
- When flattening starts, the property would hold with any fewer octaves, or with any number of rows
  or columns cut off any one side. At the end, it would hold with any one cell lowered in any
  direction. Cutting two sides at once, or taking several steps at once, might still do better.
- A search that succeeds has written the shrunk terrain's grid, and a text that reads back as its
  seed and steps. Replaying those gives exactly that terrain, and `replay` prints its grid.
- The summary is printed before a save begins. The save doesn't remove the earlier steps, or move
  any new file into place, until it has written drafts of all three.
- A step is refused if it adds octaves, leaves the window, doesn't lower its cell, or changes the
  octaves or the window after a flattening. No other step is.

It's also proved that the search and the shrinking end, if each check of the property does. The
compiler ensures that checking a property can't change the terrain.

The proofs are about the properties above, and a release makes them again for any that you add. They
take a property's answers and a seed's heights as the code gives them, and don't say that those are
right.

Only tested:
- The drainage routines, and that they end. All four properties are compared with slow, plain
  versions that share no code with them, on small terrains, mazes and noise.
- That the first three properties have failures to find, and how small the results get.
- That a seed's noise stays the same from one build to the next, that a narrower window shows the
  same ground, and that the finest octaves are the ones dropped.
- That the directions are the eight around a cell, and that the grid's text shows its heights.
- The picture. The saved one is read back, and its red dots are compared with the cells where the
  plain version of the property fails.
- Reading the options, the messages, which file gets which name, and what reaches the disk,
  including when a save is interrupted or two run at once.
- That a save notices in time when there's no room, a file may not be replaced or a folder has its
  name. It then leaves the earlier files as they were, and no draft.

Indexes and arithmetic that aren't proved safe are checked at run time, as is the range of the noise.
