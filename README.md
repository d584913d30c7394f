# shrink-terrain

Finds a small terrain that makes a drainage routine fail. It generates terrains from layered noise,
in whole millimetres, until one breaks a property. It then drops octaves, narrows the window and
flattens single cells, keeping each step only if the property still fails.

## Running it

    stet release -o out/shrink-terrain
    out/shrink-terrain find

That prints the grid, with a summary on standard error:

    Seed 1 breaks raise-pits with 64 x 64 cells and 5 octaves.
    Shrunk in 22 steps to 3 x 4 cells and 1 octave.
    499 499 499
    499 450 499
    499 450 499
    499 499 499

It also saves three files in `counterexample/`, or in the folder that `--out` names:

| File | What it holds |
|-|-|
| `grid.txt` | The heights in millimetres, a line for each row, with north at the top |
| `terrain.ppm` | A shaded map, with a red dot on each cell where the property fails |
| `steps.json` | The property, the seed and the steps, from which `replay` makes the grid again |

    out/shrink-terrain find --property two-sweeps --seed 1000 --out valley
    out/shrink-terrain replay valley/steps.json | diff - valley/grid.txt

`find --help` lists the other options: `--tries`, `--width`, `--height` and `--octaves`. The exit
code is 0 if a terrain was found or replayed, 1 if the property held for every seed that was tried,
and 2 for a bad option or file. A terrain of 2,000 x 2,000 cells takes a few seconds and 230 MB.

## Properties

Water can move to any of a cell's eight neighbours, and leaves the terrain at its edge.

| `--property` | What should be true | Why it isn't |
|-|-|-|
| `raise-pits` (the default) | After each pit is raised to its lowest neighbour, every cell drains to the edge | A basin can be wider than one cell |
| `two-sweeps` | Two sweeps of Planchon and Darboux's fill leave no water that could drain | A winding outlet takes more sweeps |
| `flood-downhill` | After an exact fill, every cell drains to the edge without crossing a flat | Filling makes flats |
| `flood` | After an exact fill (Priority-Flood), every cell drains to the edge | It is, so nothing is found |

To check a routine of your own, add a case to `Property` in src/drainage.stet, and list the cells
that it gets wrong in `faulty_cells`. The shrinker itself, `find` in src/shrink.stet, takes any
`readonly fn(Terrain) -> Bool`.

## What's proved, and what's tested

Proved, for every run that finishes:
- Flattening sets one cell to a neighbour's height and changes no other.
- Each local minimum after a flattening step was one before it. Each basin's floor after it, even a
  flat one, holds the whole floor of a basin from before it.
- The property fails on the generated terrain and after every step that's kept, provided that it
  always gives the same answer for the same terrain, as those above do.
- No step raises the octave count, the width or the height.
- The text of `steps.json` reads back as the same seed and steps, and replaying those gives exactly
  the shrunk terrain.

The compiler ensures that checking a property can't change the terrain.

Only tested:
- That the search finds a failure, that shrinking ends, and how small the result gets.
- The drainage routines. The exact fill and the routing are compared with slow, plain versions.
- That a seed's noise stays the same from one build to the next.
- The grid's text, the picture, the command line, and writing and reading the files, including
  when a save is interrupted or two run at once.

Indexes and arithmetic that aren't proved safe are checked at run time.
