# Reviews

## 2027-01-07, at 1dd3928

No bug found. Four gaps that README.md or NOTES.md already name could hurt a user, so they're listed
below for the owner. The first is a departure from the ticket for cuts.

### What was tried
- The 24 given cases, and 4,900 seeds with built-in properties. Each result replayed to its grid,
  still failed, and had the size in its summary. A separate model of `two-sweeps` confirmed 3,000.
- About 390 searches with checkers for pits, peaks, relief, lakes, flow paths and sheer size.
- Checkers that crash, stop, flood or close their output, kill their group, leave processes behind
  or call this program. Odd environments, and a search that's suspended or killed during a check.
- A `steps.json` that's cut short, doubled, piped or linked, or has a byte-order mark, unknown
  names, extreme numbers or forbidden cuts.
- Six saves at once, one result inside another, links, hard links and odd `--out` paths.
- 25,000,000 cells, square and thin, with up to 32 octaves. `two-sweeps` at 5,000 x 5,000 took 56 s.
  The slowest took 2 minutes, while two others ran.
- Not tried: a save that's refused at the last renames, which takes a mount or a second user.

### For the owner to decide
1. **Should `find` keep a cut that only trims a basin's floor?** NOTES.md asks whether a cut may add
   a basin, but nearly all of the results that end larger could be cut without adding one. That's
   because rule 1 also has each basin keep every cell of a floor that it began with. The ticket asks
   for every cut that keeps the failure, and I'd allow at least these.
   - `find --seed 164` saves the grid on the left. Adding `{"cut-row": 1}` to its steps gives the one
     on the right, which has the same one basin, and `replay` says that it still breaks `raise-pits`.

         90 90 90 90      90 90 90 90
         90 81 81 90      90 81 81 90
         90 81 81 90      90 90 90 90
         90 90 90 90

   - `find --property two-sweeps --seed 1697` saves 9 x 6 cells, with three identical rows. Cutting
     row 1, column 1 and column 3, twice each, leaves 5 x 4 cells that still fail.
   - Of the first 3,000 `two-sweeps` results, 87 have a cut left that keeps the failure. In 85 of
     them, one such cut leaves as many basins as before, at the same levels.
   - With a checker that exits with 3 if an exact fill leaves a lake over 2,000 mm deep, `--seed 26`
     saves 10 x 10 cells. The ticket's cuts would go on to 3 x 3.
2. **Should a mistyped checker replace the earlier result?** `find --check 'awk -f typo.awk'`, with
   no such file, shows awk's complaint. But awk exits with 2, which counts as a failure, so the run
   saves 1 x 1 cells over the earlier result and exits with 0.
3. **Should the seed be shown as soon as it's found?** Nothing is printed until shrinking ends.
   `find --check 'test $(wc -l) -ge 3 || exit 127; exit 3'` finds a failure, meets the 127 while
   shrinking, and ends without naming the seed. Shrinking can also be silent for long. A checker that
   fails on five or more pits is run 9,790 times from seed 1, which is 16 minutes at 0.1 s a check.
4. **Should a save follow a link into another result?** Run `find --seed 5 --out l/keep`, then
   `ln -s keep/grid.txt l/grid.txt`, then `find --out l`. That replaces `l/keep/grid.txt`, as NOTES.md
   says it will. But `l/keep/steps.json` then no longer replays to the grid beside it, against rule 5,
   and there's no warning.
