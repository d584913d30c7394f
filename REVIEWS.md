# Reviews

## 2027-01-07, at 1dd3928

No bug found. Four gaps that README.md or NOTES.md already name could hurt a user, so they're listed
below for the owner. The first is a departure from the ticket for cuts.

### What was tried
- The 24 given cases, and 4,900 seeds with built-in properties. Each result replayed to its grid,
  still failed, and had the size in its summary. A separate model of `two-sweeps` confirmed 3,000.
- About 390 searches with checkers for pits, peaks, relief, lakes, flow paths and sheer size.
- Checkers that crash, stop, flood or close their output, kill their group, leave processes behind
  or call this program. Odd environments, and a search that's suspended or killed during a check.
- A `steps.json` that's cut short, doubled, piped or linked, or has a byte-order mark, unknown
  names, extreme numbers or forbidden cuts.
- Six saves at once, one result inside another, links, hard links and odd `--out` paths.
- 25,000,000 cells, square and thin, with up to 32 octaves. `two-sweeps` at 5,000 x 5,000 took 56 s.
  The slowest took 2 minutes, while two others ran.
- Not tried: a save that's refused at the last renames, which takes a mount or a second user.

### For the owner to decide
1. **Should `find` keep a cut that only trims a basin's floor?** NOTES.md asks whether a cut may add
   a basin, but nearly all of the results that end larger could be cut without adding one. That's
   because rule 1 also has each basin keep every cell of a floor that it began with. The ticket asks
   for every cut that keeps the failure, and I'd allow at least these.
   - `find --seed 164` saves the grid on the left. Adding `{"cut-row": 1}` to its steps gives the one
     on the right, which has the same one basin, and `replay` says that it still breaks `raise-pits`.

         90 90 90 90      90 90 90 90
         90 81 81 90      90 81 81 90
         90 81 81 90      90 90 90 90
         90 90 90 90

   - `find --property two-sweeps --seed 1697` saves 9 x 6 cells, with three identical rows. Cutting
     row 1, column 1 and column 3, twice each, leaves 5 x 4 cells that still fail.
   - Of the first 3,000 `two-sweeps` results, 87 have a cut left that keeps the failure. In 85 of
     them, one such cut leaves as many basins as before, at the same levels.
   - With a checker that exits with 3 if an exact fill leaves a lake over 2,000 mm deep, `--seed 26`
     saves 10 x 10 cells. The ticket's cuts would go on to 3 x 3.
2. **Should a mistyped checker replace the earlier result?** `find --check 'awk -f typo.awk'`, with
   no such file, shows awk's complaint. But awk exits with 2, which counts as a failure, so the run
   saves 1 x 1 cells over the earlier result and exits with 0.
3. **Should the seed be shown as soon as it's found?** Nothing is printed until shrinking ends.
   `find --check 'test $(wc -l) -ge 3 || exit 127; exit 3'` finds a failure, meets the 127 while
   shrinking, and ends without naming the seed. Shrinking can also be silent for long. A checker that
   fails on five or more pits is run 9,790 times from seed 1, which is 16 minutes at 0.1 s a check.
4. **Should a save follow a link into another result?** Run `find --seed 5 --out l/keep`, then
   `ln -s keep/grid.txt l/grid.txt`, then `find --out l`. That replaces `l/keep/grid.txt`, as NOTES.md
   says it will. But `l/keep/steps.json` then no longer replays to the grid beside it, against rule 5,
   and there's no warning.

## 2027-01-07, at 5bd0b13

A second review of the same code, which looked where the first didn't. It found one small bug.

### Bug: a checker that uses a descriptor from the shell gets a false counterexample
Since only the last check's printing is shown, a user who wants a log of them all may write this,
with README.md's `drains.awk`:

    find --check 'awk -f drains.awk 2>&3' 3>check.log

- **The right answer** is the one without the log: exit code 3, and 3 x 4 cells. README.md says that
  the command is run by `sh -c` in your folder and environment, and its one exception is the `STET_`
  variables. I take that to cover what the shell has opened for it.
- **The program** says "Seed 1 breaks the check (exit code 2)", saves the one cell `1376` over the
  earlier result, and exits with 0. It shows no error, and `check.log` is empty. The checker passes
  that grid: `sh -c 'awk -f drains.awk 2>&3' 3>check.log < counterexample/grid.txt` exits with 0.
- In bash, `find --check "awk -f "<(cat drains.awk)` saves the same cell, though it does show awk's
  "cannot open /dev/fd/63". `replay --check` gives a false "breaks the check" in the same way.

### What was tried
- 600 searches with checkers whose verdict is a hash of the grid, with several kinds of failure.
  A separate model of flattening, cuts and rule 1 gave the same steps in the same order, and the same
  grid. 112 had cuts, and 14 cut again after flattening. Every picture had just the listed dots.
- 305 results saved by builds of four earlier commits (382d1e1, e9a4df4, 07cf1f6 and 69ebbdf). Each
  replays to the grid that it was saved with.
- 3,000 searches with built-in properties, from 8 x 8 to 4 x 20,000 cells, with up to 32 octaves.
  None took over 6 s, and each result replayed. Tall terrains kept within README.md's 2.4 GB.
- Ways to spell an option, extreme timeouts and seeds, text that isn't UTF-8, and a `steps.json` with
  repeated or missing names, or with 33,000 steps.
- Closed or full standard streams, an ignored SIGCHLD, and the program's file deleted during a search.
  A real terminal, with Ctrl-C and checkers that use it. A server that was started beforehand.
- A linked `counterexample` folder, saved files that link to each other, and a pipe in place of one.
- Still not tried: a save that's refused at the last renames. Nor did I try a read-only file.

### For the owner to decide
The first review's four questions are still open.

5. **Should cuts come before flattening when the window stays large?** The ticket puts flattening
   first, and that takes a check for each cell on each pass. Take a checker that exits with 3 if the
   highest cell is at least 9,950 mm above the lowest, which two cells can show. With
   `--width 500 --height 500 --octaves 1`, it was still on 302 x 302 cells after 7 minutes and 70,000
   checks. I stopped it, and it had shown and saved nothing, not even the seed (see question 3).
6. **May the last check time out only because its output is read more slowly?** NOTES.md allows it,
   but the ticket for checkers says that one may print any amount without changing its verdict.
   `find --width 1 --height 1 --octaves 1 --check 'yes "0 0" | head -c 8000000000; exit 3'` ends with
   "the checker's answer varies" and saves nothing, though `replay` runs that check in 5 s. It takes
   gigabytes at the default timeout, so I'd leave it.
