#!/bin/sh
# Tests the output and exit codes of the built program, $PROGRAM. It runs in an empty folder.
set -eu
. "$(dirname "$0")/helpers.sh"

expect_exit 0 "$PROGRAM" find
printf '499 499 499\n499 450 499\n499 450 499\n499 499 499\n' | diff - out
diff out counterexample/grid.txt

for property in raise-pits two-sweeps flood-downhill; do
  expect_exit 0 "$PROGRAM" find --property $property --seed 7 --out $property
  expect_exit 0 "$PROGRAM" replay $property/steps.json
  diff out $property/grid.txt
  expect_text err "breaks $property"
done

# With no room for the picture, the earlier result stays whole, and the new seed is shown.
cp -R counterexample earlier
(
  ulimit -f 40
  expect_exit 2 "$PROGRAM" find --property two-sweeps --seed 1000
)
diff -r earlier counterexample
diff /dev/null out
expect_text err 'Seed 1000 breaks two-sweeps'
expect_text err '"counterexample/terrain.ppm": '

# A search that's stopped while it shrinks has shown its seed. This one would take half a minute.
: > err
"$PROGRAM" find --property two-sweeps --width 2500 --height 2500 --out stopped > out 2> err &
search=$!
until test -s err || ! kill -0 $search 2> /dev/null; do sleep 0.01; done
kill $search
wait $search || true
echo 'Seed 1 breaks two-sweeps with 2500 x 2500 cells and 5 octaves.' | diff - err
test ! -e stopped

# The most cells that are allowed still shrink to a handful, and replay.
expect_exit 0 "$PROGRAM" find --width 5000 --height 5000 --out large
expect_text err '3 x 4 cells and 1 octave'
expect_exit 0 "$PROGRAM" replay large/steps.json
diff out large/grid.txt

# They can be cut too.
steps_file '"failure": "timed-out"' 1 5000 5000 '{"cut-row": 4999}, {"cut-column": 0}' > cut.json
expect_exit 0 "$PROGRAM" replay cut.json
test "$(wc -l < out)" -eq 4999
test "$(tail -n 1 out | wc -w)" -eq 4999

expect_exit 1 "$PROGRAM" find --property flood
expect_text err 'flood held for 1,000 terrains'

expect_exit 0 "$PROGRAM" --help
expect_text out usage
