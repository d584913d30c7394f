#!/bin/sh
# Tests the built program, $PROGRAM, with real checkers. It runs in an empty folder.
set -eu
. "$(dirname "$0")/helpers.sh"

steps_file '"property": "flood"' 7 3 2 > old.json
steps_file '"property": "flood"' 7 300 300 > wide.json

# A crash is a failure, and what the checker prints isn't shown.
expect_exit 0 "$PROGRAM" replay old.json \
  --check "echo noise; if grep -q '^9656 9689 9630\$'; then kill -9 \$\$; fi"
printf '9609 9690 9675\n9656 9689 9630\n' | diff - out
echo 'This terrain breaks the check (exit code 137).' | diff - err

# It has our folder and environment, and the whole of a grid that's too large for a pipe.
expect_exit 0 env COPY=given "$PROGRAM" replay wide.json --check 'cat > "$COPY"'
diff given out

# Neither unread input nor a flood of output changes the verdict.
expect_exit 0 "$PROGRAM" replay wide.json \
  --check 'head -c 300000000 /dev/zero; yes | head -c 300000000 >&2; exit 5' --timeout 100000
{ echo 'This terrain breaks the check (exit code 5).'; yes | head -c 2000; } | diff - err

# Whether a check exits or times out, all that it started is stopped, even in another session.
start_helper='setsid sh -c "echo \$\$ > helper; exec sleep 60" &
  until test -s helper; do sleep 0.01; done'
expect_helper_gone() {
  test -s helper
  if kill -0 "$(cat helper)" 2> /dev/null; then echo "a process outlived its check"; exit 1; fi
  rm helper
}

expect_exit 0 "$PROGRAM" replay old.json --check "$start_helper; exit 4"
expect_text err '(exit code 4)'
expect_helper_gone
expect_exit 0 "$PROGRAM" replay old.json --check "trap '' TERM; $start_helper; wait" --timeout 3000
expect_text err '(timed out)'
expect_helper_gone

# A crash on tiny grids doesn't replace the failure that was found.
cat > pit.awk <<'END_OF_FILE'
# Exits with 3 if an inner cell is lower than all eight of its neighbours, and lists those cells.
# Exits with 1, as a crash would, on a grid of fewer than three rows or columns.
{ for (x = 1; x <= NF; x++) h[NR, x] = $x + 0; w = NF }
END {
  if (NR < 3 || w < 3) exit 1
  for (y = 2; y < NR; y++) for (x = 2; x < w; x++) {
    higher = 0
    for (b = -1; b <= 1; b++) for (a = -1; a <= 1; a++) if (h[y + b, x + a] > h[y, x]) higher++
    if (higher == 8) { print x - 1, y - 1; pits++ }
  }
  exit pits ? 3 : 0
}
END_OF_FILE
expect_exit 0 "$PROGRAM" find --check 'awk -f pit.awk'
printf '486 486 486\n486 450 486\n486 486 486\n' | diff - out
expect_text err 'Seed 1 breaks the check (exit code 3)'
expect_exit 0 "$PROGRAM" replay counterexample/steps.json
diff out counterexample/grid.txt
expect_text err 'exit code 3'

# Nor does it when the middle of a slope is cut out.
cat > slope.awk <<'END_OF_FILE'
# Exits with 3 if the first row falls at every cell from west to east, by over 3000 mm in all.
# Exits with 1, as a crash would, on a grid of fewer than three columns.
NR == 1 {
  if (NF < 3) exit 1
  for (x = 2; x <= NF; x++) if ($x + 0 >= $(x - 1) + 0) exit 0
  exit ($1 - $NF > 3000) ? 3 : 0
}
END_OF_FILE
expect_exit 0 "$PROGRAM" find --check 'awk -f slope.awk' --seed 23 --width 12 --height 2 --octaves 1
echo '6079 3299 2798' | diff - out
expect_text err 'Shrunk in 7 steps to 3 x 1 cells and 1 octave'
expect_exit 0 "$PROGRAM" replay counterexample/steps.json
diff out counterexample/grid.txt

# A failure that takes two cells shrinks to two.
expect_exit 0 "$PROGRAM" find --check 'test $(wc -w) -lt 2' \
  --seed 12 --width 5 --height 3 --octaves 2
printf '5097\n5097\n' | diff - out
expect_text err 'Shrunk in 6 steps to 1 x 2 cells and 1 octave.'

expect_exit 0 "$PROGRAM" find --check 'sleep 30; true' --timeout 300 \
  --seed 7 --width 2 --height 1 --octaves 1
echo 9609 | diff - out
expect_text err '(timed out)'

# A link to another result's grid is replaced, even if it appears during the search.
mkdir -p l/keep
cp old.json l/keep/steps.json
printf '9609 9690 9675\n9656 9689 9630\n' > l/keep/grid.txt
expect_exit 0 "$PROGRAM" find --check 'ln -sf keep/grid.txt l/grid.txt; exit 3' \
  --seed 7 --width 1 --height 1 --octaves 1 --out l
echo 9609 | diff - l/grid.txt
expect_text err 'Shrunk in 0 steps to 1 x 1 cells'
expect_exit 0 "$PROGRAM" replay l/keep/steps.json --check 'cmp - l/keep/grid.txt'
expect_text err "This terrain doesn't break the check."

# Checks that a search ends with this code and message, prints no grid and saves nothing.
expect_no_result() {
  exit_code=$1 message=$2
  shift 2
  expect_exit "$exit_code" "$PROGRAM" find --out unsaved "$@"
  expect_text err "$message"
  diff /dev/null out
  test ! -e unsaved
}

expect_no_result 2 no-such-checker --check ./no-such-checker
expect_no_result 2 'Seed 41 breaks the check (exit code 3) with 64 x 64 cells and 5 octaves.' \
  --check 'test $(wc -l) -ge 3 || exit 127; exit 3' --seed 41
expect_no_result 2 'the checker may be broken' --check 'awk -f typo.awk'
expect_text err typo.awk
expect_no_result 2 "the checker's answer varies" --width 4 --height 4 \
  --check 'if test -e seen; then exit 0; fi; touch seen; exit 3'
expect_no_result 1 'The check held for 3 terrains.' --tries 3 --width 300 --height 300 \
  --check 'head -c 3000000 /dev/zero'

# README.md's checker agrees with raise-pits, so it gives the same grid, picture and steps.
sed -n '/^```awk$/,/^```$/p' "$(dirname "$0")/../README.md" | grep -v '^```' > drains.awk
for options in '--seed 3' '--width 4 --height 4' '--seed 40 --width 20 --octaves 6' ''; do
  expect_exit 0 "$PROGRAM" find $options --out built-in
  expect_exit 0 "$PROGRAM" find $options --out checked --check 'awk -f drains.awk'
  diff out built-in/grid.txt
  cmp built-in/terrain.ppm checked/terrain.ppm
  sed -n '/"start"/,$p' built-in/steps.json > expected
  sed -n '/"start"/,$p' checked/steps.json | diff expected -
  expect_text expected '"steps"'
done

diff - err <<'END_OF_FILE'
Seed 1 breaks the check (exit code 3) with 64 x 64 cells and 5 octaves.
Shrunk in 22 steps to 3 x 4 cells and 1 octave.
2 cells don't drain
END_OF_FILE

# A checker can write to a log that the shell opened.
expect_exit 0 "$PROGRAM" find --check 'awk -f drains.awk 2>&3' 3> check.log
expect_text err '(exit code 3)'
diff out built-in/grid.txt
test "$(tail -n 1 check.log)" = "2 cells don't drain"

# Runs a command with no more descriptors, or with some to read and write that have gaps between.
with_none() { "$@"; }
with_some() { "$@" 4< old.json 5> five 9>> nine; }

# Every check has just the descriptors above 2 that it would have if the shell had run it.
cat > descriptors.sh <<'END_OF_FILE'
for path in /dev/fd/*; do
  if test -e "$path" && test "${path##*/}" -gt 2; then
    printf '%s ' "$path" "$(readlink "$path")"
  fi
done
echo
END_OF_FILE
list_descriptors='sh descriptors.sh >> listed; exit 3'
for with_descriptors in with_none with_some; do
  rm -f listed
  $with_descriptors expect_exit 3 sh -c "$list_descriptors"
  $with_descriptors expect_exit 0 "$PROGRAM" replay old.json --check "$list_descriptors"
  $with_descriptors expect_exit 0 "$PROGRAM" find --width 4 --height 4 --check "$list_descriptors"
  test "$(wc -l < listed)" -gt 4
  head -n 1 listed > expected
  uniq listed | diff expected -
done

expect_text listed '/dev/fd/9 '

# The most cells that are allowed reach a checker too.
expect_exit 0 "$PROGRAM" find --width 5000 --height 5000 --octaves 1 --timeout 100000 \
  --check 'rows=$(wc -l); echo $rows >> rows; test $rows -lt 3 || exit 3'
expect_text err 'to 1 x 3 cells'
test "$(head -n 1 rows)" = 5000
