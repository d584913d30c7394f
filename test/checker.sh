#!/bin/sh
# Tests the built program, $PROGRAM, with real checkers. It runs in an empty folder.
set -eu

# Runs a command, saves what it prints in the files out and err, and checks its exit code.
expect_exit() {
  expected_code=$1
  shift
  code=0
  "$@" > out 2> err || code=$?
  if [ "$code" != "$expected_code" ]; then
    echo "$*: expected exit code $expected_code, but got $code: $(cat err)"
    exit 1
  fi
}

expect_text() {
  grep -qF -- "$2" "$1" || { echo "expected '$2' in $1, but got: $(cat "$1")"; exit 1; }
}

# Prints a steps.json of the kind that a built-in property saves, for this width and height.
old_steps() {
  printf '{"property": "flood", "start": {"seed": 7, "octaves": 1, "window": '
  printf '{"x": 0, "y": 0, "width": %s, "height": %s}}, "steps": []}\n' "$1" "$2"
}

old_steps 3 2 > old.json
old_steps 300 300 > wide.json

# A crash is a failure, and what the checker prints isn't shown.
expect_exit 0 "$PROGRAM" replay old.json \
  --check "echo noise; if grep -q '^9656 9689 9630\$'; then kill -9 \$\$; fi"
printf '9609 9690 9675\n9656 9689 9630\n' | diff - out
echo 'This terrain breaks the check (exit code 137).' | diff - err

# It has our folder and environment, and the whole of a grid that's too large for a pipe.
expect_exit 0 env COPY=given "$PROGRAM" replay wide.json --check 'cat > "$COPY"'
diff given out

# Neither unread input nor a flood of output changes the verdict.
expect_exit 0 "$PROGRAM" replay wide.json \
  --check 'head -c 300000000 /dev/zero; yes | head -c 300000000 >&2; exit 5' --timeout 100000
{ echo 'This terrain breaks the check (exit code 5).'; yes | head -c 2000; } | diff - err

# Whether a check exits or times out, all that it started is stopped, even in another session.
start_helper='setsid sh -c "echo \$\$ > helper; exec sleep 60" &
  until test -s helper; do sleep 0.01; done'
expect_helper_gone() {
  test -s helper
  if kill -0 "$(cat helper)" 2> /dev/null; then echo "a process outlived its check"; exit 1; fi
  rm helper
}

expect_exit 0 "$PROGRAM" replay old.json --check "$start_helper; exit 4"
expect_text err '(exit code 4)'
expect_helper_gone
expect_exit 0 "$PROGRAM" replay old.json --check "trap '' TERM; $start_helper; wait" --timeout 3000
expect_text err '(timed out)'
expect_helper_gone
