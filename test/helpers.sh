# Helpers for the scripts here. It has no #! line, so that it isn't run as a test itself.

# Runs a command, saves what it prints in the files out and err, and checks its exit code.
expect_exit() {
  expected_code=$1
  shift
  code=0
  "$@" > out 2> err || code=$?
  if [ "$code" != "$expected_code" ]; then
    echo "$*: expected exit code $expected_code, but got $code: $(cat err)"
    exit 1
  fi
}

expect_text() {
  grep -qF -- "$2" "$1" || { echo "expected '$2' in $1, but got: $(cat "$1")"; exit 1; }
}

# Prints a steps.json for one octave of a seed. It takes the member that says what the terrain
# breaks, the seed, the width, the height and any steps.
steps_file() {
  printf '{%s, "start": {"seed": %s, "octaves": 1, "window": ' "$1" "$2"
  printf '{"x": 0, "y": 0, "width": %s, "height": %s}}, "steps": [%s]}\n' "$3" "$4" "${5-}"
}
