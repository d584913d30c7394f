// What the command line refuses: options that are wrong, and terrains that are too large.
import server/scenarios { CommandResult, main_host, run_command, write_file }
import ./machine { replay_text, sample_step, steps_file, with_tool }

with scenarios

test "an option that's out of range is refused" {
  option =
    each("--width 0", "--height 10000001", "--octaves 33", "--tries 0", "--seed -1", "--property x")
  with_tool(() => {
    refused = run_command("find {option}")
    expect refused.exit_code == 2 and refused.stdout == ""
    expect refused.stderr.contains(option.cut(' ').0)
  })
}

test "find refuses options that don't go together, and a terrain that's too large" {
  (options, complaint) = each(
    ("--check mine --property raise-pits", "--property"),
    ("--timeout 10000", "--timeout"),
    ("--timeout 500", "--timeout needs --check"),
    ("--property flood --timeout 5", "--timeout"),
    ("--check mine --timeout 0", "--timeout"),
    ("--check mine --width 5001 --height 5000", "25,000,000"),
  )
  with_tool(() => {
    refused = run_command("find {options}")
    expect refused.exit_code == 2 and refused.stdout == "" and refused.stderr.contains(complaint)
    expect Exec.calls.is_empty()
  })
}

test "replay refuses a timeout that's too short, or has no checker" {
  options = each("--timeout 5", "--check mine --timeout 0")
  with_tool(() => {
    refused = replay_text(steps_file(sample_step), options)
    expect refused.exit_code == 2 and refused.stdout == "" and refused.stderr.contains("--timeout")
  })
}

// Checks that a command is refused for a terrain of this size, and touches no file or folder.
fn expect_too_large(command: Str, width: Int, height: Int) {
  changes = main_host().edit_disk(disk => disk.changes_tried)
  expect run_command(command) == CommandResult {
    exit_code: 2,
    stderr: "shrink-terrain: {width} x {height} cells is too large: "
      + "a terrain may have at most 25,000,000\n",
  }

  expect main_host().edit_disk(disk => disk.changes_tried) == changes
}

test "find refuses more than 25,000,000 cells" {
  (width, height) = each((5001, 5000), (100_000, 100_000), (10_000_000, 10_000_000))
  with_tool(
    () => expect_too_large("find --width {width} --height {height} --tries 1", width, height)
  )
}

test "replay refuses to start from more than 25,000,000 cells, even to narrow them" {
  (width, height) = each((3, 8_333_334), (100_000, 100_000))
  steps = each("", `{"narrow":{"x":0,"y":0,"width":3,"height":2}}`)
  with_tool(() => {
    write_file("huge.json", steps_file(steps, window: "\{\"width\":{width},\"height\":{height}}"))
    expect_too_large("replay huge.json", width, height)
  })
}
