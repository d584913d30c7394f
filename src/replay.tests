import server/scenarios { CommandResult, run_command, write_file }
import ./machine {
  answer_with, first_grid, replay_text, sample_grid, sample_step, steps_file, with_tool,
}

with scenarios

test "replay prints the saved grid" {
  with_tool(() => {
    expect run_command("find").exit_code == 0
    expect run_command("replay counterexample/steps.json")
      == CommandResult { stdout: first_grid, stderr: "This terrain breaks raise-pits.\n" }
  })
}

test "replay says when the property holds" {
  with_tool(() => {
    expect replay_text(steps_file(sample_step))
      == CommandResult { stdout: sample_grid, stderr: "This terrain doesn't break flood.\n" }
  })
}

test "replay drops octaves, narrows the window and cuts a row" {
  contents = steps_file(
    `{"keep-octaves":2},{"narrow":{"x":2,"y":1,"width":3,"height":3}},{"cut-row":0}`,
    seed: 9,
    octaves: 4,
    window: `{"x":0,"y":0,"width":8,"height":8}`,
    broken: [`"failure":"timed-out"`],
  )
  with_tool(() => {
    expect replay_text(contents) == CommandResult {
      stdout: "7175 7035 6805\n7523 7361 7095\n",
      stderr: "This terrain was recorded as breaking the check (timed out), "
        + "and wasn't checked again.\n",
    }
  })
}

const square = `{"x":0,"y":0,"width":4,"height":4}`

test "replay cuts rows and columns, and flattens a cell of what's left" {
  steps = `{"cut-row":1},{"cut-column":1},{"flatten":{"cell":{"x":1,"y":1},"toward":"east"}}`
  with_tool(() => {
    expect replay_text(steps_file(steps, seed: 9, octaves: 1, window: square)) == CommandResult {
      stdout: "5983 5075 4693\n6922 5751 5751\n7365 6601 6297\n",
      stderr: "This terrain doesn't break flood.\n",
    }
  })
}

test "steps that were saved before there were cuts give the grid that they did" {
  steps = [
    `{"keep-octaves":3}`,
    `{"narrow":{"x":0,"y":0,"width":5,"height":5}}`,
    `{"narrow":{"x":0,"y":0,"width":4,"height":5}}`,
    `{"narrow":{"x":1,"y":0,"width":3,"height":5}}`,
    `{"narrow":{"x":1,"y":0,"width":3,"height":4}}`,
    `{"narrow":{"x":1,"y":1,"width":3,"height":3}}`,
    `{"flatten":{"cell":{"x":0,"y":0},"toward":"south-east"}}`,
    `{"flatten":{"cell":{"x":1,"y":0},"toward":"south"}}`,
    `{"flatten":{"cell":{"x":2,"y":0},"toward":"west"}}`,
    `{"flatten":{"cell":{"x":0,"y":1},"toward":"north"}}`,
    `{"flatten":{"cell":{"x":2,"y":1},"toward":"north"}}`,
    `{"flatten":{"cell":{"x":0,"y":2},"toward":"north"}}`,
    `{"flatten":{"cell":{"x":1,"y":2},"toward":"north"}}`,
    `{"flatten":{"cell":{"x":2,"y":2},"toward":"north"}}`,
  ]
  contents = steps_file(
    steps.join(","),
    seed: 9,
    window: `{"x":0,"y":0,"width":6,"height":5}`,
    broken: [`"property":"flood-downhill"`],
  )
  with_tool(() => {
    expect replay_text(contents) == CommandResult {
      stdout: "6265 6265 6265\n6265 6265 6265\n6265 6265 6265\n",
      stderr: "This terrain breaks flood-downhill.\n",
    }
  })
}

test "replay says which kind was recorded, and runs nothing" {
  (failure, kind) = each((`{"exit-code":3}`, "exit code 3"), (`"timed-out"`, "timed out"))
  with_tool(() => {
    expect replay_text(steps_file(sample_step, broken: [`"failure":` + failure])) == CommandResult {
      stdout: sample_grid,
      stderr: "This terrain was recorded as breaking the check ({kind}), "
        + "and wasn't checked again.\n",
    }

    expect Exec.calls.is_empty()
  })
}

test "replay --check goes by the checker, and not by the kind that was recorded" {
  with_tool(() => {
    answer_with([4])
    write_file("steps.json", steps_file(sample_step, broken: [`"failure":{"exit-code":3}`]))
    expect run_command("replay --check mine steps.json") == CommandResult {
      stdout: sample_grid,
      stderr: "This terrain breaks the check (exit code 4).\ncheck 1\n",
    }
  })
}

test "replay refuses a step that breaks a rule" {
  step = each(
    `{"keep-octaves":6}`,
    `{"narrow":{"width":4,"height":2}}`,
    `{"flatten":{"cell":{"x":0,"y":0},"toward":"east"}}`,
    `{"flatten":{"cell":{"x":9223372036854775807,"y":0},"toward":"east"}}`,
  )
  with_tool(() => {
    expect replay_text(steps_file(step)) == CommandResult {
      exit_code: 2,
      stderr: "shrink-terrain: step 1 isn't allowed on the terrain before it\n",
    }
  })
}

test "replay refuses to raise a cell" {
  step = `{"flatten":{"cell":{"x":0,"y":0},"toward":"east"}}`
  with_tool(() => {
    expect replay_text(steps_file(step, seed: 7, octaves: 1)) == CommandResult {
      exit_code: 2,
      stderr: "shrink-terrain: step 1 isn't allowed on the terrain before it\n",
    }
  })
}

test "replay names a cut that can't be made, and a change that can't follow one" {
  (window, steps, number) = each(
    (square, `{"cut-row":1},{"cut-row":3}`, 2),
    (square, `{"cut-row":-1}`, 1),
    (square, `{"cut-column":9223372036854775807}`, 1),
    (`{"x":3,"y":0,"width":1,"height":4}`, `{"cut-column":0}`, 1),
    (square, `{"cut-row":0},{"cut-row":0},{"cut-row":0},{"cut-row":0}`, 4),
    (square, `{"cut-row":1},{"narrow":{"x":0,"y":0,"width":2,"height":2}}`, 2),
    (square, `{"cut-column":1},{"keep-octaves":1}`, 2),
  )
  with_tool(() => {
    expect replay_text(steps_file(steps, seed: 9, octaves: 1, window)) == CommandResult {
      exit_code: 2,
      stderr: "shrink-terrain: step {number} isn't allowed on the terrain before it\n",
    }
  })
}

test "replay refuses a file that's damaged or missing" {
  contents = each(
    "",
    steps_file().first_bytes(40),
    steps_file(`{"melt":1}`),
    steps_file(`{"keep-octaves":0}`),
    steps_file(window: `{"width":0,"height":2}`),
    steps_file(window: `{"x":10000000,"width":1,"height":2}`),
  )
  with_tool(() => {
    for refused in [replay_text(contents), run_command("replay missing.json")] {
      expect refused.exit_code == 2 and refused.stdout == ""
      expect refused.stderr.starts_with("shrink-terrain: ")
    }
  })
}

test "replay refuses a file that doesn't record one property or one possible failure" {
  broken: List<Text> = each(
    [],
    [`"property":"flood"`, `"failure":"timed-out"`],
    [`"failure":{"exit-code":0}`],
    [`"failure":{"exit-code":127}`],
    [`"failure":{"exit-code":256}`],
  )
  with_tool(() => {
    refused = replay_text(steps_file(sample_step, broken: broken))
    expect refused.exit_code == 2 and refused.stdout == "" and refused.stderr.contains("failure")
  })
}

test "a file that names a command is refused, and nothing is run" {
  (name, options) = (each("check", "command"), each("", "--check mine"))
  with_tool(() => {
    contents = steps_file(sample_step, broken: [`"failure":"timed-out"`, "\"{name}\":\"theirs\""])
    expect replay_text(contents, options).exit_code == 2 and Exec.calls.is_empty()
  })
}
