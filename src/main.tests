// These tests run the real main on a simulated machine.
import server/scenarios {
  CommandResult, main_host, read_file, read_file_bytes, run_command, write_file,
}
import ./drainage { Property }
import ./helpers { Drawing, read_grid }
import ./machine { first_grid, replay_text, sample_grid, sample_step, steps_file, with_tool }
import ./picture
import ./plain

with scenarios

test "find prints the smallest terrain, and says how it got there" {
  with_tool(() => {
    expect run_command("find") == CommandResult {
      stdout: first_grid,
      stderr: "Seed 1 breaks raise-pits with 64 x 64 cells and 5 octaves.\n"
        + "Shrunk in 22 steps to 3 x 4 cells and 1 octave.\n",
    }
  })
}

test "find cuts out the rows and columns that the failure doesn't need" {
  // Seed 28 is flattened again after its cut.
  (seed, shrunk, grid) = each(
    (
      2,
      "176 steps to 5 x 4 cells and 1 octave",
      "592 592 592 592 577\n592 577 577 577 577\n592 577 592 577 577\n592 592 592 577 577\n",
    ),
    (
      28,
      "66 steps to 5 x 4 cells and 2 octaves",
      "1536 1651 1651 1651 1651\n1536 1651 1536 1536 1651\n"
        + "1536 1536 1651 1536 1651\n1536 1536 1651 1651 1651\n",
    ),
  )
  with_tool(() => {
    expect run_command("find --property two-sweeps --seed {seed}") == CommandResult {
      stdout: grid,
      stderr: "Seed {seed} breaks two-sweeps with 64 x 64 cells and 5 octaves.\n"
        + "Shrunk in {shrunk}.\n",
    }

    expect_picture_of_grid(:two_sweeps)
    expect run_command("replay counterexample/steps.json")
      == CommandResult { stdout: grid, stderr: "This terrain breaks two-sweeps.\n" }
  })
}

test "find keeps a cut that only trims a floor" {
  (options, shrunk, grid) = each(
    (
      "--seed 164",
      "24 steps to 4 x 3 cells and 1 octave",
      "90 90 90 90\n90 81 81 90\n90 90 90 90\n",
    ),
    (
      "--property two-sweeps --seed 1697",
      "1,146 steps to 5 x 4 cells and 1 octave",
      "79 79 79 79 75\n79 75 75 75 75\n79 75 79 75 75\n79 79 79 75 75\n",
    ),
    (
      "--property two-sweeps --seed 174 --width 24 --height 24",
      "75 steps to 6 x 5 cells and 3 octaves",
      "6344 6344 6344 6344 6344 6226\n6344 6226 6226 6226 6226 6226\n"
        + "6344 6344 6226 6344 6226 6226\n6226 6344 6344 6344 6226 6226\n"
        + "6226 6226 6226 6226 6226 6226\n",
    ),
  )
  with_tool(() => {
    found = run_command("find {options}")
    expect found.exit_code == 0 and found.stdout == grid
    expect found.stderr.ends_with("\nShrunk in {shrunk}.\n")
    expect run_command("replay counterexample/steps.json").stdout == grid
  })
}

test "the options choose the property and the terrains" {
  with_tool(() => {
    found =
      run_command("find --property flood-downhill --seed 40 --width 20 --height 9 --octaves 6")
    expect found == CommandResult {
      stdout: "1235 1235 1235\n1235 1235 1235\n1235 1235 1235\n",
      stderr: "Seed 40 breaks flood-downhill with 20 x 9 cells and 6 octaves.\n"
        + "Shrunk in 15 steps to 3 x 3 cells and 3 octaves.\n",
    }
  })
}

test "the search goes on past seeds that hold, and from the largest to 0" {
  // These are the largest seed, and then 0 to 9.
  search = "find --seed 18446744073709551615 --width 4 --height 4"
  with_tool(() => {
    expect run_command("{search} --tries 10")
      == CommandResult { exit_code: 1, stderr: "raise-pits held for 10 terrains.\n" }
    found = run_command("{search} --tries 11")
    expect found.exit_code == 0
    expect found.stdout == "5968 5968 5968 5968\n5968 5783 5783 5968\n5968 5968 5968 5968\n"
    expect found.stderr.starts_with("Seed 9 breaks raise-pits with 4 x 4 cells and 5 octaves.")
  })
}

test "find exits with 1 if the property holds" {
  with_tool(() => {
    expect run_command("find --property flood --tries 3")
      == CommandResult { exit_code: 1, stderr: "flood held for 3 terrains.\n" }
    expect run_command("find --width 1 --tries 1")
      == CommandResult { exit_code: 1, stderr: "raise-pits held for 1 terrain.\n" }
  })
}

test "an option that's out of range is refused" {
  option =
    each("--width 0", "--height 10000001", "--octaves 33", "--tries 0", "--seed -1", "--property x")
  with_tool(() => {
    refused = run_command("find {option}")
    expect refused.exit_code == 2 and refused.stdout == ""
    expect refused.stderr.contains(option.cut(' ').0)
  })
}

// Checks that the saved picture is of the saved grid, with a dot wherever `property` fails on it.
fn expect_picture_of_grid(property: Property) {
  terrain = read_grid(read_file("counterexample/grid.txt") else panic("there's no grid"))
  ppm = read_file_bytes("counterexample/terrain.ppm") else panic("there's no picture")
  faulty = plain.faulty_cells(property, plain.grid_of(terrain))
  expect not faulty.is_empty() and Drawing.read(ppm, terrain).dotted_cells() == faulty
  expect ppm == picture.shaded_ppm(terrain, Set.of(faulty))
}

test "the saved picture has its dots where the chosen property fails" {
  property = each(Property.raise_pits, :two_sweeps, :flood_downhill)
  seed = each(1, 1000)
  with_tool(() => {
    found = run_command("find --property {property.label()} --seed {seed} --width 20 --height 16")
    expect found.exit_code == 0 and read_file("counterexample/grid.txt") == found.stdout
    expect_picture_of_grid(property)
    expect run_command("replay counterexample/steps.json")
      == CommandResult { stdout: found.stdout, stderr: "This terrain breaks {property.label()}.\n" }
  })
}

test "replay prints the saved grid" {
  with_tool(() => {
    expect run_command("find").exit_code == 0
    expect run_command("replay counterexample/steps.json")
      == CommandResult { stdout: first_grid, stderr: "This terrain breaks raise-pits.\n" }
  })
}

test "replay says when the property holds" {
  with_tool(() => {
    expect replay_text(steps_file(sample_step))
      == CommandResult { stdout: sample_grid, stderr: "This terrain doesn't break flood.\n" }
  })
}

test "replay refuses a step that breaks a rule" {
  step = each(
    `{"keep-octaves":6}`,
    `{"narrow":{"width":4,"height":2}}`,
    `{"flatten":{"cell":{"x":0,"y":0},"toward":"east"}}`,
    `{"flatten":{"cell":{"x":9223372036854775807,"y":0},"toward":"east"}}`,
  )
  with_tool(() => {
    expect replay_text(steps_file(step)) == CommandResult {
      exit_code: 2,
      stderr: "shrink-terrain: step 1 isn't allowed on the terrain before it\n",
    }
  })
}

test "replay refuses to raise a cell" {
  step = `{"flatten":{"cell":{"x":0,"y":0},"toward":"east"}}`
  with_tool(() => {
    expect replay_text(steps_file(step, seed: 7, octaves: 1)) == CommandResult {
      exit_code: 2,
      stderr: "shrink-terrain: step 1 isn't allowed on the terrain before it\n",
    }
  })
}

test "replay drops octaves, narrows the window and cuts a row" {
  contents = steps_file(
    `{"keep-octaves":2},{"narrow":{"x":2,"y":1,"width":3,"height":3}},{"cut-row":0}`,
    seed: 9,
    octaves: 4,
    window: `{"x":0,"y":0,"width":8,"height":8}`,
    broken: [`"failure":"timed-out"`],
  )
  with_tool(() => {
    expect replay_text(contents) == CommandResult {
      stdout: "7175 7035 6805\n7523 7361 7095\n",
      stderr: "This terrain was recorded as breaking the check (timed out), "
        + "and wasn't checked again.\n",
    }
  })
}

test "steps that were saved before there were cuts give the grid that they did" {
  steps = [
    `{"keep-octaves":3}`,
    `{"narrow":{"x":0,"y":0,"width":5,"height":5}}`,
    `{"narrow":{"x":0,"y":0,"width":4,"height":5}}`,
    `{"narrow":{"x":1,"y":0,"width":3,"height":5}}`,
    `{"narrow":{"x":1,"y":0,"width":3,"height":4}}`,
    `{"narrow":{"x":1,"y":1,"width":3,"height":3}}`,
    `{"flatten":{"cell":{"x":0,"y":0},"toward":"south-east"}}`,
    `{"flatten":{"cell":{"x":1,"y":0},"toward":"south"}}`,
    `{"flatten":{"cell":{"x":2,"y":0},"toward":"west"}}`,
    `{"flatten":{"cell":{"x":0,"y":1},"toward":"north"}}`,
    `{"flatten":{"cell":{"x":2,"y":1},"toward":"north"}}`,
    `{"flatten":{"cell":{"x":0,"y":2},"toward":"north"}}`,
    `{"flatten":{"cell":{"x":1,"y":2},"toward":"north"}}`,
    `{"flatten":{"cell":{"x":2,"y":2},"toward":"north"}}`,
  ]
  contents = steps_file(
    steps.join(","),
    seed: 9,
    window: `{"x":0,"y":0,"width":6,"height":5}`,
    broken: [`"property":"flood-downhill"`],
  )
  with_tool(() => {
    expect replay_text(contents) == CommandResult {
      stdout: "6265 6265 6265\n6265 6265 6265\n6265 6265 6265\n",
      stderr: "This terrain breaks flood-downhill.\n",
    }
  })
}

const square = `{"x":0,"y":0,"width":4,"height":4}`

test "replay cuts rows and columns, and flattens a cell of what's left" {
  steps = `{"cut-row":1},{"cut-column":1},{"flatten":{"cell":{"x":1,"y":1},"toward":"east"}}`
  with_tool(() => {
    expect replay_text(steps_file(steps, seed: 9, octaves: 1, window: square)) == CommandResult {
      stdout: "5983 5075 4693\n6922 5751 5751\n7365 6601 6297\n",
      stderr: "This terrain doesn't break flood.\n",
    }
  })
}

test "replay names a cut that can't be made, and a change that can't follow one" {
  (window, steps, number) = each(
    (square, `{"cut-row":1},{"cut-row":3}`, 2),
    (square, `{"cut-row":-1}`, 1),
    (square, `{"cut-column":9223372036854775807}`, 1),
    (`{"x":3,"y":0,"width":1,"height":4}`, `{"cut-column":0}`, 1),
    (square, `{"cut-row":0},{"cut-row":0},{"cut-row":0},{"cut-row":0}`, 4),
    (square, `{"cut-row":1},{"narrow":{"x":0,"y":0,"width":2,"height":2}}`, 2),
    (square, `{"cut-column":1},{"keep-octaves":1}`, 2),
  )
  with_tool(() => {
    expect replay_text(steps_file(steps, seed: 9, octaves: 1, window)) == CommandResult {
      exit_code: 2,
      stderr: "shrink-terrain: step {number} isn't allowed on the terrain before it\n",
    }
  })
}

test "replay refuses a file that's damaged or missing" {
  contents = each(
    "",
    steps_file().first_bytes(40),
    steps_file(`{"melt":1}`),
    steps_file(`{"keep-octaves":0}`),
    steps_file(window: `{"width":0,"height":2}`),
    steps_file(window: `{"x":10000000,"width":1,"height":2}`),
  )
  with_tool(() => {
    for refused in [replay_text(contents), run_command("replay missing.json")] {
      expect refused.exit_code == 2 and refused.stdout == ""
      expect refused.stderr.starts_with("shrink-terrain: ")
    }
  })
}

// Checks that a command is refused for a terrain of this size, and touches no file or folder.
fn expect_too_large(command: Str, width: Int, height: Int) {
  changes = main_host().edit_disk(disk => disk.changes_tried)
  expect run_command(command) == CommandResult {
    exit_code: 2,
    stderr: "shrink-terrain: {width} x {height} cells is too large: "
      + "a terrain may have at most 25,000,000\n",
  }

  expect main_host().edit_disk(disk => disk.changes_tried) == changes
}

test "find refuses more than 25,000,000 cells" {
  (width, height) = each((5001, 5000), (100_000, 100_000), (10_000_000, 10_000_000))
  with_tool(
    () => expect_too_large("find --width {width} --height {height} --tries 1", width, height)
  )
}

test "replay refuses to start from more than 25,000,000 cells, even to narrow them" {
  (width, height) = each((3, 8_333_334), (100_000, 100_000))
  steps = each("", `{"narrow":{"x":0,"y":0,"width":3,"height":2}}`)
  with_tool(() => {
    write_file("huge.json", steps_file(steps, window: "\{\"width\":{width},\"height\":{height}}"))
    expect_too_large("replay huge.json", width, height)
  })
}
