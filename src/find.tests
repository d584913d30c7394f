// `find` with a built-in property. find_by_check.tests has it with a checker.
import server/scenarios { CommandResult, read_file, read_file_bytes, run_command }
import ./helpers { Drawing, read_grid }
import ./machine { first_grid, with_tool }
import ./picture
import ./plain

with scenarios

// Checks that the saved picture is of the saved grid, with a dot wherever `property` fails on it.
fn expect_picture_of_grid(property: Property) {
  terrain = read_grid(read_file("counterexample/grid.txt") else panic("there's no grid"))
  ppm = read_file_bytes("counterexample/terrain.ppm") else panic("there's no picture")
  faulty = plain.faulty_cells(property, plain.grid_of(terrain))
  expect not faulty.is_empty() and Drawing.read(ppm, terrain).dotted_cells() == faulty
  expect ppm == picture.shaded_ppm(terrain, Set.of(faulty))
}

test "find prints the smallest terrain, and says how it got there" {
  with_tool(() => {
    expect run_command("find") == CommandResult {
      stdout: first_grid,
      stderr: "Seed 1 breaks raise-pits with 64 x 64 cells and 5 octaves.\n"
        + "Shrunk in 22 steps to 3 x 4 cells and 1 octave.\n",
    }
  })
}

test "the options choose the property and the terrains" {
  with_tool(() => {
    found =
      run_command("find --property flood-downhill --seed 40 --width 20 --height 9 --octaves 6")
    expect found == CommandResult {
      stdout: "1235 1235 1235\n1235 1235 1235\n1235 1235 1235\n",
      stderr: "Seed 40 breaks flood-downhill with 20 x 9 cells and 6 octaves.\n"
        + "Shrunk in 15 steps to 3 x 3 cells and 3 octaves.\n",
    }
  })
}

test "the search goes on past seeds that hold, and from the largest to 0" {
  // These are the largest seed, and then 0 to 9.
  search = "find --seed 18446744073709551615 --width 4 --height 4"
  with_tool(() => {
    expect run_command("{search} --tries 10")
      == CommandResult { exit_code: 1, stderr: "raise-pits held for 10 terrains.\n" }
    found = run_command("{search} --tries 11")
    expect found.exit_code == 0
    expect found.stdout == "5968 5968 5968 5968\n5968 5783 5783 5968\n5968 5968 5968 5968\n"
    expect found.stderr.starts_with("Seed 9 breaks raise-pits with 4 x 4 cells and 5 octaves.")
  })
}

test "find exits with 1 if the property holds" {
  with_tool(() => {
    expect run_command("find --property flood --tries 3")
      == CommandResult { exit_code: 1, stderr: "flood held for 3 terrains.\n" }
    expect run_command("find --width 1 --tries 1")
      == CommandResult { exit_code: 1, stderr: "raise-pits held for 1 terrain.\n" }
  })
}

test "find cuts out the rows and columns that the failure doesn't need" {
  // Seed 28 is flattened again after its cut.
  (seed, shrunk, grid) = each(
    (
      2,
      "176 steps to 5 x 4 cells and 1 octave",
      "592 592 592 592 577\n592 577 577 577 577\n592 577 592 577 577\n592 592 592 577 577\n",
    ),
    (
      28,
      "66 steps to 5 x 4 cells and 2 octaves",
      "1536 1651 1651 1651 1651\n1536 1651 1536 1536 1651\n"
        + "1536 1536 1651 1536 1651\n1536 1536 1651 1651 1651\n",
    ),
  )
  with_tool(() => {
    expect run_command("find --property two-sweeps --seed {seed}") == CommandResult {
      stdout: grid,
      stderr: "Seed {seed} breaks two-sweeps with 64 x 64 cells and 5 octaves.\n"
        + "Shrunk in {shrunk}.\n",
    }

    expect_picture_of_grid(:two_sweeps)
    expect run_command("replay counterexample/steps.json")
      == CommandResult { stdout: grid, stderr: "This terrain breaks two-sweeps.\n" }
  })
}

test "find keeps a cut that only trims a floor" {
  (options, shrunk, grid) = each(
    (
      "--seed 164",
      "24 steps to 4 x 3 cells and 1 octave",
      "90 90 90 90\n90 81 81 90\n90 90 90 90\n",
    ),
    (
      "--property two-sweeps --seed 1697",
      "1,146 steps to 5 x 4 cells and 1 octave",
      "79 79 79 79 75\n79 75 75 75 75\n79 75 79 75 75\n79 79 79 75 75\n",
    ),
    (
      "--property two-sweeps --seed 174 --width 24 --height 24",
      "75 steps to 6 x 5 cells and 3 octaves",
      "6344 6344 6344 6344 6344 6226\n6344 6226 6226 6226 6226 6226\n"
        + "6344 6344 6226 6344 6226 6226\n6226 6344 6344 6344 6226 6226\n"
        + "6226 6226 6226 6226 6226 6226\n",
    ),
  )
  with_tool(() => {
    found = run_command("find {options}")
    expect found.exit_code == 0 and found.stdout == grid
    expect found.stderr.ends_with("\nShrunk in {shrunk}.\n")
    expect run_command("replay counterexample/steps.json").stdout == grid
  })
}

test "the saved picture has its dots where the chosen property fails" {
  property = each(Property.raise_pits, :two_sweeps, :flood_downhill)
  seed = each(1, 1000)
  with_tool(() => {
    found = run_command("find --property {property.label()} --seed {seed} --width 20 --height 16")
    expect found.exit_code == 0 and read_file("counterexample/grid.txt") == found.stdout
    expect_picture_of_grid(property)
    expect run_command("replay counterexample/steps.json")
      == CommandResult { stdout: found.stdout, stderr: "This terrain breaks {property.label()}.\n" }
  })
}
