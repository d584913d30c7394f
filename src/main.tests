// These tests run the real main on a simulated machine.
import server/scenarios {
  CommandResult, check_concurrent, read_file, read_file_bytes, run_command, write_file,
}

fn with_tool(scene: fn()) { scenarios.run(main, autostart: false, scene) }

const first_grid = "532 532 532\n532 486 532\n532 486 532\n532 532 532\n"

test "find prints the smallest terrain, and says how it got there" with scenarios {
  with_tool(() => {
    expect run_command("find") == CommandResult {
      stdout: first_grid,
      stderr: "Seed 1 breaks raise-pits with 64 x 64 cells and 5 octaves.\n"
        + "Shrunk in 22 steps to 3 x 4 cells and 1 octave.\n",
    }
  })
}

test "the options choose the property and the terrains" with scenarios {
  with_tool(() => {
    found =
      run_command("find --property flood-downhill --seed 40 --width 20 --height 9 --octaves 6")
    expect found.stderr.starts_with(
      "Seed 40 breaks flood-downhill with 20 x 9 cells and 6 octaves."
    )
  })
}

test "find exits with 1 if the property holds" with scenarios {
  with_tool(() => {
    expect run_command("find --property flood --tries 3")
      == CommandResult { exit_code: 1, stderr: "flood held for 3 terrains.\n" }
    expect run_command("find --width 1 --tries 1")
      == CommandResult { exit_code: 1, stderr: "raise-pits held for 1 terrain.\n" }
  })
}

test "an option that's out of range is refused" with scenarios {
  option =
    each("--width 0", "--height 10000001", "--octaves 33", "--tries 0", "--seed -1", "--property x")
  with_tool(() => {
    refused = run_command("find {option}")
    expect refused.exit_code == 2 and refused.stdout == ""
    expect refused.stderr.contains(option.cut(' ').0)
  })
}

test "find saves the grid, the picture and the steps" with scenarios {
  (option, folder) = each(("", "counterexample"), ("--out cases/pit", "cases/pit"))
  with_tool(() => {
    expect run_command("find {option}").exit_code == 0
    expect read_file("{folder}/grid.txt") == first_grid
    expect read_file_bytes("{folder}/terrain.ppm")?.starts_with("P6\n480 640\n255\n") == true
    expect read_file("{folder}/steps.json")?.contains(`"seed": 1,`) == true
  })
}

test "nothing is saved if the property holds" with scenarios {
  with_tool(() => {
    expect run_command("find --property flood --tries 1").exit_code == 1
    expect read_file("counterexample/grid.txt") is none
  })
}

test "a folder that can't be made is an error" with scenarios {
  with_tool(() => {
    write_file("taken", "")
    refused = run_command("find --out taken")
    expect refused.exit_code == 2 and refused.stdout == "" and refused.stderr.contains("taken")
  })
}

test "two searches that save in one folder don't mix their files" with scenarios {
  with_tool(() => check_concurrent("find --seed 1 --width 16", "find --seed 2 --width 16"))
}
