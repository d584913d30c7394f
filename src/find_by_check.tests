// `find` with a checker.
import exec { Script }
import server/scenarios { CommandResult, read_file, read_file_bytes, run_command, write_file }
import ./helpers { Drawing, read_grid }
import ./machine { all_files, answer_with, result_names, with_tool }
import ./terrain { Cell }

with scenarios

const tiny_search = "find --check mine --seed 7 --width 2 --height 1 --octaves 1"

// Runs the search over an earlier result, and checks that it changes no file.
fn search_without_saving(options: Str = "") -> CommandResult {
  for name in result_names { write_file("counterexample/{name}", name) }
  earlier = all_files()
  ended = run_command("{tiny_search} {options}")
  expect all_files() == earlier
  ended
}

test "find shrinks the first failure, and only keeps a step that fails in the same way" {
  other = each(0, 1, 137)
  with_tool(() => {
    // These are two seeds, the second one's western cell, its eastern cell, and the last check.
    answer_with([0, 3, other, 3, 3])
    found = run_command(tiny_search)
    [west, east] = Exec.stdin_of(1).words().list() else panic("not two cells")
    expect found == CommandResult {
      stdout: "{east}\n",
      stderr: "Seed 8 breaks the check (exit code 3) with 2 x 1 cells and 1 octave.\n"
        + "Shrunk in 1 step to 1 x 1 cells and 1 octave.\ncheck 5\n",
    }

    expect [0, 2, 3, 4].map(n => Exec.stdin_of(n))
      == ["9609 9690\n", "{west}\n", "{east}\n", "{east}\n"]
    expect Exec.calls == List.filled(5, ["sh", "-c", "--", "mine"])
    expect read_file("counterexample/grid.txt") == found.stdout
    expect read_file("counterexample/steps.json")?.contains("mine") == false
    expect run_command("replay counterexample/steps.json") == CommandResult {
      stdout: found.stdout,
      stderr: "This terrain was recorded as breaking the check (exit code 3), "
        + "and wasn't checked again.\n",
    }
  })
}

test "a cut is only kept if it fails in the same way, and adds no basin" {
  (answer, grid, shrunk) = each(
    (3, "9609\n", "1 step to 1 x 1"),
    (0, "9609 9690\n", "0 steps to 2 x 1"),
    (1, "9609 9690\n", "0 steps to 2 x 1"),
  )
  with_tool(() => {
    // These are a seed, four windows, a flattening, the eastern column's cut and the last check.
    // Without the western column, the other cell would be a new pit.
    answer_with([3, 0, 0, 0, 0, 0, answer, 3])
    expect run_command(tiny_search) == CommandResult {
      stdout: grid,
      stderr: "Seed 7 breaks the check (exit code 3) with 2 x 1 cells and 1 octave.\n"
        + "Shrunk in {shrunk} cells and 1 octave.\ncheck 8\n",
    }

    expect Exec.stdin_of(6) == "9609\n" and Exec.stdin_of(7) == grid
    expect run_command("replay counterexample/steps.json").stdout == grid
  })
}

test "a checker that hangs is a failure to shrink" {
  with_tool(() => {
    Exec.register("sh", Script { steps: [:sleep(1s)] })
    expect run_command("{tiny_search} --timeout 300") == CommandResult {
      stdout: "9609\n",
      stderr: "Seed 7 breaks the check (timed out) with 2 x 1 cells and 1 octave.\n"
        + "Shrunk in 1 step to 1 x 1 cells and 1 octave.\n",
    }
  })
}

test "find exits with 1 if every seed passes the check" {
  with_tool(() => {
    answer_with([0, 0, 0])
    expect search_without_saving("--tries 3")
      == CommandResult { exit_code: 1, stderr: "The check held for 3 terrains.\n" }
  })
}

test "a checker that fails even on one cell, as a mistyped one does, saves nothing" {
  code = each(1, 2)
  with_tool(() => {
    answer_with([code, code, code])
    expect search_without_saving() == CommandResult {
      exit_code: 2,
      stderr: "Seed 7 breaks the check (exit code {code}) with 2 x 1 cells and 1 octave.\n"
        + "Shrunk in 1 step to 1 x 1 cells and 1 octave.\ncheck 3\n"
        + "shrink-terrain: the check fails even on one cell, so the checker may be broken, "
        + "and nothing was saved\n",
    }
  })
}

test "two cells are saved whatever the exit code, in a row or a column" {
  (code, (width, height)) = (each(1, 2), each((2, 1), (1, 2)))
  with_tool(() => {
    // Only the seed and the last check fail. Between them are four windows, a flattening and a cut.
    answer_with([code, 0, 0, 0, 0, 0, 0, code])
    found = run_command("find --check mine --seed 7 --width {width} --height {height} --octaves 1")
    expect found.exit_code == 0 and read_file("counterexample/grid.txt") == found.stdout
    expect read_grid(found.stdout).cells().size == 2
  })
}

test "nothing is saved if the last check passes, or fails in another way" {
  (first, last) = each((3, 0), (3, 4), (2, 0), (2, 1))
  with_tool(() => {
    answer_with([first, first, last])
    expect search_without_saving() == CommandResult {
      exit_code: 2,
      stderr: "Seed 7 breaks the check (exit code {first}) with 2 x 1 cells and 1 octave.\n"
        + "Shrunk in 1 step to 1 x 1 cells and 1 octave.\ncheck 3\n"
        + "shrink-terrain: the checker's answer varies, so nothing was saved\n",
    }
  })
}

test "whenever the checker can't be run, the search ends, names any seed it found and saves nothing" {
  // These are two seeds, four windows, a flattening, a cut and the last check.
  answers = [0, 3, 0, 0, 0, 0, 3, 3, 3]
  (count, code) = (each(0..9), each(126, 127))
  seed_line = "Seed 8 breaks the check (exit code 3) with 2 x 1 cells and 1 octave.\n"
  found = if count >= 2 { seed_line } else { "" }
  with_tool(() => {
    answer_with(answers[..count] + [code])
    expect search_without_saving() == CommandResult {
      exit_code: 2,
      stderr: "{found}shrink-terrain: can't run `mine`: exit code {code}\ncheck {count + 1}\n",
    }
  })
}

test "the picture's dots are the cells that the last check lists" {
  with_tool(() => {
    // Only the first terrain fails, so four windows, a flattening and a cut are tried in vain.
    for code in [3, 0, 0, 0, 0, 0, 0] {
      Exec.register_once("sh", Script { code, steps: [:stdout("0 0\n")] })
    }

    steps: List<exec.ScriptStep> = [:stdout("0 1\nnoise\n1"), :stderr("0 0\n"), :stdout(" 0")]
    Exec.register_once("sh", Script { code: 3, steps })
    found = run_command(tiny_search)
    expect found.exit_code == 0 and found.stdout == "9609 9690\n"
    ppm = read_file_bytes("counterexample/terrain.ppm") else panic("there's no picture")
    expect Drawing.read(ppm, read_grid(found.stdout)).dotted_cells() == [Cell { x: 1, y: 0 }]
  })
}
