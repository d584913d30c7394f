// How one check is run and judged. These go through `replay --check`, which makes just one.
import exec { Script }
import sim
import server/scenarios { CommandResult }
import ./machine { answer_with, replay_text, sample_grid, sample_step, steps_file, with_tool }

with scenarios

const sample_steps = steps_file(sample_step)

test "replay --check gives the checker the final grid once, and reports its verdict" {
  (code, verdict) = each(
    (0, "doesn't break the check"),
    (1, "breaks the check (exit code 1)"),
    (125, "breaks the check (exit code 125)"),
    (128, "breaks the check (exit code 128)"),
    (255, "breaks the check (exit code 255)"),
  )
  with_tool(() => {
    answer_with([code])
    expect replay_text(sample_steps, "--check 'mine --fast'")
      == CommandResult { stdout: sample_grid, stderr: "This terrain {verdict}.\ncheck 1\n" }
    expect Exec.calls == [["sh", "-c", "--", "mine --fast"]] and Exec.stdin_of(0) == sample_grid
  })
}

test "a check has ten seconds, or the time that's given" {
  sim.set_max_delay(0ms)  // Otherwise a millisecond is over before the fake has written anything.
  (option, time, kind) = each(
    ("", 9990ms, "exit code 3"),
    ("", 10_010ms, "timed out"),
    ("--timeout 1", 10ms, "timed out"),
    ("--timeout 60000", 59s, "exit code 3"),
  )
  with_tool(() => {
    Exec.register("sh", Script { code: 3, steps: [:stderr("so far"), :sleep(time)] })
    expect replay_text(sample_steps, "--check mine {option}") == CommandResult {
      stdout: sample_grid,
      stderr: "This terrain breaks the check ({kind}).\nso far\n",
    }
  })
}

test "only the last 2,000 bytes of a checker's errors are shown, and none of its output" {
  last = "é".repeat(999) + "!\n"
  with_tool(() => {
    steps: List<exec.ScriptStep> = [:stderr("x".repeat(5000)), :stdout("noise\n"), :stderr(last)]
    Exec.register("sh", Script { steps })
    expect replay_text(sample_steps, "--check mine") == CommandResult {
      stdout: sample_grid,
      stderr: "This terrain doesn't break the check.\n{last}",
    }
  })
}

test "replay names a checker that can't be run, and prints no grid" {
  code = each(126, 127)
  with_tool(() => {
    answer_with([code])
    expect replay_text(sample_steps, "--check ./mine") == CommandResult {
      exit_code: 2,
      stderr: "shrink-terrain: can't run `./mine`: exit code {code}\ncheck 1\n",
    }
  })
}

test "a shell that won't start isn't a failure of the terrain" {
  with_tool(() => {
    Exec.only_scripts = true
    refused = replay_text(sample_steps, "--check ./mine")
    expect refused.exit_code == 2 and refused.stdout == ""
    expect refused.stderr.starts_with("shrink-terrain: can't run `./mine`: ")
  })
}
