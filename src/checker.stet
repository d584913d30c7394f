// Runs the user's own command on a terrain, and says what came of it.
import exec
import json { Json }
import system
import ./terrain { Terrain }

// How much is kept from the end of a checker's standard error.
const max_error_bytes = 2000

// The shell gives 126 and 127 for a command that it can't run.
pub type FailingCode = Int where 1 <= it <= 255 and it != 126 and it != 127

// A kind of failure.
pub type Failure = exit_code(FailingCode) | timed_out

pub Failure is Json { casing = :kebab }

pub fn Failure.label(self) -> Text {
  match self {
    :exit_code(code) => "exit code {code}"
    :timed_out => "timed out"
  }
}

// `failure` is none if the terrain passed, and `errors` is the end of the standard error.
pub data Answer { failure: Failure?, errors: List<u8> }

pub data CantRun { command: Text, reason: Text, errors: List<u8> }

pub CantRun is Shown {
  fn text(self) -> LogLine {
    "can't run `{system.unquoted_line(@command)}`: {system.unquoted_line(@reason)}"
  }
}

pub type Milliseconds = Int where it >= 1

pub data Checker { command: Text, timeout: Duration }

pub fn Checker.new(command: Str, timeout: Milliseconds?) -> Checker {
  Checker { command, timeout: Duration.from_ms(timeout else 10_000) }
}

// The latest check was of this terrain, and it failed in this way.
pub spec fn has_just_failed(terrain: Terrain, failure: Failure) -> Bool {
  last Checker.check(_, checked) returned answer
    and checked == terrain
    and answer.failure == failure
}

pub fn ignore_output(_chunk: [u8]) {}

// `on_output` gets the standard output in pieces, and none of it is kept here.
pub fn Checker.check(self, terrain: Terrain, on_output: fn([u8]) = ignore_output) -> Answer {
  // It hands the shell this command and this terrain's grid, and starts nothing else.
  claim never uses programs except [exec.run_streaming, on_output]
  claim never uses files except [exec.run_streaming, on_output]
  claim before exec.run_streaming(command, _, timeout, input) {
    identical(command, exec.any_program("sh", ["-c", "--", @command]))
      and timeout == @timeout
      and input is some(grid)
      and grid == terrain.grid_text()
  }

  // In a tree, even a process that has left the checker's group ends with it.
  options = exec.Start { group: :tree(0s), passes_inherited_fds: true }
  stop = exec.StopOptions { signal: :kill, grace: 0s, error_bytes: max_error_bytes }
  command = exec.any_program("sh", ["-c", "--", @command])
  ended = exec.run_streaming(
    command,
    options,
    @timeout,
    terrain.grid_text(),
    stop,
    on_output,
  ) catch e {
    // A checker that left a process behind has still given its verdict.
    if e.result.status is not :timed_out | :exited(_) | :killed(_) {
      fail CantRun { command: @command, reason: "{e}", errors: e.result.error }
    }

    e.result
  }

  errors = ended.error
  if ended.status is :timed_out { return Answer { failure: :timed_out, errors } }
  code = ended.code()
  if code == 0 { return Answer { failure: none, errors } }
  failing = FailingCode.of(code)
    else fail CantRun { command: @command, reason: "exit code {code}", errors }
  Answer { failure: :exit_code(failing), errors }
}

// Passes on a checker's standard error as it was written, since it needn't be text.
pub fn show_errors(errors: [u8]) {
  if errors.is_empty() { return }
  _ = Stderr.write(if errors.ends_with("\n") { errors } else { concat([errors, "\n"]) })
}
