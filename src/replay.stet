// The `replay` command, which makes a saved terrain again and prints it.
import cli
import io
import ./checker { Checker, Milliseconds, show_errors }
import ./saved { Broken }
import ./steps

pub data Options {
  check: Text?,            // a shell command that reads the grid, and exits with 0 if it passes
  timeout: Milliseconds?,  // how long the check may take (10000 by default)
} where timeout is none or check is not none, "--timeout needs --check"

pub Options is cli.Cli { check as "--check COMMAND", timeout as "--timeout MS" }

pub fn run(steps_file: Path, options: Options) -> u8 {
  // It prints the grid that the file's steps lead to, and no other.
  claim if succeeds { io.write_stdout returned _ }
  claim before io.write_stdout(printed) {
    any saved.Recipe.parse(_) returned recipe {
      steps.outcome(recipe.start, recipe.steps) is some(specimen)
        and printed == specimen.terrain.grid_text()
    }
  }

  recipe = saved.Recipe.parse(io.read(steps_file))
  terrain = steps.replay(recipe.start, recipe.steps).terrain
  if options.check is some(command) {
    answer = Checker(command, options.timeout).check(terrain)
    io.print_error(match answer.failure {
      some(failure) => "This terrain breaks {Broken.check(failure).label()}."
      none => "This terrain doesn't break the check."
    })

    show_errors(answer.errors)
  } else if recipe.property is some(property) {
    verdict = if property.holds(terrain) { "doesn't break" } else { "breaks" }
    io.print_error("This terrain {verdict} {property.label()}.")
  } else {
    recorded = recipe.broken().label()
    io.print_error("This terrain was recorded as breaking {recorded}, and wasn't checked again.")
  }

  io.write_stdout(terrain.grid_text())
  0
}
