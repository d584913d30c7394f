// The command line, and the rules on what the whole program may write and run. Each command's
// options are in its own module.
import cli
import io
import ./checker { CantRun, Checker, show_errors }
import ./find
import ./replay
import ./saved

// Finds noise terrains that break a drainage property, and shrinks them.
type Command =
  | find(find.Options)  // search for a counterexample, and save the smallest
  // make a saved terrain again from its steps.json, and print it
  | replay(steps: cli.File, replay.Options)

Command is cli.Cli

// Every file is written by `saved.save`, which find.stet has rules for. Starting a checker counts
// as using files too.
claim never uses files except [files.read, saved.save, Checker.check]
claim never uses saved.save except [find.run_by_property, find.run_by_check]

// The only command that's ever run is the one given on this command line.
claim never uses programs except [Checker.check]

claim before Checker.check(checker, _, _) {
  any cli.read<Command>(_, _, _, _, _) returned command {
    match command {
      :find(options) => options.check == checker.command
      :replay(_, options) => options.check == checker.command
    }
  }
}

fn main() -> u8 {
  command = cli.read<Command>("shrink-terrain") catch e { return cli.report(e) }
  match command {
    :find(options) => find.run(options)
    :replay(file, options) => replay.run(file.path(), options)
  } catch e {
    code = io.report(2, "shrink-terrain: {e}")
    if e is CantRun(problem) { show_errors(problem.errors) }
    code
  }
}
