// The `find` command, which searches for a terrain that fails, shrinks it, saves it and prints it.
//
// It runs by a built-in property or by a checker. The two ways share the size limit, the summary
// and the save. They differ because a property can be trusted to answer the same way twice, and a
// checker can't. So a checker's result gets one last check, which gives the picture its dots and
// may keep the result from being saved.
import cli
import io
import ./checker { Answer, Checker, Failure, Milliseconds, has_just_failed, show_errors }
import ./drainage { Property }
import ./marks { Marks }
import ./noise { Octaves, Source, Window }
import ./saved { Broken }
import ./search
import ./shrink
import ./smallest
import ./steps { Specimen, Trail }
import ./terrain { Cell, Side, Terrain }

pub type Tries = Int where it >= 1

pub data Options {
  out: cli.File?,          // the folder to save in (counterexample by default)
  property: Property?,     // what to check (raise-pits by default)
  check: Text?,            // or a shell command that reads a grid, and exits with 0 if it passes
  timeout: Milliseconds?,  // how long each check may take (10000 by default)
  seed: u64 = 1,           // the first seed to try
  tries: Tries = 1000,     // how many seeds to try
  width: Side = 64,        // columns in each generated terrain
  height: Side = 64,       // rows in each generated terrain
  octaves: Octaves = 5,    // layers of noise in each generated terrain
}
  where check is none or property is none, "give --check or --property, and not both",
    timeout is none or check is not none, "--timeout needs --check"

pub Options is cli.Cli {
  out as "-o --out DIR",
  property as "--property",
  check as "--check COMMAND",
  timeout as "--timeout MS"
}

// The first terrain that the options ask for. This, `chosen` and `is_suspect` repeat the code on
// purpose, so that a slip in the code can't change the claims too.
spec fn requested(options: Options) -> Source {
  window = Window { x: 0, y: 0, width: options.width, height: options.height }
  Source { seed: options.seed, octaves: options.octaves, window }
}

spec fn chosen(options: Options) -> Property { options.property else :raise_pits }

// Many programs exit with 1 or 2 when they can't do their job at all, whatever the grid.
spec fn is_suspect(terrain: Terrain, failure: Failure) -> Bool {
  terrain.width * terrain.height == 1 and failure is :exit_code(code) and code <= 2
}

spec fn says_whether_saved(exit_code: u8) -> Bool {
  if exit_code == 0 { saved.save returned _ } else { saved.save never called }
}

fn Options.first_source(self) -> Source {
  Source { seed: @seed, octaves: @octaves, window: Window { width: @width, height: @height } }
}

fn Options.folder(self) -> Path {
  if @out is some(named) { named.path() } else { "counterexample" }
}

// The claims here hold for both ways to run.
pub fn run(options: Options) -> u8 {
  // A size that's over the limit is refused, with no search, no files and no grid.
  claim if options.width * options.height > 25_000_000 {
    fails
      and search.by_property never called
      and Checker.check never called
      and saved.save never called
      and io.write_stdout never called
  }

  // The seed is shown before any step is tried, so that it's known however the run ends.
  claim never uses Specimen.after except [shrink.by_property, shrink.by_check]
  claim before shrink.by_property(trail, _) {
    io.print_error(seed_line(:property(chosen(options)), trail.start)) called
  }

  claim before shrink.by_check(trail, _, failure) {
    io.print_error(seed_line(:check(failure), trail.start)) called
  }

  // The whole summary is shown even if the save fails.
  claim before saved.save(_, broken, trail, _) {
    io.print_error(seed_line(broken, trail.start)) called
      and io.print_error(shrunk_line(trail)) called
  }

  // No grid is printed unless it's been saved, and the exit code says whether it was.
  claim before io.write_stdout(_) { saved.save returned _ }
  claim if succeeds { says_whether_saved(result) }

  first = options.first_source()
  first.check_size()
  match options.check {
    some(command) => run_by_check(options, first, Checker(command, options.timeout))
    none => run_by_property(options, first)
  }
}

fn run_by_property(options: Options, first: Source) -> u8 {
  proved require first == requested(options) and first.fits()
  claim if succeeds { says_whether_saved(result) }

  // What's saved was shrunk from the first terrain that breaks the chosen property, and breaks it.
  claim before saved.save(_, broken, trail, _) {
    broken is :property(named)
      and named == chosen(options)
      and search.is_first_failure(
        trail.start,
        requested(options),
        options.tries,
        terrain => named.holds(terrain),
      )
      and steps.fails_throughout(trail, terrain => named.holds(terrain))
      and not named.holds(trail.specimen.terrain)
      and smallest.is_smallest(trail.specimen, terrain => named.holds(terrain))
  }

  // It only ends without saving if the property held for every seed, and then it exits with 1.
  claim if succeeds and result != 0 {
    result == 1
      and search.holds_for_seeds(
        requested(options),
        options.tries,
        terrain => chosen(options).holds(terrain),
      )
  }

  property = options.property else :raise_pits
  var trail = search.by_property(first, options.tries, terrain => property.holds(terrain))
    else return report_held(property.label(), options.tries)

  io.print_error(seed_line(:property(property), trail.start))
  shrink.by_property(edit trail, terrain => property.holds(terrain))
  io.print_error(shrunk_line(trail))
  faulty = Set.of(property.faulty_cells(trail.specimen.terrain))
  save_and_print(options.folder(), :property(property), trail, faulty)
}

fn run_by_check(options: Options, first: Source, checker: Checker) -> u8 {
  proved require first == requested(options) and first.fits()
  claim if succeeds { says_whether_saved(result) }

  // What's shrunk is what the search found, with its kind of failure.
  claim before shrink.by_check(trail, _, failure) {
    any search.by_check(start, tries, _) returned some((found, kind)) {
      start == requested(options)
        and tries == options.tries
        and identical(found, trail)
        and kind == failure
    }
  }

  // What's saved is what was shrunk, and a later check of it failed with the same kind.
  claim before saved.save(_, broken, trail, _) {
    broken is :check(failure)
      and has_just_failed(trail.specimen.terrain, failure)
      and (after shrink.by_check returned _ { Checker.check called })
      and last shrink.by_check(shrunk, _, kind) returned _
      and identical(shrunk, trail)
      and kind == failure
  }

  // A checker that may be broken never replaces a result, and no other steady failure is withheld.
  claim before saved.save(_, broken, trail, _) {
    broken is :check(failure) and not is_suspect(trail.specimen.terrain, failure)
  }

  claim if succeeds {
    after search.by_check returned some(_) { shrink.by_check returned _ }
  }

  claim if succeeds and result != 0 {
    every shrink.by_check(trail, _, failure) returned _ {
      terrain = trail.specimen.terrain
      result == 2 and (is_suspect(terrain, failure) or not has_just_failed(terrain, failure))
    }
  }

  (found, failure) = search.by_check(first, options.tries, checker)
    else return report_held("The check", options.tries)

  io.print_error(seed_line(:check(failure), found.start))
  var trail = found
  shrink.by_check(edit trail, checker, failure)

  terrain = trail.specimen.terrain
  var marks = Marks(terrain.width, terrain.height)
  answer = checker.check(terrain, chunk => marks.read(chunk))
  io.print_error(shrunk_line(trail))
  show_errors(answer.errors)
  if refusal(terrain, failure, answer) is some(reason) {
    return io.report(2, "shrink-terrain: {reason}")
  }

  save_and_print(options.folder(), :check(failure), trail, marks.finish())
}

// Says why a terrain that was shrunk for this kind of failure can't be saved, given its last check.
fn refusal(terrain: Terrain, failure: Failure, last_check: Answer) -> LogLine? {
  if last_check.failure != failure { return "the checker's answer varies, so nothing was saved" }
  if terrain.width == 1 and terrain.height == 1 and failure is :exit_code(1 | 2) {
    return "the check fails even on one cell, so the checker may be broken, and nothing was saved"
  }

  none
}

// Ends a run that has a result, and returns its exit code.
fn save_and_print(folder: Path, broken: Broken, trail: Trail, marked: Set<Cell>) -> u8 {
  saved.save(folder, broken, trail, marked)
  io.write_stdout(trail.specimen.terrain.grid_text())
  0
}

// Ends a run that found nothing, and returns its exit code.
fn report_held(subject: Str, tries: Tries) -> u8 {
  io.print_error("{subject} held for {tries.with_noun("terrain", "terrains")}.")
  1
}

fn seed_line(broken: Broken, start: Source) -> Text {
  size = size_text(start.window.width, start.window.height, start.octaves)
  "Seed {start.seed} breaks {broken.label()} with {size}."
}

fn shrunk_line(trail: Trail) -> Text {
  Specimen { source, terrain, .. } = trail.specimen
  size = size_text(terrain.width, terrain.height, source.octaves)
  "Shrunk in {trail.steps.size.with_noun("step", "steps")} to {size}."
}

fn size_text(width: Side, height: Side, octaves: Octaves) -> Text {
  "{width} x {height} cells and {octaves.with_noun("octave", "octaves")}"
}
