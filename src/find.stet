// The `find` command, which searches for a terrain that fails, shrinks it, saves it and prints it.
import cli
import io
import ./checker { Checker, Failure, Milliseconds, has_just_failed, show_errors }
import ./drainage { Property }
import ./marks { Marks }
import ./noise { Octaves, Source, Window }
import ./saved { Broken }
import ./search
import ./shrink
import ./smallest
import ./steps { Specimen, Trail }
import ./terrain { Side, Terrain }

pub type Tries = Int where it >= 1

pub data Options {
  out: cli.File?,          // the folder to save in (counterexample by default)
  property: Property?,     // what to check (raise-pits by default)
  check: Text?,            // or a shell command that reads a grid, and exits with 0 if it passes
  timeout: Milliseconds?,  // how long each check may take (10000 by default)
  seed: u64 = 1,           // the first seed to try
  tries: Tries = 1000,     // how many seeds to try
  width: Side = 64,        // columns in each generated terrain
  height: Side = 64,       // rows in each generated terrain
  octaves: Octaves = 5,    // layers of noise in each generated terrain
}
  where check is none or property is none, "give --check or --property, and not both",
    timeout is none or check is not none, "--timeout needs --check"

pub Options is cli.Cli {
  out as "-o --out DIR",
  property as "--property",
  check as "--check COMMAND",
  timeout as "--timeout MS"
}

// The first terrain that the options ask for.
spec fn requested(options: Options) -> Source {
  window = Window { x: 0, y: 0, width: options.width, height: options.height }
  Source { seed: options.seed, octaves: options.octaves, window }
}

spec fn chosen(options: Options) -> Property { options.property else :raise_pits }

// Many programs exit with 1 or 2 when they can't do their job at all, whatever the grid.
spec fn is_suspect(terrain: Terrain, failure: Failure) -> Bool {
  terrain.width * terrain.height == 1 and failure is :exit_code(code) and code <= 2
}

fn Options.first_source(self) -> Source {
  Source { seed: @seed, octaves: @octaves, window: Window { width: @width, height: @height } }
}

fn Options.folder(self) -> Path {
  if @out is some(named) { named.path() } else { "counterexample" }
}

pub fn run(options: Options) -> u8 {
  match options.check {
    some(command) => run_by_check(options, Checker(command, options.timeout))
    none => run_by_property(options)
  }
}

fn run_by_property(options: Options) -> u8 {
  // What's saved was shrunk from the first terrain that breaks the chosen property, and breaks it.
  claim before saved.save(_, broken, trail, _) {
    broken is :property(named)
      and named == chosen(options)
      and search.is_first_failure(
        trail.start,
        requested(options),
        options.tries,
        terrain => named.holds(terrain),
      )
      and steps.fails_throughout(trail, terrain => named.holds(terrain))
      and not named.holds(trail.specimen.terrain)
      and smallest.is_smallest(trail.specimen, terrain => named.holds(terrain))
  }

  // The seed is shown before any step is tried, so that it's known however the run ends.
  claim never uses Specimen.after except [shrink.by_property]
  claim before shrink.by_property(trail, _) {
    io.print_error(seed_line(:property(chosen(options)), trail.start)) called
  }

  // The whole summary is shown even if the save fails.
  claim before saved.save(_, broken, trail, _) { has_shown_summary(broken, trail) }

  // A size that's over the limit is refused, with no search, no files and no grid.
  claim if options.width * options.height > 25_000_000 {
    fails
      and search.by_property never called
      and saved.save never called
      and io.write_stdout never called
  }

  // It only ends without saving if the property held for every seed, and then it exits with 1.
  claim if succeeds and result == 0 { saved.save returned _ }
  claim if succeeds and result != 0 {
    result == 1
      and saved.save never called
      and search.holds_for_seeds(
        requested(options),
        options.tries,
        terrain => chosen(options).holds(terrain),
      )
  }

  property = options.property else :raise_pits
  first = options.first_source()
  first.check_size()
  var trail = search.by_property(first, options.tries, terrain => property.holds(terrain))
    else return report_held(property.label(), options.tries)

  io.print_error(seed_line(:property(property), trail.start))
  shrink.by_property(edit trail, terrain => property.holds(terrain))
  io.print_error(shrunk_line(trail))
  terrain = trail.specimen.terrain
  saved.save(options.folder(), :property(property), trail, Set.of(property.faulty_cells(terrain)))
  io.write_stdout(terrain.grid_text())
  0
}

fn run_by_check(options: Options, checker: Checker) -> u8 {
  // What's shrunk is what the search found, with its kind of failure.
  claim before shrink.by_check(trail, _, failure) {
    any search.by_check(first, tries, _) returned some((found, kind)) {
      first == requested(options)
        and tries == options.tries
        and identical(found, trail)
        and kind == failure
    }
  }

  // What's saved is what was shrunk, and a later check of it failed with the same kind.
  claim before saved.save(_, broken, trail, _) {
    broken is :check(failure)
      and has_just_failed(trail.specimen.terrain, failure)
      and (after shrink.by_check returned _ { Checker.check called })
      and last shrink.by_check(shrunk, _, kind) returned _
      and identical(shrunk, trail)
      and kind == failure
  }

  // The seed is shown before any step is tried, so that it's known however the run ends.
  claim never uses Specimen.after except [shrink.by_check]
  claim before shrink.by_check(trail, _, failure) {
    io.print_error(seed_line(:check(failure), trail.start)) called
  }

  claim before saved.save(_, broken, trail, _) { has_shown_summary(broken, trail) }

  // No grid is printed unless it's been saved.
  claim before io.write_stdout(_) { saved.save returned _ }
  claim if succeeds and result == 0 { saved.save returned _ }
  claim if succeeds and result != 0 { saved.save never called }

  // A checker that may be broken never replaces a result, and no other steady failure is withheld.
  claim before saved.save(_, broken, trail, _) {
    broken is :check(failure) and not is_suspect(trail.specimen.terrain, failure)
  }

  claim if succeeds {
    after search.by_check returned some(_) { shrink.by_check returned _ }
  }

  claim if succeeds and result != 0 {
    every shrink.by_check(trail, _, failure) returned _ {
      terrain = trail.specimen.terrain
      result == 2 and (is_suspect(terrain, failure) or not has_just_failed(terrain, failure))
    }
  }

  // A size that's over the limit is refused, with no check and no files.
  claim if options.width * options.height > 25_000_000 {
    fails and Checker.check never called and saved.save never called
  }

  first = options.first_source()
  first.check_size()
  (found, failure) = search.by_check(first, options.tries, checker)
    else return report_held("The check", options.tries)

  io.print_error(seed_line(:check(failure), found.start))
  var trail = found
  shrink.by_check(edit trail, checker, failure)

  terrain = trail.specimen.terrain
  var marks = Marks(terrain.width, terrain.height)
  answer = checker.check(terrain, chunk => marks.read(chunk))
  io.print_error(shrunk_line(trail))
  show_errors(answer.errors)
  if answer.failure != failure {
    return io.report(2, "shrink-terrain: the checker's answer varies, so nothing was saved")
  }

  if terrain.width == 1 and terrain.height == 1 and failure is :exit_code(1 | 2) {
    return io.report(
      2,
      "shrink-terrain: the check fails even on one cell, so the checker may be broken, and nothing was saved",
    )
  }

  saved.save(options.folder(), :check(failure), trail, marks.finish())
  io.write_stdout(terrain.grid_text())
  0
}

fn report_held(subject: Str, tries: Tries) -> u8 {
  io.print_error("{subject} held for {tries.with_noun("terrain", "terrains")}.")
  1
}

fn seed_line(broken: Broken, start: Source) -> Text {
  size = extent(start.window.width, start.window.height, start.octaves)
  "Seed {start.seed} breaks {broken.label()} with {size}."
}

fn shrunk_line(trail: Trail) -> Text {
  Specimen { source, terrain, .. } = trail.specimen
  size = extent(terrain.width, terrain.height, source.octaves)
  "Shrunk in {trail.steps.size.with_noun("step", "steps")} to {size}."
}

spec fn has_shown_summary(broken: Broken, trail: Trail) -> Bool {
  io.print_error(seed_line(broken, trail.start)) called
    and io.print_error(shrunk_line(trail)) called
}

fn extent(width: Side, height: Side, octaves: Octaves) -> Text {
  "{width} x {height} cells and {octaves.with_noun("octave", "octaves")}"
}
