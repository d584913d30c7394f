// Shrinks a terrain that breaks a property or fails a checker. As in search.stet, a claim that
// calls `holds` says nothing of a checker.
import ./checker { Checker, Failure, has_just_failed }
import ./flatten { can_flatten }
import ./floors { cut_adds_basin }
import ./noise { Source, Window }
import ./smallest {
  is_lost_by, is_one_strip_less, is_smallest, needs_its_height, needs_its_octaves,
  needs_its_rows_and_columns, needs_its_window,
}
import ./steps { Flattening, Step, Trail, fails_throughout }
import ./terrain { Cell, Direction, Side, Terrain }

part proofs/shrink

// Shrinks a terrain that the search found, until no one step would keep the property failing.
pub fn by_property(edit trail: Trail, holds: readonly fn(Terrain) -> Bool) {
  proved require not trail.specimen.is_edited and fails_throughout(trail, holds)
  claim trail.start == old trail.start
  claim fails_throughout(trail, holds)
  claim not holds(trail.specimen.terrain)
  claim is_smallest(trail.specimen, holds)

  shrink(edit trail, holds)
  proof fails_at_the_end(trail, holds)
}

// Any other kind of failure counts as a pass, so that it can't replace the one that was found.
pub fn by_check(edit trail: Trail, checker: Checker, failure: Failure) {
  proved require not trail.specimen.is_edited
  claim trail.start == old trail.start
  claim before Trail.record(_, _, next) { has_just_failed(next.terrain, failure) }

  shrink(edit trail, terrain => checker.check(terrain).failure != failure)
}

// Dropping octaves and narrowing both make this smaller.
spec fn octaves_and_sides(source: Source) -> Int {
  source.octaves + source.window.width + source.window.height
}

// Each cut makes this smaller.
spec fn sides(terrain: Terrain) -> Int { terrain.width + terrain.height }

fn shrink<E>(edit trail: Trail, holds: fn(Terrain) -> Bool fails E) {
  proved require not trail.specimen.is_edited
  claim trail.start == old trail.start
  claim is_smallest(trail.specimen, holds)
  claim if fails_throughout(old trail, holds) { fails_throughout(trail, holds) }

  // A narrower window may need fewer octaves, so these take turns until neither helps.
  while drop_octaves(edit trail, holds) or narrow(edit trail, holds) {
    decreases octaves_and_sides(trail.specimen.source)
    invariant if fails_throughout(old trail, holds) { fails_throughout(trail, holds) }
  }

  spec narrowed = trail.specimen.source
  prove needs_its_octaves(narrowed, holds) and needs_its_window(narrowed, holds)

  // A cut gives cells new neighbours to be lowered to, and lowering them may allow another cut.
  _ = flatten_fully(edit trail, holds)
  while cut_fully(edit trail, holds) and flatten_fully(edit trail, holds) {
    decreases sides(trail.specimen.terrain)
    invariant trail.specimen.source == narrowed
  }
}

// Keeps the first of these steps that's allowed and leaves the property failing, if there is one.
// A cut that adds a basin is passed over, with no check.
fn try_steps<E>(edit trail: Trail, steps: [Step], holds: fn(Terrain) -> Bool fails E) -> Bool {
  claim if fails_throughout(old trail, holds) { fails_throughout(trail, holds) }
  claim if succeeds and result {
    any step in steps { (old trail.specimen).after(step) == trail.specimen }
  }

  claim if succeeds and not result { identical(trail, old trail) }
  claim if succeeds and not result {
    every step in steps { is_lost_by(step, trail.specimen, holds) }
  }

  for step in steps {
    next = trail.specimen.after(step) else continue
    if step.cut() is some(cut) and cut_adds_basin(trail.specimen.terrain, cut, next.terrain) {
      continue
    }

    if not holds(next.terrain) {
      trail.record(step, next)
      return true
    }
  }

  false
}

// Tries the fewest octaves first, since a failure that one count hides may show again at another.
fn drop_octaves<E>(edit trail: Trail, holds: fn(Terrain) -> Bool fails E) -> Bool {
  proved require not trail.specimen.is_edited
  claim not trail.specimen.is_edited
  claim if succeeds and result {
    octaves_and_sides(trail.specimen.source) < octaves_and_sides(old trail.specimen.source)
  }

  claim if succeeds and not result { identical(trail, old trail) }
  claim if succeeds and not result { needs_its_octaves(trail.specimen.source, holds) }

  steps = List.filled_by(trail.specimen.source.octaves - 1, i => Step.keep_octaves(i + 1))
  prove every octaves in 1..trail.specimen.source.octaves {
    steps[octaves - 1] == :keep_octaves(octaves)
  }

  try_steps(edit trail, steps, holds)
}

fn narrow<E>(edit trail: Trail, holds: fn(Terrain) -> Bool fails E) -> Bool {
  proved require not trail.specimen.is_edited
  claim not trail.specimen.is_edited
  claim if succeeds and result {
    octaves_and_sides(trail.specimen.source) < octaves_and_sides(old trail.specimen.source)
  }

  claim if succeeds and not result { identical(trail, old trail) }
  claim if succeeds and not result { needs_its_window(trail.specimen.source, holds) }

  // A few strips, each half as thick as the last, do most of the work. But a failure that they all
  // lose may show again without some other strip, so once they're stuck, every thickness is tried.
  window = trail.specimen.source.window
  longest = max(window.width, window.height)
  try_steps(edit trail, narrower_windows(window, halving_strips(longest)).map(Step.narrow), holds)
    or try_steps(edit trail, narrower_windows(window, all_strips(longest)).map(Step.narrow), holds)
}

// How many rows or columns a narrowing drops from one side of the window.
type Strip = Side

// Lists half of `length`, then half of that, and so on down to 1.
fn halving_strips(length: Side) -> List<Strip> {
  var strips = List<Strip>(), strip = length / 2
  while strip > 0 {
    strips.push(strip)
    strip /= 2
  }

  strips
}

// Lists every strip that leaves some of `length`, from the thickest down to 1.
fn all_strips(length: Side) -> List<Strip> {
  claim every strip in 1..length { result.has(strip) }

  List.filled_by(length - 1, i => length - 1 - i)
}

// Lists the windows that are left by dropping one of these strips from one side.
fn narrower_windows(window: Window, strips: [Strip]) -> List<Window> {
  claim every inner in result { inner.width + inner.height < window.width + window.height }
  claim every inner: Window {
    if is_one_strip_less(inner, window)
        and strips.has(window.width - inner.width + window.height - inner.height) {
      result.has(inner)
    }
  }

  Window { x, y, width, height } = window
  var windows = List<Window>()
  for strip in strips {
    if strip < width {
      windows.push(Window { x, y, width: width - strip, height })
      windows.push(Window { x: x + strip, y, width: width - strip, height })
    }

    if strip < height {
      windows.push(Window { x, y, width, height: height - strip })
      windows.push(Window { x, y: y + strip, width, height: height - strip })
    }
  }

  windows
}

// Flattens cells until no more can be, and returns whether any was.
fn flatten_fully<E>(edit trail: Trail, holds: fn(Terrain) -> Bool fails E) -> Bool {
  claim if fails_throughout(old trail, holds) { fails_throughout(trail, holds) }
  claim trail.specimen.source == old trail.specimen.source
  claim if succeeds and not result { identical(trail, old trail) }
  claim sides(trail.specimen.terrain) == sides(old trail.specimen.terrain)
  claim if succeeds {
    every cell: Cell { needs_its_height(cell, trail.specimen, holds) }
  }

  var has_changed = false
  while flatten_cells(edit trail, holds) {
    decreases trail.specimen.terrain.volume()

    has_changed = true
  }

  has_changed
}

// Tries to flatten each cell once, and returns whether any was.
fn flatten_cells<E>(edit trail: Trail, holds: fn(Terrain) -> Bool fails E) -> Bool {
  claim if fails_throughout(old trail, holds) { fails_throughout(trail, holds) }
  claim trail.specimen.source == old trail.specimen.source
  claim sides(trail.specimen.terrain) == sides(old trail.specimen.terrain)
  claim if succeeds and result {
    trail.specimen.terrain.volume() < (old trail).specimen.terrain.volume()
  }

  claim if succeeds and not result {
    every cell: Cell { needs_its_height(cell, trail.specimen, holds) }
  }

  var has_changed = false
  cells = trail.specimen.terrain.cells()
  for index, cell in cells {
    invariant has_changed or identical(trail, old trail)
    invariant not has_changed
      or trail.specimen.terrain.volume() < (old trail).specimen.terrain.volume()
    invariant has_changed
      or every done in cells[..index] { needs_its_height(done, trail.specimen, holds) }

    if flatten_cell(edit trail, cell, holds) { has_changed = true }
  }

  has_changed
}

fn flatten_cell<E>(edit trail: Trail, cell: Cell, holds: fn(Terrain) -> Bool fails E) -> Bool {
  claim trail.specimen.source == old trail.specimen.source
  claim sides(trail.specimen.terrain) == sides(old trail.specimen.terrain)
  claim if succeeds and result {
    trail.specimen.terrain.volume() < (old trail).specimen.terrain.volume()
  }

  claim if succeeds and not result { identical(trail, old trail) }
  claim if succeeds and not result { needs_its_height(cell, trail.specimen, holds) }

  prove every toward: Direction {
    every way: Direction {
      if is_as_low(trail.specimen.terrain, cell, way, toward)
          and is_lost_by(:flatten(Flattening { cell, toward: way }), trail.specimen, holds) {
        is_lost_by(:flatten(Flattening { cell, toward }), trail.specimen, holds)
      }
    }
  }

  try_steps(edit trail, flattenings(trail.specimen.terrain, cell), holds)
}

// Flattening `cell` either way gives it the same height.
spec fn is_as_low(terrain: Terrain, cell: Cell, way: Direction, other: Direction) -> Bool {
  can_flatten(terrain, cell, way)
    and can_flatten(terrain, cell, other)
    and terrain.at(cell.neighbour(way)) == terrain.at(cell.neighbour(other))
}

// Lists a step for each lower height around `cell`, lowest first. Heights only fall, so flattening
// ends, and it leaves just the high ground that the failure needs.
fn flattenings(terrain: Terrain, cell: Cell) -> List<Step> {
  claim every step in result { step is :flatten(_) }
  claim every toward: Direction {
    if can_flatten(terrain, cell, toward) {
      any way: Direction {
        is_as_low(terrain, cell, way, toward)
          and result.has(:flatten(Flattening { cell, toward: way }))
      }
    }
  }

  var downhill = Direction.all.filter(toward => can_flatten(terrain, cell, toward))
  downhill.sort_by(toward => terrain.at(cell.neighbour(toward)))
  prove every toward: Direction { can_flatten(terrain, cell, toward) == downhill.has(toward) }
  proof dedup_keeps_each_height(terrain, cell, downhill)
  downhill.dedup_by(toward => terrain.at(cell.neighbour(toward)))
  prove every toward: Direction {
    if can_flatten(terrain, cell, toward) {
      any way in downhill { is_as_low(terrain, cell, way, toward) }
    }
  }

  steps = downhill.map(toward => Step.flatten(Flattening { cell, toward }))
  prove every toward in downhill { steps.has(:flatten(Flattening { cell, toward })) }
  steps
}

// Cuts out rows and columns until no more can be, and returns whether any was.
fn cut_fully<E>(edit trail: Trail, holds: fn(Terrain) -> Bool fails E) -> Bool {
  claim if fails_throughout(old trail, holds) { fails_throughout(trail, holds) }
  claim trail.specimen.source == old trail.specimen.source
  claim if succeeds and not result { identical(trail, old trail) }
  claim if succeeds and result {
    sides(trail.specimen.terrain) < sides(old trail.specimen.terrain)
  }

  claim if succeeds { needs_its_rows_and_columns(trail.specimen, holds) }

  var has_changed = false
  while try_steps(edit trail, all_cuts(trail.specimen.terrain), holds) {
    decreases sides(trail.specimen.terrain)
    invariant sides(trail.specimen.terrain) + Int(has_changed) <= sides(old trail.specimen.terrain)

    has_changed = true
  }

  has_changed
}

// Lists a cut for each row from north to south, and then for each column from west to east.
fn all_cuts(terrain: Terrain) -> List<Step> {
  List.filled_by(terrain.height, Step.cut_row) + List.filled_by(terrain.width, Step.cut_column)
}
