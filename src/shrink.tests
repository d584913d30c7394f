import random
import ./drainage { Property }
import ./helpers { sketch, source }
import ./plain
import ./search
import ./steps { Specimen, replay }

type Small = Int where 1 <= it <= 12
type FewOctaves = Int where 1 <= it <= 7

fn search_and_shrink(first: Source, tries: Int, holds: readonly fn(Terrain) -> Bool) -> Trail? {
  var trail = try search.by_property(first, tries, holds)
  by_property(edit trail, holds)
  trail
}

fn counterexample(first: Source, holds: readonly fn(Terrain) -> Bool) -> Trail {
  search_and_shrink(first, 1000, holds) else panic("no terrain broke the property")
}

test "a property that never holds shrinks to one cell and one octave" {
  Specimen { source: last, terrain, .. } = counterexample(source(1), _ => false).specimen
  expect last.octaves == 1 and terrain.width == 1 and terrain.height == 1
}

test "the window narrows to just what the failure needs" (width: Small, height: Small) {
  trail = counterexample(source(1), terrain => terrain.width < width or terrain.height < height)
  expect trail.specimen.terrain.width == width and trail.specimen.terrain.height == height
}

test "octaves that the failure needs are kept" {
  rough = source(1, octaves: 3).generate()
  original = source(1).generate()
  trail = counterexample(source(1), terrain => terrain != original and terrain != rough)
  expect trail.steps == [:keep_octaves(3)]
}

// Lists what's left of `window` without each strip along each side.
fn with_one_strip_less(window: Window) -> List<Window> {
  var parts = List<Window>()
  for width in 1..window.width {
    for x in [window.x, window.x + window.width - width] {
      parts.push(Window { ..window, x, width })
    }
  }

  for height in 1..window.height {
    for y in [window.y, window.y + window.height - height] {
      parts.push(Window { ..window, y, height })
    }
  }

  parts
}

test "any one narrowing that keeps the failure is found, though every other loses it" (
  seed: u64,
  width: Small,
  height: Small,
) {
  whole = source(seed, 1, width + 4, height + 4)
  original = whole.generate()
  for window in with_one_strip_less(whole.window) {
    part = Source { ..whole, window }.generate()
    trail = counterexample(whole, terrain => terrain != original and terrain != part)
    expect trail.specimen.terrain == part
  }
}

fn levels(terrain: Terrain) -> Int { Set.of(terrain.rows.flat_map(row => row)).size }

test "cells that the failure doesn't need end up level" (seed: u64) {
  trail = counterexample(source(seed), terrain => terrain.width < 6 or terrain.height < 5)
  expect levels(trail.specimen.terrain) == 1
}

test "a basin that raising pits misses shrinks to a small floor inside a level rim" {
  // Seed 3's two lowest cells touch at a corner, so it takes a cut to bring them side by side.
  first = source(u64(each(1, 2, 3)), 5, 64, 64)
  specimen = counterexample(first, terrain => Property.raise_pits.holds(terrain)).specimen
  heights = specimen.terrain.rows.flat_map(row => row)
  expect specimen.source.octaves == 1 and levels(specimen.terrain) == 2
  expect heights.size == 12 and heights.count(each => each == heights.max()) == 10
  expect Property.raise_pits.faulty_cells(specimen.terrain).size == 2
}

test "a cell is offered each lower height once, and the lowest first" {
  middle = Cell { x: 1, y: 1 }
  expect flattenings(sketch("444/559/222"), middle)
    == [Direction.south, :north].map(toward => Step.flatten(Flattening { cell: middle, toward }))
}

// This goes by the plain version of the property, which the shrinker doesn't use.
fn breaks(property: Property, terrain: Terrain) -> Bool {
  not plain.faulty_cells(property, plain.grid_of(terrain)).is_empty()
}

fn expect_only_flattened(before: Terrain, after: Terrain) {
  expect plain.flattening_adds_no_basin(before, after)
  expect Set.of(plain.local_minima(before)).has_all(Set.of(plain.local_minima(after)))
}

// The plain search for floors is slow, so the flattenings between two cuts are judged together.
fn expect_no_added_basin(trail: Trail) {
  original = trail.specimen.source.generate()
  var specimen = Specimen(trail.start), last_cut = original
  for step in trail.steps {
    next = specimen.after(step) else panic("a forbidden step was kept")
    if step.cut() is some(cut) {
      expect_only_flattened(last_cut, specimen.terrain)
      expect plain.cut_adds_no_basin(specimen.terrain, cut, next.terrain)
      last_cut = next.terrain
    }

    specimen = next
  }

  expect_only_flattened(last_cut, specimen.terrain)
  expect plain.floors(specimen.terrain).size <= plain.floors(original).size
}

// Lists the cuts that leave some cells, in the order that they're to be tried.
fn possible_cuts(terrain: Terrain) -> List<Step> {
  var steps = List<Step>()
  if terrain.height > 1 {
    for y in 0..terrain.height { steps.push(:cut_row(y)) }
  }

  if terrain.width > 1 {
    for x in 0..terrain.width { steps.push(:cut_column(x)) }
  }

  steps
}

// Finds the first cut that keeps the failure and adds no basin.
fn first_good_cut(specimen: Specimen, holds: readonly fn(Terrain) -> Bool) -> Step? {
  possible_cuts(specimen.terrain).first_where(step => {
    next = specimen.after(step) else panic("a possible cut was refused")
    cut = step.cut() else panic("not a cut")
    not holds(next.terrain) and plain.cut_adds_no_basin(specimen.terrain, cut, next.terrain)
  })
}

fn can_be_flattened(specimen: Specimen, holds: readonly fn(Terrain) -> Bool) -> Bool {
  specimen.terrain.cells().any(cell => Direction.all.any(toward => {
    specimen.after(:flatten(Flattening { cell, toward })) is some(next) and not holds(next.terrain)
  }))
}

// Cuts only begin once flattening is stuck. Each is the first that works, and they go on until none
// does.
fn expect_turns(trail: Trail, holds: readonly fn(Terrain) -> Bool) {
  var specimen = Specimen(trail.start), is_cutting = false
  for step in trail.steps {
    is_cut = step is :cut_row(_) | :cut_column(_)
    if is_cut and not is_cutting { expect not can_be_flattened(specimen, holds) }
    if is_cut { expect first_good_cut(specimen, holds) == step }
    if is_cutting and not is_cut { expect first_good_cut(specimen, holds) is none }
    is_cutting = is_cut
    specimen = specimen.after(step) else panic("a forbidden step was kept")
  }

  expect first_good_cut(specimen, holds) is none and not can_be_flattened(specimen, holds)
}

fn expect_sound_steps(property: Property, trail: Trail) {
  var before = Specimen(trail.start)
  expect not property.holds(before.terrain)
  for step in trail.steps {
    after = before.after(step) else panic("a forbidden step was kept")
    expect after != before and not property.holds(after.terrain)
    expect after.source.octaves <= before.source.octaves
    expect after.terrain.width <= before.terrain.width
    expect after.terrain.height <= before.terrain.height
    before = after
  }

  expect breaks(property, trail.specimen.terrain)
  expect_no_added_basin(trail)
  expect replay(trail.start, trail.steps) == trail.specimen
}

fn expect_smallest(property: Property, specimen: Specimen) {
  last = specimen.source
  for octaves in 1..last.octaves {
    expect not breaks(property, Source { ..last, octaves }.generate())
  }

  for window in with_one_strip_less(last.window) {
    expect not breaks(property, Source { ..last, window }.generate())
  }

  for cell in specimen.terrain.cells() {
    for toward in Direction.all {
      if specimen.after(:flatten(Flattening { cell, toward })) is some(further) {
        expect property.holds(further.terrain)
      }
    }
  }
}

test "a search reports the first seed that fails, and shrinks it as far as a step can" (
  property: Property,
  seed: u64,
  octaves: FewOctaves,
  width: Small,
  height: Small,
) {
  candidates = List.filled_by(3, offset => source(seed +% u64(offset), octaves, width, height))
  found = search_and_shrink(candidates[0], 3, terrain => property.holds(terrain))
  expect found?.start == candidates.first_where(start => breaks(property, start.generate()))
  if found is some(trail) {
    expect_sound_steps(property, trail)
    expect_smallest(property, trail.specimen)
  }
}

// The test above seldom draws a terrain that's large and rough enough for two-sweeps to fail.
test "each shortcut's failure is found, and shrunk as far as a step can" (seed: u64) {
  for property in [Property.raise_pits, :two_sweeps, :flood_downhill] {
    trail = counterexample(source(seed, 6, 10, 10), terrain => property.holds(terrain))
    expect_sound_steps(property, trail)
    expect_smallest(property, trail.specimen)
    expect_turns(trail, terrain => property.holds(terrain))
  }
}

// One terrain in eight fails, with no pattern to it, unless it's very small.
fn passes_by_chance(terrain: Terrain) -> Bool {
  var hash = u64(terrain.width)
  for cell in terrain.cells() {
    hash = (hash +% u64(terrain.at(cell))) *% 0x9e37_79b9_7f4a_7c15
  }

  terrain.cells().size < 6 or hash >> 61 > 0
}

test "flattening and cutting take turns, with rows before columns" (seed: u64) {
  original = source(seed, 4, 7, 6)
  whole = original.generate()
  trail = counterexample(original, terrain => terrain != whole and passes_by_chance(terrain))
  expect_turns(trail, terrain => terrain != whole and passes_by_chance(terrain))
}

test "a cut that would add a basin is passed over, though the failure would stay" {
  trail = counterexample(source(174, 5, 24, 24), terrain => Property.two_sweeps.holds(terrain))
  specimen = trail.specimen
  expect specimen.terrain.width == 6 and specimen.terrain.height == 5
  expect_no_added_basin(trail)
  expect possible_cuts(specimen.terrain).any(step => {
    specimen.after(step) is some(next) and breaks(:two_sweeps, next.terrain)
  })
}

fn has_deep_lake(terrain: Terrain) -> Bool {
  water = plain.filled(plain.grid_of(terrain))
  terrain.cells().any(cell => water[cell.y][cell.x] - terrain.at(cell) > 2000)
}

test "a deep lake shrinks to one cell and its rim" {
  set_time_limit(120s)
  lake = counterexample(source(26, 5, 64, 64), terrain => not has_deep_lake(terrain)).specimen
  expect lake.terrain.width == 3 and lake.terrain.height == 3
}

// At 26 x 38 cells, this valley stops failing without its last 1, 2, 4, 9 or 19 rows, but fails
// again without its last 15.
test "a failure that most narrowings hide is still narrowed" {
  trail = counterexample(source(472, 5, 64, 64), terrain => Property.two_sweeps.holds(terrain))
  window = trail.specimen.source.window
  expect window.width * window.height <= 26 * 23
}

test "whatever a checker answers, shrinking ends, adds no basin and replays" (
  seed: u64,
  width: Small,
  height: Small,
) {
  var rng = random.new(seed), trail = Trail(source(seed, 6, width, height))
  var failed: List<Terrain> = [trail.specimen.terrain]
  shrink(edit trail, terrain => {
    passes = rng.below(30) > 0
    if not passes { failed.push(terrain) }
    passes
  })

  expect replay(trail.start, trail.steps) == trail.specimen
  expect List.filled_by(trail.steps.size + 1, n => replay(trail.start, trail.steps[..n]).terrain)
    == failed
  expect_no_added_basin(trail)
}
