import ./drainage { Property }
import ./helpers { sketch }
import ./steps { Specimen, replay }

type Small = Int where 1 <= it <= 12
type FewOctaves = Int where 1 <= it <= 7

fn source(seed: u64, octaves: Int = 5, width: Int = 16, height: Int = 16) -> Source {
  Source { seed, octaves, window: Window { width, height } }
}

fn counterexample(first: Source, holds: readonly fn(Terrain) -> Bool) -> Trail {
  find(first, 1000, holds) else panic("no terrain broke the property")
}

test "a property that always holds has no counterexample" {
  expect find(source(1), 20, _ => true) is none
}

test "a property that never holds shrinks to one cell and one octave" {
  Specimen { source: last, terrain, .. } = counterexample(source(1), _ => false).specimen
  expect last.octaves == 1 and terrain.width == 1 and terrain.height == 1
}

test "the window narrows to just what the failure needs" (width: Small, height: Small) {
  trail = counterexample(source(1), terrain => terrain.width < width or terrain.height < height)
  expect trail.specimen.terrain.width == width and trail.specimen.terrain.height == height
}

test "seeds are tried in order, as many as were asked for" {
  bad = source(2).generate()
  expect find(source(0), 2, terrain => terrain != bad) is none
  expect find(source(0), 3, terrain => terrain != bad)?.start == source(2)
  expect find(source(u64.max_value()), 4, terrain => terrain != bad)?.start == source(2)
}

test "octaves that the failure needs are kept" {
  rough = source(1, octaves: 3).generate()
  original = source(1).generate()
  trail = counterexample(source(1), terrain => terrain != original and terrain != rough)
  expect trail.steps == [:keep_octaves(3)]
}

fn levels(terrain: Terrain) -> Int { Set.of(terrain.rows.flat_map(row => row)).size }

test "cells that the failure doesn't need end up level" (seed: u64) {
  trail = counterexample(source(seed), terrain => terrain.width < 6 or terrain.height < 5)
  expect levels(trail.specimen.terrain) == 1
}

test "a basin that raising pits misses shrinks to a small floor inside a level rim" {
  // Seed 3's two lowest cells touch at a corner, so its window stays larger.
  (seed, size, rim_size) = each((1, 12, 10), (2, 12, 10), (3, 16, 12))
  first = source(u64(seed), 5, 64, 64)
  specimen = counterexample(first, terrain => Property.raise_pits.holds(terrain)).specimen
  heights = specimen.terrain.rows.flat_map(row => row)
  expect specimen.source.octaves == 1 and levels(specimen.terrain) == 2
  expect heights.size == size and heights.count(each => each == heights.max()) == rim_size
  expect Property.raise_pits.faulty_cells(specimen.terrain).size == size - rim_size
}

test "a cell is offered each lower height once, and the lowest first" {
  middle = Cell { x: 1, y: 1 }
  expect flattenings(sketch("444/559/222"), middle)
    == [Direction.south, :north].map(toward => Step.flatten(Flattening { cell: middle, toward }))
}

test "each step keeps the failure and grows nothing, and together they replay" (
  property: Property,
  seed: u64,
  octaves: FewOctaves,
  width: Small,
  height: Small,
) {
  first = source(seed, octaves, width, height)
  trail = find(first, 3, terrain => property.holds(terrain)) else return
  var before = Specimen(trail.start)
  expect not property.holds(before.terrain)
  for step in trail.steps {
    after = before.after(step) else panic("a forbidden step was kept")
    expect after != before and not property.holds(after.terrain)
    expect after.source.octaves <= before.source.octaves
    expect after.terrain.width <= before.terrain.width
    expect after.terrain.height <= before.terrain.height
    before = after
  }

  // No further flattening would keep the failure.
  for cell in before.terrain.cells() {
    for toward in Direction.all {
      if before.after(:flatten(Flattening { cell, toward })) is some(further) {
        expect property.holds(further.terrain)
      }
    }
  }

  expect replay(trail.start, trail.steps) == trail.specimen
}
