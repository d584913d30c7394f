import random
import ./helpers { Patch, sketch }
import ./noise { Source, Window }
import ./plain { grid_of }

fn broken_by(picture: Str) -> List<Property> {
  Property.all.filter(property => not property.holds(sketch(picture)))
}

test "a slope, and a terrain that's all edge, break nothing" {
  expect broken_by(each("123/234/345", "0", "909", "99/00/99")) == []
}

test "a filled pit is a flat" { expect broken_by("555/505/555") == [:flood_downhill] }

test "raising pits leaves a wider basin closed" {
  terrain = sketch("5555/5015/5555")
  expect raise_pits(terrain) == sketch("5555/5115/5555")
  expect Property.raise_pits.faulty_cells(terrain) == [Cell { x: 1, y: 1 }, Cell { x: 2, y: 1 }]
}

test "water leaves by a corner" { expect broken_by("5555/5215/5550") == [] }

// From its outlet the valley runs north, south and north again, so it takes more than two sweeps.
const winding = "9999999/9111919/9191919/9191919/9191119/9099999"

test "two sweeps don't reach the end of a winding valley" {
  faulty = Property.two_sweeps.faulty_cells(sketch(winding))
  expect faulty.has(Cell { x: 5, y: 1 }) and not faulty.has(Cell { x: 1, y: 1 })
}

// Follows every way that water could go from one cell.
fn reaches_edge(terrain: Terrain, start: Cell, least_drop: Int) -> Bool {
  var wet: List<Cell> = [start], done = 0
  while done < wet.size {
    cell = wet[done]
    done += 1
    for direction in Direction.all {
      next = cell.neighbour(direction)
      if not terrain.has(next) { return true }
      if terrain.at(cell) - terrain.at(next) >= least_drop { wet.push_unique(next) }
    }
  }

  false
}

test "the stranded cells are those whose water can't reach the edge" (patch: Patch) {
  terrain = patch.terrain()
  cells = terrain.cells()
  expect stranded(terrain, :downhill) == cells.filter(cell => not reaches_edge(terrain, cell, 1))
  expect stranded(terrain, :downhill_or_level)
    == cells.filter(cell => not reaches_edge(terrain, cell, 0))
}

test "the flood fills each cell to the lowest level at which it drains" (patch: Patch) {
  terrain = patch.terrain()
  filled = flood(terrain)
  for cell in terrain.cells() {
    var level = terrain.at(cell)
    while not reaches_edge(drowned(terrain, level), cell, 0) { level += 1 }
    expect filled.at(cell) == level
  }

  expect Property.flood.holds(terrain)
}

fn drowned(terrain: Terrain, level: Millimetres) -> Terrain {
  Terrain.filled_by(terrain.width, terrain.height, cell => max(terrain.at(cell), level))
}

fn expect_plain_answers(terrain: Terrain) {
  ground = grid_of(terrain)
  expect grid_of(raise_pits(terrain)) == plain.with_pits_raised(ground)
  expect grid_of(sweep_twice(terrain)) == plain.swept_twice(ground)
  expect grid_of(flood(terrain)) == plain.filled(ground)
  for property in Property.all {
    faulty = plain.faulty_cells(property, ground)
    expect property.faulty_cells(terrain) == faulty
    expect property.holds(terrain) == faulty.is_empty()
  }
}

test "the routines agree with their plain versions on small terrains" (patch: Patch) {
  expect_plain_answers(patch.terrain())
}

// Walls as high as ground can be, around passages that wind.
fn maze(seed: u64) -> Terrain {
  var rng = random.new(seed)
  Terrain.filled_by(11, 9, _ => if rng.below(2) == 0 { max_elevation } else { rng.below(3) })
}

fn rough_noise(seed: u64) -> Terrain {
  Source { seed, octaves: 6, window: Window { width: 12, height: 14 } }.generate()
}

// Few small terrains break two-sweeps, so this counts the failures to be sure that it meets them.
test "they also agree on mazes and on noise, where each shortcut often fails" {
  is_maze = each(true, false)
  terrains =
    List.filled_by(60, seed => if is_maze { maze(u64(seed)) } else { rough_noise(u64(seed)) })
  for terrain in terrains { expect_plain_answers(terrain) }
  for property in [Property.raise_pits, :two_sweeps, :flood_downhill] {
    expect terrains.count(terrain => not property.holds(terrain)) >= 10
  }
}

// A shortcut should be blamed only for its own fault, and not for digging or for the opposite one.
test "raising pits never overfills, and two sweeps never underfill" (patch: Patch, seed: u64) {
  for terrain in [patch.terrain(), maze(seed), rough_noise(seed)] {
    (raised, exact, swept) = (raise_pits(terrain), flood(terrain), sweep_twice(terrain))
    for cell in terrain.cells() {
      expect terrain.at(cell) <= raised.at(cell) <= exact.at(cell) <= swept.at(cell)
    }
  }
}
