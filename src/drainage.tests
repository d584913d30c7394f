import ./helpers { Patch, sketch }

fn broken_by(picture: Str) -> List<Property> {
  Property.all.filter(property => not property.holds(sketch(picture)))
}

test "a slope, and a terrain that's all edge, break nothing" {
  expect broken_by(each("123/234/345", "0", "909", "99/00/99")) == []
}

test "a filled pit is a flat" { expect broken_by("555/505/555") == [:flood_downhill] }

test "raising pits leaves a wider basin closed" {
  terrain = sketch("5555/5015/5555")
  expect raise_pits(terrain) == sketch("5555/5115/5555")
  expect Property.raise_pits.faulty_cells(terrain) == [Cell { x: 1, y: 1 }, Cell { x: 2, y: 1 }]
}

test "water leaves by a corner" { expect broken_by("5555/5215/5550") == [] }

// From its outlet the valley runs north, south and north again, so it takes more than two sweeps.
const winding = "9999999/9111919/9191919/9191919/9191119/9099999"

test "two sweeps don't reach the end of a winding valley" {
  faulty = Property.two_sweeps.faulty_cells(sketch(winding))
  expect faulty.has(Cell { x: 5, y: 1 }) and not faulty.has(Cell { x: 1, y: 1 })
}

// Follows every way that water could go from one cell.
fn reaches_edge(terrain: Terrain, start: Cell, least_drop: Int) -> Bool {
  var wet: List<Cell> = [start], done = 0
  while done < wet.size {
    cell = wet[done]
    done += 1
    for direction in Direction.all {
      next = cell.neighbour(direction)
      if not terrain.has(next) { return true }
      if terrain.at(cell) - terrain.at(next) >= least_drop { wet.push_unique(next) }
    }
  }

  false
}

test "the stranded cells are those whose water can't reach the edge" (patch: Patch) {
  terrain = patch.terrain()
  cells = terrain.cells()
  expect stranded(terrain, :downhill) == cells.filter(cell => not reaches_edge(terrain, cell, 1))
  expect stranded(terrain, :downhill_or_level)
    == cells.filter(cell => not reaches_edge(terrain, cell, 0))
}

test "the flood fills each cell to the lowest level at which it drains" (patch: Patch) {
  terrain = patch.terrain()
  filled = flood(terrain)
  for cell in terrain.cells() {
    var level = terrain.at(cell)
    while not reaches_edge(drowned(terrain, level), cell, 0) { level += 1 }
    expect filled.at(cell) == level
  }

  expect Property.flood.holds(terrain)
}

fn drowned(terrain: Terrain, level: Millimetres) -> Terrain {
  Terrain.filled_by(terrain.width, terrain.height, cell => max(terrain.at(cell), level))
}
