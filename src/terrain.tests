import ./helpers { Patch, read_grid, sketch }

expect sketch("123/456").at(Cell { x: 2, y: 0 }) == 3
expect sketch("123/456").grid_text() == "1 2 3\n4 5 6\n"

test "the grid's columns line up" {
  var terrain = sketch("12/34")
  terrain.set(Cell { x: 0, y: 1 }, 10_000)
  expect terrain.grid_text() == "    1     2\n10000     4\n"
}

test "the grid's text reads back as the same terrain" (patch: Patch, heights: [Millimetres; 5]) {
  terrain = Terrain.filled_by(patch.width, patch.height, cell => heights[patch.terrain().at(cell)])
  expect read_grid(terrain.grid_text()) == terrain
}

test "the directions lead to the eight cells around, with north at the top" {
  terrain = sketch("123/456/789")
  around = Direction.all.map(direction => terrain.at(Cell { x: 1, y: 1 }.neighbour(direction)))
  expect around == [2, 6, 8, 4, 3, 9, 7, 1]
}

test "each cell is listed once" (patch: Patch) {
  terrain = patch.terrain()
  cells = terrain.cells()
  expect cells.size == patch.width * patch.height and Set.of(cells).size == cells.size
  expect cells.all(cell => terrain.has(cell))
}

test "a cell is on the edge if it lacks a neighbour" (patch: Patch) {
  terrain = patch.terrain()
  for cell in terrain.cells() {
    expect terrain.is_edge(cell) == Direction.all.any(way => not terrain.has(cell.neighbour(way)))
  }
}
