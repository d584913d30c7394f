import ./helpers { Patch, sketch }
import ./plain

const middle = Cell { x: 1, y: 1 }

test "a cell takes its neighbour's height" {
  expect flattened(sketch("123/456/789"), middle, :north_east) == sketch("123/436/789")
  expect flattened(sketch("123/456/789"), middle, :west) == sketch("123/446/789")
}

test "a cell can only take the height of a lower neighbour" {
  allowed = Direction.all.filter(toward => can_flatten(sketch("153/456/789"), middle, toward))
  expect allowed == [:west, :north_east, :north_west]
}

test "a cell that others drain through can't dam them" {
  expect not can_flatten(sketch(each("9999/0129/9999", "99999/01119/99999")), middle, :north)
}

test "the cell and its neighbour have to be on the terrain" {
  expect not can_flatten(sketch("12/34"), middle, :east)
  expect not can_flatten(sketch("12/34"), Cell { x: each(2, -1, Int.max_value()), y: 0 }, :east)
}

test "however many cells are flattened, each basin is one of the original's" (
  patch: Patch,
  moves: List<(u8, Direction)>,
) {
  original = patch.terrain()
  cells = original.cells()
  var terrain = original
  for (index, toward) in moves {
    cell = cells[Int(index) % cells.size]
    if can_flatten(terrain, cell, toward) { terrain = flattened(terrain, cell, toward) }
  }

  expect plain.floors(terrain).size <= plain.floors(original).size
  expect plain.flattening_adds_no_basin(original, terrain)
}
