// Why a flattening that `can_flatten` allows makes no basin.
part of flatten

proof fn keeps_basins(before: Terrain, after: Terrain, cell: Cell, toward: Direction) {
  require can_flatten(before, cell, toward)
  require is_flattening(before, after, cell, cell.neighbour(toward))
  claim flattening_adds_no_basin(before, after)

  prove every floor: Floor {
    if is_floor(after, floor) {
      any earlier: Floor { is_floor(before, earlier) and is_within(earlier, floor) }
    }
  } by {
    holds_an_earlier_floor(before, after, cell, toward, floor)
  }
}

proof fn holds_an_earlier_floor(
  before: Terrain,
  after: Terrain,
  cell: Cell,
  toward: Direction,
  floor: Floor,
) {
  require can_flatten(before, cell, toward)
  require is_flattening(before, after, cell, cell.neighbour(toward))
  require is_floor(after, floor)
  claim any earlier: Floor { is_floor(before, earlier) and is_within(earlier, floor) }

  if floor.cells.has(cell) {
    // The cell has come down to join a floor beside it.
    rest = Floor { cells: floor.cells.filter(other => other != cell), level: floor.level }
    prove rest.cells.has(cell.neighbour(toward))  // So the rest isn't empty.
    prove is_floor(before, rest) and is_within(rest, floor)
  } else {
    // The floor was there already, with a rim that was at least as high.
    prove is_floor(before, floor) and is_within(floor, floor)
  }
}
