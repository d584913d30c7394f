// Why a flattening that `can_flatten` allows makes no basin.
part of flatten

spec fn direction_between(from: Cell, to: Cell) -> Direction {
  if to.y < from.y {
    if to.x < from.x { :north_west } else if to.x > from.x { :north_east } else { :north }
  } else if to.y > from.y {
    if to.x < from.x { :south_west } else if to.x > from.x { :south_east } else { :south }
  } else if to.x < from.x {
    :west
  } else {
    :east
  }
}

// A neighbour that the raised cell rises past still has somewhere lower to go.
proof fn still_drains(before: Terrain, cell: Cell, toward: Direction, other: Cell) {
  require can_flatten(before, cell, toward)
  require before.has(other), touches(other, cell)
  require before.at(cell) <= before.at(other) < before.at(cell.neighbour(toward))
  claim any lower: Cell {
    before.has(lower)
      and touches(other, lower)
      and lower != cell
      and before.at(lower) < before.at(other)
  }

  prove cell.neighbour(direction_between(cell, other)) == other
  prove has_another_way_down(before, other, cell)
}

proof fn keeps_minima(before: Terrain, after: Terrain, cell: Cell, toward: Direction) {
  require can_flatten(before, cell, toward)
  require is_flattening(before, after, cell, cell.neighbour(toward))
  claim has_no_new_minimum(before, after)

  prove every other: Cell {
    if is_local_minimum(after, other) { is_local_minimum(before, other) }
  } by {
    prove other != cell
    if touches(other, cell) and before.at(cell) <= before.at(other) {
      still_drains(before, cell, toward, other)
    }
  }
}

proof fn keeps_basins(before: Terrain, after: Terrain, cell: Cell, toward: Direction) {
  require can_flatten(before, cell, toward)
  require is_flattening(before, after, cell, cell.neighbour(toward))
  claim has_no_new_basin(before, after)

  prove every floor: Floor {
    if is_floor(after, floor) {
      any earlier: Floor { is_floor(before, earlier) and is_within(earlier, floor) }
    }
  } by {
    holds_an_earlier_floor(before, after, cell, toward, floor)
  }
}

proof fn holds_an_earlier_floor(
  before: Terrain,
  after: Terrain,
  cell: Cell,
  toward: Direction,
  floor: Floor,
) {
  require can_flatten(before, cell, toward)
  require is_flattening(before, after, cell, cell.neighbour(toward))
  require is_floor(after, floor)
  claim any earlier: Floor { is_floor(before, earlier) and is_within(earlier, floor) }

  if not floor.cells.has(cell) {
    // The floor was there already, since the cell didn't dam it.
    prove every other in floor.cells {
      if touches(other, cell) { before.at(cell) > floor.level }
    } by {
      if before.at(cell) <= floor.level { still_drains(before, cell, toward, other) }
    }

    prove is_floor(before, floor) and is_within(floor, floor)
  } else if before.at(cell) < floor.level {
    // The cell was a pit, and has been filled to the brim.
    pit = Floor { cells: [cell], level: before.at(cell) }
    prove is_floor(before, pit) and is_within(pit, floor)
  } else if before.at(cell) > floor.level {
    // The cell has come down to join a floor beside it.
    rest = Floor { cells: floor.cells.filter(other => other != cell), level: floor.level }
    prove rest.cells.has(cell.neighbour(toward))
    prove is_floor(before, rest) and is_within(rest, floor)
  } else {
    prove is_floor(before, floor) and is_within(floor, floor)
  }
}
