// Lemmas for the claims about basins and cuts.
part of basins

pub proof fn minima_follow_basins(original: Terrain, cuts: [Cut], terrain: Terrain) {
  require has_only_original_basins(original, cuts, terrain)
  claim has_only_original_minima(original, cuts, terrain)

  prove every cell: Cell {
    if is_local_minimum(terrain, cell) {
      any earlier: Cell {
        is_local_minimum(original, earlier) and place_after_all(cuts, earlier) == cell
      }
    }
  } by {
    minimum_was_one(original, cuts, terrain, cell)
  }
}

// A local minimum is a floor of one cell, so it can only hold an earlier floor of one cell.
proof fn minimum_was_one(original: Terrain, cuts: [Cut], terrain: Terrain, cell: Cell) {
  require has_only_original_basins(original, cuts, terrain) and is_local_minimum(terrain, cell)
  claim any earlier: Cell {
    is_local_minimum(original, earlier) and place_after_all(cuts, earlier) == cell
  }

  pit = Floor { cells: [cell], level: terrain.at(cell) }
  minimum_is_a_floor(terrain, cell)
  prove every earlier: Floor {
    if is_floor(original, earlier) and ends_up_within(earlier, cuts, pit) {
      is_local_minimum(original, earlier.cells[0])
        and place_after_all(cuts, earlier.cells[0]) == cell
    }
  } by {
    prove every other in earlier.cells { other == earlier.cells[0] } by {
      cuts_keep_cells_apart(cuts, other, earlier.cells[0])
    }

    lone_floor_is_a_minimum(original, earlier, earlier.cells[0])
  }
}

proof fn minimum_is_a_floor(terrain: Terrain, cell: Cell) {
  require is_local_minimum(terrain, cell)
  claim is_floor(terrain, Floor { cells: [cell], level: terrain.at(cell) })

  prove every other: Cell {
    if terrain.has(other) and touches(cell, other) { terrain.at(other) > terrain.at(cell) }
  } by {
    minimum_is_below(terrain, cell, other.x, other.y)
  }
}

proof fn minimum_is_below(terrain: Terrain, cell: Cell, x: Int, y: Int) {
  require is_local_minimum(terrain, cell)
  require terrain.has(Cell { x, y }) and touches(cell, Cell { x, y })
  claim terrain.at(Cell { x, y }) > terrain.at(cell)
}

proof fn lone_floor_is_a_minimum(terrain: Terrain, floor: Floor, cell: Cell) {
  require is_floor(terrain, floor) and floor.cells.has(cell)
  require every other in floor.cells { other == cell }
  claim is_local_minimum(terrain, cell)

  prove every x in cell.x - 1..=cell.x + 1 {
    every y in cell.y - 1..=cell.y + 1 {
      other = Cell { x, y }
      if terrain.has(other) and other != cell { terrain.at(other) > terrain.at(cell) }
    }
  } by {
    rim_is_above(terrain, floor, cell, Cell { x, y })
  }
}

proof fn rim_is_above(terrain: Terrain, floor: Floor, cell: Cell, other: Cell) {
  require is_floor(terrain, floor) and floor.cells.has(cell)
  claim if terrain.has(other) and touches(cell, other) and not floor.cells.has(other) {
    terrain.at(other) > terrain.at(cell)
  }
}

proof fn cuts_keep_cells_apart(cuts: [Cut], a: Cell, b: Cell) {
  claim if place_after_all(cuts, a) is some(place) and place_after_all(cuts, b) == place { a == b }

  if cuts.size > 0 { cuts_keep_cells_apart(cuts[..cuts.size - 1], a, b) }
}
