// What a floor and a basin are, and the rules that keep a flattening or a cut from adding a basin.
// Only claims use these. flatten.stet proves that it obeys its rules, and floors.stet has the code
// that judges a cut.
import ./cut { Cut, place_after }
import ./terrain { Cell, Terrain }

pub spec fn touches(a: Cell, b: Cell) -> Bool {
  a != b and -1 <= a.x - b.x <= 1 and -1 <= a.y - b.y <= 1
}

// The cell is lower than all of its neighbours. This counts them out, since a trial run of a claim
// only samples an `every` over all Cells. It could then miss a lower neighbour, and report a true
// claim as false.
pub spec fn is_local_minimum(terrain: Terrain, cell: Cell) -> Bool {
  terrain.has(cell) and every x in cell.x - 1..=cell.x + 1 {
    every y in cell.y - 1..=cell.y + 1 {
      other = Cell { x, y }
      if terrain.has(other) and other != cell { terrain.at(other) > terrain.at(cell) }
    }
  }
}

// The bottom of a basin, which may be a single cell.
pub spec data Floor { cells: List<Cell>, level: Int }

// A floor is level, and has higher ground all around it.
pub spec fn is_floor(terrain: Terrain, floor: Floor) -> Bool {
  floor.cells.size > 0 and every cell in floor.cells {
    terrain.has(cell) and terrain.at(cell) == floor.level and every other: Cell {
      if terrain.has(other) and touches(cell, other) {
        floor.cells.has(other) or terrain.at(other) > floor.level
      }
    }
  }
}

// The two cells are as high as each other, and are on the same floors.
pub spec fn is_alike(terrain: Terrain, cell: Cell, other: Cell) -> Bool {
  terrain.has(cell)
    and terrain.has(other)
    and terrain.at(cell) == terrain.at(other)
    and every floor: Floor {
      if is_floor(terrain, floor) { floor.cells.has(cell) == floor.cells.has(other) }
    }
}

// The floor of one basin, and not of several that happen to be level with each other.
pub spec fn is_basin(terrain: Terrain, floor: Floor) -> Bool {
  is_floor(terrain, floor) and every cell in floor.cells { is_alike(terrain, cell, floor.cells[0]) }
}

// Two basins of one terrain are the same if they share a cell.
pub spec fn overlap(a: Floor, b: Floor) -> Bool {
  any cell in a.cells { b.cells.has(cell) }
}

pub spec fn is_within(inner: Floor, outer: Floor) -> Bool {
  every cell in inner.cells { outer.cells.has(cell) }
}

// The rule for flattening: each floor afterwards holds the whole of one from before. So no basin is
// new, and none has been split in two.
pub spec fn flattening_adds_no_basin(before: Terrain, after: Terrain) -> Bool {
  every floor: Floor {
    if is_floor(after, floor) {
      any earlier: Floor { is_floor(before, earlier) and is_within(earlier, floor) }
    }
  }
}

pub proof fn flattening_rule_carries_over(first: Terrain, second: Terrain, third: Terrain) {
  claim if flattening_adds_no_basin(first, second) and flattening_adds_no_basin(second, third) {
    flattening_adds_no_basin(first, third)
  }
}

// A cut has no such rule, since trimming a floor to one cell makes that a local minimum.
pub spec fn flattening_adds_no_minimum(before: Terrain, after: Terrain) -> Bool {
  every cell: Cell {
    if is_local_minimum(after, cell) { is_local_minimum(before, cell) }
  }
}

// The cut leaves some of `earlier`, and all that it leaves is part of `floor`.
pub spec fn is_left_within(earlier: Floor, cut: Cut, floor: Floor) -> Bool {
  (any cell in earlier.cells { place_after(cut, cell) is not none })
    and every cell in earlier.cells {
      if place_after(cut, cell) is some(place) { floor.cells.has(place) }
    }
}

// The rule for a cut: each floor afterwards holds what's left of one from just before. So a floor
// may have been trimmed, but no basin is new, and none has been split in two.
pub spec fn cut_adds_no_basin(before: Terrain, cut: Cut, after: Terrain) -> Bool {
  every floor: Floor {
    if is_floor(after, floor) {
      any earlier: Floor {
        is_floor(before, earlier) and is_left_within(earlier, cut, floor)
      }
    }
  }
}
