// Brings a cell down to a neighbour's height. It then drains wherever that neighbour does, so no
// basin appears. A cell is never raised, since that could dam the cells that drain through it.
import ./terrain { Cell, Direction, Terrain }

part proofs/flatten

pub spec fn touches(a: Cell, b: Cell) -> Bool {
  a != b and -1 <= a.x - b.x <= 1 and -1 <= a.y - b.y <= 1
}

// This counts out the cells around, since a trial run of a claim only samples an `every` over all
// Cells. It could then miss a lower neighbour, and report a true claim as false.
pub spec fn is_local_minimum(terrain: Terrain, cell: Cell) -> Bool {
  terrain.has(cell) and every x in cell.x - 1..=cell.x + 1 {
    every y in cell.y - 1..=cell.y + 1 {
      other = Cell { x, y }
      if terrain.has(other) and other != cell { terrain.at(other) > terrain.at(cell) }
    }
  }
}

// The bottom of a basin, which may be a single cell.
pub spec data Floor { cells: List<Cell>, level: Int }

// A floor is level, and has higher ground all around it.
pub spec fn is_floor(terrain: Terrain, floor: Floor) -> Bool {
  floor.cells.size > 0 and every cell in floor.cells {
    terrain.has(cell) and terrain.at(cell) == floor.level and every other: Cell {
      if terrain.has(other) and touches(cell, other) {
        floor.cells.has(other) or terrain.at(other) > floor.level
      }
    }
  }
}

pub spec fn is_within(inner: Floor, outer: Floor) -> Bool {
  every cell in inner.cells { outer.cells.has(cell) }
}

// Each basin in `after` holds the whole floor of one in `before`. So none is new, and none has been
// split in two.
pub spec fn has_no_new_basin(before: Terrain, after: Terrain) -> Bool {
  every floor: Floor {
    if is_floor(after, floor) {
      any earlier: Floor { is_floor(before, earlier) and is_within(earlier, floor) }
    }
  }
}

pub spec fn has_no_new_minimum(before: Terrain, after: Terrain) -> Bool {
  every cell: Cell {
    if is_local_minimum(after, cell) { is_local_minimum(before, cell) }
  }
}

// `after` is `before` with `cell` at the height of its neighbour `model`, and nothing else changed.
pub spec fn is_flattening(before: Terrain, after: Terrain, cell: Cell, model: Cell) -> Bool {
  before.has(cell)
    and before.has(model)
    and touches(cell, model)
    and after.width == before.width
    and after.height == before.height
    and every other: Cell {
      if before.has(other) {
        after.at(other) == before.at(if other == cell { model } else { other })
      }
    }
}

// Says whether `cell` can take the height of its neighbour in the direction `toward`.
pub fn can_flatten(terrain: Terrain, cell: Cell, toward: Direction) -> Bool {
  terrain.has(cell)
    and terrain.has(cell.neighbour(toward))
    and terrain.at(cell.neighbour(toward)) < terrain.at(cell)
}

pub fn flattened(terrain: Terrain, cell: Cell, toward: Direction) -> Terrain {
  proved require can_flatten(terrain, cell, toward)

  claim is_flattening(terrain, result, cell, cell.neighbour(toward))
  claim result.volume() < terrain.volume()
  claim has_no_new_minimum(terrain, result)
  claim has_no_new_basin(terrain, result) by { keeps_basins(terrain, result, cell, toward) }

  var after = copy terrain
  after.set(cell, terrain.at(cell.neighbour(toward)))
  after
}
