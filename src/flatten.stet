// Brings a cell down to a neighbour's height. It then drains wherever that neighbour does, so no
// basin appears. A cell is never raised, since that could dam the cells that drain through it.
import ./basins {
  Floor, flattening_adds_no_basin, flattening_adds_no_minimum, is_floor, is_within, touches,
}
import ./terrain { Cell, Direction, Terrain }

part proofs/flatten

// `after` is `before` with `cell` at the height of its neighbour `model`, and nothing else changed.
pub spec fn is_flattening(before: Terrain, after: Terrain, cell: Cell, model: Cell) -> Bool {
  before.has(cell)
    and before.has(model)
    and touches(cell, model)
    and after.width == before.width
    and after.height == before.height
    and every other: Cell {
      if before.has(other) {
        after.at(other) == before.at(if other == cell { model } else { other })
      }
    }
}

// Says whether `cell` can take the height of its neighbour in the direction `toward`.
pub fn can_flatten(terrain: Terrain, cell: Cell, toward: Direction) -> Bool {
  terrain.has(cell)
    and terrain.has(cell.neighbour(toward))
    and terrain.at(cell.neighbour(toward)) < terrain.at(cell)
}

pub fn flattened(terrain: Terrain, cell: Cell, toward: Direction) -> Terrain {
  proved require can_flatten(terrain, cell, toward)

  claim is_flattening(terrain, result, cell, cell.neighbour(toward))
  claim result.volume() < terrain.volume()
  claim flattening_adds_no_minimum(terrain, result)
  claim flattening_adds_no_basin(terrain, result) by { keeps_basins(terrain, result, cell, toward) }

  var after = copy terrain
  after.set(cell, terrain.at(cell.neighbour(toward)))
  after
}
