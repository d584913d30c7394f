// Takes a whole row or column out of a terrain. The rest close up and keep their heights.
import ./terrain { Cell, Terrain }

// Rows count from 0 in the north, and columns from 0 in the west.
pub type Cut = row(Int) | column(Int)

// The row or column has to be there, and not be the only one.
pub fn can_cut(terrain: Terrain, cut: Cut) -> Bool {
  match cut {
    :row(y) => 0 <= y < terrain.height and terrain.height > 1
    :column(x) => 0 <= x < terrain.width and terrain.width > 1
  }
}

// Where a cell is after the cut, or none if it's cut out.
pub spec fn place_after(cut: Cut, cell: Cell) -> Cell? {
  match cut {
    :row(y) if cell.y == y => none
    :row(y) if cell.y > y => Cell { ..cell, y: cell.y - 1 }
    :column(x) if cell.x == x => none
    :column(x) if cell.x > x => Cell { ..cell, x: cell.x - 1 }
    else => cell
  }
}

// `after` is `before` without that one row or column, and no other cell has changed its height.
pub spec fn is_cut(before: Terrain, after: Terrain, cut: Cut) -> Bool {
  after.width == before.width - (if cut is :column(_) { 1 } else { 0 })
    and after.height == before.height - (if cut is :row(_) { 1 } else { 0 })
    and every cell: Cell {
      if before.has(cell) and place_after(cut, cell) is some(place) {
        after.has(place) and after.at(place) == before.at(cell)
      }
    }
}

pub fn cut_out(terrain: Terrain, cut: Cut) -> Terrain {
  proved require can_cut(terrain, cut)
  claim is_cut(terrain, result, cut)

  var after = copy terrain
  match cut {
    :row(y) => after.remove_row(y)
    :column(x) => after.remove_column(x)
  }

  after
}
