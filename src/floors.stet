// Finds a terrain's floors, to say whether a cut adds a basin. Flattening can't add one, but a cut
// can take away an outlet, or split a floor.
import ./basins { Floor, cut_adds_no_basin, is_alike, is_floor, is_left_within, is_within, touches }
import ./cut { Cut, place_after }
import ./terrain { Cell, Direction, Terrain }

pub fn cut_adds_basin(before: Terrain, cut: Cut, after: Terrain) -> Bool {
  claim result == not cut_adds_no_basin(before, cut, after)

  earlier_floors = floors(before)
  for flat in floors(after) {
    if not flat.holds_rest_of_any(earlier_floors, cut) { return true }
  }

  false
}

// Level ground that's all in one piece.
data Flat { cells: List<Cell>, level: Int }

spec fn Flat.as_floor(self) -> Floor { Floor { cells: @cells, level: @level } }

fn Flat.holds_rest_of_any(self, earlier_floors: [Flat], cut: Cut) -> Bool {
  claim result
    == any earlier in earlier_floors { is_left_within(earlier.as_floor(), cut, @as_floor()) }

  // Flattening leaves floors that cover most of the grid, so searching a list would be slow.
  cells = Set.of(@cells)
  earlier_floors.any(earlier => {
    earlier.cells.all(cell => follow(cell, cut) is not some(place) or cells.has(place))
      and earlier.cells.any(cell => follow(cell, cut) is not none)
  })
}

fn follow(cell: Cell, cut: Cut) -> Cell? {
  claim result == place_after(cut, cell)

  var place = cell
  match cut {
    :row(y) if cell.y == y => return none
    :column(x) if cell.x == x => return none
    :row(y) => if cell.y > y { place.y -= 1 }
    :column(x) => if cell.x > x { place.x -= 1 }
  }

  place
}

// One of these flats is the part of `floor` that `cell` is on.
spec fn has_piece(flats: [Flat], floor: Floor, cell: Cell) -> Bool {
  any flat in flats { flat.cells.has(cell) and is_within(flat.as_floor(), floor) }
}

// Lists the flats that have no lower ground beside them.
fn floors(terrain: Terrain) -> List<Flat> {
  claim every flat in result { is_floor(terrain, flat.as_floor()) }
  claim every floor: Floor {
    if is_floor(terrain, floor) {
      every cell in floor.cells { has_piece(result, floor, cell) }
    }
  }

  var found = List<Flat>(), seen = Set<Cell>()
  cells = terrain.cells()
  for index, start in cells {
    invariant every done in cells[..index] { seen.has(done) }
    invariant every flat in found { is_floor(terrain, flat.as_floor()) }
    invariant every floor: Floor {
      if is_floor(terrain, floor) {
        every cell in floor.cells {
          if seen.has(cell) { has_piece(found, floor, cell) }
        }
      }
    }

    if seen.has(start) { continue }
    flat = flat_around(terrain, start)
    seen.extend(flat.cells)
    if not flat.has_outlet(terrain) { found.push(flat) }
  }

  found
}

// The cells are level, and no others beside them are at that level.
spec fn is_whole(terrain: Terrain, flat: Flat) -> Bool {
  flat.cells.size > 0 and every cell in flat.cells {
    terrain.has(cell) and terrain.at(cell) == flat.level and every other: Cell {
      if is_level_beside(terrain, cell, other) { flat.cells.has(other) }
    }
  }
}

spec fn is_level_beside(terrain: Terrain, cell: Cell, other: Cell) -> Bool {
  terrain.has(cell)
    and terrain.has(other)
    and touches(cell, other)
    and terrain.at(other) == terrain.at(cell)
}

fn Flat.has_outlet(self, terrain: Terrain) -> Bool {
  proved require is_whole(terrain, self)
  claim if not result { is_floor(terrain, @as_floor()) }
  claim every floor: Floor {
    if is_floor(terrain, floor) and is_within(@as_floor(), floor) { not result }
  }

  @cells.any(cell => has_lower_neighbour(terrain, cell))
}

fn has_lower_neighbour(terrain: Terrain, cell: Cell) -> Bool {
  proved require terrain.has(cell)
  claim result == any other: Cell {
    terrain.has(other) and touches(cell, other) and terrain.at(other) < terrain.at(cell)
  }

  Direction.all.any(toward => {
    other = cell.neighbour(toward)
    terrain.has(other) and terrain.at(other) < terrain.at(cell)
  })
}

fn flat_around(terrain: Terrain, start: Cell) -> Flat {
  proved require terrain.has(start)
  claim is_whole(terrain, result) and result.cells.has(start)

  // A floor has all of the flat or none of it.
  claim every floor: Floor {
    if is_floor(terrain, floor) {
      every cell in result.cells { floor.cells.has(cell) == floor.cells.has(start) }
    }
  }

  level = terrain.at(start)
  var reached = Set<Cell>(), pending: List<Cell> = [start]
  while pending.pop() is some(cell) {
    decreases (terrain.cells().count(other => not reached.has(other)), pending.size)
    invariant reached.has(start) or pending.has(start)
    invariant every met in pending { is_alike(terrain, met, start) }
    invariant every met: Cell {
      if reached.has(met) { is_alike(terrain, met, start) }
    }

    invariant every met: Cell {
      every other: Cell {
        if reached.has(met) and is_level_beside(terrain, met, other) {
          reached.has(other) or pending.has(other)
        }
      }
    }

    if reached.add(cell) { pending.extend(level_neighbours(terrain, cell)) }
  }

  Flat { cells: reached.into_list(), level }
}

fn level_neighbours(terrain: Terrain, cell: Cell) -> List<Cell> {
  proved require terrain.has(cell)
  claim every other: Cell { result.has(other) == is_level_beside(terrain, cell, other) }
  claim every other in result { is_alike(terrain, other, cell) }

  around = Direction.all.map(toward => cell.neighbour(toward))
  around.filter(other => terrain.has(other) and terrain.at(other) == terrain.at(cell))
}
