// Says whether a terrain that's been cut has a basin that it didn't start with. Flattening can't
// make one, but a cut can take away an outlet, split a floor, or take away a floor's first cells.
import ./cut { Cut, place_after }
import ./flatten { Floor, can_flatten, is_floor, is_within }
import ./terrain { Cell, Direction, Terrain }

// Where a cell is after all of these cuts, or none if one of them took it.
pub spec fn place_after_all(cuts: [Cut], cell: Cell) -> Cell? {
  last = cuts.last() else return cell
  place_after(last, try place_after_all(cuts[..cuts.size - 1], cell))
}

// All of `earlier` is left after the cuts, and is now part of `floor`.
pub spec fn ends_up_within(earlier: Floor, cuts: [Cut], floor: Floor) -> Bool {
  every cell in earlier.cells {
    place_after_all(cuts, cell) is some(place) and floor.cells.has(place)
  }
}

// Each basin in `terrain` holds the whole floor of one in `original`, wherever the cuts moved it.
pub spec fn has_only_original_basins(original: Terrain, cuts: [Cut], terrain: Terrain) -> Bool {
  every floor: Floor {
    if is_floor(terrain, floor) {
      any earlier: Floor {
        is_floor(original, earlier) and ends_up_within(earlier, cuts, floor)
      }
    }
  }
}

pub fn adds_basin(original: Terrain, cuts: [Cut], terrain: Terrain) -> Bool {
  claim result == not has_only_original_basins(original, cuts, terrain)

  originals = floors(original)
  for flat in floors(terrain) {
    if not originals.any(earlier => flat.holds(earlier, cuts)) { return true }
  }

  false
}

// Level ground that's all in one piece.
data Flat { cells: List<Cell>, level: Int }

spec fn Flat.as_floor(self) -> Floor { Floor { cells: @cells, level: @level } }

fn Flat.holds(self, earlier: Flat, cuts: [Cut]) -> Bool {
  claim result == ends_up_within(earlier.as_floor(), cuts, @as_floor())

  earlier.cells.all(cell => follow(cell, cuts) is some(place) and @cells.has(place))
}

fn follow(cell: Cell, cuts: [Cut]) -> Cell? {
  claim result == place_after_all(cuts, cell)

  var place = cell
  for done, cut in cuts {
    invariant place_after_all(cuts[..done], cell) == place

    match cut {
      :row(y) if place.y == y => return none
      :column(x) if place.x == x => return none
      :row(y) => if place.y > y { place.y -= 1 }
      :column(x) => if place.x > x { place.x -= 1 }
    }
  }

  place
}

// Lists the flats that have no lower ground beside them.
fn floors(terrain: Terrain) -> List<Flat> {
  claim every flat in result { is_floor(terrain, flat.as_floor()) }
  claim every floor: Floor {
    if is_floor(terrain, floor) {
      any flat in result { is_within(flat.as_floor(), floor) }
    }
  }

  var found = List<Flat>(), seen = Set<Cell>()
  for start in terrain.cells() {
    if seen.has(start) { continue }
    flat = flat_around(terrain, start)
    seen.extend(flat.cells)
    if not flat.cells.any(cell => can_drain(terrain, cell)) { found.push(flat) }
  }

  found
}

fn can_drain(terrain: Terrain, cell: Cell) -> Bool {
  Direction.all.any(toward => can_flatten(terrain, cell, toward))
}

fn flat_around(terrain: Terrain, start: Cell) -> Flat {
  level = terrain.at(start)
  var reached = Set.of([start]), pending: List<Cell> = [start]
  while pending.pop() is some(cell) {
    for direction in Direction.all {
      next = cell.neighbour(direction)
      if terrain.has(next) and terrain.at(next) == level and reached.add(next) {
        pending.push(next)
      }
    }
  }

  Flat { cells: reached.into_list(), level }
}
