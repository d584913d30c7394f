// Routines that fill pits and route water, and the properties that put them to the test. Three of
// the four take a shortcut that hydrology code often takes, and so have counterexamples.
import json { Json }
import ./terrain { Cell, Direction, Millimetres, Terrain, max_elevation }

pub type Property =
  | raise_pits      // every cell drains once each pit is raised to its lowest neighbour
  | two_sweeps      // two sweeps of Planchon and Darboux's fill leave no water that could drain
  | flood_downhill  // every cell drains after an exact fill, without crossing a flat
  | flood           // every cell drains after an exact fill

pub Property is Json { casing = :kebab }

// The name as it's typed on the command line.
pub fn Property.label(self) -> Text { @name.replace("_", "-") }

// Where water can go from a cell, among its eight neighbours.
type Routing = downhill | downhill_or_level

pub fn Property.holds(self, terrain: Terrain) -> Bool { @faulty_cells(terrain).is_empty() }

// Lists the cells that break the property, in reading order.
pub fn Property.faulty_cells(self, terrain: Terrain) -> List<Cell> {
  match self {
    :raise_pits => stranded(raise_pits(terrain), :downhill_or_level)
    :two_sweeps => overfilled(terrain, sweep_twice(terrain))
    :flood_downhill => stranded(flood(terrain), :downhill)
    :flood => stranded(flood(terrain), :downhill_or_level)
  }
}

fn Routing.flows(self, from: Millimetres, to: Millimetres) -> Bool {
  match self {
    :downhill => to < from
    :downhill_or_level => to <= from
  }
}

// Lists the cells from which water has no way to the edge, by searching upstream from there.
fn stranded(terrain: Terrain, routing: Routing) -> List<Cell> {
  var drains = edge_marks(terrain), pending = edge_cells(terrain)
  while pending.pop() is some(cell) {
    for direction in Direction.all {
      next = cell.neighbour(direction)
      if not terrain.has(next) or drains[next.y][next.x] { continue }
      if routing.flows(terrain.at(next), terrain.at(cell)) {
        drains[next.y][next.x] = true
        pending.push(next)
      }
    }
  }

  terrain.cells().filter(cell => not drains[cell.y][cell.x])
}

// Lists the cells that `filled` raises higher than they need to be to drain.
fn overfilled(terrain: Terrain, filled: Terrain) -> List<Cell> {
  exact = flood(terrain)
  terrain.cells().filter(cell => filled.at(cell) > exact.at(cell))
}

// This misses any basin that's wider than one cell.
fn raise_pits(terrain: Terrain) -> Terrain {
  Terrain.filled_by(terrain.width, terrain.height, cell => spill_level(terrain, terrain, cell))
}

// Covers the interior with water and lets it run off. To be right, it would have to go on sweeping
// until nothing changed.
fn sweep_twice(terrain: Terrain) -> Terrain {
  var water = Terrain.filled_by(terrain.width, terrain.height, cell => {
    if terrain.is_edge(cell) { terrain.at(cell) } else { max_elevation }
  })

  cells = terrain.cells()
  for cell in cells { water.set(cell, spill_level(terrain, water, cell)) }
  for cell in reverse cells { water.set(cell, spill_level(terrain, water, cell)) }
  water
}

// Returns how high water can stand on a cell of `ground` before it spills onto the `surface` of a
// neighbour, or off the edge.
fn spill_level(ground: Terrain, surface: Terrain, cell: Cell) -> Millimetres {
  if ground.is_edge(cell) { return ground.at(cell) }
  var lowest: Millimetres = max_elevation
  for direction in Direction.all { lowest = min(lowest, surface.at(cell.neighbour(direction))) }
  max(ground.at(cell), lowest)
}

// A cell that the flood has reached, and the level of the water there.
data Shore { cell: Cell, level: Millimetres }

fn is_lower(a: Shore, b: Shore) -> Bool { a.level < b.level }

// Priority-Flood: the sea rises from the edge, and always spreads from its lowest shore.
fn flood(terrain: Terrain) -> Terrain {
  var filled = copy terrain, reached = edge_marks(terrain)
  var shores =
    Heap.of(edge_cells(terrain).map(cell => Shore { cell, level: terrain.at(cell) }), is_lower)

  while shores.pop(is_lower) is some(shore) {
    for direction in Direction.all {
      cell = shore.cell.neighbour(direction)
      if not terrain.has(cell) or reached[cell.y][cell.x] { continue }
      reached[cell.y][cell.x] = true
      level = max(terrain.at(cell), shore.level)
      filled.set(cell, level)
      shores.push(Shore { cell, level }, is_lower)
    }
  }

  filled
}

fn edge_cells(terrain: Terrain) -> List<Cell> {
  terrain.cells().filter(cell => terrain.is_edge(cell))
}

// Returns a flag for each cell, by row, which is set on the edge.
fn edge_marks(terrain: Terrain) -> List<List<Bool>> {
  List.filled_by(terrain.height, y => {
    List.filled_by(terrain.width, x => terrain.is_edge(Cell { x, y }))
  })
}
