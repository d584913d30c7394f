// Slow, plain versions of the four properties and of the rules on basins, from their descriptions
// in README.md. So that they can't share the program's mistakes, the properties work on bare rows
// of heights, and the rules call its code only to read a terrain.
import ./cut { Cut }
import ./drainage { Property }
import ./terrain { Cell, Direction, Terrain }

pub type Grid = List<List<Int>>

pub fn grid_of(terrain: Terrain) -> Grid { terrain.rows.map(row => row.map(height => Int(height))) }

// Lists the cells where `property` fails, in reading order.
pub fn faulty_cells(property: Property, ground: Grid) -> List<Cell> {
  match property {
    :raise_pits => stranded(with_pits_raised(ground), least_drop: 0)
    :two_sweeps => {
      swept = swept_twice(ground)
      exact = filled(ground)
      inner_cells(ground).filter(cell => swept[cell.y][cell.x] > exact[cell.y][cell.x])
    }
    :flood_downhill => stranded(filled(ground), least_drop: 1)
    :flood => stranded(filled(ground), least_drop: 0)
  }
}

// Lists the cells that aren't on the edge, in reading order.
fn inner_cells(grid: Grid) -> List<Cell> {
  var cells = List<Cell>()
  for y in 1..grid.size - 1 {
    for x in 1..grid[y].size - 1 { cells.push(Cell { x, y }) }
  }

  cells
}

fn around(cell: Cell) -> List<Cell> {
  [(-1, -1), (0, -1), (1, -1), (-1, 0), (1, 0), (-1, 1), (0, 1), (1, 1)].map(((dx, dy)) => Cell {
    x: cell.x + dx,
    y: cell.y + dy,
  })
}

// A pit is lower than all eight of its neighbours. Each is judged on the ground as it was.
pub fn with_pits_raised(ground: Grid) -> Grid {
  var raised = copy ground
  for cell in inner_cells(ground) {
    rim = around(cell).map(other => ground[other.y][other.x]).sorted()
    if rim.all(height => height > ground[cell.y][cell.x]) { raised[cell.y][cell.x] = rim[0] }
  }

  raised
}

// Planchon and Darboux start with water over everything but the edge.
fn under_water(ground: Grid) -> Grid {
  var water = copy ground
  for cell in inner_cells(ground) { water[cell.y][cell.x] = 10_000 }
  water
}

// Lets each cell's water run off to its neighbours, one cell after another.
fn sweep(edit water: Grid, ground: Grid, order: [Cell]) {
  for cell in order {
    for other in around(cell) {
      level = water[other.y][other.x]
      if ground[cell.y][cell.x] >= level {
        water[cell.y][cell.x] = ground[cell.y][cell.x]
      } else if water[cell.y][cell.x] > level {
        water[cell.y][cell.x] = level
      }
    }
  }
}

pub fn swept_twice(ground: Grid) -> Grid {
  var water = under_water(ground)
  sweep(edit water, ground, inner_cells(ground))
  sweep(edit water, ground, inner_cells(ground).reversed())
  water
}

// Sweeping until nothing changes gives the exact fill.
pub fn filled(ground: Grid) -> Grid {
  var water = under_water(ground)
  loop {
    before = copy water
    sweep(edit water, ground, inner_cells(ground))
    if water == before { return water }
  }
}

// An edge cell drains, and so does any that can flow to one that drains.
fn stranded(grid: Grid, least_drop: Int) -> List<Cell> {
  var stuck = inner_cells(grid)
  loop {
    still_stuck = stuck.filter(cell => {
      around(cell).all(other => {
        grid[cell.y][cell.x] - grid[other.y][other.x] < least_drop or stuck.has(other)
      })
    })

    if still_stuck == stuck { return stuck }
    stuck = still_stuck
  }
}

// Lists the cells that are lower than all of their neighbours.
pub fn local_minima(terrain: Terrain) -> List<Cell> {
  terrain.cells().filter(cell => {
    neighbours = Direction.all.map(way => cell.neighbour(way)).filter(other => terrain.has(other))
    neighbours.all(other => terrain.at(other) > terrain.at(cell))
  })
}

// Lists the floor of each basin. A cell is on one if its water can reach nothing lower.
pub fn floors(terrain: Terrain) -> List<Set<Cell>> {
  var found = List<Set<Cell>>()
  for start in terrain.cells() {
    var wet: List<Cell> = [start], done = 0
    while done < wet.size {
      cell = wet[done]
      done += 1
      for next in terrain.cells() {
        is_near = (next.x - cell.x).abs() <= 1 and (next.y - cell.y).abs() <= 1
        if is_near and terrain.at(next) <= terrain.at(cell) { wet.push_unique(next) }
      }
    }

    if wet.all(cell => terrain.at(cell) == terrain.at(start)) { found.push_unique(Set.of(wet)) }
  }

  found
}

// Says whether each floor afterwards holds the whole of one from before.
pub fn flattening_adds_no_basin(before: Terrain, after: Terrain) -> Bool {
  earlier_floors = floors(before)
  floors(after).all(floor => earlier_floors.any(earlier => floor.has_all(earlier)))
}

// Says where a cell was before the cut.
fn before_cut(cut: Cut, cell: Cell) -> Cell {
  match cut {
    :row(y) => Cell { ..cell, y: cell.y + Int(cell.y >= y) }
    :column(x) => Cell { ..cell, x: cell.x + Int(cell.x >= x) }
  }
}

// Says whether each floor after the cut holds all that's left, and at least one cell, of a floor
// from before it.
pub fn cut_adds_no_basin(before: Terrain, cut: Cut, after: Terrain) -> Bool {
  left = Set.of(after.cells().map(cell => before_cut(cut, cell)))
  remains = floors(before).map(floor => floor.intersection(left))
  floors(after).all(floor => {
    cells = Set.of(floor.map(cell => before_cut(cut, cell)))
    remains.any(earlier => not earlier.is_empty() and cells.has_all(earlier))
  })
}
