// Slow, plain versions of the four properties, from their descriptions in README.md. They work on
// bare rows of heights and call none of the program's code, so that they can't share its mistakes.
import ./drainage { Property }
import ./terrain { Cell, Terrain }

pub type Grid = List<List<Int>>

pub fn grid_of(terrain: Terrain) -> Grid { terrain.rows.map(row => row.map(height => Int(height))) }

// Lists the cells where `property` fails, in reading order.
pub fn faulty_cells(property: Property, ground: Grid) -> List<Cell> {
  match property {
    :raise_pits => stranded(with_pits_raised(ground), least_drop: 0)
    :two_sweeps => {
      swept = swept_twice(ground)
      exact = filled(ground)
      inner_cells(ground).filter(cell => swept[cell.y][cell.x] > exact[cell.y][cell.x])
    }
    :flood_downhill => stranded(filled(ground), least_drop: 1)
    :flood => stranded(filled(ground), least_drop: 0)
  }
}

// Lists the cells that aren't on the edge, in reading order.
fn inner_cells(grid: Grid) -> List<Cell> {
  var cells = List<Cell>()
  for y in 1..grid.size - 1 {
    for x in 1..grid[y].size - 1 { cells.push(Cell { x, y }) }
  }

  cells
}

fn around(cell: Cell) -> List<Cell> {
  [(-1, -1), (0, -1), (1, -1), (-1, 0), (1, 0), (-1, 1), (0, 1), (1, 1)].map(((dx, dy)) => Cell {
    x: cell.x + dx,
    y: cell.y + dy,
  })
}

// A pit is lower than all eight of its neighbours. Each is judged on the ground as it was.
pub fn with_pits_raised(ground: Grid) -> Grid {
  var raised = copy ground
  for cell in inner_cells(ground) {
    rim = around(cell).map(other => ground[other.y][other.x]).sorted()
    if rim.all(height => height > ground[cell.y][cell.x]) { raised[cell.y][cell.x] = rim[0] }
  }

  raised
}

// Planchon and Darboux start with water over everything but the edge.
fn under_water(ground: Grid) -> Grid {
  var water = copy ground
  for cell in inner_cells(ground) { water[cell.y][cell.x] = 10_000 }
  water
}

// Lets each cell's water run off to its neighbours, one cell after another.
fn sweep(edit water: Grid, ground: Grid, order: [Cell]) {
  for cell in order {
    for other in around(cell) {
      level = water[other.y][other.x]
      if ground[cell.y][cell.x] >= level {
        water[cell.y][cell.x] = ground[cell.y][cell.x]
      } else if water[cell.y][cell.x] > level {
        water[cell.y][cell.x] = level
      }
    }
  }
}

pub fn swept_twice(ground: Grid) -> Grid {
  var water = under_water(ground)
  sweep(edit water, ground, inner_cells(ground))
  sweep(edit water, ground, inner_cells(ground).reversed())
  water
}

// Sweeping until nothing changes gives the exact fill.
pub fn filled(ground: Grid) -> Grid {
  var water = under_water(ground)
  loop {
    before = copy water
    sweep(edit water, ground, inner_cells(ground))
    if water == before { return water }
  }
}

// An edge cell drains, and so does any that can flow to one that drains.
fn stranded(grid: Grid, least_drop: Int) -> List<Cell> {
  var stuck = inner_cells(grid)
  loop {
    still_stuck = stuck.filter(cell => {
      around(cell).all(other => {
        grid[cell.y][cell.x] - grid[other.y][other.x] < least_drop or stuck.has(other)
      })
    })

    if still_stuck == stuck { return stuck }
    stuck = still_stuck
  }
}
