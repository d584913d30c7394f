// A rectangle of heights, and the ways to move around on it.
import json { Json }

// The noise can't be sampled much further out than this at its finest octave.
pub const max_side = 10_000_000
pub type Side = Int where 1 <= it <= max_side

// Memory grows with the number of cells, so a slip in an option or a file could otherwise take it
// all.
pub const max_cells = 25_000_000

// Generated ground spans ten metres.
pub const max_elevation = 10_000
pub type Millimetres = Int where 0 <= it <= max_elevation

// x counts columns from the west, and y counts rows from the north.
pub data Cell is Json { x: Int, y: Int }

pub table Direction | dx: Int | dy: Int {
  north             | 0       | -1
  east              | 1       | 0
  south             | 0       | 1
  west              | -1      | 0
  north_east        | 1       | -1
  south_east        | 1       | 1
  south_west        | -1      | 1
  north_west        | -1      | -1
}

pub Direction is Json { casing = :kebab }

// The result may be off the terrain.
pub fn Cell.neighbour(self, direction: Direction) -> Cell {
  Cell { x: @x + direction.dx, y: @y + direction.dy }
}

pub type Terrain {
  pub readonly width: Side,
  pub readonly height: Side,
  pub readonly rows: List<List<Millimetres>>,
}
  claim @rows.size == @height and every row in @rows { row.size == @width }
  claim @width * @height <= max_cells

pub Terrain is Equal

pub fn Terrain.filled_by(width: Side, height: Side, elevation: fn(Cell) -> Millimetres) -> Terrain {
  proved require width * height <= max_cells
  claim result.width == width and result.height == height

  var rows = List<List<Millimetres>>()
  for y in 0..height {
    var row = List<Millimetres>()
    for x in 0..width { row.push(elevation(Cell { x, y })) }
    rows.push(row)
  }

  Terrain { width, height, rows }
}

pub fn Terrain.has(self, cell: Cell) -> Bool { 0 <= cell.x < @width and 0 <= cell.y < @height }

pub fn Terrain.at(self, cell: Cell) -> Millimetres {
  require @has(cell)

  @rows[cell.y][cell.x]
}

// The sum of all the heights.
pub spec fn Terrain.volume(self) -> Int {
  claim result >= 0

  @rows.sum(row => row.sum())
}

pub fn Terrain.set(edit self, cell: Cell, elevation: Millimetres) {
  require @has(cell)
  claim @volume() == (old self).volume() - (old self).at(cell) + elevation
  claim @width == old @width and @height == old @height
  claim every other: Cell {
    if @has(other) {
      @at(other) == if other == cell { elevation } else { old @at(other) }
    }
  }

  @rows[cell.y][cell.x] = elevation
}

pub fn Terrain.remove_row(edit self, y: Int) {
  proved require 0 <= y < @height and @height > 1

  @rows.remove(y)
  @height -= 1
}

pub fn Terrain.remove_column(edit self, x: Int) {
  proved require 0 <= x < @width and @width > 1

  for edit row in @rows { row.remove(x) }
  @width -= 1
}

pub fn Terrain.is_edge(self, cell: Cell) -> Bool {
  cell.x == 0 or cell.y == 0 or cell.x == @width - 1 or cell.y == @height - 1
}

// Lists every cell in reading order.
pub fn Terrain.cells(self) -> List<Cell> {
  claim every cell: Cell {
    if @has(cell) { result.get(cell.y * @width + cell.x) == cell }
  }

  List.filled_by(@width * @height, i => Cell { x: i % @width, y: i / @width })
}

// Writes a line for each row, from the north, with its heights lined up in columns.
pub fn Terrain.grid_text(self) -> Text {
  var column_width = 0, text = ""
  for row in @rows {
    for elevation in row { column_width = max(column_width, "{elevation}".size) }
  }

  for row in @rows {
    text.add(row.map(elevation => "{elevation}".pad_start(column_width)).join(" "))
    text.push('\n')
  }

  text
}
