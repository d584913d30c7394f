import ./cut { Cut }
import ./terrain { Cell, Millimetres, Terrain }

// Builds a terrain from rows of one-digit heights, as in "555/505/555".
pub fn sketch(picture: Str) -> Terrain {
  rows = picture.split('/').list()
  Terrain.filled_by(rows[0].size, rows.size, cell => Int(rows[cell.y][cell.x] - '0'))
}

type SmallSide = Int where 1 <= it <= 7
type Level = Int where 0 <= it <= 4

// A small terrain for generated tests. It has few levels, so that ties and flats are common.
pub data Patch { width: SmallSide, height: SmallSide, levels: [Level; 49] }

pub fn Patch.terrain(self) -> Terrain {
  Terrain.filled_by(@width, @height, cell => @levels[cell.y * 7 + cell.x])
}

// Lists the floor of each basin. A cell is on one if its water can reach nothing lower.
pub fn plain_floors(terrain: Terrain) -> List<Set<Cell>> {
  var found = List<Set<Cell>>()
  for start in terrain.cells() {
    var wet: List<Cell> = [start], done = 0
    while done < wet.size {
      cell = wet[done]
      done += 1
      for next in terrain.cells() {
        is_near = (next.x - cell.x).abs() <= 1 and (next.y - cell.y).abs() <= 1
        if is_near and terrain.at(next) <= terrain.at(cell) { wet.push_unique(next) }
      }
    }

    if wet.all(cell => terrain.at(cell) == terrain.at(start)) { found.push_unique(Set.of(wet)) }
  }

  found
}

// Says whether each floor afterwards holds the whole of one from before.
pub fn has_whole_floors(before: Terrain, after: Terrain) -> Bool {
  earlier_floors = plain_floors(before)
  plain_floors(after).all(floor => earlier_floors.any(earlier => floor.has_all(earlier)))
}

// Says where a cell was before the cut.
fn before_cut(cut: Cut, cell: Cell) -> Cell {
  match cut {
    :row(y) => Cell { ..cell, y: cell.y + Int(cell.y >= y) }
    :column(x) => Cell { ..cell, x: cell.x + Int(cell.x >= x) }
  }
}

// Says whether each floor after the cut holds all that's left, and at least one cell, of a floor
// from before it.
pub fn has_earlier_floors(before: Terrain, cut: Cut, after: Terrain) -> Bool {
  left = Set.of(after.cells().map(cell => before_cut(cut, cell)))
  remains = plain_floors(before).map(floor => floor.intersection(left))
  plain_floors(after).all(floor => {
    cells = Set.of(floor.map(cell => before_cut(cut, cell)))
    remains.any(earlier => not earlier.is_empty() and cells.has_all(earlier))
  })
}

// Reads a grid's text back.
pub fn read_grid(text: Str) -> Terrain {
  rows =
    text.lines().map(line => line.words().map(word => word.to_int() else panic("not a height")))
  expect rows.all(row => row.size == rows[0].size)
  Terrain.filled_by(rows[0].size, rows.size, cell => rows[cell.y][cell.x])
}

// A picture of a terrain, as it's read back from a binary PPM.
pub type Drawing { width: Int, scale: Int, channels: List<u8> }

pub fn Drawing.read(ppm: [u8], terrain: Terrain) -> Drawing {
  width = ppm.words().get(1)?.to_int() else panic("not a PPM")
  scale = width / terrain.width
  header = "P6\n{terrain.width * scale} {terrain.height * scale}\n255\n"
  channels = ppm.strip_prefix(header) else panic("the picture isn't the terrain's shape")
  expect channels.size == terrain.cells().size * scale * scale * 3
  Drawing { width, scale, channels }
}

// Returns the red, green and blue in the middle of a cell.
pub fn Drawing.middle(self, cell: Cell) -> List<u8> {
  at = ((cell.y * @scale + @scale / 2) * @width + cell.x * @scale + @scale / 2) * 3
  copy @channels[at..at + 3]
}

// Lists the cells that have red anywhere in them, in reading order. No ground is that red.
pub fn Drawing.dotted_cells(self) -> List<Cell> {
  var cells = Set<Cell>()
  for pixel in 0..@channels.size / 3 {
    if Int(@channels[pixel * 3]) > 2 * Int(@channels[pixel * 3 + 1]) {
      cells.add(Cell { x: pixel % @width / @scale, y: pixel / @width / @scale })
    }
  }

  cells.keys().sorted_by(cell => (cell.y, cell.x))
}
