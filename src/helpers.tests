import ./noise { Source, Window }
import ./terrain { Cell, Millimetres, Terrain }

// Builds a terrain from rows of one-digit heights, as in "555/505/555".
pub fn sketch(picture: Str) -> Terrain {
  rows = picture.split('/').list()
  Terrain.filled_by(rows[0].size, rows.size, cell => Int(rows[cell.y][cell.x] - '0'))
}

pub fn source(seed: u64, octaves: Int = 5, width: Int = 16, height: Int = 16) -> Source {
  Source { seed, octaves, window: Window { width, height } }
}

type SmallSide = Int where 1 <= it <= 7
type Level = Int where 0 <= it <= 4

// A small terrain for generated tests. It has few levels, so that ties and flats are common.
pub data Patch { width: SmallSide, height: SmallSide, levels: [Level; 49] }

pub fn Patch.terrain(self) -> Terrain {
  Terrain.filled_by(@width, @height, cell => @levels[cell.y * 7 + cell.x])
}

// Reads a grid's text back.
pub fn read_grid(text: Str) -> Terrain {
  rows =
    text.lines().map(line => line.words().map(word => word.to_int() else panic("not a height")))
  expect rows.all(row => row.size == rows[0].size)
  Terrain.filled_by(rows[0].size, rows.size, cell => rows[cell.y][cell.x])
}

// A picture of a terrain, as it's read back from a binary PPM.
pub type Drawing { width: Int, scale: Int, channels: List<u8> }

pub fn Drawing.read(ppm: [u8], terrain: Terrain) -> Drawing {
  width = ppm.words().get(1)?.to_int() else panic("not a PPM")
  scale = width / terrain.width
  header = "P6\n{terrain.width * scale} {terrain.height * scale}\n255\n"
  channels = ppm.strip_prefix(header) else panic("the picture isn't the terrain's shape")
  expect channels.size == terrain.cells().size * scale * scale * 3
  Drawing { width, scale, channels }
}

// Returns the red, green and blue in the middle of a cell.
pub fn Drawing.middle(self, cell: Cell) -> List<u8> {
  at = ((cell.y * @scale + @scale / 2) * @width + cell.x * @scale + @scale / 2) * 3
  copy @channels[at..at + 3]
}

// Lists the cells that have red anywhere in them, in reading order. No ground is that red.
pub fn Drawing.dotted_cells(self) -> List<Cell> {
  var cells = Set<Cell>()
  for pixel in 0..@channels.size / 3 {
    if Int(@channels[pixel * 3]) > 2 * Int(@channels[pixel * 3 + 1]) {
      cells.add(Cell { x: pixel % @width / @scale, y: pixel / @width / @scale })
    }
  }

  cells.keys().sorted_by(cell => (cell.y, cell.x))
}
