import ./terrain { Millimetres, Terrain }

// Builds a terrain from rows of one-digit heights, as in "555/505/555".
pub fn sketch(picture: Str) -> Terrain {
  rows = picture.split('/').list()
  Terrain.filled_by(rows[0].size, rows.size, cell => Int(rows[cell.y][cell.x] - '0'))
}

type SmallSide = Int where 1 <= it <= 7
type Level = Int where 0 <= it <= 4

// A small terrain for generated tests. It has few levels, so that ties and flats are common.
pub data Patch { width: SmallSide, height: SmallSide, levels: [Level; 49] }

pub fn Patch.terrain(self) -> Terrain {
  Terrain.filled_by(@width, @height, cell => @levels[cell.y * 7 + cell.x])
}
