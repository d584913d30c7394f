// Draws a terrain as a shaded relief map, lit from the north-west.
import vectors { Vec3, vec3 }
import ./terrain { Cell, Direction, Millimetres, Terrain }

// A small terrain is enlarged until its longer side is about this many pixels.
const picture_size = 640

// The share of the way between two cells' middles that's drawn as a slope. The rest stays level,
// so that each cell can be told from the next.
const slope_width = 0.24

// Red, green and blue, from 0 to 255.
type Colour = Vec3<F64>

// From the lowest ground to the highest.
const tints: List<Colour> = [
  vec3(58.0, 122.0, 120.0),
  vec3(112.0, 162.0, 104.0),
  vec3(190.0, 190.0, 120.0),
  vec3(216.0, 190.0, 146.0),
]

const marker_colour: Colour = vec3(226.0, 48.0, 44.0)
const marker_rim_colour: Colour = vec3(255.0, 250.0, 240.0)

// Returns a binary PPM, with a red dot on each of the `marked` cells.
pub fn shaded_ppm(terrain: Terrain, marked: Set<Cell>) -> List<u8> {
  scale = max(picture_size / max(terrain.width, terrain.height), 1)
  relief = Relief(terrain)
  var ppm = concat(["P6\n{terrain.width * scale} {terrain.height * scale}\n255\n"])
  for y in 0..terrain.height * scale {
    for x in 0..terrain.width * scale {
      var colour = relief.colour((F64(x) + 0.5) / F64(scale), (F64(y) + 0.5) / F64(scale), scale)
      if scale >= 8 and (x % scale == 0 or y % scale == 0) { colour = colour.scale(0.88) }
      if marked.has(Cell { x: x / scale, y: y / scale }) {
        colour = with_marker(colour, x % scale, y % scale, scale)
      }

      for channel in [colour.x, colour.y, colour.z] {
        ppm.push(u8(channel.round().to_int_clamped(0, 255)))
      }
    }
  }

  ppm
}

// Tints and slopes are stretched to fit the terrain, so that a millimetre can be seen.
type Relief {
  terrain: read Terrain,
  lowest: Millimetres,
  highest: Millimetres,
  steepest: Int,  // the largest difference between neighbours
}

fn Relief.new(terrain: Terrain) -> Relief {
  first = terrain.at(Cell { x: 0, y: 0 })
  var relief = Relief { terrain, lowest: first, highest: first, steepest: 0 }
  for cell in terrain.cells() {
    relief.lowest = min(relief.lowest, terrain.at(cell))
    relief.highest = max(relief.highest, terrain.at(cell))
    for direction in Direction.all {
      other = cell.neighbour(direction)
      if terrain.has(other) {
        relief.steepest = max(relief.steepest, terrain.at(cell) - terrain.at(other))
      }
    }
  }

  relief
}

// x and y are in cells from the north-west corner, and a cell is `scale` pixels across.
fn Relief.colour(self, x: F64, y: F64, scale: Int) -> Colour {
  if @lowest == @highest { return tint(0.5) }
  pixel = 1.0 / F64(scale)
  rise = F64(scale) / 2.0 * slope_width / F64(@steepest)
  east_slope = (@surface(x + pixel, y) - @surface(x - pixel, y)) * rise
  south_slope = (@surface(x, y + pixel) - @surface(x, y - pixel)) * rise
  normal = vec3(-east_slope, -south_slope, 1.0).normalize_or_zero()

  // This is 1 on level ground.
  light = max(normal.dot(vec3(-0.65, -0.65, 1.0)), 0.0)
  tint((@surface(x, y) - F64(@lowest)) / F64(@highest - @lowest)).scale(0.42 + 0.58 * light)
}

// Blends the heights of the four nearest cells.
fn Relief.surface(self, x: F64, y: F64) -> F64 {
  (west, east, eastward) = straddle(x, @terrain.width)
  (north, south, southward) = straddle(y, @terrain.height)
  upper = @terrain.rows[north]
  lower = @terrain.rows[south]
  blend(
    blend(F64(upper[west]), F64(upper[east]), eastward),
    blend(F64(lower[west]), F64(lower[east]), eastward),
    southward,
  )
}

// Returns the cells on each side of a position along one axis, and the second one's weight. Past
// the outer cells' middles, the ground stays level.
fn straddle(position: F64, cell_count: Int) -> (Int, Int, F64) {
  before = (position - 0.5).floor()
  along = ((position - before - 1.0) / slope_width + 0.5).clamp(0.0, 1.0)
  last = cell_count - 1
  eased = along * along * (3.0 - 2.0 * along)
  (before.to_int_clamped(0, last), (before + 1.0).to_int_clamped(0, last), eased)
}

fn tint(fraction: F64) -> Colour {
  position = fraction * F64(tints.size - 1)
  index = position.floor().to_int_clamped(0, tints.size - 2)
  mix(tints[index], tints[index + 1], position - F64(index))
}

// x and y are in pixels from the corner of the marked cell.
fn with_marker(ground: Colour, x: Int, y: Int, scale: Int) -> Colour {
  middle = F64(scale - 1) / 2.0
  distance = ((F64(x) - middle).powi(2) + (F64(y) - middle).powi(2)).sqrt()
  radius = max(F64(scale) * 0.12, 1.5)
  rimmed = mix(ground, marker_rim_colour, (radius * 1.25 - distance + 0.5).clamp(0.0, 1.0))
  mix(rimmed, marker_colour, (radius - distance + 0.5).clamp(0.0, 1.0))
}

fn blend(from: F64, to: F64, weight: F64) -> F64 { from + (to - from) * weight }

fn mix(from: Colour, to: Colour, weight: F64) -> Colour { from + (to - from).scale(weight) }
