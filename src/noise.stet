// Generates terrains from seeded noise. The same source always gives the same terrain.
import json { Json }
import system
import extra/perlin
import ./terrain { Cell, Millimetres, Side, Terrain, max_cells, max_elevation, max_side }

// The distance between hilltops in the first octave, in cells. Each further octave halves it.
// Saved steps only replay while this and `elevation` stay as they are.
const hill_spacing = 32.0

pub type Octaves = Int where 1 <= it <= 32

// A rectangle of a seed's endless landscape, whose north-west cell is (x, y).
pub data Window is Json { x: Size = 0, y: Size = 0, width: Side, height: Side }
  where x + width <= max_side and y + height <= max_side, "is too far out"

pub spec fn Window.covers(self, x: Int, y: Int) -> Bool {
  @x <= x < @x + @width and @y <= y < @y + @height
}

pub fn Window.contains(self, inner: Window) -> Bool {
  @x <= inner.x
    and inner.x + inner.width <= @x + @width
    and @y <= inner.y
    and inner.y + inner.height <= @y + @height
}

pub data Source is Json { seed: u64, octaves: Octaves, window: Window }

pub fn Source.fits(self) -> Bool { @window.width * @window.height <= max_cells }

pub data TooLarge { width: Side, height: Side }

pub TooLarge is Shown {
  fn text(self) -> LogLine {
    limit = system.unquoted_line(max_cells.with_commas())
    "{@width} x {@height} cells is too large: a terrain may have at most {limit}"
  }
}

// The limit isn't a `where` on Source, so that a file that's over it can be read, and its size
// shown.
pub fn Source.check_size(self) {
  claim fails == (@window.width * @window.height > 25_000_000)

  if not @fits() {
    fail TooLarge { width: @window.width, height: @window.height }
  }
}

pub fn Source.generate(self) -> Terrain {
  proved require @fits()
  claim result.width == @window.width and result.height == @window.height

  noise = perlin.Noise { grid_spacing: hill_spacing, seed: @seed, octaves: @octaves }
  Terrain.filled_by(@window.width, @window.height, cell => {
    elevation(noise, Cell { x: @window.x + cell.x, y: @window.y + cell.y })
  })
}

// Claims call this in place of `generate`, for two reasons. They have to make sense for every
// source, and `generate` can't be given one that's too large. And the prover can't show that
// `generate` always returns, since the noise's range is only checked as it runs. It can still
// reason about an optional, because wherever that has a value, the call must have returned. That
// only works for ordinary code, so this mustn't become a `spec fn`.
pub fn Source.generate_if_fits(self) -> Terrain? {
  if @fits() { @generate() } else { none }
}

// The property holds on this source's terrain, before any flattening.
pub spec fn holds_on(source: Source, holds: readonly fn(Terrain) -> Bool) -> Bool {
  source.generate_if_fits() is some(terrain) and holds(terrain)
}

// Samples the middle of the cell.
fn elevation(noise: perlin.Noise, cell: Cell) -> Millimetres {
  fraction = (noise.sample(F64(cell.x) + 0.5, F64(cell.y) + 0.5) + 1.0) / 2.0
  (fraction * F64(max_elevation)).round().to_int(0, max_elevation)
    else panic("noise is from -1 to 1")
}
