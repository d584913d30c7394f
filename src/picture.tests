import ./helpers { Drawing, sketch }

// A square picture's header is 15 bytes long.
fn pixel(ppm: [u8], x: Int, y: Int) -> List<u8> {
  at = 15 + (y * 640 + x) * 3
  copy ppm[at..at + 3]
}

fn brightness(ppm: [u8], x: Int, y: Int) -> Int { pixel(ppm, x, y).sum(channel => Int(channel)) }

const hollow = "5555/5005/5005/5555"

test "the header gives the size, and three bytes follow for each pixel" {
  (columns, rows, width, height) = each((1, 1, 640, 640), (3, 4, 480, 640), (700, 2, 700, 2))
  ppm = shaded_ppm(Terrain.filled_by(columns, rows, cell => cell.x), Set())
  header = "P6\n{width} {height}\n255\n"
  expect ppm.starts_with(header) and ppm.size == header.size + width * height * 3
}

test "the lowest and the highest ground get the end tints" {
  ppm = shaded_ppm(sketch(hollow), Set())
  expect pixel(ppm, 240, 240) == [58, 122, 120] and pixel(ppm, 80, 80) == [216, 190, 146]
}

test "level ground has a tint too" {
  expect pixel(shaded_ppm(sketch("33/33"), Set()), 80, 80) == [151, 176, 112]
}

test "slopes that face north or west are lit, and the opposite ones are in shade" {
  ppm = shaded_ppm(sketch(hollow), Set())
  expect brightness(ppm, 478, 240) > brightness(ppm, 161, 240) + 100
  expect brightness(ppm, 240, 478) > brightness(ppm, 240, 161) + 100
}

test "only the marked cells get a dot" {
  ppm = shaded_ppm(sketch(hollow), Set.of([Cell { x: 2, y: 1 }]))
  expect pixel(ppm, 400, 240) == [226, 48, 44] and pixel(ppm, 240, 400) == [58, 122, 120]
}

test "the dots are on the marked cells at every scale, even where a cell is one pixel" {
  (columns, rows) = each((1, 1), (5, 3), (3, 80), (81, 4), (2, 200), (320, 3), (3, 321), (700, 2))
  terrain = Terrain.filled_by(columns, rows, cell => (cell.x * 3001 + cell.y * 7919) % 10_001)
  marked = terrain.cells().filter(cell => (cell.x + 3 * cell.y) % 7 == 0)
  drawing = Drawing.read(shaded_ppm(terrain, Set.of(marked)), terrain)
  expect drawing.dotted_cells() == marked
  expect marked.all(cell => drawing.middle(cell) == [226, 48, 44])
}

test "higher cells are paler, with north at the top and west on the left" {
  terrain = sketch("012/345")
  drawing = Drawing.read(shaded_ppm(terrain, Set()), terrain)
  shades = terrain.cells().map(cell => drawing.middle(cell).sum(channel => Int(channel)))
  expect shades.is_sorted() and Set.of(shades).size == 6
}
