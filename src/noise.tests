type Small = Int where 1 <= it <= 9

fn generate(seed: u64, octaves: Octaves, window: Window) -> Terrain {
  Source { seed, octaves, window }.generate()
}

// If this changes, steps that people have saved no longer replay.
test "a seed's terrain stays the same" {
  expect generate(1, 5, Window { width: 3, height: 2 }).grid_text()
    == "1735 2117 2418\n2010 1833 2152\n"
}

fn sample_grid(seed: u64, octaves: Octaves, x: Size, y: Size) -> Text {
  generate(seed, octaves, Window { x, y, width: 3, height: 2 }).grid_text()
}

// The same goes for large seeds, many octaves and distant windows.
test sample_grid {
  18446744073709551615, 12, 0, 0   => "2174 2734 3310\n2748 3161 3972\n"
  4294967297, 32, 9999997, 9999998 => "5496 5627 5840\n6417 6625 7021\n"
  0, 1, 1000, 70                   => "4116 4633 5244\n4473 4973 5561\n"
}

// Each octave has half the weight of the one before, so a coarser one would move the ground
// further.
test "the octave that's dropped is the finest" (seed: u64, count: Small) {
  window = Window { width: 6, height: 6 }
  (fewer, more) = (generate(seed, count, window), generate(seed, count + 1, window))
  limit = 10_000 / ((2 << count) - 1) + 1
  expect more.cells().all(cell => (more.at(cell) - fewer.at(cell)).abs() <= limit)
}

test "the seed and the octave count both matter" {
  window = Window { width: 4, height: 4 }
  expect generate(1, 3, window) != generate(2, 3, window)
  expect generate(1, 3, window) != generate(1, 2, window)
}

test "a window shows the same ground as a larger one" (
  seed: u64,
  octaves: Octaves,
  x: Small,
  y: Small,
  width: Small,
  height: Small,
) {
  whole = generate(seed, octaves, Window { width: 18, height: 18 })
  part = generate(seed, octaves, Window { x, y, width, height })
  for cell in part.cells() {
    expect part.at(cell) == whole.at(Cell { x: x + cell.x, y: y + cell.y })
  }
}

test "25,000,000 cells are allowed in any shape, and one more row or column isn't" {
  (width, height) = each((5000, 5000), (4, 6_250_000), (6_250_000, 4))
  window = Window { x: 7, y: 7, width, height }
  Source { seed: 1, octaves: 1, window }.check_size()
  for larger in [Window { ..window, width: width + 1 }, Window { ..window, height: height + 1 }] {
    expect Source { seed: 1, octaves: 1, window: larger }.check_size() fails TooLarge { .. }
  }
}

test "the furthest cell has a height at the finest octave" (seed: u64) {
  corner = Window { x: 9_999_999, y: 9_999_999, width: 1, height: 1 }
  expect generate(seed, 32, corner).cells().size == 1
}
