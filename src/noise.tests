type Small = Int where 1 <= it <= 9

fn generate(seed: u64, octaves: Octaves, window: Window) -> Terrain {
  Source { seed, octaves, window }.generate()
}

// If this changes, steps that people have saved no longer replay.
test "a seed's terrain stays the same" {
  expect generate(1, 5, Window { width: 3, height: 2 }).grid_text()
    == "1735 2117 2418\n2010 1833 2152\n"
}

test "the seed and the octave count both matter" {
  window = Window { width: 4, height: 4 }
  expect generate(1, 3, window) != generate(2, 3, window)
  expect generate(1, 3, window) != generate(1, 2, window)
}

test "a window shows the same ground as a larger one" (
  seed: u64,
  octaves: Octaves,
  x: Small,
  y: Small,
  width: Small,
  height: Small,
) {
  whole = generate(seed, octaves, Window { width: 18, height: 18 })
  part = generate(seed, octaves, Window { x, y, width, height })
  for cell in part.cells() {
    expect part.at(cell) == whole.at(Cell { x: x + cell.x, y: y + cell.y })
  }
}

test "the furthest cell has a height at the finest octave" (seed: u64) {
  corner = Window { x: 9_999_999, y: 9_999_999, width: 1, height: 1 }
  expect generate(seed, 32, corner).cells().size == 1
}
