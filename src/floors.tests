import ./cut { can_cut, cut_out }
import ./flatten { can_flatten, flattened }
import ./helpers { Patch, has_earlier_floors, plain_floors, sketch }

fn cut_adds_basin(picture: Str, cut: Cut) -> Bool {
  adds_basin(sketch(picture), cut, cut_out(sketch(picture), cut))
}

test "a cut that takes away an outlet adds a basin" {
  expect cut_adds_basin("399/929/991", :row(1))
  expect not cut_adds_basin("399/929/991", :row(0))
}

test "a cut that takes a whole floor may not leave another in its place" {
  expect cut_adds_basin("321", :column(2)) and not cut_adds_basin("321", :column(1))
  expect cut_adds_basin("9129", :column(1))
}

test "a floor may be trimmed at either end or in the middle, even to one cell" {
  expect not cut_adds_basin("91119", :column(each(1, 2, 3)))
  expect not cut_adds_basin("9/1/1/9", :row(each(1, 2)))
}

test "two basins may become one" { expect not cut_adds_basin("191", :column(1)) }

test "a basin may go altogether" { expect not cut_adds_basin("1929", :column(2)) }

test "a floor may not be split" {
  expect cut_adds_basin("111/991/111", :column(2))
  expect not cut_adds_basin("111/991/111", :column(0))
}

test "a floor may not be split, even if another basin goes" {
  expect cut_adds_basin("111/991/111/999/990", :column(2))
}

test "it agrees with a plain search for floors, after any cuts and flattenings" (
  patch: Patch,
  moves: List<(u8, Direction?)>,
) {
  var terrain = patch.terrain()
  for (number, toward) in moves {
    index = Int(number)
    cell = terrain.cells()[index % terrain.cells().size]
    cut = if index < 128 { Cut.row(cell.y) } else { Cut.column(cell.x) }
    if toward is some(way) and can_flatten(terrain, cell, way) {
      terrain = flattened(terrain, cell, way)
    } else if can_cut(terrain, cut) {
      after = cut_out(terrain, cut)
      is_refused = adds_basin(terrain, cut, after)
      expect is_refused == not has_earlier_floors(terrain, cut, after)
      expect is_refused or plain_floors(after).size <= plain_floors(terrain).size
      terrain = after
    }
  }
}
