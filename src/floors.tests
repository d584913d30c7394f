import ./cut { can_cut, cut_out }
import ./flatten { can_flatten, flattened }
import ./helpers { Patch, sketch }
import ./plain

fn adds_basin_to(picture: Str, cut: Cut) -> Bool {
  cut_adds_basin(sketch(picture), cut, cut_out(sketch(picture), cut))
}

test "a cut that takes away an outlet adds a basin" {
  expect adds_basin_to("399/929/991", :row(1))
  expect not adds_basin_to("399/929/991", :row(0))
}

test "a cut that takes a whole floor may not leave another in its place" {
  expect adds_basin_to("321", :column(2)) and not adds_basin_to("321", :column(1))
  expect adds_basin_to("9129", :column(1))
}

test "a floor may be trimmed at either end or in the middle, even to one cell" {
  expect not adds_basin_to("91119", :column(each(1, 2, 3)))
  expect not adds_basin_to("9/1/1/9", :row(each(1, 2)))
}

test "two basins may become one" { expect not adds_basin_to("191", :column(1)) }

test "a basin may go altogether" { expect not adds_basin_to("1929", :column(2)) }

test "a floor may not be split" {
  expect adds_basin_to("111/991/111", :column(2))
  expect not adds_basin_to("111/991/111", :column(0))
}

test "a floor may not be split, even if another basin goes" {
  expect adds_basin_to("111/991/111/999/990", :column(2))
}

test "it agrees with a plain search for floors, after any cuts and flattenings" (
  patch: Patch,
  moves: List<(u8, Direction?)>,
) {
  var terrain = patch.terrain()
  for (number, toward) in moves {
    index = Int(number)
    cell = terrain.cells()[index % terrain.cells().size]
    cut = if index < 128 { Cut.row(cell.y) } else { Cut.column(cell.x) }
    if toward is some(way) and can_flatten(terrain, cell, way) {
      terrain = flattened(terrain, cell, way)
    } else if can_cut(terrain, cut) {
      after = cut_out(terrain, cut)
      is_refused = cut_adds_basin(terrain, cut, after)
      expect is_refused == not plain.cut_adds_no_basin(terrain, cut, after)
      expect is_refused or plain.floors(after).size <= plain.floors(terrain).size
      terrain = after
    }
  }
}
