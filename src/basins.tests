import ./cut { can_cut, cut_out }
import ./flatten { flattened }
import ./helpers { Patch, has_original_floors, sketch }

fn cut_adds_basin(picture: Str, cut: Cut) -> Bool {
  adds_basin(sketch(picture), [cut], cut_out(sketch(picture), cut))
}

test "a cut that takes away an outlet adds a basin" {
  expect cut_adds_basin("399/929/991", :row(1))
  expect not cut_adds_basin("399/929/991", :row(0))
}

test "a cut that takes a floor, or part of one, may not leave another in its place" {
  expect cut_adds_basin("321", :column(2)) and not cut_adds_basin("321", :column(1))
  expect cut_adds_basin("9119", :column(1))
}

test "a basin may go altogether" { expect not cut_adds_basin("1929", :column(2)) }

test "a floor that flattening has widened may be cut back, but not split" {
  original = sketch("199/239/499")
  expect not adds_basin(original, [:row(2)], sketch("199/119"))
  expect adds_basin(sketch("123/994/765"), [:column(2)], sketch("11/99/11"))
}

test "it agrees with a plain search for floors, after any cuts and flattenings" (
  patch: Patch,
  moves: List<(u8, Direction?)>,
) {
  original = patch.terrain()
  var terrain = original, cuts = List<Cut>()
  for (number, toward) in moves {
    index = Int(number)
    cell = terrain.cells()[index % terrain.cells().size]
    cut = if index < 128 { Cut.row(cell.y) } else { Cut.column(cell.x) }
    if toward is some(way) and can_flatten(terrain, cell, way) {
      terrain = flattened(terrain, cell, way)
    } else if can_cut(terrain, cut) {
      terrain = cut_out(terrain, cut)
      cuts.push(cut)
    }

    expect adds_basin(original, cuts, terrain) == not has_original_floors(original, cuts, terrain)
  }
}
