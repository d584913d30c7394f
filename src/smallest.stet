// What it means for a counterexample to be as small as the shrinker can make it. Only claims use
// this.
import ./basins { cut_adds_no_basin }
import ./noise { Source, Window, holds_on }
import ./steps { Flattening, Specimen, Step, is_allowed }
import ./terrain { Cell, Direction, Terrain }

// The failure is lost with any smaller number of octaves.
pub spec fn needs_its_octaves(source: Source, holds: readonly fn(Terrain) -> Bool) -> Bool {
  every octaves in 1..source.octaves { holds_on(Source { ..source, octaves }, holds) }
}

// `inner` is `outer` without a strip of any number of rows or columns along one side.
pub spec fn is_one_strip_less(inner: Window, outer: Window) -> Bool {
  keeps_west = inner.x == outer.x
  keeps_east = inner.x + inner.width == outer.x + outer.width
  keeps_north = inner.y == outer.y
  keeps_south = inner.y + inner.height == outer.y + outer.height
  outer.contains(inner)
    and ((keeps_north and keeps_south and keeps_west != keeps_east)
      or (keeps_west and keeps_east and keeps_north != keeps_south))
}

// The failure is lost if the window is narrowed by any strip, on any one side.
pub spec fn needs_its_window(source: Source, holds: readonly fn(Terrain) -> Bool) -> Bool {
  every window: Window {
    if is_one_strip_less(window, source.window) { holds_on(Source { ..source, window }, holds) }
  }
}

// The failure is lost by this step, unless the step isn't allowed, or is a cut that adds a basin.
pub spec fn is_lost_by(
  step: Step,
  specimen: Specimen,
  holds: readonly fn(Terrain) -> Bool,
) -> Bool {
  if is_allowed(step, specimen) {
    specimen.after(step) is some(next)
      and (holds(next.terrain)
        or (step.cut() is some(cut) and not cut_adds_no_basin(specimen.terrain, cut, next.terrain)))
  }
}

// The failure is lost if this cell is lowered to any neighbour's height.
pub spec fn needs_its_height(
  cell: Cell,
  specimen: Specimen,
  holds: readonly fn(Terrain) -> Bool,
) -> Bool {
  every toward: Direction {
    is_lost_by(:flatten(Flattening { cell, toward }), specimen, holds)
  }
}

// No one row or column can be cut out.
pub spec fn needs_its_rows_and_columns(
  specimen: Specimen,
  holds: readonly fn(Terrain) -> Bool,
) -> Bool {
  every index: Int {
    is_lost_by(:cut_row(index), specimen, holds) and is_lost_by(:cut_column(index), specimen, holds)
  }
}

// Octaves and the window are judged on the terrain that flattening started from.
pub spec fn is_smallest(specimen: Specimen, holds: readonly fn(Terrain) -> Bool) -> Bool {
  needs_its_octaves(specimen.source, holds)
    and needs_its_window(specimen.source, holds)
    and needs_its_rows_and_columns(specimen, holds)
    and every cell: Cell { needs_its_height(cell, specimen, holds) }
}
