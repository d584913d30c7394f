// Lemmas for following basins back.
part of lineage

spec fn leads_to(start: Source, steps: [Step], lineage: Lineage, basin: Floor) -> Bool {
  is_lineage(start, steps, lineage)
    and lineage.latest == basin
    and outcome(start, steps) is some(specimen)
    and specimen.source.generate_if_fits() is some(original)
    and is_basin(original, lineage.first())
}

proof fn has_a_lineage(start: Source, steps: [Step], basin: Floor) {
  require each_cut_adds_no_basin(start, steps)
  require outcome(start, steps) is some(specimen) and is_basin(specimen.terrain, basin)
  claim any lineage: Lineage { leads_to(start, steps, lineage, basin) }

  if outcome(start, steps) is some(specimen) {
    if not specimen.is_edited {
      prove leads_to(start, steps, Lineage { earlier: [], latest: basin }, basin)
    } else if steps.last() is some(last)
        and outcome(start, steps[..steps.size - 1]) is some(before) {
      earlier_steps = steps[..steps.size - 1]
      comes_from_a_basin(before.terrain, last, specimen.terrain, basin)
      prove every earlier: Floor {
        if is_basin(before.terrain, earlier) and turns_into(earlier, last, basin) {
          any lineage: Lineage { leads_to(start, steps, lineage, basin) }
        }
      } by {
        has_a_lineage(start, earlier_steps, earlier)
        prove every previous: Lineage {
          if leads_to(start, earlier_steps, previous, earlier) {
            any lineage: Lineage { leads_to(start, steps, lineage, basin) }
          }
        } by {
          lineage_grows(start, steps, previous, basin)
        }
      }
    }
  }
}

proof fn lineage_grows(start: Source, steps: [Step], previous: Lineage, basin: Floor) {
  require steps.last() is some(last) and turns_into(previous.latest, last, basin)
  require leads_to(start, steps[..steps.size - 1], previous, previous.latest)
  require outcome(start, steps) is some(specimen)
    and specimen.is_edited
    and is_basin(specimen.terrain, basin)
  claim any lineage: Lineage { leads_to(start, steps, lineage, basin) }

  longer = Lineage { earlier: previous.earlier + [previous.latest], latest: basin }
  prove longer.previous() == previous and longer.first() == previous.first()
  prove leads_to(start, steps, longer, basin)
}

proof fn comes_from_a_basin(before: Terrain, step: Step, after: Terrain, basin: Floor) {
  require is_floor(after, basin)
  require if step.cut() is some(cut) {
    cut_adds_no_basin(before, cut, after)
  } else {
    flattening_adds_no_basin(before, after)
  }

  claim any earlier: Floor {
    is_basin(before, earlier) and turns_into(earlier, step, basin)
  }

  prove every floor: Floor {
    every cell in floor.cells {
      if is_floor(before, floor)
          and turns_into(floor, step, basin)
          and (step.cut() is not some(cut) or place_after(cut, cell) is not none) {
        any earlier: Floor {
          is_basin(before, earlier) and turns_into(earlier, step, basin)
        }
      }
    }
  } by {
    is_on_a_basin(before, floor, cell)
  }
}

proof fn is_on_a_basin(terrain: Terrain, floor: Floor, cell: Cell) {
  require is_floor(terrain, floor) and floor.cells.has(cell)
  claim any basin: Floor {
    is_basin(terrain, basin) and basin.cells.has(cell) and is_within(basin, floor)
  }

  piece = Floor { ..floor, cells: floor.cells.filter(other => is_alike(terrain, other, cell)) }
  prove piece.cells.has(cell)
  prove every met in piece.cells {
    every other: Cell {
      if floor.cells.has(other) and touches(met, other) { piece.cells.has(other) }
    }
  } by {
    neighbours_are_alike(terrain, floor, met, other)
  }

  prove is_floor(terrain, piece)
  prove is_basin(terrain, piece) and is_within(piece, floor)
}

proof fn neighbours_are_alike(terrain: Terrain, floor: Floor, cell: Cell, other: Cell) {
  require is_floor(terrain, floor) and floor.cells.has(cell) and floor.cells.has(other)
  require touches(cell, other)
  claim is_alike(terrain, other, cell)
}

proof fn stays_in_one_piece(
  terrain: Terrain,
  step: Step,
  earlier_a: Floor,
  earlier_b: Floor,
  a: Floor,
  b: Floor,
) {
  require is_basin(terrain, earlier_a) and is_basin(terrain, earlier_b)
  require overlap(earlier_a, earlier_b)
  require turns_into(earlier_a, step, a) and turns_into(earlier_b, step, b)
  claim overlap(a, b)

  // They share a cell, so they have the same ones, and any that the step leaves is in both a and b.
  prove is_within(earlier_a, earlier_b)
}
