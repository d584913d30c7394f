// Lemmas for the claims on the shrinker.
part of shrink

proof fn fails_at_the_end(trail: Trail, holds: readonly fn(Terrain) -> Bool) {
  require fails_throughout(trail, holds)
  claim not holds(trail.specimen.terrain)
}

// Offering each lower height only once leaves none out.
proof fn dedup_keeps_each_height(terrain: Terrain, cell: Cell, ways: [Direction]) {
  require every way in ways { can_flatten(terrain, cell, way) }
  claim every way in ways {
    any kept in ways.deduped_by(toward => terrain.at(cell.neighbour(toward))) {
      is_as_low(terrain, cell, kept, way)
    }
  }

  if ways.size > 0 {
    dedup_keeps_each_height(terrain, cell, ways[..ways.size - 1])
  }
}
