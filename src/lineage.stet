// The rules in basins.stet are about one step at a time, and this shows what they add up to. It
// follows each basin of a shrunk terrain back to the one that flattening started from. Only claims
// use it.
import ./basins {
  Floor, cut_adds_no_basin, flattening_adds_no_basin, flattening_adds_no_minimum,
  flattening_rule_carries_over, is_alike, is_basin, is_floor, is_left_within, is_within, overlap,
  touches,
}
import ./cut { place_after }
import ./noise { Source }
import ./steps { Step, Trail, each_cut_adds_no_basin, outcome }
import ./terrain { Cell, Terrain }

part proofs/lineage

// The step leaves some of `earlier`, and all that it leaves is part of `basin`.
spec fn turns_into(earlier: Floor, step: Step, basin: Floor) -> Bool {
  if step.cut() is some(cut) {
    is_left_within(earlier, cut, basin)
  } else {
    is_within(earlier, basin)
  }
}

// A basin as it was in the original, and then as it stood after each flattening or cut.
spec data Lineage { earlier: List<Floor>, latest: Floor }

spec fn Lineage.first(self) -> Floor { @earlier.first() else @latest }

// The same lineage, a step earlier.
spec fn Lineage.previous(self) -> Lineage? {
  latest = try @earlier.last()
  Lineage { earlier: @earlier[..@earlier.size - 1], latest }
}

spec fn is_lineage(start: Source, steps: [Step], lineage: Lineage) -> Bool {
  specimen = outcome(start, steps) else return false
  if not is_basin(specimen.terrain, lineage.latest) { return false }
  if not specimen.is_edited { return lineage.earlier.is_empty() }
  steps.last() is some(last)
    and lineage.previous() is some(previous)
    and is_lineage(start, steps[..steps.size - 1], previous)
    and turns_into(previous.latest, last, lineage.latest)
}

pub proof fn each_basin_goes_back(trail: Trail, basin: Floor) {
  require is_basin(trail.specimen.terrain, basin)
  claim trail.specimen.source.generate_if_fits() is some(original) and any lineage: Lineage {
    is_lineage(trail.start, trail.steps, lineage)
      and lineage.latest == basin
      and is_basin(original, lineage.first())
  }

  has_a_lineage(trail.start, trail.steps, basin)
}

pub proof fn no_two_basins_go_back_to_one(start: Source, steps: [Step], a: Lineage, b: Lineage) {
  require is_lineage(start, steps, a) and is_lineage(start, steps, b)
  claim if overlap(a.first(), b.first()) { overlap(a.latest, b.latest) }

  if steps.last() is some(last)
      and a.previous() is some(previous_a)
      and b.previous() is some(previous_b)
      and outcome(start, steps[..steps.size - 1]) is some(before) {
    no_two_basins_go_back_to_one(start, steps[..steps.size - 1], previous_a, previous_b)
    if overlap(previous_a.latest, previous_b.latest) {
      stays_in_one_piece(
        before.terrain, last, previous_a.latest, previous_b.latest, a.latest, b.latest,
      )
    }
  }
}

// The terrain that the steps end with has no local minimum or basin that was lacking before any
// one of the flattenings since their last cut.
pub proof fn flattenings_in_a_row_add_no_basin(start: Source, steps: [Step], count: Size) {
  require count < steps.size and steps[count] is :flatten(_)
  require every later in count..steps.size { steps[later].cut() is none }
  claim if outcome(start, steps) is some(last) {
    last.is_edited
      and outcome(start, steps[..count]) is some(original)
      and flattening_adds_no_minimum(original.terrain, last.terrain)
      and flattening_adds_no_basin(original.terrain, last.terrain)
  }

  if count < steps.size - 1 {
    earlier = steps[..steps.size - 1]
    flattenings_in_a_row_add_no_basin(start, earlier, count)
    if outcome(start, steps[..count]) is some(original)
        and outcome(start, earlier) is some(previous)
        and outcome(start, steps) is some(last) {
      flattening_rule_carries_over(original.terrain, previous.terrain, last.terrain)
    }
  }
}
