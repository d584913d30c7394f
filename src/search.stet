// Tries one seed after another, until a terrain breaks a property or fails a checker. A claim that
// calls `holds` only covers callbacks that reach nothing outside, so it says nothing of a checker.
import ./checker { Checker, Failure, has_just_failed }
import ./noise { Source, holds_on }
import ./steps { Trail, fails_throughout }
import ./terrain { Terrain }

// `first`, with the seed that's `offset` further on. The seed after the largest is 0.
pub spec fn candidate(first: Source, offset: Int) -> Source {
  Source { ..first, seed: u64((first.seed + offset).floor_mod(1 << 64)) }
}

// The property holds on the terrains of `count` seeds in a row, starting with `first`.
pub spec fn holds_for_seeds(
  first: Source,
  count: Int,
  holds: readonly fn(Terrain) -> Bool,
) -> Bool {
  every offset in 0..count { holds_on(candidate(first, offset), holds) }
}

// `found` is the first of those seeds whose terrain breaks the property.
pub spec fn is_first_failure(
  found: Source,
  first: Source,
  count: Int,
  holds: readonly fn(Terrain) -> Bool,
) -> Bool {
  found.generate_if_fits() is some(terrain) and not holds(terrain) and any offset in 0..count {
    found == candidate(first, offset) and holds_for_seeds(first, offset, holds)
  }
}

// Tries `first` and then the seeds after it, and returns the first terrain that breaks the
// property, ready to be shrunk. Returns none if it holds for all of them.
pub fn by_property(first: Source, tries: Int, holds: readonly fn(Terrain) -> Bool) -> Trail? {
  proved require first.fits()
  claim if result is none { holds_for_seeds(first, tries, holds) }
  claim if result is some(trail) { is_first_failure(trail.start, first, tries, holds) }
  claim if result is some(trail) {
    fails_throughout(trail, holds) and not trail.specimen.is_edited
  }

  first_failure(first, tries, holds)
}

// Searches in the same way with a checker, and also returns the kind of the first failure.
pub fn by_check(first: Source, tries: Int, checker: Checker) -> (Trail, Failure)? {
  proved require first.fits()

  // The terrain has just failed, and none before it failed in another way.
  claim if succeeds and result is some((trail, failure)) {
    trail.steps.is_empty()
      and has_just_failed(trail.specimen.terrain, failure)
      and every Checker.check returned answer {
        answer.failure is none or answer.failure == failure
      }
  }

  claim if succeeds and result is none {
    every Checker.check returned answer { answer.failure is none }
  }

  var latest: Failure? = none
  trail = try first_failure(first, tries, terrain => {
    latest = checker.check(terrain).failure
    latest is none
  })

  (trail, latest else panic("the search stops at a failure"))
}

fn first_failure<E>(first: Source, tries: Int, holds: fn(Terrain) -> Bool fails E) -> Trail? {
  proved require first.fits()

  for offset in 0..tries {
    invariant holds_for_seeds(first, offset, holds)

    // The seed after the largest is 0.
    trail = Trail(Source { ..first, seed: first.seed +% u64(offset) })
    if not holds(trail.specimen.terrain) { return trail }
  }

  none
}
