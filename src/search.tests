import ./helpers { source }

test "a property that always holds has no counterexample" {
  expect by_property(source(1), 20, _ => true) is none
}

test "seeds are tried in order, as many as were asked for" {
  bad = source(2).generate()
  expect by_property(source(0), 2, terrain => terrain != bad) is none
  expect by_property(source(0), 3, terrain => terrain != bad)?.start == source(2)
  expect by_property(source(u64.max_value()), 4, terrain => terrain != bad)?.start == source(2)
}
