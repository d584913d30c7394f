const start = Source { seed: 1, octaves: 4, window: Window { x: 2, y: 2, width: 8, height: 6 } }
const inner = Window { x: 3, y: 4, width: 3, height: 2 }
const flatten_top = Step.flatten(Flattening { cell: Cell { x: 1, y: 0 }, toward: :west })

test "no steps give the seed's own terrain" { expect replay(start, []).terrain == start.generate() }

test "steps drop octaves, narrow the window and flatten a cell" {
  var expected = Source { seed: 1, octaves: 2, window: inner }.generate()
  expect replay(start, [:keep_octaves(2), :narrow(inner)]).terrain == expected

  expected.set(Cell { x: 1, y: 0 }, expected.at(Cell { x: 0, y: 0 }))
  expect replay(start, [:narrow(inner), :keep_octaves(2), flatten_top]).terrain == expected
}

test "octaves can't come back" {
  expect replay(start, [:keep_octaves(2), :keep_octaves(3)]) fails ForbiddenStep { number: 2 }
}

test "the window can't grow or slide" {
  window = each(
    Window { ..inner, width: 4 },
    Window { ..inner, height: 3 },
    Window { ..inner, x: 2 },
    Window { ..inner, x: 4 },
    Window { ..inner, y: 3 },
    Window { ..inner, y: 5 },
  )
  expect replay(start, [:narrow(inner), :narrow(window)]) fails ForbiddenStep { number: 2 }
}

test "the octaves and the window can't change after a flattening or a cut" {
  edited = each(flatten_top, Step.cut_row(5), Step.cut_column(7))
  step = each(Step.keep_octaves(1), Step.narrow(inner))
  expect replay(start, [edited, step]) fails ForbiddenStep { number: 2 }
}

test "a cell that's off the terrain can't be flattened" {
  step = Step.flatten(Flattening { cell: Cell { x: 8, y: 0 }, toward: :west })
  expect replay(start, [step]) fails ForbiddenStep { number: 1 }
}

test "a cut counts in the grid as it stands" {
  rows = start.generate().rows
  steps: List<Step> = [:cut_row(1), :cut_column(0), :cut_row(1), :cut_column(6)]
  expect replay(start, steps).terrain.rows == [0, 3, 4, 5].map(y => copy rows[y][1..7])
  expect replay(start, steps + [Step.cut_row(4)]) fails ForbiddenStep { number: 5 }
  expect replay(start, steps + [Step.cut_column(6)]) fails ForbiddenStep { number: 5 }
}
