import ./helpers { sketch }

test "the rest close up and keep their heights" {
  (cut, rest) = each(
    (Cut.row(0), "456/789"),
    (Cut.row(1), "123/789"),
    (Cut.row(2), "123/456"),
    (Cut.column(0), "23/56/89"),
    (Cut.column(1), "13/46/79"),
    (Cut.column(2), "12/45/78"),
  )
  expect cut_out(sketch("123/456/789"), cut) == sketch(rest)
}

test "a cut has to be inside the grid" {
  indexes = [Int.min_value(), -1, 0, 1, 2, 3, Int.max_value()]
  expect indexes.filter(y => can_cut(sketch("123/456"), :row(y))) == [0, 1]
  expect indexes.filter(x => can_cut(sketch("123/456"), :column(x))) == [0, 1, 2]
}

test "a cut has to leave some cells" {
  expect not can_cut(sketch("12"), :row(0)) and can_cut(sketch("12"), :column(0))
  expect not can_cut(sketch("1/2"), :column(0)) and can_cut(sketch("1/2"), :row(0))
}
