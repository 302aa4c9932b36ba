fn two_between(lower: Position, upper: Position?) -> List<Position> {
  between(lower, upper, 2) else []
}

expect two_between([], none) == [[1], [2]]
expect two_between([12, 5], none) == [[13], [14]]
expect two_between([], [1]) == [[-1], [0]]
expect two_between([12], [13]) == [[12, 1], [12, 2]]
expect two_between([12], [12, 1]) == [[12, -1], [12, 0]]
expect two_between([12, 5, 3], [13]) == [[12, 6], [12, 7]]

test "the numbers can run out at either end" {
  top: Number = spelling.max_number
  bottom: Number = spelling.min_number
  expect two_between([top - 2], none) == [[top - 1], [top]]
  expect two_between([top - 1], none).is_empty()
  expect two_between([], [bottom + 2]) == [[bottom], [bottom + 1]]
  expect two_between([], [bottom + 1]).is_empty()
}
