test "what's in the way leaves first" {
  expect parts([10, 11, 12], [[2], [], [1]]) == [[11], [12], [10]]
}

test "pieces that block each other in a ring leave together" {
  expect parts([10, 11, 12, 13], [[1], [2], [3], [1]]) == [[11, 12, 13], [10]]
  expect parts([10, 11, 12], [[1], [2], [0]]) == [[10, 11, 12]]
}

test "the checks refuse a wrong order, and a graph that only leads one way" {
  expect is_clear([1, 0], [[1], []]) and not is_clear([0, 1], [[1], []])
  expect is_strongly_connected([[1], [2], [0]])
  expect not is_strongly_connected([[1], [2], [1]]) and not is_strongly_connected([[], [0]])
}
