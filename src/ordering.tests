test "what's in the way leaves first" {
  expect parts([10, 11, 12], [[2], [], [1]]) == [[11], [12], [10]]
}

test "pieces that block each other in a ring leave together" {
  expect parts([10, 11, 12, 13], [[1], [2], [3], [1]]) == [[11, 12, 13], [10]]
  expect parts([10, 11, 12], [[1], [2], [0]]) == [[10, 11, 12]]
}
