test "what's in the way leaves first" {
  expect parts([10, 11, 12], [[2], [], [1]]) == [[11], [12], [10]]
}

test "pieces that block each other in a ring leave together" {
  expect parts([10, 11, 12, 13], [[1], [2], [3], [1]]) == [[11, 12, 13], [10]]
  expect parts([10, 11, 12], [[1], [2], [0]]) == [[10, 11, 12]]
}

test "a base stays to the last, with all that it blocks, directly or through others" {
  expect parts([10, 11, 12], [[], [], []], base: 10) == [[11], [12], [10]]
  expect parts([10, 11, 12, 13], [[1], [2], [3], []], base: 12) == [[13], [10, 11, 12]]
  expect parts([10, 11, 12], [[1], [2], []], base: 12) == [[10, 11, 12]]
}

test "the parts that leave a base are the same as without it, and in the same order" {
  (group, obstacles): (List<Size>, List<List<Size>>) =
    ([10, 11, 12, 13, 14], [[1, 4], [], [3], [2], []])
  expect parts(group, obstacles) == [[11], [14], [10], [12, 13]]
  expect parts(group, obstacles, base: 11) == [[14], [12, 13], [10, 11]]
}

test "the checks on the turns refuse a wrong order, and a graph that only leads one way" {
  expect is_clear([1, 0], [[1], []]) and not is_clear([0, 1], [[1], []])
  expect is_strongly_connected([[1], [2], [0]])
  expect not is_strongly_connected([[1], [2], [1]]) and not is_strongly_connected([[], [0]])
}
