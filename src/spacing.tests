fn box(left: Int, bottom: Int, right: Int, top: Int) -> Room { Room { left, bottom, right, top } }

fn spaced(rooms: [Room], x: Int, y: Int, gap: Gap) -> List<(Int, Int)> {
  shifts(rooms, Direction { x, y }, gap).map(shift => (shift.x, shift.y))
}

test "each room of a stack goes one gap further than the next" {
  stack = [box(0, 2, 4, 3), box(0, 1, 4, 2), box(0, 0, 4, 1)]
  expect spaced(stack, 0, 7, 2) == [(0, 4), (0, 2), (0, 0)]
  expect spaced(stack.reversed(), 0, -1, 2) == [(0, -4), (0, -2), (0, 0)]
  expect spaced(stack, 0, 1, 0) == [(0, 0), (0, 0), (0, 0)]
}

test "a room passes another that's less than the gap to one side of its path" {
  rooms = [box(0, 0, 1, 1), box(3, 5, 4, 6)]
  expect spaced(rooms, 0, 1, 2) == [(0, 0), (0, 0)]
  expect spaced(rooms, 0, 1, 3) == [(0, 9), (0, 0)]
}

test "a room whose corner is heading straight for another's passes that room" {
  expect spaced([box(0, 0, 1, 1), box(5, 5, 6, 6)], 1, 1, 0) == [(6, 6), (0, 0)]
}

test "a room whose corner would only brush another's stays where it is" {
  expect spaced([box(0, 0, 1, 1), box(5, 3, 6, 4)], 1, 1, 0) == [(0, 0), (0, 0)]
  expect spaced([box(0, 0, 1, 1), box(3, 5, 4, 6)], 1, 1, 0) == [(0, 0), (0, 0)]
}

test "a room passes another that it would only meet between two steps" {
  expect spaced([box(0, 0, 1, 1), box(4, 5, 5, 6)], 9, 10, 0) == [(9, 10), (0, 0)]
}

test "no shift is longer than from one limit to the other" {
  most = max_coordinate
  rooms = [box(-most, 0, 0, 1), box(0, 0, most, 1)]
  expect spaced(rooms, 1, 0, 0) == [(2 * most, 0), (0, 0)]
  expect spaced(rooms, 1, 0, 1) fails DiagramTooLarge {}
}
