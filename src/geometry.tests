type Corner = (Coordinate, Coordinate)

fn edge(a: Corner, b: Corner, direction: Direction = up) -> Edge {
  Edge.between(Point { x: a.0, y: a.1 }, Point { x: b.0, y: b.1 }, direction)
    else panic("the edge is parallel to the slide")
}

test "an edge that's parallel to the slide, or has no length, casts no shadow" {
  start = Point { x: 1, y: 1 }
  expect Edge.between(start, Point { x: 7, y: 5 }, Direction { x: -3, y: -2 }) is none
  expect Edge.between(start, start, up) is none
}

test "which edge is ahead depends on the direction" {
  expect edge((0, 5), (4, 5)).is_ahead_of(edge((6, 0), (3, 1)))
  expect not edge((6, 0), (3, 1)).is_ahead_of(edge((0, 5), (4, 5)))
  expect edge((6, 0), (3, 1), down).is_ahead_of(edge((0, 5), (4, 5), down))
}

test "an edge isn't ahead of one that it lies along, or whose shadow it only touches" {
  expect not edge((0, 0), (4, 2)).is_ahead_of(edge((2, 1), (8, 4)))
  expect not edge((2, 1), (8, 4)).is_ahead_of(edge((0, 0), (4, 2)))
  expect not edge((4, 9), (8, 9)).is_ahead_of(edge((0, 0), (4, 0)))
}

test "edges that meet at one end are told apart by the other" {
  expect edge((0, 0), (4, 1)).is_ahead_of(edge((0, 0), (9, 0)))
  expect edge((0, 1), (9, 0)).is_ahead_of(edge((5, 0), (9, 0)))
}

test "edges less than a unit apart are told apart at the largest coordinates" {
  far = max_coordinate
  direction = Direction { x: -far, y: far }
  diagonal = edge((-far, -far), (far, far), direction)
  tilted = edge((-far, -far), (far - 1, far), direction)
  expect tilted.is_ahead_of(diagonal) and not diagonal.is_ahead_of(tilted)
}
