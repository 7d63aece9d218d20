// Shapes that several tests use.

import ../src/geometry { Coordinate, Polygon }

pub fn block(x: Int, y: Int, width: Int = 2, height: Int = 2) -> Polygon {
  Polygon.of([(x, y), (x + width, y), (x + width, y + height), (x, y + height)])
}

// A square of side 6 with a hole that `block(x + 2, y + 2)` fills.
pub fn frame(x: Int, y: Int) -> Polygon {
  block(x, y, 6, 6).with_hole([(x + 2, y + 2), (x + 4, y + 2), (x + 4, y + 4), (x + 2, y + 4)])
}

// It's 6 wide and 4 high, with an opening at the top that `block(x + 2, y + 2)` fills.
pub fn cup(x: Int, y: Int) -> Polygon {
  corners = [(0, 0), (6, 0), (6, 4), (4, 4), (4, 2), (2, 2), (2, 4), (0, 4)]
  Polygon.of(corners.map(((dx, dy)) => (Coordinate(x + dx), Coordinate(y + dy))))
}
