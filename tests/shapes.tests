// Shapes that several tests use.

import ../src/geometry { Polygon }

pub fn block(x: Int, y: Int, width: Int = 2, height: Int = 2) -> Polygon {
  Polygon.of([(x, y), (x + width, y), (x + width, y + height), (x, y + height)])
}
