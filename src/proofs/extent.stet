// How far a piece's inside reaches, and that it doesn't depend on how a point is written.

part of insides

// A point inside a piece has a corner strictly to its right, whichever way we look.
pub proof fn a_corner_is_beyond(polygon: Polygon, spot: Spot, direction: Direction) {
  require is_inside(polygon, spot)
  claim spot.scale > 0
  claim any corner in polygon.outline { not is_left(corner, spot, direction) }

  is_surrounded(polygon.outline, spot, direction)
}

pub spec fn Spot.rescaled(self, factor: Int) -> Spot {
  Spot { x: @x * factor, y: @y * factor, scale: @scale * factor }
}

pub proof fn rescaling_keeps_inside(polygon: Polygon, spot: Spot, factor: Int) {
  require factor > 0, is_inside(polygon, spot)
  claim is_inside(polygon, spot.rescaled(factor))

  shifting_stays_inside(polygon, spot, factor, 0, geometry.up)
}
