// How far a piece's inside reaches, and that it doesn't depend on how a point is written.

part of insides

// A point inside a piece has a corner strictly to its right, whichever way we look.
pub proof fn a_corner_is_beyond(polygon: Polygon, spot: Spot, direction: Direction) {
  require is_inside(polygon, spot)
  claim spot.scale > 0
  claim any corner in polygon.outline { not is_left(corner, spot, direction) }

  is_surrounded(polygon.outline, spot, direction)
}

pub spec fn Spot.rescaled(self, factor: Int) -> Spot {
  Spot { x: @x * factor, y: @y * factor, scale: @scale * factor }
}

pub proof fn rescaling_keeps_inside(polygon: Polygon, spot: Spot, factor: Int) {
  require factor > 0, is_inside(polygon, spot)
  claim is_inside(polygon, spot.rescaled(factor))

  rescaling_keeps_ring(polygon.outline, spot, factor)
  prove every hole in polygon.holes {
    not is_on_ring(hole, spot.rescaled(factor)) and not encloses(hole, spot.rescaled(factor))
  } by {
    rescaling_keeps_ring(hole, spot, factor)
  }
}

proof fn rescaling_keeps_ring(ring: [Point], spot: Spot, factor: Int) {
  require factor > 0

  spec same = spot.rescaled(factor)
  claim is_on_ring(ring, same) == is_on_ring(ring, spot)
  claim encloses(ring, same) == encloses(ring, spot)

  prove every at in 0..ring.size {
    (a, b) = (ring[at], next_corner(ring, at))
    is_on_side(a, b, same) == is_on_side(a, b, spot)
      and place(a, b, same, geometry.up) == place(a, b, spot, geometry.up)
  } by {
    rescaling_keeps_side(ring[at], next_corner(ring, at), spot, factor)
  }
}

proof fn rescaling_keeps_side(a: Point, b: Point, spot: Spot, factor: Int) {
  require factor > 0

  spec same = spot.rescaled(factor)
  claim is_on_side(a, b, same) == is_on_side(a, b, spot)
  claim place(a, b, same, geometry.up) == place(a, b, spot, geometry.up)

  product = dot(spot.offset_to(a), spot.offset_to(b))
  prove turn(a, b, same) == factor * turn(a, b, spot)
  prove dot(same.offset_to(a), same.offset_to(b)) == factor * factor * product
  prove is_left(a, same, geometry.up) == is_left(a, spot, geometry.up)
  prove is_left(b, same, geometry.up) == is_left(b, spot, geometry.up)
}
