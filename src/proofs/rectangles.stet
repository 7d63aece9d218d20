// A check on the definition of an inside, for a shape whose inside is beyond doubt.

part of insides

// A rectangle's inside is just what's strictly between its sides.
pub proof fn a_rectangle_has_its_usual_inside(
  polygon: Polygon,
  low: Point,
  high: Point,
  spot: Spot,
) {
  spec (low_right, high_left) = (Point { x: high.x, y: low.y }, Point { x: low.x, y: high.y })

  require low.x < high.x, low.y < high.y, spot.scale > 0
  require polygon.outline == [low, low_right, high, high_left], polygon.holes.is_empty()

  claim is_inside(polygon, spot)
    == (low.x * spot.scale < spot.x < high.x * spot.scale
      and low.y * spot.scale < spot.y < high.y * spot.scale)

  ring = polygon.outline
  prove count_sides(ring, :behind, spot, geometry.up)
      == Int(place(low, low_right, spot, geometry.up) == :behind)
        + Int(place(low_right, high, spot, geometry.up) == :behind)
        + Int(place(high, high_left, spot, geometry.up) == :behind)
        + Int(place(high_left, low, spot, geometry.up) == :behind) by {
    prove range_list(0, ring.size) == [0, 1, 2, 3]
  }

  prove is_on_ring(ring, spot)
      == (is_on_side(low, low_right, spot)
        or is_on_side(low_right, high, spot)
        or is_on_side(high, high_left, spot)
        or is_on_side(high_left, low, spot)) by {
    prove next_corner(ring, 0) == low_right
      and next_corner(ring, 1) == high
      and next_corner(ring, 2) == high_left
      and next_corner(ring, 3) == low
  }

  prove low.x * spot.scale < high.x * spot.scale and low.y * spot.scale < high.y * spot.scale
  level_side(low, low_right, spot)
  level_side(high, high_left, spot)
  upright_side(low_right, high, spot)
  upright_side(high_left, low, spot)
}

spec fn is_between(a: Int, middle: Int, b: Int) -> Bool { min(a, b) <= middle <= max(a, b) }

proof fn level_side(a: Point, b: Point, spot: Spot) {
  require a.y == b.y, a.x != b.x, spot.scale > 0

  spec (to_a, to_b) = (spot.offset_to(a), spot.offset_to(b))
  claim is_on_side(a, b, spot) == (to_a.y == 0 and is_between(to_a.x, 0, to_b.x))
  claim (place(a, b, spot, geometry.up) == :behind)
    == (to_a.y < 0 and (to_a.x <= 0) != (to_b.x <= 0))
}

proof fn upright_side(a: Point, b: Point, spot: Spot) {
  require a.x == b.x, a.y != b.y, spot.scale > 0

  spec (to_a, to_b) = (spot.offset_to(a), spot.offset_to(b))
  claim is_on_side(a, b, spot) == (to_a.x == 0 and is_between(to_a.y, 0, to_b.y))
  claim place(a, b, spot, geometry.up) == :aside
}
