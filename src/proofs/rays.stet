// Why the sides behind a point tell whether a ring encloses it, whichever way we look.

part of insides

pub proof fn any_direction_tells(ring: [Point], spot: Spot, direction: Direction) {
  require spot.scale > 0, not is_on_ring(ring, spot)
  claim encloses(ring, spot) == (count_sides(ring, :behind, spot, direction) % 2 == 1)

  if direction.x != 0 {
    two_directions_agree(ring, spot, direction, geometry.up)
  } else {
    two_directions_agree(ring, spot, direction, geometry.right)
    two_directions_agree(ring, spot, geometry.right, geometry.up)
  }
}

// Positive if the second direction is counterclockwise from the first.
spec fn spread(first: Direction, second: Direction) -> Int {
  first.x * second.y - first.y * second.x
}

// The two rays back from the point bound a wedge, which a ring leaves as often as it enters.
proof fn two_directions_agree(ring: [Point], spot: Spot, first: Direction, second: Direction) {
  require spot.scale > 0, not is_on_ring(ring, spot), spread(first, second) != 0
  claim count_sides(ring, :behind, spot, first) % 2 == count_sides(ring, :behind, spot, second) % 2

  if ring.size > 0 {
    if spread(first, second) > 0 {
      walk_past_wedge(ring, ring.size, spot, first, second)
    } else {
      walk_past_wedge(ring, ring.size, spot, second, first)
    }
  }
}

spec fn is_in_wedge(corner: Point, spot: Spot, first: Direction, second: Direction) -> Bool {
  opaque

  not is_left(corner, spot, first) and is_left(corner, spot, second)
}

// The same as `count_sides`, for a ring's first few sides.
pub spec fn count_first(
  ring: [Point],
  done: Int,
  wanted: Place,
  spot: Spot,
  direction: Direction,
) -> Int {
  require 0 <= done <= ring.size

  range_list(0, done).count(at => place(ring[at], next_corner(ring, at), spot, direction) == wanted)
}

proof fn walk_past_wedge(
  ring: [Point],
  done: Int,
  spot: Spot,
  first: Direction,
  second: Direction,
) {
  require spot.scale > 0, not is_on_ring(ring, spot), spread(first, second) > 0
  require 0 < done <= ring.size
  decreases done
  claim ((
    count_first(ring, done, :behind, spot, first) + count_first(ring, done, :behind, spot, second)
  ) % 2 == 0)
    == (is_in_wedge(ring[0], spot, first, second)
      == is_in_wedge(next_corner(ring, done - 1), spot, first, second))

  step_past_wedge(ring[done - 1], next_corner(ring, done - 1), spot, first, second)
  if done > 1 { walk_past_wedge(ring, done - 1, spot, first, second) }
}

// A side enters or leaves the wedge just when it crosses one of the two rays.
proof fn step_past_wedge(a: Point, b: Point, spot: Spot, first: Direction, second: Direction) {
  require spot.scale > 0, not is_on_side(a, b, spot), spread(first, second) > 0
  claim ((place(a, b, spot, first) == :behind) == (place(a, b, spot, second) == :behind))
    == (is_in_wedge(a, spot, first, second) == is_in_wedge(b, spot, first, second))

  (to_a, to_b) = (spot.offset_to(a), spot.offset_to(b))
  if turn(a, b, spot) == 0 {
    // A side that's in line with the point, and misses it, crosses neither line.
    through_is_on_side(a, b, spot, first)
    through_is_on_side(a, b, spot, second)
  } else {
    prove to_a.across(first) * to_b.across(second) - to_a.across(second) * to_b.across(first)
      == spread(first, second) * spot.scale * turn(a, b, spot)
    step_past_quadrant(
      to_a.across(first),
      to_a.across(second),
      to_b.across(first),
      to_b.across(second),
      turn(a, b, spot),
    )
  }
}

// The same, where the point is the origin and the wedge is the lower right quadrant.
proof fn step_past_quadrant(a_x: Int, a_y: Int, b_x: Int, b_y: Int, bend: Int) {
  require (bend > 0 and a_x * b_y > a_y * b_x) or (bend < 0 and a_x * b_y < a_y * b_x)

  spec passes_below = (a_x <= 0) != (b_x <= 0) and (a_x <= 0) == (bend > 0)
  spec passes_right = (a_y <= 0) != (b_y <= 0) and (a_y <= 0) == (bend > 0)
  claim (passes_below == passes_right) == ((a_x > 0 and a_y <= 0) == (b_x > 0 and b_y <= 0))
}

pub proof fn through_is_on_side(a: Point, b: Point, spot: Spot, direction: Direction) {
  require spot.scale > 0
  claim if place(a, b, spot, direction) == :through { is_on_side(a, b, spot) }

  (to_a, to_b) = (spot.offset_to(a), spot.offset_to(b))
  (product, square) = (dot(to_a, to_b), dot(to_b, to_b))
  prove to_a.across(direction) * square
    == product * to_b.across(direction) + spot.scale * turn(a, b, spot) * to_b.along(direction)
  if turn(a, b, spot) == 0 and product > 0 {
    geometry.product_sign(square, to_a.across(direction))
    geometry.product_sign(product, to_b.across(direction))
  }
}

// A ring that has crossed a line an odd number of times is on its other side.
proof fn walk_past_line(ring: [Point], done: Int, spot: Spot, direction: Direction) {
  require 0 < done <= ring.size
  decreases done
  claim ((
    count_first(ring, done, :behind, spot, direction)
      + count_first(ring, done, :through, spot, direction)
      + count_first(ring, done, :ahead, spot, direction)
  ) % 2 == 0)
    == (is_left(ring[0], spot, direction) == is_left(next_corner(ring, done - 1), spot, direction))

  if done > 1 { walk_past_line(ring, done - 1, spot, direction) }
}

// A ring passes behind a point that it encloses, and then crosses its line again.
proof fn is_surrounded(ring: [Point], spot: Spot, direction: Direction) {
  require spot.scale > 0, not is_on_ring(ring, spot), encloses(ring, spot)
  claim any at in 0..ring.size {
    place(ring[at], next_corner(ring, at), spot, direction) == :behind
  }

  claim any at in 0..ring.size {
    place(ring[at], next_corner(ring, at), spot, direction) is :through | :ahead
  }

  any_direction_tells(ring, spot, direction)
  walk_past_line(ring, ring.size, spot, direction)
}
