// How to move a point a little, so that it stays within some limits.

part of insides

// The lines from x up to x + 1, across a slide. No corner is strictly between those two.
pub spec data Strip { x: Int }

pub spec fn Spot.strip(self, direction: Direction) -> Strip {
  opaque

  require @scale > 0
  claim result.x * @scale <= @across(direction) < (result.x + 1) * @scale

  quotient = @across(direction) / @scale
  Strip { x: if quotient * @scale > @across(direction) { quotient - 1 } else { quotient } }
}

// Whether a point's line is one that no corner could be on.
pub spec fn Spot.is_off_grid(self, direction: Direction) -> Bool {
  @scale > 0 and @strip(direction).x * @scale < @across(direction)
}

proof fn is_in_strip(spot: Spot, x: Int, direction: Direction) {
  require spot.scale > 0, x * spot.scale < spot.across(direction) < (x + 1) * spot.scale
  claim spot.is_off_grid(direction) and spot.strip(direction).x == x
}

// A point on the way from this one toward another, which is nearer this one the greater its weight.
// A `toward` whose scale is 0 is a direction.
spec fn Spot.nudged(self, weight: Int, toward: Spot) -> Spot {
  Spot {
    x: weight * @x + toward.x,
    y: weight * @y + toward.y,
    scale: weight * @scale + toward.scale,
  }
}

spec fn magnitude(n: Int) -> Int { max(n, -n) }

// A weight that's enough to keep any of the region's points in it, when they're nudged this way.
spec fn Region.safe_weight(self, toward: Spot) -> Int {
  1
    + magnitude(@first.margin(toward))
    + magnitude(@second.margin(toward))
    + magnitude(@third.margin(toward))
}

proof fn stays_within(limit: Limit, spot: Spot, weight: Int, toward: Spot) {
  require limit.margin(spot) > 0, weight > magnitude(limit.margin(toward))
  claim limit.margin(spot.nudged(weight, toward)) > 0

  prove limit.margin(spot.nudged(weight, toward))
    == weight * limit.margin(spot) + limit.margin(toward)
}

proof fn stays_in(region: Region, spot: Spot, weight: Int, toward: Spot) {
  require region.has(spot), weight >= region.safe_weight(toward), toward.scale >= 0
  claim region.has(spot.nudged(weight, toward))

  // The weight is enough for each of the three limits.
  stays_within(region.first, spot, weight, toward)
  stays_within(region.second, spot, weight, toward)
  stays_within(region.third, spot, weight, toward)
}

// A point that's on one of two sides, moved along its line to be strictly between them.
pub spec fn step_between(
  lower: Side,
  upper: Side,
  spot: Spot,
  region: Region,
  direction: Direction,
) -> Spot {
  opaque

  toward = way_between(lower, spot, direction)
  spot.nudged(weight_between(lower, upper, region, toward, direction), toward)
}

spec fn way_between(lower: Side, spot: Spot, direction: Direction) -> Spot {
  sign = if spot.rise(lower, direction) == 0 { 1 } else { -1 }
  Spot { x: sign * direction.x, y: sign * direction.y, scale: 0 }
}

spec fn weight_between(
  lower: Side,
  upper: Side,
  region: Region,
  toward: Spot,
  direction: Direction,
) -> Int {
  region.safe_weight(toward)
    + magnitude(toward.rise(lower, direction))
    + magnitude(toward.rise(upper, direction))
}

proof fn nudging_is_linear(
  side: Side,
  spot: Spot,
  weight: Int,
  toward: Spot,
  direction: Direction,
) {
  claim spot.nudged(weight, toward).rise(side, direction)
    == weight * spot.rise(side, direction) + toward.rise(side, direction)
  claim spot.nudged(weight, toward).across(direction)
    == weight * spot.across(direction) + toward.across(direction)
}

pub proof fn there_is_a_spot_between(
  lower: Side,
  upper: Side,
  spot: Spot,
  region: Region,
  direction: Direction,
) {
  require region.has(spot), spot.is_off_grid(direction)
  require spot.is_in_shadow(lower, direction), spot.is_in_shadow(upper, direction)
  require spot.place_of(lower, direction) == :through or spot.place_of(upper, direction) == :through
  require geometry.elevation(spot.line(direction), upper, lower) > 0

  spec near = step_between(lower, upper, spot, region, direction)
  claim region.has(near) and near.is_off_grid(direction)
  claim near.scale > 0 and near.strip(direction) == spot.strip(direction)
  claim near.place_of(lower, direction) == :behind and near.place_of(upper, direction) == :ahead

  (over_lower, over_upper) = (spot.rise(lower, direction), spot.rise(upper, direction))
  prove geometry.elevation(spot.line(direction), upper, lower)
    == upper.width() * over_lower - lower.width() * over_upper
  prove (over_lower == 0 and over_upper < 0) or (over_lower > 0 and over_upper == 0)

  toward = way_between(lower, spot, direction)
  weight = weight_between(lower, upper, region, toward, direction)
  prove near == spot.nudged(weight, toward)
  stays_in(region, spot, weight, toward)
  prove toward.rise(lower, direction) == toward.along(direction) * lower.width()
  prove toward.rise(upper, direction) == toward.along(direction) * upper.width()
  prove if over_lower == 0 { toward.along(direction) > 0 } else { toward.along(direction) < 0 }
  nudging_is_linear(lower, spot, weight, toward, direction)
  nudging_is_linear(upper, spot, weight, toward, direction)
  mul_monotonic(over_upper, if over_lower == 0 { -1 } else { 0 }, weight)
  geometry.product_sign(lower.width(), toward.along(direction))
  geometry.product_sign(upper.width(), toward.along(direction))
  prove near.rise(lower, direction) > 0 and near.rise(upper, direction) < 0
  keeps_its_line(spot, near, weight, lower, direction)
  keeps_its_line(spot, near, weight, upper, direction)
}

proof fn keeps_its_line(spot: Spot, near: Spot, weight: Int, side: Side, direction: Direction) {
  require weight > 0, spot.is_off_grid(direction), spot.is_in_shadow(side, direction)
  require near.scale == weight * spot.scale,
    near.across(direction) == weight * spot.across(direction)
  claim near.is_off_grid(direction) and near.strip(direction) == spot.strip(direction)
  claim near.is_in_shadow(side, direction)
}

// Whether the piece reaches each point at which an off-grid line crosses its outline.
pub spec fn is_solid_along(polygon: Polygon, direction: Direction) -> Bool {
  opaque

  every spot: Spot {
    every region: Region {
      if region.has(spot)
          and spot.is_off_grid(direction)
          and count_sides(polygon.outline, :through, spot, direction) > 0 {
        reaches(polygon, region)
      }
    }
  }
}

// Each side is crossed by upright lines or by level ones.
pub proof fn two_directions_show_solid(polygon: Polygon) {
  require is_solid_along(polygon, geometry.up), is_solid_along(polygon, geometry.right)
  claim is_solid(polygon)

  ring = polygon.outline
  prove every at in 0..ring.size {
    every mix: Mix {
      every region: Region {
        if mix.is_strict()
            and ring[at] != next_corner(ring, at)
            and region.has(mix.of(ring[at], next_corner(ring, at))) {
          reaches(polygon, region)
        }
      }
    }
  } by {
    direction = if ring[at].x != next_corner(ring, at).x { geometry.up } else { geometry.right }
    side_is_reached(polygon, at, mix, region, direction)
  }
}

// If the point's line is on the grid, that of a point just further along the side isn't.
proof fn side_is_reached(
  polygon: Polygon,
  at: Int,
  mix: Mix,
  region: Region,
  direction: Direction,
) {
  require is_solid_along(polygon, direction), 0 <= at < polygon.outline.size

  spec (a, b) = (polygon.outline[at], next_corner(polygon.outline, at))

  require mix.is_strict(),
    turned_x(a, direction) != turned_x(b, direction),
    region.has(mix.of(a, b))

  claim reaches(polygon, region)

  spot = mix.of(a, b)
  if spot.is_off_grid(direction) {
    // The point itself will do.
    mix_is_through(polygon.outline, at, mix, direction)
  } else {
    x = spot.strip(direction).x
    ahead = turned_x(b, direction) - x
    weight = region.safe_weight(Spot.of(b)) + magnitude(ahead)
    further = Mix { first: weight * mix.first, second: weight * mix.second + 1 }
    near = further.of(a, b)
    stays_in(region, spot, weight, Spot.of(b))
    prove ahead * spot.scale == mix.first * (turned_x(b, direction) - turned_x(a, direction))
    prove ahead != 0
    is_in_strip(near, if ahead > 0 { x } else { x - 1 }, direction)
    mix_is_through(polygon.outline, at, further, direction)
  }
}

proof fn mix_is_through(ring: [Point], at: Int, mix: Mix, direction: Direction) {
  require 0 <= at < ring.size, mix.is_strict()

  spec (a, b) = (ring[at], next_corner(ring, at))

  require turned_x(a, direction) != turned_x(b, direction)

  claim count_sides(ring, :through, mix.of(a, b), direction) > 0

  (spot, width) = (mix.of(a, b), turned_x(b, direction) - turned_x(a, direction))
  prove spot.across(direction) - turned_x(a, direction) * spot.scale == mix.second * width
  prove turned_x(b, direction) * spot.scale - spot.across(direction) == mix.first * width
  geometry.product_sign(mix.first, width)
  geometry.product_sign(mix.second, width)
  prove turn(a, b, spot) == 0
  prove place(a, b, spot, direction) == :through
}

// Whether the point's line doesn't run through a corner.
spec fn Spot.misses(self, corner: Point, direction: Direction) -> Bool {
  turned_x(corner, direction) * @scale != @across(direction)
}

proof fn on_side_is_through(a: Point, b: Point, spot: Spot, direction: Direction) {
  require spot.scale > 0, spot.misses(a, direction), spot.misses(b, direction)
  claim if is_on_side(a, b, spot) { place(a, b, spot, direction) == :through }

  (to_a, to_b) = (spot.offset_to(a), spot.offset_to(b))
  (product, square) = (dot(to_a, to_b), dot(to_b, to_b))
  prove to_a.across(direction) == turned_x(a, direction) * spot.scale - spot.across(direction)
  prove to_b.across(direction) == turned_x(b, direction) * spot.scale - spot.across(direction)
  prove to_a.across(direction) * square
    == product * to_b.across(direction) + spot.scale * turn(a, b, spot) * to_b.along(direction)
  if turn(a, b, spot) == 0 and product <= 0 {
    geometry.product_sign(square, to_a.across(direction))
    geometry.product_sign(-product, to_b.across(direction))
  }
}

proof fn misses_corner(corner: Point, spot: Spot, direction: Direction) {
  require spot.is_off_grid(direction)

  claim spot.misses(corner, direction)
}

// An off-grid line tells all about a point, unless a side crosses it there.
pub proof fn off_grid_line_tells(ring: [Point], spot: Spot, direction: Direction) {
  require spot.is_off_grid(direction), count_sides(ring, :through, spot, direction) == 0
  claim not is_on_ring(ring, spot)
  claim encloses(ring, spot) == (count_sides(ring, :behind, spot, direction) % 2 == 1)

  prove every at in 0..ring.size { not is_on_side(ring[at], next_corner(ring, at), spot) } by {
    misses_corner(ring[at], spot, direction)
    misses_corner(next_corner(ring, at), spot, direction)
    on_side_is_through(ring[at], next_corner(ring, at), spot, direction)
  }

  any_direction_tells(ring, spot, direction)
}
