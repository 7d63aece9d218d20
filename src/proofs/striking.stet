// Why a strike between solid pieces takes one through the other's inside.
//
// The still piece has an inside point near the side that's struck. The points just to its right are
// inside too, and the moving piece has an inside point behind one of those.

part of insides

pub proof fn solid_strikes_are_real(pieces: [Polygon]) {
  require every polygon in pieces { is_solid(polygon) }
  claim strikes_are_real(pieces) by {
    prove every direction: Direction {
      every a in 0..pieces.size {
        every b in 0..pieces.size {
          meaning.strikes(pieces, a, b, direction)
            == passes_through(pieces[a], pieces[b], direction)
        }
      }
    } by {
      striking_is_passing_through(pieces[a], pieces[b], direction)
    }
  }
}

proof fn striking_is_passing_through(moving: Polygon, still: Polygon, direction: Direction) {
  require is_solid(moving), is_solid(still)
  claim meaning.would_strike(moving.outline, still.outline, direction)
    == passes_through(moving, still, direction)

  passing_through_strikes(moving, still, direction)
  prove every ours in 0..moving.outline.size {
    every theirs in 0..still.outline.size {
      every line: Line {
        if meaning.is_above_on(
          line,
          meaning.side_at(still.outline, theirs, direction),
          meaning.side_at(moving.outline, ours, direction),
        ) {
          passes_through(moving, still, direction)
        }
      }
    }
  } by {
    sides_lead_inside(moving, ours, still, theirs, line, direction)
  }
}

// The point, in the turned plane.
spec fn Spot.turned(self, direction: Direction) -> Spot {
  Spot { x: @across(direction), y: @along(direction), scale: @scale }
}

// A limit in the turned plane, turned back.
spec fn Limit.unturned(self, direction: Direction) -> Limit {
  Limit {
    x: @x * direction.y + @y * direction.x,
    y: @y * direction.y - @x * direction.x,
    constant: @constant,
  }
}

proof fn unturning_keeps_margin(limit: Limit, direction: Direction) {
  claim every spot: Spot {
    limit.unturned(direction).margin(spot) == limit.margin(spot.turned(direction))
  }
}

// Where a line crosses a side, in the turned plane.
spec fn crossing(line: Line, side: Side) -> Spot {
  Spot {
    x: line.numerator * side.width(),
    y: line.height(side),
    scale: line.denominator * side.width(),
  }
}

// The same as `is_solid`, in the turned plane.
proof fn inside_is_near(
  polygon: Polygon,
  at: Int,
  line: Line,
  region: Region,
  direction: Direction,
) {
  require is_solid(polygon), 0 <= at < polygon.outline.size

  spec side = meaning.side_at(polygon.outline, at, direction)

  require line.crosses(side), region.has(crossing(line, side))

  claim any spot: Spot {
    region.has(spot.turned(direction)) and is_inside(polygon, spot)
  }

  (a, b) = (polygon.outline[at], next_corner(polygon.outline, at))
  mix_is_crossing(line, a, b, side, direction)
  unturned = Region {
    first: region.first.unturned(direction),
    second: region.second.unturned(direction),
    third: region.third.unturned(direction),
  }

  unturning_keeps_margin(region.first, direction)
  unturning_keeps_margin(region.second, direction)
  unturning_keeps_margin(region.third, direction)
  prove reaches(polygon, unturned)
}

spec fn mix_on(line: Line, a: Point, b: Point, direction: Direction) -> Mix {
  Mix {
    first: magnitude(turned_x(b, direction) * line.denominator - line.numerator),
    second: magnitude(turned_x(a, direction) * line.denominator - line.numerator),
  }
}

proof fn mix_is_crossing(line: Line, a: Point, b: Point, side: Side, direction: Direction) {
  require line.crosses(side),
    side == meaning.side(a, b, direction) or side == meaning.side(b, a, direction)

  spec mix = mix_on(line, a, b, direction)
  claim a != b and mix.is_strict() and mix.of(a, b).turned(direction) == crossing(line, side)

  (left, right) = (
    side.right_x * line.denominator - line.numerator,
    line.numerator - side.left_x * line.denominator,
  )
  if side == meaning.side(a, b, direction) {
    prove mix == Mix { first: left, second: right }
  } else {
    prove mix == Mix { first: right, second: left }
  }
}

// The points in a side's shadow that are above it, in the turned plane.
spec fn over(side: Side) -> Region {
  Region {
    first: Limit { x: 1, y: 0, constant: -side.left_x },
    second: Limit { x: -1, y: 0, constant: side.right_x },
    third: Limit {
      x: side.left_y - side.right_y,
      y: side.width(),
      constant: side.right_y * side.left_x - side.left_y * side.right_x,
    },
  }
}

proof fn crossing_is_over(line: Line, upper: Side, lower: Side) {
  require meaning.is_above_on(line, upper, lower)
  claim over(lower).has(crossing(line, upper))

  (region, spot) = (over(lower), crossing(line, upper))
  prove region.first.margin(spot)
    == upper.width() * (line.numerator - lower.left_x * line.denominator)
  prove region.second.margin(spot)
    == upper.width() * (lower.right_x * line.denominator - line.numerator)
  prove region.third.margin(spot) == geometry.elevation(line, upper, lower)
}

// Coordinates are limited, so a shift that's this many times smaller than 1 / scale crosses
// nothing.
spec fn fineness() -> Int { 1 << 127 }

// The points that are lower than this one, and very slightly to its right, in the turned plane.
spec fn just_right_and_below(spot: Spot) -> Region {
  Region {
    first: Limit { x: spot.scale, y: 0, constant: -spot.x },
    second: Limit { x: -fineness() * spot.scale, y: 0, constant: 1 + fineness() * spot.x },
    third: Limit { x: 0, y: -spot.scale, constant: spot.y },
  }
}

spec fn line_just_right(spot: Spot, side: Side) -> Line {
  weight = fineness() + 1 + magnitude(side.right_y - side.left_y)
  Line { numerator: weight * spot.x + 1, denominator: weight * spot.scale }
}

proof fn side_goes_on_below(spot: Spot, side: Side) {
  require over(side).has(spot)

  spec line = line_just_right(spot, side)
  claim line.crosses(side) and just_right_and_below(spot).has(crossing(line, side))

  (region, below) = (just_right_and_below(spot), crossing(line, side))
  weight = fineness() + 1 + magnitude(side.right_y - side.left_y)
  prove side.width() > 0
  mul_monotonic(1, over(side).first.margin(spot), weight)
  mul_monotonic(1, over(side).second.margin(spot), weight)
  mul_monotonic(1, over(side).third.margin(spot), weight)
  prove region.first.margin(below) == spot.scale * side.width()
  prove region.second.margin(below) == spot.scale * side.width() * (weight - fineness())
  prove region.third.margin(below)
    == spot.scale * (weight * over(side).third.margin(spot) - (side.right_y - side.left_y))
}

proof fn sides_lead_inside(
  moving: Polygon,
  ours: Int,
  still: Polygon,
  theirs: Int,
  line: Line,
  direction: Direction,
) {
  require is_solid(moving), 0 <= ours < moving.outline.size
  require is_solid(still), 0 <= theirs < still.outline.size

  spec lower = meaning.side_at(moving.outline, ours, direction)
  spec upper = meaning.side_at(still.outline, theirs, direction)

  require meaning.is_above_on(line, upper, lower)

  claim passes_through(moving, still, direction)

  crossing_is_over(line, upper, lower)
  inside_is_near(still, theirs, line, over(lower), direction)
  prove every target: Spot {
    if over(lower).has(target.turned(direction)) and is_inside(still, target) {
      passes_through(moving, still, direction)
    }
  } by {
    target_is_reached(moving, ours, still, target, direction)
  }
}

proof fn target_is_reached(
  moving: Polygon,
  ours: Int,
  still: Polygon,
  target: Spot,
  direction: Direction,
) {
  require is_solid(moving), 0 <= ours < moving.outline.size, is_inside(still, target)

  spec (lower, turned) =
    (meaning.side_at(moving.outline, ours, direction), target.turned(direction))

  require over(lower).has(turned)

  claim passes_through(moving, still, direction)

  side_goes_on_below(turned, lower)
  inside_is_near(
    moving,
    ours,
    line_just_right(turned, lower),
    just_right_and_below(turned),
    direction,
  )
  prove every source: Spot {
    if just_right_and_below(turned).has(source.turned(direction)) and is_inside(moving, source) {
      passes_through(moving, still, direction)
    }
  } by {
    source_reaches_target(moving, source, still, target, direction)
  }
}

proof fn source_reaches_target(
  moving: Polygon,
  source: Spot,
  still: Polygon,
  target: Spot,
  direction: Direction,
) {
  require is_inside(moving, source), is_inside(still, target)

  spec (region, turned) = (just_right_and_below(target.turned(direction)), source.turned(direction))

  require region.has(turned)

  claim passes_through(moving, still, direction)

  square = direction.x * direction.x + direction.y * direction.y
  shift = region.first.margin(turned)
  prove square > 0 and target.scale > 0
  shift_is_slight(target.turned(direction), turned)
  mul_monotonic(1, square, source.scale)
  shifting_stays_inside(moving, source, square * target.scale, 0, direction)
  shifting_stays_inside(still, target, square * source.scale, shift, direction)

  trip = Trip {
    start: source.shifted(square * target.scale, 0, direction),
    distance: region.third.margin(turned),
  }

  prove trip.end(direction) == target.shifted(square * source.scale, shift, direction)
}

proof fn shift_is_slight(target: Spot, source: Spot) {
  spec region = just_right_and_below(target)
  claim region.second.margin(source) == source.scale - fineness() * region.first.margin(source)
}

// The point, moved to the right across a slide. With no shift, it's only given a finer scale.
spec fn Spot.shifted(self, weight: Int, shift: Int, direction: Direction) -> Spot {
  @nudged(weight, Spot { x: shift * direction.y, y: -shift * direction.x, scale: 0 })
}

proof fn shifting_stays_inside(
  polygon: Polygon,
  spot: Spot,
  weight: Int,
  shift: Int,
  direction: Direction,
) {
  require is_inside(polygon, spot), shift >= 0, weight > fineness() * shift

  spec near = spot.shifted(weight, shift, direction)
  claim is_inside(polygon, near)

  shifting_keeps_ring(polygon.outline, spot, weight, shift, direction)

  // It also stays out of the holes.
  prove every hole in polygon.holes { not is_on_ring(hole, near) and not encloses(hole, near) } by {
    shifting_keeps_ring(hole, spot, weight, shift, direction)
  }
}

proof fn shifting_keeps_ring(
  ring: [Point],
  spot: Spot,
  weight: Int,
  shift: Int,
  direction: Direction,
) {
  require spot.scale > 0, not is_on_ring(ring, spot), shift >= 0, weight > fineness() * shift

  spec near = spot.shifted(weight, shift, direction)
  claim not is_on_ring(ring, near) and encloses(ring, near) == encloses(ring, spot)

  prove every at in 0..ring.size {
    (a, b) = (ring[at], next_corner(ring, at))
    not is_on_side(a, b, near) and place(a, b, near, direction) == place(a, b, spot, direction)
  } by {
    shifting_keeps_side(ring[at], next_corner(ring, at), spot, weight, shift, direction)
  }

  any_direction_tells(ring, spot, direction)
  any_direction_tells(ring, near, direction)
}

proof fn shifting_keeps_side(
  a: Point,
  b: Point,
  spot: Spot,
  weight: Int,
  shift: Int,
  direction: Direction,
) {
  require spot.scale > 0, not is_on_side(a, b, spot), shift >= 0, weight > fineness() * shift

  spec near = spot.shifted(weight, shift, direction)
  claim not is_on_side(a, b, near) and place(a, b, near, direction) == place(a, b, spot, direction)

  shifting_keeps_corner(a, spot, weight, shift, direction)
  shifting_keeps_corner(b, spot, weight, shift, direction)
  slope = (a.x - b.x) * direction.x + (a.y - b.y) * direction.y
  prove turn(a, b, near) == weight * turn(a, b, spot) + shift * slope
  small_change_keeps_sign(turn(a, b, spot), slope, weight, shift)
  if turn(a, b, spot) == 0 {
    through_is_on_side(a, b, spot, direction)
    if shift > 0 {
      on_side_is_through(a, b, near, direction)
    } else {
      scaling_stays_off(a, b, spot, near, weight)
    }
  }
}

proof fn scaling_stays_off(a: Point, b: Point, spot: Spot, near: Spot, weight: Int) {
  require weight > 0,
    near == Spot { x: weight * spot.x, y: weight * spot.y, scale: weight * spot.scale }
  require turn(a, b, spot) == 0, not is_on_side(a, b, spot)
  claim not is_on_side(a, b, near)

  (before, after) =
    (dot(spot.offset_to(a), spot.offset_to(b)), dot(near.offset_to(a), near.offset_to(b)))
  prove after == weight * weight * before
}

proof fn small_change_keeps_sign(value: Int, change: Int, weight: Int, shift: Int) {
  require magnitude(change) <= fineness(), shift >= 0, weight > fineness() * shift
  claim if value > 0 { weight * value + shift * change > 0 }
  claim if value < 0 { weight * value + shift * change < 0 }
}

proof fn shifting_keeps_corner(
  corner: Point,
  spot: Spot,
  weight: Int,
  shift: Int,
  direction: Direction,
) {
  require spot.scale > 0, shift >= 0, weight > fineness() * shift

  spec near = spot.shifted(weight, shift, direction)
  claim is_left(corner, near, direction) == is_left(corner, spot, direction)
  claim if shift > 0 { near.misses(corner, direction) }

  square = direction.x * direction.x + direction.y * direction.y
  offset = turned_x(corner, direction) * spot.scale - spot.across(direction)
  prove 0 < square <= fineness()
  prove turned_x(corner, direction) * near.scale - near.across(direction)
    == weight * offset + shift * -square
}
