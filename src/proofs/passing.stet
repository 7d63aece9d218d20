// Why a slide that passes through a piece's inside strikes it.

part of insides

pub spec fn Spot.line(self, direction: Direction) -> Line {
  Line { numerator: @across(direction), denominator: @scale }
}

// Positive for a point that's above a side's line, in the turned plane.
pub spec fn Spot.rise(self, side: Side, direction: Direction) -> Int {
  @along(direction) * side.width() - @line(direction).height(side)
}

// Whether a side crosses a point's line, or starts on it.
pub spec fn Spot.is_in_shadow(self, side: Side, direction: Direction) -> Bool {
  side.left_x * @scale <= @across(direction) < side.right_x * @scale
}

// The same as `place`, for a side in the turned plane.
pub spec fn Spot.place_of(self, side: Side, direction: Direction) -> Place {
  opaque

  if not @is_in_shadow(side, direction) { return :aside }
  rise = @rise(side, direction)
  if rise > 0 { :behind } else if rise == 0 { :through } else { :ahead }
}

pub proof fn turning_keeps_places(left: Point, right: Point, spot: Spot, direction: Direction) {
  require spot.scale > 0, turned_x(left, direction) <= turned_x(right, direction)
  claim place(left, right, spot, direction)
    == spot.place_of(meaning.side(left, right, direction), direction)

  square = direction.x * direction.x + direction.y * direction.y

  // Turning only scales how far the point is from the side.
  prove spot.rise(meaning.side(left, right, direction), direction)
    == square * turn(left, right, spot)
  geometry.product_sign(square, turn(left, right, spot))
}

proof fn place_of_side(ring: [Point], at: Int, spot: Spot, direction: Direction) {
  require spot.scale > 0, 0 <= at < ring.size
  claim place(ring[at], next_corner(ring, at), spot, direction)
    == spot.place_of(meaning.side_at(ring, at, direction), direction)

  (a, b) = (ring[at], next_corner(ring, at))

  // A side's place doesn't depend on which way it runs.
  place_ignores_order(a, b, spot, direction)
  if turned_x(a, direction) <= turned_x(b, direction) {
    turning_keeps_places(a, b, spot, direction)
  } else {
    turning_keeps_places(b, a, spot, direction)
  }
}

// Whether a side in the first place crosses the point's line further on than one in the second.
pub spec fn Place.is_beyond(self, other: Place) -> Bool {
  (self, other) is (:ahead, :behind) | (:ahead, :through) | (:through, :behind)
}

pub proof fn beyond_is_above(upper: Side, lower: Side, spot: Spot, direction: Direction) {
  require spot.scale > 0, spot.place_of(upper, direction).is_beyond(spot.place_of(lower, direction))
  claim meaning.is_above(upper, lower)

  (over_lower, over_upper) = (spot.rise(lower, direction), spot.rise(upper, direction))
  prove spot.is_in_shadow(upper, direction) and spot.is_in_shadow(lower, direction)
  prove upper.width() > 0 and lower.width() > 0
  prove geometry.elevation(spot.line(direction), upper, lower)
    == upper.width() * over_lower - lower.width() * over_upper
  geometry.a_positive_elevation_is_above(spot.line(direction), upper, lower)
}

proof fn stays_behind(side: Side, trip: Trip, direction: Direction) {
  require trip.start.scale > 0, trip.distance > 0, trip.start.place_of(side, direction) == :behind
  claim trip.end(direction).place_of(side, direction) == :behind

  square = direction.x * direction.x + direction.y * direction.y
  prove trip.end(direction).rise(side, direction)
    == trip.start.rise(side, direction) + trip.distance * square * side.width()
}

// This holds for any two polygons, even ones that the layout check would refuse.
pub proof fn passing_through_strikes(moving: Polygon, still: Polygon, direction: Direction) {
  claim if passes_through(moving, still, direction) {
    meaning.would_strike(moving.outline, still.outline, direction)
  }

  prove every trip: Trip {
    if trip.distance > 0
        and is_inside(moving, trip.start)
        and is_inside(still, trip.end(direction)) {
      meaning.would_strike(moving.outline, still.outline, direction)
    }
  } by {
    trip_strikes(moving.outline, still.outline, trip, direction)
  }
}

// A side of the moving ring is behind the trip's start, and one of the other is beyond its end.
proof fn trip_strikes(moving: [Point], still: [Point], trip: Trip, direction: Direction) {
  require trip.start.scale > 0, trip.distance > 0
  require not is_on_ring(moving, trip.start), encloses(moving, trip.start)
  require not is_on_ring(still, trip.end(direction)), encloses(still, trip.end(direction))
  claim meaning.would_strike(moving, still, direction)

  (start, end) = (trip.start, trip.end(direction))
  is_surrounded(moving, start, direction)
  is_surrounded(still, end, direction)
  prove every ours in 0..moving.size {
    every theirs in 0..still.size {
      if place(moving[ours], next_corner(moving, ours), start, direction) == :behind
          and place(still[theirs], next_corner(still, theirs), end, direction) is :through
            | :ahead {
        meaning.is_above(
          meaning.side_at(still, theirs, direction),
          meaning.side_at(moving, ours, direction),
        )
      }
    }
  } by {
    (lower, upper) =
      (meaning.side_at(moving, ours, direction), meaning.side_at(still, theirs, direction))
    place_of_side(moving, ours, start, direction)
    stays_behind(lower, trip, direction)
    beyond_is_above(upper, lower, end, direction)
  }
}

// A side that's cut in two is behind a point just when one of its parts is, and likewise for a side
// that's through it or ahead of it.
pub proof fn cutting_keeps_places(
  left: Point,
  middle: Point,
  right: Point,
  wanted: Place,
  spot: Spot,
  direction: Direction,
) {
  require turned_x(left, direction) < turned_x(middle, direction) < turned_x(right, direction)
  require turn(left, right, Spot.of(middle)) == 0, spot.scale > 0, wanted != :aside
  claim Int(place(left, right, spot, direction) == wanted)
    == Int(place(left, middle, spot, direction) == wanted)
      + Int(place(middle, right, spot, direction) == wanted)

  (start, rest) = (
    turned_x(middle, direction) - turned_x(left, direction),
    turned_x(right, direction) - turned_x(middle, direction),
  )
  bend = turn(left, right, Spot.of(middle))
  prove (start + rest) * turn(left, middle, spot) - start * turn(left, right, spot)
    == bend * (turned_x(left, direction) * spot.scale - spot.across(direction))
  prove (start + rest) * turn(middle, right, spot) - rest * turn(left, right, spot)
    == bend * (spot.across(direction) - turned_x(right, direction) * spot.scale)
  geometry.product_sign(start, turn(left, right, spot))
  geometry.product_sign(rest, turn(left, right, spot))
  prove (turn(middle, right, spot) > 0) == (turn(left, right, spot) > 0)
}

pub proof fn place_ignores_order(a: Point, b: Point, spot: Spot, direction: Direction) {
  claim place(b, a, spot, direction) == place(a, b, spot, direction)
}
