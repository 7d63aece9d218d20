// What the inside of a piece is, and what it means to slide through one. These are the spec's own
// terms. They use none of the package's code, and don't depend on the definition of a strike.

part proofs/rays, proofs/passing, proofs/nudges, proofs/striking, proofs/rectangles, proofs/extent

import ./geometry { Direction, Point, Polygon }
import ./meaning { Line, Side, turned_x, turned_y }

// The point at (x / scale, y / scale). It can be any point with rational coordinates.
pub spec data Spot { x: Int, y: Int, scale: Int }

// A point that slides by distance / scale times a direction.
pub spec data Trip { start: Spot, distance: Int }

// Whether an endless slide carries some point inside one piece to a point inside the other.
pub spec fn passes_through(moving: Polygon, still: Polygon, direction: Direction) -> Bool {
  opaque

  any trip: Trip {
    trip.distance > 0 and is_inside(moving, trip.start) and is_inside(still, trip.end(direction))
  }
}

pub spec fn Trip.end(self, direction: Direction) -> Spot {
  Spot {
    x: @start.x + @distance * direction.x,
    y: @start.y + @distance * direction.y,
    scale: @start.scale,
  }
}

// Whether one of these pieces strikes another, as meaning.stet defines it, just when it would pass
// through the other's inside.
pub spec fn strikes_are_real(pieces: [Polygon]) -> Bool {
  every direction: Direction {
    every a in 0..pieces.size {
      every b in 0..pieces.size {
        meaning.strikes(pieces, a, b, direction) == passes_through(pieces[a], pieces[b], direction)
      }
    }
  }
}

// Whether no point is inside two of the pieces.
pub spec fn are_apart(pieces: [Polygon]) -> Bool {
  every spot: Spot {
    every b in 0..pieces.size {
      every a in 0..b {
        not (is_inside(pieces[a], spot) and is_inside(pieces[b], spot))
      }
    }
  }
}

// A point on an outline, or on the edge of a hole, isn't inside.
pub spec fn is_inside(polygon: Polygon, spot: Spot) -> Bool {
  opaque

  spot.scale > 0
    and not is_on_ring(polygon.outline, spot)
    and encloses(polygon.outline, spot)
    and every hole in polygon.holes { not is_on_ring(hole, spot) and not encloses(hole, spot) }
}

// Whether each point between the ends of one of the outline's sides has some of the piece's inside
// as near to it as you like. That isn't so of a spike, or of a side that a hole runs along.
pub spec fn is_solid(polygon: Polygon) -> Bool {
  opaque

  ring = polygon.outline
  every at in 0..ring.size {
    every mix: Mix {
      every region: Region {
        if mix.is_strict()
            and ring[at] != next_corner(ring, at)
            and region.has(mix.of(ring[at], next_corner(ring, at))) {
          reaches(polygon, region)
        }
      }
    }
  }
}

pub spec fn reaches(polygon: Polygon, region: Region) -> Bool {
  any spot: Spot { region.has(spot) and is_inside(polygon, spot) }
}

// The weights of two points in an average.
pub spec data Mix { first: Int, second: Int }

pub spec fn Mix.is_strict(self) -> Bool { @first > 0 and @second > 0 }

pub spec fn Mix.of(self, a: Point, b: Point) -> Spot {
  Spot { x: @first * a.x + @second * b.x, y: @first * a.y + @second * b.y, scale: @first + @second }
}

// The points that are strictly within three straight limits, such as the inside of a triangle.
pub spec data Region { first: Limit, second: Limit, third: Limit }

pub spec fn Region.has(self, spot: Spot) -> Bool {
  spot.scale > 0
    and @first.margin(spot) > 0
    and @second.margin(spot) > 0
    and @third.margin(spot) > 0
}

pub spec data Limit { x: Int, y: Int, constant: Int }

// How far a point is on the allowed side of the limit, times a positive number.
pub spec fn Limit.margin(self, spot: Spot) -> Int {
  @x * spot.x + @y * spot.y + @constant * spot.scale
}

// A ring encloses a point if an odd number of its sides pass below it.
pub spec fn encloses(ring: [Point], spot: Spot) -> Bool {
  count_sides(ring, :behind, spot, geometry.up) % 2 == 1
}

pub spec fn is_on_ring(ring: [Point], spot: Spot) -> Bool {
  any at in 0..ring.size { is_on_side(ring[at], next_corner(ring, at), spot) }
}

// Whether the point is in line with a and b, and they aren't both the same way from it.
pub spec fn is_on_side(a: Point, b: Point, spot: Spot) -> Bool {
  opaque

  turn(a, b, spot) == 0 and dot(spot.offset_to(a), spot.offset_to(b)) <= 0
}

pub spec fn dot(a: Spot, b: Spot) -> Int { a.x * b.x + a.y * b.y }

// Where a side crosses the line that runs through a point in some direction, if it does.
pub spec type Place = behind | through | ahead | aside

pub spec fn count_sides(ring: [Point], wanted: Place, spot: Spot, direction: Direction) -> Int {
  range_list(0, ring.size)
    .count(at => place(ring[at], next_corner(ring, at), spot, direction) == wanted)
}

// A corner that's on the line counts as left of it.
pub spec fn place(a: Point, b: Point, spot: Spot, direction: Direction) -> Place {
  opaque

  a_is_left = is_left(a, spot, direction)
  if a_is_left == is_left(b, spot, direction) { return :aside }
  if turn(a, b, spot) == 0 { return :through }
  if a_is_left == (turn(a, b, spot) > 0) { :behind } else { :ahead }
}

pub spec fn is_left(corner: Point, spot: Spot, direction: Direction) -> Bool {
  turned_x(corner, direction) * spot.scale <= spot.across(direction)
}

// Positive if going from a to b, and on to the point, is a turn to the left.
pub spec fn turn(a: Point, b: Point, spot: Spot) -> Int {
  (b.x - a.x) * (spot.y - a.y * spot.scale) - (b.y - a.y) * (spot.x - a.x * spot.scale)
}

pub spec fn next_corner(ring: [Point], at: Int) -> Point {
  require 0 <= at < ring.size

  ring[if at + 1 == ring.size { 0 } else { at + 1 }]
}

pub spec fn Spot.of(point: Point) -> Spot { Spot { x: point.x, y: point.y, scale: 1 } }

pub spec fn Spot.offset_to(self, corner: Point) -> Spot {
  Spot { x: corner.x * @scale - @x, y: corner.y * @scale - @y, scale: @scale }
}

// The point's position across a slide and along it, each times its scale.
pub spec fn Spot.across(self, direction: Direction) -> Int { @x * direction.y - @y * direction.x }
pub spec fn Spot.along(self, direction: Direction) -> Int { @x * direction.x + @y * direction.y }
