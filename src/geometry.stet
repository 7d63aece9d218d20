// Points, directions and polygons, and exact tests on their edges.
//
// The tests look along a slide. A point's position *across* the slide says which line it travels
// on, and grows to the right. An edge's *shadow* is the range of the lines that cross it.

part proofs/geometry

import ./insides { Place, Spot }
import ./meaning { Line, Side, side_at, turned_x, turned_y }

// With this limit, a difference of two coordinates fits in an Int, and a cross product in an i128.
pub const max_coordinate = (1 << 62) - 1

pub type Coordinate = Int where -max_coordinate <= it <= max_coordinate

pub data Point { x: Coordinate, y: Coordinate }

// The way that a slide goes. Its length doesn't matter.
pub data Direction { x: Coordinate, y: Coordinate } where x != 0 or y != 0

pub const up = Direction { x: 0, y: 1 }
pub const down = Direction { x: 0, y: -1 }
pub const left = Direction { x: -1, y: 0 }
pub const right = Direction { x: 1, y: 0 }

pub fn Direction.opposite(self) -> Direction {
  claim result.x + @x == 0 and result.y + @y == 0

  Direction { x: -@x, y: -@y }
}

// A flat piece. The outline and each hole are rings of corners, which may run either way round.
pub data Polygon { outline: List<Point>, holes: List<List<Point>> = [] }

// Makes a polygon without holes from the (x, y) of each corner.
pub fn Polygon.of(corners: [(Coordinate, Coordinate)]) -> Polygon {
  claim has_corners(result.outline, corners) and result.holes.is_empty()

  Polygon { outline: corners.map(((x, y)) => Point { x, y }) }
}

pub fn Polygon.with_hole(take self, corners: [(Coordinate, Coordinate)]) -> Polygon {
  claim result.outline == old @outline and result.holes.size == old @holes.size + 1
  claim (old @holes).is_prefix_of(result.holes)
  claim has_corners(result.holes[old @holes.size], corners)

  Polygon { outline: @outline, holes: @holes + [Polygon.of(corners).outline] }
}

// An edge as a slide sees it. Its shadow runs from `low` at its left end to `high` at its right.
pub data Edge { left: Point, right: Point, low: i128, high: i128, runs_right: Bool }

// The edge that runs from a to b. Returns none for one that's parallel to the slide, since
// that can only be slid along.
pub fn Edge.between(a: Point, b: Point, direction: Direction) -> Edge? {
  claim (result is none) == (turned_x(a, direction) == turned_x(b, direction))
  claim if result is some(edge) {
    edge.faces(direction)
      and (edge.left, edge.right) == if edge.runs_right { (a, b) } else { (b, a) }
  }

  (at_a, at_b) = (across(a, direction), across(b, direction))
  if at_a == at_b { return none }
  if at_a < at_b {
    Edge { left: a, right: b, low: at_a, high: at_b, runs_right: true }
  } else {
    Edge { left: b, right: a, low: at_b, high: at_a, runs_right: false }
  }
}

// The edges of a ring, apart from those that are parallel to the slide.
pub fn edges_of(ring: [Point], direction: Direction) -> List<Edge> {
  claim are_sides(result, ring, direction)
  claim every spot: Spot {
    every wanted: Place {
      if wanted != :aside {
        count_edges(result, wanted, spot, direction)
          == insides.count_sides(ring, wanted, spot, direction)
      }
    }
  }

  var edges = List<Edge>()
  for at, corner in ring {
    invariant every edge in edges { edge.is_side_of(ring, direction) }
    invariant every done in 0..at { covers(edges, side_at(ring, done, direction), direction) }
    invariant every spot: Spot {
      every wanted: Place {
        if wanted != :aside {
          count_edges(edges, wanted, spot, direction)
            == insides.count_first(ring, at, wanted, spot, direction)
        }
      }
    }

    next = ring[if at + 1 == ring.size { 0 } else { at + 1 }]
    prove every spot: Spot {
      insides.place(next, corner, spot, direction) == insides.place(corner, next, spot, direction)
    }

    if Edge.between(corner, next, direction) is some(edge) { edges.push(edge) }
  }

  edges
}

// Whether this edge is strictly ahead of the other on some line that crosses both. The distance
// between two edges changes linearly, so it's enough to look at each end of the shadow that they
// share.
pub fn Edge.is_ahead_of(self, other: Edge) -> Bool {
  @low < other.high
    and other.low < @high
    and (@lead_at_left(other) > 0 or @lead_at_right(other) > 0)
}

// Positive if this edge is ahead of the other at the left end of their shared shadow, negative if
// it's behind, and 0 if they meet there.
pub fn Edge.lead_at_left(self, other: Edge) -> i128 {
  if @low >= other.low { other.side_of(@left) } else { -@side_of(other.left) }
}

// The same, at the right end.
pub fn Edge.lead_at_right(self, other: Edge) -> i128 {
  if @high <= other.high { other.side_of(@right) } else { -@side_of(other.right) }
}

// Whether this edge's left end is partway along another, whose shadow it's in.
pub fn Edge.starts_on(self, other: Edge) -> Bool { @low > other.low and other.side_of(@left) == 0 }

// The same, for its right end.
pub fn Edge.ends_on(self, other: Edge) -> Bool { @high < other.high and other.side_of(@right) == 0 }

// Whether a point is on this edge, and isn't one of its ends.
pub fn Edge.runs_through(self, point: Point, direction: Direction) -> Bool {
  @low < across(point, direction) < @high and @side_of(point) == 0
}

// The edge's two parts, to the left and the right of a point that it runs through.
pub fn Edge.cut(self, point: Point, direction: Direction) -> (Edge, Edge) {
  at = across(point, direction)
  (Edge { ..self, right: point, high: at }, Edge { ..self, left: point, low: at })
}

// Positive for a point that's ahead of the edge's line, negative behind it, and 0 on it.
fn Edge.side_of(self, point: Point) -> i128 {
  i128(@right.x - @left.x) * (point.y - @left.y) - i128(@right.y - @left.y) * (point.x - @left.x)
}

fn across(point: Point, direction: Direction) -> i128 {
  i128(point.x) * direction.y - i128(point.y) * direction.x
}

// A point's position along a slide, which grows in the direction of travel.
pub fn along(point: Point, direction: Direction) -> i128 {
  i128(point.x) * direction.x + i128(point.y) * direction.y
}

// The claims are written in these terms.

pub spec fn has_corners(ring: [Point], corners: [(Coordinate, Coordinate)]) -> Bool {
  ring.size == corners.size and every at, point in ring { (point.x, point.y) == corners[at] }
}

// Whether this is how a slide in the given direction sees the edge.
pub spec fn Edge.faces(self, direction: Direction) -> Bool {
  @low == turned_x(@left, direction) and @high == turned_x(@right, direction) and @low < @high
}

pub spec fn Edge.side(self, direction: Direction) -> Side { meaning.side(@left, @right, direction) }

// Whether these edges are all of the ring's sides that a slide could cross, and no others.
pub spec fn are_sides(edges: [Edge], ring: [Point], direction: Direction) -> Bool {
  (every edge in edges { edge.is_side_of(ring, direction) })
    and every at in 0..ring.size { covers(edges, side_at(ring, at, direction), direction) }
}

pub spec fn Edge.is_side_of(self, ring: [Point], direction: Direction) -> Bool {
  @faces(direction) and any at in 0..ring.size { @side(direction) == side_at(ring, at, direction) }
}

pub spec fn covers(edges: [Edge], side: Side, direction: Direction) -> Bool {
  side.width() == 0 or any edge in edges { edge.side(direction) == side }
}

pub spec fn Edge.place(self, spot: Spot, direction: Direction) -> Place {
  insides.place(@left, @right, spot, direction)
}

pub spec fn count_edges(edges: [Edge], wanted: Place, spot: Spot, direction: Direction) -> Int {
  edges.count(edge => edge.place(spot, direction) == wanted)
}
