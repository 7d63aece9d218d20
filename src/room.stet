// The upright rectangles that parts take up, and the shifts that move them.

must only panic explicitly

import ./clearance { Area, Vector }
import ./geometry { Point, Polygon, max_coordinate }

// The diagram's frame would reach past the limit on coordinates.
pub data DiagramTooLarge {}

pub DiagramTooLarge is Shown {
  fn text(self) -> Text { "the diagram would reach past the limit on coordinates" }
}

// The furthest that a piece can go, from one limit on coordinates to the other.
pub const max_distance = 2 * max_coordinate

pub type Distance = Int where -max_distance <= it <= max_distance

pub data Shift { x: Distance, y: Distance }

pub const no_shift = Shift { x: 0, y: 0 }

pub fn Shift.opposite(self) -> Shift { Shift { x: -@x, y: -@y } }

// A part's room is measured around the place where the part began. It may reach past the limit
// there and still fit once it has traveled, but not if it reaches further than this.
pub const max_reach = 3 * i128(max_coordinate)

pub type Reach = i128 where -max_reach <= it <= max_reach

pub data Room { left: Reach, bottom: Reach, right: Reach, top: Reach }
  where left < right and bottom < top

// The smallest room that holds a sound piece.
pub fn Room.around(piece: Polygon) -> Room {
  claim holds_piece(result.area(), piece) and not corners_of(piece).is_empty()

  corners = piece.outline + piece.holes.flat_map(hole => hole)
  var left = max_coordinate, bottom = max_coordinate
  var right = -max_coordinate, top = -max_coordinate
  for at, corner in corners {
    invariant every done in corners[..at] { left <= done.x <= right and bottom <= done.y <= top }

    (left, bottom) = (min(left, corner.x), min(bottom, corner.y))
    (right, top) = (max(right, corner.x), max(top, corner.y))
  }

  if left >= right or bottom >= top { panic("a sound piece has some area") }
  Room { left, bottom, right, top }
}

// The smallest room that holds both.
pub fn Room.joined(self, other: Room) -> Room {
  Room {
    left: min(@left, other.left),
    bottom: min(@bottom, other.bottom),
    right: max(@right, other.right),
    top: max(@top, other.top),
  }
}

pub fn Room.moved(self, shift: Shift) -> Room fails DiagramTooLarge {
  Room {
    left: reach(@left + shift.x),
    bottom: reach(@bottom + shift.y),
    right: reach(@right + shift.x),
    top: reach(@top + shift.y),
  }
}

fn reach(position: i128) -> Reach fails DiagramTooLarge {
  Reach.of(position) else fail DiagramTooLarge {}
}

// The claims are written in these terms.

pub spec fn Room.area(self) -> Area {
  Area { left: @left, bottom: @bottom, right: @right, top: @top }
}

internal spec fn Shift.vector(self) -> Vector { Vector { x: @x, y: @y } }

// The corners of a piece's outline and of its holes.
pub spec fn corners_of(piece: Polygon) -> [Point] {
  piece.outline + piece.holes.flat_map(hole => hole)
}

pub spec fn area_of(corner: Point) -> Area {
  Area { left: corner.x, bottom: corner.y, right: corner.x, top: corner.y }
}

pub spec fn holds_piece(area: Area, piece: Polygon) -> Bool {
  every corner in corners_of(piece) { area.holds(area_of(corner)) }
}
