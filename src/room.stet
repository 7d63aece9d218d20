// The upright rectangles that parts take up, and the shifts that move them.

import ./clearance { Area, Vector }
import ./geometry { Point, max_coordinate }

// The diagram's frame would reach past the limit on coordinates.
pub data DiagramTooLarge {}

pub DiagramTooLarge is Shown {
  fn text(self) -> Text { "the diagram would reach past the limit on coordinates" }
}

// The furthest that a piece can go, from one limit on coordinates to the other.
pub const max_distance = 2 * max_coordinate

pub type Distance = Int where -max_distance <= it <= max_distance

pub data Shift { x: Distance, y: Distance }

pub const no_shift = Shift { x: 0, y: 0 }

pub fn Shift.opposite(self) -> Shift { Shift { x: -@x, y: -@y } }

// A part's room is measured around the place where the part began. It may reach past the limit
// there and still fit once it has traveled, but not if it reaches further than this.
const max_reach = 3 * i128(max_coordinate)

pub type Reach = i128 where -max_reach <= it <= max_reach

pub data Room { left: Reach, bottom: Reach, right: Reach, top: Reach }
  where left < right and bottom < top

// The smallest room that holds a sound piece's outline, and so its holes too.
pub fn Room.around(outline: [Point]) -> Room {
  var left = max_coordinate, bottom = max_coordinate
  var right = -max_coordinate, top = -max_coordinate
  for corner in outline {
    (left, bottom) = (min(left, corner.x), min(bottom, corner.y))
    (right, top) = (max(right, corner.x), max(top, corner.y))
  }

  if left >= right or bottom >= top { panic("a sound outline has some area") }
  Room { left, bottom, right, top }
}

// The smallest room that holds both.
pub fn Room.joined(self, other: Room) -> Room {
  Room {
    left: min(@left, other.left),
    bottom: min(@bottom, other.bottom),
    right: max(@right, other.right),
    top: max(@top, other.top),
  }
}

pub fn Room.moved(self, shift: Shift) -> Room fails DiagramTooLarge {
  Room {
    left: reach(@left + shift.x),
    bottom: reach(@bottom + shift.y),
    right: reach(@right + shift.x),
    top: reach(@top + shift.y),
  }
}

fn reach(position: i128) -> Reach fails DiagramTooLarge {
  Reach.of(position) else fail DiagramTooLarge {}
}

// The claims are written in these terms.

pub spec fn Room.area(self) -> Area {
  Area { left: @left, bottom: @bottom, right: @right, top: @top }
}

internal spec fn Shift.vector(self) -> Vector { Vector { x: @x, y: @y } }
