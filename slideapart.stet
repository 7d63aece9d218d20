// Finds an order and directions in which flat pieces can be slid out of an assembly, singly or in
// groups, and shows what blocks the rest.
//
// A piece is known by its position in the list that you pass.

pub module

import ./src/blocking
import ./src/geometry
import ./src/layout
import ./src/plan

pub type Coordinate = geometry.Coordinate
pub type Point = geometry.Point
pub type Polygon = geometry.Polygon
pub type Direction = geometry.Direction
pub type LayoutError = layout.LayoutError
pub type Strike = blocking.Strike
pub type Plan = plan.Plan
pub type Group = plan.Group
pub type Outcome = plan.Outcome
pub type Separation = plan.Separation
pub type Slide = plan.Slide

pub const max_coordinate = geometry.max_coordinate

// These take y to grow upward.
pub const up: Direction = geometry.up
pub const down: Direction = geometry.down
pub const left: Direction = geometry.left
pub const right: Direction = geometry.right

// Takes the assembly apart as far as the directions allow. Each group is separated in the first of
// them that lets any part of it go, so list them in the order that you prefer.
pub fn take_apart(pieces: [Polygon], directions: [Direction]) -> Plan fails LayoutError {
  layout.check(pieces)
  Plan.of(pieces, directions)
}

// Lists which pieces would strike which others, if each slid alone and endlessly in this direction.
// The list is ordered by piece, and then by obstacle.
pub fn strikes(pieces: [Polygon], direction: Direction) -> List<Strike> fails LayoutError {
  layout.check(pieces)
  blocking.strikes(pieces, List.filled_by(pieces.size, piece => Size(piece)), direction)
}
