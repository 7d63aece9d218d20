// Finds an order and directions in which flat pieces can be slid out of an assembly, singly or in
// groups, and shows what blocks the rest.
//
// A piece is known by its position in the list that you pass.

pub module

import ./src/blocking
import ./src/diagram
import ./src/geometry
import ./src/insides
import ./src/layout
import ./src/meaning
import ./src/plan
import ./src/room
import ./src/spacing

pub type Coordinate = geometry.Coordinate
pub type Point = geometry.Point
pub type Polygon = geometry.Polygon
pub type Direction = geometry.Direction
pub type LayoutError = layout.LayoutError
pub type BadBase = plan.BadBase
pub type Strike = blocking.Strike
pub type Plan = plan.Plan
pub type Group = plan.Group
pub type Outcome = plan.Outcome
pub type Separation = plan.Separation
pub type Slide = plan.Slide
pub type Gap = spacing.Gap
pub type Diagram = diagram.Diagram
pub type Move = diagram.Move
pub type Distance = room.Distance
pub type Shift = room.Shift
pub type Rectangle = diagram.Rectangle
pub type DiagramTooLarge = room.DiagramTooLarge

pub const max_coordinate = geometry.max_coordinate

// These take y to grow upward.
pub const up: Direction = geometry.up
pub const down: Direction = geometry.down
pub const left: Direction = geometry.left
pub const right: Direction = geometry.right

// Takes the assembly apart as far as the directions allow. Each group is separated in the first of
// them that lets any part of it go, so list them in the order that you prefer.
pub fn take_apart(pieces: [Polygon], directions: [Direction]) -> Plan fails LayoutError {
  claim terminates

  // Pieces that overlap get no plan.
  claim if succeeds { insides.are_apart(pieces) }

  // Below, a strike is just a slide through another piece's inside. So touching never blocks.
  claim if succeeds { insides.strikes_are_real(pieces) }

  // The groups form a tree, and each piece ends in exactly one of its leaves.
  claim if succeeds { result.is_tree_of(pieces.size) }
  claim if succeeds {
    every piece in 0..pieces.size { result.times_in_leaves(piece) == 1 }
  }

  // No part slides through a piece of its subassembly, or in a direction that isn't allowed.
  claim if succeeds { result.is_clear(pieces, directions) }

  // No part of a locked group can leave, and it lists just the strikes among its pieces.
  claim if succeeds { result.is_stuck(pieces, directions) }

  layout.check(pieces)
  plan.build(pieces, directions)
}

// Like `take_apart`, but the piece at position `base` stays where it is, and the others slide away
// from it. It only moves where nothing can leave its group without it, and yet the group isn't
// locked.
pub fn take_apart_with_base(pieces: [Polygon], directions: [Direction], base: Int) -> Plan
    fails LayoutError | BadBase {
  claim terminates

  // A base that isn't one of the pieces gets no plan, and no other is called bad.
  claim if succeeds { 0 <= base < pieces.size }
  claim if fails BadBase(_) { not (0 <= base < pieces.size) }

  // Every piece that can go without the base does, in the first direction that lets any.
  claim if succeeds { result.keeps_base(pieces, directions, Size(base)) }

  // These are the claims of `take_apart`.
  claim if succeeds {
    insides.are_apart(pieces) and insides.strikes_are_real(pieces)
  }

  claim if succeeds { result.is_tree_of(pieces.size) }
  claim if succeeds {
    every piece in 0..pieces.size { result.times_in_leaves(piece) == 1 }
  }

  claim if succeeds {
    result.is_clear(pieces, directions) and result.is_stuck(pieces, directions)
  }

  layout.check(pieces)
  if not (0 <= base < pieces.size) { fail BadBase { base } }
  plan.build(pieces, directions, Size(base))
}

// Makes the same plan as `take_apart`, and lays out its exploded diagram. Each part goes just far
// enough, in whole steps of its direction, to be opened with the gap between it and the others.
pub fn explode(pieces: [Polygon], directions: [Direction], gap: Gap) -> Diagram
    fails LayoutError | DiagramTooLarge {
  claim terminates

  // It has the same plan, with a move for each slide, and is of these pieces.
  claim if succeeds {
    take_apart(pieces, directions) returns same and result.plan.groups == same.groups
  }

  claim if succeeds { diagram.has_each_slide(result.moves, result.plan) }
  claim if succeeds { diagram.pieces_of(result) == pieces }

  // No piece ever passes through the inside of any other.
  claim if succeeds { diagram.never_collide(pieces, result.moves) }

  // Any two leaves end at least the gap apart.
  claim if succeeds {
    diagram.leaves_end_clear(result.plan, pieces, result.moves, gap)
  }

  // No piece ever leaves the frame.
  claim if succeeds { diagram.is_framed(result.frame, result.moves, pieces) }

  found = take_apart(pieces, directions)
  proof plan.clear_parts_miss(found, pieces, directions)
  diagram.build(pieces, found, gap)
}

// Like `explode`, but with the plan of `take_apart_with_base`.
pub fn explode_with_base(pieces: [Polygon], directions: [Direction], gap: Gap, base: Int) -> Diagram
    fails LayoutError | BadBase | DiagramTooLarge {
  claim terminates

  // A base that isn't one of the pieces gets no diagram, and no other is called bad.
  claim if succeeds { 0 <= base < pieces.size }
  claim if fails BadBase(_) { not (0 <= base < pieces.size) }

  // These are the claims of `explode`, for the plan with this base.
  claim if succeeds {
    take_apart_with_base(pieces, directions, base) returns same
      and result.plan.groups == same.groups
  }

  claim if succeeds { diagram.has_each_slide(result.moves, result.plan) }
  claim if succeeds { diagram.pieces_of(result) == pieces }
  claim if succeeds { diagram.never_collide(pieces, result.moves) }
  claim if succeeds {
    diagram.leaves_end_clear(result.plan, pieces, result.moves, gap)
  }

  claim if succeeds { diagram.is_framed(result.frame, result.moves, pieces) }

  found = take_apart_with_base(pieces, directions, base)
  proof plan.clear_parts_miss(found, pieces, directions)
  diagram.build(pieces, found, gap)
}

// Lists which pieces would strike which others, if each slid alone and endlessly in this direction.
// The list is ordered by piece, and then by obstacle.
pub fn strikes(pieces: [Polygon], direction: Direction) -> List<Strike> fails LayoutError {
  claim if succeeds { insides.are_apart(pieces) }

  // Below, a strike is just a slide through another piece's inside. So touching never blocks.
  claim if succeeds { insides.strikes_are_real(pieces) }

  claim if succeeds {
    every strike: Strike {
      result.has(strike)
        == (strike.direction == direction
          and strike.piece != strike.obstacle
          and meaning.strikes(pieces, strike.piece, strike.obstacle, direction))
    }
  }

  layout.check(pieces)
  everything = List.filled_by(pieces.size, piece => Size(piece))
  prove every strike: Strike {
    if strike.piece < pieces.size and strike.obstacle < pieces.size {
      everything[strike.piece] == strike.piece and everything[strike.obstacle] == strike.obstacle
    }
  }

  blocking.strikes(pieces, everything, direction)
}
