// Finds an order and directions in which flat pieces can be slid out of an assembly, singly or in
// groups, and shows what blocks the rest.
//
// A piece is known by its position in the list that you pass. What the calls promise is spelled out
// at the end of this file.

pub module

import ./src/blocking
import ./src/diagram
import ./src/geometry
import ./src/insides
import ./src/layout
import ./src/meaning
import ./src/plan
import ./src/room
import ./src/spacing

pub type Coordinate = geometry.Coordinate
pub type Point = geometry.Point
pub type Polygon = geometry.Polygon
pub type Direction = geometry.Direction
pub type LayoutError = layout.LayoutError
pub type BadBase = plan.BadBase
pub type Strike = blocking.Strike
pub type Plan = plan.Plan
pub type Group = plan.Group
pub type Outcome = plan.Outcome
pub type Separation = plan.Separation
pub type Slide = plan.Slide
pub type Gap = spacing.Gap
pub type Diagram = diagram.Diagram
pub type Move = diagram.Move
pub type Distance = room.Distance
pub type Shift = room.Shift
pub type Rectangle = diagram.Rectangle
pub type DiagramTooLarge = room.DiagramTooLarge

pub const max_coordinate = geometry.max_coordinate

// These take y to grow upward.
pub const up: Direction = geometry.up
pub const down: Direction = geometry.down
pub const left: Direction = geometry.left
pub const right: Direction = geometry.right

// Takes the assembly apart as far as the directions allow. Each group is separated in the first of
// them that lets any part of it go, so list them in the order that you prefer.
pub fn take_apart(pieces: [Polygon], directions: [Direction]) -> Plan fails LayoutError {
  claim terminates
  claim if succeeds { keeps_plan_promises(result, pieces, directions) }

  layout.check(pieces)
  plan.build(pieces, directions)
}

// Like `take_apart`, but the piece at position `base` stays where it is, and the others slide away
// from it. It only moves where nothing can leave its group without it, and yet the group isn't
// locked.
pub fn take_apart_with_base(pieces: [Polygon], directions: [Direction], base: Int) -> Plan
    fails LayoutError | BadBase {
  claim terminates
  claim if succeeds { keeps_plan_promises(result, pieces, directions) }

  // A base that isn't one of the pieces gets no plan, and no other is called bad.
  claim if succeeds { 0 <= base < pieces.size }
  claim if fails BadBase(_) { not (0 <= base < pieces.size) }

  // Every piece that can go without the base does, in the first direction that lets any.
  claim if succeeds { result.keeps_base(pieces, directions, Size(base)) }

  layout.check(pieces)
  if not (0 <= base < pieces.size) { fail BadBase { base } }
  plan.build(pieces, directions, Size(base))
}

// Makes the same plan as `take_apart`, and lays out its exploded diagram. Each part goes just far
// enough, in whole steps of its direction, to be opened with the gap between it and the others.
pub fn explode(pieces: [Polygon], directions: [Direction], gap: Gap) -> Diagram
    fails LayoutError | DiagramTooLarge {
  claim terminates
  claim if succeeds { keeps_diagram_promises(result, pieces, gap) }

  // It has the plan of `take_apart`.
  claim if succeeds {
    take_apart(pieces, directions) returns same and result.plan.groups == same.groups
  }

  found = take_apart(pieces, directions)
  proof plan.clear_parts_miss(found, pieces, directions)
  diagram.build(pieces, found, gap)
}

// Like `explode`, but with the plan of `take_apart_with_base`.
pub fn explode_with_base(pieces: [Polygon], directions: [Direction], gap: Gap, base: Int) -> Diagram
    fails LayoutError | BadBase | DiagramTooLarge {
  claim terminates
  claim if succeeds { keeps_diagram_promises(result, pieces, gap) }

  // It has the plan of `take_apart_with_base`.
  claim if succeeds {
    take_apart_with_base(pieces, directions, base) returns same
      and result.plan.groups == same.groups
  }

  // A base that isn't one of the pieces gets no diagram, and no other is called bad.
  claim if succeeds { 0 <= base < pieces.size }
  claim if fails BadBase(_) { not (0 <= base < pieces.size) }

  found = take_apart_with_base(pieces, directions, base)
  proof plan.clear_parts_miss(found, pieces, directions)
  diagram.build(pieces, found, gap)
}

// Lists which pieces would strike which others, if each slid alone and endlessly in this direction.
// The list is ordered by piece, and then by obstacle.
pub fn strikes(pieces: [Polygon], direction: Direction) -> List<Strike> fails LayoutError {
  claim if succeeds { keeps_piece_promises(pieces) }
  claim if succeeds {
    every strike: Strike {
      result.has(strike)
        == (strike.direction == direction
          and strike.piece != strike.obstacle
          and meaning.strikes(pieces, strike.piece, strike.obstacle, direction))
    }
  }

  layout.check(pieces)
  everything = List.filled_by(pieces.size, piece => Size(piece))
  prove every strike: Strike {
    if strike.piece < pieces.size and strike.obstacle < pieces.size {
      everything[strike.piece] == strike.piece and everything[strike.obstacle] == strike.obstacle
    }
  }

  blocking.strikes(pieces, everything, direction)
}

// The promises that the calls share. proved.stet has those that take several calls to state.

// What's promised of the pieces, by every call that accepts them.
spec fn keeps_piece_promises(pieces: [Polygon]) -> Bool {
  // No two of them overlap.
  insides.are_apart(pieces)
    // A strike is just a slide through another piece's inside. So touching never blocks.
    and insides.strikes_are_real(pieces)
}

// What's promised of every plan, with a base or without.
spec fn keeps_plan_promises(found: Plan, pieces: [Polygon], directions: [Direction]) -> Bool {
  keeps_piece_promises(pieces)
    // The groups form a tree, and each piece ends in exactly one of its leaves.
    and found.is_tree_of(pieces.size)
    and (every piece in 0..pieces.size { found.times_in_leaves(piece) == 1 })
    // No part slides through a piece of its subassembly, or in a direction that isn't allowed.
    and found.is_clear(pieces, directions)
    // No part of a locked group can leave, and it lists just the strikes among its pieces.
    and found.is_stuck(pieces, directions)
}

// What's promised of every diagram, with a base or without.
spec fn keeps_diagram_promises(drawn: Diagram, pieces: [Polygon], gap: Gap) -> Bool {
  // It's of these pieces, and has a move for each of its plan's slides.
  diagram.pieces_of(drawn) == pieces
    and diagram.has_each_slide(drawn.moves, drawn.plan)
    // No piece ever passes through the inside of any other.
    and diagram.never_collide(pieces, drawn.moves)
    // Any two leaves end at least the gap apart.
    and diagram.leaves_end_clear(drawn.plan, pieces, drawn.moves, gap)
    // No piece ever leaves the frame.
    and diagram.is_framed(drawn.frame, drawn.moves, pieces)
}
