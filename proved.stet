// Laws that take several calls to state. This file is only here for its proofs.

import ./slideapart { Direction, Group, Plan, Point, Polygon, Slide, Strike }
import ./src/geometry
import ./src/insides { passes_through }
import ./src/meaning { can_slide, side_at, turned_x, turned_y }
import ./src/plan as tree { slide_is_clear }

// Makes either of the package's calls, so that each law covers plans with a base and without.
pub fn plan_for(pieces: [Polygon], directions: [Direction], base: Int?) -> Plan {
  piece = base else return slideapart.take_apart(pieces, directions)
  slideapart.take_apart_with_base(pieces, directions, piece)
}

// No slide that's listed strikes a piece that it leaves behind.
pub proof fn disassembly_is_clear(
  pieces: [Polygon],
  directions: [Direction],
  base: Int?,
  slide: Slide,
) {
  claim if plan_for(pieces, directions, base) returns plan
      and plan.disassembly() returns slides
      and slides.has(slide)
      and plan.standing(slide) returns standing {
    directions.has(slide.direction) and can_slide(pieces, slide.pieces, standing, slide.direction)
  }

  if plan_for(pieces, directions, base) returns plan
      and plan.disassembly() returns slides
      and slides.has(slide)
      and plan.standing(slide) returns standing {
    slide_is_clear(plan, slide, standing, pieces, directions)
  }
}

// Each part comes in by a path that's clear of the pieces that it joins.
pub proof fn assembly_is_clear(
  pieces: [Polygon],
  directions: [Direction],
  base: Int?,
  slide: Slide,
) {
  claim if plan_for(pieces, directions, base) returns plan
      and plan.assembly() returns slides
      and slides.has(slide)
      and plan.standing(slide) returns standing {
    can_slide(pieces, slide.pieces, standing, slide.direction.opposite())
  }

  if plan_for(pieces, directions, base) returns plan
      and plan.assembly() returns slides
      and slides.has(slide)
      and plan.standing(slide) returns standing {
    slide_is_clear(plan, slide.reversed(), standing, pieces, directions)
  }
}

// No listed slide carries a point inside its part to a point inside a piece that it leaves behind.
// In assembly, the same goes for the path that a part comes in by, and the pieces that it joins.
pub proof fn no_slide_enters_a_piece(
  pieces: [Polygon],
  directions: [Direction],
  base: Int?,
  slide: Slide,
) {
  claim if plan_for(pieces, directions, base) returns plan
      and plan.disassembly() returns slides
      and slides.has(slide)
      and plan.standing(slide) returns standing {
    stays_outside(pieces, slide.pieces, standing, slide.direction)
  }

  claim if plan_for(pieces, directions, base) returns plan
      and plan.assembly() returns slides
      and slides.has(slide)
      and plan.standing(slide) returns standing {
    stays_outside(pieces, slide.pieces, standing, slide.direction.opposite())
  }

  disassembly_is_clear(pieces, directions, base, slide)
  assembly_is_clear(pieces, directions, base, slide)
}

pub spec fn stays_outside(
  pieces: [Polygon],
  moving: [Size],
  still: [Size],
  direction: Direction,
) -> Bool {
  every a in 0..pieces.size {
    every b in 0..pieces.size {
      if moving.has(a) and still.has(b) { not passes_through(pieces[a], pieces[b], direction) }
    }
  }
}

// Each piece is in exactly one of the leaves that are listed.
pub proof fn each_piece_is_in_one_leaf(
  pieces: [Polygon],
  directions: [Direction],
  base: Int?,
  piece: Size,
) {
  require piece < pieces.size
  claim if plan_for(pieces, directions, base) returns plan and plan.leaves() returns leaves {
    leaves.sum(leaf => leaf.pieces.count_of(piece)) == 1
  }
}

// The locked groups are just the leaves with several pieces. So if none is listed, every piece has
// come free.
pub proof fn locked_groups_are_what_is_left(
  pieces: [Polygon],
  directions: [Direction],
  base: Int?,
  group: Group,
) {
  claim if plan_for(pieces, directions, base) returns plan
      and plan.leaves() returns leaves
      and plan.locked_groups() returns locked {
    locked.count_of(group) == if group.pieces.size > 1 { leaves.count_of(group) } else { 0 }
  }
}

// No part of a group that's listed as locked can leave, and it shows just the strikes among its
// pieces.
pub proof fn locked_groups_are_stuck(
  pieces: [Polygon],
  directions: [Direction],
  base: Int?,
  group: Group,
) {
  claim if plan_for(pieces, directions, base) returns plan
      and plan.locked_groups() returns locked
      and locked.has(group) {
    (every direction in directions { meaning.is_locked(pieces, group.pieces, direction) })
      and group.outcome is :locked(strikes)
      and every strike: Strike {
        strikes.has(strike)
          == (directions.has(strike.direction) and strike.is_among(pieces, group.pieces))
      }
  }
}

// Whichever part of a locked group tried to leave, in any allowed direction, some point inside it
// would enter a piece that stays.
pub proof fn a_lock_is_real(
  pieces: [Polygon],
  directions: [Direction],
  base: Int?,
  group: Group,
  leaving: Set<Size>,
  direction: Direction,
) {
  require directions.has(direction)
  require any piece in group.pieces { leaving.has(piece) }
  require any piece in group.pieces { not leaving.has(piece) }
  claim if plan_for(pieces, directions, base) returns plan
      and plan.locked_groups() returns locked
      and locked.has(group) {
    any a in group.pieces {
      any b in group.pieces {
        leaving.has(a) and not leaving.has(b) and enters(pieces, a, b, direction)
      }
    }
  }

  // The group is locked in terms of strikes, and `take_apart` claims that those are real.
  locked_groups_are_stuck(pieces, directions, base, group)
  prove if meaning.is_locked(pieces, group.pieces, direction) {
    not meaning.can_leave(pieces, leaving, group.pieces, direction)
  }
}

// The base is only in a slide if no part of its group could leave without it, in any allowed
// direction.
pub proof fn a_base_only_moves_if_it_must(
  pieces: [Polygon],
  directions: [Direction],
  base: Size,
  slide: Slide,
) {
  require slide.pieces.has(base)
  claim if slideapart.take_apart_with_base(pieces, directions, base) returns plan
      and plan.disassembly() returns slides
      and slides.has(slide) {
    every direction in directions {
      meaning.needs_base(pieces, plan.groups[slide.group].pieces, base, direction)
    }
  }

  if slideapart.take_apart_with_base(pieces, directions, base) returns plan
      and plan.disassembly() returns slides
      and slides.has(slide) {
    tree.a_moving_base_is_needed(plan, slide, pieces, directions, base)
  }
}

// If each direction's opposite is allowed too, the base is in no slide.
pub proof fn opposites_keep_the_base_still(
  pieces: [Polygon],
  directions: [Direction],
  base: Size,
  slide: Slide,
) {
  require every direction in directions { directions.has(direction.opposite()) }
  claim if slideapart.take_apart_with_base(pieces, directions, base) returns plan
      and plan.disassembly() returns slides
      and slides.has(slide) {
    not slide.pieces.has(base)
  }

  if slideapart.take_apart_with_base(pieces, directions, base) returns plan
      and plan.disassembly() returns slides
      and slides.has(slide)
      and slide.pieces.has(base) {
    tree.a_moving_base_is_needed(plan, slide, pieces, directions, base)
    tree.the_last_part_could_go_back(plan, slide, pieces, directions, base)
  }
}

// A piece is listed as striking another just when it would pass through its inside. So one that
// only slides along edges or past corners isn't, whatever the shapes are.
pub proof fn only_insides_block(pieces: [Polygon], strike: Strike) {
  claim if slideapart.strikes(pieces, strike.direction) returns strikes {
    strikes.has(strike)
      == (strike.piece != strike.obstacle
        and enters(pieces, strike.piece, strike.obstacle, strike.direction))
  }
}

// The same as `passes_through`, for two positions in a list of pieces.
pub spec fn enters(pieces: [Polygon], moving: Size, still: Size, direction: Direction) -> Bool {
  moving < pieces.size
    and still < pieces.size
    and passes_through(pieces[moving], pieces[still], direction)
}

// `touching_is_allowed` and `a_tight_slot_is_allowed` check the definitions. `only_insides_block`
// says that a strike is the same as a slide through an inside, so it would still hold if both were
// defined to include a touch. These show, from the corners alone, that common touches aren't
// strikes.

// Pieces on the two sides of a line along the slide don't block each other, even if both touch it.
pub proof fn touching_is_allowed(left: [Point], right: [Point], line: Point, direction: Direction) {
  require every corner in left { turned_x(corner, direction) <= turned_x(line, direction) }
  require every corner in right { turned_x(corner, direction) >= turned_x(line, direction) }
  claim not meaning.would_strike(left, right, direction)
  claim not meaning.would_strike(right, left, direction)

  // A side can only be above another if their shadows overlap, whichever is moving.
  prove every a in 0..left.size {
    every b in 0..right.size {
      not meaning.is_above(side_at(left, a, direction), side_at(right, b, direction))
        and not meaning.is_above(side_at(right, b, direction), side_at(left, a, direction))
    }
  } by {
    (ours, theirs) = (side_at(left, a, direction), side_at(right, b, direction))
    if meaning.is_above(ours, theirs) { geometry.above_reaches_higher(ours, theirs) }

    // The same goes the other way round.
    if meaning.is_above(theirs, ours) { geometry.above_reaches_higher(theirs, ours) }
  }
}

// The space between two walls that run along the slide, ahead of a floor, in the turned plane.
pub spec data Slot { left: Int, right: Int, floor: Int }

pub spec fn Slot.holds(self, corner: Point, direction: Direction) -> Bool {
  @left <= turned_x(corner, direction) <= @right and turned_y(corner, direction) >= @floor
}

// Whether a side is wholly behind a wall or the floor. It may lie along one.
pub spec fn Slot.is_clear_of(self, side: meaning.Side) -> Bool {
  side.right_x <= @left or side.left_x >= @right or max(side.left_y, side.right_y) <= @floor
}

// A piece leaves a slot without striking its holder, even if it touches both walls and the floor.
pub proof fn a_tight_slot_is_allowed(
  peg: [Point],
  holder: [Point],
  slot: Slot,
  direction: Direction,
) {
  require every corner in peg { slot.holds(corner, direction) }
  require every at in 0..holder.size { slot.is_clear_of(side_at(holder, at, direction)) }
  claim not meaning.would_strike(peg, holder, direction)

  prove every a in 0..peg.size {
    every b in 0..holder.size {
      not meaning.is_above(side_at(holder, b, direction), side_at(peg, a, direction))
    }
  } by {
    (ours, theirs) = (side_at(peg, a, direction), side_at(holder, b, direction))
    if meaning.is_above(theirs, ours) { geometry.above_reaches_higher(theirs, ours) }
  }
}
