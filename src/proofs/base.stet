// Why a base only moves when it has to.

part of plan

proof fn held_members_stay(
  obstacles: [List<Size>],
  pieces: [Polygon],
  held: [Size],
  base: Size,
  group: [Size],
  direction: Direction,
) {
  require blocking.are_obstacles(obstacles, pieces, group, direction)
  require every piece in held { ordering.stays_with(piece, base, group, obstacles) }

  // `moves` has to fit in a real list, as every real group does. The prover only asks for this in a
  // program that imports the package, where a lemma's lists may be of any size.
  require group.size <= Size.max_items()
  claim meaning.are_held(pieces, held, base, group, direction)

  prove every going: List<Size> {
    if meaning.is_unblocked(pieces, going, group, direction) and not going.has(base) {
      every piece in held { not going.has(piece) }
    }
  } by {
    moves = group.map(piece => going.has(piece))
    prove not ordering.is_blocked(moves, obstacles)
    prove every member in 0..group.size {
      every holder in 0..group.size {
        if group[holder] == base and ordering.is_held(member, holder, obstacles) {
          not moves[member]
        }
      }
    }
  }
}

// A base that's in a slide isn't in the last part, where it would be if anything could leave it.
pub proof fn a_moving_base_is_needed(
  plan: Plan,
  slide: Slide,
  pieces: [Polygon],
  directions: [Direction],
  base: Size,
) {
  require plan.is_tree_of(pieces.size), plan.keeps_base(pieces, directions, base)
  require plan.has_slide(slide), slide.pieces.has(base)
  claim every direction in directions {
    meaning.needs_base(pieces, plan.groups[slide.group].pieces, base, direction)
  }

  one_part_holds(plan, pieces.size, slide.group, base)
}

// Where the base slides away from the last part, that part could leave the opposite way instead.
pub proof fn the_last_part_could_go_back(
  plan: Plan,
  slide: Slide,
  pieces: [Polygon],
  directions: [Direction],
  base: Size,
) {
  require plan.is_tree_of(pieces.size), plan.is_clear(pieces, directions)
  require insides.strikes_are_real(pieces), plan.has_slide(slide), slide.pieces.has(base)

  spec (group, back) = (plan.groups[slide.group].pieces, slide.direction.opposite())
  claim directions.has(slide.direction) and not meaning.needs_base(pieces, group, base, back)

  parts = parts_at(plan, slide.group)
  last = plan.groups[parts[parts.size - 1]].pieces
  a_part_is_within(plan, pieces.size, slide.group, slide.turn)
  a_part_is_within(plan, pieces.size, slide.group, parts.size - 1)
  one_part_holds(plan, pieces.size, slide.group, base)
  prove holds(plan, parts[parts.size - 1], last[0])
  prove group.has(last[0])
  prove every a in group {
    every b in group {
      if last.has(a) and not last.has(b) { not meaning.strikes(pieces, a, b, back) }
    }
  } by {
    if last.has(a) and not last.has(b) {
      one_part_holds(plan, pieces.size, slide.group, b)
      turn = turn_of(plan, slide.group, b)
      prove holds(plan, parts[turn], b) and turn < parts.size - 1
      prove meaning.can_slide(pieces, plan.groups[parts[turn]].pieces, last, slide.direction)
      prove not meaning.strikes(pieces, b, a, slide.direction)
      passing_is_mutual(pieces[a], pieces[b], back, slide.direction)
    }
  }

  prove meaning.is_unblocked(pieces, last, group, back)
}

proof fn passing_is_mutual(moving: Polygon, still: Polygon, direction: Direction, back: Direction) {
  require back.x == -direction.x and back.y == -direction.y
  claim if insides.passes_through(moving, still, direction) {
    insides.passes_through(still, moving, back)
  }

  prove every trip: insides.Trip {
    if trip.distance > 0
        and insides.is_inside(moving, trip.start)
        and insides.is_inside(still, trip.end(direction)) {
      insides.passes_through(still, moving, back)
    }
  } by {
    prove insides.Trip { start: trip.end(direction), distance: trip.distance }.end(back)
      == trip.start
  }
}
