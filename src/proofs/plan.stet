// Lemmas about the tree and its slides.

part of plan

proof fn tangled_is_locked(
  obstacles: [List<Size>],
  pieces: [Polygon],
  group: [Size],
  direction: Direction,
) {
  require blocking.are_obstacles(obstacles, pieces, group, direction)

  // `moves` has to fit in a real list, as every real group does. The prover only asks for this in a
  // program that imports the package, where a lemma's lists may be of any size.
  require group.size <= Size.max_items()
  claim if ordering.is_tangled(obstacles) { meaning.is_locked(pieces, group, direction) }

  if ordering.is_tangled(obstacles) {
    prove every leaving: Set<Size> { not meaning.can_leave(pieces, leaving, group, direction) } by {
      moves = group.map(piece => leaving.has(piece))
      prove if moves.has(true) and moves.has(false) { ordering.is_blocked(moves, obstacles) }
    }
  }
}

// The most groups that the trees of these ones could have between them.
spec fn most_groups(roots: [List<Size>]) -> Int {
  2 * roots.sum(members => members.size) - roots.size
}

// The groups that are still to do lose their first, and gain its parts.
proof fn queue_moves_on(before: [List<Size>], after: [List<Size>], at: Int, piece: Size) {
  require 0 <= at < before.size, before.is_prefix_of(after)
  claim after[at + 1..].sum(part => part.count_of(piece)) + before[at].count_of(piece)
    == before[at..].sum(part => part.count_of(piece))
      + after[before.size..].sum(part => part.count_of(piece))
  claim most_groups(after[at + 1..]) + 2 * before[at].size - 1
    == most_groups(before[at..]) + most_groups(after[before.size..])
}

// The slide's part is clear of each later part, and so of all the pieces in them.
pub proof fn slide_is_clear(
  plan: Plan,
  slide: Slide,
  standing: [Size],
  pieces: [Polygon],
  directions: [Direction],
) {
  require plan.is_clear(pieces, directions), plan.has_slide(slide)
  require every piece in standing { plan.is_left_by(slide, piece) }
  claim directions.has(slide.direction)
  claim meaning.can_slide(pieces, slide.pieces, standing, slide.direction)

  if plan.groups[slide.group].outcome is :separated(Separation { parts, .. }) {
    prove every later in slide.turn + 1..parts.size {
      meaning.can_slide(pieces, slide.pieces, plan.groups[parts[later]].pieces, slide.direction)
    }
  }
}
