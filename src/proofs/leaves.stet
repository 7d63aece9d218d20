// Why any two leaves end clear of each other. They're in different parts of some separation, and
// each stays in its part's room.

part of diagram

spec fn Worksheet.step(self, group: Int) -> Vector {
  if @plan.groups.get(group)?.outcome is some(:separated(separation)) {
    spacing.vector_of(spacing.step_of(separation.direction))
  } else {
    zero()
  }
}

// A part's room where it ends up, within its group.
spec fn Worksheet.end(self, group: Int, turn: Int) -> Area {
  require 0 <= turn < parts_at(@plan, group).size

  @room(parts_at(@plan, group)[turn]).plus(@shift(group, turn))
}

proof fn Worksheet.parts_stay_clear(self, group: Size, turn: Size, later: Size) {
  require @is_consistent(), turn < later < parts_at(@plan, group).size
  claim stays_clear(@end(group, turn), @end(group, later), @step(group), @gap)
  claim are_clear(@end(group, turn), @end(group, later), @gap)

  prove is_opened(group, @placements, @plan, @gap)
  prove is_clear_after(
    @end(group, turn),
    @end(group, later),
    @step(group),
    Fraction { numerator: 0, denominator: 1 },
    @gap,
  )
}

spec fn Worksheet.is_leaf_within(self, leaf: Size, group: Size) -> Bool {
  group <= leaf < @plan.groups.size and parts_at(@plan, leaf).is_empty() and every piece: Size {
    if holds(@plan, leaf, piece) { holds(@plan, group, piece) }
  }
}

// The turn of the part that a leaf is in.
spec fn Worksheet.turn_of_leaf(self, leaf: Size, group: Size) -> Int {
  opaque

  require @is_consistent(), @is_leaf_within(leaf, group), group < leaf
  claim 0 <= result < parts_at(@plan, group).size
      and group < parts_at(@plan, group)[result]
      and @is_leaf_within(leaf, parts_at(@plan, group)[result]) by {
    @a_group_has_a_piece(leaf)
    @a_leaf_is_in_one_part(leaf, group, @plan.groups[leaf].pieces[0])
  }

  turn_of(@plan, group, @plan.groups[leaf].pieces.first() else 0)
}

proof fn Worksheet.a_group_has_a_piece(self, group: Size) {
  require @is_consistent(), group < @plan.groups.size
  claim @plan.groups[group].pieces.size > 0 and holds(@plan, group, @plan.groups[group].pieces[0])
}

proof fn Worksheet.a_leaf_is_in_one_part(self, leaf: Size, group: Size, piece: Size) {
  require @is_consistent(), @is_leaf_within(leaf, group), group < leaf, holds(@plan, leaf, piece)

  spec (parts, turn) = (parts_at(@plan, group), turn_of(@plan, group, piece))
  claim 0 <= turn < parts.size and group < parts[turn] and @is_leaf_within(leaf, parts[turn])

  tree.holders_nest(@plan, @pieces.size, group, leaf, piece)
  if parts[turn] < leaf {
    tree.holders_nest(@plan, @pieces.size, parts[turn], leaf, piece)
  }
}

// A leaf has no other leaf within it.
proof fn Worksheet.is_above_both(self, group: Size, first: Size, second: Size) {
  require @is_consistent(),
    first != second,
    @is_leaf_within(first, group),
    @is_leaf_within(second, group)
  claim group < first and group < second

  prove parts_at(@plan, group).size > @turn_of_leaf(max(first, second), group)
}

// A piece's bounds in the finished diagram, leaving out the moves of the groups before `from`.
spec fn Worksheet.finish(self, from: Size, piece: Size) -> Area {
  @start(piece).plus(@travel(from, piece, @moves.size))
}

proof fn Worksheet.finishes_with_its_part(self, group: Size, turn: Size, piece: Size) {
  require @is_consistent(), turn < parts_at(@plan, group).size

  spec part = parts_at(@plan, group)[turn]

  require holds(@plan, part, piece)

  claim @finish(group, piece) == @finish(part, piece).plus(@shift(group, turn))
  claim @end(group, turn).holds(@finish(group, piece))

  tree.a_part_is_within(@plan, @pieces.size, group, turn)
  tree.one_part_holds(@plan, @pieces.size, group, piece)
  @travels_add_up(group, piece, @moves.size)
  @stays_in_room(part, piece, @moves.size)
}

spec fn Worksheet.divides(self, way: Way, group: Size, first: Size, second: Size) -> Bool {
  every a: Size {
    every b: Size {
      if holds(@plan, first, a) and holds(@plan, second, b) {
        way.divides(@finish(group, a), @finish(group, b), @gap)
      }
    }
  }
}

proof fn Worksheet.leaves_divide(self, group: Size, first: Size, second: Size) {
  require @is_consistent(),
    first != second,
    @is_leaf_within(first, group),
    @is_leaf_within(second, group)
  decreases @plan.groups.size - group
  claim any way: Way { @divides(way, group, first, second) }

  @is_above_both(group, first, second)
  (ours, theirs) = (@turn_of_leaf(first, group), @turn_of_leaf(second, group))
  if ours == theirs {
    part = parts_at(@plan, group)[ours]
    @leaves_divide(part, first, second)
    prove every piece: Size {
      if holds(@plan, part, piece) {
        @finish(group, piece) == @finish(part, piece).plus(@shift(group, ours))
      }
    } by {
      @finishes_with_its_part(group, ours, piece)
    }

    prove every way: Way {
      if @divides(way, part, first, second) { @divides(way, group, first, second) }
    }
  } else {
    @parts_stay_clear(group, min(ours, theirs), max(ours, theirs))
    prove every piece: Size {
      if holds(@plan, first, piece) { @end(group, ours).holds(@finish(group, piece)) }
    } by {
      @finishes_with_its_part(group, ours, piece)
    }

    prove every piece: Size {
      if holds(@plan, second, piece) { @end(group, theirs).holds(@finish(group, piece)) }
    } by {
      @finishes_with_its_part(group, theirs, piece)
    }
  }
}

proof fn Worksheet.two_leaves_end_clear(self, first: Size, second: Size) {
  require @is_consistent(), first < second < @plan.groups.size
  require @plan.groups[first].outcome is not :separated(_),
    @plan.groups[second].outcome is not :separated(_)

  spec (ours, theirs) = (@plan.groups[first].pieces, @plan.groups[second].pieces)
  claim any way: Way { end_divided(way, ours, theirs, @pieces, @moves, @gap) }

  prove @plan.is_tree_of(@pieces.size)
  prove every piece: Size {
    if holds(@plan, first, piece) or holds(@plan, second, piece) {
      piece < @pieces.size
        and holds(@plan, 0, piece)
        and holds_piece(@start(piece), @pieces[piece])
        and @travel(0, piece, @moves.size) == offset_of(piece, @moves, @moves.size)
    }
  } by {
    @travel_is_offset(piece, @moves.size)
  }

  @leaves_divide(0, first, second)
  prove every piece in ours { holds(@plan, first, piece) }
  prove every piece in theirs { holds(@plan, second, piece) }
  prove every way: Way {
    if @divides(way, 0, first, second) { end_divided(way, ours, theirs, @pieces, @moves, @gap) }
  }
}

proof fn Worksheet.spreads_leaves(self) {
  require @is_consistent()
  claim leaves_end_clear(@plan, @pieces, @moves, @gap)

  prove every second in 0..@plan.groups.size {
    every first in 0..second {
      (ours, theirs) = (@plan.groups[first], @plan.groups[second])
      if ours.outcome is not :separated(_) and theirs.outcome is not :separated(_) {
        any way: Way {
          end_divided(way, ours.pieces, theirs.pieces, @pieces, @moves, @gap)
        }
      }
    }
  } by {
    if @plan.groups[first].outcome is not :separated(_)
        and @plan.groups[second].outcome is not :separated(_) {
      @two_leaves_end_clear(first, second)
    }
  }
}
