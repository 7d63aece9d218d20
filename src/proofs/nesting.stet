// How the groups that hold a piece nest in each other, and which slides move it.

part of plan

// The parts of the group at a position, which has none unless it's separated.
pub spec fn parts_at(plan: Plan, at: Int) -> [Size] {
  if plan.groups.get(at)?.outcome is some(:separated(separation)) { separation.parts } else { [] }
}

pub spec fn holds(plan: Plan, at: Int, piece: Size) -> Bool {
  opaque

  0 <= at < plan.groups.size and plan.groups[at].pieces.has(piece)
}

pub spec fn is_tree(plan: Plan, count: Int) -> Bool {
  opaque

  plan.is_tree_of(count)
}

pub proof fn a_part_is_within(plan: Plan, count: Int, at: Int, turn: Int) {
  require is_tree(plan, count), 0 <= turn < parts_at(plan, at).size

  spec part = parts_at(plan, at)[turn]
  claim 0 <= at < part < plan.groups.size
  claim every piece: Size {
    if holds(plan, part, piece) { holds(plan, at, piece) }
  }
}

proof fn parts_share_out(plan: Plan, count: Int, at: Int, piece: Size) {
  require is_tree(plan, count), parts_at(plan, at).size > 0

  spec parts = parts_at(plan, at)
  claim every part in parts { at < part < plan.groups.size }
  claim every turn, part in parts { part == parts[0] + turn }
  claim every part in parts {
    plan.groups[part].pieces.count_of(piece) <= plan.groups[at].pieces.count_of(piece)
  }

  claim every later in 0..parts.size {
    every turn in 0..later {
      plan.groups[parts[turn]].pieces.count_of(piece)
          + plan.groups[parts[later]].pieces.count_of(piece)
        <= plan.groups[at].pieces.count_of(piece)
    }
  }

  claim if holds(plan, at, piece) {
    any part in parts { holds(plan, part, piece) }
  }

  shares = plan.members()[parts[0]..parts[0] + parts.size]
  prove shares.size == parts.size
    and every turn, part in parts { shares[turn] == plan.groups[part].pieces }
  prove shares.sum(share => share.count_of(piece)) == plan.groups[at].pieces.count_of(piece)
}

spec fn parent_of(plan: Plan, count: Int, child: Size) -> Int {
  opaque

  require is_tree(plan, count), 1 <= child < plan.groups.size
  claim 0 <= result < child and parts_at(plan, result).has(child) by {
    prove plan.groups.count(group => group.has_part(child)) == 1
    prove 0 <= result < plan.groups.size and plan.groups[result].has_part(child)
    prove plan.groups[result].divides(result, plan.members())
    prove parts_at(plan, result)[child - parts_at(plan, result)[0]] == child
  }

  plan.groups.find_where(group => group.has_part(child)) else -1
}

pub proof fn no_piece_is_repeated(plan: Plan, count: Int, at: Size, piece: Size) {
  require is_tree(plan, count), at < plan.groups.size
  decreases at
  claim plan.groups[at].pieces.count_of(piece) <= 1

  if at > 0 {
    parent = parent_of(plan, count, at)
    no_piece_is_repeated(plan, count, parent, piece)
  }
}

// The turn of the one part that holds a piece of a separated group.
pub spec fn turn_of(plan: Plan, at: Int, piece: Size) -> Int {
  opaque

  parts_at(plan, at).find_where(part => holds(plan, part, piece)) else -1
}

pub proof fn one_part_holds(plan: Plan, count: Int, at: Int, piece: Size) {
  require is_tree(plan, count), holds(plan, at, piece), parts_at(plan, at).size > 0

  spec (parts, turn) = (parts_at(plan, at), turn_of(plan, at, piece))
  claim 0 <= turn < parts.size and at < parts[turn] < plan.groups.size
  claim every other, part in parts { holds(plan, part, piece) == (other == turn) }

  parts_share_out(plan, count, at, piece)
  no_piece_is_repeated(plan, count, at, piece)
  prove every part in parts {
    if holds(plan, part, piece) { plan.groups[part].pieces.count_of(piece) > 0 }
  }
}

// The groups that hold a piece form one line of descent.
pub proof fn holders_nest(plan: Plan, count: Int, outer: Int, inner: Int, piece: Size) {
  require is_tree(plan, count), outer < inner, holds(plan, outer, piece), holds(plan, inner, piece)
  decreases inner

  spec (parts, turn) = (parts_at(plan, outer), turn_of(plan, outer, piece))
  claim 0 <= turn < parts.size and parts[turn] <= inner
  claim every other: Size {
    if holds(plan, inner, other) { holds(plan, outer, other) }
  }

  parent = parent_of(plan, count, inner)
  if parts_at(plan, parent).find(inner) is some(place) {
    a_part_is_within(plan, count, parent, place)
    one_part_holds(plan, count, parent, piece)
    if outer < parent { holders_nest(plan, count, outer, parent, piece) }
    if parent < outer { holders_nest(plan, count, parent, outer, piece) }
  }
}

// Whether no part would pass through the inside of a later part of its separation.
pub spec fn parts_miss(plan: Plan, pieces: [Polygon]) -> Bool {
  opaque

  every group in plan.groups {
    if group.outcome is :separated(Separation { direction, parts }) {
      every later in 0..parts.size {
        every turn in 0..later {
          every a in 0..pieces.size {
            every b in 0..pieces.size {
              if holds(plan, parts[turn], a) and holds(plan, parts[later], b) {
                not insides.passes_through(pieces[a], pieces[b], direction)
              }
            }
          }
        }
      }
    }
  }
}

pub proof fn clear_parts_miss(plan: Plan, pieces: [Polygon], directions: [Direction]) {
  require plan.is_clear(pieces, directions), insides.strikes_are_real(pieces)
  claim parts_miss(plan, pieces)
}
