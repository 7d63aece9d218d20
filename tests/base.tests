// Plans and diagrams with a base, which were worked out by hand.

import ../slideapart {
  BadBase, Direction, Group, LayoutError, Plan, Polygon, down, left, right, take_apart,
  take_apart_with_base, up,
}
import ./shapes { block, box, cabinet, cup }

fn slides(plan: Plan) -> List<(List<Size>, Direction, List<Size>)> {
  plan.disassembly().map(slide => (slide.pieces, slide.direction, plan.standing(slide)))
}

fn chassis() -> List<Polygon> {
  [box(0, 0, 10, 1), box(0, 1, 2, 3), box(4, 1, 6, 3), box(8, 1, 10, 3)]
}

fn stack() -> List<Polygon> { [box(0, 0, 4, 1), box(0, 1, 4, 2), box(0, 2, 4, 3)] }

fn filled_cup() -> List<Polygon> { [cup(0, 0), box(2, 2, 4, 4)] }

test "the blocks come off a chassis that's the base" {
  expect slides(take_apart_with_base(chassis(), [right, up], base: 0))
    == [([3], right, [0, 1, 2]), ([2], right, [0, 1]), ([1], right, [0])]
}

test "what can't leave a base in one direction stays with it, and leaves in its turn" {
  expect slides(take_apart_with_base(stack(), [up, down], base: 1))
    == [([2], up, [0, 1]), ([0], down, [1])]
}

test "a direction in which only the base could go is passed over" {
  expect slides(take_apart_with_base(filled_cup(), [up, down], base: 1)) == [([0], down, [1])]
  expect slides(take_apart_with_base(filled_cup(), [up, down], base: 0)) == [([1], up, [0])]
}

test "a group that can only come apart by moving its base does so, and isn't called locked" {
  expect slides(take_apart_with_base(filled_cup(), [left, up], base: 1)) == [([1], up, [0])]
  expect slides(take_apart_with_base(stack(), [up], base: 1)) == [([2], up, [0, 1]), ([1], up, [0])]
}

test "a base that had to move stays again as soon as it can" {
  // The drawer has to come out of the case, but needn't then go left, away from its key.
  expect slides(take_apart_with_base(cabinet()[..3], [up, left, right], base: 1))
    == [([1, 2], up, [0]), ([2], right, [1])]
}

test "a base that's locked in shows the same strikes as with no base" {
  directions = [left, right][..each(0, 2)]
  expect take_apart_with_base(filled_cup(), directions, base: each(0, 1)).groups
    == take_apart(filled_cup(), directions).groups
}

test "one box as its own base is a single leaf" {
  expect take_apart_with_base([block(0, 0)], [up], base: 0).groups
    == [Group { pieces: [0], outcome: :single }]
}

test "a base that isn't one of the pieces is refused" {
  bad = each(2, -1, Int.max_value(), Int.min_value())
  expect take_apart_with_base(filled_cup(), [up, down], bad) fails BadBase { base } and base == bad
  expect take_apart_with_base([], [up], base: 0) fails BadBase { base: 0 }
  expect "{BadBase { base: -1 }}" == "the base, -1, isn't the position of a piece"
}

test "bad pieces are reported before a bad base" {
  expect take_apart_with_base(
    filled_cup() + [box(2, 2, 4, 4)],
    [up, down],
    base: 3,
  ) fails LayoutError.overlap(1, 2)
}

// This would stop compiling if a call with no base could fail in a new way.
fn first_bad_piece(pieces: [Polygon]) -> Size? {
  _ = take_apart(pieces, [up]) catch e {
    return match e {
      :bad_outline(piece) | :bad_hole(piece) | :overlap(piece, _) => piece
    }
  }

  none
}

test "a program that names no base has no new failure to handle" {
  expect first_bad_piece(filled_cup() + [box(2, 2, 4, 4)]) == 1
}
