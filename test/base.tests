// Plans and diagrams with a base, which were worked out by hand.

import ../slideapart {
  BadBase, DiagramTooLarge, Direction, Group, LayoutError, Plan, Polygon, Rectangle, Shift, down,
  explode, explode_with_base, left, max_coordinate, right, take_apart, take_apart_with_base, up,
}
import ./helpers/calls { shifts }
import ./helpers/shapes { block, box, cabinet, cup }

fn slides(plan: Plan) -> List<(List<Size>, Direction, List<Size>)> {
  plan.disassembly().map(slide => (slide.pieces, slide.direction, plan.standing(slide)))
}

fn chassis() -> List<Polygon> {
  [box(0, 0, 10, 1), box(0, 1, 2, 3), box(4, 1, 6, 3), box(8, 1, 10, 3)]
}

fn stack() -> List<Polygon> { [box(0, 0, 4, 1), box(0, 1, 4, 2), box(0, 2, 4, 3)] }

fn filled_cup() -> List<Polygon> { [cup(0, 0), box(2, 2, 4, 4)] }

test "the blocks come off a chassis that's the base" {
  expect slides(take_apart_with_base(chassis(), [right, up], base: 0))
    == [([3], right, [0, 1, 2]), ([2], right, [0, 1]), ([1], right, [0])]
}

test "what can't leave a base in one direction stays with it, and leaves in its turn" {
  expect slides(take_apart_with_base(stack(), [up, down], base: 1))
    == [([2], up, [0, 1]), ([0], down, [1])]
}

test "a direction in which only the base could go is passed over" {
  expect slides(take_apart_with_base(filled_cup(), [up, down], base: 1)) == [([0], down, [1])]
  expect slides(take_apart_with_base(filled_cup(), [up, down], base: 0)) == [([1], up, [0])]
}

test "a group that can only come apart by moving its base does so, and isn't called locked" {
  expect slides(take_apart_with_base(filled_cup(), [left, up], base: 1)) == [([1], up, [0])]
  expect slides(take_apart_with_base(stack(), [up], base: 1)) == [([2], up, [0, 1]), ([1], up, [0])]
}

test "a base that had to move stays again as soon as it can" {
  // The drawer has to come out of the case, but needn't then go left, away from its key.
  expect slides(take_apart_with_base(cabinet()[..3], [up, left, right], base: 1))
    == [([1, 2], up, [0]), ([2], right, [1])]
}

test "a base that's locked in shows the same strikes as with no base" {
  directions = [left, right][..each(0, 2)]
  expect take_apart_with_base(filled_cup(), directions, base: each(0, 1)).groups
    == take_apart(filled_cup(), directions).groups
}

test "one box as its own base is a single leaf" {
  expect take_apart_with_base([block(0, 0)], [up], base: 0).groups
    == [Group { pieces: [0], outcome: :single }]
}

test "a base that isn't one of the pieces is refused" {
  bad = each(2, -1, Int.max_value(), Int.min_value())
  expect take_apart_with_base(filled_cup(), [up, down], bad) fails BadBase { base } and base == bad
  expect take_apart_with_base([], [up], base: 0) fails BadBase { base: 0 }
  expect "{BadBase { base: -1 }}" == "the base, -1, isn't the position of a piece"
}

test "bad pieces are reported before a bad base" {
  expect take_apart_with_base(
    filled_cup() + [box(2, 2, 4, 4)],
    [up, down],
    base: 3,
  ) fails LayoutError.overlap(1, 2)
}

// This would stop compiling if a call with no base could fail in a new way.
fn first_bad_piece(pieces: [Polygon]) -> Size? {
  _ = take_apart(pieces, [up]) catch e {
    return match e {
      :bad_outline(piece) | :bad_hole(piece) | :overlap(piece, _) => piece
    }
  }

  none
}

test "a program that names no base has no new failure to handle" {
  expect first_bad_piece(filled_cup() + [box(2, 2, 4, 4)]) == 1
}

const unmoved = Shift { x: 0, y: 0 }

test "a chassis stays on the bench only if it's the base" {
  diagram = explode_with_base(chassis(), [right, up], gap: 1, base: 0)
  expect shifts(diagram.moves) == [([3], 9, 0), ([2], 10, 0), ([1], 11, 0)]
  expect diagram.offsets()[0] == unmoved
  expect diagram.frame == Rectangle { left: 0, bottom: 0, right: 19, top: 3 }
  expect shifts(explode(chassis(), [right, up], gap: 1).moves)[0] == ([0], 11, 0)
}

test "a stack opens both ways from a base in its middle, and closes on it again" {
  diagram = explode_with_base(stack(), [up, down], gap: 1, base: 1)
  expect shifts(diagram.moves) == [([2], 0, 1), ([0], 0, -1)]
  expect diagram.frame == Rectangle { left: 0, bottom: -1, right: 4, top: 4 }
  expect diagram.assembly().map(move => {
    (move.slide.pieces, move.slide.direction, diagram.plan.standing(move.slide))
  }) == [([0], up, [1]), ([2], down, [0, 1])]
}

test "a cup drops away from a box that's the base" {
  diagram = explode_with_base(filled_cup(), [up, down], gap: 1, base: 1)
  expect shifts(diagram.moves) == [([0], 0, -3)]
  expect diagram.frame == Rectangle { left: 0, bottom: -3, right: 6, top: 4 }
  expect shifts(explode_with_base(filled_cup(), [up, down], gap: 1, base: 0).moves) == [([1], 0, 3)]
}

test "the cabinet's case stays anyway, so making it the base changes nothing" {
  expect explode_with_base(cabinet(), [up, right], gap: 1, base: 0)
    == explode(cabinet(), [up, right], gap: 1)
}

test "the cabinet comes off a key that's the base" {
  diagram = explode_with_base(cabinet(), [up, right, down, left], gap: 1, base: 2)
  expect shifts(diagram.moves) == [([0], 0, -9), ([3, 4], 0, -1), ([1], -5, 0)]
  expect diagram.plan.locked_groups().map(group => group.pieces) == [[3, 4]]
  expect diagram.frame == Rectangle { left: -4, bottom: -9, right: 8, top: 8 }
}

test "the cabinet comes off a pin that's the base, and the ring that's locked to it stays too" {
  diagram = explode_with_base(cabinet(), [up, right, down], gap: 1, base: 4)
  expect shifts(diagram.moves) == [([1, 2], 0, 5), ([2], 5, 0), ([0], 0, -8)]
  expect diagram.plan.locked_groups().map(group => group.pieces) == [[3, 4]]
  expect diagram.offsets()[3..] == [unmoved, unmoved]
  expect diagram.frame == Rectangle { left: 0, bottom: -8, right: 12, top: 12 }
}

test "one box as its own base has no moves" {
  expect explode_with_base([block(0, 0)], [up], gap: 1, base: 0).moves == []
}

test "a base that has to move is shifted in the diagram" {
  diagram = explode_with_base(filled_cup(), [up], gap: 1, base: 1)
  expect shifts(diagram.moves) == [([1], 0, 3)] and diagram.plan.locked_groups() == []
}

test "a base in the middle of a stack that may only go up moves last" {
  plates = [box(0, 0, 10, 1), box(0, 1, 10, 2), box(0, 2, 10, 3)]
  diagram = explode_with_base(plates, [up], gap: 1, base: 1)
  expect shifts(diagram.moves) == [([2], 0, 2), ([1], 0, 1)]
  expect diagram.frame == Rectangle { left: 0, bottom: 0, right: 10, top: 5 }
}

test "a move off a base is in lowest terms, but its slide keeps the direction as it was given" {
  slant = Direction { x: 866, y: 500 }
  diagram = explode_with_base(stack()[..2], [slant], gap: 1, base: 0)
  expect shifts(diagram.moves) == [([1], 433, 250)] and diagram.moves[0].slide.direction == slant
  expect shifts(diagram.assembly()) == [([1], -433, -250)]
  expect diagram.assembly()[0].slide.direction == Direction { x: -866, y: -500 }
  expect diagram.frame == Rectangle { left: 0, bottom: 0, right: 437, top: 252 }
}

test "a piece that's far from the base still gets a slide, and a move of no steps" {
  diagram = explode_with_base([box(0, 0, 1, 1), box(100, 100, 101, 101)], [up], gap: 1, base: 0)
  expect slides(diagram.plan) == [([1], up, [0])]
  expect shifts(diagram.moves) == [([1], 0, 0)]
  expect diagram.frame == Rectangle { left: 0, bottom: 0, right: 101, top: 101 }
}

test "with no directions, a base is locked to its neighbor by no strikes, and nothing moves" {
  diagram = explode_with_base([box(0, 0, 1, 1), box(1, 0, 2, 1)], [], gap: 5, base: 1)
  expect diagram.plan.groups == [Group { pieces: [0, 1], outcome: :locked([]) }]
  expect diagram.moves == []
  expect diagram.frame == Rectangle { left: 0, bottom: 0, right: 2, top: 1 }
}

test "a diagram is refused for a bad outline before an overlap, and for either before a base" {
  pieces: List<Polygon> = [box(0, 0, 2, 2), box(1, 1, 3, 3), Polygon.of([(5, 0), (6, 0), (7, 0)])]
  expect explode_with_base(pieces, [up], gap: 1, base: 9) fails LayoutError.bad_outline(2)
  expect explode_with_base(pieces[..2], [up], gap: 1, base: 9) fails LayoutError.overlap(0, 1)
}

test "a diagram is refused for its pieces, then for its base, and then for its size" {
  expect explode_with_base(
    filled_cup() + [box(2, 2, 4, 4)],
    [up, down],
    gap: 1,
    base: 3,
  ) fails LayoutError.overlap(1, 2)
  expect explode_with_base([], [up], gap: 1, base: 0) fails BadBase { base: 0 }

  (gap, bad) = (each(1, max_coordinate), each(2, -1, Int.max_value(), Int.min_value()))
  expect explode_with_base(filled_cup(), [up, down], gap, bad) fails BadBase { .. }
  expect explode_with_base(filled_cup(), [up], max_coordinate, base: 0) fails DiagramTooLarge {}
}
