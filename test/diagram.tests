// Diagrams whose distances were worked out by hand.

import ../slideapart {
  DiagramTooLarge, Direction, Point, Polygon, Rectangle, Shift, down, explode, left, max_coordinate,
  right, up,
}
import ./helpers/calls { shifts }
import ./helpers/shapes { box, cabinet, cup, mapped }

const most = max_coordinate
const slant = Direction { x: 1, y: 1 }

fn pairs(offsets: [Shift]) -> List<(Int, Int)> { offsets.map(offset => (offset.x, offset.y)) }

// A holder, a peg that leans along `slant`, and a lid.
fn lidded_holder() -> List<Polygon> {
  holder = Polygon.of([(0, 0), (8, 0), (8, 4), (7, 4), (5, 2), (3, 2), (5, 4), (0, 4)])
  [holder, Polygon.of([(3, 2), (5, 2), (7, 4), (5, 4)]), box(0, 4, 8, 5)]
}

test "a block rises out of its cup by the gap, in steps of lowest terms" {
  (pieces, directions) = ([cup(0, 0), box(2, 2, 4, 4)], [right, Direction { x: 0, y: 5 }])
  diagram = explode(pieces, directions, 1)
  expect shifts(diagram.moves) == [([1], 0, 3)]
  expect diagram.placed() == [cup(0, 0), box(2, 5, 4, 7)]
  expect diagram.frame == Rectangle { left: 0, bottom: 0, right: 6, top: 7 }
  expect shifts(explode(pieces, directions, 0).moves) == [([1], 0, 2)]
}

test "a cabinet's drawer and locked ring each move as one" {
  diagram = explode(cabinet(), [up, right], 1)
  expect diagram.plan.groups == slideapart.take_apart(cabinet(), [up, right]).groups
  expect diagram.moves.map(move => move.slide) == diagram.plan.disassembly()
  expect shifts(diagram.moves) == [([1, 2], 0, 9), ([3, 4], 0, 8), ([2], 5, 0)]
  expect diagram.frame == Rectangle { left: 0, bottom: 0, right: 12, top: 16 }
}

test "the cabinet's pieces end at their offsets, holes and all" {
  diagram = explode(cabinet(), [up, right], 1)
  expect pairs(diagram.offsets()) == [(0, 0), (0, 9), (5, 9), (0, 8), (0, 8)]
  expect diagram.placed()[3].holes == [box(3, 10, 5, 11).outline]
}

test "the cabinet can be shown after any number of its moves, and no other" {
  diagram = explode(cabinet(), [up, right], 1)
  expect diagram.placed_after(0) == cabinet()
  expect diagram.offsets_after(1).map(offsets => pairs(offsets))
    == [(0, 0), (0, 9), (0, 9), (0, 0), (0, 0)]
  expect diagram.offsets_after(3) == diagram.offsets()
  expect diagram.placed_after(3) == diagram.placed()

  count = each(4, -1, Int.max_value(), Int.min_value())
  expect diagram.offsets_after(count) is none and diagram.placed_after(count) is none
}

test "the cabinet is put together by the opposite moves" {
  diagram = explode(cabinet(), [up, right], 1)
  expect diagram.assembly().map(move => move.slide) == diagram.plan.assembly()
  expect shifts(diagram.assembly()) == [([2], -5, 0), ([3, 4], 0, -8), ([1, 2], 0, -9)]
}

test "parts that are side by side go equally far, and a move of no steps is listed" {
  pieces = [box(0, 0, 10, 1), box(0, 1, 2, 3), box(4, 1, 6, 3), box(8, 1, 10, 3)]
  diagram = explode(pieces, [up], 2)
  expect shifts(diagram.moves).sorted() == [([1], 0, 2), ([2], 0, 2), ([3], 0, 2)]
  expect diagram.frame == Rectangle { left: 0, bottom: 0, right: 10, top: 5 }
  expect shifts(explode(pieces, [up], 0).moves).sorted() == [([1], 0, 0), ([2], 0, 0), ([3], 0, 0)]
}

test "a part that's clear where it is moves on, if it wouldn't stay clear" {
  post = Polygon.of([(0, 0), (2, 0), (2, 1), (1, 1), (1, 10), (0, 10)])
  expect shifts(explode([post, box(1, 1, 6, 2), box(4, 2, 6, 3)], [up], 2).moves)
    == [([2], 0, 13), ([1], 0, 11)]
}

test "a lid leaves room for the peg that comes out next" {
  diagram = explode(lidded_holder(), [up, slant], 1)
  expect shifts(diagram.moves) == [([2], 0, 4), ([1], 3, 3)]
  expect diagram.frame == Rectangle { left: 0, bottom: 0, right: 10, top: 9 }
}

test "a part takes a whole step where half would do" {
  diagram = explode([box(0, 0, 4, 4), box(-2, 0, 0, 2)], [Direction { x: -4, y: 6 }], 1)
  expect shifts(diagram.moves) == [([1], -2, 3)]
  expect diagram.frame == Rectangle { left: -4, bottom: 0, right: 4, top: 5 }
}

test "a placed piece keeps its needless corners, and the way that it runs" {
  clockwise = Polygon.of([(0, 1), (0, 3), (0, 3), (2, 3), (4, 3), (4, 1)])
  diagram = explode([box(0, 0, 4, 1), clockwise], [up], 2)
  expect shifts(diagram.moves) == [([1], 0, 2)]
  expect diagram.placed()[1] == Polygon.of([(0, 3), (0, 5), (0, 5), (2, 5), (4, 5), (4, 3)])
  expect diagram.frame == Rectangle { left: 0, bottom: 0, right: 4, top: 5 }
}

test "a frame may reach the limit on coordinates, but not pass it" {
  (lower, upper) = (box(0, most - 2, 1, most - 1), box(0, most - 1, 1, most))
  expect shifts(explode([lower, upper], [up], 0).moves) == [([1], 0, 0)]
  expect explode([lower, upper], [up], 1) fails DiagramTooLarge {}
  expect explode([lower, upper, upper], [up], 1) fails slideapart.LayoutError.overlap(1, 2)
}

test "no pieces have no frame, and locked ones don't move" {
  empty = explode([], [up], 1)
  expect empty.moves == [] and empty.frame is none
  expect empty.offsets() == [] and empty.placed_after(0) == []

  locked = explode([cup(0, 0), box(2, 2, 4, 4)], [right], 3)
  expect locked.moves == [] and pairs(locked.offsets()) == [(0, 0), (0, 0)]
  expect locked.frame == Rectangle { left: 0, bottom: 0, right: 6, top: 4 }
}

// A peg at the right limit, in a hook that reaches across the whole plane.
fn hooked_peg() -> List<Polygon> {
  hook =
    Polygon.of([(2 - most, 0), (most, 0), (most, 2), (most - 1, 2), (most - 1, 1), (2 - most, 1)])
  [hook, box(most - 2, 1, most - 1, 2)]
}

test "a shift or an offset may be larger than a coordinate" {
  diagram = explode(hooked_peg(), [left], 0)
  expect shifts(diagram.moves) == [([1], 3 - 2 * most, 0)]
  expect pairs(diagram.offsets()) == [(0, 0), (3 - 2 * most, 0)]
  expect diagram.placed()[1] == box(1 - most, 1, 2 - most, 2)
}

test "a room may begin past the limit, if it travels back within it" {
  raised = mapped(lidded_holder(), corner => Point { x: corner.x, y: corner.y - 5 + most })
  diagram = explode(raised, [down, slant], 1)
  expect shifts(diagram.moves) == [([0, 1], 0, -4), ([1], 3, 3)]
  expect diagram.frame == Rectangle { left: 0, bottom: most - 9, right: 10, top: most }
}

test "a gap may be as large as a coordinate" {
  stack = List.filled_by(3, at => box(0, at - most, 1, at + 1 - most))
  expect shifts(explode(stack[..2], [up], most).moves) == [([1], 0, most)]
  expect explode(stack, [up], most) fails DiagramTooLarge {}
}

test "a room that would travel far past the limit is refused, with no panic" {
  based = lidded_holder()[..2] + [box(0, -1, 8, 0)]
  raised = mapped(based, corner => Point { x: corner.x, y: corner.y - 4 + most })
  expect explode(raised, [up, slant], most) fails DiagramTooLarge {}
  expect "{DiagramTooLarge {}}" == "the diagram would reach past the limit on coordinates"
}
