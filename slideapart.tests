import sim
import tasks

import ./test/helpers/shapes { block, cup, frame }

fn leaves(found: Plan) -> List<List<Size>> { found.leaves().map(group => group.pieces).sorted() }

fn separated(pieces: [Size], direction: Direction, parts: [Size]) -> Group {
  Group { pieces, outcome: :separated(Separation { direction, parts }) }
}

fn single(piece: Size) -> Group { Group { pieces: [piece], outcome: :single } }

// A cup, a drawer in it that opens to the right, and a key in the drawer.
fn drawer_in_cup() -> List<Polygon> {
  [
    Polygon.of([(0, 0), (10, 0), (10, 8), (8, 8), (8, 2), (2, 2), (2, 8), (0, 8)]),
    Polygon.of([(2, 2), (8, 2), (8, 4), (4, 4), (4, 6), (8, 6), (8, 8), (2, 8)]),
    block(4, 4, 4, 2),
  ]
}

test "no pieces make an empty tree, and one makes a leaf" {
  expect take_apart([], [up]).groups == []
  expect take_apart([block(0, 0)], []).groups == [single(0)]
}

test "a stack comes apart from the top" {
  expect take_apart([block(0, 0), block(0, 4), block(0, 2)], [up]).groups
    == [separated([0, 1, 2], up, [1, 2, 3]), single(1), single(2), single(0)]
}

test "two pieces leave together when neither can alone, and are then separated" {
  expect take_apart(drawer_in_cup(), [right, up]).groups == [
    separated([0, 1, 2], up, [1, 2]),
    separated([1, 2], right, [3, 4]),
    single(0),
    single(2),
    single(1),
  ]
}

test "the slides are listed in order, and backward for assembly" {
  found = take_apart(drawer_in_cup(), [right, up])
  expect found.disassembly().map(slide => (slide.pieces, slide.direction, found.standing(slide)))
    == [([1, 2], up, [0]), ([2], right, [1])]
  expect found.assembly().map(slide => (slide.pieces, slide.direction, found.standing(slide)))
    == [([2], left, [1]), ([1, 2], down, [0])]
}

test "a slide from another plan of the same pieces is refused" {
  sim.allow_panics(1)
  stack = [block(0, 0), block(0, 2), block(0, 4)]
  (slide, other) = (take_apart(stack, [up]).disassembly()[0], take_apart(stack, [down]))
  expect tasks.isolated(() => other.standing(slide)) fails tasks.StopReport { .. }
}

test "the first direction that works is the one that's used" {
  expect take_apart([cup(0, 0), block(2, 2)], [left, down, up]).groups
    == [separated([0, 1], down, [1, 2]), single(0), single(1)]
}

test "a peg leaves a slanted slot that it fits exactly, and only straight along it" {
  holder = Polygon.of([(-9, -9), (20, -9), (10, 5), (4, -3), (0, 0), (6, 8), (-9, 8)])
  peg = Polygon.of([(0, 0), (4, -3), (13, 9), (9, 12)])
  along = Direction { x: 3, y: 4 }
  expect take_apart([holder, peg], [along]).disassembly().map(slide => slide.pieces) == [[1]]

  long = max_coordinate / 5
  askew = Direction { x: 3 * long + each(-1, 1), y: 4 * long }
  expect leaves(take_apart([holder, peg], [askew])) == [[0, 1]]
}

test "a locked group leaves as one, and doesn't hold up the rest" {
  expect leaves(take_apart([frame(0, 0), block(0, -2), block(2, 2)], [up, right])) == [[0, 2], [1]]
  expect leaves(take_apart(drawer_in_cup(), [up])) == [[0], [1, 2]]
}

test "a locked group shows what blocks it in each direction, and only within the group" {
  found = take_apart([block(0, 4), cup(0, 0), block(2, 2)], [left, right])
  expect found.locked_groups().map(group => group.pieces) == [[1, 2]]
  expect found.locked_groups()[0].outcome == :locked([
    Strike { piece: 1, obstacle: 2, direction: left },
    Strike { piece: 2, obstacle: 1, direction: left },
    Strike { piece: 1, obstacle: 2, direction: right },
    Strike { piece: 2, obstacle: 1, direction: right },
  ])
}

test "a direction that's listed twice has its strikes listed twice" {
  once: List<Strike> = [
    Strike { piece: 0, obstacle: 1, direction: right },
    Strike { piece: 1, obstacle: 0, direction: right },
  ]
  expect take_apart([cup(0, 0), block(2, 2)], [right, right]).groups
    == [Group { pieces: [0, 1], outcome: :locked(once + once) }]
}

test "a piece can't leave a hole along the slit that leads to it" {
  keyhole = Polygon.of([(0, 0), (9, 0), (0, 9), (0, 0), (2, 2), (2, 4), (4, 2), (2, 2)])
  direction = Direction { x: -1, y: -1 }
  outcome: Outcome = :locked([
    Strike { piece: 0, obstacle: 1, direction },
    Strike { piece: 1, obstacle: 0, direction },
  ])
  expect take_apart([keyhole, Polygon.of([(2, 2), (4, 2), (2, 4)])], [direction]).groups
    == [Group { pieces: [0, 1], outcome }]
}

test "locked groups are listed from every level of the tree" {
  rings = [frame(0, 0), block(2, 2), frame(20, 0), block(22, 2)]
  tray = Polygon.of([(19, -1), (27, -1), (27, 6), (26, 6), (26, 0), (20, 0), (20, 6), (19, 6)])
  found = take_apart(rings + [tray], [right, up])
  expect found.locked_groups().map(group => group.pieces) == [[0, 1], [2, 3]]
  expect take_apart(drawer_in_cup(), [right, up]).locked_groups() == []
}

test "the strikes in one direction can be listed without a plan" {
  expect strikes(drawer_in_cup(), up).map(strike => (strike.piece, strike.obstacle))
    == [(0, 1), (0, 2), (1, 2), (2, 1)]
  expect strikes([block(0, 0), block(1, 1)], up) fails :overlap(0, 1)
}

test "with no directions, nothing can leave" {
  expect leaves(take_apart([block(0, 0), block(9, 9)], [])) == [[0, 1]]
}

test "overlapping pieces get no plan" {
  expect take_apart([block(0, 0), block(1, 1)], [up]) fails :overlap(0, 1)
}

test "a gap is from 0 to the limit on coordinates" {
  expect Gap.of(0) == 0 and Gap.of(max_coordinate) == max_coordinate
  expect Gap.of(-1) is none and Gap.of(max_coordinate + 1) is none
}

test "a coordinate may reach the limit on either side of 0, but not pass it" {
  sign = each(1, -1)
  expect Coordinate.of(sign * max_coordinate) == sign * max_coordinate
  expect Coordinate.of(sign * (max_coordinate + 1)) is none
}
