// Holes that meet another ring at just a point, where their sides cross.

import ../slideapart {
  Group, LayoutError, Point, Polygon, Rectangle, Strike, explode_with_base, right, take_apart, up,
}
import ./helpers/calls { shifts }
import ./helpers/shapes { box, mapped, pinwheel }

// Each has a corner at (0, 0), which is also halfway along its long side.
const level_bow = Polygon.of([(-4, 0), (4, 0), (4, -1), (0, 0), (-4, -1)])
const upright_bow = Polygon.of([(0, -4), (0, 4), (1, 4), (0, 0), (1, -4)])

const slit_square = Polygon.of([(-9, -9), (9, -9), (9, 9), (-9, 9), (-9, 0), (5, 0), (-9, 0)])
const one_leaf: List<Group> = [Group { pieces: [0], outcome: :single }]

fn square_with(holes: [Polygon]) -> Polygon {
  Polygon { ..box(-9, -9, 9, 9), holes: holes.map(hole => hole.outline) }
}

fn plate() -> Polygon { square_with([level_bow, upright_bow]) }

test "two holes may cross at a point, in either order and running either way round" {
  var piece = plate()
  if each(false, true) { piece.holes.reverse() }
  for edit hole in piece.holes {
    if each(false, true) { hole.reverse() }
  }

  expect take_apart([piece], [up]).groups == one_leaf
}

test "a piece that lies in one of two crossing holes is locked in it" {
  outcome: slideapart.Outcome = :locked([
    Strike { piece: 0, obstacle: 1, direction: up },
    Strike { piece: 1, obstacle: 0, direction: up },
    Strike { piece: 0, obstacle: 1, direction: right },
    Strike { piece: 1, obstacle: 0, direction: right },
  ])
  expect take_apart([plate(), Polygon.of([(0, 0), (4, 0), (4, -1)])], [up, right]).groups
    == [Group { pieces: [0, 1], outcome }]
}

test "a piece that's too large for one of two crossing holes overlaps their plate" {
  expect take_apart(
    [plate(), Polygon.of([(0, 0), (4, 0), (4, -2)])],
    [up, right],
  ) fails LayoutError.overlap(0, 1)
}

test "a diagram hands back a plate with crossing holes, with just the corners that it was given" {
  diagram = explode_with_base([plate(), box(-2, 9, 2, 11)], [up], gap: 1, base: 0)
  expect shifts(diagram.moves) == [([1], 0, 1)]
  expect diagram.frame == Rectangle { left: -9, bottom: -9, right: 9, top: 12 }
  expect diagram.placed()[0] == plate()
}

test "a hole may cross its outline where both are pinched" {
  pinched =
    Polygon.of([(-9, -9), (12, -9), (12, 9), (-6, 9), (0, 0), (6, 6), (9, 6), (9, 0), (-9, 0)])
  expect take_apart([Polygon { ..pinched, holes: [upright_bow.outline] }], [up]).groups == one_leaf
}

test "a slit may pass through a hole's pinch" {
  expect take_apart([Polygon { ..slit_square, holes: [upright_bow.outline] }], [up]).groups
    == one_leaf
}

test "a slit may not pass through a hole's inside" {
  expect take_apart(
    [Polygon { ..slit_square, holes: [box(0, -4, 1, 4).outline] }],
    [up],
  ) fails LayoutError.bad_hole(0)
}

test "holes that cross may not share any area" {
  second = each(mapped([upright_bow], p => Point { x: p.x + 1, y: p.y })[0], box(0, -4, 1, 4))
  expect take_apart([square_with([level_bow, second])], [up]) fails LayoutError.bad_hole(0)
}

test "a ring's own sides may not cross, even at one of its corners" {
  expect take_apart([pinwheel()], [up]) fails LayoutError.bad_outline(0)
  expect take_apart([square_with([pinwheel()])], [up]) fails LayoutError.bad_hole(0)
}
