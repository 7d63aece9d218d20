import random

import ../test/models/mosaic
import ../test/helpers/shapes { block, frame, mapped, pinwheel }

fn with_hole(polygon: Polygon, hole: Polygon) -> Polygon {
  Polygon { ..polygon, holes: polygon.holes + [hole.outline] }
}

test "pieces may touch along edges and at corners, and may lie in a hole" {
  expect check([]) succeeds
  expect check([block(0, 0), block(2, 1), block(0, 2), block(4, 3)]) succeeds
  expect check([frame(0, 0), block(2, 2)]) succeeds
}

test "a ring may repeat a corner, have one on a straight edge, or reach a hole by a slit" {
  expect check([Polygon.of([(0, 0), (1, 0), (2, 0), (2, 0), (2, 2), (0, 0)])]) succeeds

  keyhole = Polygon.of([(0, 0), (9, 0), (0, 9), (0, 0), (2, 2), (2, 4), (4, 2), (2, 2)])
  expect check([keyhole, Polygon.of([(2, 2), (4, 2), (2, 4)])]) succeeds
}

test "overlapping pieces are named" {
  other = each(
    block(0, 0, 6, 6),                       // The same place
    block(2, 2),                             // Wholly inside
    block(5, 5),                             // Over a corner
    block(2, -1, 2, 8),                      // Right across, with no corner inside
    Polygon.of([(0, 0), (6, 6), (-6, 12)]),  // In and out through two corners
  )
  expect check([block(0, 0, 6, 6), block(6, 0), other]) fails :overlap(0, 2)
}

test "an overlap is found beyond the end of a piece that kept the two apart" {
  spear = Polygon.of([(0, 0), (20, 10), (0, 1)])
  expect check([block(0, 4), spear, block(0, 8, 30, 10)]) fails :overlap(1, 2)
}

test "an outline needs an area, and can't cross itself" {
  outline = each(
    Polygon.of([]),
    Polygon.of([(1, 1), (1, 1), (1, 1)]),
    Polygon.of([(0, 0), (1, 1), (3, 3)]),
    Polygon.of([(0, 0), (4, 4), (4, 0), (0, 4)]),                  // A bow tie
    Polygon.of([(0, 0), (2, 2), (4, 4), (4, 0), (2, 2), (0, 4)]),  // One that crosses at a corner
    Polygon.of([(0, 0), (4, 0), (0, 4), (0, 0), (4, 0), (0, 4)]),  // Twice around
    Polygon.of([(0, 0), (4, 0), (0, 4), (0, 9), (0, 4)]),          // An upright spike
    Polygon.of([(0, 0), (4, 0), (9, 0), (4, 0), (0, 4)]),          // A level one
  )
  expect check([block(20, 20), outline]) fails :bad_outline(1)
}

test "a level and an upright side can't cross, even where the outline winds only once" {
  expect check([pinwheel()]) fails :bad_outline(0)
}

test "an outline's sides can't cross, even if each is parallel to one of the sweeps" {
  sheared = each(
    mapped([pinwheel()], p => Point { x: p.x + p.y, y: p.y }),
    mapped([pinwheel()], p => Point { x: p.x, y: p.x + p.y }),
  )
  expect check(sheared) fails :bad_outline(0)
}

test "a hole has to be a polygon with the piece all around it" {
  hole = each(
    Polygon.of([]),
    Polygon.of([(5, 5), (7, 7), (7, 5), (5, 7)]),
    block(20, 20),      // Outside
    block(8, 5, 4, 2),  // Over the outline
    block(7, 5),        // Along its side
    block(5, 7),        // Along its top
    block(2, 2, 3, 3),  // Over the other hole
  )
  expect check([with_hole(with_hole(block(0, 0, 9, 9), block(1, 1)), hole)]) fails :bad_hole(0)
}

test "a hole can't hide an area that its outline winds around twice" {
  looped = Polygon.of([(0, 0), (9, 0), (0, 9), (0, 0), (4, 1), (1, 4)])
  piece = looped.with_hole([(0, 0), (4, 1), (1, 4)])
  expect judge_polygon(piece, 0) is not none
  expect check([piece]) fails :bad_outline(0)
}

test "a slit may lead nowhere, but only in an outline" {
  cracked = Polygon.of([(1, 1), (8, 1), (8, 8), (1, 8), (1, 1), (4, 4)])
  expect check([cracked]) succeeds

  // In a hole, the same ring leaves a spike of the piece, and a spike leaves a crack in the piece.
  spiked = Polygon.of([(2, 2), (8, 2), (2, 8), (2, 2), (1, 1)])
  expect check([with_hole(block(0, 0, 9, 9), each(cracked, spiked))]) fails :bad_hole(0)
}

test "an error says which pieces are at fault" {
  expect "{LayoutError.overlap(2, 5)}" == "pieces 2 and 5 overlap"
  expect "{LayoutError.bad_outline(3)}".contains("outline of piece 3")
  expect "{LayoutError.bad_hole(4)}".contains("hole in piece 4")
}

test "a mosaic is accepted, and once a piece is moved, just when no triangles overlap" (seed: u32) {
  var rng = random.new(seed)
  var pieces = mosaic.pieces(edit rng, 4, rng.between(2, 16))
  expect check(pieces.map(piece => piece.polygon)) succeeds
  if pieces.is_empty() { return }

  step = rng.choice([1, 4, 8]) else panic("there are three")
  pieces[0] = pieces[0].moved(step * rng.between(-3, 3), step * rng.between(-3, 3))
  check(pieces.map(piece => piece.polygon)) catch e {
    expect e is :overlap(0, other) and other != 0 and mosaic.overlap(pieces[0], pieces[other])
    return
  }

  expect not pieces[1..].any(other => mosaic.overlap(pieces[0], other))
}

test "a scribble is accepted just when it winds once around all that it encloses" (seed: u32) {
  var rng = random.new(seed)
  for _ in 0..20 {
    ring = List.filled_by(rng.between(3, 7), _ => Point { x: rng.below(4), y: rng.below(4) })
    sides = List
      .filled_by(ring.size, at => (ring[at], ring[(at + 1) % ring.size]))
      .filter(((a, b)) => a != b)

    // A ring that doubles back has a slit or a spike, and test/small_polygons.tests tries those.
    if any_pair(sides, lie_along) { continue }
    is_polygon = not any_pair(sides, cross) and windings(sides) is [-1, 0] | [0, 1]
    expect (judge_polygon(Polygon { outline: ring }, 0) is not none) == is_polygon
  }
}

type Side = (Point, Point)

fn any_pair(sides: [Side], matches: fn(Side, Side) -> Bool) -> Bool {
  for at, side in sides {
    if sides[..at].any(other => matches(side, other)) { return true }
  }

  false
}

fn turn(side: Side, x: Int, y: Int, scale: Int = 1) -> Int {
  (a, b) = side
  (b.x - a.x) * (y - scale * a.y) - (b.y - a.y) * (x - scale * a.x)
}

fn straddles(side: Side, line: Side) -> Bool {
  turn(line, side.0.x, side.0.y) * turn(line, side.1.x, side.1.y) < 0
}

fn cross(a: Side, b: Side) -> Bool { straddles(a, b) and straddles(b, a) }

fn lie_along(a: Side, b: Side) -> Bool {
  ours = [(a.0.x, a.0.y), (a.1.x, a.1.y)].sorted()
  theirs = [(b.0.x, b.0.y), (b.1.x, b.1.y)].sorted()
  theirs.all(((x, y)) => turn(a, x, y) == 0) and ours[0] < theirs[1] and theirs[0] < ours[1]
}

// The winding numbers that occur. Where no sides cross, each region has the center of a triangle of
// whole points in it, so it's enough to try every third of a unit.
fn windings(sides: [Side]) -> List<Int> {
  var found = Set.of([0])
  for x in 0..9 {
    for y in 0..9 {
      spanning = sides.filter(((a, b)) => (3 * a.x <= x) != (3 * b.x <= x))
      is_on_border = sides.any(side => {
        turn(side, x, y, 3) == 0
          and (3 * side.0.x - x) * (3 * side.1.x - x) + (3 * side.0.y - y) * (3 * side.1.y - y) <= 0
      })

      if not is_on_border {
        found.add(spanning.sum(side => turn(side, x, y, 3).sign()) / 2)
      }
    }
  }

  found.keys().sorted()
}
