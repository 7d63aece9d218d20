// Shapes that several tests use. This isn't a .tests file, since the script large.stet couldn't
// import one.

import ../../src/geometry { Coordinate, Point, Polygon }

pub fn block(x: Int, y: Int, width: Int = 2, height: Int = 2) -> Polygon {
  Polygon.of([(x, y), (x + width, y), (x + width, y + height), (x, y + height)])
}

pub fn box(x: Int, y: Int, to_x: Int, to_y: Int) -> Polygon {
  Polygon.of([(x, y), (to_x, y), (to_x, to_y), (x, to_y)])
}

// A square of side 6 with a hole that `block(x + 2, y + 2)` fills.
pub fn frame(x: Int, y: Int) -> Polygon {
  block(x, y, 6, 6).with_hole([(x + 2, y + 2), (x + 4, y + 2), (x + 4, y + 4), (x + 2, y + 4)])
}

// It's 6 wide and 4 high, with an opening at the top that `block(x + 2, y + 2)` fills.
pub fn cup(x: Int, y: Int) -> Polygon {
  corners = [(0, 0), (6, 0), (6, 4), (4, 4), (4, 2), (2, 2), (2, 4), (0, 4)]
  Polygon.of(corners.map(((dx, dy)) => (Coordinate(x + dx), Coordinate(y + dy))))
}

// The case, drawer, key, ring and pin of the demo.
pub fn cabinet() -> List<Polygon> {
  [
    Polygon.of([(0, 0), (8, 0), (8, 8), (7, 8), (7, 1), (1, 1), (1, 8), (0, 8)]),
    Polygon.of([(1, 4), (7, 4), (7, 5), (3, 5), (3, 6), (7, 6), (7, 7), (1, 7)]),
    box(3, 5, 7, 6),
    box(1, 1, 7, 4).with_hole([(3, 2), (5, 2), (5, 3), (3, 3)]),
    box(3, 2, 5, 3),
  ]
}

// Teeth of these heights, on a bar that's 1 thick. Each tooth is 1 wide, and has a gap of 1 to its
// right. The first stands at (x, 0).
pub fn comb(x: Int, heights: [Int]) -> Polygon {
  end = x + 2 * heights.size
  Polygon { outline: teeth(x, heights) + points([(end, 0), (end, -1), (x, -1)]) }
}

// Two combs end to end. The first has a tail under the second, which can slide off to the right.
pub fn lapped_combs(heights: [Int]) -> List<Polygon> {
  end = 2 * heights.size
  tail = points([(end, 0), (end, -1), (2 * end, -1), (2 * end, -2), (0, -2)])
  [Polygon { outline: teeth(0, heights) + tail }, comb(end, heights)]
}

// A comb with a peg in each gap.
pub fn rack(heights: [Int]) -> List<Polygon> {
  [comb(0, heights)] + List.filled_by(heights.size, at => block(2 * at + 1, 0, 1, heights[at]))
}

// A comb, and a lid that fills its gaps and can be lifted off.
pub fn meshed_combs(heights: [Int]) -> List<Polygon> {
  (end, top) = (2 * heights.size, (heights.max() else 0) + 1)
  lid = teeth(0, heights)[1..] + points([(end, 0), (end, top), (0, top)])
  [comb(0, heights), Polygon { outline: lid }]
}

// The heights 1, 2, 3 and so on.
pub fn rising(count: Size) -> List<Int> { List.filled_by(count, at => at + 1) }

// Level boards, one on another, that end at different places.
pub fn shelves(lengths: [Int]) -> List<Polygon> {
  List.filled_by(lengths.size, at => block(0, at, lengths[at], 1))
}

// A ring that winds once around all that it encloses, though its level and upright sides cross.
pub fn pinwheel() -> Polygon {
  Polygon.of([(2, 3), (1, 2), (2, 1), (3, 0), (3, 1), (1, 1), (2, 0)])
}

// Two pieces that don't overlap, though their sides cross at (3, 1). Each is pinched to a point
// there, and the first passes from the second's hole to its outside.
pub fn threaded() -> List<Polygon> {
  [
    Polygon.of([(3, 4), (2, 3), (3, 1), (1, 2), (2, 1), (3, 0)]),
    Polygon.of([(4, 0), (0, 4), (0, 0)]).with_hole([(1, 2), (2, 1), (3, 0), (3, 1)]),
  ]
}

// A row of such pairs. They lean, since an upright side is no trouble to the check.
pub fn threaded_row(count: Size) -> List<Polygon> {
  List
    .filled_by(count, at => mapped(threaded(), p => Point { x: p.x + 2 * p.y + 20 * at, y: p.y }))
    .flat_map(pair => pair)
}

// A plate with a slit through a row of pinched holes, each of which crosses the slit and one other.
pub fn laced_plate(pairs: Size) -> Polygon {
  end = 10 * pairs
  var plate = Polygon.of([(-9, -9), (end, -9), (end, 9), (-9, 9), (-9, 0), (end - 1, 0), (-9, 0)])
  for x in 0..end by 10 {
    plate.holes.push(points([(x - 4, -4), (x + 4, 4), (x + 4, 3), (x, 0), (x - 3, -4)]))
    plate.holes.push(points([(x - 4, 4), (x + 4, -4), (x + 3, -4), (x, 0), (x - 4, 3)]))
  }

  plate
}

pub fn mapped(pieces: [Polygon], image: fn(Point) -> Point) -> List<Polygon> {
  pieces.map(piece => Polygon {
    outline: piece.outline.map(corner => image(corner)),
    holes: piece.holes.map(hole => hole.map(corner => image(corner))),
  })
}

fn teeth(x: Int, heights: [Int]) -> List<Point> {
  var corners = List<Point>()
  for at, height in heights {
    (left, right) = (x + 2 * at, x + 2 * at + 1)
    corners.append(points([(left, 0), (left, height), (right, height), (right, 0)]))
  }

  corners
}

fn points(corners: [(Int, Int)]) -> List<Point> { corners.map(((x, y)) => Point { x, y }) }
