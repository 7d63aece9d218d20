// Random assemblies, and a plain model of what strikes what.
//
// A mosaic is cut from a mesh of triangles, so its pieces touch everywhere and wind around each
// other. The model only looks at the triangles, and shares no geometry with the package.

import graph
import random

import ../../src/geometry { Direction, Point, Polygon }

// The width of a cell, and the most that one of its corners is nudged out of line.
pub const cell_width = 8
pub const max_nudge = 1

// The largest x or y of a direction.
pub const max_term = 9

// The corners run counterclockwise.
pub type Triangle = [Point; 3]

pub data Piece { triangles: List<Triangle>, polygon: Polygon }

// Returns up to `most` pieces. They cover a square of `side` cells each way, apart from some gaps.
pub fn pieces(edit rng: random.Rng, side: Size, most: Size) -> List<Piece> {
  triangles = mesh(edit rng, side)
  var neighbors = List<(Int, Int)>()
  for a in 0..triangles.size {
    for b in 0..a {
      if triangles[a].count(corner => triangles[b].has(corner)) == 2 { neighbors.push((a, b)) }
    }
  }

  // Joining the halves of each cell first gives pieces that are made of whole cells.
  rng.shuffle(edit neighbors)
  if rng.chance(0.6) { neighbors.sort_by(((a, b)) => a / 2 != b / 2) }

  var joined = graph.UnionFind.new(), count = triangles.size
  for (a, b) in neighbors {
    if count > most and joined.union(a, b) { count -= 1 }
  }

  var by_root = Map<Size, List<Triangle>>(), kept = List<Piece>()
  for at, triangle in triangles { by_root.get_or_insert(joined.find(at), []).push(triangle) }
  for _, members in by_root {
    if rng.chance(0.85) {
      kept.push(Piece { triangles: members, polygon: traced(edit rng, members) })
    }
  }

  rng.shuffle(edit kept)
  kept
}

// Short directions are often parallel to an edge, or line up two corners.
pub fn direction(edit rng: random.Rng) -> Direction {
  reach = if rng.chance(0.7) { 1 } else { max_term }
  loop {
    (x, y) = (rng.between(-reach, reach), rng.between(-reach, reach))
    if x != 0 or y != 0 { return Direction { x, y } }
  }
}

// Whether some triangle of `moving`, on an endless slide, gets inside a triangle of `still`.
pub fn strikes(moving: Piece, still: Piece, direction: Direction) -> Bool {
  moving.triangles.any(a => still.triangles.any(b => meets(a, b, direction.x, direction.y)))
}

// The same, for a slide that ends after (dx, dy).
pub fn bumps(moving: Piece, still: Piece, dx: Int, dy: Int) -> Bool {
  moving.triangles.any(a => still.triangles.any(b => {
    swept = a[..] + a.map(corner => moved(corner, dx, dy))
    not normals(a, b, dx, dy).any(((x, y)) => (x, y) != (0, 0) and separates(x, y, swept, b))
  }))
}

pub fn overlap(first: Piece, second: Piece) -> Bool {
  first.triangles.any(a => second.triangles.any(b => meets(a, b, 0, 0)))
}

pub fn Piece.moved(self, dx: Int, dy: Int) -> Piece {
  Piece {
    triangles: @triangles.map(([a, b, c]) => [
      moved(a, dx, dy),
      moved(b, dx, dy),
      moved(c, dx, dy),
    ]),
    polygon: Polygon {
      outline: @polygon.outline.map(p => moved(p, dx, dy)),
      holes: @polygon.holes.map(hole => hole.map(p => moved(p, dx, dy))),
    },
  }
}

fn moved(point: Point, dx: Int, dy: Int) -> Point { Point { x: point.x + dx, y: point.y + dy } }

// The area that a triangle sweeps is convex, so it misses another triangle just when a line
// separates them. If one does, so does one that's parallel to a side or to the slide.
fn meets(moving: Triangle, still: Triangle, dx: Int, dy: Int) -> Bool {
  not normals(moving, still, dx, dy).any(((x, y)) => {
    (x, y) != (0, 0) and x * dx + y * dy <= 0 and separates(x, y, moving, still)
  })
}

fn normals(moving: Triangle, still: Triangle, dx: Int, dy: Int) -> List<(Int, Int)> {
  var found: List<(Int, Int)> = [(dy, -dx), (-dy, dx)]
  for (a, b) in sides([moving, still]) {
    found.extend([(b.y - a.y, a.x - b.x), (a.y - b.y, b.x - a.x)])
  }

  found
}

fn separates(x: Int, y: Int, near: [Point], far: [Point]) -> Bool {
  near.all(p => far.all(q => x * p.x + y * p.y <= x * q.x + y * q.y))
}

// Two triangles for each cell of a grid, whose corners may be nudged out of line.
fn mesh(edit rng: random.Rng, side: Size) -> List<Triangle> {
  nudge = if rng.chance(0.3) { max_nudge } else { 0 }
  var corners = Map<(Int, Int), Point>(), triangles = List<Triangle>()
  for x in 0..=side {
    for y in 0..=side {
      corners[(x, y)] = Point {
        x: cell_width * x + rng.between(-nudge, nudge),
        y: cell_width * y + rng.between(-nudge, nudge),
      }
    }
  }

  for x in 0..side {
    for y in 0..side {
      (a, b) = (corners[(x, y)], corners[(x + 1, y)])
      (c, d) = (corners[(x + 1, y + 1)], corners[(x, y + 1)])
      triangles.extend(
        if rng.chance(0.5) { [[a, b, c], [a, c, d]] } else { [[a, b, d], [b, c, d]] }
      )
    }
  }

  triangles
}

fn sides(triangles: [Triangle]) -> List<(Point, Point)> {
  triangles.flat_map(t => [(t[0], t[1]), (t[1], t[2]), (t[2], t[0])])
}

// Follows the border of some connected triangles, and closes a ring whenever it meets itself.
fn traced(edit rng: random.Rng, triangles: [Triangle]) -> Polygon {
  all_sides = sides(triangles)
  var border = all_sides.filter(((a, b)) => not all_sides.has((b, a)))
  var polygon = Polygon { outline: [] }, path = List<Point>()
  while not border.is_empty() {
    here = path.last() else border[0].0
    (_, next) = border.remove(border.find_where(side => side.0 == here) else panic("it's closed"))
    if path.is_empty() { path.push(here) }
    if path.find(next) is some(start) {
      var ring = path.split_off(start)
      is_outline = is_counterclockwise(ring)
      if rng.chance(0.5) { ring.reverse() }
      if is_outline { polygon.outline = ring } else { polygon.holes.push(ring) }
    }

    if not path.is_empty() { path.push(next) }
  }

  polygon
}

fn is_counterclockwise(ring: [Point]) -> Bool {
  var area = 0
  for at, a in ring {
    b = ring[(at + 1) % ring.size]
    area += a.x * b.y - a.y * b.x
  }

  area > 0
}
