// Checks that the pieces are polygons, and that they don't overlap.
//
// A line sweeps across the plane. Wherever it stands, the edges that it crosses have to enter a
// piece, leave that same piece, enter the next, and so on.

part sweep, proofs/sweep, proofs/layout, proofs/solid

import ./geometry { Direction, Edge, Point, Polygon }
import ./insides { Place, Region, Spot, Strip, count_sides }
import ./meaning { Line }
import ./rope { Rope }

// Each number is a piece's position in the caller's list.
pub type LayoutError = bad_outline(Size) | bad_hole(Size) | overlap(Size, Size)

pub LayoutError is Shown {
  fn text(self) -> Text {
    match self {
      :bad_outline(piece) =>
        "the outline of piece {piece} crosses itself or has a part with no area"
      :bad_hole(piece) => "a hole in piece {piece} isn't a polygon with the piece all around it"
      :overlap(first, second) => "pieces {first} and {second} overlap"
    }
  }
}

pub fn check(pieces: [Polygon]) fails LayoutError {
  claim if succeeds { insides.are_apart(pieces) }
  claim if succeeds { insides.strikes_are_real(pieces) }
  claim if succeeds {
    every polygon in pieces { insides.is_solid(polygon) }
  }

  var walls = List<Wall>()
  for piece, polygon in pieces {
    invariant all_face(walls, geometry.up) and are_walls_of(walls, pieces[..piece])

    if not is_sound(Polygon { outline: polygon.outline }) { fail :bad_outline(piece) }
    if not has_sound_holes(polygon) { fail :bad_hole(piece) }
    proof insides.two_directions_show_solid(polygon)
    walls.append(cut_at_pinches(walls_of(polygon, piece, geometry.up)))
  }

  proof insides.solid_strikes_are_real(pieces)
  spec all = walls
  check_overlaps(walls)
  proof disjoint_walls_are_apart(all, pieces)
}

fn check_overlaps(take walls: List<Wall>) fails LayoutError {
  proved require all_face(walls, geometry.up)
  claim if succeeds { are_disjoint(old walls) }

  _ = sweep(edit walls) catch clash {
    (first, second) = (walls[clash.first].piece, walls[clash.second].piece)
    fail :overlap(min(first, second), max(first, second))
  }

  proof swept_is_disjoint(walls)
}

// Two pieces can cross without overlapping, at a point where both are pinched. The sweep can only
// follow that if their walls end there. So a piece's walls are cut wherever it touches itself.
fn cut_at_pinches(take walls: List<Wall>) -> List<Wall> {
  proved require all_face(walls, geometry.up)
  claim all_face(result, geometry.up) and count_alike(result, old walls)

  touches = sweep(edit walls) catch _ { panic("a sound piece's walls don't clash") }

  // A wall keeps the part to the left of a cut, so the cuts go from right to left. Several touches
  // can be at one corner.
  for Touch { wall, corner } in reverse touches {
    if walls[wall].edge.runs_through(corner, geometry.up) { cut(edit walls, wall, corner) }
  }

  walls
}

fn cut(edit walls: List<Wall>, at: Size, point: Point) {
  proved require all_face(walls, geometry.up), at < walls.size
  proved require walls[at].edge.runs_through(point, geometry.up)
  claim all_face(walls, geometry.up) and count_alike(walls, old walls)

  wall = walls[at]
  (start, rest) = wall.edge.cut(point, geometry.up)
  prove every spot: Spot {
    if spot.scale > 0 {
      Int(wall.place(spot, geometry.up) == :behind)
        == Int(start.place(spot, geometry.up) == :behind)
          + Int(rest.place(spot, geometry.up) == :behind)
    }
  } by {
    insides.cutting_keeps_places(wall.edge.left, point, wall.edge.right, spot, geometry.up)
  }

  walls[at] = Wall { ..wall, edge: start }
  walls.push(Wall { ..wall, edge: rest })
}

fn has_sound_holes(polygon: Polygon) -> Bool {
  claim every direction in [geometry.up, geometry.right] {
    if result and not polygon.holes.is_empty() and winds_once(polygon.outline, direction) {
      insides.is_solid_along(polygon, direction)
    }
  }

  polygon.holes.is_empty()
    or (polygon.holes.all(hole => is_sound(Polygon { outline: hole })) and is_sound(polygon))
}

// A sweep can't see an edge that's parallel to its line. Of three sweeps, one sees any two edges.
fn is_sound(polygon: Polygon) -> Bool {
  claim if result {
    is_shown_sound(polygon, geometry.up) and is_shown_sound(polygon, geometry.right)
  }

  looks_sound(polygon, geometry.up)
    and looks_sound(polygon, geometry.right)
    and looks_sound(polygon, Direction { x: 1, y: 1 })
}

fn looks_sound(polygon: Polygon, direction: Direction) -> Bool {
  claim if result { is_shown_sound(polygon, direction) }

  var walls = walls_of(polygon, 0, direction)
  spec unsorted = walls
  if walls.is_empty() { return false }
  _ = sweep(edit walls) catch _ { return false }

  proof if polygon.holes.is_empty() { swept_is_wound(walls, unsorted, polygon.outline, direction) }
  proof if rings_wind_once(polygon, direction) {
    swept_is_solid(walls, unsorted, polygon, direction)
  }

  true
}

// An edge of a piece. It's an entry if the piece lies just ahead of it, and an exit otherwise.
type Wall { edge: Edge, piece: Size, is_entry: Bool }

fn Wall.flipped(self) -> Wall { Wall { ..self, is_entry: not @is_entry } }

fn walls_of(polygon: Polygon, piece: Size, direction: Direction) -> List<Wall> {
  claim all_face(result, direction) and every wall in result { wall.piece == piece }
  claim every spot: Spot {
    every wanted: Place {
      if wanted != :aside {
        count_walls(result, piece, wanted, spot, direction)
          == count_all_sides(polygon, wanted, spot, direction)
      }
    }
  }

  claim if polygon.holes.is_empty() {
    ring_walls(polygon.outline, piece, direction) returns _
      and result == ring_walls(polygon.outline, piece, direction)
  }

  claim if piece == 0 and rings_wind_once(polygon, direction) {
    keeps_out_of(result, polygon.outline, polygon.holes, direction)
  }

  var walls = ring_walls(polygon.outline, piece, direction)
  for at, hole in polygon.holes {
    invariant every spot: Spot {
      every wanted: Place {
        if wanted != :aside {
          count_walls(walls, piece, wanted, spot, direction)
            == count_sides(polygon.outline, wanted, spot, direction)
              + polygon.holes[..at].sum(ring => count_sides(ring, wanted, spot, direction))
        }
      }
    }

    // Each hole takes its own inside away from the piece.
    invariant if piece == 0 and rings_wind_once(polygon, direction) {
      keeps_out_of(walls, polygon.outline, polygon.holes[..at], direction)
    }

    spec before = walls
    added = ring_walls(hole, piece, direction)
    walls.append(added.map(wall => wall.flipped()))
    proof counts_add_up(before, added, walls, piece, direction)
    proof if piece == 0 and rings_wind_once(polygon, direction) {
      a_hole_is_kept_out(before, added, walls, polygon.outline, polygon.holes, at, direction)
    }
  }

  walls
}

fn ring_walls(ring: [Point], piece: Size, direction: Direction) -> List<Wall> {
  claim all_face(result, direction) and every wall in result { wall.piece == piece }
  claim every spot: Spot {
    every wanted: Place {
      if wanted != :aside {
        count_walls(result, piece, wanted, spot, direction)
          == count_sides(ring, wanted, spot, direction)
      }
    }
  }

  edges = geometry.edges_of(ring, direction)

  // The rearmost of the leftmost edges is an entry, and so is each that runs the same way.
  var first = edges.first() else return []
  for edge in edges {
    if edge.low < first.low or (edge.low == first.low and order(edge, first) < 0) { first = edge }
  }

  edges.map(edge => Wall { edge, piece, is_entry: edge.runs_right == first.runs_right })
}
