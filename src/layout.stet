// Checks that the pieces are polygons, and that they don't overlap.
//
// A line sweeps across the plane. Wherever it stands, the edges that it crosses have to enter a
// piece, leave that same piece, enter the next, and so on.

part sweep, proofs/sweep, proofs/layout, proofs/solid

import ./geometry { Direction, Edge, Point, Polygon }
import ./insides { Place, Region, Spot, Strip, count_sides }
import ./meaning { Line }
import ./rope { Rope }

// Each number is a piece's position in the caller's list.
pub type LayoutError = bad_outline(Size) | bad_hole(Size) | overlap(Size, Size)

pub LayoutError is Shown {
  fn text(self) -> Text {
    match self {
      :bad_outline(piece) =>
        "the outline of piece {piece} crosses itself or has a part with no area"
      :bad_hole(piece) => "a hole in piece {piece} isn't a polygon with the piece all around it"
      :overlap(first, second) => "pieces {first} and {second} overlap"
    }
  }
}

pub fn check(pieces: [Polygon]) fails LayoutError {
  claim if succeeds { insides.are_apart(pieces) }
  claim if succeeds { insides.strikes_are_real(pieces) }
  claim if succeeds {
    every polygon in pieces { insides.is_solid(polygon) }
  }

  var walls = List<Wall>()
  for piece, polygon in pieces {
    invariant all_face(walls, geometry.up) and are_walls_of(walls, pieces[..piece])

    var own = sound_walls(Polygon { outline: polygon.outline }, piece) else fail :bad_outline(piece)
    if not polygon.holes.is_empty() { own = sound_walls(polygon, piece) else fail :bad_hole(piece) }
    proof insides.two_directions_show_solid(polygon)
    walls.append(own)
  }

  proof insides.solid_strikes_are_real(pieces)
  spec all = walls
  check_overlaps(walls)
  proof disjoint_walls_are_apart(all, pieces)
}

fn check_overlaps(take walls: List<Wall>) fails LayoutError {
  proved require all_face(walls, geometry.up)
  claim if succeeds { are_disjoint(old walls) }

  _ = sweep(edit walls) catch clash {
    (first, second) = (walls[clash.first].piece, walls[clash.second].piece)
    fail :overlap(min(first, second), max(first, second))
  }

  proof swept_is_disjoint(walls)
}

// The polygon's walls as an upward slide sees them, or none if it isn't sound. A sweep can't see an
// edge that's parallel to its line. Of three sweeps, one sees any two edges.
fn sound_walls(polygon: Polygon, piece: Size) -> List<Wall>? {
  claim if result is some(walls) {
    stand_for(walls, polygon, piece, geometry.up)
      and is_shown_sound(polygon, piece, geometry.up)
      and is_shown_sound(polygon, piece, geometry.right)
  }

  _ = try swept_walls(polygon, piece, geometry.right)
  _ = try swept_walls(polygon, piece, Direction { x: 1, y: 1 })
  swept_walls(polygon, piece, geometry.up)
}

// Each hole is swept by itself, and then with the other rings. Where the sides of two rings cross,
// one is a hole's, and that hole has to be pinched there. So the outline needn't be cut first.
fn swept_walls(polygon: Polygon, piece: Size, direction: Direction) -> List<Wall>? {
  claim if result is some(walls) {
    stand_for(walls, polygon, piece, direction) and is_shown_sound(polygon, piece, direction)
  }

  var walls = ring_walls(polygon.outline, piece, direction)
  for at, hole in polygon.holes {
    invariant are_of_piece(walls, piece, direction)
    invariant count_as_rings(walls, piece, polygon.outline, polygon.holes[..at], direction)
    invariant if at == 0 { walls == ring_walls(polygon.outline, piece, direction) }

    // Each hole takes its own inside away from the piece.
    invariant if winds_once(polygon.outline, piece, direction) {
      keeps_out_of(walls, piece, polygon.outline, polygon.holes[..at], direction)
    }

    spec before = walls
    added = try cut_at_pinches(ring_walls(hole, piece, direction), direction)
    walls.append(added.map(wall => wall.flipped()))
    proof swept_is_wound(ring_walls(hole, piece, direction), piece, hole, direction)
    proof counts_add_up(before, added, walls, piece, direction)
    proof if winds_once(polygon.outline, piece, direction) {
      a_hole_is_kept_out(before, added, walls, piece, polygon.outline, polygon.holes, at, direction)
    }
  }

  spec all = walls
  swept = try cut_at_pinches(walls, direction)
  proof if polygon.holes.is_empty() { swept_is_wound(all, piece, polygon.outline, direction) }
  proof if winds_once(polygon.outline, piece, direction) {
    swept_is_solid(all, piece, polygon, direction)
  }

  swept
}

// Sweeps the walls of one ring or piece, and returns none if they clash or enclose nothing.
//
// Two rings or pieces can cross without sharing any area, at a point where they're pinched. A later
// sweep can only follow that if the walls end there. So they're cut wherever they touch each other.
fn cut_at_pinches(take walls: List<Wall>, direction: Direction) -> List<Wall>? {
  proved require all_face(walls, direction)
  claim if result is some(parts) {
    can_be_swept(old walls)
      and all_face(parts, direction)
      and are_alike(parts, old walls, direction)
  }

  if walls.is_empty() { return none }
  touches = sweep(edit walls) catch _ { return none }

  // A wall keeps the part to the left of a cut, so the cuts go from right to left. Several touches
  // can be at one corner.
  for Touch { wall, corner } in reverse touches {
    if walls[wall].edge.runs_through(corner, direction) { cut(edit walls, wall, corner, direction) }
  }

  walls
}

fn cut(edit walls: List<Wall>, at: Size, point: Point, direction: Direction) {
  proved require all_face(walls, direction), at < walls.size
  proved require walls[at].edge.runs_through(point, direction)
  claim all_face(walls, direction) and are_alike(walls, old walls, direction)

  wall = walls[at]
  (start, rest) = wall.edge.cut(point, direction)
  prove every spot: Spot {
    every wanted: Place {
      if spot.scale > 0 and wanted != :aside {
        Int(wall.place(spot, direction) == wanted)
          == Int(start.place(spot, direction) == wanted)
            + Int(rest.place(spot, direction) == wanted)
      }
    }
  } by {
    insides.cutting_keeps_places(wall.edge.left, point, wall.edge.right, wanted, spot, direction)
  }

  walls[at] = Wall { ..wall, edge: start }
  walls.push(Wall { ..wall, edge: rest })
}

// An edge of a piece. It's an entry if the piece lies just ahead of it, and an exit otherwise.
type Wall { edge: Edge, piece: Size, is_entry: Bool }

fn Wall.flipped(self) -> Wall { Wall { ..self, is_entry: not @is_entry } }

fn ring_walls(ring: [Point], piece: Size, direction: Direction) -> List<Wall> {
  claim are_of_piece(result, piece, direction)
  claim every spot: Spot {
    every wanted: Place {
      if wanted != :aside {
        count_walls(result, piece, wanted, spot, direction)
          == count_sides(ring, wanted, spot, direction)
      }
    }
  }

  edges = geometry.edges_of(ring, direction)

  // The rearmost of the leftmost edges is an entry, and so is each that runs the same way.
  var first = edges.first() else return []
  for edge in edges {
    if edge.low < first.low or (edge.low == first.low and order(edge, first) < 0) { first = edge }
  }

  edges.map(edge => Wall { edge, piece, is_entry: edge.runs_right == first.runs_right })
}
