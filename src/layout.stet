// Checks that the pieces are polygons, and that they don't overlap.
//
// A line sweeps across the plane. Wherever it stands, the edges that it crosses have to enter a
// piece, leave that same piece, enter the next, and so on. Each polygon is judged alone by that
// rule, and is *sound* if it passes. One last sweep, of all the pieces together, finds any overlap.

part sweep, proofs/sweep, proofs/layout, proofs/solid

import ./geometry { Direction, Edge, Point, Polygon }
import ./insides { Place, Region, Spot, Strip, count_sides }
import ./meaning { Line }
import ./rope { Rope }

// Each number is a piece's position in the caller's list.
pub type LayoutError = bad_outline(Size) | bad_hole(Size) | overlap(Size, Size)

pub LayoutError is Shown {
  fn text(self) -> Text {
    match self {
      :bad_outline(piece) =>
        "the outline of piece {piece} crosses itself or has a part with no area"
      :bad_hole(piece) => "a hole in piece {piece} isn't a polygon with the piece all around it"
      :overlap(first, second) => "pieces {first} and {second} overlap"
    }
  }
}

pub fn check(pieces: [Polygon]) fails LayoutError {
  claim if succeeds { insides.are_apart(pieces) }
  claim if succeeds { insides.strikes_are_real(pieces) }
  claim if succeeds {
    every polygon in pieces { insides.is_solid(polygon) }
  }

  var walls = List<Wall>()
  for piece, polygon in pieces {
    // The walls are those of the pieces so far.
    invariant all_face(walls, geometry.up) and are_walls_of(walls, pieces[..piece])

    walls.append(check_piece(polygon, piece))
  }

  proof insides.solid_strikes_are_real(pieces)
  spec all = walls
  check_overlaps(walls)
  proof disjoint_walls_are_apart(all, pieces)
}

fn check_overlaps(take walls: List<Wall>) fails LayoutError {
  proved require all_face(walls, geometry.up)
  claim if succeeds { are_disjoint(old walls) }

  _ = sweep(edit walls) catch clash {
    (first, second) = (walls[clash.first].piece, walls[clash.second].piece)
    fail :overlap(min(first, second), max(first, second))
  }

  proof swept_is_disjoint(walls)
}

// Refuses a piece that isn't sound. Returns its walls, for the sweep of all the pieces.
fn check_piece(polygon: Polygon, piece: Size) -> List<Wall> fails LayoutError {
  claim if succeeds {
    insides.is_solid(polygon) and stand_for(result, polygon, piece, geometry.up)
  }

  // The outline is judged alone first. Otherwise a hole would be blamed for its faults, or could
  // hide one, as by taking away an area that the outline winds around twice.
  outline = judge_polygon(Polygon { outline: polygon.outline }, piece) else fail :bad_outline(piece)
  whole = if polygon.holes.is_empty() {
    outline
  } else {
    judge_polygon(polygon, piece) else fail :bad_hole(piece)
  }

  proof insides.two_directions_show_solid(polygon)
  whole.cut_at_pinches()
}

// Returns the polygon's upward sweep if it's sound, and otherwise none. A sweep can't see an edge
// that's parallel to its line. Of three sweeps, one sees any two edges.
fn judge_polygon(polygon: Polygon, piece: Size) -> Swept? {
  claim if result is some(swept) {
    swept.is_of(polygon, piece, geometry.up)
      and is_shown_sound(polygon, piece, geometry.up)
      and is_shown_sound(polygon, piece, geometry.right)
  }

  if judge_along(polygon, piece, geometry.right) is none { return none }
  if judge_along(polygon, piece, Direction { x: 1, y: 1 }) is none { return none }
  judge_along(polygon, piece, geometry.up)
}

// Judges each hole by itself, and then all the rings together, as one direction sees them.
fn judge_along(polygon: Polygon, piece: Size, direction: Direction) -> Swept? {
  claim if result is some(swept) {
    swept.is_of(polygon, piece, direction) and is_shown_sound(polygon, piece, direction)
  }

  var walls = ring_walls(polygon.outline, piece, direction)
  for at, hole in polygon.holes {
    // Each hole so far has taken its own inside away from the piece.
    invariant have_holes(walls, polygon, at, piece, direction)

    added = try judge_hole(hole, piece, direction)
    proof one_more_hole(walls, added, polygon, at, piece, direction)
    walls.append(added.map(wall => wall.flipped()))
  }

  proof a_sweep_shows_sound(walls, polygon, piece, direction)
  judge_walls(walls, direction)
}

// Returns the hole's walls if it's a sound ring by itself, and otherwise none. Where the sides of
// two rings cross, one is a hole's, and that hole has to be pinched there. So only holes are cut
// before the rings are swept together.
fn judge_hole(hole: [Point], piece: Size, direction: Direction) -> List<Wall>? {
  claim if result is some(walls) { are_of_sound_ring(walls, hole, piece, direction) }

  swept = try judge_walls(ring_walls(hole, piece, direction), direction)
  proof swept_is_wound(ring_walls(hole, piece, direction), piece, hole, direction)
  swept.cut_at_pinches()
}

// Every verdict on a ring or a polygon is made here. Returns none if its walls enclose nothing, or
// if two of them cross or are out of turn.
fn judge_walls(take walls: List<Wall>, direction: Direction) -> Swept? {
  proved require all_face(walls, direction)
  claim if result is some(swept) {
    can_be_swept(old walls)
      and swept.direction == direction
      and are_alike(swept.walls, old walls, direction)
  }

  if walls.is_empty() { return none }
  touches = sweep(edit walls) catch _ { return none }
  Swept { walls, touches, direction }
}

// Walls that have passed a sweep, and the corners that it found partway along them.
type Swept { walls: List<Wall>, touches: List<Touch>, direction: Direction }
  claim all_face(@walls, @direction)

// Two rings or pieces can cross without sharing any area, at a point where they're pinched. A later
// sweep can only follow that if the walls end there. So they're cut wherever they touch each other.
fn Swept.cut_at_pinches(take self) -> List<Wall> {
  claim all_face(result, old @direction) and are_alike(result, old @walls, old @direction)

  var walls = take @walls

  // A wall keeps the part to the left of a cut, so the cuts go from right to left. Several touches
  // can be at one corner.
  for Touch { wall, corner } in reverse @touches {
    if walls[wall].edge.runs_through(corner, @direction) {
      cut(edit walls, wall, corner, @direction)
    }
  }

  walls
}

fn cut(edit walls: List<Wall>, at: Size, point: Point, direction: Direction) {
  proved require all_face(walls, direction), at < walls.size
  proved require walls[at].edge.runs_through(point, direction)
  claim all_face(walls, direction) and are_alike(walls, old walls, direction)

  wall = walls[at]
  (start, rest) = wall.edge.cut(point, direction)
  prove every spot: Spot {
    every wanted: Place {
      if spot.scale > 0 and wanted != :aside {
        Int(wall.place(spot, direction) == wanted)
          == Int(start.place(spot, direction) == wanted)
            + Int(rest.place(spot, direction) == wanted)
      }
    }
  } by {
    insides.cutting_keeps_places(wall.edge.left, point, wall.edge.right, wanted, spot, direction)
  }

  walls[at] = Wall { ..wall, edge: start }
  walls.push(Wall { ..wall, edge: rest })
}

// An edge of a piece. It's an entry if the piece lies just ahead of it, and an exit otherwise.
type Wall { edge: Edge, piece: Size, is_entry: Bool }

fn Wall.flipped(self) -> Wall { Wall { ..self, is_entry: not @is_entry } }

fn ring_walls(ring: [Point], piece: Size, direction: Direction) -> List<Wall> {
  claim are_of_piece(result, piece, direction)
  claim every spot: Spot {
    every wanted: Place {
      if wanted != :aside {
        count_walls(result, piece, wanted, spot, direction)
          == count_sides(ring, wanted, spot, direction)
      }
    }
  }

  edges = geometry.edges_of(ring, direction)

  // The rearmost of the leftmost edges is an entry, and so is each that runs the same way.
  var first = edges.first() else return []
  for edge in edges {
    if edge.low < first.low or (edge.low == first.low and order(edge, first) < 0) { first = edge }
  }

  edges.map(edge => Wall { edge, piece, is_entry: edge.runs_right == first.runs_right })
}
