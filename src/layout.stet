// Checks that the pieces are polygons, and that they don't overlap.
//
// A line sweeps across the plane. Wherever it stands, the edges that it crosses have to enter a
// piece, leave that same piece, enter the next, and so on.

import ./geometry { Direction, Edge, Point, Polygon }

// Each number is a piece's position in the caller's list.
pub type LayoutError = bad_outline(Size) | bad_hole(Size) | overlap(Size, Size)

pub LayoutError is Shown {
  fn text(self) -> Text {
    match self {
      :bad_outline(piece) =>
        "the outline of piece {piece} crosses itself or has a part with no area"
      :bad_hole(piece) => "a hole in piece {piece} isn't a polygon with the piece all around it"
      :overlap(first, second) => "pieces {first} and {second} overlap"
    }
  }
}

pub fn check(pieces: [Polygon]) fails LayoutError {
  var walls = List<Wall>()
  for piece, polygon in pieces {
    if not is_sound(Polygon { outline: polygon.outline }) { fail :bad_outline(piece) }
    if not has_sound_holes(polygon) { fail :bad_hole(piece) }
    walls.append(walls_of(polygon, piece, geometry.up))
  }

  check_overlaps(walls)
}

// Two pieces can cross without overlapping, at a point where both are pinched. The sweep can only
// follow that if one of the two walls ends there. So it's cut, and the sweep starts again.
fn check_overlaps(take walls: List<Wall>) fails LayoutError {
  while find_clash(edit walls) is some(clash) {
    (first, second) = (walls[clash.first], walls[clash.second])
    pinch = find_pinch(walls, first, second)
      else fail :overlap(min(first.piece, second.piece), max(first.piece, second.piece))
    cut(edit walls, clash.first, pinch)
  }
}

// The corner of the first wall's piece at which the two walls cross, if there is one.
fn find_pinch(walls: [Wall], first: Wall, second: Wall) -> Point? {
  if not do_cross(first, second) { return none }
  for wall in walls {
    if wall.piece != first.piece { continue }
    for corner in [wall.edge.left, wall.edge.right] {
      if first.edge.runs_through(corner, geometry.up)
          and second.edge.runs_through(corner, geometry.up) {
        return corner
      }
    }
  }

  none
}

fn cut(edit walls: List<Wall>, at: Size, point: Point) {
  wall = walls[at]
  (start, rest) = wall.edge.cut(point, geometry.up)
  walls[at] = Wall { ..wall, edge: start }
  walls.push(Wall { ..wall, edge: rest })
}

fn has_sound_holes(polygon: Polygon) -> Bool {
  polygon.holes.is_empty()
    or (polygon.holes.all(hole => is_sound(Polygon { outline: hole })) and is_sound(polygon))
}

// A sweep can't see an edge that's parallel to its line. Of three sweeps, one sees any two edges.
fn is_sound(polygon: Polygon) -> Bool {
  for direction in [geometry.up, geometry.right, Direction { x: 1, y: 1 }] {
    var walls = walls_of(polygon, 0, direction)
    if walls.is_empty() or find_clash(edit walls) is not none { return false }
  }

  true
}

// An edge of a piece. It's an entry if the piece lies just ahead of it, and an exit otherwise.
type Wall { edge: Edge, piece: Size, is_entry: Bool }

fn walls_of(polygon: Polygon, piece: Size, direction: Direction) -> List<Wall> {
  var walls = ring_walls(polygon.outline, piece, direction)
  for hole in polygon.holes {
    for wall in ring_walls(hole, piece, direction) {
      walls.push(Wall { ..wall, is_entry: not wall.is_entry })
    }
  }

  walls
}

fn ring_walls(ring: [Point], piece: Size, direction: Direction) -> List<Wall> {
  edges = geometry.edges_of(ring, direction)

  // The rearmost of the leftmost edges is an entry, and so is each that runs the same way.
  var first = edges.first() else return []
  for edge in edges {
    if edge.low < first.low or (edge.low == first.low and order(edge, first) < 0) { first = edge }
  }

  edges.map(edge => Wall { edge, piece, is_entry: edge.runs_right == first.runs_right })
}

// The positions of two walls that cross or are out of turn.
type Clash { first: Size, second: Size }

// Sorts the walls, and sweeps them.
fn find_clash(edit walls: List<Wall>) -> Clash? {
  walls.sort_by(wall => wall.edge.low)
  sweep(walls) catch clash { return clash }
  none
}

fn sweep(walls: [Wall]) fails Clash {
  var stops = walls.flat_map(wall => [wall.edge.low, wall.edge.high])
  stops.sort()
  stops.dedup()

  // The walls that the line crosses just to the right of its stop, from back to front.
  var crossed = List<Size>(), next = 0
  for stop in stops {
    drop_ended(walls, edit crossed, stop)
    while next < walls.size and walls[next].edge.low == stop {
      add_started(walls, edit crossed, next)
      next += 1
    }

    check_turns(walls, crossed)
  }
}

// Two walls become neighbors before they cross, so it's enough to compare each new pair of those.
fn drop_ended(walls: [Wall], edit crossed: List<Size>, stop: i128) fails Clash {
  var kept = 0, follows_gap = false
  for at in 0..crossed.size {
    wall = crossed[at]
    has_ended = walls[wall].edge.high == stop
    if not has_ended {
      if follows_gap and kept > 0 { check_apart(walls, crossed[kept - 1], wall) }
      crossed[kept] = wall
      kept += 1
    }

    follows_gap = has_ended
  }

  crossed.truncate(kept)
}

fn add_started(walls: [Wall], edit crossed: List<Size>, wall: Size) fails Clash {
  at = crossed.partition_point(other => comes_before(walls[other], walls[wall]))
  if at > 0 { check_apart(walls, crossed[at - 1], wall) }
  if at < crossed.size { check_apart(walls, wall, crossed[at]) }
  crossed.insert(at, wall)
}

fn check_apart(walls: [Wall], first: Size, second: Size) fails Clash {
  if do_cross(walls[first], walls[second]) { fail Clash { first, second } }
}

fn do_cross(a: Wall, b: Wall) -> Bool { a.edge.is_ahead_of(b.edge) and b.edge.is_ahead_of(a.edge) }

// A line crosses each ring an even number of times, so the walls come in pairs.
fn check_turns(walls: [Wall], crossed: [Size]) fails Clash {
  for at in 0..crossed.size by 2 {
    (entry, exit) = (walls[crossed[at]], walls[crossed[at + 1]])
    if not entry.is_entry or exit.is_entry or entry.piece != exit.piece {
      fail Clash { first: crossed[at], second: crossed[at + 1] }
    }
  }
}

// Where two walls lie along each other, the exit comes first. So pieces may touch, but no part of
// one may be without thickness.
fn comes_before(a: Wall, b: Wall) -> Bool {
  lead = order(a.edge, b.edge)
  lead < 0 or (lead == 0 and not a.is_entry)
}

// Negative if a starts out behind b in their shared shadow, and 0 if they lie along each other.
fn order(a: Edge, b: Edge) -> i128 {
  lead = a.lead_at_left(b)
  if lead != 0 { lead } else { a.lead_at_right(b) }
}
