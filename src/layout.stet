// Checks that the pieces are polygons, and that they don't overlap.
//
// A line sweeps across the plane. Wherever it stands, the edges that it crosses have to enter a
// piece, leave that same piece, enter the next, and so on.

part proofs/sweep, proofs/layout, proofs/solid

import ./geometry { Direction, Edge, Point, Polygon }
import ./insides { Place, Region, Spot, Strip, count_sides }
import ./meaning { Line }

// Each number is a piece's position in the caller's list.
pub type LayoutError = bad_outline(Size) | bad_hole(Size) | overlap(Size, Size)

pub LayoutError is Shown {
  fn text(self) -> Text {
    match self {
      :bad_outline(piece) =>
        "the outline of piece {piece} crosses itself or has a part with no area"
      :bad_hole(piece) => "a hole in piece {piece} isn't a polygon with the piece all around it"
      :overlap(first, second) => "pieces {first} and {second} overlap"
    }
  }
}

pub fn check(pieces: [Polygon]) fails LayoutError {
  claim if succeeds { insides.are_apart(pieces) }
  claim if succeeds { insides.strikes_are_real(pieces) }
  claim if succeeds {
    every polygon in pieces { insides.is_solid(polygon) }
  }

  var walls = List<Wall>()
  for piece, polygon in pieces {
    invariant all_face(walls, geometry.up) and are_walls_of(walls, pieces[..piece])

    if not is_sound(Polygon { outline: polygon.outline }) { fail :bad_outline(piece) }
    if not has_sound_holes(polygon) { fail :bad_hole(piece) }
    proof insides.two_directions_show_solid(polygon)
    walls.append(walls_of(polygon, piece, geometry.up))
  }

  proof insides.solid_strikes_are_real(pieces)
  spec all = walls
  check_overlaps(walls)
  proof disjoint_walls_are_apart(all, pieces)
}

// Two pieces can cross without overlapping, at a point where both are pinched. The sweep can only
// follow that if one of the two walls ends there. So it's cut, and the sweep starts again.
fn check_overlaps(take walls: List<Wall>) fails LayoutError {
  proved require all_face(walls, geometry.up)
  claim if succeeds { are_disjoint(old walls) }

  while find_clash(edit walls) is some(clash) {
    invariant all_face(walls, geometry.up) and count_alike(walls, old walls)

    (first, second) = (walls[clash.first], walls[clash.second])
    pinch = find_pinch(walls, first, second)
      else fail :overlap(min(first.piece, second.piece), max(first.piece, second.piece))
    cut(edit walls, clash.first, pinch)
  }

  proof swept_is_disjoint(walls)
}

// The corner of the first wall's piece at which the two walls cross, if there is one.
fn find_pinch(walls: [Wall], first: Wall, second: Wall) -> Point? {
  claim if result is some(corner) { first.edge.runs_through(corner, geometry.up) }

  if not do_cross(first, second) { return none }
  for wall in walls {
    if wall.piece != first.piece { continue }
    for corner in [wall.edge.left, wall.edge.right] {
      if first.edge.runs_through(corner, geometry.up)
          and second.edge.runs_through(corner, geometry.up) {
        return corner
      }
    }
  }

  none
}

fn cut(edit walls: List<Wall>, at: Size, point: Point) {
  proved require all_face(walls, geometry.up), at < walls.size
  proved require walls[at].edge.runs_through(point, geometry.up)
  claim all_face(walls, geometry.up) and count_alike(walls, old walls)

  wall = walls[at]
  (start, rest) = wall.edge.cut(point, geometry.up)
  prove every spot: Spot {
    if spot.scale > 0 {
      Int(wall.place(spot, geometry.up) == :behind)
        == Int(start.place(spot, geometry.up) == :behind)
          + Int(rest.place(spot, geometry.up) == :behind)
    }
  } by {
    insides.cutting_keeps_places(wall.edge.left, point, wall.edge.right, spot, geometry.up)
  }

  walls[at] = Wall { ..wall, edge: start }
  walls.push(Wall { ..wall, edge: rest })
}

fn has_sound_holes(polygon: Polygon) -> Bool {
  claim every direction in [geometry.up, geometry.right] {
    if result and not polygon.holes.is_empty() and winds_once(polygon.outline, direction) {
      insides.is_solid_along(polygon, direction)
    }
  }

  polygon.holes.is_empty()
    or (polygon.holes.all(hole => is_sound(Polygon { outline: hole })) and is_sound(polygon))
}

// A sweep can't see an edge that's parallel to its line. Of three sweeps, one sees any two edges.
fn is_sound(polygon: Polygon) -> Bool {
  claim if result {
    is_shown_sound(polygon, geometry.up) and is_shown_sound(polygon, geometry.right)
  }

  looks_sound(polygon, geometry.up)
    and looks_sound(polygon, geometry.right)
    and looks_sound(polygon, Direction { x: 1, y: 1 })
}

fn looks_sound(polygon: Polygon, direction: Direction) -> Bool {
  claim if result { is_shown_sound(polygon, direction) }

  var walls = walls_of(polygon, 0, direction)
  spec unsorted = walls
  if walls.is_empty() or find_clash(edit walls) is not none { return false }

  proof if polygon.holes.is_empty() { swept_is_wound(walls, unsorted, polygon.outline, direction) }
  proof if rings_wind_once(polygon, direction) {
    swept_is_solid(walls, unsorted, polygon, direction)
  }

  true
}

// An edge of a piece. It's an entry if the piece lies just ahead of it, and an exit otherwise.
type Wall { edge: Edge, piece: Size, is_entry: Bool }

fn Wall.flipped(self) -> Wall { Wall { ..self, is_entry: not @is_entry } }

fn walls_of(polygon: Polygon, piece: Size, direction: Direction) -> List<Wall> {
  claim all_face(result, direction) and every wall in result { wall.piece == piece }
  claim every spot: Spot {
    every wanted: Place {
      if wanted != :aside {
        count_walls(result, piece, wanted, spot, direction)
          == count_all_sides(polygon, wanted, spot, direction)
      }
    }
  }

  claim if polygon.holes.is_empty() {
    ring_walls(polygon.outline, piece, direction) returns _
      and result == ring_walls(polygon.outline, piece, direction)
  }

  claim if piece == 0 and rings_wind_once(polygon, direction) {
    keeps_out_of(result, polygon.outline, polygon.holes, direction)
  }

  var walls = ring_walls(polygon.outline, piece, direction)
  for at, hole in polygon.holes {
    invariant every spot: Spot {
      every wanted: Place {
        if wanted != :aside {
          count_walls(walls, piece, wanted, spot, direction)
            == count_sides(polygon.outline, wanted, spot, direction)
              + polygon.holes[..at].sum(ring => count_sides(ring, wanted, spot, direction))
        }
      }
    }

    // Each hole takes its own inside away from the piece.
    invariant if piece == 0 and rings_wind_once(polygon, direction) {
      keeps_out_of(walls, polygon.outline, polygon.holes[..at], direction)
    }

    spec before = walls
    added = ring_walls(hole, piece, direction)
    walls.append(added.map(wall => wall.flipped()))
    proof counts_add_up(before, added, walls, piece, direction)
    proof if piece == 0 and rings_wind_once(polygon, direction) {
      a_hole_is_kept_out(before, added, walls, polygon.outline, polygon.holes, at, direction)
    }
  }

  walls
}

fn ring_walls(ring: [Point], piece: Size, direction: Direction) -> List<Wall> {
  claim all_face(result, direction) and every wall in result { wall.piece == piece }
  claim every spot: Spot {
    every wanted: Place {
      if wanted != :aside {
        count_walls(result, piece, wanted, spot, direction)
          == count_sides(ring, wanted, spot, direction)
      }
    }
  }

  edges = geometry.edges_of(ring, direction)

  // The rearmost of the leftmost edges is an entry, and so is each that runs the same way.
  var first = edges.first() else return []
  for edge in edges {
    if edge.low < first.low or (edge.low == first.low and order(edge, first) < 0) { first = edge }
  }

  edges.map(edge => Wall { edge, piece, is_entry: edge.runs_right == first.runs_right })
}

// The positions of two walls that cross or are out of turn.
type Clash { first: Size, second: Size }

// Sorts the walls, and sweeps them.
fn find_clash(edit walls: List<Wall>) -> Clash? {
  proved require face_one_way(walls)
  claim is_permutation(walls, old walls)
  claim if result is none { is_swept(walls) }

  walls.sort_by(wall => wall.edge.low)
  sweep(walls) catch clash { return clash }
  none
}

fn sweep(walls: [Wall]) fails Clash {
  proved require face_one_way(walls)
  proved require every j in 0..walls.size {
    every i in 0..j { walls[i].edge.low <= walls[j].edge.low }
  }

  claim if succeeds { is_swept(walls) }

  var stops = walls.flat_map(wall => [wall.edge.low, wall.edge.high])
  stops.sort()
  stops.dedup()

  // The walls that the line crosses just to the right of its stop, from back to front.
  var crossed = List<Size>(), next = 0
  spec var passed: Int = -(1 << 128)
  prove every wall in walls { stops.has(wall.edge.low) and stops.has(wall.edge.high) }
  prove every wall in walls { wall.edge.low < wall.edge.high }
  prove every wall in walls { passed < wall.edge.low }
  prove is_section(walls, crossed, passed)
  prove every strip: Strip {
    if strip.x <= passed { has_section(walls, strip.x) }
  } by {
    section_extends(walls, crossed, passed, strip.x)
  }

  for done, stop in stops {
    invariant every at, other in stops { (at < done) == (other <= passed) }
    invariant 0 <= next <= walls.size
    invariant every at, wall in walls { (at < next) == (wall.edge.low <= passed) }
    invariant is_section(walls, crossed, passed)
    invariant every strip: Strip {
      if strip.x <= passed { has_section(walls, strip.x) }
    }

    // No wall starts or ends between two stops.
    prove every wall in walls {
      not (passed < wall.edge.low < stop) and not (passed < wall.edge.high < stop)
    }

    prove every strip: Strip {
      if passed < strip.x < stop { has_section(walls, strip.x) }
    } by {
      section_extends(walls, crossed, passed, strip.x)
    }

    proof section_is_ordered(walls, crossed, passed)
    drop_ended(walls, edit crossed, stop)
    while next < walls.size and walls[next].edge.low == stop {
      invariant 0 <= next <= walls.size and is_stacked(walls, crossed)
      invariant every at, wall in walls {
        if at < next { wall.edge.low <= stop } else { wall.edge.low >= stop }
      }

      invariant every at, wall in walls {
        crossed.count_of(at) == Int(at < next and stop < wall.edge.high)
      }

      add_started(walls, edit crossed, next)
      next += 1
    }

    check_turns(walls, crossed)
    prove every at, wall in walls { (at < next) == (wall.edge.low <= stop) }
    prove is_section(walls, crossed, stop)
    spec passed = stop
    prove has_section(walls, stop)
  }

  prove every wall in walls { wall.edge.high <= passed }
  prove every strip: Strip {
    if strip.x > passed { has_section(walls, strip.x) }
  } by {
    section_extends(walls, crossed, passed, strip.x)
  }
}

// Two walls become neighbors before they cross, so it's enough to compare each new pair of those.
fn drop_ended(walls: [Wall], edit crossed: List<Size>, stop: i128) fails Clash {
  proved require is_stacked(walls, crossed), is_ordered(walls, crossed)
  claim if succeeds { is_stacked(walls, crossed) }
  claim if succeeds {
    every at, wall in walls {
      crossed.count_of(at) == if wall.edge.high == stop { 0 } else { (old crossed).count_of(at) }
    }
  }

  spec before = crossed
  var kept = 0, follows_gap = false
  for at in 0..crossed.size {
    invariant crossed.size == before.size and 0 <= kept <= at
    invariant every later in at..crossed.size { crossed[later] == before[later] }
    invariant is_stacked(walls, crossed[..kept])
    invariant if kept > 0 {
      any earlier in 0..at { before[earlier] == crossed[kept - 1] }
    }

    invariant if kept > 0 and not follows_gap { before[at - 1] == crossed[kept - 1] }
    invariant every index, wall in walls {
      crossed[..kept].count_of(index)
        == if wall.edge.high == stop { 0 } else { before[..at].count_of(index) }
    }

    wall = crossed[at]
    has_ended = walls[wall].edge.high == stop
    if not has_ended {
      if follows_gap and kept > 0 { check_apart(walls, crossed[kept - 1], wall) }
      crossed[kept] = wall
      kept += 1
    }

    follows_gap = has_ended
  }

  crossed.truncate(kept)
}

fn add_started(walls: [Wall], edit crossed: List<Size>, wall: Size) fails Clash {
  proved require is_stacked(walls, crossed), wall < walls.size
  proved require face_one_way(walls)
  proved require every other in crossed { walls[other].spans(walls[wall].edge.low) }
  claim if succeeds { is_stacked(walls, crossed) }
  claim if succeeds {
    every other: Size {
      crossed.count_of(other) == (old crossed).count_of(other) + Int(other == wall)
    }
  }

  at = crossed.partition_point(other => comes_before(walls[other], walls[wall]))

  // The new wall is in order with each of its two neighbors, unless they cross.
  proof {
    if at > 0 { comes_before_is_right(walls, crossed[at - 1], wall) }
    if at < crossed.size { comes_before_is_right(walls, crossed[at], wall) }
  }

  if at > 0 { check_apart(walls, crossed[at - 1], wall) }
  if at < crossed.size { check_apart(walls, wall, crossed[at]) }
  crossed.insert(at, wall)
}

fn check_apart(walls: [Wall], first: Size, second: Size) fails Clash {
  if do_cross(walls[first], walls[second]) { fail Clash { first, second } }
}

fn do_cross(a: Wall, b: Wall) -> Bool { a.edge.is_ahead_of(b.edge) and b.edge.is_ahead_of(a.edge) }

// A line crosses each ring an even number of times, so the walls come in pairs.
fn check_turns(walls: [Wall], crossed: [Size]) fails Clash {
  claim if succeeds { is_in_turn(walls, crossed) }

  for at in 0..crossed.size by 2 {
    (entry, exit) = (walls[crossed[at]], walls[crossed[at + 1]])
    if not entry.is_entry or exit.is_entry or entry.piece != exit.piece {
      fail Clash { first: crossed[at], second: crossed[at + 1] }
    }
  }
}

// Where two walls lie along each other, the exit comes first. So pieces may touch, but no part of
// one may be without thickness.
fn comes_before(a: Wall, b: Wall) -> Bool {
  lead = order(a.edge, b.edge)
  lead < 0 or (lead == 0 and not a.is_entry)
}

// Negative if a starts out behind b in their shared shadow, and 0 if they lie along each other.
fn order(a: Edge, b: Edge) -> i128 {
  lead = a.lead_at_left(b)
  if lead != 0 { lead } else { a.lead_at_right(b) }
}

// The claims are written in these terms.

spec fn Wall.place(self, spot: Spot, direction: Direction) -> Place { @edge.place(spot, direction) }

spec fn count_walls(
  walls: [Wall],
  piece: Size,
  wanted: Place,
  spot: Spot,
  direction: Direction,
) -> Int {
  walls.count(wall => wall.piece == piece and wall.place(spot, direction) == wanted)
}

spec fn count_all_sides(polygon: Polygon, wanted: Place, spot: Spot, direction: Direction) -> Int {
  count_sides(polygon.outline, wanted, spot, direction)
    + polygon.holes.sum(ring => count_sides(ring, wanted, spot, direction))
}

// Whether each piece has as many walls behind each point in one list as in the other.
spec fn count_alike(ours: [Wall], theirs: [Wall]) -> Bool {
  every spot: Spot {
    every piece: Size {
      if spot.scale > 0 {
        count_walls(ours, piece, :behind, spot, geometry.up)
          == count_walls(theirs, piece, :behind, spot, geometry.up)
      }
    }
  }
}

spec fn is_within(walls: [Wall], piece: Size, spot: Spot) -> Bool {
  count_walls(walls, piece, :behind, spot, geometry.up) % 2 == 1
}

spec fn are_disjoint(walls: [Wall]) -> Bool {
  every spot: Spot {
    every a: Size {
      every b: Size {
        if spot.scale > 0 and is_within(walls, a, spot) and is_within(walls, b, spot) { a == b }
      }
    }
  }
}

// How many more times a line enters a piece than it leaves, on its way to a point.
spec fn depth(walls: [Wall], piece: Size, spot: Spot, direction: Direction) -> Int {
  walls.sum(wall => wall.step(piece, spot, direction))
}

spec fn Wall.step(self, piece: Size, spot: Spot, direction: Direction) -> Int {
  if @piece != piece or @place(spot, direction) != :behind { 0 } else if @is_entry { 1 } else { -1 }
}

spec fn Wall.spans(self, x: Int) -> Bool { @edge.low <= x < @edge.high }

spec fn all_face(walls: [Wall], direction: Direction) -> Bool {
  every wall in walls { wall.edge.faces(direction) }
}

spec fn face_one_way(walls: [Wall]) -> Bool {
  any direction: Direction { all_face(walls, direction) }
}

spec fn is_swept(walls: [Wall]) -> Bool {
  every strip: Strip { has_section(walls, strip.x) }
}

spec fn has_section(walls: [Wall], x: Int) -> Bool {
  opaque

  any crossed: List<Size> { is_section(walls, crossed, x) }
}

// Whether these are just the walls that span a strip, from back to front, and they take turns.
spec fn is_section(walls: [Wall], crossed: [Size], x: Int) -> Bool {
  is_stacked(walls, crossed)
    and is_in_turn(walls, crossed)
    and every at, wall in walls { crossed.count_of(at) == Int(wall.spans(x)) }
}

spec fn is_stacked(walls: [Wall], crossed: [Size]) -> Bool {
  (every wall in crossed { wall < walls.size })
    and every at in 1..crossed.size { precedes(walls[crossed[at - 1]], walls[crossed[at]]) }
}

// Whether a is never ahead of b, and isn't an entry that lies along an exit.
spec fn precedes(a: Wall, b: Wall) -> Bool {
  not a.edge.is_ahead_of(b.edge) and (b.edge.is_ahead_of(a.edge) or b.is_entry or not a.is_entry)
}

// Whether the walls come in pairs, each of which enters a piece and leaves it.
spec fn is_in_turn(walls: [Wall], crossed: [Size]) -> Bool {
  crossed.size % 2 == 0
    and (every at, wall in crossed { wall < walls.size and walls[wall].is_entry == (at % 2 == 0) })
    and every at in 1..crossed.size {
      if at % 2 == 1 { walls[crossed[at - 1]].piece == walls[crossed[at]].piece }
    }
}
