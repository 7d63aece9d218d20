// The sweep, which looks for two walls that cross or are out of turn.

part of layout

// The positions of two walls that cross or are out of turn.
type Clash { first: Size, second: Size }

// Sorts the walls, and sweeps them.
fn find_clash(edit walls: List<Wall>) -> Clash? {
  proved require face_one_way(walls)
  claim is_permutation(walls, old walls)
  claim if result is none { is_swept(walls) }

  walls.sort_by(wall => wall.edge.low)
  sweep(walls) catch clash { return clash }
  none
}

fn sweep(walls: [Wall]) fails Clash {
  proved require face_one_way(walls)
  proved require every j in 0..walls.size {
    every i in 0..j { walls[i].edge.low <= walls[j].edge.low }
  }

  claim if succeeds { is_swept(walls) }

  var stops = walls.flat_map(wall => [wall.edge.low, wall.edge.high])
  stops.sort()
  stops.dedup()

  // The walls that the line crosses just to the right of its stop, from back to front.
  var crossed = List<Size>(), next = 0

  // The last stop that's been passed. It starts out to the left of any wall.
  spec var passed: Int = -(1 << 128)
  prove every wall in walls { stops.has(wall.edge.low) and stops.has(wall.edge.high) }
  prove every wall in walls { wall.edge.low < wall.edge.high }
  prove every wall in walls { passed < wall.edge.low }
  prove is_section(walls, crossed, passed)
  prove every strip: Strip {
    if strip.x <= passed { has_section(walls, strip.x) }
  } by {
    section_extends(walls, crossed, passed, strip.x)
  }

  for done, stop in stops {
    invariant every at, other in stops { (at < done) == (other <= passed) }
    invariant 0 <= next <= walls.size
    invariant every at, wall in walls { (at < next) == (wall.edge.low <= passed) }
    invariant is_section(walls, crossed, passed)
    invariant every strip: Strip {
      if strip.x <= passed { has_section(walls, strip.x) }
    }

    // No wall starts or ends between two stops.
    prove every wall in walls {
      not (passed < wall.edge.low < stop) and not (passed < wall.edge.high < stop)
    }

    prove every strip: Strip {
      if passed < strip.x < stop { has_section(walls, strip.x) }
    } by {
      section_extends(walls, crossed, passed, strip.x)
    }

    proof section_is_ordered(walls, crossed, passed)
    drop_ended(walls, edit crossed, stop)
    while next < walls.size and walls[next].edge.low == stop {
      invariant 0 <= next <= walls.size and is_stacked(walls, crossed)
      invariant every at, wall in walls {
        if at < next { wall.edge.low <= stop } else { wall.edge.low >= stop }
      }

      invariant every at, wall in walls {
        crossed.count_of(at) == Int(at < next and stop < wall.edge.high)
      }

      add_started(walls, edit crossed, next)
      next += 1
    }

    check_turns(walls, crossed)
    prove every at, wall in walls { (at < next) == (wall.edge.low <= stop) }
    prove is_section(walls, crossed, stop)
    spec passed = stop
    prove has_section(walls, stop)
  }

  prove every wall in walls { wall.edge.high <= passed }
  prove every strip: Strip {
    if strip.x > passed { has_section(walls, strip.x) }
  } by {
    section_extends(walls, crossed, passed, strip.x)
  }
}

// Two walls become neighbors before they cross, so it's enough to compare each new pair of those.
fn drop_ended(walls: [Wall], edit crossed: List<Size>, stop: i128) fails Clash {
  proved require is_stacked(walls, crossed), is_ordered(walls, crossed)
  claim if succeeds { is_stacked(walls, crossed) }
  claim if succeeds {
    every at, wall in walls {
      crossed.count_of(at) == if wall.edge.high == stop { 0 } else { (old crossed).count_of(at) }
    }
  }

  spec before = crossed
  var kept = 0, follows_gap = false
  for at in 0..crossed.size {
    invariant crossed.size == before.size and 0 <= kept <= at
    invariant every later in at..crossed.size { crossed[later] == before[later] }
    invariant is_stacked(walls, crossed[..kept])
    invariant if kept > 0 {
      any earlier in 0..at { before[earlier] == crossed[kept - 1] }
    }

    invariant if kept > 0 and not follows_gap { before[at - 1] == crossed[kept - 1] }
    invariant every index, wall in walls {
      crossed[..kept].count_of(index)
        == if wall.edge.high == stop { 0 } else { before[..at].count_of(index) }
    }

    wall = crossed[at]
    has_ended = walls[wall].edge.high == stop
    if not has_ended {
      if follows_gap and kept > 0 { check_apart(walls, crossed[kept - 1], wall) }
      crossed[kept] = wall
      kept += 1
    }

    follows_gap = has_ended
  }

  crossed.truncate(kept)
}

fn add_started(walls: [Wall], edit crossed: List<Size>, wall: Size) fails Clash {
  proved require is_stacked(walls, crossed), wall < walls.size
  proved require face_one_way(walls)
  proved require every other in crossed { walls[other].spans(walls[wall].edge.low) }
  claim if succeeds { is_stacked(walls, crossed) }
  claim if succeeds {
    every other: Size {
      crossed.count_of(other) == (old crossed).count_of(other) + Int(other == wall)
    }
  }

  at = crossed.partition_point(other => comes_before(walls[other], walls[wall]))

  // The new wall is in order with each of its two neighbors, unless they cross.
  proof {
    if at > 0 { comes_before_is_right(walls, crossed[at - 1], wall) }
    if at < crossed.size { comes_before_is_right(walls, crossed[at], wall) }
  }

  if at > 0 { check_apart(walls, crossed[at - 1], wall) }
  if at < crossed.size { check_apart(walls, wall, crossed[at]) }
  crossed.insert(at, wall)
}

fn check_apart(walls: [Wall], first: Size, second: Size) fails Clash {
  if do_cross(walls[first], walls[second]) { fail Clash { first, second } }
}

fn do_cross(a: Wall, b: Wall) -> Bool { a.edge.is_ahead_of(b.edge) and b.edge.is_ahead_of(a.edge) }

// A line crosses each ring an even number of times, so the walls come in pairs.
fn check_turns(walls: [Wall], crossed: [Size]) fails Clash {
  claim if succeeds { is_in_turn(walls, crossed) }

  for at in 0..crossed.size by 2 {
    (entry, exit) = (walls[crossed[at]], walls[crossed[at + 1]])
    if not entry.is_entry or exit.is_entry or entry.piece != exit.piece {
      fail Clash { first: crossed[at], second: crossed[at + 1] }
    }
  }
}

// Where two walls lie along each other, the exit comes first. So pieces may touch, but no part of
// one may be without thickness.
fn comes_before(a: Wall, b: Wall) -> Bool {
  lead = order(a.edge, b.edge)
  lead < 0 or (lead == 0 and not a.is_entry)
}

// Negative if a starts out behind b in their shared shadow, and 0 if they lie along each other.
fn order(a: Edge, b: Edge) -> i128 {
  lead = a.lead_at_left(b)
  if lead != 0 { lead } else { a.lead_at_right(b) }
}

// The claims are written in these terms.

// Whether the wall crosses the strip from x up to x + 1.
spec fn Wall.spans(self, x: Int) -> Bool { @edge.low <= x < @edge.high }

spec fn all_face(walls: [Wall], direction: Direction) -> Bool {
  every wall in walls { wall.edge.faces(direction) }
}

spec fn face_one_way(walls: [Wall]) -> Bool {
  any direction: Direction { all_face(walls, direction) }
}

spec fn is_swept(walls: [Wall]) -> Bool {
  every strip: Strip { has_section(walls, strip.x) }
}

spec fn has_section(walls: [Wall], x: Int) -> Bool {
  opaque

  any crossed: List<Size> { is_section(walls, crossed, x) }
}

// Whether these are just the walls that span a strip, from back to front, and they take turns.
spec fn is_section(walls: [Wall], crossed: [Size], x: Int) -> Bool {
  is_stacked(walls, crossed)
    and is_in_turn(walls, crossed)
    and every at, wall in walls { crossed.count_of(at) == Int(wall.spans(x)) }
}

spec fn is_stacked(walls: [Wall], crossed: [Size]) -> Bool {
  (every wall in crossed { wall < walls.size })
    and every at in 1..crossed.size { precedes(walls[crossed[at - 1]], walls[crossed[at]]) }
}

// Whether a is never ahead of b, and isn't an entry that lies along an exit.
spec fn precedes(a: Wall, b: Wall) -> Bool {
  not a.edge.is_ahead_of(b.edge) and (b.edge.is_ahead_of(a.edge) or b.is_entry or not a.is_entry)
}

// Whether the walls come in pairs, each of which enters a piece and leaves it.
spec fn is_in_turn(walls: [Wall], crossed: [Size]) -> Bool {
  crossed.size % 2 == 0
    and (every at, wall in crossed { wall < walls.size and walls[wall].is_entry == (at % 2 == 0) })
    and every at in 1..crossed.size {
      if at % 2 == 1 { walls[crossed[at - 1]].piece == walls[crossed[at]].piece }
    }
}
