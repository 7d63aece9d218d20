// The sweep, which looks for two walls that cross or are out of turn.

part of layout

// The positions of two walls that cross or are out of turn.
type Clash { first: Size, second: Size }

// A corner that's partway along a wall.
type Touch { wall: Size, corner: Point }

// Sorts the walls, and sweeps them. Returns the corners that touch a neighbor, from left to right.
fn sweep(edit walls: List<Wall>) -> List<Touch> fails Clash {
  proved require face_one_way(walls)
  claim is_permutation(walls, old walls)
  claim if succeeds { is_swept(walls) }

  walls.sort_by(wall => wall.edge.low)
  sweep_sorted(walls)
}

fn sweep_sorted(walls: [Wall]) -> List<Touch> fails Clash {
  proved require face_one_way(walls)
  proved require every j in 0..walls.size {
    every i in 0..j { walls[i].edge.low <= walls[j].edge.low }
  }

  claim if succeeds { is_swept(walls) }

  var stops = walls.flat_map(wall => [wall.edge.low, wall.edge.high])
  stops.sort()
  stops.dedup()

  // The walls start in their own order, and end in this one.
  ends = by_right_end(walls)
  var section = Section { crossed: Rope.of([]) }, started = 0, ended = 0

  // The last stop that's been passed. It starts out to the left of any wall.
  spec var passed: Int = -(1 << 128)
  prove every wall in walls { stops.has(wall.edge.low) and stops.has(wall.edge.high) }
  prove every wall in walls { wall.edge.low < wall.edge.high }
  prove every wall in walls { passed < wall.edge.low }
  prove is_section(walls, section.items(), passed)
  prove every strip: Strip {
    if strip.x <= passed { has_section(walls, strip.x) }
  } by {
    section_extends(walls, Row { crossed: section.items() }, passed, strip.x)
  }

  for done, stop in stops {
    invariant every at, other in stops { (at < done) == (other <= passed) }
    invariant 0 <= started <= walls.size and 0 <= ended <= ends.size
    invariant every at, wall in walls { (at < started) == (wall.edge.low <= passed) }
    invariant every at, wall in ends { (at < ended) == (walls[wall].edge.high <= passed) }
    invariant is_section(walls, section.items(), passed) and section.is_kept(walls)
    invariant every strip: Strip {
      if strip.x <= passed { has_section(walls, strip.x) }
    }

    // No wall starts or ends between two stops.
    prove every wall in walls {
      not (passed < wall.edge.low < stop) and not (passed < wall.edge.high < stop)
    }

    prove every strip: Strip {
      if passed < strip.x < stop { has_section(walls, strip.x) }
    } by {
      section_extends(walls, Row { crossed: section.items() }, passed, strip.x)
    }

    proof section_is_ordered(walls, section.items(), passed)
    while ended < ends.size and walls[ends[ended]].edge.high == stop {
      invariant 0 <= ended <= ends.size
      invariant section.is_kept(walls) and is_ordered(walls, section.items())
      invariant every at, wall in ends {
        if at < ended { walls[wall].edge.high <= stop } else { walls[wall].edge.high >= stop }
      }

      invariant every at, wall in ends {
        section.items().count_of(wall) == Int(at >= ended and wall < started)
      }

      section.drop(walls, ends[ended])
      ended += 1
    }

    prove every at, wall in ends { (at < ended) == (walls[wall].edge.high <= stop) }
    while started < walls.size and walls[started].edge.low == stop {
      invariant 0 <= started <= walls.size and section.is_kept(walls)
      invariant every at, wall in walls {
        if at < started { wall.edge.low <= stop } else { wall.edge.low >= stop }
      }

      invariant every at, wall in walls {
        section.items().count_of(at) == Int(at < started and stop < wall.edge.high)
      }

      section.add(walls, started)
      started += 1
    }

    section.check_turns(walls)
    prove every at, wall in walls { (at < started) == (wall.edge.low <= stop) }
    prove is_section(walls, section.items(), stop)
    spec passed = stop
    proof section_extends(walls, Row { crossed: section.items() }, stop, stop)
  }

  prove every wall in walls { wall.edge.high <= passed }
  prove every strip: Strip {
    if strip.x > passed { has_section(walls, strip.x) }
  } by {
    section_extends(walls, Row { crossed: section.items() }, passed, strip.x)
  }

  section.touches
}

// The walls' positions, ordered by where they end.
fn by_right_end(walls: [Wall]) -> List<Size> {
  claim every wall in result { wall < walls.size }
  claim every wall in 0..walls.size { result.has(wall) }
  claim every j in 0..result.size {
    every i in 0..j {
      result[i] != result[j] and walls[result[i]].edge.high <= walls[result[j]].edge.high
    }
  }

  var ends = List.filled_by(walls.size, wall => Size(wall))
  ends.sort_by(wall => walls[wall].edge.high)
  ends
}

// The walls that the line crosses just to the right of its stop, from back to front.
//
// Each pair of neighbors has to agree on which piece lies between them, if any. `disputes` counts
// those that don't, so that a stop only has to look at the walls that start or end there.
type Section { crossed: Rope, disputes: Int = 0, touches: List<Touch> = [] }

// Two walls become neighbors before they cross, so it's enough to compare each new pair of those.
fn Section.drop(edit self, walls: [Wall], wall: Size) fails Clash {
  proved require @is_kept(walls), is_ordered(walls, @items())
  claim if succeeds { @is_kept(walls) and is_ordered(walls, @items()) }
  claim if succeeds {
    every other: Size {
      @items().count_of(other) == (old self).items().count_of(other) - Int(other == wall)
    }
  }

  at = @place_of(walls, wall)
  if @crossed.get(at) != wall { panic("walls that haven't crossed are still in order") }

  (back, front) = (@crossed.get(at - 1), @crossed.get(at + 1))
  check_apart(walls, back, front)
  proof one_wall_changes_few_disputes(walls, @items(), @items().without(at), at)
  @disputes -= disputes_added(walls, back, wall, front)
  @crossed.remove(at)

  edge = walls[wall].edge
  for neighbor in [back, front] {
    if neighbor is some(other) and edge.ends_on(walls[other].edge) {
      @touches.push(Touch { wall: other, corner: edge.right })
    }
  }
}

fn Section.add(edit self, walls: [Wall], wall: Size) fails Clash {
  proved require @is_kept(walls), wall < walls.size
  proved require face_one_way(walls)
  proved require every other in @items() { walls[other].spans(walls[wall].edge.low) }
  claim if succeeds { @is_kept(walls) }
  claim if succeeds {
    every other: Size {
      @items().count_of(other) == (old self).items().count_of(other) + Int(other == wall)
    }
  }

  at = @place_of(walls, wall)
  (back, front) = (@crossed.get(at - 1), @crossed.get(at))

  // The new wall is in order with each of its two neighbors, unless they cross.
  proof {
    if back is some(other) { comes_before_is_right(walls, other, wall) }
    if front is some(other) { comes_before_is_right(walls, other, wall) }
  }

  check_apart(walls, back, wall)
  check_apart(walls, wall, front)
  spec before = @items()
  @disputes += disputes_added(walls, back, wall, front)
  @crossed.insert(at, wall)
  proof one_wall_changes_few_disputes(walls, @items(), before, at)

  edge = walls[wall].edge
  for neighbor in [back, front] {
    if neighbor is some(other) and edge.starts_on(walls[other].edge) {
      @touches.push(Touch { wall: other, corner: edge.left })
    }
  }
}

fn Section.place_of(self, walls: [Wall], wall: Size) -> Size {
  @crossed.partition_point(other => comes_before(walls[other], walls[wall]))
}

// A line crosses each ring an even number of times, so the walls come in pairs.
fn Section.check_turns(self, walls: [Wall]) fails Clash {
  proved require @is_kept(walls)
  claim if succeeds { is_in_turn(walls, @items()) }

  proof no_dispute_is_in_turn(walls, @items())
  if @disputes == 0 { return }

  crossed = @crossed.list()
  for at in 0..crossed.size by 2 {
    (entry, exit) = (walls[crossed[at]], walls[crossed[at + 1]])
    if not entry.is_entry or exit.is_entry or entry.piece != exit.piece {
      fail Clash { first: crossed[at], second: crossed[at + 1] }
    }
  }
}

// How many more disputes there are with a wall between two others than without it.
fn disputes_added(walls: [Wall], back: Size?, wall: Size, front: Size?) -> Int {
  Int(disagree(walls, back, wall))
    + Int(disagree(walls, wall, front))
    - Int(disagree(walls, back, front))
}

// There's no piece behind the first wall, or ahead of the last.
fn disagree(walls: [Wall], back: Size?, front: Size?) -> Bool {
  entered = if back is some(at) and walls[at].is_entry { walls[at].piece } else { none }
  left = if front is some(at) and not walls[at].is_entry { walls[at].piece } else { none }
  entered != left
}

fn check_apart(walls: [Wall], back: Size?, front: Size?) fails Clash {
  if back is some(first) and front is some(second) and do_cross(walls[first], walls[second]) {
    fail Clash { first, second }
  }
}

fn do_cross(a: Wall, b: Wall) -> Bool { a.edge.is_ahead_of(b.edge) and b.edge.is_ahead_of(a.edge) }

// Where two walls lie along each other, the exit comes first. So pieces may touch, but no part of
// one may be without thickness.
fn comes_before(a: Wall, b: Wall) -> Bool {
  lead = order(a.edge, b.edge)
  lead < 0 or (lead == 0 and not a.is_entry and b.is_entry)
}

// Negative if a starts out behind b in their shared shadow, and 0 if they lie along each other.
fn order(a: Edge, b: Edge) -> i128 {
  lead = a.lead_at_left(b)
  if lead != 0 { lead } else { a.lead_at_right(b) }
}

// The claims are written in these terms.

// Whether the wall crosses the strip from x up to x + 1.
spec fn Wall.spans(self, x: Int) -> Bool { @edge.low <= x < @edge.high }

spec fn all_face(walls: [Wall], direction: Direction) -> Bool {
  every wall in walls { wall.edge.faces(direction) }
}

spec fn face_one_way(walls: [Wall]) -> Bool {
  any direction: Direction { all_face(walls, direction) }
}

spec fn is_swept(walls: [Wall]) -> Bool {
  every strip: Strip { has_section(walls, strip.x) }
}

spec fn has_section(walls: [Wall], x: Int) -> Bool {
  opaque

  any row: Row { is_section(walls, row.crossed, x) }
}

// A list of walls' positions, which may be of any length.
spec data Row { crossed: List<Size> }

// Whether these are just the walls that span a strip, from back to front, and they take turns.
spec fn is_section(walls: [Wall], crossed: [Size], x: Int) -> Bool {
  is_stacked(walls, crossed)
    and is_in_turn(walls, crossed)
    and every at, wall in walls { crossed.count_of(at) == Int(wall.spans(x)) }
}

spec fn Section.items(self) -> [Size] { @crossed.items() }

// Whether the walls are in order, and the count of disputes is right.
spec fn Section.is_kept(self, walls: [Wall]) -> Bool {
  is_stacked(walls, @items()) and @disputes == count_disputes(walls, @items(), @items().size + 1)
}

// The disputes at the first few places. There's a place behind each wall, and one ahead of the
// last.
spec fn count_disputes(walls: [Wall], crossed: [Size], places: Int) -> Int {
  require every wall in crossed { wall < walls.size }
  decreases places
  claim result >= 0

  if places <= 0 { return 0 }
  count_disputes(walls, crossed, places - 1)
    + Int(disagree(walls, crossed.get(places - 2), crossed.get(places - 1)))
}

spec fn is_stacked(walls: [Wall], crossed: [Size]) -> Bool {
  (every wall in crossed { wall < walls.size })
    and every at in 1..crossed.size { precedes(walls[crossed[at - 1]], walls[crossed[at]]) }
}

// Whether a is never ahead of b, and isn't an entry that lies along an exit.
spec fn precedes(a: Wall, b: Wall) -> Bool {
  not a.edge.is_ahead_of(b.edge) and (b.edge.is_ahead_of(a.edge) or b.is_entry or not a.is_entry)
}

// Whether the walls come in pairs, each of which enters a piece and leaves it.
spec fn is_in_turn(walls: [Wall], crossed: [Size]) -> Bool {
  crossed.size % 2 == 0
    and (every at, wall in crossed { wall < walls.size and walls[wall].is_entry == (at % 2 == 0) })
    and every at in 1..crossed.size {
      if at % 2 == 1 { walls[crossed[at - 1]].piece == walls[crossed[at]].piece }
    }
}
