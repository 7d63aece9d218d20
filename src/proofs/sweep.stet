// Why comparing neighbors keeps the sweep's walls in order and in turn.

part of layout

// How two walls are ordered on one line, with an exit before an entry that it meets.
spec fn precedes_on(line: Line, a: Wall, b: Wall, direction: Direction) -> Bool {
  opaque

  elevation = geometry.elevation(line, b.edge.side(direction), a.edge.side(direction))
  elevation > 0 or (elevation == 0 and (b.is_entry or not a.is_entry))
}

// Walls that don't cross are in the same order on every line that crosses both.
proof fn one_line_decides(line: Line, a: Wall, b: Wall, direction: Direction) {
  require a.is_crossed(line, direction), b.is_crossed(line, direction), not do_cross(a, b)
  claim precedes(a, b) == precedes_on(line, a, b, direction)

  geometry.elevation_shows_lead(line, b.edge, a.edge, direction)
}

spec fn Wall.is_crossed(self, line: Line, direction: Direction) -> Bool {
  @edge.faces(direction) and line.crosses(@edge.side(direction))
}

proof fn stacked_on_a_line(
  walls: [Wall],
  crossed: [Size],
  line: Line,
  direction: Direction,
  first: Int,
  last: Int,
) {
  require is_stacked(walls, crossed), 0 <= first < last < crossed.size
  require every wall in crossed { walls[wall].is_crossed(line, direction) }
  decreases last
  claim precedes_on(line, walls[crossed[first]], walls[crossed[last]], direction)

  (a, b, c) = (walls[crossed[first]], walls[crossed[last - 1]], walls[crossed[last]])
  one_line_decides(line, b, c, direction)
  if first < last - 1 {
    stacked_on_a_line(walls, crossed, line, direction, first, last - 1)
    geometry.elevations_add_up(
      line,
      c.edge.side(direction),
      b.edge.side(direction),
      a.edge.side(direction),
    )
  }
}

// Whether any two of these walls are in order, unless they cross somewhere.
spec fn is_ordered(walls: [Wall], crossed: [Size]) -> Bool {
  (every wall in crossed { wall < walls.size }) and every j in 0..crossed.size {
    every i in 0..j {
      do_cross(walls[crossed[i]], walls[crossed[j]])
        or precedes(walls[crossed[i]], walls[crossed[j]])
    }
  }
}

proof fn section_is_ordered(walls: [Wall], crossed: [Size], x: Int) {
  require face_one_way(walls)
  require is_section(walls, crossed, x)
  claim is_ordered(walls, crossed)

  line = Line { numerator: 2 * x + 1, denominator: 2 }
  prove every direction: Direction {
    if all_face(walls, direction) { is_ordered(walls, crossed) }
  } by {
    prove every j in 0..crossed.size {
      every i in 0..j {
        if not do_cross(walls[crossed[i]], walls[crossed[j]]) {
          precedes(walls[crossed[i]], walls[crossed[j]])
        }
      }
    } by {
      stacked_on_a_line(walls, crossed, line, direction, i, j)
      one_line_decides(line, walls[crossed[i]], walls[crossed[j]], direction)
    }
  }
}

// A section is good for any strip that the same walls span.
proof fn section_extends(walls: [Wall], row: Row, from: Int, to: Int) {
  require is_section(walls, row.crossed, from)
  require every wall in walls { wall.spans(from) == wall.spans(to) }
  claim has_section(walls, to)
}

proof fn comes_before_is_right(walls: [Wall], other: Size, new: Size) {
  require face_one_way(walls)
  require other < walls.size, new < walls.size, walls[other].spans(walls[new].edge.low)

  spec (a, b) = (walls[other], walls[new])
  claim do_cross(a, b) or if comes_before(a, b) { precedes(a, b) } else { precedes(b, a) }

  prove every direction: Direction {
    if all_face(walls, direction) { geometry.are_opposed(a.edge, b.edge) }
  } by {
    geometry.leads_are_opposed(a.edge, b.edge, direction)
  }
}

proof fn one_wall_changes_few_disputes(walls: [Wall], longer: [Size], shorter: [Size], at: Int) {
  require 0 <= at < longer.size, shorter == longer.without(at)
  require every wall in longer { wall < walls.size }
  claim count_disputes(walls, longer, longer.size + 1)
    == count_disputes(walls, shorter, shorter.size + 1)
      + disputes_added(walls, longer.get(at - 1), longer[at], longer.get(at + 1))

  other_places_are_alike(walls, longer, shorter, at, shorter.size + 1)
}

proof fn other_places_are_alike(
  walls: [Wall],
  longer: [Size],
  shorter: [Size],
  at: Int,
  places: Int,
) {
  require 0 <= at < longer.size, shorter == longer.without(at), places >= 0
  require every wall in longer { wall < walls.size }
  decreases places
  claim if places <= at {
    count_disputes(walls, longer, places) == count_disputes(walls, shorter, places)
  } else {
    count_disputes(walls, longer, places + 1)
      == count_disputes(walls, shorter, places)
        + disputes_added(walls, longer.get(at - 1), longer[at], longer.get(at + 1))
  }

  if places > 0 {
    other_places_are_alike(walls, longer, shorter, at, places - 1)
  }
}

proof fn no_dispute_is_in_turn(walls: [Wall], crossed: [Size]) {
  require every wall in crossed { wall < walls.size }
  claim if count_disputes(walls, crossed, crossed.size + 1) == 0 { is_in_turn(walls, crossed) }

  if count_disputes(walls, crossed, crossed.size + 1) == 0 {
    first_walls_take_turns(walls, crossed, crossed.size)
  }
}

proof fn first_walls_take_turns(walls: [Wall], crossed: [Size], count: Int) {
  require every wall in crossed { wall < walls.size }
  require 0 <= count <= crossed.size, count_disputes(walls, crossed, count) == 0
  decreases count
  claim every at in 0..count { walls[crossed[at]].is_entry == (at % 2 == 0) }
  claim every at in 1..count {
    if at % 2 == 1 { walls[crossed[at - 1]].piece == walls[crossed[at]].piece }
  }

  if count > 0 { first_walls_take_turns(walls, crossed, count - 1) }
}
