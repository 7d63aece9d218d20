// Why comparing neighbors keeps the sweep's walls in order.

part of layout

// How two walls are ordered on one line, with an exit before an entry that it meets.
spec fn precedes_on(line: Line, a: Wall, b: Wall, direction: Direction) -> Bool {
  opaque

  gap = geometry.gap(line, b.edge.side(direction), a.edge.side(direction))
  gap > 0 or (gap == 0 and (b.is_entry or not a.is_entry))
}

// Walls that don't cross are in the same order on every line that crosses both.
proof fn one_line_decides(line: Line, a: Wall, b: Wall, direction: Direction) {
  require a.is_crossed(line, direction), b.is_crossed(line, direction), not do_cross(a, b)
  claim precedes(a, b) == precedes_on(line, a, b, direction)

  geometry.gap_shows_lead(line, b.edge, a.edge, direction)
}

spec fn Wall.is_crossed(self, line: Line, direction: Direction) -> Bool {
  @edge.faces(direction) and line.crosses(@edge.side(direction))
}

proof fn stacked_on_a_line(
  walls: [Wall],
  crossed: [Size],
  line: Line,
  direction: Direction,
  first: Int,
  last: Int,
) {
  require is_stacked(walls, crossed), 0 <= first < last < crossed.size
  require every wall in crossed { walls[wall].is_crossed(line, direction) }
  decreases last
  claim precedes_on(line, walls[crossed[first]], walls[crossed[last]], direction)

  (a, b, c) = (walls[crossed[first]], walls[crossed[last - 1]], walls[crossed[last]])
  one_line_decides(line, b, c, direction)
  if first < last - 1 {
    stacked_on_a_line(walls, crossed, line, direction, first, last - 1)
    geometry.gaps_add_up(
      line,
      c.edge.side(direction),
      b.edge.side(direction),
      a.edge.side(direction),
    )
  }
}

// Whether any two of these walls are in order, unless they cross somewhere.
spec fn is_ordered(walls: [Wall], crossed: [Size]) -> Bool {
  (every wall in crossed { wall < walls.size }) and every j in 0..crossed.size {
    every i in 0..j {
      do_cross(walls[crossed[i]], walls[crossed[j]])
        or precedes(walls[crossed[i]], walls[crossed[j]])
    }
  }
}

proof fn section_is_ordered(walls: [Wall], crossed: [Size], x: Int) {
  require face_one_way(walls)
  require is_section(walls, crossed, x)
  claim is_ordered(walls, crossed)

  line = Line { numerator: 2 * x + 1, denominator: 2 }
  prove every direction: Direction {
    if all_face(walls, direction) { is_ordered(walls, crossed) }
  } by {
    prove every j in 0..crossed.size {
      every i in 0..j {
        if not do_cross(walls[crossed[i]], walls[crossed[j]]) {
          precedes(walls[crossed[i]], walls[crossed[j]])
        }
      }
    } by {
      stacked_on_a_line(walls, crossed, line, direction, i, j)
      one_line_decides(line, walls[crossed[i]], walls[crossed[j]], direction)
    }
  }
}

// A section is good for any strip that the same walls span.
proof fn section_extends(walls: [Wall], crossed: List<Size>, from: Int, to: Int) {
  require is_section(walls, crossed, from)
  require every wall in walls { wall.spans(from) == wall.spans(to) }
  claim has_section(walls, to)
}

proof fn comes_before_is_right(walls: [Wall], other: Size, new: Size) {
  require face_one_way(walls)
  require other < walls.size, new < walls.size, walls[other].spans(walls[new].edge.low)

  spec (a, b) = (walls[other], walls[new])
  claim do_cross(a, b) or if comes_before(a, b) { precedes(a, b) } else { precedes(b, a) }

  prove every direction: Direction {
    if all_face(walls, direction) { geometry.are_opposed(a.edge, b.edge) }
  } by {
    geometry.leads_are_opposed(a.edge, b.edge, direction)
  }
}
