// Why walls that take turns belong to pieces that don't overlap.

part of layout

spec fn Wall.place(self, spot: Spot, direction: Direction) -> Place { @edge.place(spot, direction) }

spec fn count_walls(
  walls: [Wall],
  piece: Size,
  wanted: Place,
  spot: Spot,
  direction: Direction,
) -> Int {
  walls.count(wall => wall.piece == piece and wall.place(spot, direction) == wanted)
}

spec fn count_all_sides(polygon: Polygon, wanted: Place, spot: Spot, direction: Direction) -> Int {
  count_sides(polygon.outline, wanted, spot, direction)
    + polygon.holes.sum(ring => count_sides(ring, wanted, spot, direction))
}

spec fn are_of_piece(walls: [Wall], piece: Size, direction: Direction) -> Bool {
  all_face(walls, direction) and every wall in walls { wall.piece == piece }
}

// Whether these are the polygon's walls, as far as counting the ones in line with a point can tell.
spec fn stand_for(walls: [Wall], polygon: Polygon, piece: Size, direction: Direction) -> Bool {
  are_of_piece(walls, piece, direction)
    and count_as_rings(walls, piece, polygon.outline, polygon.holes, direction)
}

spec fn count_as_rings(
  walls: [Wall],
  piece: Size,
  outline: [Point],
  holes: [List<Point>],
  direction: Direction,
) -> Bool {
  every spot: Spot {
    every wanted: Place {
      if spot.scale > 0 and wanted != :aside {
        count_walls(walls, piece, wanted, spot, direction)
          == count_sides(outline, wanted, spot, direction)
            + holes.sum(ring => count_sides(ring, wanted, spot, direction))
      }
    }
  }
}

// Whether a line through any point meets the same walls in both lists, however they're cut up.
spec fn are_alike(ours: [Wall], theirs: [Wall], direction: Direction) -> Bool {
  (every piece: Size {
    if are_of_piece(theirs, piece, direction) { are_of_piece(ours, piece, direction) }
  })
    and every spot: Spot {
      every piece: Size {
        if spot.scale > 0 {
          depth(ours, piece, spot, direction) == depth(theirs, piece, spot, direction)
            and every wanted: Place {
              if wanted != :aside {
                count_walls(ours, piece, wanted, spot, direction)
                  == count_walls(theirs, piece, wanted, spot, direction)
              }
            }
        }
      }
    }
}

// Whether a point is in a piece, as far as its walls can tell.
spec fn is_walled_in(walls: [Wall], piece: Size, spot: Spot) -> Bool {
  count_walls(walls, piece, :behind, spot, geometry.up) % 2 == 1
}

spec fn are_disjoint(walls: [Wall]) -> Bool {
  every spot: Spot {
    every a: Size {
      every b: Size {
        if spot.scale > 0 and is_walled_in(walls, a, spot) and is_walled_in(walls, b, spot) {
          a == b
        }
      }
    }
  }
}

// How many more times a line enters a piece than it leaves, on its way to a point.
spec fn depth(walls: [Wall], piece: Size, spot: Spot, direction: Direction) -> Int {
  walls.sum(wall => wall.step(piece, spot, direction))
}

spec fn Wall.step(self, piece: Size, spot: Spot, direction: Direction) -> Int {
  if @piece != piece or @place(spot, direction) != :behind { 0 } else if @is_entry { 1 } else { -1 }
}

// Whether the walls behind a point are just the first few of these.
spec fn starts_behind(
  walls: [Wall],
  crossed: [Size],
  count: Int,
  spot: Spot,
  direction: Direction,
) -> Bool {
  0 <= count <= crossed.size and every at, wall in crossed {
    wall < walls.size and (walls[wall].place(spot, direction) == :behind) == (at < count)
  }
}

proof fn place_of_wall(wall: Wall, spot: Spot, direction: Direction) {
  require spot.scale > 0, wall.edge.faces(direction)
  claim wall.place(spot, direction) == spot.place_of(wall.edge.side(direction), direction)
  claim (wall.place(spot, direction) != :aside) == wall.spans(spot.strip(direction).x)

  insides.turning_keeps_places(wall.edge.left, wall.edge.right, spot, direction)
}

// On a point's line, a section's walls are behind it, then through it, and then ahead of it.
proof fn places_are_in_order(
  walls: [Wall],
  crossed: [Size],
  spot: Spot,
  direction: Direction,
  first: Int,
  last: Int,
) {
  require spot.scale > 0,
    all_face(walls, direction),
    is_section(walls, crossed, spot.strip(direction).x)
  require 0 <= first <= last < crossed.size

  spec (back, front) = (walls[crossed[first]], walls[crossed[last]])

  decreases last

  claim back.place(spot, direction) != :aside and front.place(spot, direction) != :aside
  claim not back.place(spot, direction).is_beyond(front.place(spot, direction))

  place_of_wall(front, spot, direction)
  if first < last {
    previous = walls[crossed[last - 1]]
    places_are_in_order(walls, crossed, spot, direction, first, last - 1)
    place_of_wall(previous, spot, direction)
    geometry.ahead_means_above(previous.edge, front.edge, direction)
    if previous.place(spot, direction).is_beyond(front.place(spot, direction)) {
      insides.beyond_is_above(
        previous.edge.side(direction),
        front.edge.side(direction),
        spot,
        direction,
      )
    }
  }
}

// A sum may skip zeros, and take the rest in any order.
proof fn sum_by_positions(values: [Int], positions: [Size]) {
  require every at in positions { at < values.size }
  require every at, value in values {
    positions.count_of(at) == 1 or (positions.count_of(at) == 0 and value == 0)
  }

  decreases positions.size
  claim values.sum() == positions.sum(at => values.get(at) else 0)

  if positions.last() is some(last) {
    (rest, cleared) = (positions[..positions.size - 1], values.with_item_at(last, 0))
    sum_by_positions(cleared, rest)
  }
}

// A point is in a piece just when the last wall behind it is an entry to that piece.
proof fn last_wall_decides(
  walls: [Wall],
  crossed: [Size],
  count: Int,
  piece: Size,
  spot: Spot,
  direction: Direction,
) {
  require spot.scale > 0,
    all_face(walls, direction),
    is_section(walls, crossed, spot.strip(direction).x)
  require starts_behind(walls, crossed, count, spot, direction)
  claim depth(walls, piece, spot, direction)
    == Int(count % 2 == 1 and walls[crossed[count - 1]].piece == piece)

  steps = walls.map(wall => wall.step(piece, spot, direction))

  // The walls outside the section don't cross the point's line, so they add nothing.
  prove every at, wall in walls {
    crossed.count_of(at) == 1 or (crossed.count_of(at) == 0 and steps[at] == 0)
  } by {
    place_of_wall(wall, spot, direction)
  }

  sum_by_positions(steps, crossed)
  steps_cancel(walls, crossed, steps, count, crossed.size, piece, spot, direction)
}

proof fn steps_cancel(
  walls: [Wall],
  crossed: [Size],
  steps: [Int],
  count: Int,
  done: Int,
  piece: Size,
  spot: Spot,
  direction: Direction,
) {
  require is_in_turn(walls, crossed), starts_behind(walls, crossed, count, spot, direction)
  require steps == walls.map(wall => wall.step(piece, spot, direction)), 0 <= done <= crossed.size

  spec passed = min(count, done)

  decreases done

  claim crossed[..done].sum(at => steps.get(at) else 0)
    == Int(passed % 2 == 1 and walls[crossed[passed - 1]].piece == piece)

  if done > 0 {
    steps_cancel(walls, crossed, steps, count, done - 1, piece, spot, direction)
  }
}

// Whether a point is in at most one of two pieces, and in neither more than once.
spec fn is_shallow(walls: [Wall], a: Size, b: Size, spot: Spot, direction: Direction) -> Bool {
  (in_a, in_b) = (depth(walls, a, spot, direction), depth(walls, b, spot, direction))
  0 <= in_a <= 1 and 0 <= in_b <= 1 and (a == b or in_a + in_b <= 1)
}

proof fn swept_is_shallow(walls: [Wall], a: Size, b: Size, spot: Spot, direction: Direction) {
  require spot.scale > 0, all_face(walls, direction), is_swept(walls)
  claim is_shallow(walls, a, b, spot, direction)

  x = spot.strip(direction).x
  prove every row: Row {
    if is_section(walls, row.crossed, x) { is_shallow(walls, a, b, spot, direction) }
  } by {
    crossed = row.crossed
    count =
      crossed.find_where(wall => walls[wall].place(spot, direction) != :behind) else crossed.size
    prove every at in count..crossed.size {
      walls[crossed[at]].place(spot, direction) != :behind
    } by {
      places_are_in_order(walls, crossed, spot, direction, count, at)
    }

    last_wall_decides(walls, crossed, count, a, spot, direction)
    last_wall_decides(walls, crossed, count, b, spot, direction)
  }
}

proof fn depth_is_as_odd_as_count(walls: [Wall], piece: Size, spot: Spot, direction: Direction) {
  decreases walls.size
  claim (depth(walls, piece, spot, direction) + count_walls(walls, piece, :behind, spot, direction))
      % 2
    == 0

  if walls.size > 0 {
    depth_is_as_odd_as_count(walls[..walls.size - 1], piece, spot, direction)
  }
}

proof fn swept_is_disjoint(walls: [Wall]) {
  require all_face(walls, geometry.up), is_swept(walls)
  claim are_disjoint(walls)

  prove every spot: Spot {
    every a: Size {
      every b: Size {
        if spot.scale > 0 and is_walled_in(walls, a, spot) and is_walled_in(walls, b, spot) {
          a == b
        }
      }
    }
  } by {
    swept_is_shallow(walls, a, b, spot, geometry.up)
    depth_is_as_odd_as_count(walls, a, spot, geometry.up)
    depth_is_as_odd_as_count(walls, b, spot, geometry.up)  // So both depths would be 1.
  }
}

// Whether the walls are those of the pieces, as far as counting the ones behind a point can tell.
spec fn are_walls_of(walls: [Wall], pieces: [Polygon]) -> Bool {
  every spot: Spot {
    every piece: Size {
      if spot.scale > 0 {
        count_walls(walls, piece, :behind, spot, geometry.up)
          == if piece < pieces.size {
            count_all_sides(pieces[piece], :behind, spot, geometry.up)
          } else {
            0
          }
      }
    }
  }
}

proof fn disjoint_walls_are_apart(walls: [Wall], pieces: [Polygon]) {
  require are_walls_of(walls, pieces), are_disjoint(walls)

  // Each piece's number has to fit in a Size, as it does in any real list. The prover only asks for
  // this in a program that imports the package, where a lemma's lists may be of any size.
  require pieces.size <= Size.max_items()
  claim insides.are_apart(pieces)

  prove every spot: Spot {
    every piece in 0..pieces.size {
      if insides.is_inside(pieces[piece], spot) {
        spot.scale > 0 and is_walled_in(walls, piece, spot)
      }
    }
  } by {
    evens_add_up(pieces[piece].holes, spot)
  }
}

proof fn evens_add_up(holes: [List<Point>], spot: Spot) {
  require every hole in holes { not insides.encloses(hole, spot) }
  decreases holes.size
  claim holes.sum(hole => count_sides(hole, :behind, spot, geometry.up)) % 2 == 0
  claim holes.sum(hole => count_sides(hole, :behind, spot, geometry.up)) >= 0

  if holes.size > 0 { evens_add_up(holes[..holes.size - 1], spot) }
}
