// Why a polygon whose walls take turns has some inside next to every part of its outline.

part of layout

// Whether a line is in the ring, by its walls, just where it has crossed an odd number of sides.
spec fn is_wound(walls: [Wall], piece: Size, ring: [Point], direction: Direction) -> Bool {
  every spot: Spot {
    if spot.scale > 0 {
      depth(walls, piece, spot, direction) == count_sides(ring, :behind, spot, direction) % 2
    }
  }
}

// Whether that holds of the walls that the check makes for the ring.
spec fn winds_once(ring: [Point], piece: Size, direction: Direction) -> Bool {
  ring_walls(ring, piece, direction) returns _
    and is_wound(ring_walls(ring, piece, direction), piece, ring, direction)
}

// Whether a line is only in the piece, by its walls, where it's in the outline and in no hole.
spec fn keeps_out_of(
  walls: [Wall],
  piece: Size,
  outline: [Point],
  holes: [List<Point>],
  direction: Direction,
) -> Bool {
  every spot: Spot {
    if spot.scale > 0 and depth(walls, piece, spot, direction) > 0 {
      depth(walls, piece, spot, direction) == 1
        and count_sides(outline, :behind, spot, direction) % 2 == 1
        and every hole in holes { count_sides(hole, :behind, spot, direction) % 2 == 0 }
    }
  }
}

// What a sweep of one polygon shows. With holes, that depends on the sweep of its outline alone.
spec fn is_shown_sound(polygon: Polygon, piece: Size, direction: Direction) -> Bool {
  (if polygon.holes.is_empty() { winds_once(polygon.outline, piece, direction) })
    and if winds_once(polygon.outline, piece, direction) {
      insides.is_solid_along(polygon, direction)
    }
}

spec fn Swept.is_of(self, polygon: Polygon, piece: Size, direction: Direction) -> Bool {
  @direction == direction and stand_for(@walls, polygon, piece, direction)
}

// Whether these are the walls of one ring, and they wind once around all that it encloses.
spec fn are_of_sound_ring(walls: [Wall], ring: [Point], piece: Size, direction: Direction) -> Bool {
  are_of_piece(walls, piece, direction)
    and count_as_rings(walls, piece, ring, [], direction)
    and is_wound(walls, piece, ring, direction)
}

// Whether these are the walls of the outline and the first few holes, and each of those holes takes
// its own inside away from the piece.
spec fn have_holes(
  walls: [Wall],
  polygon: Polygon,
  count: Int,
  piece: Size,
  direction: Direction,
) -> Bool {
  require 0 <= count <= polygon.holes.size

  (outline, holes) = (polygon.outline, polygon.holes[..count])
  are_of_piece(walls, piece, direction)
    and count_as_rings(walls, piece, outline, holes, direction)
    and (if count == 0 and ring_walls(outline, piece, direction) returns own { walls == own })
    and if winds_once(outline, piece, direction) {
      keeps_out_of(walls, piece, outline, holes, direction)
    }
}

proof fn one_more_hole(
  walls: [Wall],
  added: [Wall],
  polygon: Polygon,
  at: Int,
  piece: Size,
  direction: Direction,
) {
  require 0 <= at < polygon.holes.size, have_holes(walls, polygon, at, piece, direction)
  require are_of_sound_ring(added, polygon.holes[at], piece, direction)

  spec after = walls + added.map(wall => wall.flipped())
  claim have_holes(after, polygon, at + 1, piece, direction)

  counts_add_up(walls, added, after, piece, direction)
  if winds_once(polygon.outline, piece, direction) {
    a_hole_is_kept_out(walls, added, after, piece, polygon.outline, polygon.holes, at, direction)
  }
}

proof fn a_sweep_shows_sound(walls: [Wall], polygon: Polygon, piece: Size, direction: Direction) {
  require have_holes(walls, polygon, polygon.holes.size, piece, direction)
  claim if can_be_swept(walls) { is_shown_sound(polygon, piece, direction) }

  if can_be_swept(walls) {
    if polygon.holes.is_empty() { swept_is_wound(walls, piece, polygon.outline, direction) }
    if winds_once(polygon.outline, piece, direction) {
      swept_is_solid(walls, piece, polygon, direction)
    }
  }
}

proof fn a_hole_is_kept_out(
  before: [Wall],
  added: [Wall],
  after: [Wall],
  piece: Size,
  outline: [Point],
  holes: [List<Point>],
  at: Int,
  direction: Direction,
) {
  require 0 <= at < holes.size, after == before + added.map(wall => wall.flipped())
  require keeps_out_of(before, piece, outline, holes[..at], direction),
    is_wound(added, piece, holes[at], direction)
  claim keeps_out_of(after, piece, outline, holes[..at + 1], direction)

  prove every spot: Spot {
    depth(after, piece, spot, direction)
      == depth(before, piece, spot, direction) - depth(added, piece, spot, direction)
  }
}

proof fn counts_add_up(
  before: [Wall],
  added: [Wall],
  after: [Wall],
  piece: Size,
  direction: Direction,
) {
  require after == before + added.map(wall => wall.flipped())
  claim every spot: Spot {
    every wanted: Place {
      count_walls(after, piece, wanted, spot, direction)
        == count_walls(before, piece, wanted, spot, direction)
          + count_walls(added, piece, wanted, spot, direction)
    }
  }
}

// Whether the walls pass the sweep, once they're sorted.
spec fn can_be_swept(walls: [Wall]) -> Bool {
  opaque

  any sorting: Sorting { sorting.sweeps(walls) }
}

// It isn't `spec data`, since a list with no limit on its size makes the proofs below slow.
data Sorting { walls: List<Wall> }

spec fn Sorting.sweeps(self, unsorted: [Wall]) -> Bool {
  is_permutation(@walls, unsorted) and is_swept(@walls)
}

proof fn swept_is_wound(walls: [Wall], piece: Size, ring: [Point], direction: Direction) {
  require all_face(walls, direction), can_be_swept(walls)
  require every spot: Spot {
    count_walls(walls, piece, :behind, spot, direction)
      == count_sides(ring, :behind, spot, direction)
  }

  claim is_wound(walls, piece, ring, direction)

  prove every sorting: Sorting {
    every spot: Spot {
      if sorting.sweeps(walls) and spot.scale > 0 {
        depth(walls, piece, spot, direction) == count_sides(ring, :behind, spot, direction) % 2
      }
    }
  } by {
    swept_is_shallow(sorting.walls, piece, piece, spot, direction)
    depth_is_as_odd_as_count(walls, piece, spot, direction)
  }
}

// Whether a point is in the piece, by its walls, and on none of them.
spec fn is_filled(walls: [Wall], piece: Size, spot: Spot, direction: Direction) -> Bool {
  spot.is_off_grid(direction)
    and depth(walls, piece, spot, direction) == 1
    and count_walls(walls, piece, :through, spot, direction) == 0
}

spec fn fills_some_of(walls: [Wall], piece: Size, region: Region, direction: Direction) -> Bool {
  any spot: Spot {
    region.has(spot) and is_filled(walls, piece, spot, direction)
  }
}

// A wall is an entry or an exit of a pair, and the piece lies strictly between those two.
proof fn pair_is_filled(
  walls: [Wall],
  piece: Size,
  crossed: [Size],
  at: Int,
  spot: Spot,
  region: Region,
  direction: Direction,
) {
  require region.has(spot), spot.is_off_grid(direction), all_face(walls, direction)
  require is_section(walls, crossed, spot.strip(direction).x),
    every wall in walls { wall.piece == piece }
  require 0 <= at < crossed.size, walls[crossed[at]].place(spot, direction) == :through
  claim fills_some_of(walls, piece, region, direction)

  first = at - at % 2
  (entry, exit) = (walls[crossed[first]], walls[crossed[first + 1]])
  (lower, upper) = (entry.edge.side(direction), exit.edge.side(direction))
  places_are_in_order(walls, crossed, spot, direction, first, first + 1)
  place_of_wall(entry, spot, direction)
  place_of_wall(exit, spot, direction)
  is_crossed_off_grid(entry, spot, direction)
  prove precedes(entry, exit) and entry.is_entry and not exit.is_entry
  geometry.elevation_shows_lead(spot.line(direction), exit.edge, entry.edge, direction)
  insides.there_is_a_spot_between(lower, upper, spot, region, direction)

  near = insides.step_between(lower, upper, spot, region, direction)
  place_of_wall(entry, near, direction)
  between_is_filled(walls, piece, crossed, first, near, direction)
}

proof fn is_crossed_off_grid(wall: Wall, spot: Spot, direction: Direction) {
  require spot.is_off_grid(direction),
    wall.edge.faces(direction),
    wall.spans(spot.strip(direction).x)
  claim wall.is_crossed(spot.line(direction), direction)
}

proof fn between_is_filled(
  walls: [Wall],
  piece: Size,
  crossed: [Size],
  first: Int,
  spot: Spot,
  direction: Direction,
) {
  require spot.is_off_grid(direction), all_face(walls, direction)
  require is_section(walls, crossed, spot.strip(direction).x),
    every wall in walls { wall.piece == piece }
  require 0 <= first < crossed.size - 1, first % 2 == 0
  require walls[crossed[first]].place(spot, direction) == :behind
  require walls[crossed[first + 1]].place(spot, direction) == :ahead
  claim is_filled(walls, piece, spot, direction)

  prove every at in 0..crossed.size {
    walls[crossed[at]].place(spot, direction)
      == if at <= first { Place.behind } else { Place.ahead }
  } by {
    if at <= first {
      places_are_in_order(walls, crossed, spot, direction, at, first)
    } else {
      places_are_in_order(walls, crossed, spot, direction, first + 1, at)
    }
  }

  last_wall_decides(walls, crossed, first + 1, piece, spot, direction)
  prove every wall in walls { wall.place(spot, direction) != :through } by {
    place_of_wall(wall, spot, direction)
  }
}

proof fn walls_are_filled(
  walls: [Wall],
  piece: Size,
  spot: Spot,
  region: Region,
  direction: Direction,
) {
  require region.has(spot), spot.is_off_grid(direction), all_face(walls, direction), is_swept(walls)
  require count_walls(walls, piece, :through, spot, direction) > 0,
    every wall in walls { wall.piece == piece }
  claim fills_some_of(walls, piece, region, direction)

  x = spot.strip(direction).x
  prove every row: Row {
    if is_section(walls, row.crossed, x) { fills_some_of(walls, piece, region, direction) }
  } by {
    crossed = row.crossed
    if walls.find_where(wall => wall.place(spot, direction) == :through) is some(wall) {
      place_of_wall(walls[wall], spot, direction)
      if crossed.find_where(other => other == wall) is some(at) {
        pair_is_filled(walls, piece, crossed, at, spot, region, direction)
      }
    }
  }
}

proof fn filled_is_inside(
  walls: [Wall],
  piece: Size,
  polygon: Polygon,
  spot: Spot,
  direction: Direction,
) {
  require is_filled(walls, piece, spot, direction),
    keeps_out_of(walls, piece, polygon.outline, polygon.holes, direction)
  require count_walls(walls, piece, :through, spot, direction)
    == count_all_sides(polygon, :through, spot, direction)
  claim insides.is_inside(polygon, spot)

  insides.off_grid_line_tells(polygon.outline, spot, direction)
  prove every hole in polygon.holes {
    not insides.is_on_ring(hole, spot) and not insides.encloses(hole, spot)
  } by {
    insides.off_grid_line_tells(hole, spot, direction)
  }
}

proof fn swept_is_solid(walls: [Wall], piece: Size, polygon: Polygon, direction: Direction) {
  require stand_for(walls, polygon, piece, direction), can_be_swept(walls)
  require keeps_out_of(walls, piece, polygon.outline, polygon.holes, direction)
  claim insides.is_solid_along(polygon, direction)

  prove every sorting: Sorting {
    if sorting.sweeps(walls) { insides.is_solid_along(polygon, direction) }
  } by {
    swept = sorting.walls
    prove every spot: Spot {
      if is_filled(swept, piece, spot, direction) { insides.is_inside(polygon, spot) }
    } by {
      filled_is_inside(walls, piece, polygon, spot, direction)
    }

    prove every spot: Spot {
      every region: Region {
        if region.has(spot)
            and spot.is_off_grid(direction)
            and count_sides(polygon.outline, :through, spot, direction) > 0 {
          insides.reaches(polygon, region)
        }
      }
    } by {
      prove count_all_sides(polygon, :through, spot, direction) > 0
      walls_are_filled(swept, piece, spot, region, direction)
    }
  }
}
