// What it means for one piece to strike another. The claims are stated in these terms, which use
// none of the package's code. They describe the plane turned so that the slide goes straight up.

import ./geometry { Direction, Point, Polygon }

// A side of a polygon in the turned plane, from its left end to its right.
pub spec data Side { left_x: Int, left_y: Int, right_x: Int, right_y: Int }

// The upright line at x = numerator / denominator.
pub spec data Line { numerator: Int, denominator: Int }

// Whether some pieces can slide away without striking any of some others.
pub spec fn can_slide(
  pieces: [Polygon],
  moving: [Size],
  still: [Size],
  direction: Direction,
) -> Bool {
  opaque

  every a in moving {
    every b in still { not strikes(pieces, a, b, direction) }
  }
}

// Whether no part of the group can leave the rest of it.
pub spec fn is_locked(pieces: [Polygon], group: [Size], direction: Direction) -> Bool {
  opaque

  every leaving: Set<Size> { not can_leave(pieces, leaving, group, direction) }
}

// Whether no part that can leave the group without the base has any of the pieces in `held`.
pub spec fn are_held(
  pieces: [Polygon],
  held: [Size],
  base: Size,
  group: [Size],
  direction: Direction,
) -> Bool {
  opaque

  every going: List<Size> {
    if is_unblocked(pieces, going, group, direction) and not going.has(base) {
      every piece in held { not going.has(piece) }
    }
  }
}

// Whether the members of the group that are going strike none of the rest.
pub spec fn is_unblocked(
  pieces: [Polygon],
  going: [Size],
  group: [Size],
  direction: Direction,
) -> Bool {
  every a in group {
    every b in group {
      if going.has(a) and not going.has(b) { not strikes(pieces, a, b, direction) }
    }
  }
}

// Whether no part of the group can leave without the base.
pub spec fn needs_base(pieces: [Polygon], group: [Size], base: Size, direction: Direction) -> Bool {
  are_held(pieces, group, base, group, direction)
}

// Whether this is some of the group but not all of it, and strikes none of the rest.
pub spec fn can_leave(
  pieces: [Polygon],
  leaving: Set<Size>,
  group: [Size],
  direction: Direction,
) -> Bool {
  (any piece in group { leaving.has(piece) })
    and (any piece in group { not leaving.has(piece) })
    and every a in group {
      every b in group {
        if leaving.has(a) and not leaving.has(b) { not strikes(pieces, a, b, direction) }
      }
    }
}

// The same as `would_strike`, for two positions in a list of pieces.
pub spec fn strikes(pieces: [Polygon], moving: Int, still: Int, direction: Direction) -> Bool {
  0 <= moving < pieces.size
    and 0 <= still < pieces.size
    and would_strike(pieces[moving].outline, pieces[still].outline, direction)
}

// Whether an endless slide takes one outline through the inside of the other. That's so when some
// line along the slide crosses a side of the first and, strictly further on, a side of the second.
pub spec fn would_strike(moving: [Point], still: [Point], direction: Direction) -> Bool {
  opaque

  any ours in 0..moving.size {
    any theirs in 0..still.size {
      is_above(side_at(still, theirs, direction), side_at(moving, ours, direction))
    }
  }
}

pub spec fn is_above(upper: Side, lower: Side) -> Bool {
  opaque

  any line: Line { is_above_on(line, upper, lower) }
}

pub spec fn is_above_on(line: Line, upper: Side, lower: Side) -> Bool {
  line.crosses(upper)
    and line.crosses(lower)
    and line.height(upper) * lower.width() > line.height(lower) * upper.width()
}

// A line that only meets a side's end, or lies along it, doesn't cross it.
pub spec fn Line.crosses(self, side: Side) -> Bool {
  @denominator > 0 and side.left_x * @denominator < @numerator < side.right_x * @denominator
}

// The y at which this line crosses a side, times its denominator and the side's width.
pub spec fn Line.height(self, side: Side) -> Int {
  side.left_y * (side.right_x * @denominator - @numerator)
    + side.right_y * (@numerator - side.left_x * @denominator)
}

pub spec fn Side.width(self) -> Int { @right_x - @left_x }

// The side from a ring's corner to its next one.
pub spec fn side_at(ring: [Point], at: Int, direction: Direction) -> Side {
  require 0 <= at < ring.size

  (a, b) = (ring[at], ring[if at + 1 == ring.size { 0 } else { at + 1 }])
  if turned_x(a, direction) <= turned_x(b, direction) {
    side(a, b, direction)
  } else {
    side(b, a, direction)
  }
}

pub spec fn side(left: Point, right: Point, direction: Direction) -> Side {
  Side {
    left_x: turned_x(left, direction),
    left_y: turned_y(left, direction),
    right_x: turned_x(right, direction),
    right_y: turned_y(right, direction),
  }
}

// Turning also scales the plane by the direction's length, which keeps the numbers whole.
pub spec fn turned_x(point: Point, direction: Direction) -> Int {
  point.x * direction.y - point.y * direction.x
}

pub spec fn turned_y(point: Point, direction: Direction) -> Int {
  point.x * direction.x + point.y * direction.y
}
