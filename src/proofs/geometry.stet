// Why looking at the ends of a shared shadow tells whether one edge is ahead of another.

part of geometry

// How far one side is above another on a line, times a positive number.
pub spec fn elevation(line: Line, upper: Side, lower: Side) -> Int {
  line.height(upper) * lower.width() - line.height(lower) * upper.width()
}

spec fn elevation_at(x: Int, upper: Side, lower: Side) -> Int {
  elevation(Line { numerator: x, denominator: 1 }, upper, lower)
}

// The elevation on any line is a weighted sum of the elevations at two positions.
proof fn elevation_is_linear(line: Line, start: Int, end: Int, upper: Side, lower: Side) {
  claim (end - start) * elevation(line, upper, lower)
    == (end * line.denominator - line.numerator) * elevation_at(start, upper, lower)
      + (line.numerator - start * line.denominator) * elevation_at(end, upper, lower)
}

pub proof fn product_sign(positive: Int, factor: Int) {
  require positive > 0
  claim (positive * factor > 0) == (factor > 0)
  claim (positive * factor < 0) == (factor < 0)
}

spec fn is_above_at_an_end(upper: Side, lower: Side) -> Bool {
  (start, end) = (max(upper.left_x, lower.left_x), min(upper.right_x, lower.right_x))
  start < end and (elevation_at(start, upper, lower) > 0 or elevation_at(end, upper, lower) > 0)
}

proof fn above_on_a_line_is_above_at_an_end(line: Line, upper: Side, lower: Side) {
  require meaning.is_above_on(line, upper, lower)
  claim is_above_at_an_end(upper, lower)

  (start, end) = (max(upper.left_x, lower.left_x), min(upper.right_x, lower.right_x))
  elevation_is_linear(line, start, end, upper, lower)
  product_sign(end - start, elevation(line, upper, lower))
}

// If the elevation is positive at one end, it still is on a line that's near enough to that end.
proof fn above_at_an_end_is_above(upper: Side, lower: Side) {
  require is_above_at_an_end(upper, lower)
  claim meaning.is_above(upper, lower)

  (start, end) = (max(upper.left_x, lower.left_x), min(upper.right_x, lower.right_x))
  (first, last) = (elevation_at(start, upper, lower), elevation_at(end, upper, lower))
  if first > 0 {
    above_between(start, max(-last, 0) + 1, end, 1, upper, lower)
  } else {
    above_between(start, 1, end, 1 - first, upper, lower)
  }
}

proof fn above_between(start: Int, pull: Int, end: Int, push: Int, upper: Side, lower: Side) {
  require upper.left_x <= start, lower.left_x <= start, start < end
  require end <= upper.right_x, end <= lower.right_x, pull > 0, push > 0
  require pull * elevation_at(start, upper, lower) + push * elevation_at(end, upper, lower) > 0
  claim meaning.is_above(upper, lower)

  line = Line { numerator: pull * start + push * end, denominator: pull + push }
  prove elevation(line, upper, lower)
    == pull * elevation_at(start, upper, lower) + push * elevation_at(end, upper, lower)
  prove start * line.denominator < line.numerator < end * line.denominator
}

proof fn ends_decide(upper: Side, lower: Side) {
  claim meaning.is_above(upper, lower) == is_above_at_an_end(upper, lower)

  prove every line: Line {
    if meaning.is_above_on(line, upper, lower) { is_above_at_an_end(upper, lower) }
  } by {
    above_on_a_line_is_above_at_an_end(line, upper, lower)
  }

  if is_above_at_an_end(upper, lower) { above_at_an_end_is_above(upper, lower) }
}

// Positive for a point above the side's line.
spec fn rise(side: Side, x: Int, y: Int) -> Int {
  side.width() * (y - side.left_y) - (side.right_y - side.left_y) * (x - side.left_x)
}

proof fn elevations_at_ends(upper: Side, lower: Side) {
  require upper.width() > 0, lower.width() > 0
  claim (elevation_at(upper.left_x, upper, lower) > 0)
    == (rise(lower, upper.left_x, upper.left_y) > 0)
  claim (elevation_at(upper.right_x, upper, lower) > 0)
    == (rise(lower, upper.right_x, upper.right_y) > 0)
  claim (elevation_at(lower.left_x, upper, lower) > 0)
    == (rise(upper, lower.left_x, lower.left_y) < 0)
  claim (elevation_at(lower.right_x, upper, lower) > 0)
    == (rise(upper, lower.right_x, lower.right_y) < 0)

  prove elevation_at(upper.left_x, upper, lower)
    == upper.width() * rise(lower, upper.left_x, upper.left_y)
  prove elevation_at(upper.right_x, upper, lower)
    == upper.width() * rise(lower, upper.right_x, upper.right_y)
  prove elevation_at(lower.left_x, upper, lower)
    == lower.width() * -rise(upper, lower.left_x, lower.left_y)
  prove elevation_at(lower.right_x, upper, lower)
    == lower.width() * -rise(upper, lower.right_x, lower.right_y)
}

// Turning the plane doesn't change which side of an edge a point is on.
proof fn turning_keeps_sides(edge: Edge, point: Point, direction: Direction) {
  spec turned = rise(edge.side(direction), turned_x(point, direction), turned_y(point, direction))
  claim (turned > 0) == (edge.side_of(point) > 0)
  claim (turned < 0) == (edge.side_of(point) < 0)

  scale = direction.x * direction.x + direction.y * direction.y
  prove turned == scale * edge.side_of(point)
}

pub proof fn ahead_means_above(front: Edge, back: Edge, direction: Direction) {
  require front.faces(direction), back.faces(direction)
  claim front.is_ahead_of(back) == meaning.is_above(front.side(direction), back.side(direction))

  ends_decide(front.side(direction), back.side(direction))
  elevations_at_ends(front.side(direction), back.side(direction))
  turning_keeps_sides(back, front.left, direction)
  turning_keeps_sides(back, front.right, direction)
  turning_keeps_sides(front, back.left, direction)
  turning_keeps_sides(front, back.right, direction)
}

// A side that's above another has some width, and isn't wholly lower.
pub proof fn above_reaches_higher(upper: Side, lower: Side) {
  require meaning.is_above(upper, lower)
  claim max(upper.left_x, lower.left_x) < min(upper.right_x, lower.right_x)
  claim min(lower.left_y, lower.right_y) < max(upper.left_y, upper.right_y)

  ends_decide(upper, lower)
  elevations_at_ends(upper, lower)
  if upper.left_x >= lower.left_x { rise_is_bounded(lower, upper.left_x, upper.left_y) }
  if upper.left_x < lower.left_x { rise_is_bounded(upper, lower.left_x, lower.left_y) }
  if upper.right_x <= lower.right_x { rise_is_bounded(lower, upper.right_x, upper.right_y) }
  if upper.right_x > lower.right_x { rise_is_bounded(upper, lower.right_x, lower.right_y) }
}

proof fn rise_is_bounded(side: Side, x: Int, y: Int) {
  require side.left_x <= x <= side.right_x
  claim if rise(side, x, y) > 0 { y > min(side.left_y, side.right_y) }
  claim if rise(side, x, y) < 0 { y < max(side.left_y, side.right_y) }

  // The rise is a weighted sum of the point's heights above the side's two ends.
  prove rise(side, x, y)
    == (side.right_x - x) * (y - side.left_y) + (x - side.left_x) * (y - side.right_y)
}

// If two edges don't cross, the elevation on any line that crosses both shows which is ahead.
pub proof fn elevation_shows_lead(line: Line, front: Edge, back: Edge, direction: Direction) {
  require front.faces(direction), line.crosses(front.side(direction))
  require back.faces(direction), line.crosses(back.side(direction))
  require not (front.is_ahead_of(back) and back.is_ahead_of(front))
  claim front.is_ahead_of(back)
    == (elevation(line, front.side(direction), back.side(direction)) > 0)
  claim back.is_ahead_of(front)
    == (elevation(line, front.side(direction), back.side(direction)) < 0)

  (upper, lower) = (front.side(direction), back.side(direction))
  ahead_means_above(front, back, direction)
  if not meaning.is_above(lower, upper) { above_throughout(line, upper, lower) }
  if not meaning.is_above(upper, lower) { above_throughout(line, lower, upper) }
}

proof fn above_throughout(line: Line, upper: Side, lower: Side) {
  require line.crosses(upper), line.crosses(lower), not meaning.is_above(lower, upper)
  claim elevation(line, upper, lower) >= 0
  claim meaning.is_above(upper, lower) == (elevation(line, upper, lower) > 0)

  (start, end) = (max(upper.left_x, lower.left_x), min(upper.right_x, lower.right_x))
  prove start * line.denominator < line.numerator < end * line.denominator
  ends_decide(upper, lower)
  ends_decide(lower, upper)
  prove elevation_at(start, upper, lower) >= 0 and elevation_at(end, upper, lower) >= 0
  elevation_is_linear(line, start, end, upper, lower)
}

pub proof fn elevations_add_up(line: Line, top: Side, middle: Side, bottom: Side) {
  require top.width() > 0, middle.width() > 0, bottom.width() > 0
  require elevation(line, top, middle) >= 0, elevation(line, middle, bottom) >= 0
  claim elevation(line, top, bottom) >= 0
  claim (elevation(line, top, bottom) > 0)
    == (elevation(line, top, middle) > 0 or elevation(line, middle, bottom) > 0)

  prove middle.width() * elevation(line, top, bottom)
    == bottom.width() * elevation(line, top, middle) + top.width() * elevation(line, middle, bottom)
}

// Whether two edges agree about which of them leads at each end.
pub spec fn are_opposed(a: Edge, b: Edge) -> Bool {
  (a.lead_at_left(b) < 0) == (b.lead_at_left(a) > 0)
    and (a.lead_at_right(b) < 0) == (b.lead_at_right(a) > 0)
}

pub proof fn leads_are_opposed(a: Edge, b: Edge, direction: Direction) {
  require a.faces(direction), b.faces(direction)
  claim are_opposed(a, b)

  elevations_at_ends(b.side(direction), a.side(direction))
  turning_keeps_sides(a, b.left, direction)
  turning_keeps_sides(a, b.right, direction)
  turning_keeps_sides(b, a.left, direction)
  turning_keeps_sides(b, a.right, direction)
}

// A positive elevation counts even on the line where a side starts, since it goes on for a little
// to the right.
pub proof fn a_positive_elevation_is_above(line: Line, upper: Side, lower: Side) {
  require line.denominator > 0, elevation(line, upper, lower) > 0
  require upper.left_x * line.denominator <= line.numerator < upper.right_x * line.denominator
  require lower.left_x * line.denominator <= line.numerator < lower.right_x * line.denominator
  claim meaning.is_above(upper, lower)

  (start, end) = (max(upper.left_x, lower.left_x), min(upper.right_x, lower.right_x))
  elevation_is_linear(line, start, end, upper, lower)
  above_at_an_end_is_above(upper, lower)
}
