// Works out how far each part of one separation goes.
//
// The plane is mirrored so that the parts go right, up or both. A room that's in line with another
// then gets clear of it for good in one of two ways: its left side passes the other's right side by
// the gap, or its bottom passes the other's top. Which comes first depends on which of those two
// pairs of sides is in line, so each pair is looked at by itself.

import ./geometry { Coordinate, Direction, max_coordinate }
import ./heights { Heights, Range }
import ./room { DiagramTooLarge, Room, Shift, max_distance }

pub type Gap = Coordinate where it >= 0

// The shift of each part, given their rooms in the order that they leave. The last doesn't move.
pub fn shifts(rooms: [Room], direction: Direction, gap: Gap) -> List<Shift> fails DiagramTooLarge {
  step = step_of(direction)
  pace = Pace { x: step.x.abs(), y: step.y.abs() }
  counts = count_steps(rooms.map(room => mirrored(room, step)), pace, gap)
  counts.map(count => Shift { x: count * step.x, y: count * step.y })
}

// The direction in lowest terms.
fn step_of(direction: Direction) -> Direction {
  factor = direction.x.gcd(direction.y)
  Direction { x: direction.x / factor, y: direction.y / factor }
}

// A step in the mirrored plane.
data Pace { x: Coordinate, y: Coordinate } where x >= 0 and y >= 0 and x + y > 0

fn mirrored(room: Room, step: Direction) -> Room {
  (left, right) = if step.x < 0 { (-room.right, -room.left) } else { (room.left, room.right) }
  (bottom, top) = if step.y < 0 { (-room.top, -room.bottom) } else { (room.bottom, room.top) }
  Room { left, bottom, right, top }
}

// Swapping x and y turns a room's top and bottom into its right and left sides.
fn swapped(room: Room) -> Room {
  Room { left: room.bottom, bottom: room.left, right: room.top, top: room.right }
}

fn count_steps(rooms: [Room], pace: Pace, gap: Gap) -> List<Int> fails DiagramTooLarge {
  var sides = Front.new(rooms, pace)
  var tops = Front.new(rooms.map(room => swapped(room)), Pace { x: pace.y, y: pace.x })
  var counts = List.filled(rooms.size, 0)
  for turn, room in reverse rooms {
    count = max(sides.steps_to_pass(room, gap), tops.steps_to_pass(swapped(room), gap))
    if count > max_distance / max(pace.x, pace.y) { fail DiagramTooLarge {} }
    counts[turn] = Int(count)
    sides.add(room, counts[turn])
    tops.add(swapped(room), counts[turn])
  }

  counts
}

// The right sides of the rooms that have been placed. For each line along the slide, it has the x
// of the furthest one that the line crosses.
type Front { pace: Pace, furthest: Heights }

fn Front.new(rooms: [Room], pace: Pace) -> Front {
  Front { pace, furthest: Heights.new(rooms.map(room => pace.right_shadow(room))) }
}

// Adds one of the rooms that `new` was given, once it has taken its steps.
fn Front.add(edit self, room: Room, steps: Int) {
  @furthest.raise(@pace.right_shadow(room), room.right + i128(steps) * @pace.x)
}

// The fewest steps that take a room's left side the gap past each side that's in line with it.
fn Front.steps_to_pass(self, room: Room, gap: Gap) -> i128 {
  (furthest, start) = (@furthest.highest(@pace.left_shadow(room, gap)), room.left - gap)
  if @pace.x == 0 or furthest <= start { 0 } else { (furthest - start - 1) / @pace.x + 1 }
}

// The lines along the slide that cross a room's right side. They stay the same as it slides.
fn Pace.right_shadow(self, room: Room) -> Range {
  Range { low: @across(room.right, room.top), high: @across(room.right, room.bottom) }
}

// The same for its left side, with the gap added all around. On a slant, the line through the lower
// corner counts too, or a corner that's heading straight for another would slip between the sides.
fn Pace.left_shadow(self, room: Room, gap: Gap) -> Range {
  Range {
    low: @across(room.left - gap, room.top + gap),
    high: @across(room.left - gap, room.bottom - gap) + Int(@y > 0),
  }
}

fn Pace.across(self, x: i128, y: i128) -> i128 { x * @y - y * @x }
