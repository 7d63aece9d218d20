// Works out how far each part of one separation goes.
//
// The plane is mirrored so that the parts go right, up or both. A room that's in line with another
// then gets clear of it for good in one of two ways: its left side passes the other's right side by
// the gap, or its bottom passes the other's top. Which comes first depends on which of those two
// pairs of sides is in line, so each pair is looked at by itself.

part proofs/spacing

must only panic explicitly

import ./clearance { Area, Fraction, Vector, is_clear_after, stays_clear }
import ./geometry { Coordinate, Direction, max_coordinate }
import ./heights { Heights, Range }
import ./room { DiagramTooLarge, Room, Shift, max_distance, max_reach, no_shift }

pub type Gap = Coordinate where it >= 0

// The shift of each part, given their rooms in the order that they leave. The last doesn't move.
pub fn shifts(rooms: [Room], direction: Direction, gap: Gap) -> List<Shift> fails DiagramTooLarge {
  claim if succeeds {
    are_spaced(rooms, result, vector_of(step_of(direction)), gap)
  }

  step = step_of(direction)
  pace = Pace { x: step.x.abs(), y: step.y.abs() }
  seen = rooms.map(room => mirrored(room, step))
  counts = count_steps(seen, pace, gap)
  found = counts.map(count => Shift { x: count * step.x, y: count * step.y })
  proof fewest_are_spaced(rooms, seen, counts, found, step, pace, gap)
  found
}

// The direction in lowest terms.
pub fn step_of(direction: Direction) -> Direction {
  claim vector_of(result).times(direction.x.gcd(direction.y)) == vector_of(direction)

  factor = direction.x.gcd(direction.y)
  Direction { x: direction.x / factor, y: direction.y / factor }
}

// A step in the mirrored plane.
data Pace { x: Coordinate, y: Coordinate } where x >= 0 and y >= 0 and x + y > 0

fn mirrored(room: Room, step: Direction) -> Room {
  (left, right) = if step.x < 0 { (-room.right, -room.left) } else { (room.left, room.right) }
  (bottom, top) = if step.y < 0 { (-room.top, -room.bottom) } else { (room.bottom, room.top) }
  Room { left, bottom, right, top }
}

// Swapping x and y turns a room's top and bottom into its right and left sides.
fn swapped(room: Room) -> Room {
  Room { left: room.bottom, bottom: room.left, right: room.top, top: room.right }
}

fn Pace.swapped(self) -> Pace { Pace { x: @y, y: @x } }

fn count_steps(rooms: [Room], pace: Pace, gap: Gap) -> List<Int> fails DiagramTooLarge {
  claim if succeeds { result.size == rooms.size }
  claim if succeeds {
    every turn in 0..rooms.size { is_fewest(turn, result, rooms, pace, gap) }
  }

  claim if succeeds {
    every count in result { count >= 0 and count * max(pace.x, pace.y) <= max_distance }
  }

  var sides = Front.new(rooms, pace)
  var tops = Front.new(rooms.map(room => swapped(room)), pace.swapped())
  var counts = List.filled(rooms.size, 0)
  for turn, room in reverse rooms {
    invariant every other in rooms { sides.expects(other) and tops.expects(swapped(other)) }

    // The later parts have their counts.
    invariant every done in turn..rooms.size { is_fewest(done, counts, rooms, pace, gap) }
    invariant every mover: Room {
      every steps: i128 {
        if steps >= 0 {
          (sides.allows(mover, gap, steps) and tops.allows(swapped(mover), gap, steps))
            == passes_all(mover, steps, turn, counts, rooms, pace, gap)
        }
      }
    }

    count = max(sides.steps_to_pass(room, gap), tops.steps_to_pass(swapped(room), gap))
    if count > max_distance / max(pace.x, pace.y) { fail DiagramTooLarge {} }
    spec before = counts
    counts[turn] = Int(count)
    prove passes_all(room, count, turn + 1, before, rooms, pace, gap)
    prove count == 0 or not passes_all(room, count - 1, turn + 1, before, rooms, pace, gap)
    sides.add(room, counts[turn])
    tops.add(swapped(room), counts[turn])
  }

  counts
}

// The right sides of the rooms that have been placed. For each line along the slide, it has the x
// of the furthest one that the line crosses.
type Front { pace: Pace, furthest: Heights }
  claim every range: Range { @furthest.height_of(range) <= max_reach + max_distance }

fn Front.new(rooms: [Room], pace: Pace) -> Front {
  claim result.pace == pace and every room in rooms { result.expects(room) }
  claim every mover: Room {
    every gap: Gap {
      every steps: i128 {
        if steps >= 0 { result.allows(mover, gap, steps) }
      }
    }
  }

  Front { pace, furthest: Heights.new(rooms.map(room => pace.right_shadow(room))) }
}

// Adds one of the rooms that `new` was given, once it has taken its steps.
fn Front.add(edit self, room: Room, steps: Int) {
  proved require @expects(room), steps * @pace.x <= max_distance
  claim @pace == old @pace and every other: Room { @expects(other) == (old self).expects(other) }
  claim every mover: Room {
    every gap: Gap {
      every count: i128 {
        @allows(mover, gap, count)
          == ((old self).allows(mover, gap, count)
            and @pace.side_passes(mover, room, count - steps, gap))
      }
    }
  }

  @furthest.raise(@pace.right_shadow(room), room.right + i128(steps) * @pace.x)
}

// The fewest steps that take a room's left side the gap past each side that's in line with it.
fn Front.steps_to_pass(self, room: Room, gap: Gap) -> i128 {
  claim result >= 0
  claim every steps: i128 {
    if steps >= 0 { @allows(room, gap, steps) == (steps >= result) }
  }

  (furthest, start) = (@furthest.highest(@pace.left_shadow(room, gap)), room.left - gap)
  if @pace.x == 0 or furthest <= start { 0 } else { (furthest - start - 1) / @pace.x + 1 }
}

// The lines along the slide that cross a room's right side. They stay the same as it slides.
fn Pace.right_shadow(self, room: Room) -> Range {
  Range { low: @across(room.right, room.top), high: @across(room.right, room.bottom) }
}

// The same for its left side, with the gap added all around. On a slant, the line through the lower
// corner counts too, or a corner that's heading straight for another would slip between the sides.
fn Pace.left_shadow(self, room: Room, gap: Gap) -> Range {
  Range {
    low: @across(room.left - gap, room.top + gap),
    high: @across(room.left - gap, room.bottom - gap) + Int(@y > 0),
  }
}

// A room's side, with the gap added. Two of these times a coordinate just fit in an i128.
type Padded = i128 where -max_reach - max_coordinate <= it <= max_reach + max_coordinate

fn Pace.across(self, x: Padded, y: Padded) -> i128 { x * @y - y * @x }

// The claims are written in these terms.

pub spec fn vector_of(direction: Direction) -> Vector { Vector { x: direction.x, y: direction.y } }

// Whether each room goes a whole number of steps, after which it stays clear of all the later ones,
// and wouldn't with one step fewer.
pub spec fn are_spaced(rooms: [Room], shifts: [Shift], step: Vector, gap: Int) -> Bool {
  shifts.size == rooms.size and every turn, shift in shifts {
    end = rooms[turn].area().plus(shift.vector())
    (any steps: Int { steps >= 0 and shift.vector() == step.times(steps) })
      and clears_later(end, turn, rooms, shifts, step, gap)
      and (shift == no_shift
        or not clears_later(end.plus(step.times(-1)), turn, rooms, shifts, step, gap))
  }
}

pub spec fn clears_later(
  area: Area,
  turn: Int,
  rooms: [Room],
  shifts: [Shift],
  step: Vector,
  gap: Int,
) -> Bool {
  require turn >= 0, shifts.size == rooms.size

  every later in turn + 1..rooms.size {
    stays_clear(area, rooms[later].area().plus(shifts[later].vector()), step, gap)
  }
}
