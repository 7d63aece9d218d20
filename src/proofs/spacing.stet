// Why a room stays clear of another just when its sides have passed those that are in line.

part of spacing

spec fn Front.expects(self, room: Room) -> Bool { @furthest.can_raise(@pace.right_shadow(room)) }

// Whether these steps take a room's left side past all of the front that's in line with it.
spec fn Front.allows(self, room: Room, gap: Gap, steps: Int) -> Bool {
  @pace.x == 0
    or @furthest.height_of(@pace.left_shadow(room, gap)) <= room.left - gap + steps * @pace.x
}

// The same, for one other room, than which it takes `lead` more steps.
spec fn Pace.side_passes(self, room: Room, other: Room, lead: Int, gap: Gap) -> Bool {
  opaque

  @x == 0
    or not @left_shadow(room, gap).overlaps(@right_shadow(other))
    or other.right <= room.left - gap + lead * @x
}

spec fn Pace.passes(self, room: Room, other: Room, lead: Int, gap: Gap) -> Bool {
  @side_passes(room, other, lead, gap)
    and @swapped().side_passes(swapped(room), swapped(other), lead, gap)
}

spec fn passes_all(
  room: Room,
  steps: Int,
  from: Int,
  counts: [Int],
  rooms: [Room],
  pace: Pace,
  gap: Gap,
) -> Bool {
  require from >= 0, counts.size == rooms.size

  every later in from..rooms.size { pace.passes(room, rooms[later], steps - counts[later], gap) }
}

spec fn is_fewest(turn: Int, counts: [Int], rooms: [Room], pace: Pace, gap: Gap) -> Bool {
  require 0 <= turn < rooms.size, counts.size == rooms.size

  (room, steps) = (rooms[turn], counts[turn])
  passes_all(room, steps, turn + 1, counts, rooms, pace, gap)
    and (steps == 0 or not passes_all(room, steps - 1, turn + 1, counts, rooms, pace, gap))
}

proof fn fewest_are_spaced(
  rooms: [Room],
  seen: [Room],
  counts: [Int],
  shifts: [Shift],
  step: Direction,
  pace: Pace,
  gap: Gap,
) {
  require pace.x == step.x.abs(), pace.y == step.y.abs()
  require seen.size == rooms.size, counts.size == rooms.size, shifts.size == rooms.size
  require every turn, room in rooms { seen[turn] == mirrored(room, step) }
  require every turn, count in counts {
    count >= 0 and shifts[turn].vector() == vector_of(step).times(count)
  }

  require every turn in 0..rooms.size { is_fewest(turn, counts, seen, pace, gap) }
  claim are_spaced(rooms, shifts, vector_of(step), gap)

  way = vector_of(step)
  prove every turn in 0..rooms.size {
    every later in 0..rooms.size {
      stays_clear(
        rooms[turn].area().plus(shifts[turn].vector()),
        rooms[later].area().plus(shifts[later].vector()),
        way,
        gap,
      ) == pace.passes(seen[turn], seen[later], counts[turn] - counts[later], gap)
        and stays_clear(
          rooms[turn].area().plus(shifts[turn].vector()).plus(way.times(-1)),
          rooms[later].area().plus(shifts[later].vector()),
          way,
          gap,
        ) == pace.passes(seen[turn], seen[later], counts[turn] - 1 - counts[later], gap)
    }
  } by {
    passing_is_staying_clear(
      rooms[turn],
      counts[turn],
      rooms[later],
      counts[later],
      step,
      pace,
      gap,
    )
    passing_is_staying_clear(
      rooms[turn],
      counts[turn] - 1,
      rooms[later],
      counts[later],
      step,
      pace,
      gap,
    )
  }
}

// The shifts at which one room isn't clear of another are those strictly inside this area.
spec fn trouble(room: Room, other: Room, gap: Int) -> Area {
  Area {
    left: other.left - room.right - gap,
    bottom: other.bottom - room.top - gap,
    right: other.right - room.left + gap,
    top: other.top - room.bottom + gap,
  }
}

// Whether a point is strictly inside an area, once it has gone `lead` steps and some more from the
// origin.
spec fn is_in_area(area: Area, x: Int, y: Int, lead: Int, steps: Fraction) -> Bool {
  is_between(area.left, area.right, x, lead, steps)
    and is_between(area.bottom, area.top, y, lead, steps)
}

spec fn is_between(low: Int, high: Int, rate: Int, lead: Int, steps: Fraction) -> Bool {
  opaque

  scale = steps.denominator
  low * scale < (lead * scale + steps.numerator) * rate < high * scale
}

// Whether such a point has yet to leave the area by its right side.
spec fn will_leave_by_side(area: Area, x: Int, y: Int, lead: Int) -> Bool {
  x > 0 and area.bottom * x < area.right * y < area.top * x + Int(y > 0) and lead * x < area.right
}

spec fn swapped_area(area: Area) -> Area {
  Area { left: area.bottom, bottom: area.left, right: area.top, top: area.right }
}

proof fn side_passes_trouble(room: Room, other: Room, lead: Int, pace: Pace, gap: Gap) {
  claim pace.side_passes(room, other, lead, gap)
    == not will_leave_by_side(trouble(room, other, gap), pace.x, pace.y, lead)
}

proof fn passing_is_staying_clear(
  room: Room,
  steps: Int,
  other: Room,
  other_steps: Int,
  step: Direction,
  pace: Pace,
  gap: Gap,
) {
  require pace.x == step.x.abs(), pace.y == step.y.abs()

  spec way = vector_of(step)
  spec (moving, still) =
    (room.area().plus(way.times(steps)), other.area().plus(way.times(other_steps)))
  spec (ours, theirs, lead) = (mirrored(room, step), mirrored(other, step), steps - other_steps)
  claim stays_clear(moving, still, way, gap) == pace.passes(ours, theirs, lead, gap)

  area = trouble(ours, theirs, gap)
  side_passes_trouble(ours, theirs, lead, pace, gap)
  side_passes_trouble(swapped(ours), swapped(theirs), lead, pace.swapped(), gap)
  prove trouble(swapped(ours), swapped(theirs), gap) == swapped_area(area)
  prove every more: Fraction {
    is_clear_after(moving, still, way, more, gap)
      == not is_in_area(area, pace.x, pace.y, lead, more)
  } by {
    clear_is_not_in_area(room, steps, other, other_steps, step, pace, gap, more)
  }

  if will_leave_by_side(area, pace.x, pace.y, lead) {
    more = just_before_leaving(area, pace.x, pace.y, lead)
    prove not is_clear_after(moving, still, way, more, gap)
  } else if will_leave_by_side(swapped_area(area), pace.y, pace.x, lead) {
    more = just_before_leaving(swapped_area(area), pace.y, pace.x, lead)
    prove is_in_area(area, pace.x, pace.y, lead, more)
    prove not is_clear_after(moving, still, way, more, gap)
  } else {
    prove every more: Fraction {
      if more.numerator >= 0 and more.denominator > 0 {
        is_clear_after(moving, still, way, more, gap)
      }
    } by {
      what_is_in_area_leaves(area, pace.x, pace.y, lead, more)
    }
  }
}

proof fn clear_is_not_in_area(
  room: Room,
  steps: Int,
  other: Room,
  other_steps: Int,
  step: Direction,
  pace: Pace,
  gap: Gap,
  more: Fraction,
) {
  require pace.x == step.x.abs(), pace.y == step.y.abs()

  spec way = vector_of(step)
  spec (moving, still) =
    (room.area().plus(way.times(steps)), other.area().plus(way.times(other_steps)))
  spec area = trouble(mirrored(room, step), mirrored(other, step), gap)
  claim is_clear_after(moving, still, way, more, gap)
    == not is_in_area(area, pace.x, pace.y, steps - other_steps, more)

  clear_is_out_of_trouble(room, steps, other, other_steps, way, gap, more)
}

proof fn clear_is_out_of_trouble(
  room: Room,
  steps: Int,
  other: Room,
  other_steps: Int,
  step: Vector,
  gap: Gap,
  more: Fraction,
) {
  spec (moving, still) =
    (room.area().plus(step.times(steps)), other.area().plus(step.times(other_steps)))
  claim is_clear_after(moving, still, step, more, gap)
    == not is_in_area(trouble(room, other, gap), step.x, step.y, steps - other_steps, more)
}

spec fn just_before_leaving(area: Area, x: Int, y: Int, lead: Int) -> Fraction {
  opaque

  require area.left < area.right,
    area.bottom < area.top,
    y >= 0,
    will_leave_by_side(area, x, y, lead)
  claim result.numerator >= 0 and result.denominator > 0
  claim is_in_area(area, x, y, lead, result) by { leaving_is_in_area(area, x, y, lead, result) }

  Fraction { numerator: (area.right - lead * x) * (y + 2) - 1, denominator: x * (y + 2) }
}

proof fn leaving_is_in_area(area: Area, x: Int, y: Int, lead: Int, steps: Fraction) {
  require area.left < area.right,
    area.bottom < area.top,
    y >= 0,
    will_leave_by_side(area, x, y, lead)
  require steps.numerator == (area.right - lead * x) * (y + 2) - 1, steps.denominator == x * (y + 2)
  claim is_in_area(area, x, y, lead, steps)
}

proof fn what_is_in_area_leaves(area: Area, x: Int, y: Int, lead: Int, steps: Fraction) {
  require x >= 0, y >= 0, x + y > 0, steps.numerator >= 0, steps.denominator > 0
  claim if is_in_area(area, x, y, lead, steps) {
    will_leave_by_side(area, x, y, lead) or will_leave_by_side(swapped_area(area), y, x, lead)
  }
}
