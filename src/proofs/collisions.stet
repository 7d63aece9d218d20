// Why no two pieces ever meet. Take the separation that parts them. Until the first of their two
// parts has left, the plan keeps them apart. From then on, the parts' rooms do.

part of diagram

// A time partway through the move at `at`, which has gone `progress / scale` of its way.
spec data Instant { at: Int, progress: Int, scale: Int }

spec fn Worksheet.has_instant(self, now: Instant) -> Bool {
  0 <= now.at < @moves.size and 0 <= now.progress <= now.scale and now.scale > 0
}

// How far a piece has gone within a group by then, times the scale.
spec fn Worksheet.motion(self, group: Int, piece: Size, now: Instant) -> Vector {
  opaque

  @travel(group, piece, now.at)
    .times(now.scale)
    .plus(@stride(group, piece, now.at).times(now.progress))
}

// How much of its shift a part has made, out of the scale.
spec fn Worksheet.share(self, group: Int, turn: Int, now: Instant) -> Int {
  if @has_left(group, turn, now.at) { return now.scale }
  if @is_moving(group, turn, now.at) { now.progress } else { 0 }
}

spec fn Worksheet.is_in(self, piece: Size, spot: Spot, now: Instant) -> Bool {
  piece < @pieces.size and spot.scale == now.scale and is_inside(@pieces[piece], spot)
}

spec fn vector_to(spot: Spot) -> Vector { Vector { x: spot.x, y: spot.y } }

spec fn is_strictly_in(area: Area, point: Vector) -> Bool {
  area.left < point.x < area.right and area.bottom < point.y < area.top
}

proof fn Worksheet.motions_add_up(self, group: Size, turn: Size, piece: Size, now: Instant) {
  require @is_consistent(), @has_instant(now), turn < parts_at(@plan, group).size

  spec part = parts_at(@plan, group)[turn]

  require holds(@plan, part, piece)

  claim @motion(group, piece, now)
    == @motion(part, piece, now).plus(@shift(group, turn).times(@share(group, turn, now)))
  claim if @moves[now.at].slide.group <= group { @motion(part, piece, now) == zero() }

  tree.a_part_is_within(@plan, @pieces.size, group, turn)
  tree.one_part_holds(@plan, @pieces.size, group, piece)
  @travels_add_up(group, piece, now.at)
  @strides_add_up(group, piece, now.at)
  if @moves[now.at].slide.group <= group { @later_groups_wait(part, piece, now.at) }
}

proof fn inside_is_within(piece: Polygon, area: Area, spot: Spot) {
  require holds_piece(area, piece), is_inside(piece, spot)
  claim is_strictly_in(area.times(spot.scale), vector_to(spot))

  prove every corner in piece.outline {
    area.times(spot.scale).holds(area_of(corner).times(spot.scale))
  }

  insides.a_corner_is_beyond(piece, spot, geometry.up)
  insides.a_corner_is_beyond(piece, spot, geometry.down)
  insides.a_corner_is_beyond(piece, spot, geometry.left)
  insides.a_corner_is_beyond(piece, spot, geometry.right)
}

// What's in a room before a move and after it is there all along.
proof fn Worksheet.moves_within_room(self, group: Size, piece: Size, spot: Spot, now: Instant) {
  require @is_consistent(), @has_instant(now), holds(@plan, group, piece), @is_in(piece, spot, now)
  claim is_strictly_in(
    @room(group).times(now.scale),
    vector_to(spot).plus(@motion(group, piece, now)),
  )

  inside_is_within(@pieces[piece], @start(piece), spot)
  @stays_in_room(group, piece, now.at)
  @stays_in_room(group, piece, now.at + 1)
  holds_between(
    @room(group),
    @start(piece),
    @travel(group, piece, now.at),
    @stride(group, piece, now.at),
    now,
  )
}

proof fn holds_between(room: Area, start: Area, travel: Vector, stride: Vector, now: Instant) {
  require 0 <= now.progress <= now.scale
  require room.holds(start.plus(travel)), room.holds(start.plus(travel.plus(stride)))
  claim room.times(now.scale)
    .holds(start.times(now.scale).plus(travel.times(now.scale).plus(stride.times(now.progress))))

  stays_above(start.left + travel.x - room.left, stride.x, now)
  stays_above(start.bottom + travel.y - room.bottom, stride.y, now)
  stays_above(room.right - start.right - travel.x, -stride.x, now)
  stays_above(room.top - start.top - travel.y, -stride.y, now)
}

proof fn stays_above(spare: Int, change: Int, now: Instant) {
  require 0 <= now.progress <= now.scale, spare >= 0, spare + change >= 0
  claim spare * now.scale + change * now.progress >= 0
}

proof fn Worksheet.a_shift_is_steps(self, group: Size, turn: Size) {
  require @is_consistent(), turn < parts_at(@plan, group).size
  claim any steps: Int {
    steps >= 0 and @shift(group, turn) == @step(group).times(steps)
  }
}

// To a later part that's still on its way, the one that has left has only slid further on.
proof fn rooms_never_meet(
  ahead: Area,
  behind: Area,
  step: Vector,
  steps: Int,
  share: Int,
  scale: Int,
  gap: Int,
) {
  require steps >= 0, share <= scale, scale > 0, gap >= 0
  require stays_clear(ahead, behind.plus(step.times(steps)), step, gap)
  claim are_clear(ahead.times(scale), behind.times(scale).plus(step.times(steps).times(share)), 0)

  rest = Fraction { numerator: steps * (scale - share), denominator: scale }
  prove is_clear_after(ahead, behind.plus(step.times(steps)), step, rest, gap)
}

// A slide that's clear when it's endless is clear for any number of its steps.
proof fn steps_miss(
  moving: Polygon,
  still: Polygon,
  direction: Direction,
  ours: Spot,
  theirs: Spot,
  steps: Int,
) {
  require is_inside(moving, ours), is_inside(still, theirs), ours.scale == theirs.scale
  require steps > 0, not insides.passes_through(moving, still, direction)

  spec step = spacing.vector_of(spacing.step_of(direction))
  claim vector_to(ours).plus(step.times(steps)) != vector_to(theirs)

  factor = direction.x.gcd(direction.y)
  insides.rescaling_keeps_inside(moving, ours, factor)
  insides.rescaling_keeps_inside(still, theirs, factor)
  trip = insides.Trip { start: ours.rescaled(factor), distance: steps }
  prove trip.end(direction) != theirs.rescaled(factor)
  prove direction.x == step.x * factor and direction.y == step.y * factor
}

// Whether two pieces have no point in common at an instant, as far as the moves within a group go.
spec fn Worksheet.miss(
  self,
  group: Size,
  a: Size,
  ours: Spot,
  b: Size,
  theirs: Spot,
  now: Instant,
) -> Bool {
  vector_to(ours).plus(@motion(group, a, now)) != vector_to(theirs).plus(@motion(group, b, now))
}

spec fn Worksheet.is_safe(self) -> Bool {
  @is_consistent() and @gap >= 0 and insides.are_apart(@pieces) and tree.parts_miss(@plan, @pieces)
}

proof fn Worksheet.two_parts_miss(
  self,
  group: Size,
  turn: Size,
  later: Size,
  a: Size,
  ours: Spot,
  b: Size,
  theirs: Spot,
  now: Instant,
) {
  spec parts = parts_at(@plan, group)

  require @is_safe(), @has_instant(now), turn < later < parts.size, a != b
  require holds(@plan, parts[turn], a), @is_in(a, ours, now)
  require holds(@plan, parts[later], b), @is_in(b, theirs, now)

  claim @miss(group, a, ours, b, theirs, now)

  @motions_add_up(group, turn, a, now)
  @motions_add_up(group, later, b, now)
  if @has_left(group, turn, now.at) {
    @moves_within_room(parts[turn], a, ours, now)
    @moves_within_room(parts[later], b, theirs, now)
    @parts_stay_clear(group, turn, later)
    @a_shift_is_steps(group, later)
    share = @share(group, later, now)
    behind = @room(parts[later]).times(now.scale).plus(@shift(group, later).times(share))
    prove every steps: Int {
      if steps >= 0 and @shift(group, later) == @step(group).times(steps) {
        are_clear(@end(group, turn).times(now.scale), behind, 0)
      }
    } by {
      rooms_never_meet(
        @end(group, turn),
        @room(parts[later]),
        @step(group),
        steps,
        share,
        now.scale,
        @gap,
      )
    }

    prove is_strictly_in(
      @end(group, turn).times(now.scale),
      vector_to(ours).plus(@motion(group, a, now)),
    )
  } else if @plan.groups[group].outcome is :separated(separation) {
    share = @share(group, turn, now)
    prove @motion(group, b, now) == zero()
    @a_shift_is_steps(group, turn)
    prove every steps: Int {
      if steps >= 0 and @shift(group, turn) == @step(group).times(steps) {
        @miss(group, a, ours, b, theirs, now)
      }
    } by {
      if steps * share > 0 {
        steps_miss(@pieces[a], @pieces[b], separation.direction, ours, theirs, steps * share)
      }
    }
  }
}

proof fn Worksheet.members_miss(
  self,
  group: Size,
  a: Size,
  ours: Spot,
  b: Size,
  theirs: Spot,
  now: Instant,
) {
  require @is_safe(), @has_instant(now), a != b
  require holds(@plan, group, a), @is_in(a, ours, now)
  require holds(@plan, group, b), @is_in(b, theirs, now)
  decreases @plan.groups.size - group
  claim @miss(group, a, ours, b, theirs, now)

  if parts_at(@plan, group).is_empty() {
    // Neither has moved within the leaf, and they began apart.
    @a_leaf_is_still(group, a, now)
    @a_leaf_is_still(group, b, now)
  } else {
    tree.one_part_holds(@plan, @pieces.size, group, a)
    tree.one_part_holds(@plan, @pieces.size, group, b)
    (first, second) = (turn_of(@plan, group, a), turn_of(@plan, group, b))
    if first == second {
      @members_miss(parts_at(@plan, group)[first], a, ours, b, theirs, now)
      @motions_add_up(group, first, a, now)
      @motions_add_up(group, first, b, now)
    } else if first < second {
      @two_parts_miss(group, first, second, a, ours, b, theirs, now)
    } else {
      @two_parts_miss(group, second, first, b, theirs, a, ours, now)
    }
  }
}

proof fn Worksheet.a_leaf_is_still(self, group: Size, piece: Size, now: Instant) {
  require @is_consistent(),
    @has_instant(now),
    holds(@plan, group, piece),
    parts_at(@plan, group).is_empty()
  claim @motion(group, piece, now) == zero()

  @a_leaf_is_rigid(group, piece, now.at + 1)
}

proof fn Worksheet.has_no_collisions(self) {
  require @is_safe()
  claim never_collide(@pieces, @moves)

  prove every at in 0..@moves.size {
    every b in 0..@pieces.size {
      every a in 0..b {
        every meeting: Meeting { not collide(a, b, @pieces, @moves, at, meeting) }
      }
    }
  } by {
    if collide(a, b, @pieces, @moves, at, meeting) {
      now = Instant { at, progress: meeting.progress, scale: meeting.ours.scale }

      // The first group holds both, and their travel within it is their whole offset.
      @the_root_holds(a)
      @the_root_holds(b)
      @travel_is_offset(a, at)
      @travel_is_offset(b, at)
      @members_miss(0, a, meeting.ours, b, meeting.theirs, now)
    }
  }
}
