// Why each piece stays in the room of every group that holds it, and so in the frame.

part of diagram

spec fn can_shift(corners: [Point], offset: Shift) -> Bool {
  every corner in corners {
    -max_coordinate <= corner.x + offset.x <= max_coordinate
      and -max_coordinate <= corner.y + offset.y <= max_coordinate
  }
}

// An offset takes a corner to another place within the limits.
proof fn an_offset_fits(diagram: Diagram, piece: Size, count: Int) {
  require piece < diagram.pieces.size, 0 <= count <= diagram.moves.size

  spec offset = offset_of(piece, diagram.moves, count)
  claim max(offset.x, -offset.x) <= 2 * max_coordinate
    and max(offset.y, -offset.y) <= 2 * max_coordinate
}

proof fn is_first_time(pieces: [Size], at: Int) {
  require 0 <= at < pieces.size, pieces.count_of(pieces[at]) == 1
  claim not pieces[..at].has(pieces[at])
}

spec fn holds_all(room: Room, bounds: [Room], group: [Size]) -> Bool {
  every piece in group {
    piece < bounds.size and room.area().holds(bounds[piece].area())
  }
}

spec fn rooms_of(parts: [Size], placements: [Placement]) -> [Room] {
  require every part in parts { part < placements.size }

  parts.map(part => placements[part].room)
}

// Whether a group's parts are spaced out, and its room holds theirs where they end up.
spec fn is_opened(at: Int, placements: [Placement], plan: Plan, gap: Int) -> Bool {
  require 0 <= at < placements.size, placements.size == plan.groups.size

  :separated(separation) = plan.groups[at].outcome else return true
  (every part in separation.parts { at < part < placements.size })
    and fits_parts(
      placements[at],
      rooms_of(separation.parts, placements),
      separation.direction,
      gap,
    )
}

spec fn fits_parts(placement: Placement, rooms: [Room], direction: Direction, gap: Int) -> Bool {
  Placement { room, shifts } = placement
  shifts.size == rooms.size
    and spacing.are_spaced(rooms, shifts, spacing.vector_of(spacing.step_of(direction)), gap)
    and every turn, part in rooms { room.area().holds(part.area().plus(shifts[turn].vector())) }
}

proof fn later_groups_stay_opened(
  at: Size,
  before: [Placement],
  after: [Placement],
  plan: Plan,
  gap: Int,
) {
  require before.size == plan.groups.size, after.size == before.size
  require every later in at + 1..before.size {
    after[later] == before[later] and is_opened(later, before, plan, gap)
  }

  claim every later in at + 1..before.size { is_opened(later, after, plan, gap) }

  prove every later in at + 1..before.size { is_opened(later, after, plan, gap) } by {
    if plan.groups[later].outcome is :separated(separation) {
      prove rooms_of(separation.parts, after) == rooms_of(separation.parts, before)
    }
  }
}

// All that `build` works out.
spec data Worksheet {
  pieces: List<Polygon>,
  plan: Plan,
  bounds: List<Room>,
  placements: List<Placement>,
  moves: List<Move>,
  gap: Int,
}

// Whether the rooms, the shifts and the moves are those of the pieces and their plan.
spec fn Worksheet.is_consistent(self) -> Bool {
  opaque

  tree.is_tree(@plan, @pieces.size)
    and @bounds.size == @pieces.size
    and @placements.size == @plan.groups.size
    and (every at, piece in @pieces {
      holds_piece(@bounds[at].area(), piece) and not corners_of(piece).is_empty()
    })
    and (every at, group in @plan.groups { holds_all(@placements[at].room, @bounds, group.pieces) })
    and (every at in 0..@placements.size { is_opened(at, @placements, @plan, @gap) })
    and has_each_slide(@moves, @plan)
    and every move in @moves {
      move.shift.vector() == @shift(move.slide.group, move.slide.turn)
    }
}

spec fn Worksheet.room(self, group: Int) -> Area {
  if @placements.get(group) is some(placement) { placement.room.area() } else { nowhere() }
}

spec fn Worksheet.start(self, piece: Size) -> Area {
  if @bounds.get(piece) is some(room) { room.area() } else { nowhere() }
}

spec fn nowhere() -> Area { Area { left: 0, bottom: 0, right: 0, top: 0 } }

spec fn Worksheet.shift(self, group: Int, turn: Int) -> Vector {
  if @placements.get(group) is some(placement) and placement.shifts.get(turn) is some(shift) {
    shift.vector()
  } else {
    zero()
  }
}

// How far the first few moves take a piece, leaving out those of the groups before `from`. For a
// group that holds the piece, that's how far it has gone within the group.
spec fn Worksheet.travel(self, from: Int, piece: Size, count: Int) -> Vector {
  if not (0 < count <= @moves.size) { return zero() }
  @travel(from, piece, count - 1).plus(@stride(from, piece, count - 1))
}

spec fn Worksheet.stride(self, from: Int, piece: Size, at: Int) -> Vector {
  if @moves.get(at) is some(move) and move.slide.group >= from {
    shift_of(piece, move)
  } else {
    zero()
  }
}

// Whether a part's turn has passed, after some moves.
spec fn Worksheet.has_left(self, group: Int, turn: Int, count: Int) -> Bool {
  some(next) = @moves.get(count) else return true
  group < next.slide.group or (group == next.slide.group and turn < next.slide.turn)
}

spec fn Worksheet.is_moving(self, group: Int, turn: Int, at: Int) -> Bool {
  @moves.get(at) is some(move) and move.slide.group == group and move.slide.turn == turn
}

proof fn Worksheet.travel_is_offset(self, piece: Size, count: Int) {
  decreases count
  claim @travel(0, piece, count) == offset_of(piece, @moves, count)

  if count > 0 { @travel_is_offset(piece, count - 1) }
}

proof fn Worksheet.a_move_is_of_a_part(self, at: Int, piece: Size) {
  require @is_consistent(), 0 <= at < @moves.size

  spec slide = @moves[at].slide
  claim slide.turn + 1 < parts_at(@plan, slide.group).size
  claim slide.pieces.has(piece) == holds(@plan, parts_at(@plan, slide.group)[slide.turn], piece)
  claim if slide.pieces.has(piece) { holds(@plan, slide.group, piece) }
  claim @moves[at].shift.vector() == @shift(slide.group, slide.turn)

  tree.a_part_is_within(@plan, @pieces.size, slide.group, slide.turn)
}

proof fn Worksheet.a_leaf_is_rigid(self, group: Int, piece: Size, count: Int) {
  require @is_consistent(), holds(@plan, group, piece), parts_at(@plan, group).is_empty()
  decreases count
  claim @travel(group, piece, count) == zero()

  if 0 < count <= @moves.size {
    @a_leaf_is_rigid(group, piece, count - 1)
    @a_move_is_of_a_part(count - 1, piece)
    slide = @moves[count - 1].slide
    if slide.group > group and slide.pieces.has(piece) {
      tree.holders_nest(@plan, @pieces.size, group, slide.group, piece)
    }
  }
}

// A group isn't opened until the earlier ones have been.
proof fn Worksheet.later_groups_wait(self, group: Int, piece: Size, count: Int) {
  require @is_consistent(), 0 <= count < @moves.size, @moves[count].slide.group < group
  decreases count
  claim @travel(group, piece, count) == zero()

  if count > 0 { @later_groups_wait(group, piece, count - 1) }
}

// A move within a group that takes a piece is that of the piece's part, or one within that part.
proof fn Worksheet.strides_add_up(self, group: Int, piece: Size, at: Int) {
  require @is_consistent(), holds(@plan, group, piece), 0 <= at < @moves.size

  spec turn = turn_of(@plan, group, piece)

  require 0 <= turn < parts_at(@plan, group).size

  spec own = if @is_moving(group, turn, at) { @shift(group, turn) } else { zero() }
  claim @stride(group, piece, at) == @stride(parts_at(@plan, group)[turn], piece, at).plus(own)

  tree.one_part_holds(@plan, @pieces.size, group, piece)
  @a_move_is_of_a_part(at, piece)
  slide = @moves[at].slide
  if slide.group > group and slide.pieces.has(piece) {
    tree.holders_nest(@plan, @pieces.size, group, slide.group, piece)
  }
}

// Each part has a move, apart from the last, whose shift is zero.
proof fn Worksheet.no_shift_is_skipped(self, group: Size, turn: Size, count: Int) {
  require @is_consistent(), turn < parts_at(@plan, group).size, 0 <= count <= @moves.size
  claim @shift(group, turn) == zero()
    or @has_left(group, turn, count)
      == (count > 0 and (@has_left(group, turn, count - 1) or @is_moving(group, turn, count - 1)))

  if @plan.groups[group].outcome is :separated(separation) {
    prove is_opened(group, @placements, @plan, @gap)
    if turn + 1 < separation.parts.size {
      pieces = @plan.groups[separation.parts[turn]].pieces
      slide = Slide { pieces, direction: separation.direction, group, turn }
      prove @plan.has_slide(slide)
      prove any at in 0..@moves.size { @is_moving(group, turn, at) }
    } else {
      prove @placements[group].shifts[turn] == no_shift
    }
  }
}

proof fn Worksheet.travels_add_up(self, group: Size, piece: Size, count: Int) {
  require @is_consistent(), holds(@plan, group, piece), 0 <= count <= @moves.size

  spec turn = turn_of(@plan, group, piece)

  require 0 <= turn < parts_at(@plan, group).size
  decreases count

  spec own = if @has_left(group, turn, count) { @shift(group, turn) } else { zero() }
  claim @travel(group, piece, count)
    == @travel(parts_at(@plan, group)[turn], piece, count).plus(own)

  @no_shift_is_skipped(group, turn, count)
  if count > 0 {
    @travels_add_up(group, piece, count - 1)
    @strides_add_up(group, piece, count - 1)
  }
}

proof fn Worksheet.a_room_holds_its_parts(self, group: Size, turn: Size) {
  require @is_consistent(), turn < parts_at(@plan, group).size
  claim @room(group).holds(@room(parts_at(@plan, group)[turn]).plus(@shift(group, turn)))
}

proof fn Worksheet.stays_in_room(self, group: Size, piece: Size, count: Int) {
  require @is_consistent(), holds(@plan, group, piece), 0 <= count <= @moves.size
  decreases @plan.groups.size - group
  claim @room(group).holds(@start(piece).plus(@travel(group, piece, count)))

  if parts_at(@plan, group).is_empty() {
    @a_leaf_is_rigid(group, piece, count)
  } else {
    tree.one_part_holds(@plan, @pieces.size, group, piece)
    turn = turn_of(@plan, group, piece)
    part = parts_at(@plan, group)[turn]
    @travels_add_up(group, piece, count)
    if @has_left(group, turn, count) {
      @stays_in_room(part, piece, count)
      @a_room_holds_its_parts(group, turn)
    } else {
      @later_groups_wait(part, piece, count)
    }
  }
}

proof fn Worksheet.the_root_holds(self, piece: Size) {
  require @is_consistent(), piece < @pieces.size
  claim holds(@plan, 0, piece) and holds_piece(@start(piece), @pieces[piece])

  prove @plan.groups[0].pieces[piece] == piece
}

proof fn Worksheet.fits(self, frame: Rectangle?) {
  require @is_consistent(), (frame is none) == @placements.is_empty()
  require if frame is some(Rectangle { left, bottom, right, top }) {
    @room(0) == Area { left, bottom, right, top }
  }

  claim is_playable(@moves, @pieces)
  claim is_framed(frame, @moves, @pieces)

  prove @plan.is_tree_of(@pieces.size)
  prove every move in @moves {
    every piece in move.slide.pieces {
      piece < @pieces.size and move.slide.pieces.count_of(piece) == 1
    }
  } by {
    tree.no_piece_is_repeated(
      @plan,
      @pieces.size,
      parts_at(@plan, move.slide.group)[move.slide.turn],
      piece,
    )
  }

  prove every count in 0..=@moves.size {
    every piece in 0..@pieces.size {
      every corner in corners_of(@pieces[piece]) {
        @room(0).holds(area_of(corner).plus(offset_of(piece, @moves, count)))
      }
    }
  } by {
    @the_root_holds(piece)
    @stays_in_room(0, piece, count)
    @travel_is_offset(piece, count)
  }
}
