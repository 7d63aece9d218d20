// The exploded diagram of a plan.

import ./geometry { Coordinate, Point, Polygon, max_coordinate }
import ./plan { Plan, Slide }
import ./room { DiagramTooLarge, Room, Shift, no_shift }
import ./spacing { Gap }

// There's a move for each slide of the plan's disassembly, in the same order. The frame is the
// smallest that holds every piece at every stage, and is none if there are no pieces.
pub type Diagram {
  pub readonly plan: Plan,
  pub readonly moves: List<Move>,
  pub readonly frame: Rectangle?,
  pieces: List<Polygon>,
}

// Shifts the slide's pieces together, from wherever they then are.
pub data Move { slide: Slide, shift: Shift }

pub data Rectangle { left: Coordinate, bottom: Coordinate, right: Coordinate, top: Coordinate }

// The moves that put the finished diagram together again, in order.
pub fn Diagram.assembly(self) -> List<Move> {
  @moves.reversed().map(move => Move { slide: move.slide.reversed(), shift: move.shift.opposite() })
}

// How far each piece ends from where it began.
pub fn Diagram.offsets(self) -> List<Shift> { offsets_by(@moves, @pieces.size) }

// The pieces at their final places.
pub fn Diagram.placed(self) -> List<Polygon> { shifted_all(@pieces, @offsets()) }

// The offsets after the first few moves. Returns none unless there are that many, from 0 up.
pub fn Diagram.offsets_after(self, count: Int) -> List<Shift>? {
  if 0 <= count <= @moves.size { offsets_by(@moves[..count], @pieces.size) } else { none }
}

// The same, for the pieces at their places.
pub fn Diagram.placed_after(self, count: Int) -> List<Polygon>? {
  shifted_all(@pieces, try @offsets_after(count))
}

fn offsets_by(moves: [Move], piece_count: Size) -> List<Shift> {
  var offsets = List.filled(piece_count, no_shift)
  for move in moves {
    for piece in move.slide.pieces {
      offset = offsets[piece]
      offsets[piece] = Shift { x: offset.x + move.shift.x, y: offset.y + move.shift.y }
    }
  }

  offsets
}

fn shifted_all(pieces: [Polygon], offsets: [Shift]) -> List<Polygon> {
  List.filled_by(pieces.size, piece => Polygon {
    outline: shifted(pieces[piece].outline, offsets[piece]),
    holes: pieces[piece].holes.map(hole => shifted(hole, offsets[piece])),
  })
}

fn shifted(ring: [Point], offset: Shift) -> List<Point> {
  ring.map(corner => Point { x: corner.x + offset.x, y: corner.y + offset.y })
}

// Lays out the plan that was made for these pieces.
pub fn build(pieces: [Polygon], take plan: Plan, gap: Gap) -> Diagram fails DiagramTooLarge {
  placements = place(pieces, plan, gap)
  moves = plan.disassembly()
    .map(slide => Move { slide, shift: placements[slide.group].shifts[slide.turn] })
  frame: Rectangle? = if placements.is_empty() { none } else { frame_of(placements[0].room) }
  Diagram { plan, moves, frame, pieces }
}

// A group's room before it leaves, and the shift of each of its parts.
data Placement { room: Room, shifts: List<Shift> }

// Places each of the plan's groups. They're taken from the last, so that a group's parts have their
// rooms before it spaces them out.
fn place(pieces: [Polygon], plan: Plan, gap: Gap) -> List<Placement> fails DiagramTooLarge {
  bounds = pieces.map(piece => Room.around(piece.outline))
  var placements =
    plan.groups.map(group => Placement { room: around_all(bounds, group.pieces), shifts: [] })

  for at, group in reverse plan.groups {
    :separated(separation) = group.outcome else continue
    rooms = separation.parts.map(part => placements[part].room)
    shifts = spacing.shifts(rooms, separation.direction, gap)
    placements[at] = Placement { room: widened(placements[at].room, rooms, shifts), shifts }
  }

  placements
}

// A group's room holds its pieces as they arrive, and each part's room where that ends up.
fn widened(start: Room, rooms: [Room], shifts: [Shift]) -> Room fails DiagramTooLarge {
  var room = start
  for turn, part in rooms { room = room.joined(part.moved(shifts[turn])) }
  room
}

fn around_all(bounds: [Room], group: [Size]) -> Room {
  var room = bounds[group[0]]
  for piece in group { room = room.joined(bounds[piece]) }
  room
}

fn frame_of(room: Room) -> Rectangle fails DiagramTooLarge {
  if min(room.left, room.bottom) < -max_coordinate or max(room.right, room.top) > max_coordinate {
    fail DiagramTooLarge {}
  }

  Rectangle {
    left: Int(room.left),
    bottom: Int(room.bottom),
    right: Int(room.right),
    top: Int(room.top),
  }
}
