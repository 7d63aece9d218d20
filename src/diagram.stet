// The exploded diagram of a plan.

part proofs/diagram, proofs/leaves, proofs/collisions

must only panic explicitly

import ./clearance { Area, Fraction, Vector, Way, are_clear, is_clear_after, stays_clear, zero }
import ./geometry { Coordinate, Direction, Point, Polygon, max_coordinate }
import ./insides { Spot, is_inside }
import ./plan as tree { Plan, Slide, holds, parts_at, turn_of }
import ./room { DiagramTooLarge, Room, Shift, area_of, corners_of, holds_piece, no_shift }
import ./spacing { Gap }

// There's a move for each slide of the plan's disassembly, in the same order. The frame is the
// smallest that holds every piece at every stage, and is none if there are no pieces.
pub type Diagram {
  pub readonly plan: Plan,
  pub readonly moves: List<Move>,
  pub readonly frame: Rectangle?,
  pieces: List<Polygon>,
}
  claim is_playable(@moves, @pieces)
  claim is_framed(@frame, @moves, @pieces)

// Shifts the slide's pieces together, from wherever they then are.
pub data Move { slide: Slide, shift: Shift }

pub data Rectangle { left: Coordinate, bottom: Coordinate, right: Coordinate, top: Coordinate }

// The moves that put the finished diagram together again, in order.
pub fn Diagram.assembly(self) -> List<Move> {
  claim result.size == @moves.size
  claim every at, move in result {
    undone = @moves[@moves.size - 1 - at]
    move.slide == undone.slide.reversed()
      and move.shift.vector().plus(undone.shift.vector()) == zero()
  }

  @moves.reversed().map(move => Move { slide: move.slide.reversed(), shift: move.shift.opposite() })
}

// How far each piece ends from where it began.
pub fn Diagram.offsets(self) -> List<Shift> {
  claim are_offsets(result, self, @moves.size)

  @play(@moves.size)
}

// The pieces at their final places.
pub fn Diagram.placed(self) -> List<Polygon> {
  claim are_placed(result, self, @moves.size)

  @stage(@moves.size)
}

// The offsets after the first few moves. Returns none unless there are that many, from 0 up.
pub fn Diagram.offsets_after(self, count: Int) -> List<Shift>? {
  claim (result is not none) == (0 <= count <= @moves.size)
  claim if result is some(offsets) { are_offsets(offsets, self, count) }

  if 0 <= count <= @moves.size { @play(count) } else { none }
}

// The same, for the pieces at their places.
pub fn Diagram.placed_after(self, count: Int) -> List<Polygon>? {
  claim (result is not none) == (0 <= count <= @moves.size)
  claim if result is some(placed) { are_placed(placed, self, count) }

  if 0 <= count <= @moves.size { @stage(count) } else { none }
}

fn Diagram.play(self, count: Size) -> List<Shift> {
  proved require count <= @moves.size
  claim are_offsets(result, self, count)

  var offsets = List.filled(@pieces.size, no_shift)
  for done in 0..count {
    invariant are_offsets(offsets, self, done)

    move = @moves[done]
    for at, piece in move.slide.pieces {
      invariant offsets.size == @pieces.size
      invariant every other in 0..@pieces.size {
        offsets[other].vector()
          == offset_of(other, @moves, done + Int(move.slide.pieces[..at].has(other)))
      }

      proof an_offset_fits(self, piece, done + 1)
      proof is_first_time(move.slide.pieces, at)
      offset = offsets[piece]
      prove offset.vector().plus(move.shift.vector()) == offset_of(piece, @moves, done + 1)
      offsets[piece] = Shift { x: offset.x + move.shift.x, y: offset.y + move.shift.y }
    }
  }

  offsets
}

fn Diagram.stage(self, count: Size) -> List<Polygon> {
  proved require count <= @moves.size
  claim are_placed(result, self, count)

  offsets = @play(count)
  prove every at, piece in @pieces { can_shift(corners_of(piece), offsets[at]) }
  List.filled_by(@pieces.size, at => shifted(@pieces[at], offsets[at]))
}

fn shifted(piece: Polygon, offset: Shift) -> Polygon {
  proved require can_shift(corners_of(piece), offset)
  claim is_shifted(result, piece, offset.vector())

  Polygon {
    outline: shifted_ring(piece.outline, offset),
    holes: piece.holes.map(hole => shifted_ring(hole, offset)),
  }
}

fn shifted_ring(ring: [Point], offset: Shift) -> List<Point> {
  proved require can_shift(ring, offset)
  claim is_shifted_ring(result, ring, offset.vector())

  ring.map(corner => Point { x: corner.x + offset.x, y: corner.y + offset.y })
}

// Lays out the plan that was made for these pieces.
pub fn build(pieces: [Polygon], take plan: Plan, gap: Gap) -> Diagram fails DiagramTooLarge {
  proved require plan.is_tree_of(pieces.size)
  proved require insides.are_apart(pieces), tree.parts_miss(plan, pieces)
  claim if succeeds {
    result.plan.groups == (old plan).groups and pieces_of(result) == pieces
  }

  claim if succeeds { has_each_slide(result.moves, result.plan) }
  claim if succeeds { never_collide(pieces, result.moves) }
  claim if succeeds { leaves_end_clear(result.plan, pieces, result.moves, gap) }

  bounds = pieces.map(piece => Room.around(piece))
  placements = place(bounds, plan, gap)
  slides = plan.disassembly()
  moves = slides.map(slide => Move { slide, shift: placements[slide.group].shifts[slide.turn] })
  frame: Rectangle? = if placements.is_empty() { none } else { frame_of(placements[0].room) }

  spec worksheet = Worksheet { pieces, plan, bounds, placements, moves, gap }
  proof worksheet.fits(frame)
  proof worksheet.spreads_leaves()
  proof worksheet.has_no_collisions()
  Diagram { plan, moves, frame, pieces }
}

// A group's room before it leaves, and the shift of each of its parts.
data Placement { room: Room, shifts: List<Shift> }

// Places each of the plan's groups. They're taken from the last, so that a group's parts have their
// rooms before it spaces them out.
fn place(bounds: [Room], plan: Plan, gap: Gap) -> List<Placement> fails DiagramTooLarge {
  proved require plan.is_tree_of(bounds.size)
  claim if succeeds { result.size == plan.groups.size }
  claim if succeeds {
    every at, group in plan.groups { holds_all(result[at].room, bounds, group.pieces) }
  }

  claim if succeeds {
    every at in 0..result.size { is_opened(at, result, plan, gap) }
  }

  var placements =
    plan.groups.map(group => Placement { room: around_all(bounds, group.pieces), shifts: [] })

  for at, group in reverse plan.groups {
    // Each group's room holds its pieces as they arrive.
    invariant every other, members in plan.groups {
      holds_all(placements[other].room, bounds, members.pieces)
    }

    // The later groups are done.
    invariant every done in at..placements.size { is_opened(done, placements, plan, gap) }

    :separated(separation) = group.outcome else continue
    spec before = placements
    prove every part in separation.parts { at < part < placements.size }
    rooms = separation.parts.map(part => placements[part].room)
    shifts = spacing.shifts(rooms, separation.direction, gap)
    placements[at] = Placement { room: widened(placements[at].room, rooms, shifts), shifts }
    proof later_groups_stay_opened(at, before, placements, plan, gap)
    prove rooms_of(separation.parts, placements) == rooms
  }

  placements
}

// A group's room holds its pieces as they arrive, and each part's room where that ends up.
fn widened(start: Room, rooms: [Room], shifts: [Shift]) -> Room fails DiagramTooLarge {
  proved require shifts.size == rooms.size
  claim if succeeds { result.area().holds(start.area()) }
  claim if succeeds {
    every turn, part in rooms { result.area().holds(part.area().plus(shifts[turn].vector())) }
  }

  var room = start
  for turn, part in rooms { room = room.joined(part.moved(shifts[turn])) }
  room
}

fn around_all(bounds: [Room], group: [Size]) -> Room {
  proved require not group.is_empty(), every piece in group { piece < bounds.size }
  claim holds_all(result, bounds, group)

  var room = bounds[group[0]]
  for piece in group { room = room.joined(bounds[piece]) }
  room
}

fn frame_of(room: Room) -> Rectangle fails DiagramTooLarge {
  if min(room.left, room.bottom) < -max_coordinate or max(room.right, room.top) > max_coordinate {
    fail DiagramTooLarge {}
  }

  Rectangle {
    left: Int(room.left),
    bottom: Int(room.bottom),
    right: Int(room.right),
    top: Int(room.top),
  }
}

// The claims are written in these terms.

// The pieces that the diagram was made for, where they began.
pub spec fn pieces_of(diagram: Diagram) -> [Polygon] { diagram.pieces }

// How far the first few moves take a piece.
pub spec fn offset_of(piece: Size, moves: [Move], count: Int) -> Vector {
  if not (0 < count <= moves.size) { return zero() }
  offset_of(piece, moves, count - 1).plus(shift_of(piece, moves[count - 1]))
}

pub spec fn shift_of(piece: Size, move: Move) -> Vector {
  if move.slide.pieces.has(piece) { move.shift.vector() } else { zero() }
}

// Whether there's one move for each of the plan's slides, in the order of the disassembly.
pub spec fn has_each_slide(moves: [Move], plan: Plan) -> Bool {
  (every move in moves { plan.has_slide(move.slide) })
    and (every slide: Slide {
      if plan.has_slide(slide) {
        any move in moves { move.slide == slide }
      }
    })
    and every j in 0..moves.size {
      every i in 0..j {
        (moves[i].slide.group, moves[i].slide.turn) < (moves[j].slide.group, moves[j].slide.turn)
      }
    }
}

// Whether each corner is in the frame at each stage.
pub spec fn is_framed(frame: Rectangle?, moves: [Move], pieces: [Polygon]) -> Bool {
  some(Rectangle { left, bottom, right, top }) = frame else return pieces.is_empty()
  not pieces.is_empty() and every count in 0..=moves.size {
    every piece in 0..pieces.size {
      every corner in corners_of(pieces[piece]) {
        Area { left, bottom, right, top }.holds(
          area_of(corner).plus(offset_of(piece, moves, count))
        )
      }
    }
  }
}

// Whether no point is ever inside two pieces, at any time during any move.
pub spec fn never_collide(pieces: [Polygon], moves: [Move]) -> Bool {
  every at in 0..moves.size {
    every b in 0..pieces.size {
      every a in 0..b {
        every meeting: Meeting { not collide(a, b, pieces, moves, at, meeting) }
      }
    }
  }
}

// A point of each of two pieces, where it began, and how far a move has got, out of their scale.
// Any two points and any fraction of a move can be written with one scale.
spec data Meeting { ours: Spot, theirs: Spot, progress: Int }

spec fn collide(
  a: Size,
  b: Size,
  pieces: [Polygon],
  moves: [Move],
  at: Int,
  meeting: Meeting,
) -> Bool {
  require a < pieces.size, b < pieces.size, 0 <= at < moves.size

  Meeting { ours, theirs, progress } = meeting
  ours.scale == theirs.scale
    and 0 <= progress <= ours.scale
    and is_inside(pieces[a], ours)
    and is_inside(pieces[b], theirs)
    and carried(ours, a, moves, at, progress) == carried(theirs, b, moves, at, progress)
}

// Where a point of a piece is, partway through the move at `at`.
spec fn carried(spot: Spot, piece: Size, moves: [Move], at: Int, progress: Int) -> Spot {
  require 0 <= at < moves.size

  way = offset_of(piece, moves, at)
    .times(spot.scale)
    .plus(shift_of(piece, moves[at]).times(progress))
  Spot { x: spot.x + way.x, y: spot.y + way.y, scale: spot.scale }
}

// Whether the upright rectangles around any two leaves end clear of each other. They do just when
// all the corners of one are clear of all those of the other, in the same way.
pub spec fn leaves_end_clear(plan: Plan, pieces: [Polygon], moves: [Move], gap: Int) -> Bool {
  every second in 0..plan.groups.size {
    every first in 0..second {
      (ours, theirs) = (plan.groups[first], plan.groups[second])
      if ours.outcome is not :separated(_) and theirs.outcome is not :separated(_) {
        any way: Way {
          end_divided(way, ours.pieces, theirs.pieces, pieces, moves, gap)
        }
      }
    }
  }
}

spec fn end_divided(
  way: Way,
  first: [Size],
  second: [Size],
  pieces: [Polygon],
  moves: [Move],
  gap: Int,
) -> Bool {
  opaque

  every a in first {
    every b in second {
      a < pieces.size and b < pieces.size and every ours in corners_of(pieces[a]) {
        every theirs in corners_of(pieces[b]) {
          way.divides(
            area_of(ours).plus(offset_of(a, moves, moves.size)),
            area_of(theirs).plus(offset_of(b, moves, moves.size)),
            gap,
          )
        }
      }
    }
  }
}

spec fn is_playable(moves: [Move], pieces: [Polygon]) -> Bool {
  (every piece in pieces { not corners_of(piece).is_empty() }) and every move in moves {
    every piece in move.slide.pieces {
      piece < pieces.size and move.slide.pieces.count_of(piece) == 1
    }
  }
}

pub spec fn are_offsets(offsets: [Shift], diagram: Diagram, count: Int) -> Bool {
  offsets.size == diagram.pieces.size and every piece in 0..diagram.pieces.size {
    offsets[piece].vector() == offset_of(piece, diagram.moves, count)
  }
}

pub spec fn are_placed(placed: [Polygon], diagram: Diagram, count: Int) -> Bool {
  placed.size == diagram.pieces.size and every piece in 0..diagram.pieces.size {
    is_shifted(placed[piece], diagram.pieces[piece], offset_of(piece, diagram.moves, count))
  }
}

spec fn is_shifted(placed: Polygon, piece: Polygon, offset: Vector) -> Bool {
  is_shifted_ring(placed.outline, piece.outline, offset)
    and placed.holes.size == piece.holes.size
    and every at, hole in piece.holes { is_shifted_ring(placed.holes[at], hole, offset) }
}

spec fn is_shifted_ring(placed: [Point], ring: [Point], offset: Vector) -> Bool {
  placed.size == ring.size
    and every at, corner in ring { area_of(placed[at]) == area_of(corner).plus(offset) }
}
