// The package's calls, for tests that run both with a base and without, and a short way to write
// their moves.

import ../../slideapart { Diagram, Direction, Move, Plan, Polygon }

pub fn plan_of(pieces: [Polygon], directions: [Direction], base: Size?) -> Plan {
  piece = base else return slideapart.take_apart(pieces, directions)
  slideapart.take_apart_with_base(pieces, directions, piece)
}

pub fn diagram_of(pieces: [Polygon], directions: [Direction], gap: Int, base: Size?) -> Diagram {
  piece = base else return slideapart.explode(pieces, directions, gap)
  slideapart.explode_with_base(pieces, directions, gap, piece)
}

// The pieces of each move, and the x and y that they're shifted by.
pub fn shifts(moves: [Move]) -> List<(List<Size>, Int, Int)> {
  moves.map(move => (move.slide.pieces, move.shift.x, move.shift.y))
}
