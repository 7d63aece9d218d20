// The package's calls, for tests that run both with a base and without.

import ../../slideapart { Diagram, Direction, Plan, Polygon }

pub fn plan_of(pieces: [Polygon], directions: [Direction], base: Size?) -> Plan {
  piece = base else return slideapart.take_apart(pieces, directions)
  slideapart.take_apart_with_base(pieces, directions, piece)
}

pub fn diagram_of(pieces: [Polygon], directions: [Direction], gap: Int, base: Size?) -> Diagram {
  piece = base else return slideapart.explode(pieces, directions, gap)
  slideapart.explode_with_base(pieces, directions, gap, piece)
}
