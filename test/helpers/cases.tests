// A random assembly, with the directions and the base to take it apart by.

import random

import ../../slideapart { Diagram, Direction, Plan, Point, Polygon, max_coordinate }
import ../models/mosaic { Piece, cell_width, max_nudge }
import ./calls { diagram_of, plan_of }
import ./shapes { mapped }

pub data Case { pieces: List<Piece>, directions: List<Direction>, base: Size? }

// The most cells that a case's mosaic has each way.
pub const max_side = 5

// It has up to `most` pieces, and may have none.
pub fn Case.random(edit rng: random.Rng, side: Size, most: Size, has_base: Bool) -> Case {
  require side <= max_side

  pieces = mosaic.pieces(edit rng, side, most)
  directions = List.filled_by(rng.between(1, 5), _ => mosaic.direction(edit rng))
  base: Size? = if has_base and not pieces.is_empty() { rng.below(pieces.size) } else { none }
  Case { pieces, directions, base }
}

pub fn Case.polygons(self) -> List<Polygon> { @pieces.map(piece => piece.polygon) }

pub fn Case.plan(self) -> Plan { plan_of(@polygons(), @directions, @base) }

pub fn Case.diagram(self, gap: Int) -> Diagram { diagram_of(@polygons(), @directions, gap, @base) }

const middle = max_side * cell_width / 2

// The most that a case can be stretched by, and still fit the limit on coordinates.
pub const max_stretch = max_coordinate / (middle + max_nudge)

// The polygons, centered on (0, 0) and then stretched in x and in y.
pub fn Case.stretched(self, wide: Int, high: Int) -> List<Polygon> {
  mapped(@polygons(), p => Point { x: (p.x - middle) * wide, y: (p.y - middle) * high })
}
