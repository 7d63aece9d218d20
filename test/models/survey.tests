// A plain model of which polygons are sound, and which overlap. It shares no code with the package.
//
// Where no sides cross, the corners cut them into stretches, and each region borders on one. So the
// model probes just beside the middle of every stretch, on both sides. It's for small coordinates.

import ../../src/geometry { Point, Polygon }

// A probe is in units of 1 / fineness. With coordinates up to 12, no side comes between a probe and
// its stretch.
const fineness = 2_000

type Probe = (Int, Int)
type Side = (Point, Point)

// Part of a side with no corner on it, and how many sides run along it.
data Stretch { ends: Side, sides: Int }

pub fn is_sound_ring(ring: [Point]) -> Bool {
  found = stretches([ring])
  windings = found.flat_map(stretch => stretch.beside().map(probe => winding(ring, probe)))
  not found.is_empty()
    and not sides_cross([ring])
    and (windings.all(turns => turns is 0 | 1) or windings.all(turns => turns is 0 | -1))
    and found.all(stretch => stretch.is_border_or_slit(Polygon { outline: ring }))
}

// Whether the holes are sound, lie within the outline and apart, and have the piece all around. The
// sides of two rings can cross without any area being shared, but only at a corner.
pub fn has_sound_holes(polygon: Polygon) -> Bool {
  found = stretches(rings(polygon))
  polygon.holes.all(hole => is_sound_ring(hole))
    and not any_cross(found.map(stretch => stretch.ends))
    and found.all(stretch => stretch.is_border_or_slit(polygon))
    and found.all(stretch => stretch.beside().all(probe => {
      polygon.holes.count(hole => encloses(hole, probe)) <= Int(encloses(polygon.outline, probe))
    }))
}

// For two sound polygons. Their sides can cross without an overlap, but only at a corner.
pub fn overlap(a: Polygon, b: Polygon) -> Bool {
  found = stretches(rings(a) + rings(b))
  any_cross(found.map(stretch => stretch.ends))
    or found.any(stretch => stretch.beside().any(probe => covers(a, probe) and covers(b, probe)))
}

// Whether two sides of these rings run along each other.
pub fn doubles_back(among: [List<Point>]) -> Bool {
  stretches(among).any(stretch => stretch.sides > 1)
}

// Whether two sides of these rings cross, partway along both.
pub fn sides_cross(among: [List<Point>]) -> Bool {
  any_cross(among.flat_map(ring => sides_of(ring)))
}

pub fn rings(polygon: Polygon) -> List<List<Point>> { [polygon.outline] + polygon.holes }

// A border is one side, with the piece on one hand. A slit is two, with the piece on both.
fn Stretch.is_border_or_slit(self, polygon: Polygon) -> Bool {
  @sides == @beside().count(probe => covers(polygon, probe))
}

fn covers(polygon: Polygon, probe: Probe) -> Bool {
  encloses(polygon.outline, probe) and not polygon.holes.any(hole => encloses(hole, probe))
}

fn encloses(ring: [Point], probe: Probe) -> Bool { winding(ring, probe) != 0 }

fn winding(ring: [Point], probe: Probe) -> Int {
  var twice = 0
  for at, a in ring {
    b = ring[(at + 1) % ring.size]
    if (a.x * fineness <= probe.0) != (b.x * fineness <= probe.0) {
      twice += turn((a, b), probe.0, probe.1, fineness).sign()
    }
  }

  twice / 2
}

fn Stretch.beside(self) -> [Probe; 2] {
  (a, b) = @ends
  (x, y) = ((a.x + b.x) * fineness / 2, (a.y + b.y) * fineness / 2)
  [(x + a.y - b.y, y + b.x - a.x), (x - a.y + b.y, y - b.x + a.x)]
}

fn stretches(among: [List<Point>]) -> List<Stretch> {
  sides = among.flat_map(ring => sides_of(ring))
  var corners = sides.map(((a, _)) => (a.x, a.y)).sorted(), counts = Map<Side, Int>()
  corners.dedup()
  for (a, b) in sides {
    (first, last) = (min((a.x, a.y), (b.x, b.y)), max((a.x, a.y), (b.x, b.y)))
    stops = corners
      .filter(at => first <= at <= last and turn((a, b), at.0, at.1) == 0)
      .map(((x, y)) => Point { x, y })
    for at in 1..stops.size { counts.increment((stops[at - 1], stops[at])) }
  }

  counts.map((ends, count) => Stretch { ends, sides: count })
}

fn any_cross(sides: [Side]) -> Bool {
  sides.any(a => sides.any(b => straddles(a, b) and straddles(b, a)))
}

fn sides_of(ring: [Point]) -> List<Side> {
  List.filled_by(ring.size, at => (ring[at], ring[(at + 1) % ring.size]))
}

fn straddles(side: Side, line: Side) -> Bool {
  turn(line, side.0.x, side.0.y) * turn(line, side.1.x, side.1.y) < 0
}

fn turn(side: Side, x: Int, y: Int, scale: Int = 1) -> Int {
  (a, b) = side
  (b.x - a.x) * (y - scale * a.y) - (b.y - a.y) * (x - scale * a.x)
}
