// Random layouts whose rings all meet at one point. The verdict on each is checked as it's made,
// and then both are passed to `look`.

import random

import ../../slideapart { LayoutError, Point, Polygon }
import ./verdicts { checked_refusal }
import ./wander { wander }

// In a star, holes and pieces meet at the middle of a square of side 12. Each is added at random,
// and kept if it leaves the layout sound. The star then wanders like any other layout.
pub fn wander_from_star(seed: Int, look: fn([Polygon], LayoutError?)) {
  var rng = random.new(seed)
  var pieces: List<Polygon> = [star_host(edit rng)]
  for _ in 0..20 {
    var next = copy pieces
    ring = star_ring(edit rng)
    match rng.below(4) {
      0 => next.push(Polygon { outline: rng.choice(pieces[0].holes) else ring })
      1 => next.push(Polygon { outline: ring })
      else => next[0].holes.insert(rng.between(0, pieces[0].holes.size), ring)
    }

    refusal = checked_refusal(next)
    look(next, refusal)
    if refusal is none { pieces = next }
  }

  wander(edit rng, pieces, 12, look)
}

// The square is whole at its middle, or has a slit through it, or is pinched there.
fn star_host(edit rng: random.Rng) -> Polygon {
  inlet = match rng.below(4) {
    0 => Polygon.of([])
    1 => Polygon.of([(0, 6), (11, 6), (0, 6)])
    2 => Polygon.of([(0, 0), (11, 11)])
    else => Polygon.of([(0, 8), (6, 6), (11, 7), (11, 6), (0, 6)])
  }

  outline = Polygon.of([(0, 0), (12, 0), (12, 12), (0, 12)]).outline + inlet.outline
  is_mirrored = rng.chance(0.5)
  Polygon { outline: outline.map(p => if is_mirrored { Point { x: p.y, y: p.x } } else { p }) }
}

// The ways out from a star's middle, counterclockwise, for half a turn.
const rays = [(1, 0), (2, 1), (1, 1), (1, 2), (0, 1), (-1, 2), (-1, 1), (-2, 1)]

// A wedge with its tip at the middle, or a bow of two such wedges on a side that runs through it.
fn star_ring(edit rng: random.Rng) -> List<Point> {
  (first, width) = (rng.below(16), if rng.chance(0.8) { 1 } else { 2 })
  var ring: List<Point> = [
    on_ray(edit rng, first),
    on_ray(edit rng, first + width),
    Point { x: 6, y: 6 },
  ]
  if rng.chance(0.8) {
    ring.extend([on_ray(edit rng, first + 7), on_ray(edit rng, first + 8)])
  }

  if rng.chance(0.5) { ring.reverse() }
  start = rng.below(ring.size)
  ring[start..] + ring[..start]
}

fn on_ray(edit rng: random.Rng, ray: Int) -> Point {
  (x, y) = rays[ray % 8]
  reach = rng.between(1, 2) * if ray % 16 < 8 { 1 } else { -1 }
  Point { x: 6 + reach * x, y: 6 + reach * y }
}
