// Random layouts with slits, spikes, and holes and pieces that touch. The verdict on each is
// checked as it's made, and then both are passed to `look`.

import random

import ../../slideapart { LayoutError, Point, Polygon }
import ../models/survey
import ./verdicts { checked_refusal }

// Makes one random change after another, and keeps those that leave the layout sound. So the
// layouts grow intricate, and each that's refused is one change away from a sound one.
pub fn wander(
  edit rng: random.Rng,
  take pieces: List<Polygon>,
  side: Int,
  look: fn([Polygon], LayoutError?),
) {
  for _ in 0..60 {
    next = changed(edit rng, pieces, side)
    refusal = checked_refusal(next)
    look(next, refusal)
    if refusal is none { pieces = next }
  }
}

pub fn wander_from_square(seed: Int, look: fn([Polygon], LayoutError?)) {
  var rng = random.new(seed)
  side = rng.between(3, 7)
  wander(edit rng, [Polygon.of([(0, 0), (side, 0), (side, side), (0, side)])], side, look)
}

fn changed(edit rng: random.Rng, take pieces: List<Polygon>, side: Int) -> List<Polygon> {
  piece = rng.below(pieces.size)
  var rings = survey.rings(pieces[piece])
  at = rng.below(rings.size)
  match rng.below(8) {
    0 | 1 => rings.push(triangle(edit rng, side))
    2 => pieces.push(Polygon { outline: triangle(edit rng, side) })
    3 => pieces.push(Polygon { outline: reshaped(edit rng, rings[at], side) })
    else => rings[at] = reshaped(edit rng, rings[at], side)
  }

  pieces[piece] = Polygon { outline: rings[0], holes: rings[1..] }
  rng.shuffle(edit pieces)
  pieces
}

fn reshaped(edit rng: random.Rng, ring: [Point], side: Int) -> List<Point> {
  start = rng.below(ring.size)
  var turned = ring[start..] + ring[..start]
  if rng.chance(0.5) { turned.reverse() }

  (here, other, inner) = (turned[0], point(edit rng, side), triangle(edit rng, side))
  lead: List<Point> = match rng.below(7) {
    0 => [here]
    1 => []
    2 => [other]
    3 => [here, other]
    4 => [here, other, here]                   // A slit or a spike
    5 => [here, inner[0], inner[1], here]      // A loop that touches at a point
    else => [here] + inner + [inner[0], here]  // A loop at the end of a slit or a spike
  }

  lead + turned[1..]
}

// It's small, so that it often fits, and may have no area.
fn triangle(edit rng: random.Rng, side: Int) -> List<Point> {
  Point { x, y } = point(edit rng, side - 1)
  reach = rng.between(1, 2)
  List.filled_by(3, _ => Point { x: x + rng.between(0, reach), y: y + rng.between(0, reach) })
}

fn point(edit rng: random.Rng, side: Int) -> Point {
  Point { x: rng.between(0, side), y: rng.between(0, side) }
}
