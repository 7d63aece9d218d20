// Checks that a needless corner changes no answer.

import random

import ../slideapart { Point, Polygon }
import ./helpers/calls { diagram_of }
import ./helpers/shapes { mapped }
import ./helpers/stars { wander_from_star }
import ./helpers/verdicts { refusal_of }
import ./helpers/wander { wander_from_square }
import ./models/mosaic
import ./models/survey

test "extra corners along the sides of sound rings change no answer for a random layout" (
  seed: u32,
) {
  var rng = random.new(seed)
  wander_from_square(seed, (pieces, _) => expect_extra_corners_to_change_nothing(edit rng, pieces))
}

test "extra corners change no answer where sound rings all meet at one point" (seed: u32) {
  var rng = random.new(seed)
  wander_from_star(seed, (pieces, _) => expect_extra_corners_to_change_nothing(edit rng, pieces))
}

fn expect_extra_corners_to_change_nothing(edit rng: random.Rng, small: [Polygon]) {
  if small.any(piece => survey.rings(piece).any(ring => not survey.is_sound_ring(ring))) { return }

  // At twice the size, every side has a whole point partway along it.
  plain = mapped(small, p => Point { x: 2 * p.x, y: 2 * p.y })
  share = if rng.chance(0.5) { 1.0 } else { 0.3 }
  cornered = plain.map(piece => Polygon {
    outline: with_extra_corners(edit rng, piece.outline, share),
    holes: piece.holes.map(hole => with_extra_corners(edit rng, hole, share)),
  })

  is_accepted = refusal_of(plain) is none
  expect is_accepted == (refusal_of(cornered) is none)
  if not is_accepted { return }

  directions = List.filled_by(3, _ => mosaic.direction(edit rng))
  base: Size? = if rng.chance(0.5) { rng.below(plain.size) } else { none }
  (ours, theirs) =
    (diagram_of(plain, directions, 1, base), diagram_of(cornered, directions, 1, base))
  expect ours.plan.groups == theirs.plan.groups
  expect ours.moves == theirs.moves and ours.frame == theirs.frame
}

// Makes corners of about this share of the whole points that are partway along the ring's sides.
fn with_extra_corners(edit rng: random.Rng, ring: [Point], share: F64) -> List<Point> {
  var corners = List<Point>()
  for at, from in ring {
    to = ring[(at + 1) % ring.size]
    (x, y) = (to.x - from.x, to.y - from.y)
    steps = x.gcd(y)
    corners.push(from)
    for step in 1..steps {
      if rng.chance(share) {
        corners.push(Point { x: from.x + x * step / steps, y: from.y + y * step / steps })
      }
    }
  }

  corners
}
