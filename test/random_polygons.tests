// Holds the package's verdicts on randomly changed polygons to the survey model, and checks that
// the changes reach the hard cases.

import random

import ../slideapart { LayoutError, Point, Polygon }
import ./helpers/shapes { mapped, threaded }
import ./helpers/wander { wander, wander_from_square }
import ./models/survey

test "a layout that's changed at random is judged as the model judges it" (seed: u32) {
  wander_from_square(seed, (_, _) => {})
}

test "two pieces that cross at a pinch, changed at random, get the model's verdict" (seed: u32) {
  var rng = random.new(seed)
  lean = rng.between(1, 2)
  side = 3 + 4 * lean
  var pieces = mapped(threaded(), p => Point { x: p.x + lean * p.y, y: p.y })
  if rng.chance(0.5) {
    pieces = mapped(pieces, p => Point { x: side - p.x, y: p.y })
  }

  if rng.chance(0.5) { pieces = mapped(pieces, p => Point { x: p.x, y: 4 - p.y }) }
  wander(edit rng, pieces, side, (_, _) => {})
}

test "the random layouts often have sides along each other, both allowed and refused" {
  var seen = Map<Text, Int>()
  for seed in 0..60 {
    wander_from_square(seed, (pieces, refusal) => {
      for kind in kinds(pieces, refusal) { seen.increment(kind) }
    })
  }

  expect seen.size == 8 and seen.all((_, times) => times >= 20)
}

fn kinds(pieces: [Polygon], refusal: LayoutError?) -> List<Text> {
  var found = List<Text>()
  match refusal {
    some(:bad_outline(piece)) => if survey.doubles_back([pieces[piece].outline]) {
      found.push("a spike")
    }
    some(:bad_hole(piece)) => if pieces[piece].holes.all(hole => survey.is_sound_ring(hole)) {
      is_along = survey.doubles_back(survey.rings(pieces[piece]))
      found.push(if is_along { "a hole along an edge" } else { "a hole out of place" })
    }
    some(:overlap(_, _)) => found.push("an overlap")
    none => for at, piece in pieces {
      if survey.doubles_back([piece.outline]) { found.push("a slit") }
      if piece.holes.any(hole => hole.any(corner => piece.outline.has(corner))) {
        found.push("a hole that touches its outline")
      }

      if share_a_corner(piece.holes) { found.push("holes that touch") }
      if pieces[..at].any(other => survey.doubles_back([other.outline, piece.outline])) {
        found.push("pieces that touch")
      }
    }
  }

  found
}

fn share_a_corner(rings: [List<Point>]) -> Bool {
  for at, ring in rings {
    if rings[..at].any(other => other.any(corner => ring.has(corner))) { return true }
  }

  false
}
