// Holds the package's verdicts on rings that all meet at one point to the survey model, and checks
// that their sides often cross there.

import ../slideapart { Polygon }
import ./helpers/stars { wander_from_star }
import ./models/survey

test "holes and pieces that meet at a point are judged as the model judges them" (seed: u32) {
  wander_from_star(seed, (_, _) => {})
}

test "the random rings that meet at one point often cross there, both allowed and refused" {
  var seen = Map<Text, Int>()
  for seed in 0..30 {
    wander_from_star(seed, (pieces, refusal) => {
      verdict = if refusal is none { "allowed" } else { "refused" }
      for kind in crossings(pieces) { seen.increment("{kind}, {verdict}") }
    })
  }

  expect seen.size == 6 and seen.all((_, times) => times >= 20)
}

fn crossings(pieces: [Polygon]) -> List<Text> {
  var found = List<Text>()
  for piece in pieces {
    if survey.sides_cross(piece.holes) {
      found.push("two holes")
      if pieces.size > 1 { found.push("two holes, among other pieces") }
    }

    if piece.holes.any(hole => survey.sides_cross([piece.outline, hole])) {
      found.push("a hole and its outline")
    }
  }

  found
}
