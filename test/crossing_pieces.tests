// Pieces that meet at just a point, where their sides cross.

import ../slideapart { Point, Polygon }
import ./helpers/shapes { mapped, threaded }
import ./helpers/verdicts { checked_refusal, refusal_of }

test "pieces whose sides cross where both are pinched don't overlap, however they're turned" {
  (a, b, c, d) = (each(-1..=1), each(-1..=1), each(-1..=1), each(-1..=1))
  if a * d == b * c { return }

  pieces = mapped(threaded(), p => Point { x: a * p.x + b * p.y, y: c * p.x + d * p.y })
  expect checked_refusal(pieces) is none
}

test "several pinched pieces may cross one side of another, however they're turned" {
  (a, b, c, d) = (each(-2..=2), each(-2..=2), each(-2..=2), each(-2..=2))
  if a * d == b * c { return }

  pairs =
    [10, 0, 20].map(shift => mapped(threaded(), p => Point { x: p.x + shift, y: p.y - shift }))
  outline = Polygon.of([(-6, 10), (34, -30), (-6, -30)]).outline
  host = Polygon { outline, holes: pairs.flat_map(pair => pair[1].holes) }
  pieces = [host] + pairs.map(pair => pair[0])
  expect refusal_of(mapped(pieces, p => Point { x: a * p.x + b * p.y, y: c * p.x + d * p.y }))
    is none
}

test "an overlap is still found beyond several pairs of pieces that cross at a pinch" {
  // With a lean of 1, one of the two sides that cross is upright.
  lean = each(1, 2)
  pairs = [0, 20, 40].flat_map(shift => {
    mapped(threaded(), p => Point { x: p.x + lean * p.y + shift, y: p.y })
  })

  extra = Polygon.of([(42 + 3 * lean, 3), (46 + 3 * lean, 3), (46 + 3 * lean, 4)])
  expect refusal_of(pairs) is none
  expect refusal_of(pairs + [extra]) == :overlap(4, 6)
}
