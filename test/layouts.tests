// Holds the layout check to the model in survey.tests, on slits, spikes, and holes and pieces that
// touch or cross at a point. Also checks that a needless corner changes no answer.

import random

import ../slideapart { LayoutError, Point, Polygon }
import ./helpers/calls { diagram_of }
import ./models/mosaic
import ./helpers/shapes { mapped, threaded }
import ./models/survey

// Checks that the pieces are refused just when the model finds a fault, and for one that it finds.
fn checked_refusal(pieces: [Polygon]) -> LayoutError? {
  (found, refusal) = (faults(pieces), refusal_of(pieces))
  expect if refusal is some(fault) { found.has(fault) } else { found.is_empty() }
  refusal
}

fn refusal_of(pieces: [Polygon]) -> LayoutError? {
  _ = slideapart.take_apart(pieces, [slideapart.up]) catch fault { return fault }
  none
}

// A bad polygon comes before an overlap.
fn faults(pieces: [Polygon]) -> List<LayoutError> {
  var found = List<LayoutError>()
  for piece, polygon in pieces {
    if not survey.is_sound_ring(polygon.outline) {
      found.push(:bad_outline(piece))
    } else if not polygon.holes.is_empty() and not survey.has_sound_holes(polygon) {
      found.push(:bad_hole(piece))
    }
  }

  if not found.is_empty() { return found }
  for b in 0..pieces.size {
    for a in 0..b {
      if survey.overlap(pieces[a], pieces[b]) { found.push(:overlap(a, b)) }
    }
  }

  found
}

// The rings with this many corners on a grid of 3 by 3 are numbered from 0.
fn numbered_ring(number: Int, corners: Size) -> List<Point> {
  List.filled_by(corners, at => Point { x: number / 9.pow(at) % 3, y: number / 9.pow(at) / 3 % 3 })
}

test "every outline of up to six corners on a small grid is judged as the model judges it" {
  set_time_limit(120s)
  for corners in 0..=6 {
    for number in 0..9.pow(corners) {
      _ = checked_refusal([Polygon { outline: numbered_ring(number, corners) }])
    }
  }
}

test "every triangle, as a second hole or as a neighbor, is judged as the model judges it" {
  set_time_limit(120s)
  square = Polygon.of([(0, 0), (4, 0), (4, 4), (0, 4)])
  host = each(
    square.with_hole([(1, 1), (3, 1), (1, 3)]),
    square.with_hole([(0, 2), (2, 1), (2, 4)]),
    Polygon.of([(0, 0), (4, 0), (4, 4), (0, 4), (0, 0), (2, 2), (2, 3), (3, 2), (2, 2)]),
  )

  grid = List.filled_by(25, at => Point { x: at % 5, y: at / 5 })
  for at, first in grid {
    for second in grid[at..] {
      for third in grid[at..] {
        _ = checked_refusal([Polygon { ..host, holes: host.holes + [[first, second, third]] }])
        _ = checked_refusal([host, Polygon { outline: [first, second, third] }])
      }
    }
  }
}

test "pieces whose sides cross where both are pinched don't overlap, however they're turned" {
  (a, b, c, d) = (each(-1..=1), each(-1..=1), each(-1..=1), each(-1..=1))
  if a * d == b * c { return }

  pieces = mapped(threaded(), p => Point { x: a * p.x + b * p.y, y: c * p.x + d * p.y })
  expect checked_refusal(pieces) is none
}

test "nor do several that cross one side of a piece" {
  (a, b, c, d) = (each(-2..=2), each(-2..=2), each(-2..=2), each(-2..=2))
  if a * d == b * c { return }

  pairs =
    [10, 0, 20].map(shift => mapped(threaded(), p => Point { x: p.x + shift, y: p.y - shift }))
  outline = Polygon.of([(-6, 10), (34, -30), (-6, -30)]).outline
  host = Polygon { outline, holes: pairs.flat_map(pair => pair[1].holes) }
  pieces = [host] + pairs.map(pair => pair[0])
  expect refusal_of(mapped(pieces, p => Point { x: a * p.x + b * p.y, y: c * p.x + d * p.y }))
    is none
}

test "an overlap is still found beyond several such crossings" {
  // With a lean of 1, one of the two sides that cross is upright.
  lean = each(1, 2)
  pairs = [0, 20, 40].flat_map(shift => {
    mapped(threaded(), p => Point { x: p.x + lean * p.y + shift, y: p.y })
  })

  extra = Polygon.of([(42 + 3 * lean, 3), (46 + 3 * lean, 3), (46 + 3 * lean, 4)])
  expect refusal_of(pairs) is none
  expect refusal_of(pairs + [extra]) == :overlap(4, 6)
}

// Makes one random change after another, and keeps those that leave the layout sound. So the
// layouts grow intricate, and each that's refused is one change away from a sound one.
fn wander(
  edit rng: random.Rng,
  take pieces: List<Polygon>,
  side: Int,
  look: fn([Polygon], LayoutError?),
) {
  for _ in 0..60 {
    next = changed(edit rng, pieces, side)
    refusal = checked_refusal(next)
    look(next, refusal)
    if refusal is none { pieces = next }
  }
}

fn wander_from_square(seed: Int, look: fn([Polygon], LayoutError?)) {
  var rng = random.new(seed)
  side = rng.between(3, 7)
  wander(edit rng, [Polygon.of([(0, 0), (side, 0), (side, side), (0, side)])], side, look)
}

fn changed(edit rng: random.Rng, take pieces: List<Polygon>, side: Int) -> List<Polygon> {
  piece = rng.below(pieces.size)
  var rings = survey.rings(pieces[piece])
  at = rng.below(rings.size)
  match rng.below(8) {
    0 | 1 => rings.push(triangle(edit rng, side))
    2 => pieces.push(Polygon { outline: triangle(edit rng, side) })
    3 => pieces.push(Polygon { outline: reshaped(edit rng, rings[at], side) })
    else => rings[at] = reshaped(edit rng, rings[at], side)
  }

  pieces[piece] = Polygon { outline: rings[0], holes: rings[1..] }
  rng.shuffle(edit pieces)
  pieces
}

fn reshaped(edit rng: random.Rng, ring: [Point], side: Int) -> List<Point> {
  start = rng.below(ring.size)
  var turned = ring[start..] + ring[..start]
  if rng.chance(0.5) { turned.reverse() }

  (here, other, inner) = (turned[0], point(edit rng, side), triangle(edit rng, side))
  lead: List<Point> = match rng.below(7) {
    0 => [here]
    1 => []
    2 => [other]
    3 => [here, other]
    4 => [here, other, here]                   // A slit or a spike
    5 => [here, inner[0], inner[1], here]      // A loop that touches at a point
    else => [here] + inner + [inner[0], here]  // A loop at the end of a slit or a spike
  }

  lead + turned[1..]
}

// It's small, so that it often fits, and may have no area.
fn triangle(edit rng: random.Rng, side: Int) -> List<Point> {
  Point { x, y } = point(edit rng, side - 1)
  reach = rng.between(1, 2)
  List.filled_by(3, _ => Point { x: x + rng.between(0, reach), y: y + rng.between(0, reach) })
}

fn point(edit rng: random.Rng, side: Int) -> Point {
  Point { x: rng.between(0, side), y: rng.between(0, side) }
}

test "a layout that's changed at random is judged as the model judges it" (seed: u32) {
  wander_from_square(seed, (_, _) => {})
}

test "so is one that starts as two pieces that cross at a pinch" (seed: u32) {
  var rng = random.new(seed)
  lean = rng.between(1, 2)
  side = 3 + 4 * lean
  var pieces = mapped(threaded(), p => Point { x: p.x + lean * p.y, y: p.y })
  if rng.chance(0.5) {
    pieces = mapped(pieces, p => Point { x: side - p.x, y: p.y })
  }

  if rng.chance(0.5) { pieces = mapped(pieces, p => Point { x: p.x, y: 4 - p.y }) }
  wander(edit rng, pieces, side, (_, _) => {})
}

test "the random layouts often have sides along each other, both allowed and refused" {
  var seen = Map<Text, Int>()
  for seed in 0..60 {
    wander_from_square(seed, (pieces, refusal) => {
      for kind in kinds(pieces, refusal) { seen.increment(kind) }
    })
  }

  expect seen.size == 8 and seen.all((_, times) => times >= 20)
}

fn kinds(pieces: [Polygon], refusal: LayoutError?) -> List<Text> {
  var found = List<Text>()
  match refusal {
    some(:bad_outline(piece)) => if survey.doubles_back([pieces[piece].outline]) {
      found.push("a spike")
    }
    some(:bad_hole(piece)) => if pieces[piece].holes.all(hole => survey.is_sound_ring(hole)) {
      is_along = survey.doubles_back(survey.rings(pieces[piece]))
      found.push(if is_along { "a hole along an edge" } else { "a hole out of place" })
    }
    some(:overlap(_, _)) => found.push("an overlap")
    none => for at, piece in pieces {
      if survey.doubles_back([piece.outline]) { found.push("a slit") }
      if piece.holes.any(hole => hole.any(corner => piece.outline.has(corner))) {
        found.push("a hole that touches its outline")
      }

      if share_a_corner(piece.holes) { found.push("holes that touch") }
      if pieces[..at].any(other => survey.doubles_back([other.outline, piece.outline])) {
        found.push("pieces that touch")
      }
    }
  }

  found
}

fn share_a_corner(rings: [List<Point>]) -> Bool {
  for at, ring in rings {
    if rings[..at].any(other => other.any(corner => ring.has(corner))) { return true }
  }

  false
}

// In a star, holes and pieces meet at the middle of a square of side 12. Each is added at random,
// and kept if it leaves the layout sound. The star then wanders like any other layout.
fn wander_from_star(seed: Int, look: fn([Polygon], LayoutError?)) {
  var rng = random.new(seed)
  var pieces: List<Polygon> = [star_host(edit rng)]
  for _ in 0..20 {
    var next = copy pieces
    ring = star_ring(edit rng)
    match rng.below(4) {
      0 => next.push(Polygon { outline: rng.choice(pieces[0].holes) else ring })
      1 => next.push(Polygon { outline: ring })
      else => next[0].holes.insert(rng.between(0, pieces[0].holes.size), ring)
    }

    refusal = checked_refusal(next)
    look(next, refusal)
    if refusal is none { pieces = next }
  }

  wander(edit rng, pieces, 12, look)
}

// The square is whole at its middle, or has a slit through it, or is pinched there.
fn star_host(edit rng: random.Rng) -> Polygon {
  inlet = match rng.below(4) {
    0 => Polygon.of([])
    1 => Polygon.of([(0, 6), (11, 6), (0, 6)])
    2 => Polygon.of([(0, 0), (11, 11)])
    else => Polygon.of([(0, 8), (6, 6), (11, 7), (11, 6), (0, 6)])
  }

  outline = Polygon.of([(0, 0), (12, 0), (12, 12), (0, 12)]).outline + inlet.outline
  is_mirrored = rng.chance(0.5)
  Polygon { outline: outline.map(p => if is_mirrored { Point { x: p.y, y: p.x } } else { p }) }
}

// The ways out from a star's middle, counterclockwise, for half a turn.
const rays = [(1, 0), (2, 1), (1, 1), (1, 2), (0, 1), (-1, 2), (-1, 1), (-2, 1)]

// A wedge with its tip at the middle, or a bow of two such wedges on a side that runs through it.
fn star_ring(edit rng: random.Rng) -> List<Point> {
  (first, width) = (rng.below(16), if rng.chance(0.8) { 1 } else { 2 })
  var ring: List<Point> = [
    on_ray(edit rng, first),
    on_ray(edit rng, first + width),
    Point { x: 6, y: 6 },
  ]
  if rng.chance(0.8) {
    ring.extend([on_ray(edit rng, first + 7), on_ray(edit rng, first + 8)])
  }

  if rng.chance(0.5) { ring.reverse() }
  start = rng.below(ring.size)
  ring[start..] + ring[..start]
}

fn on_ray(edit rng: random.Rng, ray: Int) -> Point {
  (x, y) = rays[ray % 8]
  reach = rng.between(1, 2) * if ray % 16 < 8 { 1 } else { -1 }
  Point { x: 6 + reach * x, y: 6 + reach * y }
}

test "holes and pieces that meet at a point are judged as the model judges them" (seed: u32) {
  wander_from_star(seed, (_, _) => {})
}

test "the stars often have rings whose sides cross, both allowed and refused" {
  var seen = Map<Text, Int>()
  for seed in 0..30 {
    wander_from_star(seed, (pieces, refusal) => {
      verdict = if refusal is none { "allowed" } else { "refused" }
      for kind in crossings(pieces) { seen.increment("{kind}, {verdict}") }
    })
  }

  expect seen.size == 6 and seen.all((_, times) => times >= 20)
}

fn crossings(pieces: [Polygon]) -> List<Text> {
  var found = List<Text>()
  for piece in pieces {
    if survey.sides_cross(piece.holes) {
      found.push("two holes")
      if pieces.size > 1 { found.push("two holes, among other pieces") }
    }

    if piece.holes.any(hole => survey.sides_cross([piece.outline, hole])) {
      found.push("a hole and its outline")
    }
  }

  found
}

test "if each ring is sound, extra corners along its sides change no answer" (seed: u32) {
  var rng = random.new(seed)
  wander_from_square(seed, (pieces, _) => expect_extra_corners_to_change_nothing(edit rng, pieces))
}

test "nor do they in a star" (seed: u32) {
  var rng = random.new(seed)
  wander_from_star(seed, (pieces, _) => expect_extra_corners_to_change_nothing(edit rng, pieces))
}

fn expect_extra_corners_to_change_nothing(edit rng: random.Rng, small: [Polygon]) {
  if small.any(piece => survey.rings(piece).any(ring => not survey.is_sound_ring(ring))) { return }

  // At twice the size, every side has a whole point partway along it.
  plain = mapped(small, p => Point { x: 2 * p.x, y: 2 * p.y })
  share = if rng.chance(0.5) { 1.0 } else { 0.3 }
  cornered = plain.map(piece => Polygon {
    outline: with_extra_corners(edit rng, piece.outline, share),
    holes: piece.holes.map(hole => with_extra_corners(edit rng, hole, share)),
  })

  is_accepted = refusal_of(plain) is none
  expect is_accepted == (refusal_of(cornered) is none)
  if not is_accepted { return }

  directions = List.filled_by(3, _ => mosaic.direction(edit rng))
  base: Size? = if rng.chance(0.5) { rng.below(plain.size) } else { none }
  (ours, theirs) =
    (diagram_of(plain, directions, 1, base), diagram_of(cornered, directions, 1, base))
  expect ours.plan.groups == theirs.plan.groups
  expect ours.moves == theirs.moves and ours.frame == theirs.frame
}

// Makes corners of about this share of the whole points that are partway along the ring's sides.
fn with_extra_corners(edit rng: random.Rng, ring: [Point], share: F64) -> List<Point> {
  var corners = List<Point>()
  for at, from in ring {
    to = ring[(at + 1) % ring.size]
    (x, y) = (to.x - from.x, to.y - from.y)
    steps = x.gcd(y)
    corners.push(from)
    for step in 1..steps {
      if rng.chance(share) {
        corners.push(Point { x: from.x + x * step / steps, y: from.y + y * step / steps })
      }
    }
  }

  corners
}
