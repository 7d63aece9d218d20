// A plain model of a diagram's distances, which shares no code with the package's. It finds a room
// by playing the part's moves, compares every two parts, and has no limit on coordinates.

import big { Integer }

import ../../slideapart { Direction, Plan, Polygon }

pub data Bounds { left: i128, bottom: i128, right: i128, top: i128 }

pub data Move { group: Size, turn: Size, pieces: List<Size>, x: i128, y: i128 }

pub data Drawing { moves: List<Move>, frame: Bounds }

// Draws the group at this position in the plan as if there were nothing else, so its frame is its
// room.
pub fn draw(pieces: [Polygon], plan: Plan, gap: Int, group: Size = 0) -> Drawing {
  var moves = List<Move>()
  if plan.groups[group].outcome is :separated(separation) {
    (parts, step) = (separation.parts, lowest_terms(separation.direction))
    var later = List<Bounds>()
    for turn, part in reverse parts {
      inner = draw(pieces, plan, gap, part)
      steps =
        later.map(other => fewest_steps(ways_to_clear(inner.frame, other, step, gap))).max() else 0
      (x, y) = (steps * step.x, steps * step.y)
      if not later.is_empty() {
        moves.push(Move { group, turn, pieces: plan.groups[part].pieces, x, y })
      }

      later.push(inner.frame.moved(x, y))
      moves.append(inner.moves)
    }
  }

  moves.sort_by(move => (move.group, move.turn))
  var places = pieces.map(piece => bounds_of([piece]))
  var seen = plan.groups[group].pieces.map(piece => places[piece])
  for move in moves {
    for piece in move.pieces {
      places[piece] = places[piece].moved(move.x, move.y)
      seen.push(places[piece])
    }
  }

  Drawing { moves, frame: around(seen) }
}

pub fn bounds_of(pieces: [Polygon]) -> Bounds {
  corners = pieces.flat_map(piece => piece.outline + piece.holes.flat_map(hole => hole))
  around(corners.map(p => Bounds { left: p.x, bottom: p.y, right: p.x, top: p.y }))
}

fn around(all: [Bounds]) -> Bounds {
  Bounds {
    left: all.map(bounds => bounds.left).sorted()[0],
    bottom: all.map(bounds => bounds.bottom).sorted()[0],
    right: all.map(bounds => bounds.right).sorted()[all.size - 1],
    top: all.map(bounds => bounds.top).sorted()[all.size - 1],
  }
}

fn Bounds.moved(self, x: i128, y: i128) -> Bounds {
  Bounds { left: @left + x, bottom: @bottom + y, right: @right + x, top: @top + y }
}

fn lowest_terms(direction: Direction) -> Direction {
  var a = direction.x.abs(), b = direction.y.abs()
  while b != 0 { (a, b) = (b, a % b) }
  Direction { x: direction.x / a, y: direction.y / a }
}

// One of the four ways for two rooms to be clear. It holds while `spare + distance * rate >= 0`.
data Way { spare: i128, rate: i128 }

fn ways_to_clear(room: Bounds, other: Bounds, step: Direction, gap: Int) -> List<Way> {
  [
    Way { spare: other.left - room.right - gap, rate: -step.x },
    Way { spare: room.left - other.right - gap, rate: step.x },
    Way { spare: other.bottom - room.top - gap, rate: -step.y },
    Way { spare: room.bottom - other.top - gap, rate: step.y },
  ]
}

// A distance in steps.
data Fraction { top: i128, bottom: i128 }

// Nothing changes between the distances at which a way opens or closes. So the answer is 0 or one
// of those, rounded up, and it's enough to look just after it and just after each of the others.
fn fewest_steps(ways: [Way]) -> i128 {
  changes = ways
    .filter(way => way.rate != 0)
    .map(way => Fraction { top: -way.spare * way.rate.sign(), bottom: way.rate.abs() })
  choices = [i128(0)] + changes.map(change => max(-(-change.top).floor_div(change.bottom), 0))
  for steps in choices.sorted() {
    ahead = changes.filter(change => change.top.floor_div(change.bottom) >= steps)
    probes = ahead + [Fraction { top: steps, bottom: 1 }]
    if probes.all(probe => ways.any(way => way.holds_just_after(probe))) { return steps }
  }

  panic("a room is clear once it has gone far enough")
}

fn Way.holds_just_after(self, distance: Fraction) -> Bool {
  sign = product(@spare, distance.bottom).add(product(@rate, distance.top)).sign()
  sign > 0 or (sign == 0 and @rate >= 0)
}

fn product(a: i128, b: i128) -> Integer { Integer.from_i128(a).mul(Integer.from_i128(b)) }
