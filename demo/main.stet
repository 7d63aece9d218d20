// Takes a small cabinet apart, puts it together again, says what stays locked, and draws its
// exploded diagram.
//
//     C . . . . . . C     C  the case, which is open at the top
//     C D D D D D D C     D  a drawer, which is open to the right
//     C D D K K K K C     K  a key
//     C D D D D D D C     R  a ring, which is closed all around
//     C R R R R R R C     P  a pin
//     C R R P P R R C
//     C R R R R R R C
//     C C C C C C C C

import slideapart { Diagram, Direction, Plan, Point, Polygon, right, up }

const names: List<Text> = ["case", "drawer", "key", "ring", "pin"]

fn cabinet() -> List<Polygon> {
  [
    Polygon.of([(0, 0), (8, 0), (8, 8), (7, 8), (7, 1), (1, 1), (1, 8), (0, 8)]),
    Polygon.of([(1, 4), (7, 4), (7, 5), (3, 5), (3, 6), (7, 6), (7, 7), (1, 7)]),
    Polygon.of([(3, 5), (7, 5), (7, 6), (3, 6)]),
    Polygon.of([(1, 1), (7, 1), (7, 4), (1, 4)]).with_hole([(3, 2), (5, 2), (5, 3), (3, 3)]),
    Polygon.of([(3, 2), (5, 2), (5, 3), (3, 3)]),
  ]
}

fn named(pieces: [Size]) -> Text { pieces.map(piece => names[piece]).join(" + ") }

fn heading(direction: Direction) -> Text {
  match (direction.x, direction.y) {
    (0, 1) => "up"
    (0, -1) => "down"
    (-1, 0) => "left"
    (1, 0) => "right"
    (x, y) => "along ({x}, {y})"
  }
}

fn print_locks(plan: Plan) {
  for group in plan.locked_groups() {
    Console.print("Locked: {named(group.pieces)}")
    if group.outcome is :locked(strikes) {
      for strike in strikes {
        (piece, obstacle) = (names[strike.piece], names[strike.obstacle])
        Console.print("  going {heading(strike.direction)}, {piece} strikes {obstacle}")
      }
    }
  }
}

// Whether the unit square at (x, y) is inside a piece whose sides are all upright or level. It is
// if an odd number of them pass below it.
fn covers(piece: Polygon, x: Int, y: Int) -> Bool {
  ([piece.outline] + piece.holes).sum(ring => sides_below(ring, x, y)) % 2 == 1
}

fn sides_below(ring: [Point], x: Int, y: Int) -> Int {
  var count = 0
  for at, corner in ring {
    next = ring[(at + 1) % ring.size]
    if (corner.x <= x) != (next.x <= x) and corner.y <= y { count += 1 }
  }

  count
}

fn print_diagram(diagram: Diagram) {
  Console.print("To explode it:")
  for move in diagram.moves {
    Console.print("  shift {named(move.slide.pieces)} by ({move.shift.x}, {move.shift.y})")
  }

  frame = diagram.frame else return
  Console.print("Exploded, from ({frame.left}, {frame.bottom}) to ({frame.right}, {frame.top}):")
  placed = diagram.placed()
  for y in reverse frame.bottom..frame.top {
    var row = " "
    for x in frame.left..frame.right {
      piece = placed.find_where(polygon => covers(polygon, x, y))
      row.add(if piece is some(at) { " {names[at].first_bytes(1).upper_ascii()}" } else { " ." })
    }

    Console.print(row)
  }
}

fn main() {
  diagram = slideapart.explode(cabinet(), [up, right], gap: 1)
  plan = diagram.plan

  Console.print("To take it apart:")
  for slide in plan.disassembly() {
    (moving, standing) = (named(slide.pieces), named(plan.standing(slide)))
    Console.print("  slide {moving} {heading(slide.direction)}, away from {standing}")
  }

  Console.print("To put it together:")
  for slide in plan.assembly() {
    (moving, standing) = (named(slide.pieces), named(plan.standing(slide)))
    Console.print("  slide {moving} {heading(slide.direction)}, to join {standing}")
  }

  print_locks(plan)
  print_diagram(diagram)
}
