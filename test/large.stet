// Takes apart and explodes assemblies that are large in different ways, and prints how long each
// took.

import slideapart { Coordinate, Direction, Gap, Polygon, down, right, up }

type Corner = (Coordinate, Coordinate)

fn block(x: Int, y: Int, width: Int, height: Int) -> Polygon {
  Polygon.of([(x, y), (x + width, y), (x + width, y + height), (x, y + height)])
}

fn wall(side: Size) -> List<Polygon> {
  List.filled_by(side * side, at => block(4 * (at % side) + 2 * (at / side % 2), at / side, 4, 1))
}

// Each plate would strike all of those above it.
fn stack(count: Size) -> List<Polygon> { List.filled_by(count, at => block(at, at, 2 * count, 1)) }

// Two pieces whose teeth mesh.
fn zipper(teeth: Size) -> List<Polygon> {
  seam = List.filled_by(2 * teeth + 1, x => corner(x, 9 * (x % 2)))
  [
    Polygon.of(seam + [corner(2 * teeth, -5), corner(0, -5)]),
    Polygon.of(seam + [corner(2 * teeth, 20), corner(0, 20)]),
  ]
}

// Teeth that stand on the line y = 0 from x = start. Each is 1 wide, and has a gap to its right.
fn teeth(start: Int, count: Size, height: fn(Int) -> Int) -> List<Corner> {
  var corners = List<Corner>()
  for at in 0..count {
    (x, y) = (start + 2 * at, height(at))
    corners.extend([corner(x, 0), corner(x, y), corner(x + 1, y), corner(x + 1, 0)])
  }

  corners + [corner(start + 2 * count, 0)]
}

fn comb(start: Int, count: Size, height: fn(Int) -> Int) -> Polygon {
  Polygon.of(teeth(start, count, height) + [corner(start + 2 * count, -1), corner(start, -1)])
}

// Two combs end to end. The first has a tail under the second.
fn lapped_combs(count: Size) -> List<Polygon> {
  end = 2 * count
  tail = [corner(end, -1), corner(2 * end, -1), corner(2 * end, -2), corner(0, -2)]
  [Polygon.of(teeth(0, count, _ => 3) + tail), comb(end, count, _ => 3)]
}

// Boards that end at different places, and have nothing in their way to the right.
fn shelves(count: Size) -> List<Polygon> { List.filled_by(count, at => block(0, at, at + 1, 1)) }

// A row of pairs of pieces whose sides cross, at a point where both are pinched.
fn threaded(pairs: Size) -> List<Polygon> {
  var pieces = List<Polygon>()
  for at in 0..pairs {
    hole = leaning(at, [(1, 2), (2, 1), (3, 0), (3, 1)])
    pieces.push(Polygon.of(leaning(at, [(4, 0), (0, 4), (0, 0)])).with_hole(hole))
    pieces.push(Polygon.of(leaning(at, [(3, 4), (2, 3), (3, 1), (1, 2), (2, 1), (3, 0)])))
  }

  pieces
}

fn leaning(place: Int, corners: [Corner]) -> List<Corner> {
  corners.map(((x, y)) => corner(x + 2 * y + 20 * place, y))
}

// A plate whose holes all cross each other at one point, where each is pinched.
fn starburst(holes: Size) -> Polygon {
  x = 4 * holes
  bows = List.filled_by(holes, at => {
    y = 3 * at
    Polygon.of([(-x, -y), (x, y), (x, y + 1), (0, 0), (-x, 1 - y)]).outline
  })

  Polygon { ..block(-2 * x, -2 * x, 4 * x, 4 * x), holes: bows }
}

fn rack(pegs: Size) -> List<Polygon> {
  [comb(0, pegs, _ => 3)] + List.filled_by(pegs, at => block(2 * at + 1, 0, 1, 3))
}

fn corner(x: Coordinate, y: Coordinate) -> Corner { (x, y) }

// Cups within cups, which open upward and to the right in turn, so each is a level of the tree.
fn nest(depth: Size) -> List<Polygon> {
  List.filled_by(depth, at => {
    (r, s) = (at + 2, at + 1)
    cup: List<Corner> = [(-r, -r), (r, -r), (r, r), (s, r), (s, -s), (-s, -s), (-s, r), (-r, r)]
    Polygon.of(if at % 2 == 0 { cup } else { cup.map(((x, y)) => corner(y, x)) })
  })
}

data WrongPlan { title: Text }

fn run(title: Str, pieces: [Polygon], directions: [Direction], leaves: Size) {
  start = Clock.monotonic()
  plan = slideapart.take_apart(pieces, directions)
  slides = plan.assembly()
  Console.print("{title}: {(Clock.monotonic() - start).ms()} ms")
  if plan.leaves().size != leaves or slides.size != leaves - 1 { fail WrongPlan { title } }
}

data WrongDiagram { title: Text }

// Each of these assemblies comes wholly apart. Returns the height of the frame.
fn explode(title: Str, pieces: [Polygon], directions: [Direction], gap: Gap) -> Int {
  start = Clock.monotonic()
  diagram = slideapart.explode(pieces, directions, gap)
  (moves, placed) = (diagram.assembly(), diagram.placed())
  Console.print("the diagram of {title}: {(Clock.monotonic() - start).ms()} ms")
  if moves.size != pieces.size - 1 or placed.size != pieces.size { fail WrongDiagram { title } }
  frame = diagram.frame else fail WrongDiagram { title }
  frame.top - frame.bottom
}

fn explode_all() {
  (bricks, slant, wide) = (wall(300), Direction { x: -2, y: 3 }, 1_000_000)
  _ = explode("the wall, upward", bricks, [up], 1)
  _ = explode("the wall, on a slant", bricks, [slant], 1)
  _ = explode("the wall, on a slant, with a wide gap", bricks, [slant], wide)
  _ = explode("the nested cups", nest(300), [up, right], 1)

  // With this gap every brick is in line with every other, so they end up in one column.
  title = "the wall, upward, with a wide gap"
  if explode(title, bricks, [up], wide) != 90_000 + 89_999 * wide { fail WrongDiagram { title } }
}

// With up and down allowed, the wall comes wholly apart, and its base stays where it is.
fn explode_around(title: Str, bricks: [Polygon], directions: [Direction], base: Size) {
  start = Clock.monotonic()
  diagram = slideapart.explode_with_base(bricks, directions, gap: 1, base: base)
  placed = diagram.placed()
  Console.print("the diagram of the wall, {title}: {(Clock.monotonic() - start).ms()} ms")
  if diagram.moves.size != bricks.size - 1 or placed[base] != bricks[base] {
    fail WrongDiagram { title }
  }
}

// Clockwise from up.
fn every_degree() -> List<Direction> {
  List.filled_by(360, degrees => {
    angle = F64(degrees).to_radians()
    Direction { x: thousandths(angle.sin()), y: thousandths(angle.cos()) }
  })
}

fn thousandths(share: F64) -> Int {
  (1000.0 * share).round().to_int() else panic("it's at most 1")
}

// A brick at the far end holds back the most, since those behind it spread out with each row.
fn explode_around_bases() {
  bricks = wall(300)
  explode_around("based at its first corner", bricks, [up, down], 0)
  explode_around("based in its middle", bricks, [right, up, down], 45_150)
  explode_around("based in its top row", bricks, [up, down], 89_850)
  explode_around("based in its bottom row, downward first", bricks, [down, up], 150)

  // README.md advises this order. With down left in its place, this takes over a minute.
  fan = [up, down] + every_degree().filter(direction => direction.x != 0)
  explode_around("based in its top row, with 360 directions", bricks, fan, 89_850)
}

fn main() {
  run("a wall of 90,000 bricks", wall(300), [up, right], 90_000)
  run("a stack of 5,000 plates", stack(5_000), [up], 5_000)
  run("two pieces of 200,000 corners, which part", zipper(100_000), [right, up], 2)
  run("the same two, locked", zipper(100_000), [right, Direction { x: 1, y: 1 }], 1)
  run("two combs of 200,000 corners, end to end", lapped_combs(50_000), [right], 2)
  run("a rack of 50,000 pegs", rack(50_000), [up, right], 50_001)
  run("a comb of 200,000 corners, with long teeth", [comb(0, 50_000, at => at + 1)], [up], 1)
  run("50,000 shelves", shelves(50_000), [right], 50_000)
  run("16,000 pairs that cross at a pinch", threaded(16_000), [up], 16_000)
  run("a plate with 40,000 holes that cross at one point", [starburst(40_000)], [up], 1)
  run("300 nested cups", nest(300), [up, right], 300)
  explode_all()
  explode_around_bases()
}
