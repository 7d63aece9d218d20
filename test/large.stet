// Takes apart and explodes assemblies that are large in different ways, and prints how long each
// took.

import slideapart { Coordinate, Direction, Gap, Polygon, Rectangle, down, right, up }

import ./helpers/shapes { block, comb, lapped_combs, rack, rising, shelves, threaded_row }

type Corner = (Coordinate, Coordinate)

fn wall(side: Size) -> List<Polygon> {
  List.filled_by(side * side, at => block(4 * (at % side) + 2 * (at / side % 2), at / side, 4, 1))
}

// Each plate would strike all of those above it.
fn stack(count: Size) -> List<Polygon> { List.filled_by(count, at => block(at, at, 2 * count, 1)) }

// Two pieces whose teeth mesh.
fn zipper(teeth: Size) -> List<Polygon> {
  seam = List.filled_by(2 * teeth + 1, x => corner(x, 9 * (x % 2)))
  [
    Polygon.of(seam + [corner(2 * teeth, -5), corner(0, -5)]),
    Polygon.of(seam + [corner(2 * teeth, 20), corner(0, 20)]),
  ]
}

// A plate whose holes all cross each other at one point, where each is pinched.
fn starburst(holes: Size) -> Polygon {
  x = 4 * holes
  bows = List.filled_by(holes, at => {
    y = 3 * at
    Polygon.of([(-x, -y), (x, y), (x, y + 1), (0, 0), (-x, 1 - y)]).outline
  })

  Polygon { ..block(-2 * x, -2 * x, 4 * x, 4 * x), holes: bows }
}

fn corner(x: Coordinate, y: Coordinate) -> Corner { (x, y) }

// Cups within cups, which open upward and to the right in turn, so each is a level of the tree.
fn nest(depth: Size) -> List<Polygon> {
  List.filled_by(depth, at => {
    (r, s) = (at + 2, at + 1)
    cup: List<Corner> = [(-r, -r), (r, -r), (r, r), (s, r), (s, -s), (-s, -s), (-s, r), (-r, r)]
    Polygon.of(if at % 2 == 0 { cup } else { cup.map(((x, y)) => corner(y, x)) })
  })
}

data WrongAnswer { title: Text }

WrongAnswer is Shown {
  fn text(self) -> Text { "the answer is wrong for {@title}" }
}

fn timed<T: Owned, E>(title: Str, work: fn() -> T fails E) -> T fails E {
  start = Clock.monotonic()
  answer = work()
  Console.print("{title}: {(Clock.monotonic() - start).ms()} ms")
  answer
}

fn run(title: Str, pieces: [Polygon], directions: [Direction], leaves: Size) {
  (plan, slides) = timed(title, () => {
    found = slideapart.take_apart(pieces, directions)
    steps = found.assembly()
    (found, steps)
  })

  if plan.leaves().size != leaves or slides.size != leaves - 1 { fail WrongAnswer { title } }
}

fn plan_all() {
  short_teeth = List.filled(50_000, 3)
  run("a wall of 90,000 bricks", wall(300), [up, right], 90_000)
  run("a stack of 5,000 plates", stack(5_000), [up], 5_000)
  run("two pieces of 200,000 corners, which part", zipper(100_000), [right, up], 2)
  run("two locked pieces of 200,000 corners", zipper(100_000), [right, Direction { x: 1, y: 1 }], 1)
  run("two combs of 200,000 corners, end to end", lapped_combs(short_teeth), [right], 2)
  run("a rack of 50,000 pegs", rack(short_teeth), [up, right], 50_001)
  run("a comb of 200,000 corners, with long teeth", [comb(0, rising(50_000))], [up], 1)
  run("50,000 shelves", shelves(rising(50_000)), [right], 50_000)
  run("16,000 pairs that cross at a pinch", threaded_row(16_000), [up], 16_000)
  run("a plate with 40,000 holes that cross at one point", [starburst(40_000)], [up], 1)
  run("300 nested cups", nest(300), [up, right], 300)
}

// Each of these assemblies comes wholly apart. Returns the height of the frame.
fn explode(title: Str, pieces: [Polygon], directions: [Direction], gap: Gap) -> Int {
  (frame, moves, placed) = timed("the diagram of {title}", () => {
    diagram = slideapart.explode(pieces, directions, gap)
    (diagram.frame, diagram.assembly(), diagram.placed())
  })

  if moves.size != pieces.size - 1 or placed.size != pieces.size { fail WrongAnswer { title } }
  Rectangle { top, bottom, .. } = frame else fail WrongAnswer { title }
  top - bottom
}

fn explode_all() {
  (bricks, slant, wide) = (wall(300), Direction { x: -2, y: 3 }, 1_000_000)
  _ = explode("the wall, upward", bricks, [up], 1)
  _ = explode("the wall, on a slant", bricks, [slant], 1)
  _ = explode("the wall, on a slant, with a wide gap", bricks, [slant], wide)
  _ = explode("the nested cups", nest(300), [up, right], 1)

  // With this gap every brick is in line with every other, so they end up in one column.
  title = "the wall, upward, with a wide gap"
  if explode(title, bricks, [up], wide) != 90_000 + 89_999 * wide { fail WrongAnswer { title } }
}

// With up and down allowed, the wall comes wholly apart, and its base stays where it is.
fn explode_around(title: Str, bricks: [Polygon], directions: [Direction], base: Size) {
  (move_count, placed) = timed("the diagram of the wall, {title}", () => {
    diagram = slideapart.explode_with_base(bricks, directions, gap: 1, base: base)
    (diagram.moves.size, diagram.placed())
  })

  if move_count != bricks.size - 1 or placed[base] != bricks[base] { fail WrongAnswer { title } }
}

// Clockwise from up.
fn every_degree() -> List<Direction> {
  List.filled_by(360, degrees => {
    angle = F64(degrees).to_radians()
    Direction { x: thousandths(angle.sin()), y: thousandths(angle.cos()) }
  })
}

fn thousandths(share: F64) -> Int {
  (1000.0 * share).round().to_int() else panic("it's at most 1")
}

// A brick at the far end holds back the most, since those behind it spread out with each row.
fn explode_around_bases() {
  bricks = wall(300)
  explode_around("based at its first corner", bricks, [up, down], 0)
  explode_around("based in its middle", bricks, [right, up, down], 45_150)
  explode_around("based in its top row", bricks, [up, down], 89_850)
  explode_around("based in its bottom row, downward first", bricks, [down, up], 150)

  // README.md advises this order. With down left in its place, this takes over a minute.
  fan = [up, down] + every_degree().filter(direction => direction.x != 0)
  explode_around("based in its top row, with 360 directions", bricks, fan, 89_850)
}

fn main() {
  plan_all()
  explode_all()
  explode_around_bases()
}
