// Checks that the work grows about as fast as the input, where few pieces lie in line with each
// other. It's counted in a test's steps, so it doesn't depend on the machine.

import random
import runtime

import ../slideapart { Direction, Point, Polygon, right, up }
import ./models/mosaic
import ./helpers/shapes {
  comb, laced_plate, lapped_combs, mapped, meshed_combs, rack, rising, shelves, threaded_row,
}

fn work(pieces: [Polygon], direction: Direction) -> Int {
  steps_of(() => { _ = slideapart.take_apart(pieces, [direction]) })
}

fn steps_of<E>(call: fn() fails E) -> Int fails E {
  before = steps_so_far()
  call()
  steps_so_far() - before
}

fn steps_so_far() -> Int {
  runtime.read(:test_steps) else panic("a test counts its steps")
}

// With 32 times the input, the work for each item may double. That leaves room for a logarithm.
fn expect_to_scale(direction: Direction, assembly: fn(Size) -> List<Polygon>) {
  (small, large) = (work(assembly(64), direction), work(assembly(32 * 64), direction))
  expect large <= 2 * 32 * small
}

test "two combs that lie in line aren't compared tooth by tooth" {
  expect_to_scale(right, count => lapped_combs(List.filled(count, 3)))
}

test "a rack isn't searched from its start for each peg" {
  expect_to_scale(up, count => rack(List.filled(count, 3)))
}

test "a comb isn't checked all over again at the tip of each tooth" {
  expect_to_scale(up, count => [comb(0, rising(count))])
}

test "shelves aren't checked all over again at the end of each shelf" {
  expect_to_scale(right, count => shelves(rising(count)))
}

test "an assembly isn't checked all over again at each point where two pinched pieces cross" {
  expect_to_scale(up, count => threaded_row(count / 8))
}

test "a piece isn't checked all over again at each point where its holes cross" {
  expect_to_scale(up, count => [laced_plate(count / 4)])
}

test "a diagram doesn't compare every two parts, even if the gap puts them all in line" {
  (direction, gap) = (each(right, Direction { x: 1_000, y: 1 }), each(0, 1, 1_000_000))
  expect diagram_work(32 * 64, direction, gap) <= 2 * 32 * diagram_work(64, direction, gap)
}

fn diagram_work(count: Size, direction: Direction, gap: Int) -> Int {
  pieces = shelves(List.filled(count, 1))
  steps_of(() => { _ = slideapart.explode(pieces, [direction], gap).placed() })
}

test "finding what a base holds back doesn't compare every two pieces" {
  direction = each(up, up.opposite())
  expect based_work(32 * 64, direction) <= 2 * 32 * based_work(64, direction)
}

// The base is the rack's first peg.
fn based_work(count: Size, direction: Direction) -> Int {
  pieces = rack(List.filled(count, 3))
  steps_of(() => {
    _ = slideapart.take_apart_with_base(pieces, [direction], base: 1)
  })
}

type Kind = lapped | meshed | rack | shelves | threaded

fn Kind.assembly(self, heights: [Int]) -> List<Polygon> {
  match self {
    :lapped => lapped_combs(heights)
    :meshed => meshed_combs(heights)
    :rack => rack(heights)
    :shelves => shelves(heights)
    :threaded => threaded_row(heights.size / 8)
  }
}

// Pieces that stand in a row are in line with each other, unless they slide across it.
fn Kind.direction(self, edit rng: random.Rng) -> Direction {
  match self {
    :lapped | :meshed => mosaic.direction(edit rng)
    :rack | :threaded => if rng.chance(0.5) { up } else { up.opposite() }
    :shelves => if rng.chance(0.5) { right } else { right.opposite() }
  }
}

// How the teeth's heights go, from left to right.
type Trim = short | ragged | rising | falling

fn Trim.heights(self, seed: Int, count: Size) -> List<Int> {
  var rng = random.new(seed)
  List.filled_by(count, at => match self {
    :short => rng.between(1, 4)
    :ragged => rng.between(1, 1_000_000)
    :rising => 100 * (at + 1)
    :falling => 100 * (count - at)
  })
}

// Turns, mirrors and shears the plane.
data Warp { x: Direction, y: Direction }

fn Warp.random(edit rng: random.Rng) -> Warp {
  loop {
    (x, y) = (mosaic.direction(edit rng), mosaic.direction(edit rng))
    if x.x * y.y != x.y * y.x { return Warp { x, y } }
  }
}

fn Warp.of(self, x: Int, y: Int) -> Point {
  Point { x: x * @x.x + y * @y.x, y: x * @x.y + y * @y.y }
}

test "the work scales for each kind of assembly, however it's turned and slid" (seed: u32) {
  set_time_limit(120s)
  var rng = random.new(seed)
  kind = rng.choice(Kind.all) else panic("there are some")
  trim = rng.choice(Trim.all) else panic("there are some")
  (warp, way) = (Warp.random(edit rng), kind.direction(edit rng))
  Point { x, y } = warp.of(way.x, way.y)
  expect_to_scale(Direction { x, y }, count => {
    mapped(kind.assembly(trim.heights(seed, count)), corner => warp.of(corner.x, corner.y))
  })
}
