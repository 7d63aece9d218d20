// Checks that the work grows about as fast as the input, where few pieces lie in line with each
// other. It's counted in a test's steps, so it doesn't depend on the machine.

import runtime

import ../slideapart { Direction, Polygon, right, up }
import ./shapes { lapped_combs, rack }

fn work(pieces: [Polygon], direction: Direction) -> Int {
  before = steps_so_far()
  _ = slideapart.take_apart(pieces, [direction])
  steps_so_far() - before
}

fn steps_so_far() -> Int {
  runtime.read(:test_steps) else panic("a test counts its steps")
}

// With 32 times the input, the work for each item may double. That leaves room for a logarithm.
fn expect_to_scale(direction: Direction, assembly: fn(Size) -> List<Polygon>) {
  (small, large) = (work(assembly(64), direction), work(assembly(32 * 64), direction))
  expect large <= 2 * 32 * small
}

test "two combs that lie in line aren't compared tooth by tooth" {
  expect_to_scale(right, count => lapped_combs(List.filled(count, 3)))
}

test "a rack isn't searched from its start for each peg" {
  expect_to_scale(up, count => rack(List.filled(count, 3)))
}
