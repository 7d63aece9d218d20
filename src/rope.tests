import random

fn Rope.depth(self) -> Int {
  match self {
    :short(_) => 0
    :long(halves) => 1 + max(halves.first.depth(), halves.second.depth())
  }
}

test "a rope holds what a list would, as it grows and shrinks" (seed: u32) {
  var rng = random.new(seed), rope = Rope.of([]), model = List<Size>()
  for step in 0..1_000 {
    if model.is_empty() or rng.chance(if step % 500 < 300 { 0.9 } else { 0.1 }) {
      at = rng.below(model.size + 1)
      rope.insert(at, step)
      model.insert(at, step)
    } else {
      at = rng.below(model.size)
      expect rope.get(at) == model.remove(at)
      rope.remove(at)
    }

    expect rope.size() == model.size and rope.list() == model
    expect rope.get(-1) is none and rope.get(model.size) is none
  }
}

test "a search finds each place in a sorted rope" {
  rope = Rope.of(List.filled_by(100, at => Size(at)))
  for place in 0..=100 { expect rope.partition_point(item => item < place) == place }
}

test "a rope stays shallow when it only grows at one place" {
  var rope = Rope.of([])
  halves_before = each(0, 1, 2)
  for item in 0..4_096 { rope.insert(rope.size() * halves_before / 2, item) }

  // Neither half has more than three quarters of the whole.
  expect rope.depth() <= 20
}
