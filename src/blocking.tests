import random

import ../test/models/mosaic
import ../test/helpers/shapes { block, cup }
import ./geometry { Polygon, down, left, right, up }

fn struck(pieces: [Polygon], direction: Direction) -> List<List<Size>> {
  everything = List.filled_by(pieces.size, piece => Size(piece))
  obstacles(pieces, everything, direction).map(others => others.sorted())
}

test "a slide is endless, and goes on past the first piece that it strikes" {
  pieces = [block(0, 0), block(1, 2), block(0, 1_000_000)]
  expect struck(pieces, up) == [[1, 2], [2], []]
  expect struck(pieces, down) == [[], [0], [0, 1]]
}

test "sliding along an edge or past a corner strikes nothing" {
  expect struck([block(0, 0), block(2, 0), block(2, 5)], up) == [[], [2], []]
  expect struck([block(0, 0), block(4, 0)], Direction { x: 1, y: 1 }) == [[], []]
  expect struck([block(0, 0), block(4, 0)], Direction { x: 1000, y: 999 }) == [[1], []]
}

test "a block leaves a cup that it fits exactly, but only through the opening" {
  expect struck([cup(0, 0), block(2, 2)], up) == [[1], []]
  expect struck([cup(0, 0), block(2, 2)], each(left, right, Direction { x: 1, y: 1000 }))
    == [[1], [0]]
}

test "the obstacles of each piece are those of a model that sweeps triangles" (seed: u32) {
  var rng = random.new(seed)
  pieces = mosaic.pieces(edit rng, 4, 8)
  direction = mosaic.direction(edit rng)
  for a, others in struck(pieces.map(piece => piece.polygon), direction) {
    expected = List
      .filled_by(pieces.size, b => Size(b))
      .filter(b => a != b and mosaic.strikes(pieces[a], pieces[b], direction))
    expect others == expected
  }
}
