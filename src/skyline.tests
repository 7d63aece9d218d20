import ../test/helpers/shapes { block, cup }
import ./geometry { Polygon, right, up }

// Each span's two ends, and how far along the slide its edge starts.
fn seen(polygon: Polygon, face: Face, direction: Direction) -> List<(i128, i128, i128)> {
  of(geometry.edges_of(polygon.outline, direction), face)
    .map(span => (span.low, span.high, geometry.along(span.edge.left, direction)))
}

test "a cup's floor is seen from above, and its inner walls aren't seen from the side" {
  expect seen(cup(0, 0), :front, up) == [(0, 2, 4), (2, 4, 2), (4, 6, 4)]
  expect seen(cup(0, 0), :back, up) == [(0, 6, 0)]
  expect seen(cup(0, 0), :front, right) == [(-4, 0, 6)]
}

test "an edge that's partly hidden keeps the part that's seen" {
  hook = Polygon.of([(0, 0), (6, 0), (6, 1), (1, 1), (1, 2), (3, 2), (3, 3), (0, 3)])
  expect seen(hook, :front, up) == [(0, 3, 3), (3, 6, 1)]
}

test "skylines are only compared where their shadows meet" {
  floor = of(geometry.edges_of(cup(0, 0).outline, up), :front)
  x = each(-2..=6)
  peg = of(geometry.edges_of(block(x, 2).outline, up), :back)
  expect is_any_ahead(floor, peg) == (x is not -2 | 2 | 6)
}
