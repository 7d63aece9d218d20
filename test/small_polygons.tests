// Holds the package's verdict on every small polygon to the survey model.

import ../slideapart { Point, Polygon }
import ./helpers/verdicts { checked_refusal }

// The rings with this many corners on a grid of 3 by 3 are numbered from 0.
fn numbered_ring(number: Int, corners: Size) -> List<Point> {
  List.filled_by(corners, at => Point { x: number / 9.pow(at) % 3, y: number / 9.pow(at) / 3 % 3 })
}

test "every outline of up to six corners on a small grid is judged as the model judges it" {
  set_time_limit(120s)
  for corners in 0..=6 {
    for number in 0..9.pow(corners) {
      _ = checked_refusal([Polygon { outline: numbered_ring(number, corners) }])
    }
  }
}

test "every triangle, as a second hole or as a neighbor, is judged as the model judges it" {
  set_time_limit(120s)
  square = Polygon.of([(0, 0), (4, 0), (4, 4), (0, 4)])
  host = each(
    square.with_hole([(1, 1), (3, 1), (1, 3)]),
    square.with_hole([(0, 2), (2, 1), (2, 4)]),
    Polygon.of([(0, 0), (4, 0), (4, 4), (0, 4), (0, 0), (2, 2), (2, 3), (3, 2), (2, 2)]),
  )

  grid = List.filled_by(25, at => Point { x: at % 5, y: at / 5 })
  for at, first in grid {
    for second in grid[at..] {
      for third in grid[at..] {
        _ = checked_refusal([Polygon { ..host, holes: host.holes + [[first, second, third]] }])
        _ = checked_refusal([host, Polygon { outline: [first, second, third] }])
      }
    }
  }
}
