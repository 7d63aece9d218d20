// Holds the plans for random assemblies to the rules in NOTES.md, by brute force.

import random

import ../slideapart { Direction, Plan, Point, Polygon, Strike }
import ./mosaic { Piece }

data Case { pieces: List<Piece>, directions: List<Direction>, plan: Plan }

fn Case.of(seed: Int) -> Case {
  var rng = random.new(seed)
  pieces = mosaic.pieces(edit rng, rng.between(4, 5), rng.between(9, 11))
  directions = List.filled_by(rng.between(1, 5), _ => mosaic.direction(edit rng))
  plan = slideapart.take_apart(pieces.map(piece => piece.polygon), directions)
  Case { pieces, directions, plan }
}

fn Case.can_slide(self, moving: [Size], still: [Size], direction: Direction) -> Bool {
  moving.all(a => still.all(b => not mosaic.strikes(@pieces[a], @pieces[b], direction)))
}

// Tries every way to divide the group in two.
fn Case.can_divide(self, group: [Size], direction: Direction) -> Bool {
  hits = group.map(a => group.map(b => not @can_slide([a], [b], direction)))
  positions = List.filled_by(group.size, at => at)
  for choice in 1..(1 << group.size) - 1 {
    moving = positions.filter(at => ((choice >> at) & 1) == 1)
    if moving.all(a => positions.all(b => moving.has(b) or not hits[a][b])) { return true }
  }

  false
}

test "each piece ends in exactly one leaf" (seed: u32) {
  case = Case.of(seed)
  expect case.plan.leaves().flat_map(leaf => leaf.pieces).sorted()
    == List.filled_by(case.pieces.size, piece => Size(piece))
}

test "the groups form a tree, whose parts are as small as can be and strike nothing" (seed: u32) {
  case = Case.of(seed)
  groups = case.plan.groups
  var children = List<Size>()
  for at, group in groups {
    expect group.pieces.is_sorted()
    :separated(separation) = group.outcome else continue
    expect separation.parts.size >= 2 and separation.parts.all(part => part > at)
    expect separation.direction
      == case.directions.first_where(d => case.can_divide(group.pieces, d))
    children.extend(separation.parts)

    parts = separation.parts.map(part => groups[part].pieces)
    expect parts.flat_map(part => part).sorted() == group.pieces
    for turn, part in parts {
      expect parts[turn + 1..].all(later => case.can_slide(part, later, separation.direction))
      expect not case.can_divide(part, separation.direction)
    }
  }

  expect children.sorted() == List.filled_by(max(groups.size - 1, 0), at => Size(at + 1))
}

test "playing the slides strikes nothing, and leaves just the leaves" (seed: u32) {
  case = Case.of(seed)
  var bench = Set<List<Size>>()
  if not case.pieces.is_empty() { bench.add(case.plan.groups[0].pieces) }
  for slide in case.plan.disassembly() {
    standing = case.plan.standing(slide)
    expect case.directions.has(slide.direction)
    expect case.can_slide(slide.pieces, standing, slide.direction)
    expect bench.swap_remove((slide.pieces + standing).sorted())
    bench.extend([slide.pieces, standing])
  }

  expect bench == Set.of(case.plan.leaves().map(leaf => leaf.pieces))
}

test "playing the assembly joins the leaves into the whole, by clear paths" (seed: u32) {
  case = Case.of(seed)
  var bench = Set.of(case.plan.leaves().map(leaf => leaf.pieces))
  for slide in case.plan.assembly() {
    standing = case.plan.standing(slide)
    came_from = Direction { x: -slide.direction.x, y: -slide.direction.y }
    expect case.can_slide(slide.pieces, standing, came_from)
    expect bench.swap_remove(slide.pieces) and bench.swap_remove(standing)
    bench.add((slide.pieces + standing).sorted())
  }

  expect bench.size == min(case.pieces.size, 1)
  expect bench.all(whole => whole.size == case.pieces.size)
}

test "stretching an assembly to the largest coordinates doesn't change its plan" (seed: u32) {
  case = Case.of(seed)
  stretched = case.pieces.map(piece => Polygon {
    outline: stretch(piece.polygon.outline),
    holes: piece.polygon.holes.map(hole => stretch(hole)),
  })

  scale = slideapart.max_coordinate / 9
  plan = slideapart.take_apart(stretched, case.directions.map(d => Direction {
    x: d.x * scale,
    y: d.y * scale,
  }))

  expect plan.groups.map(group => group.pieces) == case.plan.groups.map(group => group.pieces)
}

// A mosaic's coordinates are from -1 to 41.
fn stretch(ring: [Point]) -> List<Point> {
  scale = slideapart.max_coordinate / 21
  ring.map(p => Point { x: (p.x - 20) * scale, y: (p.y - 20) * scale })
}

test "no part of a locked group can leave" (seed: u32) {
  case = Case.of(seed)
  for leaf in case.plan.leaves() {
    expect (leaf.outcome is :single) == (leaf.pieces.size == 1)
    expect not case.directions.any(direction => case.can_divide(leaf.pieces, direction))
  }
}

test "the locked groups are the leaves with several pieces, in order" (seed: u32) {
  plan = Case.of(seed).plan
  expect plan.locked_groups() == plan.leaves().filter(leaf => leaf.pieces.size > 1)
}

test "a locked group lists just the strikes among its pieces" (seed: u32) {
  case = Case.of(seed)
  for group in case.plan.locked_groups() {
    var expected = List<Strike>()
    for direction in case.directions {
      for piece in group.pieces {
        for obstacle in group.pieces {
          if piece != obstacle and not case.can_slide([piece], [obstacle], direction) {
            expected.push(Strike { piece, obstacle, direction })
          }
        }
      }
    }

    expect group.outcome == :locked(expected)
  }
}

test "the random assemblies often have locked groups and subassemblies" {
  var locked = 0, nested = 0
  for seed in 0..40 {
    groups = Case.of(seed).plan.groups
    locked += Int(groups.any(group => group.outcome is :locked(_)))
    nested += Int(groups.count(group => group.outcome is :separated(_)) > 1)
  }

  expect locked >= 10 and nested >= 10
}
