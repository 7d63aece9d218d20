// Holds the plans for random assemblies to the rules in NOTES.md, by brute force. Each is tried
// with a base and without.

import random

import ../slideapart { Direction, Plan, Point, Polygon, Strike }
import ./helpers/calls { plan_of }
import ./models/mosaic { Piece }

data Case { pieces: List<Piece>, directions: List<Direction>, base: Size?, plan: Plan }

fn Case.of(seed: Int, has_base: Bool) -> Case {
  var rng = random.new(seed)
  pieces = mosaic.pieces(edit rng, rng.between(4, 5), rng.between(9, 11))
  directions = List.filled_by(rng.between(1, 5), _ => mosaic.direction(edit rng))
  base: Size? = if has_base and not pieces.is_empty() { rng.below(pieces.size) } else { none }
  plan = plan_of(pieces.map(piece => piece.polygon), directions, base)
  Case { pieces, directions, base, plan }
}

fn Case.can_slide(self, moving: [Size], still: [Size], direction: Direction) -> Bool {
  moving.all(a => still.all(b => not mosaic.strikes(@pieces[a], @pieces[b], direction)))
}

// Tries every way to divide the group in two, and returns each part that can leave the other.
fn Case.free_parts(self, group: [Size], direction: Direction) -> List<List<Size>> {
  hits = group.map(a => group.map(b => not @can_slide([a], [b], direction)))
  positions = List.filled_by(group.size, at => at)
  var free = List<List<Size>>()
  for choice in 1..(1 << group.size) - 1 {
    moving = positions.filter(at => ((choice >> at) & 1) == 1)
    if moving.all(a => positions.all(b => moving.has(b) or not hits[a][b])) {
      free.push(moving.map(at => group[at]))
    }
  }

  free
}

fn Case.can_divide(self, group: [Size], direction: Direction) -> Bool {
  not @free_parts(group, direction).is_empty()
}

// The first direction in which some part can go without the base, and the pieces that then can't.
// It's none if there's no such direction, or the group doesn't have the base.
fn Case.way_off_base(self, group: [Size]) -> (Direction, List<Size>)? {
  base = try @base
  if not group.has(base) { return none }
  for direction in @directions {
    going = @free_parts(group, direction).filter(part => not part.has(base))
    staying = group.filter(piece => not going.any(part => part.has(piece)))
    if not going.is_empty() { return (direction, staying) }
  }

  none
}

test "each piece ends in exactly one leaf" (seed: u32) {
  case = Case.of(seed, has_base: each(false, true))
  expect case.plan.leaves().flat_map(leaf => leaf.pieces).sorted()
    == List.filled_by(case.pieces.size, piece => Size(piece))
}

test "the groups form a tree, whose parts are as small as can be and strike nothing" (seed: u32) {
  case = Case.of(seed, has_base: each(false, true))
  groups = case.plan.groups
  var children = List<Size>()
  for at, group in groups {
    expect group.pieces.is_sorted()
    :separated(separation) = group.outcome else continue
    expect separation.parts.size >= 2 and separation.parts.all(part => part > at)
    children.extend(separation.parts)

    parts = separation.parts.map(part => groups[part].pieces)
    expect parts.flat_map(part => part).sorted() == group.pieces
    for turn, part in parts {
      expect parts[turn + 1..].all(later => case.can_slide(part, later, separation.direction))
    }

    if case.way_off_base(group.pieces) is some((direction, staying)) {
      expect separation.direction == direction and parts.last() == staying
      expect not parts[..parts.size - 1].any(part => case.can_divide(part, direction))
    } else {
      expect separation.direction
        == case.directions.first_where(d => case.can_divide(group.pieces, d))
      expect not parts.any(part => case.can_divide(part, separation.direction))
    }
  }

  expect children.sorted() == List.filled_by(max(groups.size - 1, 0), at => Size(at + 1))
}

test "playing the slides strikes nothing, and leaves just the leaves" (seed: u32) {
  case = Case.of(seed, has_base: each(false, true))
  var bench = Set<List<Size>>()
  if not case.pieces.is_empty() { bench.add(case.plan.groups[0].pieces) }
  for slide in case.plan.disassembly() {
    standing = case.plan.standing(slide)
    expect case.directions.has(slide.direction)
    expect case.can_slide(slide.pieces, standing, slide.direction)
    expect bench.swap_remove((slide.pieces + standing).sorted())
    bench.extend([slide.pieces, standing])
  }

  expect bench == Set.of(case.plan.leaves().map(leaf => leaf.pieces))
}

test "playing the assembly joins the leaves into the whole, by clear paths" (seed: u32) {
  case = Case.of(seed, has_base: each(false, true))
  var bench = Set.of(case.plan.leaves().map(leaf => leaf.pieces))
  for slide in case.plan.assembly() {
    standing = case.plan.standing(slide)
    came_from = Direction { x: -slide.direction.x, y: -slide.direction.y }
    expect case.can_slide(slide.pieces, standing, came_from)
    expect bench.swap_remove(slide.pieces) and bench.swap_remove(standing)
    bench.add((slide.pieces + standing).sorted())
  }

  expect bench.size == min(case.pieces.size, 1)
  expect bench.all(whole => whole.size == case.pieces.size)
}

test "stretching an assembly to the largest coordinates doesn't change its plan" (seed: u32) {
  case = Case.of(seed, has_base: each(false, true))
  stretched = case.pieces.map(piece => Polygon {
    outline: stretch(piece.polygon.outline),
    holes: piece.polygon.holes.map(hole => stretch(hole)),
  })

  scale = slideapart.max_coordinate / 9
  directions = case.directions.map(d => Direction { x: d.x * scale, y: d.y * scale })
  plan = plan_of(stretched, directions, case.base)
  expect plan.groups.map(group => group.pieces) == case.plan.groups.map(group => group.pieces)
}

// A mosaic's coordinates are from -1 to 41.
fn stretch(ring: [Point]) -> List<Point> {
  scale = slideapart.max_coordinate / 21
  ring.map(p => Point { x: (p.x - 20) * scale, y: (p.y - 20) * scale })
}

test "no part of a locked group can leave" (seed: u32) {
  case = Case.of(seed, has_base: each(false, true))
  for leaf in case.plan.leaves() {
    expect (leaf.outcome is :single) == (leaf.pieces.size == 1)
    expect not case.directions.any(direction => case.can_divide(leaf.pieces, direction))
  }
}

test "the locked groups are the leaves with several pieces, in order" (seed: u32) {
  plan = Case.of(seed, has_base: each(false, true)).plan
  expect plan.locked_groups() == plan.leaves().filter(leaf => leaf.pieces.size > 1)
}

test "a locked group lists just the strikes among its pieces" (seed: u32) {
  case = Case.of(seed, has_base: each(false, true))
  for group in case.plan.locked_groups() {
    var expected = List<Strike>()
    for direction in case.directions {
      for piece in group.pieces {
        for obstacle in group.pieces {
          if piece != obstacle and not case.can_slide([piece], [obstacle], direction) {
            expected.push(Strike { piece, obstacle, direction })
          }
        }
      }
    }

    expect group.outcome == :locked(expected)
  }
}

test "the random assemblies often have locked groups and subassemblies" {
  has_base = each(false, true)
  var locked = 0, nested = 0
  for seed in 0..40 {
    groups = Case.of(seed, has_base).plan.groups
    locked += Int(groups.any(group => group.outcome is :locked(_)))
    nested += Int(groups.count(group => group.outcome is :separated(_)) > 1)
  }

  expect locked >= 10 and nested >= 10
}

test "a base doesn't change what ends up locked, or why" (seed: u32) {
  (based, free) = (Case.of(seed, has_base: true).plan, Case.of(seed, has_base: false).plan)
  expect based.leaves().sorted_by(leaf => leaf.pieces[0])
    == free.leaves().sorted_by(leaf => leaf.pieces[0])
}

test "a group that has no base, or has to move it, is separated as it would be by itself" (
  seed: u32,
) {
  case = Case.of(seed, has_base: true)
  for group in case.plan.groups {
    :separated(separation) = group.outcome else continue
    if case.way_off_base(group.pieces) is not none { continue }
    alone = slideapart.take_apart(group.pieces.map(at => case.pieces[at].polygon), case.directions)
    expect alone.groups[0].outcome is :separated(same)
      and same.parts.map(part => alone.groups[part].pieces.map(at => group.pieces[at]))
        == separation.parts.map(part => case.plan.groups[part].pieces)
  }
}

test "a base never moves if each direction's opposite is allowed too" (seed: u32) {
  case = Case.of(seed, has_base: false)
  directions = case.directions + case.directions.map(direction => direction.opposite())
  for base in 0..case.pieces.size {
    plan = plan_of(case.pieces.map(piece => piece.polygon), directions, base)
    expect not plan.disassembly().any(slide => slide.pieces.has(base))
  }
}

test "the random bases often hold other pieces back, and often have to move" {
  var holding = 0, moving = 0
  for seed in 0..80 {
    case = Case.of(seed, has_base: true)
    base = case.base else continue
    holding += Int(case.plan.groups.count(group => group.pieces.has(base)) > 2)
    moving += Int(case.plan.disassembly().any(slide => slide.pieces.has(base)))
  }

  expect holding >= 10 and moving >= 10
}
