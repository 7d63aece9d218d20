// Holds the plans for random assemblies to the rules in NOTES.md, by brute force. Each is tried
// with a base and without.

import random

import ../slideapart { Direction, Strike, max_coordinate }
import ./helpers/calls { plan_of }
import ./helpers/cases { Case, max_side, max_stretch }
import ./models/divider { can_divide, can_slide, way_off_base }
import ./models/mosaic

// It has few enough pieces to try every way of dividing them.
fn case_of(seed: Int, has_base: Bool) -> Case {
  var rng = random.new(seed)
  Case.random(edit rng, rng.between(4, max_side), rng.between(9, 11), has_base)
}

test "each piece ends in exactly one leaf" (seed: u32) {
  case = case_of(seed, has_base: each(false, true))
  expect case.plan().leaves().flat_map(leaf => leaf.pieces).sorted()
    == List.filled_by(case.pieces.size, piece => Size(piece))
}

test "the groups form a tree, whose parts are as small as can be and strike nothing" (seed: u32) {
  case = case_of(seed, has_base: each(false, true))
  groups = case.plan().groups
  var children = List<Size>()
  for at, group in groups {
    expect group.pieces.is_sorted()
    :separated(separation) = group.outcome else continue
    expect separation.parts.size >= 2 and separation.parts.all(part => part > at)
    children.extend(separation.parts)

    parts = separation.parts.map(part => groups[part].pieces)
    expect parts.flat_map(part => part).sorted() == group.pieces
    for turn, part in parts {
      expect parts[turn + 1..].all(later => can_slide(case, part, later, separation.direction))
    }

    if way_off_base(case, group.pieces) is some((direction, staying)) {
      expect separation.direction == direction and parts.last() == staying
      expect not parts[..parts.size - 1].any(part => can_divide(case, part, direction))
    } else {
      expect separation.direction
        == case.directions.first_where(d => can_divide(case, group.pieces, d))
      expect not parts.any(part => can_divide(case, part, separation.direction))
    }
  }

  expect children.sorted() == List.filled_by(max(groups.size - 1, 0), at => Size(at + 1))
}

test "playing the slides strikes nothing, and leaves just the leaves" (seed: u32) {
  case = case_of(seed, has_base: each(false, true))
  plan = case.plan()
  var bench = Set<List<Size>>()
  if not case.pieces.is_empty() { bench.add(plan.groups[0].pieces) }
  for slide in plan.disassembly() {
    standing = plan.standing(slide)
    expect case.directions.has(slide.direction)
    expect can_slide(case, slide.pieces, standing, slide.direction)
    expect bench.swap_remove((slide.pieces + standing).sorted())
    bench.extend([slide.pieces, standing])
  }

  expect bench == Set.of(plan.leaves().map(leaf => leaf.pieces))
}

test "playing the assembly joins the leaves into the whole, by clear paths" (seed: u32) {
  case = case_of(seed, has_base: each(false, true))
  plan = case.plan()
  var bench = Set.of(plan.leaves().map(leaf => leaf.pieces))
  for slide in plan.assembly() {
    standing = plan.standing(slide)
    came_from = Direction { x: -slide.direction.x, y: -slide.direction.y }
    expect can_slide(case, slide.pieces, standing, came_from)
    expect bench.swap_remove(slide.pieces) and bench.swap_remove(standing)
    bench.add((slide.pieces + standing).sorted())
  }

  expect bench.size == min(case.pieces.size, 1)
  expect bench.all(whole => whole.size == case.pieces.size)
}

test "stretching an assembly to the largest coordinates doesn't change its plan" (seed: u32) {
  case = case_of(seed, has_base: each(false, true))
  scale = max_coordinate / mosaic.max_term
  directions = case.directions.map(d => Direction { x: d.x * scale, y: d.y * scale })
  plan = plan_of(case.stretched(max_stretch, max_stretch), directions, case.base)
  expect plan.groups.map(group => group.pieces) == case.plan().groups.map(group => group.pieces)
}

test "no part of a locked group can leave" (seed: u32) {
  case = case_of(seed, has_base: each(false, true))
  for leaf in case.plan().leaves() {
    expect (leaf.outcome is :single) == (leaf.pieces.size == 1)
    expect not case.directions.any(direction => can_divide(case, leaf.pieces, direction))
  }
}

test "the locked groups are the leaves with several pieces, in order" (seed: u32) {
  plan = case_of(seed, has_base: each(false, true)).plan()
  expect plan.locked_groups() == plan.leaves().filter(leaf => leaf.pieces.size > 1)
}

test "a locked group lists just the strikes among its pieces" (seed: u32) {
  case = case_of(seed, has_base: each(false, true))
  for group in case.plan().locked_groups() {
    var expected = List<Strike>()
    for direction in case.directions {
      for piece in group.pieces {
        for obstacle in group.pieces {
          if piece != obstacle and not can_slide(case, [piece], [obstacle], direction) {
            expected.push(Strike { piece, obstacle, direction })
          }
        }
      }
    }

    expect group.outcome == :locked(expected)
  }
}

test "the random assemblies often have locked groups and subassemblies" {
  has_base = each(false, true)
  var locked = 0, nested = 0
  for seed in 0..40 {
    groups = case_of(seed, has_base).plan().groups
    locked += Int(groups.any(group => group.outcome is :locked(_)))
    nested += Int(groups.count(group => group.outcome is :separated(_)) > 1)
  }

  expect locked >= 10 and nested >= 10
}

test "a base doesn't change what ends up locked, or why" (seed: u32) {
  (based, free) = (case_of(seed, has_base: true).plan(), case_of(seed, has_base: false).plan())
  expect based.leaves().sorted_by(leaf => leaf.pieces[0])
    == free.leaves().sorted_by(leaf => leaf.pieces[0])
}

test "a group that has no base, or has to move it, is separated as it would be by itself" (
  seed: u32,
) {
  case = case_of(seed, has_base: true)
  plan = case.plan()
  for group in plan.groups {
    :separated(separation) = group.outcome else continue
    if way_off_base(case, group.pieces) is not none { continue }
    alone = slideapart.take_apart(group.pieces.map(at => case.pieces[at].polygon), case.directions)
    expect alone.groups[0].outcome is :separated(same)
      and same.parts.map(part => alone.groups[part].pieces.map(at => group.pieces[at]))
        == separation.parts.map(part => plan.groups[part].pieces)
  }
}

test "a base never moves if each direction's opposite is allowed too" (seed: u32) {
  case = case_of(seed, has_base: false)
  directions = case.directions + case.directions.map(direction => direction.opposite())
  for base in 0..case.pieces.size {
    plan = plan_of(case.polygons(), directions, base)
    expect not plan.disassembly().any(slide => slide.pieces.has(base))
  }
}

test "the random bases often hold other pieces back, and often have to move" {
  var holding = 0, moving = 0
  for seed in 0..80 {
    case = case_of(seed, has_base: true)
    plan = case.plan()
    base = case.base else continue
    holding += Int(plan.groups.count(group => group.pieces.has(base)) > 2)
    moving += Int(plan.disassembly().any(slide => slide.pieces.has(base)))
  }

  expect holding >= 10 and moving >= 10
}
