// A plain model of how a group can be divided, which tries every way. It shares no code with the
// package.

import ../../slideapart { Direction }
import ../helpers/cases { Case }
import ./mosaic

pub fn can_slide(case: Case, moving: [Size], still: [Size], direction: Direction) -> Bool {
  moving.all(a => still.all(b => not mosaic.strikes(case.pieces[a], case.pieces[b], direction)))
}

// Tries every way to divide the group in two, and returns each part that can leave the other.
fn free_parts(case: Case, group: [Size], direction: Direction) -> List<List<Size>> {
  hits = group.map(a => group.map(b => not can_slide(case, [a], [b], direction)))
  positions = List.filled_by(group.size, at => at)
  var free = List<List<Size>>()
  for choice in 1..(1 << group.size) - 1 {
    moving = positions.filter(at => ((choice >> at) & 1) == 1)
    if moving.all(a => positions.all(b => moving.has(b) or not hits[a][b])) {
      free.push(moving.map(at => group[at]))
    }
  }

  free
}

pub fn can_divide(case: Case, group: [Size], direction: Direction) -> Bool {
  not free_parts(case, group, direction).is_empty()
}

// The first direction in which some part can go without the base, and the pieces that then can't.
// It's none if there's no such direction, or the group doesn't have the base.
pub fn way_off_base(case: Case, group: [Size]) -> (Direction, List<Size>)? {
  base = try case.base
  if not group.has(base) { return none }
  for direction in case.directions {
    going = free_parts(case, group, direction).filter(part => not part.has(base))
    staying = group.filter(piece => not going.any(part => part.has(piece)))
    if not going.is_empty() { return (direction, staying) }
  }

  none
}
