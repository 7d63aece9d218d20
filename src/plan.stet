// The tree of separations.

import ./blocking { Strike }
import ./geometry { Direction, Polygon }
import ./ordering

// The tree is kept in a list, so that its depth costs no stack. The first group is the whole
// assembly, and each comes before its parts. An assembly with no pieces has no groups.
pub type Plan { pub readonly groups: List<Group> }

// Some pieces, by their positions in the caller's list, and what becomes of them.
pub data Group { pieces: List<Size>, outcome: Outcome }

// A locked group has every strike among its own pieces, in each of the allowed directions.
pub type Outcome = single | locked(List<Strike>) | separated(Separation)

// The parts slide away in this order, all in one direction, until the last is left by itself. Each
// is a position in the plan's groups.
pub data Separation { direction: Direction, parts: List<Size> }

// Separates each group in the first of the directions that lets any part of it go. Removing pieces
// never blocks others, so that choice doesn't affect which groups end up locked.
pub fn Plan.of(pieces: [Polygon], directions: [Direction]) -> Plan {
  if pieces.is_empty() { return Plan { groups: [] } }

  var groups = List<Group>(), waiting = Deque<List<Size>>()
  waiting.push_back(List.filled_by(pieces.size, piece => Size(piece)))
  while waiting.pop_front() is some(group) {
    if group.size == 1 {
      groups.push(Group { pieces: group, outcome: :single })
    } else if first_split(pieces, group, directions) is some(split) {
      first = groups.size + 1 + waiting.size
      parts = List.filled_by(split.parts.size, at => Size(first + at))
      groups.push(Group {
        pieces: group,
        outcome: :separated(Separation { direction: split.direction, parts }),
      })

      for part in split.parts { waiting.push_back(part) }
    } else {
      strikes = directions.flat_map(direction => blocking.strikes(pieces, group, direction))
      groups.push(Group { pieces: group, outcome: :locked(strikes) })
    }
  }

  Plan { groups }
}

// The groups that come apart no further, which are the single pieces and the locked groups.
pub fn Plan.leaves(self) -> List<Group> {
  @groups.filter(group => group.outcome is not :separated(_))
}

pub fn Plan.locked_groups(self) -> List<Group> {
  @groups.filter(group => group.outcome is :locked(_))
}

// One move of a part. It's part number `turn`, from 0, of the subassembly at `group` in the plan.
pub data Slide { pieces: List<Size>, direction: Direction, group: Size, turn: Size }

// The slides that take the assembly apart, in order. A part that has left is out of the way.
pub fn Plan.disassembly(self) -> List<Slide> {
  var slides = List<Slide>()
  for group in 0..@groups.size {
    :separated(separation) = @groups[group].outcome else continue
    for turn in 0..separation.parts.size - 1 {
      pieces = @groups[separation.parts[turn]].pieces
      slides.push(Slide { pieces, direction: separation.direction, group, turn })
    }
  }

  slides
}

// The slides that put the leaves together, in order. Each part comes in from far away, traveling
// in the slide's direction, and stops at its place.
pub fn Plan.assembly(self) -> List<Slide> {
  @disassembly().reversed().map(slide => Slide { ..slide, direction: slide.direction.opposite() })
}

// The pieces that a slide leaves behind, or in assembly, that it joins. They aren't stored in the
// slide, since those lists would take quadratic space. The slide has to be from this plan.
pub fn Plan.standing(self, slide: Slide) -> List<Size> {
  :separated(separation) = @groups[slide.group].outcome else panic("the slide isn't from this plan")
  separation.parts[slide.turn + 1..].flat_map(part => @groups[part].pieces).sorted()
}

type Split { direction: Direction, parts: List<List<Size>> }

fn first_split(pieces: [Polygon], group: [Size], directions: [Direction]) -> Split? {
  for direction in directions {
    parts = ordering.parts(group, blocking.obstacles(pieces, group, direction))
    if parts.size > 1 { return Split { direction, parts } }
  }

  none
}
