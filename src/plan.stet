// The tree of separations.

import ./blocking { Strike }
import ./geometry { Direction, Polygon }
import ./ordering

// The tree is kept in a list, so that its depth costs no stack. The first group is the whole
// assembly, and each comes before its parts. An assembly with no pieces has no groups.
pub type Plan { pub readonly groups: List<Group> }

// Some pieces, by their positions in the caller's list, and what becomes of them.
pub data Group { pieces: List<Size>, outcome: Outcome }

// A locked group has every strike among its own pieces, in each of the allowed directions.
pub type Outcome = single | locked(List<Strike>) | separated(Separation)

// The parts slide away in this order, all in one direction, until the last is left by itself. Each
// is a position in the plan's groups.
pub data Separation { direction: Direction, parts: List<Size> }

// Separates each group in the first of the directions that lets any part of it go. Removing pieces
// never blocks others, so that choice doesn't affect which groups end up locked.
pub fn Plan.of(pieces: [Polygon], directions: [Direction]) -> Plan {
  if pieces.is_empty() { return Plan { groups: [] } }

  var groups = List<Group>(), waiting = Deque<List<Size>>()
  waiting.push_back(List.filled_by(pieces.size, piece => Size(piece)))
  while waiting.pop_front() is some(group) {
    if group.size == 1 {
      groups.push(Group { pieces: group, outcome: :single })
    } else if first_split(pieces, group, directions) is some(split) {
      first = groups.size + 1 + waiting.size
      parts = List.filled_by(split.parts.size, at => Size(first + at))
      groups.push(Group {
        pieces: group,
        outcome: :separated(Separation { direction: split.direction, parts }),
      })

      for part in split.parts { waiting.push_back(part) }
    } else {
      strikes = directions.flat_map(direction => blocking.strikes(pieces, group, direction))
      groups.push(Group { pieces: group, outcome: :locked(strikes) })
    }
  }

  Plan { groups }
}

// The groups that come apart no further, which are the single pieces and the locked groups.
pub fn Plan.leaves(self) -> List<Group> {
  @groups.filter(group => group.outcome is not :separated(_))
}

pub fn Plan.locked_groups(self) -> List<Group> {
  @groups.filter(group => group.outcome is :locked(_))
}

type Split { direction: Direction, parts: List<List<Size>> }

fn first_split(pieces: [Polygon], group: [Size], directions: [Direction]) -> Split? {
  for direction in directions {
    parts = ordering.parts(group, blocking.obstacles(pieces, group, direction))
    if parts.size > 1 { return Split { direction, parts } }
  }

  none
}
