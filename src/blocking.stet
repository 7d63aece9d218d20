// Works out which pieces would strike which others on an endless straight slide.
//
// One piece strikes another just when some line along the slide crosses the first one's outline
// and, further on, the other's. Holes don't matter, since on any line the first and the last that's
// seen of a piece is its outline.

import ./geometry { Direction, Edge, Point, Polygon }

// Sliding `piece` in this direction would take it through the inside of `obstacle`.
pub data Strike { piece: Size, obstacle: Size, direction: Direction }

// Every strike among the pieces of a group, in the group's order.
pub fn strikes(pieces: [Polygon], group: [Size], direction: Direction) -> List<Strike> {
  var found = List<Strike>()
  for member, others in obstacles(pieces, group, direction) {
    for other in others.sorted() {
      found.push(Strike { piece: group[member], obstacle: group[other], direction })
    }
  }

  found
}

// For each member of a group, the others that it would strike, by their positions in the group.
pub fn obstacles(pieces: [Polygon], group: [Size], direction: Direction) -> List<List<Size>> {
  profiles = group.map(piece => Profile.of(pieces[piece].outline, direction))
  var order = List.filled_by(profiles.size, member => Size(member))
  order.sort_by(member => profiles[member].shadow.low)

  // Only pieces whose shadows overlap are compared.
  var struck = List.filled(profiles.size, List<Size>())
  for at, member in order {
    for other in order[at + 1..] {
      if profiles[other].shadow.low >= profiles[member].shadow.high { break }
      if profiles[member].would_strike(profiles[other]) { struck[member].push(other) }
      if profiles[other].would_strike(profiles[member]) { struck[other].push(member) }
    }
  }

  struck
}

// An outline as a slide sees it: its edges from left to right, and its extent across and along.
type Profile { edges: List<Edge>, shadow: Extent, depth: Extent }

fn Profile.of(outline: [Point], direction: Direction) -> Profile {
  var edges = geometry.edges_of(outline, direction), shadow = Extent {}, depth = Extent {}
  edges.sort_by(edge => edge.low)
  for edge in edges {
    shadow.include(edge.low)
    shadow.include(edge.high)
    depth.include(geometry.along(edge.left, direction))
    depth.include(geometry.along(edge.right, direction))
  }

  Profile { edges, shadow, depth }
}

fn Profile.would_strike(self, other: Profile) -> Bool {
  @depth.low < other.depth.high and is_any_ahead(other.edges, @edges)
}

// A range of positions, which starts out empty.
type Extent { low: i128 = i128.max_value(), high: i128 = i128.min_value() }

fn Extent.include(edit self, position: i128) {
  @low = min(@low, position)
  @high = max(@high, position)
}

// Whether one of `theirs` is ahead of one of `ours`. Both lists run from left to right, so each
// edge is only compared with those that start within its shadow.
fn is_any_ahead(theirs: [Edge], ours: [Edge]) -> Bool {
  var their_next = 0, our_next = 0
  while their_next < theirs.size and our_next < ours.size {
    if theirs[their_next].low <= ours[our_next].low {
      for at in our_next..ours.size {
        if ours[at].low >= theirs[their_next].high { break }
        if theirs[their_next].is_ahead_of(ours[at]) { return true }
      }

      their_next += 1
    } else {
      for at in their_next..theirs.size {
        if theirs[at].low >= ours[our_next].high { break }
        if theirs[at].is_ahead_of(ours[our_next]) { return true }
      }

      our_next += 1
    }
  }

  false
}
