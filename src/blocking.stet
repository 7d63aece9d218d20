// Works out which pieces would strike which others on an endless straight slide.
//
// One piece strikes another just when some line along the slide crosses the first one's outline
// and, further on, the other's. Holes don't matter, since on any line the first and the last that's
// seen of a piece is its outline.

part proofs/blocking

import ./geometry { Direction, Edge, Point, Polygon }
import ./meaning
import ./skyline { Span }

// Sliding `piece` in this direction would take it through the inside of `obstacle`.
pub data Strike { piece: Size, obstacle: Size, direction: Direction }

// Every strike among the pieces of a group, in the group's order.
pub fn strikes(pieces: [Polygon], group: [Size], direction: Direction) -> List<Strike> {
  require every piece in group { piece < pieces.size }
  claim every strike: Strike {
    result.has(strike) == (strike.direction == direction and strike.is_among(pieces, group))
  }

  struck = obstacles(pieces, group, direction)
  var found = List<Strike>()
  for member, others in struck {
    invariant every strike in found {
      strike.direction == direction and strike.is_among(pieces, group)
    }

    invariant every a in 0..member {
      every b in struck[a] {
        found.has(Strike { piece: group[a], obstacle: group[b], direction })
      }
    }

    for other in others.sorted() {
      found.push(Strike { piece: group[member], obstacle: group[other], direction })
    }
  }

  found
}

// For each member of a group, the others that it would strike, by their positions in the group.
pub fn obstacles(pieces: [Polygon], group: [Size], direction: Direction) -> List<List<Size>> {
  require every piece in group { piece < pieces.size }
  claim are_obstacles(result, pieces, group, direction)

  profiles = group.map(piece => Profile.of(pieces[piece].outline, direction))
  struck = struck_by_each(profiles)
  prove every a in 0..group.size {
    every b in 0..group.size {
      hits(profiles[a], profiles[b]) == meaning.strikes(pieces, group[a], group[b], direction)
    }
  } by {
    profiles_decide(
      profiles[a],
      pieces[group[a]].outline,
      profiles[b],
      pieces[group[b]].outline,
      direction,
    )
  }

  struck
}

// Only profiles whose shadows overlap are compared.
fn struck_by_each(profiles: [Profile]) -> List<List<Size>> {
  proved require every profile in profiles { profile.is_in_order() }
  claim result.size == profiles.size
  claim every others in result {
    every other in others { other < profiles.size }
  }

  claim every a in 0..profiles.size {
    every b in 0..profiles.size {
      result[a].has(b) == (a != b and hits(profiles[a], profiles[b]))
    }
  }

  order = left_to_right(profiles)
  var struck = List.filled(profiles.size, List<Size>())
  for at, member in order {
    invariant is_filled_to(struck, profiles, order, at, 0)

    for later in at + 1..order.size {
      invariant is_filled_to(struck, profiles, order, at, later)

      other = order[later]
      if profiles[other].shadow.low >= profiles[member].shadow.high { break }
      if profiles[member].would_strike(profiles[other]) { struck[member].push(other) }
      if profiles[other].would_strike(profiles[member]) { struck[other].push(member) }
    }
  }

  struck
}

// The profiles' positions, ordered by where their shadows start.
fn left_to_right(profiles: [Profile]) -> List<Size> {
  claim result.size == profiles.size and every member in result { member < profiles.size }
  claim every member in 0..profiles.size { result.has(member) }
  claim every j in 0..result.size {
    every i in 0..j {
      result[i] != result[j] and profiles[result[i]].shadow.low <= profiles[result[j]].shadow.low
    }
  }

  var order = List.filled_by(profiles.size, member => Size(member))
  order.sort_by(member => profiles[member].shadow.low)
  order
}

// An outline as a slide sees it: its skyline from each end, and its extent across and along.
type Profile { front: List<Span>, back: List<Span>, shadow: Extent, depth: Extent }

fn Profile.of(outline: [Point], direction: Direction) -> Profile {
  claim result.is_in_order() and result.shows(outline, direction)

  edges = geometry.edges_of(outline, direction)
  var shadow = Extent {}, depth = Extent {}
  for at, edge in edges {
    invariant every done in edges[..at] { fits_extents(done, shadow, depth, direction) }

    shadow.include(edge.low)
    shadow.include(edge.high)
    depth.include(geometry.along(edge.left, direction))
    depth.include(geometry.along(edge.right, direction))
  }

  Profile { front: skyline.of(edges, :front), back: skyline.of(edges, :back), shadow, depth }
}

fn Profile.would_strike(self, other: Profile) -> Bool {
  proved require @is_in_order(), other.is_in_order()
  claim result == hits(self, other)

  @shadow.overlaps(other.shadow)
    and @depth.low < other.depth.high
    and skyline.is_any_ahead(other.front, @back)
}

// A range of positions, which starts out empty.
type Extent { low: i128 = i128.max_value(), high: i128 = i128.min_value() }

fn Extent.include(edit self, position: i128) {
  @low = min(@low, position)
  @high = max(@high, position)
}

fn Extent.overlaps(self, other: Extent) -> Bool { @low < other.high and other.low < @high }

// The claims are written in these terms.

// Whether this strike really happens, between two members of the group.
pub spec fn Strike.is_among(self, pieces: [Polygon], group: [Size]) -> Bool {
  meaning.strikes(pieces, @piece, @obstacle, @direction) and any a in 0..group.size {
    any b in 0..group.size { a != b and group[a] == @piece and group[b] == @obstacle }
  }
}

// Whether these lists have, for each member of the group, just the others that it would strike.
pub spec fn are_obstacles(
  struck: [List<Size>],
  pieces: [Polygon],
  group: [Size],
  direction: Direction,
) -> Bool {
  struck.size == group.size
    and (every others in struck {
      every other in others { other < group.size }
    })
    and every a in 0..group.size {
      every b in 0..group.size {
        struck[a].has(b) == (a != b and meaning.strikes(pieces, group[a], group[b], direction))
      }
    }
}
