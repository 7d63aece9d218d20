// Why the pairs of pieces and edges that are skipped can't strike.

part of blocking

spec fn Profile.is_in_order(self) -> Bool {
  skyline.are_in_order(@front) and skyline.are_in_order(@back)
}

spec fn fits_extents(edge: Edge, shadow: Extent, depth: Extent, direction: Direction) -> Bool {
  shadow.low <= edge.low
    and edge.high <= shadow.high
    and depth.low <= meaning.turned_y(edge.left, direction) <= depth.high
    and depth.low <= meaning.turned_y(edge.right, direction) <= depth.high
}

spec fn Profile.shows(self, outline: [Point], direction: Direction) -> Bool {
  opaque

  any edges: List<Edge> { @is_made_of(edges, outline, direction) }
}

spec fn Profile.is_made_of(self, edges: [Edge], outline: [Point], direction: Direction) -> Bool {
  geometry.are_sides(edges, outline, direction)
    and skyline.is_skyline(@front, edges, :front, direction)
    and skyline.is_skyline(@back, edges, :back, direction)
    and every edge in edges { fits_extents(edge, @shadow, @depth, direction) }
}

spec fn hits(moving: Profile, still: Profile) -> Bool {
  moving.shadow.overlaps(still.shadow)
    and moving.depth.low < still.depth.high
    and skyline.is_seen_ahead(still.front, moving.back)
}

proof fn profiles_decide(
  moving: Profile,
  ours: [Point],
  still: Profile,
  theirs: [Point],
  direction: Direction,
) {
  require moving.shows(ours, direction), still.shows(theirs, direction)
  claim hits(moving, still) == meaning.would_strike(ours, theirs, direction)

  prove every backs: List<Edge> {
    every fronts: List<Edge> {
      if moving.is_made_of(backs, ours, direction) and still.is_made_of(fronts, theirs, direction) {
        hits(moving, still) == meaning.would_strike(ours, theirs, direction)
      }
    }
  } by {
    edges_decide(moving, backs, ours, still, fronts, theirs, direction)
  }
}

proof fn edges_decide(
  moving: Profile,
  backs: [Edge],
  ours: [Point],
  still: Profile,
  fronts: [Edge],
  theirs: [Point],
  direction: Direction,
) {
  require moving.is_made_of(backs, ours, direction), still.is_made_of(fronts, theirs, direction)
  claim hits(moving, still) == meaning.would_strike(ours, theirs, direction)

  prove every front in fronts {
    every back in backs {
      if front.is_ahead_of(back) { skyline.is_seen_ahead(still.front, moving.back) }
    }
  } by {
    skyline.hidden_edges_decide_nothing(
      still.front, fronts, front, moving.back, backs, back, direction,
    )
  }

  prove every front in fronts {
    every back in backs {
      front.is_ahead_of(back) == meaning.is_above(front.side(direction), back.side(direction))
    }
  } by {
    geometry.ahead_means_above(front, back, direction)
  }

  prove every i in 0..ours.size {
    every j in 0..theirs.size {
      if meaning.is_above(
        meaning.side_at(theirs, j, direction),
        meaning.side_at(ours, i, direction),
      ) {
        hits(moving, still)
      }
    }
  } by {
    geometry.above_reaches_higher(
      meaning.side_at(theirs, j, direction),
      meaning.side_at(ours, i, direction),
    )
  }
}

// Whether the lists have the strikes between the pairs that have been compared. In the order, those
// are the pairs with a member before `at`, and those of `at` with a member before `later`.
spec fn is_filled_to(
  struck: [List<Size>],
  profiles: [Profile],
  order: [Size],
  at: Int,
  later: Int,
) -> Bool {
  struck.size == profiles.size
    and (every member in order { member < profiles.size })
    and (every others in struck {
      every other in others { other < profiles.size }
    })
    and every i in 0..order.size {
      every j in 0..order.size {
        is_compared = min(i, j) < at or (min(i, j) == at and max(i, j) < later)
        struck[order[i]].has(order[j])
          == (i != j and is_compared and hits(profiles[order[i]], profiles[order[j]]))
      }
    }
}
