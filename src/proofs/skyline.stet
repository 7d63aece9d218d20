// Why the edges that are hidden can't decide a strike.

part of skyline

// Whether `next` is the first of the spans that goes on beyond a position.
spec fn is_next(spans: [Span], next: Int, passed: Int) -> Bool {
  0 <= next <= spans.size and every at, span in spans { (at < next) == (span.high <= passed) }
}

// Whether the spans come from two skylines, and up to a position, reach as far out as both.
spec fn is_merged_to(end: Int, spans: [Span], ours: [Span], theirs: [Span], face: Face) -> Bool {
  (every span in spans { span.is_from(ours) or span.is_from(theirs) })
    and every direction: Direction {
      every mark: Mark {
        if mark.x < end
            and are_shown(ours, direction)
            and are_shown(theirs, direction)
            and (reaches(ours, mark, face, direction) or reaches(theirs, mark, face, direction)) {
          reaches(spans, mark, face, direction)
        }
      }
    }
}

spec fn Span.is_from(self, spans: [Span]) -> Bool {
  any span in spans { span.edge == @edge }
}

spec fn Span.is_covered_by(self, spans: [Span]) -> Bool {
  any span in spans {
    span.edge == @edge and span.low <= @low and @high <= span.high
  }
}

spec fn Span.is_shown(self, direction: Direction) -> Bool {
  @edge.faces(direction) and @edge.low <= @low and @high <= @edge.high
}

spec fn are_shown(spans: [Span], direction: Direction) -> Bool {
  every span in spans { span.is_shown(direction) }
}

proof fn outer_edge_reaches_further(outer: Edge, inner: Edge, face: Face) {
  claim every direction: Direction {
    every mark: Mark {
      if outer.faces(direction)
          and inner.faces(direction)
          and not face.sticks_out(inner, outer)
          and outer.low <= mark.x < outer.high
          and is_beyond(inner, mark, face, direction) {
        is_beyond(outer, mark, face, direction)
      }
    }
  } by {
    is_further_on_the_line(outer, inner, mark, face, direction)
  }
}

proof fn is_further_on_the_line(
  outer: Edge,
  inner: Edge,
  mark: Mark,
  face: Face,
  direction: Direction,
) {
  require outer.faces(direction), inner.faces(direction), not face.sticks_out(inner, outer)
  require outer.low <= mark.x < outer.high, is_beyond(inner, mark, face, direction)
  claim is_beyond(outer, mark, face, direction)

  match face {
    :front => {
      elevation_is_a_lead(inner, outer, mark.x, mark.line, direction)
      geometry.elevations_add_up(mark.line, outer.side(direction), inner.side(direction), mark.side)
    }
    :back => {
      elevation_is_a_lead(outer, inner, mark.x, mark.line, direction)
      geometry.elevations_add_up(mark.line, mark.side, inner.side(direction), outer.side(direction))
    }
  }
}

proof fn elevation_is_a_lead(front: Edge, back: Edge, x: Int, line: Line, direction: Direction) {
  require front.faces(direction), front.low <= x < front.high
  require back.faces(direction), back.low <= x < back.high
  require x * line.denominator <= line.numerator < (x + 1) * line.denominator

  spec (upper, lower) = (front.side(direction), back.side(direction))
  claim if geometry.elevation(line, upper, lower) > 0 { front.is_ahead_of(back) }

  geometry.ahead_means_above(front, back, direction)
  if geometry.elevation(line, upper, lower) > 0 {
    geometry.a_positive_elevation_is_above(line, upper, lower)
  }
}

// If one edge is ahead of another, so are the spans that hide them.
pub proof fn hidden_edges_decide_nothing(
  fronts: [Span],
  theirs: [Edge],
  front: Edge,
  backs: [Span],
  ours: [Edge],
  back: Edge,
  direction: Direction,
) {
  require is_skyline(fronts, theirs, :front, direction), theirs.has(front)
  require is_skyline(backs, ours, :back, direction), ours.has(back)
  require front.is_ahead_of(back)
  claim is_seen_ahead(fronts, backs)

  geometry.ahead_means_above(front, back, direction)
  prove every line: Line {
    if meaning.is_above_on(line, front.side(direction), back.side(direction)) {
      is_seen_ahead(fronts, backs)
    }
  } by {
    x = strip_of(line)
    mark = Mark { x, line, side: back.side(direction) }
    prove front.low <= x < front.high and back.low <= x < back.high
    prove is_beyond(front, mark, :front, direction)
    prove every a in fronts {
      if a.reaches(mark, :front, direction) { is_seen_ahead(fronts, backs) }
    } by {
      next = Mark { ..mark, side: a.edge.side(direction) }
      prove is_beyond(back, next, :back, direction)
      prove every b in backs {
        if b.reaches(next, :back, direction) { a.is_ahead_of(b) }
      } by {
        elevation_is_a_lead(a.edge, b.edge, x, line, direction)
      }
    }
  }
}

spec fn strip_of(line: Line) -> Int {
  opaque

  require line.denominator > 0
  claim result * line.denominator <= line.numerator < (result + 1) * line.denominator

  quotient = line.numerator / line.denominator
  if quotient * line.denominator > line.numerator { quotient - 1 } else { quotient }
}
