// The edges of an outline that can be seen from far ahead of it, or from far behind.
//
// Only those can decide a strike. They lie side by side, so two skylines are compared in one pass,
// however many edges each of them hides.

part proofs/skyline

import ./geometry { Direction, Edge }
import ./meaning { Line, Side }

pub type Face = front | back

// The part of an edge's shadow in which it's seen.
pub data Span { edge: Edge, low: i128, high: i128 }

// The spans that are seen of an outline's edges, from left to right. No two of the edges may cross.
pub fn of(edges: [Edge], face: Face) -> List<Span> {
  proved require every edge in edges { edge.low < edge.high }
  decreases edges.size
  claim are_in_order(result) and every span in result { edges.has(span.edge) }
  claim every direction: Direction {
    if all_face(edges, direction) { is_skyline(result, edges, face, direction) }
  }

  // A smooth outline has long runs of edges that hide none of each other.
  if edges.size < 2 or run_rightward(edges) { return whole_spans(edges) }
  if run_leftward(edges) { return whole_spans(edges.reversed()) }

  half = edges.size / 2
  merged(of(edges[..half], face), of(edges[half..], face), face)
}

fn run_rightward(edges: [Edge]) -> Bool {
  every at in 1..edges.size { edges[at - 1].high <= edges[at].low }
}

fn run_leftward(edges: [Edge]) -> Bool {
  every at in 1..edges.size { edges[at].high <= edges[at - 1].low }
}

fn whole_spans(edges: [Edge]) -> List<Span> {
  proved require run_rightward(edges), every edge in edges { edge.low < edge.high }
  claim are_in_order(result) and every span in result { edges.has(span.edge) }
  claim every edge in edges { result.has(Span { edge, low: edge.low, high: edge.high }) }

  edges.map(edge => Span { edge, low: edge.low, high: edge.high })
}

// What's seen of two skylines together.
fn merged(ours: [Span], theirs: [Span], face: Face) -> List<Span> {
  proved require are_in_order(ours), are_in_order(theirs)
  claim are_in_order(result) and is_merged_to(i128.max_value(), result, ours, theirs, face)

  var spans = List<Span>(), our_next = 0, their_next = 0, passed = i128.min_value()
  spans.reserve(ours.size + theirs.size)
  loop {
    decreases i128.max_value() - passed
    invariant is_next(ours, our_next, passed) and is_next(theirs, their_next, passed)
    invariant are_in_order(spans) and every span in spans { span.high <= passed }
    invariant is_merged_to(passed, spans, ours, theirs, face)

    (our_span, their_span) = (ours.get(our_next), theirs.get(their_next))
    span = match (our_span, their_span) {
      (some(a), some(b)) => first_seen(a.from(passed), b.from(passed), face)
      (some(only), none) | (none, some(only)) => only.from(passed)
      (none, none) => return spans
    }

    add(edit spans, span)
    passed = span.high
    if our_span?.high == passed { our_next += 1 }
    if their_span?.high == passed { their_next += 1 }
  }
}

// A span that carries on from the last, along the same edge, is joined to it.
fn add(edit spans: List<Span>, span: Span) {
  proved require are_in_order(spans), are_in_order([span])
  proved require every other in spans { other.high <= span.low }
  claim are_in_order(spans) and every other in spans {
    other.high <= span.high and (other.edge == span.edge or other.is_from(old spans))
  }

  claim every other in old spans { other.is_covered_by(spans) }
  claim span.is_covered_by(spans)

  if edit spans.last() is some(last) and last.high == span.low and last.edge == span.edge {
    last.high = span.high
  } else {
    spans.push(span)
  }
}

fn Span.from(self, low: i128) -> Span { Span { ..self, low: max(@low, low) } }
fn Span.until(self, high: i128) -> Span { Span { ..self, high: min(@high, high) } }

// What's seen of two spans, from where the first starts until either of them starts or ends.
fn first_seen(a: Span, b: Span, face: Face) -> Span {
  claim every direction: Direction {
    every mark: Mark {
      if a.is_shown(direction)
          and b.is_shown(direction)
          and mark.x < result.high
          and (a.reaches(mark, face, direction) or b.reaches(mark, face, direction)) {
        result.reaches(mark, face, direction)
      }
    }
  }

  // Either edge may be the outer one.
  proof {
    outer_edge_reaches_further(a.edge, b.edge, face)
    outer_edge_reaches_further(b.edge, a.edge, face)
  }

  if a.low < b.low { return a.until(b.low) }
  if b.low < a.low { return b.until(a.low) }
  if not face.sticks_out(b.edge, a.edge) { return a.until(b.high) }
  if not face.sticks_out(a.edge, b.edge) { return b.until(a.high) }
  panic("the sides of an accepted outline don't cross")
}

// Whether an edge hides some of another, for one who looks at this face.
fn Face.sticks_out(self, edge: Edge, other: Edge) -> Bool {
  match self {
    :front => edge.is_ahead_of(other)
    :back => other.is_ahead_of(edge)
  }
}

// Whether an edge of `theirs` is ahead of one of `ours`, of those that are seen on the same line.
// It only visits the spans in the shadow that the two share.
pub fn is_any_ahead(theirs: [Span], ours: [Span]) -> Bool {
  proved require are_in_order(theirs), are_in_order(ours)
  claim result == is_seen_ahead(theirs, ours)

  if theirs.is_empty() or ours.is_empty() { return false }
  var their_next = theirs.partition_point(span => span.high <= ours[0].low)
  var our_next = ours.partition_point(span => span.high <= theirs[0].low)
  while their_next < theirs.size and our_next < ours.size {
    invariant every i in 0..theirs.size {
      every j in 0..ours.size {
        if i < their_next or j < our_next { not theirs[i].is_ahead_of(ours[j]) }
      }
    }

    (their_span, our_span) = (theirs[their_next], ours[our_next])
    if their_span.is_ahead_of(our_span) { return true }
    if their_span.high <= our_span.high { their_next += 1 } else { our_next += 1 }
  }

  false
}

fn Span.is_ahead_of(self, other: Span) -> Bool {
  @low < other.high and other.low < @high and @edge.is_ahead_of(other.edge)
}

// The claims are written in these terms.

// The point at which a line meets a side. The line is in the strip from x up to x + 1.
spec data Mark { x: Int, line: Line, side: Side }

// Whether an edge meets the mark's line strictly further out than the mark.
spec fn is_beyond(edge: Edge, mark: Mark, face: Face, direction: Direction) -> Bool {
  edge.low <= mark.x < edge.high and is_further_out(edge.side(direction), mark, face)
}

spec fn is_further_out(side: Side, mark: Mark, face: Face) -> Bool {
  opaque

  Line { numerator, denominator } = mark.line
  mark.x * denominator <= numerator < (mark.x + 1) * denominator
    and mark.side.width() > 0
    and match face {
      :front => geometry.elevation(mark.line, side, mark.side) > 0
      :back => geometry.elevation(mark.line, mark.side, side) > 0
    }
}

spec fn Span.reaches(self, mark: Mark, face: Face, direction: Direction) -> Bool {
  @low <= mark.x < @high and is_beyond(@edge, mark, face, direction)
}

spec fn reaches(spans: [Span], mark: Mark, face: Face, direction: Direction) -> Bool {
  any span in spans { span.reaches(mark, face, direction) }
}

// Whether the spans are of these edges, and reach as far out as each of them on every line.
pub spec fn is_skyline(spans: [Span], edges: [Edge], face: Face, direction: Direction) -> Bool {
  all_face(edges, direction)
    and are_in_order(spans)
    and (every span in spans { edges.has(span.edge) })
    and every mark: Mark {
      every edge in edges {
        if is_beyond(edge, mark, face, direction) { reaches(spans, mark, face, direction) }
      }
    }
}

pub spec fn is_seen_ahead(theirs: [Span], ours: [Span]) -> Bool {
  any a in theirs {
    any b in ours { a.is_ahead_of(b) }
  }
}

pub spec fn are_in_order(spans: [Span]) -> Bool {
  (every span in spans { span.edge.low <= span.low < span.high <= span.edge.high })
    and every j in 0..spans.size {
      every i in 0..j { spans[i].high <= spans[j].low }
    }
}

spec fn all_face(edges: [Edge], direction: Direction) -> Bool {
  every edge in edges { edge.faces(direction) }
}
