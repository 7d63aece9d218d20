// Holds the diagrams of random assemblies to the rules in NOTES.md, by brute force. Each is tried
// with a base and without.

import random

import ../slideapart { Diagram, DiagramTooLarge, Direction, Point, Polygon, max_coordinate }
import ./helpers/calls { diagram_of, plan_of }
import ./models/draftsman { Bounds }
import ./models/mosaic { Piece, cell_width }
import ./helpers/cases { Case, max_side, max_stretch }
import ./helpers/shapes { mapped }

// A case that has some pieces, and a gap. Gaps near 0 and a cell's width make for ties.
fn case_and_gap(edit rng: random.Rng, has_base: Bool) -> (Case, Int) {
  gaps = [0, 0, 1, 2, cell_width - 1, cell_width, cell_width + 1, 50]
  loop {
    case = Case.random(edit rng, rng.between(3, max_side), rng.between(4, 14), has_base)
    if not case.pieces.is_empty() { return (case, rng.choice(gaps) else panic("there are some")) }
  }
}

// Returns whether the frame fits.
fn expect_to_match_model(
  pieces: [Polygon],
  directions: [Direction],
  gap: Int,
  base: Size?,
) -> Bool {
  drawing = draftsman.draw(pieces, plan_of(pieces, directions, base), gap)
  Bounds { left, bottom, right, top } = drawing.frame
  if [left, bottom, right, top].any(side => side.abs() > max_coordinate) {
    expect diagram_of(pieces, directions, gap, base) fails DiagramTooLarge {}
    return false
  }

  diagram = diagram_of(pieces, directions, gap, base)
  expect frame_of(diagram) == drawing.frame
  expect drawing.moves == diagram.moves.map(move => draftsman.Move {
    group: move.slide.group,
    turn: move.slide.turn,
    pieces: move.slide.pieces,
    x: move.shift.x,
    y: move.shift.y,
  })

  // These mustn't panic, however near the limits the pieces are.
  expect diagram.placed().size == pieces.size and diagram.assembly().size == diagram.moves.size
  true
}

fn frame_of(diagram: Diagram) -> Bounds {
  frame = diagram.frame else panic("there are pieces")
  Bounds { left: frame.left, bottom: frame.bottom, right: frame.right, top: frame.top }
}

test "a random diagram's moves and frame are the model's" (seed: u32) {
  var rng = random.new(seed)
  (case, gap) = case_and_gap(edit rng, has_base: each(false, true))
  expect expect_to_match_model(case.polygons(), case.directions, gap, case.base)
}

test "a frame that touches any of the limits fits, and one that's a unit further doesn't" (
  seed: u32,
) {
  var rng = random.new(seed)
  (case, gap) = case_and_gap(edit rng, has_base: each(false, true))
  frame = frame_of(case.diagram(gap))
  start = draftsman.bounds_of(case.polygons())
  for (x, y, outer, inner) in [
    (1, 0, frame.right, start.right),
    (-1, 0, -frame.left, -start.left),
    (0, 1, frame.top, start.top),
    (0, -1, -frame.bottom, -start.bottom),
  ] {
    for excess in 0..=Int(outer > inner) {
      by = max_coordinate - Int(outer) + excess
      pushed = mapped(case.polygons(), p => Point { x: p.x + x * by, y: p.y + y * by })
      expect expect_to_match_model(pushed, case.directions, gap, case.base) == (excess == 0)
    }
  }
}

// Stretches x and y by different amounts, which gives the directions large terms too.
fn expect_stretched_to_match_model(seed: Int, has_base: Bool) -> Bool {
  var rng = random.new(seed)
  (case, gap) = case_and_gap(edit rng, has_base)
  (wide, high) = (large(edit rng, max_stretch), large(edit rng, max_stretch))
  expect_to_match_model(
    case.stretched(wide, high),
    case.directions.map(d => Direction { x: d.x * wide, y: d.y * high }),
    if rng.chance(0.5) { gap } else { large(edit rng, max_coordinate) },
    case.base,
  )
}

fn large(edit rng: random.Rng, most: Int) -> Int {
  if rng.chance(0.1) { 1 } else { (most >> rng.between(0, 5)) - rng.between(0, 3) }
}

test "huge pieces, steps and gaps get the model's diagram, unless it doesn't fit" (seed: u32) {
  _ = expect_stretched_to_match_model(seed, has_base: each(false, true))
}

test "the randomly stretched diagrams often fit the limits, and often don't" {
  has_base = each(false, true)
  fitting =
    List.filled_by(40, seed => expect_stretched_to_match_model(seed, has_base)).count(fits => fits)
  expect 10 <= fitting <= 30
}

// Makes the move, and expects it to meet no piece on its way and to end inside the frame.
fn play(edit pieces: List<Piece>, move: slideapart.Move, frame: Bounds) {
  (x, y) = (move.shift.x, move.shift.y)
  for moving in move.slide.pieces {
    for still, obstacle in pieces {
      expect move.slide.pieces.has(still) or not mosaic.bumps(pieces[moving], obstacle, x, y)
    }
  }

  for moving in move.slide.pieces { pieces[moving] = pieces[moving].moved(x, y) }
  now = draftsman.bounds_of(pieces.map(piece => piece.polygon))
  expect frame.left <= now.left and now.right <= frame.right
  expect frame.bottom <= now.bottom and now.top <= frame.top
}

test "playing the moves, and then the assembly, bumps nothing and stays in the frame" (seed: u32) {
  var rng = random.new(seed)
  (case, gap) = case_and_gap(edit rng, has_base: each(false, true))
  diagram = case.diagram(gap)
  var pieces = copy case.pieces
  for count, move in diagram.moves {
    expect diagram.placed_after(count) == pieces.map(piece => piece.polygon)
    play(edit pieces, move, frame_of(diagram))
  }

  expect diagram.placed() == pieces.map(piece => piece.polygon)
  for at, offset in diagram.offsets() {
    expect case.pieces[at].moved(offset.x, offset.y) == pieces[at]
  }

  for move in diagram.assembly() { play(edit pieces, move, frame_of(diagram)) }
  expect pieces == case.pieces
}

test "any two leaves end at least the gap apart" (seed: u32) {
  var rng = random.new(seed)
  (case, gap) = case_and_gap(edit rng, has_base: each(false, true))
  diagram = case.diagram(gap)
  placed = diagram.placed()
  leaves = diagram.plan.leaves().map(leaf => draftsman.bounds_of(leaf.pieces.map(at => placed[at])))
  for at, a in leaves {
    for b in leaves[..at] {
      spaces = [b.left - a.right, a.left - b.right, b.bottom - a.top, a.bottom - b.top]
      expect spaces.any(space => space >= gap)
    }
  }
}
