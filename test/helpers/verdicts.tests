// Asks the package whether it refuses some pieces, and holds its answer to the survey model.

import ../../slideapart { LayoutError, Polygon }
import ../models/survey

// Checks that the pieces are refused just when the model finds a fault, and for one that it finds.
pub fn checked_refusal(pieces: [Polygon]) -> LayoutError? {
  (found, refusal) = (faults(pieces), refusal_of(pieces))
  expect if refusal is some(fault) { found.has(fault) } else { found.is_empty() }
  refusal
}

pub fn refusal_of(pieces: [Polygon]) -> LayoutError? {
  _ = slideapart.take_apart(pieces, [slideapart.up]) catch fault { return fault }
  none
}

// A bad polygon comes before an overlap.
fn faults(pieces: [Polygon]) -> List<LayoutError> {
  var found = List<LayoutError>()
  for piece, polygon in pieces {
    if not survey.is_sound_ring(polygon.outline) {
      found.push(:bad_outline(piece))
    } else if not polygon.holes.is_empty() and not survey.has_sound_holes(polygon) {
      found.push(:bad_hole(piece))
    }
  }

  if not found.is_empty() { return found }
  for b in 0..pieces.size {
    for a in 0..b {
      if survey.overlap(pieces[a], pieces[b]) { found.push(:overlap(a, b)) }
    }
  }

  found
}
