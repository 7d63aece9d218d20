// A height for each whole position on a line. Raising a range, or finding the highest in one, takes
// logarithmic time however wide the range is.

// The height of a position that has never been raised.
pub const ground = i128.min_value()

// The positions from `low` up to but not including `high`.
pub data Range { low: i128, high: i128 }

// A segment tree. Everything in `range` has been raised to `floor`, and the halves may have been
// raised further, to `peak` at most.
pub type Heights { range: Range, floor: i128, peak: i128, split: Split }

type Split = whole | halves(Heights, Heights)

// Level ground, in which any of these ranges can be raised.
pub fn Heights.new(ranges: [Range]) -> Heights {
  var cuts = ranges.flat_map(range => [range.low, range.high]).sorted()
  cuts.dedup()
  if cuts.is_empty() { Heights.cut_at([0]) } else { Heights.cut_at(cuts) }
}

fn Heights.cut_at(cuts: [i128]) -> Heights {
  decreases cuts.size

  half = cuts.size / 2

  // allow(deep-input): each level halves the list
  split: Split = if cuts.size <= 2 {
    :whole
  } else {
    :halves(Heights.cut_at(cuts[..=half]), Heights.cut_at(cuts[half..]))
  }

  range = Range { low: cuts[0], high: cuts[cuts.size - 1] }
  Heights { range, floor: ground, peak: ground, split }
}

// Lifts whatever is lower in the range to this height. The range is one of those given to `new`.
pub fn Heights.raise(edit self, range: Range, height: i128) {
  if not range.overlaps(@range) { return }
  if range.covers(@range) {
    @floor = max(@floor, height)
  } else if edit @split is :halves(first, second) {
    first.raise(range, height)
    second.raise(range, height)
  }

  @peak = max(@peak, height)
}

pub fn Heights.highest(self, range: Range) -> i128 {
  if not range.overlaps(@range) { return ground }
  if range.covers(@range) { return @peak }
  match @split {
    :whole => @floor
    :halves(first, second) => max(@floor, max(first.highest(range), second.highest(range)))
  }
}

fn Range.overlaps(self, other: Range) -> Bool { max(@low, other.low) < min(@high, other.high) }

fn Range.covers(self, other: Range) -> Bool { @low <= other.low and other.high <= @high }
