// A height for each whole position on a line. Raising a range, or finding the highest in one, takes
// logarithmic time however wide the range is.

must only panic explicitly

// The height of a position that has never been raised.
pub const ground = i128.min_value()

// The positions from `low` up to but not including `high`.
pub data Range { low: i128, high: i128 }

// A segment tree. Everything in `range` has been raised to `floor`, and the halves may have been
// raised further, to `peak` at most.
pub type Heights { range: Range, floor: i128, peak: i128, split: Split }
  claim every wider: Range {
    if wider.covers(@range) { @height_of(wider) == @peak }
  }
  claim if @split is :halves(first, second) {
    first.range.low == @range.low <= first.range.high
      and first.range.high == second.range.low <= second.range.high
      and second.range.high == @range.high
  }

type Split = whole | halves(Heights, Heights)

// Level ground, in which any of these ranges can be raised.
pub fn Heights.new(ranges: [Range]) -> Heights {
  claim every range: Range { result.height_of(range) == ground }
  claim every range in ranges { result.can_raise(range) }

  var cuts = ranges.flat_map(range => [range.low, range.high]).sorted()
  prove every range in ranges { cuts.has(range.low) and cuts.has(range.high) }
  cuts.dedup()
  prove every range in ranges { cuts.has(range.low) and cuts.has(range.high) }
  if cuts.is_empty() { Heights.cut_at([0]) } else { Heights.cut_at(cuts) }
}

fn Heights.cut_at(cuts: [i128]) -> Heights {
  proved require not cuts.is_empty(), cuts.is_sorted()
  decreases cuts.size
  claim result.range == Range { low: cuts[0], high: cuts[cuts.size - 1] }
  claim every range: Range { result.height_of(range) == ground }
  claim every cut in cuts { result.is_cut_at(cut) }

  half = cuts.size / 2

  // allow(deep-input): each level halves the list
  split: Split = if cuts.size <= 2 {
    :whole
  } else {
    :halves(Heights.cut_at(cuts[..=half]), Heights.cut_at(cuts[half..]))
  }

  range = Range { low: cuts[0], high: cuts[cuts.size - 1] }
  Heights { range, floor: ground, peak: ground, split }
}

// Lifts whatever is lower in the range to this height. The range is one of those given to `new`.
pub fn Heights.raise(edit self, range: Range, height: i128) {
  proved require @can_raise(range)
  claim every other: Range {
    before = (old self).height_of(other)
    @height_of(other) == if other.overlaps(range) { max(before, height) } else { before }
  }

  claim every other: Range { @can_raise(other) == (old self).can_raise(other) }

  @raise_within(range, height)
}

// The same, for a subtree, which may have only some of the range.
fn Heights.raise_within(edit self, range: Range, height: i128) {
  proved require @is_cut_at(range.low), @is_cut_at(range.high)
  claim every other: Range {
    before = (old self).height_of(other)
    @height_of(other)
      == if other.overlaps(range.within(@range)) { max(before, height) } else { before }
  }

  claim @range == old @range
  claim every position: i128 { @is_cut_at(position) == (old self).is_cut_at(position) }

  if not range.overlaps(@range) { return }
  if range.covers(@range) {
    @floor = max(@floor, height)
  } else if edit @split is :halves(first, second) {
    first.raise_within(range, height)
    second.raise_within(range, height)
  }

  @peak = max(@peak, height)
}

pub fn Heights.highest(self, range: Range) -> i128 {
  claim result == @height_of(range)

  if not range.overlaps(@range) { return ground }
  if range.covers(@range) { return @peak }
  match @split {
    :whole => @floor
    :halves(first, second) => max(@floor, max(first.highest(range), second.highest(range)))
  }
}

pub fn Range.overlaps(self, other: Range) -> Bool { max(@low, other.low) < min(@high, other.high) }

fn Range.covers(self, other: Range) -> Bool { @low <= other.low and other.high <= @high }

// The claims are written in these terms.

// The same as `highest`, with no shortcut. What it means is in the claims of `new` and `raise`.
pub spec fn Heights.height_of(self, range: Range) -> i128 {
  if not range.overlaps(@range) { return ground }
  match @split {
    :whole => @floor
    :halves(first, second) => max(@floor, max(first.height_of(range), second.height_of(range)))
  }
}

pub spec fn Heights.can_raise(self, range: Range) -> Bool {
  @range.covers(range) and @is_cut_at(range.low) and @is_cut_at(range.high)
}

// Whether no leaf has positions both before this one and from it on.
spec fn Heights.is_cut_at(self, position: i128) -> Bool {
  position <= @range.low
    or position >= @range.high
    or (@split is :halves(first, second)
      and first.is_cut_at(position)
      and second.is_cut_at(position))
}

spec fn Range.within(self, other: Range) -> Range {
  Range { low: max(@low, other.low), high: min(@high, other.high) }
}
