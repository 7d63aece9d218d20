// A list of positions that's quick to change in the middle. A long one is kept in two halves, and
// is divided afresh when one of them outgrows the other.

pub type Rope = short(List<Size>) | long(Halves)

type Halves { size: Size, first: Rope, second: Rope }
  claim @size == @first.items().size + @second.items().size

// Up to this size, it's quicker to shift a list's items than to divide it.
const max_short = 32

pub fn Rope.of(items: [Size]) -> Rope {
  decreases items.size
  claim result.items() == items

  if items.size <= max_short { return :short(items) }
  half = items.size / 2
  :long(Halves { size: items.size, first: Rope.of(items[..half]), second: Rope.of(items[half..]) })
}

pub fn Rope.size(self) -> Size {
  claim result == @items().size

  match self {
    :short(items) => items.size
    :long(halves) => halves.size
  }
}

pub fn Rope.get(self, at: Int) -> Size? {
  claim result == @items().get(at)

  if 0 <= at < @size() { @item(at) } else { none }
}

fn Rope.item(self, at: Size) -> Size {
  proved require at < @items().size
  claim result == @items()[at]

  match self {
    :short(items) => items[at]
    :long(halves) => {
      split = halves.first.size()
      if at < split { halves.first.item(at) } else { halves.second.item(at - split) }
    }
  }
}

pub fn Rope.list(self) -> List<Size> {
  claim result == @items()

  match self {
    :short(items) => items
    :long(halves) => halves.first.list() + halves.second.list()
  }
}

pub fn Rope.insert(edit self, at: Size, item: Size) {
  proved require at <= @items().size
  claim @items() == (old self).items()[..at] + [item] + (old self).items()[at..]

  match edit self {
    :short(items) => items.insert(at, item)
    :long(halves) => {
      split = halves.first.size()
      if at < split {
        halves.first.insert(at, item)
      } else {
        halves.second.insert(at - split, item)
      }

      halves.size += 1
    }
  }

  if @is_unwieldy() { self = Rope.of(@list()) }
}

// This never makes a rope deeper, so it leaves any dividing to the next `insert`.
pub fn Rope.remove(edit self, at: Size) {
  proved require at < @items().size
  claim @items() == (old self).items().without(at)

  match edit self {
    :short(items) => items.remove(at)
    :long(halves) => {
      split = halves.first.size()
      if at < split { halves.first.remove(at) } else { halves.second.remove(at - split) }
      halves.size -= 1
    }
  }
}

fn Rope.is_unwieldy(self) -> Bool {
  match self {
    :short(items) => items.size > max_short
    :long(halves) => min(halves.first.size(), halves.second.size()) < halves.size / 4
  }
}

// A place that has an item which passes the test just before it, and one which doesn't just after
// it, apart from at the two ends. It's found by binary search.
pub fn Rope.partition_point(self, passes: fn(Size) -> Bool) -> Size {
  claim result <= @items().size
  claim result == 0 or passes(@items()[result - 1])
  claim result == @items().size or not passes(@items()[result])

  var low = 0, high = @size()
  while low < high {
    invariant 0 <= low <= high <= @items().size
    invariant low == 0 or passes(@items()[low - 1])
    invariant high == @items().size or not passes(@items()[high])

    middle = (low + high) / 2
    if passes(@item(middle)) { low = middle + 1 } else { high = middle }
  }

  low
}

pub spec fn Rope.items(self) -> [Size] {
  match self {
    :short(items) => items
    :long(halves) => halves.first.items() + halves.second.items()
  }
}
