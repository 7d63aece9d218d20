// A list of positions that's quick to change in the middle. A long one is kept as two halves with
// an item between them, and is divided afresh when one half outgrows the other.

pub type Rope = short(List<Size>) | long(Halves)

type Halves { size: Size, first: Rope, middle: Size, second: Rope }
  claim @size == @first.items().size + 1 + @second.items().size

// Up to this size, it's quicker to shift a list's items than to divide it.
const max_short = 32

pub fn Rope.of(items: [Size]) -> Rope {
  decreases items.size
  claim result.items() == items

  if items.size <= max_short { return :short(items) }
  half = items.size / 2
  (first, second) = (Rope.of(items[..half]), Rope.of(items[half + 1..]))
  :long(Halves { size: items.size, first, middle: items[half], second })
}

pub fn Rope.size(self) -> Size {
  claim result == @items().size

  match self {
    :short(items) => items.size
    :long(halves) => halves.size
  }
}

pub fn Rope.get(self, at: Int) -> Size? {
  claim result == @items().get(at)

  match self {
    :short(items) => items.get(at)
    :long(halves) => {
      split = halves.first.size()
      if at == split { return halves.middle }
      if at < split { halves.first.get(at) } else { halves.second.get(at - split - 1) }
    }
  }
}

pub fn Rope.list(self) -> List<Size> {
  claim result == @items()

  match self {
    :short(items) => items
    :long(halves) => halves.first.list() + [halves.middle] + halves.second.list()
  }
}

pub fn Rope.insert(edit self, at: Size, item: Size) {
  proved require at <= @items().size
  claim @items() == (old self).items()[..at] + [item] + (old self).items()[at..]

  match edit self {
    :short(items) => items.insert(at, item)
    :long(halves) => {
      split = halves.first.size()
      if at <= split {
        halves.first.insert(at, item)
      } else {
        halves.second.insert(at - split - 1, item)
      }

      halves.size += 1
    }
  }

  if @is_unwieldy() { self = Rope.of(@list()) }
}

// This never makes a rope deeper, so it leaves any dividing to the next `insert`.
pub fn Rope.remove(edit self, at: Size) {
  proved require at < @items().size
  claim @items() == (old self).items().without(at)

  match edit self {
    :short(items) => items.remove(at)
    :long(halves) => {
      split = halves.first.size()
      if at < split {
        halves.first.remove(at)
      } else if at > split {
        halves.second.remove(at - split - 1)
      } else if halves.second.get(0) is some(next) {
        halves.middle = next
        halves.second.remove(0)
      } else {
        self = replace(edit halves.first, :short([]))
        return
      }

      halves.size -= 1
    }
  }
}

fn Rope.is_unwieldy(self) -> Bool {
  match self {
    :short(items) => items.size > max_short
    :long(halves) => min(halves.first.size(), halves.second.size()) < halves.size / 4
  }
}

// A place that has an item which passes the test just before it, and one which doesn't just after
// it, apart from at the two ends. It's found by binary search.
pub fn Rope.partition_point(self, passes: fn(Size) -> Bool) -> Size {
  claim result <= @items().size
  claim result == 0 or passes(@items()[result - 1])
  claim result == @items().size or not passes(@items()[result])

  match self {
    :short(items) => {
      place = items.partition_point(passes)
      prove place == items.size or not passes(items[place])
      place
    }
    :long(halves) => {
      split = halves.first.size()
      prove @items()[split] == halves.middle
      prove every at, item in halves.first.items() { @items()[at] == item }
      prove every at, item in halves.second.items() { @items()[split + 1 + at] == item }
      if passes(halves.middle) {
        place = halves.second.partition_point(passes)
        prove split + 1 + place == @items().size or not passes(@items()[split + 1 + place])
        split + 1 + place
      } else {
        place = halves.first.partition_point(passes)
        prove not passes(@items()[place])
        place
      }
    }
  }
}

pub spec fn Rope.items(self) -> [Size] {
  match self {
    :short(items) => items
    :long(halves) => halves.first.items() + [halves.middle] + halves.second.items()
  }
}
