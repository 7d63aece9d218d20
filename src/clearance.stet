// What it means for two rectangles to be clear of each other. The claims are stated in these terms,
// which use none of the package's code.

// An upright rectangle, with no limit on its coordinates.
pub spec data Area { left: Int, bottom: Int, right: Int, top: Int }

pub spec data Vector { x: Int, y: Int }

pub spec data Fraction { numerator: Int, denominator: Int }

// Whether one is at least the gap to the left of the other, or at least the gap below it.
pub spec fn are_clear(a: Area, b: Area, gap: Int) -> Bool {
  a.right + gap <= b.left
    or b.right + gap <= a.left
    or a.top + gap <= b.bottom
    or b.top + gap <= a.bottom
}

// One of those four ways to be clear.
pub spec type Way = left_of | right_of | below | above

pub spec fn Way.divides(self, a: Area, b: Area, gap: Int) -> Bool {
  match self {
    :left_of => a.right + gap <= b.left
    :right_of => b.right + gap <= a.left
    :below => a.top + gap <= b.bottom
    :above => b.top + gap <= a.bottom
  }
}

// Whether they're clear, and would stay so if the first slid on by any number of steps, whole or
// not.
pub spec fn stays_clear(moving: Area, still: Area, step: Vector, gap: Int) -> Bool {
  opaque

  every steps: Fraction {
    if steps.numerator >= 0 and steps.denominator > 0 {
      is_clear_after(moving, still, step, steps, gap)
    }
  }
}

// The plane is enlarged, to keep the numbers whole.
pub spec fn is_clear_after(
  moving: Area,
  still: Area,
  step: Vector,
  steps: Fraction,
  gap: Int,
) -> Bool {
  scale = steps.denominator
  are_clear(moving.times(scale).plus(step.times(steps.numerator)), still.times(scale), gap * scale)
}

pub spec fn Area.holds(self, inner: Area) -> Bool {
  @left <= inner.left and @bottom <= inner.bottom and inner.right <= @right and inner.top <= @top
}

pub spec fn Area.plus(self, shift: Vector) -> Area {
  Area {
    left: @left + shift.x,
    bottom: @bottom + shift.y,
    right: @right + shift.x,
    top: @top + shift.y,
  }
}

pub spec fn Area.times(self, scale: Int) -> Area {
  Area { left: @left * scale, bottom: @bottom * scale, right: @right * scale, top: @top * scale }
}

pub spec fn Vector.times(self, scale: Int) -> Vector { Vector { x: @x * scale, y: @y * scale } }

pub spec fn Vector.plus(self, other: Vector) -> Vector {
  Vector { x: @x + other.x, y: @y + other.y }
}

pub spec fn zero() -> Vector { Vector { x: 0, y: 0 } }
