type Position = Int where 0 <= it <= 12

fn between(low: Int, high: Int) -> Range { Range { low, high } }

test "heights agree with a plain list" (raises: List<(Position, Position, i8)>) {
  var heights = Heights.new(raises.map(((low, high, _)) => between(low, high)))
  var model = List.filled(12, ground)
  for (low, high, height) in raises {
    heights.raise(between(low, high), height)
    for at in low..high { model[at] = max(model[at], height) }
  }

  for high in 0..=12 {
    for low in 0..=high {
      expect heights.highest(between(low, high)) == (model[low..high].max() else ground)
    }
  }
}

test "a range holds its low end, but not its high end" {
  var heights = Heights.new([between(-5, 5)])
  heights.raise(between(-5, 5), 7)
  expect heights.highest(between(-9, -4)) == 7 and heights.highest(between(4, 9)) == 7
  expect heights.highest(between(-9, -5)) == ground and heights.highest(between(5, 9)) == ground
}
