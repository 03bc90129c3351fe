import random

test "the squares have the totals of the rows that are left" (seed: u8) {
  var rng = random.new(u64(seed))
  (width, height, reach) = (1 + rng.below(12), 1 + rng.below(6), rng.below(14))
  (left, dropped) = (rng.below(width), rng.below(height + 1))
  rows = List.filled_by(height, _ => {
    List.filled_by(width, _ => {
      (first, second) = (rng.below(2 * tilts.unit) - tilts.unit, rng.below(tilts.unit))
      Tilt { first: i32(first), second: i32(second), count: i32(rng.below(2)) }
    })
  })

  var window = Window.new(width)
  for row in rows { window.add_bottom_row(row) }
  for _ in 0..dropped { window.drop_top_row() }
  squares = window.squares(left, width, reach)
  expect squares.size == width - left
  for x in left..width {
    total = squares[x - left]
    near = rows[dropped..].flat_map(row => copy row[max(x - reach, 0)..min(x + reach + 1, width)])
    expect total.first == near.sum(tilt => Int(tilt.first))
    expect total.second == near.sum(tilt => Int(tilt.second))
    expect total.count == near.sum(tilt => Int(tilt.count))
  }
}
