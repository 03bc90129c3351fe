fn between(ends: [(Value, Value); 8]) -> Ranges {
  var ranges = [Range { low: 0, high: 0 }; 8]
  for k, (a, b) in ends { ranges[k] = Range { low: min(a, b), high: max(a, b) } }
  ranges
}

fn widths(ranges: Ranges) -> List<Int> { ranges.map(range => range.width) }

test "a range, worked by hand" {
  range = Range { low: -10, high: 29, width: 2 }
  expect [range.encode(-10), range.encode(-1), range.encode(0), range.encode(29)] == [0, 0, 1, 3]
  expect [range.decode(0), range.decode(1), range.decode(3)] == [-5, 5, 25]
  expect Range { low: -10, high: 29 }.decode(0) == 10
}

// A code never falls as its value rises, so the ends of the steps settle all the rest.
test "in a range of any size, both ends of each step get its number" {
  for size in 0..=2 * Int(pixels.max_value) {
    for width in [0, 1, 2, 3, 5, 8] {
      range = Range { low: -pixels.max_value, high: Value(size - pixels.max_value), width }
      step = range.step()
      for code in 0..=size / step {
        for offset in [code * step, min((code + 1) * step - 1, size)] {
          expect range.encode(Value(range.low + offset)) == code
        }
      }
    }
  }
}

test "twice the range, or four times the effect, earns one more bit" {
  var ranges = between([(0, 1023), (0, 511), (0, 255), (0, 255), (0, 255), (0, 0), (0, 0), (0, 1)])
  share_bits(edit ranges, [1, 1, 1, 4, 16, 9, 9, 1], 21)
  expect widths(ranges) == [5, 4, 3, 4, 5, 0, 0, 0]
}

// The squared error from rounding to the middle of a step, which is (step² - 1) / 12, times 12.
fn model_error(range: Range, width: Int, effect: u32) -> Int {
  step = (Int(range.high) - range.low + 1).ceil_div(1 << width)
  Int(effect) * (step * step - 1)
}

test "no other sharing leaves less error" (ends: [(Value, Value); 8], effects: Effects, bits: u8) {
  budget = Int(bits) % 60
  var ranges = between(ends)
  share_bits(edit ranges, effects, budget)

  // least[n] is the least error that any sharing of n bits gives the channels so far.
  var least = List.filled(budget + 1, 0), actual = 0
  for k, range in ranges {
    actual += model_error(range, range.width, effects[k])
    for n in reverse 0..budget + 1 {
      var best = Int.max_value()
      for width in 0..=min(n, max_width) {
        best = min(best, least[n - width] + model_error(range, width, effects[k]))
      }

      least[n] = best
    }
  }

  expect actual == least[budget]
}
