// Finds the medians of many pixels' samples at once.

// A vector holds this many bytes.
pub const block = 64

// Returns the highest level that at least half of a pixel's usable samples are above. Takes a row
// for each lamp, with the samples rounded up, which doesn't change that, or zero if they're
// unusable, and the number that are usable. Bisection suits vectors better than a sort.
pub inline fn levels_of(rounded: [[u8; block]], usable: [u32; block]) -> [u8; block] {
  var levels = [u8(0); block], step = u8(128)
  while step > 0 {
    var higher = copy levels
    for x in 0..block { higher[x] |= step }
    above = count_above(rounded, higher)
    for x in 0..block {
      levels[x] = if above[x] >= usable[x] - usable[x] / 2 { higher[x] } else { levels[x] }
    }

    step /= 2
  }

  levels
}

pub inline fn count_above(rounded: [[u8; block]], levels: [u8; block]) -> [u32; block] {
  claim every x in 0..block {
    result[x] == number_above(rounded, x, levels[x], rounded.size)
  }

  var totals = [u32(0); block]
  for start in 0..rounded.size by 255 {
    // These can't wrap, since there are at most 255 samples.
    var counts = [u8(0); block]
    for i, row in rounded[start..min(start + 255, rounded.size)] {
      invariant every x in 0..block {
        counts[x] <= i and totals[x] + counts[x] == number_above(rounded, x, levels[x], start + i)
      }

      for x in 0..block { counts[x] +%= u8(row[x] > levels[x]) }
    }

    for x in 0..block { totals[x] += u32(counts[x]) }
  }

  totals
}

// How many of a pixel's first `count` samples are above a level.
pub spec fn number_above(rounded: [[u8; block]], x: Int, level: Int, count: Int) -> Int {
  require 0 <= x < block, count <= rounded.size

  if count <= 0 { return 0 }
  number_above(rounded, x, level, count - 1) + Int(rounded[count - 1][x] > level)
}
