// Keeps the cloth around an object from changing it. A tile's pixels share their ranges and their
// bits, and a nearly black pixel's noise can give it any color at all.
import ./basis { term_count }
import ./pixels {
  Flags, Samples, Tile, Value, blue_channel, channel_count, max_value, plain_flag, red_channel,
  tile_pixels,
}

// A background pixel is plain, and its mean is at or below `black` in red, green and blue.
spec fn is_background(samples: Samples, black: Int, flags: [Flags; tile_pixels], at: Int) -> Bool {
  require 0 <= at < tile_pixels

  count = samples.photographs.size
  flags[at] == plain_flag
    and every color in 0..3 { total(samples, color, at, count) <= black * count }
}

// The sum of a pixel's first `count` samples.
spec fn total(samples: Samples, color: Int, at: Int, count: Int) -> Int {
  require 0 <= color < 3, 0 <= at < tile_pixels, count <= samples.photographs.size

  if count <= 0 { return 0 }
  total(samples, color, at, count - 1) + samples.level(count - 1, color, at)
}

const gray = 1 << pixels.ratio_bits

type Mask = [Bool; tile_pixels]

// Makes a fitted tile's background black.
pub simd fn blacken(samples: Samples, black: u8, edit tile: Tile) {
  claim tile.flags == (old tile).flags

  // The object keeps its values, and the background loses its brightness.
  claim every k in 0..channel_count {
    every at in 0..tile_pixels {
      if not is_background(samples, black, tile.flags, at) {
        tile.channels[k][at] == (old tile).channels[k][at]
      } else if k < term_count {
        tile.channels[k][at] == 0
      }
    }
  }

  // The background's color doesn't widen the object's ranges.
  claim every k in term_count..channel_count {
    every at in 0..tile_pixels {
      if is_background(samples, black, tile.flags, at) {
        is_free(tile.channels[k][at], (old tile).channels[k], find(samples, black, tile.flags))
      }
    }
  }

  if not tile.flags.has(plain_flag) { return }
  found = find(samples, black, tile.flags)
  for k in 0..term_count { fill(edit tile.channels[k], found, 0) }
  red = nearest_to_gray(tile.channels[red_channel], found)
  blue = nearest_to_gray(tile.channels[blue_channel], found)
  fill(edit tile.channels[red_channel], found, red)
  fill(edit tile.channels[blue_channel], found, blue)
}

inline fn fill(edit values: [Value; tile_pixels], places: Mask, value: Value) {
  claim every at in 0..tile_pixels {
    values[at] == if places[at] { value } else { (old values)[at] }
  }

  for at in 0..tile_pixels {
    values[at] = if places[at] { value } else { values[at] }
  }
}

inline fn find(samples: Samples, black: u8, flags: [Flags; tile_pixels]) -> Mask {
  claim every at in 0..tile_pixels { result[at] == is_background(samples, black, flags, at) }

  limit = u64(black) * u64(samples.photographs.size)
  var found = [false; tile_pixels]
  for at in 0..tile_pixels { found[at] = flags[at] == plain_flag }
  for color in 0..(if samples.is_gray { 1 } else { 3 }) {
    totals = totals_of(samples, color)
    for at in 0..tile_pixels { found[at] &= totals[at] <= limit }
  }

  found
}

inline fn totals_of(samples: Samples, color: Int) -> [u64; tile_pixels] {
  require 0 <= color < 3
  claim if color == 0 or not samples.is_gray {
    every at in 0..tile_pixels {
      result[at] == total(samples, color, at, samples.photographs.size)
    }
  }

  var totals = [u64(0); tile_pixels]
  for i, planes in samples.photographs {
    // With this, the sums need no guard against overflow.
    invariant every at in 0..tile_pixels { totals[at] <= 255 * i }

    for at in 0..tile_pixels { totals[at] += u64(planes[color][at]) }
  }

  totals
}

// A color's ratio costs no bits if it's between two of the object's, or gray if there are none.
spec fn is_free(ratio: Int, ratios: [Value; tile_pixels], is_left_out: Mask) -> Bool {
  if every at in 0..tile_pixels { is_left_out[at] } { return ratio == gray }
  (any at in 0..tile_pixels { not is_left_out[at] and ratios[at] <= ratio })
    and any at in 0..tile_pixels { not is_left_out[at] and ratio <= ratios[at] }
}

// Black comes back up to half a step brighter, so it should have as little tint as it can.
inline fn nearest_to_gray(ratios: [Value; tile_pixels], is_left_out: Mask) -> Value {
  claim is_free(result, ratios, is_left_out)

  var low: Value = max_value, high: Value = -max_value
  for at, ratio in ratios {
    invariant (low == max_value and high == -max_value and every i in 0..at { is_left_out[i] })
      or (low <= high
        and (any i in 0..at { not is_left_out[i] and ratios[i] == low })
        and any i in 0..at { not is_left_out[i] and ratios[i] == high })

    low = min(low, if is_left_out[at] { max_value } else { ratio })
    high = max(high, if is_left_out[at] { -max_value } else { ratio })
  }

  if low <= high { min(max(low, gray), high) } else { gray }
}
