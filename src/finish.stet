// Turns each pixel's fit into the values and the flags that a tile holds.
part of fit

simd fn Fitter.finish(self, samples: Samples, first: StripStart, edit tile: Tile) {
  require samples.photographs.size == @lamps.size
  claim every at in 0..first { tile.flags[at] == (old tile).flags[at] }
  claim every at in first..first + lanes {
    if @usable_counts[at] < 6 { tile.flags[at] == pixels.plain_flag }
  }

  rows = to_rows(row_at(@fits.solutions, first))
  plain = @find_plain(first, rows)
  sums = @sum_colors(samples, first, plain, rows[sum_lane])
  @store_values(first, plain, rows, sums, edit tile)
  @store_flags(first, plain, edit tile.flags)
}

// All ones or zero, for each pixel of a strip.
type StripMask = [u32; lanes]

// A strip's solutions, with a row for each of their lanes.
type SolutionRows = [Row; 8]

inline fn Fitter.find_plain(self, first: StripStart, rows: SolutionRows) -> StripMask {
  claim every x in 0..lanes {
    if @usable_counts[first + x] < 6 { result[x] != 0 }
  }

  // Too few samples should have left no solution, but only a count is safe from rounding.
  var plain: StripMask = [0; lanes]
  for x in 0..lanes {
    plain[x] = if @usable_counts[first + x] < term_count { u32.max_value() } else { 0 }
  }

  // A polynomial that's too large to store is far beyond black or white where it had no samples.
  // Samples that are too bunched leave NaN, which fails this test too.
  for k in 0..term_count {
    for x in 0..lanes {
      is_storable = rows[k][x].abs() <= F32(max_value >> pixels.coefficient_bits)
      plain[x] = if is_storable { plain[x] } else { u32.max_value() }
    }
  }

  plain
}

data ColorSums { brightness: Row, red: Row, blue: Row }

// A fitted pixel takes its color from the chosen samples, and a plain one from all of them.
inline fn Fitter.sum_colors(
  self,
  samples: Samples,
  first: StripStart,
  plain: StripMask,
  chosen_brightness: Row,
) -> ColorSums {
  require samples.photographs.size == @lamps.size

  var brightness = copy chosen_brightness
  if masks.bitmask_x16(x => plain[x] != 0) != 0 {
    all = total_brightness(samples, first)
    for x in 0..lanes {
      brightness[x] = if plain[x] != 0 { all[x] } else { brightness[x] }
    }
  }

  var red = copy brightness, blue = copy brightness
  if not samples.is_gray {
    (red, blue) = ([0.0; lanes], [0.0; lanes])
    for w, words in @fits.chosen {
      var counted: [u32; lanes] = row_at(words, first)
      for x in 0..lanes { counted[x] |= plain[x] }
      for_each_lamp(w, @lamps.size, (i, bit) => {
        planes = samples.photographs[i]
        for x in 0..lanes {
          (more_red, more_blue) =
            (red[x] + F32(planes[0][first + x]), blue[x] + F32(planes[2][first + x]))
          counts = (counted[x] & bit) != 0
          (red[x], blue[x]) =
            (if counts { more_red } else { red[x] }, if counts { more_blue } else { blue[x] })
        }
      })
    }
  }

  ColorSums { brightness, red, blue }
}

// A plain pixel's polynomial is flat, at its mean brightness.
inline fn Fitter.store_values(
  self,
  first: StripStart,
  plain: StripMask,
  rows: SolutionRows,
  sums: ColorSums,
  edit tile: Tile,
) {
  count = F32(@lamps.size)
  for k in 0..term_count {
    for x in 0..lanes {
      flat = if k == 0 { sums.brightness[x] / count } else { 0.0 }
      coefficient = if plain[x] != 0 { flat } else { rows[k][x] }
      tile.channels[k][first + x] = to_value(coefficient, pixels.coefficient_bits)
    }
  }

  for x in 0..lanes {
    tile.channels[red_channel][first + x] = ratio(sums.red[x], sums.brightness[x])
    tile.channels[blue_channel][first + x] = ratio(sums.blue[x], sums.brightness[x])
  }
}

inline fn Fitter.store_flags(
  self,
  first: StripStart,
  plain: StripMask,
  edit flags: [pixels.Flags; tile_pixels],
) {
  claim every at in 0..first { flags[at] == (old flags)[at] }
  claim every at in first..first + lanes {
    if plain[at - first] != 0 { flags[at] == pixels.plain_flag }
  }

  var kept = [u32(0); lanes]
  for words in @fits.chosen {
    for x in 0..lanes { kept[x] += u32(words[first + x].count_ones()) }
  }

  for x in 0..lanes {
    is_poor = @is_poor(first + x, kept[x])
    flags[first + x] = if plain[x] != 0 {
      pixels.plain_flag
    } else if is_poor {
      pixels.poor_flag
    } else {
      0
    }
  }
}

inline fn total_brightness(samples: Samples, first: StripStart) -> Row {
  step = Int(not samples.is_gray)
  var total: Row = [0.0; lanes]
  for planes in samples.photographs {
    for x in 0..lanes {
      at = first + x
      total[x] += brightness_of(
        i32(planes[0][at]) + i32(planes[step][at]) + i32(planes[2 * step][at])
      )
    }
  }

  total
}

// Black counts as gray.
inline fn ratio(part: F32, brightness: F32) -> Value {
  to_value(if brightness > 0.0 { part / brightness } else { 1.0 }, pixels.ratio_bits)
}

// The clamp never acts: a coefficient's size has been tested, and a ratio is at most 3.
inline fn to_value(number: F32, fraction_bits: Int) -> Value {
  Value((number * F32(1 << fraction_bits)).round().to_int_clamped(-max_value, max_value))
}
