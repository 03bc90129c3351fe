// Decides which of a pixel's samples to trust, and fits the pixel to those.
//
// A sample that's black or clipped is never used. The fit starts from those that are near the
// pixel's median, which a few shadows and glints can't move far. Each round then sets aside the
// samples that the polynomial misses worst, takes back any that it has come to agree with, and fits
// again. No pixel's result depends on the others in its strip.
import ./basis { Weights, term_count }
import ./least_squares { Row, Solution, Terms }
import ./pixels { Samples, Strip, Tile, Value, blue_channel, lanes, max_value, red_channel }

// A sample is usable if its brightest channel is above the capture's black level, and below this.
const clipped = 255

// A sample that's within this many levels of the polynomial, plus this share of the pixel's median,
// is neither a shadow nor a glint. That leaves room for noise, and for a quadratic's misfit to a
// matte surface.
const noise_levels: F32 = 3.0
const misfit_share: F32 = 0.125

// An outlier drags the polynomial away from good samples too, so a round only sets aside those that
// miss by more than this share of the worst miss.
const worst_share: F32 = 0.6
const max_rounds = 8

// Above this gain, the samples are too few or too bunched to determine the polynomial.
const max_gain: F32 = 32.0

const zeros: Row = [0.0; lanes]

// The rows are scratch space, with one for each lamp. Those that hold a yes or a no have 1 or 0.
pub type Fitter {
  lamps: List<Terms>,
  black: u8,
  red: List<Row>,
  blue: List<Row>,
  brightness: List<Row>,
  usable: List<Row>,
  chosen: List<Row>,
  misses: List<Row>,
}

pub fn Fitter.new(lamps: [Weights], black: u8) -> Fitter {
  rows = List.filled(lamps.size, zeros)
  Fitter {
    lamps: lamps.map(weights => Terms.new(weights)),
    black,
    red: rows,
    blue: rows,
    brightness: rows,
    usable: rows,
    chosen: rows,
    misses: rows,
  }
}

pub fn Fitter.fit(edit self, samples: Samples, edit tile: Tile) {
  for y in 0..lanes {
    strip = @fit_strip(samples, y)
    for x, quality in strip.quality { tile.flags[y * lanes + x] = pixels.Flags(Int(quality)) }
    for k, values in strip.channels { tile.channels[k].chunk(y, lanes).copy_from(values) }
  }
}

simd fn Fitter.fit_strip(edit self, samples: Samples, y: Int) -> Strip {
  require samples.photographs.size == @lamps.size, 0 <= y < lanes

  @load(samples, y)
  median = @median()
  var tolerance = zeros
  for x in 0..lanes { tolerance[x] = noise_levels + misfit_share * median[x] }

  var solution = @first_fit(median)
  var is_settled = [false; lanes]
  for _ in 0..max_rounds {
    is_settled = @choose_again(solution, tolerance)
    if is_settled.all(settled => settled) { break }
    solution = @solve()
  }

  @finish(solution, @find_poor(median, is_settled))
}

inline fn Fitter.load(edit self, samples: Samples, y: Int) {
  step = Int(not samples.is_gray)
  for i, planes in samples.photographs {
    for x in 0..lanes {
      at = y * lanes + x
      (red, green, blue) = (i32(planes[0][at]), i32(planes[step][at]), i32(planes[2 * step][at]))
      brightest = max(max(red, green), blue)
      @red[i][x] = F32(red)
      @blue[i][x] = F32(blue)
      @brightness[i][x] = F32(red + green + blue) * (1.0 / 3.0)
      @usable[i][x] = if (brightest > i32(@black)) & (brightest < clipped) { 1.0 } else { 0.0 }
    }
  }
}

// The median of the usable samples, to the nearest level. Bisection suits vectors better than a
// sort.
inline fn Fitter.median(self) -> Row {
  var median = [F32(128); lanes], step = F32(64)
  for _ in 0..8 {
    var balance = zeros
    for i in 0..@lamps.size {
      for x in 0..lanes {
        balance[x] += if @brightness[i][x] > median[x] { @usable[i][x] } else { -@usable[i][x] }
      }
    }

    for x in 0..lanes {
      median[x] += if balance[x] >= 0.0 { step } else { -step }
    }

    step *= 0.5
  }

  median
}

// Starts from the samples between half and twice the median, or if those are too few, from all the
// usable ones.
inline fn Fitter.first_fit(edit self, median: Row) -> Solution {
  for i in 0..@lamps.size {
    for x in 0..lanes {
      is_near = (@brightness[i][x] >= 0.5 * median[x]) & (@brightness[i][x] <= 2.0 * median[x])
      @chosen[i][x] = if is_near { @usable[i][x] } else { 0.0 }
    }
  }

  near = @solve()
  if near.gain.all(gain => gain <= max_gain) { return near }

  for i in 0..@lamps.size {
    for x in 0..lanes {
      @chosen[i][x] = if near.gain[x] <= max_gain { @chosen[i][x] } else { @usable[i][x] }
    }
  }

  @solve()
}

fn Fitter.solve(self) -> Solution { least_squares.solve(@lamps, @brightness, @chosen) }

// Returns which pixels kept the samples that they had.
inline fn Fitter.choose_again(edit self, solution: Solution, tolerance: Row) -> [Bool; lanes] {
  var cutoff = tolerance
  for i, lamp in @lamps {
    for x in 0..lanes {
      miss = (@brightness[i][x] - solution.predict(lamp, x)).abs()
      @misses[i][x] = miss
      share = worst_share * miss * @chosen[i][x]
      cutoff[x] = if share > cutoff[x] { share } else { cutoff[x] }
    }
  }

  var changes = zeros
  for i in 0..@lamps.size {
    for x in 0..lanes {
      // A sample gets no benefit from a worse one's cutoff when it comes back. Two shadows that
      // came back together could bend the polynomial enough to hide each other.
      allowed = if @chosen[i][x] > 0.0 { cutoff[x] } else { tolerance[x] }
      agrees = if @misses[i][x] <= allowed { @usable[i][x] } else { 0.0 }
      chosen = if solution.gain[x] <= max_gain { agrees } else { @chosen[i][x] }
      changes[x] += (chosen - @chosen[i][x]).abs()
      @chosen[i][x] = chosen
    }
  }

  var is_settled = [false; lanes]
  for x in 0..lanes { is_settled[x] = changes[x] == 0.0 }
  is_settled
}

// A fit is poor if its choice of samples never settled, or left out more than a third of them. It's
// also poor if it misses the usable samples by more than the pixel is bright. That's a pit where
// dim shadows have outvoted the few lamps that reach it, or a dark mirror, which looks the same.
inline fn Fitter.find_poor(self, median: Row, is_settled: [Bool; lanes]) -> [Bool; lanes] {
  var kept = zeros, squares = zeros
  for i in 0..@lamps.size {
    for x in 0..lanes {
      kept[x] += @chosen[i][x]
      squares[x] += @usable[i][x] * @misses[i][x] * @misses[i][x]
    }
  }

  count = F32(@lamps.size)
  var is_poor = [false; lanes]
  for x in 0..lanes {
    is_outvoted = squares[x] > count * median[x] * median[x]
    is_poor[x] = (not is_settled[x]) | (3.0 * kept[x] < 2.0 * count) | is_outvoted
  }

  is_poor
}

inline fn Fitter.finish(self, solution: Solution, is_poor: [Bool; lanes]) -> Strip {
  var is_fitted = zeros
  for x in 0..lanes {
    is_fitted[x] = if solution.gain[x] <= max_gain { 1.0 } else { 0.0 }
  }

  // A polynomial that's too large to store is far beyond black or white where it had no samples.
  for k in 0..term_count {
    for x in 0..lanes {
      is_storable = solution.coefficients[k][x].abs() <= F32(max_value >> pixels.coefficient_bits)
      is_fitted[x] = if is_storable { is_fitted[x] } else { 0.0 }
    }
  }

  // A fitted pixel takes its color from the chosen samples, and a plain one from all of them.
  var count = zeros, red = zeros, blue = zeros, brightness = zeros
  for i in 0..@lamps.size {
    for x in 0..lanes {
      share = max(@chosen[i][x], 1.0 - is_fitted[x])
      count[x] += share
      red[x] += share * @red[i][x]
      blue[x] += share * @blue[i][x]
      brightness[x] += share * @brightness[i][x]
    }
  }

  var strip = Strip {}
  for k in 0..term_count {
    for x in 0..lanes {
      flat = if k == 0 { brightness[x] / count[x] } else { 0.0 }
      coefficient = if is_fitted[x] > 0.0 { solution.coefficients[k][x] } else { flat }
      strip.channels[k][x] = to_value(coefficient, pixels.coefficient_bits)
    }
  }

  for x in 0..lanes {
    strip.channels[red_channel][x] = ratio(red[x], brightness[x])
    strip.channels[blue_channel][x] = ratio(blue[x], brightness[x])
    strip.quality[x] = if is_fitted[x] == 0.0 { :plain } else if is_poor[x] { :poor } else { :good }
  }

  strip
}

// Black counts as gray, so that it doesn't widen the range of its tile's colors.
inline fn ratio(part: F32, brightness: F32) -> Value {
  to_value(if brightness > 0.0 { part / brightness } else { 1.0 }, pixels.ratio_bits)
}

// The clamp never acts: a coefficient's size has been tested, and a ratio is at most 3.
inline fn to_value(number: F32, fraction_bits: Int) -> Value {
  Value((number * F32(1 << fraction_bits)).round().to_int_clamped(-max_value, max_value))
}
