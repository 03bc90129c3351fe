// Decides which of a pixel's samples to trust, and fits the pixel to those.
//
// A sample that's black or clipped is never used. The fit starts from those that are near the
// pixel's median, which a few shadows and glints can't move far. Each round then sets aside the
// samples that the polynomial misses worst, takes back any that it has come to agree with, and fits
// again. No pixel's result depends on the others in its tile. plain.tests does the same for one
// pixel.
//
// Most pixels settle in a round or two, and a few take many. So after each round, those that
// haven't are moved to the front of a queue, where they fill whole vectors again.
import masks
import ./basis { Weights, term_count }
import ./least_squares {
  Id, Inverses, Row, Solution, Terms, Words, for_each_lamp, queue_size, row_at, sum_lane, to_rows,
}
import ./pixels {
  Planes, Samples, Tile, Value, blue_channel, lanes, max_value, red_channel, tile_pixels,
}

// A sample is usable if its brightest channel is above the capture's black level, and below this.
const clipped = 255

// A sample that's within this many levels of the polynomial, plus this share of the pixel's median,
// is neither a shadow nor a glint. That leaves room for noise, and for a quadratic's misfit to a
// matte surface.
const noise_levels: F32 = 3.0
const misfit_share: F32 = 0.125

// An outlier drags the polynomial away from good samples too, so a round only sets aside those that
// miss by more than this share of the worst miss.
const worst_share: F32 = 0.6
const max_rounds = 8

const zeros: Row = [0.0; lanes]

// Medians are found in bytes, of which a vector holds this many.
const block = 64

// Where a strip or a block starts, in a tile or in the queue.
type Start = Int where 0 <= it <= tile_pixels - lanes
type BlockStart = Int where 0 <= it <= tile_pixels - block

// The pixels that haven't settled. There's a brightness for each lamp, which is zero if its sample
// is unusable.
type Queue {
  places: [u32; queue_size],
  medians: [F32; queue_size],
  brightness: List<[F32; queue_size]>,
  usable: List<Words>,
  chosen: List<Words>,
  ids: [Id; tile_pixels],
}

// The latest fit of each of the tile's pixels.
type Fits { solutions: [Solution; tile_pixels], chosen: List<Words>, is_poor: [u32; tile_pixels] }

pub type Fitter {
  lamps: List<Terms>,
  black: u8,
  inverses: Inverses,
  queue: Queue,
  fits: Fits,

  // These are scratch space, with an item for each lamp or each word of them.
  rounded: List<[u8; block]>,
  misses: List<Row>,
  next: List<[u32; lanes]>,
}

pub fn Fitter.new(weights: [Weights], black: u8) -> Fitter {
  lamps = weights.map(least_squares.terms_of)
  words = List<Words>.filled(least_squares.word_count(lamps.size), [0; queue_size])
  Fitter {
    lamps,
    black,
    inverses: Inverses.new(lamps),
    queue: Queue {
      places: [0; queue_size],
      medians: [0.0; queue_size],
      brightness: List.filled(lamps.size, [0.0; queue_size]),
      usable: words,
      chosen: words,
      ids: [0; tile_pixels],
    },
    fits: Fits { solutions: [[0.0; 8]; tile_pixels], chosen: words, is_poor: [0; tile_pixels] },
    rounded: List.filled(lamps.size, [0; block]),
    misses: List.filled(lamps.size, zeros),
    next: List.filled(words.size, [0; lanes]),
  }
}

pub fn Fitter.fit(edit self, samples: Samples, edit tile: Tile) {
  require samples.photographs.size == @lamps.size

  for first in 0..tile_pixels by block { @load(samples, first) }
  @make_first_choices()

  var count = tile_pixels
  for round in 0..=max_rounds {
    if round > 0 { @inverses.find(@queue.chosen, count, edit @queue.ids) }
    var unsettled = 0
    for first in 0..count by lanes {
      size = min(lanes, count - first)
      coefficients = @solve(first, size)
      if round == max_rounds {
        for place in @queue.places[first..first + size] { @fits.is_poor[place] = 1 }
      } else {
        changed = @choose_again(first, size, coefficients)
        if changed != 0 { @requeue(first, changed, unsettled) }
        unsettled += changed.count_ones()
      }
    }

    if unsettled == 0 { break }
    count = unsettled
  }

  for first in 0..tile_pixels by lanes { @finish(samples, first, edit tile) }
}

inline fn brightness_of(sum: i32) -> F32 { F32(sum) * (1.0 / 3.0) }

// Puts a block of pixels in the queue, with their medians.
simd fn Fitter.load(edit self, samples: Samples, first: BlockStart) {
  require samples.photographs.size == @lamps.size

  black = @black
  for i, planes in samples.photographs {
    edit brightness = @queue.brightness[i][first..first + block]
    var rounded = [u8(0); block]
    if samples.is_gray {
      for x in 0..block {
        level = planes[0][first + x]
        rounded[x] = if (level > black) & (level < clipped) { level } else { 0 }
      }

      for x in 0..block { brightness[x] = F32(i32(rounded[x])) }
    } else {
      var usable = [[u8(0); block]; 3], sums = [u16(0); block]
      for x in 0..block {
        (red, green, blue) = (planes[0][first + x], planes[1][first + x], planes[2][first + x])
        brightest = max(max(red, green), blue)
        is_usable = (brightest > black) & (brightest < clipped)
        usable[0][x] = if is_usable { red } else { 0 }
        usable[1][x] = if is_usable { green } else { 0 }
        usable[2][x] = if is_usable { blue } else { 0 }
      }

      for x in 0..block {
        sums[x] = u16(usable[0][x]) + u16(usable[1][x]) + u16(usable[2][x])
      }

      for x in 0..block { rounded[x] = u8((sums[x] + 2) / 3) }
      for x in 0..block { brightness[x] = brightness_of(i32(sums[x])) }
    }

    @rounded[i] = rounded
  }

  medians = median_levels(@rounded)
  for x in 0..block {
    @queue.medians[first + x] = F32(medians[x]) + 0.5
    @queue.places[first + x] = u32(first + x)
    @fits.is_poor[first + x] = 0
  }
}

// The highest level that at least half of the usable samples are above. They've been rounded up,
// which doesn't change that. Bisection suits vectors better than a sort.
inline fn median_levels(rounded: [[u8; block]]) -> [u8; block] {
  var levels = [u8(0); block]
  usable = count_above(rounded, levels)
  var step = u8(128)
  while step > 0 {
    var higher = copy levels
    for x in 0..block { higher[x] |= step }
    above = count_above(rounded, higher)
    for x in 0..block {
      levels[x] = if above[x] >= usable[x] - usable[x] / 2 { higher[x] } else { levels[x] }
    }

    step /= 2
  }

  levels
}

inline fn count_above(rounded: [[u8; block]], levels: [u8; block]) -> [u32; block] {
  var totals = [u32(0); block]
  for start in 0..rounded.size by 255 {
    // These can't wrap, since there are at most 255 samples.
    var counts = [u8(0); block]
    for row in rounded[start..min(start + 255, rounded.size)] {
      for x in 0..block { counts[x] +%= u8(row[x] > levels[x]) }
    }

    for x in 0..block { totals[x] += u32(counts[x]) }
  }

  totals
}

// Starts from the samples between half and twice the median, or if those are too few, from all the
// usable ones.
simd fn Fitter.make_first_choices(edit self) {
  for first in 0..tile_pixels by lanes {
    medians = row_at(@queue.medians, first)
    for w in 0..@next.size {
      var usable = [u32(0); lanes], near = [u32(0); lanes]
      for_each_lamp(w, @lamps.size, (i, bit) => {
        brightness = row_at(@queue.brightness[i], first)
        for x in 0..lanes {
          is_near = (brightness[x] >= 0.5 * medians[x]) & (brightness[x] <= 2.0 * medians[x])
          usable[x] = if brightness[x] > 0.0 { usable[x] | bit[x] } else { usable[x] }
          near[x] = if is_near { near[x] | bit[x] } else { near[x] }
        }
      })

      @queue.usable[w][first..first + lanes].copy_from(usable)
      @queue.chosen[w][first..first + lanes].copy_from(near)
    }
  }

  @inverses.find(@queue.chosen, tile_pixels, edit @queue.ids)
  var changes = u32(0)
  for at, id in @queue.ids {
    if @inverses.is_determined(id) { continue }
    for w, usable in @queue.usable {
      changes |= @queue.chosen[w][at] ^ usable[at]
      @queue.chosen[w][at] = usable[at]
    }
  }

  if changes != 0 { @inverses.find(@queue.chosen, tile_pixels, edit @queue.ids) }
  for w, chosen in @queue.chosen { @fits.chosen[w] = chosen }
}

// Fits a strip of the queue, and returns a row for each coefficient.
simd fn Fitter.solve(edit self, first: Start, size: Size) -> [Row; 8] {
  require size <= lanes

  var sums = [zeros; term_count]
  for w, words in @queue.chosen {
    chosen = row_at(words, first)
    for_each_lamp(w, @lamps.size, (i, bit) => {
      var brightness = row_at(@queue.brightness[i], first)
      for x in 0..lanes {
        brightness[x] = if (chosen[x] & bit[x]) != 0 { brightness[x] } else { 0.0 }
        sums[0][x] += brightness[x]
      }

      for k in 1..term_count {
        for x in 0..lanes { sums[k][x] = brightness[x].mul_add(@lamps[i][k], sums[k][x]) }
      }
    })
  }

  moments = sums
  var solutions: [Solution; lanes] = [[0.0; 8]; lanes]
  for x in 0..size {
    solutions[x] = @inverses.solve(@queue.ids[first + x], moments, x)
    @fits.solutions[@queue.places[first + x]] = solutions[x]
  }

  to_rows(solutions)
}

// Leaves a strip's new choices in `next`, and returns a bit for each pixel whose choice has
// changed.
simd fn Fitter.choose_again(edit self, first: Start, size: Size, rows: [Row; 8]) -> u16 {
  require size <= lanes

  medians = row_at(@queue.medians, first)
  var tolerance = zeros, worst = zeros, squares = zeros
  for x in 0..lanes { tolerance[x] = noise_levels + misfit_share * medians[x] }
  coefficients = copy rows
  for w, words in @queue.chosen {
    chosen = row_at(words, first)
    var agreeing = [u32(0); lanes]
    for_each_lamp(w, @lamps.size, (i, bit) => {
      var misses = coefficients[0]
      for k in 1..term_count {
        for x in 0..lanes {
          misses[x] = coefficients[k][x].mul_add(@lamps[i][k], misses[x])
        }
      }

      brightness = row_at(@queue.brightness[i], first)
      for x in 0..lanes {
        misses[x] = (brightness[x] - misses[x]).abs()
        larger = if misses[x] > worst[x] { misses[x] } else { worst[x] }
        worst[x] = if (chosen[x] & bit[x]) != 0 { larger } else { worst[x] }
        agreeing[x] = if misses[x] <= tolerance[x] { agreeing[x] | bit[x] } else { agreeing[x] }
        squares[x] = misses[x].mul_add(misses[x], squares[x])
      }

      @misses[i] = misses
    })

    for x in 0..lanes { @next[w][x] = agreeing[x] & @queue.usable[w][first + x] }
  }

  // A sample gets no benefit from a worse one's cutoff when it comes back. Two shadows that came
  // back together could bend the polynomial enough to hide each other.
  var cutoff = zeros
  for x in 0..lanes { cutoff[x] = worst_share * worst[x] }
  if lanes_where(size, x => cutoff[x] > tolerance[x]) != 0 {
    for w, words in @queue.chosen {
      var spared = [u32(0); lanes]
      for_each_lamp(w, @lamps.size, (i, bit) => {
        misses = @misses[i]
        for x in 0..lanes {
          spared[x] = if misses[x] <= cutoff[x] { spared[x] | bit[x] } else { spared[x] }
        }
      })

      for x in 0..lanes { @next[w][x] |= spared[x] & words[first + x] }
    }
  }

  var changes = [u32(0); lanes]
  for w, words in @queue.chosen {
    for x in 0..lanes { changes[x] |= @next[w][x] ^ words[first + x] }
  }

  // A pixel that can't be fitted has settled too.
  changed = lanes_where(size, x => (changes[x] != 0) & (coefficients[0][x] == coefficients[0][x]))

  // These squares include the unusable samples, and are rounded differently, so they only tell
  // which pixels are worth a closer look.
  count = F32(@lamps.size)
  suspects = lanes_where(size, x => 1.25 * squares[x] > count * medians[x] * medians[x]) & ~changed
  if suspects != 0 { @flag_outvoted(first, suspects) }
  changed
}

inline fn lanes_where(size: Size, test: fn(masks.Lane16) -> Bool) -> u16 {
  require size <= lanes

  masks.bitmask_x16(test) & u16((1 << size) - 1)
}

// A fit is poor if it misses the usable samples by more than the pixel is bright. That's a pit
// where dim shadows have outvoted the few lamps that reach it, or a dark mirror, which looks the
// same.
simd fn Fitter.flag_outvoted(edit self, first: Start, suspects: u16) {
  var squares = zeros
  for i, misses in @misses {
    brightness = row_at(@queue.brightness[i], first)
    for x in 0..lanes {
      square = misses[x] * misses[x]
      squares[x] += if brightness[x] > 0.0 { square } else { 0.0 }
    }
  }

  (count, medians) = (F32(@lamps.size), row_at(@queue.medians, first))
  var outvoted = suspects & lanes_where(lanes, x => squares[x] > count * medians[x] * medians[x])
  while outvoted != 0 {
    @fits.is_poor[@queue.places[first + outvoted.trailing_zeros()]] = 1
    outvoted &= outvoted - 1
  }
}

// Moves some of a strip's pixels to `to` in the queue, with their new choices. The rest of the
// vector that's stored there only covers pixels that this round has finished with.
simd fn Fitter.requeue(edit self, first: Start, changed: u16, to: Start) {
  require to <= first

  var sources = [u32(0); lanes], count = 0
  for x in 0..lanes {
    sources[count] = u32(x)
    count += Int((changed >> x) & 1)
  }

  order = sources
  move_lanes(row_at(@queue.places, first), order, edit @queue.places, to)
  move_lanes(row_at(@queue.medians, first), order, edit @queue.medians, to)
  for edit brightness in @queue.brightness {
    move_lanes(row_at(brightness, first), order, edit brightness, to)
  }

  for w, next in @next {
    move_lanes(row_at(@queue.usable[w], first), order, edit @queue.usable[w], to)
    move_lanes(next, order, edit @queue.chosen[w], to)
    for at in to..to + count { @fits.chosen[w][@queue.places[at]] = @queue.chosen[w][at] }
  }
}

inline fn move_lanes<T: Plain>(
  row: [T; lanes],
  order: [u32; lanes],
  edit items: [T; queue_size],
  to: Start,
) {
  var moved = row
  for x in 0..lanes { moved[x] = row[order[x] % lanes] }
  items[to..to + lanes].copy_from(moved)
}

simd fn Fitter.finish(self, samples: Samples, first: Start, edit tile: Tile) {
  require samples.photographs.size == @lamps.size

  rows = to_rows(row_at(@fits.solutions, first))

  // A polynomial that's too large to store is far beyond black or white where it had no samples.
  var plain = [u32(0); lanes]
  for k in 0..term_count {
    for x in 0..lanes {
      is_storable = rows[k][x].abs() <= F32(max_value >> pixels.coefficient_bits)
      plain[x] = if is_storable { plain[x] } else { u32.max_value() }
    }
  }

  // A fitted pixel takes its color from the chosen samples, and a plain one from all of them.
  var total = copy rows[sum_lane]
  if lanes_where(lanes, x => plain[x] != 0) != 0 {
    all = total_brightness(samples, first)
    for x in 0..lanes {
      total[x] = if plain[x] != 0 { all[x] } else { total[x] }
    }
  }

  var red = copy total, blue = copy total, kept = [u32(0); lanes]
  if not samples.is_gray {
    (red, blue) = (zeros, zeros)
    for w, words in @fits.chosen {
      var counted = row_at(words, first)
      for x in 0..lanes { counted[x] |= plain[x] }
      for_each_lamp(w, @lamps.size, (i, bit) => {
        planes = samples.photographs[i]
        for x in 0..lanes {
          (more_red, more_blue) =
            (red[x] + F32(planes[0][first + x]), blue[x] + F32(planes[2][first + x]))
          counts = (counted[x] & bit[x]) != 0
          (red[x], blue[x]) =
            (if counts { more_red } else { red[x] }, if counts { more_blue } else { blue[x] })
        }
      })
    }
  }

  count = F32(@lamps.size)
  for k in 0..term_count {
    for x in 0..lanes {
      flat = if k == 0 { total[x] / count } else { 0.0 }
      coefficient = if plain[x] != 0 { flat } else { rows[k][x] }
      tile.channels[k][first + x] = to_value(coefficient, pixels.coefficient_bits)
    }
  }

  for words in @fits.chosen {
    for x in 0..lanes { kept[x] += u32(words[first + x].count_ones()) }
  }

  // A fit is also poor if it left out more than a third of the samples.
  for x in 0..lanes {
    tile.channels[red_channel][first + x] = ratio(red[x], total[x])
    tile.channels[blue_channel][first + x] = ratio(blue[x], total[x])
    is_poor = (@fits.is_poor[first + x] != 0) | (3.0 * F32(kept[x]) < 2.0 * count)
    tile.flags[first + x] = if plain[x] != 0 {
      pixels.plain_flag
    } else if is_poor {
      pixels.poor_flag
    } else {
      0
    }
  }
}

inline fn total_brightness(samples: Samples, first: Start) -> Row {
  step = Int(not samples.is_gray)
  var total = zeros
  for planes in samples.photographs {
    for x in 0..lanes {
      at = first + x
      total[x] += brightness_of(
        i32(planes[0][at]) + i32(planes[step][at]) + i32(planes[2 * step][at])
      )
    }
  }

  total
}

// Black counts as gray, so that it doesn't widen the range of its tile's colors.
inline fn ratio(part: F32, brightness: F32) -> Value {
  to_value(if brightness > 0.0 { part / brightness } else { 1.0 }, pixels.ratio_bits)
}

// The clamp never acts: a coefficient's size has been tested, and a ratio is at most 3.
inline fn to_value(number: F32, fraction_bits: Int) -> Value {
  Value((number * F32(1 << fraction_bits)).round().to_int_clamped(-max_value, max_value))
}
