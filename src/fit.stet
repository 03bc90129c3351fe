// Decides which of a pixel's samples to trust, and fits the pixel to those.
//
// A sample that's black or clipped is never used. The fit starts from those that are near the
// pixel's median, which a few shadows and glints can't move far. Each round then sets aside the
// samples that the polynomial misses worst, takes back any that it has come to agree with, and fits
// again. Then matte.stet gives a matte pixel its clean samples back, and finish.stet stores the
// results. No pixel's result depends on the others in its tile. slow_model.tests does the same for
// one pixel.
//
// Most pixels settle in a round or two, and a few take many. So after each round, those that
// haven't are moved to the front of a queue, where they fill whole vectors again.
part matte, finish

import masks
import ./basis { Weights, term_count }
import ./least_squares {
  Id, Inverses, Row, Solution, Terms, Words, for_each_lamp, pair, queue_size, row_at, sum_lane,
  to_rows, word_bits,
}
import ./light { Direction }
import ./medians { block }
import ./pixels {
  Planes, Samples, Tile, Value, blue_channel, lanes, max_value, red_channel, tile_pixels,
}

// A sample is usable if its brightest channel is above the capture's black level, and below this.
const clipped = 255

spec fn is_usable_sample(samples: Samples, lamp: Int, at: Int, black: Int) -> Bool {
  require 0 <= lamp < samples.photographs.size, 0 <= at < tile_pixels

  (red, green, blue) =
    (samples.level(lamp, 0, at), samples.level(lamp, 1, at), samples.level(lamp, 2, at))
  red != 255 and green != 255 and blue != 255 and (red > black or green > black or blue > black)
}

pub spec fn usable_count(samples: Samples, at: Int, black: Int) -> Int {
  require 0 <= at < tile_pixels

  range_list(0, samples.photographs.size).count(lamp => is_usable_sample(samples, lamp, at, black))
}

// A sample that's within this many levels of the polynomial, plus this share of the pixel's median,
// is neither a shadow nor a glint. That leaves room for noise, and for some misfit.
const noise_levels: F32 = 3.0
const misfit_share: F32 = 0.125

inline fn tolerance_of(median: F32) -> F32 { noise_levels + misfit_share * median }

// An outlier drags the polynomial away from good samples too, so a round only sets aside those that
// miss by more than this share of the worst miss.
const worst_share: F32 = 0.6
const max_rounds = 8

// The start can leave out all the lamps at one height, and a quadratic through the rest overshoots
// a matte surface there. So when a pixel first settles, the samples that are overshot by less than
// this factor get a second chance. They're too dark for glints, and a shadow that takes half the
// light stays out.
const max_overshoot: F32 = 1.8

// The queue is taken two vectors of floats at a time, so that neither waits for its own last sum.
const batch = 2 * lanes
type Floats = [F32; batch]
type Bits = [u32; batch]
const zeros: Floats = [0.0; batch]

// Where a batch, a strip or a block starts, in a tile or in the queue.
type Start = Int where 0 <= it < tile_pixels
type StripStart = Int where 0 <= it <= tile_pixels - lanes
type BlockStart = Int where 0 <= it <= tile_pixels - block

// Red, green and blue added up, or zero for a sample that's unusable.
type Sum = u16 where it <= 3 * 255

type Level = u16 where it <= 255
type Place = u16 where it < tile_pixels

// A pixel's median is half a level above its `level`.
inline fn median_of(level: Level) -> F32 { F32(i32(level)) + 0.5 }

// The pixels that haven't settled. There's a row of sums for each lamp.
type Queue {
  places: [Place; queue_size] = [0; queue_size],
  levels: [Level; queue_size] = [0; queue_size],
  never_settled: Words = [0; queue_size],  // all ones, or zero
  ids: [Id; tile_pixels] = [0; tile_pixels],
  sums: List<[Sum; queue_size]>,
  usable: List<Words>,
  chosen: List<Words>,
}

// The latest fit of each of the tile's pixels.
type Fits {
  solutions: Box<[Solution; tile_pixels]>,
  chosen: List<Words>,
  is_unsettled_or_outvoted: [u32; tile_pixels],  // one or zero
}

pub type Fitter {
  lamps: List<Terms>,
  products: List<Products>,
  pub readonly black: u8,
  inverses: Inverses,
  queue: Queue,
  fits: Fits,
  usable_counts: [u32; tile_pixels] = [0; tile_pixels],

  // These are scratch space, with an item for each lamp or each word of them.
  rounded: List<[u8; block]>,
  brightness: List<Floats>,
  misses: List<Floats>,
  next: List<Bits>,
  trial: List<Bits>,
  doubted: List<Bits>,
}
  claim @rounded.size == @lamps.size

pub fn Fitter.new(directions: [Direction], weights: [Weights], black: u8) -> Fitter {
  lamps = weights.map(least_squares.terms_of)
  words = List<Words>.filled(least_squares.word_count(lamps.size), [0; queue_size])
  Fitter {
    lamps,
    products: directions.map(products_of),
    black,
    inverses: Inverses.new(lamps),
    queue: Queue { sums: List.filled(lamps.size, [0; queue_size]), usable: words, chosen: words },
    fits: Fits {
      solutions: Box.of([[0.0; 8]; tile_pixels]),
      chosen: words,
      is_unsettled_or_outvoted: [0; tile_pixels],
    },
    rounded: List.filled(lamps.size, [0; block]),
    brightness: List.filled(lamps.size, zeros),
    misses: List.filled(lamps.size, zeros),
    next: List.filled(words.size, [0; batch]),
    trial: List.filled(words.size, [0; batch]),
    doubted: List.filled(words.size, [0; batch]),
  }
}

pub fn Fitter.fit(edit self, samples: Samples, edit tile: Tile) {
  require samples.photographs.size == @lamps.size

  // A pixel with too few usable samples is flagged, whatever rounding does to its fit.
  claim every at in 0..tile_pixels {
    if usable_count(samples, at, old @black) < 6 { tile.flags[at] == pixels.plain_flag }
  }

  for first in 0..tile_pixels by block {
    invariant every at in 0..first { @usable_counts[at] == usable_count(samples, at, @black) }

    @load(samples, first)
    @choose_near(first)
    @choose_near(first + batch)
  }

  @widen_choices()

  // The rounds overwrite the pixels that settle with those that haven't, but the matte step needs
  // them all. So it gets the queue as it was loaded. What the rounds decided is in `fits`.
  loaded = copy @queue
  @run_rounds()
  @queue = loaded
  @refit_matte_pixels()

  for first in 0..tile_pixels by lanes {
    invariant every at in 0..first {
      if @usable_counts[at] < 6 { tile.flags[at] == pixels.plain_flag }
    }

    @finish(samples, first, edit tile)
  }
}

// Leaves each pixel's choice and fit in `fits`, and uses up the queue.
inline fn Fitter.run_rounds(edit self) {
  var count = tile_pixels
  for round in 0..=max_rounds {
    if round > 0 { @inverses.find(@queue.chosen, count, edit @queue.ids) }
    count = @refit(count, is_last: round == max_rounds)
    if count == 0 { break }
  }
}

// Takes the queue through a round, and returns how many of its pixels are left.
simd fn Fitter.refit(edit self, count: Size, is_last: Bool) -> Size {
  require count <= tile_pixels

  var unsettled = 0
  for first in 0..count by batch {
    size = min(batch, count - first)
    coefficients = @solve(first, size)
    if is_last {
      for place in @queue.places[first..first + size] { @fits.is_unsettled_or_outvoted[place] = 1 }
    } else {
      changed = @choose_again(first, size, coefficients)
      if changed != 0 { @requeue(first, changed, unsettled) }
      unsettled += changed.count_ones()
    }
  }

  unsettled
}

inline fn brightness_of(sum: i32) -> F32 { F32(sum) * (1.0 / 3.0) }

// Puts a block of pixels in the queue, with their medians.
simd fn Fitter.load(edit self, samples: Samples, first: BlockStart) {
  require samples.photographs.size == @lamps.size
  claim every at in 0..first { @usable_counts[at] == (old @usable_counts)[at] }
  claim every at in first..first + block { @usable_counts[at] == usable_count(samples, at, @black) }

  black = @black
  for i, planes in samples.photographs {
    invariant every lamp in 0..i {
      every x in 0..block {
        (@rounded[lamp][x] > 0) == is_usable_sample(samples, lamp, first + x, black)
      }
    }

    var rounded = [u8(0); block], sums: [Sum; block] = [0; block]
    if samples.is_gray {
      for x in 0..block {
        level = planes[0][first + x]
        rounded[x] = if (level > black) & (level < clipped) { level } else { 0 }
      }

      for x in 0..block { sums[x] = 3 * u16(rounded[x]) }
    } else {
      var usable = [[u8(0); block]; 3]
      for x in 0..block {
        (red, green, blue) = (planes[0][first + x], planes[1][first + x], planes[2][first + x])
        brightest = max(max(red, green), blue)
        is_usable = (brightest > black) & (brightest < clipped)
        usable[0][x] = if is_usable { red } else { 0 }
        usable[1][x] = if is_usable { green } else { 0 }
        usable[2][x] = if is_usable { blue } else { 0 }
      }

      for x in 0..block {
        sums[x] = u16(usable[0][x]) + u16(usable[1][x]) + u16(usable[2][x])
      }

      for x in 0..block { rounded[x] = u8((sums[x] + 2) / 3) }
    }

    prove every x in 0..block {
      (rounded[x] > 0) == is_usable_sample(samples, i, first + x, black)
    }

    @rounded[i] = rounded
    @queue.sums[i][first..first + block].copy_from(sums)
  }

  counts = medians.count_above(@rounded, [0; block])
  @usable_counts[first..first + block].copy_from(counts)
  levels = medians.levels_of(@rounded, counts)
  for x in 0..block {
    @queue.levels[first + x] = u16(levels[x])
    @queue.places[first + x] = Place(first + x)
    @queue.never_settled[first + x] = u32.max_value()
    @fits.is_unsettled_or_outvoted[first + x] = 0
  }
}

// Starts from the samples between half and twice the median.
simd fn Fitter.choose_near(edit self, first: Start) {
  var least = [u16(0); batch], most = [u16(0); batch]
  for x in 0..batch {
    most[x] = 6 * @queue.levels[first + x] + 3
    least[x] = (most[x] + 3) / 4
  }

  // Sums are 16 bits wide, so a word is made in halves.
  for w in 0..@next.size {
    var usable: Bits = [0; batch], near: Bits = [0; batch]
    for half in 0..2 {
      var usable_half = [u16(0); batch], near_half = [u16(0); batch], bit = [u16(1); batch]
      start = min(w * word_bits + 16 * half, @queue.sums.size)
      for row in @queue.sums[start..min(start + 16, @queue.sums.size)] {
        for x in 0..batch {
          sum = row[first + x]
          usable_half[x] = if sum > 0 { usable_half[x] | bit[x] } else { usable_half[x] }
          near_half[x] = if (sum >= least[x]) & (sum <= most[x]) {
            near_half[x] | bit[x]
          } else {
            near_half[x]
          }

          bit[x] <<%= 1
        }
      }

      for x in 0..batch {
        usable[x] |= u32(usable_half[x]) << (16 * half)
        near[x] |= u32(near_half[x]) << (16 * half)
      }
    }

    @queue.usable[w][first..first + batch].copy_from(usable)
    @queue.chosen[w][first..first + batch].copy_from(near)
  }
}

// Where the samples that are near the median are too few, starts from all the usable ones.
fn Fitter.widen_choices(edit self) {
  @inverses.find(@queue.chosen, tile_pixels, edit @queue.ids)
  var changes = u32(0)
  for at, id in @queue.ids {
    if @inverses.is_determined(id) { continue }
    for w, usable in @queue.usable {
      changes |= @queue.chosen[w][at] ^ usable[at]
      @queue.chosen[w][at] = usable[at]
    }
  }

  if changes != 0 { @inverses.find(@queue.chosen, tile_pixels, edit @queue.ids) }
  for w, chosen in @queue.chosen { @fits.chosen[w] = chosen }
}

// Fits a batch of the queue, and returns a row for each coefficient. Leaves its samples in
// `brightness`.
inline fn Fitter.solve(edit self, first: Start, size: Size) -> [Floats; term_count] {
  require size <= batch, first + size <= tile_pixels
  require @queue.sums.size == @lamps.size, @brightness.size == @lamps.size

  var totals = [zeros; term_count]
  for w, words in @queue.chosen {
    chosen: Bits = row_at(words, first)
    for_each_lamp(w, @lamps.size, (i, bit) => {
      [_, a, b, c, d, e] = @lamps[i]
      for x in 0..batch {
        brightness = brightness_of(i32(@queue.sums[i][first + x]))
        @brightness[i][x] = brightness
        counts = (chosen[x] & bit) != 0
        totals[0][x] = if counts { totals[0][x] + brightness } else { totals[0][x] }
        totals[1][x] = if counts { brightness.mul_add(a, totals[1][x]) } else { totals[1][x] }
        totals[2][x] = if counts { brightness.mul_add(b, totals[2][x]) } else { totals[2][x] }
        totals[3][x] = if counts { brightness.mul_add(c, totals[3][x]) } else { totals[3][x] }
        totals[4][x] = if counts { brightness.mul_add(d, totals[4][x]) } else { totals[4][x] }
        totals[5][x] = if counts { brightness.mul_add(e, totals[5][x]) } else { totals[5][x] }
      }
    })
  }

  moments = totals
  var solutions: [Solution; batch] = [[0.0; 8]; batch], coefficients = [zeros; term_count]
  for x in 0..size {
    solution = @inverses.solve(@queue.ids[first + x], k => moments[k][x])
    (solutions[x], @fits.solutions[@queue.places[first + x]]) = (solution, solution)
  }

  for half in 0..2 {
    rows = to_rows(row_at(solutions, half * lanes))
    for k in 0..term_count {
      for x in 0..lanes { coefficients[k][half * lanes + x] = rows[k][x] }
    }
  }

  coefficients
}

// Leaves a batch's new choices in `next`, and returns a bit for each pixel whose choice has
// changed.
inline fn Fitter.choose_again(
  edit self,
  first: Start,
  size: Size,
  coefficients: [Floats; term_count],
) -> u32 {
  require size <= batch
  require @brightness.size == @lamps.size, @misses.size == @lamps.size

  var tolerance = zeros, worst = zeros, squares = zeros
  for x in 0..batch {
    tolerance[x] = tolerance_of(median_of(@queue.levels[first + x]))
  }

  for w, words in @queue.chosen {
    var chosen: Bits = [0; batch], agreeing: Bits = [0; batch]
    for x in 0..batch { chosen[x] = words[first + x] }
    for_each_lamp(w, @lamps.size, (i, bit) => {
      terms = @lamps[i]
      for x in 0..batch {
        miss = (@brightness[i][x] - predict(coefficients, terms, x)).abs()
        @misses[i][x] = miss
        counted = if (chosen[x] & bit) != 0 { miss } else { 0.0 }
        worst[x] = if counted > worst[x] { counted } else { worst[x] }
        agreeing[x] = if miss <= tolerance[x] { agreeing[x] | bit } else { agreeing[x] }
        squares[x] = miss.mul_add(miss, squares[x])
      }
    })

    for x in 0..batch { @next[w][x] = agreeing[x] & @queue.usable[w][first + x] }
  }

  // A sample gets no benefit from a worse one's cutoff when it comes back. Two shadows that came
  // back together could bend the polynomial enough to hide each other.
  var cutoff = zeros, changes: Bits = [0; batch]
  for x in 0..batch { cutoff[x] = worst_share * worst[x] }
  spares_any = lanes_where(size, x => cutoff[x] > tolerance[x]) != 0
  for w, words in @queue.chosen {
    var spared: Bits = [0; batch]
    if spares_any {
      for_each_lamp(w, @lamps.size, (i, bit) => {
        for x in 0..batch {
          spared[x] = if @misses[i][x] <= cutoff[x] { spared[x] | bit } else { spared[x] }
        }
      })
    }

    edit next = @next[w]
    for x in 0..batch {
      next[x] |= spared[x] & words[first + x]
      changes[x] |= next[x] ^ words[first + x]
    }
  }

  @give_second_chances(first, size, coefficients, edit changes)

  // A pixel that can't be fitted has settled too.
  changed = lanes_where(size, x => (changes[x] != 0) & (not coefficients[0][x].is_nan()))

  // These squares include the unusable samples, and are rounded differently, so they only tell
  // which pixels are worth a closer look.
  limits = @outvoted_limits(first)
  suspects = lanes_where(size, x => 1.25 * squares[x] > limits[x]) & ~changed
  if suspects != 0 { @flag_outvoted(first, suspects, limits) }
  changed
}

inline fn predict(coefficients: [Floats; term_count], terms: Terms, x: masks.Lane32) -> F32 {
  var sum = coefficients[0][x]
  for k in 1..term_count { sum = coefficients[k][x].mul_add(terms[k], sum) }
  sum
}

// Adds the overshot samples to `next` and to `changes`, for the pixels that have just settled.
inline fn Fitter.give_second_chances(
  edit self,
  first: Start,
  size: Size,
  coefficients: [Floats; term_count],
  edit changes: Bits,
) {
  require size <= batch, @brightness.size == @lamps.size

  var due: Bits = [0; batch]
  for x in 0..batch {
    due[x] = if changes[x] == 0 { @queue.never_settled[first + x] } else { 0 }
    @queue.never_settled[first + x] ^= due[x]
  }

  for w, usable in @queue.usable {
    var left_out: Bits = [0; batch], overshot: Bits = [0; batch]
    for x in 0..batch { left_out[x] = due[x] & usable[first + x] & ~@next[w][x] }
    if lanes_where(size, x => left_out[x] != 0) == 0 { continue }
    for_each_lamp(w, @lamps.size, (i, bit) => {
      terms = @lamps[i]
      for x in 0..batch {
        (seen, predicted) = (@brightness[i][x], predict(coefficients, terms, x))
        is_overshot = (seen < predicted) & (predicted < max_overshoot * seen)
        overshot[x] = if is_overshot { overshot[x] | bit } else { overshot[x] }
      }
    })

    for x in 0..batch {
      @next[w][x] |= overshot[x] & left_out[x]
      changes[x] |= overshot[x] & left_out[x]
    }
  }
}

inline fn lanes_where(size: Size, test: fn(masks.Lane32) -> Bool) -> u32 {
  require size <= batch

  masks.bitmask_x32(test) & u32((1 << size) - 1)
}

// A fit is poor if its choice never settled, if it was outvoted, or if it left out more than a
// third of the samples. `kept` is how many it chose.
inline fn Fitter.is_poor(self, place: Size, kept: u32) -> Bool {
  require place < tile_pixels

  (@fits.is_unsettled_or_outvoted[place] != 0) | (3.0 * F32(kept) < 2.0 * F32(@lamps.size))
}

inline fn Fitter.outvoted_limits(self, first: Start) -> Floats {
  var limits = zeros
  for x in 0..batch {
    median = median_of(@queue.levels[first + x])
    limits[x] = F32(@lamps.size) * median * median
  }

  limits
}

// A fit is outvoted if it misses the usable samples by more than the pixel is bright. That's a pit
// where dim shadows have outvoted the few lamps that reach it, or a dark mirror, which looks the
// same.
simd fn Fitter.flag_outvoted(edit self, first: Start, suspects: u32, limits: Floats) {
  require @brightness.size == @misses.size

  var squares = zeros
  for i, misses in @misses {
    for x in 0..batch {
      square = misses[x] * misses[x]
      squares[x] += if @brightness[i][x] > 0.0 { square } else { 0.0 }
    }
  }

  var outvoted = suspects & lanes_where(batch, x => squares[x] > limits[x])
  while outvoted != 0 {
    @fits.is_unsettled_or_outvoted[@queue.places[first + outvoted.trailing_zeros()]] = 1
    outvoted &= outvoted - 1
  }
}

// Moves some of a batch's pixels to `to` in the queue, with their new choices. The rest of the
// vector that's stored there only covers pixels that this round has finished with.
simd fn Fitter.requeue(edit self, first: Start, changed: u32, to: Start) {
  require to <= first

  var sources = [u16(0); batch], rest = changed
  count = changed.count_ones()
  for j in 0..count {
    sources[j] = u16(rest.trailing_zeros())
    rest &= rest - 1
  }

  for w, next in @next {
    edit usable = @queue.usable[w]
    edit chosen = @queue.chosen[w]
    edit latest = @fits.chosen[w]
    for j in 0..count {
      x = Int(sources[j] % batch)
      (usable[to + j], chosen[to + j], latest[@queue.places[first + x]]) =
        (usable[first + x], next[x], next[x])
    }
  }

  order = sources
  move_lanes(edit @queue.places, first, order, to)
  move_lanes(edit @queue.levels, first, order, to)
  move_lanes(edit @queue.never_settled, first, order, to)
  for edit sums in @queue.sums { move_lanes(edit sums, first, order, to) }
}

inline fn move_lanes<T: Plain>(
  edit items: [T; queue_size],
  first: Start,
  order: [u16; batch],
  to: Start,
) {
  row: [T; batch] = row_at(items, first)
  var moved = copy row
  for x in 0..batch { moved[x] = row[order[x] % batch] }
  items[to..to + batch].copy_from(moved)
}
