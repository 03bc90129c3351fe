// Gives matte pixels back the clean samples that the rounds took for shadows or glints.
//
// A matte surface's brightness is close to a + bX + cY + dZ, where X, Y, Z is the unit vector
// toward the lamp. Z falls so steeply at the low lamps that a quadratic in X and Y can miss it by
// more than the tolerance. So a pixel that has lost samples is judged again, by a fit of those four
// terms.
//
// A pixel that they follow is matte, and keeps all its usable samples. One that they follow without
// its few worst samples keeps the rest. But so would many a pixel in a wall's shadow, which the
// rounds have got right, so their choice stands unless it's flagged or in doubt.
part of fit

const matte_terms = 4
const matte_pairs = matte_terms * (matte_terms + 1) / 2

// The product of each pair of 1, X, Y and Z.
type Products = [F32; matte_pairs]

// A row for each of a, b, c and d.
type MatteFit = [Floats; matte_terms]

// The median may be half a level low, and the lamps' directions and the floats are rounded. None of
// that should cost a matte pixel a sample.
const rounding_levels: F32 = 0.125

// At most this many samples are taken for flaws here, and one for so many lamps.
const max_flaws = 3
const lamps_per_flaw = 8

// A camera's gamma leaves the brightest samples below the fit, the more so once a flaw has taken
// one of them away. So a sample may also be darker than the fit by this share of it.
const gamma_share: F32 = 1.0 / 6.0

// A pixel that was only just matte may not be once its flaws are left out. If no choice is within
// what's allowed, the fullest one that's within this many times as much will do. That would also
// let in the shaded side of a steep slope, which is brighter than the fit, so for brighter samples
// it only counts where the rounds' fit is flagged.
const near_factor: F32 = 1.3

// A sample that's darker than the fit by less than this factor isn't clearly a shadow.
const shadow_factor: F32 = 1.5

inline fn allowed_miss(seen: F32, predicted: F32, tolerance: F32) -> F32 {
  if_darker = noise_levels + gamma_share * predicted
  if (seen < predicted) & (if_darker > tolerance) { if_darker } else { tolerance }
}

fn products_of(lamp: Direction) -> Products {
  terms = [light.unit, lamp.u, lamp.v, lamp.w].map(part => F32(part) / F32(light.unit))
  var products: Products = [0.0; matte_pairs]
  for k in 0..matte_terms {
    for j in 0..=k { products[pair(j, k)] = terms[j] * terms[k] }
  }

  products
}

// Takes the queue as it was before the rounds, and brings `fits` up to date.
inline fn Fitter.refit_matte_pixels(edit self) {
  count = @choose_for_matte_pixels()
  @inverses.find(@queue.chosen, count, edit @queue.ids)
  @fit_as_chosen(count)
}

// Leaves in the queue only the pixels that have new choices, and returns how many they are.
simd fn Fitter.choose_for_matte_pixels(edit self) -> Size {
  var count = 0
  for first in 0..tile_pixels by batch {
    var losses: Bits = row_at(@fits.is_unsettled_or_outvoted, first)
    for w, chosen in @fits.chosen {
      @next[w] = row_at(chosen, first)
      for x in 0..batch { losses[x] |= chosen[first + x] ^ @queue.usable[w][first + x] }
    }

    candidates = lanes_where(batch, x => losses[x] != 0)
    if candidates != 0 { @requeue(first, candidates, count) }
    count += candidates.count_ones()
  }

  var matte_count = 0
  for first in 0..count by batch {
    matte = @find_matte(first, min(batch, count - first))
    if matte != 0 { @requeue(first, matte, matte_count) }
    matte_count += matte.count_ones()
  }

  matte_count
}

// Returns a bit for each pixel of a batch that's matte, or would be but for a few flaws, and leaves
// their choices in `next`.
inline fn Fitter.find_matte(edit self, first: Start, size: Size) -> u32 {
  require size <= batch

  var median = zeros, tolerance = zeros
  for x in 0..batch {
    median[x] = median_of(@queue.levels[first + x])
    tolerance[x] = tolerance_of(median[x]) + rounding_levels
  }

  for i, sums in @queue.sums {
    for x in 0..batch { @brightness[i][x] = brightness_of(i32(sums[first + x])) }
  }

  for w, usable in @queue.usable { @next[w] = row_at(usable, first) }
  fitted = @fit_matte(@next)
  worst = @worst_miss(@next, fitted)
  others = lanes_where(size, x => worst[x] > tolerance[x])
  matte = lanes_where(size, _ => true) & ~others
  if others == 0 { return matte }

  // For the others, the rounds' choice only gives way if it's flagged, or if the new one brings
  // back a doubted sample. So there's no need to look for flaws in a pixel with no flag and no
  // doubts.
  flagged = @flagged_by_rounds(first, size)
  has_doubts = @find_doubts(first, size, median, tolerance)
  wanted = others & (flagged | has_doubts)
  if wanted == 0 { return matte }

  found = @leave_out_flaws(wanted, flagged, fitted, tolerance)
  matte | (found & (flagged | @lanes_choosing_doubted(@next, size)))
}

inline fn Fitter.flagged_by_rounds(self, first: Start, size: Size) -> u32 {
  require size <= batch

  var kept: Bits = [0; batch]
  for chosen in @queue.chosen {
    for x in 0..batch { kept[x] += u32(chosen[first + x].count_ones()) }
  }

  lanes_where(size, x => {
    place = @queue.places[first + x]
    @is_poor(Int(place), kept[x]) | @fits.solutions[place][0].is_nan()
  })
}

// Sets `doubted` to the usable samples that the rounds set aside, but that a matte fit to the ones
// they kept doesn't show to be shadows or glints. The shaded side of a slope is brighter than that
// fit, but too dark for a glint. Returns a bit for each pixel that has any.
inline fn Fitter.find_doubts(
  edit self,
  first: Start,
  size: Size,
  median: Floats,
  tolerance: Floats,
) -> u32 {
  require size <= batch
  require @brightness.size == @products.size

  for w, chosen in @queue.chosen { @trial[w] = row_at(chosen, first) }
  fitted = @fit_matte(@trial)
  var any_doubted: Bits = [0; batch]
  for w, chosen in @trial {
    var doubted: Bits = [0; batch]
    for_each_lamp(w, @products.size, (i, bit) => {
      products = @products[i]
      for x in 0..batch {
        (seen, predicted) = (@brightness[i][x], predict_matte(fitted, products, x))
        is_missed = (seen - predicted).abs() > allowed_miss(seen, predicted, tolerance[x])
        is_shadow = predicted > shadow_factor * seen
        is_glint = (seen > predicted) & (seen > median[x])
        doubted[x] = if is_missed & (is_shadow | is_glint) { doubted[x] } else { doubted[x] | bit }
      }
    })

    for x in 0..batch {
      doubted[x] &= @queue.usable[w][first + x] & ~chosen[x]
      any_doubted[x] |= doubted[x]
    }

    @doubted[w] = doubted
  }

  lanes_where(size, x => any_doubted[x] != 0)
}

// The pixels whose `choices` would bring back a doubted sample.
inline fn Fitter.lanes_choosing_doubted(self, choices: [Bits], size: Size) -> u32 {
  require size <= batch

  var brought_back: Bits = [0; batch]
  for w, doubted in @doubted {
    for x in 0..batch { brought_back[x] |= doubted[x] & choices[w][x] }
  }

  lanes_where(size, x => brought_back[x] != 0)
}

// Takes the wanted pixels' worst samples out of `next` one at a time, starting from the fit to them
// all. Returns a bit for each pixel whose other samples are then matte.
inline fn Fitter.leave_out_flaws(
  edit self,
  wanted: u32,
  flagged: u32,
  take fitted: MatteFit,
  tolerance: Floats,
) -> u32 {
  for w, next in @next { @trial[w] = next }
  var open = wanted, found = u32(0)
  for left_out in 0..=min(max_flaws, @lamps.size / lamps_per_flaw) {
    if left_out > 0 { fitted = @fit_matte(@trial) }
    Verdict { within, near, worst_lamps } = @judge_trial(flagged, fitted, tolerance)
    better = open & (within | (near & ~found))
    for w, edit trial in @trial {
      edit next = @next[w]
      for x in 0..batch {
        next[x] = if ((better >> x) & 1) != 0 { trial[x] } else { next[x] }
      }

      for x in 0..batch {
        is_here = worst_lamps[x] / word_bits == u32(w)
        trial[x] &= ~(u32(is_here) << (worst_lamps[x] % word_bits))
      }
    }

    found |= better
    open &= ~within
    if open == 0 { break }
  }

  found
}

// A bit for each pixel whose samples are all within what's allowed, and one for each whose samples
// are near it. For the others, the lamp of the largest miss that isn't allowed.
data Verdict { within: u32, near: u32, worst_lamps: Bits }

inline fn Fitter.judge_trial(self, flagged: u32, fitted: MatteFit, tolerance: Floats) -> Verdict {
  require @brightness.size == @products.size

  var if_brighter = zeros
  for x in 0..batch {
    if_brighter[x] = if ((flagged >> x) & 1) != 0 { near_factor } else { 1.0 }
  }

  var worst = zeros, worst_lamps: Bits = [0; batch], far: Bits = [0; batch]
  for w, words in @trial {
    for_each_lamp(w, @products.size, (i, bit) => {
      (products, lamp) = (@products[i], u32(i))
      for x in 0..batch {
        (seen, predicted) = (@brightness[i][x], predict_matte(fitted, products, x))
        miss = if (words[x] & bit) != 0 { (seen - predicted).abs() } else { 0.0 }
        allowed = allowed_miss(seen, predicted, tolerance[x])
        is_worst = (miss > allowed) & (miss > worst[x])
        worst[x] = if is_worst { miss } else { worst[x] }
        worst_lamps[x] = if is_worst { lamp } else { worst_lamps[x] }
        factor = if seen < predicted { near_factor } else { if_brighter[x] }
        far[x] = if miss > factor * allowed { bit } else { far[x] }
      }
    })
  }

  Verdict {
    within: lanes_where(batch, x => worst[x] == 0.0),
    near: lanes_where(batch, x => far[x] == 0),
    worst_lamps,
  }
}

inline fn Fitter.worst_miss(self, counted: [Bits], fitted: MatteFit) -> Floats {
  require @brightness.size == @products.size

  var worst = zeros
  for w, words in counted {
    for_each_lamp(w, @products.size, (i, bit) => {
      products = @products[i]
      for x in 0..batch {
        miss = (@brightness[i][x] - predict_matte(fitted, products, x)).abs()
        worst[x] = if ((words[x] & bit) != 0) & (miss > worst[x]) { miss } else { worst[x] }
      }
    })
  }

  worst
}

inline fn predict_matte(fitted: MatteFit, products: Products, x: masks.Lane32) -> F32 {
  var sum = fitted[0][x]
  for k in 1..matte_terms { sum = fitted[k][x].mul_add(products[pair(0, k)], sum) }
  sum
}

// Fits the four terms to some of the samples in `brightness`.
inline fn Fitter.fit_matte(self, counted: [Bits]) -> MatteFit {
  require @brightness.size == @products.size

  var normal = [zeros; matte_pairs], moments = [zeros; matte_terms]
  for w, words in counted {
    for_each_lamp(w, @products.size, (i, bit) => {
      products = @products[i]
      var share = zeros, level = zeros
      for x in 0..batch {
        share[x] = if (words[x] & bit) != 0 { 1.0 } else { 0.0 }
        level[x] = share[x] * @brightness[i][x]
      }

      for entry in 0..matte_pairs {
        for x in 0..batch {
          normal[entry][x] = share[x].mul_add(products[entry], normal[entry][x])
        }
      }

      for k in 0..matte_terms {
        for x in 0..batch {
          moments[k][x] = level[x].mul_add(products[pair(0, k)], moments[k][x])
        }
      }
    })
  }

  eliminate(normal, moments)
}

// Gaussian elimination. If the lamps lie in a plane, a term's pivot is only rounding, and that term
// is left out.
inline fn eliminate(take normal: [Floats; matte_pairs], take moments: MatteFit) -> MatteFit {
  var reciprocals = [zeros; matte_terms]
  for pivot in 0..matte_terms {
    for x in 0..batch {
      entry = normal[pair(pivot, pivot)][x]
      reciprocals[pivot][x] = if entry > 1e-6 * normal[0][x] { 1.0 / entry } else { 0.0 }
    }

    for k in pivot + 1..matte_terms {
      var scaled = zeros
      for x in 0..batch {
        scaled[x] = normal[pair(k, pivot)][x] * reciprocals[pivot][x]
      }

      for x in 0..batch { moments[k][x] -= scaled[x] * moments[pivot][x] }
      for j in pivot + 1..=k {
        for x in 0..batch {
          normal[pair(j, k)][x] -= scaled[x] * normal[pair(j, pivot)][x]
        }
      }
    }
  }

  for pivot in reverse 0..matte_terms {
    for k in pivot + 1..matte_terms {
      for x in 0..batch {
        moments[pivot][x] -= normal[pair(k, pivot)][x] * moments[k][x]
      }
    }

    for x in 0..batch { moments[pivot][x] *= reciprocals[pivot][x] }
  }

  moments
}

// Fits the pixels in the queue to choices that are final, so whether the rounds had settled no
// longer counts against them.
simd fn Fitter.fit_as_chosen(edit self, count: Size) {
  require count <= tile_pixels
  require @brightness.size == @lamps.size, @misses.size == @lamps.size

  for first in 0..count by batch {
    size = min(batch, count - first)
    coefficients = @solve(first, size)
    for i, terms in @lamps {
      var misses = copy @brightness[i]
      for x in 0..batch {
        misses[x] = (misses[x] - predict(coefficients, terms, x)).abs()
      }

      @misses[i] = misses
    }

    for place in @queue.places[first..first + size] { @fits.is_unsettled_or_outvoted[place] = 0 }
    @flag_outvoted(first, lanes_where(size, _ => true), @outvoted_limits(first))
  }
}
