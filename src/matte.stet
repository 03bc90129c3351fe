// Gives matte pixels back the clean samples that the rounds took for shadows or glints.
//
// A matte surface's brightness is close to a + bX + cY + dZ, where X, Y, Z is the unit vector
// toward the lamp. Z falls so steeply at the low lamps that a quadratic in X and Y can miss it by
// more than the tolerance. So a pixel that has lost samples is judged again, by a fit of those four
// terms.
part of fit

const matte_terms = 4
const matte_pairs = matte_terms * (matte_terms + 1) / 2

// The product of each pair of 1, X, Y and Z.
type Products = [F32; matte_pairs]

// A row for each of a, b, c and d.
type MatteFit = [Floats; matte_terms]

// The median may be half a level low, and the lamps' directions and the floats are rounded. None of
// that should cost a matte pixel a sample.
const rounding_levels: F32 = 0.125

fn products_of(lamp: Direction) -> Products {
  terms = [light.unit, lamp.u, lamp.v, lamp.w].map(part => F32(part) / F32(light.unit))
  var products: Products = [0.0; matte_pairs]
  for k in 0..matte_terms {
    for j in 0..=k { products[pair(j, k)] = terms[j] * terms[k] }
  }

  products
}

// Takes the queue as it was before the rounds, and returns how many pixels are left in it. Those
// have new choices.
simd fn Fitter.choose_for_matte_pixels(edit self) -> Size {
  var count = 0
  for first in 0..tile_pixels by batch {
    var doubts: Bits = row_at(@fits.is_poor, first)
    for w, chosen in @fits.chosen {
      @next[w] = row_at(chosen, first)
      for x in 0..batch { doubts[x] |= chosen[first + x] ^ @queue.usable[w][first + x] }
    }

    doubtful = lanes_where(batch, x => doubts[x] != 0)
    if doubtful != 0 { @requeue(first, doubtful, count) }
    count += doubtful.count_ones()
  }

  var matte_count = 0
  for first in 0..count by batch {
    matte = @find_matte(first, min(batch, count - first))
    if matte != 0 { @requeue(first, matte, matte_count) }
    matte_count += matte.count_ones()
  }

  matte_count
}

// Returns a bit for each matte pixel of a batch, and leaves their choices in `next`.
inline fn Fitter.find_matte(edit self, first: Start, size: Size) -> u32 {
  require size <= batch

  var tolerance = zeros
  for x in 0..batch {
    tolerance[x] = tolerance_of(median_of(@queue.levels[first + x])) + rounding_levels
  }

  for i, sums in @queue.sums {
    for x in 0..batch { @brightness[i][x] = brightness_of(i32(sums[first + x])) }
  }

  for w, usable in @queue.usable { @next[w] = row_at(usable, first) }
  worst = @worst_miss(@next, @fit_matte(@next))
  lanes_where(size, x => worst[x] <= tolerance[x])
}

inline fn Fitter.worst_miss(self, counted: [Bits], fitted: MatteFit) -> Floats {
  require @brightness.size == @products.size

  var worst = zeros
  for w, words in counted {
    for_each_lamp(w, @products.size, (i, bit) => {
      products = @products[i]
      for x in 0..batch {
        miss = (@brightness[i][x] - predict_matte(fitted, products, x)).abs()
        worst[x] = if ((words[x] & bit) != 0) & (miss > worst[x]) { miss } else { worst[x] }
      }
    })
  }

  worst
}

inline fn predict_matte(fitted: MatteFit, products: Products, x: masks.Lane32) -> F32 {
  var sum = fitted[0][x]
  for k in 1..matte_terms { sum = fitted[k][x].mul_add(products[pair(0, k)], sum) }
  sum
}

// Fits the four terms to some of the samples in `brightness`.
inline fn Fitter.fit_matte(self, counted: [Bits]) -> MatteFit {
  require @brightness.size == @products.size

  var normal = [zeros; matte_pairs], moments = [zeros; matte_terms]
  for w, words in counted {
    for_each_lamp(w, @products.size, (i, bit) => {
      products = @products[i]
      var share = zeros, level = zeros
      for x in 0..batch {
        share[x] = if (words[x] & bit) != 0 { 1.0 } else { 0.0 }
        level[x] = share[x] * @brightness[i][x]
      }

      for entry in 0..matte_pairs {
        for x in 0..batch {
          normal[entry][x] = share[x].mul_add(products[entry], normal[entry][x])
        }
      }

      for k in 0..matte_terms {
        for x in 0..batch {
          moments[k][x] = level[x].mul_add(products[pair(0, k)], moments[k][x])
        }
      }
    })
  }

  eliminate(normal, moments)
}

// Gaussian elimination. If the lamps lie in a plane, a term's pivot is only rounding, and that term
// is left out.
inline fn eliminate(take normal: [Floats; matte_pairs], take moments: MatteFit) -> MatteFit {
  var reciprocals = [zeros; matte_terms]
  for pivot in 0..matte_terms {
    for x in 0..batch {
      entry = normal[pair(pivot, pivot)][x]
      reciprocals[pivot][x] = if entry > 1e-6 * normal[0][x] { 1.0 / entry } else { 0.0 }
    }

    for k in pivot + 1..matte_terms {
      var scaled = zeros
      for x in 0..batch {
        scaled[x] = normal[pair(k, pivot)][x] * reciprocals[pivot][x]
      }

      for x in 0..batch { moments[k][x] -= scaled[x] * moments[pivot][x] }
      for j in pivot + 1..=k {
        for x in 0..batch {
          normal[pair(j, k)][x] -= scaled[x] * normal[pair(j, pivot)][x]
        }
      }
    }
  }

  for pivot in reverse 0..matte_terms {
    for k in pivot + 1..matte_terms {
      for x in 0..batch {
        moments[pivot][x] -= normal[pair(k, pivot)][x] * moments[k][x]
      }
    }

    for x in 0..batch { moments[pivot][x] *= reciprocals[pivot][x] }
  }

  moments
}

// Fits the pixels in the queue to choices that are final, so whether the rounds had settled no
// longer counts against them.
simd fn Fitter.fit_as_chosen(edit self, count: Size) {
  require count <= tile_pixels
  require @brightness.size == @lamps.size, @misses.size == @lamps.size

  for first in 0..count by batch {
    size = min(batch, count - first)
    coefficients = @solve(first, size)
    for i, terms in @lamps {
      var misses = copy @brightness[i]
      for x in 0..batch {
        misses[x] = (misses[x] - predict(coefficients, terms, x)).abs()
      }

      @misses[i] = misses
    }

    for place in @queue.places[first..first + size] { @fits.is_poor[place] = 0 }
    @flag_outvoted(first, lanes_where(size, _ => true), @outvoted_limits(first))
  }
}
