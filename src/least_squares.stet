// Fits the polynomial to chosen samples, for a strip of pixels at once.
import ./basis { Weights, term_count }
import ./pixels { lanes }

pub type Row = [F32; lanes]

const pair_count = term_count * (term_count + 1) / 2

// A lamp's weights, and the product of each pair of them.
pub type Terms { weights: [F32; term_count], products: [F32; pair_count] }

pub fn Terms.new(fixed: Weights) -> Terms {
  var weights = [F32(0); term_count], products = [F32(0); pair_count]
  for k in 0..term_count {
    weights[k] = F32(fixed[k]) / F32(1 << basis.weight_bits)
    for j in 0..=k { products[pair(j, k)] = weights[j] * weights[k] }
  }

  Terms { weights, products }
}

inline fn pair(j: Int, k: Int) -> Int { max(j, k) * (max(j, k) + 1) / 2 + min(j, k) }

// The gain is how many times larger an error may be at all the lamps than at the chosen ones. It's
// huge or NaN if those don't determine the polynomial, and the coefficients then mean nothing.
pub data Solution { coefficients: [Row; term_count], gain: Row }

// `chosen` has 1 for each sample that counts, and 0 for the others.
pub simd fn solve(lamps: [Terms], brightness: [Row], chosen: [Row]) -> Solution {
  require brightness.size == lamps.size, chosen.size == lamps.size

  var normal = [[F32(0); lanes]; pair_count], moments = [[F32(0); lanes]; term_count]
  for i, lamp in lamps {
    for entry in 0..pair_count {
      for x in 0..lanes {
        normal[entry][x] = chosen[i][x].mul_add(lamp.products[entry], normal[entry][x])
      }
    }

    for k in 0..term_count {
      for x in 0..lanes {
        moments[k][x] = (chosen[i][x] * brightness[i][x]).mul_add(lamp.weights[k], moments[k][x])
      }
    }
  }

  invert_and_negate(edit normal)

  var coefficients = [[F32(0); lanes]; term_count], gain = [F32(0); lanes]
  for k in 0..term_count {
    for x in 0..lanes { gain[x] -= normal[pair(k, k)][x] }
    for j in 0..term_count {
      for x in 0..lanes { coefficients[k][x] -= normal[pair(j, k)][x] * moments[j][x] }
    }
  }

  for x in 0..lanes { gain[x] = (gain[x] * F32(lamps.size)).sqrt() }
  Solution { coefficients, gain }
}

// The sweep operator, which is Gauss-Jordan elimination that keeps a matrix symmetric. A normal
// matrix needs no exchange of rows, so all the lanes take the same steps.
inline fn invert_and_negate(edit matrix: [Row; pair_count]) {
  for pivot in 0..term_count {
    // Rounding can take a singular matrix's pivot below zero, which would hide its gain.
    var reciprocal = [F32(0); lanes]
    for x in 0..lanes {
      reciprocal[x] = 1.0 / max(matrix[pair(pivot, pivot)][x], 1e-9)
    }

    for k in 0..term_count {
      if k == pivot { continue }
      for j in 0..=k {
        if j == pivot { continue }
        for x in 0..lanes {
          scaled = matrix[pair(k, pivot)][x] * reciprocal[x]
          matrix[pair(j, k)][x] -= scaled * matrix[pair(j, pivot)][x]
        }
      }
    }

    for k in 0..term_count {
      for x in 0..lanes {
        matrix[pair(k, pivot)][x] =
          reciprocal[x] * (if k == pivot { -1.0 } else { matrix[pair(k, pivot)][x] })
      }
    }
  }
}

// The brightness that the polynomial gives one pixel under a lamp.
pub inline fn Solution.predict(self, lamp: Terms, x: Int) -> F32 {
  require 0 <= x < lanes

  var sum = @coefficients[0][x]
  for k in 1..term_count { sum = @coefficients[k][x].mul_add(lamp.weights[k], sum) }
  sum
}
