// The six polynomials of the light's direction from which each pixel's brightness is mixed.
//
// They span the quadratics in u and v, and are chosen for each capture to be orthonormal over its
// lamps. So an error in any one coefficient changes the photographs by the same amount, errors in
// two coefficients don't compound, and a fit is well enough conditioned for 32-bit floats.
import ./light { Direction }

pub const term_count = 6

// A weight is one polynomial's value under one light, in steps of 2^-10.
pub const weight_bits = 10
pub const max_weight = 48 << weight_bits
pub type Weight = i32 where -max_weight <= it <= max_weight
pub type Weights = [Weight; term_count]

// A factor counts in steps of 2^-16.
const factor_bits = 16

// The first polynomial is always 1. Each row has the factors of 1, u, v, u², uv and v² in one of
// the others.
pub data Basis { rows: [[i32; term_count]; term_count - 1] }

// How many times larger an error may be under some other light than it is under the lamps. A dome
// has a gain of about 6, and a single ring of lamps has an infinite one. This is well below
// max_weight, which leaves room for the directions between those that are tried.
const max_rig_gain = 32.0

pub type Undetermined = too_few(lamp_count: Int) | badly_placed

Undetermined is Shown {
  fn text(self) -> Text {
    match self {
      :too_few(count) => "the polynomial needs at least {term_count} lamps, and not {count}"
      :badly_placed => "these lamps can't determine the polynomial: "
        + "spread them around the object, at two or more heights"
    }
  }
}

// Lamps that pass can still be too few to tell a flaw from the surface, have a large gain, or leave
// too much to one of them.
const min_ample_lamps = 16
const max_quiet_gain = 12.0

// A lamp's share is how far the least-squares quadratic rises under it, when its sample alone rises
// by one level. That's the square of the gain there, divided by the number of lamps.
const max_quiet_share = 0.45

pub type Weakness = few_lamps | noisy | leans_on(lamp: Size)

pub fn Weakness.advice(self, photographs: [Text]) -> Text {
  match self {
    :few_lamps => "with so few lamps, a shadow or a glint can spoil a pixel: use 16 or more"
    :noisy => "these lamps magnify noise: spread them around the object, from low to high"
    :leans_on(lamp) => "the fit leans on {photographs[lamp]}, "
      + "so a shadow or a glint can spoil a pixel: add lamps near that one"
  }
}

// Takes lamps that `determine` has accepted.
pub fn weaknesses(lamps: [Direction]) -> List<Weakness> {
  claim result.has(:few_lamps) == (lamps.size < 16)

  polynomials = orthonormalize(lamps) else panic("these lamps determine the polynomial")
  var found = List<Weakness>()
  if lamps.size < min_ample_lamps { found.push(:few_lamps) }
  if worst_gain(polynomials) > max_quiet_gain { found.push(:noisy) }
  shares = lamps.map(lamp => squared_gain(polynomials, lamp) / F64(lamps.size))
  if lamps.size >= min_ample_lamps
      and shares.find_where(share => share > max_quiet_share) is some(lamp) {
    found.push(:leans_on(lamp))
  }

  found
}

type Matrix = [[F64; term_count]; term_count]

pub fn determine(lamps: [Direction]) -> Basis fails Undetermined {
  claim if lamps.size < term_count { fails }

  if lamps.size < term_count { fail :too_few(lamps.size) }
  polynomials = orthonormalize(lamps) else fail :badly_placed
  if worst_gain(polynomials) > max_rig_gain { fail :badly_placed }

  var rows = [[i32(0); term_count]; term_count - 1]
  for k in 1..term_count {
    for j in 0..term_count {
      factor = (polynomials[k][j] * F64(1 << factor_bits)).round().to_int(-(1 << 30), 1 << 30)
      rows[k - 1][j] = i32(factor else panic("a polynomial with a small gain has small factors"))
    }
  }

  Basis { rows }
}

// Uses only integers, so that every machine draws the same picture. Returns none if a weight is too
// large, which doesn't happen with a basis from `determine`.
pub fn Basis.weights(self, direction: Direction) -> Weights? {
  claim never panics

  (u, v) = (direction.u, direction.v)
  monomials = [light.unit * light.unit, u * light.unit, v * light.unit, u * u, u * v, v * v]
  shift = factor_bits + 2 * light.component_bits - weight_bits

  var weights: Weights = [1 << weight_bits; term_count]
  for k in 1..term_count {
    var sum = 1 << (shift - 1)
    for j in 0..term_count { sum += Int(@rows[k - 1][j]) * monomials[j] }
    weights[k] = try Weight.of(sum >> shift)
  }

  weights
}

// The Gram-Schmidt process on the monomials. Returns none if, at the lamps, one of them is a mix of
// the others, which is when the lamps lie on one ring, two lines or another conic.
fn orthonormalize(lamps: [Direction]) -> Matrix? {
  var polynomials: Matrix = [[0.0; term_count]; term_count]
  for k in 0..term_count {
    var next = [0.0; term_count]
    next[k] = 1.0
    for earlier in polynomials[..k] {
      overlap = mean_product(next, earlier, lamps)
      for j in 0..term_count { next[j] -= overlap * earlier[j] }
    }

    length = mean_product(next, next, lamps).sqrt()
    if length < 1e-6 { return none }
    for j in 0..term_count { polynomials[k][j] = next[j] / length }
  }

  polynomials
}

fn mean_product(a: [F64; term_count], b: [F64; term_count], lamps: [Direction]) -> F64 {
  var sum = 0.0
  for lamp in lamps { sum += evaluate(a, lamp) * evaluate(b, lamp) }
  sum / F64(lamps.size)
}

fn evaluate(factors: [F64; term_count], direction: Direction) -> F64 {
  (u, v) = (F64(direction.u) / F64(light.unit), F64(direction.v) / F64(light.unit))
  [one, by_u, by_v, by_uu, by_uv, by_vv] = factors
  one + by_u * u + by_v * v + by_uu * u * u + by_uv * u * v + by_vv * v * v
}

// The largest value, under any light, of a quadratic whose root mean square at the lamps is 1.
fn worst_gain(polynomials: Matrix) -> F64 {
  var worst = 0.0
  for elevation in 0..=90 by 10 {
    for azimuth in 0..360 by 10 {
      direction = light.from_angles(F64(azimuth), F64(elevation)) else panic("it's above the table")
      worst = max(worst, squared_gain(polynomials, direction))
    }
  }

  worst.sqrt()
}

fn squared_gain(polynomials: Matrix, direction: Direction) -> F64 {
  var sum = 0.0
  for polynomial in polynomials { sum += evaluate(polynomial, direction).powi(2) }
  sum
}
