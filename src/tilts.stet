// How far each pixel leans toward a light: (A - B) / (A + B), where A is its brightness under that
// light and B under the opposite one. The pixel's color cancels.
import ./light { Direction }
import ./packed { Band, Header }
import ./pixels { Tile, lanes, plain_flag }
import ./shading { Light, Patch, patch_pixels }

// A tilt counts in steps of 2^-20, so that sums are exact, wherever they start. At the highest
// boost, a step is under a hundredth of a level.
pub const unit = 1 << 20
pub type Amount = i32 where -unit <= it <= unit

// A pixel's tilts toward two lights. If it lacks either, it's all zeros, and adds nothing to a sum.
pub data Tilt { first: Amount = 0, second: Amount = 0, count: Count = 0 }
pub type Count = i32 where 0 <= it <= 1
pub type Row = List<Tilt>

// The least A + B that has a tilt, in a brightness's steps.
const min_total = 32 * 256

pub data Opposites { near: Light, far: Light }

pub fn Opposites.new(header: Header, toward: Direction) -> Opposites {
  away = Direction { u: -toward.u, v: -toward.v, w: toward.w }
  Opposites { near: Light.new(header.weights(toward)), far: Light.new(header.weights(away)) }
}

pub data Lights { first: Opposites, second: Opposites }

pub simd fn of_band(band: Band, lights: Lights) -> List<Row> {
  var rows = List.filled_by(band.height, _ => List.filled(band.width, Tilt {})), tile = Tile {}
  for column in 0..packed.tiles_along(band.width) {
    band.tile(column).unpack(edit tile)
    (left, right) = (column * lanes, min((column + 1) * lanes, band.width))
    for number in 0..band.height.ceil_div(2) {
      found = of_patch(tile, number, lights)
      for y in 2 * number..min(2 * number + 2, band.height) {
        rows[y][left..right].copy_from(found[y % 2 * lanes..][..right - left])
      }
    }
  }

  rows
}

inline fn of_patch(tile: Tile, number: Int, lights: Lights) -> [Tilt; patch_pixels] {
  require 0 <= number < shading.patch_count

  patch = Patch.new(tile, number)
  (a, b) = (patch.brightness(lights.first.near), patch.brightness(lights.first.far))
  (c, d) = (patch.brightness(lights.second.near), patch.brightness(lights.second.far))
  var first: [Amount; patch_pixels] = [0; patch_pixels]
  var second: [Amount; patch_pixels] = [0; patch_pixels]
  var counts: [Count; patch_pixels] = [0; patch_pixels]
  for x in 0..patch_pixels { first[x] = amount(a[x], b[x]) }
  for x in 0..patch_pixels { second[x] = amount(c[x], d[x]) }
  for x in 0..patch_pixels {
    has_tilt = (tile.flags[number * patch_pixels + x] != plain_flag)
      & (i32(a[x]) + i32(b[x]) >= min_total)
      & (i32(c[x]) + i32(d[x]) >= min_total)
    first[x] = if has_tilt { first[x] } else { 0 }
    second[x] = if has_tilt { second[x] } else { 0 }
    counts[x] = if has_tilt { 1 } else { 0 }
  }

  var found = [Tilt {}; patch_pixels]
  for x in 0..patch_pixels {
    found[x] = Tilt { first: first[x], second: second[x], count: counts[x] }
  }

  found
}

// Vectors can only divide floats, whose quotient is the same on every machine.
inline fn amount(near: u16, far: u16) -> Amount {
  ratio = (F32(near) - F32(far)) / (F32(near) + F32(far))
  Amount((ratio * F32(unit)).to_int_clamped(-unit, unit))
}
