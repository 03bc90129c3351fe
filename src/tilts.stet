// How far each pixel leans toward a light: (A - B) / (A + B), where A is its brightness under that
// light and B under the opposite one. The pixel's color cancels.
import ./light { Direction }
import ./packed { Band, Header }
import ./pixels { Pixel, Tile, lanes, plain_flag }
import ./shading { Light, Patch, brightness_of, patch_pixels }

// A tilt counts in steps of 2^-20, so that sums are exact, wherever they start. At the highest
// boost, a step is under a hundredth of a level.
pub const unit = 1 << 20
pub type Amount = i32 where -unit <= it <= unit

// A pixel's tilts toward two lights. If it lacks either, it's all zeros, and adds nothing to a sum.
pub data Tilt { first: Amount = 0, second: Amount = 0, count: Count = 0 }
pub type Count = i32 where 0 <= it <= 1
pub type Row = List<Tilt>

// The least A + B that has a tilt, in a brightness's steps.
const min_total = 32 * 256

pub data Opposites { near: Light, far: Light }

pub spec fn Opposites.are_for(self, header: Header, toward: Direction) -> Bool {
  header.basis.weights(toward) == @near.weights
    and header.basis.weights(Direction { ..toward, u: -toward.u, v: -toward.v }) == @far.weights
}

pub fn Opposites.new(header: Header, toward: Direction) -> Opposites {
  claim if succeeds { result.are_for(header, toward) }

  away = Direction { u: -toward.u, v: -toward.v, w: toward.w }
  Opposites { near: Light.new(header.weights(toward)), far: Light.new(header.weights(away)) }
}

pub data Lights { first: Opposites, second: Opposites }

// Whether a pixel's shape was measured.
pub spec fn has_tilt(pixel: Pixel, lights: Lights) -> Bool {
  pixel.flags != plain_flag
    and lights.first.total(pixel) >= 32 * 256
    and lights.second.total(pixel) >= 32 * 256
}

spec fn Opposites.total(self, pixel: Pixel) -> Int {
  brightness_of(pixel, @near.weights) + brightness_of(pixel, @far.weights)
}

pub spec fn tilt_of(pixel: Pixel, lights: Lights) -> Tilt {
  opaque

  claim (result.count == 1) == has_tilt(pixel, lights)
  claim has_tilt(pixel, lights) or result == Tilt {}

  if not has_tilt(pixel, lights) { return Tilt {} }
  Tilt { first: lights.first.amount_of(pixel), second: lights.second.amount_of(pixel), count: 1 }
}

spec fn Opposites.amount_of(self, pixel: Pixel) -> Amount {
  amount(u16(brightness_of(pixel, @near.weights)), u16(brightness_of(pixel, @far.weights)))
}

pub spec fn rows_of(band: Band, lights: Lights) -> List<Row> {
  claim are_tilts_of(result, band, lights, band.width)

  range_list(0, band.height)
    .map(y => range_list(0, band.width).map(x => tilt_of(band.pixel(x, y), lights)))
}

// The rows are the band's, and have its tilts left of `end`.
pub spec fn are_tilts_of(rows: [Row], band: Band, lights: Lights, end: Int) -> Bool {
  rows.size == band.height
    and every y in 0..band.height { is_row_of(rows[y], band, lights, y, end) }
}

spec fn is_row_of(row: Row, band: Band, lights: Lights, y: Int, end: Int) -> Bool {
  row.size == band.width
    and every x in 0..min(end, band.width) { row[x] == tilt_of(band.pixel(x, y), lights) }
}

pub simd fn of_band(band: Band, lights: Lights) -> List<Row> {
  claim never panics
  claim if succeeds { result == rows_of(band, lights) }

  var rows = List.filled_by(band.height, _ => List.filled(band.width, Tilt {})), tile = Tile {}
  for column in 0..packed.tiles_along(band.width) {
    band.tile(column).unpack(edit tile)
    store_tile(band, lights, tile, column * lanes, edit rows)
  }

  rows
}

inline fn store_tile(band: Band, lights: Lights, tile: Tile, left: Size, edit rows: [Row]) {
  require left < band.width
  proved require every x in left..min(left + lanes, band.width) {
    every y in 0..lanes { band.pixel(x, y) == tile.pixel(lanes * y + x - left) }
  }

  proved require are_tilts_of(rows, band, lights, left)
  claim are_tilts_of(rows, band, lights, left + lanes)

  right = min(left + lanes, band.width)
  for number in 0..band.height.ceil_div(2) {
    found = of_patch(tile, number, lights)
    for row in 0..2 {
      invariant every y in 0..band.height {
        is_row_of(rows[y], band, lights, y, if y < 2 * number + row { left + lanes } else { left })
      }

      y = 2 * number + row
      if y >= band.height { break }
      rows[y][left..right].copy_from(found[row * lanes..][..right - left])
    }
  }
}

inline fn of_patch(tile: Tile, number: Int, lights: Lights) -> [Tilt; patch_pixels] {
  require 0 <= number < shading.patch_count
  claim every x in 0..patch_pixels {
    result[x] == tilt_of(tile.pixel(number * patch_pixels + x), lights)
  }

  patch = Patch.new(tile, number)
  (a, b) = (patch.brightness(lights.first.near), patch.brightness(lights.first.far))
  (c, d) = (patch.brightness(lights.second.near), patch.brightness(lights.second.far))
  var first: [Amount; patch_pixels] = [0; patch_pixels]
  var second: [Amount; patch_pixels] = [0; patch_pixels]
  var counts: [Count; patch_pixels] = [0; patch_pixels]
  for x in 0..patch_pixels { first[x] = amount(a[x], b[x]) }
  for x in 0..patch_pixels { second[x] = amount(c[x], d[x]) }
  for x in 0..patch_pixels {
    is_measured = (tile.flags[number * patch_pixels + x] != plain_flag)
      & (i32(a[x]) + i32(b[x]) >= min_total)
      & (i32(c[x]) + i32(d[x]) >= min_total)
    first[x] = if is_measured { first[x] } else { 0 }
    second[x] = if is_measured { second[x] } else { 0 }
    counts[x] = if is_measured { 1 } else { 0 }
  }

  var found = [Tilt {}; patch_pixels]
  for x in 0..patch_pixels {
    found[x] = Tilt { first: first[x], second: second[x], count: counts[x] }
  }

  found
}

// Vectors can only divide floats, whose quotient is the same on every machine.
inline fn amount(near: u16, far: u16) -> Amount {
  ratio = (F32(near) - F32(far)) / (F32(near) + F32(far))
  Amount((ratio * F32(unit)).to_int_clamped(-unit, unit))
}
